# Broadcast music usage returns

An HTTP service that combines producers' music lists with stations' airing logs, to report what
was really heard. It expands borrowed segments, cuts out interruptions and flags missing composer
details. A rights officer accepts each quarter's return, and late corrections become supplements
that hold only the differences.

## Running it

    stet build
    ADMIN_NAME=root ADMIN_PASSWORD='a long passphrase' tmp/main

It listens on `HOST` and `PORT` (127.0.0.1:8080), and saves its data in the folder `DATA` (data).
In another terminal, make yourself an officer, who may also upload for any producer or station:

```sh
token=$(curl -s 127.0.0.1:8080/login --json '{"name":"root","password":"a long passphrase"}' |
  sed 's/.*"token":"\([^"]*\)".*/\1/')
get() { curl -s -w '\n' -H "Authorization: Bearer $token" "127.0.0.1:8080$1"; }
put() { curl -s -w '\n' -H "Authorization: Bearer $token" -X PUT "127.0.0.1:8080$1" --json "$2"; }
put /members/root/role '{"role":"officer"}'

# The magazine borrows five minutes of the concert, and an alert cuts 45 seconds out of them.
put /programs/acme/concert '{"seconds":600, "music":[{"at":0, "seconds":600,
  "piece":{"title":"Aria", "composers":[{"name":"A. Writer", "society":"BMI"}]}}]}'
put /programs/acme/magazine '{"seconds":1800, "music":[],
  "segments":[{"at":600, "seconds":300, "program":"acme/concert", "from":100}]}'
airing='{"program":"acme/magazine", "starts_at":"2026-07-06T09:00:00Z", "seconds":1800}'
put /stations/wxyz/logs/2026-07-06 '{"airings":['"$airing"'],
  "interruptions":[{"starts_at":"2026-07-06T09:12:00Z", "seconds":45}]}'

get /returns/2026-Q3/draft                       # number 0, revision 3: 1 play, 255 seconds
put /returns/2026-Q3/filings/0 '{"revision":3}'

# The alert never went out after all.
put /stations/wxyz/logs/2026-07-06 '{"airings":['"$airing"'], "interruptions":[]}'
get /returns/2026-Q3/draft                       # number 1, revision 4: 0 plays, 45 seconds
put /returns/2026-Q3/filings/1 '{"revision":4}'
get /returns/2026-Q3/audit                       # balanced: 1 play, 300 seconds
```

## Routes

| Route | Who | What it does |
|-|-|-|
| `POST /join`, `POST /login` | anyone | Takes `name` and `password`, and returns a bearer `token`. A new member has no role, and can see nothing |
| `POST /logout` | a member | Ends the session |
| `PUT`, `DELETE /members/:name/role` | the admin | `role` is `"officer"`, `{"producer":"acme"}` or `{"station":"wxyz"}` |
| `PUT /programs/:producer/:name` | that producer, officers | Uploads or replaces a music list, and returns its flags |
| `GET /programs/:producer/:name` | any role | Shows the list |
| `PUT`, `GET /stations/:station/logs/:date` | that station, officers | Uploads, replaces or shows a whole day's log |
| `GET /stations/:station/plays/:quarter` | that station, officers | Lists each single play, and the station's flags |
| `GET /returns/:quarter/draft` | officers | Shows what would be filed next, and all the quarter's flags |
| `PUT /returns/:quarter/filings/:number` | officers | Accepts the draft that had this `number` and `revision`. It's safe to repeat |
| `GET /returns/:quarter/filings`, `…/:number` | officers | Lists or shows the original (number 0) and its supplements |
| `GET /returns/:quarter/audit` | officers | Calculates afresh from the accepted logs, and says whether the filings add up to that |
| `GET /healthz` | anyone | Says that the server is up |

Each upload that changes something gets the next *revision*, and every version is kept. Add
`?revision=N` to see a list, a log or a station's plays as they stood then.

`at` and `from` are seconds into a program. An airing with a `from`, or with fewer `seconds` than
its program, is an excerpt. A piece may have a `performer`, and an interruption a `reason`. A flag's
`problem` is `no_composer`, `no_composer_name`, `no_composer_society` or `no_music_list`.
NOTES.md has the finer rules and the limits.

All data is held in memory too. A quarter of 400 stations, each airing 24 programs a day, took about
15 seconds to calculate and 2.5 GB in all.

## How it's checked

**Proved,** for every input:
- When a program's expansion succeeds, it has a piece at a second exactly if the program's list, or
  a segment nested in it, does. The same goes for seconds that no list covers.
- Joining duplicate or overlapping stretches of time neither adds a second nor loses one.
- The seconds counted for a cue are exactly those inside the airings and outside the interruptions
  that it's given, each once.
- For each piece and station, a supplement plus the filings that it's given equals the fresh
  calculation, in plays and in seconds. It has no line where both are unchanged.
- A piece's details are found lacking exactly if it has no composer, or one without a name or a
  society.

**Checked on every change to the data:** who may upload, file or give a role, that filings follow
each other in order, and that no filing or earlier revision is altered.

**Only tested:** all that connects the proved parts. That is finding the right logs, lists and
filings, telling repeats from duplicates, refusing airings that clash, dividing quarters, adding up
plays and flags, storing and showing a filing, and who may read what. The tests compare the
calculation with a second-by-second listener, and the server with a small model. They also try
crashes, disk faults and officers who accept at once, and test/run.stet takes the built server
through a quarter.

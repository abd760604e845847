# Broadcast music usage returns

An HTTP service that combines producers' music lists with stations' airing logs, to report what
was really heard. It expands borrowed segments, cuts out interruptions and flags missing composer
details. A rights officer accepts each quarter's return, and late corrections become supplements
that hold only the differences. Each rights society gets a statement of its own members' shares.

## Running it

    stet build
    ADMIN_NAME=root ADMIN_PASSWORD='a long passphrase' tmp/main

It listens on `HOST` and `PORT` (127.0.0.1:8080), and saves its data in the folder `DATA` (data).
In another terminal, make yourself an officer, who may also upload for any producer or station:

```sh
token=$(curl -s 127.0.0.1:8080/login --json '{"name":"root","password":"a long passphrase"}' |
  sed 's/.*"token":"\([^"]*\)".*/\1/')
get() { curl -s -w '\n' -H "Authorization: Bearer $token" "127.0.0.1:8080$1"; }
put() { curl -s -w '\n' -H "Authorization: Bearer $token" -X PUT "127.0.0.1:8080$1" --json "$2"; }
digest() { sed 's/.*"digest":"\([^"]*\)".*/\1/' tmp/draft.json; }
put /members/root/role '{"role":"officer"}'

# The magazine borrows five minutes of the concert, and an alert cuts 45 seconds out of them.
put /programs/acme/concert '{"seconds":600, "music":[{"at":0, "seconds":600,
  "piece":{"title":"Aria", "composers":[{"name":"A. Writer", "society":"BMI"}]}}]}'
put /programs/acme/magazine '{"seconds":1800, "music":[],
  "segments":[{"at":600, "seconds":300, "program":"acme/concert", "from":100}]}'
airing='{"program":"acme/magazine", "starts_at":"2026-07-06T09:00:00Z", "seconds":1800}'
put /stations/wxyz/logs/2026-07-06 '{"airings":['"$airing"'],
  "interruptions":[{"starts_at":"2026-07-06T09:12:00Z", "seconds":45}]}'

get /returns/2026-Q3/draft | tee tmp/draft.json  # number 0, revision 3: 1 play, 255 seconds
put /returns/2026-Q3/filings/0 '{"revision":3, "digest":"'"$(digest)"'"}'

# The alert never went out after all.
put /stations/wxyz/logs/2026-07-06 '{"airings":['"$airing"'], "interruptions":[]}'
get /returns/2026-Q3/draft | tee tmp/draft.json  # number 1, revision 4: 0 plays, 45 seconds
put /returns/2026-Q3/filings/1 '{"revision":4, "digest":"'"$(digest)"'"}'
get /returns/2026-Q3/audit                       # balanced: 1 play, 300 seconds
get '/returns/2026-Q3/filings/1/statement?society=BMI&format=csv'  # a credit of 45.0000
```

### Replacing the admin

A new `ADMIN_PASSWORD` alone does nothing, since it's only used when its `ADMIN_NAME` is new. If the
admin's password is lost or has leaked:

1. Restart with an `ADMIN_NAME` that nobody has joined with, and a new `ADMIN_PASSWORD`. From that
   start on, every other admin is an ordinary member, even in sessions that are already open.
2. Log in as the new admin. If that fails, the name was taken or the admin couldn't be added, as
   with a short password or a disk fault. The server warns of an admin that it can't add, and serves
   anyway. Nothing has changed then, and the old admin still is one.
3. The old admin keeps their role, such as officer, and so does anyone who was given one. Find them
   with `GET /members`, and take away those that shouldn't stay.

A start with no `ADMIN_NAME`, or with that of an ordinary member or a former admin, changes nothing.

## Routes

| Route | Who | What it does |
|-|-|-|
| `POST /join`, `POST /login` | anyone | Takes `name` and `password`, and returns a bearer `token`. A new member has no role, and can see nothing |
| `POST /logout` | a member | Ends the session |
| `GET /members` | the admin | Lists everyone who has a role, in byte order of `name`, with each `role` as it was sent |
| `PUT`, `DELETE /members/:name/role` | the admin | `role` is `"officer"`, `{"producer":"acme"}`, `{"station":"wxyz"}` or `{"society":"BMI"}` |
| `PUT /programs/:producer/:name` | that producer, officers | Uploads or replaces a music list, and returns its flags |
| `GET /programs/:producer/:name` | producers, stations, officers | Shows the list |
| `PUT`, `GET /stations/:station/logs/:date` | that station, officers | Uploads, replaces or shows a whole day's log |
| `GET /stations/:station/plays/:quarter` | that station, officers | Lists each single play, and the station's flags |
| `GET /returns/:quarter/draft` | officers | Shows what would be filed next, its `digest`, and all the quarter's flags |
| `PUT /returns/:quarter/filings/:number` | officers | Accepts the draft that had this `number`, `revision` and `digest`. It's safe to repeat |
| `GET /returns/:quarter/filings` | officers, societies | Lists the original (number 0) and its supplements |
| `GET /returns/:quarter/filings/:number` | officers | Shows one of them |
| `GET /returns/:quarter/filings/:number/statement?society=BMI` | that society, officers | Shows the society's lines and credits. Add `&format=csv` for CSV |
| `GET /returns/:quarter/filings/:number/statements` | officers | Lists each society that has a line, with its credit |
| `GET /returns/:quarter/draft/statement?society=BMI`, `…/statements` | officers | The same two, for the draft |
| `GET /returns/:quarter/audit` | officers | Calculates afresh from the accepted logs, and says whether the filings add up to that |
| `PUT`, `GET /societies/aliases` | officers | Replaces or shows the whole table of societies' other names |
| `GET /healthz` | anyone | Says that the server is up |

A member's name may be an email address, but nobody checks whose address it is, just as with any
name. So make sure who has joined under a name before you give it a role.

Each upload that changes something gets the next *revision*, and every version is kept. Add
`?revision=N` to see a list, a log or a station's plays as they stood then.

A draft's `digest` is 64 letters and digits, which stand for its quarter, number, revision and
lines. It stays good through later lists, logs and restarts. An acceptance without one gets 400. One
with any other digest gets 409 `not_reviewed`, even if it's a repeat, and files nothing. If the
aliases now differ from those at the draft's revision, it gets 409 `aliases_changed` and files
nothing, so read the draft again. A repeat of an acceptance that's filed isn't refused for that.

`at` and `from` are seconds into a program. An airing with a `from`, or with fewer `seconds` than
its program, is an excerpt. A piece may have a `performer`, and an interruption a `reason`. Either
of those, or a composer's `name`, `society` or `share`, is taken as left out if it's empty or only
white space. A blank `title` is refused, and so is any text of over 300 bytes.

A flag's `problem` is `no_composer`, `no_composer_name`, `no_composer_society`, `bad_shares` or
`no_music_list`. A name or a society is flagged if it's left out, or if it's a placeholder, which is
either:
- nothing but white space, control characters and ASCII punctuation, such as `?` or `- -`
- `unknown`, `n/a`, `tba`, `tbc` or `tbd`, in any mix of cases, with any white space at its ends

A placeholder is kept as sent, and its music is reported in full. The rule covers lists that are
already saved, and a line that's already filed shows the `problem`. Nothing else is guessed at, so
`Unknown?`, `Traditional`, `X` or a society that doesn't exist gets no flag.

## Shares and statements

A composer's `share` is a percentage from 0 to 100, sent as text with up to two decimals, such as
`"33.33"`. A piece is shown with just the shares that were sent, and is divided like this:
- If no composer has one, they get equal shares, rounded down to a hundredth. The hundredths left
  over go one each to those listed first.
- If all have one, and the total is within 0.05 of 100, the largest takes up the difference. On a
  tie, that's the first listed.
- Any other shares are kept, and flagged `bad_shares` unless the piece has another problem.

A society's share is the sum of its composers'. Its name is compared and shown without the white
space at its ends, and with ASCII letters in capitals. `UNKNOWN` gets the share of a composer whose
society is left out or a placeholder, and all of a piece that has no composer or has bad shares.
A society's role can't be a placeholder, so only officers read `UNKNOWN`'s statements.

A statement has the lines in which its society has a share above zero, as the filing or draft shows
them, with that `share` and a `credit`. A credit is that share of the seconds, exactly, as text with
four decimals, and may be negative. Each station has one too, and so does the whole statement.

The CSV has a row for each line and station, under this header:

    quarter,number,society,title,performer,composers,share,station,plays,seconds,credit

Its texts are as the producer sent them, so a spreadsheet may take one that starts with `=` for a
formula. Import those columns as text.

## Aliases

An officer can say once that other spellings mean one society, and nobody has to send a list again:

    put /societies/aliases '{"aliases":[{"name":"PRS for Music", "society":"PRS"}]}'

A composer whose society is a listed `name` is then credited to its `society`. Both are compared and
shown as societies' names are, in byte order of `name`. Pieces keep their texts as sent, and the
society in a query or a role isn't looked up. A table gets 400 if:
- a `name` or a `society` is missing, blank, a placeholder or over 300 bytes
- a `name` is listed twice, or is also a `society` in the table
- it has over 1,000 entries

A changed table gets the next revision, and a draft that was read before it has to be read again. A
filing uses the table that it was accepted with, so its statements never change. A piece that the
quarter has already filed stays divided as in the first filing that had a line for it, even once
it's taken back. Any other piece, and any other quarter, follows the new table. So an alias alone
never moves filed credit. To move it, respell the society in the piece's lists, as from `BMI` to
`bmi`, and file the supplement.

## Limits

NOTES.md has the finer rules and the limits.

All data is held in memory too, up to `STET_MEMORY` or else the machine's. A return that doesn't fit
is refused until the server has more. For 400 stations that each air 26,000 different pieces in a
quarter, a calculation takes about 20 seconds, and the original return holds 1 GB from then on.
A supplement that replaces all of its lines holds 2 GB more. Filing and auditing both worked with
`STET_MEMORY=12G`, and the last audit didn't with 8G. A statement is made in memory too. For a
society with a share in every piece it's about 1 GB, and a filed one takes a few seconds.

## How it's checked

src/listener.stet says what a return should hold, as a listener would count it. A second counts for
a piece if a logged airing covers it, no interruption does, and the lists put the piece there,
through up to 32 levels of segments. It counts as a play too if it's the first that was heard of
that cue in that airing. Overlapping cues of one piece are one cue. A filing's lines are saved in
*pages*.

**Proved of the calculation,** whenever it gives an answer:
- Each piece, at each station, has exactly the seconds and plays that the listener counts, by the
  latest lists and logs at the revision asked for. Only nearby days' logs are read, and no log that
  the store accepts for another day could have an entry in the period.
- The limits on levels and parts never cause any music that was aired to be left out.
- The listener's count is the same however often an entry is logged, and however an airing is
  divided into entries. A further airing in which a piece is heard adds at least one play of it.
- Every piece that's heard and lacks a composer detail, has a placeholder for one or has bad shares,
  has a flag. So does every program with airtime that no list covers.
- A draft is the listener's count less the earlier filings, and has no line where nothing differs.
  The pages that are made for filing hold just those differences.
- An audit is balanced exactly if the saved pages add up to the listener's count.

**Proved of shares and statements,** whenever they give an answer:
- The societies' shares of any piece come to exactly 100, whatever the aliases.
- `UNKNOWN` gets all of a piece with no composer or with bad shares. Otherwise a society gets just
  the sum of its composers' shares. Finding a composer's society is only tested: reading its name,
  taking a missing one or a placeholder as `UNKNOWN`, and looking it up in a table of aliases.
- `UNKNOWN` gets the same with aliases as without.
- If a piece has a line in one of the quarter's earlier filings, each name that has a share of it
  keeps the alias, or lack of one, that it had in the first of them. Any other piece follows the
  table at the filing's or draft's own revision. An earlier release's filings, and the pieces that
  they first filed, follow NOTES.md's rule for those instead.
- Good shares are used as sent, except that the first of the largest may move by up to 0.05. Equal
  shares differ by a hundredth at most, in favor of those listed first.
- For each piece and station, a statement credits exactly its society's share of the seconds. So
  statements that are made from the same lines and aliases together credit each second once.
- A statement has no line in which its society has no share. The route for a filed statement makes
  one only after checking the caller's role for that same society.

**Proved for every route,** and checked on every change too:
- Only a station or an officer changes its logs, and only a producer or an officer its lists. Only
  an officer files or changes the aliases, and only an admin gives roles. Who is an admin is only
  tested.
- No filing, page or earlier revision is altered. Filings follow each other at later and later
  revisions, their pages have no gaps, and no supplement is empty.
- Nothing is filed at a revision whose table of aliases differs from the one in force.
- A saved log's entries start within a day of its date, and its airings clash with none of the
  station's others. A clash is found exactly if two entries disagree about some second.

**Proved of accepting:** only the accepting route files, and the quarter, number, revision and lines
that it files have the digest that the officer sent.

**Proved, provided that the store never goes back to older data during a request:**
- A return and its supplements add up to the listener's count at the revision last accepted. That's
  true of a new server, and stays true through every upload and filing.
- A draft's number and revision fix its plays and seconds, whatever is uploaded or filed later.
- No later table, upload or filing changes which aliases apply to a filing, or to a draft with a
  given number and revision.

The proofs take the store's word for how its tables behave.

**Checked on every filing:** the quarter's saved pages come to the calculation's total plays and
seconds.

**Only tested:**
- That valid requests succeed, and the limits on times, levels and parts.
- That a return's memory doesn't grow with its plays, nor the time to find a log or a list with its
  versions. That an excerpt of a long program takes about as long as a program of its own.
- That different drafts have different digests, which rests on SHA-256, and that the digest shown
  with a draft is that draft's, and stays good.
- Where a quarter begins and ends, and when it may first be accepted.
- That an upload's blank texts are dropped, and all the rest is kept as sent.
- How a share is read, and how a credit is written out.
- Which tables of aliases are refused, that those change nothing, and that the rest are kept and
  shown as described.
- That a statement's route uses the lines and aliases of its own filing or draft.
- A line's and a statement's total credit, the list of statements, their order and their CSV.
- That a society's filed statements stay the same, and add up to its share of a fresh calculation.
- That a route passes on the quarter, number, revision and upload that it was sent, and how it turns
  the result into a reply.
- Each single play's time, program and share of the seconds. A flag's seconds, which composer detail
  it names and in whose list, and that nothing is flagged without cause.
- That a start leaves only the admin whom it names, and that any member can be given a role.
- Signing in, who may read what, and that other stations, producers and societies can't tell what's
  in a log, beyond a society's own filed statements.

The tests compare the calculation with a listener of their own, and the server with a model of two
stations and two quarters, and with models of shares and aliases. They also try crashes, disk
faults, and members who act at once, and test/run.stet takes the built server through a quarter.
test/excerpts.stet times it on excerpts of a long program.

slow/network.stet files the returns of 400 stations, and slow/excerpts.stet a return in which each
of them airs 92,000 excerpts. Each takes several minutes and a machine with about 24 GB, so run them
by hand, like this:

    stet build
    DATA=$(mktemp -d) PORT=8091 URL=http://127.0.0.1:8091 PROGRAM=tmp/main stet run slow/network.stet

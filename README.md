# Broadcast music usage returns

A public radio network has to report the music that its stations play, so that the composers get
paid. Producers know what went into each program, and stations know what went on the air, but nobody
knows both. This HTTP service puts the two together, and works out how often and for how long each
piece of music was really heard. The report for a quarter of the year is called its *return*.

Five kinds of people use it:
- A **producer** sends a *music list* for each program. It has a *cue* for each stretch of music,
  which says when it plays and which *piece* it is: its title, its performer and its composers. A
  list may also have *segments*, which the program borrows from other programs.
- A **station** sends a *log* for each day. It has the *airings* of programs, whole or in part, and
  the *interruptions* during which they weren't heard.
- A rights **officer** reviews each quarter's return and accepts it.
- A rights **society**, such as BMI, collects for its composers. It reads a *statement* of their
  share of each return.
- The **admin** gives each of the others their role.

## How a quarter goes

1. Producers and stations upload their lists and logs, and correct one by sending it again. Each
   upload that changes something gets the next number in one series for the whole network, which is
   called its *revision*. Every earlier version is kept.
2. An officer reads the quarter's *draft*, which is what would be filed now. It has a *line* for
   each piece, with its plays and seconds at each station. It also has *flags*, which point out what
   the lists lack, such as a composer's name.
3. Once the quarter has ended, the officer accepts the draft. They send back its revision and its
   *digest*, which is a fingerprint of its contents, so that what's filed is what they read. That
   makes *filing* number 0, the *original*.
4. A filing never changes. If a correction comes late, the next draft holds only the differences,
   and accepting it files a *supplement*. Each filing has its own statements.
5. At any time, an *audit* calculates the quarter afresh, and says whether its filings add up.

## Trying it

Build the server, and start it on an empty folder:

    stet build
    DATA=$(mktemp -d) ADMIN_NAME=root ADMIN_PASSWORD='a long passphrase' tmp/main

It listens on `HOST` and `PORT`, which are 127.0.0.1 and 8080 unless you set them. It saves its data
in the folder `DATA`, which is `data` unless you set it.

Run the rest in another terminal, with curl 7.82 or later. First log in as the admin, and make
yourself an officer, since an officer may also upload for any producer or station.

```sh
field() { sed "s/.*\"$1\":\"\([^\"]*\)\".*/\1/"; }
token=$(curl -s 127.0.0.1:8080/login --json '{"name":"root","password":"a long passphrase"}' |
  field token)
get() { curl -s -w '\n' -H "Authorization: Bearer $token" "127.0.0.1:8080$1"; }
put() { curl -s -w '\n' -H "Authorization: Bearer $token" -X PUT "127.0.0.1:8080$1" --json "$2"; }
put /members/root/role '{"role":"officer"}'
```

Send two lists and a log. The magazine borrows five minutes of the concert, and an alert cuts 45
seconds out of them.

```sh
put /programs/acme/concert '{"seconds":600, "music":[{"at":0, "seconds":600,
  "piece":{"title":"Aria", "composers":[{"name":"A. Writer", "society":"BMI"}]}}]}'
put /programs/acme/magazine '{"seconds":1800, "music":[],
  "segments":[{"at":600, "seconds":300, "program":"acme/concert", "from":100}]}'
airing='{"program":"acme/magazine", "starts_at":"2026-07-06T09:00:00Z", "seconds":1800}'
put /stations/wxyz/logs/2026-07-06 '{"airings":['"$airing"'],
  "interruptions":[{"starts_at":"2026-07-06T09:12:00Z", "seconds":45}]}'
```

Read the draft, and accept it. It's number 0, at revision 3, and has 1 play and 255 seconds of Aria.

```sh
draft=$(get /returns/2026-Q3/draft); echo "$draft"
put /returns/2026-Q3/filings/0 '{"revision":3, "digest":"'"$(echo "$draft" | field digest)"'"}'
```

Now the station finds that the alert never went out, and corrects its log. The next draft is number
1, at revision 4, and adds 45 seconds and no plays.

```sh
put /stations/wxyz/logs/2026-07-06 '{"airings":['"$airing"'], "interruptions":[]}'
draft=$(get /returns/2026-Q3/draft); echo "$draft"
put /returns/2026-Q3/filings/1 '{"revision":4, "digest":"'"$(echo "$draft" | field digest)"'"}'
```

The audit says that the two filings are `balanced`, at 1 play and 300 seconds. BMI's statement of
the supplement credits it with the 45 seconds.

```sh
get /returns/2026-Q3/audit
get '/returns/2026-Q3/filings/1/statement?society=BMI&format=csv'
```

That last command prints:

    quarter,number,society,title,performer,composers,share,station,plays,seconds,credit
    2026-Q3,1,BMI,Aria,,A. Writer (BMI),100.00,wxyz,0,45,45.0000

## Routes

In real use, each person joins under their own name, and the admin then gives them a role. A name
may be an email address, but nobody checks whose address it is, just as with any name. So make sure
who has joined under a name before you give it a role.

| Route | Who | What it does |
|-|-|-|
| `POST /join`, `POST /login` | anyone | Takes `name` and `password`, and returns a bearer `token`. A new member has no role, and can see nothing |
| `POST /logout` | a member | Ends the session |
| `GET /members` | the admin | Lists everyone who has a role, in byte order of `name`, with each `role` as it was sent |
| `PUT`, `DELETE /members/:name/role` | the admin | `role` is `"officer"`, `{"producer":"acme"}`, `{"station":"wxyz"}` or `{"society":"BMI"}` |
| `PUT /programs/:producer/:name` | that producer, officers | Uploads or replaces a music list, and returns its flags |
| `GET /programs/:producer/:name` | producers, stations, officers | Shows the list |
| `PUT`, `GET /stations/:station/logs/:date` | that station, officers | Uploads, replaces or shows a whole day's log |
| `GET /stations/:station/plays/:quarter` | that station, officers | Lists each single play, and the station's flags |
| `GET /returns/:quarter/draft` | officers | Shows what would be filed next, its `digest`, and all the quarter's flags |
| `PUT /returns/:quarter/filings/:number` | officers | Accepts the draft that had this `number`, `revision` and `digest`. It's safe to repeat |
| `GET /returns/:quarter/filings` | officers, societies | Lists the original (number 0) and its supplements |
| `GET /returns/:quarter/filings/:number` | officers | Shows one of them |
| `GET /returns/:quarter/filings/:number/statement?society=BMI` | that society, officers | Shows the society's lines and credits. Add `&format=csv` for CSV |
| `GET /returns/:quarter/filings/:number/statements` | officers | Lists each society that has a line, with its credit |
| `GET /returns/:quarter/draft/statement?society=BMI`, `…/statements` | officers | The same two, for the draft |
| `GET /returns/:quarter/audit` | officers | Calculates afresh from the accepted logs, and says whether the filings add up to that |
| `PUT`, `GET /societies/aliases` | officers | Replaces or shows the whole table of societies' other names |
| `GET /healthz` | anyone | Says that the server is up |

Add `?revision=N` to see a list, a log or a station's plays as they stood at that revision.

## Lists and logs

`at` and `from` are seconds into a program. An airing with a `from`, or with fewer `seconds` than
its program, is an *excerpt*. A piece may have a `performer`, and an interruption a `reason`. Either
of those, or a composer's `name`, `society` or `share`, is taken as left out if it's empty or only
white space. A blank `title` is refused, and so is any text of over 300 bytes.

A flag's `problem` is `no_composer`, `no_composer_name`, `no_composer_society`, `bad_shares` or
`no_music_list`. A name or a society is flagged if it's left out, or if it's a placeholder, which is
either:
- nothing but white space, control characters and ASCII punctuation, such as `?` or `- -`
- `unknown`, `n/a`, `tba`, `tbc` or `tbd`, in any mix of cases, with any white space at its ends

A placeholder is kept as sent, and its music is reported in full. The rule covers lists that are
already saved, and a line that's already filed shows the `problem`. Nothing else is guessed at, so
`Unknown?`, `Traditional`, `X` or a society that doesn't exist gets no flag.

## Accepting a draft

A draft's `digest` is 64 letters and digits, which stand for its quarter, number, revision and
lines. It stays good through later lists, logs and restarts, so stations can go on uploading while
an officer reads. An acceptance without one gets 400. Otherwise it gets the first of these refusals
that applies, and files nothing:

| Refusal | Why |
|-|-|
| 403 `not_allowed` | The caller isn't an officer |
| 400 `unknown_revision` | There's no such revision |
| 409 `stale_draft` | It's neither the quarter's next filing nor a repeat of an earlier one |
| 409 `too_nested` | A program that was aired borrows too much to be worked out |
| 409 `quarter_not_over` | The quarter hasn't ended |
| 409 `nothing_to_file` | It would be an empty supplement. An original may be empty |
| 409 `aliases_changed` | The aliases (below) differ from those at the draft's revision, so read the draft again |
| 409 `not_reviewed` | The digest isn't this draft's |

A new filing gets 201. A repeat of one that's filed gets 200, even if the aliases have changed
since, but it still needs the right digest.

## Shares and statements

A composer's `share` is a percentage from 0 to 100, sent as text with up to two decimals, such as
`"33.33"`. A piece is shown with just the shares that were sent, and is divided like this:
- If no composer has one, they get equal shares, rounded down to a hundredth. The hundredths left
  over go one each to those listed first.
- If all have one, and the total is within 0.05 of 100, the largest takes up the difference. On a
  tie, that's the first listed.
- Any other shares are kept, and flagged `bad_shares` unless the piece has another problem.

A society's share is the sum of its composers'. Its name is compared and shown without the white
space at its ends, and with ASCII letters in capitals. `UNKNOWN` gets the share of a composer whose
society is left out or a placeholder, and all of a piece that has no composer or has bad shares.
A society's role can't be a placeholder, so only officers read `UNKNOWN`'s statements.

A statement has the lines in which its society has a share above zero, as the filing or draft shows
them, with that `share` and a `credit`. A credit is that share of the seconds, exactly, as text with
four decimals, and may be negative. Each station has one too, and so does the whole statement.

The CSV has a row for each line and station, under this header:

    quarter,number,society,title,performer,composers,share,station,plays,seconds,credit

Its texts are as the producer sent them, so a spreadsheet may take one that starts with `=` for a
formula. Import those columns as text.

## Aliases

An *alias* is another name for a society. An officer keeps one table of them, so that nobody has to
send a list again just to correct a spelling:

    put /societies/aliases '{"aliases":[{"name":"PRS for Music", "society":"PRS"}]}'

A composer whose society is a listed `name` is then credited to its `society`. Both are compared and
shown as societies' names are, in byte order of `name`. Pieces keep their texts as sent, and the
society in a query or a role isn't looked up. A table gets 400 if:
- a `name` or a `society` is missing, blank, a placeholder or over 300 bytes
- a `name` is listed twice, or is also a `society` in the table
- it has over 1,000 entries

A changed table gets the next revision, and a draft that was read before it has to be read again. A
filing uses the table that it was accepted with, so its statements never change. A piece that the
quarter has already filed stays divided as in the first filing that had a line for it, even once
it's taken back. Any other piece, and any other quarter, follows the new table. So an alias alone
never moves filed credit. To move it, respell the society in the piece's lists, as from `BMI` to
`bmi`, and file the supplement.

## Replacing the admin

A new `ADMIN_PASSWORD` alone does nothing, since it's only used when its `ADMIN_NAME` is new. If the
admin's password is lost or has leaked:

1. Restart with an `ADMIN_NAME` that nobody has joined with, and a new `ADMIN_PASSWORD`. From that
   start on, every other admin is an ordinary member, even in sessions that are already open.
2. Log in as the new admin. If that fails, the name was taken or the admin couldn't be added, as
   with a short password or a disk fault. The server warns of an admin that it can't add, and serves
   anyway. Nothing has changed then, and the old admin still is one.
3. The old admin keeps their role, such as officer, and so does anyone who was given one. Find them
   with `GET /members`, and take away those that shouldn't stay.

A start with no `ADMIN_NAME`, or with that of an ordinary member or a former admin, changes nothing.

## Limits

NOTES.md has the finer rules and the limits.

All data is held in memory too, up to `STET_MEMORY` or else the machine's. A return that doesn't fit
is refused until the server has more. For 400 stations that each air 26,000 different pieces in a
quarter, a calculation takes about 20 seconds, and the original return holds 1 GB from then on.
A supplement that replaces all of its lines holds 2 GB more. Filing and auditing both worked with
`STET_MEMORY=12G`, and the last audit didn't with 8G. A statement is made in memory too. For a
society with a share in every piece it's about 1 GB, and a filed one takes a few seconds.

## What is proved, and what is only tested

### What an officer can rely on

Stet's compiler proves these for every input on which the service gives an answer:
- **A draft reports what was heard,** by the lists and logs. Each piece has exactly the plays and
  seconds that a listener would count at each station, less what the quarter has already filed.
  Repeats count separately, and duplicate entries count once.
- **A draft flags every piece that was heard and lacks a composer's details.** It flags bad shares
  too, and airtime that no list covers.
- **What's filed has the digest that the officer sent,** and the aliases that are in force.
- **Nothing that's filed is altered,** and neither are the lists and logs behind it.
- **A return and its supplements add up** to the listener's count at the revision last accepted.
- **Statements that are made from the same lines and aliases credit each second exactly once.**
- **Only an officer files.** Nobody else can change another's lists or logs.

The proofs stop short of the HTTP requests and replies. That a route hands the right things to the
proved code, and shows its result faithfully, is only tested. So are signing in, who may read what,
and that different drafts have different digests. The proofs also take the store's word for how its
tables behave. The rest of this section gives the details.

### Proved of the calculation

src/listener.stet says how the listener counts. A second counts for a piece if a logged airing
covers it, no interruption does, and the lists put the piece there. It counts as a play too if it's
the first that was heard of that cue in that airing. Overlapping cues of one piece are one cue.

- The count uses the latest lists and logs at the revision asked for. Neither the limits on nesting
  nor reading only nearby days' logs ever causes aired music to be left out.
- The count is the same however an airing is divided into entries. A further airing in which a piece
  is heard adds at least one play of it.
- A draft has no line where nothing differs, and what's made for filing holds just its differences.
- An audit is balanced exactly if the saved filings add up to the count.

### Proved of shares and statements

- The societies' shares of any piece come to exactly 100. Each society gets just the sum of its
  composers' shares, except that `UNKNOWN` gets all of a piece with no composer or with bad shares.
- Good shares are used as sent, except that the first of the largest may move by up to 0.05. Equal
  shares differ by a hundredth at most, in favor of those listed first.
- Aliases never change what `UNKNOWN` gets.
- A piece that a quarter has filed keeps the aliases of its first filing, and any other piece
  follows the table at the filing's or draft's own revision. What an earlier release filed follows
  the legacy rule in NOTES.md instead.
- A statement credits exactly its society's share of each piece's seconds at each station, and has
  no line in which it has no share. A filed one is made only after the caller's role is checked for
  that same society.

### Proved of the stored data

No route can break these, and each change is checked against them as it's saved too:
- Only a station or an officer changes its logs, and only a producer or an officer its lists. Only
  an officer files or changes the aliases, and only an admin gives roles.
- No filing or earlier revision is altered. Filings follow each other at later and later revisions,
  the pages in which their lines are saved have no gaps, and no supplement is empty.
- Nothing is filed at a revision whose table of aliases differs from the one in force.
- A log's entries start within a day of its date, and no two of a station's airings disagree about
  what was on the air in some second.

These are proved provided that the store never goes back to older data during a request:
- The filings add up on a new server, and no upload or filing can undo that.
- A draft's number and revision fix its plays, its seconds and its aliases, whatever is uploaded or
  filed later. A filing's aliases are fixed in the same way.

One more rule isn't proved, but is checked on every filing: the quarter's saved lines come to the
calculation's total plays and seconds.

### Only tested

- **Requests.** Valid ones succeed, and each route passes on what it was sent and shows the result.
  An upload's blank texts are dropped, and the rest is kept. The limits and refusals are as given.
- **Members.** They can sign in and be given roles, and a start leaves only the admin whom it names.
  Each reads only what their role allows, and outsiders can't tell what's in a station's log, beyond
  a society's own filed statements.
- **Quarters and digests.** A quarter begins and ends where it should, and can't be accepted early.
  The digest shown with a draft is that draft's, and stays good. Different drafts have different
  digests, which rests on SHA-256.
- **Plays and flags.** Each single play has the right time, program and seconds. A flag has the
  right seconds, and names the right detail and list. Nothing is flagged without cause.
- **Societies.** Shares and tables of aliases are read as described, and a refused table changes
  nothing. A composer's society is found by its name, or its alias, or else is `UNKNOWN`.
- **Statements.** Each uses the lines and aliases of its own filing or draft, and has the right
  totals, order and CSV. A society's filed statements stay the same, and add up to its share of a
  fresh calculation.
- **Old data.** What earlier releases saved still opens, and reads as it did.
- **Speed.** A return's memory doesn't grow with its plays, nor the time to find a log or a list
  with its versions. An excerpt of a long program takes about as long as a program of its own.

### Running the checks

    stet prove --thorough
    stet test --thorough --scripts

The tests in src/scenes run the real server on a simulated network, disk and clock, with crashes,
disk faults and members who act at once. Some compare it with the plain models in src/models. The
scripts in test/ take the built server through a quarter, and time it on excerpts.

The two scripts in slow/ file the returns of 400 stations. Each takes several minutes and a machine
with about 24 GB, so run them by hand, like this:

    stet build
    DATA=$(mktemp -d) PORT=8091 URL=http://127.0.0.1:8091 PROGRAM=tmp/main stet run slow/network.stet

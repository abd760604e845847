# Reviews

## 2027-01-08, at ca6dc2d
One bug, of speed. I found no wrong seconds or credits, no lost data and no hole in access.

### What I tried, on the built server
- 60 random histories of lists, logs, aliases, drafts, acceptances and restarts, across a quarter's
  end. All 7,512 statements matched a model of my own, in JSON and CSV, and no filed one changed.
- The edges of shares, dates, revisions and the table of aliases, and odd text in each.
- A stranger, a member with no role, and another producer, station and society, on the routes for
  lists, logs, aliases, returns and giving roles.
- Repeated requests, eight callers who changed aliases, uploaded and accepted at once, and `kill -9`.
  A data file that's cut short is refused, and so is a second server on the same folder.
- The heaviest lists, and 26,000 pieces at 20 stations through 30 filings, each under a new table.
  I didn't run slow/network.stet.

### Bug: short excerpts of a long program make a return take minutes, or time out
It needs a large network whose stations log single tracks out of a program with many cues, such as
a music library. All of this input is within the limits, and every upload gets 200.

- **Input.** `a/reel` lasts 80,000 seconds, and has 1,000 different pieces of 80 seconds, end to end.
  Each of 400 stations logs 280 excerpts on each of the 92 days of 2026-Q3. Excerpt `i` of day `d`
  starts `308 * i` seconds after midnight, lasts 80, and has `from` = `80 * ((7*i + 13*d) % 1000)`.
  Then `GET /returns/2026-Q3/draft`.
- **Right answer.** The draft, in seconds. That's 25,760 plays a station, and README.md gives about
  20 seconds for 400 stations with 26,000 pieces each. With each track as a program of its own, the
  same plays give the very same `pieces` in 5 seconds.
- **What it did.** It took 127 seconds. Accepting, auditing and the draft's statements each took
  about as long as the draft, when I tried them at 40 stations. With 1,000 excerpts a day, 86 seconds
  apart, the draft got 504 after 5 minutes, so there's no digest to file the quarter with. As
  separate programs, those plays take 17 seconds.

### For the owner to decide
README.md or NOTES.md allows each of these, but each could hurt someone. In the examples, a piece is
heard for 100 seconds.

1. **After a quarter's first filing, an alias doesn't help a name that's in it, even for new music.**
   File a piece by "P.R.S.", give "P.R.S." to "PRS", and log a late airing of another "P.R.S." piece.
   The supplement credits `P.R.S.` 100, and PRS's member sees nothing. The ticket says that a listed
   name is credited to its society, and that nobody has to send a list again. NOTES.md's open
   question is about credit that's already filed, and this credit wasn't.
2. **A wrong alias outlives its removal.** Give "BMI" to "PRS" by mistake, file, and clear the table.
   A late BMI piece is still credited to `PRS`, whose member reads its line. README.md says to respell
   the name, but it's spelled rightly already, and "bmi" moves nothing. What worked was to put a
   made-up name in the list, and give that to "BMI".
3. **What's filed can differ from the statements that were just reviewed, with no warning.** Read the
   draft, give "P.R.S." to "PRS", and read the draft's statements, which show `PRS` 100. Accept with
   the digest from the first step. It gets 201 and files `P.R.S.` 100, and then item 1 applies.
4. **Two spellings of one piece are credited twice.** A magazine lists "Aria" by Di of "prs", over a
   borrowed segment that lists it by Di of "PRS". `PRS` gets 200 for the 100 seconds, with no flag.
5. **Some credit goes astray with no flag to say why.** A society of "—", which a spreadsheet may make
   of "--", gets a statement of its own, and no alias can give it to `UNKNOWN`. A piece with bad
   shares and a nameless composer goes wholly to `UNKNOWN`, but is flagged only `no_composer_name`.
6. **One producer can hold up the whole return.** `a/out` borrows `b/in` six times, and `b` then gives
   that list 1,000 cues, which gets 200. The draft gets 409 `too_nested`, though no borrowed second
   was aired.
7. **A producer's title reaches a society's CSV as a formula,** as `=1+1` did.

## 2027-01-08, a second review, at 3f62c56
One more bug, in accounts. I found no wrong plays, seconds or flags. The code hasn't changed since
the review above, so its bug and its seven points are still open.

### What I tried, on the built server
- 80 random histories of nested lists, duplicate and clashing entries, interruptions and filings,
  across a quarter's end. All 3,712 lists of a station's plays and flags, at old revisions too,
  matched a second-by-second model of my own, as did the drafts' seconds and flags. Half of the
  histories began on the first release (edc3a06), and were upgraded through 804d1b2 to this one.
- Malformed JSON, misspelled and repeated fields, odd times, the years 0 and 9999, idempotency keys,
  odd members' names, and restarts with another admin's name or password.
- 400 stations with `STET_MEMORY=12G`: uploads during a filing, up to 60 statements at once,
  `kill -9` while a supplement was being saved, and then accepting it twice at once. It was filed
  once, and balanced. Two of nine statements of it that were read at once got 503 for memory.
- A day-long program for each station and day, 26,000 pieces with one title, 2.6 million programs
  with no list, and the fullest logs. No draft took over 30 seconds. slow/network.stet passes.
- Data files that were removed, emptied, changed by a bit, replaced in use or reached by a link.
  The server refused to start or to save, or else had every filing.

### Bug: a member who joins with an email address can never be given a role
- **Input.** `POST /join` with `{"name":"pia@prs.example","password":"another long passphrase"}`.
  Then, as the admin, `PUT /members/pia@prs.example/role` with `{"role":{"society":"PRS"}}`.
- **Right answer.** 204, after which she can read PRS's statements. README.md puts no limit on a
  name, an address is a usual one to choose, and `ADMIN_NAME=boss@net.example` can be given a role.
  If such a name isn't allowed, joining should refuse it, as it does `a/b`.
- **What it did.** Joining and logging in both got 200 and a token, but the admin got 404 "it wasn't
  found". So did `pia%40prs.example`, her `id`, and another try after a restart. She got 403 for the
  list of filings, and joining again got 409 `taken`. `wxyz@night` fared the same, while `pia` and
  `@pia` worked. No reply says that the cure is to join under another name.

### For the owner to decide
The documents allow each of these, or are silent, but each could hurt someone.

8. **An admin whose password has leaked can't be shut out.** Restarting with a new `ADMIN_PASSWORD`
   leaves the old one working. NOTES.md's cure, to move the role to a new name, fails for the admin.
   With `ADMIN_NAME=root2`, `root2` took away `root`'s role, but `root` logged in, became an officer
   again and filed a supplement. No route shows who holds a role, either.
9. **Logs that were never sent get no flag.** One station sent 1 day of the 92, and another, whose
   member had its role, sent none. The draft had no flags, and was filed. So a return can be short
   with no warning, unless the officer asks for each station's log of each day.
10. **Reusing a program's name rewrites its past.** `a/weekly` lists "July", is aired in July, and is
    filed. Its producer then sends a new edition, which lists "October", under the same name. That
    gets 200, and 2026-Q3's draft takes back "July" and adds "October", with no flag. Only the
    officer's eye stops that, and before the original is filed there's no minus line to notice.
11. **`/healthz` says `ok` while nothing can be saved.** After the data files were replaced by copies,
    every upload and acceptance got 503 for the half minute that I watched, and it still gave 200.
    When the whole folder was moved and a copy put in its place, an upload got 200 instead, and
    wasn't there after a restart on the copy.
12. **A very wide return can be drafted but not filed.** 20,000 stations with names of about 60
    letters each aired the same 200 pieces. Accepting got 413, "a row can't be larger than 67108864
    bytes". I don't count it as a bug, as no real network is so large, but no document gives a limit.

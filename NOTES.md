# Notes

## Rules that must always hold
1. We report exactly the seconds in which a piece was on the air: through any borrowed segments,
   only the part that was aired, and nothing that was interrupted.
2. Every repeat is counted, and nothing is counted twice because it was logged twice. A station's
   logs never put two different broadcasts on the air in the same second.
3. Music that's heard with a composer detail that's left out, blank or a placeholder, or with bad
   shares, is reported in full, and flagged. Airtime that no music list covers is flagged too.
4. The original return plus its supplements equals a fresh calculation from the logs and lists of
   the revision that was last accepted for the quarter. A supplement holds only what has changed.
5. What's filed is what was reviewed: the lines of the very draft whose digest the officer sent,
   credited by the aliases that the draft's statements would have shown as it was accepted.
6. A filing, its statements and the uploads behind it never change.
7. Every second is credited exactly once: for each piece and station in a filing, the societies'
   credits add up to its seconds. An alias only moves credit between societies, and never changes
   what `UNKNOWN` gets.
8. A society's filed statements add up to its share of that fresh calculation. So all of a quarter's
   filings divide a piece in the same way, and no supplement takes back from one society what
   another was given.
9. Only a station or an officer changes that station's logs, and only a producer or an officer that
   producer's lists. Only an officer files or changes the aliases, and a table that's refused
   changes nothing. Only today's admin gives, takes or lists roles.
10. A society's member sees no line but those of its own filed statements.
11. Data that an earlier release saved still opens, and its returns still add up.

## Other rules
Music lists
- Cues are of the same piece only if the title, performer and composers match exactly, in order.
  That includes their shares, so a piece with none differs from one with equal shares written out.
- A piece has one flag at most. A missing name comes before a missing society, whichever composers
  lack them.
- A share is ASCII digits, and perhaps a point and one or two more. So `050` is 50, and `.5`, `50.`,
  `+50`, `5e1`, `50.000` and a number with white space around it are refused.
- White space is Unicode's, with the zero-width characters U+200B to U+200D, U+2060 and U+FEFF.
  It counts toward a text's 300 bytes, even if there's nothing else.
- In a placeholder, ASCII punctuation includes symbols such as `$` and `+`.
- Different pieces that overlap each count in full. A piece that overlaps itself, as when it fades
  into its own repeat, counts once and is one play.
- A cue or a segment has to end within its program, which lasts a day at most.
- A list or a log may name a program that has no list yet, or run past the end of one. That time is
  flagged `no_music_list`. A program with no music needs a list that says so.
- A list that's sent again without `segments` no longer borrows any.
- Correcting a list corrects every airing of it, and every program that borrows from it.
- A list has up to 1,000 cues and 1,000 segments, in 4 MiB. It's refused if a segment contains
  itself, or if it expands to over 32 levels or 5,000 parts. Each cue and segment that's reached is
  a part, and so is a segment's overrun past the end of the list that it borrows from.
- If a list pushes one of its borrowers over those limits, a quarter that aired the borrower gets
  409 `too_nested` until a list is corrected, and isn't under-reported. That's so even if the
  nested part was never aired. An officer can correct any list.

Logs
- A log has up to 1,000 airings and 1,000 interruptions. Each lasts a day at most, has already
  ended, and starts on the log's date in UTC, the day before or the day after.
- Entries are of the same airing if they put the same position of a program at the same time, even
  in different days' logs. Any other overlap of one station's airings is refused with 409.
- To move an airing that's in two days' logs, first take it out of one, or the two would clash.
- An interruption silences all that its station logged for that time, and the program runs on
  unheard. A program that was paused, or gave way to another that has music, is logged as excerpts.

Returns
- Quarters are calendar quarters in UTC.
- An interruption doesn't make one play into two, but pausing its program or borrowing it in two
  segments does.
- A play that crosses the end of a quarter counts in both, each with its own seconds.
- An empty or malformed digest is just a wrong one.
- A change to a piece's details is filed as minus the old piece and plus the new one.
- A member can tell from the revisions how many uploads others have made.
- A draft flags only what was heard, and names the program whose list needs correcting.
- A flag doesn't stop a return. The missing details follow in a supplement.

Statements
- A society is in the list of statements if it has a line, even if its credit comes to zero.
- Asking for `unknown` gets `UNKNOWN`'s statement. Any other placeholder gets an empty one.
- `format=json` and an empty `format` get 400 too. The list of statements ignores `format`.
- A missing `society` or a bad `format` gets 400 before the role is checked, as any bad input does.
  Another society's statement gets 403 whether or not its filing exists.
- In CSV, a performer that's left out is an empty field, and so are the composers of a piece that
  has none.

Aliases
- A table that differs from the last only in order, case or the white space at a name's ends isn't
  a change, and gets no revision.
- `aliases_changed` is for any difference in the table, even in a name that the quarter doesn't use.
  A table that's changed and then put back doesn't spoil a draft.
- A body that leaves out `aliases` gets 400. An empty list clears the table.
- Filings that an earlier release made follow the legacy rule: a name has the society that it had in
  the first of the quarter's filings to give it a share above zero. So does any later line for a
  piece that one of them was the first to file.

Accounts
- A member has one role at a time. The admin has none until they give themselves one.
- Members are trusted, and have no quota.
- A password can't be changed or reset. The member joins under a new name, and the admin moves
  their role to it.
- `ADMIN_NAME` is compared without regard to case, as all members' names are.
- If an earlier release left several admins, they all stay so until `ADMIN_NAME` names an admin.

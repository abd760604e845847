// A plain model of which society each of a quarter's filings credits, as its aliases change. It
// shares no code with the server.
import ./sharing { look_up }

// Pieces that have one composer each, and fill a program.
pub table Solo | title: Str {
  x            | "Solo"
  y            | "New"
  z            | "Third"
}

pub table Spelling | sent: Str | society: Str {
  dotted           | "P.R.S."  | "P.R.S."
  small            | "p.r.s."  | "P.R.S."
  bmi              | "BMI"     | "BMI"
}

// The plays and seconds of each piece.
type Usages = Map<(Solo, Spelling), (Int, Int)>

// `aired` has each day's one airing. `societies` has each piece that has been filed, and `filed`
// each filing's statements.
pub data Ledger {
  spellings: List<Spelling> = [:dotted, :dotted, :dotted],
  aired: Map<Int, (Solo, Int)> = Map(),
  aliases: List<(Text, Text)> = [],
  accepted: Usages = Usages(),
  societies: Map<(Solo, Spelling), Text> = Map(),
  filed: List<List<Text>> = [],
}

fn Ledger.usages(self) -> Usages {
  var usages = Usages()
  for _, (solo, seconds) in @aired {
    if seconds == 0 { continue }
    edit usage = usages.get_or_insert((solo, @spellings[Int(solo)]), (0, 0))
    usage = (usage.0 + 1, usage.1 + seconds)
  }

  usages
}

fn Ledger.society_of(self, piece: (Solo, Spelling)) -> Text {
  @societies.get(piece) else look_up(piece.1.society, @aliases)
}

// The draft's statements.
pub fn Ledger.credits(self) -> List<Text> {
  var seconds = Map<Text, Int>()
  usages = @usages()
  for piece in Set.of(usages.keys() + @accepted.keys()) {
    (now, before) = (usages.get(piece) else (0, 0), @accepted.get(piece) else (0, 0))
    if now != before {
      seconds.get_or_insert(@society_of(piece), 0) += now.1 - before.1
    }
  }

  seconds.map((society, credit) => "{society} {credit}.0000").sorted()
}

// Accepts the draft that was read when the ledger was `reviewed`, and returns what that should get.
pub fn Ledger.file(edit self, reviewed: Ledger) -> Text {
  if not @filed.is_empty() and reviewed.credits().is_empty() { return "409 nothing_to_file" }
  if reviewed.aliases != @aliases { return "409 aliases_changed" }
  @filed.push(reviewed.credits())
  @accepted = reviewed.usages()
  for piece in @accepted.keys() { @societies[piece] = @society_of(piece) }
  "201"
}

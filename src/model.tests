// A plain model of a network, which main.tests compares the server with. It works minute by minute,
// and shares no code with the server. Minute 0 and day 0 are the first of 2026-Q4.

pub type Station = kabc | wxyz
pub type Day = Int where -2 <= it <= 1
pub type Minute = Int where -15 <= it <= 15
pub type Minutes = Int where 1 <= it <= 16
pub type Skipped = Int where 0 <= it <= 12

pub table Season | quarter: Str {
  summer         | "2026-Q3"
  autumn         | "2026-Q4"
}

pub type Show = concert | magazine
pub data Entry { show: Show, start: Minute, minutes: Minutes, from: Skipped = 0 }
pub data Cut { start: Minute, minutes: Minutes }
pub data Sheet { entries: List<Entry> = [], cuts: List<Cut> = [] }

// The plays and seconds, by title and station.
pub type Lines = Map<(Text, Text), (Int, Int)>

// `title` is that of the concert's one piece.
pub data Network { sheets: Map<(Station, Int), Sheet> = Map(), title: Text = "Aria" }

pub fn Network.sheet(self, station: Station, day: Day) -> Sheet {
  @sheets.get((station, day)) else Sheet {}
}

// Returns the status that the upload should get.
pub fn Network.upload(edit self, station: Station, day: Day, sheet: Sheet) -> Int {
  starts = sheet.entries.map(entry => entry.start) + sheet.cuts.map(cut => cut.start)
  if starts.any(start => if start < 0 { day == 1 } else { day == -2 }) { return 400 }

  var next = copy self
  next.sheets[(station, day)] = sheet
  for minute in -15..31 {
    if next.on_air(station, minute).size > 1 { return 409 }
  }

  self = next
  200
}

// Each show that's logged for this minute, with how far into it the station was.
fn Network.on_air(self, station: Station, minute: Int) -> Set<(Show, Int)> {
  var found = Set<(Show, Int)>()
  for day in -2..=1 {
    for entry in @sheet(station, day).entries {
      elapsed = minute - entry.start
      if 0 <= elapsed < entry.minutes { found.add((entry.show, entry.from + elapsed)) }
    }
  }

  found
}

fn Network.is_cut(self, station: Station, minute: Int) -> Bool {
  @sheets.any(((at, _), sheet) => {
    at == station and sheet.cuts.any(cut => 0 <= minute - cut.start < cut.minutes)
  })
}

fn Network.title_at(self, show: Show, position: Int) -> Text? {
  match (show, position) {
    (:concert, 0..=9) | (:magazine, 10..=14) => @title
    (:magazine, 0) => "Theme"
    else => none
  }
}

pub fn Network.lines(self, season: Season) -> Lines {
  var lines = Lines(), plays = Set<(Station, Text, Show, Int)>()
  for station in Station.all {
    for minute in -15..31 {
      if (minute < 0) != (season is :summer) or @is_cut(station, minute) { continue }
      for (show, position) in @on_air(station, minute) {
        title = @title_at(show, position) else continue
        edit line = lines.get_or_insert((title, station.name), (0, 0))
        if plays.add((station, title, show, minute - position)) { line.0 += 1 }
        line.1 += 60
      }
    }
  }

  lines
}

pub fn difference(now: Lines, before: Lines) -> Lines {
  var lines = copy now
  for key, (plays, seconds) in before {
    edit line = lines.get_or_insert(key, (0, 0))
    line = (line.0 - plays, line.1 - seconds)
  }

  lines.retain((_, line) => line != (0, 0))
  lines
}

// How a composer's society is written, and who gets their share.
pub table Affiliation | sent: Str      | society: Str {
  ascap               | "ASCAP"        | "ASCAP"
  bmi                 | "BMI"          | "BMI"
  untidy_bmi          | " bMi\u{200b}" | "BMI"
  prs                 | "prs"          | "PRS"
  placeholder         | "n/a"          | "UNKNOWN"
  blank               | ""             | "UNKNOWN"
}

// The officer's table of aliases.
pub type Renaming = nothing | bmi_to_prs | prs_to_bmi | all_to_ascap | ascap_to_sesac

pub fn Renaming.entries(self) -> List<(Text, Text)> {
  match self {
    :nothing => []
    :bmi_to_prs => [("BMI", "PRS")]
    :prs_to_bmi => [("PRS", "BMI")]
    :all_to_ascap => [("BMI", "ASCAP"), ("PRS", "ASCAP")]
    :ascap_to_sesac => [("ASCAP", "SESAC")]
  }
}

fn look_up(name: Str, aliases: [(Text, Text)]) -> Text {
  aliases.first_where(alias => alias.0 == name)?.1 else name
}

pub type Weight = Int where 0 <= it <= 3
pub data Writer { affiliation: Affiliation, weight: Weight }
pub type Writers = List<Writer> where it.size <= 50

// Shares go by weight, and are rounded down, which may leave them short of 100. `extra` hundredths
// are added to the last.
pub type Extra = Int where 0 <= it <= 8
pub type Sharing = unsaid | weighted(extra: Extra) | first_only
pub data Credits { writers: Writers = [], sharing: Sharing = :unsaid }

// The share that's sent for each writer, in hundredths.
pub fn Credits.sent(self) -> List<Int?> {
  weights = max(@writers.sum(writer => Int(writer.weight)), 1)
  List.filled_by(@writers.size, index => match @sharing {
    :unsaid => none
    :first_only => if index == 0 { some(10_000) } else { none }
    :weighted(extra) => {
      added = if index == @writers.size - 1 { extra } else { 0 }
      some(min(10_000 * @writers[index].weight / weights + added, 10_000))
    }
  })
}

// Each society's share, which is handed out a hundredth at a time.
pub fn Credits.split(self, aliases: [(Text, Text)] = []) -> Map<Text, Int> {
  var shares = @sent().filter_map(share => share)
  if shares.is_empty() and not @writers.is_empty() {
    shares = List.filled(@writers.size, 0)
    for hundredth in 0..10_000 { shares[hundredth % @writers.size] += 1 }
  }

  if shares.size != @writers.size or not 9_995 <= shares.sum() <= 10_005 {
    return Map.of_pairs([("UNKNOWN", 10_000)])
  }

  var largest = 0
  for index, share in shares {
    if share > shares[largest] { largest = index }
  }

  while shares.sum() < 10_000 { shares[largest] += 1 }
  while shares.sum() > 10_000 { shares[largest] -= 1 }

  var split = Map<Text, Int>()
  for index, writer in @writers {
    society = look_up(writer.affiliation.society, aliases)
    for _ in 0..shares[index] { split.increment(society) }
  }

  split
}

// A quarter of pieces that have one composer each, and fill a program.
pub table Solo | title: Str {
  x            | "Solo"
  y            | "New"
  z            | "Third"
}

pub table Spelling | sent: Str | society: Str {
  dotted           | "P.R.S."  | "P.R.S."
  small            | "p.r.s."  | "P.R.S."
  bmi              | "BMI"     | "BMI"
}

// The plays and seconds of each piece.
type Usages = Map<(Solo, Spelling), (Int, Int)>

// `aired` has each day's one airing. `societies` has each piece that has been filed, and `filed`
// each filing's statements.
pub data Ledger {
  spellings: List<Spelling> = [:dotted, :dotted, :dotted],
  aired: Map<Int, (Solo, Int)> = Map(),
  aliases: List<(Text, Text)> = [],
  accepted: Usages = Usages(),
  societies: Map<(Solo, Spelling), Text> = Map(),
  filed: List<List<Text>> = [],
}

fn Ledger.usages(self) -> Usages {
  var usages = Usages()
  for _, (solo, seconds) in @aired {
    if seconds == 0 { continue }
    edit usage = usages.get_or_insert((solo, @spellings[Int(solo)]), (0, 0))
    usage = (usage.0 + 1, usage.1 + seconds)
  }

  usages
}

fn Ledger.society_of(self, piece: (Solo, Spelling)) -> Text {
  @societies.get(piece) else look_up(piece.1.society, @aliases)
}

// The draft's statements.
pub fn Ledger.credits(self) -> List<Text> {
  var seconds = Map<Text, Int>()
  usages = @usages()
  for piece in Set.of(usages.keys() + @accepted.keys()) {
    (now, before) = (usages.get(piece) else (0, 0), @accepted.get(piece) else (0, 0))
    if now != before {
      seconds.get_or_insert(@society_of(piece), 0) += now.1 - before.1
    }
  }

  seconds.map((society, credit) => "{society} {credit}.0000").sorted()
}

// Accepts the draft that was read when the ledger was `reviewed`, and returns what that should get.
pub fn Ledger.file(edit self, reviewed: Ledger) -> Text {
  if not @filed.is_empty() and reviewed.credits().is_empty() { return "409 nothing_to_file" }
  if reviewed.aliases != @aliases { return "409 aliases_changed" }
  @filed.push(reviewed.credits())
  @accepted = reviewed.usages()
  for piece in @accepted.keys() { @societies[piece] = @society_of(piece) }
  "201"
}

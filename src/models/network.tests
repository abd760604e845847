// A plain model of two stations' logs, and of what they report in two quarters. It works minute by
// minute, and shares no code with the server. Minute 0 and day 0 are the first of 2026-Q4.

pub type Station = kabc | wxyz
pub type Day = Int where -2 <= it <= 1
pub type Minute = Int where -15 <= it <= 15
pub type Minutes = Int where 1 <= it <= 16
pub type Skipped = Int where 0 <= it <= 12

pub table Season | quarter: Str {
  summer         | "2026-Q3"
  autumn         | "2026-Q4"
}

pub type Show = concert | magazine
pub data Entry { show: Show, start: Minute, minutes: Minutes, from: Skipped = 0 }
pub data Cut { start: Minute, minutes: Minutes }
pub data Sheet { entries: List<Entry> = [], cuts: List<Cut> = [] }

// The plays and seconds, by title and station.
pub type Lines = Map<(Text, Text), (Int, Int)>

// `title` is that of the concert's one piece.
pub data Network { sheets: Map<(Station, Int), Sheet> = Map(), title: Text = "Aria" }

pub fn Network.sheet(self, station: Station, day: Day) -> Sheet {
  @sheets.get((station, day)) else Sheet {}
}

// Returns the status that the upload should get.
pub fn Network.upload(edit self, station: Station, day: Day, sheet: Sheet) -> Int {
  starts = sheet.entries.map(entry => entry.start) + sheet.cuts.map(cut => cut.start)
  if starts.any(start => if start < 0 { day == 1 } else { day == -2 }) { return 400 }

  var next = copy self
  next.sheets[(station, day)] = sheet
  for minute in -15..31 {
    if next.on_air(station, minute).size > 1 { return 409 }
  }

  self = next
  200
}

// Each show that's logged for this minute, with how far into it the station was.
fn Network.on_air(self, station: Station, minute: Int) -> Set<(Show, Int)> {
  var found = Set<(Show, Int)>()
  for day in -2..=1 {
    for entry in @sheet(station, day).entries {
      elapsed = minute - entry.start
      if 0 <= elapsed < entry.minutes { found.add((entry.show, entry.from + elapsed)) }
    }
  }

  found
}

fn Network.is_cut(self, station: Station, minute: Int) -> Bool {
  @sheets.any(((at, _), sheet) => {
    at == station and sheet.cuts.any(cut => 0 <= minute - cut.start < cut.minutes)
  })
}

fn Network.title_at(self, show: Show, position: Int) -> Text? {
  match (show, position) {
    (:concert, 0..=9) | (:magazine, 10..=14) => @title
    (:magazine, 0) => "Theme"
    else => none
  }
}

pub fn Network.lines(self, season: Season) -> Lines {
  var lines = Lines(), plays = Set<(Station, Text, Show, Int)>()
  for station in Station.all {
    for minute in -15..31 {
      if (minute < 0) != (season is :summer) or @is_cut(station, minute) { continue }
      for (show, position) in @on_air(station, minute) {
        title = @title_at(show, position) else continue
        edit line = lines.get_or_insert((title, station.name), (0, 0))
        if plays.add((station, title, show, minute - position)) { line.0 += 1 }
        line.1 += 60
      }
    }
  }

  lines
}

pub fn difference(now: Lines, before: Lines) -> Lines {
  var lines = copy now
  for key, (plays, seconds) in before {
    edit line = lines.get_or_insert(key, (0, 0))
    line = (line.0 - plays, line.1 - seconds)
  }

  lines.retain((_, line) => line != (0, 0))
  lines
}

// The stations' logs as they stood at one revision.
import server/store
import ./airtime {
  Airing, DayLog, days_reaching, find_clash_in, first_day_reaching, has_clash, last_day_reaching,
  reach_of,
}
import ./histories { History, is_between, last_row, same_past, Version }
import ./timeline { Span }
import ./uploads { Upload }

// `uploads` has every version of every log, by day, station and revision.
pub data Logbook { uploads: read store.Table<(Int, Text, Int), Upload<DayLog>>, revision: Int }

data LogHistory {
  uploads: read store.Table<(Int, Text, Int), Upload<DayLog>>,
  station: Str,
  day: Int,
}

LogHistory is History {
  Content = DayLog

  spec fn row(self, revision: Int) -> Upload<DayLog>? {
    if not 0 < revision <= Int.max_value() { return none }
    @uploads.row((@day, @station, revision))
  }

  fn latest(self, revision: Int) -> Version<DayLog>? {
    versions = @uploads.all().under((@day, @station))

    // The other histories need no step, but the prover doesn't see how keys of three parts sort.
    prove every key: (Int, Text, Int) {
      if key.0 == @day and key.1 == @station {
        is_between(key, (@day, @station, 0), (@day, @station, revision)) == (0 < key.2 <= revision)
      }
    } by {
      sorts_by_revision(@day, @station, 0, key)
      sorts_by_revision(@day, @station, revision, key)
    }

    ((_, _, given), upload) =
      try last_row(versions, (@day, @station, 0), (@day, @station, revision))
    Version { revision: given, upload }
  }
}

proof fn sorts_by_revision(day: Int, station: Text, revision: Int, key: (Int, Text, Int)) {
  require Int.min_value() <= day <= Int.max_value(), Int.min_value() <= revision <= Int.max_value()
  claim if key.0 == day and key.1 == station {
    as_prefix((day, station, revision)).follows(key) == (key.2 < revision)
      and as_prefix((day, station, revision)).covers(key) == (key.2 == revision)
  }
}

spec fn as_prefix(key: (Int, Text, Int)) -> store.Prefix<(Int, Text, Int)> { key }

fn Logbook.history(self, station: Str, day: Int) -> LogHistory {
  LogHistory { uploads: @uploads, station, day }
}

pub fn Logbook.version(self, station: Str, day: Int) -> Version<DayLog>? {
  claim @history(station, day).is_latest(result, @revision)

  @history(station, day).latest(@revision)
}

// What `log` has to find.
pub spec fn Logbook.logged(self, station: Str, day: Int) -> Frozen<DayLog>? {
  opaque

  if not Int.min_value() <= day <= Int.max_value() { return none }
  @history(station, day).look_back(@revision)
}

// The station's logs for the days from `first` to `last`.
pub spec fn Logbook.logged_between(self, station: Str, first: Int, last: Int) -> [Frozen<DayLog>] {
  decreases last - first + 1
  claim every log: Frozen<DayLog> {
    result.has(log) == any day in first..last + 1 { @logged(station, day) == log }
  }

  if last < first { return [] }
  earlier = @logged_between(station, first, last - 1)
  if @logged(station, last) is some(log) { earlier + [log] } else { earlier }
}

pub spec fn Logbook.logged_during(self, station: Str, period: Span) -> [Frozen<DayLog>] {
  @logged_between(station, first_day_reaching(period), last_day_reaching(period))
}

pub fn Logbook.log(self, station: Str, day: Int) -> Frozen<DayLog>? {
  claim result == @logged(station, day)

  @history(station, day).content_at(@revision)
}

// Each of the station's logs that could speak of the period.
pub fn Logbook.logs_during(self, station: Str, period: Span) -> List<Frozen<DayLog>> {
  claim result == @logged_during(station, period)

  (first, last) = days_reaching(period)
  var found = List<Frozen<DayLog>>()
  for day in first..last + 1 {
    invariant found == @logged_between(station, first, day - 1)

    if @log(station, day) is some(log) { found.push(log) }
  }

  found
}

// The stations that have ever sent a log which could speak of the period.
pub fn Logbook.stations_during(self, period: Span) -> Set<Text> {
  claim every station: Text {
    result.has(station) or @logged_during(station, period).is_empty()
  }

  (first, last) = days_reaching(period)
  var stations = Set<Text>()
  for day in first..last + 1 {
    invariant every station: Text {
      stations.has(station) or @logged_between(station, first, day - 1).is_empty()
    }

    stations.extend(@stations_on(day))
  }

  stations
}

fn Logbook.stations_on(self, day: Int) -> List<Text> {
  claim every station: Text { result.has(station) or @logged(station, day) is none }

  stations = @uploads.all().under(day).keys().map(key => key.1)
  prove every station: Text {
    if not stations.has(station) { @logged(station, day) is none }
  } by {
    @history(station, day).looks_past_gaps(0, @revision)
  }

  stations
}

// Looks for a clash in the logs that could share a second with this day's.
pub fn Logbook.find_clash_near(self, station: Str, day: Int) -> (Airing, Airing)? {
  claim (result is not none) == has_clash(@logged_between(station, day - 3, day + 3))

  find_clash_in(@logs_during(station, reach_of(day)))
}

// Later uploads make no difference to a logbook.
pub proof fn Logbook.has_same_logs(self, other: Logbook, station: Str, first: Int, last: Int) {
  require @revision == other.revision
  require every key: (Int, Text, Int) {
    key.2 > @revision or @uploads.row(key) == other.uploads.row(key)
  }

  decreases last - first + 1
  claim @logged_between(station, first, last) == other.logged_between(station, first, last)

  if first <= last {
    @has_same_logs(other, station, first, last - 1)
    if Int.min_value() <= last <= Int.max_value() {
      same_past(@history(station, last), other.history(station, last), @revision)
    }
  }
}

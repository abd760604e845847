// The stations' logs as they stood at one revision.
import server/store
import ./airtime {
  Airing, DayLog, days_reaching, find_clash_in, first_day_reaching, has_clash, last_day_reaching,
  reach_of,
}
import ./timeline { Span }
import ./uploads { Upload }

// `uploads` has every version of every log, by day, station and revision.
pub data Logbook { uploads: read store.Table<(Int, Text, Int), Upload<DayLog>>, revision: Int }

// What `log` has to find.
pub spec fn Logbook.logged(self, station: Str, day: Int) -> Frozen<DayLog>? {
  opaque

  @look_back(station, day, @revision)
}

pub spec fn Logbook.look_back(self, station: Str, day: Int, revision: Int) -> Frozen<DayLog>? {
  decreases revision

  if not 0 < revision <= Int.max_value() or not Int.min_value() <= day <= Int.max_value() {
    return none
  }

  @uploads.row((day, station, revision))?.content else @look_back(station, day, revision - 1)
}

// The station's logs for the days from `first` to `last`.
pub spec fn Logbook.logged_between(self, station: Str, first: Int, last: Int) -> [Frozen<DayLog>] {
  decreases last - first + 1
  claim every log: Frozen<DayLog> {
    result.has(log) == any day in first..last + 1 { @logged(station, day) == log }
  }

  if last < first { return [] }
  earlier = @logged_between(station, first, last - 1)
  if @logged(station, last) is some(log) { earlier + [log] } else { earlier }
}

pub spec fn Logbook.logged_during(self, station: Str, period: Span) -> [Frozen<DayLog>] {
  @logged_between(station, first_day_reaching(period), last_day_reaching(period))
}

// The day's latest upload, with the revision that it was given.
pub fn Logbook.upload(self, station: Str, day: Int) -> (Int, Upload<DayLog>)? {
  claim if result is some((given, upload)) {
    0 < given <= @revision and @uploads.row((day, station, given)) == upload
  }

  claim every later: Int {
    if (result?.0 else 0) < later <= @revision { @uploads.row((day, station, later)) is none }
  }

  versions = @uploads.all().under((day, station)).through(bound(day, station, @revision))
  prove versions.plan.is_exact
  prove every key: (Int, Text, Int) {
    if versions.plan.rows.get(key) is not none {
      identical(versions.plan.rows.get(key), @uploads.row(key))
        and key.0 == day
        and key.1 == station
    }
  }

  prove every key: (Int, Text, Int) {
    if @uploads.row(key) is not none and key.0 == day and key.1 == station and key.2 <= @revision {
      versions.plan.rows.get(key) is not none
    }
  } by {
    bound_admits(day, station, @revision, key.2)
  }

  // The first row settles it. Testing that row's revision saves proving that the bound excludes
  // any.
  for row in versions.reversed() {
    given = row.key().2
    if 0 < given <= @revision { return (given, row.value()) }
  }

  none
}

fn bound(day: Int, station: Text, revision: Int) -> store.Prefix<(Int, Text, Int)> {
  (day, station, revision)
}

proof fn bound_admits(day: Int, station: Text, revision: Int, given: Int) {
  require Int.min_value() <= given <= revision <= Int.max_value()
  require Int.min_value() <= day <= Int.max_value()
  claim if given < revision { bound(day, station, revision).follows((day, station, given)) }
  claim if given == revision { bound(day, station, revision).covers((day, station, given)) }
}

pub fn Logbook.log(self, station: Str, day: Int) -> Frozen<DayLog>? {
  claim result == @logged(station, day)

  found = @upload(station, day)
  proof @looks_past_gaps(station, day, found?.0 else 0, @revision)
  (try found).1.content
}

proof fn Logbook.looks_past_gaps(self, station: Str, day: Int, given: Int, revision: Int) {
  require 0 <= given <= max(revision, 0),
    revision <= Int.max_value(),
    Int.min_value() <= day <= Int.max_value()
  require every later: Int {
    if given < later <= revision { @uploads.row((day, station, later)) is none }
  }

  claim @look_back(station, day, revision) == @look_back(station, day, given)

  if given < revision { @looks_past_gaps(station, day, given, revision - 1) }
}

// Each of the station's logs that could speak of the period.
pub fn Logbook.logs_during(self, station: Str, period: Span) -> List<Frozen<DayLog>> {
  claim result == @logged_during(station, period)

  (first, last) = days_reaching(period)
  var found = List<Frozen<DayLog>>()
  for day in first..last + 1 {
    invariant found == @logged_between(station, first, day - 1)

    if @log(station, day) is some(log) { found.push(log) }
  }

  found
}

// The stations that have ever sent a log which could speak of the period.
pub fn Logbook.stations_during(self, period: Span) -> Set<Text> {
  claim every station: Text {
    result.has(station) or @logged_during(station, period).is_empty()
  }

  (first, last) = days_reaching(period)
  var stations = Set<Text>()
  for day in first..last + 1 {
    invariant every station: Text {
      stations.has(station) or @logged_between(station, first, day - 1).is_empty()
    }

    stations.extend(@stations_on(day))
  }

  stations
}

fn Logbook.stations_on(self, day: Int) -> List<Text> {
  claim every station: Text { result.has(station) or @logged(station, day) is none }

  stations = @uploads.all().under(day).keys().map(key => key.1)
  prove every station: Text {
    if not stations.has(station) { @logged(station, day) is none }
  } by {
    @looks_past_gaps(station, day, 0, @revision)
  }

  stations
}

// Looks for a clash in the logs that could share a second with this day's.
pub fn Logbook.find_clash_near(self, station: Str, day: Int) -> (Airing, Airing)? {
  claim (result is not none) == has_clash(@logged_between(station, day - 3, day + 3))

  find_clash_in(@logs_during(station, reach_of(day)))
}

// Later uploads make no difference to a logbook.
pub proof fn Logbook.has_same_logs(self, other: Logbook, station: Str, first: Int, last: Int) {
  require @revision == other.revision
  require every key: (Int, Text, Int) {
    key.2 > @revision or @uploads.row(key) == other.uploads.row(key)
  }

  decreases last - first + 1
  claim @logged_between(station, first, last) == other.logged_between(station, first, last)

  if first <= last {
    @has_same_logs(other, station, first, last - 1)
    @has_same_log(other, station, last, @revision)
  }
}

proof fn Logbook.has_same_log(self, other: Logbook, station: Str, day: Int, revision: Int) {
  require every key: (Int, Text, Int) {
    key.2 > revision or @uploads.row(key) == other.uploads.row(key)
  }

  claim @look_back(station, day, revision) == other.look_back(station, day, revision)

  if revision > 0 { @has_same_log(other, station, day, revision - 1) }
}

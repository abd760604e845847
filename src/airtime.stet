// What a station says that it put on the air.
import json { Json }
import time
import ./calendar { days, Instant, seconds_per_day }
import ./music { Label, Length, Position }
import ./names { ProgramId }
import ./timeline { Span }

// An excerpt begins at the program's position `from`.
pub data Airing { program: ProgramId, starts_at: Instant, seconds: Length, from: Position = 0 }

// Whatever was airing runs on unheard, and isn't delayed.
pub data Interruption { starts_at: Instant, seconds: Length, reason: Label? = none }

pub type Airings = List<Airing> where it.size <= 1_000
pub type Interruptions = List<Interruption> where it.size <= 1_000

// One station's day.
pub data DayLog { airings: Airings, interruptions: Interruptions }
pub DayLog is Json

pub fn Airing.span(self) -> Span { Span { start: 0, end: @seconds }.shifted(@starts_at.second) }

pub fn Interruption.span(self) -> Span {
  Span { start: 0, end: @seconds }.shifted(@starts_at.second)
}

// One broadcast of a program, whose position 0 falls at the second `origin`. Entries that agree on
// both describe the same broadcast, however they divide it up. Any other is a repeat.
pub data Broadcast { program: ProgramId, origin: Int }

pub fn Airing.broadcast(self) -> Broadcast {
  Broadcast { program: @program, origin: @starts_at.second - @from }
}

// A log's entries may start a day before or after its date in UTC, which leaves room for any time
// zone, and for a broadcast day that runs past midnight.
pub fn allowed_starts(day: Int) -> Span { days(day - 1, day + 2) }

// All the seconds that the day's log could speak of, since an entry may last a day.
pub fn reach_of(day: Int) -> Span { days(day - 1, day + 3) }

pub spec fn first_day_reaching(period: Span) -> Int { period.start.floor_div(seconds_per_day) - 2 }

pub spec fn last_day_reaching(period: Span) -> Int {
  (period.end - 1).floor_div(seconds_per_day) + 1
}

// The first and last days whose logs could speak of this period.
pub fn days_reaching(period: Span) -> (Int, Int) {
  claim result.0 == first_day_reaching(period) and result.1 == last_day_reaching(period)
  claim every day: time.DayNumber {
    reach_of(day).overlap(period).is_empty() or result.0 <= day <= result.1
  }

  (period.start.floor_div(seconds_per_day) - 2, (period.end - 1).floor_div(seconds_per_day) + 1)
}

// Whether every entry starts when this day's log may have it.
pub fn DayLog.fits(self, day: Int) -> Bool {
  allowed = allowed_starts(day)
  @airings.all(airing => allowed.start <= airing.starts_at.second < allowed.end)
    and @interruptions.all(cut => allowed.start <= cut.starts_at.second < allowed.end)
}

// Only the logs of nearby days are read, and this shows that no other has an entry in the period.
pub proof fn distant_logs_are_silent(log: DayLog, day: time.DayNumber, period: Span) {
  require log.fits(day), not first_day_reaching(period) <= day <= last_day_reaching(period)
  claim every airing in log.airings { airing.span().overlap(period).is_empty() }
  claim every cut in log.interruptions { cut.span().overlap(period).is_empty() }
}

// Nor does a search for a clash have to look more than three days away.
pub proof fn distant_logs_never_clash(
  log: DayLog,
  day: time.DayNumber,
  other: DayLog,
  other_day: time.DayNumber,
) {
  require log.fits(day), other.fits(other_day), not day - 3 <= other_day <= day + 3
  claim every first in log.airings {
    every second in other.airings { not first.clashes_with(second) }
  }
}

// They share a second, and disagree about which program was on then, or how far into it.
pub spec fn Airing.clashes_with(self, other: Airing) -> Bool {
  lead = other.starts_at.second - @starts_at.second
  -other.seconds < lead < @seconds and (@program != other.program or @from + lead != other.from)
}

pub spec fn has_clash(logs: [Frozen<DayLog>]) -> Bool {
  opaque

  any first: Airing, other: Airing {
    has_airing(logs, first) and has_airing(logs, other) and first.clashes_with(other)
  }
}

pub spec fn has_airing(logs: [Frozen<DayLog>], airing: Airing) -> Bool {
  any log in logs { log.airings.has(airing) }
}

// Finds two entries that put different broadcasts on the air at once.
pub fn find_clash_in(logs: [Frozen<DayLog>]) -> (Airing, Airing)? {
  claim (result is not none) == has_clash(logs)

  airings = logs.flat_map(log => log.airings)
  find_clash(airings)
}

spec fn all_agree(airings: [Airing]) -> Bool {
  every first in airings {
    every other in airings { not first.clashes_with(other) }
  }
}

fn find_clash(airings: [Airing]) -> (Airing, Airing)? {
  claim if result is some((first, other)) {
    airings.has(first) and airings.has(other) and first.clashes_with(other)
  } else {
    all_agree(airings)
  }

  sorted = airings.sorted_by(airing => airing.starts_at.second)
  var latest = try sorted.first()
  for done, airing in sorted {
    invariant sorted[..max(done, 1)].has(latest), all_agree(sorted[..done])
    invariant every earlier in sorted[..done] {
      earlier.starts_at.second + earlier.seconds <= latest.starts_at.second + latest.seconds
    }

    if airing.span().start < latest.span().end and airing.broadcast() != latest.broadcast() {
      return (latest, airing)
    }

    if airing.span().end > latest.span().end { latest = airing }
  }

  none
}

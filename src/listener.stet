// What a return should say, in the words of someone who listens to a station second by second.
// None of this runs. The calculation is proved to agree with it. The two share only the
// expansion's limits, which `expand` proves to hide nothing.
import ./airtime { Airing, Broadcast, DayLog, has_airing, has_clash, Interruption }
import ./catalog { Catalog }
import ./expansion { is_in_program, same_programs, Sound }
import ./music { Piece }
import ./tally { Unit }
import ./timeline { Span }

// `logs` are one station's.
pub spec data Listener { catalog: Catalog, logs: List<Frozen<DayLog>>, period: Span }

pub spec fn Listener.total(self, piece: Frozen<Piece>, unit: Unit) -> Int {
  opaque

  range_list(@period.start, @period.end).count(second => @counts_any(piece, unit, second))
}

pub spec fn Listener.counts_any(self, piece: Frozen<Piece>, unit: Unit, second: Int) -> Bool {
  any broadcast: Broadcast { @counts(broadcast, piece, unit, second) }
}

// Every second that's heard counts as a second. It counts as a play too, unless an earlier second
// of the same play was heard.
pub spec fn Listener.counts(
  self,
  broadcast: Broadcast,
  piece: Frozen<Piece>,
  unit: Unit,
  second: Int,
) -> Bool {
  opaque

  @hears(broadcast, :music(piece), second)
    and (unit is :seconds or not any earlier in @period.start..second {
      @hears(broadcast, :music(piece), earlier)
        and is_one_play(@catalog, broadcast, piece, earlier, second)
    })
}

// Some cue of the piece runs on into every second after `first`, up to `last`.
pub spec fn is_one_play(
  catalog: Catalog,
  broadcast: Broadcast,
  piece: Frozen<Piece>,
  first: Int,
  last: Int,
) -> Bool {
  opaque

  every position in first - broadcast.origin + 1..last - broadcast.origin + 1 {
    is_in_program(catalog, broadcast.program, position, 1, :music(piece))
  }
}

pub spec fn Listener.hears(self, broadcast: Broadcast, sound: Sound, second: Int) -> Bool {
  @period.start <= second < @period.end
    and is_aired(@logs, broadcast, second)
    and not is_interrupted(@logs, second)
    and is_in_program(@catalog, broadcast.program, second - broadcast.origin, 0, sound)
}

pub spec fn is_aired(logs: [Frozen<DayLog>], broadcast: Broadcast, second: Int) -> Bool {
  opaque

  any log in logs {
    any airing in log.airings { airs(airing, broadcast, second) }
  }
}

pub spec fn airs(airing: Airing, broadcast: Broadcast, second: Int) -> Bool {
  airing.program == broadcast.program
    and airing.starts_at.second - airing.from == broadcast.origin
    and 0 <= second - airing.starts_at.second < airing.seconds
}

pub spec fn is_interrupted(logs: [Frozen<DayLog>], second: Int) -> Bool {
  opaque

  any log in logs {
    any cut in log.interruptions { 0 <= second - cut.starts_at.second < cut.seconds }
  }
}

// Logs that have the same entries give the same totals, however often each is in them, and in
// whichever days' logs.
pub proof fn duplicates_change_nothing(
  before: Listener,
  logs: [Frozen<DayLog>],
  piece: Frozen<Piece>,
  unit: Unit,
) {
  require every airing: Airing { has_airing(logs, airing) == has_airing(before.logs, airing) }
  require every cut: Interruption {
    has_interruption(logs, cut) == has_interruption(before.logs, cut)
  }

  claim Listener { ..before, logs }.total(piece, unit) == before.total(piece, unit)

  only_the_airtime_matters(before, logs, piece, unit)
}

pub spec fn has_interruption(logs: [Frozen<DayLog>], cut: Interruption) -> Bool {
  any log in logs { log.interruptions.has(cut) }
}

// Nor does it matter if an entry repeats just part of another, or is divided in two.
pub proof fn only_the_airtime_matters(
  before: Listener,
  logs: [Frozen<DayLog>],
  piece: Frozen<Piece>,
  unit: Unit,
) {
  require every broadcast: Broadcast, second: Int {
    is_aired(logs, broadcast, second) == is_aired(before.logs, broadcast, second)
  }

  require every second: Int {
    is_interrupted(logs, second) == is_interrupted(before.logs, second)
  }

  spec after = Listener { ..before, logs }
  claim after.total(piece, unit) == before.total(piece, unit)

  count_same(
    range_list(before.period.start, before.period.end),
    second => after.counts_any(piece, unit, second),
    second => before.counts_any(piece, unit, second),
  )
}

// If the logs gain a broadcast in which the piece is heard, it gains a play, whether or not that
// program has been aired before.
pub proof fn repeat_adds_a_play(
  before: Listener,
  logs: [Frozen<DayLog>],
  repeat: Broadcast,
  piece: Frozen<Piece>,
  heard_at: Int,
) {
  spec after = Listener { ..before, logs }

  require every broadcast: Broadcast, second: Int {
    is_aired(before.logs, broadcast, second)
      == (broadcast != repeat and is_aired(logs, broadcast, second))
  }

  require every second: Int {
    is_interrupted(logs, second) == is_interrupted(before.logs, second)
  }

  require not has_clash(logs), after.hears(repeat, :music(piece), heard_at)
  decreases heard_at - before.period.start

  claim after.total(piece, :plays) > before.total(piece, :plays)

  // Go back to the first second of the repeat in which the piece is heard.
  seconds = range_list(before.period.start, before.period.end)
  if range_list(before.period.start, heard_at)
        .first_where(second => after.hears(repeat, :music(piece), second))
      is some(earlier) {
    repeat_adds_a_play(before, logs, repeat, piece, earlier)
  } else {
    prove every second in before.period.start..heard_at {
      not after.hears(repeat, :music(piece), second)
    } by {
      prove range_list(before.period.start, heard_at)[second - before.period.start] == second
    }

    // So a play begins at this second.
    prove after.counts(repeat, piece, :plays, heard_at)

    // Nothing else was on the air then, so this second didn't begin a play before.
    prove every other: Broadcast { not before.counts(other, piece, :plays, heard_at) } by {
      // This is why the logs mustn't clash.
      if is_aired(logs, other, heard_at) { one_at_a_time(logs, repeat, other, heard_at) }
    }

    prove every second in seconds {
      if before.counts_any(piece, :plays, second) { after.counts_any(piece, :plays, second) }
    }

    count_differs_at(
      seconds,
      heard_at - before.period.start,
      second => after.counts_any(piece, :plays, second),
      second => second != heard_at and after.counts_any(piece, :plays, second),
    )
  }
}

// Without a clash, a second belongs to one broadcast at most.
pub proof fn one_at_a_time(
  logs: [Frozen<DayLog>],
  broadcast: Broadcast,
  other: Broadcast,
  second: Int,
) {
  require is_aired(logs, broadcast, second), is_aired(logs, other, second), not has_clash(logs)
  claim broadcast == other
}

pub proof fn only_the_lists_matter(
  before: Listener,
  catalog: Catalog,
  piece: Frozen<Piece>,
  unit: Unit,
) {
  require every program: Text { catalog.listed(program) == before.catalog.listed(program) }

  spec after = Listener { ..before, catalog }
  claim after.total(piece, unit) == before.total(piece, unit)

  same_programs(catalog, before.catalog)
  count_same(
    range_list(before.period.start, before.period.end),
    second => after.counts_any(piece, unit, second),
    second => before.counts_any(piece, unit, second),
  )
}

// What a return should say, in the words of someone who listens to a station second by second.
// None of this runs. The calculation is proved to agree with it, and shares no code with it.
import ./airtime { Airing, Broadcast, DayLog }
import ./catalog { Catalog }
import ./expansion { is_in_program, Sound }
import ./music { Piece }
import ./tally { Unit }
import ./timeline { Span }

// `logs` are one station's.
pub spec data Listener { catalog: Catalog, logs: List<Frozen<DayLog>>, period: Span }

pub spec fn Listener.total(self, piece: Frozen<Piece>, unit: Unit) -> Int {
  opaque

  range_list(@period.start, @period.end).count(second => @counts_any(piece, unit, second))
}

pub spec fn Listener.counts_any(self, piece: Frozen<Piece>, unit: Unit, second: Int) -> Bool {
  any broadcast: Broadcast { @counts(broadcast, piece, unit, second) }
}

// Every second that's heard counts as a second. It counts as a play too, unless an earlier second
// of the same play was heard.
pub spec fn Listener.counts(
  self,
  broadcast: Broadcast,
  piece: Frozen<Piece>,
  unit: Unit,
  second: Int,
) -> Bool {
  opaque

  @hears(broadcast, :music(piece), second)
    and (unit is :seconds or not any earlier in @period.start..second {
      @hears(broadcast, :music(piece), earlier)
        and is_one_play(@catalog, broadcast, piece, earlier, second)
    })
}

// Some cue of the piece runs on into every second after `first`, up to `last`.
pub spec fn is_one_play(
  catalog: Catalog,
  broadcast: Broadcast,
  piece: Frozen<Piece>,
  first: Int,
  last: Int,
) -> Bool {
  opaque

  every position in first - broadcast.origin + 1..last - broadcast.origin + 1 {
    is_in_program(catalog, broadcast.program, position, 1, :music(piece))
  }
}

pub spec fn Listener.hears(self, broadcast: Broadcast, sound: Sound, second: Int) -> Bool {
  @period.start <= second < @period.end
    and is_aired(@logs, broadcast, second)
    and not is_interrupted(@logs, second)
    and is_in_program(@catalog, broadcast.program, second - broadcast.origin, 0, sound)
}

pub spec fn is_aired(logs: [Frozen<DayLog>], broadcast: Broadcast, second: Int) -> Bool {
  opaque

  any log in logs {
    any airing in log.airings { airs(airing, broadcast, second) }
  }
}

pub spec fn airs(airing: Airing, broadcast: Broadcast, second: Int) -> Bool {
  airing.program == broadcast.program
    and airing.starts_at.second - airing.from == broadcast.origin
    and 0 <= second - airing.starts_at.second < airing.seconds
}

pub spec fn is_interrupted(logs: [Frozen<DayLog>], second: Int) -> Bool {
  opaque

  any log in logs {
    any cut in log.interruptions { 0 <= second - cut.starts_at.second < cut.seconds }
  }
}

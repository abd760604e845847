// Lays programs' rundowns over a station's logs, to find what was heard.
import json { Json }
import ./airtime { Broadcast, DayLog }
import ./calendar { Instant }
import ./catalog { Catalog }
import ./music { MusicList, Piece }
import ./names { ProgramId }
import ./rundown { Flag, Rundown }
import ./timeline { seconds_heard, Span, Timeline }

// One playing of a piece, however often it was interrupted. `cued_at` is where its cue begins,
// even if the station joined later than that.
pub data Play { cued_at: Instant, program: ProgramId, piece: Frozen<Piece>, seconds: Int }
pub Play is Json

// `flags` has the seconds for which each was on the air.
pub data Heard { plays: List<Play> = [], flags: Map<Flag, Int> = Map() }

// Saves expanding a program for each airing. It's only good for one revision of the lists.
pub type Rundowns = Map<ProgramId, Rundown>

pub fn heard_during(
  period: Span,
  logs: [Frozen<DayLog>],
  edit rundowns: Rundowns,
  catalog: Catalog,
) -> Heard {
  var aired = Map<Broadcast, List<Span>>(), interruptions = List<Span>()
  for log in logs {
    for interruption in log.interruptions { interruptions.push(interruption.span()) }
    for airing in log.airings {
      part = airing.span().overlap(period)
      if not part.is_empty() { aired.get_or_insert(airing.broadcast(), []).push(part) }
    }
  }

  interrupted = Timeline.of(interruptions)
  var heard = Heard {}
  for broadcast, spans in aired {
    program = broadcast.program
    if not rundowns.has(program) { rundowns[program] = Rundown.of_program(program, catalog) }
    heard.add(broadcast, rundowns[program], Timeline.of(spans), interrupted)
  }

  heard.plays.sort_by_int(play => play.cued_at.second)
  heard
}

fn Heard.add(
  edit self,
  broadcast: Broadcast,
  rundown: Rundown,
  aired: Timeline,
  interrupted: Timeline,
) {
  for item in rundown.pieces {
    span = item.span.shifted(broadcast.origin)
    seconds = seconds_heard(span, aired, interrupted)
    if seconds > 0 {
      cued_at = Instant { second: span.start }
      @plays.push(Play { cued_at, program: broadcast.program, piece: item.what, seconds })
    }
  }

  for item in rundown.flags {
    seconds = seconds_heard(item.span.shifted(broadcast.origin), aired, interrupted)
    if seconds > 0 { @flags.get_or_insert(item.what, 0) += seconds }
  }
}

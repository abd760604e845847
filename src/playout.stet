// Lays programs' rundowns over a station's logs, to find what was heard.
part proofs/playout

import ./airtime { Airing, Broadcast, DayLog, has_airing, has_clash }
import ./calendar { Instant }
import ./catalog { Catalog }
import ./expansion { is_in_program, Sound }
import ./listener { airs, is_aired, is_interrupted, is_one_play, Listener, one_at_a_time }
import ./music { MusicList, Piece }
import ./names { ProgramId }
import ./notebook { Notebook, Play }
import ./problems { Flag, needs_flag }
import ./rundown { has_item, Rundown }
import ./schedule { is_left_out, Timed }
import ./tally { Unit }
import ./timeline { count_heard, covers, none_heard, seconds_heard, Span, Timeline }

// `flags` has the seconds for which each was on the air.
pub data Heard<N: Notebook> { notebook: N, flags: Map<Flag, Int> }

// Saves expanding a program for each airing. It's only good for one revision of the lists.
pub type Rundowns = Map<ProgramId, Rundown>

pub spec fn are_current(rundowns: Rundowns, catalog: Catalog) -> Bool {
  every program, rundown in rundowns { rundown.follows(catalog, program) }
}

pub spec fn has_flag(flags: Map<Flag, Int>, sound: Sound) -> Bool {
  any flag: Flag { flags.has(flag) and flag.is_about(sound) }
}

// Whatever the listener hears that lacks a list or a composer's details has a flag.
pub spec fn flags_all(flags: Map<Flag, Int>, listener: Listener) -> Bool {
  every broadcast: Broadcast, sound: Sound, second: Int {
    if listener.hears(broadcast, sound, second) and needs_flag(sound) { has_flag(flags, sound) }
  }
}

pub spec fn Heard.agrees_with(self, listener: Listener) -> Bool {
  flags_all(@flags, listener) and every piece: Frozen<Piece>, unit: Unit {
    @notebook.amount(piece, unit) == listener.total(piece, unit)
  }
}

pub fn heard_during<N: Notebook>(
  period: Span,
  logs: [Frozen<DayLog>],
  edit rundowns: Rundowns,
  catalog: Catalog,
) -> Heard<N> {
  proved require are_current(rundowns, catalog), not has_clash(logs)
  spec listener = Listener { catalog, logs, period }
  claim are_current(rundowns, catalog)
  claim if succeeds { result.agrees_with(listener) }

  (broadcasts, interrupted) = (broadcasts_in(logs, period), interruptions_in(logs))
  var notebook = N.blank(), flags = Map<Flag, Int>()
  spec var done = List<Broadcast>()
  for broadcast, spans in broadcasts {
    invariant are_current(rundowns, catalog)
    invariant every other: Broadcast {
      done.has(other) == (broadcasts.has(other) and not _rest.has(other))
    }

    invariant every piece: Frozen<Piece>, unit: Unit {
      notebook.amount(piece, unit) == total_of(listener, done, piece, unit)
    }

    invariant every other: Broadcast, sound: Sound, second: Int {
      if done.has(other) and listener.hears(other, sound, second) and needs_flag(sound) {
        has_flag(flags, sound)
      }
    }

    program = broadcast.program
    if not rundowns.has(program) { rundowns[program] = Rundown.of_program(program, catalog) }
    rundown = rundowns[program]
    aired = Timeline.of(spans)
    proof next_broadcast(listener, done, broadcast, rundown)
    add_plays(edit notebook, broadcast, rundown, aired, interrupted, proof_only(listener))
    add_heard_flags(edit flags, broadcast, rundown, aired, interrupted, proof_only(listener))
    spec done = done + [broadcast]
  }

  proof all_broadcasts(listener, done)
  Heard { notebook, flags }
}

fn broadcasts_in(logs: [Frozen<DayLog>], period: Span) -> Map<Broadcast, List<Span>> {
  claim every broadcast: Broadcast, second: Int {
    (result.get(broadcast) is some(spans) and covers(spans, second))
      == (period.start <= second < period.end and is_aired(logs, broadcast, second))
  }

  var aired = Map<Broadcast, List<Span>>()
  airings = logs.flat_map(log => log.airings)
  for done, airing in airings {
    invariant every broadcast: Broadcast, second: Int {
      (aired.get(broadcast) is some(spans) and covers(spans, second))
        == (period.start <= second < period.end
          and any earlier in airings[..done] { airs(earlier, broadcast, second) })
    }

    part = airing.span().overlap(period)
    if not part.is_empty() { aired.get_or_insert(airing.broadcast(), []).push(part) }
  }

  aired
}

fn interruptions_in(logs: [Frozen<DayLog>]) -> Timeline {
  claim every second: Int { covers(result.spans, second) == is_interrupted(logs, second) }

  Timeline.of(logs.flat_map(log => log.interruptions).map(cut => cut.span()))
}

fn add_plays(
  edit notebook: any Notebook,
  broadcast: Broadcast,
  rundown: Rundown,
  aired: Timeline,
  interrupted: Timeline,
  listener: ProofOnly<Listener>,
) {
  proved require rundown.follows(listener.catalog, broadcast.program)
  proved require is_tuned_in(listener, broadcast, aired.spans, interrupted.spans)
  claim every piece: Frozen<Piece>, unit: Unit {
    notebook.amount(piece, unit)
      == (old notebook).amount(piece, unit)
        + total_in(listener, broadcast, rundown.pieces.items, piece, unit, listener.period.end)
  }

  var at: Size = 0
  while at < rundown.pieces.items.size {
    invariant every piece: Frozen<Piece>, unit: Unit {
      notebook.amount(piece, unit)
        == (old notebook).amount(piece, unit) + total_in(
          listener,
          broadcast,
          rundown.pieces.items[..at],
          piece,
          unit,
          listener.period.end,
        )
    }

    proof next_item(listener, broadcast, rundown, at, aired.spans, interrupted.spans)
    item = rundown.pieces.items[at]
    span = item.span.shifted(broadcast.origin)
    seconds = seconds_heard(span, aired, interrupted)
    if seconds > 0 {
      cued_at = Instant { second: span.start }
      notebook.note(Play { cued_at, program: broadcast.program, piece: item.what, seconds })
      at += 1
    } else {
      next = rundown.pieces.next_to_try(at, broadcast.origin, aired)
      proof items_left_out(
        listener,
        broadcast,
        rundown,
        at + 1,
        next,
        aired.spans,
        interrupted.spans,
      )
      at = next
    }
  }
}

fn add_heard_flags(
  edit flags: Map<Flag, Int>,
  broadcast: Broadcast,
  rundown: Rundown,
  aired: Timeline,
  interrupted: Timeline,
  listener: ProofOnly<Listener>,
) {
  proved require rundown.follows(listener.catalog, broadcast.program)
  proved require is_tuned_in(listener, broadcast, aired.spans, interrupted.spans)
  claim every flag: Flag {
    if (old flags).has(flag) { flags.has(flag) }
  }

  claim every sound: Sound, second: Int {
    if listener.hears(broadcast, sound, second) and needs_flag(sound) { has_flag(flags, sound) }
  }

  var at: Size = 0
  while at < rundown.flags.items.size {
    invariant every earlier in rundown.flags.items[..at] {
      every second: Int {
        if earlier.span.start <= second - broadcast.origin < earlier.span.end
            and covers(aired.spans, second)
            and not covers(interrupted.spans, second) {
          flags.has(earlier.what)
        }
      }
    }

    item = rundown.flags.items[at]
    seconds = seconds_heard(item.span.shifted(broadcast.origin), aired, interrupted)
    if seconds > 0 {
      flags.get_or_insert(item.what, 0) += seconds
      at += 1
    } else {
      at = rundown.flags.next_to_try(at, broadcast.origin, aired)
    }
  }
}

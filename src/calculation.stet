// A quarter's usage, worked out afresh from the logs and lists as they stood at one revision.
import ./airtime { Broadcast, find_clash_in }
import ./calendar { Quarter }
import ./expansion { Sound }
import ./listener { Listener }
import ./music { Piece }
import ./notebook { Notebook, Playlist, Totals }
import ./playout { are_current, flags_all, has_flag, Heard, Rundowns }
import ./problems { Flag, needs_flag }
import ./refusals
import ./state { State }
import ./tally { Tally, Unit, Usage }
import ./timeline { Span }

// `flags` has the seconds for which each was on the air, at all stations together.
pub data Calculation { tally: Tally, flags: Map<Flag, Int> }

pub spec fn listener_of(state: State, station: Str, period: Span, revision: Int) -> Listener {
  Listener {
    catalog: state.catalog(revision),
    logs: state.logbook(revision).logged_during(station, period),
    period,
  }
}

pub fn for_network(state: State, period: Span, revision: Int) -> Calculation {
  // Every station has just the plays and seconds that its listener counts, and every flag.
  claim if succeeds {
    every station: Text, piece: Frozen<Piece>, unit: Unit {
      result.tally.amount(piece, station, unit)
        == listener_of(state, station, period, revision).total(piece, unit)
    }
  }

  claim if succeeds {
    every station: Text {
      flags_all(result.flags, listener_of(state, station, period, revision))
    }
  }

  var tally = Tally(), flags = Map<Flag, Int>(), rundowns = Rundowns()
  stations = state.logbook(revision).stations_during(period)
  for station in stations {
    invariant every other: Text, piece: Frozen<Piece>, unit: Unit {
      tally.amount(piece, other, unit)
        == if stations.has(other) and not _rest.has(other) {
          listener_of(state, other, period, revision).total(piece, unit)
        } else {
          0
        }
    }

    invariant every other: Text {
      if stations.has(other) and not _rest.has(other) {
        flags_all(flags, listener_of(state, other, period, revision))
      }
    }

    heard = heard_on<Totals>(state, station, period, revision, edit rundowns)
    add_totals(edit tally, station, heard.notebook)
    merge_flags(edit flags, heard.flags)
  }

  prove every station: Text, piece: Frozen<Piece>, unit: Unit {
    if not stations.has(station) {
      listener_of(state, station, period, revision).total(piece, unit) == 0
    }
  } by {
    no_logs_no_music(listener_of(state, station, period, revision), piece, unit)
  }

  Calculation { tally, flags }
}

proof fn no_logs_no_music(listener: Listener, piece: Frozen<Piece>, unit: Unit) {
  require listener.logs.is_empty()
  claim listener.total(piece, unit) == 0

  prove every second in range_list(listener.period.start, listener.period.end) {
    not listener.counts_any(piece, unit, second)
  }
}

fn add_totals(edit tally: Tally, station: Str, totals: Totals) {
  claim every other: Text, piece: Frozen<Piece>, unit: Unit {
    tally.amount(piece, other, unit)
      == (old tally).amount(piece, other, unit)
        + if other == station { totals.amount(piece, unit) } else { 0 }
  }

  for played, usage in totals.pieces {
    invariant every other: Text, piece: Frozen<Piece>, unit: Unit {
      tally.amount(piece, other, unit)
        == (old tally).amount(piece, other, unit)
          + if other == station and not _rest.has(piece) { totals.amount(piece, unit) } else { 0 }
    }

    tally.add(played, station, usage)
  }
}

fn merge_flags(edit flags: Map<Flag, Int>, more: Map<Flag, Int>) {
  claim every sound: Sound {
    has_flag(flags, sound) == (has_flag(old flags, sound) or has_flag(more, sound))
  }

  for flag, seconds in more {
    invariant every other: Flag {
      flags.has(other) == ((old flags).has(other) or (more.has(other) and not _rest.has(other)))
    }

    flags.get_or_insert(flag, 0) += seconds
  }
}

pub fn for_station(state: State, station: Str, period: Span, revision: Int) -> Heard<Playlist> {
  claim if succeeds {
    result.agrees_with(listener_of(state, station, period, revision))
  }

  var rundowns = Rundowns()
  var heard = heard_on<Playlist>(state, station, period, revision, edit rundowns)
  heard.notebook.plays.sort_by_int(play => play.cued_at.second)
  heard
}

// A program that can't be expanded stops the calculation, since going on would under-report.
// So does a clash, which would count a second twice, though the store's rules let none be saved.
fn heard_on<N: Notebook>(
  state: State,
  station: Str,
  period: Span,
  revision: Int,
  edit rundowns: Rundowns,
) -> Heard<N> {
  proved require are_current(rundowns, state.catalog(revision))
  claim are_current(rundowns, state.catalog(revision))
  claim if succeeds {
    result.agrees_with(listener_of(state, station, period, revision))
  }

  logs = state.logbook(revision).logs_during(station, period)
  if find_clash_in(logs) is some((first, second)) { fail refusals.clash(first, second) }
  playout.heard_during<N>(period, logs, edit rundowns, state.catalog(revision)) catch e {
    fail refusals.too_nested(e)
  }
}

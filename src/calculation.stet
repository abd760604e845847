// A quarter's usage, worked out afresh from the logs and lists as they stood at one revision.
import ./airtime { find_clash_in }
import ./calendar { Quarter }
import ./playout { are_current, Heard, Rundowns }
import ./refusals
import ./rundown { Flag }
import ./state { State }
import ./tally { Tally, Usage }

// `flags` has the seconds for which each was on the air, at all stations together.
pub data Calculation { tally: Tally, flags: Map<Flag, Int> }

pub fn for_network(state: State, quarter: Quarter, revision: Int) -> Calculation {
  var tally = Tally(), flags = Map<Flag, Int>(), rundowns = Rundowns()
  for station in state.logbook(revision).stations_during(quarter.span()) {
    heard = heard_on(state, station, quarter, revision, edit rundowns)
    for play in heard.plays {
      tally.add(play.piece, station, Usage { plays: 1, seconds: play.seconds })
    }

    for flag, seconds in heard.flags { flags.get_or_insert(flag, 0) += seconds }
  }

  Calculation { tally, flags }
}

pub fn for_station(state: State, station: Str, quarter: Quarter, revision: Int) -> Heard {
  var rundowns = Rundowns()
  heard_on(state, station, quarter, revision, edit rundowns)
}

// A program that can't be expanded stops the calculation, since going on would under-report.
// So does a clash, which would count a second twice, though the store's rules let none be saved.
fn heard_on(
  state: State,
  station: Str,
  quarter: Quarter,
  revision: Int,
  edit rundowns: Rundowns,
) -> Heard {
  proved require are_current(rundowns, state.catalog(revision))
  claim are_current(rundowns, state.catalog(revision))

  logs = state.logbook(revision).logs_during(station, quarter.span())
  if find_clash_in(logs) is some((first, second)) { fail refusals.clash(first, second) }
  playout.heard_during(quarter.span(), logs, edit rundowns, state.catalog(revision)) catch e {
    fail refusals.too_nested(e)
  }
}

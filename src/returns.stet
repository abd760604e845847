// The routes for a quarter's return.
import json { Json }
import server/http { Request, SignedIn }
import server/verbs { Verbs }
import ./access
import ./calculation
import ./calendar { Quarter }
import ./names { Name }
import ./playout { Play }
import ./reports { flag_lines, FlagLine, piece_lines, PieceLine }
import ./state { AsOf, database }

pub fn add_routes(edit router: http.Router<Text>) {
  router.read("GET /returns/:quarter/draft", show_draft)
  router.read("GET /stations/:station/plays/:quarter", show_plays)
}

data DraftView is Json {
  quarter: Quarter,
  revision: Int,
  pieces: List<PieceLine>,
  flags: List<FlagLine>,
}

fn show_draft(caller: SignedIn<Text>, request: Request, quarter: Quarter) -> DraftView {
  database.read(request, state => {
    access.permit(state, caller.id, :use_returns)
    fresh = calculation.for_network(state, quarter, state.revision)
    DraftView {
      quarter,
      revision: state.revision,
      pieces: piece_lines(fresh.tally),
      flags: flag_lines(fresh.flags),
    }
  })
}

data PlaysView is Json { revision: Int, plays: List<Play>, flags: List<FlagLine> }

// The single plays behind a station's lines.
fn show_plays(
  caller: SignedIn<Text>,
  request: Request,
  station: Name,
  quarter: Quarter,
  as_of: AsOf,
) -> PlaysView {
  database.read(request, state => {
    access.permit(state, caller.id, :use_logs(station))
    revision = as_of.revision_in(state)
    heard = calculation.for_station(state, station, quarter, revision)
    PlaysView { revision, plays: heard.plays, flags: flag_lines(heard.flags) }
  })
}

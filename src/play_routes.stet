// The route that lists the single plays behind a station's lines.
import json { Json }
import server/http { Request, SignedIn }
import server/verbs { Verbs }
import ./access
import ./calculation
import ./calendar { Quarter }
import ./names { Name }
import ./notebook { Play }
import ./reports { flag_lines, FlagLine }
import ./state { database }
import ./upload_views { AsOf }

pub fn add_routes(edit router: http.Router<Text>) {
  router.read("GET /stations/:station/plays/:quarter", show_plays)
}

data PlaysView is Json { revision: Int, plays: List<Play>, flags: List<FlagLine> }

fn show_plays(
  caller: SignedIn<Text>,
  request: Request,
  station: Name,
  quarter: Quarter,
  as_of: AsOf,
) -> PlaysView {
  database.read(request, state => {
    access.permit(state, caller.id, :use_logs(station))
    revision = as_of.revision_in(state)
    heard = calculation.for_station(state, station, quarter.span(), revision)
    PlaysView { revision, plays: heard.notebook.plays, flags: flag_lines(heard.flags) }
  })
}

// The routes for stations' logs.
import error
import json { Json }
import time { Date }
import server/http { Request, Response, SignedIn }
import server/verbs { Verbs }
import ./access
import ./airtime { DayLog }
import ./names { Name }
import ./refusals
import ./sent { SentLog }
import ./state { database }
import ./timeline { Span }
import ./upload_views { AsOf, UploadView }
import ./uploads { Upload }

pub fn add_routes(edit router: http.Router<Text>) {
  router.write("PUT /stations/:station/logs/:date", replace_log)
  router.read("GET /stations/:station/logs/:date", show_log)
}

data Receipt is Json { revision: Int }

fn replace_log(
  caller: SignedIn<Text>,
  request: Request,
  station: Name,
  date: Date,
  sent: SentLog,
) -> Response {
  log = sent.without_blanks()
  day = date.day_number()
  database.write(request, caller, (state, tx) => {
    access.permit(state, tx.user_id, :use_logs(station))
    check_times("airings", log.airings.map(airing => airing.span()), day, tx.now)
    check_times("interruptions", log.interruptions.map(cut => cut.span()), day, tx.now)
    if state.logbook(state.revision).log(station, day)?.value != log {
      state.revision += 1
      state.logs.insert((day, station, state.revision), Upload.of(log, tx))
    }

    if state.logbook(state.revision).find_clash_near(station, day) is some((first, second)) {
      fail refusals.clash(first, second)
    }

    http.json_of(200, Receipt { revision: state.revision })
  })
}

fn check_times(field: Str, entries: [Span], day: Int, now: Moment) {
  allowed = airtime.allowed_starts(day)
  for index, entry in entries {
    if not allowed.start <= entry.start < allowed.end {
      fail refusals.wrong_day("{field}[{index}]")
    }

    // A schedule isn't evidence that anything was heard.
    if entry.end > now.seconds() { fail refusals.in_the_future("{field}[{index}]") }
  }
}

fn show_log(caller: SignedIn<Text>, station: Name, date: Date, as_of: AsOf) -> UploadView<DayLog> {
  state = database.state()
  access.permit(state, caller.id, :use_logs(station))
  logbook = state.logbook(as_of.revision_in(state))
  UploadView.of(error.found(logbook.version(station, date.day_number())))
}

// Files a large network's short excerpts of a long program. README.md says how to run it.
import exec
import time
import web
import /test/support/built { acceptance, fetch, officer, put, start }
import /test/support/reel { air_excerpts, check_tracks }

const stations = 400

fn main() {
  var server = start()
  api = web.Client { ..officer(), timeout: 5m }
  air_excerpts(api, stations, time.Date { year: 2024, month: 7, day: 1 })

  draft = fetch(api, "/returns/2024-Q3/draft")
  check_tracks(draft, stations)
  check_tracks(fetch(api, "/returns/2024-Q3/draft/statement?society=BMI"), stations)
  _ = api.request("/returns/2024-Q3/filings/0", put(acceptance(1 + stations * 92, draft)))
  check_tracks(fetch(api, "/returns/2024-Q3/filings/0"), stations)
  if not fetch(api, "/returns/2024-Q3/audit").contains(`"balanced":true`) {
    panic("the filings don't add up")
  }

  if exec.stop(server, :term, 30s) is not :exited(0) { panic("the server didn't stop cleanly") }
}

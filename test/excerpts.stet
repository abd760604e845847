// Short excerpts of a long program give the same return as programs of their own, about as fast.
import exec
import json
import time
import web
import ./support/built { officer, start }
import ./support/reel { air_excerpts, air_singles, check_tracks }

const stations = 40

// Returns the draft's pieces, and the shortest of three times, as the machine may be busy.
fn timed_draft(api: web.Client, quarter: Str) -> (Text, Duration) {
  var pieces = "", shortest = forever
  for _ in 0..3 {
    began = Clock.monotonic()
    draft = api.get("/returns/{quarter}/draft").body
    shortest = min(shortest, Clock.monotonic() - began)
    check_tracks(draft, stations)
    pieces = json.parse(draft).at("pieces").json()
  }

  (pieces, shortest)
}

fn main() {
  var server = start()
  api = officer()
  air_excerpts(api, stations, time.Date { year: 2024, month: 7, day: 1 })
  air_singles(api, stations, time.Date { year: 2025, month: 7, day: 1 })

  (excerpts, excerpts_took) = timed_draft(api, "2024-Q3")
  (singles, singles_took) = timed_draft(api, "2025-Q3")
  if exec.stop(server, :term, 30s) is not :exited(0) { panic("the server didn't stop cleanly") }

  Console.print("The excerpts took {excerpts_took}, and the singles {singles_took}.")
  if excerpts != singles { panic("the excerpts give other pieces") }
  if excerpts_took > singles_took * 4 { panic("the excerpts are too slow") }
}

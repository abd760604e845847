// Takes the built server through a whole quarter of a network's logs, a crash and a supplement.
import exec
import json
import time
import ./support/built { acceptance, officer, put, repeated, start }

const stations = 20
const days = 92

// The most cues that a list may have, each of 80 seconds.
fn longest_list() -> Text {
  cues = repeated(1_000, index => {
    piece = json.object().put("title", "Study {index}")
    json.object().put("at", index * 80).put("seconds", 80).object("piece", piece).finish()
  })

  `{"seconds":80000,"music":` + cues + "}"
}

// Airs the first `count` cues as separate excerpts, and interrupts 5 seconds of each.
fn log(date: time.Date, count: Size) -> Text {
  airings = repeated(count, index => {
    entry = json.object().put("program", "acme/studies").put("from", index * 80)
    entry.put("starts_at", date.start_of_day() + 80s * index).put("seconds", 80).finish()
  })

  interruptions = repeated(count, index => {
    json.object().put("starts_at", date.start_of_day() + 80s * index).put("seconds", 5).finish()
  })

  `{"airings":` + airings + `,"interruptions":` + interruptions + "}"
}

fn total_seconds(report: json.Doc) -> Int {
  var total = 0
  for line in report.at("pieces").items() { total += line.at("seconds").int() }
  total
}

fn main() {
  var server = start()
  api = officer()
  _ = api.request("/programs/acme/studies", put(longest_list()))

  // The first station's logs are as long as they may be.
  first = time.Date { year: 2024, month: 10, day: 1 }
  for station in 0..stations {
    for date in first.through(time.Date { year: 2024, month: 12, day: 31 }) {
      _ = api.request(
        "/stations/s{station}/logs/{date}",
        put(log(date, if station == 0 { 1_000 } else { 50 })),
      )
    }
  }

  revision = 1 + stations * days
  draft = api.get("/returns/2024-Q4/draft")
  _ = api.request("/returns/2024-Q4/filings/0", put(acceptance(revision, draft.body)))
  _ = exec.stop(server, :kill, 0s)
  server = start()

  expected = days * (1_000 + (stations - 1) * 50) * 75
  original = api.get("/returns/2024-Q4/filings/0")
  if total_seconds(json.parse(original.body)) != expected { panic("the return is wrong") }

  _ = api.request("/stations/s1/logs/{first}", put(log(first, 48)))
  corrected = api.get("/returns/2024-Q4/draft")
  _ = api.request("/returns/2024-Q4/filings/1", put(acceptance(revision + 1, corrected.body)))
  supplement = api.get("/returns/2024-Q4/filings/1")
  if total_seconds(json.parse(supplement.body)) != -150 { panic("the supplement is wrong") }

  audit = api.get("/returns/2024-Q4/audit")
  if not json.parse(audit.body).at("balanced").bool() { panic("the filings don't add up") }
  if exec.stop(server, :term, 30s) is not :exited(0) { panic("the server didn't stop cleanly") }
}

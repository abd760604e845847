// Takes the built server through a whole quarter of a network's logs, a crash and a supplement.
import exec
import json
import time
import web
import ./support/built { acceptance, officer, put, put_aliases, repeated, start }

const stations = 20
const days = 92
const societies = 50

// The most cues that a list may have, each of 80 seconds. Each has the most composers too, who all
// belong to different societies.
fn longest_list() -> Text {
  composers = repeated(societies, index => {
    json.object()
      .put("name", "Writer {index}")
      .put("society", "s{index}")
      .put("share", "2")
      .finish()
  })

  cues = repeated(1_000, index => {
    piece = "\{\"title\":\"Study {index}\",\"composers\":{composers}}"
    "\{\"at\":{index * 80},\"seconds\":80,\"piece\":{piece}}"
  })

  `{"seconds":80000,"music":` + cues + "}"
}

// Airs the first `count` cues as separate excerpts, and interrupts 5 seconds of each.
fn log(date: time.Date, count: Size) -> Text {
  airings = repeated(count, index => {
    entry = json.object().put("program", "acme/studies").put("from", index * 80)
    entry.put("starts_at", date.start_of_day() + 80s * index).put("seconds", 80).finish()
  })

  interruptions = repeated(count, index => {
    json.object().put("starts_at", date.start_of_day() + 80s * index).put("seconds", 5).finish()
  })

  `{"airings":` + airings + `,"interruptions":` + interruptions + "}"
}

fn total_seconds(report: json.Doc) -> Int {
  var total = 0
  for line in report.at("pieces").items() { total += line.at("seconds").int() }
  total
}

// Every society has an equal share of the filing's seconds.
fn check_statements(api: web.Client, number: Int, seconds: Int, rows: Int) {
  credit = "{seconds / societies}.0000"
  totals = json.parse(api.get("/returns/2024-Q4/filings/{number}/statements").body)
  listed = totals.at("statements").items().map(total => copy total.at("credit").text())
  if listed != List.filled(societies, credit) { panic("the statements are wrong") }

  statement = json.parse(api.get("/returns/2024-Q4/filings/{number}/statement?society=s7").body)
  if statement.at("credit").text() != credit or total_seconds(statement) != seconds {
    panic("a statement is wrong")
  }

  csv = api.get("/returns/2024-Q4/filings/{number}/statement?society=s7&format=csv").body
  if csv.count(byte => byte == '\n') != 1 + rows { panic("a statement has the wrong rows") }
}

// Sends the most aliases, with the longest texts, nearly all of which JSON has to escape.
fn check_longest_aliases(api: web.Client) {
  padding = "\u{1}".repeat(296)
  put_aliases(api, List.filled_by(1_000, index => {
    ("N{index.zero_pad(3)}{padding}", "S{index.zero_pad(3)}{padding}")
  }))

  shown = json.parse(api.get("/societies/aliases").body)
  if shown.at("aliases").item(999).at("society").text() != "S999{padding}" {
    panic("the aliases are wrong")
  }
}

// Makes all the societies one. A piece keeps its societies in a quarter that has filed it, so this
// airs the same pieces in another quarter, where they follow the new table.
fn merge_societies(api: web.Client) {
  put_aliases(api, List.filled_by(1_000, index => ("s{index}", "all")))
  date = time.Date { year: 2025, month: 1, day: 1 }
  _ = api.request("/stations/s0/logs/{date}", put(log(date, 1_000)))
  totals = api.get("/returns/2025-Q1/draft/statements").body
  if not totals.contains(`[{"society":"ALL","credit":"75000.0000"}]`) {
    panic("the societies weren't merged")
  }
}

fn main() {
  var server = start()
  api = officer()
  _ = api.request("/programs/acme/studies", put(longest_list()))

  // The first station's logs are as long as they may be.
  first = time.Date { year: 2024, month: 10, day: 1 }
  for station in 0..stations {
    for date in first.through(time.Date { year: 2024, month: 12, day: 31 }) {
      _ = api.request(
        "/stations/s{station}/logs/{date}",
        put(log(date, if station == 0 { 1_000 } else { 50 })),
      )
    }
  }

  revision = 1 + stations * days
  draft = api.get("/returns/2024-Q4/draft")
  _ = api.request("/returns/2024-Q4/filings/0", put(acceptance(revision, draft.body)))
  _ = exec.stop(server, :kill, 0s)
  server = start()

  expected = days * (1_000 + (stations - 1) * 50) * 75
  original = api.get("/returns/2024-Q4/filings/0")
  if total_seconds(json.parse(original.body)) != expected { panic("the return is wrong") }
  check_statements(api, 0, expected, rows: 1_000 + (stations - 1) * 50)

  check_longest_aliases(api)
  merge_societies(api)

  _ = api.request("/stations/s1/logs/{first}", put(log(first, 48)))
  corrected = api.get("/returns/2024-Q4/draft")
  _ = api.request("/returns/2024-Q4/filings/1", put(acceptance(revision + 4, corrected.body)))
  supplement = api.get("/returns/2024-Q4/filings/1")
  if total_seconds(json.parse(supplement.body)) != -150 { panic("the supplement is wrong") }
  check_statements(api, 1, -150, rows: 2)

  audit = api.get("/returns/2024-Q4/audit")
  if not json.parse(audit.body).at("balanced").bool() { panic("the filings don't add up") }
  if exec.stop(server, :term, 30s) is not :exited(0) { panic("the server didn't stop cleanly") }
}

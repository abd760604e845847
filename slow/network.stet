// Takes the built server through a quarter of a large network. README.md says how to run it.
import exec
import json
import time
import web
import /test/support/built { acceptance, fetch, officer, put, put_aliases, repeated, start }

const stations = 400
const first_day = time.Date { year: 2024, month: 10, day: 1 }
const days = 92
const cues = 12
const cue_seconds = 280

// Every station airs every hour's program, and no two cues are of the same piece.
const shows = days * 24
const pieces = shows * cues

fn upload_lists(api: web.Client, composers: Str) {
  for show in 0..shows {
    music = repeated(cues, index => {
      piece = "\{\"title\":\"Symphony {show}, movement {index}\",\"composers\":{composers}}"
      "\{\"at\":{index * 300},\"seconds\":{cue_seconds},\"piece\":{piece}}"
    })

    _ = api.request("/programs/acme/show-{show}", put(`{"seconds":3600,"music":` + music + "}"))
  }
}

fn upload_logs(api: web.Client) {
  for day in 0..days {
    date = first_day.plus_days(day) else panic("that's a date")
    airings = repeated(24, hour => {
      entry = json.object().put("program", "acme/show-{day * 24 + hour}")
      entry.put("starts_at", date.start_of_day() + 1h * hour).put("seconds", 3600).finish()
    })

    log = `{"airings":` + airings + `,"interruptions":[]}`
    for station in 0..stations {
      _ = api.request("/stations/public-radio-fm-{station}/logs/{date}", put(log))
    }
  }
}

// Checks that a reply reports this many pieces at every station, and takes back this many. It may
// be too large for the JSON library, so this searches its text.
fn check_report(reply: [u8], added: Int, withdrawn: Int) {
  report = reply.utf8() else panic("a reply isn't text")
  if report.contains(`"balanced":false`) { panic("the filings don't add up") }
  if report.count(`"stations":`) != added + withdrawn
      or report.count(totals(stations)) != added
      or report.count(totals(-stations)) != withdrawn {
    panic("a reply has the wrong lines")
  }
}

fn totals(plays: Int) -> Text { "\"plays\":{plays},\"seconds\":{plays * cue_seconds}," }

// Checks the statement of a society that has the whole of every piece.
fn check_statement(api: web.Client, number: Int, society: Str) {
  credit = "\"society\":\"{society}\",\"credit\":\"{pieces * stations * cue_seconds}.0000\""
  if not fetch(api, "/returns/2024-Q4/filings/{number}/statements").contains(credit)
      or not fetch(api, "/returns/2024-Q4/filings/{number}/statement?society={society}")
        .contains(credit) {
    panic("a statement has the wrong credit")
  }

  csv = fetch(api, "/returns/2024-Q4/filings/{number}/statement?society={society}&format=csv")
  if csv.count(byte => byte == '\n') != 1 + pieces * stations { panic("a row is missing") }
}

// Does all that an officer can with a filing: reviews it, accepts it, reads it and audits it.
fn file(api: web.Client, number: Int, added: Int, withdrawn: Int) {
  draft = fetch(api, "/returns/2024-Q4/draft")
  check_report(draft, added, withdrawn)
  revision = stations * days + shows + number * (shows + 1)
  _ = api.request("/returns/2024-Q4/filings/{number}", put(acceptance(revision, draft)))
  check_report(fetch(api, "/returns/2024-Q4/filings/{number}"), added, withdrawn)
  check_report(fetch(api, "/returns/2024-Q4/audit"), added: pieces, withdrawn: 0)
}

fn main() {
  var server = start()
  api = web.Client { ..officer(), timeout: 5m }
  upload_lists(api, composers: "[]")
  upload_logs(api)
  file(api, 0, added: pieces, withdrawn: 0)
  check_statement(api, 0, "UNKNOWN")

  // The composers follow in a supplement, which replaces every line, and so is twice as large.
  upload_lists(api, composers: `[{"name":"A. Writer","society":"B.M.I."}]`)
  put_aliases(api, [("B.M.I.", "BMI")])
  file(api, 1, added: pieces, withdrawn: pieces)
  check_statement(api, 1, "BMI")

  _ = exec.stop(server, :kill, 0s)
  server = start()
  check_report(fetch(api, "/returns/2024-Q4/draft"), added: 0, withdrawn: 0)
  if exec.stop(server, :term, 30s) is not :exited(0) { panic("the server didn't stop cleanly") }
}

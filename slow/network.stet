// Takes the built server through a quarter of a large network. README.md says how to run it.
import exec
import json { Json }
import system
import time
import web
import /test/support/built { officer, put, repeated, start }

const stations = 400
const first_day = time.Date { year: 2024, month: 10, day: 1 }
const days = 92
const cues = 12
const cue_seconds = 280

// Every station airs every hour's program, and no two cues are of the same piece.
const pieces = days * 24 * cues

fn upload_lists(api: web.Client, composers: Str) {
  for show in 0..days * 24 {
    music = repeated(cues, index => {
      piece = "\{\"title\":\"Symphony {show}, movement {index}\",\"composers\":{composers}}"
      "\{\"at\":{index * 300},\"seconds\":{cue_seconds},\"piece\":{piece}}"
    })

    _ = api.request("/programs/acme/show-{show}", put(`{"seconds":3600,"music":` + music + "}"))
  }
}

fn upload_logs(api: web.Client) {
  for day in 0..days {
    date = first_day.plus_days(day) else panic("that's a date")
    airings = repeated(24, hour => {
      entry = json.object().put("program", "acme/show-{day * 24 + hour}")
      entry.put("starts_at", date.start_of_day() + 1h * hour).put("seconds", 3600).finish()
    })

    log = `{"airings":` + airings + `,"interruptions":[]}`
    for station in 0..stations {
      _ = api.request("/stations/s{station}/logs/{date}", put(log))
    }
  }
}

data Line { plays: Int, seconds: Int }
data Report is Json { revision: Int, pieces: List<Line> }

fn report(api: web.Client, path: Url) -> Report {
  json.decode<Report>(api.request(path, web.Request { max_body: system.no_limit }).body)
}

// Reviews and accepts a filing that reports this many pieces, and takes back this many.
fn file(api: web.Client, number: Int, added: Int, withdrawn: Int) {
  draft = report(api, "/returns/2024-Q4/draft")
  if not draft.has_lines(added, withdrawn) { panic("the draft is wrong") }

  acceptance = json.object().put("revision", draft.revision).finish()
  _ = api.request("/returns/2024-Q4/filings/{number}", put(acceptance))
}

fn Report.has_lines(self, added: Int, withdrawn: Int) -> Bool {
  @pieces.size == added + withdrawn
    and @count_of(stations) == added
    and @count_of(-stations) == withdrawn
}

fn Report.count_of(self, plays: Int) -> Int {
  @pieces.count(line => line == Line { plays, seconds: plays * cue_seconds })
}

fn main() {
  server = start()
  api = web.Client { ..officer(), timeout: 5m }
  upload_lists(api, composers: "[]")
  upload_logs(api)
  file(api, 0, added: pieces, withdrawn: 0)

  // The composers follow in a supplement, which replaces every line.
  upload_lists(api, composers: `[{"name":"A. Writer","society":"BMI"}]`)
  file(api, 1, added: pieces, withdrawn: pieces)
  if exec.stop(server, :term, 30s) is not :exited(0) { panic("the server didn't stop cleanly") }
}

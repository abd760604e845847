// A long program of which stations air single tracks, for the scripts in test/ and slow/.
import json
import time
import web
import ./built { put, repeated }

const tracks = 1_000
const track_seconds = 80
const days = 92

fn cue(track: Int, at: Int) -> Text {
  piece = "\{\"title\":\"Track {track}\",\"composers\":[\{\"name\":\"Di\",\"society\":\"BMI\"}]}"
  "\{\"at\":{at},\"seconds\":{track_seconds},\"piece\":{piece}}"
}

fn upload_list(api: web.Client, name: Str, seconds: Int, music: Str) {
  _ = api.request("/programs/a/{name}", put("\{\"seconds\":{seconds},\"music\":{music}}"))
}

// Has each station air 1,000 tracks on each of 92 days, as excerpts of a/reel.
pub fn air_excerpts(api: web.Client, stations: Size, first: time.Date) {
  upload_list(
    api,
    "reel",
    tracks * track_seconds,
    repeated(tracks, track => cue(track, track * track_seconds)),
  )
  air(api, stations, first, track => ("a/reel", track * track_seconds))
}

// The same plays, with each track as a program of its own.
pub fn air_singles(api: web.Client, stations: Size, first: time.Date) {
  for track in 0..tracks {
    upload_list(api, "track-{track}", track_seconds, "[{cue(track, 0)}]")
  }

  air(api, stations, first, track => ("a/track-{track}", 0))
}

// `find` gives a track's program, and its position there.
fn air(api: web.Client, stations: Size, first: time.Date, find: fn(Int) -> (Text, Int)) {
  for day in 0..days {
    date = first.plus_days(day) else panic("that's a date")
    airings = repeated(1_000, index => {
      (program, from) = find((7 * index + 13 * day) % tracks)
      entry = json.object().put("program", program).put("from", from)
      entry
        .put("starts_at", date.start_of_day() + 86s * index)
        .put("seconds", track_seconds)
        .finish()
    })

    log = `{"airings":` + airings + `,"interruptions":[]}`
    for station in 0..stations {
      _ = api.request("/stations/s{station}/logs/{date}", put(log))
    }
  }
}

// Checks that a reply has every track, once a day at each station.
pub fn check_tracks(reply: [u8], stations: Size) {
  report = reply.utf8() else panic("a reply isn't text")
  totals = "\"plays\":{days * stations},\"seconds\":{days * stations * track_seconds},"
  if report.count(`"stations":`) != tracks or report.count(totals) != tracks {
    panic("a reply has the wrong lines")
  }
}

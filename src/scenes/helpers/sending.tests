// The lists, logs and tables of aliases that scenes send.
import json
import server/scenarios { TestClient, checkpoint, move_clock }
import ../../airtime { Airing, DayLog, Interruption }
import ../../calendar { Instant }
import ../../models/ledger { Solo }
import ../../music { Composer, Piece }
import ./people { new_officer }

pub const concert = `{"seconds":600,"music":[{"at":0,"seconds":600,"piece":{"title":"Aria"}}]}`

// Theme plays in the first minute, and minutes 10 to 15 are from the concert.
pub const magazine = `{"seconds":1800,"music":[{"at":0,"seconds":60,"piece":{"title":"Theme",`
  + `"composers":[{"name":"T. Unes","society":"BMI"}]}}],`
  + `"segments":[{"at":600,"seconds":300,"program":"acme/concert","from":100}]}`

// A list that's all one cue of the piece, which is given as JSON.
pub fn one_cue(seconds: Int, piece: Str) -> Text {
  "\{\"seconds\":{seconds},\"music\":[\{\"at\":0,\"seconds\":{seconds},\"piece\":{piece}}]}"
}

// Fills each of a/x, a/y and a/z with its own piece, by one composer of this society.
pub fn send_solos(officer: TestClient, society: Str, solos: [Solo] = [:x, :y, :z]) {
  for solo in solos {
    piece = json.encode(Piece { title: solo.title, composers: [Composer { name: "Di", society }] })
    expect officer.put("/programs/a/{solo.name}", one_cue(100, piece)).status() == 200
  }
}

pub fn instant(minute: Str) -> Instant { Instant.read("{minute}:00Z") else panic("that's a time") }

// Puts the server's clock at the start of a second, which is counted from the given minute.
pub fn set_clock(minute: Str, second: Int) {
  move_clock(Moment.from_seconds(instant(minute).second + second) - Moment.from_ms(checkpoint().at))
}

pub fn airing(program: Str, minute: Str, seconds: Int, from: Int = 0) -> Airing {
  Airing { program, starts_at: instant(minute), seconds, from }
}

pub fn interruption(minute: Str, seconds: Int) -> Interruption {
  Interruption { starts_at: instant(minute), seconds }
}

pub fn log(airings: [Airing], interruptions: [Interruption] = []) -> Text {
  json.encode(DayLog { airings: copy airings, interruptions: copy interruptions })
}

// The paths of two of wxyz's logs in the autumn.
pub const monday = "/stations/wxyz/logs/2026-10-05"
pub const tuesday = "/stations/wxyz/logs/2026-10-06"

// Logs one airing at 09:00 as all of that day, or none if it has no seconds. Returns the revision.
pub fn air(
  client: TestClient,
  program: Str,
  date: Str,
  seconds: Int,
  from: Int = 0,
  station: Str = "wxyz",
) -> Int {
  day = if seconds == 0 { log([]) } else { log([airing(program, "{date}T09:00", seconds, from)]) }
  receipt = client.put("/stations/{station}/logs/{date}", day)
  expect receipt.status() == 200
  receipt.int_at("revision")
}

pub const aliases_path = "/societies/aliases"

// Each entry is a name and its society.
pub fn alias_table(entries: [(Text, Text)]) -> Text {
  listed = entries.map(((name, society)) => {
    json.object().put("name", name).put("society", society).finish()
  })

  `{"aliases":[` + listed.join(",") + "]}"
}

pub fn set_aliases(officer: TestClient, entries: [(Text, Text)]) {
  expect officer.put(aliases_path, alias_table(entries)).status() == 200
}

pub const prs_names: List<(Text, Text)> = [(" prs for music", "prs"), ("P.R.S.", "PRS")]

// Returns an officer, who has uploaded the magazine's list and the concert's.
pub fn officer_with_lists() -> TestClient {
  olga = new_officer()
  expect olga.put("/programs/acme/concert", concert).status() == 200
  expect olga.put("/programs/acme/magazine", magazine).status() == 200
  olga
}

// Returns an officer, who has uploaded a concert and two airings of it in July, as revisions 1
// to 3.
pub fn officer_with_summer() -> TestClient {
  olga = new_officer()
  aria = `{"title":"Aria","composers":[{"name":"A. Writer","society":"BMI"}]}`
  expect olga.put("/programs/acme/concert", one_cue(600, aria)).int_at("revision") == 1
  expect air(olga, "acme/concert", "2026-07-06", 600) == 2
    and air(olga, "acme/concert", "2026-07-07", 600) == 3
  olga
}

// Returns an officer, who has uploaded a/x, whose one piece is "Solo", by Di of BMI.
pub fn officer_with_solo() -> TestClient {
  olga = new_officer()
  send_solos(olga, "BMI", [:x])
  olga
}

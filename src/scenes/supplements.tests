// Late corrections, and that a quarter's filings add up whatever they are.
import json
import server/scenarios { Reply, TestClient, kill, start }
import ../airtime { Airing, DayLog, Interruption }
import ../calendar { Instant }
import ../main { with_server }
import ../models/network { Cut, Day, difference, Entry, Lines, Network, Season, Sheet, Station }
import ../music { MusicList, Segment }
import ../reports { PieceLine }
import ./helpers/reviewing {
  accept, Acceptance, add_up, air_and_review, autumn, file_draft, lines, review, summer, Totals,
}
import ./helpers/sending {
  air, airing, concert, instant, interruption, log, monday, officer_with_lists, officer_with_solo,
}

with scenarios

test "late corrections are filed as supplements, which hold only the differences" {
  with_server(() => {
    olga = officer_with_lists()
    expect accept(olga, air_and_review(olga, 1800)).status() == 201
    original = olga.get("{autumn}/filings/0")
    expect lines(original) == ["Aria wxyz 1 300", "Theme wxyz 1 60"]
    expect original.text_at("kind") == "original" and original.text_at("accepted_by") == "olga"
    expect lines(olga.get("{autumn}/draft")).is_empty()

    shortened = air_and_review(olga, 700)
    expect lines(olga.get("{autumn}/draft")) == ["Aria wxyz 0 -200"]
      and olga.get("{autumn}/draft").int_at("number") == 1
    expect accept(olga, shortened).text_at("kind") == "supplement"
    expect lines(olga.get("{autumn}/filings/1")) == ["Aria wxyz 0 -200"]

    // New details take back the old line, and report the piece again.
    credited = concert.replace(`"Aria"`, `"Aria","composers":[{"name":"Bach","society":"PD"}]`)
    expect olga.put("/programs/acme/concert", credited).status() == 200
    expect accept(olga, review(olga, autumn)).status() == 201
    expect lines(olga.get("{autumn}/filings/2")) == ["Aria wxyz 1 100", "Aria wxyz -1 -100"]
    expect olga.get("{autumn}/draft").int_at("flags.size") == 0

    expect olga.get("{autumn}/filings").int_at("filings.size") == 3
    expect olga.get("{autumn}/filings/0").body == original.body
    expect olga.get("{autumn}/filings/3").status() == 404
  })
}

test "a piece that's borrowed in two segments is two plays, until a list leaves its segments out" {
  halves = [0, 50].map(at => Segment { at, seconds: 50, program: "a/x", from: at })
  with_server(() => {
    olga = officer_with_solo()
    list = json.encode(MusicList { seconds: 100, music: [], segments: halves })
    expect olga.put("/programs/a/m", list).status() == 200
    _ = air(olga, "a/m", "2026-07-06", 100)
    expect file_draft(olga, summer).lines == ["Solo wxyz 2 100"]

    expect olga.put("/programs/a/m", `{"seconds":100,"music":[]}`).status() == 200
    next = olga.get("{summer}/draft")
    expect lines(next) == ["Solo wxyz -2 -100"] and next.json_at("flags") == "[]"
  })
}

test "correcting a play that crosses two filed quarters gives each its own supplement" {
  with_server(() => {
    (olga, path) = (officer_with_lists(), "/stations/wxyz/logs/2026-09-30")
    expect olga.put(path, log([airing("acme/concert", "2026-09-30T23:56", 600)])).status() == 200
    expect file_draft(olga, summer).lines == ["Aria wxyz 1 240"]
    expect file_draft(olga, autumn).lines == ["Aria wxyz 1 360"]

    expect olga.put(path, log([airing("acme/concert", "2026-09-30T23:53", 600)])).status() == 200
    expect file_draft(olga, autumn).lines == ["Aria wxyz 0 -180"]
    expect lines(olga.get("{summer}/audit")) == ["Aria wxyz 1 240"]
    expect file_draft(olga, summer).lines == ["Aria wxyz 0 180"]

    // Now it ends just as the quarter does.
    expect olga.put(path, log([airing("acme/concert", "2026-09-30T23:50", 600)])).status() == 200
    expect file_draft(olga, summer).lines == ["Aria wxyz 0 180"]
    expect file_draft(olga, autumn).lines == ["Aria wxyz -1 -180"]
  })
}

type Minutes = Int where 0 <= it <= 16
type Step = air(Minutes) | interrupt(Minutes) | retitle | file | crash
type Steps = List<Step> where it.size <= 12

// Monday's airing of the magazine, whose first minutes may have been interrupted.
data World { aired: Minutes = 0, interrupted: Minutes = 0, title: Text = "Aria" }

fn World.totals(self) -> Totals {
  var totals = Totals()
  if @aired > 0 and @interrupted == 0 { totals["Theme"] = (1, 60) }
  minutes = min(@aired, 15) - max(@interrupted, 10)
  if minutes > 0 { totals[@title] = (1, minutes * 60) }
  totals
}

fn World.upload(self, officer: TestClient) {
  var day = DayLog { airings: [], interruptions: [] }
  if @aired > 0 {
    day.airings.push(airing("acme/magazine", "2026-10-05T09:00", @aired * 60))
  }

  if @interrupted > 0 {
    day.interruptions.push(interruption("2026-10-05T09:00", @interrupted * 60))
  }

  expect officer.put(monday, json.encode(day)).status() == 200
  expect officer.put("/programs/acme/concert", concert.replace("Aria", @title)).status() == 200
}

test "the filings always add up to what the accepted logs say" (steps: Steps) {
  set_time_limit(5m)
  with_server(() => {
    olga = officer_with_lists()
    var world = World {}, accepted = Totals(), filed = 0
    for step in [Step.air(16), :file] + steps + [:file] {
      match step {
        :air(minutes) => world.aired = minutes
        :interrupt(minutes) => world.interrupted = minutes
        :retitle => world.title = if world.title == "Aria" { "Air" } else { "Aria" }
        :file => {
          has_changed = world.totals() != accepted
          status = accept(olga, Acceptance { ..review(olga, autumn), number: filed }).status()
          expect status == if has_changed { 201 } else { 409 }
          accepted = world.totals()
          if has_changed { filed += 1 }
        }
        :crash => {
          kill()
          start([])
        }
      }

      world.upload(olga)
      expect add_up(List.filled_by(filed, number => olga.get("{autumn}/filings/{number}")))
        == accepted
      audit = olga.get("{autumn}/audit")
      if filed == 0 {
        expect audit.status() == 404
      } else {
        expect audit.json_at("balanced") == "true" and add_up([audit]) == accepted
      }
    }
  })
}

// `review` looks at a draft, which the quarter's next `file` accepts, whatever came in between.
type Event =
  | air(Station, Day, Entry)
  | interrupt(Station, Day, Cut)
  | duplicate(Station, Day, Day)
  | withdraw(Station, Day)
  | retitle
  | review(Season)
  | file(Season)
  | crash

type Events = List<Event> where it.size <= 16

// What the model expects of a quarter. `accepted` is its usage at the last filing.
data Books { filed: List<Lines> = [], accepted: Lines = Lines(), reviewed: (Reply, Lines)? = none }

fn lines_by_key(reply: Reply) -> Lines {
  var found = Lines()
  for line in json.decode<List<PieceLine>>(reply.json_at("pieces")) {
    for at in line.stations {
      expect found.put((line.piece.title, at.station), (at.plays, at.seconds)) is none
    }
  }

  found
}

fn send(officer: TestClient, edit network: Network, station: Station, day: Day, sheet: Sheet) {
  midnight = instant("2026-10-01T00:00").second
  airings = sheet.entries.map(entry => Airing {
    program: "acme/{entry.show.name}",
    starts_at: Instant { second: midnight + entry.start * 60 },
    seconds: entry.minutes * 60,
    from: entry.from * 60,
  })

  cuts = sheet.cuts.map(cut => Interruption {
    starts_at: Instant { second: midnight + cut.start * 60 },
    seconds: cut.minutes * 60,
  })

  date = ["2026-09-29", "2026-09-30", "2026-10-01", "2026-10-02"][day + 2]
  status = officer.put("/stations/{station.name}/logs/{date}", log(airings, cuts)).status()
  expect status == network.upload(station, day, sheet)
}

fn Books.review(self, officer: TestClient, network: Network, season: Season) -> (Reply, Lines) {
  (reply, usage) = (officer.get("/returns/{season.quarter}/draft"), network.lines(season))
  expect lines_by_key(reply) == difference(usage, @accepted)
  expect reply.int_at("number") == @filed.size
  (reply, usage)
}

fn Books.file(edit self, officer: TestClient, network: Network, season: Season) {
  (reply, usage) = @reviewed.take() else @review(officer, network, season)
  is_due = @filed.is_empty() or usage != @accepted
  expect accept(officer, Acceptance.of(reply)).status() == if is_due { 201 } else { 409 }
  if is_due {
    @filed.push(difference(usage, replace(edit @accepted, usage)))
  }
}

fn Books.compare(self, officer: TestClient, network: Network, season: Season) {
  _ = @review(officer, network, season)
  for number, filed in @filed {
    expect lines_by_key(officer.get("/returns/{season.quarter}/filings/{number}")) == filed
  }

  if not @filed.is_empty() {
    audit = officer.get("/returns/{season.quarter}/audit")
    expect audit.json_at("balanced") == "true" and lines_by_key(audit) == @accepted
  }
}

test "two stations' logs and two quarters' returns agree with a plain model" (events: Events) {
  set_time_limit(5m)
  crossing: List<Event> = [
    :air(:wxyz, -1, Entry { show: :concert, start: -2, minutes: 5 }),
    :air(:kabc, 0, Entry { show: :magazine, start: -1, minutes: 3, from: 11 }),
  ]

  file_both: List<Event> = [:file(:summer), :file(:autumn)]
  with_server(() => {
    olga = officer_with_lists()
    var network = Network {}, books = List.filled(2, Books {})
    for event in crossing + file_both + events + file_both {
      match event {
        :air(at, day, entry) => {
          var sheet = network.sheet(at, day)
          sheet.entries.push(entry)
          send(olga, edit network, at, day, sheet)
        }
        :interrupt(at, day, cut) => {
          var sheet = network.sheet(at, day)
          sheet.cuts.push(cut)
          send(olga, edit network, at, day, sheet)
        }
        :duplicate(at, from, to) => send(olga, edit network, at, to, network.sheet(at, from))
        :withdraw(at, day) => send(olga, edit network, at, day, Sheet {})
        :retitle => {
          network.title = if network.title == "Aria" { "Air" } else { "Aria" }
          list = concert.replace("Aria", network.title)
          expect olga.put("/programs/acme/concert", list).status() == 200
        }
        :review(season) => {
          books[Int(season)].reviewed = books[Int(season)].review(olga, network, season)
        }
        :file(season) => books[Int(season)].file(olga, network, season)
        :crash => {
          kill()
          start([])
        }
      }

      for season in Season.all { books[Int(season)].compare(olga, network, season) }
    }
  })
}

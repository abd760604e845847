// Uploading stations' logs.
import tasks
import server/scenarios
import ../main { with_server }
import ./helpers/people { new_station }
import ./helpers/reviewing { autumn, lines, outcome, summer }
import ./helpers/sending {
  airing, concert, interruption, log, monday, officer_with_lists, officer_with_solo, set_clock,
  tuesday,
}

with scenarios

test "a corrected log keeps its earlier versions, and a resent one adds none" {
  with_server(() => {
    sam = new_station()
    first = log([airing("acme/magazine", "2026-10-05T09:00", 1800)])
    for _ in 0..2 { expect sam.put(monday, first).int_at("revision") == 1 }
    expect sam.put(monday, log([])).int_at("revision") == 2

    expect sam.get(monday).int_at("content.airings.size") == 0
    expect sam.get("{monday}?revision=1").json_at("content") == first
    expect sam.get(tuesday).status() == 404
  })
}

test "a log can't be partial, for another day, or ahead of the clock" {
  with_server(() => {
    sam = new_station()
    expect sam.put(monday, `{"interruptions":[]}`).status() == 400
    expect sam.put(monday, log([airing("acme/a", "2026-10-07T00:00", 60)])).text_at("field")
      == "airings[0]"
    expect sam.put(monday, log([], [interruption("2026-10-03T23:59", 600)])).status() == 400

    today = "/stations/wxyz/logs/2027-03-01"
    expect sam.put(today, log([airing("acme/a", "2027-03-01T08:30", 3600)])).status() == 400
    expect sam.put(today, log([airing("acme/a", "2027-03-01T08:00", 3600)])).status() == 200
  })
}

test "an entry can be logged from the second that it ends" {
  second = each(-1, 0)
  with_server(() => {
    sam = new_station()
    set_clock("2027-03-01T10:00", second)
    for day in [
      log([airing("acme/a", "2027-03-01T09:59", 60)]),
      log([], [interruption("2027-03-01T09:59", 60)]),
    ] {
      status = sam.put("/stations/wxyz/logs/2027-03-01", day).status()
      expect status == if second < 0 { 400 } else { 200 }
    }
  })
}

test "two broadcasts at once are refused, even in different days' logs" {
  with_server(() => {
    sam = new_station()
    expect sam.put(monday, log([airing("acme/a", "2026-10-05T23:30", 3600)])).status() == 200
    refused = sam.put(tuesday, log([airing("acme/b", "2026-10-06T00:00", 60)]))
    expect refused.status() == 409 and refused.contains("acme/a at 2026-10-05T23:30:00Z")
    expect sam.get(tuesday).status() == 404
  })
}

test "an airing that's in two days' logs counts once, and can't move until one drops it" {
  (sixth, seventh) = ("/stations/wxyz/logs/2026-07-06", "/stations/wxyz/logs/2026-07-07")
  late = log([airing("a/x", "2026-07-06T23:59", 100)])
  moved = late.replace("23:59:00Z", "23:59:10Z")
  with_server(() => {
    olga = officer_with_solo()
    expect olga.put(sixth, late).status() == 200 and olga.put(seventh, late).status() == 200
    expect lines(olga.get("{summer}/draft")) == ["Solo wxyz 1 100"]
    expect outcome(olga.put(sixth, moved)) == "409 airings_clash"

    expect olga.put(seventh, log([])).status() == 200 and olga.put(sixth, moved).status() == 200
    expect lines(olga.get("{summer}/draft")) == ["Solo wxyz 1 100"]
  })
}

test "when clashing logs arrive at once, just one is saved" {
  with_server(() => {
    (sam, paths) = (new_station(), [monday, tuesday])
    statuses = simulate(only: [], () => tasks.map_index(2, task => {
      sam.put(paths[task], log([airing("acme/show-{task}", "2026-10-05T23:30", 3600)])).status()
    }))

    saved = paths.map(path => sam.get(path).status())
    expect (statuses + saved) is [200, 409, 200, 404] | [409, 200, 404, 200]
  })
}

test "a day-long entry counts, silences and clashes as far from its log's date as it can reach" {
  with_server(() => {
    (olga, early) = (officer_with_lists(), "/stations/wxyz/logs/2026-09-29")
    expect olga.put("/programs/acme/vigil", concert.replace("600", "86400")).status() == 200
    vigil = airing("acme/vigil", "2026-09-30T23:59", 86_400)
    expect olga.put(early, log([vigil])).status() == 200
    expect lines(olga.get("{autumn}/draft")) == ["Aria wxyz 1 86340"]

    late = "/stations/wxyz/logs/2026-10-02"
    night = log([airing("acme/concert", "2026-10-01T23:58", 600)])
    expect olga.put(late, night).text_at("error") == "airings_clash"
    expect olga.put(early, log([], [interruption("2026-09-30T23:59", 86_400)])).status() == 200
    expect olga.put(late, night).status() == 200
    expect lines(olga.get("{autumn}/draft")) == ["Aria wxyz 1 540"]
    expect olga.put(early, log([vigil])).text_at("error") == "airings_clash"
  })
}

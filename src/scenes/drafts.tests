// What a draft counts, and the airtime that it flags.
import json
import server/scenarios
import ../main { with_server }
import ../music { MusicList, Segment }
import ./helpers/people { new_station }
import ./helpers/reviewing { autumn, lines, summer }
import ./helpers/sending {
  airing, interruption, log, monday, officer_with_lists, officer_with_solo, tuesday,
}

with scenarios

test "a draft counts repeats, excerpts and interruptions, and no duplicates" {
  with_server(() => {
    (olga, sam) = (officer_with_lists(), new_station())
    (morning, night) = (
      airing("acme/magazine", "2026-10-05T09:00", 1800),
      airing("acme/magazine", "2026-10-05T23:48", 1800),
    )
    expect sam.put(monday, log([morning, night, morning])).status() == 200
    expect sam.put(tuesday, log([night], [interruption("2026-10-06T00:01", 45)])).status() == 200
    excerpt = airing("acme/magazine", "2026-10-05T09:00", 120, from: 860)
    expect olga.put("/stations/kabc/logs/2026-10-05", log([excerpt])).status() == 200

    reply = olga.get("{autumn}/draft")
    expect lines(reply) == ["Aria kabc 1 40", "Aria wxyz 2 555", "Theme wxyz 2 120"]
    expect reply.int_at("pieces.0.seconds") == 595 and reply.int_at("pieces.0.plays") == 3
    expect reply.text_at("pieces.0.problem") == "no_composer"
    expect reply.int_at("flags.size") == 1 and reply.int_at("flags.0.seconds") == 595
    expect reply.text_at("flags.0.program") == "acme/concert"

    plays = sam.get("/stations/wxyz/plays/2026-Q4")
    expect plays.int_at("plays.size") == 4 and plays.int_at("plays.3.seconds") == 255
    expect plays.text_at("plays.3.cued_at") == "2026-10-05T23:58:00Z"
    expect sam.get("/stations/wxyz/plays/2026-Q4?revision=3").int_at("plays.3.seconds") == 300
  })
}

test "a piece is two plays if its program is paused, and one if the program runs on unheard" {
  with_server(() => {
    (olga, path) = (officer_with_solo(), "/stations/wxyz/logs/2026-07-06")
    first = airing("a/x", "2026-07-06T09:00", 40)
    expect olga.put(path, log([first, airing("a/x", "2026-07-06T09:01", 60, from: 40)])).status()
      == 200
    expect lines(olga.get("{summer}/draft")) == ["Solo wxyz 2 100"]

    expect olga.put(path, log([first, airing("a/x", "2026-07-06T09:01", 40, from: 60)])).status()
      == 200
    expect lines(olga.get("{summer}/draft")) == ["Solo wxyz 1 80"]
  })
}

test "a piece that crosses into the next quarter is divided, whichever log has it" {
  date = each("2026-12-30", "2026-12-31", "2027-01-01")
  with_server(() => {
    olga = officer_with_lists()
    expect olga.put("/stations/wxyz/logs/{date}", log([
      airing("acme/concert", "2026-12-31T23:56", 600),
    ])).status() == 200
    expect lines(olga.get("{autumn}/draft")) == ["Aria wxyz 1 240"]
    expect lines(olga.get("/returns/2027-Q1/draft")) == ["Aria wxyz 1 360"]
  })
}

test "airtime that no list covers is flagged" {
  with_server(() => {
    olga = officer_with_lists()
    aired = [
      airing("acme/late", "2026-10-05T09:00", 900),
      airing("acme/magazine", "2026-10-05T10:00", 30, from: 1790),
    ]
    expect olga.put(monday, log(aired)).status() == 200
    expect olga.get("{autumn}/draft").json_at("flags")
      == `[{"problem":"no_music_list","program":"acme/late","seconds":900},`
        + `{"problem":"no_music_list","program":"acme/magazine","seconds":20}]`
  })
}

test "the longest excerpt from the latest position is flagged to its end" {
  with_server(() => {
    olga = officer_with_lists()
    excerpt = airing("acme/concert", "2026-10-05T00:00", 86_400, from: 86_399)
    expect olga.put(monday, log([excerpt])).status() == 200
    expect olga.get("{autumn}/draft").json_at("flags")
      == `[{"problem":"no_music_list","program":"acme/concert","seconds":86400}]`
  })
}

fn borrowing(name: Str, copies: Size) -> Text {
  segment = Segment { at: 0, seconds: 60, program: "acme/{name}" }
  json.encode(MusicList { seconds: 60, music: [], segments: List.filled(copies, segment) })
}

test "a list that makes its borrower too large stops the draft until it's corrected" {
  with_server(() => {
    olga = officer_with_lists()
    expect olga.put("/programs/acme/outer", borrowing("inner", 100)).status() == 200
    expect olga.put("/programs/acme/inner", borrowing("concert", 100)).status() == 200
    expect olga.put(monday, log([airing("acme/outer", "2026-10-05T09:00", 60)])).status() == 200
    expect olga.get("{autumn}/draft").status() == 409
      and olga.get("{autumn}/draft").contains("acme/outer")

    expect olga.put("/programs/acme/inner", borrowing("concert", 1)).status() == 200
    expect lines(olga.get("{autumn}/draft")) == ["Aria wxyz 1 60"]
  })
}

// Composers' details: blanks, placeholders and shares, and how each is flagged.
import json
import server/scenarios { Reply, TestClient }
import ../main { with_server }
import ../music { Composer, Piece }
import ../problems { Flag }
import ./helpers/people { new_officer, new_producer }
import ./helpers/reviewing { autumn, credits, file_draft, lines, summer }
import ./helpers/sending { air, magazine, officer_with_lists, officer_with_summer, one_cue }

with scenarios

test "a blank detail is taken as left out, and its music is reported and flagged" {
  with_server(() => {
    (olga, path) = (officer_with_summer(), "/programs/acme/blank")
    expect air(olga, "acme/concert", "2026-07-08", 600) == 4
    expect file_draft(olga, summer).lines == ["Aria wxyz 3 1800"]

    blank = `{"title":"Bed","performer":"","composers":[{"name":"B. Writer","society":"  "}]}`
    plain = `{"title":"Bed","composers":[{"name":"B. Writer"}]}`
    flag = `{"problem":"no_composer_society","program":"acme/blank","piece":` + plain
    receipt = olga.put(path, one_cue(60, blank))
    expect receipt.status() == 200 and receipt.int_at("revision") == 5
    expect receipt.json_at("flags") == "[{flag}}]"
    expect olga.put(path, one_cue(60, plain)).int_at("revision") == 5
    expect olga.put(path, one_cue(60, plain.replace("Bed", " "))).status() == 400

    thursday = "/stations/wxyz/logs/2026-07-09"
    aired = `{"program":"acme/blank","starts_at":"2026-07-09T09:00:00Z","seconds":60}`
    cut = `{"starts_at":"2026-07-09T09:00:10Z","seconds":15,"reason":""}`
    expect olga.put(thursday, "\{\"airings\":[{aired}],\"interruptions\":[{cut}]}").status() == 200
    expect olga.get(thursday).json_at("content.interruptions.0") == cut.replace(`,"reason":""`, "")

    next = olga.get("{summer}/draft")
    expect lines(next) == ["Bed wxyz 1 45"] and next.json_at("flags") == "[{flag},\"seconds\":45}]"
  })
}

// Uploads a list that has this one composer, and returns the problems that it's flagged for.
fn problems_of(client: TestClient, name: Str, society: Str) -> List<Text> {
  piece = json.encode(Piece { title: "Bed", composers: [Composer { name, society }] })
  receipt = client.put("/programs/acme/bed", one_cue(60, piece))
  expect client.get("/programs/acme/bed").json_at("content.music.0.piece") == piece
  json.decode<List<Flag>>(receipt.json_at("flags")).map(flag => "{flag.problem.name}")
}

test "a placeholder for a composer's name or society is flagged, and kept as sent" {
  with_server(() => {
    pat = new_producer()
    for name in ["Unknown", " tBd ", "N/A", "?", "- -", "\u{0}"] {
      expect problems_of(pat, name, "BMI") == ["no_composer_name"]
    }

    for name in ["Unknown Mortal Orchestra", "Traditional", "X", "3", "坂本龍一"] {
      expect problems_of(pat, name, "BMI").is_empty()
    }

    expect problems_of(pat, "A. Writer", "TBC") == ["no_composer_society"]
    expect problems_of(pat, "Unknown", "?") == ["no_composer_name"]
  })
}

test "music with a placeholder is reported in full, and flagged wherever a blank would be" {
  (composers, problem) = each(
    (
      `[{"name":"A. Writer","society":"BMI"},{"name":"B. Writer","society":"@"}]`,
      "no_composer_society",
    ),
    (`[{"name":"A. Writer"},{"name":"@","society":"BMI"}]`, "no_composer_name"),
    (`[{"name":"A. Writer","society":"@"},{"society":"BMI"}]`, "no_composer_name"),
  )

  piece = `{"title":"Aria","composers":` + composers.replace("@", each("", "n/a")) + "}"
  with_server(() => {
    olga = officer_with_lists()
    expect olga.put("/programs/acme/concert", one_cue(600, piece)).status() == 200
    expect olga.put("/programs/acme/magazine", magazine).text_at("flags.0.problem") == problem
    _ = air(olga, "acme/magazine", "2026-10-05", 1800)
    for reply in [olga.get("{autumn}/draft"), olga.get("/stations/wxyz/plays/2026-Q4")] {
      expect reply.int_at("flags.size") == 1 and reply.int_at("flags.0.seconds") == 300
      expect reply.text_at("flags.0.problem") == problem
    }

    expect file_draft(olga, autumn).lines == ["Aria wxyz 1 300", "Theme wxyz 1 60"]
    expect olga.get("{autumn}/filings/0").text_at("pieces.0.problem") == problem
    expect olga.get("{autumn}/audit").text_at("pieces.0.problem") == problem
  })
}

// A piece by three composers of ASCAP, BMI and PRS, with these shares, which are given as JSON.
fn co_written(shares: [Str]) -> Text {
  composers = List.filled_by(3, index => {
    share = if shares.get(index) is some(given) { ",\"share\":{given}" } else { "" }
    "\{\"name\":\"Writer {index}\",\"society\":\"{["ASCAP", "BMI", "PRS"][index]}\"{share}}"
  })

  `{"title":"Test","composers":[` + composers.join(",") + "]}"
}

fn send_shares(client: TestClient, shares: [Str]) -> Reply {
  client.put("/programs/acme/test", one_cue(100, co_written(shares)))
}

test "a piece is shown with just the shares that were sent, and a new share is a correction" {
  with_server(() => {
    (pat, piece) = (new_producer(), "content.music.0.piece")
    expect send_shares(pat, [`"50"`, `"49.5"`, `"\u00a0"`]).int_at("revision") == 1
    expect pat.get("/programs/acme/test").json_at(piece) == co_written([`"50.00"`, `"49.50"`])
    expect send_shares(pat, [`"50.0"`, `"49.50"`]).int_at("revision") == 1

    expect send_shares(pat, [`"50"`, `"49.5"`, `"0"`]).int_at("revision") == 2
    expect send_shares(pat, [`""`, `" "`, `""`]).int_at("revision") == 3
    expect pat.get("/programs/acme/test").json_at(piece) == co_written([])
  })
}

fn send_composers(officer: TestClient, composers: [Str]) {
  piece = `{"title":"Solo","composers":[` + composers.join(",") + "]}"
  expect officer.put("/programs/a/x", one_cue(100, piece)).status() == 200
}

test "composers in another order, or with their equal shares written out, make another piece" {
  (di, ed) = (`{"name":"Di","society":"BMI"}`, `{"name":"Ed","society":"PRS"}`)
  (di_half, ed_half) = (di.replace("}", `,"share":"50"}`), ed.replace("}", `,"share":"50"}`))
  with_server(() => {
    olga = new_officer()
    send_composers(olga, [di, ed])
    _ = air(olga, "a/x", "2026-07-06", 100)
    _ = file_draft(olga, summer)
    for composers in [[ed, di], [di_half[..], ed_half[..]]] {
      send_composers(olga, composers)
      expect lines(olga.get("{summer}/draft")) == ["Solo wxyz 1 100", "Solo wxyz -1 -100"]
      expect credits(olga, "{summer}/draft") == ["BMI 0.0000", "PRS 0.0000"]
    }

    send_composers(olga, [di, ed])
    expect lines(olga.get("{summer}/draft")).is_empty()
  })
}

test "a share that isn't a percentage, as text with up to two decimals, is refused" {
  with_server(() => {
    (pat, too_long) = (new_producer(), json.quote(" ".repeat(301)))
    for share in [`"100.01"`, `"-1"`, `"33.333"`, `"50%"`, `50`, `" 50"`, too_long] {
      refusal = send_shares(pat, [`"0"`, share])
      expect refusal.status() == 400
      expect refusal.text_at("field") == "music[0].piece.composers[1].share"
    }

    expect pat.get("/programs/acme/test").status() == 404
  })
}

test "bad shares are flagged wherever a problem is shown, unless a detail is missing too" {
  (name, problem) = each(("Writer 1", "bad_shares"), ("tba", "no_composer_name"))
  piece = co_written([`"50.00"`, `"50.00"`]).replace("Writer 1", name)
  with_server(() => {
    olga = officer_with_lists()
    _ = air(olga, "acme/magazine", "2026-10-05", 1800)
    receipts = [
      olga.put("/programs/acme/concert", one_cue(600, piece)),
      olga.put("/programs/acme/magazine", magazine),
    ]

    for reply in receipts[..]
        + [olga.get("{autumn}/draft"), olga.get("/stations/wxyz/plays/2026-Q4")] {
      expect reply.int_at("flags.size") == 1 and reply.text_at("flags.0.problem") == problem
      expect reply.json_at("flags.0.piece") == piece
    }

    shown = olga.get("{autumn}/draft")
    expect file_draft(olga, autumn).lines == ["Test wxyz 1 300", "Theme wxyz 1 60"]
    for reply in [shown, olga.get("{autumn}/filings/0"), olga.get("{autumn}/audit")] {
      expect reply.text_at("pieces.0.problem") == problem
    }
  })
}

test "shares that nearly add up are made whole, and bad ones go to UNKNOWN" {
  thirds = "ASCAP 33.3400, BMI 33.3300, PRS 33.3300"
  cases: List<(List<Str>, Str, Str)> = [
    ([`"33.33"`, `"33.33"`, `"33.33"`], "", thirds),
    ([`"20"`, `"40.03"`, `"40.02"`], "", "ASCAP 20.0000, BMI 39.9800, PRS 40.0200"),
    ([`"0"`, `"100"`, `"0"`], "", "BMI 100.0000"),
    ([`""`, `" "`, `""`], "", thirds),
    ([`"20"`, `"40.03"`, `"40.03"`], "bad_shares", "UNKNOWN 100.0000"),
    ([`"50"`, `"50"`], "bad_shares", "UNKNOWN 100.0000"),
  ]

  with_server(() => {
    olga = new_officer()
    _ = air(olga, "acme/test", "2026-04-06", 100)
    for (shares, problem, credited) in cases {
      flags = json.decode<List<Flag>>(send_shares(olga, shares).json_at("flags"))
      expect flags.map(flag => "{flag.problem.name}").join(" ") == problem
      expect credits(olga, "/returns/2026-Q2/draft").join(", ") == credited
    }
  })
}

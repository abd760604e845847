// The societies' statements, of a draft or a filing.
import json
import tasks
import server/scenarios { TestClient, kill, start }
import ../main { with_server }
import ../models/network { Station }
import ../models/sharing { Credits, Renaming }
import ../music { Piece }
import ../reports { PieceLine }
import ../statements { Statement }
import ./helpers/people { appoint, enter, give_society, new_officer, new_station }
import ./helpers/reviewing {
  accept, add_up, autumn, credited_lines, credits, file_draft, lines, outcome, review, summer,
}
import ./helpers/sending { air, airing, interruption, log, officer_with_solo, one_cue, set_aliases }

with scenarios

const recital = `{"seconds":600,"music":[`
  + `{"at":0,"seconds":300,"piece":{"title":"Aria, \"No. 1\"","composers":[`
  + `{"name":"Ann","society":"BMI","share":"50"},{"name":"Bo","society":" prs","share":"25"},`
  + `{"name":"Cy","society":"bmi","share":"25"}]}},`
  + `{"at":300,"seconds":200,"piece":{"title":"Trio","performer":"The Three","composers":[`
  + `{"name":"Di","society":"ASCAP"},{"name":"Ed","society":"BMI"},`
  + `{"name":"Flo","society":"PRS"}]}},`
  + `{"at":500,"seconds":100,"piece":{"title":"Bed","composers":[`
  + `{"name":"Gus","society":"BMI"},{"name":"Hal","society":"TBC"}]}}]}`

// Returns an officer, who has uploaded the recital and two stations' airings of it in July.
fn officer_with_recital() -> TestClient {
  olga = new_officer()
  expect olga.put("/programs/acme/concert", recital).int_at("revision") == 1
  day = log(
    [airing("acme/concert", "2026-07-06T09:00", 600)],
    [interruption("2026-07-06T09:01", 45)],
  )
  expect olga.put("/stations/wxyz/logs/2026-07-06", day).int_at("revision") == 2
  expect air(olga, "acme/concert", "2026-07-06", 201, from: 200, station: "kabc") == 3
  olga
}

// Gives Hal a society, and takes a second off the excerpt.
fn correct_recital(officer: TestClient) {
  expect officer.put("/programs/acme/concert", recital.replace("TBC", "PRS")).int_at("revision")
    == 4
  expect air(officer, "acme/concert", "2026-07-06", 200, from: 200, station: "kabc") == 5
}

const first_credits: List<Text> = [
  "ASCAP 100.3534",
  "BMI 416.5733",
  "PRS 189.0733",
  "UNKNOWN 50.0000",
]

test "a draft has statements, and its filing has the same ones" {
  with_server(() => {
    olga = officer_with_recital()
    expect add_up([olga.get("{summer}/draft")]).values().sum(total => total.1) == 756
    expect credits(olga, "{summer}/draft") == first_credits

    routes = ["statements", "statement?society=PRS"]
    drafted = routes.map(route => olga.get("{summer}/draft/{route}").body)
    expect routes.all(route => olga.get("{summer}/filings/0/{route}").status() == 404)
    expect accept(olga, review(olga, summer)).status() == 201
    expect routes.map(route => olga.get("{summer}/filings/0/{route}").body) == drafted

    heading = `{"quarter":"2026-Q3","number":0,"kind":"original","revision":3,`
    expect drafted.all(body => body.starts_with(heading) and not body.contains("digest"))
    expect olga.get("{summer}/draft/statements").body
      == `{"quarter":"2026-Q3","number":1,"kind":"supplement","revision":3,"statements":[]}`
  })
}

test "a statement has its society's lines, with its share and credit of each" {
  with_server(() => {
    (olga, path) = (officer_with_recital(), "{summer}/filings/0/statement")
    _ = file_draft(olga, summer)
    reply = olga.get("{path}?society=bmi")
    expect reply.text_at("society") == "BMI" and reply.json_at("credit") == `"416.5733"`
    expect credited_lines(reply) == [
      `Aria, "No. 1" 75.00 2 355 266.2500`,
      "Bed 50.00 1 100 50.0000",
      "Trio 33.33 2 301 100.3233",
    ]

    expect reply.json_at("pieces.0.stations")
      == `[{"station":"kabc","plays":1,"seconds":100,"credit":"75.0000"},`
        + `{"station":"wxyz","plays":1,"seconds":255,"credit":"191.2500"}]`
    expect reply.text_at("pieces.1.problem") == "no_composer_society"
    expect olga.get("{path}?society=%C2%A0Bmi+").body == reply.body
    expect olga.get("{path}?society=unknown").text_at("credit") == "50.0000"

    for society in ["SESAC", "TBC"] {
      empty = olga.get("{path}?society={society}")
      expect empty.text_at("society") == society and empty.text_at("credit") == "0.0000"
      expect empty.status() == 200 and empty.json_at("pieces") == "[]"
    }

    for query in ["", "?society=", "?society=+%E2%80%8B"] {
      expect olga.get("{path}{query}").status() == 400
      expect olga.get("{summer}/draft/statement{query}").status() == 400
    }
  })
}

test "a supplement's statements hold the differences, and the original's stay as they were" {
  with_server(() => {
    olga = officer_with_recital()
    _ = file_draft(olga, summer)
    original = olga.get("{summer}/filings/0/statement?society=BMI")
    respelled = recital.replace(`"share":"50"`, `"share":"50.0"`)
    expect olga.put("/programs/acme/concert", respelled).int_at("revision") == 3

    correct_recital(olga)
    _ = file_draft(olga, summer)
    supplement = olga.get("{summer}/filings/1/statement?society=BMI")
    kill()
    start([])
    expect credits(olga, "{summer}/filings/1")
      == ["ASCAP -0.3334", "BMI -0.3333", "PRS 49.6667", "UNKNOWN -50.0000"]

    reply = olga.get("{summer}/filings/1/statement?society=BMI")
    expect credited_lines(reply)
      == ["Bed 50.00 1 100 50.0000", "Bed 50.00 -1 -100 -50.0000", "Trio 33.33 0 -1 -0.3333"]
    expect lines(reply) == lines(olga.get("{summer}/filings/1")) and reply.body == supplement.body

    expect credits(olga, "{summer}/filings/0") == first_credits
    expect olga.get("{summer}/filings/0/statement?society=BMI").body == original.body
    audit = olga.get("{summer}/audit")
    expect audit.json_at("balanced") == "true"
    expect add_up([audit]).values().sum(total => total.1) == 755
  })
}

test "a statement comes as CSV, and in no other format that's asked for" {
  rows: List<Text> = [
    "quarter,number,society,title,performer,composers,share,station,plays,seconds,credit",
    `2026-Q3,0,PRS,"Aria, ""No. 1""",,Ann (BMI); Bo ( prs); Cy (bmi),25.00,kabc,1,100,25.0000`,
    `2026-Q3,0,PRS,"Aria, ""No. 1""",,Ann (BMI); Bo ( prs); Cy (bmi),25.00,wxyz,1,255,63.7500`,
    "2026-Q3,0,PRS,Trio,The Three,Di (ASCAP); Ed (BMI); Flo (PRS),33.33,kabc,1,101,33.6633",
    "2026-Q3,0,PRS,Trio,The Three,Di (ASCAP); Ed (BMI); Flo (PRS),33.33,wxyz,1,200,66.6600",
  ]

  source = each("draft", "filings/0")
  with_server(() => {
    (olga, path) = (officer_with_recital(), "{summer}/{source}/statement")
    if source != "draft" { _ = file_draft(olga, summer) }

    reply = olga.get("{path}?society=PRS&format=csv")
    expect reply.body == rows.join("\r\n") + "\r\n"
    expect reply.header("content-type") == "text/csv; charset=utf-8"
    expect olga.get("{path}?society=SESAC&format=csv").body == "{rows[0]}\r\n"
    for format in ["xml", "json", "CSV", ""] {
      expect olga.get("{path}?society=PRS&format={format}").status() == 400
    }
  })
}

test "a bad query is refused before the role is checked, and the list of statements ignores it" {
  with_server(() => {
    (olga, stranger) = (officer_with_solo(), enter("/join", "stranger"))
    _ = air(olga, "a/x", "2026-07-06", 100)
    _ = file_draft(olga, summer)

    path = "{summer}/filings/0/statement"
    expect stranger.get(path).status() == 400
    expect stranger.get("{path}?society=BMI&format=xml").status() == 400
    expect stranger.get("{path}?society=BMI").status() == 403

    listed = olga.get("{summer}/filings/0/statements?format=xml")
    expect listed.status() == 200 and listed.body == olga.get("{summer}/filings/0/statements").body
  })
}

test "a society's member reads its own filed statements, and nothing else" {
  with_server(() => {
    (olga, bea) = (officer_with_recital(), appoint("bea", `{"society":" bmi"}`))
    _ = file_draft(olga, summer)
    correct_recital(olga)
    _ = file_draft(olga, summer)
    kill()
    start([])

    expect bea.get("{summer}/filings").int_at("filings.size") == 2
    for number in 0..2 {
      for query in ["society=BMI", "society=bmi+&format=csv"] {
        path = "{summer}/filings/{number}/statement?{query}"
        expect bea.get(path).status() == 200 and bea.get(path).body == olga.get(path).body
      }
    }

    expect bea.get("{summer}/filings/2/statement?society=BMI").status() == 404
    expect bea.get("{summer}/filings/0/statement?society=BMI&society=PRS").status() == 400
    for path in [
      "{summer}/filings/0/statement?society=PRS",
      "{summer}/filings/0/statement?society=UNKNOWN&format=csv",
      "{summer}/filings/2/statement?society=PRS",
      "{summer}/filings/0/statements",
      "{summer}/filings/0",
      "{summer}/draft",
      "{summer}/draft/statement?society=BMI",
      "{summer}/audit",
      "/programs/acme/concert",
      "/stations/wxyz/logs/2026-07-06",
      "/stations/wxyz/plays/2026-Q3",
    ] {
      expect outcome(bea.get(path)) == "403 not_allowed"
    }

    own = "{summer}/filings/0/statement?society=BMI"
    expect new_station().get(own).status() == 403
    expect give_society("bea", "PRS") == 204 and bea.get(own).status() == 403
  })
}

test "a statement that's read during an acceptance and an upload is true to its heading" {
  with_server(() => {
    (olga, bea) = (officer_with_recital(), appoint("bea", `{"society":"BMI"}`))
    reviewed = review(olga, summer)
    replies = simulate(only: [], () => tasks.map_index(4, task => match task {
      0 => olga.get("{summer}/draft/statement?society=BMI")
      1 => bea.get("{summer}/filings/0/statement?society=BMI")
      2 => accept(olga, reviewed)
      else => olga.put("/stations/kabc/logs/2026-07-06", log([]))
    }))

    (drafted, filed) = (replies[0], replies[1])
    seen = "{drafted.int_at("number")} {drafted.int_at("revision")} {drafted.text_at("credit")}"
    expect seen is "0 3 416.5733" | "0 4 307.9100" | "1 3 0.0000" | "1 4 -108.6633"
    expect filed.status() == 404 or filed.text_at("credit") == "416.5733"
    expect replies[2].status() == 201 and replies[3].status() == 200
  })
}

type Heard = Int where 1 <= it <= 600
type Amendment = credit(Credits) | air(Station, Heard) | rename(Renaming)
type Amendments = List<Amendment> where it.size <= 9

const modeled_societies: List<Text> = ["ASCAP", "BMI", "PRS", "SESAC", "UNKNOWN"]

// Returns the piece that was sent.
fn send_credits(officer: TestClient, credits: Credits) -> Text {
  shares = credits.sent()
  composers = List.filled_by(shares.size, index => {
    share = if shares[index] is some(sent) { "{sent / 100}.{(sent % 100).zero_pad(2)}" } else { "" }
    society = credits.writers[index].affiliation.sent
    json.object().put("society", society).put("share", share).finish()
  })

  piece = `{"title":"Aria","composers":[` + composers.join(",") + "]}"
  expect officer.put("/programs/acme/concert", one_cue(600, piece)).status() == 200
  piece
}

// Reads all of a filing's statements, and checks that they credit each of its seconds just once.
fn read_statements(officer: TestClient, number: Int) -> List<Statement> {
  var uncredited = Map<(Frozen<Piece>, Text), Int>()
  for line in json.decode<List<PieceLine>>(
    officer.get("{autumn}/filings/{number}").json_at("pieces")
  ) {
    for at in line.stations { uncredited[(line.piece, at.station)] = at.seconds * 10_000 }
  }

  found = modeled_societies.map(society => {
    json.decode<Statement>(
      officer.get("{autumn}/filings/{number}/statement?society={society}").body
    )
  })

  for statement in found {
    expect statement.credit.units == statement.pieces.sum(line => line.credit.units)
    for line in statement.pieces {
      expect line.credit.units == line.stations.sum(at => at.credit.units)
      for at in line.stations {
        edit left = uncredited.get((line.piece, at.station)) else panic("it isn't in the filing")
        left -= at.credit.units
      }
    }
  }

  expect uncredited.all((_, left) => left == 0)
  listed = found.filter(statement => not statement.pieces.is_empty())
  expect credits(officer, "{autumn}/filings/{number}")
    == listed.map(statement => "{statement.society} {statement.credit}")
  found
}

test "a society's statements never change, and add up to its share by a plain model" (
  first: Credits,
  amendments: Amendments,
) {
  set_time_limit(5m)
  with_server(() => {
    olga = new_officer()
    var credited = copy first, heard = Map<Station, Int>(), filed = List<List<Statement>>()
    var aliases = Renaming.nothing.entries(), first_filed = Map<Text, Map<Text, Int>>()
    for amendment in [Amendment.air(:wxyz, 599)] + amendments {
      match amendment {
        :credit(corrected) => credited = corrected
        :rename(renaming) => {
          aliases = renaming.entries()
          set_aliases(olga, aliases)
        }
        :air(at, seconds) => {
          heard[at] = seconds
          _ = air(olga, "acme/concert", "2026-10-05", seconds, station: at.name)
        }
      }

      piece = send_credits(olga, credited)
      if accept(olga, review(olga, autumn)).status() == 201 {
        filed.push(read_statements(olga, filed.size))
        if not first_filed.has(piece) { first_filed[piece] = credited.split(aliases) }
      }

      for society in modeled_societies {
        own = filed.flat_map(each => each.filter(statement => statement.society == society))
        share = first_filed[piece].get(society) else 0
        expect own.sum(statement => statement.credit.units) == share * heard.values().sum()
      }
    }

    kill()
    start([])
    expect List.filled_by(filed.size, number => read_statements(olga, number)) == filed
  })
}

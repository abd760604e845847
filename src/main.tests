// These tests run the real server on a simulated network, disk and clock, from March 1, 2027.
import json
import tasks
import server/scenarios { TestClient, kill, start }
import ./model { Credits, Ledger, Renaming, Solo, Spelling, Station }
import ./music { Piece }
import ./reports { PieceLine }
import ./scenes/helpers/people { appoint, give_society, new_officer, new_producer, new_station }
import ./scenes/helpers/reviewing {
  accept, Acceptance, add_up, autumn, credited_lines, credits, file_draft, lines, outcome, review,
  summer,
}
import ./scenes/helpers/sending {
  air, airing, alias_table, aliases_path, interruption, log, one_cue, prs_names, send_solos,
  set_aliases,
}
import ./statements { Statement }

with scenarios

const admin_settings: [Str] = ["ADMIN_NAME=root", "ADMIN_PASSWORD=root passphrase"]

pub fn with_server(scene: fn()) { scenarios.run(main, settings: admin_settings, scene) }

// Earlier releases kept every admin. Each start of this server first adds the one in KEPT_ADMIN, as
// they did.
pub fn with_kept_admin(scene: fn()) {
  settings = admin_settings + ["KEPT_ADMIN=", "KEPT_PASSWORD=kept passphrase"]
  scenarios.run(main_with_kept_admin, settings: settings, scene)
}

fn main_with_kept_admin() -> u8 {
  add_kept_admin() catch _ { return 1 }
  main()
}

fn add_kept_admin() {
  with saved_state.Store = database.open(store_options) {
    members.add_admin_from_env("KEPT_ADMIN", "KEPT_PASSWORD", database, admin_rank)
    database.close()
  }
}

// A build that had no digests, and flagged no placeholders, saved this. It has the same uploads as
// `officer_with_summer`, but by "Unknown" of "?", and the original return at revision 3.
const old_data = embed "../test/support/old_data/"

fn with_saved_data(saved: [(Str, [u8])], scene: fn()) {
  paths = saved.map(((name, _)) => "data/{name}")
  files = List.filled_by(paths.size, index => (paths[index][..], saved[index].1))
  scenarios.run(main, settings: admin_settings, files: files, scene)
}

test "a placeholder that an earlier build filed is flagged, and needs no supplement" {
  with_saved_data(old_data, () => {
    olga = new_officer()
    original = olga.get("{summer}/filings/0")
    expect lines(original) == ["Aria wxyz 2 1200"]
    expect original.json_at("pieces.0.piece.composers") == `[{"name":"Unknown","society":"?"}]`
    expect olga.get("{summer}/audit").json_at("balanced") == "true"

    next = olga.get("{summer}/draft")
    expect lines(next).is_empty() and next.int_at("flags.size") == 1
    expect next.text_at("flags.0.problem") == "no_composer_name"
    expect next.int_at("flags.0.seconds") == 1200
    expect original.text_at("pieces.0.problem") == "no_composer_name"
  })
}

// A build that had no shares saved this. The original return has two airings of "Aria", by
// "A. Writer" of "BMI" and "Unknown" of "?". That build showed this draft for a third.
const before_shares = embed "../test/support/before_shares/"

const noted_draft = Acceptance {
  quarter: "2026-Q3",
  number: 1,
  revision: 4,
  digest: "884e18ae170975b6bc609604f23dcb09ae25f5fba87fd16edf724d706869b4bb",
}

test "a return from before there were shares has statements, and its draft's digest is good" {
  with_saved_data(before_shares, () => {
    olga = new_officer()
    expect lines(olga.get("{summer}/filings/0")) == ["Aria wxyz 2 1200"]
    expect credits(olga, "{summer}/filings/0") == ["BMI 600.0000", "UNKNOWN 600.0000"]
    expect review(olga, summer) == noted_draft
    expect accept(olga, noted_draft).status() == 201
    expect credits(olga, "{summer}/filings/1") == ["BMI 300.0000", "UNKNOWN 300.0000"]
    expect olga.get("{summer}/audit").json_at("balanced") == "true"
  })
}

const recital = `{"seconds":600,"music":[`
  + `{"at":0,"seconds":300,"piece":{"title":"Aria, \"No. 1\"","composers":[`
  + `{"name":"Ann","society":"BMI","share":"50"},{"name":"Bo","society":" prs","share":"25"},`
  + `{"name":"Cy","society":"bmi","share":"25"}]}},`
  + `{"at":300,"seconds":200,"piece":{"title":"Trio","performer":"The Three","composers":[`
  + `{"name":"Di","society":"ASCAP"},{"name":"Ed","society":"BMI"},`
  + `{"name":"Flo","society":"PRS"}]}},`
  + `{"at":500,"seconds":100,"piece":{"title":"Bed","composers":[`
  + `{"name":"Gus","society":"BMI"},{"name":"Hal","society":"TBC"}]}}]}`

// Returns an officer, who has uploaded the recital and two stations' airings of it in July.
fn officer_with_recital() -> TestClient {
  olga = new_officer()
  expect olga.put("/programs/acme/concert", recital).int_at("revision") == 1
  day = log(
    [airing("acme/concert", "2026-07-06T09:00", 600)],
    [interruption("2026-07-06T09:01", 45)],
  )
  expect olga.put("/stations/wxyz/logs/2026-07-06", day).int_at("revision") == 2
  expect air(olga, "acme/concert", "2026-07-06", 201, from: 200, station: "kabc") == 3
  olga
}

// Gives Hal a society, and takes a second off the excerpt.
fn correct_recital(officer: TestClient) {
  expect officer.put("/programs/acme/concert", recital.replace("TBC", "PRS")).int_at("revision")
    == 4
  expect air(officer, "acme/concert", "2026-07-06", 200, from: 200, station: "kabc") == 5
}

const first_credits: List<Text> = [
  "ASCAP 100.3534",
  "BMI 416.5733",
  "PRS 189.0733",
  "UNKNOWN 50.0000",
]

test "a draft has statements, and its filing has the same ones" {
  with_server(() => {
    olga = officer_with_recital()
    expect add_up([olga.get("{summer}/draft")]).values().sum(total => total.1) == 756
    expect credits(olga, "{summer}/draft") == first_credits

    routes = ["statements", "statement?society=PRS"]
    drafted = routes.map(route => olga.get("{summer}/draft/{route}").body)
    expect routes.all(route => olga.get("{summer}/filings/0/{route}").status() == 404)
    expect accept(olga, review(olga, summer)).status() == 201
    expect routes.map(route => olga.get("{summer}/filings/0/{route}").body) == drafted

    heading = `{"quarter":"2026-Q3","number":0,"kind":"original","revision":3,`
    expect drafted.all(body => body.starts_with(heading) and not body.contains("digest"))
    expect olga.get("{summer}/draft/statements").body
      == `{"quarter":"2026-Q3","number":1,"kind":"supplement","revision":3,"statements":[]}`
  })
}

test "a statement has its society's lines, with its share and credit of each" {
  with_server(() => {
    (olga, path) = (officer_with_recital(), "{summer}/filings/0/statement")
    _ = file_draft(olga, summer)
    reply = olga.get("{path}?society=bmi")
    expect reply.text_at("society") == "BMI" and reply.json_at("credit") == `"416.5733"`
    expect credited_lines(reply) == [
      `Aria, "No. 1" 75.00 2 355 266.2500`,
      "Bed 50.00 1 100 50.0000",
      "Trio 33.33 2 301 100.3233",
    ]

    expect reply.json_at("pieces.0.stations")
      == `[{"station":"kabc","plays":1,"seconds":100,"credit":"75.0000"},`
        + `{"station":"wxyz","plays":1,"seconds":255,"credit":"191.2500"}]`
    expect reply.text_at("pieces.1.problem") == "no_composer_society"
    expect olga.get("{path}?society=%C2%A0Bmi+").body == reply.body
    expect olga.get("{path}?society=unknown").text_at("credit") == "50.0000"

    for society in ["SESAC", "TBC"] {
      empty = olga.get("{path}?society={society}")
      expect empty.text_at("society") == society and empty.text_at("credit") == "0.0000"
      expect empty.status() == 200 and empty.json_at("pieces") == "[]"
    }

    for query in ["", "?society=", "?society=+%E2%80%8B"] {
      expect olga.get("{path}{query}").status() == 400
      expect olga.get("{summer}/draft/statement{query}").status() == 400
    }
  })
}

test "a supplement's statements hold the differences, and the original's stay as they were" {
  with_server(() => {
    olga = officer_with_recital()
    _ = file_draft(olga, summer)
    original = olga.get("{summer}/filings/0/statement?society=BMI")
    respelled = recital.replace(`"share":"50"`, `"share":"50.0"`)
    expect olga.put("/programs/acme/concert", respelled).int_at("revision") == 3

    correct_recital(olga)
    _ = file_draft(olga, summer)
    supplement = olga.get("{summer}/filings/1/statement?society=BMI")
    kill()
    start([])
    expect credits(olga, "{summer}/filings/1")
      == ["ASCAP -0.3334", "BMI -0.3333", "PRS 49.6667", "UNKNOWN -50.0000"]

    reply = olga.get("{summer}/filings/1/statement?society=BMI")
    expect credited_lines(reply)
      == ["Bed 50.00 1 100 50.0000", "Bed 50.00 -1 -100 -50.0000", "Trio 33.33 0 -1 -0.3333"]
    expect lines(reply) == lines(olga.get("{summer}/filings/1")) and reply.body == supplement.body

    expect credits(olga, "{summer}/filings/0") == first_credits
    expect olga.get("{summer}/filings/0/statement?society=BMI").body == original.body
    audit = olga.get("{summer}/audit")
    expect audit.json_at("balanced") == "true"
    expect add_up([audit]).values().sum(total => total.1) == 755
  })
}

test "a statement comes as CSV, and in no other format that's asked for" {
  rows: List<Text> = [
    "quarter,number,society,title,performer,composers,share,station,plays,seconds,credit",
    `2026-Q3,0,PRS,"Aria, ""No. 1""",,Ann (BMI); Bo ( prs); Cy (bmi),25.00,kabc,1,100,25.0000`,
    `2026-Q3,0,PRS,"Aria, ""No. 1""",,Ann (BMI); Bo ( prs); Cy (bmi),25.00,wxyz,1,255,63.7500`,
    "2026-Q3,0,PRS,Trio,The Three,Di (ASCAP); Ed (BMI); Flo (PRS),33.33,kabc,1,101,33.6633",
    "2026-Q3,0,PRS,Trio,The Three,Di (ASCAP); Ed (BMI); Flo (PRS),33.33,wxyz,1,200,66.6600",
  ]

  source = each("draft", "filings/0")
  with_server(() => {
    (olga, path) = (officer_with_recital(), "{summer}/{source}/statement")
    if source != "draft" { _ = file_draft(olga, summer) }

    reply = olga.get("{path}?society=PRS&format=csv")
    expect reply.body == rows.join("\r\n") + "\r\n"
    expect reply.header("content-type") == "text/csv; charset=utf-8"
    expect olga.get("{path}?society=SESAC&format=csv").body == "{rows[0]}\r\n"
    for format in ["xml", "json", "CSV", ""] {
      expect olga.get("{path}?society=PRS&format={format}").status() == 400
    }
  })
}

test "a society's member reads its own filed statements, and nothing else" {
  with_server(() => {
    (olga, bea) = (officer_with_recital(), appoint("bea", `{"society":" bmi"}`))
    _ = file_draft(olga, summer)
    correct_recital(olga)
    _ = file_draft(olga, summer)
    kill()
    start([])

    expect bea.get("{summer}/filings").int_at("filings.size") == 2
    for number in 0..2 {
      for query in ["society=BMI", "society=bmi+&format=csv"] {
        path = "{summer}/filings/{number}/statement?{query}"
        expect bea.get(path).status() == 200 and bea.get(path).body == olga.get(path).body
      }
    }

    expect bea.get("{summer}/filings/2/statement?society=BMI").status() == 404
    expect bea.get("{summer}/filings/0/statement?society=BMI&society=PRS").status() == 400
    for path in [
      "{summer}/filings/0/statement?society=PRS",
      "{summer}/filings/0/statement?society=UNKNOWN&format=csv",
      "{summer}/filings/2/statement?society=PRS",
      "{summer}/filings/0/statements",
      "{summer}/filings/0",
      "{summer}/draft",
      "{summer}/draft/statement?society=BMI",
      "{summer}/audit",
      "/programs/acme/concert",
      "/stations/wxyz/logs/2026-07-06",
      "/stations/wxyz/plays/2026-Q3",
    ] {
      expect outcome(bea.get(path)) == "403 not_allowed"
    }

    own = "{summer}/filings/0/statement?society=BMI"
    expect new_station().get(own).status() == 403
    expect give_society("bea", "PRS") == 204 and bea.get(own).status() == 403
  })
}

type Heard = Int where 1 <= it <= 600
type Amendment = credit(Credits) | air(Station, Heard) | rename(Renaming)
type Amendments = List<Amendment> where it.size <= 9

const modeled_societies: List<Text> = ["ASCAP", "BMI", "PRS", "SESAC", "UNKNOWN"]

// Returns the piece that was sent.
fn send_credits(officer: TestClient, credits: Credits) -> Text {
  shares = credits.sent()
  composers = List.filled_by(shares.size, index => {
    share = if shares[index] is some(sent) { "{sent / 100}.{(sent % 100).zero_pad(2)}" } else { "" }
    society = credits.writers[index].affiliation.sent
    json.object().put("society", society).put("share", share).finish()
  })

  piece = `{"title":"Aria","composers":[` + composers.join(",") + "]}"
  expect officer.put("/programs/acme/concert", one_cue(600, piece)).status() == 200
  piece
}

// Reads all of a filing's statements, and checks that they credit each of its seconds just once.
fn read_statements(officer: TestClient, number: Int) -> List<Statement> {
  var uncredited = Map<(Frozen<Piece>, Text), Int>()
  for line in json.decode<List<PieceLine>>(
    officer.get("{autumn}/filings/{number}").json_at("pieces")
  ) {
    for at in line.stations { uncredited[(line.piece, at.station)] = at.seconds * 10_000 }
  }

  found = modeled_societies.map(society => {
    json.decode<Statement>(
      officer.get("{autumn}/filings/{number}/statement?society={society}").body
    )
  })

  for statement in found {
    expect statement.credit.units == statement.pieces.sum(line => line.credit.units)
    for line in statement.pieces {
      expect line.credit.units == line.stations.sum(at => at.credit.units)
      for at in line.stations {
        edit left = uncredited.get((line.piece, at.station)) else panic("it isn't in the filing")
        left -= at.credit.units
      }
    }
  }

  expect uncredited.all((_, left) => left == 0)
  listed = found.filter(statement => not statement.pieces.is_empty())
  expect credits(officer, "{autumn}/filings/{number}")
    == listed.map(statement => "{statement.society} {statement.credit}")
  found
}

test "a society's statements never change, and add up to its share by a plain model" (
  first: Credits,
  amendments: Amendments,
) {
  set_time_limit(5m)
  with_server(() => {
    olga = new_officer()
    var credited = copy first, heard = Map<Station, Int>(), filed = List<List<Statement>>()
    var aliases = Renaming.nothing.entries(), first_filed = Map<Text, Map<Text, Int>>()
    for amendment in [Amendment.air(:wxyz, 599)] + amendments {
      match amendment {
        :credit(corrected) => credited = corrected
        :rename(renaming) => {
          aliases = renaming.entries()
          set_aliases(olga, aliases)
        }
        :air(at, seconds) => {
          heard[at] = seconds
          _ = air(olga, "acme/concert", "2026-10-05", seconds, station: at.name)
        }
      }

      piece = send_credits(olga, credited)
      if accept(olga, review(olga, autumn)).status() == 201 {
        filed.push(read_statements(olga, filed.size))
        if not first_filed.has(piece) { first_filed[piece] = credited.split(aliases) }
      }

      for society in modeled_societies {
        own = filed.flat_map(each => each.filter(statement => statement.society == society))
        share = first_filed[piece].get(society) else 0
        expect own.sum(statement => statement.credit.units) == share * heard.values().sum()
      }
    }

    kill()
    start([])
    expect List.filled_by(filed.size, number => read_statements(olga, number)) == filed
  })
}

test "a statement that's read during an acceptance and an upload is true to its heading" {
  with_server(() => {
    (olga, bea) = (officer_with_recital(), appoint("bea", `{"society":"BMI"}`))
    reviewed = review(olga, summer)
    replies = simulate(only: [], () => tasks.map_index(4, task => match task {
      0 => olga.get("{summer}/draft/statement?society=BMI")
      1 => bea.get("{summer}/filings/0/statement?society=BMI")
      2 => accept(olga, reviewed)
      else => olga.put("/stations/kabc/logs/2026-07-06", log([]))
    }))

    (drafted, filed) = (replies[0], replies[1])
    seen = "{drafted.int_at("number")} {drafted.int_at("revision")} {drafted.text_at("credit")}"
    expect seen is "0 3 416.5733" | "0 4 307.9100" | "1 3 0.0000" | "1 4 -108.6633"
    expect filed.status() == 404 or filed.text_at("credit") == "416.5733"
    expect replies[2].status() == 201 and replies[3].status() == 200
  })
}

const prs_names_shown =
  `{"aliases":[{"name":"P.R.S.","society":"PRS"},{"name":"PRS FOR MUSIC","society":"PRS"}]}`

test "the aliases are replaced whole, shown tidy and in order, and revised only by a change" {
  with_server(() => {
    olga = new_officer()
    expect olga.get(aliases_path).body == `{"aliases":[]}`
    set_aliases(olga, [])
    expect review(olga, autumn).revision == 0

    expect olga.put(aliases_path, alias_table(prs_names)).body == prs_names_shown
    expect olga.get(aliases_path).body == prs_names_shown
    expect olga.put(aliases_path, prs_names_shown).body == prs_names_shown
    expect review(olga, autumn).revision == 1

    set_aliases(olga, [("é", "x"), ("É", "x"), ("_a", "y\u{200b}"), ("z", "x")])
    expect olga.get(aliases_path).body
      == alias_table([("Z", "X"), ("_A", "Y"), ("É", "X"), ("é", "X")])
    set_aliases(olga, [])
    expect olga.get(aliases_path).body == `{"aliases":[]}` and review(olga, autumn).revision == 3
  })
}

test "a bad table of aliases is refused, and changes nothing" {
  var tables: List<(Text, Text)> = [
    (alias_table([("prs", "PRS")]), "aliases[0].society"),
    (alias_table([("P.R.S.", "PRS"), ("p.r.s. ", "PRS")]), "aliases[1].name"),
    (alias_table([("P.R.S.", "PRS for Music"), ("PRS for Music", "PRS")]), "aliases[0].society"),
    (alias_table([("PRS for Music", "PRS"), ("P.R.S.", "prs for music")]), "aliases[1].society"),
    (`{"aliases":[{"society":"PRS"}]}`, "aliases[0].name"),
    (`{"aliases":[{"name":"P.R.S."}]}`, "aliases[0].society"),
    (`{}`, "aliases"),
  ]

  for bad in ["", " ", "TBC", "unknown", "\u{feff}Unknown ", "- -", "X{" ".repeat(300)}"] {
    tables.push((alias_table([(bad, "PRS")]), "aliases[0].name"))
    tables.push((alias_table([("P.R.S.", bad)]), "aliases[0].society"))
  }

  with_server(() => {
    olga = new_officer()
    set_aliases(olga, prs_names)
    for (body, field) in tables {
      refusal = olga.put(aliases_path, body)
      expect refusal.status() == 400 and refusal.text_at("field") == field
      expect olga.get(aliases_path).body == prs_names_shown and review(olga, autumn).revision == 1
    }
  })
}

test "a table has up to 1,000 aliases" {
  entries: List<(Text, Text)> = List.filled_by(1_001, index => ("name {index}", "PRS"))
  with_server(() => {
    olga = new_officer()
    set_aliases(olga, entries[..1_000])
    expect olga.put(aliases_path, alias_table(entries)).status() == 400
    expect olga.get(aliases_path).int_at("aliases.size") == 1_000
  })
}

const duo = `{"seconds":300,"music":[`
  + `{"at":0,"seconds":200,"piece":{"title":"Duet","composers":[`
  + `{"name":"Ann","society":"PRS","share":"50"},`
  + `{"name":"Bo","society":"PRS for Music","share":"30"},`
  + `{"name":"Cy","society":"BMI","share":"20"}]}},`
  + `{"at":200,"seconds":100,"piece":{"title":"Solo","composers":[`
  + `{"name":"Di","society":"p.r.s."}]}}]}`

// Returns an officer, who has uploaded the duo and an airing of it in July, as revisions 1 and 2.
fn officer_with_duo() -> TestClient {
  olga = new_officer()
  expect olga.put("/programs/acme/duo", duo).status() == 200
  _ = air(olga, "acme/duo", "2026-07-06", 300)
  olga
}

const duo_as_spelled: List<Text> = [
  "BMI 40.0000",
  "P.R.S. 100.0000",
  "PRS 100.0000",
  "PRS FOR MUSIC 60.0000",
]

const duo_merged: List<Text> = ["BMI 40.0000", "PRS 260.0000"]

test "a draft credits a listed name to its society, and keeps its lines" {
  with_server(() => {
    (olga, path) = (officer_with_duo(), "{summer}/draft")
    before = olga.get(path)
    expect credits(olga, path) == duo_as_spelled

    set_aliases(olga, prs_names)
    expect ["pieces", "flags"].all(part => olga.get(path).json_at(part) == before.json_at(part))
    expect credits(olga, path) == duo_merged
    expect credited_lines(olga.get("{path}/statement?society=PRS"))
      == ["Duet 80.00 1 200 160.0000", "Solo 100.00 1 100 100.0000"]
    unused = olga.get("{path}/statement?society=P.R.S.")
    expect unused.json_at("pieces") == "[]" and unused.text_at("credit") == "0.0000"

    set_aliases(olga, [("PRS for Music", "PRS")])
    expect credits(olga, path) == ["BMI 40.0000", "P.R.S. 100.0000", "PRS 160.0000"]
  })
}

test "a society's member reads what was filed under its other names, which a supplement corrects" {
  rows: List<Text> = [
    "quarter,number,society,title,performer,composers,share,station,plays,seconds,credit",
    "2026-Q3,0,PRS,Duet,,Ann (PRS); Bo (PRS for Music); Cy (BMI),80.00,wxyz,1,200,160.0000",
    "2026-Q3,0,PRS,Solo,,Di (p.r.s.),100.00,wxyz,1,100,100.0000",
  ]

  with_server(() => {
    olga = officer_with_duo()
    set_aliases(olga, prs_names)
    _ = file_draft(olga, summer)
    kill()
    start([])
    expect olga.get(aliases_path).body == prs_names_shown

    (pia, path) = (appoint("pia", `{"society":"PRS"}`), "{summer}/filings/0/statement")
    expect pia.get("{path}?society=PRS&format=csv").body == rows.join("\r\n") + "\r\n"
    expect pia.get("{path}?society=P.R.S.").status() == 403
    expect appoint("dot", `{"society":"P.R.S."}`).get("{path}?society=PRS").status() == 403
    for client in [pia, new_producer(), new_station()] {
      expect client.get(aliases_path).status() == 403
      expect client.put(aliases_path, alias_table([])).status() == 403
    }

    expect olga.get(aliases_path).body == prs_names_shown
    _ = air(olga, "acme/duo", "2026-07-06", 150)
    _ = file_draft(olga, summer)
    expect credits(olga, "{summer}/filings/1") == ["BMI -10.0000", "PRS -140.0000"]
    audit = olga.get("{summer}/audit")
    expect audit.json_at("balanced") == "true" and lines(audit) == ["Duet wxyz 1 150"]
  })
}

test "a filing has the aliases that it was reviewed with, whatever is sent later" {
  with_server(() => {
    olga = officer_with_duo()
    set_aliases(olga, prs_names)
    routes = ["statements", "statement?society=PRS", "statement?society=BMI&format=csv"]
    drafted = routes.map(route => olga.get("{summer}/draft/{route}").body)
    reviewed = review(olga, summer)

    set_aliases(olga, [])
    expect outcome(accept(olga, reviewed)) == "409 aliases_changed"
    set_aliases(olga, prs_names.reversed())
    expect accept(olga, reviewed).status() == 201
    set_aliases(olga, [("P.R.S.", "BMI")])
    expect routes.map(route => olga.get("{summer}/filings/0/{route}").body) == drafted
  })
}

test "a supplement takes credit back from the society that was given it" {
  is_added = each(true, false)
  with_server(() => {
    olga = officer_with_duo()
    if not is_added { set_aliases(olga, prs_names) }
    _ = file_draft(olga, summer)

    set_aliases(olga, if is_added { prs_names } else { [] })
    expect credits(olga, "{summer}/draft").is_empty()
    expect outcome(accept(olga, review(olga, summer))) == "409 nothing_to_file"

    // It was really aired in the next quarter, which has filed nothing.
    expect olga.put("/stations/wxyz/logs/2026-07-06", log([])).status() == 200
    _ = air(olga, "acme/duo", "2026-10-05", 300)
    expect credits(olga, "{autumn}/draft") == if is_added { duo_merged } else { duo_as_spelled }

    given = if is_added { duo_as_spelled } else { duo_merged }
    taken_back = given.map(total => {
      (society, credit) = total.cut_last(' ')
      "{society} -{credit else panic("it has a credit")}"
    })

    expect credits(olga, "{summer}/draft") == taken_back
    _ = file_draft(olga, summer)
    expect credits(olga, "{summer}/filings/0") == given
    expect credits(olga, "{summer}/filings/1") == taken_back
  })
}

test "a supplement uses a new alias for a piece that its quarter hasn't filed" {
  with_server(() => {
    // The solo isn't heard, and the duet's shares are bad.
    olga = officer_with_duo()
    _ = air(olga, "acme/duo", "2026-07-06", 200)
    expect olga.put("/programs/acme/duo", duo.replace(`"30"`, `"3"`)).status() == 200
    _ = file_draft(olga, summer)

    set_aliases(olga, prs_names)
    _ = air(olga, "acme/duo", "2026-07-06", 300)
    expect olga.put("/programs/acme/duo", duo).status() == 200
    _ = file_draft(olga, summer)
    expect credits(olga, "{summer}/filings/1") == duo_merged + ["UNKNOWN -200.0000"]

    set_aliases(olga, [("P.R.S.", "BMI"), ("PRS", "BMI")])
    _ = air(olga, "acme/duo", "2026-07-06", 150)
    _ = file_draft(olga, summer)
    expect credits(olga, "{summer}/filings/2") == ["BMI -10.0000", "PRS -140.0000"]
    _ = air(olga, "acme/duo", "2026-07-06", 300)
    expect credits(olga, "{summer}/draft") == ["BMI 10.0000", "PRS 140.0000"]
  })
}

test "an alias leaves alone a return from before there were any" {
  with_saved_data(before_shares, () => {
    olga = new_officer()
    expect olga.get(aliases_path).body == `{"aliases":[]}`
    set_aliases(olga, [("BMI", "PRS")])
    expect credits(olga, "{summer}/filings/0") == ["BMI 600.0000", "UNKNOWN 600.0000"]
    expect credits(olga, "{summer}/draft") == ["BMI 300.0000", "UNKNOWN 300.0000"]

    _ = air(olga, "acme/concert", "2026-10-05", 600)
    expect credits(olga, "{autumn}/draft") == ["PRS 300.0000", "UNKNOWN 300.0000"]
  })
}

test "when officers send aliases during an acceptance, each statement has one whole table" {
  with_server(() => {
    (olga, omar) = (officer_with_duo(), appoint("omar", `"officer"`))
    reviewed = review(olga, summer)
    replies = simulate(only: [], () => tasks.map_index(4, task => match task {
      0 => olga.put(aliases_path, alias_table(prs_names))
      1 => omar.put(aliases_path, alias_table([("BMI", "PRS")]))
      2 => accept(olga, reviewed)
      else => omar.get("{summer}/draft/statement?society=PRS")
    }))

    // The acceptance is refused unless it comes before both tables.
    is_filed = olga.get("{summer}/filings").int_at("filings.size") == 1
    expect replies.map(outcome)
      == ["200", "200", if is_filed { "201" } else { "409 aliases_changed" }, "200"]
    if is_filed { expect credits(olga, "{summer}/filings/0") == duo_as_spelled }

    kept = olga.get(aliases_path).body
    expect kept == replies[0].body or kept == replies[1].body
    by_revision = if kept == prs_names_shown { [100, 140, 260] } else { [100, 260, 140] }
    (number, revision) = (replies[3].int_at("number"), replies[3].int_at("revision"))
    credit = if number == 0 { by_revision[revision - 2] } else { 0 }
    expect replies[3].text_at("credit") == "{credit}.0000"
    expect not is_filed or number == 1 or revision == 2
  })
}

test "whatever fails, the aliases are the old table or the new, and an acknowledged one is kept" {
  with_server(() => {
    olga = new_officer()
    former = olga.put(aliases_path, alias_table([("B.M.I.", "BMI")])).body
    reply = simulate(() => olga.put(aliases_path, alias_table(prs_names)))
    kept = olga.get(aliases_path).body
    expect kept == prs_names_shown or (kept == former and reply.end is not :status(200))
  })
}

test "a removed alias gets no new music, and respelling moves what it was given" {
  with_server(() => {
    olga = new_officer()
    send_solos(olga, "BMI")
    set_aliases(olga, [("BMI", "PRS")])
    _ = air(olga, "a/x", "2026-07-06", 100)
    expect file_draft(olga, summer).credits == ["PRS 100.0000"]

    set_aliases(olga, [])
    _ = air(olga, "a/y", "2026-07-07", 100)
    _ = air(olga, "a/x", "2026-07-06", 60)
    expect file_draft(olga, summer).credits == ["BMI 100.0000", "PRS -40.0000"]
    pia = appoint("pia", `{"society":"PRS"}`)
    expect lines(pia.get("{summer}/filings/1/statement?society=PRS")) == ["Solo wxyz 0 -40"]

    send_solos(olga, "bmi", [:x])
    expect file_draft(olga, summer).credits == ["BMI 60.0000", "PRS -60.0000"]
    audit = olga.get("{summer}/audit")
    expect audit.json_at("balanced") == "true"
    expect lines(audit) == ["New wxyz 1 100", "Solo wxyz 1 60"]
    expect credits(olga, "{summer}/filings/0") == ["PRS 100.0000"]
    expect credits(olga, "{summer}/filings/1") == ["BMI 100.0000", "PRS -40.0000"]
  })
}

test "an alias that's added after the original gets late music, and no more of what was filed" {
  with_server(() => {
    olga = new_officer()
    send_solos(olga, "P.R.S.")
    _ = air(olga, "a/x", "2026-07-06", 100)
    expect file_draft(olga, summer).credits == ["P.R.S. 100.0000"]

    set_aliases(olga, [("P.R.S.", "PRS")])
    _ = air(olga, "a/y", "2026-07-07", 100)
    _ = air(olga, "a/x", "2026-07-08", 100)
    expect file_draft(olga, summer).credits == ["P.R.S. 100.0000", "PRS 100.0000"]

    set_aliases(olga, [])
    kill()
    start([])
    _ = air(olga, "a/y", "2026-07-07", 0)
    expect credits(olga, "{summer}/draft") == ["PRS -100.0000"]
  })
}

// A build in which a quarter kept each name's society saved this. It has the uploads and filings of
// the test above, as far as number 1.
const before_pieces = embed "../test/support/before_pieces/"

test "a filing that kept its names reads as it did, and its pieces stay as it divided them" {
  with_saved_data(before_pieces, () => {
    olga = new_officer()
    expect credits(olga, "{summer}/filings/1") == ["P.R.S. 200.0000"]

    _ = air(olga, "a/y", "2026-07-07", 60)
    _ = air(olga, "a/z", "2026-07-09", 100)
    expect credits(olga, "{summer}/draft") == ["P.R.S. -40.0000", "PRS 100.0000"]
    expect file_draft(olga, summer).credits == ["P.R.S. -40.0000", "PRS 100.0000"]
    expect credits(olga, "{summer}/filings/0") == ["P.R.S. 100.0000"]
    expect credits(olga, "{summer}/filings/1") == ["P.R.S. 200.0000"]
  })
}

// What `before_pieces` holds.
fn saved_ledger() -> Ledger {
  solo = (Solo.x, Spelling.dotted)
  new = (Solo.y, Spelling.dotted)
  Ledger {
    aired: Map.of_pairs([(6, (Solo.x, 100)), (7, (Solo.y, 100)), (8, (Solo.x, 100))]),
    aliases: [("P.R.S.", "PRS")],
    accepted: Map.of_pairs([(solo, (2, 200)), (new, (1, 100))]),
    societies: Map.of_pairs([(solo, "P.R.S."), (new, "P.R.S.")]),
    filed: [["P.R.S. 100.0000"], ["P.R.S. 200.0000"]],
  }
}

const solo_tables: List<List<(Text, Text)>> = [
  [],
  [("P.R.S.", "PRS")],
  [("P.R.S.", "BMI")],
  [("BMI", "PRS"), ("P.R.S.", "PRS")],
]

type SoloTable = Int where 0 <= it < 4
type JulyDay = Int where 6 <= it <= 9
type SoloSeconds = Int where 0 <= it <= 100

// `review` reads a draft, which the next `file` accepts, whatever came in between.
type Turn =
  | air(Solo, JulyDay, SoloSeconds)
  | respell(Solo, Spelling)
  | rename(SoloTable)
  | review
  | file

type Turns = List<Turn> where it.size <= 20

test "a filed piece keeps its society, and any other follows the table" (turns: Turns) {
  set_time_limit(5m)
  is_upgraded = each(false, true)
  with_saved_data(if is_upgraded { before_pieces } else { [] }, () => {
    olga = new_officer()
    send_solos(olga, "P.R.S.")
    var ledger = if is_upgraded { saved_ledger() } else { Ledger {} }
    var reviewed: (Acceptance, Ledger)? = none
    for turn in [Turn.air(:x, 6, 99), :file, :air(:y, 9, 98), :review] + turns + [:file] {
      match turn {
        :air(solo, day, seconds) => {
          ledger.aired[day] = (solo, seconds)
          _ = air(olga, "a/{solo.name}", "2026-07-0{day}", seconds)
        }
        :respell(solo, spelling) => {
          ledger.spellings[Int(solo)] = spelling
          send_solos(olga, spelling.sent, [solo])
        }
        :rename(pick) => {
          ledger.aliases = solo_tables[pick]
          set_aliases(olga, ledger.aliases)
        }
        :review => reviewed = (review(olga, summer), ledger)
        :file => {
          (sent, seen) = reviewed.take() else (review(olga, summer), copy ledger)
          expect outcome(accept(olga, sent)) == ledger.file(seen)
        }
      }

      expect credits(olga, "{summer}/draft") == ledger.credits()
      for number, filed in ledger.filed {
        expect credits(olga, "{summer}/filings/{number}") == filed
      }
    }
  })
}

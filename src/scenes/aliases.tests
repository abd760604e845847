// The table of aliases, and which society a draft or a filing credits by it.
import tasks
import server/scenarios { TestClient, kill, start }
import ../main { with_saved_data, with_server }
import ../models/ledger { Ledger, Solo, Spelling }
import ./helpers/people { appoint, new_officer, new_producer, new_station }
import ./helpers/reviewing {
  accept, Acceptance, autumn, credited_lines, credits, file_draft, lines, outcome, review, summer,
}
import ./helpers/sending {
  air, alias_table, aliases_path, log, officer_with_solo, prs_names, send_solos, set_aliases,
}
import ./old_releases { before_pieces }

with scenarios

const prs_names_shown =
  `{"aliases":[{"name":"P.R.S.","society":"PRS"},{"name":"PRS FOR MUSIC","society":"PRS"}]}`

test "the aliases are replaced whole, shown tidy and in order, and revised only by a change" {
  with_server(() => {
    olga = new_officer()
    expect olga.get(aliases_path).body == `{"aliases":[]}`
    set_aliases(olga, [])
    expect review(olga, autumn).revision == 0

    expect olga.put(aliases_path, alias_table(prs_names)).body == prs_names_shown
    expect olga.get(aliases_path).body == prs_names_shown
    expect olga.put(aliases_path, prs_names_shown).body == prs_names_shown
    expect review(olga, autumn).revision == 1

    set_aliases(olga, [("é", "x"), ("É", "x"), ("_a", "y\u{200b}"), ("z", "x")])
    expect olga.get(aliases_path).body
      == alias_table([("Z", "X"), ("_A", "Y"), ("É", "X"), ("é", "X")])
    set_aliases(olga, [])
    expect olga.get(aliases_path).body == `{"aliases":[]}` and review(olga, autumn).revision == 3
  })
}

test "a bad table of aliases is refused, and changes nothing" {
  var tables: List<(Text, Text)> = [
    (alias_table([("prs", "PRS")]), "aliases[0].society"),
    (alias_table([("P.R.S.", "PRS"), ("p.r.s. ", "PRS")]), "aliases[1].name"),
    (alias_table([("P.R.S.", "PRS for Music"), ("PRS for Music", "PRS")]), "aliases[0].society"),
    (alias_table([("PRS for Music", "PRS"), ("P.R.S.", "prs for music")]), "aliases[1].society"),
    (`{"aliases":[{"society":"PRS"}]}`, "aliases[0].name"),
    (`{"aliases":[{"name":"P.R.S."}]}`, "aliases[0].society"),
    (`{}`, "aliases"),
  ]

  for bad in ["", " ", "TBC", "unknown", "\u{feff}Unknown ", "- -", "X{" ".repeat(300)}"] {
    tables.push((alias_table([(bad, "PRS")]), "aliases[0].name"))
    tables.push((alias_table([("P.R.S.", bad)]), "aliases[0].society"))
  }

  with_server(() => {
    olga = new_officer()
    set_aliases(olga, prs_names)
    for (body, field) in tables {
      refusal = olga.put(aliases_path, body)
      expect refusal.status() == 400 and refusal.text_at("field") == field
      expect olga.get(aliases_path).body == prs_names_shown and review(olga, autumn).revision == 1
    }
  })
}

test "a table has up to 1,000 aliases" {
  entries: List<(Text, Text)> = List.filled_by(1_001, index => ("name {index}", "PRS"))
  with_server(() => {
    olga = new_officer()
    set_aliases(olga, entries[..1_000])
    expect olga.put(aliases_path, alias_table(entries)).status() == 400
    expect olga.get(aliases_path).int_at("aliases.size") == 1_000
  })
}

test "whatever fails, the aliases are the old table or the new, and an acknowledged one is kept" {
  with_server(() => {
    olga = new_officer()
    former = olga.put(aliases_path, alias_table([("B.M.I.", "BMI")])).body
    reply = simulate(() => olga.put(aliases_path, alias_table(prs_names)))
    kept = olga.get(aliases_path).body
    expect kept == prs_names_shown or (kept == former and reply.end is not :status(200))
  })
}

const duo = `{"seconds":300,"music":[`
  + `{"at":0,"seconds":200,"piece":{"title":"Duet","composers":[`
  + `{"name":"Ann","society":"PRS","share":"50"},`
  + `{"name":"Bo","society":"PRS for Music","share":"30"},`
  + `{"name":"Cy","society":"BMI","share":"20"}]}},`
  + `{"at":200,"seconds":100,"piece":{"title":"Solo","composers":[`
  + `{"name":"Di","society":"p.r.s."}]}}]}`

// Returns an officer, who has uploaded the duo and an airing of it in July, as revisions 1 and 2.
fn officer_with_duo() -> TestClient {
  olga = new_officer()
  expect olga.put("/programs/acme/duo", duo).status() == 200
  _ = air(olga, "acme/duo", "2026-07-06", 300)
  olga
}

const duo_as_spelled: List<Text> = [
  "BMI 40.0000",
  "P.R.S. 100.0000",
  "PRS 100.0000",
  "PRS FOR MUSIC 60.0000",
]

const duo_merged: List<Text> = ["BMI 40.0000", "PRS 260.0000"]

test "a draft credits a listed name to its society, and keeps its lines" {
  with_server(() => {
    (olga, path) = (officer_with_duo(), "{summer}/draft")
    before = olga.get(path)
    expect credits(olga, path) == duo_as_spelled

    set_aliases(olga, prs_names)
    expect ["pieces", "flags"].all(part => olga.get(path).json_at(part) == before.json_at(part))
    expect credits(olga, path) == duo_merged
    expect credited_lines(olga.get("{path}/statement?society=PRS"))
      == ["Duet 80.00 1 200 160.0000", "Solo 100.00 1 100 100.0000"]
    unused = olga.get("{path}/statement?society=P.R.S.")
    expect unused.json_at("pieces") == "[]" and unused.text_at("credit") == "0.0000"

    set_aliases(olga, [("PRS for Music", "PRS")])
    expect credits(olga, path) == ["BMI 40.0000", "P.R.S. 100.0000", "PRS 160.0000"]
  })
}

test "a society's member reads what was filed under its other names, which a supplement corrects" {
  rows: List<Text> = [
    "quarter,number,society,title,performer,composers,share,station,plays,seconds,credit",
    "2026-Q3,0,PRS,Duet,,Ann (PRS); Bo (PRS for Music); Cy (BMI),80.00,wxyz,1,200,160.0000",
    "2026-Q3,0,PRS,Solo,,Di (p.r.s.),100.00,wxyz,1,100,100.0000",
  ]

  with_server(() => {
    olga = officer_with_duo()
    set_aliases(olga, prs_names)
    _ = file_draft(olga, summer)
    kill()
    start([])
    expect olga.get(aliases_path).body == prs_names_shown

    (pia, path) = (appoint("pia", `{"society":"PRS"}`), "{summer}/filings/0/statement")
    expect pia.get("{path}?society=PRS&format=csv").body == rows.join("\r\n") + "\r\n"
    expect pia.get("{path}?society=P.R.S.").status() == 403
    expect appoint("dot", `{"society":"P.R.S."}`).get("{path}?society=PRS").status() == 403
    for client in [pia, new_producer(), new_station()] {
      expect client.get(aliases_path).status() == 403
      expect client.put(aliases_path, alias_table([])).status() == 403
    }

    expect olga.get(aliases_path).body == prs_names_shown
    _ = air(olga, "acme/duo", "2026-07-06", 150)
    _ = file_draft(olga, summer)
    expect credits(olga, "{summer}/filings/1") == ["BMI -10.0000", "PRS -140.0000"]
    audit = olga.get("{summer}/audit")
    expect audit.json_at("balanced") == "true" and lines(audit) == ["Duet wxyz 1 150"]
  })
}

test "a filing has the aliases that it was reviewed with, whatever is sent later" {
  with_server(() => {
    olga = officer_with_duo()
    set_aliases(olga, prs_names)
    routes = ["statements", "statement?society=PRS", "statement?society=BMI&format=csv"]
    drafted = routes.map(route => olga.get("{summer}/draft/{route}").body)
    reviewed = review(olga, summer)

    set_aliases(olga, [])
    expect outcome(accept(olga, reviewed)) == "409 aliases_changed"
    set_aliases(olga, prs_names.reversed())
    expect accept(olga, reviewed).status() == 201
    set_aliases(olga, [("P.R.S.", "BMI")])
    expect routes.map(route => olga.get("{summer}/filings/0/{route}").body) == drafted
  })
}

test "when officers send aliases during an acceptance, each statement has one whole table" {
  with_server(() => {
    (olga, omar) = (officer_with_duo(), appoint("omar", `"officer"`))
    reviewed = review(olga, summer)
    replies = simulate(only: [], () => tasks.map_index(4, task => match task {
      0 => olga.put(aliases_path, alias_table(prs_names))
      1 => omar.put(aliases_path, alias_table([("BMI", "PRS")]))
      2 => accept(olga, reviewed)
      else => omar.get("{summer}/draft/statement?society=PRS")
    }))

    // The acceptance is refused unless it comes before both tables.
    is_filed = olga.get("{summer}/filings").int_at("filings.size") == 1
    expect replies.map(outcome)
      == ["200", "200", if is_filed { "201" } else { "409 aliases_changed" }, "200"]
    if is_filed { expect credits(olga, "{summer}/filings/0") == duo_as_spelled }

    kept = olga.get(aliases_path).body
    expect kept == replies[0].body or kept == replies[1].body
    by_revision = if kept == prs_names_shown { [100, 140, 260] } else { [100, 260, 140] }
    (number, revision) = (replies[3].int_at("number"), replies[3].int_at("revision"))
    credit = if number == 0 { by_revision[revision - 2] } else { 0 }
    expect replies[3].text_at("credit") == "{credit}.0000"
    expect not is_filed or number == 1 or revision == 2
  })
}

test "a supplement takes credit back from the society that was given it" {
  is_added = each(true, false)
  with_server(() => {
    olga = officer_with_duo()
    if not is_added { set_aliases(olga, prs_names) }
    _ = file_draft(olga, summer)

    set_aliases(olga, if is_added { prs_names } else { [] })
    expect credits(olga, "{summer}/draft").is_empty()
    expect outcome(accept(olga, review(olga, summer))) == "409 nothing_to_file"

    // It was really aired in the next quarter, which has filed nothing.
    expect olga.put("/stations/wxyz/logs/2026-07-06", log([])).status() == 200
    _ = air(olga, "acme/duo", "2026-10-05", 300)
    expect credits(olga, "{autumn}/draft") == if is_added { duo_merged } else { duo_as_spelled }

    given = if is_added { duo_as_spelled } else { duo_merged }
    taken_back = given.map(total => {
      (society, credit) = total.cut_last(' ')
      "{society} -{credit else panic("it has a credit")}"
    })

    expect credits(olga, "{summer}/draft") == taken_back
    _ = file_draft(olga, summer)
    expect credits(olga, "{summer}/filings/0") == given
    expect credits(olga, "{summer}/filings/1") == taken_back
  })
}

test "a supplement uses a new alias for a piece that its quarter hasn't filed" {
  with_server(() => {
    // The solo isn't heard, and the duet's shares are bad.
    olga = officer_with_duo()
    _ = air(olga, "acme/duo", "2026-07-06", 200)
    expect olga.put("/programs/acme/duo", duo.replace(`"30"`, `"3"`)).status() == 200
    _ = file_draft(olga, summer)

    set_aliases(olga, prs_names)
    _ = air(olga, "acme/duo", "2026-07-06", 300)
    expect olga.put("/programs/acme/duo", duo).status() == 200
    _ = file_draft(olga, summer)
    expect credits(olga, "{summer}/filings/1") == duo_merged + ["UNKNOWN -200.0000"]

    set_aliases(olga, [("P.R.S.", "BMI"), ("PRS", "BMI")])
    _ = air(olga, "acme/duo", "2026-07-06", 150)
    _ = file_draft(olga, summer)
    expect credits(olga, "{summer}/filings/2") == ["BMI -10.0000", "PRS -140.0000"]
    _ = air(olga, "acme/duo", "2026-07-06", 300)
    expect credits(olga, "{summer}/draft") == ["BMI 10.0000", "PRS 140.0000"]
  })
}

test "a removed alias gets no new music, and respelling moves what it was given" {
  with_server(() => {
    olga = new_officer()
    send_solos(olga, "BMI")
    set_aliases(olga, [("BMI", "PRS")])
    _ = air(olga, "a/x", "2026-07-06", 100)
    expect file_draft(olga, summer).credits == ["PRS 100.0000"]

    set_aliases(olga, [])
    _ = air(olga, "a/y", "2026-07-07", 100)
    _ = air(olga, "a/x", "2026-07-06", 60)
    expect file_draft(olga, summer).credits == ["BMI 100.0000", "PRS -40.0000"]
    pia = appoint("pia", `{"society":"PRS"}`)
    expect lines(pia.get("{summer}/filings/1/statement?society=PRS")) == ["Solo wxyz 0 -40"]

    send_solos(olga, "bmi", [:x])
    expect file_draft(olga, summer).credits == ["BMI 60.0000", "PRS -60.0000"]
    audit = olga.get("{summer}/audit")
    expect audit.json_at("balanced") == "true"
    expect lines(audit) == ["New wxyz 1 100", "Solo wxyz 1 60"]
    expect credits(olga, "{summer}/filings/0") == ["PRS 100.0000"]
    expect credits(olga, "{summer}/filings/1") == ["BMI 100.0000", "PRS -40.0000"]
  })
}

test "an alias that's added after the original gets late music, and no more of what was filed" {
  with_server(() => {
    olga = new_officer()
    send_solos(olga, "P.R.S.")
    _ = air(olga, "a/x", "2026-07-06", 100)
    expect file_draft(olga, summer).credits == ["P.R.S. 100.0000"]

    set_aliases(olga, [("P.R.S.", "PRS")])
    _ = air(olga, "a/y", "2026-07-07", 100)
    _ = air(olga, "a/x", "2026-07-08", 100)
    expect file_draft(olga, summer).credits == ["P.R.S. 100.0000", "PRS 100.0000"]

    set_aliases(olga, [])
    kill()
    start([])
    _ = air(olga, "a/y", "2026-07-07", 0)
    expect credits(olga, "{summer}/draft") == ["PRS -100.0000"]
  })
}

test "a piece keeps its society even once all of it has been taken back" {
  with_server(() => {
    olga = officer_with_solo()
    set_aliases(olga, [("BMI", "PRS")])
    _ = air(olga, "a/x", "2026-07-06", 100)
    _ = file_draft(olga, summer)
    _ = air(olga, "a/x", "2026-07-06", 0)
    _ = file_draft(olga, summer)

    set_aliases(olga, [])
    start([])
    _ = air(olga, "a/x", "2026-07-07", 100)
    _ = file_draft(olga, summer)
    expect List.filled_by(3, number => credits(olga, "{summer}/filings/{number}"))
      == [["PRS 100.0000"], ["PRS -100.0000"], ["PRS 100.0000"]]
  })
}

// What `before_pieces` holds.
fn saved_ledger() -> Ledger {
  solo = (Solo.x, Spelling.dotted)
  new = (Solo.y, Spelling.dotted)
  Ledger {
    aired: Map.of_pairs([(6, (Solo.x, 100)), (7, (Solo.y, 100)), (8, (Solo.x, 100))]),
    aliases: [("P.R.S.", "PRS")],
    accepted: Map.of_pairs([(solo, (2, 200)), (new, (1, 100))]),
    societies: Map.of_pairs([(solo, "P.R.S."), (new, "P.R.S.")]),
    filed: [["P.R.S. 100.0000"], ["P.R.S. 200.0000"]],
  }
}

const solo_tables: List<List<(Text, Text)>> = [
  [],
  [("P.R.S.", "PRS")],
  [("P.R.S.", "BMI")],
  [("BMI", "PRS"), ("P.R.S.", "PRS")],
]

type SoloTable = Int where 0 <= it < 4
type JulyDay = Int where 6 <= it <= 9
type SoloSeconds = Int where 0 <= it <= 100

// `review` reads a draft, which the next `file` accepts, whatever came in between.
type Turn =
  | air(Solo, JulyDay, SoloSeconds)
  | respell(Solo, Spelling)
  | rename(SoloTable)
  | review
  | file

type Turns = List<Turn> where it.size <= 20

test "a filed piece keeps its society, and any other follows the table" (turns: Turns) {
  set_time_limit(5m)
  is_upgraded = each(false, true)
  with_saved_data(if is_upgraded { before_pieces } else { [] }, () => {
    olga = new_officer()
    send_solos(olga, "P.R.S.")
    var ledger = if is_upgraded { saved_ledger() } else { Ledger {} }
    var reviewed: (Acceptance, Ledger)? = none
    for turn in [Turn.air(:x, 6, 99), :file, :air(:y, 9, 98), :review] + turns + [:file] {
      match turn {
        :air(solo, day, seconds) => {
          ledger.aired[day] = (solo, seconds)
          _ = air(olga, "a/{solo.name}", "2026-07-0{day}", seconds)
        }
        :respell(solo, spelling) => {
          ledger.spellings[Int(solo)] = spelling
          send_solos(olga, spelling.sent, [solo])
        }
        :rename(pick) => {
          ledger.aliases = solo_tables[pick]
          set_aliases(olga, ledger.aliases)
        }
        :review => reviewed = (review(olga, summer), ledger)
        :file => {
          (sent, seen) = reviewed.take() else (review(olga, summer), copy ledger)
          expect outcome(accept(olga, sent)) == ledger.file(seen)
        }
      }

      expect credits(olga, "{summer}/draft") == ledger.credits()
      for number, filed in ledger.filed {
        expect credits(olga, "{summer}/filings/{number}") == filed
      }
    }
  })
}

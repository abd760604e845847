// What each role can reach, and what it can't find out.
import json
import server/access_test { Customer }
import server/request_search
import server/scenarios { anonymous }
import server/two_worlds
import ../main { with_server }
import ./helpers/people { admin, appoint, enter, new_producer, new_station }
import ./helpers/reviewing { accept, air_and_review, autumn, review }
import ./helpers/sending {
  airing, alias_table, aliases_path, concert, interruption, log, magazine, monday,
  officer_with_lists, prs_names, set_aliases,
}

with scenarios

test "each role reaches just its own routes" {
  with_server(() => {
    olga = officer_with_lists()
    reviewed = air_and_review(olga, 30)
    expect accept(olga, reviewed).status() == 201
    clients = [
      olga,
      new_producer(),
      new_station(),
      appoint("rival", `{"producer":"wxyz"}`),
      appoint("kim", `{"station":"acme"}`),
      appoint("bea", `{"society":"BMI"}`),
      appoint("acme", `{"society":"acme"}`),
      appoint("wxyz", `{"society":"wxyz"}`),
      appoint("former", `"officer"`),
      enter("/join", "stranger"),
      admin(),
    ]

    expect admin().delete("/members/former/role").status() == 204
    requests: List<(Text, Text, Text, Text)> = [
      ("PUT", "/programs/acme/concert", concert, "olga pat"),
      ("GET", "/programs/acme/concert", "", "olga pat sam rival kim"),
      ("PUT", monday, log([]), "olga sam"),
      ("GET", monday, "", "olga sam"),
      ("GET", "/stations/wxyz/plays/2026-Q4", "", "olga sam"),
      ("GET", "{autumn}/draft", "", "olga"),
      ("PUT", "{autumn}/filings/0", reviewed.body(), "olga"),
      ("GET", "{autumn}/filings/0", "", "olga"),
      ("GET", "{autumn}/filings", "", "olga bea acme wxyz"),
      ("GET", "{autumn}/audit", "", "olga"),
      ("GET", "{autumn}/filings/0/statement?society=BMI", "", "olga bea"),
      ("GET", "{autumn}/filings/0/statement?society=BMI&format=csv", "", "olga bea"),
      ("GET", "{autumn}/filings/0/statement?society=acme", "", "olga acme"),
      ("GET", "{autumn}/filings/0/statement?society=wxyz", "", "olga wxyz"),
      ("GET", "{autumn}/filings/0/statement?society=UNKNOWN", "", "olga"),
      ("GET", "{autumn}/filings/0/statements", "", "olga"),
      ("GET", "{autumn}/draft/statement?society=BMI", "", "olga"),
      ("GET", "{autumn}/draft/statements", "", "olga"),
      ("PUT", aliases_path, alias_table(prs_names), "olga"),
      ("GET", aliases_path, "", "olga"),
      ("GET", "/members", "", "root"),
    ]

    for (method, path, body, allowed) in requests {
      expect anonymous().call(method, path, body).status() == 401
      for client in clients {
        status = if allowed.words().has(client.name) { 200 } else { 403 }
        expect client.call(method, path, body).status() == status
      }
    }
  })
}

// A station and a producer that have got as far as a supplement.
fn set_up_station(name: Str) -> Customer {
  officer = appoint("{name}-officer", `"officer"`)
  maker = appoint("{name}-maker", json.object().put("producer", name).finish())
  clerk = appoint("{name}-clerk", json.object().put("station", name).finish())
  _ = maker.put("/programs/{name}/concert", concert)
  _ = maker.put("/programs/{name}/magazine", magazine.replace("acme", name))
  for seconds in [1800, 700] {
    day = log(
      [airing("acme/magazine", "2026-10-05T09:00", seconds)],
      [interruption("2026-10-05T09:00", 5)],
    )
    _ = clerk.put("/stations/{name}/logs/2026-10-05", day.replace("acme", name))
    expect accept(officer, review(officer, autumn)).status() == 201
  }

  _ = appoint("{name}-former", `"officer"`)
  _ = admin().delete("/members/{name}-former/role")
  _ = admin().get("/members")
  _ = clerk.get("/stations/{name}/plays/2026-Q4")
  _ = officer.get("{autumn}/audit")
  set_aliases(officer, [("B.M.I.", "BMI")])
  collector = appoint("{name}-collector", `{"society":"BMI"}`)
  _ = collector.get("{autumn}/filings/0/statement?society=BMI&format=csv")
  Customer { people: [officer, maker, clerk, collector], staff: [admin()] }
}

test "no sequence of requests breaks a rule or panics" (seed: request_search.Seed) {
  set_time_limit(5m)
  request_search.run(with_server, seed, set_up_station)
}

type Outsider = other_station | producer | society | roleless | guest

// Each outsider has a test of their own, as one run can't record all their requests together.
fn expect_log_is_hidden_from(outsider: Outsider) {
  two_worlds.run(with_server, worlds => {
    _ = officer_with_lists()
    (sam, kim) = (new_station(), appoint("kim", `{"station":"kabc"}`))
    client = match outsider {
      :other_station => kim
      :producer => new_producer()
      :society => appoint("bea", `{"society":"BMI"}`)
      :roleless => enter("/join", "stranger")
      :guest => anonymous()
    }

    _ = worlds.secretly_either(
      owner: sam,
      outsiders: [client],
      () => sam.put(monday, log([airing("acme/magazine", "2026-10-05T09:00", 1800)])),
      () => sam.put(monday, log([], [interruption("2026-10-05T09:00", 300)])),
    )

    _ = kim.put("/stations/kabc/logs/2026-10-05", log([
      airing("acme/concert", "2026-10-05T09:00", 600),
    ]))
    worlds.also_get([
      monday,
      "{autumn}/draft",
      "/stations/wxyz/plays/2026-Q4",
      "/stations/kabc/plays/2026-Q4",
    ])
  })
}

test "another station can't tell what is in a station's log" {
  set_time_limit(5m)
  expect_log_is_hidden_from(:other_station)
}

test "a producer can't tell what is in a station's log" {
  set_time_limit(5m)
  expect_log_is_hidden_from(:producer)
}

test "a society can't tell what is in a station's log before it's filed" {
  set_time_limit(5m)
  expect_log_is_hidden_from(:society)
}

test "a member with no role can't tell what is in a station's log" {
  set_time_limit(5m)
  expect_log_is_hidden_from(:roleless)
}

test "a guest can't tell what is in a station's log" {
  set_time_limit(5m)
  expect_log_is_hidden_from(:guest)
}

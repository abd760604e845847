// Accepting a draft: its digest, its refusals and their order, and races and faults.
import json
import tasks
import server/scenarios { Reply, kill, start }
import ../calendar { Quarter }
import ../digests { digest_of }
import ../main { with_server }
import ../music { MusicList }
import ../tally { Tally, Usage }
import ./helpers/people { appoint, new_officer, new_station }
import ./helpers/reviewing {
  accept, Acceptance, air_and_review, autumn, credits, lines, outcome, review, summer,
}
import ./helpers/sending {
  air, airing, log, magazine, monday, officer_with_lists, officer_with_summer, prs_names,
  send_solos, set_aliases, set_clock,
}

with scenarios

test "an upload that arrives during the review isn't filed unseen" {
  with_server(() => {
    olga = officer_with_lists()
    _ = air(olga, "acme/magazine", "2026-10-05", 1800)
    reviewed = olga.get("{autumn}/draft")
    _ = air(new_station(), "acme/magazine", "2026-10-05", 30)

    expect accept(olga, Acceptance.of(reviewed)).status() == 201
    expect olga.get("{autumn}/filings/0").json_at("pieces") == reviewed.json_at("pieces")
    expect lines(olga.get("{autumn}/draft")) == ["Aria wxyz -1 -300", "Theme wxyz 0 -30"]
  })
}

test "a filing can't be early, out of turn, made twice or an empty supplement" {
  with_server(() => {
    olga = officer_with_lists()
    expect accept(olga, review(olga, "/returns/2027-Q1")).text_at("error") == "quarter_not_over"
    expect accept(olga, review(olga, summer)).status() == 201

    (first, second) = (air_and_review(olga, 30), air_and_review(olga, 1800))
    ahead = Acceptance { ..second, revision: second.revision + 1 }
    expect accept(olga, ahead).text_at("error") == "unknown_revision"
    expect accept(olga, Acceptance { ..second, number: 1 }).text_at("error") == "stale_draft"
    expect accept(olga, second).status() == 201
    expect accept(olga, second).status() == 200
    expect accept(olga, first).text_at("error") == "stale_draft"
    expect accept(olga, Acceptance { ..first, number: 1 }).text_at("error") == "stale_draft"
    expect accept(olga, review(olga, autumn)).text_at("error") == "nothing_to_file"
    expect accept(olga, air_and_review(olga, 1700)).text_at("error") == "nothing_to_file"
    expect olga.get("{autumn}/filings").int_at("filings.size") == 1
  })
}

test "a quarter can be accepted from the second that it ends" {
  second = each(-1, 0)
  with_server(() => {
    set_clock("2027-03-31T23:00", 0)
    olga = officer_with_lists()
    set_clock("2027-04-01T00:00", second)
    reply = accept(olga, review(olga, "/returns/2027-Q1"))
    if second < 0 {
      expect reply.text_at("error") == "quarter_not_over"
    } else {
      expect reply.text_at("accepted_at").starts_with("2027-04-01T00:00:00")
    }
  })
}

test "a draft has the same digest whenever it's read" {
  with_server(() => {
    olga = officer_with_summer()
    shown = olga.get("{summer}/draft")
    expect shown.int_at("number") == 0 and shown.int_at("revision") == 3
    expect lines(shown) == ["Aria wxyz 2 1200"]
    expect olga.get("{summer}/draft").text_at("digest") == shown.text_at("digest")

    kill()
    start([])
    expect olga.get("{summer}/draft").text_at("digest") == shown.text_at("digest")
  })
}

// Stations are taken in the order of their first days' logs, even those of a later revision.
test "a digest outlasts an upload that changes the order of the calculation" {
  with_server(() => {
    olga = officer_with_lists()
    _ = air(olga, "acme/magazine", "2026-10-05", 1800)
    _ = air(olga, "acme/concert", "2026-10-06", 600, station: "kabc")
    shown = review(olga, autumn)

    expect olga.put("/stations/kabc/logs/2026-10-01", log([])).status() == 200
    expect accept(olga, shown).status() == 201
  })
}

test "a mistyped revision or quarter files nothing" {
  (quarter, body) = each(("2026-Q3", `{"revision":2}`), ("2026-Q2", `{"revision":3}`))
  with_server(() => {
    olga = officer_with_summer()
    reply = olga.put("/returns/{quarter}/filings/0", body)
    expect olga.get("/returns/{quarter}/filings").int_at("filings.size") == 0
    expect reply.status() == 400
  })
}

test "an acceptance needs its own draft's digest, which outlasts uploads and restarts" {
  with_server(() => {
    olga = officer_with_summer()
    shown = review(olga, summer)
    expect olga.put("{summer}/filings/0", `{"revision":3}`).status() == 400
    expect outcome(accept(olga, Acceptance { ..shown, revision: 2 })) == "409 not_reviewed"
    expect outcome(accept(olga, Acceptance { ..shown, quarter: "2026-Q2" })) == "409 not_reviewed"
    expect olga.get("{summer}/filings").int_at("filings.size") == 0
    expect olga.get("/returns/2026-Q2/filings").int_at("filings.size") == 0

    expect air(olga, "acme/concert", "2026-07-08", 600) == 4
    kill()
    start([])
    expect outcome(accept(olga, Acceptance { ..shown, revision: 4 })) == "409 not_reviewed"
    expect accept(olga, shown).status() == 201
    expect lines(olga.get("{summer}/filings/0")) == ["Aria wxyz 2 1200"]
    expect accept(olga, shown).status() == 200
    expect outcome(accept(olga, Acceptance { ..shown, digest: "0" })) == "409 not_reviewed"

    next = review(olga, summer)
    expect next.number == 1 and next.revision == 4 and next.digest != shown.digest
    expect lines(olga.get("{summer}/draft")) == ["Aria wxyz 1 600"]
    expect accept(olga, next).status() == 201
    audit = olga.get("{summer}/audit")
    expect audit.json_at("balanced") == "true" and lines(audit) == ["Aria wxyz 3 1800"]
    expect accept(olga, shown).status() == 200
  })
}

test "every other refusal comes before that of a wrong digest" {
  with_server(() => {
    olga = officer_with_summer()
    shown = review(olga, summer)
    expect outcome(accept(new_station(), Acceptance { ..shown, digest: "0" })) == "403 not_allowed"
    expect outcome(accept(olga, Acceptance { ..shown, number: 1 })) == "409 stale_draft"
    expect outcome(accept(olga, Acceptance { ..shown, revision: 99 })) == "400 unknown_revision"
    early = Acceptance { ..shown, quarter: "2027-Q1" }
    expect outcome(accept(olga, early)) == "409 quarter_not_over"

    expect accept(olga, shown).status() == 201
    expect outcome(accept(olga, Acceptance { ..shown, number: 1 })) == "409 nothing_to_file"
  })
}

test "a draft whose aliases have changed isn't filed, though a repeat still gets 200" {
  with_server(() => {
    olga = new_officer()
    send_solos(olga, "P.R.S.")
    _ = air(olga, "a/x", "2026-07-06", 100)
    first = review(olga, summer)
    set_aliases(olga, [("P.R.S.", "PRS")])
    expect outcome(accept(olga, first)) == "409 aliases_changed"
    expect olga.get("{summer}/filings").int_at("filings.size") == 0

    second = review(olga, summer)
    _ = air(olga, "a/y", "2026-07-07", 100)
    expect accept(olga, second).status() == 201
    expect credits(olga, "{summer}/filings/0") == ["PRS 100.0000"]

    set_aliases(olga, [])
    expect accept(olga, second).status() == 200
    expect outcome(accept(olga, Acceptance { ..second, digest: "0" })) == "409 not_reviewed"
  })
}

test "changed aliases are refused after all but a wrong digest, until they're put back" {
  with_server(() => {
    olga = officer_with_summer()
    (shown, early) = (review(olga, summer), review(olga, "/returns/2027-Q1"))
    set_aliases(olga, prs_names)
    expect outcome(accept(new_station(), shown)) == "403 not_allowed"
    expect outcome(accept(olga, Acceptance { ..shown, revision: 99 })) == "400 unknown_revision"
    expect outcome(accept(olga, Acceptance { ..shown, number: 1 })) == "409 stale_draft"
    expect outcome(accept(olga, early)) == "409 quarter_not_over"
    expect outcome(accept(olga, Acceptance { ..shown, digest: "0" })) == "409 aliases_changed"

    set_aliases(olga, [])
    expect accept(olga, shown).status() == 201
    empty = review(olga, summer)
    set_aliases(olga, prs_names)
    expect outcome(accept(olga, empty)) == "409 nothing_to_file"
  })
}

// An acceptance that takes each of its parts from any of the drafts that were shown.
type Pick = Int where 0 <= it < 4
data Mix { quarter: Pick, number: Pick, revision: Pick, digest: Pick }
type Attempt = faithful(Pick) | mixed(Mix)
type Attempts = List<Attempt> where it.size <= 8

test "however an officer mixes drafts up, only one that was shown is filed" (attempts: Attempts) {
  set_time_limit(5m)
  with_server(() => {
    olga = officer_with_lists()
    var shown = List<Reply>(), filed = Set<Acceptance>()
    for round, attempt in [Attempt.faithful(0)] + attempts {
      _ = air(olga, "acme/magazine", "2026-10-05", 10 + round)
      shown.append([olga.get("{autumn}/draft"), olga.get("{summer}/draft")])
      recent = List.filled_by(4, age => Acceptance.of(shown[max(shown.size - 1 - age, 0)]))
      sent = match attempt {
        :faithful(pick) => copy recent[pick]
        :mixed(mix) => Acceptance {
          quarter: recent[mix.quarter].quarter,
          number: recent[mix.number].number,
          revision: recent[mix.revision].revision,
          digest: recent[mix.digest].digest,
        }
      }

      if accept(olga, sent).status() < 400 {
        filing = olga.get("/returns/{sent.quarter}/filings/{sent.number}")
        expect shown.any(reply => Acceptance.of(reply) == sent and lines(reply) == lines(filing))
        filed.add(sent)
      }

      lists = [olga.get("{autumn}/filings"), olga.get("{summer}/filings")]
      expect lists.sum(list => list.int_at("filings.size")) == filed.size
    }
  })
}

test "when officers accept different drafts at once, just one is filed" {
  with_server(() => {
    (olga, omar) = (officer_with_lists(), appoint("omar", `"officer"`))
    (short, long) = (air_and_review(olga, 30), air_and_review(olga, 50))
    statuses = simulate(only: [], () => tasks.map_index(3, task => match task {
      0 => accept(olga, short).status()
      1 => accept(omar, long).status()
      else => omar.put(monday, log([])).status()
    }))

    expect statuses is [201, 409, 200] | [409, 201, 200]
    seconds = if statuses[0] == 201 { 30 } else { 50 }
    expect lines(olga.get("{autumn}/filings/0")) == ["Theme wxyz 1 {seconds}"]
    expect lines(olga.get("{autumn}/draft")) == ["Theme wxyz -1 -{seconds}"]
  })
}

test "whatever fails, an acknowledged filing is kept and a retry doesn't file it twice" {
  with_server(() => {
    olga = officer_with_lists()
    reviewed = air_and_review(olga, 30)
    first = simulate(() => accept(olga, reviewed))
    retry = accept(olga, reviewed).status()
    expect retry == 200 or (retry == 201 and first.end is not :status(201))
    expect olga.get("{autumn}/filings").int_at("filings.size") == 1
    expect lines(olga.get("{autumn}/filings/0")) == ["Theme wxyz 1 30"]
  })
}

// What an officer would send, if the original's draft at revision 3 had this much of the theme.
fn theme_acceptance(seconds: Int) -> Acceptance {
  var theme = Tally()
  theme.add(json.decode<MusicList>(magazine).music[0].piece, "wxyz", Usage { plays: 1, seconds })
  digest = digest_of(Quarter { year: 2026, number: 4 }, 0, 3, theme)
  Acceptance { quarter: "2026-Q4", number: 0, revision: 3, digest }
}

// The proof that filings add up assumes that a change never starts from older data than a read saw.
test "a filing adds up even if the upload that it accepts is lost, and its revision reused" {
  set_time_limit(5m)
  reviewed = each(30, 50)
  with_server(() => {
    (olga, sam) = (officer_with_lists(), new_station())
    (first, second) = (
      log([airing("acme/magazine", "2026-10-05T09:00", 30)]),
      log([airing("acme/magazine", "2026-10-05T09:00", 50)]),
    )

    _ = simulate(() => tasks.map_index(3, task => match task {
      0 => sam.put(monday, first)
      1 => accept(olga, theme_acceptance(reviewed))
      else => sam.put(monday, second)
    }))

    _ = air(sam, "acme/magazine", "2026-10-05", 40)
    was_filed = olga.get("{autumn}/filings").int_at("filings.size") == 1
    seconds = sam.get("{monday}?revision=3").int_at("content.airings.0.seconds")
    expect not was_filed or seconds == reviewed
    expect accept(olga, theme_acceptance(seconds)).status() == if was_filed { 200 } else { 201 }
    expect lines(olga.get("{autumn}/filings/0")) == ["Theme wxyz 1 {seconds}"]
  })
}

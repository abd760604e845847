// Reviewing and accepting a return, and reading its lines and statements.
import json
import server/scenarios { Reply, TestClient }
import ../../reports { PieceLine }
import ../../statements { SocietyTotal, Statement }
import ./sending { air }

// The paths of the two returns that most tests use.
pub const summer = "/returns/2026-Q3"
pub const autumn = "/returns/2026-Q4"

// The status, and the code of a refusal.
pub fn outcome(reply: Reply) -> Text {
  if reply.status() < 400 { return "{reply.status()}" }
  "{reply.status()} {reply.text_at("error")}"
}

// Each line has a title, a station, the plays and the seconds.
pub fn lines(reply: Reply) -> List<Text> {
  pieces = json.decode<List<PieceLine>>(reply.json_at("pieces"))
  pieces.flat_map(
    line => line.stations.map(at => "{line.piece.title} {at.station} {at.plays} {at.seconds}")
  )
}

// The plays and seconds of each title.
pub type Totals = Map<Text, (Int, Int)>

pub fn add_up(replies: [Reply]) -> Totals {
  var totals = Totals()
  for line in replies.flat_map(reply => json.decode<List<PieceLine>>(reply.json_at("pieces"))) {
    edit total = totals.get_or_insert(line.piece.title, (0, 0))
    total = (total.0 + line.plays, total.1 + line.seconds)
  }

  totals.retain((_, total) => total != (0, 0))
  totals
}

// Each society's credit in the filing or the draft at this path.
pub fn credits(client: TestClient, path: Str) -> List<Text> {
  totals = json.decode<List<SocietyTotal>>(client.get("{path}/statements").json_at("statements"))
  totals.map(total => "{total.society} {total.credit}")
}

// Each line has a title, the share, the plays, the seconds and the credit.
pub fn credited_lines(reply: Reply) -> List<Text> {
  json.decode<Statement>(reply.body).pieces
    .map(line => "{line.piece.title} {line.share} {line.plays} {line.seconds} {line.credit}")
}

// All that an officer sends to accept a draft.
pub data Acceptance is json.Json { quarter: Text, number: Int, revision: Int, digest: Text }

pub fn Acceptance.of(shown: Reply) -> Acceptance { json.decode<Acceptance>(shown.body) }

pub fn Acceptance.body(self) -> Text {
  json.object().put("revision", @revision).put("digest", @digest).finish()
}

// Reads the draft of the return at this path.
pub fn review(officer: TestClient, path: Str) -> Acceptance {
  Acceptance.of(officer.get("{path}/draft"))
}

// Airs the magazine's first `seconds` on Monday, and reads the autumn's draft.
pub fn air_and_review(officer: TestClient, seconds: Int) -> Acceptance {
  _ = air(officer, "acme/magazine", "2026-10-05", seconds)
  review(officer, autumn)
}

pub fn accept(officer: TestClient, sent: Acceptance) -> Reply {
  officer.put("/returns/{sent.quarter}/filings/{sent.number}", sent.body())
}

// What a filing holds, as `lines` and `credits` give it.
pub data Filed { lines: List<Text>, credits: List<Text> }

// Accepts the draft of the return at this path.
pub fn file_draft(officer: TestClient, path: Str) -> Filed {
  next = review(officer, path)
  expect accept(officer, next).status() == 201
  filing = "{path}/filings/{next.number}"
  Filed { lines: lines(officer.get(filing)), credits: credits(officer, filing) }
}

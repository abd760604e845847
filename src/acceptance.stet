// The route that files a return. An officer reviews a draft, and accepts it by its number and its
// revision. Those two fix its contents, so stations can go on uploading in the meantime. Its digest
// shows that they name the draft that was reviewed.
import json { Json }
import server/http { Request, Response, SignedIn }
import server/saved_state { Tx }
import server/verbs { Verbs }
import ./access
import ./calendar { Quarter }
import ./drafts { Submission }
import ./headings { FiledHeading }
import ./refusals
import ./state { database, State }

pub fn add_routes(edit router: http.Router<Text>) {
  router.write("PUT /returns/:quarter/filings/:number", accept)
}

data Acceptance is Json { revision: Int, digest: Text }

fn accept(
  caller: SignedIn<Text>,
  request: Request,
  quarter: Quarter,
  number: Size,
  body: Acceptance,
) -> Response {
  // Nothing is filed but the draft whose digest the officer sent.
  claim before State.file(_, filed, _, _) { filed.digest == body.digest }

  // This is too slow to do inside the change. It can't go stale, since it only depends on that
  // revision and on the filings before this one, and those never change.
  submission = database.read(request, state => {
    check_turn(state, caller.id, quarter, number, body.revision)
    Submission.of(state, quarter, number, body.revision)
  })

  database.write(request, caller, (state, tx) => file_once(edit state, tx, submission, body.digest))
}

fn file_once(edit state: State, tx: Tx, submission: Submission, digest: Str) -> Response {
  check_acceptance(state, tx, submission, digest)
  Submission { quarter, number, .. } = submission
  if state.filings.get((quarter, number)) is some(same) {
    return http.json_of(200, FiledHeading.of(quarter, number, same))
  }

  officer = tx.members.get(tx.user_id) else panic("the caller is a member")
  filing = state.file(submission, officer.name, tx.now)
  http.json_of(201, FiledHeading.of(quarter, number, filing))
}

// An acceptance's refusals, in order. The first that applies is the one that the officer gets:
// 1. Those of `check_turn`: `not_allowed`, `unknown_revision` and `stale_draft`.
// 2. Any of the calculation's, such as `too_nested`, which has run by now.
// 3. `quarter_not_over`, `nothing_to_file` and `aliases_changed`. A repeat files nothing, so it
//    skips these, and still succeeds once the aliases have changed.
// 4. `not_reviewed`. Most other mistakes spoil the digest too, so it would hide their reasons.
fn check_acceptance(state: State, tx: Tx, submission: Submission, digest: Str) {
  Submission { quarter, number, revision, pages, .. } = submission
  check_turn(state, tx.user_id, quarter, number, revision)

  is_repeat = state.filings.has((quarter, number))
  if not is_repeat {
    if tx.now.seconds() < quarter.span().end { fail refusals.quarter_not_over() }
    is_filed = state.filings_of(quarter).any(earlier => earlier.revision == revision)
    if is_filed or (number > 0 and pages.is_empty()) { fail refusals.nothing_to_file() }
    if not state.has_aliases_of(revision) { fail refusals.aliases_changed() }
  }

  if digest != submission.digest { fail refusals.not_reviewed() }
}

// Passes an officer's acceptance of the quarter's next filing, or their repeat of an earlier one.
//
// It runs twice. Before the calculation, it stops anyone else from starting one, and makes sure
// that the revision and the earlier filings exist. Inside the change, it catches what happened
// while that ran, as when another officer has filed, or this one has lost their role.
fn check_turn(state: State, member: Str, quarter: Quarter, number: Size, revision: Int) {
  access.permit(state, member, :use_returns)
  state.check_revision(revision)
  filings = state.filings_of(quarter)
  is_next = number == filings.size and filings.all(filing => filing.revision <= revision)
  is_repeat = state.filings.get((quarter, number))?.revision == revision
  if not is_next and not is_repeat { fail refusals.stale_draft() }
}

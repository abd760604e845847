// The routes for a quarter's return. An officer reviews a draft, and accepts it by its number and
// its revision. Those two fix its contents, so stations can go on uploading in the meantime. Its
// digest shows that they name the draft that was reviewed.
import error
import format { Flat }
import json { Json }
import system
import server/http { Request, Response, SignedIn }
import server/saved_state { Tx }
import server/verbs { Verbs }
import ./access
import ./audits { Audit }
import ./calculation
import ./calendar { Quarter }
import ./digests { digest_of }
import ./drafts { Draft, Submission }
import ./headings { FiledHeading, Heading }
import ./names { Name }
import ./notebook { Play }
import ./reports { flag_lines, FlagLine, piece_lines, PieceLine }
import ./state { AsOf, database, State }
import ./statement_routes

pub fn add_routes(edit router: http.Router<Text>) {
  // An officer can't ask for less than a whole return, so only the process's memory limits these.
  router.with(http.Options { memory: system.no_limit }, group => {
    group.read("GET /returns/:quarter/draft", show_draft)
    group.write("PUT /returns/:quarter/filings/:number", accept)
    group.read("GET /returns/:quarter/filings", list_filings)
    group.read("GET /returns/:quarter/filings/:number", show_filing)
    group.read("GET /returns/:quarter/audit", audit)
    statement_routes.add_routes(edit group)
  })

  router.read("GET /stations/:station/plays/:quarter", show_plays)
}

// `pieces` is what would be filed next. `flags` covers the whole quarter, filed or not.
data DraftView is Json {
  heading: Flat<Heading>,
  digest: Text,
  pieces: List<PieceLine>,
  flags: List<FlagLine>,
}

fn show_draft(caller: SignedIn<Text>, request: Request, quarter: Quarter) -> DraftView {
  database.read(request, state => {
    access.permit(state, caller.id, :use_returns)
    number = state.filings_of(quarter).size
    Draft { unfiled, flags, total: _ } = take Draft.of(state, quarter, number, state.revision)
    DraftView {
      heading: Flat(Heading.of(quarter, number, state.revision)),
      digest: digest_of(quarter, number, state.revision, unfiled),
      pieces: piece_lines([Frozen.of(unfiled)]),
      flags: flag_lines(flags),
    }
  })
}

data Acceptance is Json { revision: Int, digest: Text }

fn accept(
  caller: SignedIn<Text>,
  request: Request,
  quarter: Quarter,
  number: Size,
  body: Acceptance,
) -> Response {
  // Nothing is filed but the draft whose digest the officer sent.
  claim before State.file(_, filed, _, _) { filed.digest == body.digest }

  // This is too slow to do inside the change. It can't go stale, since it only depends on that
  // revision and on the filings before this one, and those never change.
  submission = database.read(request, state => {
    check_acceptance(state, caller.id, quarter, number, body.revision)
    Submission.of(state, quarter, number, body.revision)
  })

  database.write(request, caller, (state, tx) => file_once(edit state, tx, submission, body.digest))
}

fn file_once(edit state: State, tx: Tx, submission: Submission, digest: Str) -> Response {
  Submission { quarter, number, revision, pages, .. } = submission
  check_acceptance(state, tx.user_id, quarter, number, revision)
  if state.filings.get((quarter, number)) is some(same) {
    check_reviewed(submission, digest)
    return http.json_of(200, FiledHeading.of(quarter, number, same))
  }

  if tx.now.seconds() < quarter.span().end {
    fail error.conflict("The quarter hasn't ended.", code: "quarter_not_over")
  }

  is_filed = state.filings_of(quarter).any(earlier => earlier.revision == revision)
  if is_filed or (number > 0 and pages.is_empty()) {
    fail error.conflict("Nothing differs from what's filed.", code: "nothing_to_file")
  }

  if not state.has_aliases_of(revision) {
    fail error.conflict("The aliases have changed. Review a new draft.", code: "aliases_changed")
  }

  check_reviewed(submission, digest)
  officer = tx.members.get(tx.user_id) else panic("the caller is a member")
  filing = state.file(submission, officer.name, tx.now)
  http.json_of(201, FiledHeading.of(quarter, number, filing))
}

// Passes the quarter's next filing, and a repeat of an acceptance that has already been made.
fn check_acceptance(state: State, member: Str, quarter: Quarter, number: Size, revision: Int) {
  access.permit(state, member, :use_returns)
  state.check_revision(revision)
  filings = state.filings_of(quarter)
  is_next = number == filings.size and filings.all(filing => filing.revision <= revision)
  is_repeat = state.filings.get((quarter, number))?.revision == revision
  if not is_next and not is_repeat {
    fail error.conflict("That isn't the next filing. Review a new draft.", code: "stale_draft")
  }
}

fn check_reviewed(submission: Submission, digest: Str) {
  if digest != submission.digest {
    fail error.conflict("That digest isn't this draft's. Review the draft.", code: "not_reviewed")
  }
}

data FilingsView is Json { filings: List<FiledHeading> }

fn list_filings(caller: SignedIn<Text>, quarter: Quarter) -> FilingsView {
  state = database.state()
  access.permit(state, caller.id, :list_filings)
  rows = state.filings.all().under(quarter).to_list()
  FilingsView {
    filings: rows.map((((_, number), filing)) => FiledHeading.of(quarter, number, filing)),
  }
}

data FilingView is Json { heading: Flat<FiledHeading>, pieces: List<PieceLine> }

fn show_filing(
  caller: SignedIn<Text>,
  request: Request,
  quarter: Quarter,
  number: Size,
) -> FilingView {
  database.read(request, state => {
    access.permit(state, caller.id, :use_returns)
    filing = error.found(state.filings.get((quarter, number)))
    FilingView {
      heading: Flat(FiledHeading.of(quarter, number, filing)),
      pieces: piece_lines(state.pages_of(quarter, number)),
    }
  })
}

// `pieces` is the fresh calculation.
data AuditView is Json { revision: Int, balanced: Bool, pieces: List<PieceLine> }

// Calculates the quarter again from the logs that were last accepted, and compares the filings.
fn audit(caller: SignedIn<Text>, request: Request, quarter: Quarter) -> AuditView {
  database.read(request, state => {
    access.permit(state, caller.id, :use_returns)
    filings = state.filings_of(quarter)
    revision = error.found(filings.last()?.revision)
    Audit { fresh, is_balanced } = take Audit.of(state, quarter, filings.size, revision)
    AuditView { revision, balanced: is_balanced, pieces: piece_lines([Frozen.of(fresh)]) }
  })
}

data PlaysView is Json { revision: Int, plays: List<Play>, flags: List<FlagLine> }

// The single plays behind a station's lines.
fn show_plays(
  caller: SignedIn<Text>,
  request: Request,
  station: Name,
  quarter: Quarter,
  as_of: AsOf,
) -> PlaysView {
  database.read(request, state => {
    access.permit(state, caller.id, :use_logs(station))
    revision = as_of.revision_in(state)
    heard = calculation.for_station(state, station, quarter.span(), revision)
    PlaysView { revision, plays: heard.notebook.plays, flags: flag_lines(heard.flags) }
  })
}

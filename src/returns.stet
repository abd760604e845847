// The routes for a quarter's return.
import error
import format { Flat }
import json { Json }
import system
import server/http { Request, SignedIn }
import server/verbs { Verbs }
import ./acceptance
import ./access
import ./audits { Audit }
import ./calculation
import ./calendar { Quarter }
import ./digests { digest_of }
import ./drafts { Draft }
import ./headings { FiledHeading, Heading }
import ./names { Name }
import ./notebook { Play }
import ./reports { flag_lines, FlagLine, piece_lines, PieceLine }
import ./state { AsOf, database }
import ./statement_routes

pub fn add_routes(edit router: http.Router<Text>) {
  // An officer can't ask for less than a whole return, so only the process's memory limits these.
  router.with(http.Options { memory: system.no_limit }, group => {
    group.read("GET /returns/:quarter/draft", show_draft)
    acceptance.add_routes(edit group)
    group.read("GET /returns/:quarter/filings", list_filings)
    group.read("GET /returns/:quarter/filings/:number", show_filing)
    group.read("GET /returns/:quarter/audit", audit)
    statement_routes.add_routes(edit group)
  })

  router.read("GET /stations/:station/plays/:quarter", show_plays)
}

// `pieces` is what would be filed next. `flags` covers the whole quarter, filed or not.
data DraftView is Json {
  heading: Flat<Heading>,
  digest: Text,
  pieces: List<PieceLine>,
  flags: List<FlagLine>,
}

fn show_draft(caller: SignedIn<Text>, request: Request, quarter: Quarter) -> DraftView {
  database.read(request, state => {
    access.permit(state, caller.id, :use_returns)
    number = state.filings_of(quarter).size
    Draft { unfiled, flags, total: _ } = take Draft.of(state, quarter, number, state.revision)
    DraftView {
      heading: Flat(Heading.of(quarter, number, state.revision)),
      digest: digest_of(quarter, number, state.revision, unfiled),
      pieces: piece_lines([Frozen.of(unfiled)]),
      flags: flag_lines(flags),
    }
  })
}

data FilingsView is Json { filings: List<FiledHeading> }

fn list_filings(caller: SignedIn<Text>, quarter: Quarter) -> FilingsView {
  state = database.state()
  access.permit(state, caller.id, :list_filings)
  rows = state.filings.all().under(quarter).to_list()
  FilingsView {
    filings: rows.map((((_, number), filing)) => FiledHeading.of(quarter, number, filing)),
  }
}

data FilingView is Json { heading: Flat<FiledHeading>, pieces: List<PieceLine> }

fn show_filing(
  caller: SignedIn<Text>,
  request: Request,
  quarter: Quarter,
  number: Size,
) -> FilingView {
  database.read(request, state => {
    access.permit(state, caller.id, :use_returns)
    filing = error.found(state.filings.get((quarter, number)))
    FilingView {
      heading: Flat(FiledHeading.of(quarter, number, filing)),
      pieces: piece_lines(state.pages_of(quarter, number)),
    }
  })
}

// `pieces` is the fresh calculation.
data AuditView is Json { revision: Int, balanced: Bool, pieces: List<PieceLine> }

// Calculates the quarter again from the logs that were last accepted, and compares the filings.
fn audit(caller: SignedIn<Text>, request: Request, quarter: Quarter) -> AuditView {
  database.read(request, state => {
    access.permit(state, caller.id, :use_returns)
    filings = state.filings_of(quarter)
    revision = error.found(filings.last()?.revision)
    Audit { fresh, is_balanced } = take Audit.of(state, quarter, filings.size, revision)
    AuditView { revision, balanced: is_balanced, pieces: piece_lines([Frozen.of(fresh)]) }
  })
}

data PlaysView is Json { revision: Int, plays: List<Play>, flags: List<FlagLine> }

// The single plays behind a station's lines.
fn show_plays(
  caller: SignedIn<Text>,
  request: Request,
  station: Name,
  quarter: Quarter,
  as_of: AsOf,
) -> PlaysView {
  database.read(request, state => {
    access.permit(state, caller.id, :use_logs(station))
    revision = as_of.revision_in(state)
    heard = calculation.for_station(state, station, quarter.span(), revision)
    PlaysView { revision, plays: heard.notebook.plays, flags: flag_lines(heard.flags) }
  })
}

// The routes that show a quarter's draft and its filings.
import error
import format { Flat }
import json { Json }
import server/http { Request, SignedIn }
import server/verbs { Verbs }
import ./access
import ./calendar { Quarter }
import ./digests { digest_of }
import ./drafts { Draft }
import ./headings { FiledHeading, Heading }
import ./reports { flag_lines, FlagLine, piece_lines, PieceLine }
import ./state { database }

pub fn add_routes(edit router: http.Router<Text>) {
  router.read("GET /returns/:quarter/draft", show_draft)
  router.read("GET /returns/:quarter/filings", list_filings)
  router.read("GET /returns/:quarter/filings/:number", show_filing)
}

// `pieces` is what would be filed next. `flags` covers the whole quarter, filed or not.
data DraftView is Json {
  heading: Flat<Heading>,
  digest: Text,
  pieces: List<PieceLine>,
  flags: List<FlagLine>,
}

fn show_draft(caller: SignedIn<Text>, request: Request, quarter: Quarter) -> DraftView {
  database.read(request, state => {
    access.permit(state, caller.id, :use_returns)
    number = state.filings_of(quarter).size
    Draft { unfiled, flags, total: _ } = take Draft.of(state, quarter, number, state.revision)
    DraftView {
      heading: Flat(Heading.of(quarter, number, state.revision)),
      digest: digest_of(quarter, number, state.revision, unfiled),
      pieces: piece_lines([Frozen.of(unfiled)]),
      flags: flag_lines(flags),
    }
  })
}

data FilingsView is Json { filings: List<FiledHeading> }

fn list_filings(caller: SignedIn<Text>, quarter: Quarter) -> FilingsView {
  state = database.state()
  access.permit(state, caller.id, :list_filings)
  rows = state.filings.all().under(quarter).to_list()
  FilingsView {
    filings: rows.map((((_, number), filing)) => FiledHeading.of(quarter, number, filing)),
  }
}

data FilingView is Json { heading: Flat<FiledHeading>, pieces: List<PieceLine> }

fn show_filing(
  caller: SignedIn<Text>,
  request: Request,
  quarter: Quarter,
  number: Size,
) -> FilingView {
  database.read(request, state => {
    access.permit(state, caller.id, :use_returns)
    filing = error.found(state.filings.get((quarter, number)))
    FilingView {
      heading: Flat(FiledHeading.of(quarter, number, filing)),
      pieces: piece_lines(state.pages_of(quarter, number)),
    }
  })
}

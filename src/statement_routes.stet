// The routes for the societies' statements, of a filing or of the draft.
import error
import format { Flat }
import json { Json }
import server/http { Request, Response, SignedIn }
import server/verbs { Verbs }
import ./access
import ./calendar { Quarter }
import ./drafts { Draft }
import ./headings { Heading }
import ./piece_aliases { PieceAliases }
import ./societies { Society }
import ./state { database, Filing, State }
import ./statement_csv { csv_of }
import ./statements { society_totals, SocietyTotal, Statement }
import ./tally { Tally }

pub fn add_routes(edit router: http.Router<Text>) {
  router.read("GET /returns/:quarter/filings/:number/statement", show_filed)
  router.read("GET /returns/:quarter/filings/:number/statements", list_filed)
  router.read("GET /returns/:quarter/draft/statement", show_drafted)
  router.read("GET /returns/:quarter/draft/statements", list_drafted)
}

// The filing or the draft that a statement is taken from.
data Source { heading: Heading, pages: List<Frozen<Tally>>, aliases: PieceAliases }

fn Source.filed(state: State, quarter: Quarter, number: Size) -> Source {
  Filing { revision, alias_rule, .. } = error.found(state.filings.get((quarter, number)))
  heading = Heading.of(quarter, number, revision)
  pages = state.pages_of(quarter, number)
  Source { heading, pages, aliases: state.aliases_for(quarter, number, revision, alias_rule) }
}

fn Source.drafted(state: State, quarter: Quarter) -> Source {
  (number, revision) = (state.filings_of(quarter).size, state.revision)
  heading = Heading.of(quarter, number, revision)
  page = Frozen.of(Draft.of(state, quarter, number, revision).unfiled)
  Source {
    heading,
    pages: [page],
    aliases: state.aliases_for(quarter, number, revision, :by_piece),
  }
}

type SocietyName = Text where not it.is_blank(), "can't be blank"

type Format = csv

data Wanted { society: SocietyName, format: Format? }
Wanted is http.Query { null_is_none = false }

data StatementView is Json { heading: Flat<Heading>, statement: Flat<Statement> }

fn show_filed(
  caller: SignedIn<Text>,
  request: Request,
  quarter: Quarter,
  number: Size,
  wanted: Wanted,
) -> Response {
  // It's the only route by which a society's member sees any lines.
  claim before Statement.of(shown, _) {
    access.permit(member: caller.id, action: :read_filed_statement(shown)) returned _
  }

  society = Society.named(wanted.society)
  database.read(request, state => {
    access.permit(state, caller.id, :read_filed_statement(society))
    Source.filed(state, quarter, number).statement(society, wanted.format)
  })
}

fn show_drafted(
  caller: SignedIn<Text>,
  request: Request,
  quarter: Quarter,
  wanted: Wanted,
) -> Response {
  database.read(request, state => {
    access.permit(state, caller.id, :use_returns)
    Source.drafted(state, quarter).statement(Society.named(wanted.society), wanted.format)
  })
}

fn Source.statement(self, society: Society, format: Format?) -> Response {
  statement = Statement.of(society, @pages, @aliases)
  if format is some(:csv) {
    csv = csv_of(@heading.quarter, @heading.number, statement)
    return http.bytes(200, "text/csv; charset=utf-8", csv.into_bytes())
  }

  http.json_of(200, StatementView { heading: Flat(@heading), statement: Flat(statement) })
}

data TotalsView is Json { heading: Flat<Heading>, statements: List<SocietyTotal> }

fn list_filed(
  caller: SignedIn<Text>,
  request: Request,
  quarter: Quarter,
  number: Size,
) -> TotalsView {
  database.read(request, state => {
    access.permit(state, caller.id, :use_returns)
    Source.filed(state, quarter, number).totals()
  })
}

fn list_drafted(caller: SignedIn<Text>, request: Request, quarter: Quarter) -> TotalsView {
  database.read(request, state => {
    access.permit(state, caller.id, :use_returns)
    Source.drafted(state, quarter).totals()
  })
}

fn Source.totals(self) -> TotalsView {
  TotalsView { heading: Flat(@heading), statements: society_totals(@pages, @aliases) }
}

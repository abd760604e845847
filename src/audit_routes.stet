// The route that audits a quarter.
import error
import json { Json }
import server/http { Request, SignedIn }
import server/verbs { Verbs }
import ./access
import ./audits { Audit }
import ./calendar { Quarter }
import ./reports { piece_lines, PieceLine }
import ./state { database }

pub fn add_routes(edit router: http.Router<Text>) {
  router.read("GET /returns/:quarter/audit", audit)
}

// `pieces` is the fresh calculation.
data AuditView is Json { revision: Int, balanced: Bool, pieces: List<PieceLine> }

// Calculates the quarter again from the logs that were last accepted, and compares the filings.
fn audit(caller: SignedIn<Text>, request: Request, quarter: Quarter) -> AuditView {
  database.read(request, state => {
    access.permit(state, caller.id, :use_returns)
    filings = state.filings_of(quarter)
    revision = error.found(filings.last()?.revision)
    Audit { fresh, is_balanced } = take Audit.of(state, quarter, filings.size, revision)
    AuditView { revision, balanced: is_balanced, pieces: piece_lines([Frozen.of(fresh)]) }
  })
}

// What has to be filed next for a quarter.
import ./calculation { Calculation, listener_of }
import ./calendar { Quarter }
import ./digests { digest_of }
import ./music { Piece }
import ./playout { flags_all }
import ./problems { Flag }
import ./state { State }
import ./tally { amount_in, still_to_file, Tally, Unit, Usage }

const pieces_per_page = 100

// What was heard in the quarter by the logs at this revision, less what the earlier filings report.
pub spec fn owed(
  state: State,
  quarter: Quarter,
  number: Int,
  revision: Int,
  piece: Frozen<Piece>,
  station: Str,
  unit: Unit,
) -> Int {
  listener_of(state, station, quarter.span(), revision).total(piece, unit)
    - amount_in(state.filed_before(quarter, number), piece, station, unit)
}

// `flags` and `total` cover the whole quarter, filed or not.
pub data Draft { unfiled: Tally, flags: Map<Flag, Int>, total: Usage }

pub fn Draft.of(state: State, quarter: Quarter, number: Size, revision: Int) -> Draft {
  claim if succeeds {
    every piece: Frozen<Piece>, at: Text, unit: Unit {
      result.unfiled.amount(piece, at, unit)
        == owed(state, quarter, number, revision, piece, at, unit)
    }
  }

  claim if succeeds {
    every at: Text {
      flags_all(result.flags, listener_of(state, at, quarter.span(), revision))
    }
  }

  Calculation { tally, flags } = take calculation.for_network(state, quarter.span(), revision)
  total = tally.total()
  Draft { unfiled: still_to_file(tally, state.pages_before(quarter, number)), flags, total }
}

// A draft that's ready to save. Nothing else can be filed, and only this module can make one.
// `basis` is the data that it was worked out from, and `lines` is what its digest covers.
pub type Submission {
  pub readonly quarter: Quarter,
  pub readonly number: Size,
  pub readonly revision: Int,
  pub readonly digest: Text,
  pub readonly pages: List<Frozen<Tally>>,
  pub readonly total: Usage,
  pub readonly basis: ProofOnly<State>,
  lines: ProofOnly<Tally>,
}
  claim @digest == digest_of(@quarter, @number, @revision, @lines)
  claim every piece: Frozen<Piece>, at: Text, unit: Unit {
    amount_in(@pages, piece, at, unit) == @lines.amount(piece, at, unit)
  }
  claim @basis.can_follow(@quarter, @number, @revision)
  claim every piece: Frozen<Piece>, at: Text, unit: Unit {
    amount_in(@pages, piece, at, unit)
      == owed(@basis, @quarter, @number, @revision, piece, at, unit)
  }
  // Each line is the whole of a difference, so there's none for what hasn't changed.
  claim every page in @pages {
    every piece: Frozen<Piece>, at: Text, unit: Unit {
      not page.pieces.has(piece)
        or page.amount(piece, at, unit) == amount_in(@pages, piece, at, unit)
    }
  }
  claim every page in @pages { page.pieces.size > 0 }

pub fn Submission.of(state: State, quarter: Quarter, number: Size, revision: Int) -> Submission {
  require state.can_follow(quarter, number, revision)
  claim if succeeds {
    (result.quarter, result.number, result.revision) == (quarter, number, revision)
      and identical(result.basis, state)
  }

  draft = Draft.of(state, quarter, number, revision)
  Submission {
    quarter,
    number,
    revision,
    digest: digest_of(quarter, number, revision, draft.unfiled),
    pages: draft.unfiled.pages(pieces_per_page),
    total: draft.total,
    basis: proof_only(state),
    lines: proof_only(draft.unfiled),
  }
}

// Checks a quarter's filings against its logs.
import ./calculation { listener_of }
import ./calendar { Quarter }
import ./music { Piece }
import ./state { State }
import ./tally { still_to_file, Tally, Unit }

// `is_balanced` is false only if the data is damaged, or if an earlier release counted differently.
pub data Audit { fresh: Tally, is_balanced: Bool }

// It calculates as an acceptance does. Its claims are about the listener and the saved pages, so a
// slip in the code that the two share can't show as balanced.
pub fn Audit.of(state: State, quarter: Quarter, filings: Size, revision: Int) -> Audit {
  claim if succeeds {
    result.is_balanced == state.is_balanced(quarter, filings, revision)
  }

  claim if succeeds {
    every piece: Frozen<Piece>, at: Text, unit: Unit {
      result.fresh.amount(piece, at, unit)
        == listener_of(state, at, quarter.span(), revision).total(piece, unit)
    }
  }

  fresh = calculation.for_network(state, quarter.span(), revision).tally
  is_balanced = still_to_file(fresh, state.pages_before(quarter, filings)).is_empty()
  Audit { fresh, is_balanced }
}

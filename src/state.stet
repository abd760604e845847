// The stored data. state_rules.stet has the rules that every change to it has to pass.
part alias_history, balance, filings, legacy_aliases, state_rules

import server/saved_state { Tx }
import server/store
import ./access { admin_rank, may, Role }
import ./airtime { DayLog, first_day_reaching, last_day_reaching }
import ./aliases { Aliases }
import ./calculation { listener_of }
import ./calendar { Quarter }
import ./catalog { Catalog }
import ./drafts { owed, Submission }
import ./histories { History, last_row, Version }
import ./listener { only_the_lists_matter }
import ./logbook { Logbook }
import ./music { MusicList, Piece }
import ./names { producer_of }
import ./piece_aliases { has_line, PieceAliases }
import ./refusals
import ./societies { shares_of, Society }
import ./tally { Tally, Unit, Usage }
import ./uploads { Upload }

// How a filing chooses the aliases for its lines. `by_piece` is today's rule (alias_history.stet),
// and `legacy` is only for what earlier releases filed (legacy_aliases.stet).
pub type AliasRule = legacy | by_piece

pub AliasRule is store.Row {
  legacy as "names"
  by_piece as "pieces"
}

// A quarter's original return, which is number 0, or one of its supplements. `revision` is that of
// the logs and lists which the officer accepted. `total` is all that the calculation found in the
// quarter, and is none in a filing that was made before totals were kept.
pub data Filing {
  revision: Int,
  by: Text,
  at: Moment,
  total: Usage? = none,
  // A filing that was saved without this field reads as the default. All of those followed the
  // legacy rule, so any other default would change their statements.
  alias_rule: AliasRule = :legacy,
}

pub Filing is store.Row { alias_rule as "keeps" }

pub type State {
  pub roles: store.Table<Text, Role> = store.Table(),  // by member's id
  pub revision: Int = 0,
  // by program and revision
  pub lists: store.Table<(Text, Int), Upload<MusicList>> = store.Table(),
  // by day, station and revision
  pub logs: store.Table<(Int, Text, Int), Upload<DayLog>> = store.Table(),
  // by revision
  pub aliases: store.Table<Int, Upload<Aliases>> = store.Table(),
  // by quarter and number
  pub readonly filings: store.Table<(Quarter, Int), Filing> = store.Table(),
  // A filing's lines, by quarter, number and page. A large network's wouldn't fit in one row.
  pub readonly pages: store.Table<(Quarter, Int, Int), Frozen<Tally>> = store.Table(),
}

pub State is store.Tables

pub fn State.new() -> State { State {} }

pub const database = saved_state.Database<State>.new()

pub fn State.catalog(self, revision: Int) -> Catalog { Catalog { uploads: @lists, revision } }

pub fn State.logbook(self, revision: Int) -> Logbook { Logbook { uploads: @logs, revision } }

pub fn State.check_revision(self, revision: Int) {
  if not 0 <= revision <= @revision { fail refusals.unknown_revision(revision) }
}

pub State is saved_state.Stored {
  keeps_members = true

  fn rules(before: State, after: State, edit tx: Tx) {
    rules_for_roles(before, after, edit tx)
    rules_for_uploads(before, after, edit tx)
    rules_for_filings(before, after, edit tx)
    rules_for_pages(before, after, edit tx)

    // The proof that filings add up rests on this (balance.stet).
    if not tx.skips_proof {
      proved require after.continues(before)
    }
  }
}

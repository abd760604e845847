// The stored data, and the rules that every change to it has to pass.
//
// An upload never replaces a row. It's saved under the next revision, so the logs, lists and
// aliases can always be read as they stood at any revision.
part alias_history, balance, filings, legacy_aliases

import json { Json }
import server/http
import server/saved_state { Tx }
import server/store
import ./access { admin_rank, may, Role }
import ./airtime { DayLog, first_day_reaching, last_day_reaching }
import ./aliases { Aliases }
import ./calculation { listener_of }
import ./calendar { Quarter }
import ./catalog { Catalog }
import ./drafts { owed, Submission }
import ./listener { only_the_lists_matter }
import ./logbook { Logbook }
import ./music { MusicList, Piece }
import ./names { producer_of }
import ./piece_aliases { has_line, PieceAliases }
import ./refusals
import ./societies { shares_of, Society }
import ./tally { Tally, Unit, Usage }

pub data Upload<T: Owned> { content: Frozen<T>, by: Text, at: Moment }

pub fn Upload.of(take content: T, tx: Tx) -> Upload<T> {
  Upload { content: Frozen.of(content), by: tx.user_id, at: tx.now }
}

pub data UploadView<T: Owned> { revision: Int, uploaded_at: Moment, content: Frozen<T> }
pub UploadView<T: Json + Owned> is Json

pub fn Upload.view(self, revision: Int) -> UploadView<T> {
  UploadView { revision, uploaded_at: @at, content: @content }
}

// How a filing chooses the aliases for its lines. `by_piece` is today's rule (alias_history.stet),
// and `legacy` is only for what earlier releases filed (legacy_aliases.stet).
pub type AliasRule = legacy | by_piece

pub AliasRule is store.Row {
  legacy as "names"
  by_piece as "pieces"
}

// A quarter's original return, which is number 0, or one of its supplements. `revision` is that of
// the logs and lists which the officer accepted. `total` is all that the calculation found in the
// quarter, and is none in a filing that was made before totals were kept.
pub data Filing {
  revision: Int,
  by: Text,
  at: Moment,
  total: Usage? = none,
  // A filing that was saved without this field reads as the default. All of those followed the
  // legacy rule, so any other default would change their statements.
  alias_rule: AliasRule = :legacy,
}

pub Filing is store.Row { alias_rule as "keeps" }

pub type State {
  pub roles: store.Table<Text, Role> = store.Table(),  // by member's id
  pub revision: Int = 0,
  // by program and revision
  pub lists: store.Table<(Text, Int), Upload<MusicList>> = store.Table(),
  // by day, station and revision
  pub logs: store.Table<(Int, Text, Int), Upload<DayLog>> = store.Table(),
  // by revision
  pub aliases: store.Table<Int, Upload<Aliases>> = store.Table(),
  // by quarter and number
  pub readonly filings: store.Table<(Quarter, Int), Filing> = store.Table(),
  // A filing's lines, by quarter, number and page. A large network's wouldn't fit in one row.
  pub readonly pages: store.Table<(Quarter, Int, Int), Frozen<Tally>> = store.Table(),
}

pub State is store.Tables

pub fn State.new() -> State { State {} }

pub const database = saved_state.Database<State>.new()

pub fn State.catalog(self, revision: Int) -> Catalog { Catalog { uploads: @lists, revision } }

pub fn State.logbook(self, revision: Int) -> Logbook { Logbook { uploads: @logs, revision } }

// Reads ?revision=N, which is the latest if it's left out.
pub data AsOf is http.Query { revision: Int? }

pub fn AsOf.revision_in(self, state: State) -> Int {
  revision = @revision else state.revision
  state.check_revision(revision)
  revision
}

pub fn State.check_revision(self, revision: Int) {
  if not 0 <= revision <= @revision { fail refusals.unknown_revision(revision) }
}

pub State is saved_state.Stored {
  keeps_members = true

  fn rules(before: State, after: State, edit tx: Tx) {
    State { roles, revision, lists, logs, aliases, filings, pages } = after
    role = before.roles.get(tx.user_id)

    by_admin = roles.all_changes(before.roles, (_, _, _) => tx.role >= admin_rank)
    kept_by_admin = tx.keeps_rule("only an admin gives or takes a role", by_admin)
    proved require kept_by_admin

    by_producer = lists.all_changes(before.lists, ((program, _), _, _) => {
      may(role, :change_lists(producer_of(program)))
    })

    kept_by_producer = tx.keeps_rule("only its producer or an officer changes a list", by_producer)
    proved require kept_by_producer

    by_station =
      logs.all_changes(before.logs, ((_, station, _), _, _) => { may(role, :use_logs(station)) })

    kept_by_station = tx.keeps_rule("only its station or an officer changes a log", by_station)
    proved require kept_by_station

    on_their_days =
      logs.all_changes(before.logs, ((day, _, _), _, added) => added?.content.fits(day) else true)
    kept_on_their_days =
      tx.keeps_rule("a log's entries start within a day of its date", on_their_days)
    proved require kept_on_their_days

    no_clash = logs.all_changes(before.logs, ((day, station, given), _, _) => {
      after.logbook(given).find_clash_near(station, day) is none
    })

    kept_no_clash = tx.keeps_rule("a station's airings never clash", no_clash)
    proved require kept_no_clash

    aliased_by_officer = aliases.all_changes(before.aliases, (_, _, _) => may(role, :use_aliases))
    kept_aliases = tx.keeps_rule("only an officer changes the aliases", aliased_by_officer)
    proved require kept_aliases

    past_is_fixed = before.revision <= revision
      and lists.all_changes(before.lists, ((_, given), _, _) => before.revision < given <= revision)
      and logs.all_changes(
        before.logs,
        ((_, _, given), _, _) => before.revision < given <= revision,
      )
      and aliases.all_changes(before.aliases, (given, _, _) => before.revision < given <= revision)
    kept_past_is_fixed = tx.keeps_rule("an earlier revision never changes", past_is_fixed)
    proved require kept_past_is_fixed

    by_officer = filings.all_changes(before.filings, (_, _, _) => may(role, :use_returns))
    kept_by_officer = tx.keeps_rule("only an officer files", by_officer)
    proved require kept_by_officer
    kept_filings =
      tx.keeps_rule("a filing never changes", filings.all_old_rows(before.filings, _ => false))
    proved require kept_filings

    by_piece =
      filings.all_changes(before.filings, (_, _, added) => added?.alias_rule is some(:by_piece))
    kept_by_piece = tx.keeps_rule("only pieces keep their societies in a new filing", by_piece)
    proved require kept_by_piece

    // So it credits its lines as the draft's statements would have shown them just then.
    by_latest = filings.all_changes(before.filings, (_, _, added) => {
      added is some(filing) and before.has_aliases_of(filing.revision)
    })

    kept_by_latest =
      tx.keeps_rule("a filing's aliases are those in force as it's accepted", by_latest)
    proved require kept_by_latest

    with_filing = pages.all_changes(before.pages, ((quarter, number, _), _, _) => {
      filings.has((quarter, number)) and not before.filings.has((quarter, number))
    })

    kept_with_filing = tx.keeps_rule("pages are only saved along with their filing", with_filing)
    proved require kept_with_filing

    no_gaps = pages.all_changes(before.pages, ((quarter, number, index), _, added) => {
      added is some(page)
        and page.pieces.size > 0
        and (index == 0 or (index > 0 and pages.has((quarter, number, index - 1))))
    })

    kept_no_gaps = tx.keeps_rule("a filing's pages follow each other, and none is blank", no_gaps)
    proved require kept_no_gaps

    has_lines = filings.all_changes(before.filings, ((quarter, number), _, _) => {
      number == 0 or pages.has((quarter, number, 0))
    })

    kept_has_lines = tx.keeps_rule("a supplement is never empty", has_lines)
    proved require kept_has_lines

    // Checking each line would take a calculation, which is too slow for a change, so the lines are
    // proved instead (`State.file`). This checks what was really saved.
    on_total = filings.all_changes(before.filings, ((quarter, _), _, added) => {
      totals = pages.all().under(quarter).values().map(page => page.total())
      added?.total == Usage {
        plays: totals.sum(each => each.plays),
        seconds: totals.sum(each => each.seconds),
      }
    })

    tx.guard_rule("a quarter's pages hold the plays and seconds that were calculated", on_total)

    in_order = filings.all_changes(before.filings, ((quarter, number), _, added) => {
      earlier = before.filings_of(quarter)
      added is some(filing)
        and number == earlier.size
        and filing.revision <= revision
        and earlier.all(each => each.revision < filing.revision)
    })

    kept_in_order =
      tx.keeps_rule("a quarter's filings follow each other, at later and later revisions", in_order)
    proved require kept_in_order

    // The proof that filings add up rests on this (balance.stet).
    if not tx.skips_proof {
      proved require after.continues(before)
    }
  }
}

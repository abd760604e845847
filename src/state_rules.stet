// The rules that every change to the stored data has to pass, by subject. Each is checked as the
// change is saved, and each `proved require` has the prover show that no route can break it.
part of state

// Who may change what.
fn rules_for_roles(before: State, after: State, edit tx: Tx) {
  State { roles, lists, logs, aliases, filings, .. } = after
  role = before.roles.get(tx.user_id)

  may_give_roles = roles.all_changes(before.roles, (_, _, _) => tx.role >= admin_rank)
  var kept = tx.keeps_rule("only an admin gives or takes a role", may_give_roles)
  proved require kept

  may_change_lists = lists.all_changes(before.lists, ((program, _), _, _) => {
    may(role, :change_lists(producer_of(program)))
  })

  kept = tx.keeps_rule("only its producer or an officer changes a list", may_change_lists)
  proved require kept

  may_change_logs =
    logs.all_changes(before.logs, ((_, station, _), _, _) => may(role, :use_logs(station)))
  kept = tx.keeps_rule("only its station or an officer changes a log", may_change_logs)
  proved require kept

  may_change_aliases = aliases.all_changes(before.aliases, (_, _, _) => may(role, :use_aliases))
  kept = tx.keeps_rule("only an officer changes the aliases", may_change_aliases)
  proved require kept

  may_file = filings.all_changes(before.filings, (_, _, _) => may(role, :use_returns))
  kept = tx.keeps_rule("only an officer files", may_file)
  proved require kept
}

fn rules_for_uploads(before: State, after: State, edit tx: Tx) {
  State { revision, lists, logs, aliases, .. } = after

  past_is_fixed = before.revision <= revision
    and lists.all_changes(before.lists, ((_, given), _, _) => before.revision < given <= revision)
    and logs.all_changes(before.logs, ((_, _, given), _, _) => before.revision < given <= revision)
    and aliases.all_changes(before.aliases, (given, _, _) => before.revision < given <= revision)
  var kept = tx.keeps_rule("an earlier revision never changes", past_is_fixed)
  proved require kept

  logs_fit_their_days =
    logs.all_changes(before.logs, ((day, _, _), _, added) => added?.content.fits(day) else true)
  kept = tx.keeps_rule("a log's entries start within a day of its date", logs_fit_their_days)
  proved require kept

  no_airings_clash = logs.all_changes(before.logs, ((day, station, given), _, _) => {
    after.logbook(given).find_clash_near(station, day) is none
  })

  kept = tx.keeps_rule("a station's airings never clash", no_airings_clash)
  proved require kept
}

fn rules_for_filings(before: State, after: State, edit tx: Tx) {
  State { revision, filings, .. } = after

  filings_are_fixed = filings.all_old_rows(before.filings, _ => false)
  var kept = tx.keeps_rule("a filing never changes", filings_are_fixed)
  proved require kept

  filings_in_order = filings.all_changes(before.filings, ((quarter, number), _, added) => {
    earlier = before.filings_of(quarter)
    added is some(filing)
      and number == earlier.size
      and filing.revision <= revision
      and earlier.all(each => each.revision < filing.revision)
  })

  kept = tx.keeps_rule(
    "a quarter's filings follow each other, at later and later revisions",
    filings_in_order,
  )
  proved require kept

  no_new_legacy_filing =
    filings.all_changes(before.filings, (_, _, added) => added?.alias_rule is some(:by_piece))
  kept = tx.keeps_rule("only pieces keep their societies in a new filing", no_new_legacy_filing)
  proved require kept

  // So it credits its lines as the draft's statements would have shown them just then.
  aliases_in_force = filings.all_changes(before.filings, (_, _, added) => {
    added is some(filing) and before.has_aliases_of(filing.revision)
  })

  kept = tx.keeps_rule("a filing's aliases are those in force as it's accepted", aliases_in_force)
  proved require kept
}

fn rules_for_pages(before: State, after: State, edit tx: Tx) {
  State { filings, pages, .. } = after

  saved_with_filing = pages.all_changes(before.pages, ((quarter, number, _), _, _) => {
    filings.has((quarter, number)) and not before.filings.has((quarter, number))
  })

  var kept = tx.keeps_rule("pages are only saved along with their filing", saved_with_filing)
  proved require kept

  pages_in_order = pages.all_changes(before.pages, ((quarter, number, index), _, added) => {
    added is some(page)
      and page.pieces.size > 0
      and (index == 0 or (index > 0 and pages.has((quarter, number, index - 1))))
  })

  kept = tx.keeps_rule("a filing's pages follow each other, and none is blank", pages_in_order)
  proved require kept

  supplements_have_pages = filings.all_changes(before.filings, ((quarter, number), _, _) => {
    number == 0 or pages.has((quarter, number, 0))
  })

  kept = tx.keeps_rule("a supplement is never empty", supplements_have_pages)
  proved require kept

  // Checking each line would take a calculation, which is too slow for a change, so the lines are
  // proved instead (`State.file`). This checks what was really saved.
  pages_match_total = filings.all_changes(before.filings, ((quarter, _), _, added) => {
    totals = pages.all().under(quarter).values().map(page => page.total())
    added?.total
      == Usage { plays: totals.sum(each => each.plays), seconds: totals.sum(each => each.seconds) }
  })

  tx.guard_rule(
    "a quarter's pages hold the plays and seconds that were calculated",
    pages_match_total,
  )
}

// The legacy rule for aliases, which only earlier releases filed by. Today's is in
// alias_history.stet. Nothing here runs for a quarter that has no such filing, and what it gives
// can never change, since those filings' statements have to read as they did.
//
// The rule went by names, and not by pieces. A name kept the society that it had in the first of
// the quarter's filings to give it a share, even in a piece that was new.
part of state

// The society that the legacy rule credits for this name, in a filing or a draft.
pub spec fn State.legacy_society(
  self,
  name: Society,
  quarter: Quarter,
  number: Int,
  revision: Int,
) -> Society {
  @society_at(name, @legacy_revision(name, quarter, number) else revision)
}

// The revision of the first of the quarter's `count` filings in which the name has a share.
pub spec fn State.legacy_revision(self, name: Society, quarter: Quarter, count: Int) -> Int? {
  decreases count

  if not 0 < count <= Int.max_value() { return none }
  if @legacy_revision(name, quarter, count - 1) is some(revision) { return revision }
  if not has_share(name, @filed_in(quarter, count - 1, 0)) { return none }
  @filings.row((quarter, count - 1))?.revision
}

// `aliases_for`, in a quarter that has a legacy filing. A piece follows its first filing's rule.
fn State.aliases_with_legacy(
  self,
  quarter: Quarter,
  number: Size,
  revision: Int,
  rule: AliasRule,
) -> PieceAliases {
  claim every piece: Frozen<Piece>, name: Society {
    result.for_piece(piece).society_for(name)
      == @credited_society(name, piece, quarter, number, revision, rule)
  }

  legacy = @legacy_table(quarter, number, revision)
  var aliases = PieceAliases.of(if rule is :legacy { legacy } else { @aliases_at(revision) })
  for earlier, filing in reverse @filings_before(quarter, number) {
    invariant every piece: Frozen<Piece>, name: Society {
      if @first_filing_with(piece, quarter, earlier) is some(first) {
        @first_filing_with(piece, quarter, number) == first
      } else {
        aliases.for_piece(piece).society_for(name)
          == @credited_society(name, piece, quarter, number, revision, rule)
      }
    }

    accepted = if filing.alias_rule is :legacy { legacy } else { @aliases_at(filing.revision) }
    aliases.pin(@pages_of(quarter, earlier), accepted)
  }

  aliases
}

// The table at this revision, except that each name which the quarter has already filed keeps its
// society.
fn State.legacy_table(self, quarter: Quarter, number: Size, revision: Int) -> Aliases {
  claim every name: Society {
    result.society_for(name) == @legacy_society(name, quarter, number, revision)
  }

  var aliases = @aliases_at(revision)
  for earlier, filing in reverse @filings_before(quarter, number) {
    invariant every name: Society {
      if @legacy_revision(name, quarter, earlier) is some(first) {
        @legacy_revision(name, quarter, number) == first
      } else {
        aliases.society_for(name) == @legacy_society(name, quarter, number, revision)
      }
    }

    accepted = @aliases_at(filing.revision)
    if accepted != aliases {
      aliases.restore_legacy_names(names_in(@pages_of(quarter, earlier)), accepted)
    }
  }

  aliases
}

spec fn has_share(name: Society, pages: [Frozen<Tally>]) -> Bool {
  any page in pages {
    any piece, _ in page.pieces { has_share_of(name, piece) }
  }
}

spec fn has_share_of(name: Society, piece: Frozen<Piece>) -> Bool {
  opaque

  if shares_of(piece, Aliases()) returns shares { shares.has(name) }
}

// The societies that have a share in these pages, by the names that the lists give them.
fn names_in(pages: [Frozen<Tally>]) -> Set<Society> {
  claim every name: Society { result.has(name) == has_share(name, pages) }

  var names = Set<Society>()
  for done, page in pages {
    invariant every name: Society { names.has(name) == has_share(name, pages[..done]) }

    for piece, _ in page.pieces {
      invariant every name: Society {
        names.has(name)
          == (has_share(name, pages[..done])
            or any each, _ in page.pieces { not _rest.has(each) and has_share_of(name, each) })
      }

      shares = shares_of(piece, Aliases())
      prove every name: Society { shares.has(name) == has_share_of(name, piece) }
      names.extend(shares.keys())
    }
  }

  names
}

proof fn legacy_revision_stays(
  state: State,
  name: Society,
  quarter: Quarter,
  number: Size,
  later: Size,
) {
  require number < later, has_share(name, state.filed_in(quarter, number, 0))
  claim if state.filings.row((quarter, number)) is some(filing) {
    state.legacy_revision(name, quarter, later)
      == (state.legacy_revision(name, quarter, number) else filing.revision)
  }

  if later > number + 1 {
    legacy_revision_stays(state, name, quarter, number, later - 1)
  }
}

proof fn same_legacy_revision(
  past: State,
  now: State,
  name: Society,
  quarter: Quarter,
  count: Size,
) {
  require past.adds_up(), now.continues(past), past.can_follow(quarter, count, past.revision)
  claim now.legacy_revision(name, quarter, count) == past.legacy_revision(name, quarter, count)
  claim if past.legacy_revision(name, quarter, count) is some(first) { first <= past.revision }

  if count > 0 { same_legacy_revision(past, now, name, quarter, count - 1) }
}

// Which aliases apply when.
part of state

// The society that the name stood for at this revision.
pub spec fn State.society_at(self, name: Society, revision: Int) -> Society {
  decreases revision

  if not 0 < revision <= Int.max_value() { return name }
  upload = @aliases.row(revision) else return @society_at(name, revision - 1)
  upload.content.society_for(name)
}

// The table as it stood at this revision.
pub fn State.aliases_at(self, revision: Int) -> Aliases {
  claim every name: Society { result.society_for(name) == @society_at(name, revision) }

  latest = @aliases.all().after(0).through(revision).reversed().limit(1).to_list()
  proof @looks_past_gaps(latest.first()?.0 else 0, revision)
  (_, upload) = latest.first() else return Aliases()
  upload.content.value
}

// Whether the table now is the same as at this revision, whatever it has been in between.
pub fn State.has_aliases_of(self, revision: Int) -> Bool {
  claim if result {
    every name: Society { @society_at(name, revision) == @society_at(name, @revision) }
  }

  @aliases_at(revision) == @aliases_at(@revision)
}

proof fn State.looks_past_gaps(self, given: Int, revision: Int) {
  require 0 <= given <= max(revision, 0), revision <= Int.max_value()
  require every later: Int {
    if given < later <= revision { @aliases.row(later) is none }
  }

  claim every name: Society { @society_at(name, revision) == @society_at(name, given) }

  if given < revision { @looks_past_gaps(given, revision - 1) }
}

// The first of the quarter's `count` filings that has a line for the piece.
pub spec fn State.first_with(self, piece: Frozen<Piece>, quarter: Quarter, count: Int) -> Filing? {
  decreases count

  if not 0 < count <= Int.max_value() { return none }
  if @first_with(piece, quarter, count - 1) is some(filing) { return filing }
  if not has_line(piece, @filed_in(quarter, count - 1, 0)) { return none }
  @filings.row((quarter, count - 1))
}

// The society that a filing or a draft credits for a composer of the piece, whose list gives this
// name. The first filing that had a line for the piece decides, which may be this one.
pub spec fn State.credited(
  self,
  name: Society,
  piece: Frozen<Piece>,
  quarter: Quarter,
  number: Int,
  revision: Int,
  rule: AliasRule,
) -> Society {
  first = @first_with(piece, quarter, number)
  match first?.alias_rule else rule {
    :by_piece => @society_at(name, first?.revision else revision)
    :legacy => @society_at(name, @first_filed(name, quarter, number) else revision)
  }
}

// The aliases by which a filing or a draft is credited. They're the table at its revision, except
// that a piece which the quarter has already filed keeps its societies. Otherwise a supplement
// could take back from one society what another was given.
pub fn State.aliases_for(
  self,
  quarter: Quarter,
  number: Size,
  revision: Int,
  rule: AliasRule,
) -> PieceAliases {
  claim every piece: Frozen<Piece>, name: Society {
    result.for_piece(piece).society_for(name)
      == @credited(name, piece, quarter, number, revision, rule)
  }

  filings = List.filled_by(
    number,
    earlier => @filings.get((quarter, earlier)) else panic("filings follow each other"),
  )
  has_kept_names = rule is :legacy or filings.any(filing => filing.alias_rule is :legacy)
  by_name = if has_kept_names { @aliases_by_name(quarter, number, revision) } else { Aliases() }

  var aliases = PieceAliases.of(if rule is :legacy { by_name } else { @aliases_at(revision) })
  for earlier, filing in reverse filings {
    invariant every piece: Frozen<Piece>, name: Society {
      if @first_with(piece, quarter, earlier) is some(first) {
        @first_with(piece, quarter, number) == first
      } else {
        aliases.for_piece(piece).society_for(name)
          == @credited(name, piece, quarter, number, revision, rule)
      }
    }

    accepted = if filing.alias_rule is :legacy { by_name } else { @aliases_at(filing.revision) }
    aliases.pin(@pages_of(quarter, earlier), accepted)
  }

  aliases
}

// The revision of the first of the quarter's `count` filings in which the name has a share.
pub spec fn State.first_filed(self, name: Society, quarter: Quarter, count: Int) -> Int? {
  decreases count

  if not 0 < count <= Int.max_value() { return none }
  if @first_filed(name, quarter, count - 1) is some(revision) { return revision }
  if not has_share(name, @filed_in(quarter, count - 1, 0)) { return none }
  @filings.row((quarter, count - 1))?.revision
}

// The table at this revision, except that each name which the quarter has already filed keeps its
// society. It's only for pieces whose first filing kept names.
fn State.aliases_by_name(self, quarter: Quarter, number: Size, revision: Int) -> Aliases {
  claim every name: Society {
    result.society_for(name) == @society_at(name, @first_filed(name, quarter, number) else revision)
  }

  var aliases = @aliases_at(revision)
  for earlier in reverse 0..number {
    invariant every name: Society {
      if @first_filed(name, quarter, earlier) is some(first) {
        @first_filed(name, quarter, number) == first
      } else {
        aliases.society_for(name)
          == @society_at(name, @first_filed(name, quarter, number) else revision)
      }
    }

    filing = @filings.get((quarter, earlier)) else panic("filings follow each other")
    accepted = @aliases_at(filing.revision)
    if accepted != aliases {
      aliases.restore(names_in(@pages_of(quarter, earlier)), accepted)
    }
  }

  aliases
}

spec fn has_share(name: Society, pages: [Frozen<Tally>]) -> Bool {
  any page in pages {
    any piece, _ in page.pieces { has_share_of(name, piece) }
  }
}

spec fn has_share_of(name: Society, piece: Frozen<Piece>) -> Bool {
  opaque

  if shares_of(piece, Aliases()) returns shares { shares.has(name) }
}

// The societies that have a share in these pages, by the names that the lists give them.
fn names_in(pages: [Frozen<Tally>]) -> Set<Society> {
  claim every name: Society { result.has(name) == has_share(name, pages) }

  var names = Set<Society>()
  for done, page in pages {
    invariant every name: Society { names.has(name) == has_share(name, pages[..done]) }

    for piece, _ in page.pieces {
      invariant every name: Society {
        names.has(name)
          == (has_share(name, pages[..done])
            or any each, _ in page.pieces { not _rest.has(each) and has_share_of(name, each) })
      }

      shares = shares_of(piece, Aliases())
      prove every name: Society { shares.has(name) == has_share_of(name, piece) }
      names.extend(shares.keys())
    }
  }

  names
}

// A supplement never takes back from one society what a filing gave to another.
pub proof fn piece_keeps_its_societies(
  state: State,
  name: Society,
  piece: Frozen<Piece>,
  quarter: Quarter,
  number: Size,
  later: Size,
  revision: Int,
  rule: AliasRule,
) {
  require number < later, has_line(piece, state.filed_in(quarter, number, 0))
  require has_share_of(name, piece)
  claim if state.filings.row((quarter, number)) is some(filing) {
    state.credited(name, piece, quarter, later, revision, rule)
      == state.credited(name, piece, quarter, number, filing.revision, filing.alias_rule)
  }

  firsts_stay(state, name, piece, quarter, number, later)
}

proof fn firsts_stay(
  state: State,
  name: Society,
  piece: Frozen<Piece>,
  quarter: Quarter,
  number: Size,
  later: Size,
) {
  require number < later, has_line(piece, state.filed_in(quarter, number, 0))
  require has_share(name, state.filed_in(quarter, number, 0))
  claim if state.filings.row((quarter, number)) is some(filing) {
    state.first_with(piece, quarter, later)
        == (state.first_with(piece, quarter, number) else filing)
      and state.first_filed(name, quarter, later)
        == (state.first_filed(name, quarter, number) else filing.revision)
  }

  if later > number + 1 { firsts_stay(state, name, piece, quarter, number, later - 1) }
}

// No later table, upload or filing changes the society to which a filing or a draft credits a name.
pub proof fn same_is_credited(
  past: State,
  now: State,
  name: Society,
  piece: Frozen<Piece>,
  quarter: Quarter,
  number: Size,
  revision: Int,
  rule: AliasRule,
) {
  require Int.min_value() <= revision <= Int.max_value()
  require past.adds_up(), now.continues(past), past.can_follow(quarter, number, revision)
  claim now.credited(name, piece, quarter, number, revision, rule)
    == past.credited(name, piece, quarter, number, revision, rule)

  same_first_filing(past, now, name, quarter, number)
  same_first_with(past, now, piece, quarter, number)
}

proof fn same_first_with(
  past: State,
  now: State,
  piece: Frozen<Piece>,
  quarter: Quarter,
  count: Size,
) {
  require past.adds_up(), now.continues(past), past.can_follow(quarter, count, past.revision)
  claim now.first_with(piece, quarter, count) == past.first_with(piece, quarter, count)
  claim if past.first_with(piece, quarter, count) is some(first) { first.revision <= past.revision }

  if count > 0 { same_first_with(past, now, piece, quarter, count - 1) }
}

proof fn same_first_filing(past: State, now: State, name: Society, quarter: Quarter, count: Size) {
  require past.adds_up(), now.continues(past), past.can_follow(quarter, count, past.revision)
  claim now.first_filed(name, quarter, count) == past.first_filed(name, quarter, count)
  claim if past.first_filed(name, quarter, count) is some(first) { first <= past.revision }

  if count > 0 { same_first_filing(past, now, name, quarter, count - 1) }
}

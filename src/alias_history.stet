// Which aliases apply when. A piece is divided by the table that its quarter first filed it with.
// Otherwise a supplement could take back from one society what another was given.
part of state

data AliasHistory { uploads: read store.Table<Int, Upload<Aliases>> }

AliasHistory is History {
  Content = Aliases

  spec fn row(self, revision: Int) -> Upload<Aliases>? {
    if not 0 < revision <= Int.max_value() { return none }
    @uploads.row(revision)
  }

  fn latest(self, revision: Int) -> Version<Aliases>? {
    (given, upload) = try last_row(@uploads.all(), 0, revision)
    Version { revision: given, upload }
  }
}

fn State.alias_history(self) -> AliasHistory { AliasHistory { uploads: @aliases } }

// The society that the name stood for at this revision.
pub spec fn State.society_at(self, name: Society, revision: Int) -> Society {
  table = @alias_history().look_back(revision) else return name
  table.society_for(name)
}

// The table as it stood at this revision.
pub fn State.aliases_at(self, revision: Int) -> Aliases {
  claim every name: Society { result.society_for(name) == @society_at(name, revision) }

  @alias_history().content_at(revision)?.value else Aliases()
}

// Whether the table now is the same as at this revision, whatever it has been in between.
pub fn State.has_aliases_of(self, revision: Int) -> Bool {
  claim if result {
    every name: Society { @society_at(name, revision) == @society_at(name, @revision) }
  }

  @aliases_at(revision) == @aliases_at(@revision)
}

// The first of the quarter's `count` filings that has a line for the piece.
pub spec fn State.first_filing_with(
  self,
  piece: Frozen<Piece>,
  quarter: Quarter,
  count: Int,
) -> Filing? {
  decreases count

  if not 0 < count <= Int.max_value() { return none }
  if @first_filing_with(piece, quarter, count - 1) is some(filing) { return filing }
  if not has_line(piece, @filed_in(quarter, count - 1, 0)) { return none }
  @filings.row((quarter, count - 1))
}

// The society that a filing or a draft credits for a composer of the piece, whose list gives this
// name. The first filing that had a line for the piece decides, which may be this one.
pub spec fn State.credited_society(
  self,
  name: Society,
  piece: Frozen<Piece>,
  quarter: Quarter,
  number: Int,
  revision: Int,
  rule: AliasRule,
) -> Society {
  first = @first_filing_with(piece, quarter, number)
  match first?.alias_rule else rule {
    :by_piece => @society_at(name, first?.revision else revision)
    :legacy => @legacy_society(name, quarter, number, revision)
  }
}

// The aliases by which a filing or a draft is credited. They're the table at its revision, except
// for the pieces that the quarter has already filed.
pub fn State.aliases_for(
  self,
  quarter: Quarter,
  number: Size,
  revision: Int,
  rule: AliasRule,
) -> PieceAliases {
  claim every piece: Frozen<Piece>, name: Society {
    result.for_piece(piece).society_for(name)
      == @credited_society(name, piece, quarter, number, revision, rule)
  }

  filings = @filings_before(quarter, number)
  if rule is :legacy or filings.any(filing => filing.alias_rule is :legacy) {
    return @aliases_with_legacy(quarter, number, revision, rule)
  }

  // It goes backward, so that a piece's first filing has the last word.
  var aliases = PieceAliases.of(@aliases_at(revision))
  for earlier, filing in reverse filings {
    invariant every piece: Frozen<Piece>, name: Society {
      if @first_filing_with(piece, quarter, earlier) is some(first) {
        @first_filing_with(piece, quarter, number) == first
      } else {
        aliases.for_piece(piece).society_for(name)
          == @credited_society(name, piece, quarter, number, revision, rule)
      }
    }

    aliases.pin(@pages_of(quarter, earlier), @aliases_at(filing.revision))
  }

  aliases
}

// A supplement never takes back from one society what a filing gave to another.
pub proof fn piece_keeps_its_societies(
  state: State,
  name: Society,
  piece: Frozen<Piece>,
  quarter: Quarter,
  number: Size,
  later: Size,
  revision: Int,
  rule: AliasRule,
) {
  require number < later, has_line(piece, state.filed_in(quarter, number, 0))
  require has_share_of(name, piece)
  claim if state.filings.row((quarter, number)) is some(filing) {
    state.credited_society(name, piece, quarter, later, revision, rule)
      == state.credited_society(name, piece, quarter, number, filing.revision, filing.alias_rule)
  }

  first_filing_stays(state, piece, quarter, number, later)
  legacy_revision_stays(state, name, quarter, number, later)
}

proof fn first_filing_stays(
  state: State,
  piece: Frozen<Piece>,
  quarter: Quarter,
  number: Size,
  later: Size,
) {
  require number < later, has_line(piece, state.filed_in(quarter, number, 0))
  claim if state.filings.row((quarter, number)) is some(filing) {
    state.first_filing_with(piece, quarter, later)
      == (state.first_filing_with(piece, quarter, number) else filing)
  }

  if later > number + 1 { first_filing_stays(state, piece, quarter, number, later - 1) }
}

// No later table, upload or filing changes the society to which a filing or a draft credits a name.
pub proof fn same_society_is_credited(
  past: State,
  now: State,
  name: Society,
  piece: Frozen<Piece>,
  quarter: Quarter,
  number: Size,
  revision: Int,
  rule: AliasRule,
) {
  require Int.min_value() <= revision <= Int.max_value()
  require past.adds_up(), now.continues(past), past.can_follow(quarter, number, revision)
  claim now.credited_society(name, piece, quarter, number, revision, rule)
    == past.credited_society(name, piece, quarter, number, revision, rule)

  same_first_filing(past, now, piece, quarter, number)
  same_legacy_revision(past, now, name, quarter, number)
}

proof fn same_first_filing(
  past: State,
  now: State,
  piece: Frozen<Piece>,
  quarter: Quarter,
  count: Size,
) {
  require past.adds_up(), now.continues(past), past.can_follow(quarter, count, past.revision)
  claim now.first_filing_with(piece, quarter, count)
    == past.first_filing_with(piece, quarter, count)
  claim if past.first_filing_with(piece, quarter, count) is some(first) {
    first.revision <= past.revision
  }

  if count > 0 { same_first_filing(past, now, piece, quarter, count - 1) }
}

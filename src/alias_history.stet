// Which aliases apply when.
part of state

// The society that the name stood for at this revision.
pub spec fn State.society_at(self, name: Society, revision: Int) -> Society {
  decreases revision

  if not 0 < revision <= Int.max_value() { return name }
  upload = @aliases.row(revision) else return @society_at(name, revision - 1)
  upload.content.society_for(name)
}

// The table as it stood at this revision.
pub fn State.aliases_at(self, revision: Int) -> Aliases {
  claim every name: Society { result.society_for(name) == @society_at(name, revision) }

  latest = @aliases.all().after(0).through(revision).reversed().limit(1).to_list()
  proof @looks_past_gaps(latest.first()?.0 else 0, revision)
  (_, upload) = latest.first() else return Aliases()
  upload.content.value
}

proof fn State.looks_past_gaps(self, given: Int, revision: Int) {
  require 0 <= given <= max(revision, 0), revision <= Int.max_value()
  require every later: Int {
    if given < later <= revision { @aliases.row(later) is none }
  }

  claim every name: Society { @society_at(name, revision) == @society_at(name, given) }

  if given < revision { @looks_past_gaps(given, revision - 1) }
}

// The revision of the first of the quarter's `count` filings in which the name has a share.
pub spec fn State.first_filed(self, name: Society, quarter: Quarter, count: Int) -> Int? {
  decreases count

  if not 0 < count <= Int.max_value() { return none }
  if @first_filed(name, quarter, count - 1) is some(revision) { return revision }
  if not has_share(name, @filed_in(quarter, count - 1, 0)) { return none }
  @filings.row((quarter, count - 1))?.revision
}

// The aliases by which a filing or a draft is credited. They're the table at its revision, except
// that a name which the quarter has already filed keeps its society. Otherwise a supplement could
// take back from one society what another was given.
pub fn State.aliases_for(self, quarter: Quarter, number: Size, revision: Int) -> Aliases {
  claim every name: Society {
    result.society_for(name) == @society_at(name, @first_filed(name, quarter, number) else revision)
  }

  var aliases = @aliases_at(revision)
  for earlier in reverse 0..number {
    invariant every name: Society {
      if @first_filed(name, quarter, earlier) is some(first) {
        @first_filed(name, quarter, number) == first
      } else {
        aliases.society_for(name)
          == @society_at(name, @first_filed(name, quarter, number) else revision)
      }
    }

    filing = @filings.get((quarter, earlier)) else panic("filings follow each other")
    accepted = @aliases_at(filing.revision)
    if accepted != aliases {
      aliases.restore(names_in(@pages_of(quarter, earlier)), accepted)
    }
  }

  aliases
}

spec fn has_share(name: Society, pages: [Frozen<Tally>]) -> Bool {
  any page in pages {
    any piece, _ in page.pieces { has_share_of(name, piece) }
  }
}

spec fn has_share_of(name: Society, piece: Frozen<Piece>) -> Bool {
  opaque

  if shares_of(piece, Aliases()) returns shares { shares.has(name) }
}

// The societies that have a share in these pages, by the names that the lists give them.
fn names_in(pages: [Frozen<Tally>]) -> Set<Society> {
  claim every name: Society { result.has(name) == has_share(name, pages) }

  var names = Set<Society>()
  for done, page in pages {
    invariant every name: Society { names.has(name) == has_share(name, pages[..done]) }

    for piece, _ in page.pieces {
      invariant every name: Society {
        names.has(name)
          == (has_share(name, pages[..done])
            or any each, _ in page.pieces { not _rest.has(each) and has_share_of(name, each) })
      }

      shares = shares_of(piece, Aliases())
      prove every name: Society { shares.has(name) == has_share_of(name, piece) }
      names.extend(shares.keys())
    }
  }

  names
}

// A supplement never takes back from one society what a filing gave to another.
pub proof fn name_keeps_its_society(
  state: State,
  name: Society,
  quarter: Quarter,
  number: Size,
  later: Size,
) {
  require number < later, has_share(name, state.filed_in(quarter, number, 0))
  claim if state.filings.row((quarter, number)) is some(filing) {
    state.first_filed(name, quarter, later)
      == (state.first_filed(name, quarter, number) else filing.revision)
  }

  if later > number + 1 {
    name_keeps_its_society(state, name, quarter, number, later - 1)
  }
}

// No later table, upload or filing changes the society to which a filing or a draft credits a name.
pub proof fn same_is_credited(
  past: State,
  now: State,
  name: Society,
  quarter: Quarter,
  number: Size,
  revision: Int,
) {
  require Int.min_value() <= revision <= Int.max_value()
  require past.adds_up(), now.continues(past), past.can_follow(quarter, number, revision)
  claim now.society_at(name, now.first_filed(name, quarter, number) else revision)
    == past.society_at(name, past.first_filed(name, quarter, number) else revision)

  same_first_filing(past, now, name, quarter, number)
}

proof fn same_first_filing(past: State, now: State, name: Society, quarter: Quarter, count: Size) {
  require past.adds_up(), now.continues(past), past.can_follow(quarter, count, past.revision)
  claim now.first_filed(name, quarter, count) == past.first_filed(name, quarter, count)
  claim if past.first_filed(name, quarter, count) is some(first) { first <= past.revision }

  if count > 0 { same_first_filing(past, now, name, quarter, count - 1) }
}

// Which aliases apply when.
part of state

// The table as it stood at this revision.
pub fn State.aliases_at(self, revision: Int) -> Aliases {
  latest = @aliases.all().after(0).through(revision).reversed().limit(1).to_list()
  (_, upload) = latest.first() else return Aliases()
  upload.content.value
}

// The aliases by which a filing or a draft is credited. They're the table at its revision, except
// that a name which the quarter has already filed keeps its society. Otherwise a supplement could
// take back from one society what another was given.
pub fn State.aliases_for(self, quarter: Quarter, number: Size, revision: Int) -> Aliases {
  var aliases = @aliases_at(revision)
  for earlier in reverse 0..number {
    filing = @filings.get((quarter, earlier)) else panic("filings follow each other")
    accepted = @aliases_at(filing.revision)
    if accepted != aliases {
      aliases.restore(names_in(@pages_of(quarter, earlier)), accepted)
    }
  }

  aliases
}

// The societies that have a share in these pages, by the names that the lists give them.
fn names_in(pages: [Frozen<Tally>]) -> Set<Society> {
  var names = Set<Society>()
  for page in pages {
    for piece, _ in page.pieces { names.extend(shares_of(piece, Aliases()).keys()) }
  }

  names
}

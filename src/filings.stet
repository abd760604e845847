// Reading and saving a quarter's filings.
part of state

// The filing's pages, from this one on.
pub spec fn State.filed_in(self, quarter: Quarter, number: Int, index: Int) -> [Frozen<Tally>] {
  decreases Int.max_value() - index

  if not 0 <= number <= Int.max_value() or not 0 <= index < Int.max_value() { return [] }
  page = @pages.row((quarter, number, index)) else return []
  [page] + @filed_in(quarter, number, index + 1)
}

// The pages of the quarter's filings that come before this one.
pub spec fn State.filed_before(self, quarter: Quarter, number: Int) -> [Frozen<Tally>] {
  if number <= 0 { return [] }
  @filed_before(quarter, number - 1) + @filed_in(quarter, number - 1, 0)
}

pub fn State.filings_of(self, quarter: Quarter) -> List<Filing> {
  @filings.all().under(quarter).values()
}

fn State.filings_before(self, quarter: Quarter, number: Size) -> List<Filing> {
  claim result.size == number
  claim every earlier, filing in result { @filings.row((quarter, earlier)) == filing }

  List.filled_by(
    number,
    earlier => @filings.get((quarter, earlier)) else panic("filings follow each other"),
  )
}

pub fn State.pages_of(self, quarter: Quarter, number: Size) -> List<Frozen<Tally>> {
  claim identical(result, @filed_in(quarter, number, 0))

  var found = List<Frozen<Tally>>()
  while @pages.get((quarter, number, found.size)) is some(page) { found.push(page) }

  found
}

pub fn State.pages_before(self, quarter: Quarter, number: Size) -> List<Frozen<Tally>> {
  claim identical(result, @filed_before(quarter, number))

  var found = List<Frozen<Tally>>()
  for earlier in 0..number {
    invariant identical(found, @filed_before(quarter, earlier))

    found.append(@pages_of(quarter, earlier))
  }

  found
}

// All that this filing depends on has been saved.
pub fn State.can_follow(self, quarter: Quarter, number: Int, revision: Int) -> Bool {
  revision <= @revision and every earlier in 0..number { @filings.has((quarter, earlier)) }
}

pub fn State.file(edit self, submission: Submission, by: Str, at: Moment) -> Filing {
  // That a change continues what was read before it rests on the store, and on `State.rules`.
  claim if (old self).adds_up() and (old self).continues(submission.basis) { @adds_up() }
  claim @filings.row((submission.quarter, submission.number))?.revision == submission.revision

  // It saves just the pages that the submission's digest stands for.
  claim every key: (Quarter, Int, Int) {
    is_added = key.0 == submission.quarter
      and key.1 == submission.number
      and 0 <= key.2 < submission.pages.size
    identical(
      @pages.row(key),
      if is_added { some(submission.pages[key.2]) } else { (old @pages).row(key) },
    )
  }

  (quarter, number) = (submission.quarter, submission.number)
  filing = Filing {
    revision: submission.revision,
    by,
    at,
    total: submission.total,
    alias_rule: :by_piece,
  }

  @filings.insert((quarter, number), filing)
  @add_pages(quarter, number, submission.pages)
  prove if (old self).adds_up() and (old self).continues(submission.basis) { @adds_up() } by {
    old_filings_stand(old self, self)
    history_carries_on(submission.basis, old self, self)
    pages_read_back(self, submission, 0)
    submission_balances(self, submission)
  }

  filing
}

fn State.add_pages(edit self, quarter: Quarter, number: Int, pages: [Frozen<Tally>]) {
  for index, page in pages {
    invariant every key: (Quarter, Int, Int) {
      is_added = key.0 == quarter and key.1 == number and 0 <= key.2 < index
      identical(@pages.row(key), if is_added { some(pages[key.2]) } else { (old @pages).row(key) })
    }

    @pages.insert((quarter, number, index), page)
  }
}

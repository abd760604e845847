// The rule that a return and its supplements add up, and why no change can undo that.
part of state

// The quarter's first `count` filings add up to what was heard, by the logs at this revision.
pub spec fn State.is_balanced(self, quarter: Quarter, count: Int, revision: Int) -> Bool {
  opaque

  every piece: Frozen<Piece>, at: Text, unit: Unit {
    owed(self, quarter, count, revision, piece, at, unit) == 0
  }
}

// Each filing, with those before it, adds up to what was heard by the logs that it accepted.
pub spec fn State.adds_up(self) -> Bool {
  opaque

  (every quarter: Quarter, number: Size {
    if @filings.row((quarter, number)) is some(filing) {
      @can_follow(quarter, number, filing.revision)
        and @is_balanced(quarter, number + 1, filing.revision)
    }
  })
    and every key: (Quarter, Int, Int) {
      @pages.row(key) is none or @filings.row((key.0, key.1)) is not none
    }
}

// It has all the revisions and filings that `past` has, just as they were.
pub spec fn State.continues(self, past: State) -> Bool {
  past.revision <= @revision
    and (every key: (Text, Int) {
      key.1 > past.revision or @lists.row(key) == past.lists.row(key)
    })
    and (every key: (Int, Text, Int) {
      key.2 > past.revision or @logs.row(key) == past.logs.row(key)
    })
    and (every key: Int {
      key > past.revision or identical(@aliases.row(key), past.aliases.row(key))
    })
    and (every key: (Quarter, Int) {
      past.filings.row(key) is none or @filings.row(key) == past.filings.row(key)
    })
    and every key: (Quarter, Int, Int) {
      past.filings.row((key.0, key.1)) is none or identical(@pages.row(key), past.pages.row(key))
    }
}

spec fn State.has_filed_nothing_since(self, past: State) -> Bool {
  (every key: (Quarter, Int) { @filings.row(key) == past.filings.row(key) })
    and every key: (Quarter, Int, Int) { identical(@pages.row(key), past.pages.row(key)) }
}

pub proof fn new_state_adds_up() { claim State {}.adds_up() }

// `State.rules` proves `continues` of each change, so it holds over any number of them.
pub proof fn history_carries_on(first: State, second: State, third: State) {
  require second.continues(first), third.continues(second)
  claim third.continues(first)
}

// No upload, however late, unbalances what has been filed. `State.file` covers the other changes.
pub proof fn still_adds_up(past: State, now: State) {
  require past.adds_up(), now.continues(past), now.has_filed_nothing_since(past)
  claim now.adds_up()

  old_filings_stand(past, now)
}

proof fn old_filings_stand(past: State, now: State) {
  require past.adds_up(), now.continues(past)
  claim every quarter: Quarter, number: Size {
    if past.filings.row((quarter, number)) is some(filing) {
      now.can_follow(quarter, number, filing.revision)
        and now.is_balanced(quarter, number + 1, filing.revision)
    }
  } by {
    if past.filings.row((quarter, number)) is some(filing) {
      same_is_owed(past, now, quarter, number + 1, filing.revision)
    }
  }
}

// A draft's number and revision fix its contents, so what's filed is what was reviewed.
pub proof fn same_is_owed(past: State, now: State, quarter: Quarter, number: Int, revision: Int) {
  require 0 <= number <= Int.max_value(), Int.min_value() <= revision <= Int.max_value()
  require now.continues(past), past.can_follow(quarter, number, revision)
  claim every piece: Frozen<Piece>, at: Text, unit: Unit {
    owed(now, quarter, number, revision, piece, at, unit)
      == owed(past, quarter, number, revision, piece, at, unit)
  } by {
    period = quarter.span()
    same_filings(past, now, quarter, number)
    now.logbook(revision).has_same_logs(
      past.logbook(revision),
      at,
      first_day_reaching(period),
      last_day_reaching(period),
    )
    now.catalog(revision).has_same_lists(past.catalog(revision))
    only_the_lists_matter(
      listener_of(past, at, period, revision),
      now.catalog(revision),
      piece,
      unit,
    )
  }
}

proof fn same_filings(past: State, now: State, quarter: Quarter, number: Int) {
  require now.continues(past), 0 <= number <= Int.max_value()
  require every earlier in 0..number { past.filings.row((quarter, earlier)) is not none }
  claim identical(now.filed_before(quarter, number), past.filed_before(quarter, number))

  if number > 0 { same_filings(past, now, quarter, number - 1) }
}

proof fn pages_read_back(state: State, submission: Submission, index: Int) {
  require 0 <= index <= submission.pages.size
  require every at in 0..submission.pages.size + 1 {
    identical(
      state.pages.row((submission.quarter, submission.number, at)),
      submission.pages.get(at),
    )
  }

  decreases submission.pages.size - index
  claim identical(
    state.filed_in(submission.quarter, submission.number, index),
    submission.pages[index..],
  )

  if index < submission.pages.size { pages_read_back(state, submission, index + 1) }
}

proof fn submission_balances(state: State, submission: Submission) {
  require state.continues(submission.basis)
  require identical(state.filed_in(submission.quarter, submission.number, 0), submission.pages)
  claim state.is_balanced(submission.quarter, submission.number + 1, submission.revision)

  same_is_owed(submission.basis, state, submission.quarter, submission.number, submission.revision)
}

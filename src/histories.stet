// Finding the latest version of a list, a log or the aliases, as of some revision.
import server/store
import ./uploads { Upload }

// An upload, with the revision that it was given.
pub data Version<T: Owned> { revision: Int, upload: Upload<T> }

// Every version of one thing: a program's list, a station's log of one day, or the aliases. Their
// tables have different keys, so each says how its rows are found, and the rest is written once.
pub trait History {
  type Content: Owned

  // The upload that was given just this revision.
  spec row(self, revision: Int) -> Upload<Self.Content>?

  latest(self, revision: Int) -> Version<Self.Content>?
    claim @is_latest(result, revision)
}

// It's the last upload up to this revision, or none if there hasn't been one.
pub spec fn History.is_latest(self, version: Version<Self.Content>?, revision: Int) -> Bool {
  (if version is some(found) {
    0 < found.revision <= revision and identical(@row(found.revision), some(found.upload))
  })
    and every later: Int {
      if (version?.revision else 0) < later <= revision { @row(later) is none }
    }
}

// What `content_at` has to find.
pub spec fn History.look_back(self, revision: Int) -> Frozen<Self.Content>? {
  decreases revision

  if not 0 < revision <= Int.max_value() { return none }
  @row(revision)?.content else @look_back(revision - 1)
}

pub fn History.content_at(self, revision: Int) -> Frozen<Self.Content>? {
  claim identical(result, @look_back(revision))

  found = @latest(revision)
  proof @looks_past_gaps(found?.revision else 0, revision)
  (try found).upload.content
}

pub proof fn History.looks_past_gaps(self, given: Int, revision: Int) {
  require 0 <= given <= max(revision, 0), revision <= Int.max_value()
  require every later: Int {
    if given < later <= revision { @row(later) is none }
  }

  claim identical(@look_back(revision), @look_back(given))

  if given < revision { @looks_past_gaps(given, revision - 1) }
}

// Later uploads make no difference to what's found at a revision.
pub proof fn same_past<H: History of Equal>(first: H, second: H, revision: Int) {
  require every given: Int {
    if 0 < given <= revision { first.row(given)?.content == second.row(given)?.content }
  }

  claim first.look_back(revision) == second.look_back(revision)

  if revision > 0 { same_past(first, second, revision - 1) }
}

// The key comes after `low`, and not after `high`.
pub spec fn is_between<K: store.SavedKey>(
  key: K,
  low: store.Prefix<K>,
  high: store.Prefix<K>,
) -> Bool {
  not (low.follows(key) or low.covers(key)) and (high.follows(key) or high.covers(key))
}

// The walk's last row between these keys. It reads no other, however many there are.
pub fn last_row<K: store.SavedKey, V: Owned + Copy>(
  take walk: store.Iter<K, V>,
  low: store.Prefix<K>,
  high: store.Prefix<K>,
) -> (K, V)? {
  require not walk.has_started
  proved require walk.plan.is_exact, not walk.plan.is_limited, walk.rows_allowed() > 0
  spec rows = (old walk).plan.rows
  claim if result is some((key, row)) {
    is_between(key, low, high) and identical(rows.get(key), some(row))
  }

  claim every key: K {
    if rows.get(key) is not none and is_between(key, low, high) {
      result is some((last, _)) and not last < key
    }
  }

  for row in walk.after(low).through(high).reversed() { return (row.key(), row.value()) }
  none
}

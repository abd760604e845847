// One version of a list, a log or the aliases, as it's stored.
//
// An upload never replaces a row. It's saved under the next revision, so each of those can always
// be read as it stood at any revision.
import server/saved_state { Tx }

pub data Upload<T: Owned> { content: Frozen<T>, by: Text, at: Moment }

pub fn Upload.of(take content: T, tx: Tx) -> Upload<T> {
  Upload { content: Frozen.of(content), by: tx.user_id, at: tx.now }
}

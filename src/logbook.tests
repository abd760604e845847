import tasks
import ./catalog { Catalog }
import ./music { MusicList }
import ./samples { upload_of }

const versions = 30_000

// wxyz's log for day 0 has a version at each even revision.
fn much_corrected() -> store.Table<(Int, Text, Int), Upload<DayLog>> {
  var uploads = store.Table<(Int, Text, Int), Upload<DayLog>>()
  log = upload_of(DayLog { airings: [], interruptions: [] })
  for version in 1..=versions { uploads.insert((0, "wxyz", 2 * version), log) }
  uploads
}

// That's enough for 1,000 lookups, unless they read every version.
const brief = tasks.Limits { cpu: :total(250ms) }

test "a much corrected log doesn't slow the check that other writers wait for" {
  uploads = much_corrected()
  expect tasks.isolated(limits: brief, () => {
    logbook = Logbook { uploads, revision: 2 * versions }
    List.filled_by(1_000, _ => logbook.find_clash_near("wxyz", 0)).all(clash => clash is none)
  })
}

type Revision = Int where 0 <= it <= 2 * versions + 1

test "a log or a list is found quickly at any revision, however many versions it has" (
  revision: Revision,
) {
  set_time_limit(120s)
  logs = much_corrected()
  var lists = store.Table<(Text, Int), Upload<MusicList>>()
  list = upload_of(MusicList { seconds: 1, music: [] })
  for version in 1..=versions { lists.insert(("acme/show", 2 * version), list) }

  latest = if revision < 2 { none } else { some(revision - revision % 2) }
  found = tasks.isolated(limits: brief, () => {
    (logbook, catalog) = (Logbook { uploads: logs, revision }, Catalog { uploads: lists, revision })
    List.filled_by(
      1_000,
      _ => (logbook.version("wxyz", 0)?.revision, catalog.version("acme/show")?.revision),
    )
  })

  expect found.all(pair => pair == (latest, latest))
}

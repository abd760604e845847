// These tests break each of the store's rules on purpose, which no route does.
import error
import ./airtime { Airing, Interruption }
import ./aliases { Alias, AliasTable }
import ./audits { Audit }
import ./calendar { Instant }
import ./samples { upload_of }

fn add_list(edit state: State) {
  state.revision += 1
  state.lists.insert(("acme/show", state.revision), upload_of(MusicList { seconds: 60, music: [] }))
}

fn add_log(edit state: State) {
  state.revision += 1
  state.logs.insert((0, "wxyz", state.revision), upload_of(DayLog {
    airings: [],
    interruptions: [],
  }))
}

const autumn = Quarter { year: 2026, number: 4 }

fn page_of(usage: Usage) -> Frozen<Tally> {
  var page = Tally()
  page.add(Frozen.of(Piece { title: "Aria" }), "wxyz", usage)
  Frozen.of(page)
}

const one_play = Usage { plays: 1, seconds: 60 }

// Adds just the row of a filing, whose calculation found one more play than has been filed.
fn begin_filing(edit state: State, number: Int, revision: Int) {
  plays = state.pages.size() + 1
  total = Usage { plays, seconds: plays * 60 }
  state.filings.put((autumn, number), Filing {
    revision,
    by: "",
    at: Moment.epoch(),
    total,
    alias_rule: :by_piece,
  })
}

fn file(edit state: State, number: Int, revision: Int) {
  begin_filing(edit state, number, revision)
  state.pages.put((autumn, number, state.pages.count_under((autumn, number))), page_of(one_play))
}

fn network() -> State {
  var state = State {}
  state.roles.put("olga", :officer)
  state.roles.put("pat", :producer("acme"))
  state.roles.put("rival", :producer("zenith"))
  state.roles.put("sam", :station("wxyz"))
  state.roles.put("kim", :station("kabc"))
  state.roles.put("bea", :society("acme"))
  state.roles.put("ben", :society("wxyz"))
  add_list(edit state)
  add_log(edit state)
  file(edit state, 0, 1)
  state
}

// Returns whether the rules let this member make the edit.
fn is_allowed(member: Str, make_edit: fn(edit State), before: State = network()) -> Bool {
  rank = if member == "admin" { admin_rank } else { 0 }
  var after = copy before, tx = saved_state.fake_tx(member, Moment.epoch(), rank)
  make_edit(edit after)
  saved_state.run_rules(before, after, edit tx)
  tx.broken_rule is none
}

test "only an admin gives a role" {
  expect is_allowed("admin", state => state.roles.put("eve", :officer))
  expect not is_allowed("eve", state => state.roles.put("eve", :officer))
}

test "only its producer or an officer changes a list" {
  member = each("olga", "pat", "rival", "sam", "bea", "admin", "")
  expect is_allowed(member, add_list) == (member is "olga" | "pat")
}

test "only its station or an officer changes a log" {
  member = each("olga", "pat", "kim", "sam", "ben", "admin", "")
  expect is_allowed(member, add_log) == (member is "olga" | "sam")
}

fn add_aliases(edit state: State) {
  state.revision += 1
  state.aliases.insert(state.revision, upload_of(Aliases()))
}

test "only an officer changes the aliases" {
  member = each("olga", "pat", "sam", "bea", "admin", "")
  expect is_allowed(member, add_aliases) == (member == "olga")
}

fn air(edit state: State, day: Int, station: Str, program: Str, second: Int) {
  airing = Airing { program: "acme/{program}", starts_at: Instant { second }, seconds: 86_400 }
  state.revision += 1
  state.logs.insert((day, station, state.revision), upload_of(DayLog {
    airings: [airing],
    interruptions: [],
  }))
}

test "a log's entries start within a day of its date" {
  (second, fits) = each((-86_401, false), (-86_400, true), (172_799, true), (172_800, false))
  expect is_allowed("olga", state => air(edit state, 0, "wxyz", "show", second)) == fits

  cut = Interruption { starts_at: Instant { second }, seconds: 1 }
  log = upload_of(DayLog { airings: [], interruptions: [cut] })
  expect fits == is_allowed("olga", state => {
    state.revision += 1
    state.logs.insert((0, "wxyz", state.revision), log)
  })
}

test "a station's airings never clash, even from logs three days apart" {
  (station, program) = (each("wxyz", "kabc"), each("show", "news"))
  second = each(172_800, 259_198, 259_199)
  is_apart = station == "kabc" or second == 259_199
  expect is_apart == is_allowed("olga", state => {
    air(edit state, 0, "wxyz", "show", 172_799)
    air(edit state, 3, station, program, second)
  })
}

test "an earlier revision never changes" {
  other = upload_of(MusicList { seconds: 5, music: [] })
  expect not is_allowed("olga", state => state.lists.put(("acme/show", 1), other))
  expect not is_allowed("olga", state => state.lists.put(("acme/backdated", 1), other))
  expect not is_allowed("olga", state => state.lists.remove(("acme/show", 1)))
  expect not is_allowed("olga", state => state.logs.remove((0, "wxyz", 2)))
  expect not is_allowed("olga", state => state.aliases.put(2, upload_of(Aliases())))
  expect not is_allowed("olga", state => state.revision = 0)
}

test "only an officer files" {
  member = each("olga", "pat", "sam", "bea", "admin", "")
  expect is_allowed(member, state => file(edit state, 1, 2)) == (member == "olga")
}

test "filings are only added, and in order" {
  expect not is_allowed("olga", state => state.filings.remove((autumn, 0)))
  (number, revision) = each((0, 2), (2, 2), (1, 1), (1, 3))
  expect not is_allowed("olga", state => file(edit state, number, revision))
}

test "only pieces keep their societies in a new filing" {
  rule = each(AliasRule.all)
  expect (rule is :by_piece) == is_allowed("olga", state => {
    file(edit state, 1, 2)
    _ = state.filings.update((autumn, 1), filing => { filing.alias_rule = rule })
  })
}

test "a filing's aliases are those in force as it's accepted" {
  var before = network()
  before.revision += 1
  table = AliasTable { aliases: [Alias { name: "P.R.S.", society: "PRS" }] }
  before.aliases.insert(before.revision, upload_of(Aliases.of(table)))

  revision = each(2, 3)
  expect is_allowed("olga", state => file(edit state, 1, revision), before) == (revision == 3)
}

test "pages are only saved along with their filing" {
  expect not is_allowed("olga", state => state.pages.remove((autumn, 0, 0)))
  (number, page) = each((0, 1), (1, 0))
  expect not is_allowed("olga", state => state.pages.put((autumn, number, page), page_of(one_play)))
}

// Whether a supplement that should add one play may have these pages.
fn may_file(pages: [(Int, Usage)]) -> Bool {
  is_allowed("olga", state => {
    begin_filing(edit state, 1, 2)
    for (index, usage) in pages { state.pages.put((autumn, 1, index), page_of(usage)) }
  })
}

test "a filing's pages follow each other, and none is blank" {
  (most, rest) = (Usage { plays: 1, seconds: 50 }, Usage { seconds: 10 })
  expect may_file([(0, most), (1, rest)])
  expect not may_file([(0, most), (each(-1, 2), rest)])
  expect not may_file([(0, one_play), (1, Usage {})])
}

test "a quarter's pages hold the plays and seconds that were calculated" {
  (plays, seconds) = each((1, 59), (1, 61), (0, 60), (2, 120))
  expect not may_file([(0, Usage { plays, seconds })])
}

test "a supplement is never empty" {
  filing = Filing {
    revision: 2,
    by: "",
    at: Moment.epoch(),
    total: one_play,
    alias_rule: :by_piece,
  }

  expect not is_allowed("olga", state => state.filings.put((autumn, 1), filing))
}

test "an audit notices a filing that the logs don't bear out" {
  var state = network()
  expect not Audit.of(state, autumn, 1, 1).is_balanced
  state.pages.put((autumn, 1, 0), page_of(Usage { plays: -1, seconds: -60 }))
  expect Audit.of(state, autumn, 2, 2).is_balanced
}

test "a clash that got past the rules stops the calculation" {
  var state = network()
  air(edit state, 0, "wxyz", "show", 0)
  expect calculation.for_network(state, calendar.days(0, 1), state.revision) succeeds
  air(edit state, 1, "wxyz", "show", 30)
  expect calculation.for_network(state, calendar.days(0, 1), state.revision) fails error.Error {
    status: 409,
    ..,
  }
}

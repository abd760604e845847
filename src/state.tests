// These tests break each of the store's rules on purpose, which no route does.

// Returns whether the rules let this member make the edit.
fn is_allowed(member: Str, make_edit: fn(edit State)) -> Bool {
  before = State {}
  rank = if member == "admin" { admin_rank } else { 0 }
  var after = copy before, tx = saved_state.fake_tx(member, Moment.epoch(), rank)
  make_edit(edit after)
  saved_state.run_rules(before, after, edit tx)
  tx.broken_rule is none
}

test "only an admin gives a role" {
  expect is_allowed("admin", state => state.roles.put("eve", :officer))
  expect not is_allowed("eve", state => state.roles.put("eve", :officer))
}

// These tests break each rule in `State.rules` on purpose. The routes never do, so nothing else
// would notice if a rule were weakened or removed.

const march_1 = Date { year: 2027, month: 3, day: 1 }

// The name of the rule that stops `role` from making this edit to `before`, or "" if none does.
fn broken_rule(before: State, role: Role, make_edit: fn(edit State)) -> Text {
  var after = copy before, tx = saved_state.fake_tx("ann", march_1.start_of_day(), role.number)
  make_edit(edit after)
  saved_state.run_rules(before, after, edit tx)
  if tx.broken_rule is some(rule) { rule.text() } else { "" }
}

test "only the customs clerk sets terms" {
  role = each(Role.all)
  expected = if role is :customs { "" } else { "only the customs clerk sets terms" }
  expect broken_rule(State {}, role, state => state.rates.put(("wine", march_1), 19)) == expected
}

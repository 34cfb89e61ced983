import ../sale { Rebooking }
import ../samples { march }
import ./trial {
  broken_rule, edit_sale, month, report, rerate, return_one, with_new_rates, with_sale, with_terms,
}

test "only the customs clerk sets terms" {
  role = each(Role.all)
  expected = if role is :customs { "" } else { "only the customs clerk sets terms" }
  expect broken_rule(State {}, role, state => state.rates.put(("wine", march(1)), 19)) == expected
  expect broken_rule(State {}, role, state => state.deadlines.put(march(1), 30)) == expected
  expect broken_rule(State {}, role, state => state.territories.put(march(1), ["FR"])) == expected
}

test "only the customs clerk closes a month" {
  role = each(Role.all)
  expected = if role is :customs { "" } else { "only the customs clerk closes a month" }
  expect broken_rule(State {}, role, state => state.closed_through = month(2)) == expected
}

test "only operations staff enter flights and rebookings" {
  role = each(Role.all)
  expected = if role is :operations {
    ""
  } else {
    "only operations staff enter flights and rebookings"
  }

  expect broken_rule(State {}, role, state => report(edit state, "LH400", :canceled)) == expected
  moved = Rebooking { to: samples.flight("LH400"), by: "olga", at: Moment.epoch() }
  expect broken_rule(
    with_sale(),
    role,
    state => edit_sale(edit state, sale => sale.rebookings.push(moved)),
  ) == expected
}

test "only a register enters a sale or a return" {
  role = each(Role.all)
  expected = if role is :register { "" } else { "only a register enters a sale or a return" }
  expect broken_rule(with_terms(), role, state => state.sales.insert("r1", samples.sale()))
    == expected
  expect broken_rule(with_sale(), role, return_one) == expected

  // Half of a return breaks another rule too, which is the one that stops a register.
  is_slip = each(true, false)
  rule = broken_rule(with_sale(), role, state => if is_slip {
    state.returns.insert(("r1", "s1"), samples.one_back())
  } else {
    edit_sale(edit state, sale => sale.lines[0].returned = 1)
  })

  expect (rule == "only a register enters a sale or a return") == (role is not :register)
}

test "only the customs clerk rerates a sale" {
  role = each(Role.all)
  expect broken_rule(with_new_rates(with_sale()), role, state => rerate(edit state, 7))
    == if role is :customs { "" } else { "only the customs clerk rerates a sale" }
}

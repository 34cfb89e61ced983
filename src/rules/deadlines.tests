import ../samples
import ./trial { broken_rule, broken_rule_at, edit_sale, with_sale, with_taxed_sale, with_terms }

test "a sale isn't overdue before its deadline ends" {
  rule = broken_rule(
    with_sale(),
    :customs,
    state => edit_sale(edit state, sale => sale.is_overdue = true),
  )
  expect rule == "a sale is overdue from the end of its deadline, and no sooner"
}

test "a sale that's saved once its deadline has ended is overdue, and stays so" {
  rule = "a sale is overdue from the end of its deadline, and no sooner"
  due_at = samples.sale().due_at
  for (now, expected) in [(due_at - 1ms, ""), (due_at, rule)] {
    expect broken_rule_at(
      now,
      with_terms(),
      :register,
      state => state.sales.insert("r1", samples.sale()),
    ) == expected
  }

  expect broken_rule(
    with_taxed_sale(),
    :customs,
    state => edit_sale(edit state, sale => sale.is_overdue = false),
  ) == rule
}

import ../ledger { Entry }
import ./trial {
  broken_rule, broken_rule_at, by_ann, charge, may_5, refund, rerate, return_one,
  rule_against_refund, with_new_rates, with_taxed_sale,
}

test "an entry is never edited or removed" {
  rule = broken_rule(with_taxed_sale(), :customs, state => {
    state.entries.put((charge().due_in, "e1"), Entry { ..charge(), by: "carl" })
  })

  expect rule == "an entry is never edited or removed"
}

test "a sale's entries add up to its tax" {
  change = each(0..2)
  rule = broken_rule(with_taxed_sale(), :register, state => match change {
    0 => state.entries.insert((charge().due_in, "e2"), charge())
    else => return_one(edit state)
  })

  expect rule == "a sale's entries add up to its tax"
}

test "an entry has its sale's own categories and rates" {
  var entry = Entry { ..refund(), at: may_5 }
  match each(0..3) {
    0 => entry.lines[0].category = "beer"
    1 => entry.lines[0].percent = 7
    else => entry.lines[0].line = 2
  }

  expect rule_against_refund(3, 5, entry) == "an entry has its sale's own categories and rates"
}

test "a rerating's entry has only the sale's old and new rates" {
  before = with_new_rates(with_taxed_sale())
  var after = copy before
  rerate(edit after, 7, by_ann(may_5))
  lines = ledger.difference(before.sales.get("r1"), after.sales.get("r1") else panic("it's there"))

  var entry = Entry { ..charge(), at: may_5, lines }
  is_wrong = each(true, false)
  if is_wrong { entry.lines[each(0, 1)].percent = 21 }
  rule = broken_rule_at(may_5, before, :customs, state => {
    rerate(edit state, 7, by_ann(may_5))
    state.entries.insert((entry.due_in, "e2"), entry)
  })

  expect rule == if is_wrong { "an entry has its sale's own categories and rates" } else { "" }
}

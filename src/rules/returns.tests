import ../sale { ReturnedLine }
import ../samples
import ./trial { broken_rule, edit_sale, return_one, with_sale, with_terms }

test "a return is never edited or removed" {
  var before = with_sale()
  before.returns.insert(("r1", "s1"), samples.one_back())
  rule = broken_rule(before, :register, state => state.returns.remove(("r1", "s1")))
  expect rule == "a return is never edited or removed"
}

test "a return adds just its own units to its sale" {
  change = each(0..5)
  no_such_line = Return { ..samples.one_back(), lines: [ReturnedLine { line: 2, quantity: 1 }] }
  rule = broken_rule(with_sale(), :register, state => {
    return_one(edit state)
    match change {
      0 => edit_sale(edit state, sale => sale.lines[0].returned = 0)
      1 => edit_sale(edit state, sale => sale.lines[0].returned = 2)
      2 => state.returns.insert(("r1", "s2"), samples.one_back())
      3 => state.returns.insert(("r2", "s1"), samples.one_back())
      else => {
        state.returns.put(("r1", "s1"), no_such_line)
        edit_sale(edit state, sale => sale.lines[0].returned = 0)
      }
    }
  })

  expect rule == "a return adds just its own units to its sale"
}

test "units only come back by a saved return" {
  var before = with_sale()
  return_one(edit before)
  returned = each(0, 2)
  rule = broken_rule(before, :register, state => {
    edit_sale(edit state, sale => sale.lines[0].returned = returned)
  })

  expect rule == "units only come back by a saved return"
  expect broken_rule(with_terms(), :register, state => {
    state.sales.insert("r1", samples.sale())
    edit_sale(edit state, sale => sale.lines[0].returned = 1)
  }) == rule
}

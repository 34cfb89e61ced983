import ../access { Role }
import ../samples { march }
import ../tax { Percent }
import ./trial { broken_rule, by_ann, edit_sale, rerate, with_new_rates, with_sale, with_terms }

test "what was sold, and its deadline, never change" {
  change = each(0..11)
  role = each(Role.register, Role.customs)
  rule = broken_rule(with_sale(), role, state => match change {
    0 => state.sales.remove("r1")
    1 => edit_sale(edit state, sale => sale.lines[0].goods.category = "beer")
    2 => edit_sale(edit state, sale => sale.lines[0].goods.quantity = 9)
    3 => edit_sale(edit state, sale => sale.sold_at -= 1h)
    4 => edit_sale(edit state, sale => sale.register = "till-2")
    5 => edit_sale(edit state, sale => sale.sold_for = samples.flight("LH401"))
    6 => edit_sale(edit state, sale => sale.due_at += 1h)
    7 => edit_sale(edit state, sale => sale.lines[0].goods.unit_price = 1)
    8 => edit_sale(edit state, sale => sale.lines.clear())
    9 => edit_sale(edit state, sale => sale.onward.push(samples.flight("LH410")))
    else => edit_sale(edit state, sale => sale.deadline = march(30))
  })

  // Dropping a line drops its count of returns too, so an earlier rule stops the clerk.
  expect rule
    == if change == 8 and role is :customs {
      "only a register enters a sale or a return"
    } else {
      "what was sold, and its deadline, never change"
    }
}

test "a sale gets the terms that are in force on its day" {
  var before = with_terms(), sale = samples.sale()
  before.rates.put(("wine", march(2)), 21)
  match each(0..5) {
    0 => sale.lines[0].percent = 21
    1 => sale.lines[0].goods.category = "gin"
    2 => sale.due_at += 1ms
    3 => before.deadlines.put(march(1), 11)
    else => before.deadlines.remove(march(1))
  }

  expect broken_rule(before, :register, state => state.sales.insert("r1", sale))
    == "a sale gets the terms that are in force on its day"
}

test "a sale's rates only change to those in force on its day" {
  percent: Percent = each(0, 21)
  expect broken_rule(with_new_rates(with_sale()), :customs, state => rerate(edit state, percent))
    == "a sale's rates only change to those in force on its day"
}

test "a sale says who last changed its rates, and when" {
  rule = broken_rule(with_new_rates(with_sale()), :customs, state => match each(0..4) {
    0 => rerate(edit state, 7, none)
    1 => rerate(edit state, 7, Rerating { ..by_ann(), by: "carl" })
    2 => rerate(edit state, 7, by_ann(march(2).start_of_day()))
    else => rerate(edit state, 19)
  })

  expect rule == "a sale says who last changed its rates, and when"
}

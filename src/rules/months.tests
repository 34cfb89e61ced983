import ../samples { march }
import ./trial {
  broken_rule, charge, may_5, month, refund, return_one, rule_against_refund, with_taxed_sale,
}

test "a closed month's statement never changes" {
  var before = with_taxed_sale()
  before.closed_through = charge().due_in
  rule = broken_rule(before, :register, state => {
    return_one(edit state)
    state.entries.insert((refund().due_in, "e2"), refund())
  })

  expect rule == "a closed month's statement never changes"
}

test "an entry is in the month that its tax fell due, or if that's closed, the current one" {
  rule = "an entry is in the month that its tax fell due, or if that's closed, the current one"
  entry = Entry { ..refund(), at: may_5 }

  // If May is closed, the clock has been set back.
  for (closed_through, right_month) in [(1, 3), (3, 5), (4, 5), (5, 6)] {
    for entered_in in closed_through + 1..=7 {
      expect rule_against_refund(closed_through, entered_in, entry)
        == if entered_in == right_month { "" } else { rule }
    }
  }

  // It can't pass an adjustment off as tax that fell due in May, or be given another time.
  expect rule_against_refund(3, 5, Entry { ..entry, due_in: month(5) }) == rule
  expect rule_against_refund(3, 5, Entry { ..entry, at: may_5 - 1h }) == rule
}

test "a closed month never reopens" {
  before = State { closed_through: march(1).year_month() }
  earlier = each(none, some(YearMonth { year: 2027, month: 2 }))
  expect broken_rule(before, :customs, state => state.closed_through = earlier)
    == "a closed month never reopens"
}

test "a month only closes once it has ended" {
  expect broken_rule(State {}, :customs, state => state.closed_through = month(each(3, 4)))
    == "a month only closes once it has ended"
}

// These tests break each rule in `State.rules` on purpose. The routes never do, so nothing else
// would notice if a rule were weakened or removed.

import zone { Zone }
import ./sale { Rebooking, ReturnedLine }
import ./samples { march }

with settings.Given = settings.give(Airport { country: "DE", zone: Zone.new_utc() })

// The name of the rule that stops `role` from making this edit to `before`, or "" if none does.
fn broken_rule(before: State, role: Role, make_edit: fn(edit State)) -> Text {
  broken_rule_at(march(1).start_of_day(), before, role, make_edit)
}

fn broken_rule_at(now: Moment, before: State, role: Role, make_edit: fn(edit State)) -> Text {
  var after = copy before, tx = saved_state.fake_tx("ann", now, role.number)
  make_edit(edit after)
  saved_state.run_rules(before, after, edit tx)
  if tx.broken_rule is some(rule) { rule.text() } else { "" }
}

test "only the customs clerk sets terms" {
  role = each(Role.all)
  expected = if role is :customs { "" } else { "only the customs clerk sets terms" }
  expect broken_rule(State {}, role, state => state.rates.put(("wine", march(1)), 19)) == expected
  expect broken_rule(State {}, role, state => state.deadlines.put(march(1), 30)) == expected
  expect broken_rule(State {}, role, state => state.territories.put(march(1), ["FR"])) == expected
}

// The terms of the sample sale.
fn with_terms() -> State {
  var state = State {}
  state.rates.put(("wine", march(1)), 19)
  state.deadlines.put(march(1), 10)
  state
}

test "a sale gets the terms that are in force on its day" {
  var before = with_terms(), sale = samples.sale()
  before.rates.put(("wine", march(2)), 21)
  match each(0..5) {
    0 => sale.lines[0].percent = 21
    1 => sale.lines[0].goods.category = "gin"
    2 => sale.due_at += 1ms
    3 => before.deadlines.put(march(1), 11)
    else => before.deadlines.remove(march(1))
  }

  expect broken_rule(before, :register, state => state.sales.insert("r1", sale))
    == "a sale gets the terms that are in force on its day"
}

fn with_sale() -> State {
  var state = with_terms()
  state.sales.insert("r1", samples.sale())
  state
}

fn edit_sale(edit state: State, change: fn(edit Sale)) { _ = state.sales.update("r1", change) }

// Saves a return of one bottle, and adds it to the sale.
fn return_one(edit state: State) {
  state.returns.insert(("r1", "s1"), samples.one_back())
  edit_sale(edit state, sale => sale.lines[0].returned += 1)
}

test "only a register enters a sale or a return" {
  role = each(Role.all)
  expected = if role is :register { "" } else { "only a register enters a sale or a return" }
  expect broken_rule(with_terms(), role, state => state.sales.insert("r1", samples.sale()))
    == expected
  expect broken_rule(with_sale(), role, return_one) == expected

  // Half of a return breaks another rule too, which is the one that stops a register.
  is_slip = each(true, false)
  rule = broken_rule(with_sale(), role, state => if is_slip {
    state.returns.insert(("r1", "s1"), samples.one_back())
  } else {
    edit_sale(edit state, sale => sale.lines[0].returned = 1)
  })

  expect (rule == "only a register enters a sale or a return") == (role is not :register)
}

test "a return adds just its own units to its sale" {
  change = each(0..5)
  no_such_line = Return { ..samples.one_back(), lines: [ReturnedLine { line: 2, quantity: 1 }] }
  rule = broken_rule(with_sale(), :register, state => {
    return_one(edit state)
    match change {
      0 => edit_sale(edit state, sale => sale.lines[0].returned = 0)
      1 => edit_sale(edit state, sale => sale.lines[0].returned = 2)
      2 => state.returns.insert(("r1", "s2"), samples.one_back())
      3 => state.returns.insert(("r2", "s1"), samples.one_back())
      else => {
        state.returns.put(("r1", "s1"), no_such_line)
        edit_sale(edit state, sale => sale.lines[0].returned = 0)
      }
    }
  })

  expect rule == "a return adds just its own units to its sale"
}

test "units only come back by a saved return" {
  var before = with_sale()
  return_one(edit before)
  returned = each(0, 2)
  rule = broken_rule(before, :register, state => {
    edit_sale(edit state, sale => sale.lines[0].returned = returned)
  })

  expect rule == "units only come back by a saved return"
  expect broken_rule(with_terms(), :register, state => {
    state.sales.insert("r1", samples.sale())
    edit_sale(edit state, sale => sale.lines[0].returned = 1)
  }) == rule
}

test "a return is never edited or removed" {
  var before = with_sale()
  before.returns.insert(("r1", "s1"), samples.one_back())
  rule = broken_rule(before, :register, state => state.returns.remove(("r1", "s1")))
  expect rule == "a return is never edited or removed"
}

test "what was sold, and its deadline, never change" {
  change = each(0..11)
  role = each(Role.register, Role.customs)
  rule = broken_rule(with_sale(), role, state => match change {
    0 => state.sales.remove("r1")
    1 => edit_sale(edit state, sale => sale.lines[0].goods.category = "beer")
    2 => edit_sale(edit state, sale => sale.lines[0].goods.quantity = 9)
    3 => edit_sale(edit state, sale => sale.sold_at -= 1h)
    4 => edit_sale(edit state, sale => sale.register = "till-2")
    5 => edit_sale(edit state, sale => sale.sold_for = samples.flight("LH401"))
    6 => edit_sale(edit state, sale => sale.due_at += 1h)
    7 => edit_sale(edit state, sale => sale.lines[0].goods.unit_price = 1)
    8 => edit_sale(edit state, sale => sale.lines.clear())
    9 => edit_sale(edit state, sale => sale.onward.push(samples.flight("LH410")))
    else => edit_sale(edit state, sale => sale.deadline = march(30))
  })

  // Dropping a line drops its count of returns too, so an earlier rule stops the clerk.
  expect rule
    == if change == 8 and role is :customs {
      "only a register enters a sale or a return"
    } else {
      "what was sold, and its deadline, never change"
    }
}

// The sample sale has 19%, but the rate for its day is now 7%, and that for the next day 21%.
fn with_new_rates(take state: State) -> State {
  state.rates.put(("wine", march(1)), 7)
  state.rates.put(("wine", march(2)), 21)
  state
}

fn by_ann(at: Moment = march(1).start_of_day()) -> Rerating { Rerating { by: "ann", at } }

fn rerate(edit state: State, percent: Percent, rerated: Rerating? = by_ann()) {
  edit_sale(edit state, sale => {
    sale.lines[0].percent = percent
    sale.rerated = rerated
  })
}

test "only the customs clerk rerates a sale" {
  role = each(Role.all)
  expect broken_rule(with_new_rates(with_sale()), role, state => rerate(edit state, 7))
    == if role is :customs { "" } else { "only the customs clerk rerates a sale" }
}

test "a sale's rates only change to those in force on its day" {
  percent: Percent = each(0, 21)
  expect broken_rule(with_new_rates(with_sale()), :customs, state => rerate(edit state, percent))
    == "a sale's rates only change to those in force on its day"
}

test "a sale says who last changed its rates, and when" {
  rule = broken_rule(with_new_rates(with_sale()), :customs, state => match each(0..4) {
    0 => rerate(edit state, 7, none)
    1 => rerate(edit state, 7, Rerating { ..by_ann(), by: "carl" })
    2 => rerate(edit state, 7, by_ann(march(2).start_of_day()))
    else => rerate(edit state, 19)
  })

  expect rule == "a sale says who last changed its rates, and when"
}

fn report(edit state: State, number: Str, given: Report) {
  state.flights.put(samples.flight(number).key(), FlightRow {
    report: given,
    by: "olga",
    at: Moment.epoch(),
  })
}

fn departure(day: Date, destination: Country) -> Report {
  :departed(Departure { at: day.start_of_day(), origin: "DE", destination })
}

test "only operations staff enter flights and rebookings" {
  role = each(Role.all)
  expected = if role is :operations {
    ""
  } else {
    "only operations staff enter flights and rebookings"
  }

  expect broken_rule(State {}, role, state => report(edit state, "LH400", :canceled)) == expected
  moved = Rebooking { to: samples.flight("LH400"), by: "olga", at: Moment.epoch() }
  expect broken_rule(
    with_sale(),
    role,
    state => edit_sale(edit state, sale => sale.rebookings.push(moved)),
  ) == expected
}

test "a new departure is near its flight's scheduled date" {
  rule = "a new departure is near its flight's scheduled date"
  destination: Country = each("US", "DE")
  var before = State {}
  if each(true, false) { report(edit before, "LH400", departure(march(20), "US")) }
  for (days_late, expected) in [(-2, rule), (-1, ""), (3, ""), (4, rule)] {
    given = departure(march(1).plus_days(days_late) else panic("too far"), destination)
    expect broken_rule(before, :operations, state => report(edit state, "LH400", given)) == expected
  }
}

test "a new departure is domestic just if it stays in the territory" {
  rule = "a new departure is domestic just if it stays in the territory"
  var before = State {}
  before.territories.put(march(2), ["FR"])
  to_france = Departure { at: march(2).start_of_day(), origin: "DE", destination: "FR" }
  for (left, expected) in [
    (to_france, rule),
    (Departure { ..to_france, is_listed: true }, ""),
    (Departure { ..to_france, is_listed: true, at: to_france.at - 1ms }, rule),
    (Departure { ..to_france, is_listed: true, destination: "US" }, rule),
    (Departure { ..to_france, origin: "AT", destination: "DE" }, rule),
    (Departure { ..to_france, origin: "US", destination: "US" }, rule),
  ] {
    expect broken_rule(before, :operations, state => report(edit state, "LH400", :departed(left)))
      == expected
  }
}

test "no departure replaces a cancellation or a rebooking" {
  moved: Report = :rebooked(samples.flight("LH401"))
  earlier = each(Report.canceled, moved, departure(march(1), "US"))
  given = each(Report.canceled, moved, departure(march(2), "US"), departure(march(2), "DE"))
  var before = State {}
  report(edit before, "LH400", earlier)
  expect broken_rule(before, :operations, state => report(edit state, "LH400", given))
    == if given is :departed(_) and earlier is :canceled | :rebooked(_) {
      "no departure replaces a cancellation or a rebooking"
    } else {
      ""
    }
}

test "a sale is cleared just if its journey left the territory after it" {
  february = Date { year: 2027, month: 2, day: 28 }
  given = each(Report.canceled, departure(march(2), "DE"), departure(february, "US"))
  rule = broken_rule(with_sale(), :operations, state => {
    report(edit state, "LH400", given)
    edit_sale(edit state, sale => sale.proof = :exported_at(march(2).start_of_day()))
  })

  expect rule == "a sale is cleared just if its journey left the territory after it"
}

// LH400's passengers were moved to LH401 and then to LH402, which left the country, as LH403 did.
fn with_rebooked_flights() -> State {
  var state = with_terms()
  report(edit state, "LH400", :rebooked(samples.flight("LH401")))
  report(edit state, "LH401", :rebooked(samples.flight("LH402")))
  for number in ["LH402", "LH403"] { report(edit state, number, departure(march(2), "US")) }
  state
}

fn rule_against_route(numbers: Str, proof: flight.Proof) -> Text {
  route = numbers.words().map(number => samples.flight(number))
  broken_rule(with_rebooked_flights(), :register, state => {
    state.sales.insert("r1", Sale { ..samples.sale(), route, proof })
  })
}

test "a sale's route follows each rebooking, from its booked flight to the end" {
  left: flight.Proof = :exported_at(march(2).start_of_day())
  expect rule_against_route("LH400 LH401 LH402", left) == ""

  rule = "a sale is cleared just if its journey left the territory after it"
  for numbers in [
    "",
    "LH401 LH402",
    "LH400 LH402",
    "LH400 LH401 LH403",
    "LH400 LH401 LH402 LH403",
  ] {
    expect rule_against_route(numbers, left) == rule
  }

  expect rule_against_route("LH400 LH401", :missing(:canceled)) == rule
  expect rule_against_route("LH400 LH401 LH402", :exported_at(march(3).start_of_day())) == rule
}

// The sample sale goes to Munich on LH100, and then on by LH401, which was rebooked to LH402.
fn with_connection() -> (State, Sale) {
  var state = with_rebooked_flights()
  report(edit state, "LH100", departure(march(1), "DE"))
  sale = Sale {
    ..samples.sale(),
    sold_for: samples.flight("LH100"),
    onward: [samples.flight("LH401")],
    route: [samples.flight("LH100")],
    onward_routes: [[samples.flight("LH401"), samples.flight("LH402")]],
    proof: :exported_at(march(2).start_of_day()),
    deciding_leg: 2,
  }

  (state, sale)
}

test "an onward flight only clears a sale that's booked on it, and got there" {
  (state, sale) = with_connection()
  expect broken_rule(state, :register, after => after.sales.insert("r1", sale)) == ""

  var before = state, wrong = sale
  match each(0..8) {
    0 => report(edit before, "LH100", :canceled)
    1 => report(edit before, "LH100", departure(march(2), "DE"))
    2 => report(edit before, "LH100", departure(march(1), "CH"))
    3 => wrong.onward.clear()
    4 => wrong.onward.push(samples.flight("LH403"))
    5 => wrong.onward_routes[0][1] = samples.flight("LH403")
    6 => wrong.deciding_leg = 1
    else => wrong.proof = :missing(:missed_connection)
  }

  expect broken_rule(before, :register, after => after.sales.insert("r1", wrong))
    == "a sale is cleared just if its journey left the territory after it"
}

test "a rebooked passenger only has the onward flights of their rebooking" {
  var before = with_connection().0
  sale = with_connection().1
  before.sales.insert("r1", sale)
  rule = "a sale is cleared just if its journey left the territory after it"
  for (onward, expected) in [(sale.onward, ""), (List<Flight>(), rule)] {
    moved = Rebooking { to: sale.sold_for, onward, by: "olga", at: Moment.epoch() }
    expect broken_rule(before, :operations, state => {
      edit_sale(edit state, saved => saved.rebookings.push(moved))
    }) == expected
  }
}

test "a report reaches a sale by any flight of any leg" {
  var before = with_connection().0
  before.sales.insert("r1", with_connection().1)
  number = each("LH100", "LH401", "LH402")
  expect broken_rule(before, :operations, state => report(edit state, number, :canceled))
    == "a flight's report reaches all of its sales"
}

test "a rebooked passenger isn't cleared by the flight that they were sold for" {
  var before = State {}
  report(edit before, "LH400", departure(march(2), "US"))
  before.sales.insert("r1", Sale { ..samples.sale(), proof: :exported_at(march(2).start_of_day()) })
  moved = Rebooking { to: samples.flight("LH401"), by: "olga", at: Moment.epoch() }
  rule = broken_rule(before, :operations, state => {
    edit_sale(edit state, sale => sale.rebookings.push(moved))
  })

  expect rule == "a sale is cleared just if its journey left the territory after it"
}

test "a flight's report reaches all of its sales" {
  given = each(departure(march(2), "US"), Report.rebooked(samples.flight("LH402")))
  rule = broken_rule(with_sale(), :operations, state => report(edit state, "LH400", given))
  expect rule == "a flight's report reaches all of its sales"
}

test "a sale isn't overdue before its deadline ends" {
  rule = broken_rule(
    with_sale(),
    :customs,
    state => edit_sale(edit state, sale => sale.is_overdue = true),
  )
  expect rule == "a sale is overdue from the end of its deadline, and no sooner"
}

test "a sale that's saved once its deadline has ended is overdue, and stays so" {
  rule = "a sale is overdue from the end of its deadline, and no sooner"
  due_at = samples.sale().due_at
  for (now, expected) in [(due_at - 1ms, ""), (due_at, rule)] {
    expect broken_rule_at(
      now,
      with_terms(),
      :register,
      state => state.sales.insert("r1", samples.sale()),
    ) == expected
  }

  expect broken_rule(
    with_taxed_sale(),
    :customs,
    state => edit_sale(edit state, sale => sale.is_overdue = false),
  ) == rule
}

// An entry that charges the sample sale in full.
fn charge() -> Entry {
  overdue = Sale { ..samples.sale(), is_overdue: true }
  lines = ledger.difference(none, overdue)
  Entry {
    receipt: "r1",
    due_in: overdue.due_in(),
    cause: :deadline,
    by: "",
    at: Moment.epoch(),
    lines,
  }
}

// The entry that follows `charge` if one bottle comes back.
fn refund() -> Entry {
  overdue = Sale { ..samples.sale(), is_overdue: true }
  var later = copy overdue
  later.lines[0].returned = 1
  Entry { ..charge(), cause: :goods_returned, lines: ledger.difference(overdue, later) }
}

fn with_taxed_sale() -> State {
  var state = State {}
  state.sales.insert("r1", Sale { ..samples.sale(), is_overdue: true })
  state.entries.insert((charge().due_in, "e1"), charge())
  state
}

test "a sale's entries add up to its tax" {
  change = each(0..2)
  rule = broken_rule(with_taxed_sale(), :register, state => match change {
    0 => state.entries.insert((charge().due_in, "e2"), charge())
    else => return_one(edit state)
  })

  expect rule == "a sale's entries add up to its tax"
}

test "an entry is never edited or removed" {
  rule = broken_rule(with_taxed_sale(), :customs, state => {
    state.entries.put((charge().due_in, "e1"), Entry { ..charge(), by: "carl" })
  })

  expect rule == "an entry is never edited or removed"
}

test "a closed month's statement never changes" {
  var before = with_taxed_sale()
  before.closed_through = charge().due_in
  rule = broken_rule(before, :register, state => {
    return_one(edit state)
    state.entries.insert((refund().due_in, "e2"), refund())
  })

  expect rule == "a closed month's statement never changes"
}

fn month(number: Int) -> YearMonth { YearMonth { year: 2027, month: number } }

// On May 5, a bottle comes back from a sale whose tax fell due in March.
const may_5 = Date { year: 2027, month: 5, day: 5 }.start_of_day()

fn rule_against_refund(closed_through: Int, entered_in: Int, entry: Entry) -> Text {
  before = State { ..with_taxed_sale(), closed_through: month(closed_through) }
  broken_rule_at(may_5, before, :register, state => {
    return_one(edit state)
    state.entries.insert((month(entered_in), "e2"), entry)
  })
}

test "an entry is in the month that its tax fell due, or if that's closed, the current one" {
  rule = "an entry is in the month that its tax fell due, or if that's closed, the current one"
  entry = Entry { ..refund(), at: may_5 }

  // If May is closed, the clock has been set back.
  for (closed_through, right_month) in [(1, 3), (3, 5), (4, 5), (5, 6)] {
    for entered_in in closed_through + 1..=7 {
      expect rule_against_refund(closed_through, entered_in, entry)
        == if entered_in == right_month { "" } else { rule }
    }
  }

  // It can't pass an adjustment off as tax that fell due in May, or be given another time.
  expect rule_against_refund(3, 5, Entry { ..entry, due_in: month(5) }) == rule
  expect rule_against_refund(3, 5, Entry { ..entry, at: may_5 - 1h }) == rule
}

test "an entry has its sale's own categories and rates" {
  var entry = Entry { ..refund(), at: may_5 }
  match each(0..3) {
    0 => entry.lines[0].category = "beer"
    1 => entry.lines[0].percent = 7
    else => entry.lines[0].line = 2
  }

  expect rule_against_refund(3, 5, entry) == "an entry has its sale's own categories and rates"
}

test "a rerating's entry has only the sale's old and new rates" {
  before = with_new_rates(with_taxed_sale())
  var after = copy before
  rerate(edit after, 7, by_ann(may_5))
  lines = ledger.difference(before.sales.get("r1"), after.sales.get("r1") else panic("it's there"))

  var entry = Entry { ..charge(), at: may_5, lines }
  is_wrong = each(true, false)
  if is_wrong { entry.lines[each(0, 1)].percent = 21 }
  rule = broken_rule_at(may_5, before, :customs, state => {
    rerate(edit state, 7, by_ann(may_5))
    state.entries.insert((entry.due_in, "e2"), entry)
  })

  expect rule == if is_wrong { "an entry has its sale's own categories and rates" } else { "" }
}

test "a closed month never reopens" {
  before = State { closed_through: march(1).year_month() }
  earlier = each(none, some(YearMonth { year: 2027, month: 2 }))
  expect broken_rule(before, :customs, state => state.closed_through = earlier)
    == "a closed month never reopens"
}

test "only the customs clerk closes a month" {
  role = each(Role.all)
  expected = if role is :customs { "" } else { "only the customs clerk closes a month" }
  expect broken_rule(State {}, role, state => state.closed_through = month(2)) == expected
}

test "a month only closes once it has ended" {
  expect broken_rule(State {}, :customs, state => state.closed_through = month(each(3, 4)))
    == "a month only closes once it has ended"
}

import time { Date }
import ../flight { Flight, Report }
import ../sale { Rebooking, Sale }
import ../samples { march }
import ./trial { broken_rule, departure, edit_sale, report, with_sale, with_terms }

test "a sale is cleared just if its journey left the territory after it" {
  february = Date { year: 2027, month: 2, day: 28 }
  given = each(Report.canceled, departure(march(2), "DE"), departure(february, "US"))
  rule = broken_rule(with_sale(), :operations, state => {
    report(edit state, "LH400", given)
    edit_sale(edit state, sale => sale.proof = :exported_at(march(2).start_of_day()))
  })

  expect rule == "a sale is cleared just if its journey left the territory after it"
}

// LH400's passengers were moved to LH401 and then to LH402, which left the country, as LH403 did.
fn with_rebooked_flights() -> State {
  var state = with_terms()
  report(edit state, "LH400", :rebooked(samples.flight("LH401")))
  report(edit state, "LH401", :rebooked(samples.flight("LH402")))
  for number in ["LH402", "LH403"] { report(edit state, number, departure(march(2), "US")) }
  state
}

fn rule_against_route(numbers: Str, proof: flight.Proof) -> Text {
  route = numbers.words().map(number => samples.flight(number))
  broken_rule(with_rebooked_flights(), :register, state => {
    state.sales.insert("r1", Sale { ..samples.sale(), route, proof })
  })
}

test "a sale's route follows each rebooking, from its booked flight to the end" {
  left: flight.Proof = :exported_at(march(2).start_of_day())
  expect rule_against_route("LH400 LH401 LH402", left) == ""

  rule = "a sale is cleared just if its journey left the territory after it"
  for numbers in [
    "",
    "LH401 LH402",
    "LH400 LH402",
    "LH400 LH401 LH403",
    "LH400 LH401 LH402 LH403",
  ] {
    expect rule_against_route(numbers, left) == rule
  }

  expect rule_against_route("LH400 LH401", :missing(:canceled)) == rule
  expect rule_against_route("LH400 LH401 LH402", :exported_at(march(3).start_of_day())) == rule
}

// The sample sale goes to Munich on LH100, and then on by LH401, which was rebooked to LH402.
fn with_connection() -> (State, Sale) {
  var state = with_rebooked_flights()
  report(edit state, "LH100", departure(march(1), "DE"))
  sale = Sale {
    ..samples.sale(),
    sold_for: samples.flight("LH100"),
    onward: [samples.flight("LH401")],
    route: [samples.flight("LH100")],
    onward_routes: [[samples.flight("LH401"), samples.flight("LH402")]],
    proof: :exported_at(march(2).start_of_day()),
    deciding_leg: 2,
  }

  (state, sale)
}

test "an onward flight only clears a sale that's booked on it, and got there" {
  (state, sale) = with_connection()
  expect broken_rule(state, :register, after => after.sales.insert("r1", sale)) == ""

  var before = state, wrong = sale
  match each(0..8) {
    0 => report(edit before, "LH100", :canceled)
    1 => report(edit before, "LH100", departure(march(2), "DE"))
    2 => report(edit before, "LH100", departure(march(1), "CH"))
    3 => wrong.onward.clear()
    4 => wrong.onward.push(samples.flight("LH403"))
    5 => wrong.onward_routes[0][1] = samples.flight("LH403")
    6 => wrong.deciding_leg = 1
    else => wrong.proof = :missing(:missed_connection)
  }

  expect broken_rule(before, :register, after => after.sales.insert("r1", wrong))
    == "a sale is cleared just if its journey left the territory after it"
}

test "a rebooked passenger only has the onward flights of their rebooking" {
  var before = with_connection().0
  sale = with_connection().1
  before.sales.insert("r1", sale)
  rule = "a sale is cleared just if its journey left the territory after it"
  for (onward, expected) in [(sale.onward, ""), (List<Flight>(), rule)] {
    moved = Rebooking { to: sale.sold_for, onward, by: "olga", at: Moment.epoch() }
    expect broken_rule(before, :operations, state => {
      edit_sale(edit state, saved => saved.rebookings.push(moved))
    }) == expected
  }
}

test "a rebooked passenger isn't cleared by the flight that they were sold for" {
  var before = State {}
  report(edit before, "LH400", departure(march(2), "US"))
  before.sales.insert("r1", Sale { ..samples.sale(), proof: :exported_at(march(2).start_of_day()) })
  moved = Rebooking { to: samples.flight("LH401"), by: "olga", at: Moment.epoch() }
  rule = broken_rule(before, :operations, state => {
    edit_sale(edit state, sale => sale.rebookings.push(moved))
  })

  expect rule == "a sale is cleared just if its journey left the territory after it"
}

test "a flight's report reaches all of its sales" {
  given = each(departure(march(2), "US"), Report.rebooked(samples.flight("LH402")))
  rule = broken_rule(with_sale(), :operations, state => report(edit state, "LH400", given))
  expect rule == "a flight's report reaches all of its sales"
}

test "a report reaches a sale by any flight of any leg" {
  var before = with_connection().0
  before.sales.insert("r1", with_connection().1)
  number = each("LH100", "LH401", "LH402")
  expect broken_rule(before, :operations, state => report(edit state, number, :canceled))
    == "a flight's report reaches all of its sales"
}

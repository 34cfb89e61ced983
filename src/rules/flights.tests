import ../country { Country }
import ../flight { Departure, Report }
import ../samples { march }
import ./trial { broken_rule, departure, report }

test "a new departure is near its flight's scheduled date" {
  rule = "a new departure is near its flight's scheduled date"
  destination: Country = each("US", "DE")
  var before = State {}
  if each(true, false) { report(edit before, "LH400", departure(march(20), "US")) }
  for (days_late, expected) in [(-2, rule), (-1, ""), (3, ""), (4, rule)] {
    given = departure(march(1).plus_days(days_late) else panic("too far"), destination)
    expect broken_rule(before, :operations, state => report(edit state, "LH400", given)) == expected
  }
}

test "a new departure is domestic just if it stays in the territory" {
  rule = "a new departure is domestic just if it stays in the territory"
  var before = State {}
  before.territories.put(march(2), ["FR"])
  to_france = Departure { at: march(2).start_of_day(), origin: "DE", destination: "FR" }
  for (left, expected) in [
    (to_france, rule),
    (Departure { ..to_france, is_listed: true }, ""),
    (Departure { ..to_france, is_listed: true, at: to_france.at - 1ms }, rule),
    (Departure { ..to_france, is_listed: true, destination: "US" }, rule),
    (Departure { ..to_france, origin: "AT", destination: "DE" }, rule),
    (Departure { ..to_france, origin: "US", destination: "US" }, rule),
  ] {
    expect broken_rule(before, :operations, state => report(edit state, "LH400", :departed(left)))
      == expected
  }
}

test "no departure replaces a cancellation or a rebooking" {
  moved: Report = :rebooked(samples.flight("LH401"))
  earlier = each(Report.canceled, moved, departure(march(1), "US"))
  given = each(Report.canceled, moved, departure(march(2), "US"), departure(march(2), "DE"))
  var before = State {}
  report(edit before, "LH400", earlier)
  expect broken_rule(before, :operations, state => report(edit state, "LH400", given))
    == if given is :departed(_) and earlier is :canceled | :rebooked(_) {
      "no departure replaces a cancellation or a rebooking"
    } else {
      ""
    }
}

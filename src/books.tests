import time { Date }
import zone { Zone }
import ./access { Role }
import ./samples { march }

fn home() -> Airport { Airport { country: "DE", zone: Zone.new_utc() } }

with settings.Given = settings.give(home())

test "a month can't close until the job has reached all that fell due in it" {
  april = Date { year: 2027, month: 4, day: 2 }
  var state = State {}, tx = saved_state.fake_tx("carl", april.start_of_day(), Role.customs.number)
  state.sales.insert("r1", Sale { ..samples.sale(), deadline: march(30) })
  state.sales.insert("due-in-april", Sale { ..samples.sale(), deadline: march(31) })
  expect close_month(edit state, edit tx, march(1).year_month()) fails error.Error {
    status: 409,
    ..,
  }

  fall_due(edit state, edit tx, "r1")
  close_month(edit state, edit tx, march(1).year_month())
  expect state.closed_through == march(1).year_month()
}

test "a misdated departure that's already saved stands until it's replaced or withdrawn" {
  lh400 = samples.flight("LH400")
  now = march(20).start_of_day()
  misdated: Report = :departed(flight.Departure { at: now, origin: "DE", destination: "US" })
  var state = State {}, tx = saved_state.fake_tx("olga", now, Role.operations.number)
  state.flights.put(lh400.key(), FlightRow { report: misdated, by: "olga", at: now })
  state.sales.insert("r1", Sale { ..samples.sale(), proof: :exported_at(now) })

  // Neither the rules nor a later change to its sale look at it again.
  before = copy state
  report_flight(edit state, edit tx, home(), samples.flight("LH1"), :rebooked(lh400))
  _ = rebook(edit state, edit tx, "r1", samples.flight("LH1"))
  expect report_flight(edit state, edit tx, home(), lh400, misdated) fails error.Error {
    status: 400,
    ..,
  }

  saved_state.run_rules(before, state, edit tx)
  expect tx.broken_rule is none and state.sales.get("r1")?.standing() == :exported

  if each(true, false) {
    report_flight(edit state, edit tx, home(), lh400, :canceled)
  } else {
    withdraw_report(edit state, edit tx, lh400)
  }

  saved_state.run_rules(before, state, edit tx)
  expect tx.broken_rule is none and state.sales.get("r1")?.standing() == :taxable
}

// The flight that each flight's passengers were moved to, by their numbers.
type Moves = Map<Int, Int>

// Why the moves can't stand, or "" if they can. This follows them from every flight.
fn fault_in(moves: Moves) -> Str {
  var longest = 0
  for first, _ in moves {
    var count = 0, last = first
    while moves.get(last) is some(next) {
      if count == moves.size { return "circular" }
      count += 1
      last = next
    }

    longest = max(longest, count)
  }

  if longest > 100 { "too_many_rebookings" } else { "" }
}

// Moves a flight's passengers, or with no `to` just cancels it. Returns a refusal's code, or "".
fn try_move(edit state: State, from: Int, to: Int?) -> Text {
  var tx = saved_state.fake_tx("olga", march(1).start_of_day(), Role.operations.number)
  report: Report = if to is some(next) { :rebooked(samples.flight("LH{next}")) } else { :canceled }
  report_flight(edit state, edit tx, home(), samples.flight("LH{from}"), report) catch e {
    return e.code
  }

  ""
}

// These are the ends and the middle of a chain from LH0 to LH100, and two flights outside it.
const spots: List<Int> = [0, 100, 200, 201, 50, 51]
type Spot = Int where 0 <= it <= 5

test "a flight is rebooked unless that makes a circle, or over 100 moves in a row" (
  steps: List<(Spot, Spot?)>,
) {
  var state = State {}, moves = Moves()
  for from in 0..100 {
    expect try_move(edit state, from, from + 1) == ""
    moves[from] = from + 1
  }

  for (from, to) in steps.map(step => (spots[step.0], step.1.map(spot => spots[spot]))) {
    var wanted = copy moves
    if to is some(next) { wanted[from] = next } else { _ = wanted.swap_remove(from) }
    fault = fault_in(wanted)
    expect try_move(edit state, from, to) == fault
    if fault == "" { moves = wanted }
  }
}

import settings
import time { Date }
import zone { Zone }
import ./access { Role }
import ./country { Country }
import ./samples { march }

fn home() -> Airport { Airport { country: "DE", zone: Zone.new_utc() } }

with settings.Given = settings.give(home())

test "a month can't close until the job has reached all that fell due in it" {
  april = Date { year: 2027, month: 4, day: 2 }
  var state = State {}, tx = saved_state.fake_tx("carl", april.start_of_day(), Role.customs.number)
  state.sales.insert("r1", Sale { ..samples.sale(), deadline: march(30) })
  state.sales.insert("due-in-april", Sale { ..samples.sale(), deadline: march(31) })
  expect close_month(edit state, edit tx, home(), march(1).year_month()) fails error.Error {
    status: 409,
    ..,
  }

  fall_due(edit state, edit tx, home(), "r1")
  close_month(edit state, edit tx, home(), march(1).year_month())
  expect state.closed_through == march(1).year_month()
}

test "a misdated departure that's already saved stands until it's replaced or withdrawn" {
  lh400 = samples.flight("LH400")
  now = march(20).start_of_day()
  misdated: Report = :departed(flight.Departure { at: now, origin: "DE", destination: "US" })
  var state = State {}, tx = saved_state.fake_tx("olga", now, Role.operations.number)
  state.flights.put(lh400.key(), FlightRow { report: misdated, by: "olga", at: now })
  state.sales.insert("r1", Sale { ..samples.sale(), proof: :exported_at(now) })

  // Neither the rules nor a later change to its sale look at it again.
  before = copy state
  report_flight(edit state, edit tx, home(), samples.flight("LH1"), :rebooked(lh400))
  _ = rebook(edit state, edit tx, home(), "r1", NewRebooking { to: samples.flight("LH1") })
  expect report_flight(edit state, edit tx, home(), lh400, misdated) fails error.Error {
    status: 400,
    ..,
  }

  saved_state.run_rules(before, state, edit tx)
  expect tx.broken_rule is none and state.sales.get("r1")?.standing() == :exported

  if each(true, false) {
    report_flight(edit state, edit tx, home(), lh400, :canceled)
  } else {
    withdraw_report(edit state, edit tx, home(), lh400)
  }

  saved_state.run_rules(before, state, edit tx)
  expect tx.broken_rule is none and state.sales.get("r1")?.standing() == :taxable
}

test "a sale that's rerated before the job reaches it falls due once, at its new rate" {
  now = samples.sale().due_at
  var state = State {}, tx = saved_state.fake_tx("carl", now, Role.customs.number)
  state.sales.insert("r1", samples.sale())
  state.rates.put(("wine", march(1)), 19)
  rerate(edit state, edit tx, home(), "r1")
  expect state.sales.get("r1") == samples.sale()

  state.rates.put(("wine", march(1)), 7)
  before = copy state
  rerate(edit state, edit tx, home(), "r1")
  saved_state.run_rules(before, state, edit tx)
  expect tx.broken_rule is none and state.sales.get("r1")?.standing() == :taxable

  fall_due(edit state, edit tx, home(), "r1")
  expect state.entries.all().values().map(entry => entry.tax()) == [2.10]
}

// A new `TIME_ZONE` can move a sale to the day before its category's first rate.
test "a sale isn't rerated at all if one of its lines has no rate" {
  var sale = samples.sale()
  sale.lines.push(sale.lines[0])
  sale.lines[1].goods.category = "gin"

  var state = State {}, tx = saved_state.fake_tx("carl", sale.sold_at, Role.customs.number)
  state.sales.insert("r1", sale)
  state.rates.put(("wine", march(1)), 7)
  state.rates.put(("gin", march(2)), 19)
  expect rerate(edit state, edit tx, home(), "r1") fails error.Error { status: 409, .. }
  expect state.sales.get("r1") == sale
}

// The flight that each flight's passengers were moved to, by their numbers.
type Moves = Map<Int, Int>

// Why the moves can't stand, or "" if they can. This follows them from every flight.
fn fault_in(moves: Moves) -> Str {
  var longest = 0
  for first, _ in moves {
    var count = 0, last = first
    while moves.get(last) is some(next) {
      if count == moves.size { return "circular" }
      count += 1
      last = next
    }

    longest = max(longest, count)
  }

  if longest > 100 { "too_many_rebookings" } else { "" }
}

// Moves a flight's passengers, or with no `to` just cancels it. Returns a refusal's code, or "".
fn try_move(edit state: State, from: Int, to: Int?) -> Text {
  var tx = saved_state.fake_tx("olga", march(1).start_of_day(), Role.operations.number)
  report: Report = if to is some(next) { :rebooked(samples.flight("LH{next}")) } else { :canceled }
  report_flight(edit state, edit tx, home(), samples.flight("LH{from}"), report) catch e {
    return e.code
  }

  ""
}

// These are the ends and the middle of a chain from LH0 to LH100, and two flights outside it.
const spots: List<Int> = [0, 100, 200, 201, 50, 51]
type Spot = Int where 0 <= it <= 5

test "a flight is rebooked unless that makes a circle, or over 100 moves in a row" (
  steps: List<(Spot, Spot?)>,
) {
  var state = State {}, moves = Moves()
  for from in 0..100 {
    expect try_move(edit state, from, from + 1) == ""
    moves[from] = from + 1
  }

  for (from, to) in steps.map(step => (spots[step.0], step.1.map(spot => spots[spot]))) {
    var wanted = copy moves
    if to is some(next) { wanted[from] = next } else { _ = wanted.swap_remove(from) }
    fault = fault_in(wanted)
    expect try_move(edit state, from, to) == fault
    if fault == "" { moves = wanted }
  }
}

// These are counted from the sample sale, so a return or a departure may come before it.
type Hours = Int where -1 <= it <= 3
type Few = Int where 1 <= it <= 3

data Slip { number: Few, quantity: Few, at: Hours }
type News = abroad(Hours) | domestic(Hours) | canceled | moved | passenger_moved | withdrawn

fn after_sale(hours: Hours) -> Moment { samples.sale().sold_at + 1h * hours }

fn departure(at: Hours, destination: Country) -> Report {
  :departed(flight.Departure { at: after_sale(at), origin: "DE", destination })
}

// Those who are moved go on LH401.
fn enter_news(edit state: State, edit tx: Tx, news: News) {
  (lh400, lh401) = (samples.flight("LH400"), samples.flight("LH401"))
  report: Report = match news {
    :abroad(at) => departure(at, "US")
    :domestic(at) => departure(at, "DE")
    :canceled => :canceled
    :moved => :rebooked(lh401)
    :passenger_moved => {
      _ = rebook(edit state, edit tx, home(), "r1", NewRebooking { to: lh401 })
      return
    }
    :withdrawn => {
      if state.report_of(lh400) is not none { withdraw_report(edit state, edit tx, home(), lh400) }
      return
    }
  }

  if report is :departed(_) and state.report_of(lh400) is some(:canceled | :rebooked(_)) {
    withdraw_report(edit state, edit tx, home(), lh400)
  }

  report_flight(edit state, edit tx, home(), lh400, report)
}

// Returns each one's outcome, or the code that it's refused with.
fn enter_slips(edit state: State, edit tx: Tx, slips: [Slip]) -> List<Text> {
  slips.map(slip => {
    lines: ReturnedLines = [ReturnedLine { line: 1, quantity: slip.quantity }]
    new = NewReturn { returned_at: after_sale(slip.at), lines }
    outcome = take_back(edit state, edit tx, home(), "r1", "s{slip.number}", new) catch e {
      return "{e.code}"
    }

    "{outcome}"
  })
}

test "returns and news of a flight come to the same, in whichever order they're entered" (
  earlier: News,
  news: News,
  slips: List<Slip>,
  is_overdue: Bool,
) {
  now = march(if is_overdue { 20 } else { 2 }).start_of_day()
  ends = List.filled_by(slips.size + 1, place => {
    var state = State {}, tx = saved_state.fake_tx("ann", now, Role.operations.number)
    settle(edit state, edit tx, home().month_of(now), :sale, "r1", samples.sale())
    report_flight(edit state, edit tx, home(), samples.flight("LH401"), departure(1, "US"))
    enter_news(edit state, edit tx, earlier)

    var answers = enter_slips(edit state, edit tx, slips[..place])
    enter_news(edit state, edit tx, news)
    answers += enter_slips(edit state, edit tx, slips[place..])

    sold = state.sales.get("r1") else panic("it was saved")
    charged = state.entries.all().values().sum(entry => entry.tax())
    (answers, sold.units(sold.lines[0]), sold.tax(), charged)
  })

  for end in ends { expect end == ends[0] }
}

// LH0 to LH3 are the legs of a journey, and LH4 may replace one. Each of the five has one of these.
type Fate = abroad(Hours) | domestic(Hours) | on_time | canceled | moved_to_next | unknown

fn enter_fate(edit state: State, edit tx: Tx, number: Int, fate: Fate) {
  report: Report = match fate {
    :abroad(at) => departure(at, "US")
    :domestic(at) => departure(at, "DE")
    :on_time => departure(min(number, 3), if number < 3 { "DE" } else { "US" })
    :canceled => :canceled
    :moved_to_next => :rebooked(samples.flight("LH{number + 1}"))
    :unknown => return
  }

  report_flight(edit state, edit tx, home(), samples.flight("LH{number}"), report)
}

test "a sale and its legs' reports come to the same, in whichever order they're entered" (
  fates: [Fate; 5],
  onward_count: Few,
  ranks: [u8; 5],
  is_overdue: Bool,
) {
  now = march(if is_overdue { 20 } else { 2 }).start_of_day()
  onward = List.filled_by(onward_count, at => samples.flight("LH{at + 1}"))
  sale = Sale { ..samples.sale(), sold_for: samples.flight("LH0"), onward }

  in_order: List<Int> = [0, 1, 2, 3, 4]
  orders = [in_order, in_order.reversed(), in_order.sorted_by(number => ranks[number])]
  ends = orders.flat_map(order => List.filled_by(6, place => {
    var state = State {}, tx = saved_state.fake_tx("ann", now, Role.operations.number)
    for number in order[..place] { enter_fate(edit state, edit tx, number, fates[number]) }
    settle(edit state, edit tx, home().month_of(now), :sale, "r1", sale)
    for number in order[place..] { enter_fate(edit state, edit tx, number, fates[number]) }

    (state.sales.get("r1"), state.entries.all().values().sum(entry => entry.tax()))
  }))

  for end in ends { expect end == ends[0] }
}

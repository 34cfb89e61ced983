// The changes that routes and jobs make to the books. Each one fails if it's refused. Each is
// handed the airport, since a claim can name a parameter but can't read the settings.
import error
import json { Json }
import time { Date, YearMonth }
import server/saved_state { Tx }
import ./airport { Airport }
import ./flight { are_distinct, Flight, Onward, Report }
import ./ledger { Cause, Entry }
import ./rules/entries { all_adds_up }
import ./rules/flights { is_near_schedule }
import ./rules/months { is_in_right_month }
import ./sale { Goods, Line, Rebooking, Rerating, Return, ReturnedLine, Sale, Standing }
import ./state { a_booking_has_one_journey, FlightRow, other_flights_dont_matter, State }
import ./tax { Percent, Price }

// Whether a request changed anything, or only repeated one that was already saved.
pub type Outcome = saved | repeated

fn follow_journey(state: State, edit sale: Sale) {
  claim state.has_true_proof(sale)
  claim sale == Sale {
    ..old sale,
    route: sale.route,
    onward_routes: sale.onward_routes,
    proof: sale.proof,
    deciding_leg: sale.deciding_leg,
  }

  sale.set_routes(sale.booked().map(first => state.route_from(first)))
  (proof, deciding_leg) = state.read_legs(sale)
  sale.proof = proof
  sale.deciding_leg = deciding_leg
}

// Saves a sale, after bringing it up to date with its flights and the clock. Every change to a sale
// ends here, so it doesn't matter whether a sale or its flights are entered first.
fn settle(
  edit state: State,
  edit tx: Tx,
  this_month: YearMonth,
  cause: Cause,
  receipt: Str,
  take sale: Sale,
) {
  follow_journey(state, edit sale)
  if tx.now >= sale.due_at { sale.is_overdue = true }

  lines = ledger.difference(state.sales.get(receipt), sale)
  if not lines.is_empty() {
    entry = Entry { receipt, due_in: sale.due_in(), cause, by: tx.user_id, at: tx.now, lines }
    month = ledger.month_for(entry.due_in, state.closed_through, this_month)
    state.entries.insert((month, tx.new_id()), entry)
  }

  state.sales.put(receipt, sale)
}

// Callers' clocks may be a little ahead of ours.
fn check_has_happened(moment: Moment, now: Moment) {
  if moment > now + 5m {
    fail error.bad_request("that time is in the future", code: "in_future")
  }
}

pub type Basket = List<Goods> where 1 <= it.size <= 200, "must have 1 to 200 lines"

pub data NewSale is Json { sold_at: Moment, flight: Flight, onward: Onward = [], lines: Basket }
  where are_distinct(flight, onward), "a journey can't name a flight twice"

pub fn sell(
  edit state: State,
  edit tx: Tx,
  airport: Airport,
  receipt: Str,
  new: NewSale,
) -> Outcome {
  claim if succeeds {
    state.sales.row(receipt) is some(saved) and is_as_sent(saved, tx.user_id, new)
  }

  // A sale that's sent twice counts once, and no other can take its number.
  claim if (old state.sales).row(receipt) is some(earlier) {
    identical(state, old state) and succeeds == is_as_sent(earlier, tx.user_id, new)
  }

  if state.sales.get(receipt) is some(earlier) {
    if is_repeat(earlier, tx.user_id, new) { return :repeated }
    fail error.conflict("another sale has that receipt number", code: "receipt_taken")
  }

  check_has_happened(new.sold_at, tx.now)
  if Price.of(new.lines.sum(goods => goods.unit_price * goods.quantity)) is none {
    fail error.bad_request("a sale can't be worth over 1,000,000,000", code: "too_valuable")
  }

  day = airport.day_of(new.sold_at)
  proof_days = state.proof_days_on(day)
    else fail error.conflict("no deadline is in force on the day of the sale", code: "no_deadline")
  deadline = day.plus_days(proof_days) else panic("the year 9999 is far off")
  lines = new.lines.map(goods => Line { goods, percent: rate_for(state, goods, day) })
  sale = Sale {
    register: tx.user_id,
    sold_at: new.sold_at,
    sold_for: new.flight,
    onward: new.onward,
    deadline,
    due_at: airport.end_of(deadline),
    lines,
  }

  settle(edit state, edit tx, airport.month_of(tx.now), :sale, receipt, sale)
  :saved
}

fn rate_for(state: State, goods: Goods, day: Date) -> Percent {
  claim succeeds == (state.rate_on(goods.category, day) is not none)
  claim if succeeds { state.rate_on(goods.category, day) == result }

  state.rate_on(goods.category, day)
    else fail error.conflict("a category has no rate on the day of the sale", code: "no_rate")
}

// This doesn't call `is_repeat`, since it's the check on that.
spec fn is_as_sent(sale: Sale, register: Str, new: NewSale) -> Bool {
  (sale.register, sale.sold_at, sale.sold_for) == (register, new.sold_at, new.flight)
    and sale.onward == new.onward
    and sale.lines.size == new.lines.size
    and every at, line in sale.lines { line.goods == new.lines[at] }
}

fn is_repeat(earlier: Sale, register: Str, new: NewSale) -> Bool {
  earlier.register == register
    and earlier.sold_at == new.sold_at
    and earlier.sold_for == new.flight
    and earlier.onward == new.onward
    and earlier.lines.map(line => line.goods) == new.lines
}

pub type ReturnedLines = List<ReturnedLine> where 1 <= it.size <= 200, "must have 1 to 200 lines"
pub data NewReturn is Json { returned_at: Moment, lines: ReturnedLines }

pub fn take_back(
  edit state: State,
  edit tx: Tx,
  airport: Airport,
  receipt: Str,
  slip: Str,
  new: NewReturn,
) -> Outcome {
  spec sent = Return { register: (old tx).user_id, returned_at: new.returned_at, lines: new.lines }
  claim if succeeds { state.returns.row((receipt, slip)) == sent }

  // A return that's sent twice counts once, and a new one is accepted if it's valid.
  claim if (old state.sales).row(receipt) is some(sold) {
    if (old state.returns).row((receipt, slip)) is some(earlier) {
      identical(state, old state) and succeeds == (earlier == sent)
    } else {
      succeeds == (sold.may_return(sent) and new.returned_at <= tx.now + 5m)
    }
  }

  var sale = error.found(state.sales.get(receipt))
  given = Return { register: tx.user_id, returned_at: new.returned_at, lines: new.lines }
  if state.returns.get((receipt, slip)) is some(earlier) {
    if earlier == given { return :repeated }
    fail error.conflict("another return of that sale has that number", code: "slip_taken")
  }

  check_has_happened(new.returned_at, tx.now)
  sale.take_back(given) catch refusal {
    fail match refusal {
      :before_sale => error.conflict("that time is before the sale", code: "before_sale")
      :no_such_line => error.conflict("the sale has no such line", code: "no_such_line")
      :too_many => error.conflict("the customer doesn't have that many", code: "too_many_units")
    }
  }

  state.returns.insert((receipt, slip), given)
  settle(edit state, edit tx, airport.month_of(tx.now), :goods_returned, receipt, sale)
  :saved
}

pub data NewRebooking is Json { to: Flight, onward: Onward = [] }
  where are_distinct(to, onward), "a journey can't name a flight twice"

// Replaces one passenger's whole journey. That's allowed even after their flight has left, since
// they may have missed it.
pub fn rebook(
  edit state: State,
  edit tx: Tx,
  airport: Airport,
  receipt: Str,
  new: NewRebooking,
) -> Outcome {
  claim if succeeds { state.sales.row(receipt)?.booked() == [new.to] + new.onward }
  claim state.sales.differs_only_at(old state.sales, receipt)
  claim identical(state.flights, old state.flights)
  claim succeeds
    == ((old state.sales).row(receipt) is some(sold)
      and (sold.booked() == [new.to] + new.onward or sold.rebookings.size < 100))

  var sale = error.found(state.sales.get(receipt))
  if sale.booked() == [new.to] + new.onward { return :repeated }
  if sale.rebookings.size >= 100 {
    fail error.conflict("a sale can be rebooked 100 times", code: "too_many_rebookings")
  }

  sale.rebookings.push(Rebooking { to: new.to, onward: new.onward, by: tx.user_id, at: tx.now })
  settle(edit state, edit tx, airport.month_of(tx.now), :rebooking, receipt, sale)
  :saved
}

// Gives each of a sale's lines the rate that's now in force on the day of the sale.
pub fn rerate(edit state: State, edit tx: Tx, airport: Airport, receipt: Str) {
  claim state.sales.differs_only_at(old state.sales, receipt)
  claim identical(state, State { ..old state, sales: state.sales, entries: state.entries })
  claim if fails { identical(state, old state) }

  // It works on any sale that has rates for its day, and changes nothing if it has them already.
  claim if (old state.sales).row(receipt) is some(sold) {
    sold_on = airport.zone.to_local(sold.sold_at).date
    succeeds == sold.lines.all(line => state.rate_on(line.goods.category, sold_on) is not none)
      and (fails or state.sales.row(receipt) is some(saved) and state.has_rates_of(sold_on, saved))
      and (not state.has_rates_of(sold_on, sold) or identical(state, old state))
  } else {
    fails
  }

  // Only the end of its deadline can change where its units stand.
  claim if (old state.sales).row(receipt) is some(sold) and (old state).has_true_proof(sold) {
    state.sales.row(receipt) is some(saved)
      and saved.is_same_sale(sold)
      and saved.returned_counts() == sold.returned_counts()
      and saved
        == Sale { ..sold, lines: saved.lines, rerated: saved.rerated, is_overdue: saved.is_overdue }
      and (saved.is_overdue == sold.is_overdue or saved.is_overdue and tx.now >= sold.due_at)
  }

  earlier = error.found(state.sales.get(receipt))
  day = airport.day_of(earlier.sold_at)
  lines = earlier.lines.map(line => Line { ..line, percent: rate_for(state, line.goods, day) })
  var sale = Sale { ..earlier, lines }
  if sale.rates() == earlier.rates() { return }

  sale.rerated = Rerating { by: tx.user_id, at: tx.now }
  settle(edit state, edit tx, airport.month_of(tx.now), :rerating, receipt, sale)
  proof if (old state).has_true_proof(earlier) and state.sales.row(receipt) is some(saved) {
    other_flights_dont_matter(old state, state, earlier)
    a_booking_has_one_journey(state, earlier, saved)
  }
}

fn check_can_move(state: State, from: Flight, to: Flight) {
  rest = state.route_from(to)
  if rest.has(from) {
    fail error.conflict("that would move the passengers back to this flight", code: "circular")
  }

  // Each sale saves its legs' whole routes. The limit is kept here, so that no sale is refused for
  // it.
  if state.rebookings_before(from) + rest.size > 100 {
    fail error.conflict("flights can be rebooked 100 times in a row", code: "too_many_rebookings")
  }
}

// A refusal's message can have numbers in it, but not a Date or its text.
fn spelled(date: Date) -> error.Sentence {
  year: error.Sentence = "{two_digits(date.year / 100)}{two_digits(date.year % 100)}"
  "{year}-{two_digits(date.month)}-{two_digits(date.day)}"
}

fn two_digits(number: Int) -> error.Sentence { "{number / 10}{number % 10}" }

fn check_departure(state: State, airport: Airport, reported: Flight, left_at: Moment, now: Moment) {
  check_has_happened(left_at, now)
  (first, last) = reported.window()
  if not first <= airport.day_of(left_at) <= last {
    fail error.bad_request(
      "that flight must leave on a day from {spelled(first)} to {spelled(last)} at the airport",
      code: "far_from_schedule",
    )
  }

  if state.report_of(reported) is some(:canceled | :rebooked(_)) {
    fail error.conflict(
      "that flight was canceled or rebooked, so if it did leave, withdraw that report first",
      code: "not_flying",
    )
  }
}

// Replaces the flight's earlier report, which is how a mistake is corrected. But a departure only
// replaces a departure, since it may be a stale retry, and would clear goods that never left.
pub fn report_flight(
  edit state: State,
  edit tx: Tx,
  airport: Airport,
  reported: Flight,
  report: Report,
) {
  claim if succeeds { state.report_of(reported) == report }
  claim state.flights.differs_only_at(old state.flights, reported.key())

  // However late it's entered, any flight can be canceled, and one that's still flying proved.
  claim if report is :canceled { succeeds }
  claim if report is :departed(left) {
    day = airport.zone.to_local(left.at).date
    is_flying = (old state).report_of(reported) is none | some(:departed(_))
    succeeds == (left.at <= tx.now + 5m and is_near_schedule(day, reported.date) and is_flying)
  }

  claim if fails { identical(state, old state) }

  if report is :departed(departure) {
    check_departure(state, airport, reported, departure.at, tx.now)
  }

  if report is :rebooked(next) { check_can_move(state, reported, next) }

  state.flights.put(reported.key(), FlightRow { report, by: tx.user_id, at: tx.now })
  settle_sales_on(edit state, edit tx, airport, reported)
  proof all_sales_follow(old state, state, reported)
}

pub fn withdraw_report(edit state: State, edit tx: Tx, airport: Airport, reported: Flight) {
  claim if succeeds { state.report_of(reported) is none }
  claim state.flights.differs_only_at(old state.flights, reported.key())
  claim succeeds == ((old state).report_of(reported) is not none)

  if not state.flights.has(reported.key()) { fail error.not_found() }
  state.flights.remove(reported.key())
  settle_sales_on(edit state, edit tx, airport, reported)
  proof all_sales_follow(old state, state, reported)
}

// The sales that `settle_sales_on` leaves alone are as up to date as they were.
proof fn all_sales_follow(before: State, after: State, reported: Flight) {
  require after.flights.differs_only_at(before.flights, reported.key())
  require every receipt: Text {
    if after.sales.row(receipt) is some(sale) {
      after.has_true_proof(sale)
        or before.sales.row(receipt) == sale and not sale.depends_on(reported.key())
    }
  }

  claim if before.has_true_proofs() { after.has_true_proofs() }

  if before.has_true_proofs() {
    prove every receipt: Text {
      if after.sales.row(receipt) is some(sale) { after.has_true_proof(sale) }
    } by {
      if after.sales.row(receipt) is some(kept)
          and before.sales.row(receipt) == kept
          and not kept.depends_on(reported.key()) {
        other_flights_dont_matter(before, after, kept)
      }
    }
  }
}

fn settle_sales_on(edit state: State, edit tx: Tx, airport: Airport, reported: Flight) {
  // Each sale is brought up to date, unless it doesn't depend on this flight and is left alone.
  claim every receipt: Text {
    if state.sales.row(receipt) is some(sale) {
      state.has_true_proof(sale)
        or (old state.sales).row(receipt) == sale and not sale.depends_on(reported.key())
    }
  }

  this_month = airport.month_of(tx.now)
  affected = state.sales.all_with_key(it => it.flight, reported.key()).to_list()
  for done, (receipt, sale) in affected {
    // The sales so far are up to date, and the others are as they were.
    invariant identical(state.flights, old state.flights)
    invariant every at in 0..done {
      state.sales.row(affected[at].0) is some(settled) and state.has_true_proof(settled)
    }

    invariant every other: Text {
      state.sales.row(other) == (old state.sales).row(other)
        or any at in 0..done { affected[at].0 == other }
    }

    // The ledger only gains entries, and only in open months.
    invariant state.closed_through == old state.closed_through
    invariant every key: (YearMonth, Text) {
      if (old state.entries).row(key) is not none or ledger.is_closed(key.0, state.closed_through) {
        state.entries.row(key) == (old state.entries).row(key)
      }
    }

    // Each new entry is in the month that `month_for` chooses for its sale.
    invariant tx.now == old tx.now
    invariant every key: (YearMonth, Text) {
      if (old state.entries).row(key) is none and state.entries.row(key) is some(entry) {
        entry.at == tx.now
          and is_in_right_month(state, key.0, entry, state.closed_through, this_month)
      }
    }

    // The new entries match what has changed in their sales.
    invariant all_adds_up(old state, state)
    invariant every key: (YearMonth, Text) {
      if (old state.entries).row(key) is none and state.entries.row(key) is some(entry) {
        state.sales.row(entry.receipt) is some(sold) and ledger.has_terms_of(sold, entry.lines)
      }
    }

    settle(edit state, edit tx, this_month, :flight_report, receipt, sale)
  }
}

// The job that runs when an unproven sale's deadline ends.
pub fn fall_due(edit state: State, edit tx: Tx, airport: Airport, receipt: Str) {
  claim state.sales.row(receipt) is some(saved) and (saved.is_overdue or tx.now < saved.due_at)

  sale = state.sales.get(receipt) else panic("a row that's due is there")
  settle(edit state, edit tx, airport.month_of(tx.now), :deadline, receipt, sale)
}

fn catching_up() -> error.Error {
  error.conflict("that month's tax is still being worked out", code: "catching_up")
}

// A statement waits for that job to reach each sale whose entry will be on it. That can be a sale
// from a closed month, so this goes through all that are due by now, which `falls_due` has.
pub fn check_ready_to_show(state: State, airport: Airport, now: Moment, month: YearMonth) {
  this_month = airport.month_of(now)
  waiting = state.sales.all_by(it => it.falls_due.index).through(now)
  if waiting.any(
    row => ledger.month_for(row.value().due_in(), state.closed_through, this_month) == month
  ) {
    fail catching_up()
  }
}

// A closing waits for more, since it closes the earlier months too: for each sale whose tax falls
// due by the month's end. That goes by its deadline, so one lookup in `unproven` finds it.
fn check_ready_to_close(state: State, month: YearMonth) {
  pending = Standing.pending.name
  waiting = state.sales.all_by(it => it.unproven).under(pending).before((pending, month.last_day()))
  if waiting.limit(1).count() > 0 { fail catching_up() }
}

// Closing a month also closes any empty ones before it.
pub fn close_month(edit state: State, edit tx: Tx, airport: Airport, month: YearMonth) {
  // Closing can't be undone, so it never goes past the month that was asked for.
  claim if succeeds { ledger.is_closed(month, state.closed_through) }
  claim state.closed_through == old state.closed_through or state.closed_through == month

  if ledger.is_closed(month, state.closed_through) { return }
  if month >= airport.month_of(tx.now) {
    fail error.conflict("that month hasn't ended", code: "not_ended")
  }

  check_ready_to_close(state, month)

  var earlier = state.entries.all().before(month)
  if state.closed_through is some(last) { earlier = earlier.after(last) }
  if earlier.limit(1).keys().first() is some((open, _)) {
    fail error.conflict("close month {open.month} of {open.year} first", code: "earlier_month_open")
  }

  state.closed_through = month
}

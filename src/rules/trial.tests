// Helpers for the tests beside this file, which break each rule on purpose. The routes never do, so
// nothing else would notice if a rule were weakened or removed.
import settings
import time { Date, YearMonth }
import zone { Zone }
import server/saved_state
import ../access { Role }
import ../airport { Airport }
import ../country { Country }
import ../flight { Departure, Report }
import ../ledger { Entry }
import ../sale { Rerating, Sale }
import ../samples { march }
import ../state { FlightRow, State }
import ../tax { Percent }

// The name of the rule that stops `role` from making this edit to `before`, or "" if none does.
pub fn broken_rule(before: State, role: Role, make_edit: fn(edit State)) -> Text {
  broken_rule_at(march(1).start_of_day(), before, role, make_edit)
}

pub fn broken_rule_at(now: Moment, before: State, role: Role, make_edit: fn(edit State)) -> Text {
  var after = copy before, tx = saved_state.fake_tx("ann", now, role.number)
  make_edit(edit after)
  airport = Airport { country: "DE", zone: Zone.new_utc() }
  with settings.Given = settings.give(airport) { saved_state.run_rules(before, after, edit tx) }
  if tx.broken_rule is some(rule) { rule.text() } else { "" }
}

// The terms of the sample sale.
pub fn with_terms() -> State {
  var state = State {}
  state.rates.put(("wine", march(1)), 19)
  state.deadlines.put(march(1), 10)
  state
}

pub fn with_sale() -> State {
  var state = with_terms()
  state.sales.insert("r1", samples.sale())
  state
}

pub fn edit_sale(edit state: State, change: fn(edit Sale)) { _ = state.sales.update("r1", change) }

// Saves a return of one bottle, and adds it to the sale.
pub fn return_one(edit state: State) {
  state.returns.insert(("r1", "s1"), samples.one_back())
  edit_sale(edit state, sale => sale.lines[0].returned += 1)
}

// The sample sale has 19%, but the rate for its day is now 7%, and that for the next day 21%.
pub fn with_new_rates(take state: State) -> State {
  state.rates.put(("wine", march(1)), 7)
  state.rates.put(("wine", march(2)), 21)
  state
}

pub fn by_ann(at: Moment = march(1).start_of_day()) -> Rerating { Rerating { by: "ann", at } }

pub fn rerate(edit state: State, percent: Percent, rerated: Rerating? = by_ann()) {
  edit_sale(edit state, sale => {
    sale.lines[0].percent = percent
    sale.rerated = rerated
  })
}

pub fn report(edit state: State, number: Str, given: Report) {
  state.flights.put(samples.flight(number).key(), FlightRow {
    report: given,
    by: "olga",
    at: Moment.epoch(),
  })
}

pub fn departure(day: Date, destination: Country) -> Report {
  :departed(Departure { at: day.start_of_day(), origin: "DE", destination })
}

// An entry that charges the sample sale in full.
pub fn charge() -> Entry {
  overdue = Sale { ..samples.sale(), is_overdue: true }
  lines = ledger.difference(none, overdue)
  Entry {
    receipt: "r1",
    due_in: overdue.due_in(),
    cause: :deadline,
    by: "",
    at: Moment.epoch(),
    lines,
  }
}

// The entry that follows `charge` if one bottle comes back.
pub fn refund() -> Entry {
  overdue = Sale { ..samples.sale(), is_overdue: true }
  var later = copy overdue
  later.lines[0].returned = 1
  Entry { ..charge(), cause: :goods_returned, lines: ledger.difference(overdue, later) }
}

pub fn with_taxed_sale() -> State {
  var state = State {}
  state.sales.insert("r1", Sale { ..samples.sale(), is_overdue: true })
  state.entries.insert((charge().due_in, "e1"), charge())
  state
}

pub fn month(number: Int) -> YearMonth { YearMonth { year: 2027, month: number } }

// On May 5, a bottle comes back from a sale whose tax fell due in March.
pub const may_5 = Date { year: 2027, month: 5, day: 5 }.start_of_day()

pub fn rule_against_refund(closed_through: Int, entered_in: Int, entry: Entry) -> Text {
  before = State { ..with_taxed_sale(), closed_through: month(closed_through) }
  broken_rule_at(may_5, before, :register, state => {
    return_one(edit state)
    state.entries.insert((month(entered_in), "e2"), entry)
  })
}

// The stored data. state/ has the lookups in it, and rules/ has what every change has to pass.
part state/terms, state/legs, state/leg_checks, state/leg_lemmas

import time { Date, YearMonth }
import server/saved_state { Tx }
import server/store
import ./airport { Airport }
import ./country { Country }
import ./flight { Departure, Flight, Proof, Report }
import ./ledger { Entry }
import ./rules/deadlines
import ./rules/entries
import ./rules/flights
import ./rules/journeys
import ./rules/months
import ./rules/returns
import ./rules/roles
import ./rules/sales
import ./sale { Return, Sale }
import ./tax { Percent, ProofDays }

// The latest report of a flight, with who entered it and when.
pub data FlightRow { report: Report, by: Text, at: Moment }

pub data FlightIndexes { rebooked_to: store.Index<(Date, Text)> }

pub FlightIndexes is store.Indexes<(Date, Text), FlightRow> {
  fn add_keys(edit self, _key: (Date, Text), row: FlightRow) {
    if row.report is :rebooked(next) { @rebooked_to.add(next.key()) }
  }
}

pub data SaleIndexes {
  flight: store.Index<(Date, Text)>,
  // Unproven sales by deadline, under their standing's name and again under `any_standing`.
  unproven: store.Index<(Text, Date)>,
  falls_due: store.Due,
}

pub const any_standing = ""

fn add_route(edit index: store.Index<(Date, Text)>, route: [Flight]) {
  claim every key: (Date, Text) {
    index.has(key) == ((old index).has(key) or flight.is_on(route, key))
  }

  for each in route { index.add(each.key()) }
}

pub SaleIndexes is store.Indexes<Text, Sale> {
  fn add_keys(edit self, _receipt: Text, sale: Sale) {
    claim every key: (Date, Text) {
      @flight.has(key) == ((old @flight).has(key) or sale.depends_on(key))
    }

    // The list of missing proofs has each unproven sale, and no other.
    claim every key: (Text, Date) {
      is_listed = sale.gap() is not none
        and key.1 == sale.deadline
        and (key.0 == any_standing or key.0 == if sale.is_overdue { "taxable" } else { "pending" })
      @unproven.has(key) == ((old @unproven).has(key) or is_listed)
    }

    // No unproven sale is hidden from the job that makes it overdue.
    claim if sale.gap() is not none and not sale.is_overdue { @falls_due.index.has(sale.due_at) }

    for leg in 1..sale.leg_count() + 1 { add_route(edit @flight, sale.route_of(leg)) }

    if sale.gap() is none { return }
    @unproven.add((any_standing, sale.deadline))
    @unproven.add((sale.standing().name, sale.deadline))
    if not sale.is_overdue { @falls_due.add(sale.due_at) }
  }
}

pub type State {
  // By category and first day. A rate is in force until the category's next one begins.
  pub rates: store.Table<(Text, Date), Percent> = store.Table(),
  // By first day, in the same way.
  pub deadlines: store.Table<Date, ProofDays> = store.Table(),
  // The countries that count as home besides the airport's own, by first day in the same way.
  pub territories: store.Table<Date, List<Country>> = store.Table(),
  // By receipt number.
  pub sales: store.Table<Text, Sale, store.InMemory, SaleIndexes> = store.Table(),
  // By the sale's receipt number and the return's own.
  pub returns: store.Table<(Text, Text), Return> = store.Table(),
  // By `Flight.key`. A flight that nobody has reported has no row.
  pub flights: store.Table<(Date, Text), FlightRow, store.InMemory, FlightIndexes> = store.Table(),
  // By the month whose statement they're on, and then in the order that they were made.
  pub entries: store.Table<(YearMonth, Text), Entry> = store.Table(),
  // This month and all before it are closed.
  pub closed_through: YearMonth? = none,
}

pub State is store.Tables

pub const database = saved_state.Database<State>.new()

// A `guard_rule` is checked on every change. A `keeps_rule` is too, and its `proved require` also
// proves that no route or job can break it.
pub State is saved_state.Stored {
  fn rules(before: State, after: State, edit tx: Tx) {
    // A new table won't compile until it's listed here.
    State {
      rates: _,
      deadlines: _,
      territories: _,
      sales: _,
      returns: _,
      flights: _,
      entries: _,
      closed_through: _,
    } = after

    roles.guard(before, after, edit tx)

    // These are only about receipts. A flight's report may change thousands of sales, and one pass
    // over them shows that it needs neither.
    if not has_same_receipts(before, after) {
      sales.guard(before, after, edit tx)
      returns.guard(before, after, edit tx)
    }

    flights.guard(before, after, edit tx)
    journeys.guard(before, after, edit tx)
    deadlines.guard(before, after, edit tx)
    entries.guard(before, after, edit tx)
    months.guard(before, after, edit tx)

    // The rules on journeys trust the index to find a flight's sales, and this covers every sale.
    // It stays here, since the guards' proofs only pass on to the routes if `rules` has one too.
    if not tx.skips_proof {
      proved require if before.has_true_proofs() { after.has_true_proofs() }
    }
  }
}

// Whether nothing was sold, returned or rerated, and no sale lost or changed what was fixed when it
// was submitted. Sales may still have followed their flights, or fallen due.
pub fn has_same_receipts(before: State, after: State) -> Bool {
  // The sizes show a new sale without reading it.
  after.sales.size() == before.sales.size()
    and after.returns.all_changes(before.returns, (_, _, _) => false)
    and after.sales.all_changes(before.sales, (_, was, now) => {
      earlier = was else return false
      later = now else return false
      later.lines == earlier.lines
        and later.rerated == earlier.rerated
        and later.is_same_sale(earlier)
    })
}

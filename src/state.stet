// The stored data, and the rules that every change to it has to pass.
part state/terms, state/legs, state/leg_checks, state/leg_lemmas

import settings
import time { Date, YearMonth }
import server/saved_state { Tx }
import server/store
import ./access { Role }
import ./airport { Airport }
import ./country { Country }
import ./flight { Departure, Flight, Proof, Report }
import ./ledger { Entry, Figure }
import ./sale { Rerating, Return, Sale }
import ./tax { Percent, ProofDays }

// The latest report of a flight, with who entered it and when.
pub data FlightRow { report: Report, by: Text, at: Moment }

pub data FlightIndexes { rebooked_to: store.Index<(Date, Text)> }

pub FlightIndexes is store.Indexes<(Date, Text), FlightRow> {
  fn add_keys(edit self, _key: (Date, Text), row: FlightRow) {
    if row.report is :rebooked(next) { @rebooked_to.add(next.key()) }
  }
}

pub data SaleIndexes {
  flight: store.Index<(Date, Text)>,
  // Unproven sales by deadline, under their standing's name and again under `any_standing`.
  unproven: store.Index<(Text, Date)>,
  falls_due: store.Due,
}

pub const any_standing = ""

fn add_route(edit index: store.Index<(Date, Text)>, route: [Flight]) {
  claim every key: (Date, Text) {
    index.has(key) == ((old index).has(key) or flight.is_on(route, key))
  }

  for each in route { index.add(each.key()) }
}

pub SaleIndexes is store.Indexes<Text, Sale> {
  fn add_keys(edit self, _receipt: Text, sale: Sale) {
    claim every key: (Date, Text) {
      @flight.has(key) == ((old @flight).has(key) or sale.depends_on(key))
    }

    // The list of missing proofs has each unproven sale, and no other.
    claim every key: (Text, Date) {
      is_listed = sale.gap() is not none
        and key.1 == sale.deadline
        and (key.0 == any_standing or key.0 == if sale.is_overdue { "taxable" } else { "pending" })
      @unproven.has(key) == ((old @unproven).has(key) or is_listed)
    }

    // No unproven sale is hidden from the job that makes it overdue.
    claim if sale.gap() is not none and not sale.is_overdue { @falls_due.index.has(sale.due_at) }

    add_route(edit @flight, sale.route)
    for done, route in sale.onward_routes {
      invariant every key: (Date, Text) {
        @flight.has(key)
          == ((old @flight).has(key)
            or flight.is_on(sale.route, key)
            or any at in 0..done { flight.is_on(sale.onward_routes[at], key) })
      }

      add_route(edit @flight, route)
    }

    if sale.gap() is none { return }
    @unproven.add((any_standing, sale.deadline))
    @unproven.add((sale.standing().name, sale.deadline))
    if not sale.is_overdue { @falls_due.add(sale.due_at) }
  }
}

pub type State {
  // By category and first day. A rate is in force until the category's next one begins.
  pub rates: store.Table<(Text, Date), Percent> = store.Table(),
  // By first day, in the same way.
  pub deadlines: store.Table<Date, ProofDays> = store.Table(),
  // The countries that count as home besides the airport's own, by first day in the same way.
  pub territories: store.Table<Date, List<Country>> = store.Table(),
  // By receipt number.
  pub sales: store.Table<Text, Sale, store.InMemory, SaleIndexes> = store.Table(),
  // By the sale's receipt number and the return's own.
  pub returns: store.Table<(Text, Text), Return> = store.Table(),
  // By `Flight.key`. A flight that nobody has reported has no row.
  pub flights: store.Table<(Date, Text), FlightRow, store.InMemory, FlightIndexes> = store.Table(),
  // By the month whose statement they're on, and then in the order that they were made.
  pub entries: store.Table<(YearMonth, Text), Entry> = store.Table(),
  // This month and all before it are closed.
  pub closed_through: YearMonth? = none,
}

pub State is store.Tables

pub const database = saved_state.Database<State>.new()

// Whether a flight that left on `day` was at most one day early or three days late. This doesn't
// call the code that refuses a departure, since it's the check on that.
pub fn is_near_schedule(day: Date, scheduled: Date) -> Bool {
  -1 <= day.day_number() - scheduled.day_number() <= 3
}

// Whether `later` is `earlier` with just the units of `given` returned. This doesn't call
// `Sale.take_back`, since it's the check on that.
fn has_taken_back(earlier: Sale, later: Sale, given: Return) -> Bool {
  later.lines.size == earlier.lines.size
    and given.lines.all(each => 1 <= each.line <= later.lines.size)
    and every at, line in later.lines {
      line.returned - earlier.lines[at].returned
        == given.lines.sum(each => if each.line == at + 1 { Int(each.quantity) } else { 0 })
    }
}

// Whether an entry that's made in `this_month` belongs on the statement for `month`.
pub fn State.is_in_right_month(
  self,
  month: YearMonth,
  entry: Entry,
  closed_through: YearMonth?,
  this_month: YearMonth,
) -> Bool {
  @sales.read(entry.receipt, sale => sale.due_in()) == entry.due_in
    and month == ledger.month_for(entry.due_in, closed_through, this_month)
}

// Whether a figure of a sale has moved in the ledger just as far as in the sale, since `before`.
pub spec fn State.adds_up(self, before: State, receipt: Text, figure: Figure) -> Bool {
  entered = @entries.sum_change(before.entries, entry => if entry.receipt == receipt {
    figure.of_entry(entry.lines)
  } else {
    0
  })

  entered == figure.of_sale(@sales.row(receipt)) - figure.of_sale(before.sales.row(receipt))
}

pub spec fn State.all_adds_up(self, before: State) -> Bool {
  every receipt: Text {
    every figure: Figure { @adds_up(before, receipt, figure) }
  }
}

fn State.has_terms_of_its_day(self, sale: Sale, airport: Airport) -> Bool {
  day = airport.day_of(sale.sold_at)
  @proof_days_on(day) is some(days)
    and day.plus_days(days) == sale.deadline
    and sale.due_at == airport.end_of(sale.deadline)
    and @has_rates_of(day, sale)
}

pub fn State.has_rates_of(self, day: Date, sale: Sale) -> Bool {
  sale.lines.all(line => @rate_on(line.goods.category, day) == line.percent)
}

// Whether a departure is domestic just if it goes to the airport's country, or one on its day's
// list.
pub fn State.has_territory_of_its_day(self, left: Departure, airport: Airport) -> Bool {
  is_listed = @is_listed_on(left.destination, airport.day_of(left.at))
  left.is_domestic() == (left.destination == airport.country or is_listed)
}

// Whether nothing was sold or returned.
fn has_same_trade(before: State, after: State) -> Bool {
  after.returns.all_changes(before.returns, (_, _, _) => false)
    and after.sales.all_changes(before.sales, (_, was, now) => {
      earlier = was else return false
      later = now else return true
      later.returned_counts() == earlier.returned_counts()
    })
}

// Whether no sale was removed or rerated, and none has other goods or another deadline.
fn has_same_sales(before: State, after: State) -> Bool {
  after.sales.all_changes(before.sales, (_, was, now) => {
    later = now else return false
    earlier = was else return later.rerated is none
    later.is_same_sale(earlier)
      and later.rates() == earlier.rates()
      and later.rerated == earlier.rerated
  })
}

fn guard_roles(before: State, after: State, same_trade: Bool, edit tx: Tx) {
  same_terms = after.rates.all_changes(before.rates, (_, _, _) => false)
    and after.deadlines.all_changes(before.deadlines, (_, _, _) => false)
    and after.territories.all_changes(before.territories, (_, _, _) => false)
  tx.guard_rule("only the customs clerk sets terms", same_terms or Role.customs.made(tx))

  same_months = after.closed_through == before.closed_through
  tx.guard_rule("only the customs clerk closes a month", same_months or Role.customs.made(tx))

  tx.guard_rule("only a register enters a sale or a return", same_trade or Role.register.made(tx))

  same_flights = after.flights.all_changes(before.flights, (_, _, _) => false)
    and after.sales.all_changes(before.sales, (_, was, now) => {
      later = now else return true
      later.rebookings == (was?.rebookings else [])
    })

  tx.guard_rule(
    "only operations staff enter flights and rebookings",
    same_flights or Role.operations.made(tx),
  )
}

// A `guard_rule` is checked on every change. A `keeps_rule` is too, and its `proved require` also
// proves that no route or job can break it.
pub State is saved_state.Stored {
  fn rules(before: State, after: State, edit tx: Tx) {
    // A new table won't compile until it's listed here.
    State {
      rates: _,
      deadlines: _,
      territories: _,
      sales,
      returns,
      flights,
      entries,
      closed_through,
    } = after

    // A flight's report may change thousands of sales, so three rules share this pass over them.
    same_trade = has_same_trade(before, after)
    guard_roles(before, after, same_trade, edit tx)

    // Four more share this one.
    same_sales = has_same_sales(before, after)
    sales_stand = same_sales or sales.all_changes(before.sales, (_, was, now) => {
      earlier = was else return true
      now is some(later) and later.is_same_sale(earlier)
    })

    kept_sales = tx.keeps_rule("what was sold, and its deadline, never change", sales_stand)
    proved require kept_sales

    tx.guard_rule("only the customs clerk rerates a sale", same_sales or Role.customs.made(tx))

    rerated_in_force = same_sales or sales.all_changes(before.sales, (_, was, now) => {
      earlier = was else return true
      later = now else return true
      later.rates() == earlier.rates()
        or before.has_rates_of(settings.Given<Airport>.get().day_of(later.sold_at), later)
    })

    kept_rates =
      tx.keeps_rule("a sale's rates only change to those in force on its day", rerated_in_force)
    proved require kept_rates

    is_signed = same_sales or sales.all_changes(before.sales, (_, was, now) => {
      later = now else return true
      earlier = was else return later.rerated is none
      if later.rates() == earlier.rates() { return later.rerated == earlier.rerated }
      later.rerated == Rerating { by: tx.user_id, at: tx.now }
    })

    kept_signed = tx.keeps_rule("a sale says who last changed its rates, and when", is_signed)
    proved require kept_signed

    in_force = same_trade or sales.all_changes(before.sales, (_, was, now) => {
      sold = now else return true
      was is not none or before.has_terms_of_its_day(sold, settings.Given<Airport>.get())
    })

    kept_in_force = tx.keeps_rule("a sale gets the terms that are in force on its day", in_force)
    proved require kept_in_force

    returns_stand = returns.all_old_rows(before.returns, _ => false)
    kept_returns = tx.keeps_rule("a return is never edited or removed", returns_stand)
    proved require kept_returns

    // Together, these two keep each line's returned units equal to the sum of its saved returns.
    returns_count = returns.all_changes(before.returns, ((receipt, _), _, now) => {
      given = now else return true
      returns.count_under(receipt) == before.returns.count_under(receipt) + 1
        and before.sales.get(receipt) is some(earlier)
        and sales.get(receipt) is some(later)
        and has_taken_back(earlier, later, given)
    })

    kept_counts = tx.keeps_rule("a return adds just its own units to its sale", returns_count)
    proved require kept_counts

    have_returns = same_trade or sales.all_changes(before.sales, (receipt, was, now) => {
      later = now else return true
      earlier = was else return later.lines.all(line => line.returned == 0)
      later.returned_counts() == earlier.returned_counts()
        or returns.count_under(receipt) > before.returns.count_under(receipt)
    })

    kept_units = tx.keeps_rule("units only come back by a saved return", have_returns)
    proved require kept_units

    // This only looks at the reports that change, so a departure that's already saved stands.
    near_schedule = flights.all_changes(before.flights, ((scheduled, _), _, now) => {
      some(:departed(left)) = now?.report else return true
      is_near_schedule(settings.Given<Airport>.get().day_of(left.at), scheduled)
    })

    kept_schedule =
      tx.keeps_rule("a new departure is near its flight's scheduled date", near_schedule)
    proved require kept_schedule

    // So does this one, since a report keeps the list that it was entered under.
    in_territory = flights.all_changes(before.flights, (_, _, now) => {
      some(:departed(left)) = now?.report else return true
      before.has_territory_of_its_day(left, settings.Given<Airport>.get())
    })

    kept_territory =
      tx.keeps_rule("a new departure is domestic just if it stays in the territory", in_territory)
    proved require kept_territory

    // Nothing can tell a stale departure from a new one, so the report has to be withdrawn first.
    stays_grounded = flights.all_changes(before.flights, (_, was, now) => {
      was?.report is none | some(:departed(_)) or now?.report is not some(:departed(_))
    })

    kept_grounded =
      tx.keeps_rule("no departure replaces a cancellation or a rebooking", stays_grounded)
    proved require kept_grounded

    // This takes two rules, since either a sale or a flight may change.
    true_proofs =
      sales.all_changes(before.sales, (_, _, now) => after.has_true_proof(now else return true))
    kept_proofs = tx.keeps_rule(
      "a sale is cleared just if its journey left the territory after it",
      true_proofs,
    )
    proved require kept_proofs

    sales_follow = flights.all_changes(before.flights, (key, _, _) => {
      sales.all_with_key(it => it.flight, key).all(row => after.has_true_proof(row.value()))
    })

    tx.guard_rule("a flight's report reaches all of its sales", sales_follow)

    // That rule trusts the index to find the sales. This covers every sale, whatever its index
    // says.
    if not tx.skips_proof {
      proved require if before.has_true_proofs() { after.has_true_proofs() }
    }

    on_time = sales.all_changes(before.sales, (_, was, now) => {
      later = now else return true
      later.is_overdue == (was?.is_overdue == true or tx.now >= later.due_at)
    })

    kept_time =
      tx.keeps_rule("a sale is overdue from the end of its deadline, and no sooner", on_time)
    proved require kept_time

    entries_stand = entries.all_old_rows(before.entries, _ => false)
    kept_entries = tx.keeps_rule("an entry is never edited or removed", entries_stand)
    proved require kept_entries

    adds_up = entries.totals_match(
      before.entries,
      key: entry => entry.receipt,
      amount: entry => entry.tax().units,
      totals: sales,
      totals_before: before.sales,
      total: sale => sale.tax().units,
    )
    tx.guard_rule("a sale's entries add up to its tax", adds_up)

    // This proves that rule, and the same of units and value, for each line, rate and whole sale.
    if not tx.skips_proof {
      proved require after.all_adds_up(before)
    }

    on_terms = entries.all_changes(before.entries, (_, _, now) => {
      entry = now else return true
      sales.read(entry.receipt, sale => ledger.has_terms_of(sale, entry.lines)) == true
        or (before.sales.get(entry.receipt) is some(earlier)
          and sales.get(entry.receipt) is some(later)
          and ledger.has_terms_of_either(earlier, later, entry.lines))
    })

    kept_terms = tx.keeps_rule("an entry has its sale's own categories and rates", on_terms)
    proved require kept_terms

    only_open_months = entries.all_changes(before.entries, ((month, _), _, _) => {
      not ledger.is_closed(month, before.closed_through)
    })

    kept_statements = tx.keeps_rule("a closed month's statement never changes", only_open_months)
    proved require kept_statements

    this_month = settings.Given<Airport>.get().month_of(tx.now)
    in_right_month = entries.all_changes(before.entries, ((month, _), _, now) => {
      entry = now else return true
      entry.at == tx.now
        and after.is_in_right_month(month, entry, before.closed_through, this_month)
    })

    kept_months = tx.keeps_rule(
      "an entry is in the month that its tax fell due, or if that's closed, the current one",
      in_right_month,
    )
    proved require kept_months

    stays_closed = if before.closed_through is some(last) {
      ledger.is_closed(last, closed_through)
    } else {
      true
    }

    kept_closed = tx.keeps_rule("a closed month never reopens", stays_closed)
    proved require kept_closed

    // Otherwise there would be no current month for an adjustment to go in.
    has_ended =
      closed_through == before.closed_through or not ledger.is_closed(this_month, closed_through)
    kept_ended = tx.keeps_rule("a month only closes once it has ended", has_ended)
    proved require kept_ended
  }
}

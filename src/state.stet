// The stored data, and the rules that every change to it has to pass.
import settings
import time { Date, YearMonth }
import server/saved_state { Tx }
import server/store
import ./access { Role }
import ./airport { Airport }
import ./country { Country }
import ./flight { Departure, Flight, Proof, Report }
import ./ledger { Entry, Figure }
import ./sale { Rerating, Return, Sale }
import ./tax { Percent, ProofDays }

// The latest report of a flight, with who entered it and when.
pub data FlightRow { report: Report, by: Text, at: Moment }

pub data FlightIndexes { rebooked_to: store.Index<(Date, Text)> }

pub FlightIndexes is store.Indexes<(Date, Text), FlightRow> {
  fn add_keys(edit self, _key: (Date, Text), row: FlightRow) {
    if row.report is :rebooked(next) { @rebooked_to.add(next.key()) }
  }
}

pub data SaleIndexes {
  flight: store.Index<(Date, Text)>,
  // Unproven sales by deadline, under their standing's name and again under `any_standing`.
  unproven: store.Index<(Text, Date)>,
  falls_due: store.Due,
}

pub const any_standing = ""

fn add_route(edit index: store.Index<(Date, Text)>, route: [Flight]) {
  claim every key: (Date, Text) {
    index.has(key) == ((old index).has(key) or flight.is_on(route, key))
  }

  for each in route { index.add(each.key()) }
}

pub SaleIndexes is store.Indexes<Text, Sale> {
  fn add_keys(edit self, _receipt: Text, sale: Sale) {
    claim every key: (Date, Text) {
      @flight.has(key) == ((old @flight).has(key) or sale.depends_on(key))
    }

    // The list of missing proofs has each unproven sale, and no other.
    claim every key: (Text, Date) {
      is_listed = sale.gap() is not none
        and key.1 == sale.deadline
        and (key.0 == any_standing or key.0 == if sale.is_overdue { "taxable" } else { "pending" })
      @unproven.has(key) == ((old @unproven).has(key) or is_listed)
    }

    // No unproven sale is hidden from the job that makes it overdue.
    claim if sale.gap() is not none and not sale.is_overdue { @falls_due.index.has(sale.due_at) }

    add_route(edit @flight, sale.route)
    for done, route in sale.onward_routes {
      invariant every key: (Date, Text) {
        @flight.has(key)
          == ((old @flight).has(key)
            or flight.is_on(sale.route, key)
            or any at in 0..done { flight.is_on(sale.onward_routes[at], key) })
      }

      add_route(edit @flight, route)
    }

    if sale.gap() is none { return }
    @unproven.add((any_standing, sale.deadline))
    @unproven.add((sale.standing().name, sale.deadline))
    if not sale.is_overdue { @falls_due.add(sale.due_at) }
  }
}

pub type State {
  // By category and first day. A rate is in force until the category's next one begins.
  pub rates: store.Table<(Text, Date), Percent> = store.Table(),
  // By first day, in the same way.
  pub deadlines: store.Table<Date, ProofDays> = store.Table(),
  // The countries that count as home besides the airport's own, by first day in the same way.
  pub territories: store.Table<Date, List<Country>> = store.Table(),
  // By receipt number.
  pub sales: store.Table<Text, Sale, store.InMemory, SaleIndexes> = store.Table(),
  // By the sale's receipt number and the return's own.
  pub returns: store.Table<(Text, Text), Return> = store.Table(),
  // By `Flight.key`. A flight that nobody has reported has no row.
  pub flights: store.Table<(Date, Text), FlightRow, store.InMemory, FlightIndexes> = store.Table(),
  // By the month whose statement they're on, and then in the order that they were made.
  pub entries: store.Table<(YearMonth, Text), Entry> = store.Table(),
  // This month and all before it are closed.
  pub closed_through: YearMonth? = none,
}

pub State is store.Tables

pub const database = saved_state.Database<State>.new()

pub fn State.rate_on(self, category: Str, day: Date) -> Percent? {
  @rates.all().under(category).through((category, day)).reversed().limit(1).values().first()
}

pub fn State.proof_days_on(self, day: Date) -> ProofDays? {
  @deadlines.all().through(day).reversed().limit(1).values().first()
}

// Whether the country is on the territory's list that's in force on `day`.
pub fn State.is_listed_on(self, country: Country, day: Date) -> Bool {
  latest = @territories.all().through(day).reversed().limit(1).values()
  latest.first() is some(countries) and countries.has(country)
}

pub fn State.report_of(self, wanted: Flight) -> Report? {
  // The rules and the code both call this, so only this claim would notice a mistake in it.
  claim result == @flights.row(wanted.key())?.report

  @flights.get(wanted.key())?.report
}

// The report of the flight that a leg now depends on. It's none if the sale has no such leg.
fn State.report_on(self, sale: Sale, leg: Int) -> Report? {
  // The same goes for this.
  claim if leg == 1 and sale.route.last() is some(last) { result == @report_of(last) }
  claim every at, route in sale.onward_routes {
    if leg == at + 2 and route.last() is some(last) { result == @report_of(last) }
  }

  if not 1 <= leg <= sale.leg_count() { return none }
  route = if leg == 1 { sale.route } else { sale.onward_routes[leg - 2] }
  @report_of(try route.last())
}

// What a leg proves once the goods have got as far as it, or none if they go on to the next.
fn State.proof_on(self, sale: Sale, leg: Int) -> Proof? {
  previous = if leg > 1 and @report_on(sale, leg - 1) is some(:departed(left)) {
    some(left.at)
  } else {
    none
  }

  flight.proof_from(@report_on(sale, leg), sale.sold_at, previous, is_last: leg == sale.leg_count())
}

// What the first leg that proves anything proves, and that leg's number.
pub fn State.read_legs(self, sale: Sale) -> (Proof, Int) {
  claim never panics
  claim (result.0 is :exported_at(_)) == @leaves_territory(sale)
  claim 1 <= result.1 <= sale.leg_count() and @proof_on(sale, result.1) == result.0
  claim every leg in 1..result.1 { @proof_on(sale, leg) is none }

  for leg in 1..sale.leg_count() + 1 {
    invariant every done in 1..leg {
      @left_in_turn(sale, done)
        and @report_on(sale, done) is some(:departed(left))
        and left.is_domestic()
    }

    if @proof_on(sale, leg) is some(proof) { return (proof, leg) }
  }

  panic("the last leg always decides")
}

// `first`, and then each flight that its passengers were moved to.
pub fn State.route_from(self, first: Flight) -> List<Flight> {
  claim @is_route(first, result)

  var route: List<Flight> = [first], last = first
  while @report_of(last) is some(:rebooked(next)) {
    invariant route.first() == first and route.last() == last
    invariant every at in 1..route.size { @report_of(route[at - 1]) == :rebooked(route[at]) }

    if route.has(next) { panic("rebookings that go in a circle are refused") }
    route.push(next)
    last = next
  }

  route
}

// The most rebookings in a row that lead to `last`.
pub fn State.rebookings_before(self, last: Flight) -> Int {
  var count = 0, keys: List<(Date, Text)> = [last.key()]
  loop {
    keys = keys.flat_map(key => @flights.all_with_key(it => it.rebooked_to, key).keys())
    if keys.is_empty() { return count }
    count += 1
  }
}

// Whether each flight was rebooked to the one after it, and the last one wasn't rebooked. This
// doesn't call `route_from`, since it's the check on that.
fn State.is_route(self, first: Flight, route: [Flight]) -> Bool {
  route.first() == first and every at, leg in route {
    route.get(at + 1) == if @report_of(leg) is some(:rebooked(next)) { some(next) } else { none }
  }
}

// This finds the sale's flights without `Sale.booked`, since it's the check on that.
fn State.has_true_routes(self, sale: Sale) -> Bool {
  moves = sale.rebookings
  first = if moves.is_empty() { sale.sold_for } else { moves[moves.size - 1].to }
  onward = if moves.is_empty() { sale.onward } else { moves[moves.size - 1].onward }
  @is_route(first, sale.route)
    and sale.onward_routes.size == onward.size
    and every at, route in sale.onward_routes { @is_route(onward[at], route) }
}

// Whether the legs left in order, none before the sale, up to one that left the territory. This
// doesn't call `proof_on`, since it's the check on that.
fn State.leaves_territory(self, sale: Sale) -> Bool {
  any last in 1..=sale.onward_routes.size + 1 {
    @report_on(sale, last) is some(:departed(left))
      and not left.is_domestic()
      and every leg in 1..=last { @left_in_turn(sale, leg) }
  }
}

fn State.left_in_turn(self, sale: Sale, leg: Int) -> Bool {
  @report_on(sale, leg) is some(:departed(left))
    and left.at >= sale.sold_at
    and (leg <= 1 or (@report_on(sale, leg - 1) is some(:departed(before)) and before.at < left.at))
}

// A proof has to show that this returns, which it couldn't if this built a list.
pub fn State.has_true_proof(self, sale: Sale) -> Bool {
  @has_true_routes(sale)
    and @leaves_territory(sale) == (sale.proof is :exported_at(_))
    and 1 <= sale.deciding_leg <= sale.onward_routes.size + 1
    and @proof_on(sale, sale.deciding_leg) == sale.proof
    and every leg in 1..sale.deciding_leg { @proof_on(sale, leg) is none }
}

// Nothing but the reports of its own flights can put a sale out of date.
pub proof fn other_flights_dont_matter(before: State, after: State, sale: Sale) {
  require before.has_true_proof(sale)
  require every key: (Date, Text) {
    if sale.depends_on(key) { after.flights.row(key) == before.flights.row(key) }
  }

  claim after.has_true_proof(sale)

  prove every each in sale.route {
    sale.depends_on(each.key()) and after.report_of(each) == before.report_of(each)
  }

  prove every route in sale.onward_routes {
    every each in route {
      sale.depends_on(each.key()) and after.report_of(each) == before.report_of(each)
    }
  }

  prove after.has_true_routes(sale)
  prove every leg: Int { after.report_on(sale, leg) == before.report_on(sale, leg) }
  prove every leg: Int { after.proof_on(sale, leg) == before.proof_on(sale, leg) }
  prove every leg: Int {
    after.left_in_turn(sale, leg) == before.left_in_turn(sale, leg)
  }

  prove after.leaves_territory(sale) == before.leaves_territory(sale)
}

// So following a sale's flights again changes nothing, unless their reports have changed.
pub proof fn a_booking_has_one_journey(state: State, one: Sale, other: Sale) {
  require state.has_true_proof(one), state.has_true_proof(other)
  require one.is_same_sale(other), one.rebookings == other.rebookings

  claim one.route == other.route, one.onward_routes == other.onward_routes
  claim one.proof == other.proof, one.deciding_leg == other.deciding_leg

  (first, onward) = one.booked()
  a_flight_has_one_route(state, first, one.route, other.route)
  prove every at, route in one.onward_routes { route == other.onward_routes[at] } by {
    a_flight_has_one_route(state, onward[at], route, other.onward_routes[at])
  }

  prove one.onward_routes == other.onward_routes
  prove every leg: Int { state.report_on(one, leg) == state.report_on(other, leg) }
  prove every leg: Int { state.proof_on(one, leg) == state.proof_on(other, leg) }
}

proof fn a_flight_has_one_route(state: State, first: Flight, one: [Flight], other: [Flight]) {
  require state.is_route(first, one), state.is_route(first, other)

  claim one == other

  if state.report_of(first) is some(:rebooked(next)) {
    a_flight_has_one_route(state, next, one[1..], other[1..])
  }
}

// No sale is out of date with the flights' reports.
pub spec fn State.has_true_proofs(self) -> Bool {
  every receipt: Text {
    if @sales.row(receipt) is some(sale) { @has_true_proof(sale) }
  }
}

pub proof fn a_new_state_has_true_proofs() { claim State {}.has_true_proofs() }

// Whether a flight that left on `day` was at most one day early or three days late. This doesn't
// call the code that refuses a departure, since it's the check on that.
pub fn is_near_schedule(day: Date, scheduled: Date) -> Bool {
  -1 <= day.day_number() - scheduled.day_number() <= 3
}

// Whether `later` is `earlier` with just the units of `given` returned. This doesn't call
// `Sale.take_back`, since it's the check on that.
fn has_taken_back(earlier: Sale, later: Sale, given: Return) -> Bool {
  later.lines.size == earlier.lines.size
    and given.lines.all(each => 1 <= each.line <= later.lines.size)
    and every at, line in later.lines {
      line.returned - earlier.lines[at].returned
        == given.lines.sum(each => if each.line == at + 1 { Int(each.quantity) } else { 0 })
    }
}

// Whether an entry that's made in `this_month` belongs on the statement for `month`.
pub fn State.is_in_right_month(
  self,
  month: YearMonth,
  entry: Entry,
  closed_through: YearMonth?,
  this_month: YearMonth,
) -> Bool {
  @sales.read(entry.receipt, sale => sale.due_in()) == entry.due_in
    and month == ledger.month_for(entry.due_in, closed_through, this_month)
}

// Whether a figure of a sale has moved in the ledger just as far as in the sale, since `before`.
pub spec fn State.adds_up(self, before: State, receipt: Text, figure: Figure) -> Bool {
  entered = @entries.sum_change(before.entries, entry => if entry.receipt == receipt {
    figure.of_entry(entry.lines)
  } else {
    0
  })

  entered == figure.of_sale(@sales.row(receipt)) - figure.of_sale(before.sales.row(receipt))
}

pub spec fn State.all_adds_up(self, before: State) -> Bool {
  every receipt: Text {
    every figure: Figure { @adds_up(before, receipt, figure) }
  }
}

fn State.has_terms_of_its_day(self, sale: Sale, airport: Airport) -> Bool {
  day = airport.day_of(sale.sold_at)
  @proof_days_on(day) is some(days)
    and day.plus_days(days) == sale.deadline
    and sale.due_at == airport.end_of(sale.deadline)
    and @has_rates_of(day, sale)
}

pub fn State.has_rates_of(self, day: Date, sale: Sale) -> Bool {
  sale.lines.all(line => @rate_on(line.goods.category, day) == line.percent)
}

// Whether a departure is domestic just if it goes to the airport's country, or one on its day's
// list.
pub fn State.has_territory_of_its_day(self, left: Departure, airport: Airport) -> Bool {
  is_listed = @is_listed_on(left.destination, airport.day_of(left.at))
  left.is_domestic() == (left.destination == airport.country or is_listed)
}

// Whether nothing was sold or returned.
fn has_same_trade(before: State, after: State) -> Bool {
  after.returns.all_changes(before.returns, (_, _, _) => false)
    and after.sales.all_changes(before.sales, (_, was, now) => {
      earlier = was else return false
      later = now else return true
      later.returned_counts() == earlier.returned_counts()
    })
}

// Whether no sale was removed or rerated, and none has other goods or another deadline.
fn has_same_sales(before: State, after: State) -> Bool {
  after.sales.all_changes(before.sales, (_, was, now) => {
    later = now else return false
    earlier = was else return later.rerated is none
    later.is_same_sale(earlier)
      and later.rates() == earlier.rates()
      and later.rerated == earlier.rerated
  })
}

fn guard_roles(before: State, after: State, same_trade: Bool, edit tx: Tx) {
  same_terms = after.rates.all_changes(before.rates, (_, _, _) => false)
    and after.deadlines.all_changes(before.deadlines, (_, _, _) => false)
    and after.territories.all_changes(before.territories, (_, _, _) => false)
  tx.guard_rule("only the customs clerk sets terms", same_terms or Role.customs.made(tx))

  same_months = after.closed_through == before.closed_through
  tx.guard_rule("only the customs clerk closes a month", same_months or Role.customs.made(tx))

  tx.guard_rule("only a register enters a sale or a return", same_trade or Role.register.made(tx))

  same_flights = after.flights.all_changes(before.flights, (_, _, _) => false)
    and after.sales.all_changes(before.sales, (_, was, now) => {
      later = now else return true
      later.rebookings == (was?.rebookings else [])
    })

  tx.guard_rule(
    "only operations staff enter flights and rebookings",
    same_flights or Role.operations.made(tx),
  )
}

// A `guard_rule` is checked on every change. A `keeps_rule` is too, and its `proved require` also
// proves that no route or job can break it.
pub State is saved_state.Stored {
  fn rules(before: State, after: State, edit tx: Tx) {
    // A new table won't compile until it's listed here.
    State {
      rates: _,
      deadlines: _,
      territories: _,
      sales,
      returns,
      flights,
      entries,
      closed_through,
    } = after

    // A flight's report may change thousands of sales, so three rules share this pass over them.
    same_trade = has_same_trade(before, after)
    guard_roles(before, after, same_trade, edit tx)

    // Four more share this one.
    same_sales = has_same_sales(before, after)
    sales_stand = same_sales or sales.all_changes(before.sales, (_, was, now) => {
      earlier = was else return true
      now is some(later) and later.is_same_sale(earlier)
    })

    kept_sales = tx.keeps_rule("what was sold, and its deadline, never change", sales_stand)
    proved require kept_sales

    tx.guard_rule("only the customs clerk rerates a sale", same_sales or Role.customs.made(tx))

    rerated_in_force = same_sales or sales.all_changes(before.sales, (_, was, now) => {
      earlier = was else return true
      later = now else return true
      later.rates() == earlier.rates()
        or before.has_rates_of(settings.Given<Airport>.get().day_of(later.sold_at), later)
    })

    kept_rates =
      tx.keeps_rule("a sale's rates only change to those in force on its day", rerated_in_force)
    proved require kept_rates

    is_signed = same_sales or sales.all_changes(before.sales, (_, was, now) => {
      later = now else return true
      earlier = was else return later.rerated is none
      if later.rates() == earlier.rates() { return later.rerated == earlier.rerated }
      later.rerated == Rerating { by: tx.user_id, at: tx.now }
    })

    kept_signed = tx.keeps_rule("a sale says who last changed its rates, and when", is_signed)
    proved require kept_signed

    in_force = same_trade or sales.all_changes(before.sales, (_, was, now) => {
      sold = now else return true
      was is not none or before.has_terms_of_its_day(sold, settings.Given<Airport>.get())
    })

    kept_in_force = tx.keeps_rule("a sale gets the terms that are in force on its day", in_force)
    proved require kept_in_force

    returns_stand = returns.all_old_rows(before.returns, _ => false)
    kept_returns = tx.keeps_rule("a return is never edited or removed", returns_stand)
    proved require kept_returns

    // Together, these two keep each line's returned units equal to the sum of its saved returns.
    returns_count = returns.all_changes(before.returns, ((receipt, _), _, now) => {
      given = now else return true
      returns.count_under(receipt) == before.returns.count_under(receipt) + 1
        and before.sales.get(receipt) is some(earlier)
        and sales.get(receipt) is some(later)
        and has_taken_back(earlier, later, given)
    })

    kept_counts = tx.keeps_rule("a return adds just its own units to its sale", returns_count)
    proved require kept_counts

    have_returns = same_trade or sales.all_changes(before.sales, (receipt, was, now) => {
      later = now else return true
      earlier = was else return later.lines.all(line => line.returned == 0)
      later.returned_counts() == earlier.returned_counts()
        or returns.count_under(receipt) > before.returns.count_under(receipt)
    })

    kept_units = tx.keeps_rule("units only come back by a saved return", have_returns)
    proved require kept_units

    // This only looks at the reports that change, so a departure that's already saved stands.
    near_schedule = flights.all_changes(before.flights, ((scheduled, _), _, now) => {
      some(:departed(left)) = now?.report else return true
      is_near_schedule(settings.Given<Airport>.get().day_of(left.at), scheduled)
    })

    kept_schedule =
      tx.keeps_rule("a new departure is near its flight's scheduled date", near_schedule)
    proved require kept_schedule

    // So does this one, since a report keeps the list that it was entered under.
    in_territory = flights.all_changes(before.flights, (_, _, now) => {
      some(:departed(left)) = now?.report else return true
      before.has_territory_of_its_day(left, settings.Given<Airport>.get())
    })

    kept_territory =
      tx.keeps_rule("a new departure is domestic just if it stays in the territory", in_territory)
    proved require kept_territory

    // Nothing can tell a stale departure from a new one, so the report has to be withdrawn first.
    stays_grounded = flights.all_changes(before.flights, (_, was, now) => {
      was?.report is none | some(:departed(_)) or now?.report is not some(:departed(_))
    })

    kept_grounded =
      tx.keeps_rule("no departure replaces a cancellation or a rebooking", stays_grounded)
    proved require kept_grounded

    // This takes two rules, since either a sale or a flight may change.
    true_proofs =
      sales.all_changes(before.sales, (_, _, now) => after.has_true_proof(now else return true))
    kept_proofs = tx.keeps_rule(
      "a sale is cleared just if its journey left the territory after it",
      true_proofs,
    )
    proved require kept_proofs

    sales_follow = flights.all_changes(before.flights, (key, _, _) => {
      sales.all_with_key(it => it.flight, key).all(row => after.has_true_proof(row.value()))
    })

    tx.guard_rule("a flight's report reaches all of its sales", sales_follow)

    // That rule trusts the index to find the sales. This covers every sale, whatever its index
    // says.
    if not tx.skips_proof {
      proved require if before.has_true_proofs() { after.has_true_proofs() }
    }

    on_time = sales.all_changes(before.sales, (_, was, now) => {
      later = now else return true
      later.is_overdue == (was?.is_overdue == true or tx.now >= later.due_at)
    })

    kept_time =
      tx.keeps_rule("a sale is overdue from the end of its deadline, and no sooner", on_time)
    proved require kept_time

    entries_stand = entries.all_old_rows(before.entries, _ => false)
    kept_entries = tx.keeps_rule("an entry is never edited or removed", entries_stand)
    proved require kept_entries

    adds_up = entries.totals_match(
      before.entries,
      key: entry => entry.receipt,
      amount: entry => entry.tax().units,
      totals: sales,
      totals_before: before.sales,
      total: sale => sale.tax().units,
    )
    tx.guard_rule("a sale's entries add up to its tax", adds_up)

    // This proves that rule, and the same of units and value, for each line, rate and whole sale.
    if not tx.skips_proof {
      proved require after.all_adds_up(before)
    }

    on_terms = entries.all_changes(before.entries, (_, _, now) => {
      entry = now else return true
      sales.read(entry.receipt, sale => ledger.has_terms_of(sale, entry.lines)) == true
        or (before.sales.get(entry.receipt) is some(earlier)
          and sales.get(entry.receipt) is some(later)
          and ledger.has_terms_of_either(earlier, later, entry.lines))
    })

    kept_terms = tx.keeps_rule("an entry has its sale's own categories and rates", on_terms)
    proved require kept_terms

    only_open_months = entries.all_changes(before.entries, ((month, _), _, _) => {
      not ledger.is_closed(month, before.closed_through)
    })

    kept_statements = tx.keeps_rule("a closed month's statement never changes", only_open_months)
    proved require kept_statements

    this_month = settings.Given<Airport>.get().month_of(tx.now)
    in_right_month = entries.all_changes(before.entries, ((month, _), _, now) => {
      entry = now else return true
      entry.at == tx.now
        and after.is_in_right_month(month, entry, before.closed_through, this_month)
    })

    kept_months = tx.keeps_rule(
      "an entry is in the month that its tax fell due, or if that's closed, the current one",
      in_right_month,
    )
    proved require kept_months

    stays_closed = if before.closed_through is some(last) {
      ledger.is_closed(last, closed_through)
    } else {
      true
    }

    kept_closed = tx.keeps_rule("a closed month never reopens", stays_closed)
    proved require kept_closed

    // Otherwise there would be no current month for an adjustment to go in.
    has_ended =
      closed_through == before.closed_through or not ledger.is_closed(this_month, closed_through)
    kept_ended = tx.keeps_rule("a month only closes once it has ended", has_ended)
    proved require kept_ended
  }
}

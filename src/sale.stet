// One sale, and what has become of its units.
import json { Json }
import time { Date, YearMonth }
import ./flight { Flight, Gap, Proof }
import ./tax { Category, Count, Money, Percent, Price }

// The number on a receipt. No two of the shop's sales share one, whichever registers made them.
pub type Receipt = Text
  where 1 <= it.size <= 64 and it.bytes.all(b => b.is_letter() or b.is_digit() or b is '-' | '_'),
    "must be 1 to 64 letters, digits, hyphens or underscores"

pub type ItemName = Text where 1 <= it.size <= 200
pub type Quantity = Count where it >= 1

// A line of a receipt, as the register sent it.
pub data Goods is Json { item: ItemName, category: Category, quantity: Quantity, unit_price: Price }

// `percent` is the rate for the day of the sale, as it stood when that was submitted or rerated.
pub data Line { goods: Goods, percent: Percent, returned: Int = 0 }
  where 0 <= returned <= goods.quantity

// The units that the customer still has.
pub fn Line.kept(self) -> Count { @goods.quantity - @returned }

// One passenger's move to another journey, with who entered it and when.
pub data Rebooking is Json { to: Flight, onward: List<Flight> = [], by: Text, at: Moment }

// Who last changed a sale's rates, and when.
pub data Rerating { by: Text, at: Moment }

pub data Sale {
  register: Text,
  sold_at: Moment,
  sold_for: Flight,
  onward: List<Flight> = [],
  deadline: Date,  // The last day for proof.
  due_at: Moment,  // When that day ends at the airport.
  lines: List<Line>,
  rebookings: List<Rebooking> = [],
  rerated: Rerating? = none,

  // These four are worked out from the flights' reports. A leg's route is its booked flight, and
  // then each one that replaced it. Use `route_of` and `set_routes` for those.
  //
  // Leg 1's is saved apart because older stores have sales with only that one. A single list would
  // need a new version of this record, and converting a store can double the memory that it needs.
  route: List<Flight> = [],
  onward_routes: List<List<Flight>> = [],
  proof: Proof = :missing(:awaiting_departure),
  deciding_leg: Int = 1,

  // This is saved, and not read off the clock, so that setting the clock back can't undo it.
  is_overdue: Bool = false,
}

// Whether the two agree on all that was fixed when the sale was submitted.
pub fn Sale.is_same_sale(self, other: Sale) -> Bool {
  @register == other.register
    and @sold_at == other.sold_at
    and @sold_for == other.sold_for
    and @onward == other.onward
    and @deadline == other.deadline
    and @due_at == other.due_at
    and @lines.size == other.lines.size
    and every at, line in @lines { line.goods == other.lines[at].goods }
}

// The flights that the passenger is booked on, one for each leg.
pub fn Sale.booked(self) -> List<Flight> {
  if @rebookings.last() is some(latest) {
    [latest.to] + latest.onward
  } else {
    [@sold_for] + @onward
  }
}

// Each leg's route, in order.
pub spec fn Sale.routes(self) -> List<List<Flight>> { [@route] + @onward_routes }

pub fn Sale.leg_count(self) -> Int {
  claim result == @routes().size

  1 + @onward_routes.size
}

// Legs are numbered from 1.
pub fn Sale.route_of(self, leg: Int) -> [Flight] {
  require 1 <= leg <= @leg_count()

  // The rules and the code both call this, so only this claim would notice a mistake in it.
  claim result == @routes()[leg - 1]

  if leg == 1 { @route } else { @onward_routes[leg - 2] }
}

pub fn Sale.set_routes(edit self, take routes: List<List<Flight>>) {
  require not routes.is_empty()

  @route = routes.remove(0)
  @onward_routes = routes
}

// The flight that a leg now depends on.
pub fn Sale.flight_of(self, leg: Int) -> Flight {
  @route_of(leg).last() else panic("a route has its booked flight")
}

pub fn Sale.journey(self) -> List<Flight> { List.filled_by(@leg_count(), at => @flight_of(at + 1)) }

// Whether any leg leads to or through the flight that has this key.
pub spec fn Sale.depends_on(self, key: (Date, Text)) -> Bool {
  any leg in 1..=@leg_count() { flight.is_on(@route_of(leg), key) }
}

pub fn Sale.rates(self) -> List<Percent> { @lines.map(line => line.percent) }

pub fn Sale.returned_counts(self) -> List<Int> { @lines.map(line => line.returned) }

// The units that the customer kept travel together, so they all have one standing.
pub type Standing = exported | pending | taxable

pub fn Sale.standing(self) -> Standing {
  if @proof is :exported_at(_) { :exported } else if @is_overdue { :taxable } else { :pending }
}

// Why the sale is unproven. It's none if the goods have left, or have all come back.
pub fn Sale.gap(self) -> Gap? {
  claim (result is none)
    == (@proof is :exported_at(_) or @lines.all(line => line.returned == line.goods.quantity))
  claim if result is some(gap) { @proof == :missing(gap) }

  if @proof is :missing(gap) and @lines.any(line => line.kept() > 0) { gap } else { none }
}

// Where a line's units stand.
pub data Units is Json { exported: Int = 0, returned: Int, pending: Int = 0, taxable: Int = 0 }

pub fn Sale.units(self, line: Line) -> Units {
  // Each unit is counted exactly once.
  claim result.exported + result.returned + result.pending + result.taxable == line.goods.quantity
  claim result.exported >= 0, result.pending >= 0, result.taxable >= 0
  claim result.returned == line.returned

  claim if @proof is :exported_at(_) {
    result.pending + result.taxable == 0
  } else {
    result.exported == 0
  }

  claim if @is_overdue { result.pending == 0 } else { result.taxable == 0 }

  match @standing() {
    :exported => Units { returned: line.returned, exported: line.kept() }
    :pending => Units { returned: line.returned, pending: line.kept() }
    :taxable => Units { returned: line.returned, taxable: line.kept() }
  }
}

// The tax that a line's units would owe if they stayed unproven.
pub fn Line.tax_at_stake(self) -> Money {
  claim result.units == cents_at_stake(self)

  tax.tax_on(@goods.unit_price, @kept(), @percent)
}

// The same in cents, written from the rule and not from the code: the price of the units that
// weren't returned, times the line's own rate, and half a cent rounds up.
pub spec fn cents_at_stake(line: Line) -> Int {
  value = line.goods.unit_price.units * (line.goods.quantity - line.returned)
  (value * line.percent.units + 50_000) / 100_000
}

// Tax is due on whatever is unproven past its deadline, and on nothing else.
pub spec fn owes_tax(sale: Sale) -> Bool { sale.is_overdue and sale.proof is :missing(_) }

// Tax falls due on the day after the deadline.
pub fn Sale.due_in(self) -> YearMonth {
  spec month = @deadline.year_month()
  claim month.months_until(result) == if @deadline == month.last_day() { 1 } else { 0 }

  (@deadline.plus_days(1) else panic("the year 9999 is far off")).year_month()
}

// The tax that's due on the sale.
pub fn Sale.tax(self) -> Money {
  claim if owes_tax(self) { result.units == @lines.sum(line => cents_at_stake(line)) }
  claim result >= 0
  claim if @proof is :exported_at(_) or not @is_overdue { result == 0 }
  claim if @lines.all(line => line.returned == line.goods.quantity) { result == 0 }

  if @standing() is :taxable { @lines.sum(line => line.tax_at_stake()) } else { 0 }
}

// Lines are numbered from 1, in the order of the receipt.
pub data ReturnedLine is Json { line: Int, quantity: Quantity }
pub data Return { register: Text, returned_at: Moment, lines: List<ReturnedLine> }

pub type ReturnRefusal = before_sale | no_such_line | too_many

pub spec fn quantity_of(returned: [ReturnedLine], line: Int) -> Int {
  returned.sum(each => if each.line == line { each.quantity } else { 0 })
}

// The goods can come back at any time from the sale on, if the customer still has them.
pub spec fn Sale.may_return(self, given: Return) -> Bool {
  given.returned_at >= @sold_at
    and given.lines.all(each => 1 <= each.line <= @lines.size)
    and every at, line in @lines {
      line.returned + quantity_of(given.lines, at + 1) <= line.goods.quantity
    }
}

// Otherwise it would matter whether a return or a flight's report was entered first.
pub proof fn no_flight_decides_a_return(one: Sale, other: Sale, given: Return) {
  require one.sold_at == other.sold_at, one.lines == other.lines

  claim one.may_return(given) == other.may_return(given)
}

pub fn Sale.take_back(edit self, given: Return) {
  claim never panics
  claim succeeds == (old self).may_return(given)
  claim if fails { self == old self }
  claim self == Sale { ..old self, lines: @lines }, @lines.size == (old @lines).size
  claim every at, line in @lines {
    line.goods == (old @lines)[at].goods and line.percent == (old @lines)[at].percent
  }

  claim if succeeds {
    every at, line in @lines {
      line.returned == (old @lines)[at].returned + quantity_of(given.lines, at + 1)
    }
  }

  if given.returned_at < @sold_at { fail ReturnRefusal.before_sale }

  var lines = @lines
  for returned in given.lines {
    if not 1 <= returned.line <= lines.size { fail ReturnRefusal.no_such_line }
    edit line = lines[returned.line - 1]
    if returned.quantity > line.kept() { fail ReturnRefusal.too_many }
    line.returned += returned.quantity
  }

  @lines = lines
}

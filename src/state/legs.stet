// Follows flights through their rebookings, and reads what a journey's legs prove.
part of state

pub fn State.report_of(self, wanted: Flight) -> Report? {
  // The rules and the code both call this, so only this claim would notice a mistake in it.
  claim result == @flights.row(wanted.key())?.report

  @flights.get(wanted.key())?.report
}

// `first`, and then each flight that its passengers were moved to.
pub fn State.route_from(self, first: Flight) -> List<Flight> {
  claim @is_route(first, result)

  var route: List<Flight> = [first], last = first
  while @report_of(last) is some(:rebooked(next)) {
    invariant route.first() == first and route.last() == last
    invariant every at in 1..route.size { @report_of(route[at - 1]) == :rebooked(route[at]) }

    if route.has(next) { panic("rebookings that go in a circle are refused") }
    route.push(next)
    last = next
  }

  route
}

// The most rebookings in a row that lead to `last`.
pub fn State.rebookings_before(self, last: Flight) -> Int {
  var count = 0, keys: List<(Date, Text)> = [last.key()]
  loop {
    keys = keys.flat_map(key => @flights.all_with_key(it => it.rebooked_to, key).keys())
    if keys.is_empty() { return count }
    count += 1
  }
}

// The report of the flight that a leg now depends on. It's none if the sale has no such leg.
fn State.report_on(self, sale: Sale, leg: Int) -> Report? {
  // The rules and the code both call this, so only this claim would notice a mistake in it.
  claim if 1 <= leg <= sale.leg_count() and sale.route_of(leg).last() is some(last) {
    result == @report_of(last)
  }

  if not 1 <= leg <= sale.leg_count() { return none }
  @report_of(try sale.route_of(leg).last())
}

// What a leg proves once the goods have got as far as it, or none if they go on to the next.
fn State.proof_on(self, sale: Sale, leg: Int) -> Proof? {
  previous = if leg > 1 and @report_on(sale, leg - 1) is some(:departed(left)) {
    some(left.at)
  } else {
    none
  }

  flight.proof_from(@report_on(sale, leg), sale.sold_at, previous, is_last: leg == sale.leg_count())
}

// What the first leg that proves anything proves, and that leg's number.
pub fn State.read_legs(self, sale: Sale) -> (Proof, Int) {
  claim never panics
  claim (result.0 is :exported_at(_)) == @leaves_territory(sale)
  claim 1 <= result.1 <= sale.leg_count() and @proof_on(sale, result.1) == result.0
  claim every leg in 1..result.1 { @proof_on(sale, leg) is none }

  for leg in 1..sale.leg_count() + 1 {
    invariant every done in 1..leg {
      @left_in_turn(sale, done)
        and @report_on(sale, done) is some(:departed(left))
        and left.is_domestic()
    }

    if @proof_on(sale, leg) is some(proof) { return (proof, leg) }
  }

  panic("the last leg always decides")
}

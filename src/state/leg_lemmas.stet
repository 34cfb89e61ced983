// What follows from `has_true_proof`, for the proofs in books.stet.
part of state

pub proof fn a_new_state_has_true_proofs() { claim State {}.has_true_proofs() }

// Nothing but the reports of its own flights can put a sale out of date.
pub proof fn other_flights_dont_matter(before: State, after: State, sale: Sale) {
  require before.has_true_proof(sale)
  require every key: (Date, Text) {
    if sale.depends_on(key) { after.flights.row(key) == before.flights.row(key) }
  }

  claim after.has_true_proof(sale)

  prove every leg in 1..=sale.leg_count() {
    every each in sale.route_of(leg) {
      sale.depends_on(each.key()) and after.report_of(each) == before.report_of(each)
    }
  }

  prove after.has_true_routes(sale)
  prove every leg: Int { after.report_on(sale, leg) == before.report_on(sale, leg) }
  prove every leg: Int { after.proof_on(sale, leg) == before.proof_on(sale, leg) }
  prove every leg: Int {
    after.left_in_turn(sale, leg) == before.left_in_turn(sale, leg)
  }

  prove after.leaves_territory(sale) == before.leaves_territory(sale)
}

// So following a sale's flights again changes nothing, unless their reports have changed.
pub proof fn a_booking_has_one_journey(state: State, one: Sale, other: Sale) {
  require state.has_true_proof(one), state.has_true_proof(other)
  require one.is_same_sale(other), one.rebookings == other.rebookings

  claim one.routes() == other.routes()
  claim one.proof == other.proof, one.deciding_leg == other.deciding_leg

  prove every at, route in one.routes() { route == other.routes()[at] } by {
    a_flight_has_one_route(state, route[0], route, other.routes()[at])
  }

  prove every leg: Int { state.report_on(one, leg) == state.report_on(other, leg) }
  prove every leg: Int { state.proof_on(one, leg) == state.proof_on(other, leg) }
}

proof fn a_flight_has_one_route(state: State, first: Flight, one: [Flight], other: [Flight]) {
  require state.is_route(first, one), state.is_route(first, other)

  claim one == other

  if state.report_of(first) is some(:rebooked(next)) {
    a_flight_has_one_route(state, next, one[1..], other[1..])
  }
}

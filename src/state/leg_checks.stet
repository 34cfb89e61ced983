// The check on legs.stet: whether what a sale has saved about its journey fits the flights'
// reports.
part of state

// A proof has to show that this returns, which it couldn't if this built a list.
pub fn State.has_true_proof(self, sale: Sale) -> Bool {
  @has_true_routes(sale)
    and @leaves_territory(sale) == (sale.proof is :exported_at(_))
    and 1 <= sale.deciding_leg <= sale.leg_count()
    and @proof_on(sale, sale.deciding_leg) == sale.proof
    and every leg in 1..sale.deciding_leg { @proof_on(sale, leg) is none }
}

// No sale is out of date with the flights' reports.
pub spec fn State.has_true_proofs(self) -> Bool {
  every receipt: Text {
    if @sales.row(receipt) is some(sale) { @has_true_proof(sale) }
  }
}

// This reads the saved fields themselves, since it's the check on `Sale.booked` and
// `Sale.set_routes`.
fn State.has_true_routes(self, sale: Sale) -> Bool {
  moves = sale.rebookings
  first = if moves.is_empty() { sale.sold_for } else { moves[moves.size - 1].to }
  onward = if moves.is_empty() { sale.onward } else { moves[moves.size - 1].onward }
  @is_route(first, sale.route)
    and sale.onward_routes.size == onward.size
    and every at, route in sale.onward_routes { @is_route(onward[at], route) }
}

// Whether each flight was rebooked to the one after it, and the last one wasn't rebooked. This
// doesn't call `route_from`, since it's the check on that.
fn State.is_route(self, first: Flight, route: [Flight]) -> Bool {
  route.first() == first and every at, leg in route {
    route.get(at + 1) == if @report_of(leg) is some(:rebooked(next)) { some(next) } else { none }
  }
}

// Whether the legs left in order, none before the sale, up to one that left the territory. This
// doesn't call `proof_on`, since it's the check on that.
fn State.leaves_territory(self, sale: Sale) -> Bool {
  any last in 1..=sale.leg_count() {
    @report_on(sale, last) is some(:departed(left))
      and not left.is_domestic()
      and every leg in 1..=last { @left_in_turn(sale, leg) }
  }
}

fn State.left_in_turn(self, sale: Sale, leg: Int) -> Bool {
  @report_on(sale, leg) is some(:departed(left))
    and left.at >= sale.sold_at
    and (leg <= 1 or (@report_on(sale, leg - 1) is some(:departed(before)) and before.at < left.at))
}

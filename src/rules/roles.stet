// Who may make each kind of change.
import server/saved_state { Tx }
import ../access { Role }
import ../state { has_same_receipts, State }

pub fn guard(before: State, after: State, edit tx: Tx) {
  tx.guard_rule(
    "only the customs clerk sets terms",
    Role.customs.made(tx) or has_same_terms(before, after),
  )
  tx.guard_rule(
    "only the customs clerk closes a month",
    Role.customs.made(tx) or after.closed_through == before.closed_through,
  )
  tx.guard_rule(
    "only operations staff enter flights and rebookings",
    Role.operations.made(tx) or has_same_flights(before, after),
  )

  // The other two would each take a pass over all the sales of a flight that's reported.
  if has_same_receipts(before, after) { return }

  tx.guard_rule(
    "only a register enters a sale or a return",
    Role.register.made(tx) or has_same_trade(before, after),
  )
  tx.guard_rule(
    "only the customs clerk rerates a sale",
    Role.customs.made(tx) or has_same_rates(before, after),
  )
}

fn has_same_terms(before: State, after: State) -> Bool {
  after.rates.all_changes(before.rates, (_, _, _) => false)
    and after.deadlines.all_changes(before.deadlines, (_, _, _) => false)
    and after.territories.all_changes(before.territories, (_, _, _) => false)
}

// Whether no flight was reported, and no passenger rebooked.
fn has_same_flights(before: State, after: State) -> Bool {
  after.flights.all_changes(before.flights, (_, _, _) => false)
    and after.sales.all_changes(before.sales, (_, was, now) => {
      later = now else return true
      later.rebookings == (was?.rebookings else [])
    })
}

// Whether nothing was sold or returned.
fn has_same_trade(before: State, after: State) -> Bool {
  after.returns.all_changes(before.returns, (_, _, _) => false)
    and after.sales.all_changes(before.sales, (_, was, now) => {
      earlier = was else return false
      later = now else return true
      later.returned_counts() == earlier.returned_counts()
    })
}

// Whether no sale was rerated.
fn has_same_rates(before: State, after: State) -> Bool {
  after.sales.all_changes(before.sales, (_, was, now) => {
    later = now else return true
    earlier = was else return later.rerated is none
    later.rerated == earlier.rerated and every at, line in later.lines {
      at >= earlier.lines.size or line.percent == earlier.lines[at].percent
    }
  })
}

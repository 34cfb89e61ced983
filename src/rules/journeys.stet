// What clears a sale. This takes two rules, since either a sale or a flight may change.
import server/saved_state { Tx }
import ../state { State }

pub fn guard(before: State, after: State, edit tx: Tx) {
  true_proofs =
    after.sales.all_changes(before.sales, (_, _, now) => after.has_true_proof(now else return true))
  kept_proofs =
    tx.keeps_rule("a sale is cleared just if its journey left the territory after it", true_proofs)
  proved require kept_proofs

  sales_follow = after.flights.all_changes(before.flights, (key, _, _) => {
    after.sales.all_with_key(it => it.flight, key).all(row => after.has_true_proof(row.value()))
  })

  tx.guard_rule("a flight's report reaches all of its sales", sales_follow)
}

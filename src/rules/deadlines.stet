// When a sale is overdue.
import server/saved_state { Tx }
import ../state { State }

pub fn guard(before: State, after: State, edit tx: Tx) {
  on_time = after.sales.all_changes(before.sales, (_, was, now) => {
    later = now else return true
    later.is_overdue == (was?.is_overdue == true or tx.now >= later.due_at)
  })

  kept_time =
    tx.keeps_rule("a sale is overdue from the end of its deadline, and no sooner", on_time)
  proved require kept_time
}

// Returns, and the units that they take back.
import server/saved_state { Tx }
import ../sale { Return, Sale }
import ../state { State }

pub fn guard(before: State, after: State, edit tx: Tx) {
  State { sales, returns, .. } = after

  returns_stand = returns.all_old_rows(before.returns, _ => false)
  kept_returns = tx.keeps_rule("a return is never edited or removed", returns_stand)
  proved require kept_returns

  // Together, these two keep each line's returned units equal to the sum of its saved returns.
  returns_count = returns.all_changes(before.returns, ((receipt, _), _, now) => {
    given = now else return true
    returns.count_under(receipt) == before.returns.count_under(receipt) + 1
      and before.sales.get(receipt) is some(earlier)
      and sales.get(receipt) is some(later)
      and has_taken_back(earlier, later, given)
  })

  kept_counts = tx.keeps_rule("a return adds just its own units to its sale", returns_count)
  proved require kept_counts

  have_returns = sales.all_changes(before.sales, (receipt, was, now) => {
    later = now else return true
    earlier = was else return later.lines.all(line => line.returned == 0)
    later.returned_counts() == earlier.returned_counts()
      or returns.count_under(receipt) > before.returns.count_under(receipt)
  })

  kept_units = tx.keeps_rule("units only come back by a saved return", have_returns)
  proved require kept_units
}

// Whether `later` is `earlier` with just the units of `given` returned. This doesn't call
// `Sale.take_back`, since it's the check on that.
fn has_taken_back(earlier: Sale, later: Sale, given: Return) -> Bool {
  later.lines.size == earlier.lines.size
    and given.lines.all(each => 1 <= each.line <= later.lines.size)
    and every at, line in later.lines {
      line.returned - earlier.lines[at].returned
        == given.lines.sum(each => if each.line == at + 1 { Int(each.quantity) } else { 0 })
    }
}

// Which month an entry is in, and when months close.
import time { YearMonth }
import server/saved_state { Tx }
import ../airport
import ../ledger { Entry }
import ../state { State }

pub fn guard(before: State, after: State, edit tx: Tx) {
  State { entries, closed_through, .. } = after
  this_month = airport.here().month_of(tx.now)

  only_open_months = entries.all_changes(before.entries, ((month, _), _, _) => {
    not ledger.is_closed(month, before.closed_through)
  })

  kept_statements = tx.keeps_rule("a closed month's statement never changes", only_open_months)
  proved require kept_statements

  in_right_month = entries.all_changes(before.entries, ((month, _), _, now) => {
    entry = now else return true
    entry.at == tx.now and is_in_right_month(after, month, entry, before.closed_through, this_month)
  })

  kept_months = tx.keeps_rule(
    "an entry is in the month that its tax fell due, or if that's closed, the current one",
    in_right_month,
  )
  proved require kept_months

  stays_closed = if before.closed_through is some(last) {
    ledger.is_closed(last, closed_through)
  } else {
    true
  }

  kept_closed = tx.keeps_rule("a closed month never reopens", stays_closed)
  proved require kept_closed

  // Otherwise there would be no current month for an adjustment to go in.
  has_ended =
    closed_through == before.closed_through or not ledger.is_closed(this_month, closed_through)
  kept_ended = tx.keeps_rule("a month only closes once it has ended", has_ended)
  proved require kept_ended
}

// Whether an entry that's made in `this_month` belongs on the statement for `month`.
pub fn is_in_right_month(
  state: State,
  month: YearMonth,
  entry: Entry,
  closed_through: YearMonth?,
  this_month: YearMonth,
) -> Bool {
  state.sales.read(entry.receipt, sale => sale.due_in()) == entry.due_in
    and month == ledger.month_for(entry.due_in, closed_through, this_month)
}

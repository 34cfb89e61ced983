// A month's statement of the tax that's owed.
import json { Json }
import time { YearMonth }
import ./airport { Airport }
import ./books
import ./ledger { Cell, Entry, Total, Totals }
import ./state { State }
import ./tax { Money }

pub data Statement is Json {
  month: YearMonth,
  is_closed: Bool,
  due: List<Total>,
  adjustments: List<Total>,
  tax_due: Money,
  tax_adjusted: Money,
  tax_owed: Money,  // It's negative if the adjustments give back more than fell due.
}

// The statement that may be shown. It fails with `catching_up` while tax is yet to be entered.
pub fn complete(state: State, airport: Airport, now: Moment, month: YearMonth) -> Statement {
  // It lacks no tax: each unproven sale whose deadline has ended is overdue, and so has its entries
  // by the stored rules, or else its entry will be on another month's statement.
  claim every receipt: Text {
    if succeeds and state.sales.row(receipt) is some(sale) and sale.due_at <= now {
      sale.gap() is none
        or sale.is_overdue
        or ledger.month_for(sale.due_in(), state.closed_through, airport.month_of(now)) != month
    }
  }

  claim if ledger.is_closed(month, state.closed_through) { succeeds }

  books.check_ready_to_show(state, airport, now, month)
  add_up_so_far(state, month)
}

// This is too low while the deadline job is behind, so it's private.
fn add_up_so_far(state: State, month: YearMonth) -> Statement {
  // Each of the month's entries is counted once, as due or as an adjustment, and no other entry is.
  spec rows = state.entries.contents().filter((key, _) => key.0 == month)
  claim every cell: Cell {
    cell.as_shown(result.due, result.tax_due) == sum_of(rows, cell, month, is_due: true)
      and cell.as_shown(result.adjustments, result.tax_adjusted)
        == sum_of(rows, cell, month, is_due: false)
  }

  claim result.tax_owed == result.tax_due + result.tax_adjusted
  claim result.month == month, result.is_closed == ledger.is_closed(month, state.closed_through)

  var due = Totals(), adjustments = Totals()
  spec var left = rows
  for row in state.entries.all().under(month) {
    invariant every key: (YearMonth, Text) { identical(left.get(key), _rest.rows_left().get(key)) }
    invariant every cell: Cell {
      cell.of_totals(due) + sum_of(left, cell, month, true) == sum_of(rows, cell, month, true)
    }

    invariant every cell: Cell {
      cell.of_totals(adjustments) + sum_of(left, cell, month, false)
        == sum_of(rows, cell, month, false)
    }

    entry = row.value()
    prove identical(left.get(row.key()), some(entry))
    spec left = left.without(row.key())
    if entry.due_in == month { due.add(entry) } else { adjustments.add(entry) }
  }

  prove left.is_empty()
  Statement {
    month,
    is_closed: ledger.is_closed(month, state.closed_through),
    due: due.list(),
    adjustments: adjustments.list(),
    tax_due: due.tax,
    tax_adjusted: adjustments.tax,
    tax_owed: due.tax + adjustments.tax,
  }
}

// What the rows add to a cell, of either the tax that fell due in `month` or the adjustments.
spec fn sum_of(
  rows: SpecMap<(YearMonth, Text), Entry>,
  cell: Cell,
  month: YearMonth,
  is_due: Bool,
) -> Int {
  rows.entry_list().sum(row => if (row.value.due_in == month) == is_due {
    cell.of_entry(row.value.lines)
  } else {
    0
  })
}

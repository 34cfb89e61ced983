// Monthly statements of the tax that's owed.
import json { Json }
import time { YearMonth }
import server/http { Request }
import server/verbs { Verbs }
import ./access { Clerk }
import ./airport { Airport }
import ./books
import ./ledger { Cause, Cell, Entry, EntryLine, Total, Totals }
import ./paging { Page, Wanted }
import ./state { database, State }
import ./tax { Money }

pub fn add_routes(edit router: http.Router<Text>) {
  router.read("GET /statements/:month", show)
  router.read("GET /statements/:month/entries", list_entries)
  router.write("POST /statements/:month/close", close)
}

data Statement is Json {
  month: YearMonth,
  is_closed: Bool,
  due: List<Total>,
  adjustments: List<Total>,
  tax_due: Money,
  tax_adjusted: Money,
  tax_owed: Money,  // It's negative if the adjustments give back more than fell due.
}

// What the rows add to a cell, of either the tax that fell due in `month` or the adjustments.
spec fn sum_of(
  rows: SpecMap<(YearMonth, Text), Entry>,
  cell: Cell,
  month: YearMonth,
  is_due: Bool,
) -> Int {
  rows.entry_list().sum(row => if (row.value.due_in == month) == is_due {
    cell.of_entry(row.value.lines)
  } else {
    0
  })
}

fn statement(state: State, month: YearMonth) -> Statement {
  // Each of the month's entries is counted once, as due or as an adjustment, and no other entry is.
  spec rows = state.entries.contents().filter((key, _) => key.0 == month)
  claim every cell: Cell {
    cell.as_shown(result.due, result.tax_due) == sum_of(rows, cell, month, is_due: true)
      and cell.as_shown(result.adjustments, result.tax_adjusted)
        == sum_of(rows, cell, month, is_due: false)
  }

  claim result.tax_owed == result.tax_due + result.tax_adjusted
  claim result.month == month, result.is_closed == ledger.is_closed(month, state.closed_through)

  var due = Totals(), adjustments = Totals()
  spec var left = rows
  for row in state.entries.all().under(month) {
    invariant every key: (YearMonth, Text) { identical(left.get(key), _rest.rows_left().get(key)) }
    invariant every cell: Cell {
      cell.of_totals(due) + sum_of(left, cell, month, true) == sum_of(rows, cell, month, true)
    }

    invariant every cell: Cell {
      cell.of_totals(adjustments) + sum_of(left, cell, month, false)
        == sum_of(rows, cell, month, false)
    }

    entry = row.value()
    prove identical(left.get(row.key()), some(entry))
    spec left = left.without(row.key())
    if entry.due_in == month { due.add(entry) } else { adjustments.add(entry) }
  }

  prove left.is_empty()
  Statement {
    month,
    is_closed: ledger.is_closed(month, state.closed_through),
    due: due.list(),
    adjustments: adjustments.list(),
    tax_due: due.tax,
    tax_adjusted: adjustments.tax,
    tax_owed: due.tax + adjustments.tax,
  }
}

fn complete_statement(state: State, airport: Airport, now: Moment, month: YearMonth) -> Statement {
  // It lacks no tax: each unproven sale whose deadline has ended is overdue, and so has its entries
  // by the rules in state.stet, or else its entry will be on another month's statement.
  claim every receipt: Text {
    if succeeds and state.sales.row(receipt) is some(sale) and sale.due_at <= now {
      sale.gap() is none
        or sale.is_overdue
        or ledger.month_for(sale.due_in(), state.closed_through, airport.month_of(now)) != month
    }
  }

  claim if ledger.is_closed(month, state.closed_through) { succeeds }

  books.check_caught_up(state, month, now, airport.month_of(now))
  statement(state, month)
}

fn read_statement(request: Request, month: YearMonth) -> Statement {
  now = Clock.now()
  database.read(request, state => complete_statement(state, airport.here(), now, month))
}

// The statement is read after the change, so that other writers don't wait while it's added up.
fn close(clerk: Clerk, request: Request, month: YearMonth) -> Statement {
  _ = database.write(request, clerk.caller, (state, tx) => {
    books.close_month(edit state, edit tx, airport.here(), month)
    http.empty(204)
  })

  read_statement(request, month)
}

fn show(_: Clerk, request: Request, month: YearMonth) -> Statement {
  read_statement(request, month)
}

data EntryView is Json {
  receipt: Text,
  due_in: YearMonth,
  cause: Cause,
  by: Text?,
  at: Moment,
  lines: List<EntryLine>,
  tax: Money,
}

fn list_entries(_: Clerk, request: Request, month: YearMonth, wanted: Wanted) -> Page<EntryView> {
  database.read(request, state => {
    Page.of(state.entries.all().under(month).page(wanted.cursor, wanted.limit, (_, entry) => {
      EntryView {
        receipt: entry.receipt,
        due_in: entry.due_in,
        cause: entry.cause,
        by: if entry.by.is_empty() { none } else { entry.by },
        at: entry.at,
        lines: entry.lines,
        tax: entry.tax(),
      }
    }))
  })
}

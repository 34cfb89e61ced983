// Monthly statements of the tax that's owed.
import json { Json }
import time { YearMonth }
import server/http { Request, Response }
import server/verbs { Verbs }
import ./access { Clerk }
import ./books
import ./ledger { Cause, EntryLine, Total, Totals }
import ./paging { Page, Wanted }
import ./state { database, State }
import ./tax { Money }

pub fn add_routes(edit router: http.Router<Text>) {
  router.read("GET /statements/:month", show)
  router.read("GET /statements/:month/entries", list_entries)
  router.write("POST /statements/:month/close", close)
}

data Statement is Json {
  month: YearMonth,
  is_closed: Bool,
  due: List<Total>,
  adjustments: List<Total>,
  tax_due: Money,
  tax_adjusted: Money,
  tax_owed: Money,  // It's negative if the adjustments give back more than fell due.
}

fn statement(state: State, month: YearMonth) -> Statement {
  var due = Totals(), adjustments = Totals()
  for row in state.entries.all().under(month) {
    entry = row.value()
    if entry.due_in == month { due.add(entry) } else { adjustments.add(entry) }
  }

  Statement {
    month,
    is_closed: ledger.is_closed(month, state.closed_through),
    due: due.list(),
    adjustments: adjustments.list(),
    tax_due: due.tax,
    tax_adjusted: adjustments.tax,
    tax_owed: due.tax + adjustments.tax,
  }
}

// The statement is read after the change, so that other writers don't wait while it's added up.
fn close(clerk: Clerk, request: Request, month: YearMonth) -> Statement {
  _ = database.write(request, clerk.caller, (state, tx) => {
    books.close_month(edit state, edit tx, month)
    http.empty(204)
  })

  database.read(request, state => statement(state, month))
}

fn show(_: Clerk, request: Request, month: YearMonth) -> Statement {
  database.read(request, state => statement(state, month))
}

data EntryView is Json {
  receipt: Text,
  due_in: YearMonth,
  cause: Cause,
  by: Text?,
  at: Moment,
  lines: List<EntryLine>,
  tax: Money,
}

fn list_entries(_: Clerk, request: Request, month: YearMonth, wanted: Wanted) -> Page<EntryView> {
  database.read(request, state => {
    Page.of(state.entries.all().under(month).page(wanted.cursor, wanted.limit, (_, entry) => {
      EntryView {
        receipt: entry.receipt,
        due_in: entry.due_in,
        cause: entry.cause,
        by: if entry.by.is_empty() { none } else { entry.by },
        at: entry.at,
        lines: entry.lines,
        tax: entry.tax(),
      }
    }))
  })
}

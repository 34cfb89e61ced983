// Monthly statements of the tax that's owed.
import json { Json }
import time { YearMonth }
import server/http { Request }
import server/verbs { Verbs }
import ./access { Clerk }
import ./ledger { Cause, EntryLine, Total, Totals }
import ./paging { Page, Wanted }
import ./state { database, State }
import ./tax { Money }

pub fn add_routes(edit router: http.Router<Text>) {
  router.read("GET /statements/:month", show)
  router.read("GET /statements/:month/entries", list_entries)
}

data Statement is Json { month: YearMonth, due: List<Total>, tax_owed: Money }

fn statement(state: State, month: YearMonth) -> Statement {
  var due = Totals(), tax_owed: Money = 0
  for row in state.entries.all().under(month) {
    entry = row.value()
    due.add(entry)
    tax_owed += entry.tax()
  }

  Statement { month, due: due.list(), tax_owed }
}

fn show(_: Clerk, request: Request, month: YearMonth) -> Statement {
  database.read(request, state => statement(state, month))
}

data EntryView is Json {
  receipt: Text,
  due_in: YearMonth,
  cause: Cause,
  by: Text?,
  at: Moment,
  lines: List<EntryLine>,
  tax: Money,
}

fn list_entries(_: Clerk, request: Request, month: YearMonth, wanted: Wanted) -> Page<EntryView> {
  database.read(request, state => {
    Page.of(state.entries.all().under(month).page(wanted.cursor, wanted.limit, (_, entry) => {
      EntryView {
        receipt: entry.receipt,
        due_in: entry.due_in,
        cause: entry.cause,
        by: if entry.by.is_empty() { none } else { entry.by },
        at: entry.at,
        lines: entry.lines,
        tax: entry.tax(),
      }
    }))
  })
}

// Showing and closing a month's statement, and listing its entries.
import json { Json }
import time { YearMonth }
import server/http { Request }
import server/verbs { Verbs }
import ./access { Clerk }
import ./airport
import ./books
import ./ledger { Cause, EntryLine }
import ./paging { Page, Wanted }
import ./state { database }
import ./statement { Statement }
import ./tax { Money }

pub fn add_routes(edit router: http.Router<Text>) {
  router.read("GET /statements/:month", show)
  router.read("GET /statements/:month/entries", list_entries)
  router.write("POST /statements/:month/close", close)
}

fn show(_: Clerk, request: Request, month: YearMonth) -> Statement {
  now = Clock.now()
  database.read(request, state => statement.complete(state, airport.here(), now, month))
}

// The statement is read after the change, so that other writers don't wait while it's added up.
fn close(clerk: Clerk, request: Request, month: YearMonth) -> Statement {
  _ = database.write(request, clerk.caller, (state, tx) => {
    books.close_month(edit state, edit tx, airport.here(), month)
    http.empty(204)
  })

  show(clerk, request, month)
}

data EntryView is Json {
  receipt: Text,
  due_in: YearMonth,
  cause: Cause,
  by: Text?,
  at: Moment,
  lines: List<EntryLine>,
  tax: Money,
}

fn list_entries(_: Clerk, request: Request, month: YearMonth, wanted: Wanted) -> Page<EntryView> {
  database.read(request, state => {
    Page.of(state.entries.all().under(month).page(wanted.cursor, wanted.limit, (_, entry) => {
      EntryView {
        receipt: entry.receipt,
        due_in: entry.due_in,
        cause: entry.cause,
        by: if entry.by.is_empty() { none } else { entry.by },
        at: entry.at,
        lines: entry.lines,
        tax: entry.tax(),
      }
    }))
  })
}

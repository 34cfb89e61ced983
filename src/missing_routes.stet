// The list of missing proofs.
import json { Json }
import time { Date }
import server/http { Request }
import server/verbs { Verbs }
import ./access { BackOffice }
import ./flight { Flight, Gap }
import ./paging { Page, Wanted }
import ./sale { Standing }
import ./state { any_standing, database }
import ./tax { Money }

pub fn add_routes(edit router: http.Router<Text>) { router.read("GET /missing-proofs", list) }

type Unproven = pending | taxable
data Filter is http.Query { standing: Unproven? }

data MissingProof is Json {
  receipt: Text,
  flight: Flight,
  leg: Int,
  reason: Gap,
  deadline: Date,
  standing: Standing,
  units: Int,
  tax_at_stake: Money,
}

// The earliest deadline comes first.
fn list(_: BackOffice, request: Request, filter: Filter, wanted: Wanted) -> Page<MissingProof> {
  database.read(request, state => {
    sales = state.sales.all_by(it => it.unproven).under(filter.standing?.name else any_standing)
    Page.of(sales.page(wanted.cursor, wanted.limit, (receipt, sale) => {
      MissingProof {
        receipt,
        flight: sale.flight_of(sale.deciding_leg),
        leg: sale.deciding_leg,
        reason: sale.gap() else panic("the index has only unproven sales"),
        deadline: sale.deadline,
        standing: sale.standing(),
        units: sale.lines.sum(line => Int(line.kept())),
        tax_at_stake: sale.lines.sum(line => line.tax_at_stake()),
      }
    }))
  })
}

// Sales, as registers submit them and everyone sees them.
import error
import json { Json }
import settings
import time { Date }
import server/http { Request, Response, SignedIn }
import server/verbs { Verbs }
import ./access { Register }
import ./airport { Airport }
import ./books { NewSale, Outcome }
import ./flight { Flight }
import ./sale { Receipt }
import ./state { database, State }
import ./tax { Money, Percent }

pub fn add_routes(edit router: http.Router<Text>) {
  router.write("PUT /sales/:receipt", submit)
  router.read("GET /sales/:receipt", show)
}

data LineView {
  line: Int,
  item: Text,
  category: Text,
  quantity: Int,
  unit_price: Money,
  percent: Percent,
}

data SaleView is Json {
  receipt: Text,
  register: Text,
  sold_at: Moment,
  sold_for: Flight,
  deadline: Date,
  lines: List<LineView>,
}

fn view(state: State, receipt: Str) -> SaleView {
  sale = error.found(state.sales.get(receipt))
  var lines = List<LineView>()
  for at, line in sale.lines {
    lines.push(LineView {
      line: at + 1,
      item: line.goods.item,
      category: line.goods.category,
      quantity: line.goods.quantity,
      unit_price: line.goods.unit_price,
      percent: line.percent,
    })
  }

  SaleView {
    receipt,
    register: sale.register,
    sold_at: sale.sold_at,
    sold_for: sale.sold_for,
    deadline: sale.deadline,
    lines,
  }
}

table status_of(outcome: Outcome) -> u16 {
  :saved    => 201
  :repeated => 200
}

fn submit(register: Register, request: Request, receipt: Receipt, new: NewSale) -> Response {
  airport = settings.Given<Airport>.get()
  database.write(request, register.caller, (state, tx) => {
    outcome = books.sell(edit state, edit tx, airport, receipt, new)
    http.json_of(status_of(outcome), view(state, receipt))
  })
}

fn show(_: SignedIn<Text>, request: Request, receipt: Receipt) -> SaleView {
  database.read(request, state => view(state, receipt))
}

// Sales, as registers submit them and everyone sees them.
import error
import json { Json }
import time { Date }
import server/http { Request, Response, SignedIn }
import server/verbs { Verbs }
import ./access { Clerk, Operations, Register }
import ./airport
import ./books { NewRebooking, NewReturn, NewSale, Outcome }
import ./flight { Flight, Gap }
import ./full_store
import ./paging { Page, Wanted }
import ./sale { Rebooking, Receipt, ReturnedLine, Units }
import ./state { database, State }
import ./tax { Money, Percent }

pub fn add_routes(edit router: http.Router<Text>) {
  router.write("PUT /sales/:receipt", submit)
  router.read("GET /sales/:receipt", show)
  router.write("PUT /sales/:receipt/returns/:slip", take_back)
  router.read("GET /sales/:receipt/returns", list_returns)
  router.write("POST /sales/:receipt/rebookings", rebook)
  router.write("POST /sales/:receipt/rerate", rerate)
}

data LineView {
  line: Int,
  item: Text,
  category: Text,
  quantity: Int,
  unit_price: Money,
  percent: Percent,
  units: Units,
}

data SaleView is Json {
  receipt: Text,
  register: Text,
  sold_at: Moment,
  sold_for: Flight,
  onward: List<Flight>,
  rebookings: List<Rebooking>,
  route: List<Flight>,
  journey: List<Flight>,
  deadline: Date,
  exported_at: Moment?,
  missing_proof: Gap?,
  rerated_by: Text?,
  rerated_at: Moment?,
  tax: Money,
  lines: List<LineView>,
}

fn view(state: State, receipt: Str) -> SaleView {
  sale = error.found(state.sales.get(receipt))
  var lines = List<LineView>()
  for at, line in sale.lines {
    lines.push(LineView {
      line: at + 1,
      item: line.goods.item,
      category: line.goods.category,
      quantity: line.goods.quantity,
      unit_price: line.goods.unit_price,
      percent: line.percent,
      units: sale.units(line),
    })
  }

  SaleView {
    receipt,
    register: sale.register,
    sold_at: sale.sold_at,
    sold_for: sale.sold_for,
    onward: sale.onward,
    rebookings: sale.rebookings,
    route: sale.route_of(1),
    journey: sale.journey(),
    deadline: sale.deadline,
    exported_at: if sale.proof is :exported_at(left) { left } else { none },
    missing_proof: sale.gap(),
    rerated_by: sale.rerated?.by,
    rerated_at: sale.rerated?.at,
    tax: sale.tax(),
    lines,
  }
}

table status_of(outcome: Outcome) -> u16 {
  :saved    => 201
  :repeated => 200
}

fn submit(register: Register, request: Request, receipt: Receipt, new: NewSale) -> Response {
  has_room = full_store.has_room_for_sales()
  database.write(request, register.caller, (state, tx) => {
    outcome = books.sell(edit state, edit tx, airport.here(), receipt, new)
    full_store.check_sale_fits(outcome, has_room)
    http.json_of(status_of(outcome), view(state, receipt))
  })
}

fn show(_: SignedIn<Text>, request: Request, receipt: Receipt) -> SaleView {
  database.read(request, state => view(state, receipt))
}

fn take_back(
  register: Register,
  request: Request,
  receipt: Receipt,
  slip: Receipt,
  new: NewReturn,
) -> Response {
  database.write(request, register.caller, (state, tx) => {
    outcome = books.take_back(edit state, edit tx, airport.here(), receipt, slip, new)
    http.json_of(status_of(outcome), view(state, receipt))
  })
}

data ReturnView is Json {
  slip: Text,
  register: Text,
  returned_at: Moment,
  lines: List<ReturnedLine>,
}

fn list_returns(
  _: SignedIn<Text>,
  request: Request,
  receipt: Receipt,
  wanted: Wanted,
) -> Page<ReturnView> {
  database.read(request, state => {
    if not state.sales.has(receipt) { fail error.not_found() }
    returns = state.returns.all().under(receipt)
    Page.of(returns.page(wanted.cursor, wanted.limit, ((_, slip), given) => {
      ReturnView {
        slip,
        register: given.register,
        returned_at: given.returned_at,
        lines: given.lines,
      }
    }))
  })
}

fn rebook(staff: Operations, request: Request, receipt: Receipt, new: NewRebooking) -> Response {
  database.write(request, staff.caller, (state, tx) => {
    outcome = books.rebook(edit state, edit tx, airport.here(), receipt, new)
    http.json_of(status_of(outcome), view(state, receipt))
  })
}

fn rerate(clerk: Clerk, request: Request, receipt: Receipt) -> Response {
  database.write(request, clerk.caller, (state, tx) => {
    books.rerate(edit state, edit tx, airport.here(), receipt)
    http.json_of(200, view(state, receipt))
  })
}

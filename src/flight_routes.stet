// What operations staff report about flights.
import error
import json { Json }
import time { Date }
import server/http { Request, Response, SignedIn }
import server/verbs { Verbs }
import ./access { Operations }
import ./airport { Airport }
import ./books
import ./country { Country }
import ./flight { Departure, Flight, FlightNumber, Report }
import ./state { database, State }

pub fn add_routes(edit router: http.Router<Text>) {
  // These change all of a flight's sales at once, and their caller has no way to ask for less.
  router.with(http.Options { memory: 4 << 30 }, group => {
    group.write("PUT /flights/:date/:number", report)
    group.write("DELETE /flights/:date/:number", withdraw)
  })

  router.read("GET /flights/:date/:number", show)
}

data Departed { at: Moment, destination: Country }
data Rebooked { to: Flight }
type Status = departed(Departed) | canceled | rebooked(Rebooked)
Status is Json { tag = :member("status") }

// This is a Status with what the service decided about it, which a caller can't send.
data DepartedView { at: Moment, destination: Country, is_domestic: Bool }
type StatusView = departed(DepartedView) | canceled | rebooked(Rebooked)
StatusView is Json { tag = :member("status") }

data FlightView is Json {
  flight: Flight,
  report: StatusView,
  reported_by: Text,
  reported_at: Moment,
  sales: Int,
}

fn view(state: State, wanted: Flight) -> FlightView {
  row = error.found(state.flights.get(wanted.key()))
  status: StatusView = match row.report {
    :departed(left) => :departed(DepartedView {
      at: left.at,
      destination: left.destination,
      is_domestic: left.is_domestic(),
    })
    :canceled => :canceled
    :rebooked(to) => :rebooked(Rebooked { to })
  }

  sales = state.sales.count_by(it => it.flight, wanted.key())
  FlightView { flight: wanted, report: status, reported_by: row.by, reported_at: row.at, sales }
}

fn report_from(state: State, airport: Airport, status: Status) -> Report {
  claim if result is :departed(left) { state.has_territory_of_its_day(left, airport) }

  match status {
    :departed(left) => :departed(Departure {
      at: left.at,
      origin: airport.country,
      destination: left.destination,
      is_listed: state.is_listed_on(left.destination, airport.day_of(left.at)),
    })
    :canceled => :canceled
    :rebooked(moved) => :rebooked(moved.to)
  }
}

fn report(
  staff: Operations,
  request: Request,
  date: Date,
  number: FlightNumber,
  status: Status,
) -> Response {
  reported = Flight { number, date }
  database.write(request, staff.caller, (state, tx) => {
    given = report_from(state, airport.here(), status)
    books.report_flight(edit state, edit tx, airport.here(), reported, given)
    http.json_of(200, view(state, reported))
  })
}

fn withdraw(staff: Operations, request: Request, date: Date, number: FlightNumber) -> Response {
  database.write(request, staff.caller, (state, tx) => {
    books.withdraw_report(edit state, edit tx, airport.here(), Flight { number, date })
    http.empty(204)
  })
}

fn show(_: SignedIn<Text>, request: Request, date: Date, number: FlightNumber) -> FlightView {
  database.read(request, state => view(state, Flight { number, date }))
}

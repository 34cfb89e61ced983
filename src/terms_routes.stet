// The terms that the customs clerk sets.
import json { Json }
import time { Date }
import server/http { Request, Response, SignedIn }
import server/verbs { Verbs }
import ./access { Clerk }
import ./country { Country }
import ./paging { Page, Wanted }
import ./state { database }
import ./tax { Category, Percent, ProofDays }

pub fn add_routes(edit router: http.Router<Text>) {
  router.write("PUT /rates/:category/:from", set_rate)
  router.read("GET /rates", list_rates)
  router.write("PUT /deadlines/:from", set_deadline)
  router.read("GET /deadlines", list_deadlines)
  router.write("PUT /territories/:from", set_territory)
  router.read("GET /territories", list_territories)
}

data NewRate is Json { percent: Percent }
data RateView is Json { category: Text, from: Date, percent: Percent }

fn set_rate(
  clerk: Clerk,
  request: Request,
  category: Category,
  from: Date,
  new: NewRate,
) -> Response {
  database.write(request, clerk.caller, (state, _) => {
    state.rates.put((category, from), new.percent)
    http.json_of(200, RateView { category, from, percent: new.percent })
  })
}

fn list_rates(_: SignedIn<Text>, request: Request, wanted: Wanted) -> Page<RateView> {
  database.read(request, state => {
    Page.of(state.rates.all().page(wanted.cursor, wanted.limit, ((category, from), percent) => {
      RateView { category, from, percent }
    }))
  })
}

data NewDeadline is Json { days: ProofDays }
data DeadlineView is Json { from: Date, days: Int }

fn set_deadline(clerk: Clerk, request: Request, from: Date, new: NewDeadline) -> Response {
  database.write(request, clerk.caller, (state, _) => {
    state.deadlines.put(from, new.days)
    http.json_of(200, DeadlineView { from, days: new.days })
  })
}

fn list_deadlines(_: SignedIn<Text>, request: Request, wanted: Wanted) -> Page<DeadlineView> {
  database.read(request, state => {
    Page.of(state.deadlines.all()
      .page(wanted.cursor, wanted.limit, (from, days) => { DeadlineView { from, days } }))
  })
}

data NewTerritory is Json { countries: List<Country> }
data TerritoryView is Json { from: Date, countries: List<Country> }

fn set_territory(clerk: Clerk, request: Request, from: Date, new: NewTerritory) -> Response {
  countries = Set.of(new.countries).keys().sorted()
  database.write(request, clerk.caller, (state, _) => {
    state.territories.put(from, countries)
    http.json_of(200, TerritoryView { from, countries })
  })
}

fn list_territories(_: SignedIn<Text>, request: Request, wanted: Wanted) -> Page<TerritoryView> {
  database.read(request, state => {
    Page.of(state.territories.all().page(wanted.cursor, wanted.limit, (from, countries) => {
      TerritoryView { from, countries }
    }))
  })
}

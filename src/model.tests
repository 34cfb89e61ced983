// Compares the server with a plain model that's written from the spec, and calls none of the
// server's code. Days are counted from 2027-03-01, and everything happens at 08:00 UTC.
import time { Date, YearMonth }
import server/scenarios
import ./shop

type Few = Int where 0 <= it <= 2  // With only three sales and flights, steps often meet.
type Days = Int where 0 <= it <= 25

type Step =
  | sell(sale: Few, flight: Few, days_ago: Days)
  | give_back(sale: Few, bottles: Few, days_ago: Few)
  | depart(flight: Few, is_abroad: Bool, days_ago: Days)
  | cancel(flight: Few)
  | withdraw(flight: Few)
  | move_flight(flight: Few, to: Few)
  | move_sale(sale: Few, to: Few)
  | pass(days: Days)
  | close(months_ago: Few)

type Fate = unknown | left(day: Int, is_abroad: Bool) | canceled | moved(to: Int)

// Three bottles, each with 1.90 of tax, and two cigars, which are never returned, with 12.00.
data Bought { day: Int, flight: Int, bottles: Int = 3, cents_charged: Int = 0 }

data Model {
  today: Int = 0,
  sales: Map<Int, Bought> = Map(),
  flights: List<Fate> = [:unknown, :unknown, :unknown],
  cents: Map<YearMonth, Int> = Map(),
  closed: Set<YearMonth> = Set(),
}

fn date(day: Int) -> Date {
  Date { year: 2027, month: 3, day: 1 }.plus_days(day) else panic("too far")
}

fn stamp(day: Int) -> Text { "{date(day)}T08:00:00Z" }

fn Model.month(self, months_ago: Int) -> YearMonth {
  date(@today).year_month().plus_months(-months_ago) else panic("too far")
}

fn Model.leads_to(self, flight: Int, other: Int) -> Bool {
  flight == other or (@flights[flight] is :moved(next) and @leads_to(next, other))
}

fn Model.export_day(self, sold_on: Int, flight: Int) -> Int? {
  match @flights[flight] {
    :moved(next) => @export_day(sold_on, next)
    :left(day, is_abroad) if is_abroad and day >= sold_on => day
    else => none
  }
}

fn Model.standing(self, sale: Bought) -> Str {
  if @export_day(sale.day, sale.flight) is not none { return "exported" }
  if @today > sale.day + 10 { "taxable" } else { "pending" }
}

// Takes the step in the model, and returns whether it's allowed.
fn Model.apply(edit self, step: Step) -> Bool {
  match step {
    :sell(sale, flight, days_ago) => @sales[sale] = Bought { day: @today - days_ago, flight }
    :give_back(sale, bottles, days_ago) => {
      var bought = @sales.get(sale) else return false
      day = @today - days_ago
      if bottles == 0 or bottles > bought.bottles or day < bought.day { return false }
      if @export_day(bought.day, bought.flight) is some(left) and left < day { return false }
      bought.bottles -= bottles
      @sales[sale] = bought
    }
    :depart(flight, is_abroad, days_ago) => @flights[flight] = :left(@today - days_ago, is_abroad)
    :cancel(flight) => @flights[flight] = :canceled
    :withdraw(flight) => {
      if @flights[flight] is :unknown { return false }
      @flights[flight] = :unknown
    }
    :move_flight(flight, to) => {
      if @leads_to(to, flight) { return false }
      @flights[flight] = :moved(to)
    }
    :move_sale(sale, to) => {
      edit bought = @sales.get(sale) else return false
      bought.flight = to
    }
    :pass(days) => @today += days
    :close(months_ago) => {
      month = @month(months_ago)
      skips_one = @cents.keys().any(other => other < month and not @closed.has(other))
      if months_ago == 0 or skips_one { return false }
      @closed.extend(YearMonth { year: 2027, month: 1 }.through(month))
    }
  }

  true
}

fn Model.charge(edit self) {
  for id in @sales.keys() {
    var sale = @sales.get(id) else continue
    cents = if @standing(sale) == "taxable" { sale.bottles * 190 + 1_200 } else { 0 }
    if cents == sale.cents_charged { continue }
    due_in = date(sale.day + 11).year_month()
    month = if @closed.has(due_in) { @month(0) } else { due_in }
    @cents.get_or_insert(month, 0) += cents - sale.cents_charged
    sale.cents_charged = cents
    @sales[id] = sale
  }
}

// Takes the step on the server, and returns whether it's allowed.
fn send(model: Model, step: Step, serial: Int) -> Bool {
  today = model.today
  reply = match step {
    :sell(sale, flight, days_ago) => shop.sell("r{sale}", "LH{flight}", stamp(today - days_ago))
    :give_back(sale, bottles, days_ago) =>
      shop.give_back("r{sale}", "s{serial}", [(1, bottles)], stamp(today - days_ago))
    :depart(flight, is_abroad, days_ago) =>
      shop.depart("LH{flight}", if is_abroad { "US" } else { "DE" }, stamp(today - days_ago))
    :cancel(flight) => shop.cancel("LH{flight}")
    :withdraw(flight) => shop.operations().delete("/flights/2027-03-01/LH{flight}")
    :move_flight(flight, to) => shop.rebook_flight("LH{flight}", "LH{to}")
    :move_sale(sale, to) => shop.rebook_sale("r{sale}", "LH{to}")
    :close(months_ago) => shop.close("{model.month(months_ago)}")
    :pass(days) => {
      shop.go_to("{date(today + days)}T12:00:00Z")
      return true
    }
  }

  expect reply.status() < 500
  reply.status() < 300
}

fn expect_agreement(model: Model) {
  var unproven = 0
  for id, sale in model.sales {
    shown = shop.till().get("/sales/r{id}")
    expect shown.int_at("lines.0.units.returned") == 3 - sale.bottles
    for standing in ["exported", "pending", "taxable"] {
      bottles = if standing == model.standing(sale) { sale.bottles } else { 0 }
      expect shown.int_at("lines.0.units.{standing}") == bottles
    }

    if model.standing(sale) != "exported" { unproven += 1 }
  }

  expect shop.clerk().get("/missing-proofs").int_at("items.size") == unproven
  for month in model.month(2).through(model.month(0)) + model.cents.keys() {
    expect shop.owed("{month}").replace(".", "").to_int() == (model.cents.get(month) else 0)
  }
}

type Steps = List<Step> where it.size <= 40

test "the server agrees with a plain model" (first: Days, steps: Steps) with scenarios {
  set_time_limit(120s)
  shop.with_shop(() => {
    var model = Model {}

    // Few random steps would get as far as a closed month that has tax in it.
    opening: List<Step> = [
      :sell(0, 0, first),
      :pass(25),
      :pass(10),
      :close(1),
      :sell(1, 1, 0),
      :pass(first),
    ]
    for serial, step in opening + steps {
      if step is :sell(sale, _, _) and model.sales.has(sale) { continue }
      allowed = send(model, step, serial)
      expect allowed == model.apply(step)
      model.charge()
      expect_agreement(model)
    }
  })
}

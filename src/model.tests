// Compares the server with a plain model that's written from the spec, and calls none of the
// server's code. Days are counted from 2027-03-01, and everything happens at 08:00 UTC.
import time { Date, YearMonth }
import server/scenarios { Reply }
import ./shop

type Few = Int where 0 <= it <= 2  // With only three sales and flights, steps often meet.
type Days = Int where 0 <= it <= 25

type Step =
  | sell(sale: Few, flight: Few, days_ago: Days)
  | give_back(sale: Few, bottles: Few, days_ago: Few)
  | depart(flight: Few, is_abroad: Bool, days_ago: Days)
  | cancel(flight: Few)
  | withdraw(flight: Few)
  | move_flight(flight: Few, to: Few)
  | move_sale(sale: Few, to: Few)
  | pass(days: Days)
  | close(months_ago: Few)

type Fate = unknown | left(day: Int, is_abroad: Bool) | canceled | moved(to: Int)

// Money is in cents, and a rate in thousandths of a percent. `charged` is the units that the
// statements have taxed so far.
data Item { category: Text, price: Int, rate: Int, sold: Int, kept: Int, charged: Int = 0 }

fn Item.tax(self, units: Int) -> Int { (@price * units * @rate + 50_000) / 100_000 }

data Bought { day: Int, deadline: Int, flight: Int, items: List<Item> }

// A change to one item's taxable units.
data Charge {
  month: YearMonth,
  is_adjustment: Bool,
  category: Text,
  rate: Int,
  units: Int,
  value: Int,
  tax: Int,
}

data Model {
  today: Int = 0,
  sales: Map<Int, Bought> = Map(),
  flights: List<Fate> = [:unknown, :unknown, :unknown],
  charges: List<Charge> = [],
  closed: Set<YearMonth> = Set(),
}

fn date(day: Int) -> Date {
  Date { year: 2027, month: 3, day: 1 }.plus_days(day) else panic("too far")
}

fn stamp(day: Int) -> Text { "{date(day)}T08:00:00Z" }

fn Model.month(self, months_ago: Int) -> YearMonth {
  date(@today).year_month().plus_months(-months_ago) else panic("too far")
}

fn Model.leads_to(self, flight: Int, other: Int) -> Bool {
  flight == other or (@flights[flight] is :moved(next) and @leads_to(next, other))
}

fn Model.last_flight(self, flight: Int) -> Int {
  if @flights[flight] is :moved(next) { @last_flight(next) } else { flight }
}

// Why the sale has no proof, or none if it has.
fn Model.reason(self, sale: Bought) -> Str? {
  match @flights[@last_flight(sale.flight)] {
    :unknown => "awaiting_departure"
    :canceled | :moved(_) => "canceled"
    :left(_, false) => "domestic"
    :left(day, true) => if day < sale.day { "left_before_sale" } else { none }
  }
}

fn Model.standing(self, sale: Bought) -> Str {
  if @reason(sale) is none { return "exported" }
  if @today > sale.deadline { "taxable" } else { "pending" }
}

// Takes the step in the model, and returns the reply's status, with its code if it's a conflict.
fn Model.apply(edit self, step: Step) -> Str {
  match step {
    :sell(sale, flight, days_ago) => {
      day = @today - days_ago
      items: List<Item> = [
        Item { category: "wine", price: 1_000, rate: 19_000, sold: 3, kept: 3 },
        Item { category: "tobacco", price: 400, rate: 150_000, sold: 2, kept: 2 },
      ]
      @sales[sale] = Bought { day, deadline: day + 10, flight, items }
      return "201"
    }
    :give_back(sale, bottles, days_ago) => {
      if bottles == 0 { return "400" }
      var bought = @sales.get(sale) else return "404"
      day = @today - days_ago
      if day < bought.day { return "409 before_sale" }
      has_left = @flights[@last_flight(bought.flight)] is :left(left, _) and left < day
      if has_left and @reason(bought) is none { return "409 exported" }
      if bottles > bought.items[0].kept { return "409 too_many_units" }
      bought.items[0].kept -= bottles
      @sales[sale] = bought
      return "201"
    }
    :depart(flight, is_abroad, days_ago) => @flights[flight] = :left(@today - days_ago, is_abroad)
    :cancel(flight) => @flights[flight] = :canceled
    :withdraw(flight) => {
      if @flights[flight] is :unknown { return "404" }
      @flights[flight] = :unknown
      return "204"
    }
    :move_flight(flight, to) => {
      if @leads_to(to, flight) { return "409 circular" }
      @flights[flight] = :moved(to)
    }
    :move_sale(sale, to) => {
      edit bought = @sales.get(sale) else return "404"
      if replace(edit bought.flight, to) != to { return "201" }
    }
    :pass(days) => @today += days
    :close(months_ago) => {
      month = @month(months_ago)
      if months_ago == 0 { return "409 not_ended" }
      if @charges.any(charge => charge.month < month and not @closed.has(charge.month)) {
        return "409 earlier_month_open"
      }

      @closed.extend(YearMonth { year: 2027, month: 1 }.through(month))
    }
  }

  "200"
}

fn Model.charge(edit self) {
  for id in @sales.keys() {
    var sale = @sales.get(id) else continue
    is_taxable = @standing(sale) == "taxable"
    due_in = date(sale.deadline + 1).year_month()
    is_adjustment = @closed.has(due_in)
    for edit item in sale.items {
      units = if is_taxable { item.kept } else { 0 }
      if units == item.charged { continue }
      @charges.push(Charge {
        month: if is_adjustment { @month(0) } else { due_in },
        is_adjustment,
        category: item.category,
        rate: item.rate,
        units: units - item.charged,
        value: (units - item.charged) * item.price,
        tax: item.tax(units) - item.tax(item.charged),
      })

      item.charged = units
    }

    @sales[id] = sale
  }
}

// Takes the step on the server, and returns what `Model.apply` should.
fn send(model: Model, step: Step, serial: Int) -> Text {
  today = model.today
  reply = match step {
    :sell(sale, flight, days_ago) => shop.sell("r{sale}", "LH{flight}", stamp(today - days_ago))
    :give_back(sale, bottles, days_ago) =>
      shop.give_back("r{sale}", "s{serial}", [(1, bottles)], stamp(today - days_ago))
    :depart(flight, is_abroad, days_ago) =>
      shop.depart("LH{flight}", if is_abroad { "US" } else { "DE" }, stamp(today - days_ago))
    :cancel(flight) => shop.cancel("LH{flight}")
    :withdraw(flight) => shop.operations().delete("/flights/2027-03-01/LH{flight}")
    :move_flight(flight, to) => shop.rebook_flight("LH{flight}", "LH{to}")
    :move_sale(sale, to) => shop.rebook_sale("r{sale}", "LH{to}")
    :close(months_ago) => shop.close("{model.month(months_ago)}")
    :pass(days) => {
      shop.go_to("{date(today + days)}T12:00:00Z")
      return "200"
    }
  }

  if reply.status() == 409 { shop.refusal(reply) } else { "{reply.status()}" }
}

fn money(cents: Int) -> Text {
  "{if cents < 0 { "-" } else { "" }}{cents.abs() / 100}.{(cents.abs() % 100).zero_pad(2)}"
}

fn percent(rate: Int) -> Text { "{rate / 1_000}.{(rate % 1_000).zero_pad(3)}" }

// The fields of each item in one of a reply's lists, as a line of words.
fn rows(reply: Reply, list: Str, fields: Str) -> List<Text> {
  List.filled_by(reply.int_at("{list}.size"), i => {
    fields.words().map(field => reply.json_at("{list}.{i}.{field}").replace(`"`, "")).join(" ")
  })
}

fn expect_same_sales(model: Model) {
  for id, sale in model.sales {
    shown = shop.till().get("/sales/r{id}")
    kept_as = model.standing(sale)
    expect rows(shown, "lines", "percent units.returned units.exported units.pending units.taxable")
      == sale.items.map(item => {
        kept = ["exported", "pending", "taxable"].map(
          name => "{if name == kept_as { item.kept } else { 0 }}"
        )
        "{percent(item.rate)} {item.sold - item.kept} {kept.join(" ")}"
      })

    expect shown.json_at("tax") == money(sale.items.sum(item => item.tax(item.charged)))
  }
}

// With `wanted` as "", that's all of them.
fn Model.missing_proofs(self, wanted: Str) -> List<Text> {
  var found = List<Text>()
  for entry in @sales.entry_list().sorted_by(entry => (entry.value.deadline, entry.key)) {
    sale = entry.value
    reason = @reason(sale) else continue
    standing = @standing(sale)
    units = sale.items.sum(item => item.kept)
    if units == 0 or (wanted != "" and wanted != standing) { continue }
    flight = "LH{@last_flight(sale.flight)} 2027-03-01"
    tax = money(sale.items.sum(item => item.tax(item.kept)))
    found.push("r{entry.key} {flight} {reason} {date(sale.deadline)} {standing} {units} {tax}")
  }

  found
}

fn expect_same_missing_proofs(model: Model) {
  fields = "receipt flight.number flight.date reason deadline standing units tax_at_stake"
  for wanted in ["", "pending", "taxable"] {
    var page = shop.clerk().get("/missing-proofs?standing={wanted}&limit=2")
    var listed = rows(page, "items", fields)
    while page.json_at("next") != "null" {
      page =
        shop.clerk().get("/missing-proofs?standing={wanted}&limit=2&cursor={page.text_at("next")}")
      listed += rows(page, "items", fields)
    }

    expect listed == model.missing_proofs(wanted)
  }
}

// The charges, added up for each category and rate.
fn totals(charges: [Charge]) -> List<Text> {
  var found = List<Text>()
  for kind in Set.of(charges.map(charge => (charge.category, charge.rate))).keys().sorted() {
    group = charges.filter(charge => (charge.category, charge.rate) == kind)
    sums =
      (group.sum(each => each.units), group.sum(each => each.value), group.sum(each => each.tax))
    if sums == (0, 0, 0) { continue }
    found.push("{kind.0} {percent(kind.1)} {sums.0} {money(sums.1)} {money(sums.2)}")
  }

  found
}

fn expect_same_statements(model: Model) {
  fields = "category percent amounts.units amounts.value amounts.tax"
  months = model.month(2).through(model.month(-1)) + model.charges.map(charge => charge.month)
  for month in Set.of(months) {
    shown = shop.clerk().get("/statements/{month}")
    charges = model.charges.filter(charge => charge.month == month)
    due = charges.filter(charge => not charge.is_adjustment)
    adjustments = charges.filter(charge => charge.is_adjustment)
    expect rows(shown, "due", fields) == totals(due)
    expect rows(shown, "adjustments", fields) == totals(adjustments)
    expect shown.json_at("tax_due") == money(due.sum(charge => charge.tax))
    expect shown.json_at("tax_adjusted") == money(adjustments.sum(charge => charge.tax))
    expect shown.json_at("tax_owed") == money(charges.sum(charge => charge.tax))
    expect shown.json_at("is_closed") == "{model.closed.has(month)}"
  }
}

type Steps = List<Step> where it.size <= 40

test "the server agrees with a plain model" (first: Days, steps: Steps) with scenarios {
  set_time_limit(120s)
  shop.with_shop(() => {
    var model = Model {}

    // Few random steps would get as far as a closed month that has tax in it.
    opening: List<Step> = [
      :sell(0, 0, first),
      :pass(25),
      :pass(10),
      :close(1),
      :sell(1, 1, 0),
      :pass(first),
    ]
    for serial, step in opening + steps {
      if step is :sell(sale, _, _) and model.sales.has(sale) { continue }
      answer = send(model, step, serial)
      expect answer == model.apply(step)
      model.charge()
      expect_same_sales(model)
      expect_same_missing_proofs(model)
      expect_same_statements(model)
    }
  })
}

// Compares the server with a plain model that's written from the spec, and calls none of the
// server's code. Days are counted from 2027-03-01, and everything happens at 08:00 UTC.
import json
import runtime
import time { Date, YearMonth }
import server/scenarios { Reply }
import ./shop { clerk, operations, rows, till }

type Few = Int where 0 <= it <= 2  // With only three sales and slips, steps often meet.
type Days = Int where 0 <= it <= 25

// Two flight numbers, each on two days. Those are around the second sale, so that a flight can
// leave before it, with it or after it.
type Flight = Int where 0 <= it <= 3
type Delay = Int where -2 <= it <= 4  // That's one day more each way than a departure may be off.

// A journey is a flight, and those that come these many places after it. The last two are refused.
const onwards: List<List<Int>> = [[], [], [], [1], [2], [3, 1], [1, 2, 3], [1, 0], [1, 2, 3, 1]]
type Onward = Int where 0 <= it <= 8

fn journey_of(flight: Int, onward: Int) -> List<Int> {
  [flight] + onwards[onward].map(places => (flight + places) % 4)
}

fn is_journey(legs: [Int]) -> Bool { legs.size <= 4 and Set.of(legs).size == legs.size }

fn number_of(flight: Int) -> Text { "LH{flight / 2}" }
fn day_of(flight: Int) -> Int { 34 + flight % 2 }
fn date_of(flight: Int) -> Date { date(day_of(flight)) }
fn name_of(flight: Int) -> Text { "{number_of(flight)} {date_of(flight)}" }

fn flight_json(flight: Int) -> Text {
  json.object().put("number", number_of(flight)).put("date", "{date_of(flight)}").finish()
}

// The members of a body that name a journey, with its first flight under `name`.
fn journey_json(name: Str, legs: [Int]) -> Text {
  first = "\"{name}\":{flight_json(legs[0])}"
  if legs.size == 1 { return first }
  "{first},\"onward\":[{legs[1..].map(leg => flight_json(leg)).join(",")}]"
}

fn flight_path(flight: Int) -> Text { "/flights/{date_of(flight)}/{number_of(flight)}" }

// Money is in cents, and a rate in thousandths of a percent. Gin has no rate until one is set.
const categories: List<Text> = ["wine", "tobacco", "gin"]
const rates: List<Int> = [0, 7_500, 21_125]

// The airport is in the first of these. The clerk chooses among the lists below.
const destinations: List<Text> = ["DE", "FR", "US"]
const territories: List<Text> = ["", "FR", "US AT FR"]

// Each line is a category, a quantity and a price. At 19%, 0.50 has half a cent of tax.
const baskets: List<List<(Text, Int, Int)>> = [
  [("wine", 3, 1_000), ("tobacco", 2, 400)],
  [("wine", 2, 50), ("wine", 1, 333)],
  [("gin", 2, 1_999)],
]

type Step =
  | set_rate(category: Few, rate: Few, days_ago: Days)
  | set_deadline(days: Days, days_ago: Days)
  | set_territory(list: Few, days_ago: Days)
  | sell(sale: Few, flight: Flight, onward: Onward, basket: Few, days_ago: Days)
  | give_back(sale: Few, slip: Few, line: Few, quantity: Few, days_ago: Few)
  | depart(flight: Flight, destination: Few, days_ago: Days)
  | depart_near_schedule(flight: Flight, destination: Few, delay: Delay)
  | cancel(flight: Flight)
  | withdraw(flight: Flight)
  | move_flight(flight: Flight, to: Flight)
  | move_sale(sale: Few, to: Flight, onward: Onward)
  | rerate(sale: Few)
  | pass(days: Days)
  | close(months_ago: Few)
  | restart

type Fate = unknown | left(day: Int, is_abroad: Bool) | canceled | moved(to: Int)

// `charged` is the units that the statements have taxed so far.
data Item { category: Text, price: Int, rate: Int, sold: Int, kept: Int, charged: Int = 0 }

fn Item.tax(self, units: Int) -> Int { (@price * units * @rate + 50_000) / 100_000 }

data Bought {
  day: Int,
  sold_for: List<Int>,
  basket: Int,
  deadline: Int,
  booked: List<Int>,
  items: List<Item>,
  slips: Map<Int, (Int, Int, Int)> = Map(),  // Each return's day, line and quantity.
  rerated_on: Int? = none,
}

// A category's rate, the days that proof may take ("deadline"), or which list it is ("territory").
data Term { name: Text, from: Int, number: Int }

// A change to one item's taxable units.
data Charge {
  month: YearMonth,
  is_adjustment: Bool,
  category: Text,
  rate: Int,
  units: Int,
  value: Int,
  tax: Int,
}

data Model {
  today: Int = 0,
  sales: Map<Int, Bought> = Map(),
  flights: List<Fate> = [:unknown, :unknown, :unknown, :unknown],
  terms: List<Term> = [
    Term { name: "wine", from: -59, number: 19_000 },
    Term { name: "tobacco", from: -59, number: 150_000 },
    Term { name: "deadline", from: -59, number: 10 },
  ],
  charges: List<Charge> = [],
  closed: Set<YearMonth> = Set(),
  is_full: Bool = false,
}

fn date(day: Int) -> Date {
  Date { year: 2027, month: 3, day: 1 }.plus_days(day) else panic("too far")
}

fn stamp(day: Int) -> Text { "{date(day)}T08:00:00Z" }

fn Model.month(self, months_ago: Int) -> YearMonth {
  date(@today).year_month().plus_months(-months_ago) else panic("too far")
}

fn Model.leads_to(self, flight: Int, other: Int) -> Bool {
  flight == other or (@flights[flight] is :moved(next) and @leads_to(next, other))
}

fn Model.last_flight(self, flight: Int) -> Int {
  if @flights[flight] is :moved(next) { @last_flight(next) } else { flight }
}

// Why the sale has no proof, or none if it has, and the leg that decides that. This reads the legs
// from `leg` on, and `since` is the day of the sale or of the leg before.
fn Model.read_legs(self, sale: Bought, leg: Int, since: Int) -> (Str?, Int) {
  match @flights[@last_flight(sale.booked[leg - 1])] {
    :unknown => ("awaiting_departure", leg)
    :canceled | :moved(_) => ("canceled", leg)
    :left(_, false) if leg == sale.booked.size => ("domestic", leg)
    :left(day, _) if leg == 1 and day < since => ("left_before_sale", leg)
    :left(day, _) if leg > 1 and day <= since => ("missed_connection", leg)
    :left(_, true) => (none, leg)
    :left(day, false) => @read_legs(sale, leg + 1, day)
  }
}

fn Model.reason(self, sale: Bought) -> Str? { @read_legs(sale, 1, sale.day).0 }

// The flight that the deciding leg now depends on, and that leg's number.
fn Model.decider(self, sale: Bought) -> (Int, Int) {
  leg = @read_legs(sale, 1, sale.day).1
  (@last_flight(sale.booked[leg - 1]), leg)
}

fn Model.standing(self, sale: Bought) -> Str {
  if @reason(sale) is none { return "exported" }
  if @today > sale.deadline { "taxable" } else { "pending" }
}

// Of two that begin on one day, the one that was set later counts.
fn Model.in_force(self, name: Str, day: Int) -> Int? {
  begun = @terms.filter(term => term.name == name and term.from <= day)
  begun.sorted_by(term => term.from).last()?.number
}

fn Model.sell(edit self, sale: Int, legs: List<Int>, basket: Int, day: Int) -> Str {
  if not is_journey(legs) { return "400 bad_request" }
  if @sales.get(sale) is some(earlier) {
    is_repeat = (earlier.day, earlier.sold_for, earlier.basket) == (day, legs, basket)
    return if is_repeat { "200" } else { "409 receipt_taken" }
  }

  days = @in_force("deadline", day) else return "409 no_deadline"
  var items = List<Item>()
  for (category, sold, price) in baskets[basket] {
    rate = @in_force(category, day) else return "409 no_rate"
    items.push(Item { category, price, rate, sold, kept: sold })
  }

  // This is the only change that a full store refuses.
  if @is_full { return "507" }

  @sales[sale] = Bought { day, sold_for: legs, basket, deadline: day + days, booked: legs, items }
  "201"
}

fn Model.give_back(edit self, sale: Int, slip: Int, line: Int, quantity: Int, day: Int) -> Str {
  var bought = @sales.get(sale) else return "404"
  if bought.slips.get(slip) is some(earlier) {
    return if earlier == (day, line, quantity) { "200" } else { "409 slip_taken" }
  }

  if day < bought.day { return "409 before_sale" }
  if line >= bought.items.size { return "409 no_such_line" }
  if quantity > bought.items[line].kept { return "409 too_many_units" }
  bought.items[line].kept -= quantity
  bought.slips[slip] = (day, line, quantity)
  @sales[sale] = bought
  "201"
}

// What was taxed at an old rate is given back here, and `charge` then taxes it at the new one.
fn Model.rerate(edit self, sale: Int) -> Str {
  var bought = @sales.get(sale) else return "404"
  for edit item in bought.items {
    rate = @in_force(item.category, bought.day) else panic("no rate is ever removed")
    if rate == item.rate { continue }
    @charge_for(edit item, 0, bought.deadline)
    item.rate = rate
    bought.rerated_on = @today
  }

  @sales[sale] = bought
  "200"
}

fn Model.depart(edit self, flight: Int, destination: Str, day: Int) -> Str {
  if day > @today { return "400 in_future" }
  if day < day_of(flight) - 1 or day > day_of(flight) + 3 { return "400 far_from_schedule" }
  if @flights[flight] is :canceled | :moved(_) { return "409 not_flying" }
  is_listed = @in_force("territory", day) is some(list) and territories[list].contains(destination)
  @flights[flight] = :left(day, is_abroad: destination != "DE" and not is_listed)
  "200"
}

// Takes the step in the model, and returns the reply's status, with its code if that's 400 or 409.
fn Model.apply(edit self, step: Step) -> Str {
  match step {
    :set_rate(category, rate, days_ago) =>
      @terms.push(Term { name: categories[category], from: @today - days_ago, number: rates[rate] })
    :set_deadline(days, days_ago) =>
      @terms.push(Term { name: "deadline", from: @today - days_ago, number: days })
    :set_territory(list, days_ago) =>
      @terms.push(Term { name: "territory", from: @today - days_ago, number: list })
    :sell(sale, flight, onward, basket, days_ago) =>
      return @sell(sale, journey_of(flight, onward), basket, @today - days_ago)
    :give_back(_, _, _, 0, _) => return "400 bad_request"
    :give_back(sale, slip, line, quantity, days_ago) =>
      return @give_back(sale, slip, line, quantity, @today - days_ago)
    :depart(flight, destination, days_ago) =>
      return @depart(flight, destinations[destination], @today - days_ago)
    :depart_near_schedule(flight, destination, delay) =>
      return @depart(flight, destinations[destination], day_of(flight) + delay)
    :cancel(flight) => @flights[flight] = :canceled
    :withdraw(flight) => {
      if @flights[flight] is :unknown { return "404" }
      @flights[flight] = :unknown
      return "204"
    }
    :move_flight(flight, to) => {
      if @leads_to(to, flight) { return "409 circular" }
      @flights[flight] = :moved(to)
    }
    :move_sale(sale, to, onward) => {
      legs = journey_of(to, onward)
      if not is_journey(legs) { return "400 bad_request" }
      edit bought = @sales.get(sale) else return "404"
      if replace(edit bought.booked, legs) != legs { return "201" }
    }
    :rerate(sale) => return @rerate(sale)
    :pass(days) => @today += days
    :restart => {}
    :close(months_ago) => {
      month = @month(months_ago)
      if months_ago == 0 { return "409 not_ended" }
      if @charges.any(charge => charge.month < month and not @closed.has(charge.month)) {
        return "409 earlier_month_open"
      }

      @closed.extend(YearMonth { year: 2027, month: 1 }.through(month))
    }
  }

  "200"
}

// Makes `units` the number of the item's units that the statements have taxed.
fn Model.charge_for(edit self, edit item: Item, units: Int, deadline: Int) {
  if units == item.charged { return }
  due_in = date(deadline + 1).year_month()
  is_adjustment = @closed.has(due_in)
  @charges.push(Charge {
    month: if is_adjustment { @month(0) } else { due_in },
    is_adjustment,
    category: item.category,
    rate: item.rate,
    units: units - item.charged,
    value: (units - item.charged) * item.price,
    tax: item.tax(units) - item.tax(item.charged),
  })

  item.charged = units
}

fn Model.charge(edit self) {
  for id in @sales.keys() {
    var sale = @sales.get(id) else continue
    is_taxable = @standing(sale) == "taxable"
    for edit item in sale.items {
      @charge_for(edit item, if is_taxable { item.kept } else { 0 }, sale.deadline)
    }

    @sales[id] = sale
  }
}

fn sale_json(legs: [Int], basket: Int, day: Int) -> Text {
  lines = baskets[basket].map(((category, quantity, price)) => {
    goods = "\"item\":\"Gift\",\"category\":\"{category}\""
    "\{{goods},\"quantity\":{quantity},\"unit_price\":{money(price)}}"
  })

  "\{\"sold_at\":\"{stamp(day)}\",{journey_json("flight", legs)},\"lines\":[{lines.join(",")}]}"
}

fn send_departure(flight: Int, destination: Int, day: Int) -> Reply {
  shop.depart(number_of(flight), destinations[destination], stamp(day), on: "{date_of(flight)}")
}

// Takes the step on the server, and returns what `Model.apply` should.
fn send(model: Model, step: Step) -> Text {
  today = model.today
  reply = match step {
    :set_rate(category, rate, days_ago) => clerk().put(
      "/rates/{categories[category]}/{date(today - days_ago)}",
      "\{\"percent\":{percent(rates[rate])}}",
    )
    :set_deadline(days, days_ago) =>
      clerk().put("/deadlines/{date(today - days_ago)}", "\{\"days\":{days}}")
    :set_territory(list, days_ago) =>
      shop.set_territory("{date(today - days_ago)}", territories[list])
    :sell(sale, flight, onward, basket, days_ago) =>
      till().put("/sales/r{sale}", sale_json(journey_of(flight, onward), basket, today - days_ago))
    :give_back(sale, slip, line, quantity, days_ago) =>
      shop.give_back("r{sale}", "s{slip}", [(line + 1, quantity)], stamp(today - days_ago))
    :depart(flight, destination, days_ago) => send_departure(flight, destination, today - days_ago)
    :depart_near_schedule(flight, destination, delay) =>
      send_departure(flight, destination, day_of(flight) + delay)
    :cancel(flight) => operations().put(flight_path(flight), `{"status":"canceled"}`)
    :withdraw(flight) => operations().delete(flight_path(flight))
    :move_flight(flight, to) =>
      operations().put(flight_path(flight), "\{\"status\":\"rebooked\",\"to\":{flight_json(to)}}")
    :move_sale(sale, to, onward) => operations()
      .post("/sales/r{sale}/rebookings", "\{{journey_json("to", journey_of(to, onward))}}")
    :rerate(sale) => shop.rerate("r{sale}")
    :restart => {
      scenarios.kill()
      scenarios.start([])
      return "200"
    }
    :close(months_ago) => shop.close("{model.month(months_ago)}")
    :pass(days) => {
      shop.go_to("{date(today + days)}T12:00:00Z")
      return "200"
    }
  }

  if reply.status() is 400 | 409 { shop.refusal(reply) } else { "{reply.status()}" }
}

fn money(cents: Int) -> Text {
  "{if cents < 0 { "-" } else { "" }}{cents.abs() / 100}.{(cents.abs() % 100).zero_pad(2)}"
}

fn percent(rate: Int) -> Text { "{rate / 1_000}.{(rate % 1_000).zero_pad(3)}" }

fn expect_same_sales(model: Model) {
  for id, sale in model.sales {
    shown = till().get("/sales/r{id}")
    kept_as = model.standing(sale)
    expect rows(shown, "lines", "percent units.returned units.exported units.pending units.taxable")
      == sale.items.map(item => {
        kept = ["exported", "pending", "taxable"].map(
          name => "{if name == kept_as { item.kept } else { 0 }}"
        )
        "{percent(item.rate)} {item.sold - item.kept} {kept.join(" ")}"
      })

    expect shown.text_at("deadline") == "{date(sale.deadline)}"
    expect shown.json_at("tax") == money(sale.items.sum(item => item.tax(item.charged)))
    if sale.rerated_on is some(day) {
      expect shown.text_at("rerated_at").starts_with("{date(day)}")
    } else {
      expect not shown.contains("rerated")
    }

    expect rows(shown, "journey", "number date")
      == sale.booked.map(leg => name_of(model.last_flight(leg)))
    if model.reason(sale) is none and model.flights[model.decider(sale).0] is :left(day, _) {
      expect shown.text_at("exported_at") == "{date(day)}T08:00:00.000Z"
    }
  }
}

fn expect_same_flights(model: Model) {
  for flight, fate in model.flights {
    if fate is :unknown { continue }
    shown = till().get(flight_path(flight))
    expect shown.int_at("sales")
      == model.sales.count((_, sale) => sale.booked.any(leg => model.leads_to(leg, flight)))
    if fate is :left(_, is_abroad) {
      expect shown.json_at("report.is_domestic") == "{not is_abroad}"
    }
  }
}

// With `wanted` as "", that's all of them.
fn Model.missing_proofs(self, wanted: Str) -> List<Text> {
  var found = List<Text>()
  for entry in @sales.entry_list().sorted_by(entry => (entry.value.deadline, entry.key)) {
    sale = entry.value
    reason = @reason(sale) else continue
    standing = @standing(sale)
    units = sale.items.sum(item => item.kept)
    if units == 0 or (wanted != "" and wanted != standing) { continue }
    (decider, leg) = @decider(sale)
    flight = "{name_of(decider)} {leg}"
    tax = money(sale.items.sum(item => item.tax(item.kept)))
    found.push("r{entry.key} {flight} {reason} {date(sale.deadline)} {standing} {units} {tax}")
  }

  found
}

fn expect_same_missing_proofs(model: Model) {
  fields = "receipt flight.number flight.date leg reason deadline standing units tax_at_stake"
  for wanted in ["", "pending", "taxable"] {
    var page = clerk().get("/missing-proofs?standing={wanted}&limit=2")
    var listed = rows(page, "items", fields)
    while page.json_at("next") != "null" {
      page = clerk().get("/missing-proofs?standing={wanted}&limit=2&cursor={page.text_at("next")}")
      listed += rows(page, "items", fields)
    }

    expect listed == model.missing_proofs(wanted)
  }
}

// The charges, added up for each category and rate.
fn totals(charges: [Charge]) -> List<Text> {
  var found = List<Text>()
  for kind in Set.of(charges.map(charge => (charge.category, charge.rate))).keys().sorted() {
    group = charges.filter(charge => (charge.category, charge.rate) == kind)
    sums =
      (group.sum(each => each.units), group.sum(each => each.value), group.sum(each => each.tax))
    if sums == (0, 0, 0) { continue }
    found.push("{kind.0} {percent(kind.1)} {sums.0} {money(sums.1)} {money(sums.2)}")
  }

  found
}

// The months in `waiting` have tax that has fallen due, and that the server can't have entered.
fn expect_same_statements(model: Model, waiting: [YearMonth] = []) {
  fields = "category percent amounts.units amounts.value amounts.tax"
  months = model.month(2).through(model.month(-1)) + model.charges.map(charge => charge.month)
  for month in Set.of(months) {
    shown = clerk().get("/statements/{month}")
    if waiting.has(month) {
      expect shown.status() == 409 and shown.text_at("error") == "catching_up"
      continue
    }

    charges = model.charges.filter(charge => charge.month == month)
    due = charges.filter(charge => not charge.is_adjustment)
    adjustments = charges.filter(charge => charge.is_adjustment)
    expect rows(shown, "due", fields) == totals(due)
    expect rows(shown, "adjustments", fields) == totals(adjustments)
    expect shown.json_at("tax_due") == money(due.sum(charge => charge.tax))
    expect shown.json_at("tax_adjusted") == money(adjustments.sum(charge => charge.tax))
    expect shown.json_at("tax_owed") == money(charges.sum(charge => charge.tax))
    expect shown.json_at("is_closed") == "{model.closed.has(month)}"
  }
}

// A step that's marked true is sent twice, as by a caller who got no reply.
type Steps = List<(Step, Bool)> where it.size <= 40

// From the step at `full_from` on, memory is full. After days have passed, the server is restarted
// with more for a moment, so that it can catch up.
fn expect_same_history(opening: [Step], steps: Steps, full_from: Int? = none) {
  var history = copy opening
  for (step, is_repeated) in steps {
    history.grow_by(if is_repeated { 2 } else { 1 }, step)
  }

  shop.with_shop(() => {
    var model = Model {}
    for at, step in history {
      model.is_full = full_from is some(first) and at >= first
      runtime.simulate_memory_shortage(model.is_full)
      answer = send(model, step)
      expect answer == model.apply(step)
      entered = model.charges.size
      model.charge()
      if model.is_full and step is :pass(_) {
        expect_same_statements(model, model.charges[entered..].map(charge => charge.month))
        scenarios.kill()
        runtime.simulate_memory_shortage(false)
        scenarios.start([])
        scenarios.wait(5s)
      }

      expect_same_sales(model)
      expect_same_flights(model)
      expect_same_missing_proofs(model)
      expect_same_statements(model)
    }
  })
}

test "the server agrees with a plain model" (first: Days, days: Days, rate: Few, steps: Steps)
    with scenarios {
  set_time_limit(120s)

  // Few random steps would get as far as a closed month that has tax in it, or as two sales that
  // are on different terms.
  opening: List<Step> = [
    :sell(0, 0, 0, 0, first),
    :pass(25),
    :pass(10),
    :close(1),
    :set_rate(0, rate, 0),
    :set_deadline(days, 0),
    :sell(1, 1, 0, 1, first % 2),
    :pass(first),
  ]

  expect_same_history(opening, steps)
}

test "it agrees on journeys whose flights have all left" (fates: [(Few, Bool); 4], steps: Steps)
    with scenarios {
  set_time_limit(120s)

  // Few random steps would get past a journey's first leg, either. These flights mostly stay in the
  // territory, and mostly leave in the order of their numbers.
  var opening: List<Step> = [
    :sell(0, 0, 6, 0, 0),
    :pass(25),
    :pass(14),
    :close(1),
    :set_territory(1, 25),
    :sell(1, 1, 3, 1, 4),
  ]

  for flight, (destination, is_late) in fates {
    opening.push(:depart(flight, destination, (if is_late { 5 } else { 6 }) - flight))
  }

  expect_same_history(opening, steps)
}

test "it agrees on sales whose rates were overwritten" (days: Days, rate: Few, steps: Steps)
    with scenarios {
  set_time_limit(120s)

  // Nor would they rerate a sale that has the wrong rates. One of these fell due in a month that's
  // closed, one is taxable in an open month, and one may still be pending.
  opening: List<Step> = [
    :sell(0, 0, 0, 0, 0),
    :pass(25),
    :sell(1, 1, 3, 1, 0),
    :set_rate(1, rate, 25),
    :set_rate(0, rate, 25),
    :pass(11),
    :close(1),
    :sell(2, 2, 0, 0, days),
    :set_rate(0, 2 - rate, days),
    :rerate(days % 3),
  ]

  expect_same_history(opening, steps)
}

test "it agrees when memory is full" (short: Days, long: Days, steps: Steps) with scenarios {
  set_time_limit(120s)

  // One sale was taxed in a month that's closed. The other falls due in April or in May, and may
  // do so as memory fills.
  opening: List<Step> = [
    :sell(0, 0, 0, 0, 0),
    :pass(25),
    :pass(14),
    :close(1),
    :set_deadline(long, 0),
    :sell(1, 1, 0, 1, 0),
    :pass(short),
  ]

  expect_same_history(opening, steps, full_from: opening.size - 1)
}

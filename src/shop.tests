// The callers, requests and settings that the scenes share. A scene starts on 2027-03-01, just
// after 09:00 UTC, which is 10:00 at the airport. A helper that sends a change returns the reply,
// and leaves it to the test to check.
import json
import runtime
import time
import server/scenarios { Reply, TestClient, as_user }
import ./main

pub const shop_settings: List<Str> = [
  "REGISTER_TOKENS=till-1:till-1-0123456789abcdef,till-2:till-2-0123456789abcdef",
  "OPERATIONS_TOKENS=olga:olga-0123456789abcdef",
  "CUSTOMS_TOKENS=carl:carl-0123456789abcdef",
  "COUNTRY=DE",
  "TIME_ZONE=Europe/Berlin",
]

fn client(name: Str) -> TestClient {
  as_user(name).with_header("authorization", "Bearer {name}-0123456789abcdef")
}

pub fn till() -> TestClient { client("till-1") }
pub fn other_till() -> TestClient { client("till-2") }
pub fn operations() -> TestClient { client("olga") }
pub fn clerk() -> TestClient { client("carl") }

// Operations, as they send a request that they may retry.
pub fn keyed(key: Str) -> TestClient { operations().with_header("idempotency-key", key) }

pub fn set_rate(category: Str, from: Str, percent: Str) -> Reply {
  clerk().put("/rates/{category}/{from}", "\{\"percent\":{percent}}")
}

pub fn set_deadline(from: Str, days: Int) -> Reply {
  clerk().put("/deadlines/{from}", "\{\"days\":{days}}")
}

// `countries` are codes with spaces between them.
pub fn set_territory(from: Str, countries: Str) -> Reply {
  codes = countries.words().map(code => json.quote(code)).join(",")
  clerk().put("/territories/{from}", "\{\"countries\":[{codes}]}")
}

// Runs a scene on a new server that has no terms yet.
pub fn with_server(scene: fn()) { scenarios.run(main.main, settings: shop_settings, scene) }

// Wine is taxed at 19% and tobacco at 150%, and proof may take ten days.
pub fn expect_terms_set() {
  expect set_rate("wine", "2027-01-01", "19").status() == 200
  expect set_rate("tobacco", "2027-01-01", "150").status() == 200
  expect set_deadline("2027-01-01", 10).status() == 200
}

// Runs a scene on a new server that has those terms.
pub fn with_shop(scene: fn()) {
  with_server(() => {
    expect_terms_set()
    scene()
  })
}

// Runs a scene on 2027-01-06, with just the terms for wine, which are in force since 2026.
pub fn with_shop_in_january(scene: fn()) {
  with_server(() => {
    go_to("2027-01-06T12:00:00Z")
    expect set_rate("wine", "2026-01-01", "19").status() == 200
    expect set_deadline("2026-01-01", 10).status() == 200
    scene()
  })
}

// The same a day later, when proof for that day's sales is needed by midnight.
pub fn with_short_deadline(scene: fn()) {
  with_shop_in_january(() => {
    go_to("{january_7}T12:00:00Z")
    expect set_deadline(january_7, 0).status() == 200
    scene()
  })
}

// Three bottles of wine at 10.00, whose tax is 5.70, and two cigars at 4.00, whose tax is 12.00.
pub const basket = `
  [{"item":"Riesling","category":"wine","quantity":3,"unit_price":10.00},
  {"item":"Cigar","category":"tobacco","quantity":2,"unit_price":4.00}]
  `

pub const wine = `[{"item":"Riesling","category":"wine","quantity":3,"unit_price":10.00}]`

pub const march_1 = "2027-03-01"
pub const january_7 = "2027-01-07"
pub const november_2 = "2026-11-02"

// Here and below, `on` is the day that a request is about. A flight is on that day unless it has a
// date of its own, as in "2026-12-02/LH400".
fn flight_json(flight: Str, on: Str) -> Text {
  (date, number) = if flight.cut('/') is (day, some(rest)) { (day, rest) } else { (on, flight) }
  "\{\"number\":\"{number}\",\"date\":\"{date}\"}"
}

// So is a time such as "08:00:00", which is in UTC, unless it's a whole timestamp.
fn timestamp_of(at: Str, on: Str) -> Text {
  if at.has('T') { at } else { "{on}T{at}Z" }
}

// The members of a body that name a journey, with its first flight under `name`.
fn journey_json(name: Str, first: Str, onward: [Str]?, on: Str) -> Text {
  member = "\"{name}\":{flight_json(first, on)}"
  flights = onward else return member
  "{member},\"onward\":[{flights.map(flight => flight_json(flight, on)).join(",")}]"
}

pub fn sell(
  receipt: Str,
  flight: Str = "LH400",
  onward: [Str]? = none,
  lines: Str = basket,
  at: Str = "08:00:00",
  on: Str = march_1,
  by: TestClient = till(),
) -> Reply {
  journey = journey_json("flight", flight, onward, on)
  by.put(
    "/sales/{receipt}",
    "\{\"sold_at\":\"{timestamp_of(at, on)}\",{journey},\"lines\":{lines}}",
  )
}

// Returns some of a sale's goods. Each of `lines` is a line's number and a quantity.
pub fn give_back(
  receipt: Str,
  slip: Str,
  lines: [(Int, Int)],
  at: Str = "08:10:00",
  on: Str = march_1,
  by: TestClient = till(),
) -> Reply {
  items = lines.map(((line, quantity)) => "\{\"line\":{line},\"quantity\":{quantity}}").join(",")
  body = "\{\"returned_at\":\"{timestamp_of(at, on)}\",\"lines\":[{items}]}"
  by.put("/sales/{receipt}/returns/{slip}", body)
}

pub fn depart(
  number: Str,
  destination: Str = "US",
  at: Str = "08:30:00",
  on: Str = march_1,
  by: TestClient = operations(),
) -> Reply {
  body = json.object()
    .put("status", "departed")
    .put("at", timestamp_of(at, on))
    .put("destination", destination)
  by.put("/flights/{on}/{number}", body.finish())
}

pub fn cancel(number: Str, on: Str = march_1) -> Reply {
  operations().put("/flights/{on}/{number}", `{"status":"canceled"}`)
}

pub fn withdraw(number: Str, on: Str = march_1, by: TestClient = operations()) -> Reply {
  by.delete("/flights/{on}/{number}")
}

pub fn rebook_flight(number: Str, to: Str, on: Str = march_1) -> Reply {
  body = "\{\"status\":\"rebooked\",\"to\":{flight_json(to, on)}}"
  operations().put("/flights/{on}/{number}", body)
}

pub fn rebook_sale(receipt: Str, to: Str, onward: [Str]? = none, on: Str = march_1) -> Reply {
  operations().post("/sales/{receipt}/rebookings", "\{{journey_json("to", to, onward, on)}}")
}

pub fn rerate(receipt: Str) -> Reply { clerk().post("/sales/{receipt}/rerate", "") }

pub fn gap_of(receipt: Str) -> Text { till().get("/sales/{receipt}").text_at("missing_proof") }

pub fn tax_of(receipt: Str) -> Text { till().get("/sales/{receipt}").json_at("tax") }

pub fn status_of(number: Str, on: Str) -> Text {
  till().get("/flights/{on}/{number}").text_at("report.status")
}

// Where the units of a sale's first line stand, as in "1 returned, 2 pending".
pub fn wine_of(receipt: Str) -> Text {
  sale = till().get("/sales/{receipt}")
  var parts = List<Text>()
  for standing in ["exported", "returned", "pending", "taxable"] {
    count = sale.int_at("lines.0.units.{standing}")
    if count != 0 { parts.push("{count} {standing}") }
  }

  parts.join(", ")
}

// The status and code of a refusal, as in "409 no_rate".
pub fn refusal(reply: Reply) -> Text { "{reply.status()} {reply.text_at("error")}" }

// The fields of each item in one of a reply's lists, as a line of words.
pub fn rows(reply: Reply, list: Str, fields: Str) -> List<Text> {
  List.filled_by(reply.int_at("{list}.size"), i => {
    fields.words().map(field => reply.json_at("{list}.{i}.{field}").replace(`"`, "")).join(" ")
  })
}

// Those fields of each missing proof.
pub fn missing(fields: Str, query: Str = "") -> List<Text> {
  rows(clerk().get("/missing-proofs{query}"), "items", fields)
}

// Checks that a reply is a 201, for a test that goes on to read it.
pub fn created(take reply: Reply) -> Reply {
  expect reply.status() == 201
  reply
}

// Sets the server's clock, and gives its jobs five seconds to notice.
pub fn go_to(timestamp: Str) {
  date_header = till().get("/rates").header("date")
  now = time.parse_http(date_header, Moment.epoch()) else panic("the server sent no date")
  scenarios.move_clock((time.parse(timestamp) else panic("that's not a time")) - now)
  scenarios.wait(5s)
}

pub fn owed(month: Str) -> Text { clerk().get("/statements/{month}").json_at("tax_owed") }

pub fn close(month: Str) -> Reply { clerk().post("/statements/{month}/close", "") }

// A scene has no memory limit, so it only tells the server whether that's nearly reached.
pub fn restart_with_more_memory() {
  scenarios.kill()
  runtime.simulate_memory_shortage(false)
  scenarios.start([])
}

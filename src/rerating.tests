// Putting right the rates on a sale that's already in.
import tasks
import server/scenarios { Reply }
import ./shop {
  cancel, clerk, close, depart, give_back, go_to, missing, november_2, operations, owed, rerate,
  rows, sell, set_deadline, set_rate, tax_of, till, wine, wine_of, with_shop_in_january,
}

with scenarios

// It's noon on 2027-01-07 at the airport, and the clerk has typed 190 for 19.
fn with_mistyped_rate(scene: fn()) {
  with_shop_in_january(() => {
    go_to("2027-01-07T11:00:00Z")
    expect set_rate("wine", "2026-01-01", "190").status() == 200
    expect set_rate("tobacco", "2026-01-01", "7").status() == 200
    scene()
  })
}

const january_5 = "2027-01-05"

const wine_and_tobacco = `
  [{"item":"Riesling","category":"wine","quantity":3,"unit_price":10.00},
  {"item":"Box","category":"tobacco","quantity":1,"unit_price":10.50}]
  `

fn show(receipt: Str) -> Reply { till().get("/sales/{receipt}") }

fn rates_of(sale: Reply) -> List<Text> { rows(sale, "lines", "percent") }

// Each of a statement's rows, as its rate, units, value and tax.
fn totals_in(month: Str, list: Str) -> List<Text> {
  rows(clerk().get("/statements/{month}"), list, "percent amounts.units amounts.value amounts.tax")
}

test "the clerk rerates one sale, which says so, and keeps its new rate" {
  with_mistyped_rate(() => {
    expect sell("A", lines: wine, on: january_5).status() == 201
    b = sell("B", lines: wine, on: january_5)
    expect set_rate("wine", "2026-01-01", "19").status() == 200
    expect missing("receipt tax_at_stake") == ["A 57.00", "B 57.00"]

    a = rerate("A")
    expect a.status() == 200 and rates_of(a) == ["19.000"] and wine_of("A") == "3 pending"
    expect a.text_at("rerated_by") == "carl"
    expect a.text_at("rerated_at").starts_with("2027-01-07T11:00:0")
    expect missing("receipt tax_at_stake") == ["A 5.70", "B 57.00"]
    expect show("B").body == b.body and rates_of(b) == ["190.000"] and not b.contains("rerated")

    go_to("2027-01-07T12:00:00Z")
    for again in [rerate("A"), sell("A", lines: wine, on: january_5)] {
      expect again.status() == 200 and again.body == a.body
    }

    scenarios.kill()
    scenarios.start([])
    expect show("A").body == a.body and sell("A", lines: wine, on: january_5).body == a.body

    for other in [till(), operations()] { expect other.post("/sales/B/rerate", "").status() == 403 }
    expect show("B").body == b.body and rerate("C").status() == 404
  })
}

test "a sale is rerated by its day at the airport, as often as it's needed" {
  with_mistyped_rate(() => {
    a = sell("A", lines: wine, at: "2027-01-04T22:59:59Z", on: january_5)
    expect sell("B", lines: wine, at: "2027-01-04T23:00:00Z", on: january_5).status() == 201
    expect set_rate("wine", "2027-01-05", "19").status() == 200
    expect set_rate("wine", "2027-01-06", "25").status() == 200
    expect rerate("A").body == a.body and rates_of(a) == ["190.000"] and not a.contains("rerated")
    expect rates_of(rerate("B")) == ["19.000"]

    go_to("2027-01-07T12:00:00Z")
    expect set_rate("wine", "2027-01-05", "20").status() == 200
    b = rerate("B")
    expect rates_of(b) == ["20.000"] and missing("receipt tax_at_stake") == ["A 57.00", "B 6.00"]
    expect b.text_at("rerated_at").starts_with("2027-01-07T12:00:0")
  })
}

test "a rerated sale keeps its returns and its deadline, and falls due at its new rates" {
  with_mistyped_rate(() => {
    expect sell("A", lines: wine_and_tobacco, on: january_5).status() == 201
    expect give_back("A", "s1", [(1, 1)], on: january_5).status() == 201
    expect set_rate("wine", "2026-01-01", "19").status() == 200
    expect set_deadline("2026-01-01", 1).status() == 200

    a = rerate("A")
    expect rates_of(a) == ["19.000", "7.000"] and wine_of("A") == "1 returned, 2 pending"
    expect a.text_at("deadline") == "2027-01-15" and missing("receipt tax_at_stake") == ["A 4.54"]

    go_to("2027-01-15T23:00:00Z")
    january = clerk().get("/statements/2027-01")
    expect january.json_at("tax_due") == "4.54"
    expect january.json_at("due")
      == `[{"category":"tobacco","percent":7.000,"amounts":{"units":1,"value":10.50,"tax":0.74}},`
        + `{"category":"wine","percent":19.000,"amounts":{"units":2,"value":20.00,"tax":3.80}}]`
  })
}

test "a cleared sale is rerated too, and owes at the new rate if it loses its proof" {
  with_mistyped_rate(() => {
    expect depart("LH400", at: "10:00:00", on: november_2).status() == 200
    expect sell("A", lines: wine, on: november_2).status() == 201
    expect set_rate("wine", "2026-01-01", "19").status() == 200
    expect rates_of(rerate("A")) == ["19.000"]
    expect wine_of("A") == "3 exported" and tax_of("A") == "0.00"
    expect cancel("LH400", on: november_2).status() == 200 and tax_of("A") == "5.70"
  })
}

test "rerating a taxable sale corrects its month, if that's still open" {
  with_mistyped_rate(() => {
    expect sell("A", lines: wine, on: november_2).status() == 201
    expect set_rate("wine", "2026-01-01", "19").status() == 200
    expect rerate("A").json_at("tax") == "5.70" and rerate("A").status() == 200
    expect totals_in("2026-11", "due") == ["19.000 3 30.00 5.70"] and owed("2027-01") == "0.00"

    entries = clerk().get("/statements/2026-11/entries")
    expect entries.int_at("items.size") == 2 and entries.json_at("items.1.tax") == "-51.30"
    expect entries.text_at("items.1.cause") == "rerating"
      and entries.text_at("items.1.by") == "carl"
  })
}

test "once its month is closed, that's an adjustment, and late proof takes back the new tax" {
  with_mistyped_rate(() => {
    expect sell("A", lines: wine, on: november_2).status() == 201
    november = close("2026-11")
    expect set_rate("wine", "2026-01-01", "19").status() == 200
    expect rerate("A").status() == 200 and owed("2027-01") == "-51.30"
    expect totals_in("2027-01", "adjustments")
      == ["19.000 3 30.00 5.70", "190.000 -3 -30.00 -57.00"]

    expect depart("LH400", at: "10:00:00", on: november_2).status() == 200
    expect totals_in("2027-01", "adjustments") == ["190.000 -3 -30.00 -57.00"]
    expect clerk().get("/statements/2026-11").body == november.body
  })
}

test "a rerating that races with a return and a closing leaves nothing at the old rate" {
  with_mistyped_rate(() => {
    expect sell("A", lines: wine, on: november_2).status() == 201
    expect set_rate("wine", "2026-01-01", "19").status() == 200
    replies = simulate(only: [], () => tasks.map_index(4, i => match i {
      0 => close("2026-11")
      1 => give_back("A", "s1", [(1, 1)], "08:10:00", november_2)
      else => rerate("A")
    }))

    expect replies.map(reply => Int(reply.status())) == [200, 201, 200, 200]
    expect clerk().get("/statements/2026-11").body == replies[0].body and tax_of("A") == "3.80"

    // These are for neither before the closing, the return, the rerating, and both.
    expect (totals_in("2026-11", "due"), totals_in("2027-01", "adjustments")) is (
      ["190.000 3 30.00 57.00"],
      ["19.000 2 20.00 3.80", "190.000 -3 -30.00 -57.00"],
    )
      | (["190.000 2 20.00 38.00"], ["19.000 2 20.00 3.80", "190.000 -2 -20.00 -38.00"])
      | (["19.000 3 30.00 5.70"], ["19.000 -1 -10.00 -1.90"])
      | (["19.000 2 20.00 3.80"], [])
  })
}

test "whatever fails, an acknowledged rerating is kept, and a retry doesn't count twice" {
  with_mistyped_rate(() => {
    expect sell("A", lines: wine, on: november_2).status() == 201
    expect set_rate("wine", "2026-01-01", "19").status() == 200
    reply = simulate(() => rerate("A"))
    if reply.end is :status(200) { expect show("A").body == reply.body }

    expect rerate("A").status() == 200 and totals_in("2026-11", "due") == ["19.000 3 30.00 5.70"]
    expect clerk().get("/statements/2026-11/entries").int_at("items.size") == 2
  })
}

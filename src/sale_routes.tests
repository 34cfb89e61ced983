// Submitting a sale. returns.tests, rebookings.tests and rerating.tests have the other routes.
import server/scenarios
import ./shop {
  basket, created, give_back, november_2, other_till, owed, refusal, sell, set_deadline, set_rate,
  till, wine, with_shop, with_shop_in_january,
}

with scenarios

fn wine_line(item: Str = "Riesling", quantity: Int = 3) -> Text {
  "\{\"item\":\"{item}\",\"category\":\"wine\",\"quantity\":{quantity},\"unit_price\":10.00}"
}

test "a sale keeps the terms of its day at the airport" {
  with_shop(() => {
    expect set_rate("wine", "2027-03-01", "21").status() == 200
    february = created(sell("r1", "lh 0400", at: "2027-02-28T22:59:59Z"))
    expect february.json_at("lines.0.percent") == "19.000"
    expect february.text_at("deadline") == "2027-03-10"
    expect february.text_at("sold_for.number") == "LH400"

    march = created(sell("r2", "LH400", at: "2027-02-28T23:00:00Z"))
    expect march.json_at("lines.0.percent") == "21.000"
      and march.text_at("deadline") == "2027-03-11"

    expect set_rate("wine", "2027-03-01", "5").status() == 200
    expect set_deadline("2027-01-01", 1).status() == 200
    expect till().get("/sales/r2").body == march.body
  })
}

test "a sale that's sent twice counts once, and another can't take its number" {
  with_shop(() => {
    sold_at = "2027-03-01T08:00:00.123456789Z"
    first = created(sell("r1", at: sold_at))
    scenarios.kill()
    scenarios.start([])
    again = sell("r1", at: sold_at)
    expect again.status() == 200 and again.body == first.body

    for reply in [
      sell("r1", at: sold_at, by: other_till()),
      sell("r1", "LH401", at: sold_at),
      sell("r1"),
      sell("r1", lines: basket.replace("10.00", "1.00"), at: sold_at),
    ] {
      expect refusal(reply) == "409 receipt_taken"
    }
  })
}

test "a sale is refused if it makes no sense or has no terms" {
  with_shop(() => {
    for (reply, expected) in [
      (sell("r1", at: "2027-03-01T10:00:00Z"), "400 in_future"),
      (sell("r1", at: "9999-12-31T23:59:59Z"), "400 in_future"),
      (sell("r1", at: "2026-12-31T12:00:00Z"), "409 no_deadline"),
      (sell("r1", at: "0000-01-01T00:00:00Z"), "409 no_deadline"),
      (sell("r1", lines: basket.replace("wine", "gin")), "409 no_rate"),
      (sell("r1", lines: basket.replace("10.00", "1000000000")), "400 too_valuable"),
    ] {
      expect refusal(reply) == expected
    }

    for lines in [
      "[]",
      basket.replace(":3", ":0"),
      basket.replace("10.00", "-1"),
      basket.replace("10.00", "0.001"),
    ] {
      expect sell("r1", lines: lines).status() == 400
    }

    expect sell("r1", "soon").status() == 400
    expect till().get("/sales/r1").status() == 404
  })
}

test "receipts' and returns' numbers are compared exactly" {
  with_shop_in_january(() => {
    for receipt in ["r-1", "R-1"] {
      expect sell(receipt, lines: wine, on: november_2).status() == 201
    }

    expect owed("2026-11") == "11.40"
    for slip in ["1", "01"] {
      expect give_back("R-1", slip, [(1, 1)], "09:00:00", november_2).status() == 201
    }

    expect owed("2026-11") == "7.60"
  })
}

test "a sale has up to 200 lines of up to 10,000 units, and names of up to 200 bytes" {
  with_shop_in_january(() => {
    for (lines, status) in [
      (List.filled(201, wine_line()).join(","), 400),
      (wine_line(quantity: 10_001), 400),
      (wine_line("x".repeat(201)), 400),
      (wine_line("é".repeat(101)), 400),
      (wine_line("é".repeat(100), 10_000), 201),
    ] {
      expect sell("A", lines: "[{lines}]", on: november_2).status() == status
    }

    expect owed("2026-11") == "19000.00"
  })
}

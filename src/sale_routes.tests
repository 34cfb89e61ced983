import tasks
import server/scenarios
import ./shop {
  basket, clerk, give_back, other_till, refusal, sale_json, sell, till, wine_of, with_shop,
}

with scenarios

test "a sale keeps the terms of its day at the airport" {
  with_shop(() => {
    expect clerk().put("/rates/wine/2027-03-01", `{"percent":21}`).status() == 200
    february = sell("r1", "lh 0400", sold_at: "2027-02-28T22:59:59Z")
    expect february.json_at("lines.0.percent") == "19.000"
    expect february.text_at("deadline") == "2027-03-10"
    expect february.text_at("sold_for.number") == "LH400"

    march = sell("r2", "LH400", sold_at: "2027-02-28T23:00:00Z")
    expect march.json_at("lines.0.percent") == "21.000"
      and march.text_at("deadline") == "2027-03-11"

    expect clerk().put("/rates/wine/2027-03-01", `{"percent":5}`).status() == 200
    expect clerk().put("/deadlines/2027-01-01", `{"days":1}`).status() == 200
    expect till().get("/sales/r2").body == march.body
  })
}

test "a sale that's sent twice counts once, and another can't take its number" {
  with_shop(() => {
    sold_at = "2027-03-01T08:00:00.123456789Z"
    first = sell("r1", "LH400", sold_at)
    scenarios.kill()
    scenarios.start([])
    again = till().put("/sales/r1", sale_json("LH400", sold_at))
    expect again.status() == 200 and again.body == first.body

    for (register, body) in [
      (other_till(), sale_json("LH400", sold_at)),
      (till(), sale_json("LH401", sold_at)),
      (till(), sale_json("LH400")),
      (till(), sale_json("LH400", sold_at, basket.replace("10.00", "1.00"))),
    ] {
      expect refusal(register.put("/sales/r1", body)) == "409 receipt_taken"
    }
  })
}

test "a sale is refused if it makes no sense or has no terms" {
  with_shop(() => {
    for (body, expected) in [
      (sale_json("LH400", sold_at: "2027-03-01T10:00:00Z"), "400 in_future"),
      (sale_json("LH400", sold_at: "9999-12-31T23:59:59Z"), "400 in_future"),
      (sale_json("LH400", sold_at: "2026-12-31T12:00:00Z"), "409 no_deadline"),
      (sale_json("LH400", sold_at: "0000-01-01T00:00:00Z"), "409 no_deadline"),
      (sale_json("LH400", lines: basket.replace("wine", "gin")), "409 no_rate"),
      (sale_json("LH400", lines: basket.replace("10.00", "1000000000")), "400 too_valuable"),
    ] {
      expect refusal(till().put("/sales/r1", body)) == expected
    }

    for lines in [
      "[]",
      basket.replace(":3", ":0"),
      basket.replace("10.00", "-1"),
      basket.replace("10.00", "0.001"),
    ] {
      expect till().put("/sales/r1", sale_json("LH400", lines: lines)).status() == 400
    }

    expect till().put("/sales/r1", sale_json("soon")).status() == 400
    expect till().get("/sales/r1").status() == 404
  })
}

test "goods come back a few at a time, and a repeated return counts once" {
  with_shop(() => {
    _ = sell("r1", "LH400")
    expect give_back("r1", "s1", [(1, 1)]).status() == 201
    expect give_back("r1", "s1", [(1, 1)]).status() == 200
    expect refusal(give_back("r1", "s1", [(1, 2)])) == "409 slip_taken"
    expect wine_of("r1") == "1 returned, 2 pending"

    expect give_back("r1", "s2", [(2, 1), (1, 2)]).int_at("lines.1.units.pending") == 1
    expect wine_of("r1") == "3 returned"
    expect till().get("/sales/r1/returns").int_at("items.size") == 2

    // A late repeat of the sale doesn't undo its returns.
    expect till().put("/sales/r1", sale_json("LH400")).int_at("lines.0.units.returned") == 3
  })
}

test "a return is refused whole if any of it is wrong" {
  with_shop(() => {
    _ = sell("r1", "LH400")
    expect refusal(give_back("r1", "s1", [(1, 1), (2, 3)])) == "409 too_many_units"
    expect refusal(give_back("r1", "s1", [(1, 2), (1, 2)])) == "409 too_many_units"
    for line in [Int.min_value(), 0, 3] {
      expect refusal(give_back("r1", "s1", [(1, 1), (line, 1)])) == "409 no_such_line"
    }

    expect refusal(give_back("r1", "s1", [(1, 1)], at: "2027-03-01T07:59:59Z")) == "409 before_sale"
    expect refusal(give_back("r1", "s1", [(1, 1)], at: "2027-03-02T00:00:00Z")) == "400 in_future"
    expect give_back("r1", "s1", [(1, -1)]).status() == 400
    expect give_back("r2", "s1", [(1, 1)]).status() == 404
    expect wine_of("r1") == "3 pending"
  })
}

test "returns that race can't take back more than was sold" {
  with_shop(() => {
    _ = sell("r1", "LH400")
    statuses = simulate(only: [], () => {
      tasks.map_index(3, i => give_back("r1", "s{i}", [(1, 2)]).status())
    })

    expect statuses.sorted() == [201, 409, 409] and wine_of("r1") == "2 returned, 1 pending"
  })
}

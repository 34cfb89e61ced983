import server/scenarios
import ./shop { basket, clerk, depart, give_back, go_to, owed, sale_json, sell, till, with_shop }

with scenarios

test "a statement adds up what fell due in its month, by category and rate" {
  with_shop(() => {
    expect clerk().put("/rates/wine/2027-03-01", `{"percent":21}`).status() == 200
    _ = sell("r1", "LH1")
    _ = sell("r2", "LH1")
    _ = sell("r3", "LH1", sold_at: "2027-02-18T12:00:00Z")  // Its deadline is February 28.
    _ = sell("r4", "LH1", sold_at: "2027-02-17T12:00:00Z")
    _ = sell("gone", "LH2")
    expect depart("LH2").status() == 200
    expect owed("2027-02") == "17.70" and owed("2027-03") == "17.70"

    go_to("2027-03-12T12:00:00Z")
    expect clerk().get("/statements/2027-03").json_at("due")
      == `[{"category":"tobacco","percent":150.000,"amounts":{"units":6,"value":24.00,"tax":36.00}},`
        + `{"category":"wine","percent":19.000,"amounts":{"units":3,"value":30.00,"tax":5.70}},`
        + `{"category":"wine","percent":21.000,"amounts":{"units":6,"value":60.00,"tax":12.60}}]`
    expect owed("2027-03") == "54.30" and owed("2027-04") == "0.00"
  })
}

test "late proof corrects a month that's still open, and its entries say why" {
  with_shop(() => {
    _ = sell("r1", "LH1")
    go_to("2027-04-02T12:00:00Z")
    expect give_back("r1", "s1", [(1, 1)]).status() == 201 and owed("2027-03") == "15.80"
    expect depart("LH1").status() == 200 and depart("LH1").status() == 200
    expect owed("2027-03") == "0.00" and owed("2027-04") == "0.00"
    expect clerk().get("/statements/2027-03").json_at("due") == "[]"

    entries = clerk().get("/statements/2027-03/entries")
    shown = List.filled_by(entries.int_at("items.size"), i => {
      "{entries.text_at("items.{i}.cause")} {entries.json_at("items.{i}.tax")}"
    })

    expect shown == ["deadline 17.70", "goods_returned -1.90", "flight_report -15.80"]
    expect entries.text_at("items.2.by") == "olga"
  })
}

test "rounding leaves nothing behind when goods come back one at a time" {
  with_shop(() => {
    cheap = sale_json("LH1", "2027-02-01T08:00:00Z", basket.replace("10.00", "0.03"))
    expect till().put("/sales/r1", cheap).status() == 201 and owed("2027-02") == "12.02"
    for at, left in ["12.01", "12.01", "12.00"] {
      expect give_back("r1", "s{at}", [(1, 1)]).status() == 201 and owed("2027-02") == left
    }
  })
}

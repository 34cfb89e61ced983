import tasks
import server/scenarios
import ./shop {
  basket, cancel, clerk, depart, give_back, go_to, november_2, owed, rebook_sale, refusal, rows,
  sell, set_rate, wine, with_shop, with_shop_in_january,
}

with scenarios

test "a statement adds up what fell due in its month, by category and rate" {
  with_shop(() => {
    expect set_rate("wine", "2027-03-01", "21").status() == 200
    expect sell("r1", "LH1").status() == 201
    expect sell("r2", "LH1").status() == 201

    // Its deadline is February 28.
    expect sell("r3", "LH1", at: "2027-02-18T12:00:00Z").status() == 201
    expect sell("r4", "LH1", at: "2027-02-17T12:00:00Z").status() == 201
    expect sell("gone", "LH2").status() == 201
    expect depart("LH2").status() == 200
    expect owed("2027-02") == "17.70" and owed("2027-03") == "17.70"

    go_to("2027-03-12T12:00:00Z")
    expect clerk().get("/statements/2027-03").json_at("due")
      == `[{"category":"tobacco","percent":150.000,"amounts":{"units":6,"value":24.00,"tax":36.00}},`
        + `{"category":"wine","percent":19.000,"amounts":{"units":3,"value":30.00,"tax":5.70}},`
        + `{"category":"wine","percent":21.000,"amounts":{"units":6,"value":60.00,"tax":12.60}}]`
    expect owed("2027-03") == "54.30" and owed("2027-04") == "0.00"
  })
}

test "late proof corrects a month that's still open, and its entries say why" {
  with_shop(() => {
    expect sell("r1", "LH1").status() == 201
    go_to("2027-04-02T12:00:00Z")
    expect give_back("r1", "s1", [(1, 1)]).status() == 201 and owed("2027-03") == "15.80"
    expect depart("LH1").status() == 200 and depart("LH1").status() == 200
    expect owed("2027-03") == "0.00" and owed("2027-04") == "0.00"
    expect clerk().get("/statements/2027-03").json_at("due") == "[]"

    entries = clerk().get("/statements/2027-03/entries")
    expect rows(entries, "items", "cause tax")
      == ["deadline 17.70", "goods_returned -1.90", "flight_report -15.80"]
    expect entries.text_at("items.2.by") == "olga"
  })
}

test "rounding leaves nothing behind when goods come back one at a time" {
  with_shop(() => {
    cheap = sell("r1", "LH1", lines: basket.replace("10.00", "0.03"), at: "2027-02-01T08:00:00Z")
    expect cheap.status() == 201 and owed("2027-02") == "12.02"
    for at, left in ["12.01", "12.01", "12.00"] {
      expect give_back("r1", "s{at}", [(1, 1)]).status() == 201 and owed("2027-02") == left
    }
  })
}

test "proof that arrives after its month is closed is an adjustment in the current month" {
  with_shop(() => {
    expect sell("r1", "LH1").status() == 201
    go_to("2027-04-02T12:00:00Z")
    march = shop.close("2027-03")
    expect march.json_at("tax_owed") == "17.70" and march.json_at("is_closed") == "true"

    // It's May at the airport, and April is still open.
    go_to("2027-04-30T22:30:00Z")
    expect depart("LH1").status() == 200
    may = clerk().get("/statements/2027-05")
    expect may.json_at("tax_adjusted") == "-17.70" and may.json_at("tax_due") == "0.00"
    expect may.json_at("adjustments.1.amounts") == `{"units":-3,"value":-30.00,"tax":-5.70}`
    expect clerk().get("/statements/2027-05/entries").text_at("items.0.due_in") == "2027-03"
    expect owed("2027-05") == "-17.70" and owed("2027-04") == "0.00"
    expect clerk().get("/statements/2027-03").body == march.body
    expect shop.close("2027-03").body == march.body
  })
}

test "a late sale, a late return and a lost proof are adjustments too" {
  with_shop(() => {
    expect sell("r1", "LH1").status() == 201
    expect depart("LH1").status() == 200
    go_to("2027-04-02T12:00:00Z")
    expect shop.close("2027-03").json_at("tax_owed") == "0.00"

    expect cancel("LH1").status() == 200 and owed("2027-04") == "17.70"
    expect sell("r2", "LH2", at: "2027-01-05T12:00:00Z").status() == 201
    expect give_back("r1", "s1", [(2, 2)]).status() == 201
    expect clerk().get("/statements/2027-04").json_at("tax_adjusted") == "23.40"
    expect owed("2027-01") == "0.00" and owed("2027-03") == "0.00"
  })
}

test "months close in order, once they've ended" {
  with_shop(() => {
    expect sell("r1", "LH1", at: "2027-02-01T12:00:00Z").status() == 201
    expect sell("r2", "LH1").status() == 201
    go_to("2027-03-31T21:59:00Z")
    expect refusal(shop.close("2027-03")) == "409 not_ended"
    expect refusal(shop.close("9999-12")) == "409 not_ended"
    go_to("2027-03-31T22:00:00Z")
    expect shop.close("2027-03").text_at("message") == "close month 2 of 2027 first"
    expect shop.close("2027-02").status() == 200 and shop.close("2027-03").status() == 200
  })
}

test "a closed month stays closed when the clock is set back into it" {
  with_shop(() => {
    expect sell("r1", "LH1").status() == 201
    go_to("2027-04-02T12:00:00Z")
    expect shop.close("2027-03").status() == 200
    go_to("2027-03-25T12:00:00Z")
    expect depart("LH1").status() == 200
    expect owed("2027-03") == "17.70" and owed("2027-04") == "-17.70"
  })
}

test "rebooking a passenger to a flight that has left takes back the tax, and its entry says so" {
  with_shop_in_january(() => {
    expect sell("A", lines: wine, on: november_2).status() == 201
    expect depart("LH402", at: "10:00:00", on: november_2).status() == 200
    expect rebook_sale("A", to: "LH402", on: november_2).status() == 201

    entries = clerk().get("/statements/2026-11/entries")
    expect rows(entries, "items", "cause by tax") == ["sale till-1 5.70", "rebooking olga -5.70"]
    expect owed("2026-11") == "0.00" and clerk().get("/statements/2026-11").json_at("due") == "[]"
  })
}

test "proof that races with a closing is counted in just one month" {
  with_shop(() => {
    expect sell("r1", "LH1", at: "2027-02-01T08:00:00Z").status() == 201
    replies = simulate(only: [], () => {
      tasks.map_index(2, i => if i == 0 { shop.close("2027-02") } else { depart("LH1") })
    })

    end = (owed("2027-02"), owed("2027-03"))
    expect replies[0].json_at("tax_owed") == end.0
    expect end == ("0.00", "0.00") or end == ("17.70", "-17.70")
  })
}

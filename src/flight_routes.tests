// Departures, cancellations and withdrawals: when they're accepted, and what they clear.
import tasks
import server/scenarios
import ./shop {
  cancel, clerk, close, created, depart, gap_of, give_back, keyed, november_2, operations, owed,
  rebook_flight, refusal, sell, status_of, tax_of, till, wine, wine_of, with_shop,
  with_shop_in_january,
}

with scenarios

test "a flight abroad clears what its passengers kept, whichever is entered first" {
  with_shop(() => {
    expect sell("r1", "lh 0400").status() == 201
    expect sell("r2", "LH401").status() == 201
    expect give_back("r1", "s1", [(1, 1)]).status() == 201
    expect depart("LH400").int_at("sales") == 1
    expect wine_of("r1") == "2 exported, 1 returned"
    expect wine_of("r2") == "3 pending" and gap_of("r2") == "awaiting_departure"

    expect created(sell("r3", "LH400")).text_at("exported_at") == "2027-03-01T08:30:00.000Z"
    expect till().get("/flights/2027-03-01/lh0400").text_at("reported_by") == "olga"
  })
}

test "a canceled, domestic or earlier flight clears nothing, and nor does another day's" {
  with_shop(() => {
    for number in 1..=4 { expect sell("r{number}", "LH{number}").status() == 201 }
    expect cancel("LH1").status() == 200
    expect depart("LH2", "DE").status() == 200
    expect depart("LH3", at: "2027-03-01T07:59:59Z").status() == 200
    left = `{"status":"departed","at":"2027-03-01T08:30:00Z","destination":"US"}`
    expect operations().put("/flights/2027-02-28/LH4", left).status() == 200

    for at, gap in ["canceled", "domestic", "left_before_sale", "awaiting_departure"] {
      expect wine_of("r{at + 1}") == "3 pending" and gap_of("r{at + 1}") == gap
    }
  })
}

test "a departure can't be in the future, or to a country that doesn't exist" {
  with_shop(() => {
    expect refusal(depart("LH400", at: "2027-03-01T10:00:00Z")) == "400 in_future"
    for destination in ["de", "UK", "Germany", ""] {
      expect depart("LH400", destination).status() == 400
    }

    expect till().get("/flights/2027-03-01/LH400").status() == 404
  })
}

test "a flight can leave from a day early to three days late, by the airport's clock" {
  destination = each("US", "DE")
  with_shop_in_january(() => {
    // The clocks go back on 2026-10-25.
    for (on, inside, outside) in [
      (november_2, "2026-10-31T23:00:00Z", "2026-10-31T22:59:59Z"),
      (november_2, "2026-11-05T22:59:59Z", "2026-11-05T23:00:00Z"),
      ("2026-10-24", "2026-10-22T22:00:00Z", "2026-10-22T21:59:59Z"),
      ("2026-10-24", "2026-10-27T22:59:59Z", "2026-10-27T23:00:00Z"),
    ] {
      accepted = depart("LH400", destination, inside, on)
      expect accepted.status() == 200
      expect refusal(depart("LH400", destination, outside, on)) == "400 far_from_schedule"
      expect refusal(depart("LH400", destination, "2027-11-02T10:00:00Z", on)) == "400 in_future"
      expect till().get("/flights/{on}/LH400").body == accepted.body
    }
  })
}

test "a departure that's entered under a date months away clears nothing" {
  with_shop_in_january(() => {
    expect sell("r1", "2027-06-01/LH2", lines: wine, on: november_2).status() == 201
    reply = depart("LH2", at: "2026-12-01T10:00:00Z", on: "2027-06-01")
    expect tax_of("r1") == "5.70" and gap_of("r1") == "awaiting_departure"
    expect refusal(reply) == "400 far_from_schedule"
    expect reply.text_at("message").contains("from 2027-05-31 to 2027-06-04")
    expect till().get("/flights/2027-06-01/LH2").status() == 404
  })
}

test "December's departure only clears November's canceled flight by a rebooking" {
  with_shop_in_january(() => {
    expect sell("r1", lines: wine, on: november_2).status() == 201
    expect cancel("LH400", on: november_2).status() == 200
    expect close("2026-11").json_at("tax_owed") == "5.70"

    reply = depart("LH400", at: "2026-12-02T10:00:00Z", on: november_2)
    expect status_of("LH400", november_2) == "canceled"
    expect refusal(reply) == "400 far_from_schedule"
    expect clerk().get("/statements/2027-01/entries").json_at("items") == "[]"

    expect rebook_flight("LH400", to: "2026-12-02/LH400", on: november_2).status() == 200
    expect depart("LH400", at: "2026-12-02T10:00:00Z", on: "2026-12-02").status() == 200
    expect wine_of("r1") == "3 exported" and owed("2026-11") == "5.70"
    expect clerk().get("/statements/2027-01").json_at("tax_adjusted") == "-5.70"
  })
}

test "correcting or withdrawing a departure takes its proof away" {
  with_shop(() => {
    expect sell("r1", "LH400").status() == 201
    expect depart("LH400").status() == 200 and wine_of("r1") == "3 exported"
    expect cancel("LH400").status() == 200 and wine_of("r1") == "3 pending"
    expect shop.withdraw("LH400").status() == 204
    expect depart("LH400").status() == 200 and wine_of("r1") == "3 exported"
    expect shop.withdraw("LH400").status() == 204
    expect gap_of("r1") == "awaiting_departure"
    expect shop.withdraw("LH400").status() == 404
  })
}

test "a canceled flight can only leave once its cancellation is withdrawn" {
  with_shop_in_january(() => {
    expect sell("A", lines: wine, on: november_2).status() == 201
    canceled = cancel("LH400", november_2)
    refused = depart("LH400", "US", "10:00:00", november_2)
    expect refusal(refused) == "409 not_flying" and refused.contains("withdraw that report first")
    expect refusal(depart("LH400", "US", "2026-11-09T10:00:00Z", november_2))
      == "400 far_from_schedule"
    expect refusal(depart("LH400", "US", "2027-11-02T10:00:00Z", november_2)) == "400 in_future"
    expect till().get("/flights/{november_2}/LH400").body == canceled.body

    expect shop.withdraw("LH400", november_2).status() == 204
    expect depart("LH400", "US", "10:00:00", november_2).status() == 200
      and owed("2026-11") == "0.00"
    expect depart("LH400", "DE", "10:00:00", november_2).status() == 200
    expect owed("2026-11") == "5.70" and cancel("LH400", november_2).status() == 200
  })
}

test "a rebooked flight can't leave, but its replacement can" {
  with_shop_in_january(() => {
    expect sell("A", lines: wine, on: november_2).status() == 201
    expect cancel("LH400", november_2).status() == 200
    expect rebook_flight("LH400", "LH402", november_2).status() == 200
    expect refusal(depart("LH400", "US", "10:00:00", november_2)) == "409 not_flying"
    expect till().get("/sales/A").text_at("journey.0.number") == "LH402" and tax_of("A") == "5.70"

    expect depart("LH402", "US", "12:00:00", november_2).status() == 200
    expect tax_of("A") == "0.00"
  })
}

test "a cancellation that races with departures stands, whichever comes first" {
  with_shop_in_january(() => {
    expect sell("A", lines: wine, on: november_2).status() == 201
    replies = simulate(only: [], () => {
      tasks.map_index(3, i => if i == 0 {
        cancel("LH400", november_2)
      } else {
        depart("LH400", "US", "10:00:00", november_2, keyed("k{i}"))
      })
    })

    expect replies[0].status() == 200
    expect replies[1..].all(reply => reply.status() == 200 or refusal(reply) == "409 not_flying")
    expect status_of("LH400", november_2) == "canceled" and owed("2026-11") == "5.70"
  })
}

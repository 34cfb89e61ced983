import tasks
import server/scenarios
import ./main
import ./shop {
  cancel, clerk, close, created, depart, expect_terms_set, gap_of, give_back, keyed, november_2,
  operations, owed, rebook_flight, rebook_sale, refusal, sell, set_territory, shop_settings, tax_of,
  till, wine, wine_of, with_shop, with_shop_in_january,
}

with scenarios

test "a flight abroad clears what its passengers kept, whichever is entered first" {
  with_shop(() => {
    expect sell("r1", "lh 0400").status() == 201
    expect sell("r2", "LH401").status() == 201
    expect give_back("r1", "s1", [(1, 1)]).status() == 201
    expect depart("LH400").int_at("sales") == 1
    expect wine_of("r1") == "2 exported, 1 returned"
    expect wine_of("r2") == "3 pending" and gap_of("r2") == "awaiting_departure"

    expect created(sell("r3", "LH400")).text_at("exported_at") == "2027-03-01T08:30:00.000Z"
    expect till().get("/flights/2027-03-01/lh0400").text_at("reported_by") == "olga"
  })
}

test "a canceled, domestic or earlier flight clears nothing, and nor does another day's" {
  with_shop(() => {
    for number in 1..=4 { expect sell("r{number}", "LH{number}").status() == 201 }
    expect cancel("LH1").status() == 200
    expect depart("LH2", "DE").status() == 200
    expect depart("LH3", at: "2027-03-01T07:59:59Z").status() == 200
    left = `{"status":"departed","at":"2027-03-01T08:30:00Z","destination":"US"}`
    expect operations().put("/flights/2027-02-28/LH4", left).status() == 200

    for at, gap in ["canceled", "domestic", "left_before_sale", "awaiting_departure"] {
      expect wine_of("r{at + 1}") == "3 pending" and gap_of("r{at + 1}") == gap
    }
  })
}

test "a departure is domestic by the list of its day at the airport, until it's sent again" {
  with_shop_in_january(() => {
    expect set_territory("2026-11-03", "FR AT FR").status() == 200
    expect sell("a", "AF1", lines: wine, on: november_2).status() == 201
    expect sell("b", "AF2", lines: wine, on: november_2).status() == 201
    expect depart("AF1", "FR", "22:59:59", november_2).json_at("report.is_domestic") == "false"
    listed = depart("AF2", "FR", "23:00:00", november_2)
    expect listed.json_at("report.is_domestic") == "true"
    expect wine_of("a") == "3 exported" and gap_of("b") == "domestic" and tax_of("b") == "5.70"

    expect close("2026-11").json_at("tax_owed") == "5.70"
    expect set_territory("2026-11-03", "").status() == 200
    expect tax_of("b") == "5.70" and till().get("/flights/{november_2}/AF2").body == listed.body
    expect depart("AF2", "FR", "23:00:00", november_2).json_at("report.is_domestic") == "false"
    expect wine_of("b") == "3 exported" and owed("2026-11") == "5.70"
    expect clerk().get("/statements/2027-01").json_at("tax_adjusted") == "-5.70"
  })
}

test "the airport's own country is always home, and operations can't say what else is" {
  with_shop(() => {
    expect depart("LH1", "DE").json_at("report.is_domestic") == "true"
    expect set_territory("2027-01-01", "FR").status() == 200
    expect depart("LH1", "DE").json_at("report.is_domestic") == "true"
    left =
      `{"status":"departed","at":"2027-03-01T08:30:00Z","destination":"FR","is_domestic":false}`
    expect operations().put("/flights/2027-03-01/LH1", left).status() == 400
  })
}

test "a sale that's entered after a list has changed goes by its flight's saved report" {
  with_shop(() => {
    expect depart("AF1", "FR").status() == 200
    expect set_territory("2027-01-01", "FR").status() == 200
    expect sell("r1", "AF1").status() == 201
    expect wine_of("r1") == "3 exported"
  })
}

test "a departure can't be in the future, or to a country that doesn't exist" {
  with_shop(() => {
    expect refusal(depart("LH400", at: "2027-03-01T10:00:00Z")) == "400 in_future"
    for destination in ["de", "UK", "Germany", ""] {
      expect depart("LH400", destination).status() == 400
    }

    expect till().get("/flights/2027-03-01/LH400").status() == 404
  })
}

test "a flight can leave from a day early to three days late, by the airport's clock" {
  destination = each("US", "DE")
  with_shop_in_january(() => {
    // The clocks go back on 2026-10-25.
    for (on, inside, outside) in [
      (november_2, "2026-10-31T23:00:00Z", "2026-10-31T22:59:59Z"),
      (november_2, "2026-11-05T22:59:59Z", "2026-11-05T23:00:00Z"),
      ("2026-10-24", "2026-10-22T22:00:00Z", "2026-10-22T21:59:59Z"),
      ("2026-10-24", "2026-10-27T22:59:59Z", "2026-10-27T23:00:00Z"),
    ] {
      accepted = depart("LH400", destination, inside, on)
      expect accepted.status() == 200
      expect refusal(depart("LH400", destination, outside, on)) == "400 far_from_schedule"
      expect refusal(depart("LH400", destination, "2027-11-02T10:00:00Z", on)) == "400 in_future"
      expect till().get("/flights/{on}/LH400").body == accepted.body
    }
  })
}

test "a departure that's entered under a date months away clears nothing" {
  with_shop_in_january(() => {
    expect sell("r1", "2027-06-01/LH2", lines: wine, on: november_2).status() == 201
    reply = depart("LH2", at: "2026-12-01T10:00:00Z", on: "2027-06-01")
    expect tax_of("r1") == "5.70" and gap_of("r1") == "awaiting_departure"
    expect refusal(reply) == "400 far_from_schedule"
    expect reply.text_at("message").contains("from 2027-05-31 to 2027-06-04")
    expect till().get("/flights/2027-06-01/LH2").status() == 404
  })
}

test "December's departure only clears November's canceled flight by a rebooking" {
  with_shop_in_january(() => {
    expect sell("r1", lines: wine, on: november_2).status() == 201
    expect cancel("LH400", on: november_2).status() == 200
    expect close("2026-11").json_at("tax_owed") == "5.70"

    reply = depart("LH400", at: "2026-12-02T10:00:00Z", on: november_2)
    expect till().get("/flights/{november_2}/LH400").text_at("report.status") == "canceled"
    expect refusal(reply) == "400 far_from_schedule"
    expect clerk().get("/statements/2027-01/entries").json_at("items") == "[]"

    expect rebook_flight("LH400", to: "2026-12-02/LH400", on: november_2).status() == 200
    expect depart("LH400", at: "2026-12-02T10:00:00Z", on: "2026-12-02").status() == 200
    expect wine_of("r1") == "3 exported" and owed("2026-11") == "5.70"
    expect clerk().get("/statements/2027-01").json_at("tax_adjusted") == "-5.70"
  })
}

test "correcting or withdrawing a departure takes its proof away" {
  with_shop(() => {
    expect sell("r1", "LH400").status() == 201
    expect depart("LH400").status() == 200 and wine_of("r1") == "3 exported"
    expect cancel("LH400").status() == 200 and wine_of("r1") == "3 pending"
    expect shop.withdraw("LH400").status() == 204
    expect depart("LH400").status() == 200 and wine_of("r1") == "3 exported"
    expect shop.withdraw("LH400").status() == 204
    expect gap_of("r1") == "awaiting_departure"
    expect shop.withdraw("LH400").status() == 404
  })
}

test "exported goods can have been returned before their flight left, or after" {
  with_shop(() => {
    expect sell("r1", "LH400").status() == 201
    expect depart("LH400").status() == 200
    expect give_back("r1", "s1", [(1, 1)], at: "2027-03-01T08:29:00Z").status() == 201
    expect wine_of("r1") == "2 exported, 1 returned"
    expect give_back("r1", "s2", [(1, 1)], at: "2027-03-01T08:30:01Z").status() == 201
    expect wine_of("r1") == "1 exported, 2 returned"
  })
}

test "a return after the departure counts, whether it or the report is entered first" {
  with_shop_in_january(() => {
    for receipt in ["a", "b"] {
      expect sell(receipt, lines: wine, on: november_2).status() == 201
    }

    expect give_back("a", "s1", [(1, 1)], "12:00:00", november_2).status() == 201
    expect depart("LH400", at: "10:00:00", on: november_2).status() == 200
    expect give_back("b", "s1", [(1, 1)], "12:00:00", november_2).status() == 201
    for receipt in ["a", "b"] {
      expect wine_of(receipt) == "2 exported, 1 returned" and tax_of(receipt) == "0.00"
    }

    expect clerk().get("/missing-proofs").json_at("items") == "[]"

    // A repeat still counts once, and the other refusals still apply.
    expect give_back("b", "s1", [(1, 1)], "12:00:00", november_2).status() == 200
    expect refusal(give_back("b", "s2", [(1, 3)], "13:00:00", november_2)) == "409 too_many_units"
    expect refusal(give_back("b", "s2", [(1, 1)], "07:00:00", november_2)) == "409 before_sale"

    // Exported units owed nothing, so there's nothing to adjust when they come back.
    expect close("2026-11").json_at("tax_owed") == "0.00"
    expect give_back("b", "s2", [(1, 1)], "2026-12-10T09:00:00Z").status() == 201
    expect wine_of("b") == "1 exported, 2 returned"
    expect clerk().get("/statements/2027-01/entries").json_at("items") == "[]"

    // The units that were kept go on following their flight.
    expect cancel("LH400", on: november_2).status() == 200
    expect tax_of("a") == "3.80" and tax_of("b") == "1.90" and owed("2026-11") == "0.00"
    expect clerk().get("/statements/2027-01").json_at("tax_adjusted") == "5.70"
  })
}

test "returns that race with their flight's report all count" {
  with_shop(() => {
    expect sell("r1", "LH400").status() == 201
    statuses = simulate(only: [], () => {
      tasks.map_index(3, i => if i == 0 {
        depart("LH400").status()
      } else {
        give_back("r1", "s{i}", [(1, 1)], at: "2027-03-01T08:45:00Z").status()
      })
    })

    expect statuses == [200, 201, 201] and wine_of("r1") == "1 exported, 2 returned"
  })
}

test "a sale follows its flight's replacements, even if it's submitted after them" {
  with_shop(() => {
    expect sell("r1", "LH1").status() == 201
    expect rebook_flight("LH1", to: "LH2").status() == 200
    expect rebook_flight("LH2", to: "LH3").status() == 200
    expect created(sell("r2", "LH1")).text_at("route.2.number") == "LH3"
    expect gap_of("r1") == "awaiting_departure"
    expect depart("LH3").int_at("sales") == 2
    expect wine_of("r1") == "3 exported" and wine_of("r2") == "3 exported"
  })
}

test "undoing a flight's rebooking takes back just its own passengers" {
  with_shop(() => {
    expect sell("r1", "LH1").status() == 201
    expect sell("r2", "LH2").status() == 201
    expect rebook_flight("LH1", to: "LH2").status() == 200 and depart("LH2").status() == 200
    expect cancel("LH1").status() == 200
    expect gap_of("r1") == "canceled" and wine_of("r2") == "3 exported"
  })
}

test "a rebooked passenger is cleared by the new flight, and not by the one that they missed" {
  with_shop(() => {
    expect sell("r1", "LH1").status() == 201
    expect depart("LH1").status() == 200
    expect rebook_sale("r1", to: "LH2").status() == 201 and wine_of("r1") == "3 pending"
    expect rebook_sale("r1", to: "LH2").int_at("rebookings.size") == 1
    expect depart("LH2", "DE").status() == 200 and gap_of("r1") == "domestic"
    expect rebook_sale("r1", to: "LH3").status() == 201
    expect depart("LH3").status() == 200 and wine_of("r1") == "3 exported"
    expect rebook_sale("r9", to: "LH3").status() == 404
  })
}

test "a sale can be rebooked 100 times" {
  with_shop(() => {
    expect sell("r1", "LH400").status() == 201
    for number in 1..=100 { expect rebook_sale("r1", to: "LH{number}").status() == 201 }
    expect refusal(rebook_sale("r1", to: "LH400")) == "409 too_many_rebookings"
  })
}

test "rebookings can't go in a circle, even if they race" {
  with_shop(() => {
    expect refusal(rebook_flight("LH1", to: "lh 01")) == "409 circular"
    statuses = simulate(only: [], () => {
      tasks.map_index(3, i => rebook_flight("LH{i}", to: "LH{(i + 1) % 3}").status())
    })

    expect statuses.sorted() == [200, 200, 409]
  })
}

test "a flight's passengers can be moved 100 times in a row" {
  with_shop(() => {
    for number in 0..100 {
      expect rebook_flight("LH{number}", to: "LH{number + 1}").status() == 200
    }

    expect rebook_flight("LH100", to: "LH101").status() == 409
    expect created(sell("r1", "LH0")).int_at("route.size") == 101

    // Operations can still get them onto that flight, by skipping some of those in between.
    expect rebook_flight("LH0", to: "LH101").status() == 200
    expect depart("LH101").status() == 200 and wine_of("r1") == "3 exported"
  })
}

fn status_of_lh400(on: Str = november_2) -> Text {
  till().get("/flights/{on}/LH400").text_at("report.status")
}

test "a departure that's retried after its key has expired doesn't undo a cancellation" {
  with_shop_in_january(() => {
    expect sell("A", lines: wine, on: november_2).status() == 201
    first = depart("LH400", "US", "10:00:00", november_2, keyed("k1"))
    expect first.status() == 200 and cancel("LH400", november_2).status() == 200

    scenarios.wait(23h)
    repeat = depart("LH400", "US", "10:00:00", november_2, keyed("k1"))
    expect repeat.status() == 200 and repeat.body == first.body and status_of_lh400() == "canceled"

    scenarios.wait(2h)
    stale = depart("LH400", "US", "10:00:00", november_2, keyed("k1"))
    expect status_of_lh400() == "canceled" and wine_of("A") == "3 taxable"
    expect refusal(stale) == "409 not_flying" and owed("2026-11") == "5.70"
  })
}

test "a departure whose first try met a full disk doesn't undo a cancellation" {
  with_shop_in_january(() => {
    expect sell("A", lines: wine, on: november_2).status() == 201
    scenarios.set_disk_fault(:full)
    expect depart("LH400", "US", "10:00:00", november_2, keyed("k1")).status() == 507
    scenarios.set_disk_fault(:ok)
    expect scenarios.becomes_true(10s, () => cancel("LH400", november_2).status() == 200)

    retry = depart("LH400", "US", "10:00:00", november_2, keyed("k1"))
    expect owed("2026-11") == "5.70" and refusal(retry) == "409 not_flying"
  })
}

test "a departure whose first try was too far ahead doesn't undo a cancellation" {
  with_shop_in_january(() => {
    today = "2027-01-06"
    at = "{Moment.from_ms(scenarios.checkpoint().at) + 302s}"
    expect refusal(depart("LH400", "US", at, today, keyed("k1"))) == "400 in_future"
    expect cancel("LH400", today).status() == 200

    scenarios.wait(3s)
    retry = depart("LH400", "US", at, today, keyed("k1"))
    expect status_of_lh400(today) == "canceled" and refusal(retry) == "409 not_flying"
  })
}

test "a withdrawal that's retried under its key leaves a newer report, even after a restart" {
  with_shop_in_january(() => {
    expect sell("A", lines: wine, on: november_2).status() == 201
    expect cancel("LH400", november_2).status() == 200
    expect shop.withdraw("LH400", november_2, keyed("k1")).status() == 204
      and depart("LH400", "US", "10:00:00", november_2).status() == 200

    expect shop.withdraw("LH400", november_2, keyed("k1")).status() == 204
      and owed("2026-11") == "0.00"
    scenarios.kill()
    scenarios.start([])
    expect shop.withdraw("LH400", november_2, keyed("k1")).status() == 204
      and owed("2026-11") == "0.00"

    expect shop.withdraw("LH400", november_2).status() == 204 and owed("2026-11") == "5.70"
  })
}

test "a canceled flight can only leave once its cancellation is withdrawn" {
  with_shop_in_january(() => {
    expect sell("A", lines: wine, on: november_2).status() == 201
    canceled = cancel("LH400", november_2)
    refused = depart("LH400", "US", "10:00:00", november_2)
    expect refusal(refused) == "409 not_flying" and refused.contains("withdraw that report first")
    expect refusal(depart("LH400", "US", "2026-11-09T10:00:00Z", november_2))
      == "400 far_from_schedule"
    expect refusal(depart("LH400", "US", "2027-11-02T10:00:00Z", november_2)) == "400 in_future"
    expect till().get("/flights/{november_2}/LH400").body == canceled.body

    expect shop.withdraw("LH400", november_2).status() == 204
    expect depart("LH400", "US", "10:00:00", november_2).status() == 200
      and owed("2026-11") == "0.00"
    expect depart("LH400", "DE", "10:00:00", november_2).status() == 200
    expect owed("2026-11") == "5.70" and cancel("LH400", november_2).status() == 200
  })
}

test "a rebooked flight can't leave, but its replacement can" {
  with_shop_in_january(() => {
    expect sell("A", lines: wine, on: november_2).status() == 201
    expect cancel("LH400", november_2).status() == 200
    expect rebook_flight("LH400", "LH402", november_2).status() == 200
    expect refusal(depart("LH400", "US", "10:00:00", november_2)) == "409 not_flying"
    expect till().get("/sales/A").text_at("journey.0.number") == "LH402" and tax_of("A") == "5.70"

    expect depart("LH402", "US", "12:00:00", november_2).status() == 200
    expect tax_of("A") == "0.00"
  })
}

test "a cancellation that races with departures stands, whichever comes first" {
  with_shop_in_january(() => {
    expect sell("A", lines: wine, on: november_2).status() == 201
    replies = simulate(only: [], () => {
      tasks.map_index(3, i => if i == 0 {
        cancel("LH400", november_2)
      } else {
        depart("LH400", "US", "10:00:00", november_2, keyed("k{i}"))
      })
    })

    expect replies[0].status() == 200
    expect replies[1..].all(reply => reply.status() == 200 or refusal(reply) == "409 not_flying")
    expect status_of_lh400() == "canceled" and owed("2026-11") == "5.70"
  })
}

test "the Canary Islands, and Ceuta and Melilla, are abroad unless they're listed themselves" {
  with_shop_in_january(() => {
    expect sell("A", lines: wine, on: november_2).status() == 201
    at = "10:00:00"
    expect set_territory("2026-01-01", "ES FR").status() == 200
    for place in ["IC", "EA"] {
      left = depart("LH400", place, at, november_2)
      expect left.status() == 200 and left.json_at("report.is_domestic") == "false"
      expect wine_of("A") == "3 exported" and owed("2026-11") == "0.00"
    }

    expect depart("LH400", "ES", at, november_2).json_at("report.is_domestic") == "true"
    expect owed("2026-11") == "5.70"
    expect set_territory("2026-01-01", "ES FR IC").status() == 200
    expect depart("LH400", "IC", at, november_2).json_at("report.is_domestic") == "true"
    expect owed("2026-11") == "5.70"
    for place in ["ic", "EU", "UK"] {
      expect depart("LH400", place, at, november_2).status() == 400
    }
  })
}

// The parts of EU countries that are outside the VAT area and have their own codes.
const outlying: List<(Str, Str)> = [
  ("AX", "FI"),
  ("EA", "ES"),
  ("IC", "ES"),
  ("GF", "FR"),
  ("GP", "FR"),
  ("MF", "FR"),
  ("MQ", "FR"),
  ("RE", "FR"),
  ("YT", "FR"),
]

test "an outlying place is only home if it's listed itself, or is the airport's own" {
  (place, country) = each(outlying)
  home = each(place, country, "DE")
  settings = shop_settings.filter(setting => setting != "COUNTRY=DE") + ["COUNTRY={home}"]
  scenarios.run(main.main, settings: settings, () => {
    expect_terms_set()
    expect sell("r1", "LH400").status() == 201
    for listed in ["", country, place] {
      expect set_territory("2027-01-01", listed).status() == 200
      for destination in [place, country] {
        expect depart("LH400", destination).status() == 200
        is_home = destination == home or destination == listed
        expect wine_of("r1") == if is_home { "3 pending" } else { "3 exported" }
      }
    }
  })
}

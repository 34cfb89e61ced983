// Journeys of several legs. Each sale is three bottles of wine, sold at 08:00 UTC on the day of all
// the flights, and overdue by now.
import tasks
import server/scenarios
import ./shop {
  cancel, clerk, close, depart, gap_of, give_back, missing, november_2, owed, rebook_flight,
  rebook_sale, refusal, rows, sell, set_territory, tax_of, till, wine, wine_of,
  with_shop_in_january, withdraw,
}

with scenarios

fn expect_departure(number: Str, destination: Str, time: Str) {
  expect depart(number, destination, time, november_2).status() == 200
}

// The numbers in one of a sale's lists of flights.
fn numbers_in(receipt: Str, list: Str) -> Text {
  rows(till().get("/sales/{receipt}"), list, "number").join(" ")
}

// The fields of a missing proof that say why it's missing.
const why = "reason flight.number leg"

fn exported_at(receipt: Str) -> Text { till().get("/sales/{receipt}").text_at("exported_at") }

fn sales_on(number: Str) -> Int { till().get("/flights/{november_2}/{number}").int_at("sales") }

const wrong_after_lh100: List<List<Str>> = [
  ["LH1", "LH2", "LH3", "LH4"],
  ["LH1", "lh 0100"],
  ["LH1", "LH2", "lh 01"],
]

test "a connection abroad clears a sale once both legs are reported, in either order" {
  is_onward_first = each(true, false)
  with_shop_in_january(() => {
    expect sell("a", "LH100", ["LH410"], wine, on: november_2).status() == 201
    if is_onward_first {
      expect_departure("LH410", "US", "14:00:00")
      expect missing(why) == ["awaiting_departure LH100 1"]
      expect_departure("LH100", "DE", "10:00:00")
    } else {
      expect_departure("LH100", "DE", "10:00:00")
      expect missing(why) == ["awaiting_departure LH410 2"]
      expect_departure("LH410", "US", "14:00:00")
    }

    expect wine_of("a") == "3 exported" and exported_at("a") == "{november_2}T14:00:00.000Z"
    expect sales_on("LH100") == 1 and sales_on("LH410") == 1
  })
}

test "a sale that races with its legs' reports is cleared, and nothing stays owed" {
  with_shop_in_january(() => {
    _ = simulate(only: [], () => {
      tasks.map_index(4, i => match i {
        0 => expect sell("a", "LH100", ["LH410"], wine, on: november_2).status() == 201
        1 => expect_departure("LH100", "DE", "10:00:00")
        2 => expect rebook_flight("LH410", "LH412", november_2).status() == 200
        else => expect_departure("LH412", "US", "14:00:00")
      })
    })

    expect wine_of("a") == "3 exported" and owed("2026-11") == "0.00"
  })
}

test "a canceled first leg undoes the proof, until its replacement makes the connection" {
  with_shop_in_january(() => {
    expect sell("a", "LH100", ["LH410"], wine, on: november_2).status() == 201
    expect_departure("LH410", "US", "14:00:00")
    expect_departure("LH100", "DE", "10:00:00")
    expect give_back("a", "s1", [(1, 1)], "09:00:00", november_2).status() == 201
    expect close("2026-11").json_at("tax_owed") == "0.00"

    expect cancel("LH100", november_2).status() == 200 and missing(why) == ["canceled LH100 1"]
    expect clerk().get("/statements/2027-01").json_at("tax_adjusted") == "3.80"

    expect rebook_flight("LH100", "LH102", november_2).status() == 200
    expect_departure("LH102", "DE", "14:00:00")
    expect numbers_in("a", "journey") == "LH102 LH410" and numbers_in("a", "route") == "LH100 LH102"
    expect missing(why) == ["missed_connection LH410 2"] and gap_of("a") == "missed_connection"

    expect_departure("LH102", "DE", "13:59:59")
    expect wine_of("a") == "2 exported, 1 returned" and owed("2027-01") == "0.00"
  })
}

test "the first leg that settles the matter decides, and later ones don't count" {
  with_shop_in_january(() => {
    expect set_territory("2026-01-01", "FR").status() == 200
    expect sell("a", "LH100", ["AF1", "AF6"], wine, on: november_2).status() == 201
    expect_departure("LH100", "DE", "10:00:00")
    expect_departure("AF1", "FR", "12:00:00")
    expect_departure("AF6", "FR", "11:00:00")
    expect missing(why) == ["domestic AF6 3"]

    expect_departure("AF6", "US", "15:00:00")
    expect exported_at("a") == "{november_2}T15:00:00.000Z"

    expect_departure("AF1", "CH", "12:00:00")
    expect cancel("AF6", november_2).int_at("sales") == 1
      and exported_at("a") == "{november_2}T12:00:00.000Z"

    expect_departure("LH100", "DE", "07:59:59")
    expect missing(why) == ["left_before_sale LH100 1"]
  })
}

test "a sale that's sent again has to name the same onward flights" {
  with_shop_in_january(() => {
    expect sell("a", "LH100", ["LH410"], wine, on: november_2).status() == 201
    expect sell("a", "LH100", ["lh 0410"], wine, on: november_2).status() == 200
      and numbers_in("a", "onward") == "LH410"
    expect refusal(sell("a", "LH100", lines: wine, on: november_2)) == "409 receipt_taken"
    expect refusal(sell("a", "LH100", ["LH412"], wine, on: november_2)) == "409 receipt_taken"

    expect sell("b", "LH100", lines: wine, on: november_2).json_at("onward") == "[]"
      and numbers_in("b", "journey") == "LH100"
    expect sell("b", "LH100", [], wine, on: november_2).status() == 200
  })
}

test "a sale has up to three onward flights, and names none twice" {
  with_shop_in_january(() => {
    for onward in wrong_after_lh100 {
      expect refusal(sell("a", "LH100", onward, wine, on: november_2)) == "400 bad_request"
    }

    expect sell("a", "LH100", ["LH1", "LH2", "LH3"], wine, on: november_2).status() == 201

    // The same number on another day is another flight.
    expect sell("b", "2026-11-01/LH100", ["LH100"], wine, on: november_2).status() == 201
  })
}

test "a passenger's rebooking has up to three onward flights, and names none twice" {
  with_shop_in_january(() => {
    expect sell("a", "LH100", lines: wine, on: november_2).status() == 201
    for onward in wrong_after_lh100 {
      expect refusal(rebook_sale("a", "LH100", onward, on: november_2)) == "400 bad_request"
    }

    expect rebook_sale("a", "LH100", [], on: november_2).status() == 200
    expect rebook_sale("a", "LH100", ["LH1", "LH2", "LH3"], on: november_2).status() == 201
  })
}

test "a passenger's rebooking replaces their whole journey" {
  with_shop_in_january(() => {
    for receipt in ["a", "b"] {
      expect sell(receipt, "LH100", ["LH410"], wine, on: november_2).status() == 201
    }

    expect_departure("LH100", "DE", "10:00:00")
    expect cancel("LH410", november_2).status() == 200
    expect_departure("LH412", "US", "18:00:00")

    moved = rebook_sale("a", "LH100", ["LH412"], on: november_2)
    expect moved.status() == 201 and wine_of("a") == "3 exported"
    again = rebook_sale("a", "LH100", ["LH412"], on: november_2)
    expect again.status() == 200 and again.body == moved.body
    expect numbers_in("a", "onward") == "LH410"
      and numbers_in("a", "rebookings.0.onward") == "LH412"
    expect missing(why) == ["canceled LH410 2"]

    shortened = rebook_sale("b", "LH100", on: november_2)
    expect shortened.status() == 201 and shortened.json_at("rebookings.0.onward") == "[]"
    expect missing(why) == ["domestic LH100 1"] and sales_on("LH410") == 0

    // A late repeat of the sale is compared with what was sold, and doesn't undo the rebooking.
    expect sell("a", "LH100", ["LH410"], wine, on: november_2).status() == 200
      and wine_of("a") == "3 exported"
  })
}

test "a passenger is booked on the flights that were sent, and not on their replacements" {
  with_shop_in_january(() => {
    expect sell("a", "LH100", ["LH410"], wine, on: november_2).status() == 201
    expect rebook_flight("LH410", "LH412", november_2).status() == 200
    expect rebook_sale("a", "LH100", ["LH410"], on: november_2).status() == 200
    expect rebook_sale("a", "LH100", ["LH412"], on: november_2).status() == 201
      and sales_on("LH410") == 0
  })
}

test "a flight's rebooking replaces just its own leg, wherever that stands" {
  with_shop_in_january(() => {
    expect sell("a", "LH100", ["LH200", "LH410"], wine, on: november_2).status() == 201
    expect rebook_flight("LH200", "LH202", november_2).int_at("sales") == 1
    expect numbers_in("a", "journey") == "LH100 LH202 LH410" and numbers_in("a", "route") == "LH100"
    expect numbers_in("a", "onward") == "LH200 LH410"

    expect_departure("LH100", "DE", "10:00:00")
    expect missing(why) == ["awaiting_departure LH202 2"]
    expect withdraw("LH200", november_2).status() == 204
    expect missing(why) == ["awaiting_departure LH200 2"]
  })
}

test "a rebooking can make two legs the same flight, which counts the sale once" {
  with_shop_in_january(() => {
    expect sell("a", "LH100", ["LH410"], wine, on: november_2).status() == 201
    expect rebook_flight("LH100", "LH410", november_2).status() == 200
    expect_departure("LH410", "US", "14:00:00")
    expect numbers_in("a", "journey") == "LH410 LH410"
    expect wine_of("a") == "3 exported" and sales_on("LH410") == 1 and owed("2026-11") == "0.00"

    expect withdraw("LH410", november_2).status() == 204
    expect missing(why) == ["awaiting_departure LH410 1"]
    expect tax_of("a") == "5.70" and owed("2026-11") == "5.70"

    // The flight still leads to the sale when only one of the two legs leaves it.
    expect cancel("LH100", november_2).status() == 200
      and cancel("LH410", november_2).int_at("sales") == 1
  })
}

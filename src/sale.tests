// Journeys of several legs. Each sale is three bottles of wine, sold at 08:00 UTC on the day of all
// the flights, and overdue by now.
import tasks
import server/scenarios { Reply }
import ./shop {
  cancel, clerk, operations, owed, rebook_flight, refusal, tax_of, till, wine_of,
  with_shop_in_january,
}

with scenarios

const on = "2026-11-02"

// Adds `onward` to a request's body, unless it's none.
fn with_onward(body: Str, onward: [Str]?) -> Text {
  flights = onward else return body
  listed = flights.map(number => shop.flight_json(number, on)).join(",")
  "{body.trim_suffix("}")},\"onward\":[{listed}]}"
}

fn sell(receipt: Str, first: Str, onward: [Str]? = none) -> Reply {
  body = shop.sale_json(first, "{on}T08:00:00Z", shop.wine, on)
  till().put("/sales/{receipt}", with_onward(body, onward))
}

fn rebook(receipt: Str, to: Str, onward: [Str]? = none) -> Reply {
  body = "\{\"to\":{shop.flight_json(to, on)}}"
  operations().post("/sales/{receipt}/rebookings", with_onward(body, onward))
}

fn leave(number: Str, destination: Str, time: Str) {
  expect shop.depart(number, destination, "{on}T{time}Z", on).status() == 200
}

// The numbers in one of a sale's lists of flights.
fn numbers_in(receipt: Str, list: Str) -> Text {
  shown = till().get("/sales/{receipt}")
  List.filled_by(shown.int_at("{list}.size"), i => shown.text_at("{list}.{i}.number")).join(" ")
}

// Each missing proof's reason, flight and leg.
fn missing() -> List<Text> {
  reply = clerk().get("/missing-proofs")
  List.filled_by(reply.int_at("items.size"), i => {
    number = reply.text_at("items.{i}.flight.number")
    "{reply.text_at("items.{i}.reason")} {number} {reply.int_at("items.{i}.leg")}"
  })
}

fn exported_at(receipt: Str) -> Text { till().get("/sales/{receipt}").text_at("exported_at") }

fn sales_on(number: Str) -> Int { till().get("/flights/{on}/{number}").int_at("sales") }

test "a connection abroad clears a sale once both legs are reported, in either order" {
  is_onward_first = each(true, false)
  with_shop_in_january(() => {
    expect sell("a", "LH100", ["LH410"]).status() == 201
    if is_onward_first {
      leave("LH410", "US", "14:00:00")
      expect missing() == ["awaiting_departure LH100 1"]
      leave("LH100", "DE", "10:00:00")
    } else {
      leave("LH100", "DE", "10:00:00")
      expect missing() == ["awaiting_departure LH410 2"]
      leave("LH410", "US", "14:00:00")
    }

    expect wine_of("a") == "3 exported" and exported_at("a") == "{on}T14:00:00.000Z"
    expect sales_on("LH100") == 1 and sales_on("LH410") == 1
  })
}

test "a sale that races with its legs' reports is cleared, and nothing stays owed" {
  with_shop_in_january(() => {
    _ = simulate(only: [], () => {
      tasks.map_index(4, i => match i {
        0 => expect sell("a", "LH100", ["LH410"]).status() == 201
        1 => leave("LH100", "DE", "10:00:00")
        2 => expect rebook_flight("LH410", "LH412", on).status() == 200
        else => leave("LH412", "US", "14:00:00")
      })
    })

    expect wine_of("a") == "3 exported" and owed("2026-11") == "0.00"
  })
}

test "a departure that races with a new list agrees with its sales, whichever comes first" {
  with_shop_in_january(() => {
    expect sell("a", "AF1").status() == 201
    replies = simulate(only: [], () => {
      tasks.map_index(2, i => if i == 0 {
        shop.depart("AF1", "FR", "{on}T10:00:00Z", on)
      } else {
        shop.set_territory("2026-01-01", "FR")
      })
    })

    end = (replies[0].json_at("report.is_domestic"), wine_of("a"), owed("2026-11"))
    expect end == ("true", "3 taxable", "5.70") or end == ("false", "3 exported", "0.00")
  })
}

test "a canceled first leg undoes the proof, until its replacement makes the connection" {
  with_shop_in_january(() => {
    expect sell("a", "LH100", ["LH410"]).status() == 201
    leave("LH410", "US", "14:00:00")
    leave("LH100", "DE", "10:00:00")
    expect shop.give_back("a", "s1", [(1, 1)], "{on}T09:00:00Z").status() == 201
    expect shop.close("2026-11").json_at("tax_owed") == "0.00"

    expect cancel("LH100", on).status() == 200 and missing() == ["canceled LH100 1"]
    expect clerk().get("/statements/2027-01").json_at("tax_adjusted") == "3.80"

    expect rebook_flight("LH100", "LH102", on).status() == 200
    leave("LH102", "DE", "14:00:00")
    expect numbers_in("a", "journey") == "LH102 LH410" and numbers_in("a", "route") == "LH100 LH102"
    expect missing() == ["missed_connection LH410 2"] and shop.gap_of("a") == "missed_connection"

    leave("LH102", "DE", "13:59:59")
    expect wine_of("a") == "2 exported, 1 returned" and owed("2027-01") == "0.00"
  })
}

test "the first leg that settles the matter decides, and later ones don't count" {
  with_shop_in_january(() => {
    expect shop.set_territory("2026-01-01", "FR").status() == 200
    expect sell("a", "LH100", ["AF1", "AF6"]).status() == 201
    leave("LH100", "DE", "10:00:00")
    leave("AF1", "FR", "12:00:00")
    leave("AF6", "FR", "11:00:00")
    expect missing() == ["domestic AF6 3"]

    leave("AF6", "US", "15:00:00")
    expect exported_at("a") == "{on}T15:00:00.000Z"

    leave("AF1", "CH", "12:00:00")
    expect cancel("AF6", on).int_at("sales") == 1 and exported_at("a") == "{on}T12:00:00.000Z"

    leave("LH100", "DE", "07:59:59")
    expect missing() == ["left_before_sale LH100 1"]
  })
}

test "a sale that's sent again has to name the same onward flights" {
  with_shop_in_january(() => {
    expect sell("a", "LH100", ["LH410"]).status() == 201
    expect sell("a", "LH100", ["lh 0410"]).status() == 200 and numbers_in("a", "onward") == "LH410"
    expect refusal(sell("a", "LH100")) == "409 receipt_taken"
    expect refusal(sell("a", "LH100", ["LH412"])) == "409 receipt_taken"

    expect sell("b", "LH100").json_at("onward") == "[]" and numbers_in("b", "journey") == "LH100"
    expect sell("b", "LH100", []).status() == 200
  })
}

const wrong_after_lh100: List<List<Str>> = [
  ["LH1", "LH2", "LH3", "LH4"],
  ["LH1", "lh 0100"],
  ["LH1", "LH2", "lh 01"],
]

test "a sale has up to three onward flights, and names none twice" {
  with_shop_in_january(() => {
    for onward in wrong_after_lh100 {
      expect refusal(sell("a", "LH100", onward)) == "400 bad_request"
    }

    expect sell("a", "LH100", ["LH1", "LH2", "LH3"]).status() == 201

    // The same number on another day is another flight.
    next_day =
      with_onward(shop.sale_json("LH100", "{on}T08:00:00Z", shop.wine, "2026-11-01"), ["LH100"])
    expect till().put("/sales/b", next_day).status() == 201
  })
}

test "a passenger's rebooking has up to three onward flights, and names none twice" {
  with_shop_in_january(() => {
    expect sell("a", "LH100").status() == 201
    for onward in wrong_after_lh100 {
      expect refusal(rebook("a", "LH100", onward)) == "400 bad_request"
    }

    expect rebook("a", "LH100", []).status() == 200
    expect rebook("a", "LH100", ["LH1", "LH2", "LH3"]).status() == 201
  })
}

test "a passenger's rebooking replaces their whole journey" {
  with_shop_in_january(() => {
    for receipt in ["a", "b"] { expect sell(receipt, "LH100", ["LH410"]).status() == 201 }
    leave("LH100", "DE", "10:00:00")
    expect cancel("LH410", on).status() == 200
    leave("LH412", "US", "18:00:00")

    moved = rebook("a", "LH100", ["LH412"])
    expect moved.status() == 201 and wine_of("a") == "3 exported"
    again = rebook("a", "LH100", ["LH412"])
    expect again.status() == 200 and again.body == moved.body
    expect numbers_in("a", "onward") == "LH410"
      and numbers_in("a", "rebookings.0.onward") == "LH412"
    expect missing() == ["canceled LH410 2"]

    shortened = rebook("b", "LH100")
    expect shortened.status() == 201 and shortened.json_at("rebookings.0.onward") == "[]"
    expect missing() == ["domestic LH100 1"] and sales_on("LH410") == 0

    // A late repeat of the sale is compared with what was sold, and doesn't undo the rebooking.
    expect sell("a", "LH100", ["LH410"]).status() == 200 and wine_of("a") == "3 exported"
  })
}

test "a passenger is booked on the flights that were sent, and not on their replacements" {
  with_shop_in_january(() => {
    expect sell("a", "LH100", ["LH410"]).status() == 201
    expect rebook_flight("LH410", "LH412", on).status() == 200
    expect rebook("a", "LH100", ["LH410"]).status() == 200
    expect rebook("a", "LH100", ["LH412"]).status() == 201 and sales_on("LH410") == 0
  })
}

test "a flight's rebooking replaces just its own leg, wherever that stands" {
  with_shop_in_january(() => {
    expect sell("a", "LH100", ["LH200", "LH410"]).status() == 201
    expect rebook_flight("LH200", "LH202", on).int_at("sales") == 1
    expect numbers_in("a", "journey") == "LH100 LH202 LH410" and numbers_in("a", "route") == "LH100"
    expect numbers_in("a", "onward") == "LH200 LH410"

    leave("LH100", "DE", "10:00:00")
    expect missing() == ["awaiting_departure LH202 2"]
    expect operations().delete("/flights/{on}/LH200").status() == 204
    expect missing() == ["awaiting_departure LH200 2"]
  })
}

test "a rebooking can make two legs the same flight, which counts the sale once" {
  with_shop_in_january(() => {
    expect sell("a", "LH100", ["LH410"]).status() == 201
    expect rebook_flight("LH100", "LH410", on).status() == 200
    leave("LH410", "US", "14:00:00")
    expect numbers_in("a", "journey") == "LH410 LH410"
    expect wine_of("a") == "3 exported" and sales_on("LH410") == 1 and owed("2026-11") == "0.00"

    expect operations().delete("/flights/{on}/LH410").status() == 204
    expect missing() == ["awaiting_departure LH410 1"]
    expect tax_of("a") == "5.70" and owed("2026-11") == "5.70"

    // The flight still leads to the sale when only one of the two legs leaves it.
    expect cancel("LH100", on).status() == 200 and cancel("LH410", on).int_at("sales") == 1
  })
}

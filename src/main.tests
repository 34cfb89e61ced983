// Tests of all the routes together.
import server/access_test { Customer }
import server/request_search
import server/scenarios
import ./shop {
  clerk, close, created, depart, give_back, march_1, operations, owed, rebook_flight, rebook_sale,
  refusal, rerate, sell, set_deadline, set_rate, set_territory, shop_settings, till, with_shop,
  withdraw,
}

with scenarios

// Sends each route a request that works, for the search below to vary.
fn use_every_route(name: Str) -> Customer {
  _ = set_rate("wine", "2027-02-01", "210")
  expect sell(name, "LH1", at: "2027-02-01T08:00:00Z").status() == 201
  expect sell("{name}-2", "LH2").status() == 201
  _ = give_back(name, "s1", [(1, 1)], at: "2027-02-01T08:10:00Z")
  _ = set_rate("wine", "2027-02-01", "21")
  _ = rerate(name)
  _ = close("2027-01")
  _ = set_territory("2027-01-01", "FR")
  _ = rebook_flight("LH1", to: "LH3")
  _ = rebook_sale("{name}-2", to: "LH1")
  _ = rebook_sale(name, to: "LH4", onward: ["LH1"])
  _ = depart("LH4", "FR", at: "2027-03-01T08:20:00Z")
  _ = depart("LH3")
  _ = withdraw("LH3")
  Customer { people: [clerk(), operations(), till()] }
}

// This sends thousands of generated requests, and fails if one breaks a rule in state.stet, causes
// a panic or gets a 500.
test "no sequence of requests breaks a rule" (seed: request_search.Seed) {
  request_search.run(with_shop, seed, use_every_route)
}

test "times at the ends of the calendar are refused or handled" {
  zone = each("TIME_ZONE=Pacific/Honolulu", "TIME_ZONE=Pacific/Auckland")
  scenarios.run(main, settings: shop_settings[..4] + [zone], () => {
    expect set_deadline("0000-01-01", 3650).status() == 200
    for category in ["wine", "tobacco"] {
      expect set_rate(category, "0000-01-01", "1000").status() == 200
    }

    expect created(sell("r1", "LH1", at: "0000-01-01T00:00:00Z")).json_at("tax") == "380.00"
    expect refusal(depart("LH1", at: "0000-01-01T00:00:00Z")) == "400 far_from_schedule"
    expect refusal(depart("LH1", at: "9999-12-31T23:59:59Z")) == "400 in_future"
    expect depart("LH1", at: "{march_1}T08:30:00Z", on: "0000-01-01")
      .contains("from 0000-01-01 to 0000-01-04")
    expect depart("LH1", at: "{march_1}T08:30:00Z", on: "9999-12-30")
      .contains("from 9999-12-29 to 9999-12-31")
    expect rebook_flight("LH1", to: "0000-01-01/LH1").status() == 200
    expect depart("LH1", at: "0000-01-01T00:00:00Z", on: "0000-01-01").status() == 200
    expect close("0000-01").status() == 200 and owed("9999-12") == "0.00"
  })
}

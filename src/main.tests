// These tests run the real server on a simulated network, disk and clock.
import tasks
import server/access_test { Customer }
import server/request_search
import server/scenarios { Reply, anonymous, kill, start }
import ./shop {
  clerk, close, created, depart, give_back, go_to, march_1, operations, owed, rebook_flight,
  rebook_sale, refusal, rerate, sell, set_deadline, set_rate, set_territory, shop_settings, till,
  wine_of, with_server, with_shop, withdraw,
}

with scenarios

test "rates are listed by category and day, and outlast a crash" {
  with_server(() => {
    expect set_rate("wine", "2027-04-01", "21").status() == 200
    expect set_rate("wine", "2027-01-01", "190").status() == 200
    expect set_rate("wine", "2027-01-01", "19.5").status() == 200

    kill()
    start([])
    first = till().get("/rates?limit=1")
    expect first.json_at("items") == `[{"category":"wine","from":"2027-01-01","percent":19.500}]`
    second = till().get("/rates?limit=1&cursor={first.text_at("next")}")
    expect second.text_at("items.0.from") == "2027-04-01" and second.json_at("next") == "null"
  })
}

test "a garbled cursor gives the first page" {
  with_shop(() => {
    expect set_deadline("2027-03-01", 30).status() == 200
    for number in 1..=2 {
      expect set_territory("2027-01-0{number}", "FR").status() == 200
      expect sell("r{number}", "LH1", at: "2027-02-01T08:00:00Z").status() == 201
      expect give_back("r1", "s{number}", [(1, 1)]).status() == 201
    }

    for list in [
      "/rates", "/deadlines", "/territories", "/sales/r1/returns", "/missing-proofs",
      "/statements/2027-02/entries",
    ] {
      first = clerk().get("{list}?limit=1")
      for cursor in ["nonsense", first.text_at("next")[1..]] {
        expect clerk().get("{list}?limit=1&cursor={cursor}").body == first.body
      }
    }
  })
}

test "a rate that makes no sense is refused" {
  with_server(() => {
    for body in [`{"percent":-1}`, `{"percent":1000.001}`, `{"percent":1.2345}`, `{}`] {
      expect clerk().put("/rates/wine/2027-01-01", body).status() == 400
    }

    expect set_rate("Wine", "2027-01-01", "1").status() == 404
    expect set_rate("wine", "2027-02-30", "1").status() == 404
  })
}

test "the clerk sets how many days a proof may take" {
  with_server(() => {
    expect set_deadline("2027-01-01", -1).status() == 400
    expect set_deadline("2027-01-01", 30).status() == 200
    expect till().get("/deadlines").json_at("items") == `[{"from":"2027-01-01","days":30}]`
  })
}

test "a deadline is at most 3,650 days" {
  with_server(() => {
    expect set_deadline("2026-01-01", 3651).status() == 400
    expect set_deadline("2026-01-01", 3650).status() == 200
  })
}

test "the territory's lists are sorted, can be overwritten, and come earliest first" {
  with_server(() => {
    set = set_territory("2026-11-03", "FR AT FR")
    expect set.status() == 200 and set.body == `{"from":"2026-11-03","countries":["AT","FR"]}`
    expect set_territory("2026-01-01", "IT").status() == 200
    expect set_territory("2026-01-01", "").status() == 200

    expect operations().put("/territories/2026-11-03", `{"countries":["FR"]}`).status() == 403
    for body in [`{"countries":["FR","UK"]}`, `{"countries":["fr"]}`, `{"countries":null}`, `{}`] {
      expect clerk().put("/territories/2026-11-03", body).status() == 400
    }

    kill()
    start([])
    first = till().get("/territories?limit=1")
    expect first.json_at("items") == `[{"from":"2026-01-01","countries":[]}]`
    second = till().get("/territories?limit=1&cursor={first.text_at("next")}")
    expect second.json_at("items") == "[{set.body}]" and second.json_at("next") == "null"
  })
}

// Each route, and the callers who may use it.
const who_may_call: List<(Str, Str, Str)> = [
  ("PUT", "/rates/wine/2027-01-01", "clerk"),
  ("GET", "/rates", "till operations clerk"),
  ("PUT", "/deadlines/2027-01-01", "clerk"),
  ("GET", "/deadlines", "till operations clerk"),
  ("PUT", "/territories/2027-01-01", "clerk"),
  ("GET", "/territories", "till operations clerk"),
  ("PUT", "/sales/r1", "till"),
  ("GET", "/sales/r1", "till operations clerk"),
  ("PUT", "/sales/r1/returns/s1", "till"),
  ("GET", "/sales/r1/returns", "till operations clerk"),
  ("POST", "/sales/r1/rebookings", "operations"),
  ("POST", "/sales/r1/rerate", "clerk"),
  ("PUT", "/flights/2027-03-01/LH400", "operations"),
  ("DELETE", "/flights/2027-03-01/LH400", "operations"),
  ("GET", "/flights/2027-03-01/LH400", "till operations clerk"),
  ("GET", "/missing-proofs", "operations clerk"),
  ("GET", "/statements/2027-02", "clerk"),
  ("GET", "/statements/2027-02/entries", "clerk"),
  ("POST", "/statements/2027-02/close", "clerk"),
]

test "each route is only for its roles" {
  with_server(() => {
    for (method, path, allowed) in who_may_call {
      expect anonymous().call(method, path, "").status() == 401
      for (name, caller) in [("till", till()), ("operations", operations()), ("clerk", clerk())] {
        status = caller.call(method, path, "").status()
        expect status != 401 and (status != 403) == allowed.contains(name)
      }
    }
  })
}

test "the server won't start if two roles share a name or a token" {
  customs = each("olga:another-0123456789abcdef", "carl:till-1-0123456789abcdef")
  mixed = [shop_settings[0], shop_settings[1], "CUSTOMS_TOKENS={customs}"]
  scenarios.run(main, autostart: false, settings: mixed, () => {
    result = scenarios.run_command("")
    expect result.exit_code == 2 and result.stderr.contains("shares a name or a token")
  })
}

test "the server won't start without a real country and time zone" {
  wrong = each("COUNTRY=UK", "TIME_ZONE=Europe/Atlantis")
  name = wrong.cut('=').0
  changed = shop_settings.filter(setting => not setting.starts_with(name)) + [wrong]
  scenarios.run(main, autostart: false, settings: changed, () => {
    result = scenarios.run_command("")
    expect result.exit_code == 2 and result.stderr.contains(name)
  })
}

// A sale that's already overdue, a return of part of it, and another flight's departure.
fn send_news(i: Int) -> Reply {
  match i {
    0 => sell("late", "LH1", at: "2027-02-01T08:00:00Z")
    1 => give_back("r1", "s1", [(1, 1)])
    else => depart("LH2")
  }
}

test "whatever fails, what was acknowledged is kept, and a retry doesn't count twice" {
  with_shop(() => {
    expect sell("r1", "LH1", at: "2027-02-01T08:00:00Z").status() == 201
    expect sell("r2", "LH2", at: "2027-02-01T08:00:00Z").status() == 201
    replies = simulate(() => tasks.map_index(3, send_news))
    if replies[0].end is :status(201) { expect wine_of("late") == "3 taxable" }
    if replies[1].end is :status(201) { expect wine_of("r1") == "1 returned, 2 taxable" }
    if replies[2].end is :status(200) { expect wine_of("r2") == "3 exported" }

    expect tasks.map_index(3, send_news).all(reply => reply.status() is 200 | 201)
    expect owed("2027-02") == "33.50"
    expect clerk().get("/statements/2027-02/entries").int_at("items.size") == 5
  })
}

test "whatever fails as a deadline ends, each sale is taxed once" {
  with_shop(() => {
    for i in 0..3 { expect sell("r{i}", "LH1").status() == 201 }
    go_to("2027-03-11T22:59:50Z")
    simulate(() => scenarios.wait(20s))
    expect scenarios.becomes_true(5m, () => clerk().get("/statements/2027-03").status() == 200)
    expect owed("2027-03") == "53.10"
    expect clerk().get("/statements/2027-03/entries").int_at("items.size") == 3
  })
}

test "proof that races with a closing is counted in just one month" {
  with_shop(() => {
    expect sell("r1", "LH1", at: "2027-02-01T08:00:00Z").status() == 201
    replies = simulate(only: [], () => {
      tasks.map_index(2, i => if i == 0 { close("2027-02") } else { depart("LH1") })
    })

    end = (owed("2027-02"), owed("2027-03"))
    expect replies[0].json_at("tax_owed") == end.0
    expect end == ("0.00", "0.00") or end == ("17.70", "-17.70")
  })
}

// Sends each route a request that works, for the search below to vary.
fn use_every_route(name: Str) -> Customer {
  _ = set_rate("wine", "2027-02-01", "210")
  expect sell(name, "LH1", at: "2027-02-01T08:00:00Z").status() == 201
  expect sell("{name}-2", "LH2").status() == 201
  _ = give_back(name, "s1", [(1, 1)], at: "2027-02-01T08:10:00Z")
  _ = set_rate("wine", "2027-02-01", "21")
  _ = rerate(name)
  _ = close("2027-01")
  _ = set_territory("2027-01-01", "FR")
  _ = rebook_flight("LH1", to: "LH3")
  _ = rebook_sale("{name}-2", to: "LH1")
  _ = rebook_sale(name, to: "LH4", onward: ["LH1"])
  _ = depart("LH4", "FR", at: "2027-03-01T08:20:00Z")
  _ = depart("LH3")
  _ = withdraw("LH3")
  Customer { people: [clerk(), operations(), till()] }
}

// This sends thousands of generated requests, and fails if one breaks a rule in state.stet, causes
// a panic or gets a 500.
test "no sequence of requests breaks a rule" (seed: request_search.Seed) {
  request_search.run(with_shop, seed, use_every_route)
}

test "times at the ends of the calendar are refused or handled" {
  zone = each("TIME_ZONE=Pacific/Honolulu", "TIME_ZONE=Pacific/Auckland")
  scenarios.run(main, settings: shop_settings[..4] + [zone], () => {
    expect set_deadline("0000-01-01", 3650).status() == 200
    for category in ["wine", "tobacco"] {
      expect set_rate(category, "0000-01-01", "1000").status() == 200
    }

    expect created(sell("r1", "LH1", at: "0000-01-01T00:00:00Z")).json_at("tax") == "380.00"
    expect refusal(depart("LH1", at: "0000-01-01T00:00:00Z")) == "400 far_from_schedule"
    expect refusal(depart("LH1", at: "9999-12-31T23:59:59Z")) == "400 in_future"
    expect depart("LH1", at: "{march_1}T08:30:00Z", on: "0000-01-01")
      .contains("from 0000-01-01 to 0000-01-04")
    expect depart("LH1", at: "{march_1}T08:30:00Z", on: "9999-12-30")
      .contains("from 9999-12-29 to 9999-12-31")
    expect rebook_flight("LH1", to: "0000-01-01/LH1").status() == 200
    expect depart("LH1", at: "0000-01-01T00:00:00Z", on: "0000-01-01").status() == 200
    expect close("0000-01").status() == 200 and owed("9999-12") == "0.00"
  })
}

// These tests run the real server on a simulated network, disk and clock.
import server/scenarios { anonymous, kill, start }
import ./shop { clerk, operations, shop_settings, till }

with scenarios

fn with_server(scene: fn()) { scenarios.run(main, settings: shop_settings, scene) }

test "rates are listed by category and day, and outlast a crash" {
  with_server(() => {
    expect clerk().put("/rates/wine/2027-04-01", `{"percent":21}`).status() == 200
    expect clerk().put("/rates/wine/2027-01-01", `{"percent":190}`).status() == 200
    expect clerk().put("/rates/wine/2027-01-01", `{"percent":19.5}`).status() == 200

    kill()
    start([])
    first = till().get("/rates?limit=1")
    expect first.json_at("items") == `[{"category":"wine","from":"2027-01-01","percent":19.500}]`
    second = till().get("/rates?limit=1&cursor={first.text_at("next")}")
    expect second.text_at("items.0.from") == "2027-04-01" and second.json_at("next") == "null"
  })
}

test "a rate that makes no sense is refused" {
  with_server(() => {
    for body in [`{"percent":-1}`, `{"percent":1000.001}`, `{"percent":1.2345}`, `{}`] {
      expect clerk().put("/rates/wine/2027-01-01", body).status() == 400
    }

    expect clerk().put("/rates/Wine/2027-01-01", `{"percent":1}`).status() == 404
    expect clerk().put("/rates/wine/2027-02-30", `{"percent":1}`).status() == 404
  })
}

test "the clerk sets how many days a proof may take" {
  with_server(() => {
    expect clerk().put("/deadlines/2027-01-01", `{"days":-1}`).status() == 400
    expect clerk().put("/deadlines/2027-01-01", `{"days":30}`).status() == 200
    expect till().get("/deadlines").json_at("items") == `[{"from":"2027-01-01","days":30}]`
  })
}

// Each route, and the callers who may use it.
const who_may_call: List<(Str, Str, Str)> = [
  ("PUT", "/rates/wine/2027-01-01", "clerk"),
  ("GET", "/rates", "till operations clerk"),
  ("PUT", "/deadlines/2027-01-01", "clerk"),
  ("GET", "/deadlines", "till operations clerk"),
  ("PUT", "/sales/r1", "till"),
  ("GET", "/sales/r1", "till operations clerk"),
  ("PUT", "/sales/r1/returns/s1", "till"),
  ("GET", "/sales/r1/returns", "till operations clerk"),
  ("POST", "/sales/r1/rebookings", "operations"),
  ("PUT", "/flights/2027-03-01/LH400", "operations"),
  ("DELETE", "/flights/2027-03-01/LH400", "operations"),
  ("GET", "/flights/2027-03-01/LH400", "till operations clerk"),
  ("GET", "/missing-proofs", "operations clerk"),
  ("GET", "/statements/2027-02", "clerk"),
  ("GET", "/statements/2027-02/entries", "clerk"),
  ("POST", "/statements/2027-02/close", "clerk"),
]

test "each route is only for its roles" {
  with_server(() => {
    for (method, path, allowed) in who_may_call {
      expect anonymous().call(method, path, "").status() == 401
      for (name, caller) in [("till", till()), ("operations", operations()), ("clerk", clerk())] {
        status = caller.call(method, path, "").status()
        expect status != 401 and (status != 403) == allowed.contains(name)
      }
    }
  })
}

test "the server won't start if two roles share a name or a token" {
  customs = each("olga:another-0123456789abcdef", "carl:till-1-0123456789abcdef")
  mixed = [shop_settings[0], shop_settings[1], "CUSTOMS_TOKENS={customs}"]
  scenarios.run(main, autostart: false, settings: mixed, () => {
    result = scenarios.run_command("")
    expect result.exit_code == 2 and result.stderr.contains("shares a name or a token")
  })
}

test "the server won't start without a real country and time zone" {
  wrong = each("COUNTRY=UK", "TIME_ZONE=Europe/Atlantis")
  name = wrong.cut('=').0
  changed = shop_settings.filter(setting => not setting.starts_with(name)) + [wrong]
  scenarios.run(main, autostart: false, settings: changed, () => {
    result = scenarios.run_command("")
    expect result.exit_code == 2 and result.stderr.contains(name)
  })
}

import server/scenarios { anonymous }
import ./main
import ./shop { clerk, operations, shop_settings, till, with_server }

with scenarios

// Each route, and the callers who may use it.
const who_may_call: List<(Str, Str, Str)> = [
  ("PUT", "/rates/wine/2027-01-01", "clerk"),
  ("GET", "/rates", "till operations clerk"),
  ("PUT", "/deadlines/2027-01-01", "clerk"),
  ("GET", "/deadlines", "till operations clerk"),
  ("PUT", "/territories/2027-01-01", "clerk"),
  ("GET", "/territories", "till operations clerk"),
  ("PUT", "/sales/r1", "till"),
  ("GET", "/sales/r1", "till operations clerk"),
  ("PUT", "/sales/r1/returns/s1", "till"),
  ("GET", "/sales/r1/returns", "till operations clerk"),
  ("POST", "/sales/r1/rebookings", "operations"),
  ("POST", "/sales/r1/rerate", "clerk"),
  ("PUT", "/flights/2027-03-01/LH400", "operations"),
  ("DELETE", "/flights/2027-03-01/LH400", "operations"),
  ("GET", "/flights/2027-03-01/LH400", "till operations clerk"),
  ("GET", "/missing-proofs", "operations clerk"),
  ("GET", "/statements/2027-02", "clerk"),
  ("GET", "/statements/2027-02/entries", "clerk"),
  ("POST", "/statements/2027-02/close", "clerk"),
]

test "each route is only for its roles" {
  with_server(() => {
    for (method, path, allowed) in who_may_call {
      expect anonymous().call(method, path, "").status() == 401
      for (name, caller) in [("till", till()), ("operations", operations()), ("clerk", clerk())] {
        status = caller.call(method, path, "").status()
        expect status != 401 and (status != 403) == allowed.contains(name)
      }
    }
  })
}

test "the server won't start if two roles share a name or a token" {
  customs = each("olga:another-0123456789abcdef", "carl:till-1-0123456789abcdef")
  mixed = [shop_settings[0], shop_settings[1], "CUSTOMS_TOKENS={customs}"]
  scenarios.run(main.main, autostart: false, settings: mixed, () => {
    result = scenarios.run_command("")
    expect result.exit_code == 2 and result.stderr.contains("shares a name or a token")
  })
}

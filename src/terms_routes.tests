import server/scenarios { kill, start }
import ./shop { clerk, operations, till, with_server }

with scenarios

test "rates are listed by category and day, and outlast a crash" {
  with_server(() => {
    expect shop.set_rate("wine", "2027-04-01", "21").status() == 200
    expect shop.set_rate("wine", "2027-01-01", "190").status() == 200
    expect shop.set_rate("wine", "2027-01-01", "19.5").status() == 200

    kill()
    start([])
    first = till().get("/rates?limit=1")
    expect first.json_at("items") == `[{"category":"wine","from":"2027-01-01","percent":19.500}]`
    second = till().get("/rates?limit=1&cursor={first.text_at("next")}")
    expect second.text_at("items.0.from") == "2027-04-01" and second.json_at("next") == "null"
  })
}

test "a rate that makes no sense is refused" {
  with_server(() => {
    for body in [`{"percent":-1}`, `{"percent":1000.001}`, `{"percent":1.2345}`, `{}`] {
      expect clerk().put("/rates/wine/2027-01-01", body).status() == 400
    }

    expect shop.set_rate("Wine", "2027-01-01", "1").status() == 404
    expect shop.set_rate("wine", "2027-02-30", "1").status() == 404
  })
}

test "the clerk sets how many days a proof may take" {
  with_server(() => {
    expect shop.set_deadline("2027-01-01", -1).status() == 400
    expect shop.set_deadline("2027-01-01", 30).status() == 200
    expect till().get("/deadlines").json_at("items") == `[{"from":"2027-01-01","days":30}]`
  })
}

test "a deadline is at most 3,650 days" {
  with_server(() => {
    expect shop.set_deadline("2026-01-01", 3651).status() == 400
    expect shop.set_deadline("2026-01-01", 3650).status() == 200
  })
}

test "the territory's lists are sorted, can be overwritten, and come earliest first" {
  with_server(() => {
    set = shop.set_territory("2026-11-03", "FR AT FR")
    expect set.status() == 200 and set.body == `{"from":"2026-11-03","countries":["AT","FR"]}`
    expect shop.set_territory("2026-01-01", "IT").status() == 200
    expect shop.set_territory("2026-01-01", "").status() == 200

    expect operations().put("/territories/2026-11-03", `{"countries":["FR"]}`).status() == 403
    for body in [`{"countries":["FR","UK"]}`, `{"countries":["fr"]}`, `{"countries":null}`, `{}`] {
      expect clerk().put("/territories/2026-11-03", body).status() == 400
    }

    kill()
    start([])
    first = till().get("/territories?limit=1")
    expect first.json_at("items") == `[{"from":"2026-01-01","countries":[]}]`
    second = till().get("/territories?limit=1&cursor={first.text_at("next")}")
    expect second.json_at("items") == "[{set.body}]" and second.json_at("next") == "null"
  })
}

// How unproven units become taxable, and stop being so.
import server/scenarios { kill, start }
import ./shop {
  cancel, created, depart, give_back, go_to, rebook_flight, sell, till, wine_of, with_shop,
}

with scenarios

test "unproven units become taxable when their deadline ends at the airport" {
  with_shop(() => {
    expect sell("r1", "LH400").status() == 201
    expect give_back("r1", "s1", [(1, 1)]).status() == 201
    go_to("2027-03-11T22:59:50Z")
    expect wine_of("r1") == "1 returned, 2 pending"
      and till().get("/sales/r1").json_at("tax") == "0.00"
    scenarios.wait(8s)
    expect wine_of("r1") == "1 returned, 2 taxable"
      and till().get("/sales/r1").json_at("tax") == "15.80"

    go_to("2027-03-05T12:00:00Z")
    expect cancel("LH400").status() == 200 and wine_of("r1") == "1 returned, 2 taxable"
  })
}

test "a deadline that ends while the server is down isn't missed" {
  with_shop(() => {
    expect sell("r1", "LH400").status() == 201
    kill()
    scenarios.wait(20 * scenarios.day)
    start([])
    scenarios.wait(5s)
    expect wine_of("r1") == "3 taxable"
  })
}

test "late proof and late returns end the tax, and losing a proof late brings it at once" {
  with_shop(() => {
    expect sell("r1", "LH1").status() == 201
    expect sell("r2", "LH2").status() == 201
    expect depart("LH2").status() == 200
    go_to("2027-03-20T12:00:00Z")
    expect wine_of("r1") == "3 taxable" and wine_of("r2") == "3 exported"

    expect give_back("r1", "s1", [(1, 1)], at: "2027-03-19T08:00:00Z").json_at("tax") == "15.80"
    expect rebook_flight("LH1", to: "2027-03-20/LH1").status() == 200
    expect depart("LH1", at: "2027-03-20T08:00:00Z", on: "2027-03-20").status() == 200
    expect wine_of("r1") == "2 exported, 1 returned"
    expect cancel("LH2").status() == 200 and wine_of("r2") == "3 taxable"
    expect created(sell("r3", "LH3")).json_at("tax") == "17.70"
  })
}

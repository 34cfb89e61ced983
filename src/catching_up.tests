// A month waits until the deadline job has entered its tax.
import runtime
import server/scenarios { becomes_true, consistently }
import ./shop {
  clerk, close, go_to, january_7, owed, refusal, restart_with_more_memory, sell, wine, with_shop,
  with_short_deadline,
}

with scenarios

test "a statement is refused until the tax that fell due in its month is entered" {
  line = wine[1..wine.size - 1].replace("Riesling", "x".repeat(200))
  long = "[{List.filled(200, line).join(",")}]"
  with_short_deadline(() => {
    for number in 0..3 {
      expect sell("r{number}", "LH400", lines: long, on: january_7).status() == 201
    }

    runtime.simulate_memory_shortage(true)
    expect sell("r3", "LH400", lines: long, on: january_7).status() == 507
    go_to("{january_7}T22:59:50Z")
    expect owed("2027-01") == "0.00"

    go_to("{january_7}T23:00:00Z")
    expect consistently(3m, () => clerk().get("/statements/2027-01").status() == 409)
    expect refusal(clerk().get("/statements/2027-01")) == "409 catching_up"
    expect owed("2026-12") == "0.00" and owed("2027-02") == "0.00"

    restart_with_more_memory()
    expect becomes_true(5s, () => clerk().get("/statements/2027-01").status() == 200)
    expect owed("2027-01") == "3420.00"
  })
}

test "a full disk holds up just the statement of the month after a deadline on a month's last day" {
  with_shop(() => {
    expect sell("march", "LH1").status() == 201
    go_to("2027-03-21T12:00:00Z")
    expect sell("april", "LH1", at: "2027-03-21T08:00:00Z").status() == 201
    scenarios.set_disk_fault(:full)
    go_to("2027-05-01T12:00:00Z")
    expect refusal(clerk().get("/statements/2027-04")) == "409 catching_up"
    expect owed("2027-03") == "17.70" and owed("2027-05") == "0.00"

    scenarios.set_disk_fault(:ok)
    expect becomes_true(5m, () => clerk().get("/statements/2027-04").status() == 200)
    expect owed("2027-04") == "17.70"
  })
}

test "tax that falls due in a closed month holds up the month that it's an adjustment in" {
  with_shop(() => {
    go_to("2027-04-02T12:00:00Z")
    march = close("2027-03")

    // Only a clock that's set back leaves a sale pending in a closed month.
    go_to("2027-03-02T12:00:00Z")
    expect sell("r1", "LH1").status() == 201
    runtime.simulate_memory_shortage(true)
    go_to("2027-04-02T12:00:00Z")
    expect clerk().get("/statements/2027-03").body == march.body
    expect refusal(clerk().get("/statements/2027-04")) == "409 catching_up"
  })
}

test "a month can be shown, but not closed, while an earlier one waits for its tax" {
  with_shop(() => {
    expect sell("r1").status() == 201
    runtime.simulate_memory_shortage(true)
    go_to("2027-05-02T12:00:00Z")
    expect refusal(clerk().get("/statements/2027-03")) == "409 catching_up"
    expect owed("2027-04") == "0.00" and refusal(close("2027-04")) == "409 catching_up"
  })
}

import runtime
import server/scenarios
import ./shop {
  depart, give_back, go_to, january_7, owed, rebook_sale, refusal, restart_with_more_memory, sell,
  set_rate, tax_of, till, wine, wine_of, with_short_deadline,
}

with scenarios

test "a full store refuses new sales, and still takes proofs, returns, rebookings and terms" {
  with_short_deadline(() => {
    expect sell("A", "LH400", lines: wine, on: january_7).status() == 201
      and sell("B", "LH401", lines: wine, on: january_7).status() == 201
    runtime.simulate_memory_shortage(true)
    expect refusal(sell("C", "LH400", lines: wine, on: january_7)) == "507 memory"
    expect till().get("/sales/C").status() == 404
      and sell("A", "LH400", lines: wine, on: january_7).status() == 200

    expect depart("LH400", at: "10:00:00", on: january_7).status() == 200
    expect wine_of("A") == "3 exported"
    expect give_back("B", "s1", [(1, 1)], "09:00:00", january_7).status() == 201
    expect wine_of("B") == "1 returned, 2 pending"
    expect rebook_sale("B", to: "LH402", on: january_7).status() == 201
    expect set_rate("tobacco", january_7, "150").status() == 200

    go_to("{january_7}T23:00:00Z")
    restart_with_more_memory()
    scenarios.wait(5s)
    expect tax_of("A") == "0.00" and tax_of("B") == "3.80" and owed("2027-01") == "3.80"
  })
}

test "a full store gives a wrong sale its own refusal" {
  with_short_deadline(() => {
    expect sell("A", lines: wine, on: january_7).status() == 201
    runtime.simulate_memory_shortage(true)
    expect refusal(sell("A", "LH401", lines: wine, on: january_7)) == "409 receipt_taken"
    expect refusal(sell("B", lines: wine.replace("wine", "gin"), on: january_7)) == "409 no_rate"
  })
}

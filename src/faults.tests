// Crashes, lost replies and a failing disk.
import tasks
import server/scenarios { Reply }
import ./shop { clerk, depart, give_back, go_to, owed, sell, wine_of, with_shop }

with scenarios

// A sale that's already overdue, a return of part of it, and another flight's departure.
fn send_news(i: Int) -> Reply {
  match i {
    0 => sell("late", "LH1", at: "2027-02-01T08:00:00Z")
    1 => give_back("r1", "s1", [(1, 1)])
    else => depart("LH2")
  }
}

test "whatever fails, what was acknowledged is kept, and a retry doesn't count twice" {
  with_shop(() => {
    expect sell("r1", "LH1", at: "2027-02-01T08:00:00Z").status() == 201
    expect sell("r2", "LH2", at: "2027-02-01T08:00:00Z").status() == 201
    replies = simulate(() => tasks.map_index(3, send_news))
    if replies[0].end is :status(201) { expect wine_of("late") == "3 taxable" }
    if replies[1].end is :status(201) { expect wine_of("r1") == "1 returned, 2 taxable" }
    if replies[2].end is :status(200) { expect wine_of("r2") == "3 exported" }

    expect tasks.map_index(3, send_news).all(reply => reply.status() is 200 | 201)
    expect owed("2027-02") == "33.50"
    expect clerk().get("/statements/2027-02/entries").int_at("items.size") == 5
  })
}

test "whatever fails as a deadline ends, each sale is taxed once" {
  with_shop(() => {
    for i in 0..3 { expect sell("r{i}", "LH1").status() == 201 }
    go_to("2027-03-11T22:59:50Z")
    simulate(() => scenarios.wait(20s))
    expect scenarios.becomes_true(5m, () => clerk().get("/statements/2027-03").status() == 200)
    expect owed("2027-03") == "53.10"
    expect clerk().get("/statements/2027-03/entries").int_at("items.size") == 3
  })
}

// Moving a whole flight's passengers, or one of them. journeys.tests has those with onward flights.
import tasks
import server/scenarios
import ./shop {
  cancel, created, depart, gap_of, rebook_flight, rebook_sale, refusal, sell, wine_of, with_shop,
}

with scenarios

test "a sale follows its flight's replacements, even if it's submitted after them" {
  with_shop(() => {
    expect sell("r1", "LH1").status() == 201
    expect rebook_flight("LH1", to: "LH2").status() == 200
    expect rebook_flight("LH2", to: "LH3").status() == 200
    expect created(sell("r2", "LH1")).text_at("route.2.number") == "LH3"
    expect gap_of("r1") == "awaiting_departure"
    expect depart("LH3").int_at("sales") == 2
    expect wine_of("r1") == "3 exported" and wine_of("r2") == "3 exported"
  })
}

test "undoing a flight's rebooking takes back just its own passengers" {
  with_shop(() => {
    expect sell("r1", "LH1").status() == 201
    expect sell("r2", "LH2").status() == 201
    expect rebook_flight("LH1", to: "LH2").status() == 200 and depart("LH2").status() == 200
    expect cancel("LH1").status() == 200
    expect gap_of("r1") == "canceled" and wine_of("r2") == "3 exported"
  })
}

test "rebookings can't go in a circle, even if they race" {
  with_shop(() => {
    expect refusal(rebook_flight("LH1", to: "lh 01")) == "409 circular"
    statuses = simulate(only: [], () => {
      tasks.map_index(3, i => rebook_flight("LH{i}", to: "LH{(i + 1) % 3}").status())
    })

    expect statuses.sorted() == [200, 200, 409]
  })
}

test "a flight's passengers can be moved 100 times in a row" {
  with_shop(() => {
    for number in 0..100 {
      expect rebook_flight("LH{number}", to: "LH{number + 1}").status() == 200
    }

    expect rebook_flight("LH100", to: "LH101").status() == 409
    expect created(sell("r1", "LH0")).int_at("route.size") == 101

    // Operations can still get them onto that flight, by skipping some of those in between.
    expect rebook_flight("LH0", to: "LH101").status() == 200
    expect depart("LH101").status() == 200 and wine_of("r1") == "3 exported"
  })
}

test "a rebooked passenger is cleared by the new flight, and not by the one that they missed" {
  with_shop(() => {
    expect sell("r1", "LH1").status() == 201
    expect depart("LH1").status() == 200
    expect rebook_sale("r1", to: "LH2").status() == 201 and wine_of("r1") == "3 pending"
    expect rebook_sale("r1", to: "LH2").int_at("rebookings.size") == 1
    expect depart("LH2", "DE").status() == 200 and gap_of("r1") == "domestic"
    expect rebook_sale("r1", to: "LH3").status() == 201
    expect depart("LH3").status() == 200 and wine_of("r1") == "3 exported"
    expect rebook_sale("r9", to: "LH3").status() == 404
  })
}

test "a sale can be rebooked 100 times" {
  with_shop(() => {
    expect sell("r1", "LH400").status() == 201
    for number in 1..=100 { expect rebook_sale("r1", to: "LH{number}").status() == 201 }
    expect refusal(rebook_sale("r1", to: "LH400")) == "409 too_many_rebookings"
  })
}

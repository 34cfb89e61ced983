import ../samples { march }

test "terms are in force from their first day until the next ones begin" {
  var state = State {}
  state.rates.put(("beer", march(1)), 5)
  state.rates.put(("wine", march(20)), 21)
  state.rates.put(("wine", march(10)), 19)
  state.rates.put(("wine-glasses", march(1)), 7)
  expect state.rate_on("wine", march(9)) is none and state.rate_on("win", march(31)) is none
  expect state.rate_on("wine", march(10)) == 19 and state.rate_on("wine", march(19)) == 19
  expect state.rate_on("wine", march(20)) == 21 and state.rate_on("beer", march(31)) == 5

  state.deadlines.put(march(10), 30)
  state.deadlines.put(march(20), 7)
  expect state.proof_days_on(march(9)) is none and state.proof_days_on(march(10)) == 30
  expect state.proof_days_on(march(19)) == 30 and state.proof_days_on(march(20)) == 7
}

// These days lie on both sides of the end of a month and of a year.
type Day = Int where 0 <= it <= 40
type Kind = win | wine | wines

fn day_of(day: Day) -> Date {
  Date { year: 2026, month: 11, day: 25 }.plus_days(day) else panic("too far")
}

// The rule on a sale's terms calls `rate_on` and `proof_days_on`, so only tests check those two.
test "the terms in force are the latest that have begun" (changes: List<(Kind, Day, u8)>) {
  var state = State {}
  for (kind, from, number) in changes {
    state.rates.put(
      (kind.name, day_of(from)),
      Percent.of(tax.Thousandths.units(Int(number))) else panic("it's small"),
    )
    state.deadlines.put(day_of(from), Int(number))
  }

  // The sort is stable, so a change comes after any that it replaced.
  by_day = changes.sorted_by(change => change.1)
  for day in 0..=40 {
    begun = by_day.filter(change => change.1 <= day)
    expect state.proof_days_on(day_of(day)) == begun.last().map(change => Int(change.2))
    for kind in Kind.all {
      latest = begun.last_where(change => change.0 == kind)
      expect state.rate_on(kind.name, day_of(day))?.units == latest.map(change => Int(change.2))
    }
  }
}

// The same goes for the rule on domestic departures, and `is_listed_on`.
test "the list in force is the latest that has begun" (changes: List<(Day, Bool)>) {
  var state = State {}
  for (from, has_france) in changes {
    state.territories.put(day_of(from), if has_france { ["AT", "FR"] } else { ["AT"] })
  }

  by_day = changes.sorted_by(change => change.0)
  for day in 0..=40 {
    latest = by_day.last_where(change => change.0 <= day)
    expect state.is_listed_on("AT", day_of(day)) == (latest is not none)
    expect state.is_listed_on("FR", day_of(day)) == (latest is some((_, true)))
  }
}

// Reports that are sent again, with or without an idempotency key.
import server/scenarios
import ./shop {
  cancel, depart, keyed, november_2, owed, refusal, sell, status_of, wine, wine_of,
  with_shop_in_january, withdraw,
}

with scenarios

test "a departure that's retried after its key has expired doesn't undo a cancellation" {
  with_shop_in_january(() => {
    expect sell("A", lines: wine, on: november_2).status() == 201
    first = depart("LH400", "US", "10:00:00", november_2, keyed("k1"))
    expect first.status() == 200 and cancel("LH400", november_2).status() == 200

    scenarios.wait(23h)
    repeat = depart("LH400", "US", "10:00:00", november_2, keyed("k1"))
    expect repeat.status() == 200
      and repeat.body == first.body
      and status_of("LH400", november_2) == "canceled"

    scenarios.wait(2h)
    stale = depart("LH400", "US", "10:00:00", november_2, keyed("k1"))
    expect status_of("LH400", november_2) == "canceled" and wine_of("A") == "3 taxable"
    expect refusal(stale) == "409 not_flying" and owed("2026-11") == "5.70"
  })
}

test "a departure whose first try met a full disk doesn't undo a cancellation" {
  with_shop_in_january(() => {
    expect sell("A", lines: wine, on: november_2).status() == 201
    scenarios.set_disk_fault(:full)
    expect depart("LH400", "US", "10:00:00", november_2, keyed("k1")).status() == 507
    scenarios.set_disk_fault(:ok)
    expect scenarios.becomes_true(10s, () => cancel("LH400", november_2).status() == 200)

    retry = depart("LH400", "US", "10:00:00", november_2, keyed("k1"))
    expect owed("2026-11") == "5.70" and refusal(retry) == "409 not_flying"
  })
}

test "a departure whose first try was too far ahead doesn't undo a cancellation" {
  with_shop_in_january(() => {
    today = "2027-01-06"
    at = "{Moment.from_ms(scenarios.checkpoint().at) + 302s}"
    expect refusal(depart("LH400", "US", at, today, keyed("k1"))) == "400 in_future"
    expect cancel("LH400", today).status() == 200

    scenarios.wait(3s)
    retry = depart("LH400", "US", at, today, keyed("k1"))
    expect status_of("LH400", today) == "canceled" and refusal(retry) == "409 not_flying"
  })
}

test "a withdrawal that's retried under its key leaves a newer report, even after a restart" {
  with_shop_in_january(() => {
    expect sell("A", lines: wine, on: november_2).status() == 201
    expect cancel("LH400", november_2).status() == 200
    expect withdraw("LH400", november_2, keyed("k1")).status() == 204
      and depart("LH400", "US", "10:00:00", november_2).status() == 200

    expect withdraw("LH400", november_2, keyed("k1")).status() == 204 and owed("2026-11") == "0.00"
    scenarios.kill()
    scenarios.start([])
    expect withdraw("LH400", november_2, keyed("k1")).status() == 204 and owed("2026-11") == "0.00"

    expect withdraw("LH400", november_2).status() == 204 and owed("2026-11") == "5.70"
  })
}

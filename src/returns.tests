// Goods that come back, before their flight or after it.
import tasks
import server/scenarios
import ./shop {
  cancel, clerk, close, depart, give_back, november_2, other_till, owed, refusal, sell, tax_of,
  till, wine, wine_of, with_shop, with_shop_in_january,
}

with scenarios

test "goods come back a few at a time, and a repeated return counts once" {
  with_shop(() => {
    expect sell("r1", "LH400").status() == 201
    expect give_back("r1", "s1", [(1, 1)]).status() == 201
    expect give_back("r1", "s1", [(1, 1)]).status() == 200
    expect refusal(give_back("r1", "s1", [(1, 2)])) == "409 slip_taken"
    expect wine_of("r1") == "1 returned, 2 pending"

    expect give_back("r1", "s2", [(2, 1), (1, 2)]).int_at("lines.1.units.pending") == 1
    expect wine_of("r1") == "3 returned"
    expect till().get("/sales/r1/returns").int_at("items.size") == 2

    // A late repeat of the sale doesn't undo its returns.
    expect sell("r1", "LH400").int_at("lines.0.units.returned") == 3
  })
}

test "a return's number belongs to the register that sent it, and the sale's list shows that" {
  with_shop_in_january(() => {
    expect sell("A", lines: wine, on: november_2).status() == 201
    expect give_back("A", "s1", [(1, 1)], "09:00:00", november_2, other_till()).status() == 201
    expect refusal(give_back("A", "s1", [(1, 1)], "09:00:00", november_2)) == "409 slip_taken"
    expect give_back("A", "s1", [(1, 1)], "09:00:00", november_2, other_till()).status() == 200

    expect till().get("/sales/A/returns").json_at("items")
      == `[{"slip":"s1","register":"till-2","returned_at":"2026-11-02T09:00:00.000Z",`
        + `"lines":[{"line":1,"quantity":1}]}]`
    expect owed("2026-11") == "3.80" and till().get("/sales/B/returns").status() == 404
  })
}

test "a return is refused whole if any of it is wrong" {
  with_shop(() => {
    expect sell("r1", "LH400").status() == 201
    expect refusal(give_back("r1", "s1", [(1, 1), (2, 3)])) == "409 too_many_units"
    expect refusal(give_back("r1", "s1", [(1, 2), (1, 2)])) == "409 too_many_units"
    for line in [Int.min_value(), 0, 3] {
      expect refusal(give_back("r1", "s1", [(1, 1), (line, 1)])) == "409 no_such_line"
    }

    expect refusal(give_back("r1", "s1", [(1, 1)], at: "2027-03-01T07:59:59Z")) == "409 before_sale"
    expect refusal(give_back("r1", "s1", [(1, 1)], at: "2027-03-02T00:00:00Z")) == "400 in_future"
    expect give_back("r1", "s1", [(1, -1)]).status() == 400
    expect give_back("r2", "s1", [(1, 1)]).status() == 404
    expect wine_of("r1") == "3 pending"
  })
}

test "returns that race can't take back more than was sold" {
  with_shop(() => {
    expect sell("r1", "LH400").status() == 201
    statuses = simulate(only: [], () => {
      tasks.map_index(3, i => give_back("r1", "s{i}", [(1, 2)]).status())
    })

    expect statuses.sorted() == [201, 409, 409] and wine_of("r1") == "2 returned, 1 pending"
  })
}

test "exported goods can have been returned before their flight left, or after" {
  with_shop(() => {
    expect sell("r1", "LH400").status() == 201
    expect depart("LH400").status() == 200
    expect give_back("r1", "s1", [(1, 1)], at: "2027-03-01T08:29:00Z").status() == 201
    expect wine_of("r1") == "2 exported, 1 returned"
    expect give_back("r1", "s2", [(1, 1)], at: "2027-03-01T08:30:01Z").status() == 201
    expect wine_of("r1") == "1 exported, 2 returned"
  })
}

test "a return after the departure counts, whether it or the report is entered first" {
  with_shop_in_january(() => {
    for receipt in ["a", "b"] {
      expect sell(receipt, lines: wine, on: november_2).status() == 201
    }

    expect give_back("a", "s1", [(1, 1)], "12:00:00", november_2).status() == 201
    expect depart("LH400", at: "10:00:00", on: november_2).status() == 200
    expect give_back("b", "s1", [(1, 1)], "12:00:00", november_2).status() == 201
    for receipt in ["a", "b"] {
      expect wine_of(receipt) == "2 exported, 1 returned" and tax_of(receipt) == "0.00"
    }

    expect clerk().get("/missing-proofs").json_at("items") == "[]"

    // A repeat still counts once, and the other refusals still apply.
    expect give_back("b", "s1", [(1, 1)], "12:00:00", november_2).status() == 200
    expect refusal(give_back("b", "s2", [(1, 3)], "13:00:00", november_2)) == "409 too_many_units"
    expect refusal(give_back("b", "s2", [(1, 1)], "07:00:00", november_2)) == "409 before_sale"

    // Exported units owed nothing, so there's nothing to adjust when they come back.
    expect close("2026-11").json_at("tax_owed") == "0.00"
    expect give_back("b", "s2", [(1, 1)], "2026-12-10T09:00:00Z").status() == 201
    expect wine_of("b") == "1 exported, 2 returned"
    expect clerk().get("/statements/2027-01/entries").json_at("items") == "[]"

    // The units that were kept go on following their flight.
    expect cancel("LH400", on: november_2).status() == 200
    expect tax_of("a") == "3.80" and tax_of("b") == "1.90" and owed("2026-11") == "0.00"
    expect clerk().get("/statements/2027-01").json_at("tax_adjusted") == "5.70"
  })
}

test "returns that race with their flight's report all count" {
  with_shop(() => {
    expect sell("r1", "LH400").status() == 201
    statuses = simulate(only: [], () => {
      tasks.map_index(3, i => if i == 0 {
        depart("LH400").status()
      } else {
        give_back("r1", "s{i}", [(1, 1)], at: "2027-03-01T08:45:00Z").status()
      })
    })

    expect statuses == [200, 201, 201] and wine_of("r1") == "1 exported, 2 returned"
  })
}

// Which departures are domestic, and so clear nothing.
import tasks
import server/scenarios
import ./main
import ./shop {
  clerk, close, depart, expect_terms_set, gap_of, november_2, operations, owed, sell, set_territory,
  shop_settings, tax_of, till, wine, wine_of, with_shop, with_shop_in_january,
}

with scenarios

// The parts of EU countries that are outside the VAT area and have their own codes.
const outlying: List<(Str, Str)> = [
  ("AX", "FI"),
  ("EA", "ES"),
  ("IC", "ES"),
  ("GF", "FR"),
  ("GP", "FR"),
  ("MF", "FR"),
  ("MQ", "FR"),
  ("RE", "FR"),
  ("YT", "FR"),
]

test "a departure is domestic by the list of its day at the airport, until it's sent again" {
  with_shop_in_january(() => {
    expect set_territory("2026-11-03", "FR AT FR").status() == 200
    expect sell("a", "AF1", lines: wine, on: november_2).status() == 201
    expect sell("b", "AF2", lines: wine, on: november_2).status() == 201
    expect depart("AF1", "FR", "22:59:59", november_2).json_at("report.is_domestic") == "false"
    listed = depart("AF2", "FR", "23:00:00", november_2)
    expect listed.json_at("report.is_domestic") == "true"
    expect wine_of("a") == "3 exported" and gap_of("b") == "domestic" and tax_of("b") == "5.70"

    expect close("2026-11").json_at("tax_owed") == "5.70"
    expect set_territory("2026-11-03", "").status() == 200
    expect tax_of("b") == "5.70" and till().get("/flights/{november_2}/AF2").body == listed.body
    expect depart("AF2", "FR", "23:00:00", november_2).json_at("report.is_domestic") == "false"
    expect wine_of("b") == "3 exported" and owed("2026-11") == "5.70"
    expect clerk().get("/statements/2027-01").json_at("tax_adjusted") == "-5.70"
  })
}

test "the airport's own country is always home, and operations can't say what else is" {
  with_shop(() => {
    expect depart("LH1", "DE").json_at("report.is_domestic") == "true"
    expect set_territory("2027-01-01", "FR").status() == 200
    expect depart("LH1", "DE").json_at("report.is_domestic") == "true"
    left =
      `{"status":"departed","at":"2027-03-01T08:30:00Z","destination":"FR","is_domestic":false}`
    expect operations().put("/flights/2027-03-01/LH1", left).status() == 400
  })
}

test "a sale that's entered after a list has changed goes by its flight's saved report" {
  with_shop(() => {
    expect depart("AF1", "FR").status() == 200
    expect set_territory("2027-01-01", "FR").status() == 200
    expect sell("r1", "AF1").status() == 201
    expect wine_of("r1") == "3 exported"
  })
}

test "a departure that races with a new list agrees with its sales, whichever comes first" {
  with_shop_in_january(() => {
    expect sell("a", "AF1", lines: wine, on: november_2).status() == 201
    replies = simulate(only: [], () => {
      tasks.map_index(2, i => if i == 0 {
        depart("AF1", "FR", "10:00:00", november_2)
      } else {
        set_territory("2026-01-01", "FR")
      })
    })

    end = (replies[0].json_at("report.is_domestic"), wine_of("a"), owed("2026-11"))
    expect end == ("true", "3 taxable", "5.70") or end == ("false", "3 exported", "0.00")
  })
}

test "the Canary Islands, and Ceuta and Melilla, are abroad unless they're listed themselves" {
  with_shop_in_january(() => {
    expect sell("A", lines: wine, on: november_2).status() == 201
    at = "10:00:00"
    expect set_territory("2026-01-01", "ES FR").status() == 200
    for place in ["IC", "EA"] {
      left = depart("LH400", place, at, november_2)
      expect left.status() == 200 and left.json_at("report.is_domestic") == "false"
      expect wine_of("A") == "3 exported" and owed("2026-11") == "0.00"
    }

    expect depart("LH400", "ES", at, november_2).json_at("report.is_domestic") == "true"
    expect owed("2026-11") == "5.70"
    expect set_territory("2026-01-01", "ES FR IC").status() == 200
    expect depart("LH400", "IC", at, november_2).json_at("report.is_domestic") == "true"
    expect owed("2026-11") == "5.70"
    for place in ["ic", "EU", "UK"] {
      expect depart("LH400", place, at, november_2).status() == 400
    }
  })
}

test "an outlying place is only home if it's listed itself, or is the airport's own" {
  (place, country) = each(outlying)
  home = each(place, country, "DE")
  settings = shop_settings.filter(setting => setting != "COUNTRY=DE") + ["COUNTRY={home}"]
  scenarios.run(main.main, settings: settings, () => {
    expect_terms_set()
    expect sell("r1", "LH400").status() == 201
    for listed in ["", country, place] {
      expect set_territory("2027-01-01", listed).status() == 200
      for destination in [place, country] {
        expect depart("LH400", destination).status() == 200
        is_home = destination == home or destination == listed
        expect wine_of("r1") == if is_home { "3 pending" } else { "3 exported" }
      }
    }
  })
}

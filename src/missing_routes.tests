import server/scenarios
import ./shop { cancel, clerk, depart, give_back, missing, sell, with_shop, with_shop_in_january }

with scenarios

test "missing proofs are listed by deadline, without what has left or come back" {
  with_shop(() => {
    expect sell("recent", "LH1").status() == 201
    expect sell("stale", "LH2", at: "2027-02-01T08:00:00Z").status() == 201
    expect sell("gone", "LH3").status() == 201
    expect sell("back", "LH1").status() == 201
    expect cancel("LH2").status() == 200 and depart("LH3").status() == 200
    expect give_back("back", "s1", [(1, 3), (2, 2)]).status() == 201
    expect give_back("stale", "s1", [(1, 3)]).status() == 201

    expect missing("receipt") == ["stale", "recent"]
    expect missing("receipt", "?standing=pending") == ["recent"]
      and missing("receipt", "?standing=taxable") == ["stale"]
    first = clerk().get("/missing-proofs?limit=1")
    expect first.json_at("items.0")
      == `{"receipt":"stale","flight":{"number":"LH2","date":"2027-03-01"},"leg":1,`
        + `"reason":"canceled","deadline":"2027-02-11","standing":"taxable","units":2,"tax_at_stake":12.00}`
    expect missing("receipt", "?cursor={first.text_at("next")}") == ["recent"]
  })
}

test "missing proofs can't be listed in pages of 0 or over 500, or as exported" {
  with_shop_in_january(() => {
    for query in ["limit=0", "limit=501", "standing=exported"] {
      expect clerk().get("/missing-proofs?{query}").status() == 400
    }
  })
}

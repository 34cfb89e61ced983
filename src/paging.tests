import server/scenarios
import ./shop { clerk, give_back, sell, set_deadline, set_territory, with_shop }

with scenarios

test "a garbled cursor gives the first page" {
  with_shop(() => {
    expect set_deadline("2027-03-01", 30).status() == 200
    for number in 1..=2 {
      expect set_territory("2027-01-0{number}", "FR").status() == 200
      expect sell("r{number}", "LH1", at: "2027-02-01T08:00:00Z").status() == 201
      expect give_back("r1", "s{number}", [(1, 1)]).status() == 201
    }

    for list in [
      "/rates", "/deadlines", "/territories", "/sales/r1/returns", "/missing-proofs",
      "/statements/2027-02/entries",
    ] {
      first = clerk().get("{list}?limit=1")
      for cursor in ["nonsense", first.text_at("next")[1..]] {
        expect clerk().get("{list}?limit=1&cursor={cursor}").body == first.body
      }
    }
  })
}

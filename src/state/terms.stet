// The rates, the deadline and the territory's list that are in force on a day.
part of state

pub fn State.rate_on(self, category: Str, day: Date) -> Percent? {
  @rates.all().under(category).through((category, day)).reversed().limit(1).values().first()
}

pub fn State.proof_days_on(self, day: Date) -> ProofDays? {
  @deadlines.all().through(day).reversed().limit(1).values().first()
}

// Whether the country is on the territory's list that's in force on `day`.
pub fn State.is_listed_on(self, country: Country, day: Date) -> Bool {
  latest = @territories.all().through(day).reversed().limit(1).values()
  latest.first() is some(countries) and countries.has(country)
}

pub fn State.has_rates_of(self, day: Date, sale: Sale) -> Bool {
  sale.lines.all(line => @rate_on(line.goods.category, day) == line.percent)
}

pub fn State.has_terms_of_its_day(self, sale: Sale, airport: Airport) -> Bool {
  day = airport.day_of(sale.sold_at)
  @proof_days_on(day) is some(days)
    and day.plus_days(days) == sale.deadline
    and sale.due_at == airport.end_of(sale.deadline)
    and @has_rates_of(day, sale)
}

// Whether a departure is domestic just if it goes to the airport's country, or one on its day's
// list.
pub fn State.has_territory_of_its_day(self, left: Departure, airport: Airport) -> Bool {
  is_listed = @is_listed_on(left.destination, airport.day_of(left.at))
  left.is_domestic() == (left.destination == airport.country or is_listed)
}

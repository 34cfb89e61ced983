// The rates, the deadline and the territory's list that are in force on a day.
part of state

pub fn State.rate_on(self, category: Str, day: Date) -> Percent? {
  @rates.all().under(category).through((category, day)).reversed().limit(1).values().first()
}

pub fn State.proof_days_on(self, day: Date) -> ProofDays? {
  @deadlines.all().through(day).reversed().limit(1).values().first()
}

// Whether the country is on the territory's list that's in force on `day`.
pub fn State.is_listed_on(self, country: Country, day: Date) -> Bool {
  latest = @territories.all().through(day).reversed().limit(1).values()
  latest.first() is some(countries) and countries.has(country)
}

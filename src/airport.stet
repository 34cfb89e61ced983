// Where the shop is. Days and months are those of the airport's own clock.
import settings
import time { Date, YearMonth }
import tzdata
import zone { Zone }
import ./country { Country }

pub data Airport { country: Country, zone: Zone }

pub fn from_settings() -> Airport {
  country = settings.parsed("COUNTRY", text => Country.of(text), "an ISO 3166 code, such as DE")
    else fail settings.invalid("COUNTRY", "is required")
  time_zone = settings.parsed("TIME_ZONE", tzdata.load, "a time zone, such as Europe/Berlin")
    else fail settings.invalid("TIME_ZONE", "is required")
  Airport { country, zone: time_zone }
}

// The airport that `main` read from the settings.
pub fn here() -> Frozen<Airport> { settings.Given<Airport>.get() }

pub fn Airport.day_of(self, moment: Moment) -> Date { @zone.to_local(moment).date }

pub fn Airport.month_of(self, moment: Moment) -> YearMonth {
  // The rules and the code both call this, so only this claim would notice a mistake in it.
  claim result.first_day() <= @zone.to_local(moment).date <= result.last_day()

  @day_of(moment).year_month()
}

pub fn Airport.end_of(self, day: Date) -> Moment {
  // It's the first moment of a later day. The library doesn't promise that at the calendar's ends.
  claim if 0 < day.year < 9998 {
    @day_of(result) > day and every moment: Moment {
      if moment < result { @day_of(moment) <= day }
    }
  }

  @zone.start_of_day(day.plus_days(1) else panic("the year 9999 is far off"))
}

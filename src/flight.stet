// Flights, and what their fate proves about a sale.
import json { Json }
import time { Date }
import ./country { Country }

// A flight number in its one spelling, so that a register's "lh 0400" meets operations' "LH400".
pub type FlightNumber { spelling: Text }

pub FlightNumber is Shown {
  fn text(self) -> Text { @spelling }
}

pub FlightNumber is FromText {
  misfit = "must be a flight number, such as LH400"

  // An airline's code, up to four digits, and perhaps a letter.
  fn read(text: Str) -> FlightNumber? {
    claim never panics

    if not text.is_ascii() { return none }
    compact = text.replace(" ", "").upper_ascii()
    if compact.size < 3 { return none }
    airline = compact[..if compact.bytes[..3].all(b => b.is_letter()) { 3 } else { 2 }]
    if not airline.bytes.all(b => b.is_letter() or b.is_digit()) { return none }
    if airline.bytes.all(b => b.is_digit()) { return none }

    end = if compact[compact.size - 1].is_letter() { compact.size - 1 } else { compact.size }
    if not 1 <= end - airline.size <= 4 { return none }
    number = try compact[airline.size..end].to_u64()
    FlightNumber { spelling: "{airline}{number}{compact[end..]}" }
  }
}

// A number is flown every day, so a flight also has the date that it's scheduled to leave on.
pub data Flight is Json { number: FlightNumber, date: Date }

pub fn Flight.key(self) -> (Date, Text) { (@date, @number.spelling) }

pub proof fn no_two_flights_share_a_key(a: Flight, b: Flight) {
  claim (a.key() == b.key()) == (a == b)
}

pub spec fn is_on(route: [Flight], key: (Date, Text)) -> Bool {
  route.any(each => each.key() == key)
}

// The flights of a journey that come after its first.
pub type Onward = List<Flight> where it.size <= 3, "must have at most 3 flights"

pub fn are_distinct(first: Flight, onward: [Flight]) -> Bool {
  every at, leg in onward { leg != first and not onward[..at].has(leg) }
}

// The first and last days at the airport on which the flight can have left. The calendar's ends may
// cut that short.
pub fn Flight.window(self) -> (Date, Date) {
  first = @date.plus_days(-1) else Date { year: 0, month: 1, day: 1 }
  last = @date.plus_days(3) else Date { year: 9999, month: 12, day: 31 }
  (first, last)
}

// `origin` is the airport's country, and `is_listed` says whether the territory's list had the
// destination. They're saved so that changing the setting or a list can't alter what a flight
// proved.
pub data Departure { at: Moment, origin: Country, destination: Country, is_listed: Bool = false }

pub fn Departure.is_domestic(self) -> Bool { @destination == @origin or @is_listed }

// What operations staff say became of a flight. `rebooked` means that it was canceled, and that all
// of its passengers were moved to another.
pub type Report = departed(Departure) | canceled | rebooked(Flight)

// Why a sale has no proof.
pub type Gap = awaiting_departure | canceled | domestic | left_before_sale | missed_connection

pub type Proof = exported_at(Moment) | missing(Gap)

// What one leg's report proves, or none if that depends on the next leg. `previous` is when the leg
// before it left, and is none for leg 1.
pub fn proof_from(report: Report?, sold_at: Moment, previous: Moment?, is_last: Bool) -> Proof? {
  claim (result is some(:missing(:awaiting_departure))) == (report is none)
  claim (result is some(:missing(:canceled))) == (report is some(:canceled | :rebooked(_)))
  claim if report is some(:departed(left)) {
    ends_at_home = left.is_domestic() and is_last
    is_early = if previous is some(before) { left.at <= before } else { left.at < sold_at }
    (result is some(:missing(:domestic))) == ends_at_home
      and (result is some(:missing(:left_before_sale)))
        == (not ends_at_home and is_early and previous is none)
      and (result is some(:missing(:missed_connection)))
        == (not ends_at_home and is_early and previous is not none)
      and (result == :exported_at(left.at)) == (not left.is_domestic() and not is_early)
      and (result is none) == (left.is_domestic() and not is_last and not is_early)
  }

  known = report else return :missing(:awaiting_departure)
  :departed(departure) = known else return :missing(:canceled)
  if departure.is_domestic() and is_last { return :missing(:domestic) }
  match previous {
    none if departure.at < sold_at => :missing(:left_before_sale)
    some(earlier) if departure.at <= earlier => :missing(:missed_connection)
    else => if departure.is_domestic() { none } else { :exported_at(departure.at) }
  }
}

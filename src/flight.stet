// Flights, and what their fate proves about a sale.
import json { Json }
import time { Date }
import ./country { Country }

// A flight number in its one spelling, so that a register's "lh 0400" meets operations' "LH400".
pub type FlightNumber { spelling: Text }

pub FlightNumber is Shown {
  fn text(self) -> Text { @spelling }
}

pub FlightNumber is FromText {
  misfit = "must be a flight number, such as LH400"

  // An airline's code, up to four digits, and perhaps a letter.
  fn read(text: Str) -> FlightNumber? {
    claim never panics

    if not text.is_ascii() { return none }
    compact = text.replace(" ", "").upper_ascii()
    if compact.size < 3 { return none }
    airline = compact[..if compact.bytes[..3].all(b => b.is_letter()) { 3 } else { 2 }]
    if not airline.bytes.all(b => b.is_letter() or b.is_digit()) { return none }
    if airline.bytes.all(b => b.is_digit()) { return none }

    end = if compact[compact.size - 1].is_letter() { compact.size - 1 } else { compact.size }
    if not 1 <= end - airline.size <= 4 { return none }
    number = try compact[airline.size..end].to_u64()
    FlightNumber { spelling: "{airline}{number}{compact[end..]}" }
  }
}

// A number is flown every day, so a flight also has the date that it's scheduled to leave on.
pub data Flight is Json { number: FlightNumber, date: Date }

pub fn Flight.key(self) -> (Date, Text) { (@date, @number.spelling) }

pub proof fn no_two_flights_share_a_key(a: Flight, b: Flight) {
  claim (a.key() == b.key()) == (a == b)
}

// The flights of a journey that come after its first.
pub type Onward = List<Flight> where it.size <= 3, "must have at most 3 flights"

pub fn are_distinct(first: Flight, onward: [Flight]) -> Bool {
  every at, leg in onward { leg != first and not onward[..at].has(leg) }
}

// The first and last days at the airport on which the flight can have left. The calendar's ends may
// cut that short.
pub fn Flight.window(self) -> (Date, Date) {
  first = @date.plus_days(-1) else Date { year: 0, month: 1, day: 1 }
  last = @date.plus_days(3) else Date { year: 9999, month: 12, day: 31 }
  (first, last)
}

// `origin` is the airport's country, and `is_listed` says whether the territory's list had the
// destination. They're saved so that changing the setting or a list can't alter what a flight
// proved.
pub data Departure { at: Moment, origin: Country, destination: Country, is_listed: Bool = false }

pub fn Departure.is_domestic(self) -> Bool { @destination == @origin or @is_listed }

// What operations staff say became of a flight. `rebooked` means that it was canceled, and that all
// of its passengers were moved to another.
pub type Report = departed(Departure) | canceled | rebooked(Flight)

// Why a sale has no proof.
pub type Gap = awaiting_departure | canceled | domestic | left_before_sale | missed_connection

pub type Proof = exported_at(Moment) | missing(Gap)

// What the reports of a journey's legs prove, and the number of the leg that decides it.
pub fn proof_from(reports: [Report?], sold_at: Moment) -> (Proof, Int) {
  claim (result.0 is :exported_at(_)) == leaves_territory(reports, sold_at)

  // The legs before the one that decides stayed in the territory, and left in order.
  claim 1 <= result.1 <= reports.size
  claim every at in 0..result.1 - 1 {
    is_domestic(reports[at]) and left_in_turn(reports, at, sold_at)
  }

  spec report = reports[result.1 - 1]
  spec ends_at_home = is_domestic(report) and result.1 == reports.size
  spec is_early = report is some(:departed(_)) and not left_in_turn(reports, result.1 - 1, sold_at)
  claim (result.0 is :missing(:awaiting_departure)) == (report is none)
  claim (result.0 is :missing(:canceled)) == (report is some(:canceled | :rebooked(_)))
  claim (result.0 is :missing(:domestic)) == ends_at_home
  claim (result.0 is :missing(:left_before_sale))
    == (is_early and not ends_at_home and result.1 == 1)
  claim (result.0 is :missing(:missed_connection))
    == (is_early and not ends_at_home and result.1 > 1)
  claim if result.0 is :exported_at(moment) {
    report is some(:departed(left)) and not left.is_domestic() and left.at == moment
  }

  var previous: Moment? = none
  for at, reported in reports {
    leg = at + 1
    known = reported else return (:missing(:awaiting_departure), leg)
    :departed(left) = known else return (:missing(:canceled), leg)
    if left.is_domestic() and leg == reports.size { return (:missing(:domestic), leg) }
    if leg == 1 and left.at < sold_at { return (:missing(:left_before_sale), leg) }
    if previous is some(before) and left.at <= before { return (:missing(:missed_connection), leg) }
    if not left.is_domestic() { return (:exported_at(left.at), leg) }
    previous = left.at
  }

  panic("a journey has a last leg, and that always decides")
}

// Whether the legs left in order, none before the sale, up to one that left the territory. This
// doesn't call `proof_from`, since it's the check on that.
pub fn leaves_territory(reports: [Report?], sold_at: Moment) -> Bool {
  any last in 0..reports.size {
    reports[last] is some(:departed(left))
      and not left.is_domestic()
      and every at in 0..=last { left_in_turn(reports, at, sold_at) }
  }
}

fn left_in_turn(reports: [Report?], at: Int, sold_at: Moment) -> Bool {
  reports[at] is some(:departed(left))
    and left.at >= sold_at
    and (at == 0 or (reports[at - 1] is some(:departed(before)) and before.at < left.at))
}

spec fn is_domestic(report: Report?) -> Bool {
  report is some(:departed(left)) and left.is_domestic()
}

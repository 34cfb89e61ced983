// Which departures can be reported. These only look at the reports that change, so one that's
// already saved stands, and keeps the list that it was entered under.
import time { Date }
import server/saved_state { Tx }
import ../airport
import ../state { State }

pub fn guard(before: State, after: State, edit tx: Tx) {
  near_schedule = after.flights.all_changes(before.flights, ((scheduled, _), _, now) => {
    some(:departed(left)) = now?.report else return true
    is_near_schedule(airport.here().day_of(left.at), scheduled)
  })

  kept_schedule =
    tx.keeps_rule("a new departure is near its flight's scheduled date", near_schedule)
  proved require kept_schedule

  in_territory = after.flights.all_changes(before.flights, (_, _, now) => {
    some(:departed(left)) = now?.report else return true
    before.has_territory_of_its_day(left, airport.here())
  })

  kept_territory =
    tx.keeps_rule("a new departure is domestic just if it stays in the territory", in_territory)
  proved require kept_territory

  // Nothing can tell a stale departure from a new one, so the report has to be withdrawn first.
  stays_grounded = after.flights.all_changes(before.flights, (_, was, now) => {
    was?.report is none | some(:departed(_)) or now?.report is not some(:departed(_))
  })

  kept_grounded =
    tx.keeps_rule("no departure replaces a cancellation or a rebooking", stays_grounded)
  proved require kept_grounded
}

// Whether a flight that left on `day` was at most one day early or three days late. This doesn't
// call the code that refuses a departure, since it's the check on that.
pub fn is_near_schedule(day: Date, scheduled: Date) -> Bool {
  -1 <= day.day_number() - scheduled.day_number() <= 3
}

// What was sold, and on what terms.
import server/saved_state { Tx }
import ../airport
import ../sale { Rerating }
import ../state { State }

pub fn guard(before: State, after: State, edit tx: Tx) {
  sales_stand = after.sales.all_changes(before.sales, (_, was, now) => {
    earlier = was else return true
    now is some(later) and later.is_same_sale(earlier)
  })

  kept_sales = tx.keeps_rule("what was sold, and its deadline, never change", sales_stand)
  proved require kept_sales

  in_force = after.sales.all_changes(before.sales, (_, was, now) => {
    sold = now else return true
    was is not none or before.has_terms_of_its_day(sold, airport.here())
  })

  kept_in_force = tx.keeps_rule("a sale gets the terms that are in force on its day", in_force)
  proved require kept_in_force

  rerated_in_force = after.sales.all_changes(before.sales, (_, was, now) => {
    earlier = was else return true
    later = now else return true
    later.rates() == earlier.rates()
      or before.has_rates_of(airport.here().day_of(later.sold_at), later)
  })

  kept_rates =
    tx.keeps_rule("a sale's rates only change to those in force on its day", rerated_in_force)
  proved require kept_rates

  is_signed = after.sales.all_changes(before.sales, (_, was, now) => {
    later = now else return true
    earlier = was else return later.rerated is none
    if later.rates() == earlier.rates() { return later.rerated == earlier.rerated }
    later.rerated == Rerating { by: tx.user_id, at: tx.now }
  })

  kept_signed = tx.keeps_rule("a sale says who last changed its rates, and when", is_signed)
  proved require kept_signed
}

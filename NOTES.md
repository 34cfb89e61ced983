# Notes

## Rules that must always hold
1. Every unit sold is exported, returned, pending or taxable, and never two of these at once.
2. A sale is cleared if and only if its legs left in order, none before the sale, up to one that left the territory. No canceled or domestic flight clears anything by itself.
3. Tax is due on whatever is unproven past its deadline, and on nothing else.
4. No unit is taxed twice: over all statements, a sale's entries add up to the tax on its taxable units.
5. A closed month's statement never changes. What arrives later is an adjustment in the current month.
6. A statement that's shown lacks no tax that has already fallen due in its month.
7. A sale or a return that is sent twice counts once, and nobody returns more than they bought.
8. Only registers enter sales and returns, only operations staff enter flights and rebookings, and only the customs clerk sets terms and the territory's lists, rerates sales and closes months.
9. A new departure is accepted if and only if it's inside its flight's window, is at most five minutes ahead, replaces no cancellation or rebooking, and fits the limits in README.md. The window is the airport's days from one before the scheduled date to three after it, both included.
10. Under the same lists, a sale's units and tax are the same whether its legs' reports are entered before or after it and its returns, and in whichever order the legs are reported.
11. A saved sale's rates change only when the customs clerk rerates it, and only to those that are in force on its day. That leaves its goods, deadline, journey and units as they were, and changes no other sale. Rule 3 comes first: if the deadline has just ended, and the sale hasn't turned taxable yet, it does so as its rates change.
12. When memory runs short, new sales are refused first. Reports, withdrawals, rebookings, returns and the clerk's changes of ordinary size are still accepted then, up to the limits in README.md.

## Other rules

### Terms and tax
- Days and months are those of `TIME_ZONE`. Proof is in time until the deadline's day ends.
- A sale gets the rates and the deadline that are in force on its day, as they stand when it's submitted. It's refused if there's no deadline, or no rate for one of its categories, and the register can send it again once the clerk has set them.
- Tax is worked out for each line of a receipt, and half a cent rounds up.
- Tax is owed in the month of the day after the deadline, so a deadline of March 31 makes it due in April.
- A flight that leaves after the deadline still clears a sale. Late proof and late returns take the tax back, however late they are.
- Rerating a taxable sale makes one entry, whose cause is `rerating`. It covers each line whose rate changed, even if the tax comes to the same.
- A line is rerated even if all of its units were exported or returned. Rerating gets 409 `no_rate`, and changes nothing, if a line has no rate on the sale's day. That can only happen after `TIME_ZONE` is changed.

### Sales and returns
- Receipt numbers are unique across the shop, and a return's number within its sale. The same request from the same register again gets 200 and changes nothing. Anything else under a used number gets 409.
- A sale or a return may be dated up to five minutes ahead of the server's clock. A return can't be dated before its sale.
- A sale only gets 507 for lack of memory if it would otherwise have been saved, so one that's sent again still gets 200.

### Flights
- A flight is its number and its scheduled date. The number has up to four digits, and case, spaces and leading zeros don't matter.
- A destination, or a country on a list, is an ISO 3166 country code in capitals, so GB and not UK. XK, IC and EA are accepted too, there and as `COUNTRY`.
- A departure that's over five minutes ahead gets `in_future`, even if it's outside its window too, and both refusals come before `not_flying`. One that's already saved outside its window stands until it's replaced or withdrawn, but sending it again is refused.
- Rebooking a long-delayed flight to the date on which it left joins it with that date's own flight of that number, so they share one report. If that one was canceled, the departure gets `not_flying`, and withdrawing the cancellation to enter it clears the sales of both. Operations can keep them apart by rebooking to a number with a letter, such as LH400D.
- A flight's `sales` counts each sale once, whichever of its legs lead to or through that flight, even a leg that no longer matters.

### Journeys and rebookings
- A sale or a rebooking gets 400 if its journey has over four legs, or names a flight twice.
- Legs are read in order, each after its rebookings. The first of these that fits a leg decides, and if none does, the next leg is read:
  1. It has no report: `awaiting_departure`.
  2. It's canceled: `canceled`.
  3. It's domestic and the last leg: `domestic`.
  4. It's leg 1 and left before the sale: `left_before_sale`. Or it's a later leg, and left no later than the one before: `missed_connection`.
  5. It isn't domestic: the sale is cleared at this departure, and later legs don't matter.
- Any time may pass between two legs. An onward flight's window, and its list, go by the days at this airport.
- A whole flight's rebooking replaces just that leg, wherever it stands, even if two legs then are the same flight. If that flight is domestic, the second of them clears nothing and ends the journey, until the passenger is rebooked.
- A flight's rebooking also applies to its sales that are submitted later, and undoing it moves them back. Rebookings can't go in a circle.
- A passenger can be rebooked after their flight has left, since they may have missed it. The sale then depends on the new journey alone, so that has to name any leg that was already flown and should still count.
- A passenger's rebooking gets 200 and changes nothing if it names the journey that they're booked on. That's the one in their sale or latest rebooking, as it was sent, whatever flights have replaced its legs since. Any other replaces it, so the last to arrive counts.

### Months
- The customs clerk can close a month once it has ended, all that fell due up to its end has been entered, and every earlier month that has entries is closed. That closes the empty months before it too. Until then, late proof corrects that month itself.
- Correcting a flight, a late return and a late sale make adjustments just as late proof does. A month's total can be negative.
- A closed month's statement never gets `catching_up`. If tax falls due in it, as after the clock was set back, the month that will have the adjustment gets that instead. A month's list of entries is always shown, as far as it goes.
- If the clock is set back into a closed month, adjustments go in the first open one.

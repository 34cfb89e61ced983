# Notes

## Open questions
Should a place that's outside the VAT area, but has no code of its own, count as abroad? A flight to Heligoland can only be reported as going to DE, so from a German airport it's domestic, and its sales are taxed.

## Rules that must always hold
1. Every unit sold is exported, returned, pending or taxable, and never two of these at once.
2. A sale is cleared if and only if its legs left in order, none before the sale, up to one that left the territory. No canceled or domestic flight clears anything by itself.
3. Tax is due on whatever is unproven past its deadline, and on nothing else.
4. No unit is taxed twice: over all statements, a sale's entries add up to the tax on its taxable units.
5. A closed month's statement never changes. What arrives later is an adjustment in the current month.
6. A sale or a return that is sent twice counts once, and nobody returns more than they bought.
7. Only registers enter sales and returns, only operations staff enter flights and rebookings, and only the customs clerk sets terms and the territory's lists, rerates sales and closes months.
8. No new departure outside its flight's window is saved, and every one inside it is accepted unless it's over five minutes ahead, or the flight's own report is a cancellation or a rebooking. The window is the airport's days from one before the scheduled date to three after it, both included. Like any report, it has to fit the limits in the last rule below.
9. The same returns and the same report give a sale the same units and tax, whether the report is entered before or after them.
10. Under the same lists, the order in which a sale and its legs' reports are entered never changes its units or tax.
11. Data that's already saved opens with the same units, tax and statements.
12. A saved sale's rates change only when the customs clerk asks for it, and only to those that are in force on its day.
13. Rerating leaves the sale's goods, deadline, journey and units as they were, and changes no other sale. Rule 3 comes first: if the deadline has just ended, and the sale hasn't turned taxable yet, it does so as its rates change.
14. A statement that's shown lacks no tax that has already fallen due in its month.
15. When memory runs short, new sales are refused first. Reports, withdrawals, rebookings, returns and the clerk's changes of ordinary size are still accepted then, up to the limits in README.md.
16. No departure ever replaces a flight's cancellation or rebooking.

## Other rules
- Days and months are those of `TIME_ZONE`. Proof is in time until the deadline's day ends, and the sale turns taxable a few seconds later, if there's room to save that.
- A flight that leaves after the deadline still clears a sale. Late proof and late returns take the tax back, however late they are.
- Tax is owed in the month of the day after the deadline, so a deadline of March 31 makes it due in April.
- A sale gets the rates and the deadline that are in force on its day, as they stand when it's submitted. It keeps the deadline for good, and the rates until the clerk rerates it.
- Rerating a taxable sale makes one entry, whose cause is `rerating`. For each line whose rate changed, it takes the taxable units back at the old rate and charges them at the new one, even if the tax comes to the same.
- A line is rerated even if all of its units were exported or returned. Rerating gets 409 `no_rate`, and changes nothing, if a line has no rate on the sale's day. That can only happen after `TIME_ZONE` is changed.
- A sale is refused if no deadline, or no rate for one of its categories, is in force on its day. The register can send it again once the clerk has set them.
- A rate, a deadline or a territory's list can be overwritten, but not removed.
- Receipt numbers are unique across the shop, and a return's number within its sale. The same request from the same register again gets 200 and changes nothing. Anything else under a used number gets 409, even if only its onward flights differ.
- A sale, a return or a departure may be dated up to five minutes ahead of the server's clock. A return can't be dated before its sale.
- A departure that's over five minutes ahead gets `in_future`, even if it's outside its window too, and both refusals come before `not_flying`. One that's already saved outside its window stands until it's replaced or withdrawn, but sending it again is refused.
- A flight is its number and its scheduled date. The number has up to four digits. Case, spaces and leading zeros don't matter, but a codeshare or an airline's three-letter code is another flight. Operations can join the two by rebooking one to the other.
- A destination, or a country on a list, is an ISO 3166 country code in capitals, so GB and not UK. XK, IC and EA are accepted too, there and as `COUNTRY`.
- A departure is domestic if it goes to the airport's own country, or to one on the list that's in force on the airport's day when it left. A place that has its own code counts as abroad unless it's listed, so a flight from the US to Puerto Rico clears its sales.
- That's decided when the departure is reported, and can't be sent with it. Changing a list alters no saved report, even one from before there were lists. Sending the report again decides it afresh.
- A journey is a flight and up to three onward ones, as legs numbered from 1. A sale or a rebooking that has more, or names a flight twice, gets 400.
- Legs are read in order, each after its rebookings. The first of these that fits a leg decides, and if none does, the next leg is read:
  1. It has no report: `awaiting_departure`.
  2. It's canceled: `canceled`.
  3. It's domestic and the last leg: `domestic`.
  4. It's leg 1 and left before the sale: `left_before_sale`. Or it's a later leg, and left no later than the one before: `missed_connection`.
  5. It isn't domestic: the sale is cleared at this departure, and later legs don't matter.
- Any time may pass between two legs. An onward flight's window, and its list, go by the days at this airport.
- A whole flight's rebooking replaces just that leg, wherever it stands, even if two legs then are the same flight. If that flight is domestic, the second of them clears nothing and ends the journey, until the passenger is rebooked.
- A flight's `sales` counts each sale once, whichever of its legs lead to or through that flight, even a leg that no longer matters.
- Rebooking a long-delayed flight to the date on which it left joins it with that date's own flight of that number, so they share one report. If that one was canceled, the departure gets `not_flying`, and withdrawing the cancellation to enter it clears the sales of both. Operations can keep them apart by rebooking to a number with a letter, such as LH400D.
- A flight's rebooking also applies to its sales that are submitted later, and undoing it moves them back. Rebookings can't go in a circle, or make a chain of more than 100. Operations can shorten a chain by rebooking its flights straight to the last one.
- A passenger can be rebooked after their flight has left, since they may have missed it. The sale then depends on the new journey alone, so that has to name any leg that was already flown and should still count.
- A passenger's rebooking gets 200 and changes nothing if it names the journey that they're booked on. That's the one in their sale or latest rebooking, as it was sent, whatever flights have replaced its legs since.
- Apart from rule 16, the last report, withdrawal or rebooking to arrive counts, so a late retry can undo a newer one. README.md says when an `idempotency-key` prevents that.
- Tax is worked out for each line of a receipt, and half a cent rounds up. There is one currency, with two decimal places.
- Correcting a flight, rerating a sale, a late return and a late sale make adjustments just as late proof does. A month's total can be negative.
- A closed month's statement never gets `catching_up`. If tax falls due in it, as after the clock was set back, the month that will have the adjustment gets that instead. A month's list of entries is always shown, as far as it goes.
- The customs clerk can close a month once it has ended, all that fell due in it has been entered, and every earlier month that has entries is closed. That closes the empty months before it too. Until then, late proof corrects that month itself.
- If the clock is set back, overdue sales stay overdue, and adjustments go in the first open month. So sales that a fast clock made overdue stay taxable until they're proved or returned.
- Records are kept for ever, and in memory. A sale only gets 507 for lack of memory if it would otherwise have been saved, so one that's sent again still gets 200.
- A flight takes any number of sales. One that gets too crowded to report keeps its old report, even a wrong one, until enough of its passengers are rebooked one by one.
- A sale has at most 200 lines of up to 10,000 units, is worth at most 1,000,000,000, and can be rebooked 100 times. An item's name is at most 200 bytes. A rate is at most 1,000% with three decimal places, and a deadline at most 3,650 days.
- A flight's report changes all of its sales in one step, and other writes wait for it. It's refused, and changes nothing, if it needs over 10 s, 512 MiB of writing or more memory than is free. That's about 250,000 usual sales, or 6,500 of the longest. Sales of four legs take about twice as long as usual, and only some 15,000 fit if each leg was rebooked 99 times.

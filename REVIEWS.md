# Reviews

## 2027-01-07, at 2350144
One small bug, and some gaps for the owner to decide.

### Bug: a keyed retry undoes a newer report, once it's a day old
NOTES.md says that a late retry undoes a newer report "unless both tries have the same `idempotency-key` header", and gives no time limit. This was seen in a scene that ran the committed server on a simulated clock.

- **Input.** Wine has 19%, tobacco 150%, and proof may take 10 days. On 2027-03-01:
  1. Sale A, three bottles at 10.00 and two cigars at 4.00, is sold at 08:00Z for LH400 of that day.
  2. Operations send `PUT /flights/2027-03-01/LH400` with `idempotency-key: k1` and `{"status": "departed", "at": "2027-03-01T08:30:00Z", "destination": "US"}`.
  3. They correct it to `{"status": "canceled"}`.
  4. 25 hours later, the same caller sends step 2 again with the same key, as a feed might after a weekend's outage.
- **Right answer.** The flight stays canceled, A stays pending, and March owes 17.70 once the deadline ends. Both tries had the same key, and a canceled flight clears nothing.
- **What it did.** It answered 200 and replaced the cancellation. A became exported, and March owed 0.00. A retry after 23 hours changed nothing, as it should.

### For the owner to decide
Each of these was seen, and most are deliberate. Unless it says otherwise, a sale is three bottles at 10.00 and 19%, sold on 2026-11-02, with 10 days for proof.

1. **Should a full store still take proofs and returns?** NOTES.md says that new sales get 507 once memory is three quarters full. So did departures, returns, passengers' rebookings, new rates and reratings, while `/healthz` said ok and deadlines went on ending. With `STET_MEMORY=128M` and 364,000 sales, a departure that was sent in time got 507, and its sale owed 5.70 from midnight. A month could still be closed in a full store.
2. **Should a mistyped return or sale be correctable?** A return of 3 bottles in place of 1 takes the sale's tax to 0.00 for good. Sending the right one gets 409, and nothing withdraws it. A sale that's sent again with the right price gets 409 too.
3. **Should a mistyped deadline be correctable, as a rate now is?** A sale that came in under 100 days in place of 10 is still pending on 2027-01-07, after the deadline is overwritten and the sale rerated. November lacks its 5.70.
4. **Should something list the sales that are on a wrong rate?** A sale that was cleared at 190% is in neither the missing proofs nor the entries. When its flight was corrected to canceled, it owed 57.00, though the rate had been put right by then.
5. **Should something list the reports that a changed territory affects?** A flight to FR that's reported before FR is listed keeps its sales exported. README.md says to send such reports again, but no route lists flights.
6. **Should a rate under a wrong day be removable?** Overwriting it, as README.md advises, leaves a row that hides later corrections. With such a row at 2026-02-01, correcting the earlier rate from 19 to 20 and rerating a November sale answered 200 and left it at 19%.
7. **Should rerating refuse a body?** `POST /sales/R/rerate` with `{"percent": 7}` answered 200 and gave the sale the table's 19%. The routes that take a body refuse a field that they don't know.
8. **Should a canceled flight's sales be cleared by a delayed flight of the same number?** README.md tells operations to rebook a long-delayed flight to the date on which it left. That date's own flight was canceled, and entering the departure took its sale from 5.70 to 0.00. Only NOTES.md warns of this.
9. **Should any flight be too late to clear a sale?** A sale of 2026-11-02 for a flight of 2027-01-02 was accepted, and that departure took back its tax.
10. **Should a return just after the departure raise a question?** One bottle came back 30 minutes after the flight left for the US, so the customer can't have been on it. The other two stayed exported, and nothing lists such sales.
11. **Should the harm from a fast clock be undoable?** In a scene, the clock ran a year ahead and was then put right. A sale that was still in time stayed taxable, and an adjustment of -5.70 that was made meanwhile stayed on the statement for 2028-01.

### Tried, with nothing wrong
- A separate model, written from NOTES.md, against the built server: 120 histories of 250 steps in five time zones, with kills. Times were on and beside midnight, the ends of months and changes of the clocks. Units, rates, tax, missing proofs and statements agreed after every step, once the model used the server's newer zone data for Havana.
- Odd prices, quantities, times, flight numbers, item names, fields and queries, the ends of the calendar, cursors from other lists, strangers and wrong roles, repeats with and without a key, and README.md's example.
- Racing returns and repeats, and eight callers at once through five kills. No acknowledged sale was lost, and the statements added up to the missing proofs' tax.
- A real midnight, at which 60,000 sales fell due in 6 s while other writes went on.
- One flight with 240,000 usual sales, whose reports took 7 to 8 s, and one with 6,000 of the longest, 3 s. Statements took under 0.4 s.
- A second server on the same data, a linked folder, and a journal that was damaged, emptied, removed or cut short. One that's cut short after a kill opens with what's left, and only the log mentions a torn line. The other damage that lost data was refused.

### What's called proved
Each of these slips, in a scratch copy, left all 108 claims proved and was caught by tests. README.md now names them as only tested.
- Taking a leg for the last one because the next has no report, which gives the wrong reason and leg.
- Dropping passengers' own rebookings when a flight is reported.
- Saving a flight's rebooking as a cancellation.

# Reviews

## 2027-01-07, at 2350144
One small bug, and some gaps for the owner to decide.

### Bug: a keyed retry undoes a newer report, once it's a day old
NOTES.md says that a late retry undoes a newer report "unless both tries have the same `idempotency-key` header", and gives no time limit. This was seen in a scene that ran the committed server on a simulated clock.

- **Input.** Wine has 19%, tobacco 150%, and proof may take 10 days. On 2027-03-01:
  1. Sale A, three bottles at 10.00 and two cigars at 4.00, is sold at 08:00Z for LH400 of that day.
  2. Operations send `PUT /flights/2027-03-01/LH400` with `idempotency-key: k1` and `{"status": "departed", "at": "2027-03-01T08:30:00Z", "destination": "US"}`.
  3. They correct it to `{"status": "canceled"}`.
  4. 25 hours later, the same caller sends step 2 again with the same key, as a feed might after a weekend's outage.
- **Right answer.** The flight stays canceled, A stays pending, and March owes 17.70 once the deadline ends. Both tries had the same key, and a canceled flight clears nothing.
- **What it did.** It answered 200 and replaced the cancellation. A became exported, and March owed 0.00. A retry after 23 hours changed nothing, as it should.

### For the owner to decide
Each of these was seen, and most are deliberate. Unless it says otherwise, a sale is three bottles at 10.00 and 19%, sold on 2026-11-02, with 10 days for proof.

1. **Should a full store still take proofs and returns?** NOTES.md says that new sales get 507 once memory is three quarters full. So did departures, returns, passengers' rebookings, new rates and reratings, while `/healthz` said ok and deadlines went on ending. With `STET_MEMORY=128M` and 364,000 sales, a departure that was sent in time got 507, and its sale owed 5.70 from midnight. A month could still be closed in a full store.
2. **Should a mistyped return or sale be correctable?** A return of 3 bottles in place of 1 takes the sale's tax to 0.00 for good. Sending the right one gets 409, and nothing withdraws it. A sale that's sent again with the right price gets 409 too.
3. **Should a mistyped deadline be correctable, as a rate now is?** A sale that came in under 100 days in place of 10 is still pending on 2027-01-07, after the deadline is overwritten and the sale rerated. November lacks its 5.70.
4. **Should something list the sales that are on a wrong rate?** A sale that was cleared at 190% is in neither the missing proofs nor the entries. When its flight was corrected to canceled, it owed 57.00, though the rate had been put right by then.
5. **Should something list the reports that a changed territory affects?** A flight to FR that's reported before FR is listed keeps its sales exported. README.md says to send such reports again, but no route lists flights.
6. **Should a rate under a wrong day be removable?** Overwriting it, as README.md advises, leaves a row that hides later corrections. With such a row at 2026-02-01, correcting the earlier rate from 19 to 20 and rerating a November sale answered 200 and left it at 19%.
7. **Should rerating refuse a body?** `POST /sales/R/rerate` with `{"percent": 7}` answered 200 and gave the sale the table's 19%. The routes that take a body refuse a field that they don't know.
8. **Should a canceled flight's sales be cleared by a delayed flight of the same number?** README.md tells operations to rebook a long-delayed flight to the date on which it left. That date's own flight was canceled, and entering the departure took its sale from 5.70 to 0.00. Only NOTES.md warns of this.
9. **Should any flight be too late to clear a sale?** A sale of 2026-11-02 for a flight of 2027-01-02 was accepted, and that departure took back its tax.
10. **Should a return just after the departure raise a question?** One bottle came back 30 minutes after the flight left for the US, so the customer can't have been on it. The other two stayed exported, and nothing lists such sales.
11. **Should the harm from a fast clock be undoable?** In a scene, the clock ran a year ahead and was then put right. A sale that was still in time stayed taxable, and an adjustment of -5.70 that was made meanwhile stayed on the statement for 2028-01.

### Tried, with nothing wrong
- A separate model, written from NOTES.md, against the built server: 120 histories of 250 steps in five time zones, with kills. Times were on and beside midnight, the ends of months and changes of the clocks. Units, rates, tax, missing proofs and statements agreed after every step, once the model used the server's newer zone data for Havana.
- Odd prices, quantities, times, flight numbers, item names, fields and queries, the ends of the calendar, cursors from other lists, strangers and wrong roles, repeats with and without a key, and README.md's example.
- Racing returns and repeats, and eight callers at once through five kills. No acknowledged sale was lost, and the statements added up to the missing proofs' tax.
- A real midnight, at which 60,000 sales fell due in 6 s while other writes went on.
- One flight with 240,000 usual sales, whose reports took 7 to 8 s, and one with 6,000 of the longest, 3 s. Statements took under 0.4 s.
- A second server on the same data, a linked folder, and a journal that was damaged, emptied, removed or cut short. One that's cut short after a kill opens with what's left, and only the log mentions a torn line. The other damage that lost data was refused.

### What's called proved
Each of these slips, in a scratch copy, left all 108 claims proved and was caught by tests. README.md now names them as only tested.
- Taking a leg for the last one because the next has no report, which gives the wrong reason and leg.
- Dropping passengers' own rebookings when a flight is reported.
- Saving a flight's rebooking as a cancellation.

## 2027-01-07, at 09533b1
A second review of the same code, which looked where the first didn't. It found two small bugs, and more gaps. All were seen on the built server. Unless it says otherwise, a sale is three bottles at 10.00 and 19%, sold in DE on 2026-11-02, with 10 days for proof.

### Bug 1: in a full store, overdue sales stay pending, and the statement is too low
NOTES.md says that a sale turns taxable a few seconds after its deadline, and that a full store refuses new sales. README.md, like the first review, says that deadlines then go on ending. But most of the overdue sales stayed pending.

- **Input.** Start with `STET_MEMORY=128M`, and set a rate of 19% and a deadline of 0 days. Submit today's sales, each with 200 lines of three units at 10.00 and names of 200 bytes, until one gets 507. That took 1,296. Report no flight, restart with the same limit, and wait for midnight at the airport.
- **Right answer.** All 1,296 are taxable, and the month owes 1,477,440.00, by rule 3. If the tax can't be entered, the statement shouldn't pass for complete.
- **What it did.** 119 turned taxable. Three minutes later the other 1,177 were still pending, and the statement answered 200 with 135,660.00 and no warning. `/healthz` said ok, and only the log said that the job was stuck. After another restart, 1,164 were still pending, and such a sale showed a tax of 0.00. A restart with more memory gave the right sum in a second.
- **With shorter sales.** With 64M and 205,796 sales of three lines, the month showed 750,006.00 of 3,519,111.60 after three minutes, and was creeping up. With 256M and 285,624 of 20 lines, it stopped at 2,895,144.00 of 32,561,136.00.

### Bug 2: a keyed retry undoes a newer report at once, if its first try was refused
This breaks the same sentence of NOTES.md as the first review's bug, which is still there. But it needs no day to pass, so keeping keys for longer wouldn't mend it.

- **Input.** Sale A is for LH400 of 2026-11-02.
  1. While the disk takes no writes, operations send `PUT /flights/2026-11-02/LH400` with `idempotency-key: k1` and `{"status": "departed", "at": "2026-11-02T10:00:00Z", "destination": "US"}`. It gets 507. Lowering the server's limit on a file's size, by `prlimit`, stood in for a full disk.
  2. The disk has room again, and they report `{"status": "canceled"}`. November owes 5.70.
  3. Seconds later, step 1 is retried with the same key.
- **Right answer.** The flight stays canceled, and November owes 5.70. NOTES.md says that a late retry doesn't undo a newer report if both tries have the same key, and makes no exception for a refused one.
- **What it did.** It answered 200, A became exported, and November owed 0.00.
- **With no fault.** A departure that got `in_future`, for being 302 s ahead, replaced a later cancellation when it was retried after 3 s. And a keyed `DELETE` that got 404 withdrew a later departure when it was retried, which took its sale from 0.00 to 5.70.

### For the owner to decide
These go on from the first review's list.

12. **Should part of a country be able to lie outside the territory?** The Canary Islands are outside the EU's VAT area, but their code `IC` gets 400. With ES listed, a flight reported as going to ES is domestic, so a sale for Tenerife owes 5.70. Only a false destination would clear it.
13. **Should there be a least and a most time between legs?** An onward flight that left one second after leg 1 left cleared its sale. So did one that left 64 days later. A passenger who missed a connection because leg 1 was late is cleared, as long as leg 1 took off first.
14. **Should a departure that replaces a cancellation need confirming?** The daily LH20 of November 3 was canceled. November 2's departure, entered under November 3 by mistake, replaced that with a 200, and took a sale from 5.70 to 0.00. Its reply doesn't say that it replaced anything.
15. **Should replaced reports and rates be kept?** A pending sale's flight was canceled, and then reported as departed. No route shows that it was ever canceled, and the log has who wrote to the flight but not what. An overwritten rate leaves as little. An audit couldn't tell a correction from a false proof.
16. **Should a report reach a codeshare's sales?** A sale for UA8840 owed 5.70 after LH400 of that day left. Joining them takes a rebooking for every code and day. `GET /flights/2026-11-02/UA8840` gives 404, since it only counts the sales of a flight that has a report.
17. **Should receipts and slips have one spelling, as flights do?** The same sale as `r-1` and `R-1` was taxed twice. The same return as `1` and `01` took back two bottles. Neither can be withdrawn.
18. **Should a sale that's dated long before its flight be refused?** One dated 2026-01-07 for a flight of 2027-01-07, as from a register with the wrong year, was taxable at once, in January 2026. November then couldn't be closed until that month was. A sale for a flight of a year before it was accepted too.
19. **Should the server notice that `COUNTRY` or `TIME_ZONE` has changed?** It opened a German store as AT and UTC with no warning. A flight to DE then cleared its sale, which stayed cleared once the setting was put right. Rerating a sale of 00:30 in Berlin gave it the day before's rate.
20. **Should a report that's too large for memory be made in parts?** With `STET_MEMORY=2G`, a flight with 4,500 of the longest sales could be reported as departed, but each of four tries to cancel it got 503, so its sales stayed exported. With 64M, a flight with 30,000 sales of three lines couldn't be reported at all. Neither store was full, and other sales were accepted. Some refusals were 500 `unsure`, though nothing had changed.

### Tried, with nothing wrong
- Stores written by three older builds (6f10629, f41f13e and bf25dbf), in 40 random histories that were upgraded along the way, after kills and clean stops. Every sale, return, flight, entry and statement read back the same. An older build refused a store that had reratings, and left it whole.
- Keys across restarts, on a request that changed nothing, on closing and rerating, reused for another request, and sent by six callers at once.
- Three rebookings that raced to make a circle, 300 times. Closing twelve months while six callers reported and rerated, through three clean stops. No closed statement changed, and the sums agreed.
- Eight reports in a row of a flight with 6,000 of the longest sales, while four registers went on selling, and then a kill. No sale was refused or lost. Reports at the edge of memory, with kills between them: each store opened again under the same limit, and no refused report changed the tax.
- A disk that refused writes and then recovered. Data files that were removed, replaced or overwritten in use: writes got 503, though `/healthz` said ok. When the whole folder was swapped, one more sale got 201 first, and wasn't in the new folder.
- Times with nanoseconds, repeated after a restart, fields that appear twice or belong to another status, odd numbers and escapes, and odd lists of tokens.

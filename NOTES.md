# Notes

## Open questions
The spec is silent on these. Each line says what the service does today.

- **Does a flight that leaves after the deadline still clear a sale?** Yes. The deadline is for the proof, and late proof takes the tax back, however late it is.
- **Does a return after the deadline take the tax back?** Yes, as late proof does.
- **Does a new rate or deadline apply to sales that are already in?** No. A sale keeps the ones that were in force on its day, as they stood when it was submitted. So a mistyped rate stays on the sales that were submitted under it.
- **Which month owes the tax?** The month of the day after the deadline. A deadline of March 31 makes tax due in April.
- **Who closes a month?** The customs clerk, once it has ended. Until then, late proof corrects that month itself.
- **What is domestic?** A flight to the airport's own country. A customs union isn't treated as one country, and onward connections aren't followed.

## Rules that must always hold
1. Every unit sold is exported, returned, pending or taxable, and never two of these at once.
2. A canceled or domestic flight clears nothing, and nor does one that left before the sale.
3. Tax is due on whatever is unproven past its deadline, and on nothing else.
4. No unit is taxed twice: over all statements, a sale's entries add up to the tax on its taxable units.
5. A closed month's statement never changes. What arrives later is an adjustment in the current month.
6. A sale or a return that is sent twice counts once, and nobody returns more than they bought.
7. Only registers enter sales and returns, only operations staff enter flights and rebookings, and only the customs clerk sets terms and closes months.

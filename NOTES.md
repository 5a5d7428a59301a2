# Notes

A product's *choosing days* are the first part of its history, on which its policy is chosen. Its
*checking days* are the rest, on which that policy is checked.

## Rules that always hold
1. No stock appears or vanishes. Each day, opening stock plus deliveries minus units supplied is
   the closing stock, which is never negative and is the next day's opening stock.
2. Under every tested policy, I order just when it's an order day and the policy says to. Each order
   is whole cases, reaches my minimum, is no larger than my maximum, and arrives once, on the first
   delivery day that its delay allows. With no maximum, an order has no limit.
3. The lanes, the check and the trace give a policy exactly the figures that a plain replay gives
   it. A policy may be stopped early, so long as that never changes the report.
4. The recommendation is the cheapest tested policy that met my service target under my supplier's
   terms. If none did, the report says so and recommends nothing.
5. The checking days have no say in the assumed opening stock, in whether a product gets a
   recommendation, in which policies are tested or in which is chosen. The assumed stock just covers
   the choosing days' demand before the earliest arrival, so it's never called too low.
6. I'm never given settings for a product whose opening stock, given or assumed, is at least its
   target's share of the demand on its choosing days, or all of that demand if the target is 0.
7. I'm told "ok" only if the checking days had demand, and the recommendation met my target on them.
8. A supplier's terms that rule nothing out change no report row, policy or trace, and don't slow
   the run. A maximum changes neither which policies are tested nor the opening stock.
9. A mistake in my files is refused, and never guessed at.

## Other rules
- Service is shown rounded down, and expected shortages rounded up. The report's costs are rounded
  to two places, and those of `--policies` are exact.
- Where delays vary, a later order may arrive before an earlier one.
- A cell of weekdays that has only spaces is blank. A tab or a comma between weekdays is refused.
- Evenly spaced reorder points are rounded down.
- The 512 policies all differ, so they may go past the README's ranges: for a slow seller, for a
  large minimum, or where the worst demand is about the same during the average delay as during the
  longest.
- An order day's full delay all counts toward the average, even if it ends after the history.
- An unknown column, an unlisted product, a missing day and a repeated product or day are refused.
- A number in a file may be spelled loosely: `+30`, `30.0` and a padded ` 30` all mean 30.
- A save that fails keeps the old file.
- An output may not replace an input, the other output or the file that the report is printed to.
  If both outputs name one new file, the trace is saved before that's noticed.
- In CSV output, a name that a spreadsheet would run as a formula gets a ' in front. So may one
  that already starts with a '.

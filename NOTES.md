# Notes

## Open questions
SPEC.md leaves these open. Each has the answer that the program gives today.
- **What is the service level?** The share of demanded units that the shelf supplied on the day
  (the fill rate), and not the share of days or of order cycles without a shortage.
- **Does a customer wait?** No. Demand that the shelf can't meet is lost.
- **Which days decide whether a policy met the target?** The earlier days alone. A recommendation
  that then misses the target on the later days is flagged, and isn't replaced.
- **Does a missing day mean no demand?** It may as well mean lost data, so it's refused.

## Rules that always hold
1. No stock appears or vanishes. Each day, opening stock plus deliveries minus units supplied is
   the closing stock, which is never negative and is the next day's opening stock.
2. I only ever order whole cases, and each order arrives once, after its delay.
3. The fast sweep gives every policy exactly the figures that a plain replay gives it.
4. The recommendation is the cheapest tested policy that met my service target. If none did, the
   report says so and recommends nothing.
5. The days that check a recommendation have no say in choosing it.
6. A mistake in my files is refused, and never guessed at.

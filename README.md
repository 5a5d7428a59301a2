# Reorder Point Sweep

`reorder` tells a stock planner when to reorder each product, and how much. You give it each
product's case size, delivery delay and costs, and a history of its daily demand. It replays that
history under 512 policies, and recommends the cheapest one that meets your *service target*, which
is the share of the demanded units that you want to supply from the shelf.

A *policy* is two settings. When the stock on hand and on order is down to the *reorder point*, you
order the fewest whole cases that bring it to the *top-up level* or more.

Each history is split in two. The *choosing days* are its first 70%, unless you say otherwise, and
the policy is chosen on those alone. The *checking days* are the rest. The *check* replays the
chosen policy on them, to show how it does on days that it wasn't chosen for.

The replay and the choice of the cheapest policy are proved, and reading the files is only tested.
The last section has the full list.

## Running it
From this folder, build the program and run it on the demo's files:

    stet build -o tmp/reorder
    tmp/reorder demo/products.csv demo/demand.csv --trace tmp/trace.csv

              reorder  top up  target  CHOOSE  service          CHECK  service          units  short in
    product        at      to       %    days        %    cost   days        %    cost  short   30 days  result
    coffee         96     289   95.00      84    98.40  339.00     36    99.90  145.60      1       0.9  ok
    filters       138     339   98.00      84    98.23   88.34     36    97.97   40.86     13      10.9  missed the target in the check
    kettle          1      18   90.00      84    91.30   97.12     36    81.81   44.44      4       3.4  missed the target in the check
    cocoa          15     106   95.00      84    95.06   93.45     36    72.07   55.06    129     107.5  missed the target in the check
    oat milk                    95.00      84    84.90             36                                    no tested policy met the target: opening stock too low
    flour          89     186   95.00      84    97.00  162.42     36    96.32   71.46     23      19.2  ok

So when the coffee on hand and on order is down to 96, order enough cases to bring it to 289. On the
36 checking days, that left 1 unit short, so expect about 0.9 in 30 days. Cocoa's demand grew after
its policy was chosen, and the check shows it. Oat milk starts with an empty shelf and a long delay,
so it gets no settings, and this run exits with 1.

The trace, in tmp/trace.csv, has each recommendation's stock on every day:

    product,date,part,opening,ordered,delivered,demand,supplied,short,closing,on_order
    coffee,2026-08-01,choose,150,0,0,53,53,0,97,0
    coffee,2026-08-02,choose,97,0,0,55,55,0,42,0
    coffee,2026-08-03,choose,42,252,0,22,22,0,20,252

| Option | |
|-|-|
| `--service PERCENT` | The share of demanded units to supply from the shelf (95) |
| `--choose-on PERCENT` | The share of each product's days that are choosing days, rounded down (70) |
| `--csv` | Print the report as CSV |
| `--trace FILE` | Save the daily stock trace |
| `--policies FILE` | Save how every tested policy did on the choosing days |

The exit code is 0 if every product got a recommendation, 1 if some didn't, 2 for a mistake in the
input or the options, and 3 if output couldn't be written.

## The seven results
With these three, the product has a recommendation, which counts for the exit code and is traced.

1. **`ok`** means that the settings met the target in the check too. Use them.
2. **`missed the target in the check`** is common, since the cheapest policy usually only just meets
   the target. Set the target a little higher if you need a margin. After a wide miss, see whether
   demand or delays have changed.
3. **`no demand in the check`** means that the settings are unchecked, so the check's service and
   the expected shortages are blank. See whether the product still sells before you restock it.

With these four, it has no settings and no trace. The first two show the best service that any
policy reached. With the last two, no policy is tested, so `--policies` has no rows for it either.

4. **`no tested policy met the target`** means that all 512 missed it on the choosing days. Look for
   a tight `max_order`, give a larger `opening_stock` if the first day's delivery is late, or lower
   the target.
5. **`no tested policy met the target: opening stock too low`** means that the stock that you gave
   runs out before any order could arrive, and that this loss alone misses the target. Leave
   `opening_stock` blank, or give a longer history.
6. **`no order was needed to meet the target`** means that the opening stock, given or assumed,
   meets it alone. Give a longer history, or leave `opening_stock` blank. Only the longer history
   helps if the choosing days have no demand, or if the delay is so long that the assumed stock
   covers them.
7. **`too little history`** means that there's no choosing day on which you can order, whatever the
   stock. Give a longer history.

## The input
Both files are CSV with a header. A column marked ? may be left out, or left blank in any row.
Defaults are in parentheses.

| Products | |
|-|-|
| `product` | Its name |
| `case_size` | Units in a case |
| `delay_days` | Days from an order to its delivery, from 0 to 65,535 |
| `order_cost` | The cost of placing an order |
| `holding_cost` | The cost of keeping one unit overnight |
| `shortage_cost` ? | The cost of each unit short (0) |
| `opening_stock` ? | Stock on the first day (just enough to last until an order could arrive) |
| `service_target` ? | Its own target, in place of `--service` |
| `order_days` ? | The weekdays on which you can order, such as `mon thu` (all seven) |
| `delivery_days` ? | The weekdays on which orders can arrive (all seven) |
| `min_order` ? | The fewest units in an order (0) |
| `max_order` ? | The most units in one order, from 1 up (no limit) |

| Demand | |
|-|-|
| `date` | As in 2026-08-01. A product needs one row for each day from its first to its last, in any order |
| `product` | A name from the products file |
| `units` | What customers asked for |
| `delay_days` ? | The delay of an order placed on this day, if it isn't the usual one |

Quantities are whole numbers below 2^32. Costs go up to a billion, with up to six decimal places.
Weekdays are `mon tue wed thu fri sat sun`, in any order and letter case, with spaces between them.
Anything else, or a weekday that's there twice, is refused.

A target is a percentage, in `--service` and in `service_target`, so write 95 for 95%. One that's
above 0 and no more than 1, such as a spreadsheet's 0.95, is refused.

## Before you trust the settings
**A delay counts only for an order that's placed on that very day,** and a blank means the usual
delay. So if you enter delays only on the days of your real orders, a policy may dodge the late days
by luck. Fill the days between real orders with the latest known delay. With 10 sold a day for 730
days and a usual delay of 2, a 9 on every 28th day gives the settings 20 and 86 and "ok", as if
nothing had been late. With the days between filled in, they're 87 and 163.

**Make sure that both files are whole.** One that's cut short between rows, or inside its last
number, is accepted with no warning if what's left is valid. In the demand file, one product's
history may end before the others', since it may have been dropped, and the report's counts of days
show how much was read. In the products file, losing the demo's last 2 bytes turns flour's minimum
order from 100 into 10.

**Give each product a history that's several times its delay, and that outlasts its opening stock.**
A stock that almost meets the target by itself still sways the choice. The orders have little left
to do, so the settings may leave you short once it's gone.

**A setting between the tested ones may be cheaper.** On 40 random products with no supplier's
terms, a far finer search saved about 2.5% on average, and 11% at most. That 11% doesn't cover late
deliveries or a freak day of demand. With late deliveries the search saved up to 55%, and with a
freak day up to 38%, partly by the luck of dodging those days.

## A supplier's terms
The demo's flour is ordered on Mondays and Thursdays, comes on Mondays and Fridays, and has a
minimum of 100. So on those two order days, if it's down to 89, order enough cases to bring it to
186. That's never less than 9 cases, or 108 units. The settings alone keep the minimum, so you can
copy them into your ordering system.

An order arrives on the first delivery day that's on or after the day when its delay ends. Delays
count calendar days. So flour's delay is 2 days, but a Monday order has a *full delay* of 4.

Only an order day's `delay_days` has any effect. Customers are served, and stock is charged for, on
every day. Orders that arrive together are charged separately.

There are two limits. Holidays aren't known, so every week is taken to be the same. And the minimum
is for one product, and not for a supplier's whole order.

## A maximum order
When a policy calls for more than `max_order`, the order is cut down to it, and the trace shows it
as it was cut. With a maximum of 120, the demo's coffee gets the settings 106 and 215, since its
usual ones would then give only 88% service.

**You must enter the maximum in your ordering system, along with the two settings.** They don't keep
it by themselves, and they were chosen for orders that are cut.

Orders are still whole cases. With cases of 12, a maximum of 125 cuts an order to 120, so enter 120.
A maximum that's less than one case, or than the fewest cases that reach `min_order`, allows no
order at all, and is refused.

What was cut isn't remembered. On the next order day, the stock on hand and on order is compared
with the reorder point as usual, so another order may follow. There's at most one a day, at the
usual cost. The limit is on each order, so two that arrive together may bring more.

The same 512 policies are tested as without a maximum, from the same opening stock. So under a tight
one, none of them may meet the target, even where a reorder point above them all would.

## The details
### A day of the replay
Each morning any order is placed, then deliveries arrive, and then customers are served. Demand that
can't be met is lost. The cost is that of the orders, each night's stock and the shortages. The
check carries on with the stock and the orders that the choosing days left.

### The opening stock
The *earliest arrival* is the first day on which an order from any order day among the choosing days
would arrive, with that day's own delay and the wait for a delivery day. A blank `opening_stock` is
the choosing days' demand before then. So with 10 sold a day, a delay of 60 on day 1 and of 2 after
that, it's 30, since day 2's order would come on day 4. A policy that orders on day 1 still waits 60
days for that order. So if little or nothing sells on the first days, the assumed stock may be so
low that the policies order on the late day, and none meets the target. Give a larger stock then.

Demand before the earliest arrival that a given stock can't cover is lost under any policy. With 700
demanded on the choosing days and a target of 95, the stock is too low if 36 are lost, but not 35.

No order is needed if the stock is at least the target's share of the choosing days' demand. With
140 demanded and a target of 95, 133 is enough, and 132 isn't. With a target of 0, it takes all 140.

### Which policies are tested
The policies pair 32 reorder points, from 0 to the worst demand during a delay, with 16 order sizes,
from the fewest cases that reach the minimum, and one at least, to twice the economic order
quantity, or to all of the choosing days' demand if that's less. Where fewer than 16 would fit, the
sizes rise by a case at a time.

The reorder points go by the delays of the order days. Each is the full delay, plus the longest run
of days on which you can't order: 6 for `mon`, and 3 for `mon thu`. Demand during a delay is counted
over one more day than that, since orders are only placed in the morning, and over no more than the
choosing days.

If the choosing days' average delay, rounded up to whole days, is less than their longest, the
lowest 24 reorder points are those that the product would get if every day had that average. The
next four rise evenly to the worst demand during the average delay, and the last four to the worst
during the longest. Each replay still uses every day's own delay.

That's cheaper on average than spacing them all by the longest delay, but not for every product. One
that's often late has only four points to cover its late deliveries, so a cheaper setting may lie
between them. And a delay that's long enough to raise the average a lot, such as 65,535 days, still
spreads all of the points.

## Speed
The program replays up to 32 policies at once, with one in each of the processor's SIMD *lanes*.
40,000 products with two years each (a 690 MB file) take about 0.5 s and 58 MB on four cores with
AVX-512, and nearly twice as long with AVX2. Saving their 1.4 GB trace makes that 1.1 to 1.4 s and
82 MB. `bench/load.sh` times both.

- A group of 32 policies is stopped early once each is sure to miss the target, or to cost more than
  one that has met it. That never changes the recommendation. `--policies` replays them all in full.
- Those lanes are for a product with one delay and with orders and deliveries on every day, whose
  stock stays below 2^15, and whose maximum, if any, is no less than any policy could order up to.
  Most others get 16 lanes, and take about three times as long. One whose stock could pass 2^31 gets
  the plain replay.
- The demand file is read fastest in date order, with each day's products in the order of the
  products file, and `units` after `date` and `product`. Another order of rows takes four to six
  times as long, and about 30 bytes for each row. A pipe is held in memory whole.

## What's proved, and what's only tested
The proofs start from a product's terms and days, as they were read, and hold for every run that
finishes. They measure the code against three short files that are never compiled: src/rules.stet
says what a replay does, src/contest.stet what the right verdict is, and src/trace_text.stet what
the trace says. The lemmas are in src/proofs/.

**Proved:**
- **The stock.** Each day, opening stock plus deliveries minus units supplied is the closing stock,
  and that's the next day's opening stock. Stock is never negative, and nobody is turned away while
  there is some.
- **The orders.** One is placed just when it's an order day and the stock on hand and on order is
  down to the reorder point, for the fewest whole cases that reach the top-up level, or the most
  that the maximum allows if that's fewer. It arrives once, and counts as on order until then.
- **The supplier's terms.** Under every tested policy, each order is placed on a date that's one of
  your order days, is whole cases, reaches the minimum, is no larger than the maximum, and arrives
  on the first delivery day that its delay allows. A product has too little history just when no
  choosing day is an order day.
- **The lanes.** Replaying 16 or 32 policies at once gives each that isn't stopped early exactly the
  totals of a plain replay.
- **The recommendation** met the target on the choosing days, and no tested policy that met it costs
  less, with every policy's orders cut to the maximum. A tie goes to the better service, and then to
  the lower settings. "No tested policy met the target" is said only if none did, and the best
  service that any gave is then worked out exactly. Neither rounding nor stopping a policy early can
  change any of that.
- **The opening stock** that's assumed is the choosing days' demand before the earliest arrival.
  With a target above 0, a recommendation supplied more on the choosing days than the opening stock,
  given or assumed, could have alone.
- **"Opening stock too low"** is said just when you gave the stock, and the choosing days' demand
  that it can't cover before the earliest arrival misses the target by itself. Any policy, tested or
  not, would lose at least that much.
- **"No order was needed"** is said just when there's enough history, and the opening stock covers
  the target's share of the choosing days' demand, or all of it for a target of 0. The product then
  has no settings, and no rows in `--policies` or the trace.
- **The check** has the checking days' figures, from one replay of the chosen policy through the
  whole history. Changing the checking days' demand or delays can't change the choice, or whether
  there is one.
- **The trace** has a row for each day of that replay, with its date, part and figures, byte for
  byte.
- **A row of the report** has the recommendation's settings, service, costs and shortages in their
  own columns, and says "ok" only if the checking days had demand and the check met the target. If
  they had none, it says so, and the check's service and the expected shortages are blank. Service
  is rounded so that a miss never looks like the target, and expected shortages so that 0.0 means
  none.

**Checked as well:** on every run, the lanes' totals for the recommended policy are compared with a
day-by-day replay's. That's proved to pass, and is kept in case the built code differs from its
source. The trace's table of small numbers is checked as the program is built.

**Only tested:**
- Reading the options and the files, refusing their mistakes, and handing each product its own
  target, terms and days.
- Which settings the 512 policies have, apart from their keeping the minimum. That includes how the
  delays and the wait for an order day space the reorder points, and that a maximum doesn't change
  them. The recommendation is the cheapest of those, whatever they are.
- That a supplier's terms which rule nothing out, such as all seven order days, change no output.
- The rest of the report: that no product is left out, its headings and layout, how its figures are
  written, and its other cells. Those are the target, the counts of days, and the best service
  that's shown when no policy met the target.
- The rows of `--policies`, the quoting of names, saving and printing, that no output replaces
  another file of the run, and the exit code.
- That a run finishes, with no number too large for it.
- That most products take the 32 lanes, and that hopeless policies are stopped. Those only affect
  the speed.

The tests compare with a separate model, a slow reader and plain formatting, and test/audit.sh
replays all that the built program writes.

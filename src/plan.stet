// Chooses a product's policy on its earlier days, and checks it on the rest.
part proofs/plan

import time
import ./choice { Costs, Target, Trial, Verdict }
import ./contest {
  Contest, all_see_one_demand, cheapest_wins, cost_of, has_one_verdict, trials_meet_alike,
}
import ./grid { Grid, policy_count }
import ./narrow
import ./rules { Replay }
import ./shelf { Calendar, CaseSize, Day, MaxOrder, Policy, Shelf, daily, total_demand }
import ./sweep
import ./tally { Tally, of_replay }
import ./week { Weekdays, every_day }

// The percentage of a history's days that choose the policy.
pub type Share = Int where 1 <= it <= 99

// All that's known of a product, apart from its history.
pub data Terms {
  case_size: CaseSize,
  opening_stock: u32?,
  costs: Costs,
  target: Target,
  order_days: Weekdays = every_day,
  delivery_days: Weekdays = every_day,
  min_order: u32 = 0,
  max_order: MaxOrder? = none,
} where max_order is not some(most) or most >= smallest_order(case_size, min_order)

// Returns the units in the fewest whole cases that reach the minimum, and in one at least.
pub fn smallest_order(case_size: CaseSize, min_order: u32) -> Int {
  claim result % case_size == 0 and 0 <= result - max(min_order, 1) < case_size

  max(Int(min_order), 1).round_up(case_size)
}

// `days` run from `first_date` with no gaps. A product with no days has no date.
pub data Product { name: Text, terms: Terms, first_date: time.Date?, days: List<Day> }

pub data Recommendation {
  shelf: Shelf,
  chosen: Trial,   // on the earlier days
  checked: Trial,  // on the later days, which start with the stock and orders that the earlier left
}

// Why no policy met the target.
pub type Cause =
  | stock_too_low  // what's lost before any order could arrive misses the target by itself
  | other

pub type Outcome =
  | recommended(Recommendation)
  | none_met(best: Tally, cause: Cause)  // with the best service that any policy gave
  | no_order_needed                      // the opening stock was enough, so no policy was tested
  | too_little_history                   // none of the earlier days is an order day

// The first part of the history, which chooses the policy. The rest are the checking days.
pub spec fn Product.choosing_days(self, share: Share) -> [Day] { @days[..@days.size * share / 100] }

// Returns how many days choose the policy. At least one is always left to check it.
pub fn Product.choosing_day_count(self, share: Share) -> Size {
  claim result == @choosing_days(share).size
  claim @days.is_empty() or result < @days.size
  claim result * 100 <= @days.size * share < (result + 1) * 100

  @days.size * share / 100
}

// By its date, this day of the history is one of those weekdays.
spec fn Product.falls_on(self, day: Int, weekdays: Weekdays) -> Bool {
  @first_date is some(date) and rules.is_among(weekdays, time.weekday_of(date) - 1 + day)
}

// Returns the supplier's days, as they fall in this history.
pub fn Product.calendar(self) -> Calendar {
  claim if @first_date is not none {
    every day: Int {
      rules.is_among(result.order_days, day) == @falls_on(day, @terms.order_days)
        and rules.is_among(result.delivery_days, day) == @falls_on(day, @terms.delivery_days)
    }
  }

  // With no such terms, the dates don't matter.
  claim if @terms.order_days == every_day and @terms.delivery_days == every_day { result == daily }

  // With no date there are no days either, so any weekday will do.
  offset = if @first_date is some(date) { date.weekday() - 1 } else { 0 }
  Calendar {
    order_days: @terms.order_days.starting_on(offset),
    delivery_days: @terms.delivery_days.starting_on(offset),
  }
}

// Unless the planner gave it, the opening stock is just enough to last until the earliest arrival.
fn Terms.shelf(self, calendar: Calendar, earlier: [Day]) -> Shelf {
  require calendar.can_order(earlier)
  claim result.case_size == @case_size and result.calendar == calendar
  claim result.max_order == @max_order
  claim if @opening_stock is some(given) {
    result.opening_stock == given
  } else {
    result.opening_stock == rules.early_demand(calendar, earlier)
  }

  opening_stock = if @opening_stock is some(given) {
    Int(given)
  } else {
    calendar.early_demand(earlier)
  }

  Shelf { case_size: @case_size, opening_stock, calendar, max_order: @max_order }
}

// If the opening stock alone meets the target, these days can't tell good settings from bad. A
// target of 0 asks only for the lowest cost, and an order may lower that while anything is short.
pub fn Terms.needs_no_order(self, calendar: Calendar, earlier: [Day]) -> Bool {
  require calendar.can_order(earlier)
  spec stock = @shelf(calendar, earlier).opening_stock
  spec asked = earlier.sum(day => day.demand)
  claim result
    == if @target == 0 { stock >= asked } else { stock * 10_000 >= asked * @target.units }

  demand = total_demand(earlier)
  unaided = Tally { demand, supplied: min(@shelf(calendar, earlier).opening_stock, demand) }
  choice.meets(unaided, if @target == 0 { 100 } else { @target })
}

fn Terms.cause_of_failure(self, calendar: Calendar, earlier: [Day]) -> Cause {
  require calendar.can_order(earlier)

  demand = total_demand(earlier)
  lost = max(calendar.early_demand(earlier) - @shelf(calendar, earlier).opening_stock, 0)
  if choice.meets(Tally { demand, supplied: demand - lost }, @target) {
    :other
  } else {
    :stock_too_low
  }
}

fn Terms.grid(self, calendar: Calendar, earlier: [Day]) -> Grid {
  require calendar.can_order(earlier)

  Grid.of(@case_size, @min_order, @costs, calendar, earlier)
}

spec fn Terms.contest(self, shelf: Shelf, tried: Grid, earlier: [Day]) -> Contest {
  Contest { shelf, grid: tried, days: earlier, costs: @costs, target: @target }
}

// Tests every policy. This is given only the earlier days, so the later ones can't sway it.
pub fn Terms.trials(self, calendar: Calendar, earlier: [Day]) -> List<Trial> {
  require calendar.can_order(earlier)
  spec contest = @contest(@shelf(calendar, earlier), @grid(calendar, earlier), earlier)
  claim contest.has_trials(result)
  claim every trial in result { trial.cost == @costs.total(trial.tally) }
  claim every trial in result { trial.tally.demand == earlier.sum(day => day.demand) } by {
    all_see_one_demand(contest)
  }

  policies = @grid(calendar, earlier).policies()
  tallies = sweep.sweep(@shelf(calendar, earlier), policies, earlier)
  List.filled_by(policies.size, at => @trial(policies[at], tallies[at]))
}

fn Terms.trial(self, policy: Policy, tally: Tally) -> Trial {
  claim result.policy == policy and result.tally == tally
  claim result.cost == cost_of(@costs, tally.orders, tally.unit_days, tally.demand - tally.supplied)

  Trial { policy, tally, cost: @costs.total(tally) }
}

fn Terms.plain_verdict(self, calendar: Calendar, earlier: [Day]) -> Verdict {
  require calendar.can_order(earlier)
  spec contest = @contest(@shelf(calendar, earlier), @grid(calendar, earlier), earlier)
  claim contest.has_verdict(result)
  claim if result is :cheapest(chosen) {
    choice.cheapest(@trials(calendar, earlier), @target) == chosen
  }

  claim if result is :none_met(_) {
    every trial in @trials(calendar, earlier) { not choice.meets(trial.tally, @target) }
  }

  trials = @trials(calendar, earlier)
  proof trials_meet_alike(contest, trials)
  if choice.cheapest(trials, @target) is some(chosen) {
    proof cheapest_wins(contest, trials, chosen)
    return :cheapest(chosen)
  }

  best = trials.max_by(trial => trial.tally.supplied) else panic("the grid is never empty")
  :none_met(Tally { demand: best.tally.demand, supplied: best.tally.supplied })
}

fn Terms.verdict(self, calendar: Calendar, earlier: [Day]) -> Verdict {
  require calendar.can_order(earlier)
  spec contest = @contest(@shelf(calendar, earlier), @grid(calendar, earlier), earlier)
  claim contest.has_verdict(result)
  claim if @plain_verdict(calendar, earlier) returns plain { result == plain } by {
    verdicts_agree(self, calendar, earlier, result)
  }

  claim if result is :none_met(best) { best.demand == earlier.sum(day => day.demand) } by {
    all_see_one_demand(contest)
  }

  tried = @grid(calendar, earlier)
  narrow.verdict(@shelf(calendar, earlier), tried, @costs, @target, earlier)
    else @plain_verdict(calendar, earlier)
}

spec fn Recommendation.is_checked(self, days: [Day], split: Int, costs: Costs) -> Bool {
  replay = Replay { shelf: @shelf, policy: @chosen.policy, days }
  later = @checked.tally
  @checked.policy == @chosen.policy
    and replay.has_totals(0, split, @chosen.tally)
    and replay.has_totals(split, days.size, later)
    and @checked.cost
      == cost_of(costs, later.orders, later.unit_days, later.demand - later.supplied)
}

spec fn is_balanced(opening: Int, tally: Tally, case_size: CaseSize) -> Bool {
  opening + tally.delivered - tally.supplied == tally.closing
    and tally.closing >= 0
    and 0 <= tally.supplied <= tally.demand
    and tally.delivered >= 0
    and tally.delivered % case_size == 0
}

// The planner gave an opening stock, and the choosing days' demand that it leaves unmet before the
// earliest arrival is by itself more than the target allows.
pub spec fn Product.starts_too_low(self, share: Share) -> Bool {
  earlier = @choosing_days(share)
  @calendar().can_order(earlier)
    and @terms.opening_stock is some(given)
    and (rules.early_demand(@calendar(), earlier) - given) * 10_000
      > earlier.sum(day => day.demand) * (10_000 - @terms.target.units)
}

pub fn Product.plan(self, share: Share) -> Outcome {
  spec first_days = @choosing_days(share)
  spec tried = @terms.grid(@calendar(), first_days)
  spec contest = @terms.contest(@terms.shelf(@calendar(), first_days), tried, first_days)
  claim (result is :too_little_history) == not @calendar().can_order(first_days)
  claim (result is :no_order_needed)
    == (@calendar().can_order(first_days) and @terms.needs_no_order(@calendar(), first_days))

  // The recommendation is the cheapest tested policy that met the target on the first days.
  claim if result is :recommended(found) {
    found.shelf == contest.shelf and contest.recommends(found.chosen)
  }

  // Settings never get the credit for the opening stock's work. On the first days, they supplied
  // more than it could have. A target of 0 needs nothing supplied, but that stock still ran out.
  claim if result is :recommended(found) {
    tally = found.chosen.tally
    found.shelf.opening_stock < if @terms.target == 0 { tally.demand } else { tally.supplied }
  }

  // "None met" is said only if none did, and comes with the best service that any gave.
  claim if result is :none_met(best, _) { contest.has_no_winner(best) }
  claim (result is :none_met(_, :stock_too_low)) == @starts_too_low(share)

  // Both agree with the trials that `--policies` lists.
  claim if result is :recommended(found) and @terms.trials(@calendar(), first_days) returns trials {
    choice.cheapest(trials, @terms.target) == found.chosen
  }

  claim if result is :none_met(_, _) and @terms.trials(@calendar(), first_days) returns trials {
    every trial in trials { not choice.meets(trial.tally, @terms.target) }
  }

  // The check's figures are those of the later days, in one replay of the chosen policy.
  claim if result is :recommended(found) { found.is_checked(@days, first_days.size, @terms.costs) }

  claim if result is :recommended(found) {
    found.checked.tally.demand == @days[first_days.size..].sum(day => day.demand)
  }

  // No policy is judged on days that have no demand.
  claim if result is :recommended(found) { found.chosen.tally.demand > 0 }
  claim if result is :none_met(best, _) { best.demand > 0 }

  // What the planner is told adds up: no stock appears or vanishes, and it comes in whole cases.
  claim if result is :recommended(found) {
    is_balanced(found.shelf.opening_stock, found.chosen.tally, @terms.case_size)
      and is_balanced(found.chosen.tally.closing, found.checked.tally, @terms.case_size)
  }

  split = @choosing_day_count(share)
  (calendar, earlier) = (@calendar(), @days[..split])
  if not calendar.can_order(earlier) { return :too_little_history }
  if @terms.needs_no_order(calendar, earlier) { return :no_order_needed }

  chosen = match @terms.verdict(calendar, earlier) {
    :cheapest(trial) => trial
    :none_met(best) => return :none_met(best, @terms.cause_of_failure(calendar, earlier))
  }

  start = @terms.shelf(calendar, earlier)
  (replayed, later) = of_replay(start, chosen.policy, @days, split)
  proof check_carries_on(contest, @days, chosen, replayed, later)

  // This is proved, and is still checked in case the built lanes differ from their source.
  prove replayed == chosen.tally
  if replayed != chosen.tally { panic("the sweep differs from a plain replay") }

  checked = @terms.trial(chosen.policy, later)
  :recommended(Recommendation { shelf: start, chosen, checked })
}

// Each product has its own plan, by this share. Whatever shows outcomes to the planner asks for
// this.
pub spec fn are_plans(products: [Product], share: Share, outcomes: [Outcome]) -> Bool {
  outcomes.size == products.size and every at, product in products {
    product.plan(share) returns _ and outcomes[at] == product.plan(share)
  }
}

// Whatever the later days hold, the same first days get the same choice.
pub proof fn later_days_have_no_say(one: Product, other: Product, share: Share) {
  require one.terms == other.terms,
    one.calendar() == other.calendar(),
    one.days.size == other.days.size
  require one.choosing_days(share) == other.choosing_days(share)

  claim if one.plan(share) returns first and other.plan(share) returns second {
    match first {
      :recommended(found) => second is :recommended(again)
        and again.chosen == found.chosen
        and again.shelf == found.shelf
      else => second == first
    }
  }

  if one.plan(share) returns first
      and other.plan(share) returns second
      and first is :recommended(_) | :none_met(_, _) {
    spec (calendar, earlier) = (one.calendar(), one.choosing_days(share))
    spec tried = one.terms.grid(calendar, earlier)
    has_one_verdict(
      one.terms.contest(one.terms.shelf(calendar, earlier), tried, earlier),
      first.verdict(),
      second.verdict(),
    )
  }
}

// Any order on this day is on an order day, is whole cases, reaches the minimum, is no larger than
// the maximum, and is due on the first delivery day that its delay allows.
spec fn Product.keeps_the_terms(self, replay: Replay, day: Int) -> Bool {
  (units, ready, due) = (replay.ordered(day), day + replay.day(day).delay, replay.due_day(day))
  units == 0
    or (@falls_on(day, @terms.order_days)
      and units % @terms.case_size == 0
      and units >= @terms.min_order
      and (@terms.max_order is not some(most) or units <= most)
      and due >= ready
      and @falls_on(due, @terms.delivery_days)
      and every sooner in ready..due { not @falls_on(sooner, @terms.delivery_days) })
}

// No tested policy places an order that the supplier would turn down, or counts on a delivery that
// can't come, on the days that choose or on those that check.
pub proof fn orders_keep_the_terms(product: Product, share: Share, at: Int, day: Int) {
  spec (terms, calendar) = (product.terms, product.calendar())
  spec earlier = product.choosing_days(share)

  require product.first_date is not none, calendar.can_order(earlier)
  require 0 <= at < policy_count, 0 <= day < product.days.size

  claim if terms.grid(calendar, earlier) returns tried
      and terms.shelf(calendar, earlier) returns start {
    product.keeps_the_terms(
      Replay { shelf: start, policy: tried.policy_at(at), days: product.days },
      day,
    )
  }

  if terms.grid(calendar, earlier) returns tried and terms.shelf(calendar, earlier) returns start {
    spec replay = Replay { shelf: start, policy: tried.policy_at(at), days: product.days }
    order_reaches_smallest(tried, at, replay, day, terms.min_order)
  }
}

// Chooses a product's policy on the first part of its history, and checks it on the rest.
part proofs/plan

import time
import ./choice { Costs, Trial, Verdict }
import ./contest {
  Contest, all_see_one_demand, cheapest_wins, cost_of, has_one_verdict, trials_meet_alike,
}
import ./grid { Grid, policy_count }
import ./narrow
import ./rules { Replay }
import ./shelf {
  Calendar, CaseSize, Day, MaxOrder, Policy, Shelf, daily, fewest_cases, total_demand,
}
import ./sweep
import ./tally { Tally, of_replay }
import ./target { Target }
import ./week { Weekdays, every_day }

// The percentage of a history's days that choose the policy.
pub type Share = Int where 1 <= it <= 99

// All that's known of a product, apart from its history.
pub data Terms {
  case_size: CaseSize,
  opening_stock: u32?,
  costs: Costs,
  target: Target,
  order_days: Weekdays = every_day,
  delivery_days: Weekdays = every_day,
  min_order: u32 = 0,
  max_order: MaxOrder? = none,
} where max_order is not some(most) or most >= smallest_order(case_size, min_order)

// Returns the units in the fewest whole cases that reach the minimum, and in one at least.
pub fn smallest_order(case_size: CaseSize, min_order: u32) -> Int {
  claim result % case_size == 0 and 0 <= result - max(min_order, 1) < case_size

  fewest_cases(case_size, min_order) * case_size
}

// `days` run from `first_date` with no gaps. A product with no days has no date.
pub data Product { name: Text, terms: Terms, first_date: time.Date?, days: List<Day> }

pub data Recommendation {
  shelf: Shelf,
  chosen: Trial,   // on the choosing days
  checked: Trial,  // on the checking days, which start with the stock and orders that those left
}

// Why no policy met the target.
pub type Cause =
  | stock_too_low  // what's lost before any order could arrive misses the target by itself
  | other

// Why no policy was tested.
pub type Untested =
  | too_little_history  // none of the choosing days is an order day
  | no_order_needed     // the opening stock was enough

pub type Outcome =
  | recommended(Recommendation)
  | none_met(best: Tally, cause: Cause)  // with the best service that any policy gave
  | untested(Untested)

// The first part of the history, which chooses the policy. The rest are the checking days.
pub spec fn Product.choosing_days(self, share: Share) -> [Day] { @days[..@days.size * share / 100] }

// Returns how many days choose the policy. At least one is always left to check it.
pub fn Product.choosing_day_count(self, share: Share) -> Size {
  claim result == @choosing_days(share).size
  claim @days.is_empty() or result < @days.size
  claim result * 100 <= @days.size * share < (result + 1) * 100

  @days.size * share / 100
}

// By its date, this day of the history is one of those weekdays.
spec fn Product.falls_on(self, day: Int, weekdays: Weekdays) -> Bool {
  @first_date is some(date) and rules.is_among(weekdays, time.weekday_of(date) - 1 + day)
}

// Returns the supplier's days, as they fall in this history.
pub fn Product.calendar(self) -> Calendar {
  claim if @first_date is not none {
    every day: Int {
      rules.is_among(result.order_days, day) == @falls_on(day, @terms.order_days)
        and rules.is_among(result.delivery_days, day) == @falls_on(day, @terms.delivery_days)
    }
  }

  // With no such terms, the dates don't matter.
  claim if @terms.order_days == every_day and @terms.delivery_days == every_day { result == daily }

  // With no date there are no days either, so any weekday will do.
  offset = if @first_date is some(date) { date.weekday() - 1 } else { 0 }
  Calendar {
    order_days: @terms.order_days.starting_on(offset),
    delivery_days: @terms.delivery_days.starting_on(offset),
  }
}

// Unless the planner gave it, the opening stock is just enough to last until the earliest arrival.
fn Terms.shelf(self, calendar: Calendar, days: [Day]) -> Shelf {
  require calendar.can_order(days)
  claim result.case_size == @case_size and result.calendar == calendar
  claim result.max_order == @max_order
  claim if @opening_stock is some(given) {
    result.opening_stock == given
  } else {
    result.opening_stock == rules.early_demand(calendar, days)
  }

  opening_stock = if @opening_stock is some(given) {
    Int(given)
  } else {
    calendar.early_demand(days)
  }

  Shelf { case_size: @case_size, opening_stock, calendar, max_order: @max_order }
}

// If the opening stock alone meets the target, these days can't tell good settings from bad. A
// target of 0 asks only for the lowest cost, and an order may lower that while anything is short.
fn Terms.needs_no_order(self, shelf: Shelf, days: [Day]) -> Bool {
  spec stock = shelf.opening_stock
  spec asked = days.sum(day => day.demand)
  claim result
    == if @target == 0 { stock >= asked } else { stock * 10_000 >= asked * @target.units }

  demand = total_demand(days)
  unaided = Tally { demand, supplied: min(shelf.opening_stock, demand) }
  choice.meets(unaided, if @target == 0 { 100 } else { @target })
}

// A product's choosing days, with all that's needed to test its policies on them. It has none of
// the checking days, so they can't sway the choice.
pub type Choosing { days: [Day], shelf: Shelf, grid: Grid, costs: Costs, target: Target }
  claim @shelf.calendar.can_order(@days)
  claim @grid.is_ordered() and @grid.case_size == @shelf.case_size

fn Choosing.new(terms: Terms, shelf: Shelf, days: [Day]) -> Choosing {
  require shelf.calendar.can_order(days)
  claim result.days == days and result.shelf == shelf
  claim result.costs == terms.costs and result.target == terms.target

  tried = Grid.of(shelf.case_size, terms.min_order, terms.costs, shelf.calendar, days)
  Choosing { days, shelf, grid: tried, costs: terms.costs, target: terms.target }
}

pub type Preparation = ready(Choosing) | untested(Untested)

// This alone decides whether a product's policies are tested, for the report and `--policies`
// alike.
pub fn Product.prepare(self, share: Share) -> Preparation {
  spec its_days = @choosing_days(share)
  spec its_shelf = @terms.shelf(@calendar(), its_days)
  claim (result is :untested(:too_little_history)) == not @calendar().can_order(its_days)
  claim (result is :untested(:no_order_needed))
    == (@calendar().can_order(its_days) and @terms.needs_no_order(its_shelf, its_days))
  claim if result is :ready(choosing) { choosing == Choosing.new(@terms, its_shelf, its_days) }

  // No policy is tested on days that have no demand.
  claim if result is :ready(choosing) { choosing.days.sum(day => day.demand) > 0 }

  (calendar, days) = (@calendar(), @days[..@choosing_day_count(share)])
  if not calendar.can_order(days) { return :untested(:too_little_history) }
  start = @terms.shelf(calendar, days)
  if @terms.needs_no_order(start, days) { return :untested(:no_order_needed) }
  :ready(Choosing.new(@terms, start, days))
}

spec fn Choosing.contest(self) -> Contest {
  Contest { shelf: @shelf, grid: @grid, days: @days, costs: @costs, target: @target }
}

// Tests every policy.
pub fn Choosing.trials(self) -> List<Trial> {
  claim @contest().has_trials(result)
  claim every trial in result { trial.cost == @costs.total(trial.tally) }
  claim every trial in result { trial.tally.demand == @days.sum(day => day.demand) } by {
    all_see_one_demand(@contest())
  }

  policies = @grid.policies()
  tallies = sweep.sweep(@shelf, policies, @days)
  List.filled_by(policies.size, at => priced(policies[at], tallies[at], @costs))
}

fn priced(policy: Policy, tally: Tally, costs: Costs) -> Trial {
  claim result.policy == policy and result.tally == tally
  claim result.cost == cost_of(costs, tally.orders, tally.unit_days, tally.demand - tally.supplied)

  Trial { policy, tally, cost: costs.total(tally) }
}

fn Choosing.plain_verdict(self) -> Verdict {
  claim @contest().has_verdict(result)
  claim if result is :cheapest(chosen) { choice.cheapest(@trials(), @target) == chosen }
  claim if result is :none_met(_) {
    every trial in @trials() { not choice.meets(trial.tally, @target) }
  }

  trials = @trials()
  proof trials_meet_alike(@contest(), trials)
  if choice.cheapest(trials, @target) is some(chosen) {
    proof cheapest_wins(@contest(), trials, chosen)
    return :cheapest(chosen)
  }

  best = trials.max_by(trial => trial.tally.supplied) else panic("the grid is never empty")
  :none_met(Tally { demand: best.tally.demand, supplied: best.tally.supplied })
}

fn Choosing.verdict(self) -> Verdict {
  claim @contest().has_verdict(result)
  claim if @plain_verdict() returns plain { result == plain } by { verdicts_agree(self, result) }
  claim if result is :none_met(best) { best.demand == @days.sum(day => day.demand) } by {
    all_see_one_demand(@contest())
  }

  narrow.verdict(@shelf, @grid, @costs, @target, @days) else @plain_verdict()
}

fn Choosing.cause_of_failure(self) -> Cause {
  demand = total_demand(@days)
  lost = max(@shelf.calendar.early_demand(@days) - @shelf.opening_stock, 0)
  at_best = Tally { demand, supplied: demand - lost }
  if choice.meets(at_best, @target) { :other } else { :stock_too_low }
}

spec fn Recommendation.is_checked(self, days: [Day], split: Int, costs: Costs) -> Bool {
  replay = Replay { shelf: @shelf, policy: @chosen.policy, days }
  later = @checked.tally
  @checked.policy == @chosen.policy
    and replay.has_totals(0, split, @chosen.tally)
    and replay.has_totals(split, days.size, later)
    and @checked.cost
      == cost_of(costs, later.orders, later.unit_days, later.demand - later.supplied)
}

spec fn is_balanced(opening: Int, tally: Tally, case_size: CaseSize) -> Bool {
  opening + tally.delivered - tally.supplied == tally.closing
    and tally.closing >= 0
    and 0 <= tally.supplied <= tally.demand
    and tally.delivered >= 0
    and tally.delivered % case_size == 0
}

// The planner gave an opening stock, and the choosing days' demand that it leaves unmet before the
// earliest arrival is by itself more than the target allows.
pub spec fn Product.starts_too_low(self, share: Share) -> Bool {
  days = @choosing_days(share)
  @calendar().can_order(days)
    and @terms.opening_stock is some(given)
    and (rules.early_demand(@calendar(), days) - given) * 10_000
      > days.sum(day => day.demand) * (10_000 - @terms.target.units)
}

pub fn Product.plan(self, share: Share) -> Outcome {
  spec prepared = @prepare(share)
  spec split = @choosing_days(share).size

  // No policy is tested just when `prepare` says so, and for its reason.
  claim match prepared {
    :untested(reason) => result == :untested(reason)
    :ready(_) => result is not :untested(_)
  }

  // The recommendation is the cheapest tested policy that met the target on the choosing days.
  claim if result is :recommended(found) and prepared is :ready(choosing) {
    found.shelf == choosing.shelf and choosing.contest().recommends(found.chosen)
  }

  // Settings never get the credit for the opening stock's work. On the choosing days, they supplied
  // more than it could have. A target of 0 needs nothing supplied, but that stock still ran out.
  claim if result is :recommended(found) {
    tally = found.chosen.tally
    found.shelf.opening_stock < if @terms.target == 0 { tally.demand } else { tally.supplied }
  }

  // "None met" is said only if none did, and comes with the best service that any gave.
  claim if result is :none_met(best, _) and prepared is :ready(choosing) {
    choosing.contest().has_no_winner(best)
  }

  claim (result is :none_met(_, :stock_too_low)) == @starts_too_low(share)

  // Both agree with the trials that `--policies` lists.
  claim if prepared is :ready(choosing) and choosing.trials() returns trials {
    if result is :recommended(found) {
      choice.cheapest(trials, @terms.target) == found.chosen
    } else {
      every trial in trials { not choice.meets(trial.tally, @terms.target) }
    }
  }

  // The check's figures are those of the checking days, in one replay of the chosen policy.
  claim if result is :recommended(found) { found.is_checked(@days, split, @terms.costs) }
  claim if result is :recommended(found) {
    found.checked.tally.demand == @days[split..].sum(day => day.demand)
  }

  // No policy is judged on days that have no demand.
  claim if result is :recommended(found) { found.chosen.tally.demand > 0 }
  claim if result is :none_met(best, _) { best.demand > 0 }

  // What the planner is told adds up: no stock appears or vanishes, and it comes in whole cases.
  claim if result is :recommended(found) {
    is_balanced(found.shelf.opening_stock, found.chosen.tally, @terms.case_size)
      and is_balanced(found.chosen.tally.closing, found.checked.tally, @terms.case_size)
  }

  choosing = match @prepare(share) {
    :ready(choosing) => choosing
    :untested(reason) => return :untested(reason)
  }

  chosen = match choosing.verdict() {
    :cheapest(trial) => trial
    :none_met(best) => return :none_met(best, choosing.cause_of_failure())
  }

  (replayed, later) = of_replay(choosing.shelf, chosen.policy, @days, choosing.days.size)
  proof check_carries_on(choosing.contest(), @days, chosen, replayed, later)

  // This is proved, and is still checked in case the built lanes differ from their source.
  prove replayed == chosen.tally
  if replayed != chosen.tally { panic("the sweep differs from a plain replay") }

  checked = priced(chosen.policy, later, choosing.costs)
  :recommended(Recommendation { shelf: choosing.shelf, chosen, checked })
}

// Each product has its own plan, by this share. Whatever shows outcomes to the planner asks for
// this.
pub spec fn are_plans(products: [Product], share: Share, outcomes: [Outcome]) -> Bool {
  outcomes.size == products.size and every at, product in products {
    product.plan(share) returns _ and outcomes[at] == product.plan(share)
  }
}

// Whatever the checking days hold, the same choosing days get the same choice.
pub proof fn checking_days_have_no_say(one: Product, other: Product, share: Share) {
  require one.terms == other.terms,
    one.calendar() == other.calendar(),
    one.days.size == other.days.size
  require one.choosing_days(share) == other.choosing_days(share)

  claim if one.plan(share) returns first and other.plan(share) returns second {
    match first {
      :recommended(found) => second is :recommended(again)
        and again.chosen == found.chosen
        and again.shelf == found.shelf
      else => second == first
    }
  }

  if one.plan(share) returns first
      and other.plan(share) returns second
      and one.prepare(share) is :ready(choosing) {
    has_one_verdict(choosing.contest(), first.verdict(), second.verdict())
  }
}

// Any order on this day is on an order day, is whole cases, reaches the minimum, is no larger than
// the maximum, and is due on the first delivery day that its delay allows.
spec fn Product.keeps_the_terms(self, replay: Replay, day: Int) -> Bool {
  (units, ready, due) = (replay.ordered(day), day + replay.day(day).delay, replay.due_day(day))
  units == 0
    or (@falls_on(day, @terms.order_days)
      and units % @terms.case_size == 0
      and units >= @terms.min_order
      and (@terms.max_order is not some(most) or units <= most)
      and due >= ready
      and @falls_on(due, @terms.delivery_days)
      and every sooner in ready..due { not @falls_on(sooner, @terms.delivery_days) })
}

// No tested policy places an order that the supplier would turn down, or counts on a delivery that
// can't come, on the choosing days or on the checking days.
pub proof fn orders_keep_the_terms(product: Product, share: Share, at: Int, day: Int) {
  spec (terms, calendar, days) = (product.terms, product.calendar(), product.choosing_days(share))

  require product.first_date is not none, calendar.can_order(days)
  require 0 <= at < policy_count, 0 <= day < product.days.size

  claim if Choosing.new(terms, terms.shelf(calendar, days), days) returns choosing {
    product.keeps_the_terms(Replay { ..choosing.contest().replay(at), days: product.days }, day)
  }

  if Choosing.new(terms, terms.shelf(calendar, days), days) returns choosing {
    spec replay = Replay { ..choosing.contest().replay(at), days: product.days }
    order_reaches_smallest(choosing.grid, at, replay, day, terms.min_order)
  }
}

import sim
import ./model
import ./samples
import ./shelf { daily }

const usual = Terms {
  case_size: 6,
  opening_stock: none,
  costs: Costs { per_order: 10, per_unit_day: 0.05, per_unit_short: 0.5 },
  target: 95,
}

fn product(terms: Terms, days: [Day]) -> Product {
  Product { name: "tea", terms, first_date: time.Date.of(2026, 1, 1), days }
}

// Unlike `prepare`, this goes ahead even if the opening stock is enough.
fn choosing_on(terms: Terms, days: [Day], calendar: Calendar = daily) -> Choosing {
  Choosing.new(terms, terms.shelf(calendar, days), days)
}

data SmallDay { demand: u8, delay: u8 }

fn history(small: [SmallDay]) -> List<Day> {
  small.first_items(30).map(day => Day { demand: day.demand, delay: day.delay % 5 })
}

// Half of the days choose. The model finds each day's weekday from its date.
fn expect_the_models_plan(tea: Product) {
  (terms, days, outcome) = (tea.terms, tea.days[..tea.days.size / 2], tea.plan(50))
  first_date = tea.first_date else panic("there are two days or more")
  calendar = model.calendar(terms.order_days, terms.delivery_days, first_date)
  start = model.shelf(terms.case_size, terms.max_order, terms.opening_stock, calendar, days) else {
    expect outcome is :untested(:too_little_history)
    return
  }

  if model.needs_no_order(start, terms.target, days) {
    expect outcome is :untested(:no_order_needed)
    return
  }

  // A maximum doesn't change which policies are tried.
  policies = Grid.of(terms.case_size, terms.min_order, terms.costs, calendar, days).policies()
  tried = policies.map(policy => (policy, model.tally(start, policy, days)))
  (policy, tally) = model.cheapest(tried, terms.costs, terms.target, days) else {
    expect outcome is :none_met(closest, cause)
      and (cause is :stock_too_low) == model.starts_too_low(start, terms.target, days)
      and tried.map(((_, total)) => total.supplied).max() == closest.supplied
    return
  }

  :recommended(found) = outcome else panic("a policy met the target")
  expect (found.shelf, found.chosen.policy, found.chosen.tally) == (start, policy, tally)

  whole = model.tally(start, policy, tea.days)
  expect found.checked.tally.short() == whole.short() - tally.short()
  expect found.chosen.cost == model.cost(terms.costs, tally)
  expect found.checked.cost == model.cost(terms.costs, whole) - found.chosen.cost
}

test "the recommendation is the model's cheapest, and so is its check" (
  small: List<SmallDay>,
  opening_stock: u8,
  target: Target,
) {
  terms = Terms { ..usual, opening_stock: u32(opening_stock), target }
  varied = history(small + small + [SmallDay { demand: 9, delay: 1 }; 2])
  has_one_delay = each(false, true)
  days = varied.map(day => if has_one_delay { Day { ..day, delay: varied[0].delay } } else { day })
  if has_one_delay { expect takes_narrow_lanes(terms, days[..days.size / 2]) }
  expect_the_models_plan(product(terms, days))
}

// These start on any weekday.
test "under a supplier's terms, the recommendation is the model's cheapest" (day_count: u8) {
  first_date = time.Date.from_day_number(Sim.below(3_000_000) - 700_000)
  min_order = u32(Sim.below(sim.one_of([1, 300])))
  terms = Terms {
    ..usual,
    opening_stock: sim.one_of([none, some(u32(Sim.below(200)))]),
    order_days: samples.any_weekdays(),
    delivery_days: samples.any_weekdays(),
    min_order,
    max_order: each(none, some(samples.any_maximum(smallest_order(6, min_order), 200))),
  }

  days = List.filled_by(2 + day_count % 60, _ => Day {
    demand: u32(Sim.below(50)),
    delay: u32(Sim.below(sim.one_of([1, 5]))),
  })

  expect_the_models_plan(Product { name: "tea", terms, first_date, days })
}

test "the checking days have no say" (pairs: List<(SmallDay, Day, Day)>, last: Day) {
  some_pairs = pairs.first_items(30)

  // With no delay on the first day, the shelf starts empty, and so an order is needed.
  start = [Day { demand: 7, delay: 0 }, Day { demand: 7, delay: 40 }]
  choosing_days = start + history(some_pairs.map(pair => pair.0))
  one = product(usual, choosing_days + some_pairs.map(pair => pair.1) + [last, last]).plan(50)
  other = product(usual, choosing_days + some_pairs.map(pair => pair.2) + start).plan(50)
  expect one is :recommended(a) and other is :recommended(b) and a.chosen == b.chosen
}

fn takes_narrow_lanes(terms: Terms, days: [Day]) -> Bool {
  choosing = choosing_on(terms, days)
  narrow.verdict(choosing.shelf, choosing.grid, terms.costs, terms.target, days) is not none
}

// The test above has delays that vary, which the 32 lanes don't take. Here the choosing days have
// one delay, and the checking days may have a demand or a delay that those lanes couldn't hold.
test "the checking days have no say in the 32 lanes" (day_count: u8, any_day: Day) {
  count = 1 + Int(day_count)
  delay = sim.one_of([u16(0), 1, 4, 21])
  terms = Terms {
    ..usual,
    opening_stock: sim.one_of([none, some(u32(0))]),
    target: sim.one_of([Target(80), 95, 100]),
  }

  choosing_days = samples.days(List.filled_by(count, _ => u32(Sim.below(60))), delay: delay)
  expect takes_narrow_lanes(terms, choosing_days)

  checking_days = sim.one_of([
    samples.days(List.filled(count, u32(0)), delay: delay),
    samples.days(List.filled_by(count, _ => u32(Sim.below(600))), delay: delay),
    List.filled(count, any_day),
  ])

  other = product(terms, choosing_days + checking_days).plan(50)
  match product(terms, choosing_days + choosing_days).plan(50) {
    :recommended(found) => expect other is :recommended(again) and again.chosen == found.chosen
    :none_met(best, cause) => expect other == :none_met(best, cause)
    :untested(:no_order_needed) => expect other is :untested(:no_order_needed)
    :untested(:too_little_history) => panic("there are two days or more")
  }
}

// For a target of 100, and no opening stock or maximum. The assumed stock lasts, or some policy is
// never short, unless a later order could overtake the first order day's. Every policy may then be
// left waiting for that one, and the model says whether they all are.
fn expect_shortage_only_if_overtaken(terms: Terms, days: [Day]) {
  tea = product(terms, days)
  (calendar, choosing_days, outcome) = (tea.calendar(), days[..days.size - 1], tea.plan(99))
  start =
    model.shelf(terms.case_size, none, none, calendar, choosing_days) else panic("it can order")
  arrivals = model.arrivals(calendar, choosing_days)
  if start.opening_stock == choosing_days.sum(day => Int(day.demand)) {
    expect outcome is :untested(:no_order_needed)
  } else if arrivals.min() == arrivals[0]
      or choosing_on(terms, choosing_days, calendar).grid
        .policies()
        .any(p => model.tally(start, p, choosing_days).short() == 0) {
    expect outcome is :recommended(found) and found.chosen.tally.short() == 0
  } else {
    expect outcome is :none_met(_, :other)
  }
}

test "with the assumed stock, only an overtaken first order leaves every policy short" (
  case_size: CaseSize,
  costs: Costs,
  small: List<SmallDay>,
  large: Day,
) {
  terms = Terms { case_size, opening_stock: none, costs, target: 100 }
  expect_shortage_only_if_overtaken(terms, history(small) + [large, large])
}

// A maximum may keep every policy short, since it can be less than a day's demand.
test "under a supplier's terms too, only an overtaken first order leaves every policy short" (
  any_terms: Terms,
  small: List<SmallDay>,
  large: Day,
) {
  terms = Terms { ..any_terms, opening_stock: none, target: 100, max_order: none }
  days = history(small) + List.filled(4, large) + samples.days([9, 9, 9, 9], delay: 1)
  expect_shortage_only_if_overtaken(terms, days)
}

test "an empty shelf may have to wait for a late first order, though a later one would be quicker" {
  days = [Day { demand: 0, delay: 2 }] + samples.days([1, 1], delay: 0)
  expect product(usual, days).plan(99) is :none_met(best, :other)
    and (best.supplied, best.demand) == (0, 1)
}

test "an empty shelf and a long delay leave no policy that meets the target" {
  days = samples.days(List.filled(20, u32(5)), delay: 4)
  expect product(Terms { ..usual, opening_stock: 0 }, days).plan(50)
      is :none_met(best, :stock_too_low)
    and (best.supplied, best.demand) == (30, 50)
}

test "one day can't both choose and check" {
  expect product(usual, []).plan(70) is :untested(:too_little_history)
  expect product(usual, samples.days([5], delay: 1)).plan(99) is :untested(:too_little_history)
}

fn expect_the_plain_verdict(choosing: Choosing) {
  expect choosing.verdict() == choosing.plain_verdict()
}

// Few different costs make ties common, and an empty shelf can leave no policy that meets the
// target.
test "narrow lanes reach the plain verdict" (day_count: u8) {
  scale = sim.one_of([2, 9, 60, 400, 6000])
  rates: [choice.Rate] = [0, 0, 0.000_001, 0.003, 0.05, 1, 30, 1_000_000_000]
  terms = Terms {
    case_size: u32(1 + Sim.below(sim.one_of([1, 8, 48]))),
    opening_stock: sim.one_of([none, none, some(u32(0)), some(u32(Sim.below(20 * scale)))]),
    costs: Costs {
      per_order: sim.one_of(rates),
      per_unit_day: sim.one_of(rates),
      per_unit_short: sim.one_of(rates),
    },
    target: sim.one_of([Target(0), 50, 90, 95, 95, 99.99, 100]),
    min_order: u32(Sim.below(sim.one_of([1, 10 * scale]))),
  }

  demands =
    List.filled_by(1 + Int(day_count), _ => u32(Sim.below(sim.one_of([1, scale / 2, scale]))))
  days = samples.days(demands, delay: sim.one_of([u16(0), 1, 3, 10, 21]))
  expect_the_plain_verdict(choosing_on(terms, days))

  smallest = smallest_order(terms.case_size, terms.min_order)
  limited = Terms { ..terms, max_order: samples.any_maximum(smallest, 100 * scale) }
  expect_the_plain_verdict(choosing_on(limited, days))
}

// The claims only cover calls that return, so this is also a search for a panic.
test "any terms reach the plain verdict" (any_terms: Terms, first: Day, rest: List<Day>) {
  // Most suppliers' terms that are drawn would keep a product out of the 32 lanes.
  terms = each(any_terms, Terms { ..any_terms, min_order: 0, max_order: none })
  days = [first] + rest.first_items(40)
  expect_the_plain_verdict(choosing_on(terms, days))

  one_delay = days.map(day => Day { ..day, delay: first.delay })
  expect_the_plain_verdict(choosing_on(terms, one_delay))
}

test "whatever the terms, every tested policy's orders are ones that the supplier takes" (
  terms: Terms,
  small: List<SmallDay>,
  large: Day,
) {
  days = history(small) + List.filled(7, large)
  choosing = choosing_on(terms, days, product(terms, days).calendar())
  policy = sim.one_of(choosing.grid.policies())
  for entry in choosing.shelf.replay(policy, days) {
    if entry.ordered == 0 { continue }
    expect entry.ordered % terms.case_size == 0 and entry.ordered >= terms.min_order
    if terms.max_order is some(most) { expect entry.ordered <= most }
  }
}

// Which policies are worth trying for a product.
import ./choice { Costs }
import ./shelf { CaseSize, Day, Policy }

const usual_points = 24
const high_points = 8
const batch_sizes = 16

// Returns every pairing of a reorder point with a smallest order, from low to high.
pub fn policies(case_size: CaseSize, costs: Costs, days: [Day]) -> List<Policy> {
  require not days.is_empty()

  extra_cases = spread(0, largest_batch(costs, days) / case_size, batch_sizes)
  reorder_points(days).flat_map(reorder_at => extra_cases.map(cases => Policy {
    reorder_at,
    top_up_to: reorder_at + 1 + cases * case_size,
  }))
}

// The highest point covers the worst demand that could come before the next morning's order did.
// Most points stay near the usual demand, so that one freak day doesn't thin them out.
fn reorder_points(days: [Day]) -> List<Int> {
  var longest_delay = 0
  for day in days { longest_delay = max(longest_delay, day.delay) }
  span = min(longest_delay + 1, days.size)
  worst = worst_demand(days, span)
  twice_average = Int(i128(total_demand(days)) * 2 * span / days.size)

  usual = spread(0, min(twice_average, worst * 3 / 4), usual_points)
  usual + spread(usual[usual_points - 1], worst, high_points + 1)[1..]
}

// Twice the textbook economic order quantity, but no more than all the demand.
fn largest_batch(costs: Costs, days: [Day]) -> Int {
  demand = total_demand(days)
  if costs.per_unit_day == 0 { return demand }
  order_to_holding = F64(costs.per_order.units) / F64(costs.per_unit_day.units)
  economic = (2.0 * order_to_holding * F64(demand) / F64(days.size)).sqrt()
  (2.0 * economic).to_int_clamped(0, demand)
}

pub fn total_demand(days: [Day]) -> Int { days.sum(day => Int(day.demand)) }

// Returns the most demand in any `span` days in a row.
fn worst_demand(days: [Day], span: Size) -> Int {
  var window = 0, worst = 0
  for today, day in days {
    window += day.demand
    if today >= span { window -= days[today - span].demand }
    worst = max(worst, window)
  }

  worst
}

// Returns `count` different numbers, evenly spaced from `low` to `high`. If there aren't that many
// between them, it goes on past `high`.
fn spread(low: Int, high: Int, count: Size) -> List<Int> {
  require count >= 2

  width = max(high - low, count - 1)
  List.filled_by(count, step => low + width * step / (count - 1))
}

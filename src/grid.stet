// Which policies are worth trying for a product.
import ./choice { Costs }
import ./shelf { Calendar, CaseSize, Day, Policy, daily, fewest_cases, total_demand }

const usual_points = 24
const high_points = 8
pub const point_count = usual_points + high_points
pub const size_count = 16
pub const policy_count = point_count * size_count

// Every pairing of a reorder point with a smallest order is a policy. Both go from low to high.
pub data Grid {
  case_size: CaseSize,
  reorder_points: [Int; point_count],
  extra_cases: [Int; size_count],
}

pub spec fn is_rising(numbers: [Int]) -> Bool {
  every j, number in numbers {
    number >= 0 and every i in 0..j { numbers[i] < number }
  }
}

// So no two of its policies are the same.
pub spec fn Grid.is_ordered(self) -> Bool { is_rising(@reorder_points) and is_rising(@extra_cases) }

// The policy at this place in the grid's order. Where there's none, any that reaches every minimum
// will do.
pub spec fn Grid.policy_at(self, at: Int) -> Policy {
  opaque

  if not (0 <= at < policy_count) { return Policy { reorder_at: 0, top_up_to: 1 << 56 } }
  reorder_at = @reorder_points[at / size_count]
  top_up_to = reorder_at + 1 + @extra_cases[at % size_count] * @case_size
  if not (0 <= reorder_at < top_up_to <= 1 << 56) {
    return Policy { reorder_at: 0, top_up_to: 1 << 56 }
  }

  Policy { reorder_at, top_up_to }
}

pub fn Grid.of(
  case_size: CaseSize,
  min_order: u32,
  costs: Costs,
  calendar: Calendar,
  days: [Day],
) -> Grid {
  require calendar.can_order(days)
  claim result.case_size == case_size and result.is_ordered()

  // The smallest order reaches the minimum, and wouldn't with a case less.
  spec smallest = (result.extra_cases[0] + 1) * case_size
  claim smallest >= min_order and (smallest == case_size or smallest - case_size < min_order)

  demand = total_demand(days)
  extra_cases = spread<size_count>(
    fewest_cases(case_size, min_order) - 1,
    twice_economic_order(costs, demand, days.size) / case_size,
  )

  Grid { case_size, reorder_points: reorder_points(calendar, days), extra_cases }
}

pub fn Grid.policy(self, point: Int, size: Int) -> Policy {
  claim result == @policy_at(point * size_count + size)

  reorder_at = @reorder_points[point]
  Policy { reorder_at, top_up_to: reorder_at + 1 + @extra_cases[size] * @case_size }
}

// Returns the most that an order can leave on hand and on order, under that policy.
pub fn Grid.highest_position(self, point: Int, size: Int) -> Int {
  @policy(point, size).top_up_to + @case_size - 1
}

// Returns all of the grid's policies, from low to high.
pub fn Grid.policies(self) -> List<Policy> {
  claim result.size == policy_count
  claim every at, policy in result { policy == @policy_at(at) }

  List.filled_by(policy_count, at => @policy(at / size_count, at % size_count))
}

// Returns the average delay of the order days, rounded up, and their longest. Each is a full delay,
// plus the longest wait for an order day.
inline fn delays_to_cover(calendar: Calendar, days: [Day]) -> (Int, Int) {
  // The loop at the end gives the same answer, but only this one is vectorized.
  if calendar == daily {
    var longest: u32 = 0, total = 0
    for day in days {
      longest = max(longest, day.delay)
      total += day.delay
    }

    return (total.ceil_div(days.size), Int(longest))
  }

  var longest = 0, total = 0, count = 0
  for today, day in days {
    if not calendar.order_days.has(today) { continue }
    delay = calendar.full_delay(today, day.delay)
    longest = max(longest, delay)
    total += delay
    count += 1
  }

  gap = calendar.order_days.longest_gap()
  (total.ceil_div(count) + gap, longest + gap)
}

// The highest point covers the worst demand that could come before the next order day's order did.
// Most points stay near the usual demand during the average delay, so that neither one freak day
// nor one late delivery thins them out.
simd fn reorder_points(calendar: Calendar, days: [Day]) -> [Int; point_count] {
  claim is_rising(result)

  (average_delay, longest_delay) = delays_to_cover(calendar, days)
  span = min(average_delay + 1, days.size)
  worst = worst_demand(days, span)
  twice_average = Int(i128(total_demand(days)) * 2 * span / days.size)

  usual: [Int; usual_points] = spread(0, min(twice_average, worst * 3 / 4))
  high: [Int; high_points + 1] = if average_delay < longest_delay {
    worst_if_late = worst_demand(days, min(longest_delay + 1, days.size))
    spread_through(usual[usual_points - 1], worst, worst_if_late)
  } else {
    spread(usual[usual_points - 1], worst)
  }

  var points = [0; point_count]
  points[..usual_points].copy_from(usual)
  points[usual_points..].copy_from(high[1..])
  points
}

// Twice the textbook economic order quantity, but no more than all the demand.
pub fn twice_economic_order(costs: Costs, demand: Int, day_count: Size) -> Int {
  if costs.per_unit_day == 0 { return demand }
  order_to_holding = F64(costs.per_order.units) / F64(costs.per_unit_day.units)
  economic = (2.0 * order_to_holding * F64(demand) / F64(day_count)).sqrt()
  (2.0 * economic).to_int_clamped(0, demand)
}

// Returns the most demand in any `span` days in a row.
fn worst_demand(days: [Day], span: Size) -> Int {
  require span <= days.size

  var window = total_demand(days[..span]), worst = window
  for today in span..days.size {
    window += Int(days[today].demand) - days[today - span].demand
    worst = max(worst, window)
  }

  worst
}

// Returns `count` different numbers, evenly spaced from `low` to `high`. If there aren't that many
// between them, it goes on past `high`.
pub fn spread<count>(low: Int, high: Int) -> [Int; count] {
  require count >= 2
  claim result[0] == low and every j in 0..count {
    every i in 0..j { result[i] < result[j] }
  }

  width = max(high - low, count - 1)
  var numbers = [0; count]
  for step in 0..count { numbers[step] = low + width * step / (count - 1) }

  numbers
}

// Like `spread`, but half of the steps lead up to `middle`, and the rest go on to `high`.
fn spread_through(low: Int, middle: Int, high: Int) -> [Int; high_points + 1] {
  claim result[0] == low and every j in 0..=high_points {
    every i in 0..j { result[i] < result[j] }
  }

  lower: [Int; high_points / 2 + 1] = spread(low, middle)
  upper: [Int; high_points / 2 + 1] = spread(lower[high_points / 2], high)
  var numbers = [0; high_points + 1]
  numbers[..lower.size].copy_from(lower)
  numbers[lower.size..].copy_from(upper[1..])
  numbers
}

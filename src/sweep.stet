// Replays many policies at once, with one in each 32-bit SIMD lane. narrow.stet is faster, for the
// products that suit it.
//
// All lanes see the same demand and the same delay on a given day. So their pending deliveries are
// a ring of rows, with a row for each day of arrival, and no lane has to gather or scatter.
import ./shelf { Day, Policy, Shelf }
import ./tally { Tally }

// One AVX-512 vector, or two of AVX2. With AVX-512, both 8 and 32 were slower.
const lanes = 16
const lane_max = Int(i32.max_value())

type Row = [i32; lanes]

// Returns each policy's totals over `days`.
pub fn sweep(shelf: Shelf, policies: [Policy], days: [Day]) -> List<Tally> {
  tested claim same as one_at_a_time

  // No stock, order or demand can be above `peak`.
  var peak: Int = shelf.opening_stock, longest_delay = 0, demand = 0
  for policy in policies { peak = max(peak, policy.top_up_to + shelf.case_size) }
  for day in days {
    peak = max(peak, day.demand)
    longest_delay = max(longest_delay, day.delay)
    demand += day.demand
  }

  if policies.is_empty() or days.is_empty() or peak > lane_max {
    return one_at_a_time(shelf, policies, days)
  }

  steps = days.map(day => Step {
    demand: i32(day.demand),
    loose_demand: i32(day.demand % shelf.case_size),
    delay: u16(day.delay),
  })

  var ring = List.filled(1 << longest_delay.bit_width(), [i32(0); lanes])
  var tallies = List.filled(policies.size, Tally { demand })
  for first in 0..policies.size by lanes {
    end = min(first + lanes, policies.size)
    ring.fill([0; lanes])
    run_lanes(
      shelf,
      policies[first..end],
      steps,
      lane_max / peak,
      edit ring,
      edit tallies[first..end],
    )
  }

  tallies
}

// For a product whose numbers are too large for a lane.
fn one_at_a_time(shelf: Shelf, policies: [Policy], days: [Day]) -> List<Tally> {
  policies.map(policy => Tally.of(shelf.replay(policy, days)))
}

// A day, as the lanes need it. `loose_demand` is what's left of the demand after whole cases.
data Step { demand: i32, loose_demand: i32, delay: u16 }

// Runs up to a row of policies through all the days, and adds the outcomes to `tallies`.
//
// Nothing here wraps: `sweep` has checked that every level fits in a lane, and the sums move to
// `tallies` after each `block_days` days, before they could overflow. The wrapping operators only
// keep guards out of the loop.
//
// Rounding an order up to whole cases would take a division. Each lane instead tracks `refill`, the
// position that an order would bring it to. Only whole cases are ever on order, so that's the first
// level from `top_up_to` on that has as many loose units as the shelf does.
simd fn run_lanes(
  shelf: Shelf,
  policies: [Policy],
  steps: [Step],
  block_days: Int,
  edit ring: [Row],
  edit tallies: [Tally],
) {
  require 1 <= policies.size <= lanes, tallies.size == policies.size
  require block_days >= 1, ring.size.is_power_of_two()

  case_size = i32(shelf.case_size)
  var reorder_at: Row = [0; lanes], top_up_to: Row = [0; lanes]
  var refill: Row = [0; lanes], refill_if_empty: Row = [0; lanes]
  for k, policy in policies {
    reorder_at[k] = i32(policy.reorder_at)
    top_up_to[k] = i32(policy.top_up_to)
    refill[k] =
      i32(policy.top_up_to + (shelf.opening_stock - policy.top_up_to).floor_mod(case_size))
    refill_if_empty[k] = i32(policy.top_up_to.round_up(case_size))
  }

  var stock: Row = [i32(shelf.opening_stock); lanes]
  var position: Row = [i32(shelf.opening_stock); lanes]
  mask = ring.size - 1
  for start in 0..steps.size by block_days {
    var supplied: Row = [0; lanes], delivered: Row = [0; lanes]
    var orders: Row = [0; lanes], unit_days: Row = [0; lanes]
    for today in start..min(start + block_days, steps.size) {
      step = steps[today]
      due = (today + step.delay) & mask
      var pending = ring[due]
      for k in 0..lanes {
        is_low = position[k] <= reorder_at[k]
        raised = if is_low { refill[k] } else { position[k] }
        pending[k] = pending[k] +% (raised -% position[k])
        orders[k] = orders[k] +% i32(is_low)
        position[k] = raised
      }

      ring[due] = pending
      arrived = replace(edit ring[today & mask], [0; lanes])
      for k in 0..lanes {
        available = stock[k] +% arrived[k]
        sold = min(available, step.demand)
        stock[k] = available -% sold
        position[k] = position[k] -% sold

        lowered = refill[k] -% step.loose_demand
        raised = if lowered < top_up_to[k] { lowered +% case_size } else { lowered }
        refill[k] = if stock[k] == 0 { refill_if_empty[k] } else { raised }

        delivered[k] = delivered[k] +% arrived[k]
        supplied[k] = supplied[k] +% sold
        unit_days[k] = unit_days[k] +% stock[k]
      }
    }

    for k, edit tally in tallies {
      tally.supplied += supplied[k]
      tally.delivered += delivered[k]
      tally.orders += orders[k]
      tally.unit_days += unit_days[k]
      tally.closing = stock[k]
    }
  }
}

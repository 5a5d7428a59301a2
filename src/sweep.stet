// Replays many policies at once, with one in each 32-bit SIMD lane. narrow.stet is faster, for the
// products that suit it.
//
// All lanes see the same demand and the same full delay on a given day. So their pending deliveries
// are a ring of rows, with a row for each day of arrival, and no lane has to gather or scatter.
part proofs/sweep

import ./rules { Replay, is_tally }
import ./shelf { Day, Policy, Shelf, daily }
import ./tally { Tally }

// One AVX-512 vector, or two of AVX2. With AVX-512, both 8 and 32 were slower.
const lanes = 16
const lane_max = Int(i32.max_value())

type Row = [i32; lanes]

// Returns each policy's totals over `days`.
pub fn sweep(shelf: Shelf, policies: [Policy], days: [Day]) -> List<Tally> {
  claim result.size == policies.size
  claim every at, tally in result { is_tally(shelf, policies[at], days, tally) }
  claim if one_at_a_time(shelf, policies, days) returns plain { result == plain }

  // An order that's due after the last day is never delivered, however late it is.
  shortened = days.map(day => Day { ..day, delay: u32(min(day.delay, days.size)) })
  tallies = in_lanes(shelf, policies, shortened)
  prove every at, tally in tallies { is_tally(shelf, policies[at], days, tally) } by {
    rules.ignores_how_late(
      Replay { shelf, policy: policies[at], days },
      Replay { shelf, policy: policies[at], days: shortened },
      days.size,
    )
  }

  tallies
}

fn in_lanes(shelf: Shelf, policies: [Policy], days: [Day]) -> List<Tally> {
  proved require every day in days { day.delay <= days.size }
  claim result.size == policies.size
  claim every at, tally in result { is_tally(shelf, policies[at], days, tally) }

  // No stock, order or demand can be above `peak`.
  var peak: Int = shelf.opening_stock, longest_delay = 0, demand = 0
  for policy in policies { peak = max(peak, policy.top_up_to + shelf.case_size) }

  for at, day in days {
    invariant peak >= shelf.opening_stock and demand == days[..at].sum(each => each.demand)
    invariant every policy in policies { policy.top_up_to + shelf.case_size <= peak }
    invariant every i in 0..at { days[i].demand <= peak and days[i].delay <= longest_delay }
    invariant 0 <= longest_delay <= days.size

    peak = max(peak, day.demand)
    longest_delay = max(longest_delay, day.delay)
    demand += day.demand
  }

  if policies.is_empty() or days.is_empty() or peak > lane_max {
    return one_at_a_time(shelf, policies, days)
  }

  steps = steps_of(shelf, days)

  // When its delay ends, an order may wait six more days for a delivery day.
  if shelf.calendar != daily { longest_delay += 6 }

  var ring = List.filled(1 << longest_delay.bit_width(), [i32(0); lanes])
  var tallies = List.filled(policies.size, Tally { demand })
  for first in 0..policies.size by lanes {
    invariant every at in 0..min(first, policies.size) {
      is_tally(shelf, policies[at], days, tallies[at])
    }

    end = min(first + lanes, policies.size)
    ring.fill([0; lanes])
    run_lanes(
      shelf,
      policies[first..end],
      steps,
      lane_max / peak,
      edit ring,
      edit tallies[first..end],
      proof_only(
        LaneGroup { shelf, policies: policies[first..end], days, peak, ring_size: ring.size }
      ),
    )
  }

  tallies
}

// For a product whose numbers are too large for a lane.
fn one_at_a_time(shelf: Shelf, policies: [Policy], days: [Day]) -> List<Tally> {
  claim result.size == policies.size
  claim every at, tally in result { is_tally(shelf, policies[at], days, tally) }

  policies.map(policy => plain_tally(shelf, policy, days))
}

fn plain_tally(shelf: Shelf, policy: Policy, days: [Day]) -> Tally {
  claim is_tally(shelf, policy, days, result)

  entries = shelf.replay(policy, days)
  proof rules.entries_add_up(Replay { shelf, policy, days }, entries, 0, days.size)
  Tally.of(entries)
}

// A day, as the lanes need it. `loose_demand` is what's left of the demand after whole cases.
data Step { demand: i32, loose_demand: i32, full_delay: u32, is_order_day: Bool }

inline fn steps_of(shelf: Shelf, days: [Day]) -> List<Step> {
  claim result.size == days.size
    and every today, step in result { is_step(shelf, today, days[today], step) }

  var steps = days.map(day => Step {
    demand: i32(day.demand),
    loose_demand: i32(day.demand % shelf.case_size),
    full_delay: day.delay,
    is_order_day: true,
  })

  if shelf.calendar == daily { return steps }
  for today, edit step in steps {
    step.full_delay = u32(shelf.calendar.full_delay(today, days[today].delay))
    step.is_order_day = shelf.calendar.order_days.has(today)
  }

  steps
}

// Runs up to a row of policies through all the days, and adds the outcomes to `tallies`.
//
// `in_lanes` has checked that every level fits in a lane, and the sums move to `tallies` after each
// `block_days` days, before they could overflow. The wrapping operators only keep guards out of the
// loop. The rows are separate locals because, in a record, they were 3% slower with AVX2.
//
// Rounding an order up to whole cases would take a division. Each lane instead tracks `refill`, the
// position that an order would bring it to. Only whole cases are ever on order, so that's the first
// level from `top_up_to` on that has as many loose units as the shelf does. An order that's cut is
// whole cases too, so it leaves that level as it was.
simd fn run_lanes(
  shelf: Shelf,
  policies: [Policy],
  steps: [Step],
  block_days: Int,
  edit ring: [Row],
  edit tallies: [Tally],
  group: ProofOnly<LaneGroup>,
) {
  require 1 <= policies.size <= lanes, tallies.size == policies.size
  require block_days >= 1, ring.size.is_power_of_two()
  proved require group.shelf == shelf
    and group.policies == policies
    and group.ring_size == ring.size
  proved require group.fits() and group.has_steps(steps) and block_days * group.peak <= lane_max
  proved require steps.size > 0 and every row in ring { row == [0; lanes] }
  proved require every tally in tallies {
    tally == Tally { demand: tally.demand } and tally.demand == group.days.sum(day => day.demand)
  }

  // The ring is cleared for each row of policies, which mustn't take longer than the replay itself.
  // A delay is no longer than the history, but then the next delivery day may be six days off.
  proved require ring.size <= 2 * (steps.size + if shelf.calendar == daily { 0 } else { 6 })
  claim every k, tally in tallies { is_tally(shelf, policies[k], group.days, tally) }

  case_size = i32(shelf.case_size)

  // No policy here calls for more than a lane holds, so a larger maximum cuts nothing.
  largest_order = i32(min(shelf.largest_order(), lane_max))
  has_maximum = shelf.max_order is not none
  var reorder_at: Row = [0; lanes], top_up_to: Row = [0; lanes]
  var refill: Row = [0; lanes], refill_if_empty: Row = [0; lanes]
  var stock: Row = [i32(shelf.opening_stock); lanes]
  var position: Row = [i32(shelf.opening_stock); lanes]
  for k, policy in policies {
    spec shelves = Shelves {
      case_size,
      reorder_at,
      top_up_to,
      refill_if_empty,
      refill,
      stock,
      position,
    }

    invariant every lane in 0..k { has_shelf(group.replay(lane), 0, shelves, lane) }

    reorder_at[k] = i32(policy.reorder_at)
    top_up_to[k] = i32(policy.top_up_to)
    refill[k] =
      i32(policy.top_up_to + (shelf.opening_stock - policy.top_up_to).floor_mod(case_size))
    refill_if_empty[k] = i32(policy.top_up_to.round_up(case_size))
    proof first_refills(group.replay(k))
  }

  spec shelves = Shelves {
    case_size,
    reorder_at,
    top_up_to,
    refill_if_empty,
    refill,
    stock,
    position,
  }

  proof starts_empty(group, ring)
  mask = ring.size - 1
  for start in 0..steps.size by block_days {
    // The shelves and the ring carry on from block to block, and only the sums start again.
    invariant group.is_at(
      min(start, steps.size),
      Shelves { ..shelves, refill, stock, position },
      ring,
    )
    invariant every k, tally in tallies {
      tally.demand == (old tallies)[k].demand
        and has_so_far(group.replay(k), min(start, steps.size), tally)
    }

    var supplied: Row = [0; lanes], delivered: Row = [0; lanes]
    var orders: Row = [0; lanes], unit_days: Row = [0; lanes]
    for today in start..min(start + block_days, steps.size) {
      invariant group.is_at(today, Shelves { ..shelves, refill, stock, position }, ring)
      invariant group.has_sums(start, today, Sums { supplied, delivered, orders, unit_days })

      // No day adds more than `peak` to a sum, so those of a block fit in a lane.
      proof mul_monotonic(today + 1 - start, block_days, group.peak)
      prove group.has_step(today, steps[today])
      spec count = group.policies.size
      prove every k in 0..count { day_fits(group.replay(k), start, today, group.peak) } by {
        nothing_wraps(group.replay(k), start, today, group.peak)
      }

      spec ring_before = ring
      step = steps[today]
      due = (today + step.full_delay) & mask
      proof slots(today, step.full_delay, ring.size)
      var pending = ring[due]
      prove every k in 0..count {
        pending[k] == group.replay(k).due(today, today + step.full_delay)
      }

      if step.is_order_day {
        // Cutting in the loop below made a product with no maximum 2% slower.
        var reach = copy refill
        if has_maximum {
          for k in 0..lanes {
            reach[k] = position[k] +% min(refill[k] -% position[k], largest_order)
          }
        }

        for k in 0..lanes {
          is_low = position[k] <= reorder_at[k]
          raised = if is_low { reach[k] } else { position[k] }
          pending[k] = pending[k] +% (raised -% position[k])
          orders[k] = orders[k] +% i32(is_low)
          position[k] = raised
        }
      }

      prove every k in 0..count {
        replay = group.replay(k)
        pending[k] == replay.due(today + 1, today + step.full_delay)
          and position[k] == replay.position(today) + replay.ordered(today)
          and orders[k] == replay.books(today + 1).orders - replay.books(start).orders
      }

      ring[due] = pending
      arrived = replace(edit ring[today & mask], [0; lanes])
      prove every k in 0..count { arrived[k] == group.replay(k).delivered(today) } by {
        rules.order_falls_due(group.replay(k), today, today)
      }

      prove every k in 0..count { has_ring(group.replay(k), today + 1, ring, k) } by {
        ring_turns(group.replay(k), today, ring_before, ring, k)
      }

      prove every k in 0..count {
        replay = group.replay(k)
        stock[k] == replay.stock(today)
          and 0 <= stock[k] + arrived[k] <= position[k]
          and min(stock[k] + arrived[k], Int(step.demand)) == replay.supplied(today)
          and step.loose_demand == replay.day(today).demand % replay.shelf.case_size
      }

      for k in 0..lanes {
        available = stock[k] +% arrived[k]
        sold = min(available, step.demand)
        stock[k] = available -% sold
        position[k] = position[k] -% sold

        lowered = refill[k] -% step.loose_demand
        raised = if lowered < top_up_to[k] { lowered +% case_size } else { lowered }
        refill[k] = if stock[k] == 0 { refill_if_empty[k] } else { raised }

        delivered[k] = delivered[k] +% arrived[k]
        supplied[k] = supplied[k] +% sold
        unit_days[k] = unit_days[k] +% stock[k]
      }

      prove every k in 0..count { stock[k] == group.replay(k).stock(today + 1) }
      prove every k in 0..count { position[k] == group.replay(k).position(today + 1) }
      prove every k in 0..count {
        refill[k] == refill_for(group.replay(k), group.replay(k).stock(today + 1))
      }
    }

    for k, edit tally in tallies {
      tally.supplied += supplied[k]
      tally.delivered += delivered[k]
      tally.orders += orders[k]
      tally.unit_days += unit_days[k]
      tally.closing = stock[k]
    }
  }

  prove every k, tally in tallies { is_tally(shelf, policies[k], group.days, tally) } by {
    rules.demand_adds_up(group.replay(k), 0, steps.size)
  }
}

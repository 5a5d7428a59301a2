// Replays a product's grid in 16-bit lanes, which hold 32 policies where the sweep's hold 16.
//
// That takes levels below 2^15 and one delay for every day, which most products have. A lane keeps
// two running totals: `bought`, the units that have been ordered, and `sold`. Its position is the
// difference. What has arrived is what had been bought `delay` days ago, so a log of that one row
// is all the pending deliveries, and `sold` can't pass it.
//
// `bought` is always whole cases, and `sold` starts at the loose units that are missing from the
// opening stock's last case. So to round an order up to whole cases, a lane just rounds `bought`.
import ./choice { Costs, Target, Trial, Verdict }
import ./grid { Grid, point_count, size_count }
import ./shelf { Day, Shelf }
import ./tally { Tally }

// A *tile* is the policies that share a vector: 8 reorder points, each with 4 order sizes.
const tile_points = 8
const tile_sizes = 4
const lanes = tile_points * tile_sizes
const point_bands = point_count / tile_points
const size_bands = size_count / tile_sizes

type Row = [u16; lanes]
type Sums = [i32; lanes]

// A number up to this can be divided exactly with one 16-bit multiplication.
const level_max = 32_767

// With no more days than this, a lane can count its orders, and its sums fit in an i32.
const days_max = 65_535

// Returns the verdict on every policy of the grid, or none if the product doesn't suit these lanes.
pub fn verdict(shelf: Shelf, grid: Grid, costs: Costs, target: Target, days: [Day]) -> Verdict? {
  course = try Course.of(shelf, grid, days)
  var log = List.filled(days.size + course.delay, [u16(0); lanes])
  var best: Trial? = none, most_supplied = 0
  for size_band in 0..size_bands {
    for point_band in 0..point_bands {
      tile = Tile { first_point: point_band * tile_points, first_size: size_band * tile_sizes }
      totals = course.run(grid, tile, edit log)
      for k in 0..lanes {
        tally = course.tally(totals, k)
        most_supplied = max(most_supplied, tally.supplied)
        if not choice.meets(tally, target) { continue }
        policy = grid.policy(tile.point(k), tile.size(k))
        trial = Trial { policy, tally, cost: costs.total(tally) }
        if best is some(held) and not comes_before(trial, held) { continue }
        best = trial
      }
    }
  }

  if best is some(trial) { return :cheapest(trial) }
  :none_met(Tally { demand: course.demand, supplied: most_supplied })
}

// Tiles aren't run in the grid's order, so a full tie has to be settled by it here.
fn comes_before(trial: Trial, other: Trial) -> Bool { rank(trial) < rank(other) }

fn rank(trial: Trial) -> (i128, Int, Int, Int) {
  (trial.cost, -trial.tally.supplied, trial.policy.reorder_at, trial.policy.top_up_to)
}

data Tile { first_point: Int, first_size: Int }

fn Tile.point(self, lane: Int) -> Int { @first_point + lane / tile_sizes }
fn Tile.size(self, lane: Int) -> Int { @first_size + lane % tile_sizes }

// The days up to `end`, with `demand` the total since the first day. If `sold` could pass its limit
// in them, it `starts_low`: whole cases are first taken off both running totals.
data Stretch { end: Size, demand: Int, starts_low: Bool }

// The most days in a stretch.
const stretch_days = 48

// What every tile of a product has to run through.
data Course {
  case_size: u16,
  opening_stock: u16,
  delay: Size,
  demands: List<u16>,
  demand: Int,
  stretches: List<Stretch>,
}

simd fn Course.of(shelf: Shelf, grid: Grid, days: [Day]) -> Course? {
  first_day = try days.first()
  var highest_demand: u32 = 0, other_delays: u16 = 0
  for day in days {
    highest_demand = max(highest_demand, day.demand)
    other_delays |= day.delay ^ first_day.delay
  }

  // `sold` starts a stretch below one case, and `sold + reorder_at` is what's divided.
  room = level_max - grid.reorder_points[point_count - 1] - shelf.case_size
  peak = max(shelf.opening_stock, grid.highest_position(point_count - 1, size_count - 1))
  if other_delays != 0 or days.size > days_max or peak > level_max or highest_demand > room {
    return none
  }

  demands = days.map(day => u16.wrap(day.demand))
  var stretches = List<Stretch>(), start: Size = 0, total = 0, room_left = room
  while start < days.size {
    var end = min(start + stretch_days, days.size)
    var demand = demands[start..end].sum(units => Int(units))
    while demand > room {
      end -= 1
      demand -= demands[end]
    }

    starts_low = demand > room_left
    room_left = (if starts_low { room } else { room_left }) - demand
    total += demand
    stretches.push(Stretch { end, demand: total, starts_low })
    start = end
  }

  Course {
    case_size: u16(shelf.case_size),
    opening_stock: u16(shelf.opening_stock),
    delay: min(first_day.delay, days.size),
    demands,
    demand: total,
    stretches,
  }
}

// How a tile's policies did.
data Totals { supplied: Sums, unit_days: Sums, orders: Row, closing: Row }

fn Course.tally(self, totals: Totals, lane: Int) -> Tally {
  (supplied, closing) = (Int(totals.supplied[lane]), Int(totals.closing[lane]))
  Tally {
    demand: @demand,
    supplied,
    delivered: supplied + closing - @opening_stock,
    orders: totals.orders[lane],
    unit_days: totals.unit_days[lane],
    closing,
  }
}

// Runs a tile through all the days. `log` is scratch space, with a row for each day of arrival.
simd fn Course.run(self, grid: Grid, tile: Tile, edit log: [Row]) -> Totals {
  case_size = @case_size
  if case_size.is_power_of_two() {
    mask = ~(case_size - 1)
    return @run_rounding(grid, tile, edit log, units => units & mask)
  }

  // The reciprocal is rounded up by less than 1, which can't change the quotient of 15 bits.
  shift = (case_size.bit_width() - 1) & 15
  reciprocal = u16((1 << (16 + shift)).ceil_div(case_size))
  @run_rounding(grid, tile, edit log, units => {
    (u16((u32(units) * u32(reciprocal)) >> 16) >> shift) *% case_size
  })
}

// `whole_cases` rounds units down to whole cases.
//
// Nothing here wraps. `Course.of` has checked that `sold + reorder_at` and every position are at
// most `level_max`, and `bought` is a position above `sold`. The stock is summed for only as many
// days at a time as fit in 16 bits. The wrapping operators only keep guards out of the loops.
inline fn Course.run_rounding(
  self,
  grid: Grid,
  tile: Tile,
  edit log: [Row],
  whole_cases: fn(u16) -> u16,
) -> Totals {
  require log.size == @demands.size + @delay

  // An order raises `bought` to `step` above the whole cases in `sold + reorder_at`.
  var reorder_at: Row = [0; lanes], step: Row = [0; lanes]
  for k in 0..lanes {
    reorder_at[k] = u16(grid.reorder_points[tile.point(k)])
    step[k] = u16((grid.extra_cases[tile.size(k)] + 1) * @case_size)
  }

  peak = max(@opening_stock, grid.highest_position(tile.point(lanes - 1), tile.size(lanes - 1)))
  days_per_sum = Int(u16.max_value()) / peak
  (delay, demands) = (@delay, @demands[..])
  opening_cases = @opening_stock.round_up(@case_size)

  var bought: Row = [opening_cases; lanes], sold: Row = [opening_cases - @opening_stock; lanes]
  var supplied: Sums = [0; lanes], unit_days: Sums = [0; lanes], orders: Row = [0; lanes]
  log[..delay].fill(bought)
  var today: Size = 0
  for stretch in @stretches {
    if stretch.starts_low {
      var cases: Row = [0; lanes]
      for k in 0..lanes {
        cases[k] = whole_cases(sold[k])
        sold[k] = sold[k] -% cases[k]
        bought[k] = bought[k] -% cases[k]
      }

      for edit pending in log[today..today + delay] {
        for k in 0..lanes { pending[k] = pending[k] -% cases[k] }
      }
    }

    sold_before = sold
    while today < stretch.end {
      end = min(today + days_per_sum, stretch.end)
      edit window = log[today..end + delay]
      var held: Row = [0; lanes]
      for at, demand in demands[today..end] {
        for k in 0..lanes {
          needed = sold[k] +% reorder_at[k]
          is_low = bought[k] <= needed
          raised = whole_cases(needed) +% step[k]
          bought[k] = if is_low { raised } else { bought[k] }
          orders[k] = orders[k] +% u16(is_low)
        }

        window[at + delay] = bought
        arrived = window[at]
        for k in 0..lanes {
          sold[k] = min(sold[k] +% demand, arrived[k])
          held[k] = held[k] +% (arrived[k] -% sold[k])
        }
      }

      for k in 0..lanes { unit_days[k] = unit_days[k] +% i32(held[k]) }
      today = end
    }

    for k in 0..lanes { supplied[k] = supplied[k] +% i32(sold[k] -% sold_before[k]) }
  }

  var closing = log[demands.size - 1]
  for k in 0..lanes { closing[k] = closing[k] -% sold[k] }
  Totals { supplied, unit_days, orders, closing }
}

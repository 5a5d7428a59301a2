// Replays a product's grid in 16-bit lanes, which hold 32 policies where the sweep's hold 16.
//
// That takes levels below 2^15, one delay for every day, daily orders and deliveries, and no order
// that has to be cut. A lane keeps two running totals: `bought`, the units that have been ordered,
// and `sold`. Its position is the difference. What has arrived is what had been bought `delay` days
// ago, so a log of that one row is all the pending deliveries, and `sold` can't pass it.
//
// `bought` is always whole cases, and `sold` starts at the loose units that are missing from the
// opening stock's last case. So to round an order up to whole cases, a lane just rounds `bought`.
//
// Shortages and costs only grow. So a tile is stopped as soon as each of its policies is sure to
// miss the target, or to cost more than one that has met it. That changes no verdict.
part proofs/course, proofs/narrow_lanes, proofs/early_stop, proofs/standing

import masks
import ./choice { Costs, Trial, Verdict }
import ./contest { Contest, cost_of, tally_meets_alike }
import ./grid { Grid, twice_economic_order, point_count, policy_count, size_count }
import ./rules { Replay }
import ./shelf { Day, Shelf, daily }
import ./tally { Tally }
import ./target { Target }

// A *tile* is the policies that share a vector: 8 reorder points, each with 4 order sizes.
const tile_points = 8
const tile_sizes = 4
const lanes = tile_points * tile_sizes
const point_bands = point_count / tile_points
const size_bands = size_count / tile_sizes

type Row = [u16; lanes]
type Sums = [i32; lanes]

// A number up to this can be divided exactly with one 16-bit multiplication.
const level_max = 32_767

// With no more days than this, a lane can count its orders, and its sums fit in an i32.
const days_max = 65_535

// Returns the verdict on every policy of the grid, or none if the product doesn't suit these lanes.
pub fn verdict(shelf: Shelf, grid: Grid, costs: Costs, target: Target, days: [Day]) -> Verdict? {
  spec contest = Contest { shelf, grid, days, costs, target }
  proved require grid.is_ordered() and grid.case_size == shelf.case_size
  claim if result is some(found) { contest.has_verdict(found) }

  course = try Course.of(shelf, grid, days)
  var log = course.new_log(), standing = Standing {}
  enough = (course.demand * target.units).ceil_div(10_000)
  tiles = course.tiles(grid, costs)
  proof enough_meets(contest, course, enough)
  for done, tile in tiles {
    // What has been found is real, and no policy of a tile that's done could improve on it.
    invariant standing.is_sound(contest)
    invariant every at in 0..policy_count {
      if any i in 0..done { tiles[i] == tile_of(at) } { standing.has_judged(contest, at) }
    }

    spec before = standing
    bar = standing.bar(costs, enough)
    if course.run(tile, bar, edit log) is some(totals) {
      standing.add_tile(course, tile, totals, grid, costs, target, proof_only(contest))
    }

    prove every at in 0..policy_count {
      if tile_of(at) == tile and not course.heat(tile).clears(lane_of(at), bar) {
        before.has_judged(contest, at)
      }
    } by {
      is_out_of_the_running(contest, course, before, bar, enough, at)
    }
  }

  proof all_are_judged(contest, standing, course.demand)
  if standing.best is some(trial) { return :cheapest(trial) }
  :none_met(Tally { demand: course.demand, supplied: standing.most_supplied })
}

// The best that has been found so far: of the policies that met the target, and in service.
data Standing {
  best: Trial? = none,
  most_supplied: Int = 0,
  best_at: ProofOnly<Int> = proof_only(0),  // its place in the grid's order
}

// Until some policy meets the target, one that only beats the best service counts too.
inline fn Standing.bar(self, costs: Costs, enough: Int) -> Bar {
  most_cost = if @best is some(trial) { Int.of(trial.cost) } else { none }
  Bar { costs, least_supplied: i32(min(enough, @most_supplied + 1)), most_cost }
}

// Takes in each of a finished tile's contenders.
inline fn Standing.add_tile(
  edit self,
  course: Course,
  tile: Tile,
  totals: Totals,
  grid: Grid,
  costs: Costs,
  target: Target,
  contest: ProofOnly<Contest>,
) {
  proved require course.is_for(contest) and course.heat(tile).has_totals(totals)
  proved require contest.grid == grid and contest.costs == costs and contest.target == target
  proved require @is_sound(contest)
  claim @is_sound(contest) and @follows(contest, old self)
  claim every lane in 0..lanes {
    if has_bit(totals.contenders, lane) { @has_judged(contest, tile.place(lane)) }
  }

  var contenders = u64(totals.contenders)
  while contenders != 0 {
    invariant contenders <= u32.max_value() and @is_sound(contest) and @follows(contest, old self)
    invariant every lane in 0..lanes {
      if has_bit(totals.contenders, lane) and not has_bit(contenders, lane) {
        @has_judged(contest, tile.place(lane))
      }
    }

    lane = masks.first_set_bit(contenders)
    contenders = masks.clear_first_set_bit(contenders)
    tally = course.tally(totals, lane)
    proof lane_has_tally(contest, course, tile, totals, lane, tally)
    @add(tile.point(lane), tile.size(lane), tally, grid, costs, target, contest)
  }
}

inline fn Standing.add(
  edit self,
  point: Int,
  size: Int,
  tally: Tally,
  grid: Grid,
  costs: Costs,
  target: Target,
  contest: ProofOnly<Contest>,
) {
  spec at = point * size_count + size
  proved require 0 <= point < point_count and 0 <= size < size_count and is_in_order(grid)
  proved require contest.grid == grid and contest.costs == costs and contest.target == target
  proved require @is_sound(contest) and contest.replay(at).has_totals(0, contest.days.size, tally)
  claim @is_sound(contest) and @follows(contest, old self) and @has_judged(contest, at)

  @most_supplied = max(@most_supplied, tally.supplied)
  if not choice.meets(tally, target) { return }
  trial = Trial { policy: grid.policy(point, size), tally, cost: costs.total(tally) }

  if @best is some(held) {
    proof ranks_alike(contest, @best_at, held, at, trial)
    if rank(held) < rank(trial) { return }
  }

  @best = trial
  @best_at = proof_only(at)
}

// Tiles aren't run in the grid's order, so a full tie has to be settled by it here.
fn rank(trial: Trial) -> (i128, Int, Int, Int) {
  (trial.cost, -trial.tally.supplied, trial.policy.reorder_at, trial.policy.top_up_to)
}

// What a policy has to do to matter. `most_cost` is in millionths.
data Bar { costs: Costs, least_supplied: i32 = 0, most_cost: Int? = none }

// Costs are estimated in floats, so they only rule policies out. Those that are left are compared
// exactly. Each step of an estimate rounds by at most 2^-24, and there are fewer than 16 in a row.
const rounding_margin: F32 = 1.0001

// The least that a unit can cost to order, if no order is above `largest_order`.
inline fn Bar.per_unit_ordered(self, largest_order: i32) -> F32 {
  F32(@costs.per_order.units) / F32(largest_order)
}

// Returns false only if these figures, and `to_order` more units, are sure to cost too much.
inline fn Bar.may_afford(
  self,
  orders: i32,
  unit_days: i32,
  short: i32,
  to_order: i32,
  per_unit_ordered: F32,
) -> Bool {
  least_cost = F32(orders) * F32(@costs.per_order.units)
    + F32(unit_days) * F32(@costs.per_unit_day.units)
    + F32(short) * F32(@costs.per_unit_short.units)
    + F32(to_order) * per_unit_ordered
  least_cost <= if @most_cost is some(most) { F32(most) * rounding_margin } else { F32.infinity() }
}

data Tile { point_band: Int, size_band: Int }
  where 0 <= point_band < point_bands and 0 <= size_band < size_bands

fn Tile.point(self, lane: Int) -> Int { @point_band * tile_points + lane / tile_sizes }
fn Tile.size(self, lane: Int) -> Int { @size_band * tile_sizes + lane % tile_sizes }

// The days up to `end`, with `demand` the total since the first day. After each stretch, a tile is
// measured against the bar, and whole cases are taken off its running totals to keep them small.
data Stretch { end: Size, demand: Int }

// The most days in a stretch.
const stretch_days = 64

// What every tile of a product has to run through.
type Course {
  case_size: u16,
  reciprocal: u16,  // 2^(16 + shift) / case_size, unless that's a power of two
  shift: u8,
  opening_stock: u16,
  reorder_points: [Row; point_bands],
  steps: [Row; size_bands],
  delay: Size,
  demands: List<u16>,
  highest_demand: u16,
  demand: Int,
  stretches: List<Stretch>,
  days_per_sum: Int,  // how many days' stock can be summed in 16 bits
  source: ProofOnly<Source>,
}
  claim @source.suits(@delay, @highest_demand)
  claim @case_size == @source.shelf.case_size and @opening_stock == @source.shelf.opening_stock
  claim @case_size.is_power_of_two() or is_reciprocal(@reciprocal, @shift, @case_size)
  claim has_points(@source.grid, @reorder_points) and has_steps(@source.grid, @steps)
  claim has_demands(@source.days, @demands) and @demand == demand_before(@demands, @demands.size)
  claim are_stretches(@stretches, @demands, @demands.size, @source.room())
  claim @days_per_sum >= 1 and @days_per_sum * @source.peak() <= u16.max_value()

simd fn Course.of(shelf: Shelf, grid: Grid, days: [Day]) -> Course? {
  proved require grid.is_ordered() and grid.case_size == shelf.case_size
  claim if result is some(course) { course.source == Source { shelf, grid, days } }

  if shelf.calendar != daily { return none }

  first_day = try days.first()
  var highest_demand: u32 = 0, other_delays: u32 = 0
  for at, day in days {
    invariant every i in 0..at { days[i].demand <= highest_demand }
    invariant if other_delays == 0 {
      every i in 0..at { days[i].delay == first_day.delay }
    }

    highest_demand = max(highest_demand, day.demand)
    other_delays |= day.delay ^ first_day.delay
  }

  // `sold` starts a stretch below one case, and `sold + reorder_at` is what's divided.
  room = level_max - grid.reorder_points[point_count - 1] - shelf.case_size
  highest_position = grid.highest_position(point_count - 1, size_count - 1)
  peak = max(shelf.opening_stock, highest_position)
  if other_delays != 0 or days.size > days_max or peak > level_max or highest_demand > room {
    return none
  }

  // No order is larger than the position that it leaves, so only a lower maximum can cut one.
  if shelf.max_order is some(most) and most < highest_position { return none }

  demands = days.map(day => u16.wrap(day.demand))
  stretches = stretches_of(demands, room)

  // Each stretch moves every pending delivery, which mustn't take longer than the replay itself.
  delay = min(first_day.delay, days.size)
  if (stretches.size - 1) * delay > 8 * days.size { return none }

  (reciprocal, shift) = reciprocal_of(u16(shelf.case_size))
  Course {
    case_size: u16(shelf.case_size),
    reciprocal,
    shift,
    opening_stock: u16(shelf.opening_stock),
    reorder_points: point_rows(grid),
    steps: step_rows(grid),
    delay,
    demands,
    highest_demand: u16(highest_demand),
    demand: stretches[stretches.size - 1].demand,
    stretches,
    days_per_sum: Int(u16.max_value()) / peak,
    source: proof_only(Source { shelf, grid, days }),
  }
}

// Cuts the days into stretches, none of which has more demand than `room`.
inline fn stretches_of(demands: [u16], room: Int) -> List<Stretch> {
  proved require every units in demands { units <= room }
  claim are_stretches(result, demands, demands.size, room)

  var stretches = List<Stretch>(), start: Size = 0, total = 0
  while start < demands.size {
    invariant start <= demands.size and total == demand_before(demands, start)

    var end = min(start + stretch_days, demands.size)
    var demand = demands[start..end].sum(units => Int(units))
    while demand > room {
      invariant start < end <= min(start + stretch_days, demands.size)
      invariant demand == demands[start..end].sum(units => Int(units))

      end -= 1
      demand -= demands[end]
    }

    proof demand_between(demands, start, end)
    total += demand
    stretches.push(Stretch { end, demand: total })
    start = end
  }

  stretches
}

inline fn point_rows(grid: Grid) -> [Row; point_bands] {
  claim has_points(grid, result)

  var rows = [[u16(0); lanes]; point_bands]
  for point, reorder_at in grid.reorder_points {
    invariant every band in 0..point_bands {
      every lane in 0..lanes {
        if point_in(band, lane) < point {
          rows[band][lane] == grid.reorder_points[point_in(band, lane)]
        }
      }
    }

    rows[point / tile_points].chunk(point % tile_points, tile_sizes).fill(u16(reorder_at))
  }

  rows
}

inline fn step_rows(grid: Grid) -> [Row; size_bands] {
  claim has_steps(grid, result)

  var rows = [[u16(0); lanes]; size_bands]
  for size, extra_cases in grid.extra_cases {
    invariant every band in 0..size_bands {
      every lane in 0..lanes {
        if size_in(band, lane) < size { rows[band][lane] == step_of(grid, size_in(band, lane)) }
      }
    }

    step = u16((extra_cases + 1) * grid.case_size)
    spec before = rows
    for point in 0..tile_points {
      invariant every band in 0..size_bands {
        every lane in 0..lanes {
          rows[band][lane]
            == if size_in(band, lane) == size and lane / tile_sizes < point {
              step
            } else {
              before[band][lane]
            }
        }
      }

      rows[size / tile_sizes][point * tile_sizes + size % tile_sizes] = step
    }
  }

  rows
}

// The reciprocal is rounded up by less than 1, which can't change the quotient of 15 bits.
inline fn reciprocal_of(case_size: u16) -> (u16, u8) {
  require 1 <= case_size <= level_max
  claim case_size.is_power_of_two() or is_reciprocal(result.0, result.1, case_size)

  shift = case_size.bit_width() - 1
  if case_size.is_power_of_two() { return (0, u8(shift)) }
  (u16((1 << (16 + shift)).ceil_div(case_size)), u8(shift))
}

// Returns scratch space for `run`, with a row for each day on which a stretch's orders can arrive.
fn Course.new_log(self) -> List<Row> { List.filled(stretch_days + @delay, [u16(0); lanes]) }

// For each of four bands, all four from the nearest to the furthest.
const nearest_bands = [[0, 1, 2, 3], [1, 2, 0, 3], [2, 3, 1, 0], [3, 2, 1, 0]]

// Returns every tile. The sooner a cheap policy is found, the sooner other tiles can be stopped, so
// they start from the textbook's: reorder at a delay's demand, and order the economic quantity.
fn Course.tiles(self, grid: Grid, costs: Costs) -> [Tile; point_bands * size_bands] {
  claim every at in 0..policy_count {
    any i in 0..result.size { result[i] == tile_of(at) }
  }

  delay_demand = @demand * @delay / @demands.size
  likely_cases = twice_economic_order(costs, @demand, @demands.size) / 2 / @case_size
  point = max(grid.reorder_points.count(point => point <= delay_demand) - 1, 0)
  size = max(grid.extra_cases.count(cases => cases <= likely_cases) - 1, 0)
  var tiles = [Tile { point_band: 0, size_band: 0 }; point_bands * size_bands]
  (sizes, points) = (nearest_bands[size / tile_sizes], nearest_bands[point / tile_points])
  for at, edit tile in tiles {
    tile = Tile { point_band: points[at % point_bands], size_band: sizes[at / point_bands] }
  }

  proof every_tile_is_listed(tiles, points, sizes)
  tiles
}

// How a tile's policies did. `contenders` has a bit for each that may have cleared the bar.
data Totals { supplied: Sums, unit_days: Sums, orders: Row, closing: Row, contenders: u32 }

fn Course.tally(self, totals: Totals, lane: Int) -> Tally {
  (supplied, closing) = (Int(totals.supplied[lane]), Int(totals.closing[lane]))
  Tally {
    demand: @demand,
    supplied,
    delivered: supplied + closing - @opening_stock,
    orders: totals.orders[lane],
    unit_days: totals.unit_days[lane],
    closing,
  }
}

// Runs a tile through the days, or returns none once no policy of it can clear the bar.
simd fn Course.run(self, tile: Tile, bar: Bar, edit log: [Row]) -> Totals? {
  spec heat = @heat(tile)
  proved require bar.least_supplied >= 0
  claim if result is some(totals) { heat.has_totals(totals) }
  claim every lane in 0..lanes {
    if heat.clears(lane, bar) { result is some(totals) and has_bit(totals.contenders, lane) }
  }

  case_size = @case_size
  if case_size.is_power_of_two() {
    mask = ~(case_size - 1)
    prove every units: u16 { units & mask == units - units % case_size } by {
      mask_rounds(units, case_size)
    }

    return @run_rounding(tile, bar, edit log, units => units & mask)
  }

  (reciprocal, shift) = (@reciprocal, Int(@shift & 15))
  prove every units: u16 {
    if units <= level_max {
      by_reciprocal(units, case_size, reciprocal, shift) == units - units % case_size
    }
  } by {
    reciprocal_rounds(units, case_size, reciprocal, shift)
  }

  @run_rounding(tile, bar, edit log, units => by_reciprocal(units, case_size, reciprocal, shift))
}

inline fn by_reciprocal(units: u16, case_size: u16, reciprocal: u16, shift: Int) -> u16 {
  require 0 <= shift <= 15

  (u16((u32(units) * u32(reciprocal)) >> 16) >> shift) *% case_size
}

// A tile's shelves, with one in each lane. An order raises `bought` to `step` above the whole cases
// in `sold + reorder_at`.
//
// Nothing that changes them wraps. `Course.of` has checked that `sold + reorder_at` and every
// position are at most `level_max`, and `bought` is a position above `sold`. The stock is summed
// for only as many days at a time as fit in 16 bits. The wrapping operators only keep guards out of
// the loops.
data Shelves {
  reorder_at: Row,
  step: Row,
  bought: Row,
  sold: Row,
  orders: Row = [0; lanes],
  supplied: Sums = [0; lanes],
  unit_days: Sums = [0; lanes],
}

// `whole_cases` rounds units down to whole cases.
inline fn Course.run_rounding(
  self,
  tile: Tile,
  bar: Bar,
  edit log: [Row],
  whole_cases: fn(u16) -> u16,
) -> Totals? {
  require log.size == stretch_days + @delay
  spec heat = @heat(tile)
  proved require rounds_down(whole_cases, @case_size)
  proved require bar.least_supplied >= 0
  claim if result is some(totals) { heat.has_totals(totals) }
  claim every lane in 0..lanes {
    if heat.clears(lane, bar) { result is some(totals) and has_bit(totals.contenders, lane) }
  }

  opening_cases = @opening_stock.round_up(@case_size)
  var shelves = Shelves {
    reorder_at: @reorder_points[tile.point_band],
    step: @steps[tile.size_band],
    bought: [opening_cases; lanes],
    sold: [opening_cases - @opening_stock; lanes],
  }

  // After the first day, the position is less than a day's demand below the reorder point when an
  // order is placed. That limits its size, so each unit that's yet to be ordered has a least cost.
  var per_unit_ordered = [F32(0); lanes]
  catch_up = i32(whole_cases(@highest_demand))
  for k in 0..lanes {
    per_unit_ordered[k] = bar.per_unit_ordered(i32(shelves.step[k]) +% catch_up)
  }

  (delay, demands, days_per_sum) = (@delay, @demands[..], @days_per_sum)
  log[..delay].fill(shelves.bought)
  proof heat_starts(self, tile, shelves, log)
  prove heat.has_order_costs(bar, per_unit_ordered)

  var today: Size = 0, contenders: u32 = 0, closing: Row = [0; lanes]
  for at, stretch in @stretches {
    invariant today == start_of(@stretches, at) and heat.is_at(today, today, shelves, log)
    invariant heat.has_supplied(today, shelves) and (at == 0 or heat.has_closing(today, closing))

    start = today
    shelves.run_stretch(
      demands,
      start,
      stretch.end,
      days_per_sum,
      delay,
      edit log,
      whole_cases,
      proof_only(heat),
    )
    today = stretch.end

    contenders = shelves.contenders(
      bar,
      per_unit_ordered,
      stretch,
      @demand,
      proof_only(heat),
      proof_only(start),
    )
    if contenders == 0 { return none }
    closing = shelves.end_stretch(start, today, delay, edit log, whole_cases, proof_only(heat))
  }

  Totals {
    supplied: shelves.supplied,
    unit_days: shelves.unit_days,
    orders: shelves.orders,
    closing,
    contenders,
  }
}

// Runs the days from `start` up to `end`. The log's first row is for day `start`.
inline fn Shelves.run_stretch(
  edit self,
  demands: [u16],
  start: Size,
  end: Size,
  days_per_sum: Int,
  delay: Size,
  edit log: [Row],
  whole_cases: fn(u16) -> u16,
  heat: ProofOnly<Heat>,
) {
  proved require heat.is_stretch(start, end) and rounds_down(whole_cases, heat.case_size())
  proved require heat.demands == demands and heat.delay == delay
  proved require days_per_sum >= 1 and days_per_sum * heat.peak() <= u16.max_value()
  proved require heat.is_at(start, start, self, log) and heat.has_supplied(start, self)
  claim heat.is_at(start, end, self, log) and heat.has_supplied(end, self)

  sold_before = @sold
  var today = start
  while today < end {
    invariant start <= today <= end and heat.is_at(start, today, self, log)

    next = min(today + days_per_sum, end)
    proof block_fits(heat, start, today, next, end, days_per_sum)
    held = @run_days(
      demands[today..next],
      delay,
      edit log[today - start..next - start + delay],
      whole_cases,
      heat,
      proof_only(start),
      proof_only(today),
    )
    for k in 0..lanes { @unit_days[k] = @unit_days[k] +% i32(held[k]) }
    prove every k in 0..lanes { @unit_days[k] == heat.replay(k).books(next).unit_days } by {
      totals_fit(heat, k, next)
    }

    today = next
  }

  for k in 0..lanes {
    @supplied[k] = @supplied[k] +% i32(@sold[k] -% sold_before[k])
  }

  prove every k in 0..lanes { @supplied[k] == heat.replay(k).books(end).supplied } by {
    totals_fit(heat, k, end)
    rules.totals_grow(heat.replay(k), start, end)
  }
}

// Runs some days of a stretch, and returns the sum of their closing stocks. `window` is the log
// from the first of them on.
inline fn Shelves.run_days(
  edit self,
  demands: [u16],
  delay: Size,
  edit window: [Row],
  whole_cases: fn(u16) -> u16,
  heat: ProofOnly<Heat>,
  start: ProofOnly<Int>,
  first: ProofOnly<Int>,
) -> Row {
  require window.size == demands.size + delay
  spec end = first + demands.size
  proved require heat.is_block(start, first, end) and rounds_down(whole_cases, heat.case_size())
  proved require heat.delay == delay
    and every at, units in demands { heat.demands.get(first + at) == units }
  proved require heat.has_levels(start, first, self) and heat.has_log(start, first, delay, window)
  claim heat.has_levels(start, end, self) and heat.has_log(start, first, window.size, window)
  claim heat.has_held(first, end, result)
  claim @supplied == old @supplied and @unit_days == old @unit_days

  // As fields, these rows would be stored on every day, where locals stay in registers.
  (reorder_at, step) = (@reorder_at, @step)
  var bought = @bought, sold = @sold, orders = @orders, held: Row = [0; lanes]
  for at, demand in demands {
    spec today = first + at

    invariant heat.has_levels(start, today, Shelves { ..self, bought, sold, orders })
    invariant heat.has_log(start, first, at + delay, window)
    invariant heat.has_held(first, today, held)

    prove every k in 0..lanes { day_fits(heat, k, start, first, today) } by {
      nothing_wraps(heat, k, start, first, today, end)
    }

    for k in 0..lanes {
      needed = sold[k] +% reorder_at[k]
      is_low = bought[k] <= needed
      raised = whole_cases(needed) +% step[k]
      bought[k] = if is_low { raised } else { bought[k] }
      orders[k] = orders[k] +% u16(is_low)
    }

    prove every k in 0..lanes {
      bought[k] == heat.bought(k, start, today + 1)
        and orders[k] == heat.replay(k).books(today + 1).orders
    }

    window[at + delay] = bought
    arrived = window[at]
    for k in 0..lanes {
      sold[k] = min(sold[k] +% demand, arrived[k])
      held[k] = held[k] +% (arrived[k] -% sold[k])
    }
  }

  (@bought, @sold, @orders) = (bought, sold, orders)
  held
}

// Returns a bit for each lane that may yet clear the bar, at the end of `stretch`.
inline fn Shelves.contenders(
  self,
  bar: Bar,
  per_unit_ordered: [F32; lanes],
  stretch: Stretch,
  whole_demand: Int,
  heat: ProofOnly<Heat>,
  start: ProofOnly<Int>,
) -> u32 {
  spec today = stretch.end
  proved require heat.is_stretch(start, today) and heat.has_order_costs(bar, per_unit_ordered)
  proved require heat.has_levels(start, today, self) and heat.has_supplied(today, self)
  proved require heat.has_unit_days(today, self) and bar.least_supplied >= 0
  proved require stretch.demand == demand_before(heat.demands, today)
  proved require whole_demand == demand_before(heat.demands, heat.demands.size)
  claim heat.has_contenders(bar, result)

  (demand_so_far, most_short) = (i32(stretch.demand), i32(whole_demand - bar.least_supplied))
  prove every k in 0..lanes {
    if heat.clears(k, bar) {
      @may_clear(k, bar, per_unit_ordered[k], demand_so_far, most_short)
    }
  } by {
    is_never_dropped(heat, k, start, today, self, bar, demand_so_far, most_short)
  }

  masks.bitmask_x32(k => @may_clear(k, bar, per_unit_ordered[k], demand_so_far, most_short))
}

inline fn Shelves.may_clear(
  self,
  k: masks.Lane32,
  bar: Bar,
  per_unit_ordered: F32,
  demand_so_far: i32,
  most_short: i32,
) -> Bool {
  short = demand_so_far -% @supplied[k]
  to_order = max(bar.least_supplied -% @supplied[k] -% i32(@bought[k] -% @sold[k]), 0)
  (short <= most_short)
    & bar.may_afford(i32(@orders[k]), @unit_days[k], short, to_order, per_unit_ordered)
}

// Takes whole cases off the running totals, and moves the pending deliveries to the top of the log.
// Returns the closing stock.
inline fn Shelves.end_stretch(
  edit self,
  start: Size,
  end: Size,
  delay: Size,
  edit log: [Row],
  whole_cases: fn(u16) -> u16,
  heat: ProofOnly<Heat>,
) -> Row {
  proved require heat.is_stretch(start, end) and rounds_down(whole_cases, heat.case_size())
  proved require heat.delay == delay and heat.is_at(start, end, self, log)
  claim heat.is_at(end, end, self, log) and heat.has_closing(end, result)
  claim @supplied == old @supplied

  prove every k in 0..lanes { end_fits(heat, k, start, end) } by {
    stretch_ends(heat, k, start, end)
  }

  arrived = log[end - start - 1]
  var cases: Row = [0; lanes], closing: Row = [0; lanes]
  for k in 0..lanes {
    closing[k] = arrived[k] -% @sold[k]
    cases[k] = whole_cases(@sold[k])
    @sold[k] = @sold[k] -% cases[k]
    @bought[k] = @bought[k] -% cases[k]
  }

  prove every k in 0..lanes {
    cases[k] == taken_off(heat.replay(k), end) - taken_off(heat.replay(k), start)
  }

  prove heat.has_levels(end, end, self) and heat.has_closing(end, closing)
  for at in 0..delay {
    var pending = log[end - start + at]
    for k in 0..lanes { pending[k] = pending[k] -% cases[k] }
    prove every k in 0..lanes { pending[k] == heat.arrived(k, end, end + at) } by {
      pending_moves(heat, k, start, end, end + at)
    }

    log[at] = pending
  }

  closing
}

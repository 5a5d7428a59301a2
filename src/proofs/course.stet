// What a Course holds, in terms of the product that it was made from.
part of narrow

spec data Source { shelf: Shelf, grid: Grid, days: List<Day> }

// The most demand that a stretch may have.
spec fn Source.room(self) -> Int {
  level_max - @grid.reorder_points[point_count - 1] - @shelf.case_size
}

// The highest that any policy's position can be.
spec fn Source.peak(self) -> Int { max(@shelf.opening_stock, @highest_position()) }

// The highest that an order can leave it.
spec fn Source.highest_position(self) -> Int {
  @grid.reorder_points[point_count - 1] + step_of(@grid, size_count - 1)
}

// A delay past the last day may as well be the number of days.
spec fn has_one_delay(days: [Day], delay: Int) -> Bool {
  every day in days { min(Int(day.delay), days.size) == delay }
}

spec fn Source.suits(self, delay: Int, highest_demand: Int) -> Bool {
  @grid.is_ordered()
    and @grid.case_size == @shelf.case_size
    and 1 <= @days.size <= days_max
    and @peak() <= level_max
    and @shelf.calendar == daily
    and (@shelf.max_order is not some(most) or most >= @highest_position())
    and has_one_delay(@days, delay)
    and highest_demand <= @room()
    and every day in @days { day.demand <= highest_demand }
}

spec fn point_in(band: Int, lane: Int) -> Int { band * tile_points + lane / tile_sizes }
spec fn size_in(band: Int, lane: Int) -> Int { band * tile_sizes + lane % tile_sizes }

spec fn step_of(grid: Grid, size: Int) -> Int {
  ((grid.extra_cases.get(size) else 0) + 1) * grid.case_size
}

spec fn has_points(grid: Grid, rows: [Row; point_bands]) -> Bool {
  every band in 0..point_bands {
    every lane in 0..lanes {
      rows[band][lane] == grid.reorder_points[point_in(band, lane)]
    }
  }
}

spec fn has_steps(grid: Grid, rows: [Row; size_bands]) -> Bool {
  every band in 0..size_bands {
    every lane in 0..lanes { rows[band][lane] == step_of(grid, size_in(band, lane)) }
  }
}

spec fn has_demands(days: [Day], demands: [u16]) -> Bool {
  demands.size == days.size and every at, day in days { demands[at] == day.demand }
}

spec fn demand_before(demands: [u16], day: Int) -> Int {
  opaque

  if 0 <= day <= demands.size { demands[..day].sum(units => Int(units)) } else { 0 }
}

proof fn demand_between(demands: [u16], start: Int, end: Int) {
  require 0 <= start <= end <= demands.size
  claim demand_before(demands, end)
    == demand_before(demands, start) + demands[start..end].sum(units => Int(units))
}

// The day on which stretch `at` starts.
spec fn start_of(stretches: [Stretch], at: Int) -> Int { stretches.get(at - 1)?.end else 0 }

// The stretches cover the first `count` days.
spec fn are_stretches(stretches: [Stretch], demands: [u16], count: Int, room: Int) -> Bool {
  start_of(stretches, stretches.size) == count and every at, stretch in stretches {
    start = start_of(stretches, at)
    start < stretch.end <= min(start + stretch_days, count)
      and stretch.demand == demand_before(demands, stretch.end)
      and stretch.demand - demand_before(demands, start) <= room
  }
}

spec fn is_reciprocal(reciprocal: Int, shift: Int, case_size: Int) -> Bool {
  0 <= shift <= 14
    and 1 <= case_size <= 2 << shift
    and 0 <= reciprocal * case_size - (65_536 << shift) < case_size
}

// Why the best of the contenders is the best of all the grid's policies.
part of narrow

spec fn tile_of(at: Int) -> Tile {
  if not (0 <= at < policy_count) { return Tile { point_band: 0, size_band: 0 } }
  Tile { point_band: at / size_count / tile_points, size_band: at % size_count / tile_sizes }
}

spec fn lane_of(at: Int) -> Int {
  claim if 0 <= at < policy_count { 0 <= result < lanes and tile_of(at).place(result) == at }

  at / size_count % tile_points * tile_sizes + at % tile_sizes
}

proof fn every_tile_is_listed(
  tiles: [Tile; point_bands * size_bands],
  points: [Int; 4],
  sizes: [Int; 4],
) {
  require every band in 0..4 { points.has(band) and sizes.has(band) }
  require every at, tile in tiles {
    tile.point_band == points[at % point_bands] and tile.size_band == sizes[at / point_bands]
  }

  claim every at in 0..policy_count {
    any i in 0..tiles.size { tiles[i] == tile_of(at) }
  }
}

spec fn Course.is_for(self, contest: Contest) -> Bool {
  @source == Source { shelf: contest.shelf, grid: contest.grid, days: contest.days }
}

// What it has found is true of some policy.
spec fn Standing.is_sound(self, contest: Contest) -> Bool {
  (if @best is some(trial) {
    0 <= @best_at < policy_count and contest.has_trial(@best_at, trial) and contest.meets(@best_at)
  })
    and @most_supplied >= 0
    and (@most_supplied == 0
      or any at in 0..policy_count { contest.outcome(at).supplied == @most_supplied })
}

// This policy can't change the verdict any more.
spec fn Standing.has_judged(self, contest: Contest, at: Int) -> Bool {
  if @best is none {
    not contest.meets(at) and contest.outcome(at).supplied <= @most_supplied
  } else {
    not (contest.meets(at) and contest.beats(at, @best_at))
  }
}

spec fn Standing.follows(self, contest: Contest, earlier: Standing) -> Bool {
  every at in 0..policy_count {
    if earlier.has_judged(contest, at) { @has_judged(contest, at) }
  }
}

// The grid's order is that of its policies' settings.
spec fn is_in_order(grid: Grid) -> Bool {
  opaque

  grid.is_ordered()
    and grid.reorder_points[point_count - 1] + step_of(grid, size_count - 1) <= level_max
}

proof fn settings_rise(grid: Grid, one: Int, other: Int) {
  require is_in_order(grid), 0 <= one < other < policy_count

  spec low = grid.policy_at(one)
  spec high = grid.policy_at(other)
  claim low.reorder_at < high.reorder_at
    or (low.reorder_at == high.reorder_at and low.top_up_to < high.top_up_to)
}

proof fn ranks_alike(contest: Contest, held_at: Int, held: Trial, at: Int, trial: Trial) {
  require is_in_order(contest.grid), 0 <= held_at < policy_count, 0 <= at < policy_count
  require contest.has_trial(held_at, held), contest.has_trial(at, trial)
  claim (rank(held) < rank(trial)) == contest.beats(held_at, at)

  if held_at < at { settings_rise(contest.grid, held_at, at) }
  if at < held_at { settings_rise(contest.grid, at, held_at) }
}

proof fn lane_is_entered(contest: Contest, course: Course, tile: Tile, lane: Int) {
  require course.is_for(contest), 0 <= lane < lanes

  spec heat = course.heat(tile)
  spec at = tile.place(lane)
  claim heat.replay(lane) == contest.replay(at) and course.demands.size == contest.days.size
  claim contest.outcome(at).demand == course.demand
  claim 0 <= contest.outcome(at).supplied <= course.demand

  demand_agrees(heat, lane, course.demands.size)
  rules.totals_grow(heat.replay(lane), 0, course.demands.size)
}

proof fn lane_has_tally(
  contest: Contest,
  course: Course,
  tile: Tile,
  totals: Totals,
  lane: Int,
  tally: Tally,
) {
  require course.is_for(contest), course.heat(tile).has_totals(totals), 0 <= lane < lanes
  require tally == course.tally(totals, lane)
  claim contest.replay(tile.place(lane)).has_totals(0, contest.days.size, tally)
  claim is_in_order(contest.grid)

  lane_is_entered(contest, course, tile, lane)
  rules.totals_balance(contest.replay(tile.place(lane)), contest.days.size)
}

spec fn is_enough(contest: Contest, demand: Int, enough: Int) -> Bool {
  every at in 0..policy_count {
    books = contest.outcome(at)
    books.demand == demand
      and books.supplied >= 0
      and contest.meets(at) == (books.supplied >= enough)
  }
}

proof fn enough_meets(contest: Contest, course: Course, enough: Int) {
  require course.is_for(contest),
    0 <= enough * 10_000 - course.demand * contest.target.units < 10_000
  claim is_enough(contest, course.demand, enough) and enough >= 0

  prove every at in 0..policy_count {
    books = contest.outcome(at)
    books.demand == course.demand
      and books.supplied >= 0
      and contest.meets(at) == (books.supplied >= enough)
  } by {
    lane_is_entered(contest, course, tile_of(at), lane_of(at))
  }
}

// A policy that doesn't clear the bar misses the target, or costs more than one that has met it.
proof fn is_out_of_the_running(
  contest: Contest,
  course: Course,
  standing: Standing,
  bar: Bar,
  enough: Int,
  at: Int,
) {
  require course.is_for(contest), standing.is_sound(contest), 0 <= at < policy_count
  require is_enough(contest, course.demand, enough)
  require bar.costs == contest.costs, bar.least_supplied == min(enough, standing.most_supplied + 1)
  require if bar.most_cost is some(most) { standing.best is some(trial) and trial.cost == most }
  require not course.heat(tile_of(at)).clears(lane_of(at), bar)
  claim standing.has_judged(contest, at)
}

proof fn all_are_judged(contest: Contest, standing: Standing, demand: Int) {
  require standing.is_sound(contest)
  require every at in 0..policy_count {
    standing.has_judged(contest, at)
      and contest.outcome(at).demand == demand
      and contest.outcome(at).supplied >= 0
  }

  claim if standing.best is some(trial) {
    contest.recommends(trial)
  } else {
    contest.has_no_winner(Tally { demand, supplied: standing.most_supplied })
  }
}

import sim
import ./grid { spread }
import ./model
import ./samples

const no_bar = Bar { costs: Costs { per_order: 1, per_unit_day: 1, per_unit_short: 1 } }

fn expect_like_the_model(shelf: Shelf, tried: Grid, days: [Day], tile: Tile) {
  course = Course.of(shelf, tried, days) else panic("the product should suit narrow lanes")
  var log = course.new_log()
  totals = course.run(tile, no_bar, edit log) else panic("nothing stops it")
  for k in 0..lanes {
    policy = tried.policy(tile.point(k), tile.size(k))
    expect course.tally(totals, k) == model.tally(shelf, policy, days)
  }
}

const last_tile = Tile { point_band: 3, size_band: 3 }

// The highest reorder point is `point`, and the largest order has `cases` extra cases.
fn grid_up_to(case_size: u32, point: Int, cases: Int) -> Grid {
  Grid { case_size, reorder_points: spread(0, point), extra_cases: spread(0, cases) }
}

// The larger scales take cases off the running totals every few days, and empty the sums as often.
test "every lane agrees with the model" (day_count: u8) {
  scale = sim.one_of([3, 40, 1000, 10_000])
  case_size = u32(1 + Sim.below(sim.one_of([2, 48, 600])))
  shelf = Shelf { case_size, opening_stock: Sim.below(sim.one_of([1, scale, level_max])) }
  demands =
    List.filled_by(1 + day_count % 128, _ => u32(Sim.below(sim.one_of([1, scale / 3, scale]))))

  // Short stretches and a long delay don't go together.
  delay = sim.one_of(if scale < 1000 { [u16(0), 1, 21, 70, 65_535] } else { [u16(0), 1, 2, 7, 8] })
  expect_like_the_model(
    shelf,
    grid_up_to(case_size, Sim.below(2 * scale), Sim.below(scale) / case_size),
    samples.days(demands, delay: delay),
    Tile { point_band: Sim.below(point_bands), size_band: Sim.below(size_bands) },
  )
}

test "levels and demand at the lanes' limits, and one past them" {
  case_size = u32(each(1, 7, 47, 1000))
  point = level_max - 16 * case_size
  most = u32(level_max - point - case_size)
  shelf = Shelf { case_size, opening_stock: each(0, level_max) }
  tried = grid_up_to(case_size, point, 15)
  days = samples.days([0, most, 1, most, most, most - 1, 0, most, 3, most], delay: u16(each(0, 2)))
  expect_like_the_model(shelf, tried, days, last_tile)

  expect Course.of(shelf, grid_up_to(case_size, point + 1, 15), days[..1]) is none
  expect Course.of(Shelf { case_size, opening_stock: level_max + 1 }, tried, days) is none
  expect Course.of(shelf, tried, days + [Day { ..days[0], demand: most + 1 }]) is none
  expect Course.of(shelf, tried, days + [Day { demand: 0, delay: 1 }]) is none
}

test "a delay of many stretches is left to the sweep" {
  days = samples.days(List.filled(1000, u32(1)), delay: 600)
  expect Course.of(Shelf { case_size: 1, opening_stock: 0 }, grid_up_to(1, 600, 15), days) is none
}

test "order days and delivery days are left to the sweep" {
  calendar = each(samples.calendar("mon", ""), samples.calendar("", "mon tue wed thu fri sat"))
  shelf = Shelf { case_size: 1, opening_stock: 0, calendar }
  expect Course.of(shelf, grid_up_to(1, 31, 15), samples.days([1, 1, 1], delay: 1)) is none
}

// From an empty shelf, the highest policy orders 16 cases above the whole cases in its point.
test "a maximum that could cut an order is left to the sweep" {
  tried = grid_up_to(6, 36, 15)
  days = samples.days([50, 200, 0, 7], delay: u16(each(0, 1)))
  shelf = Shelf { case_size: 6, opening_stock: 0, max_order: 132 }
  expect_like_the_model(shelf, tried, days, last_tile)
  expect Course.of(Shelf { ..shelf, max_order: 131 }, tried, days) is none
}

test "the longest history, with an order on every day" {
  shelf = Shelf { case_size: 1, opening_stock: 0 }
  tried = grid_up_to(1, 31, 15)
  days = samples.days(List.filled(days_max + 1, u32(50)), delay: 0)
  expect Course.of(shelf, tried, days) is none

  course = Course.of(shelf, tried, days[1..]) else panic("it just fits")
  var log = course.new_log()
  totals = course.run(last_tile, no_bar, edit log) else panic("nothing stops it")
  expect course.tally(totals, lanes - 1) == model.tally(shelf, tried.policy(31, 15), days[1..])
}

// The bar is as high as it can be for one lane, so any overestimate of its cost would drop it.
test "a policy that just clears the bar is never dropped" (day_count: u8, any_costs: Costs) {
  scale = sim.one_of([2, 10, 300])
  case_size = u32(1 + Sim.below(sim.one_of([1, 12])))
  shelf = Shelf { case_size, opening_stock: Sim.below(sim.one_of([1, 10 * scale])) }
  tried = grid_up_to(case_size, Sim.below(5 * scale), Sim.below(scale))
  steady = sim.one_of([0, scale])
  demands = List.filled_by(1 + Int(day_count), _ => u32(max(steady, Sim.below(scale))))
  days = samples.days(demands, delay: u16(Sim.below(5)))
  costs = sim.one_of([any_costs, Costs { per_order: 7, per_unit_day: 0, per_unit_short: 0 }])
  course = Course.of(shelf, tried, days) else panic("the product should suit narrow lanes")
  tile = sim.one_of(course.tiles(tried, costs))

  var log = course.new_log()
  lane = Sim.below(lanes)
  tally = model.tally(shelf, tried.policy(tile.point(lane), tile.size(lane)), days)
  bar = Bar { costs, least_supplied: i32(tally.supplied), most_cost: Int.of(costs.total(tally)) }
  expect course.run(tile, bar, edit log) is some(totals) and (totals.contenders >> lane) & 1 == 1
}

test "a tile that's too short or too dear is stopped" {
  tried = grid_up_to(1, 31, 15)
  days = samples.days(List.filled(100, u32(50)), delay: 1)
  course = Course.of(Shelf { case_size: 1, opening_stock: 0 }, tried, days) else panic("it fits")
  var log = course.new_log()
  expect course.run(last_tile, Bar { ..no_bar, least_supplied: 4750 }, edit log) is none
  expect course.run(last_tile, Bar { ..no_bar, most_cost: 1000 }, edit log) is none
}

expect nearest_bands.all(bands => bands.sorted() == [0, 1, 2, 3])

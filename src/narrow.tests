import sim
import ./grid { spread }
import ./model
import ./samples

fn expect_like_the_model(shelf: Shelf, tried: Grid, days: [Day], tile: Tile) {
  course = Course.of(shelf, tried, days) else panic("the product should suit narrow lanes")
  var log = List.filled(days.size + course.delay, [u16(0xabcd); lanes])
  totals = course.run(tried, tile, edit log)
  for k in 0..lanes {
    policy = tried.policy(tile.point(k), tile.size(k))
    expect course.tally(totals, k) == model.tally(shelf, policy, days)
  }
}

const last_tile = Tile { first_point: 24, first_size: 12 }

// The highest reorder point is `point`, and the largest order has `cases` extra cases.
fn grid_up_to(case_size: u32, point: Int, cases: Int) -> Grid {
  Grid { case_size, reorder_points: spread(0, point), extra_cases: spread(0, cases) }
}

// The larger scales take cases off the running totals every few days, and empty the sums as often.
test "every lane agrees with the model" (day_count: u8) {
  scale = sim.one_of([3, 40, 1000, 10_000])
  case_size = u32(1 + Sim.below(sim.one_of([2, 48, 600])))
  shelf = Shelf { case_size, opening_stock: Sim.below(sim.one_of([1, scale, level_max])) }
  demands =
    List.filled_by(1 + day_count % 128, _ => u32(Sim.below(sim.one_of([1, scale / 3, scale]))))
  expect_like_the_model(
    shelf,
    grid_up_to(case_size, Sim.below(2 * scale), Sim.below(scale) / case_size),
    samples.days(demands, delay: sim.one_of([u16(0), 1, 2, 7, 21, 60, 65_535])),
    Tile {
      first_point: Sim.below(point_bands) * tile_points,
      first_size: Sim.below(size_bands) * tile_sizes,
    },
  )
}

test "levels and demand at the lanes' limits, and one past them" {
  case_size = u32(each(1, 7, 47, 1000))
  point = level_max - 16 * case_size
  most = u32(level_max - point - case_size)
  shelf = Shelf { case_size, opening_stock: each(0, level_max) }
  tried = grid_up_to(case_size, point, 15)
  days = samples.days([0, most, 1, most, most, most - 1, 0, most, 3, most], delay: u16(each(0, 2)))
  expect_like_the_model(shelf, tried, days, last_tile)

  expect Course.of(shelf, grid_up_to(case_size, point + 1, 15), days[..1]) is none
  expect Course.of(Shelf { case_size, opening_stock: level_max + 1 }, tried, days) is none
  expect Course.of(shelf, tried, days + [Day { ..days[0], demand: most + 1 }]) is none
  expect Course.of(shelf, tried, days + [Day { demand: 0, delay: 1 }]) is none
}

test "the longest history, with an order on every day" {
  shelf = Shelf { case_size: 1, opening_stock: 0 }
  tried = grid_up_to(1, 31, 15)
  days = samples.days(List.filled(days_max + 1, u32(50)), delay: 0)
  expect Course.of(shelf, tried, days) is none

  course = Course.of(shelf, tried, days[1..]) else panic("it just fits")
  var log = List.filled(days_max, [u16(0); lanes])
  expect course.tally(course.run(tried, last_tile, edit log), lanes - 1)
    == model.tally(shelf, tried.policy(31, 15), days[1..])
}

import ./samples

test "a week, worked by hand" {
  shelf = Shelf { case_size: 6, opening_stock: 10 }
  policy = Policy { reorder_at: 5, top_up_to: 12 }
  week = shelf.replay(policy, samples.days([5, 4, 3, 2, 9, 0, 1], delay: 2))
  expect week.map(day => day.ordered) == [0, 12, 0, 0, 0, 12, 0]
  expect week.map(day => day.delivered) == [0, 0, 0, 12, 0, 0, 0]
  expect week.map(day => day.supplied) == [5, 4, 1, 2, 9, 0, 1]
  expect week.map(day => day.closing) == [5, 1, 0, 10, 1, 1, 0]
  expect week.map(day => day.on_order) == [0, 12, 12, 0, 0, 12, 12]
}

test "an order with no delay serves the same day's customers" {
  shelf = Shelf { case_size: 1, opening_stock: 0 }
  entries = shelf.replay(Policy { reorder_at: 0, top_up_to: 4 }, samples.days([4, 5], delay: 0))
  expect entries.map(day => day.supplied) == [4, 4]
}

test "a quick order can overtake a slow one, or arrive with it" {
  shelf = Shelf { case_size: 1, opening_stock: 9 }
  days = [u16(3), 0, 1, 9].map(delay => Day { demand: 2, delay })
  entries = shelf.replay(Policy { reorder_at: 9, top_up_to: 10 }, days)
  expect entries.map(day => day.ordered) == [1, 2, 2, 2]
  expect entries.map(day => day.delivered) == [0, 2, 0, 3]
}

test "Thursday's order waits for Monday's delivery, and is on order until then" {
  shelf = Shelf { case_size: 6, opening_stock: 5, calendar: samples.calendar("thu", "mon fri") }
  days = samples.days(List.filled(9, u32(1)), delay: 2)
  entries = shelf.replay(Policy { reorder_at: 5, top_up_to: 12 }, days)
  expect entries.map(day => day.ordered) == [0, 0, 0, 12, 0, 0, 0, 0, 0]
  expect entries.map(day => day.delivered) == [0, 0, 0, 0, 0, 0, 0, 12, 0]
  expect entries.map(day => day.on_order) == [0, 0, 0, 12, 12, 12, 12, 0, 0]
  expect entries.map(day => day.closing) == [4, 3, 2, 1, 0, 0, 0, 11, 10]
}

// Day 3's position is above the reorder point, so the rest of what was cut is never ordered.
test "an order is cut to the whole cases in the maximum, and another may follow" {
  shelf = Shelf { case_size: 6, opening_stock: 0, max_order: each(12, 13, 17) }
  days = samples.days([0, 0, 0, 0, 9, 0], delay: 2)
  entries = shelf.replay(Policy { reorder_at: 20, top_up_to: 40 }, days)
  expect entries.map(day => day.ordered) == [12, 12, 0, 0, 0, 12]
  expect entries.map(day => day.delivered) == [0, 0, 12, 12, 0, 0]
  expect entries.map(day => day.on_order) == [12, 24, 12, 0, 0, 12]
}

test "the maximum is on each order, so two that arrive together may bring more" {
  calendar = samples.calendar("mon thu", "fri")
  shelf = Shelf { case_size: 6, opening_stock: 0, calendar, max_order: 18 }
  days = samples.days([0, 0, 0, 0, 0], delay: 1)
  entries = shelf.replay(Policy { reorder_at: 20, top_up_to: 25 }, days)
  expect entries.map(day => day.ordered) == [18, 0, 0, 12, 0]
  expect entries.map(day => day.delivered) == [0, 0, 0, 0, 30]
}

test "with no maximum, an order may be larger than any maximum" {
  (max_order, ordered) = each((none, 1 << 40), (some(MaxOrder(u32.max_value())), (1 << 32) - 2))
  shelf = Shelf { case_size: 2, opening_stock: 0, max_order }
  entries = shelf.replay(Policy { reorder_at: 0, top_up_to: 1 << 40 }, samples.days([1], delay: 0))
  expect entries[0].ordered == ordered
}

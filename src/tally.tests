test "the totals of a replay are those of its entries" (
  any_shelf: Shelf,
  policy: Policy,
  days: List<Day>,
  split: u8,
) {
  shelf = Shelf {
    ..any_shelf,
    calendar: each(any_shelf.calendar, daily),
    max_order: each(any_shelf.max_order, none),
  }

  soon = days.map(day => Day { ..day, delay: day.delay % 4 })
  at = Int(split) % (days.size + 1)
  expect of_replay(shelf, policy, soon, at) == of_entries(shelf, policy, soon, at)
  expect of_replay(shelf, policy, days, at) == of_entries(shelf, policy, days, at)
}

// What the trace has to say, byte for byte, by the rules of a replay. None of it is compiled.
part of stock_trace

// One product's part of the trace. `name` is its cell, and the days from `split` on check.
spec data Sheet { name: List<u8>, first_date: time.Date?, split: Int, replay: Replay }

spec fn Sheet.date(self, day: Int) -> [u8] {
  first_date = @first_date else return []
  time.date_text(time.date_of_epoch_day(time.epoch_day(first_date) + day))
}

// All that comes before a row's numbers.
spec fn Sheet.lead(self, day: Int) -> [u8] {
  opaque

  @name + "," + @date(day) + if day < @split { ",choose,".bytes } else { ",check,".bytes }
}

// In the header's order.
spec fn figures_of(replay: Replay, day: Int) -> [Int] {
  demand = Int(replay.day(day).demand)
  supplied = replay.supplied(day)
  [
    replay.stock(day),
    replay.ordered(day),
    replay.delivered(day),
    demand,
    supplied,
    demand - supplied,
    replay.stock(day + 1),
    replay.on_order(day + 1),
  ]
}

spec fn cell_of(number: Int) -> [u8] { signed_decimal(number) + [','] }

// The first `count` numbers, each with a comma after it.
spec fn cells_of(numbers: [Int], count: Int) -> [u8] {
  claim if 0 <= count <= numbers.size { result.size >= count }

  if not (0 < count <= numbers.size) { return [] }
  cells_of(numbers, count - 1) + cell_of(numbers[count - 1])
}

spec fn Sheet.row(self, day: Int) -> [u8] {
  opaque

  figures = figures_of(@replay, day)
  @lead(day) + cells_of(figures, 7) + signed_decimal(figures[7]) + "\n"
}

spec fn Sheet.rows(self, start: Int, end: Int) -> [u8] {
  decreases end - start

  if end <= start { [] } else { @rows(start, end - 1) + @row(end - 1) }
}

// A row for each day of the chosen policy's replay. `name` is the product's cell.
spec fn rows_of(product: Product, name: [u8], share: Share, outcome: Outcome) -> [u8] {
  :recommended(found) = outcome else return []
  sheet_of(product, name, share, found).rows(0, product.days.size)
}

spec fn sheet_of(product: Product, name: [u8], share: Share, found: Recommendation) -> Sheet {
  replay = Replay { shelf: found.shelf, policy: found.chosen.policy, days: product.days }
  Sheet { name, first_date: product.first_date, split: product.choosing_days(share).size, replay }
}

spec fn all_rows(products: [Product], share: Share, outcomes: [Outcome], count: Int) -> [u8] {
  if not (0 < count <= min(products.size, outcomes.size)) { return [] }
  product = products[count - 1]
  all_rows(products, share, outcomes, count - 1)
    + rows_of(product, name_cell(product.name).bytes, share, outcomes[count - 1])
}

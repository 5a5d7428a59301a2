import sim
import ./choice { Costs, Trial }
import ./plan { Terms }
import ./shelf { Policy, Shelf }
import ./tally { Tally }

fn plain_rows(product: Product, share: Share, found: Recommendation) -> Text {
  first_date = product.first_date else panic("a recommendation comes from a history")
  name = name_cell(product.name)
  split = product.choosing_day_count(share)
  var text = ""
  for at, day in found.shelf.replay(found.chosen.policy, product.days) {
    date = first_date.plus_days(at) else panic("every day was read with its date")
    stage = if at < split { "choose" } else { "check" }
    text.add("{name},{date},{stage},{day.opening},{day.ordered},{day.delivered},{day.demand},")
    text.add("{day.supplied},{day.demand - day.supplied},{day.closing},{day.on_order}\n")
  }

  text
}

test "the rows are those that plain formatting gives" (day_count: u8, share: Share, costs: Costs) {
  scale = sim.one_of([3, 200, small_limit + 2, 1 << 32, 1 << 54])
  days = List.filled_by(1 + Int(day_count), _ => Day {
    demand: u32(Sim.below(min(scale, 1 << 32))),
    delay: u32(Sim.below(4)),
  })

  last_start = time.Date.of(9999, 12, 31)?.plus_days(1 - days.size)
  product = Product {
    name: sim.one_of([Text("a"), `=2, "b"`, "x".repeat(1 + Sim.below(100))]),
    terms: Terms { case_size: 6, opening_stock: none, costs, target: 95 },
    first_date: sim.one_of([
      time.Date.of(0, 1, 1),
      time.Date.of(2023, 12, 30),
      time.Date.of(2100, 2, 28),
      last_start,
    ]),
    days,
  }

  reorder_at = Sim.below(scale)
  policy = Policy { reorder_at, top_up_to: reorder_at + 1 + Sim.below(scale) }
  chosen = Trial { policy, tally: Tally {}, cost: 0 }
  found = Recommendation {
    shelf: Shelf { case_size: 6, opening_stock: Sim.below(scale) },
    chosen,
    checked: chosen,
  }

  outcomes: [Outcome] = [:recommended(found), :untested(:too_little_history), :recommended(found)]
  expect rows_for_any([product, product, product], share, outcomes)
    == plain_rows(product, share, found).repeat(2).bytes
}

test "numbers on both sides of the table's limit, and of a power of ten" {
  number = each(0, 9, 10, small_limit - 1, small_limit, 99_999, 100_000, Int.max_value())
  var bytes = [u8(0); 32]
  end = write_number(edit bytes, 3, number)
  expect bytes[3..end] == "{number},".bytes
}

// Why entries that follow the rules also agree with each other.
part of shelf

proof fn entries_are_the_orders(replay: Replay, entries: [Entry], count: Int, day: Int) {
  require 0 <= count <= entries.size
  require every at, entry in entries { replay.has_entry(at, entry) }
  claim units_due(entries[..count], day) == replay.due(count, day)
  claim units_awaited(entries[..count], day)
    == rules.units_due_from(replay.books(count).placed, day + 1)

  if count == 0 {} else {
    entries_are_the_orders(replay, entries, count - 1, day)
    rules.order_falls_due(replay, count - 1, day)
    rules.places_an_order(replay, count - 1)
  }
}

proof fn later_orders_come_later(replay: Replay, count: Int, day: Int) {
  require 0 <= day < count
  claim replay.due(count, day) == replay.delivered(day)

  if count > day + 1 { later_orders_come_later(replay, count - 1, day) }
}

proof fn entries_keep_the_rules(replay: Replay, entries: [Entry]) {
  require every at, entry in entries { replay.has_entry(at, entry) }
  claim replay.stock(0) == replay.shelf.opening_stock and replay.on_order(0) == 0

  claim every at, entry in entries {
    is_balanced(entry)
      and is_served(entry, replay.day(at))
      and entry.ordered >= 0
      and entry.ordered % replay.shelf.case_size == 0
      and (entry.ordered > 0)
        == (replay.is_order_day(at) and replay.position(at) <= replay.policy.reorder_at)
      and (entry.ordered == 0 or replay.is_right_size(replay.position(at), entry.ordered))
  } by {
    rules.keeps_its_promises(replay, at)
  }

  claim every at, entry in entries { entry.delivered == units_due(entries, at) } by {
    entries_are_the_orders(replay, entries, entries.size, at)
    later_orders_come_later(replay, entries.size, at)
  }

  claim every at, entry in entries { entry.on_order == units_awaited(entries[..at + 1], at) } by {
    entries_are_the_orders(replay, entries, at + 1, at)
  }
}

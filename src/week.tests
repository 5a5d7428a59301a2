fn marked(cell: Str) -> List<Int> {
  days = Weekdays.parse(cell)
  [0, 1, 2, 3, 4, 5, 6].filter(day => days.has(day))
}

test "weekdays come in any order and letter case, with any spaces" {
  expect marked("mon thu") == [0, 3] and marked("  THU  Mon ") == [0, 3]
  expect ["mon", "tue", "wed", "thu", "fri", "sat", "sun"].flat_map(name => marked(name))
    == [0, 1, 2, 3, 4, 5, 6]
  expect Weekdays.parse(each("", "  ", "sun sat fri thu wed tue mon")) == every_day
}

test "anything else is refused" {
  cell = each("mon thurs", "monday", "mo", "monthu", "mon,thu", "mon\tthu", "mon\n", "\t", "1")
  expect Weekdays.parse(cell) fails :unknown
  expect Weekdays.parse("fri mon Fri") fails :repeated
}

test "the wait goes on into the next week" {
  days = Weekdays.parse("mon fri")
  expect List.filled_by(9, day => days.wait_from(day)) == [0, 3, 2, 1, 0, 2, 1, 0, 3]
  expect List.filled_by(5, day => days.starting_on(3).wait_from(day)) == [1, 0, 2, 1, 0]
}

test "the longest gap may span a weekend" {
  cells = ["", "mon", "mon thu", "wed thu", "mon sun", "mon tue wed thu fri"]
  expect cells.map(cell => Weekdays.parse(cell).longest_gap()) == [0, 6, 3, 5, 5, 2]
}

// The days of the week on which a supplier takes orders, and delivers them.

// `marks` has each day of one week, and the weeks after it are the same. A week starts on Monday,
// until `starting_on` moves it.
pub data Weekdays { marks: [Bool; 7] } where marks.has(true)

pub const every_day = Weekdays { marks: [true; 7] }

const names: [Str] = ["mon", "tue", "wed", "thu", "fri", "sat", "sun"]

pub table Problem | message: Str {
  unknown         | "must be weekdays, such as mon thu"
  repeated        | "has a weekday twice"
}

// Reads a cell such as "mon thu". A blank one means all seven.
pub fn Weekdays.parse(cell: Str) -> Weekdays {
  var marks = [false; 7]
  for word in cell.split(' ') {
    if word.is_empty() { continue }
    day = names.find_where(name => word.equals_no_case_ascii(name)) else fail Problem.unknown
    if marks[day] { fail Problem.repeated }
    marks[day] = true
  }

  if marks.has(true) { Weekdays { marks } } else { every_day }
}

// Returns the same days, in a week that starts `offset` days later.
pub fn Weekdays.starting_on(self, offset: Size) -> Weekdays {
  var marks = [false; 7]
  for day in 0..7 { marks[day] = @has(offset + day) }
  Weekdays { marks }
}

pub inline fn Weekdays.has(self, day: Size) -> Bool { @marks[day % 7] }

// Returns how many days it is from `day` to the first of these days that's on or after it.
pub inline fn Weekdays.wait_from(self, day: Size) -> Size {
  var wait = 0
  while not @has(day + wait) { wait += 1 }
  wait
}

// Returns the longest run of days that aren't among these, which may span two weeks.
pub fn Weekdays.longest_gap(self) -> Size {
  var longest = 0
  for day in 0..7 { longest = max(longest, @wait_from(day)) }
  longest
}

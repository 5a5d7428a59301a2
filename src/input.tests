import sim
import ./complaints { complaint }

const header = "product,case_size,delay_days,order_cost,holding_cost"

fn file_complaint(products: Str) -> Text { complaint(() => Catalog.read(products, 95)) }
fn row_complaint(rows: Str) -> Text { file_complaint("{header}\n{rows}") }

test "mistakes in the products" {
  expect file_complaint("") == `there's no column "product"`
  expect file_complaint("{header},service") == `unknown column "service"`
  expect row_complaint("a,1,1,1,1\na,1,1,1,1") == `"a" is listed twice, on line 3`
  expect row_complaint(" ,1,1,1,1") == "the product has no name, on line 2"
  expect row_complaint("a,0,1,1,1") == "case_size: must be at least 1, on line 2"
  expect row_complaint("a,1,-1,1,1") == "delay_days: must be from 0 to 65535, on line 2"
  expect row_complaint("a,1,1,-1,1") == "order_cost: must be from 0 to 1000000000, on line 2"
  expect row_complaint("a,1,1,1,0.0000001")
    == "holding_cost: must be a number with at most 6 decimal places, on line 2"
  expect row_complaint("a,1,1,1")
    == "a row has a different number of cells than the header, on line 2"
  expect file_complaint("{header},service_target\na,1,1,1,1,101")
    == "service_target: must be from 0 to 100, on line 2"
  expect file_complaint("{header},min_order\na,1,1,1,1,{each(-1, 1 << 32)}")
    == "min_order: must be from 0 to 4294967295, on line 2"
  expect file_complaint("{header},min_order\na,1,1,1,1,1.5")
    == "min_order: must be a whole number, on line 2"
}

test "mistakes in the weekdays" {
  column = each("order_days", "delivery_days")
  rows = "{header},{column}\na,1,1,1,1,  \nb,1,1,1,1, Mon \nc,1,1,1,1"
  expect file_complaint("{rows},") == "accepted"
  expect file_complaint("{rows},{each("mon thurs", "\tmon", "\"mon,thu\"")}")
    == "{column}: must be weekdays, such as mon thu, on line 4"
  expect file_complaint("{rows},fri mon Fri") == "{column}: has a weekday twice, on line 4"
}

test "mistakes in the maximum" {
  rows = "{header},max_order\na,1,1,1,1,\nb,1,1,1,1"
  expect file_complaint("{rows},{each(1, (1 << 32) - 1)}") == "accepted"
  expect file_complaint("{rows},{each(-1, 0, 1 << 32)}")
    == "max_order: must be from 1 to 4294967295, on line 3"
  expect file_complaint("{rows},{each("1.5", "none")}")
    == "max_order: must be a whole number, on line 3"
}

test "a maximum has to allow an order of whole cases that reaches the minimum" {
  (min_order, least, reason) = each(
    ("", 12, "one case"),
    ("12", 12, "one case"),
    ("13", 24, "min_order in whole cases"),
    ("96", 96, "min_order in whole cases"),
    ("100", 108, "min_order in whole cases"),
  )

  row = "{header},min_order,max_order\na,12,1,1,1,{min_order}"
  expect file_complaint("{row},{least}") == "accepted"
  expect file_complaint("{row},{least - 1}")
    == "max_order: must be at least {least}, which is {reason}, on line 2"
}

test "the largest minimum may leave no maximum that's large enough" {
  expect file_complaint("{header},min_order,max_order\na,2,1,1,1,4294967295,4294967295")
    == "max_order: must be at least 4294967296, which is min_order in whole cases, on line 2"
}

fn outcome<E: Shown>(read: fn() -> Catalog fails E) -> (List<(Text, Listing)>, Text) {
  catalog = read() catch e { return ([], "{e}") }
  (catalog.listings.map((name, listing) => (name, listing)), "")
}

test "a file reads the same in pieces as whole, even if it's damaged" (position: u8, size: u8) {
  var damaged = concat([
    "\u{feff}\n{header}\r\ntea,6,2,10,0.05\n\n\"a\n\"\"b\"\"\",1,1,1,1\nta,1,0,0,0\nte0,2,2,2,2",
  ])
  damaged[3 + position % (damaged.size - 3)] = sim.one_of("\",\r\n-0 a".bytes)
  text = damaged.utf8() else panic("one ASCII byte replaced another")
  expect outcome(() => Catalog.read(text, 95, 1 + size % 90))
    == outcome(() => Catalog.read_whole(text, 95))
}

test "a sound file is read in pieces, with no need to start again" {
  text = "{header}\n{List.filled_by(9, at => "p{at},1,{at},1,1\n").join("")}"
  expect Catalog.read_pieces(text, 95, 60).listings.entry_list()
    == Catalog.read_whole(text, 95).listings.entry_list()
}

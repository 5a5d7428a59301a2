// How every output writes CSV.
import csv

pub fn new_writer() -> csv.Writer { csv.Writer.for_people(',', line_ending: :lf) }

// A product's name is the only cell that can need quotes, or be taken for a formula.
pub fn name_cell(name: Str) -> Text {
  var writer = new_writer()
  writer.write_row([name])
  writer.take_text().trim_suffix("\n")
}

expect name_cell("tea") == "tea"
expect name_cell(`nails, 2"`) == `"nails, 2"""`
expect name_cell("=1+1") == `"'=1+1"`

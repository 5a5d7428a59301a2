// The report, which has a row for each product.
import csv
import unicode
import ./choice
import ./figures
import ./plan { Outcome, Product, Share }

table Column     | top: Str   | bottom: Str | align: unicode.Align {
  product        | ""         | "product"   | :left
  reorder_at     | "reorder"  | "at"        | :right
  top_up_to      | "top up"   | "to"        | :right
  service_target | "target"   | "%"         | :right
  choose_days    | "CHOOSE"   | "days"      | :right
  choose_service | "service"  | "%"         | :right
  choose_cost    | ""         | "cost"      | :right
  check_days     | "CHECK"    | "days"      | :right
  check_service  | "service"  | "%"         | :right
  check_cost     | ""         | "cost"      | :right
  check_short    | "units"    | "short"     | :right
  expected_short | "short in" | "30 days"   | :right
  result         | ""         | "result"    | :left
}

fn verdict(product: Product, outcome: Outcome) -> Str {
  match outcome {
    :recommended(found) if choice.meets(found.checked.tally, product.terms.target) => "ok"
    :recommended(_) => "missed the target in the check"
    :none_met(_) => "no tested policy met the target"
    :too_little_history => "too little history"
  }
}

// Returns a cell for each column.
pub fn row(product: Product, share: Share, outcome: Outcome) -> List<Text> {
  choose_days = product.choosing_days(share)
  check_days = product.days.size - choose_days
  var cells = List.filled(Column.all.size, Text(""))
  cells[Int(Column.product)] = product.name
  cells[Int(Column.service_target)] = product.terms.target.text()
  cells[Int(Column.choose_days)] = "{choose_days}"
  cells[Int(Column.check_days)] = "{check_days}"
  cells[Int(Column.result)] = verdict(product, outcome)
  match outcome {
    :recommended(found) => {
      cells[Int(Column.reorder_at)] = "{found.chosen.policy.reorder_at}"
      cells[Int(Column.top_up_to)] = "{found.chosen.policy.top_up_to}"
      cells[Int(Column.choose_service)] = figures.service(found.chosen.tally)
      cells[Int(Column.choose_cost)] = figures.money(found.chosen.cost)
      cells[Int(Column.check_service)] = figures.service(found.checked.tally)
      cells[Int(Column.check_cost)] = figures.money(found.checked.cost)
      cells[Int(Column.check_short)] = "{found.checked.tally.short()}"
      cells[Int(Column.expected_short)] = figures.monthly_shortage(found.checked.tally, check_days)
    }
    :none_met(best) => cells[Int(Column.choose_service)] = figures.service(best)
    :too_little_history => {}
  }

  cells
}

pub fn as_table(rows: [List<Text>]) -> Text {
  headings = [
    Column.all.map(column => Text(column.top)),
    Column.all.map(column => Text(column.bottom)),
  ]
  unicode.format_table(headings + rows, Column.all.map(column => column.align))
}

pub fn as_csv(rows: [List<Text>]) -> Text {
  var writer = csv.Writer.for_people(',', line_ending: :lf)
  writer.write_row(Column.all.map(column => column.name))
  for cells in rows { writer.write_row(cells) }
  writer.take_text()
}

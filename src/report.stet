// The report, which has a row for each product.
import unicode
import ./choice
import ./csv_output
import ./figures
import ./plan { Outcome, Product, Share, are_plans }

table Column     | top: Str   | bottom: Str | align: unicode.Align {
  product        | ""         | "product"   | :left
  reorder_at     | "reorder"  | "at"        | :right
  top_up_to      | "top up"   | "to"        | :right
  service_target | "target"   | "%"         | :right
  choose_days    | "CHOOSE"   | "days"      | :right
  choose_service | "service"  | "%"         | :right
  choose_cost    | ""         | "cost"      | :right
  check_days     | "CHECK"    | "days"      | :right
  check_service  | "service"  | "%"         | :right
  check_cost     | ""         | "cost"      | :right
  check_short    | "units"    | "short"     | :right
  expected_short | "short in" | "30 days"   | :right
  result         | ""         | "result"    | :left
}

fn result_words(product: Product, outcome: Outcome) -> Str {
  // Only a recommendation that met the target on the checking days too, with some demand, is "ok".
  claim (result == "ok")
    == (outcome is :recommended(found)
      and found.checked.tally.demand != 0
      and choice.meets(found.checked.tally, product.terms.target))
  claim (result == "no demand in the check")
    == (outcome is :recommended(found) and found.checked.tally.demand == 0)
  claim (result == "no tested policy met the target") == (outcome is :none_met(_, :other))
  claim (result == "no tested policy met the target: opening stock too low")
    == (outcome is :none_met(_, :stock_too_low))
  claim (result == "no order was needed to meet the target")
    == (outcome is :untested(:no_order_needed))

  match outcome {
    :recommended(found) if found.checked.tally.demand == 0 => "no demand in the check"
    :recommended(found) if choice.meets(found.checked.tally, product.terms.target) => "ok"
    :recommended(_) => "missed the target in the check"
    :none_met(_, :stock_too_low) => "no tested policy met the target: opening stock too low"
    :none_met(_, :other) => "no tested policy met the target"
    :untested(:no_order_needed) => "no order was needed to meet the target"
    :untested(:too_little_history) => "too little history"
  }
}

// Returns a cell for each column.
fn row(product: Product, share: Share, outcome: Outcome) -> List<Text> {
  spec checking_days = product.days.size - product.choosing_day_count(share)
  proved require product.plan(share) returns _ and outcome == product.plan(share)
  claim result.size == Column.all.size and result[Int(Column.product)] == product.name
  claim result[Int(Column.result)] == result_words(product, outcome)

  // The planner is never told "ok" of settings that served nobody on the checking days.
  claim if result[Int(Column.result)] == "ok" {
    product.days[product.choosing_day_count(share)..].sum(day => day.demand) > 0
  }

  // The opening stock is blamed just when it alone misses the target, and so never an assumed one.
  claim (result[Int(Column.result)] == "no tested policy met the target: opening stock too low")
    == product.starts_too_low(share)

  claim if outcome is :recommended(found) {
    result[Int(Column.reorder_at)] == "{found.chosen.policy.reorder_at}"
      and result[Int(Column.top_up_to)] == "{found.chosen.policy.top_up_to}"
      and result[Int(Column.choose_service)] == figures.service(found.chosen.tally)
      and result[Int(Column.choose_cost)] == figures.money(found.chosen.cost)
      and result[Int(Column.check_cost)] == figures.money(found.checked.cost)
      and result[Int(Column.check_short)] == "{found.checked.tally.short()}"
      and if found.checked.tally.demand > 0 {
        result[Int(Column.check_service)] == figures.service(found.checked.tally)
          and result[Int(Column.expected_short)]
            == figures.monthly_shortage(found.checked.tally, checking_days)
      } else {
        result[Int(Column.check_service)] == "" and result[Int(Column.expected_short)] == ""
      }
  } else {
    // With no recommendation, there are no settings that could be taken for one.
    result[Int(Column.reorder_at)] == "" and result[Int(Column.top_up_to)] == ""
  }

  choose_days = product.choosing_day_count(share)
  check_days = product.days.size - choose_days
  var cells = List.filled(Column.all.size, Text(""))
  cells[Int(Column.product)] = product.name
  cells[Int(Column.service_target)] = product.terms.target.text()
  cells[Int(Column.choose_days)] = "{choose_days}"
  cells[Int(Column.check_days)] = "{check_days}"
  cells[Int(Column.result)] = result_words(product, outcome)
  match outcome {
    :recommended(found) => {
      cells[Int(Column.reorder_at)] = "{found.chosen.policy.reorder_at}"
      cells[Int(Column.top_up_to)] = "{found.chosen.policy.top_up_to}"
      cells[Int(Column.choose_service)] = figures.service(found.chosen.tally)
      cells[Int(Column.choose_cost)] = figures.money(found.chosen.cost)
      cells[Int(Column.check_cost)] = figures.money(found.checked.cost)
      cells[Int(Column.check_short)] = "{found.checked.tally.short()}"
      if found.checked.tally.demand > 0 {
        cells[Int(Column.check_service)] = figures.service(found.checked.tally)
        cells[Int(Column.expected_short)] =
          figures.monthly_shortage(found.checked.tally, check_days)
      }
    }
    :none_met(best, _) => cells[Int(Column.choose_service)] = figures.service(best)
    :untested(_) => {}
  }

  cells
}

// The rows for some of the products. A table's columns have to fit every row, so it keeps their
// cells, where CSV is written at once. `is_complete` says that each has a recommendation.
pub type Report { csv_rows: Text, table_rows: List<List<Text>>, pub readonly is_complete: Bool }

pub fn Report.of(products: [Product], share: Share, outcomes: [Outcome], as_csv: Bool) -> Report {
  proved require are_plans(products, share, outcomes)
  claim result.is_complete == every outcome in outcomes { outcome is :recommended(_) }

  var writer = csv_output.new_writer(), table_rows = List<List<Text>>()
  for at, product in products {
    cells = row(product, share, outcomes[at])
    if as_csv { writer.write_row(cells) } else { table_rows.push(cells) }
  }

  is_complete = outcomes.all(outcome => outcome is :recommended(_))

  // The writer's text has room to spare, which a copy doesn't keep.
  Report { csv_rows: Text(writer.take_text()[..]), table_rows, is_complete }
}

// Passes `add` the whole report, a piece at a time.
pub fn write<E>(take reports: List<Report>, as_csv: Bool, add: fn([u8]) fails E) {
  if as_csv {
    var writer = csv_output.new_writer()
    writer.write_row(Column.all.map(column => column.name))
    add(writer.take_text())
    for report in reports { add(report.csv_rows) }
    return
  }

  var rows: List<List<Text>> = [
    Column.all.map(column => Text(column.top)),
    Column.all.map(column => Text(column.bottom)),
  ]

  for report in take reports { rows.append(take report.table_rows) }
  add(unicode.format_table(rows, Column.all.map(column => column.align)))
}

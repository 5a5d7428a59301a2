// The long CSV files behind the report.
import csv
import ./choice
import ./figures
import ./plan { Outcome, Product, Share }

pub const trace_header =
  "product,date,part,opening,ordered,delivered,demand,supplied,short,closing,on_order\n"

// Each recommended policy's stock on every day.
pub fn trace_rows(products: [Product], share: Share, outcomes: [Outcome]) -> Text {
  List.filled_by(products.size, at => daily_rows(products[at], share, outcomes[at])).join("")
}

fn daily_rows(product: Product, share: Share, outcome: Outcome) -> Text {
  :recommended(found) = outcome else return ""
  first_date = product.first_date else panic("a recommendation comes from a history")
  name = name_cell(product.name)
  split = product.choosing_days(share)
  var rows = ""
  for at, day in found.shelf.replay(found.chosen.policy, product.days) {
    date = first_date.plus_days(at) else panic("every day was read with its date")
    stage = if at < split { "choose" } else { "check" }
    rows.add("{name},{date},{stage},{day.opening},{day.ordered},{day.delivered},{day.demand},")
    rows.add("{day.supplied},{day.demand - day.supplied},{day.closing},{day.on_order}\n")
  }

  rows
}

pub const policies_header =
  "product,reorder_at,top_up_to,orders,unit_days,short,service,cost,met_target\n"

// How every tested policy did on the days that choose. The costs are exact, so that they can be
// compared. Sweeping again is quick, and saves keeping the trials of every product in memory.
pub fn policy_rows(product: Product, share: Share) -> Text {
  split = product.choosing_days(share)
  if split == 0 { return "" }

  name = name_cell(product.name)
  var rows = ""
  for trial in product.terms.trials(product.days[..split]) {
    tally = trial.tally
    met = if choice.meets(tally, product.terms.target) { "yes" } else { "no" }
    rows.add("{name},{trial.policy.reorder_at},{trial.policy.top_up_to},{tally.orders},")
    rows.add("{tally.unit_days},{tally.short()},{figures.service(tally)},")
    rows.add("{figures.fixed(trial.cost, 6)},{met}\n")
  }

  rows
}

// The name is the only cell that can need quotes, or be taken for a formula.
fn name_cell(name: Str) -> Text {
  var writer = csv.Writer.for_people(',', line_ending: :lf)
  writer.write_row([name])
  writer.take_text().trim_suffix("\n")
}

expect name_cell("tea") == "tea"
expect name_cell(`nails, 2"`) == `"nails, 2"""`
expect name_cell("=1+1") == `"'=1+1"`

// The file of every tested policy.
import csv
import ./choice
import ./figures
import ./plan { Product, Share }

pub const policies_header =
  "product,reorder_at,top_up_to,orders,unit_days,short,service,cost,met_target\n"

// How every tested policy did on the days that choose. The costs are exact, so that they can be
// compared. Sweeping again is quick, and saves keeping the trials of every product in memory.
pub fn policy_rows(product: Product, share: Share) -> Text {
  claim if product.plan(share) returns outcome and outcome is :untested(_) { result == "" }

  :ready(choosing) = product.prepare(share) else return ""
  name = name_cell(product.name)
  var rows = ""
  for trial in choosing.trials() {
    tally = trial.tally
    met = if choice.meets(tally, product.terms.target) { "yes" } else { "no" }
    rows.add("{name},{trial.policy.reorder_at},{trial.policy.top_up_to},{tally.orders},")
    rows.add("{tally.unit_days},{tally.short()},{figures.service(tally)},")
    rows.add("{figures.fixed(trial.cost, 6)},{met}\n")
  }

  rows
}

// The name is the only cell that can need quotes, or be taken for a formula.
pub fn name_cell(name: Str) -> Text {
  var writer = csv.Writer.for_people(',', line_ending: :lf)
  writer.write_row([name])
  writer.take_text().trim_suffix("\n")
}

expect name_cell("tea") == "tea"
expect name_cell(`nails, 2"`) == `"nails, 2"""`
expect name_cell("=1+1") == `"'=1+1"`

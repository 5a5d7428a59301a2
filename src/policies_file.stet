// The file that `--policies` saves, which has a row for every tested policy.
import ./choice
import ./csv_output { name_cell }
import ./figures
import ./plan { Product, Share }

pub const header = "product,reorder_at,top_up_to,orders,unit_days,short,service,cost,met_target\n"

// How every tested policy did on the choosing days. The costs are exact, so that they can be
// compared. Sweeping again is quick, and saves keeping the trials of every product in memory.
pub fn rows(product: Product, share: Share) -> Text {
  claim if product.plan(share) returns outcome and outcome is :untested(_) { result == "" }

  :ready(choosing) = product.prepare(share) else return ""
  name = name_cell(product.name)
  var text = ""
  for trial in choosing.trials() {
    tally = trial.tally
    met = if choice.meets(tally, product.terms.target) { "yes" } else { "no" }
    text.add("{name},{trial.policy.reorder_at},{trial.policy.top_up_to},{tally.orders},")
    text.add("{tally.unit_days},{tally.short()},{figures.service(tally)},")
    text.add("{figures.fixed(trial.cost, 6)},{met}\n")
  }

  text
}

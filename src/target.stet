// The service target, and the refusal of one that's written as a fraction.
//
// A spreadsheet holds 95% as 0.95, so a target that's above 0 and up to 1 is refused, with advice.
// The readers of the options and of CSV each refuse it unaided: 0.95 for a Target's rule, and 0.975
// sooner, for its places. Both have their own words and order for every other mistake, so they do
// the reading, and the functions here only put the advice in their refusal.
import cli
import csv

pub type Percent = Decimal(2)
type Service = Percent where 0 <= it <= 100, "must be from 0 to 100"
pub type Target = Service where it == 0 or it > 1

const advice: Literal = "is a percentage, so write 95 for 95%"

fn is_fraction(written: Str) -> Bool {
  written.trim().to_float() is some(number) and 0.0 < number <= 1.0
}

// Returns the refusal of a command line, with the advice if it's about a fraction for `--service`.
pub fn advise_on_option(take refusal: cli.Error, arguments: [Setting]) -> cli.Error {
  at = refusal.position else return refusal
  written = arguments[at].trim_prefix("--service=")
  if "{refusal.name}" != "--service" or not is_fraction(written) { return refusal }
  cli.invalid("reorder", "--service: {advice}")
}

// The same, for the row of the products file that `reader` is on.
pub fn advise_on_cell(take refusal: csv.RecordError, reader: csv.Reader) -> csv.RecordError {
  written = reader.get(refusal.column) else return refusal
  if refusal.column != "service_target" or not is_fraction(written) { return refusal }
  csv.RecordError { column: refusal.column, line: refusal.line, message: "{advice}" }
}

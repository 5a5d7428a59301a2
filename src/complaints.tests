// What the tests of both readers share.
import csv
import ./input { Mistake }

// Returns what a reader says is wrong with its input, or "accepted".
pub fn complaint<T: Owned>(
  read: fn() -> T fails Mistake | csv.ParseError | csv.RecordError,
) -> Text {
  _ = read() catch e {
    return match e {
      Mistake(mistake) => mistake.message
      csv.ParseError(error) => "{error}"
      csv.RecordError(error) => "{error}"
    }
  }

  "accepted"
}

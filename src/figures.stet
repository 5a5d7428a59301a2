// How numbers are written in every output.
import ./tally { Tally }

// Writes `units / 10^places`, with all of its places.
pub fn fixed(units: i128, places: Int) -> Text {
  require units >= 0, 1 <= places <= 6

  scale = Int(10).pow(places)
  "{units / scale}.{Int(units % scale).zero_pad(places)}"
}

// Writes millionths to the nearest hundredth.
pub fn money(cost: i128) -> Text { fixed((cost + 5000) / 10_000, 2) }

// Writes the percentage of demand that was supplied. It's rounded down, so that a miss never looks
// like the target.
pub fn service(tally: Tally) -> Text {
  if tally.demand == 0 { return "100.00" }
  fixed(i128(tally.supplied) * 10_000 / tally.demand, 2)
}

// Writes the units short in 30 days at the same rate. It's rounded up, so that 0.0 means none.
pub fn monthly_shortage(tally: Tally, days: Int) -> Text {
  require days >= 1

  fixed((i128(tally.short()) * 300 + days - 1) / days, 1)
}

expect money(1_004_999) == "1.00" and money(1_005_000) == "1.01"
expect service(Tally { demand: 100_000, supplied: 94_999 }) == "94.99"
expect monthly_shortage(Tally { demand: 10, supplied: 3 }, 60) == "3.5"
expect monthly_shortage(Tally { demand: 10, supplied: 9 }, 10_000) == "0.1"

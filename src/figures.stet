// How numbers are written in every output.
import ./choice
import ./tally { Tally }
import ./target { Target }

// Writes `units / 10^places`, with all of its places.
pub fn fixed(units: i128, places: Int) -> Text {
  require units >= 0, 1 <= places <= 6

  scale = Int(10).pow(places)
  "{units / scale}.{Int(units % scale).zero_pad(places)}"
}

// Writes millionths to the nearest hundredth.
pub fn money(cost: i128) -> Text { fixed(hundredths(cost), 2) }

fn hundredths(cost: i128) -> i128 {
  claim if cost >= 0 { -5000 < result * 10_000 - cost <= 5000 }

  (cost + 5000) / 10_000
}

// Writes the percentage of demand that was supplied.
pub fn service(tally: Tally) -> Text {
  // Days with no demand say nothing about service, so no output may give a figure for them.
  proved require tally.demand > 0

  fixed(service_units(tally), 2)
}

// In hundredths of a percent, as a target is.
fn service_units(tally: Tally) -> i128 {
  proved require tally.demand > 0

  // A miss never looks like the target, and a hit never looks like a miss.
  claim if 0 <= tally.supplied <= tally.demand {
    every target: Target { (result >= target.units) == choice.meets(tally, target) }
  }

  i128(tally.supplied) * 10_000 / tally.demand
}

// Writes the units short in 30 days at the same rate.
pub fn monthly_shortage(tally: Tally, days: Int) -> Text {
  require days >= 1
  proved require tally.demand > 0

  fixed(monthly_tenths(tally.short(), days), 1)
}

fn monthly_tenths(short: Int, days: Int) -> i128 {
  require days >= 1

  // It's rounded up, so 0.0 means none.
  claim if short >= 0 {
    0 <= result * days - short * 300 < days and (result == 0) == (short == 0)
  }

  (i128(short) * 300 + days - 1) / days
}

expect money(1_004_999) == "1.00" and money(1_005_000) == "1.01"
expect service(Tally { demand: 100_000, supplied: 94_999 }) == "94.99"
expect monthly_shortage(Tally { demand: 10, supplied: 3 }, 60) == "3.5"
expect monthly_shortage(Tally { demand: 10, supplied: 9 }, 10_000) == "0.1"

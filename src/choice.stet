// Which of the tested policies to recommend.
import ./shelf { Policy }
import ./tally { Tally }
import ./target { Target }

// Six places, since it can cost far less than a cent to hold one unit for a day. With this limit,
// the cost of any history that can be read fits in an i128.
pub type Amount = Decimal(6)
pub type Rate = Amount where 0 <= it <= 1_000_000_000, "must be from 0 to 1000000000"

pub data Costs { per_order: Rate, per_unit_day: Rate, per_unit_short: Rate }

// A policy, and how it did. `cost` is in millionths.
pub data Trial { policy: Policy, tally: Tally, cost: i128 }

// What came of testing a product's policies.
pub type Verdict =
  | cheapest(Trial)
  | none_met(best: Tally)  // only the demand, and the most of it that any policy supplied

// Returns the exact cost, in millionths.
pub fn Costs.total(self, tally: Tally) -> i128 {
  claim result
    == tally.orders * @per_order.units
      + tally.unit_days * @per_unit_day.units
      + (tally.demand - tally.supplied) * @per_unit_short.units

  i128(tally.orders) * @per_order.units
    + tally.unit_days * @per_unit_day.units
    + i128(tally.short()) * @per_unit_short.units
}

pub fn meets(tally: Tally, target: Target) -> Bool {
  // The shortage is within what the target leaves over, with no rounding in the policy's favor.
  claim result
    == ((tally.demand - tally.supplied) * 10_000 <= tally.demand * (10_000 - target.units))

  i128(tally.supplied) * 10_000 >= i128(tally.demand) * target.units
}

// Of trials that cost the same, this takes the one that supplied most, and then the first.
pub fn cheapest(trials: [Trial], target: Target) -> Trial? {
  claim (result is none) == every trial in trials { not meets(trial.tally, target) }
  claim if result is some(chosen) { trials.has(chosen) and meets(chosen.tally, target) }
  claim if result is some(chosen) {
    every trial in trials {
      if meets(trial.tally, target) { chosen.cost <= trial.cost }
    }
  }

  // No customer is turned away who could have been served at no extra cost.
  claim if result is some(chosen) {
    every trial in trials {
      if meets(trial.tally, target) and trial.cost == chosen.cost {
        chosen.tally.supplied >= trial.tally.supplied
      }
    }
  }

  // A full tie goes to the first.
  claim if result is some(chosen) {
    any at, trial in trials { trial == chosen and beats_those_before(trials, at, target) }
  }

  var best: Trial? = none
  for trial in trials {
    if not meets(trial.tally, target) { continue }
    if best is some(held) and not trial.beats(held) { continue }
    best = trial
  }

  best
}

pub spec fn beats_those_before(trials: [Trial], at: Int, target: Target) -> Bool {
  0 <= at < trials.size and every i in 0..at {
    if meets(trials[i].tally, target) { trials[at].beats(trials[i]) }
  }
}

fn Trial.beats(self, other: Trial) -> Bool {
  @cost < other.cost or (@cost == other.cost and @tally.supplied > other.tally.supplied)
}

// What the right verdict on a product is, by the rules of a replay and with exact costs.
//
// None of it is compiled, and it calls none of the code that it judges.
part proofs/contest

import ./choice { Costs, Trial, Verdict }
import ./grid { Grid, policy_count }
import ./rules { Books, Replay }
import ./shelf { Day, Shelf }
import ./tally { Tally }
import ./target { Target }

// Every policy of a grid, run through the choosing days. A policy is named by its place in the
// grid's order.
pub spec data Contest { shelf: Shelf, grid: Grid, days: List<Day>, costs: Costs, target: Target }

pub spec fn Contest.replay(self, at: Int) -> Replay {
  Replay { shelf: @shelf, policy: @grid.policy_at(at), days: @days }
}

pub spec fn Contest.outcome(self, at: Int) -> Books { @replay(at).books(@days.size) }

// In millionths.
pub spec fn cost_of(costs: Costs, orders: Int, unit_days: Int, short: Int) -> Int {
  opaque

  orders * costs.per_order.units
    + unit_days * costs.per_unit_day.units
    + short * costs.per_unit_short.units
}

pub spec fn Contest.cost(self, at: Int) -> Int {
  books = @outcome(at)
  cost_of(@costs, books.orders, books.unit_days, books.demand - books.supplied)
}

// A target's units are hundredths of a percent.
pub spec fn Contest.meets(self, at: Int) -> Bool {
  opaque

  @outcome(at).supplied * 10_000 >= @outcome(at).demand * @target.units
}

// The cheaper policy wins, then the one that supplied more, and then the one with lower settings.
pub spec fn Contest.beats(self, one: Int, other: Int) -> Bool {
  if @cost(one) != @cost(other) { return @cost(one) < @cost(other) }
  (supplied, other_supplied) = (@outcome(one).supplied, @outcome(other).supplied)
  supplied > other_supplied or (supplied == other_supplied and one < other)
}

pub spec fn Contest.has_trial(self, at: Int, trial: Trial) -> Bool {
  trial.policy == @grid.policy_at(at)
    and @replay(at).has_totals(0, @days.size, trial.tally)
    and trial.cost == @cost(at)
}

pub spec fn Contest.has_trials(self, trials: [Trial]) -> Bool {
  trials.size == policy_count and every at, trial in trials { @has_trial(at, trial) }
}

// This policy met the target, and no other that met it beats it.
pub spec fn Contest.is_won_by(self, winner: Int) -> Bool {
  opaque

  @meets(winner) and every at in 0..policy_count { not (@meets(at) and @beats(at, winner)) }
}

pub spec fn Contest.recommends(self, trial: Trial) -> Bool {
  any at in 0..policy_count { @has_trial(at, trial) and @is_won_by(at) }
}

// No policy met the target, and `best` has the service of the one that came closest.
pub spec fn Contest.has_no_winner(self, best: Tally) -> Bool {
  best == Tally { demand: best.demand, supplied: best.supplied }
    and (every at in 0..policy_count { not @meets(at) and @outcome(at).supplied <= best.supplied })
    and any at in 0..policy_count {
      @outcome(at).supplied == best.supplied and @outcome(at).demand == best.demand
    }
}

pub spec fn Contest.has_verdict(self, verdict: Verdict) -> Bool {
  match verdict {
    :cheapest(trial) => @recommends(trial)
    :none_met(best) => @has_no_winner(best)
  }
}

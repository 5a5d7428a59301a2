// Why choosing among a list of trials gives the contest's verdict, and why there's only one.
part of contest

pub proof fn tally_meets_alike(contest: Contest, at: Int, tally: Tally) {
  require contest.replay(at).has_totals(0, contest.days.size, tally)

  spec books = contest.outcome(at)
  claim tally.demand == books.demand and tally.supplied == books.supplied
  claim tally.orders == books.orders and tally.unit_days == books.unit_days
  claim choice.meets(tally, contest.target) == contest.meets(at)
}

pub proof fn trials_meet_alike(contest: Contest, trials: [Trial]) {
  require contest.has_trials(trials)
  claim every at, trial in trials {
    choice.meets(trial.tally, contest.target) == contest.meets(at)
      and trial.tally.supplied == contest.outcome(at).supplied
      and trial.tally.demand == contest.outcome(at).demand
  }
}

pub proof fn cheapest_wins(contest: Contest, trials: [Trial], chosen: Trial) {
  require contest.has_trials(trials), choice.meets(chosen.tally, contest.target)
  require any at, trial in trials {
    trial == chosen and choice.beats_those_before(trials, at, contest.target)
  }

  require every trial in trials {
    if choice.meets(trial.tally, contest.target) {
      chosen.cost < trial.cost
        or (chosen.cost == trial.cost and chosen.tally.supplied >= trial.tally.supplied)
    }
  }

  claim contest.recommends(chosen)
}

pub proof fn has_one_verdict(contest: Contest, one: Verdict, other: Verdict) {
  require contest.has_verdict(one), contest.has_verdict(other)
  claim one == other

  all_see_one_demand(contest)
}

pub proof fn all_see_one_demand(contest: Contest) {
  claim every at in 0..policy_count {
    contest.outcome(at).demand == contest.days.sum(day => day.demand)
  } by {
    rules.demand_adds_up(contest.replay(at), 0, contest.days.size)
  }
}

// Why choosing among a list of trials gives the contest's verdict, and why there's only one.
part of contest

pub proof fn tally_meets_alike(contest: Contest, at: Int, tally: Tally) {
  require contest.replay(at).has_totals(0, contest.days.size, tally)

  spec books = contest.outcome(at)
  claim tally.demand == books.demand and tally.supplied == books.supplied
  claim tally.orders == books.orders and tally.unit_days == books.unit_days
  claim choice.meets(tally, contest.target) == contest.meets(at)

  rules.starts(contest.replay(at), 0)
  unfold contest.meets(at)
}

pub proof fn trials_meet_alike(contest: Contest, trials: [Trial]) {
  require contest.has_trials(trials)
  claim every at, trial in trials {
    choice.meets(trial.tally, contest.target) == contest.meets(at)
      and trial.tally.supplied == contest.outcome(at).supplied
      and trial.tally.demand == contest.outcome(at).demand
  } by {
    tally_meets_alike(contest, at, trials[at].tally)
  }
}

pub proof fn cheapest_wins(contest: Contest, trials: [Trial], chosen: Trial) {
  require contest.has_trials(trials), choice.meets(chosen.tally, contest.target)
  require any at, trial in trials {
    trial == chosen and choice.beats_those_before(trials, at, contest.target)
  }

  require every trial in trials {
    if choice.meets(trial.tally, contest.target) {
      chosen.cost < trial.cost
        or (chosen.cost == trial.cost and chosen.tally.supplied >= trial.tally.supplied)
    }
  }

  claim contest.recommends(chosen)

  trials_meet_alike(contest, trials)
  prove every at, trial in trials {
    if trial == chosen and choice.beats_those_before(trials, at, contest.target) {
      contest.is_won_by(at)
    }
  } by {
    unfold contest.is_won_by(at)
  }
}

proof fn has_one_winner(contest: Contest, one: Int, other: Int) {
  require 0 <= one < policy_count, 0 <= other < policy_count, contest.is_won_by(one)
  claim contest.meets(one) and (one == other or not contest.is_won_by(other))

  unfold contest.is_won_by(one)
  unfold contest.is_won_by(other)
}

proof fn recommends_only_the_winner(contest: Contest, winner: Int, trial: Trial) {
  require 0 <= winner < policy_count, contest.is_won_by(winner), contest.recommends(trial)
  claim contest.has_trial(winner, trial)

  prove every at in 0..policy_count { at == winner or not contest.is_won_by(at) } by {
    has_one_winner(contest, winner, at)
  }
}

pub proof fn recommends_one(contest: Contest, one: Trial, other: Trial) {
  require contest.recommends(one), contest.recommends(other)
  claim one == other

  prove every at in 0..policy_count {
    if contest.is_won_by(at) and contest.has_trial(at, one) { one == other }
  } by {
    recommends_only_the_winner(contest, at, other)
  }
}

pub proof fn has_one_verdict(contest: Contest, one: Verdict, other: Verdict) {
  require contest.has_verdict(one), contest.has_verdict(other)
  claim one == other

  prove every at in 0..policy_count {
    if contest.is_won_by(at) { contest.meets(at) }
  } by {
    has_one_winner(contest, at, at)
  }

  prove every at in 0..policy_count {
    contest.outcome(at).demand == contest.days.sum(day => day.demand)
  } by {
    rules.starts(contest.replay(at), 0)
    rules.demand_adds_up(contest.replay(at), 0, contest.days.size)
  }

  if one is :cheapest(first) and other is :cheapest(second) {
    recommends_one(contest, first, second)
  }
}

// Why a plan agrees with the plain way to choose.
part of plan

proof fn cheapest_agrees(contest: Contest, trials: [Trial], chosen: Trial) {
  require contest.has_trials(trials), contest.recommends(chosen)
  claim choice.cheapest(trials, contest.target) == chosen

  trials_meet_alike(contest, trials)
  prove every at in 0..trials.size {
    if contest.is_won_by(at) { contest.meets(at) }
  } by {
    unfold contest.is_won_by(at)
  }

  if choice.cheapest(trials, contest.target) is some(plain) {
    cheapest_wins(contest, trials, plain)
    recommends_one(contest, plain, chosen)
  }
}

proof fn trials_agree(terms: Terms, earlier: [Day], verdict: Verdict) {
  spec tried = Grid.of(terms.case_size, terms.costs, earlier)
  spec contest = terms.contest(terms.shelf(earlier), tried, earlier)

  require not earlier.is_empty(), contest.has_verdict(verdict)

  claim if terms.trials(earlier) returns trials {
    match verdict {
      :cheapest(chosen) => choice.cheapest(trials, terms.target) == chosen
      :none_met(_) => every trial in trials { not choice.meets(trial.tally, terms.target) }
    }
  }

  if terms.trials(earlier) returns trials {
    trials_meet_alike(contest, trials)
    if verdict is :cheapest(chosen) { cheapest_agrees(contest, trials, chosen) }
  }
}

// Why a plan agrees with the plain way to choose.
part of plan

proof fn cheapest_agrees(contest: Contest, trials: [Trial], chosen: Trial) {
  require contest.has_trials(trials), contest.recommends(chosen)
  claim choice.cheapest(trials, contest.target) == chosen

  trials_meet_alike(contest, trials)
  prove every at in 0..trials.size {
    if contest.is_won_by(at) { contest.meets(at) }
  } by {
    unfold contest.is_won_by(at)
  }

  if choice.cheapest(trials, contest.target) is some(plain) {
    cheapest_wins(contest, trials, plain)
    recommends_one(contest, plain, chosen)
  }
}

proof fn trials_agree(terms: Terms, earlier: [Day], verdict: Verdict) {
  spec tried = Grid.of(terms.case_size, terms.costs, earlier)
  spec contest = terms.contest(terms.shelf(earlier), tried, earlier)

  require not earlier.is_empty(), contest.has_verdict(verdict)

  claim if terms.trials(earlier) returns trials {
    match verdict {
      :cheapest(chosen) => choice.cheapest(trials, terms.target) == chosen
      :none_met(_) => every trial in trials { not choice.meets(trial.tally, terms.target) }
    }
  }

  if terms.trials(earlier) returns trials {
    trials_meet_alike(contest, trials)
    if verdict is :cheapest(chosen) { cheapest_agrees(contest, trials, chosen) }
  }
}

proof fn totals_are_balanced(replay: Replay, start: Int, end: Int, tally: Tally) {
  require 0 <= start < end, replay.has_totals(start, end, tally)
  claim is_balanced(replay.stock(start), tally, replay.shelf.case_size)

  rules.totals_balance(replay, start)
  rules.totals_balance(replay, end)
  rules.totals_grow(replay, start, end)
  rules.is_never_negative(replay, end)
  rules.moves_whole_cases(replay, start)
  rules.moves_whole_cases(replay, end)
  rules.multiples_add_up(
    replay.books(end).delivered,
    replay.books(start).delivered,
    replay.shelf.case_size,
  )
}

// A replay of the whole history starts as the contest's did.
proof fn check_carries_on(
  contest: Contest,
  days: [Day],
  chosen: Trial,
  earlier: Tally,
  later: Tally,
) {
  spec replay = Replay { shelf: contest.shelf, policy: chosen.policy, days }
  spec split = contest.days.size

  require 0 < split < days.size, contest.days == days[..split], contest.recommends(chosen)
  require replay.has_totals(0, split, earlier), replay.has_totals(split, days.size, later)

  claim earlier == chosen.tally
  claim is_balanced(contest.shelf.opening_stock, earlier, contest.shelf.case_size)
  claim is_balanced(earlier.closing, later, contest.shelf.case_size)

  spec shorter = Replay { shelf: contest.shelf, policy: chosen.policy, days: contest.days }
  rules.ignores_later_days(shorter, replay, split)
  rules.starts(shorter, 0)
  rules.starts(replay, 0)
  totals_are_balanced(replay, 0, split, earlier)
  totals_are_balanced(replay, split, days.size, later)
}

proof fn verdicts_agree(terms: Terms, earlier: [Day], verdict: Verdict) {
  spec tried = Grid.of(terms.case_size, terms.costs, earlier)
  spec contest = terms.contest(terms.shelf(earlier), tried, earlier)

  require not earlier.is_empty(), contest.has_verdict(verdict)

  claim if terms.plain_verdict(earlier) returns plain { verdict == plain }

  if terms.plain_verdict(earlier) returns plain { has_one_verdict(contest, verdict, plain) }
}

spec fn Outcome.verdict(self) -> Verdict {
  match self {
    :recommended(found) => :cheapest(found.chosen)
    :none_met(best) => :none_met(best)
    :too_little_history => :none_met(Tally {})
  }
}

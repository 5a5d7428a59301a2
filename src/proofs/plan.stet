// Why a plan agrees with the plain way to choose.
part of plan

proof fn totals_are_balanced(replay: Replay, start: Int, end: Int, tally: Tally) {
  require 0 <= start < end, replay.has_totals(start, end, tally)
  claim is_balanced(replay.stock(start), tally, replay.shelf.case_size)

  rules.totals_balance(replay, start)
  rules.totals_grow(replay, start, end)
  rules.moves_whole_cases(replay, start)
  rules.moves_whole_cases(replay, end)
}

// A replay of the whole history starts as the contest's did.
proof fn check_carries_on(
  contest: Contest,
  days: [Day],
  chosen: Trial,
  earlier: Tally,
  later: Tally,
) {
  spec replay = Replay { shelf: contest.shelf, policy: chosen.policy, days }
  spec split = contest.days.size

  require 0 < split < days.size, contest.days == days[..split], contest.recommends(chosen)
  require days.size <= Size.max_items()
  require replay.has_totals(0, split, earlier), replay.has_totals(split, days.size, later)

  claim earlier == chosen.tally and choice.meets(earlier, contest.target)
  claim earlier.demand == contest.days.sum(day => day.demand)
  claim earlier.demand - earlier.supplied
    >= rules.early_demand(contest.shelf.calendar, contest.days) - contest.shelf.opening_stock
  claim later.demand == days[split..].sum(day => day.demand)
  claim is_balanced(contest.shelf.opening_stock, earlier, contest.shelf.case_size)
  claim is_balanced(earlier.closing, later, contest.shelf.case_size)

  spec shorter = Replay { shelf: contest.shelf, policy: chosen.policy, days: contest.days }
  rules.ignores_later_days(shorter, replay, split)
  rules.demand_adds_up(shorter, 0, split)
  rules.demand_adds_up(replay, split, days.size)
  rules.early_demand_needs_opening_stock(shorter)
  totals_are_balanced(replay, 0, split, earlier)
}

proof fn verdicts_agree(choosing: Choosing, verdict: Verdict) {
  require choosing.contest().has_verdict(verdict)
  claim if choosing.plain_verdict() returns plain { verdict == plain }

  if choosing.plain_verdict() returns plain { has_one_verdict(choosing.contest(), verdict, plain) }
}

spec fn Outcome.verdict(self) -> Verdict {
  match self {
    :recommended(found) => :cheapest(found.chosen)
    :none_met(best, _) => :none_met(best)
    :untested(_) => :none_met(Tally {})
  }
}

proof fn order_reaches_smallest(tried: Grid, at: Int, replay: Replay, day: Int, min_order: u32) {
  spec case_size = replay.shelf.case_size
  spec smallest = (tried.extra_cases[0] + 1) * case_size

  require tried.is_ordered(), tried.case_size == case_size, smallest >= min_order
  require 0 <= at < policy_count, replay.policy == tried.policy_at(at), day >= 0
  require replay.allows(smallest)

  claim replay.ordered(day) % case_size == 0
  claim replay.ordered(day) == 0 or replay.ordered(day) >= min_order
  claim replay.allows(replay.ordered(day))
}

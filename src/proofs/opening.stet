// Why one forecast settles a whole stretch of seeds, and why the search starts high enough.
part of opening

import ../season

// How far the jackpot could fall after this week, and still draw the same crowd in the next.
spec fn slack_after(plan: Plan, seed: Money, week: Int) -> Money {
  jackpot = jackpot_after(plan, seed, week)
  jackpot - tier_at(plan.takings, jackpot).from_jackpot
}

spec fn is_stretch(plan: Plan, bottom: Money, top: Money) -> Bool {
  plan.played.is_empty()
    and 0 <= bottom <= top
    and every week in 0..plan.longest_season() { top - bottom <= slack_after(plan, top, week) }
}

spec fn is_run(plan: Plan, run: Run, unit: Money) -> Bool {
  0 <= run.bottom <= run.top
    and is_multiple(run.bottom, unit)
    and run.stretches >= 1
    and run.least_to_spare.size == run.most_to_spare.size == plan.longest_season() + 1
    and every seed: Money {
      if run.bottom <= seed <= run.top and is_multiple(seed, unit) {
        has_in_bounds(plan, run, seed)
      }
    }
    and (run.stretches > 1 or is_one_stretch(plan, run))
}

spec fn has_in_bounds(plan: Plan, run: Run, seed: Money) -> Bool {
  every week in 0..min(run.least_to_spare.size, run.most_to_spare.size) {
    run.least_to_spare[week] <= proceeds_after(plan, seed, week) - seed <= run.most_to_spare[week]
  }
}

// A single stretch's bounds are exact.
spec fn is_one_stretch(plan: Plan, run: Run) -> Bool {
  is_stretch(plan, run.bottom, run.top)
    and every week, spare in run.least_to_spare {
      spare == proceeds_after(plan, run.top, week) - run.top
    }
    and every week, spare in run.most_to_spare {
      spare == proceeds_after(plan, run.top, week) - run.bottom
    }
}

spec fn is_wanted(plan: Plan, wanted: Wanted, seed: Money) -> Bool {
  is_affordable(plan, seed) == (wanted == :affordable)
}

// A stretch's bottom is its safest seed, and its top the riskiest.
spec fn is_wanted_stretch(plan: Plan, wanted: Wanted, run: Run) -> Bool {
  is_stretch(plan, run.bottom, run.top) and match wanted {
    :affordable => can_repay(plan, run.top, run.bottom)
    :unaffordable => not is_affordable(plan, run.top)
  }
}

spec fn seldom_overpays(plan: Plan, to_spare: [Money]) -> Bool {
  shuffles_overpaying(plan, to_spare) * whole
    <= factorial(cards_left(plan).size()) * plan.loss_limit_percent.units
}

proof fn run_bounds_risk(plan: Plan, run: Run, unit: Money) {
  require is_run(plan, run, unit), plan.longest_season() == longest_season_formula(plan)
  claim every seed: Money {
    if run.bottom <= seed <= run.top and is_multiple(seed, unit) {
      (is_affordable(plan, seed) or not seldom_overpays(plan, run.least_to_spare))
        and (seldom_overpays(plan, run.most_to_spare) or not is_affordable(plan, seed))
    }
  } by {
    spare_bounds_risk(plan, seed, seed, run.least_to_spare)
    spare_bounds_risk(plan, seed, seed, run.most_to_spare)
  }

  claim if run.stretches == 1 {
    seldom_overpays(plan, run.least_to_spare) == is_affordable(plan, run.top)
      and seldom_overpays(plan, run.most_to_spare) == can_repay(plan, run.top, run.bottom)
  }

  spare_bounds_risk(plan, run.top, run.top, run.least_to_spare)
  spare_bounds_risk(plan, run.top, run.bottom, run.most_to_spare)
}

proof fn same_proceeds_throughout(plan: Plan, bottom: Money, top: Money) {
  require is_stretch(plan, bottom, top)
  claim every seed: Money, week: Int {
    if bottom <= seed <= top and 0 <= week <= plan.longest_season() {
      proceeds_after(plan, seed, week) == proceeds_after(plan, top, week)
    }
  } by {
    same_proceeds(plan, bottom, top, seed, week)
  }
}

proof fn affordable_up_to(plan: Plan, bottom: Money, top: Money, amount: Money) {
  require is_stretch(plan, bottom, top)
  claim every seed: Money {
    if bottom <= seed <= top and seed <= amount and can_repay(plan, top, amount) {
      is_affordable(plan, seed)
    }
  } by {
    same_risk(plan, bottom, top, seed)
    more_fall_short(plan, top, seed, amount)
  }
}

proof fn unaffordable_from(plan: Plan, bottom: Money, top: Money, amount: Money) {
  require is_stretch(plan, bottom, top)
  claim every seed: Money {
    if bottom <= seed <= top and amount <= seed and not can_repay(plan, top, amount) {
      not is_affordable(plan, seed)
    }
  } by {
    same_risk(plan, bottom, top, seed)
    more_fall_short(plan, top, amount, seed)
  }
}

proof fn same_risk(plan: Plan, bottom: Money, top: Money, seed: Money) {
  require is_stretch(plan, bottom, top), bottom <= seed <= top
  claim shuffles_below(plan, seed, seed) == shuffles_below(plan, top, seed)

  prove every n in 0..cards_left(plan).losing_cards() + 1 {
    falling_short(plan, seed, seed, n) == falling_short(plan, top, seed, n)
  } by {
    same_proceeds(plan, bottom, top, seed, min(n + 1, plan.dates.final_week()))
  }
}

proof fn same_proceeds(plan: Plan, bottom: Money, top: Money, seed: Money, weeks: Int) {
  require is_stretch(plan, bottom, top), bottom <= seed <= top, 0 <= weeks <= plan.longest_season()
  claim jackpot_after(plan, seed, weeks) == jackpot_after(plan, top, weeks) - (top - seed)
  claim proceeds_after(plan, seed, weeks) == proceeds_after(plan, top, weeks)

  if weeks > 0 { same_proceeds(plan, bottom, top, seed, weeks - 1) }
}

proof fn certain_loss(plan: Plan, seed: Money) {
  require plan.played.is_empty(), seed > most_takings
  claim not is_affordable(plan, seed)

  prove every n in 0..cards_left(plan).losing_cards() + 1 {
    falling_short(plan, seed, seed, n) == shuffles_with(cards_left(plan), n)
  } by {
    weeks = min(n + 1, plan.dates.final_week())
    proceeds_are_bounded(plan, seed, weeks)
    all_shuffles_over(cards_left(plan), n, proceeds_after(plan, seed, weeks) - seed)
  }

  every_shuffle_is_counted(cards_left(plan))
}

proof fn proceeds_are_bounded(plan: Plan, seed: Money, weeks: Int) {
  require weeks >= 0
  claim proceeds_after(plan, seed, weeks) <= max_amount * weeks

  if weeks > 0 { proceeds_are_bounded(plan, seed, weeks - 1) }
}

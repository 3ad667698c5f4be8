// Why the ending weeks cover every shuffle, and their ranges every amount of proceeds.
part of forecast

import ../season

// Each week has one number of misses, but the longest season's last has all that are left.
proof fn misses_of_week(plan: Plan, week: Int, end: Int) {
  require plan.next_week() <= week <= longest_season_formula(plan),
    0 <= end <= cards_left(plan).losing_cards() + 1

  spec fewest = week - plan.next_week()
  claim range_list(0, end).sum(n => ending_in(plan, week, n))
    == if end <= fewest {
      0
    } else {
      range_list(fewest, if week == longest_season_formula(plan) { end } else { fewest + 1 })
        .sum(n => shuffles_with(cards_left(plan), n))
    }

  if end > 0 { misses_of_week(plan, week, end - 1) }
}

proof fn odds_add_up(plan: Plan, endings: [Ending]) {
  require 1 <= endings.size == longest_season_formula(plan) - plan.played.size
  require every index, ending in endings {
    ending.week == plan.next_week() + index and has_true_odds(plan, ending)
  }

  claim endings.sum(ending => ending.chance.ways.value()) == factorial(cards_left(plan).size())

  odds_so_far(plan, endings, endings.size)
  every_shuffle_is_counted(cards_left(plan))
}

proof fn odds_so_far(plan: Plan, endings: [Ending], weeks: Int) {
  require 0 <= weeks <= endings.size == longest_season_formula(plan) - plan.played.size,
    endings.size >= 1
  require every index, ending in endings {
    ending.week == plan.next_week() + index and has_true_odds(plan, ending)
  }

  claim endings[..weeks].sum(ending => ending.chance.ways.value())
    == range_list(
      0,
      if weeks == endings.size { cards_left(plan).losing_cards() + 1 } else { weeks },
    ).sum(n => shuffles_with(cards_left(plan), n))

  if weeks > 0 {
    odds_so_far(plan, endings, weeks - 1)
    misses_of_week(plan, plan.played.size + weeks, cards_left(plan).losing_cards() + 1)
  }
}

// A week's fewest misses can pay the least, and its most misses the most.
proof fn range_of_week(
  plan: Plan,
  seed: Money,
  week: Int,
  fewest: Int,
  most: Int,
  least_paid: Money,
  most_paid: Money,
) {
  require 0 <= fewest <= most <= cards_left(plan).losing_cards()
  require every n in 0..cards_left(plan).losing_cards() + 1 {
    (ending_week_formula(plan, n) == week) == (fewest <= n <= most)
  }

  require always_pays(cards_left(plan), fewest, least_paid),
    not always_pays(cards_left(plan), fewest, least_paid + cent)
  require never_exceeds(cards_left(plan), most, most_paid),
    not never_exceeds(cards_left(plan), most, most_paid - cent)
  claim is_lowest_in(plan, seed, week, proceeds_after(plan, seed, week) - most_paid)
  claim is_highest_in(plan, seed, week, proceeds_after(plan, seed, week) - least_paid)

  lowest = proceeds_after(plan, seed, week) - most_paid
  highest = proceeds_after(plan, seed, week) - least_paid
  prove every n in fewest..most + 1 { falling_short(plan, seed, lowest, n) == 0 } by {
    more_misses_pay_more(cards_left(plan), n, most, most_paid)
  }

  prove every n in fewest..most + 1 {
    falling_short(plan, seed, highest + cent, n) == shuffles_with(cards_left(plan), n)
  } by {
    more_misses_pay_more(cards_left(plan), fewest, n, least_paid)
  }

  prove falling_short(plan, seed, lowest + cent, most) > 0
  prove falling_short(plan, seed, highest, fewest) < shuffles_with(cards_left(plan), fewest)
}

spec fn covers_every_week(plan: Plan, seed: Money, endings: [Ending]) -> Bool {
  1 <= endings.size == longest_season_formula(plan) - plan.played.size
    and every index, ending in endings {
      ending.week == plan.next_week() + index and has_true_range(plan, seed, ending)
    }
}

proof fn lowest_of_all(plan: Plan, seed: Money, endings: [Ending], worst: Ending) {
  require covers_every_week(plan, seed, endings), has_true_range(plan, seed, worst)
  require every ending in endings { worst.worst.proceeds <= ending.worst.proceeds }
  claim is_lowest(plan, seed, worst.worst.proceeds)

  lowest = worst.worst.proceeds
  prove every n in 0..cards_left(plan).losing_cards() + 1 {
    falling_short(plan, seed, lowest, n) == 0
  } by {
    falls_short_of_more(
      plan,
      seed,
      lowest,
      endings[ending_week_formula(plan, n) - plan.next_week()].worst.proceeds,
      n,
    )
  }

  one_shuffle_counts(plan, seed, worst.week, lowest + cent)
}

proof fn none_sooner(plan: Plan, seed: Money, endings: [Ending], week: Int, lowest: Money) {
  require covers_every_week(plan, seed, endings),
    plan.next_week() <= week <= longest_season_formula(plan)
  require every index in 0..week - plan.next_week() { lowest < endings[index].worst.proceeds }
  claim every earlier in 1..week { not can_fall_short(plan, seed, earlier, lowest + cent) }

  prove every n in 0..cards_left(plan).losing_cards() + 1 {
    if ending_week_formula(plan, n) < week { falling_short(plan, seed, lowest + cent, n) == 0 }
  } by {
    falls_short_of_more(
      plan,
      seed,
      lowest + cent,
      endings[ending_week_formula(plan, n) - plan.next_week()].worst.proceeds,
      n,
    )
  }
}

proof fn highest_of_all(plan: Plan, seed: Money, endings: [Ending], best: Ending) {
  require covers_every_week(plan, seed, endings), has_true_range(plan, seed, best)
  require every ending in endings { ending.best.proceeds <= best.best.proceeds }
  claim is_highest(plan, seed, best.best.proceeds)

  highest = best.best.proceeds
  prove every n in 0..cards_left(plan).losing_cards() + 1 {
    falling_short(plan, seed, highest + cent, n) == shuffles_with(cards_left(plan), n)
  } by {
    falls_short_of_more(
      plan,
      seed,
      endings[ending_week_formula(plan, n) - plan.next_week()].best.proceeds + cent,
      highest + cent,
      n,
    )
  }

  one_shuffle_counts(plan, seed, best.week, highest)
  every_shuffle_is_counted(cards_left(plan))
}

// What can happen in one week shows in the whole season's count.
proof fn one_shuffle_counts(plan: Plan, seed: Money, week: Int, amount: Money) {
  claim if can_fall_short(plan, seed, week, amount) { shuffles_below(plan, seed, amount) > 0 }
  claim if can_reach(plan, seed, week, amount) {
    shuffles_below(plan, seed, amount) < factorial(cards_left(plan).size())
  }

  counts_so_far(plan, seed, amount, cards_left(plan).losing_cards() + 1)
  every_shuffle_is_counted(cards_left(plan))
}

proof fn counts_so_far(plan: Plan, seed: Money, amount: Money, end: Int) {
  require end >= 0

  spec short = range_list(0, end).sum(n => falling_short(plan, seed, amount, n))
  spec all = range_list(0, end).sum(n => shuffles_with(cards_left(plan), n))
  claim 0 <= short <= all
  claim every n in 0..end {
    if falling_short(plan, seed, amount, n) > 0 { short > 0 }
  }

  claim every n in 0..end {
    if falling_short(plan, seed, amount, n) < shuffles_with(cards_left(plan), n) { short < all }
  }

  if end > 0 {
    counts_so_far(plan, seed, amount, end - 1)
    falls_short_of_more(plan, seed, amount, amount, end - 1)
  }
}

pub proof fn more_fall_short(plan: Plan, seed: Money, less: Money, more: Money) {
  require less <= more
  claim shuffles_below(plan, seed, less) <= shuffles_below(plan, seed, more)

  prove every n in 0..cards_left(plan).losing_cards() + 1 {
    falling_short(plan, seed, less, n) <= falling_short(plan, seed, more, n)
  } by {
    falls_short_of_more(plan, seed, less, more, n)
  }
}

pub proof fn falls_short_of_more(plan: Plan, seed: Money, less: Money, more: Money, misses: Int) {
  require less <= more
  claim 0
    <= falling_short(plan, seed, less, misses)
    <= falling_short(plan, seed, more, misses)
    <= shuffles_with(cards_left(plan), misses)

  proceeds = proceeds_after(plan, seed, ending_week_formula(plan, misses))
  fewer_shuffles_over(cards_left(plan), misses, proceeds - more, proceeds - less)
}

// With no less to spare in any week, no more shuffles fall short, and the other way around.
pub proof fn spare_bounds_risk(plan: Plan, seed: Money, amount: Money, to_spare: [Money]) {
  require to_spare.size == longest_season_formula(plan) + 1
  claim if every week, spare in to_spare { proceeds_after(plan, seed, week) - amount <= spare } {
    shuffles_overpaying(plan, to_spare) <= shuffles_below(plan, seed, amount)
  } by {
    prove every n in 0..cards_left(plan).losing_cards() + 1 {
      overpaying(plan, to_spare, n) <= falling_short(plan, seed, amount, n)
    } by {
      week = ending_week_formula(plan, n)
      fewer_shuffles_over(
        cards_left(plan),
        n,
        proceeds_after(plan, seed, week) - amount,
        to_spare[week],
      )
    }
  }

  claim if every week, spare in to_spare { spare <= proceeds_after(plan, seed, week) - amount } {
    shuffles_below(plan, seed, amount) <= shuffles_overpaying(plan, to_spare)
  } by {
    prove every n in 0..cards_left(plan).losing_cards() + 1 {
      falling_short(plan, seed, amount, n) <= overpaying(plan, to_spare, n)
    } by {
      week = ending_week_formula(plan, n)
      fewer_shuffles_over(
        cards_left(plan),
        n,
        to_spare[week],
        proceeds_after(plan, seed, week) - amount,
      )
    }
  }
}

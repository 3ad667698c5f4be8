// Why the ending weeks cover every shuffle, and their ranges every amount of proceeds.
part of forecast

// Each week but the latest has one number of misses, and the latest has all that are left.
proof fn misses_of_week(plan: Plan, week: Int, end: Int) {
  require 1 <= week <= plan.latest_week(), 0 <= end <= plan.deck.losing_cards() + 1
  claim range_list(0, end).sum(n => ending_in(plan, week, n))
    == if end < week {
      0
    } else {
      range_list(week - 1, if week == plan.latest_week() { end } else { week })
        .sum(n => shuffles_with(plan.deck, n))
    }

  if end > 0 { misses_of_week(plan, week, end - 1) }
}

proof fn odds_add_up(plan: Plan, endings: [Ending]) {
  require endings.size == plan.latest_week()
  require every index, ending in endings {
    ending.week == index + 1 and has_true_odds(plan, ending)
  }

  claim endings.sum(ending => ending.chance.ways.value()) == factorial(plan.deck.cards)

  odds_so_far(plan, endings, endings.size)
  every_shuffle_is_counted(plan.deck)
}

proof fn odds_so_far(plan: Plan, endings: [Ending], weeks: Int) {
  require 0 <= weeks <= endings.size == plan.latest_week()
  require every index, ending in endings {
    ending.week == index + 1 and has_true_odds(plan, ending)
  }

  claim endings[..weeks].sum(ending => ending.chance.ways.value())
    == range_list(0, if weeks == endings.size { plan.deck.losing_cards() + 1 } else { weeks })
      .sum(n => shuffles_with(plan.deck, n))

  if weeks > 0 {
    odds_so_far(plan, endings, weeks - 1)
    misses_of_week(plan, weeks, plan.deck.losing_cards() + 1)
  }
}

// A week's fewest misses can pay the least, and its most misses the most.
proof fn range_of_week(
  plan: Plan,
  seed: Money,
  week: Int,
  fewest: Int,
  most: Int,
  least_paid: Money,
  most_paid: Money,
) {
  require 0 <= fewest <= most <= plan.deck.losing_cards()
  require every n in 0..plan.deck.losing_cards() + 1 {
    (week_after(plan, n) == week) == (fewest <= n <= most)
  }

  require always_pays(plan.deck, fewest, least_paid),
    not always_pays(plan.deck, fewest, least_paid + cent)
  require never_exceeds(plan.deck, most, most_paid),
    not never_exceeds(plan.deck, most, most_paid - cent)
  claim is_lowest_in(plan, seed, week, proceeds_after(plan, seed, week) - most_paid)
  claim is_highest_in(plan, seed, week, proceeds_after(plan, seed, week) - least_paid)

  lowest = proceeds_after(plan, seed, week) - most_paid
  highest = proceeds_after(plan, seed, week) - least_paid
  prove every n in fewest..most + 1 { falling_short(plan, seed, lowest, n) == 0 } by {
    more_misses_pay_more(plan.deck, n, most, most_paid)
  }

  prove every n in fewest..most + 1 {
    falling_short(plan, seed, highest + cent, n) == shuffles_with(plan.deck, n)
  } by {
    more_misses_pay_more(plan.deck, fewest, n, least_paid)
  }

  prove falling_short(plan, seed, lowest + cent, most) > 0
  prove falling_short(plan, seed, highest, fewest) < shuffles_with(plan.deck, fewest) by {
    fewer_shuffles_over(plan.deck, fewest, least_paid, least_paid)
  }
}

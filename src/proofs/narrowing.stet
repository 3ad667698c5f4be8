// The theorem that a week that went as planned never widens the range of proceeds. It holds because
// every course after that week was already one of the courses before it.
part of forecast

import ../season

// Entering a drawn week that took and spent just what was planned never widens the range of
// proceeds.
pub proof fn planned_week_never_widens(
  before: Plan,
  after: Plan,
  seed: Money,
  lowest: (Money, Money),
  highest: (Money, Money),
) {
  require adds_planned_week(before, after, seed)
  claim if is_lowest(before, seed, lowest.0) and is_lowest(after, seed, lowest.1) {
    lowest.0 <= lowest.1
  }

  claim if is_highest(before, seed, highest.0) and is_highest(after, seed, highest.1) {
    highest.1 <= highest.0
  }

  no_new_proceeds(before, after, seed, lowest.0)
  no_new_proceeds(before, after, seed, highest.0 + cent)
  if lowest.1 < lowest.0 { more_fall_short(after, seed, lowest.1 + cent, lowest.0) }
  if highest.0 < highest.1 { more_fall_short(after, seed, highest.0 + cent, highest.1) }
}

// `after` is `before` with one more week entered. Any card that's left may have been turned in it.
pub spec fn adds_planned_week(before: Plan, after: Plan, seed: Money) -> Bool {
  entry = after.played.last() else return false
  expected = tier_at(before.takings, jackpot_after(before, seed, before.played.size)).weekly
  after.played == before.played + [entry]
    and after.deck == before.deck
    and after.dates == before.dates
    and after.shares == before.shares
    and after.expenses == before.expenses
    and after.takings == before.takings
    and is_playable(after)
    and not entry.called_off
    and entry.takings == expected
    and (entry.expenses is none or entry.expenses == before.expenses.weekly)
}

proof fn no_new_proceeds(before: Plan, after: Plan, seed: Money, amount: Money) {
  require adds_planned_week(before, after, seed)

  spec short_before = shuffles_below(before, seed, amount)
  spec short_after = shuffles_below(after, seed, amount)
  claim if short_before == 0 { short_after == 0 }
  claim short_after <= factorial(cards_left(after).size())
  claim if short_before == factorial(cards_left(before).size()) {
    short_after == factorial(cards_left(after).size())
  }

  counts_so_far(before, seed, amount, cards_left(before).losing_cards() + 1)
  counts_so_far(after, seed, amount, cards_left(after).losing_cards() + 1)
  every_shuffle_is_counted(cards_left(before))
  every_shuffle_is_counted(cards_left(after))
  prove every n in 0..cards_left(after).losing_cards() + 1 {
    if short_before == 0 { falling_short(after, seed, amount, n) == 0 }
  } by {
    same_course(before, after, seed, amount, n)
  }

  prove every n in 0..cards_left(after).losing_cards() + 1 {
    if short_before == factorial(cards_left(before).size()) {
      falling_short(after, seed, amount, n) == shuffles_with(cards_left(after), n)
    }
  } by {
    same_course(before, after, seed, amount, n)
  }
}

// A course with this many misses to go had one more before the week was played.
proof fn same_course(before: Plan, after: Plan, seed: Money, amount: Money, misses: Int) {
  require adds_planned_week(before, after, seed), misses >= 0

  spec short_before = falling_short(before, seed, amount, misses + 1)
  spec short_after = falling_short(after, seed, amount, misses)
  claim cards_left(before).losing_cards() == cards_left(after).losing_cards() + 1
  claim 0 <= short_after <= shuffles_with(cards_left(after), misses)
  claim if short_after > 0 { short_before > 0 }
  claim if short_after < shuffles_with(cards_left(after), misses) {
    short_before < shuffles_with(cards_left(before), misses + 1)
  }

  played = after.played.size
  week = ending_week_formula(after, misses)
  prove could_happen(after, played)
  same_cards(before, after, seed, played - 1)
  same_money(before, after, seed, week)
  at = cards_left(before).prizes.find(prize_in(after, played)) else 0
  to_spare = proceeds_after(after, seed, week) - amount
  could_be_paid_before(cards_left(before), cards_left(after), at, misses, to_spare)
  falls_short_of_more(after, seed, amount, amount, misses)
}

proof fn same_cards(before: Plan, after: Plan, seed: Money, weeks: Int) {
  require adds_planned_week(before, after, seed), 0 <= weeks <= before.played.size
  claim prizes_left(after, weeks) == prizes_left(before, weeks)

  if weeks > 0 { same_cards(before, after, seed, weeks - 1) }
}

// The only difference in the books is that the week's card is now known to have been paid.
proof fn same_money(before: Plan, after: Plan, seed: Money, weeks: Int) {
  require adds_planned_week(before, after, seed), weeks >= 0

  spec paid = if weeks >= after.played.size { prize_in(after, after.played.size) } else { 0 }
  claim jackpot_after(after, seed, weeks) == jackpot_after(before, seed, weeks)
  claim proceeds_after(after, seed, weeks) == proceeds_after(before, seed, weeks) - paid

  if weeks > 0 { same_money(before, after, seed, weeks - 1) }
}

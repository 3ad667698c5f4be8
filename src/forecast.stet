// Puts the books and the shuffles together, to say how a season may end and how likely that is.
import big { Integer, Nat }
import ./books {
  Books, are_books_after, follows_plan, jackpot_after, prize_in, proceeds_after, tier_at, tier_for,
  weekly_books,
}
import ./chance { Chance }
import ./money { Amount, Money, Percent, cent, whole }
import ./plan { Plan }
import ./played { cards_left, could_happen, is_playable, prizes_left }
import ./season {
  Season, ending_week_formula, longest_season_formula, overpaying, shuffles_overpaying,
}
import ./shuffles {
  always_pays, could_be_paid_before, fewer_shuffles_over, more_misses_pay_more, never_exceeds,
  every_shuffle_is_counted, factorial, shuffles_over, shuffles_with,
}

part proofs/forecast, proofs/narrowing

// A season with one opening jackpot, its seed.
pub type Forecast {
  pub readonly season: read Season,
  pub readonly seed: Money,
  pub readonly weeks: List<Books>,
}
  claim @weeks.size == @season.plan.longest_season() + 1
    and follows_plan(@weeks, @season.plan, @seed)

// The courses that end in one week. `worst` and `best` differ only by their consolation prizes.
pub data Ending { week: Int, chance: Chance, worst: Books, best: Books }

pub fn Forecast.new(season: Season, seed: Money) -> Forecast {
  require seed >= 0
  claim result.season == season and result.seed == seed

  Forecast { season, seed, weeks: weekly_books(season.plan, seed) }
}

// What the plan's rows give for the jackpot that a played week really started with.
pub fn Forecast.expected_takings(self, week: Int) -> Amount {
  require 1 <= week <= @season.plan.played.size
  claim result
    == if @season.plan.played[week - 1].called_off {
      0
    } else {
      tier_at(@season.plan.takings, jackpot_after(@season.plan, @seed, week - 1)).weekly
    }

  if @season.plan.played[week - 1].called_off { return 0 }
  tier_for(@season.plan.takings, @weeks[week - 1].jackpot).weekly
}

// There's one for each week from the next draw on.
pub fn Forecast.endings(self) -> List<Ending> {
  claim @season.plan.played.size + result.size == @season.plan.longest_season()
  claim every index, ending in result {
    ending.week == @season.plan.next_week() + index and has_true_odds(@season.plan, ending)
  }

  claim every ending in result {
    has_true_range(@season.plan, @seed, ending) and has_true_books(@season.plan, @seed, ending)
  }

  // Somebody wins by the final date: the odds add up to exactly 1.
  claim @season.plan.played.size + result.size <= @season.plan.dates.final_week()
  claim result.sum(ending => ending.chance.ways.value())
    == factorial(cards_left(@season.plan).size())

  next = @season.plan.next_week()
  endings = List.filled_by(@weeks.size - next, index => @ending(next + index))
  proof odds_add_up(@season.plan, endings)
  endings
}

fn Forecast.ending(self, week: Int) -> Ending {
  require @season.plan.next_week() <= week < @weeks.size
  claim result.week == week and has_true_odds(@season.plan, result)
  claim has_true_range(@season.plan, @seed, result) and has_true_books(@season.plan, @seed, result)

  Season { plan, shuffles } = @season
  fewest_misses = week - plan.next_week()
  most_misses = if week == @weeks.size - 1 { shuffles.deck.losing_cards() } else { fewest_misses }
  var count = Nat.zero()
  for misses in fewest_misses..most_misses + 1 {
    invariant count.value()
      == range_list(fewest_misses, misses).sum(n => shuffles_with(cards_left(plan), n))

    count = count.add(shuffles.count(misses))
  }

  proof misses_of_week(plan, week, cards_left(plan).losing_cards() + 1)

  (least_paid, _) = shuffles.consolation_range(fewest_misses)
  (_, most_paid) = shuffles.consolation_range(most_misses)
  proof range_of_week(plan, @seed, week, fewest_misses, most_misses, least_paid, most_paid)
  Ending {
    week,
    chance: shuffles.chance_of(count),
    worst: @weeks[week].with_consolation(most_paid),
    best: @weeks[week].with_consolation(least_paid),
  }
}

// After each week, what's left for consolation prizes if the proceeds are to reach `amount`.
pub fn Forecast.to_spare(self, amount: Money) -> List<Money> {
  claim result.size == @weeks.size
  claim every week, spare in result { spare == proceeds_after(@season.plan, @seed, week) - amount }

  @weeks.map(books => books.proceeds - amount)
}

// The chance that the proceeds are less than `amount`.
pub fn Forecast.chance_below(self, amount: Money) -> Chance {
  claim result.ways.value() == shuffles_below(@season.plan, @seed, amount)
  claim result.out_of.value() == factorial(cards_left(@season.plan).size())

  to_spare = @to_spare(amount)
  proof spare_bounds_risk(@season.plan, @seed, amount, to_spare)
  @season.chance_of_overpaying(to_spare)
}

pub fn Forecast.chance_of_loss(self) -> Chance { @chance_below(@seed) }

// The earliest ending whose worst books are the season's worst.
pub fn Forecast.worst_ending(self) -> Ending {
  claim is_lowest(@season.plan, @seed, result.worst.proceeds)
  claim is_first_with_lowest(@season.plan, @seed, result.week, result.worst.proceeds)
  claim has_true_range(@season.plan, @seed, result) and has_true_books(@season.plan, @seed, result)

  endings = @endings()
  worst = endings.min_by(ending => ending.worst.proceeds) else panic("a season has a next week")
  proof lowest_of_all(@season.plan, @seed, endings, worst)
  proof none_sooner(@season.plan, @seed, endings, worst.week, worst.worst.proceeds)
  worst
}

pub fn Forecast.best_ending(self) -> Ending {
  claim is_highest(@season.plan, @seed, result.best.proceeds)
  claim has_true_range(@season.plan, @seed, result) and has_true_books(@season.plan, @seed, result)

  endings = @endings()
  best = endings.min_by(ending => -ending.best.proceeds) else panic("a season has a next week")
  proof highest_of_all(@season.plan, @seed, endings, best)
  best
}

// The largest proceeds that no more than `percent` of seasons fall short of.
pub fn Forecast.percentile(self, percent: Percent) -> Money {
  claim seldom_below(@season.plan, @seed, result, percent)
  claim if percent < 100 { is_percentile(@season.plan, @seed, result, percent) }

  @percentile_between(@worst_ending().worst.proceeds, @best_ending().best.proceeds, percent)
}

// The same, but no more than `most`, for a caller who knows that it's at least `least`.
pub fn Forecast.percentile_between(self, least: Money, most: Money, percent: Percent) -> Money {
  require least <= most
  claim least <= result <= most
  claim result == least or seldom_below(@season.plan, @seed, result, percent)
  claim result == most or not seldom_below(@season.plan, @seed, result + cent, percent)

  var low = least, high = most
  while low < high {
    invariant least <= low <= high <= most

    middle = low + (high - low).div(2, :up)
    if @chance_below(middle).is_within(percent) { low = middle } else { high = middle - cent }
  }

  low
}

// The mean of the proceeds, to the nearest cent.
pub fn Forecast.average(self) -> Money {
  Season { plan, shuffles } = @season
  var cents = Integer.from_int(0)
  for misses in 0..=shuffles.deck.losing_cards() {
    before_consolation = @weeks[plan.ending_week(misses)].proceeds
    cents = cents.add(shuffles.count(misses).to_integer().mul_int(before_consolation.units))
  }

  cents = cents.sub(shuffles.consolation_cents())
  mean = cents.div_rounded(shuffles.all.to_integer(), :half_even) else panic("a deck has an order")
  Money.units(mean.to_int() else panic("a mean is no larger than what it's the mean of"))
}

// The same rules as formulas, for claims.

// Stands for `Forecast.chance_below`: how many shuffles leave proceeds of less than `amount`.
pub spec fn shuffles_below(plan: Plan, seed: Money, amount: Money) -> Int {
  range_list(0, cards_left(plan).losing_cards() + 1).sum(n => falling_short(plan, seed, amount, n))
}

// How many of those have just this many misses.
pub spec fn falling_short(plan: Plan, seed: Money, amount: Money, misses: Int) -> Int {
  opaque
  week = ending_week_formula(plan, misses)
  shuffles_over(cards_left(plan), misses, proceeds_after(plan, seed, week) - amount)
}

// No more than `percent` of shuffles leave proceeds of less than `amount`.
pub spec fn seldom_below(plan: Plan, seed: Money, amount: Money, percent: Percent) -> Bool {
  shuffles_below(plan, seed, amount) * whole <= factorial(cards_left(plan).size()) * percent.units
}

// Stands for `Forecast.percentile`.
pub spec fn is_percentile(plan: Plan, seed: Money, amount: Money, percent: Percent) -> Bool {
  seldom_below(plan, seed, amount, percent) and not seldom_below(plan, seed, amount + cent, percent)
}

// Stands for `Forecast.worst_ending`: no shuffle leaves less than `amount`, and one leaves that.
pub spec fn is_lowest(plan: Plan, seed: Money, amount: Money) -> Bool {
  shuffles_below(plan, seed, amount) == 0 and shuffles_below(plan, seed, amount + cent) > 0
}

// Stands for `Forecast.best_ending`: no shuffle leaves more than `amount`, and one leaves that.
pub spec fn is_highest(plan: Plan, seed: Money, amount: Money) -> Bool {
  shuffles_below(plan, seed, amount) < factorial(cards_left(plan).size())
    and shuffles_below(plan, seed, amount + cent) == factorial(cards_left(plan).size())
}

// The worst ending's week: `amount` is its lowest, and every season that ends sooner leaves more.
pub spec fn is_first_with_lowest(plan: Plan, seed: Money, week: Int, amount: Money) -> Bool {
  is_lowest_in(plan, seed, week, amount)
    and every earlier in 1..week { not can_fall_short(plan, seed, earlier, amount + cent) }
}

// This, `has_true_books` and `has_true_range` stand for `Forecast.ending`.
pub spec fn has_true_odds(plan: Plan, ending: Ending) -> Bool {
  ending.chance.ways.value() == shuffles_ending_in(plan, ending.week)
    and ending.chance.out_of.value() == factorial(cards_left(plan).size())
}

// How many shuffles end the season in this week.
pub spec fn shuffles_ending_in(plan: Plan, week: Int) -> Int {
  range_list(0, cards_left(plan).losing_cards() + 1).sum(n => ending_in(plan, week, n))
}

// How many of those have just this many misses.
pub spec fn ending_in(plan: Plan, week: Int, misses: Int) -> Int {
  if ending_week_formula(plan, misses) == week {
    shuffles_with(cards_left(plan), misses)
  } else {
    0
  }
}

pub spec fn has_true_books(plan: Plan, seed: Money, ending: Ending) -> Bool {
  are_books_after(ending.worst, plan, seed, ending.week)
    and are_books_after(ending.best, plan, seed, ending.week)
}

pub spec fn has_true_range(plan: Plan, seed: Money, ending: Ending) -> Bool {
  is_lowest_in(plan, seed, ending.week, ending.worst.proceeds)
    and is_highest_in(plan, seed, ending.week, ending.best.proceeds)
}

// No season that ends in this week leaves less than `amount`, and one leaves just that.
pub spec fn is_lowest_in(plan: Plan, seed: Money, week: Int, amount: Money) -> Bool {
  not can_fall_short(plan, seed, week, amount) and can_fall_short(plan, seed, week, amount + cent)
}

pub spec fn is_highest_in(plan: Plan, seed: Money, week: Int, amount: Money) -> Bool {
  can_reach(plan, seed, week, amount) and not can_reach(plan, seed, week, amount + cent)
}

// Some shuffle ends the season in this week, with proceeds of less than `amount`.
pub spec fn can_fall_short(plan: Plan, seed: Money, week: Int, amount: Money) -> Bool {
  any misses in 0..cards_left(plan).losing_cards() + 1 {
    ending_week_formula(plan, misses) == week and falling_short(plan, seed, amount, misses) > 0
  }
}

// Some shuffle ends it in this week with `amount` or more.
pub spec fn can_reach(plan: Plan, seed: Money, week: Int, amount: Money) -> Bool {
  any misses in 0..cards_left(plan).losing_cards() + 1 {
    ending_week_formula(plan, misses) == week
      and falling_short(plan, seed, amount, misses) < shuffles_with(cards_left(plan), misses)
  }
}

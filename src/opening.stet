// Finds the opening jackpots that the charity can afford.
//
// A larger seed costs more but may draw a larger crowd, so the chance of a loss can fall as well as
// rise with it, and one binary search could miss the answer. But seeds come in *stretches* that
// draw the same crowd in every week. Within one, the proceeds are the same and only the amount to
// repay grows. So a search walks down from stretch to stretch, and bisects only inside one.
//
// A long table of takings makes thousands of stretches. Their books are quick to work out, but a
// chance is slow to count. So one count settles a whole *run* of stretches, by taking the best or
// the worst of their books in each week. The next run is twice as long if that worked, and half as
// long if it didn't. A run of one stretch is exact.
//
// A range of seeds is always from `bottom` to `top`, and includes both.
import ./books { jackpot_after, proceeds_after, tier_at, tier_for }
import ./forecast {
  Forecast, falling_short, more_fall_short, seldom_below, shuffles_below, spare_bounds_risk,
}
import ./money { Amount, Money, cent, max_amount, whole }
import ./plan { Plan, RoundingUnit, Tiers, max_cards }
import ./played { cards_left }
import ./season { Season, longest_season_formula, shuffles_overpaying }
import ./shuffles { all_shuffles_over, every_shuffle_is_counted, factorial, shuffles_with }

part proofs/opening

// No season takes in more than this, as it has at most one week for each card.
const most_takings: Money = max_amount * max_cards

// The exact chance of an overall loss is within the treasurer's limit.
pub spec fn is_affordable(plan: Plan, seed: Money) -> Bool { can_repay(plan, seed, seed) }

pub spec fn can_repay(plan: Plan, seed: Money, amount: Money) -> Bool {
  seldom_below(plan, seed, amount, plan.loss_limit_percent)
}

pub spec fn are_affordable(plan: Plan, bottom: Money, top: Money) -> Bool {
  every seed: Money {
    if bottom <= seed <= top { is_affordable(plan, seed) }
  }
}

pub spec fn is_largest_affordable(plan: Plan, largest: Money) -> Bool {
  largest >= 0 and is_affordable(plan, largest) and every seed: Money {
    if seed > largest { not is_affordable(plan, seed) }
  }
}

pub spec fn none_is_affordable(plan: Plan) -> Bool {
  every seed: Money {
    if seed >= 0 { not is_affordable(plan, seed) }
  }
}

spec fn is_multiple(seed: Money, unit: Money) -> Bool { unit > 0 and seed.units % unit.units == 0 }

pub spec fn no_multiple_above(plan: Plan, unit: Money, amount: Money) -> Bool {
  every seed: Money {
    if seed > amount and is_multiple(seed, unit) { not is_affordable(plan, seed) }
  }
}

// If the plan asks for a multiple, the seed to suggest is the largest affordable one above zero.
// Failing that, it's the largest affordable seed.
pub spec fn is_suggested(plan: Plan, largest: Money, seed: Money) -> Bool {
  unit = plan.round_suggestion_to else return seed == largest
  if no_multiple_above(plan, unit, 0) { return seed == largest }
  seed > 0
    and is_multiple(seed, unit)
    and is_affordable(plan, seed)
    and no_multiple_above(plan, unit, seed)
}

// `seed` is the opening jackpot to suggest, and `largest` is the largest affordable one.
pub data Suggestion { seed: Money, largest: Money, rounding: Rounding }

pub type Rounding =
  | not_needed                    // The plan asks for none, or `largest` is a multiple already.
  | down_to(RoundingUnit)         // The seed is a multiple, and is less than `largest`.
  | no_multiple_of(RoundingUnit)  // None above zero is affordable, so the seed is `largest`.

pub spec fn is_right_rounding(plan: Plan, suggested: Suggestion) -> Bool {
  Suggestion { seed, largest, rounding } = suggested
  asked = plan.round_suggestion_to
  match rounding {
    :not_needed => seed == largest and is_multiple(seed, asked else cent)
    :down_to(unit) => asked == unit and seed < largest
    :no_multiple_of(unit) => asked == unit and seed == largest and not is_multiple(seed, unit)
  }
}

pub spec fn is_right_suggestion(plan: Plan, suggested: Suggestion) -> Bool {
  is_largest_affordable(plan, suggested.largest)
    and is_suggested(plan, suggested.largest, suggested.seed)
    and is_right_rounding(plan, suggested)
}

pub fn suggest(season: Season) -> Suggestion? {
  require season.plan.played.is_empty()
  claim if result is some(suggested) {
    is_right_suggestion(season.plan, suggested)
  } else {
    none_is_affordable(season.plan)
  }

  // However it's rounded, the suggestion is within the limit, and no more than the largest that is.
  claim if result is some(Suggestion { seed, largest, .. }) {
    0 <= seed <= largest and is_affordable(season.plan, seed)
  }

  // Rounding leaves a multiple of what was asked for, and never zero.
  claim if result is some(Suggestion { seed, largest, .. }) and seed != largest {
    season.plan.round_suggestion_to is some(unit) and seed.units % unit.units == 0 and 0 < seed
  }

  // No larger multiple is within the limit.
  claim if result is some(suggested) and season.plan.round_suggestion_to is some(unit) {
    no_multiple_above(season.plan, unit, suggested.seed)
  }

  round_for_poster(season, try largest_affordable(season))
}

fn largest_affordable(season: Season) -> Money? {
  require season.plan.played.is_empty()
  claim if result is some(largest) {
    is_largest_affordable(season.plan, largest)
  } else {
    none_is_affordable(season.plan)
  }

  prove every seed: Money {
    if seed > most_takings { not is_affordable(season.plan, seed) }
  } by {
    certain_loss(season.plan, seed)
  }

  largest_affordable_multiple(season, most_takings, cent)
}

fn round_for_poster(season: Season, largest: Money) -> Suggestion {
  require season.plan.played.is_empty()
  proved require is_largest_affordable(season.plan, largest)
  claim is_right_suggestion(season.plan, result)

  unit = season.plan.round_suggestion_to else cent
  nearest = round_down(largest, unit)
  if nearest == largest {
    return Suggestion { seed: largest, largest, rounding: :not_needed }
  }

  // The nearest multiple is usually affordable. One count shows that, where the search would take
  // dozens to bisect its stretch. But it may draw a smaller crowd, and so be over the limit.
  to_spare = Forecast(season, nearest).to_spare(nearest)
  proof spare_bounds_risk(season.plan, nearest, nearest, to_spare)
  multiple: Money? = if is_within_limit(season, to_spare) {
    nearest
  } else {
    largest_affordable_multiple(season, nearest, unit)
  }

  if multiple is some(seed) and seed > 0 {
    Suggestion { seed, largest, rounding: :down_to(unit) }
  } else {
    Suggestion { seed: largest, largest, rounding: :no_multiple_of(unit) }
  }
}

// The largest affordable multiple of `unit`, up to `top`, which is one of them.
fn largest_affordable_multiple(season: Season, top: Money, unit: RoundingUnit) -> Money? {
  require season.plan.played.is_empty()
  proved require is_multiple(top, unit)
  claim if result is some(largest) {
    largest >= 0 and is_multiple(largest, unit) and is_affordable(season.plan, largest)
  }

  claim every seed: Money {
    if 0 <= seed <= top and is_multiple(seed, unit) and is_affordable(season.plan, seed) {
      result is some(largest) and seed <= largest
    }
  }

  stretch = try highest_stretch(season, :affordable, 0, top, unit)
  limit = season.plan.loss_limit_percent
  largest = Forecast(season, stretch.top).percentile_between(stretch.bottom, stretch.top, limit)
  proof affordable_up_to(season.plan, stretch.bottom, stretch.top, largest)
  proof unaffordable_from(season.plan, stretch.bottom, stretch.top, largest + cent)
  round_down(largest, unit)
}

fn round_down(amount: Money, unit: RoundingUnit) -> Money {
  require amount >= 0
  claim 0 <= result <= amount < result + unit and is_multiple(result, unit)

  amount - Money.units(amount.units % unit.units)
}

// The largest seed from `bottom` to `top` that's too risky. A treasurer would otherwise assume that
// anything less than an affordable seed is affordable too.
pub fn largest_unaffordable(season: Season, bottom: Money, top: Money) -> Money? {
  require season.plan.played.is_empty(), bottom >= 0
  claim if result is some(largest) {
    bottom <= largest <= top
      and not is_affordable(season.plan, largest)
      and are_affordable(season.plan, largest + cent, top)
  } else {
    are_affordable(season.plan, bottom, top)
  }

  highest_stretch(season, :unaffordable, bottom, top, cent)?.top
}

type Wanted = affordable | unaffordable

// The highest stretch that has a wanted seed, among the multiples of `unit` from `bottom` to `top`.
// It's cut off at `top`, but may reach below `bottom`.
fn highest_stretch(
  season: Season,
  wanted: Wanted,
  bottom: Money,
  top: Money,
  unit: RoundingUnit,
) -> Run? {
  require season.plan.played.is_empty(), bottom >= 0
  proved require is_multiple(top, unit)
  claim if result is some(run) {
    bottom <= run.top <= top
      and is_multiple(run.bottom, unit)
      and is_wanted_stretch(season.plan, wanted, run)
  }

  claim every seed: Money {
    if bottom <= seed <= top and is_multiple(seed, unit) and is_wanted(season.plan, wanted, seed) {
      result is some(run) and seed <= run.top
    }
  }

  var next_top = top, stretches = 1
  while next_top >= bottom {
    // Every multiple above the next run has been ruled out.
    invariant every seed: Money {
      if next_top < seed <= top and is_multiple(seed, unit) {
        not is_wanted(season.plan, wanted, seed)
      }
    }

    run = Run(season, next_top, unit, stretches)
    proof run_bounds_risk(season.plan, run, unit)
    may_have_one = match wanted {
      :affordable => is_within_limit(season, run.most_to_spare)
      :unaffordable => not is_within_limit(season, run.least_to_spare)
    }

    if not may_have_one {
      next_top = run.bottom - unit
      stretches = 2 * run.stretches
    } else if run.stretches > 1 {
      stretches = run.stretches / 2
    } else {
      return run
    }
  }

  none
}

// The multiples of a unit in some neighboring stretches. The lists bound what any of those seeds
// has to spare for consolation prizes after each week, once it's been repaid.
data Run {
  bottom: Money,
  top: Money,
  stretches: Int,
  least_to_spare: List<Money>,
  most_to_spare: List<Money>,
}

// Goes down from `top`, through this many stretches if there are that many.
fn Run.new(season: Season, top: Money, unit: RoundingUnit, stretches: Int) -> Run {
  require top >= 0, season.plan.played.is_empty()
  proved require is_multiple(top, unit)
  claim result.top == top and is_run(season.plan, result, unit)

  var run = Run.of_stretch(season, top, unit)
  while run.stretches < stretches and run.bottom >= unit {
    invariant run.top == top and is_run(season.plan, run, unit)

    below = Run.of_stretch(season, run.bottom - unit, unit)
    weeks = run.least_to_spare.size
    run = Run {
      bottom: below.bottom,
      top,
      stretches: run.stretches + 1,
      least_to_spare: List.filled_by(weeks, week => {
        min(run.least_to_spare[week], below.least_to_spare[week])
      }),
      most_to_spare: List.filled_by(weeks, week => {
        max(run.most_to_spare[week], below.most_to_spare[week])
      }),
    }
  }

  run
}

fn Run.of_stretch(season: Season, top: Money, unit: RoundingUnit) -> Run {
  require top >= 0, season.plan.played.is_empty()
  proved require is_multiple(top, unit)
  claim result.top == top and is_run(season.plan, result, unit)

  forecast = Forecast(season, top)
  bottom = top - round_down(top - stretch_start(forecast), unit)
  proof same_proceeds_throughout(season.plan, bottom, top)
  Run {
    bottom,
    top,
    stretches: 1,
    least_to_spare: forecast.to_spare(top),
    most_to_spare: forecast.to_spare(bottom),
  }
}

// Whether the chance of a loss is within the limit, with this much to spare after each week.
fn is_within_limit(season: Season, to_spare: [Money]) -> Bool {
  require to_spare.size == season.plan.longest_season() + 1
  claim result == seldom_overpays(season.plan, to_spare)

  season.chance_of_overpaying(to_spare).is_within(season.plan.loss_limit_percent)
}

// The smallest seed that draws the same crowds as the forecast's.
fn stretch_start(forecast: Forecast) -> Money {
  require forecast.seed >= 0, forecast.season.plan.played.is_empty()
  claim is_stretch(forecast.season.plan, result, forecast.seed)

  plan = forecast.season.plan
  var slack = forecast.seed
  for week in 0..plan.longest_season() {
    jackpot = forecast.weeks[week].jackpot
    slack = min(slack, jackpot - tier_for(plan.takings, jackpot).from_jackpot)
  }

  forecast.seed - slack
}

import ./games { SmallGame, plain_game, plan_for }
import ./model { Game }

// The charity starts $20 down, and keeps $50 a week.
const steady = Game { ..plain_game, setup: 20_00, limit: 0 }

// Just $900 to $980 is affordable.
pub const late_crowd = Game { ..steady, tiers: [(0, 10_00), (900_00, 2000_00)] }

test "a chance of a loss that equals the limit is allowed" {
  (limit, largest): (Int, Money) = each((0, 30), (249_999, 30), (250_000, 80), (999_999, 180))
  season = Season(plan_for(Game { ..steady, limit }))
  expect largest_affordable(season) == largest
  expect largest_unaffordable(season, 0, largest) is none
}

test "a large jackpot may be affordable when a smaller one isn't" {
  season = Season(plan_for(late_crowd))
  expect largest_affordable(season) == 980
  expect largest_unaffordable(season, 0, 980) == 899.99
  expect largest_unaffordable(season, 900, 980) is none
}

test "nothing is affordable if the expenses alone make a loss too likely" {
  expect largest_affordable(Season(plan_for(Game { ..steady, tiers: [(0, 39_98)] }))) is none
  expect largest_affordable(Season(plan_for(Game { ..steady, tiers: [(0, 40_00)] }))) == 0
}

// The model plays the whole season again for every seed, so its deck has at most five cards.
type TinyGame = SmallGame where it.game().cards() <= 5

test "both searches agree with trying every cent in the model" (tiny: TinyGame) {
  game = tiny.game()
  affordable = game.try_every_seed()
  season = Season(plan_for(game))
  largest = affordable.find_last_where(is_safe => is_safe)
  expect largest_affordable(season)?.units == largest
  if largest is some(top) {
    expect largest_unaffordable(season, 0, Money.units(top))?.units
      == affordable[..top].find_last_where(is_safe => not is_safe)
  }
}

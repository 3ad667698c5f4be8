import ./games { SmallGame, plan_for }

// Four cards over four weeks, where the charity keeps half of the takings.
fn season_with(takings: Str, limit: Str) -> Season {
  template = `
    {
      "deck": { "cards": 4 },
      "dates": { "first": "2027-02-05", "final": "2027-02-26" },
      "shares": { "jackpot_percent": 50 },
      "expenses": { "setup": 20 },
      "takings": TAKINGS,
      "loss_limit_percent": LIMIT
    }
    `
  Season(Plan.parse(template.replace("TAKINGS", takings).replace("LIMIT", limit)))
}

test "a chance of a loss that equals the limit is allowed" {
  steady = `[{ "from_jackpot": 0, "weekly": 100 }]`
  expect largest_affordable(season_with(steady, "0")) == 30
  expect largest_affordable(season_with(steady, "24.9999")) == 30
  expect largest_affordable(season_with(steady, "25")) == 80
  expect largest_affordable(season_with(steady, "99.9999")) == 180
  expect largest_unaffordable(season_with(steady, "25"), 0, 80) is none
}

test "a large jackpot may be affordable when a smaller one isn't" {
  season = season_with(
    `[{ "from_jackpot": 0, "weekly": 10 }, { "from_jackpot": 900, "weekly": 2000 }]`,
    "0",
  )
  expect largest_affordable(season) == 980
  expect largest_unaffordable(season, 0, 980) == 899.99
  expect largest_unaffordable(season, 900, 980) is none
}

test "the suggestion is rounded down only to a jackpot that's affordable" {
  // Just $900 to $980 is affordable.
  plan = season_with(
    `[{ "from_jackpot": 0, "weekly": 10 }, { "from_jackpot": 900, "weekly": 2000 }]`,
    "0",
  ).plan
  (unit, seed): (RoundingUnit, Money) = each(
    (0.01, 980),
    (0.03, 979.98),
    (50, 950),
    (900, 900),
    (899.99, 980),
    (250, 980),
    (980, 980),
    (980.01, 980),
    (1_000_000_000_000, 980),
  )
  expect suggest(Season(Plan { ..plan, round_suggestion_to: unit }))
    == Suggestion { seed, largest: 980 }
}

test "nothing is affordable if the expenses alone make a loss too likely" {
  expect largest_affordable(season_with(`[{ "from_jackpot": 0, "weekly": 39.98 }]`, "0")) is none
  expect largest_affordable(season_with(`[{ "from_jackpot": 0, "weekly": 40 }]`, "0")) == 0
}

// The model plays the whole season again for every seed, so its deck has at most five cards.
type TinyGame = SmallGame where it.game().cards() <= 5

test "both searches agree with trying every cent in the model" (tiny: TinyGame) {
  game = tiny.game()
  var affordable: Money? = none, too_risky: Money? = none, too_risky_below: Money? = none

  // Five weeks take at most 200 cents, so any larger seed is lost for certain.
  for seed in 0..=200 {
    if game.is_affordable(seed) {
      affordable = Money.units(seed)
      too_risky_below = too_risky
    } else {
      too_risky = Money.units(seed)
    }
  }

  season = Season(plan_for(game))
  expect largest_affordable(season) == affordable
  if affordable is some(largest) {
    expect largest_unaffordable(season, 0, largest) == too_risky_below
  }
}

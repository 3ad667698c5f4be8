import ./examples { example }
import ./games { SmallGame, Takings, Turns, plain_game, plan_for, played_on }
import ./model { Course, Draw, Game, Night, how_often }
import ./plan { Entry }

// Whether this is exactly `count` of the game's shuffles.
fn Chance.is_exactly(self, count: Nat, game: Game) -> Bool {
  @ways.mul(game.shuffles()) == @out_of.mul(count)
}

fn are_books_of(books: Books, course: Course, seed: Int) -> Bool {
  books.takings.units == course.takings
    and books.jackpot.units == course.jackpot
    and books.raffle_prizes.units == course.raffle_prizes
    and books.consolation_prizes.units == course.consolation_prizes
    and books.expenses.units == course.expenses
    and books.proceeds.units == course.proceeds(seed)
}

test "each ending week's odds, worst books and best books are the model's" (
  small: SmallGame,
  seed: Takings,
) {
  game = small.game()
  courses = game.courses(seed)
  season = Season(plan_for(game))
  endings = Forecast(season, Money.units(seed)).endings()
  expect Set.of(endings.map(ending => ending.week))
    == Set.of(courses.keys().map(course => course.week))
  for ending in endings {
    expect ending.chance.is_exactly(how_often(courses, course => course.week == ending.week), game)

    ranked = courses.keys()
      .filter(course => course.week == ending.week)
      .sorted_by(course => course.proceeds(seed))
    expect are_books_of(ending.worst, ranked[0], seed)
    expect are_books_of(ending.best, ranked[ranked.size - 1], seed)
  }
}

test "somebody wins by the final date" (small: SmallGame) {
  game = small.game()
  season = Season(plan_for(game))
  var count = Nat.zero()
  for ending in Forecast(season, 0).endings() {
    expect ending.week <= game.final_week
    count = count.add(ending.chance.ways)
  }

  expect season.shuffles.chance_of(count).fraction() == "1"
}

test "the chance of every amount of proceeds is the model's" (small: SmallGame, seed: Takings) {
  game = small.game()
  courses = game.courses(seed)
  season = Season(plan_for(game))
  forecast = Forecast(season, Money.units(seed))
  for proceeds in Set.of(courses.keys().map(course => course.proceeds(seed))) {
    for amount in [proceeds, proceeds + 1] {
      expected = how_often(courses, course => course.proceeds(seed) < amount)
      expect forecast.chance_below(Money.units(amount)).is_exactly(expected, game)
    }
  }
}

test "a loss is paying out more than was taken" (small: SmallGame, seed: Takings) {
  game = small.game()
  losses = how_often(game.courses(seed), course => course.is_loss())
  season = Season(plan_for(game))
  expect Forecast(season, Money.units(seed)).chance_of_loss().is_exactly(losses, game)
}

test "no course ends outside the range, and both ends happen" (small: SmallGame, seed: Takings) {
  game = small.game()
  proceeds = game.courses(seed).keys().map(course => course.proceeds(seed))
  season = Season(plan_for(game))
  forecast = Forecast(season, Money.units(seed))
  expect forecast.worst_ending().worst.proceeds.units == proceeds.min()
  expect forecast.best_ending().best.proceeds.units == proceeds.max()
}

test "a percentile is the most that so few fall short of" (small: SmallGame, seed: Takings) {
  game = small.game()
  season = Season(plan_for(game))
  cents = Forecast(season, Money.units(seed)).percentile(season.plan.loss_limit_percent).units
  expect game.is_percentile(game.courses(seed), seed, cents, game.limit)
}

test "the average is the model's, to half a cent" (small: SmallGame, seed: Takings) {
  game = small.game()
  season = Season(plan_for(game))
  average = Forecast(season, Money.units(seed)).average()
  expect game.is_average(game.courses(seed), seed, average.units)
}

test "an average that falls on half a cent goes to the even cent" {
  // Two cards give one week's takings or two, so the average is one and a half times them.
  (takings, average) = each((1, 2), (3, 4))
  game = Game { ..plain_game, blanks: 1, final_week: 2, to_jackpot: 0, tiers: [(0, takings)] }
  season = Season(plan_for(game))
  expect Forecast(season, 0).average().units == average
}

test "the forecast starts at the next draw, without the cards that were turned" {
  played: List<Entry> = [
    Entry { takings: 712 },
    Entry { takings: 655.55, prize: 250, expenses: 85 },
    Entry { called_off: true },
  ]
  season = Season(Plan { ..Plan.parse(example), played })
  forecast = Forecast(season, 500)
  endings = forecast.endings()
  expect endings.map(ending => ending.week) == List.filled_by(13, index => 4 + index)
  expect endings[0].chance.fraction() == "1/52" and endings[12].chance.fraction() == "10/13"
  expect endings[12].worst.consolation_prizes == 1000 and endings[12].best.consolation_prizes == 250
  expect forecast.chance_of_loss().fraction() == "1/51"
  expect forecast.average() == 8103.93
}

fn proceeds_range(game: Game, seed: Int) -> (Money, Money) {
  season = Season(plan_for(game, seed))
  forecast = Forecast(season, Money.units(seed))
  (forecast.worst_ending().worst.proceeds, forecast.best_ending().best.proceeds)
}

test "a week that goes as planned never widens the range, whichever card is turned" (
  small: SmallGame,
  turns: Turns,
  seed: Takings,
) {
  // The first turn is dropped, so that some seasons haven't begun.
  game = played_on(small.game(), turns[1..])
  if game.played.size + 1 == game.final_week { return }
  (lowest, highest) = proceeds_range(game, seed)
  takings = game.expected_takings(game.so_far(seed, game.played.size).jackpot)
  for prize in Set.of(game.prizes()) {
    if game.turned().count(each => each == prize) == game.prizes().count(each => each == prize) {
      continue
    }

    night = Night { draw: Draw { takings, prize }, expenses: none }
    (low, high) = proceeds_range(Game { ..game, played: game.played + [night] }, seed)
    expect lowest <= low and high <= highest
  }
}

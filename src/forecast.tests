import ./chance { times }
import ./model { Course, Game, Takings, how_often, seasons }

// Whether this is exactly `count` of the model's seasons.
fn Chance.is_exactly(self, count: Int) -> Bool { times(@ways, seasons) == times(@out_of, count) }

fn are_books_of(books: Books, course: Course, seed: Int) -> Bool {
  books.takings.units == course.takings
    and books.jackpot.units == course.jackpot
    and (books.raffle_prizes + books.consolation_prizes).units == course.other_prizes
    and books.expenses.units == course.expenses
    and books.proceeds.units == course.proceeds(seed)
}

test "each ending week's odds, worst books and best books are the model's" (
  game: Game,
  seed: Takings,
) {
  courses = game.courses(seed)
  season = Season(game.plan())
  endings = season.forecast(Money.units(seed)).endings()
  expect Set.of(endings.map(ending => ending.week)) == Set.of(courses.map(course => course.week))
  for ending in endings {
    expect ending.chance.is_exactly(how_often(courses, course => course.week == ending.week))

    ranked = courses
      .filter(course => course.week == ending.week)
      .sorted_by(course => course.proceeds(seed))
    expect are_books_of(ending.worst, ranked[0], seed)
    expect are_books_of(ending.best, ranked[ranked.size - 1], seed)
  }
}

test "somebody wins by the final date" (game: Game) {
  season = Season(game.plan())
  var count = Nat.zero()
  for ending in season.forecast(0).endings() {
    expect ending.week <= game.final_week
    count = count.add(ending.chance.ways)
  }

  expect season.shuffles.chance_of(count).fraction() == "1"
}

test "the chance of every amount of proceeds is the model's" (game: Game, seed: Takings) {
  courses = game.courses(seed)
  season = Season(game.plan())
  forecast = season.forecast(Money.units(seed))
  for proceeds in Set.of(courses.map(course => course.proceeds(seed))) {
    for amount in [proceeds, proceeds + 1] {
      expected = how_often(courses, course => course.proceeds(seed) < amount)
      expect forecast.chance_below(Money.units(amount)).is_exactly(expected)
    }
  }
}

test "a loss is paying out more than was taken" (game: Game, seed: Takings) {
  losses = how_often(game.courses(seed), course => course.is_loss())
  season = Season(game.plan())
  expect season.forecast(Money.units(seed)).chance_of_loss().is_exactly(losses)
}

test "no course ends outside the range, and both ends happen" (game: Game, seed: Takings) {
  proceeds = game.courses(seed).map(course => course.proceeds(seed))
  season = Season(game.plan())
  forecast = season.forecast(Money.units(seed))
  expect forecast.worst_ending().worst.proceeds.units == proceeds.min()
  expect forecast.best_ending().best.proceeds.units == proceeds.max()
}

test "a percentile is the most that so few fall short of" (game: Game, seed: Takings) {
  courses = game.courses(seed)
  season = Season(game.plan())
  cents = season.forecast(Money.units(seed)).percentile(season.plan.loss_limit_percent).units
  expect how_often(courses, course => course.proceeds(seed) < cents) * 100 <= game.limit * seasons
  expect how_often(courses, course => course.proceeds(seed) <= cents) * 100 > game.limit * seasons
}

test "the average is the model's, to half a cent" (game: Game, seed: Takings) {
  total = game.courses(seed).sum(course => course.proceeds(seed) * (seasons / course.one_in))
  season = Season(game.plan())
  average = season.forecast(Money.units(seed)).average()
  expect (average.units * seasons - total).abs() <= seasons / 2
}

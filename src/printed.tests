// Checks a printed report's figures against the model, as a treasurer would read them.
import big { Nat }
import ./games { percentage }
import ./model { Course, Courses, Game, how_often, nat }
import ./reading {
  Advice, NoAdvice, Warning, WorstLoss, after, after_text, blanks_in, cents, hundredths,
  read_advice, read_no_advice, week_number,
}

// `opening_jackpot` is the one that the plan gave, if any.
pub fn expect_true_report(report: Str, game: Game, opening_jackpot: Int?) {
  paragraphs = report.split_text("\n\n").list()
  expect paragraphs.size == if game.played.is_empty() { 6 } else { 7 }
  expect_heading(paragraphs[0], game)

  var seed = opening_jackpot else 0
  if not game.played.is_empty() {
    expect_so_far(paragraphs[1], paragraphs[2], game, seed)
  } else if read_no_advice(paragraphs[1]) is some(no_advice) {
    expect_no_suggestion(no_advice, game)
  } else {
    advice = read_advice(paragraphs[1])
    expect_suggestion(advice, game)
    seed = opening_jackpot else advice.seed
  }

  [proceeds, loss, books, weeks] = paragraphs.last_items(4) else never
  courses = game.courses(seed)
  expect_proceeds(proceeds, game, courses, seed)
  expect_loss(loss, game, courses)
  expect_books(books, courses, seed)
  expect_weeks(weeks, game, courses, seed)
}

// Checks the suggestion and its warnings against the model's verdict on every seed.
pub fn expect_true_advice(report: Str, affordable: [Bool], unit: Int) {
  advice = read_advice(report.split_text("\n\n").list()[1])
  largest = affordable.find_last_where(is_safe => is_safe) else panic("a seed is affordable")
  multiples = List.filled_by(largest / unit, at => (at + 1) * unit)
  multiple = multiples.filter(each => affordable[each]).max()
  expect advice.seed == (multiple else largest)
  expect (advice.no_multiple_of is not none) == (multiple is none and largest > 0)
  expect report.contains("Take care") == affordable[..largest].has(false)
  expect_whole_range(advice.smaller, affordable, 0, advice.seed)
  expect_whole_range(advice.larger, affordable, advice.seed, largest)
}

// There's a warning just if one of these seeds is risky, and it gives all the safe ones above that.
fn expect_whole_range(warning: Warning?, affordable: [Bool], bottom: Int, top: Int) {
  expect (warning is not none) == affordable[bottom..top].has(false)
  safe = warning else return
  expect safe.bottom == safe.risky + 1 and safe.top == top
  expect not affordable[safe.risky] and not affordable[safe.bottom..top + 1].has(false)
}

fn expect_heading(text: Str, game: Game) {
  expect after(text, "A deck of")[0] == "{game.cards()},"
  expect after(text, "with")[0] == "{game.jackpot_cards}"
  expect after(text, "and")[0] == "{game.consolation.sum(pile => pile.cards)}"
  expect text.contains("The first draw is on {game.date_of(1)}.")
  expect text.contains("On {game.date_of(game.final_week)} (week {game.final_week}),")
}

fn expect_so_far(weeks: Str, summary: Str, game: Game, seed: Int) {
  rows =
    weeks.replace("no draw", "none").lines()[2..].map(line => line.words().map(word => copy word))
  expect rows.size == game.played.size
  for at, row in rows {
    [number, date, takings, expected, card, jackpot, proceeds] =
      row else panic("a played week has seven figures")
    expect number == "{at + 1}" and date == "{game.date_of(at + 1)}"
    if game.played[at].draw is some(draw) {
      expect cents(takings) == draw.takings and cents(card) == draw.prize
      expect cents(expected) == game.expected_takings(game.so_far(seed, at).jackpot)
    } else {
      expect cents(takings) == 0 and cents(expected) == 0 and card == "none"
    }

    course = game.so_far(seed, at + 1)
    expect cents(jackpot) == course.jackpot and cents(proceeds) == course.proceeds(seed)
  }

  totals = after(summary, "Takings so far are")
  expect cents(totals[0].trim_suffix(",")) == rows.sum(row => cents(row[2]))
  expect cents(totals[2]) == rows.sum(row => cents(row[3]))

  deck = after(summary, "The deck now has")
  cards = game.cards() - game.turned().size
  expect deck[0] == "{cards}" and deck[1] == if cards == 1 { "card," } else { "cards," }
  expect cents(deck[3]) == game.prizes().sum() - game.turned().sum()

  next = game.played.size + 1
  expect summary.ends_with("The next draw is on {game.date_of(next)} (week {next}).")
}

fn expect_no_suggestion(no_advice: NoAdvice, game: Game) {
  courses = game.courses(0)
  expect no_advice.limit == percentage(game.limit)
  expect_risk(no_advice.chance, game, courses)
  expect not game.is_within_limit(courses)
}

// Seeds that the report doesn't name are left to the proof, and to `expect_true_advice`.
fn expect_suggestion(advice: Advice, game: Game) {
  Advice { seed, largest, .. } = advice
  expect game.is_affordable(largest) and not game.is_affordable(largest + 1)
  expect seed == game.suggestion(largest)

  is_dropped = game.round_to is some(unit) and seed % unit != 0
  expect advice.rounded_to == if seed < largest { game.round_to } else { none }
  expect advice.no_multiple_of == if is_dropped { game.round_to } else { none }

  courses = game.courses(seed)
  expect advice.limit == percentage(game.limit)
  expect_risk(advice.chance, game, courses)
  expect game.is_within_limit(courses)
  expect_worst_loss(advice.worst_loss, courses)

  if advice.smaller is some(warning) {
    expect_safe_range(warning, game, seed)
  } else {
    expect game.is_affordable(0)
  }

  if advice.larger is some(warning) {
    expect warning.risky > seed
    expect_safe_range(warning, game, largest)
  }
}

fn expect_safe_range(warning: Warning, game: Game, top: Int) {
  expect warning.risky + 1 == warning.bottom <= warning.top == top
  expect game.is_affordable(warning.bottom)

  courses = game.courses(warning.risky)
  expect_risk(warning.chance, game, courses)
  expect not game.is_within_limit(courses)
}

fn expect_worst_loss(printed: WorstLoss?, courses: Courses) {
  losses = courses.keys().filter(course => course.is_loss())
  worst = losses.min_by(course => (-course.loss(), course.week))
  expect printed == worst.map(course => WorstLoss { amount: course.loss(), week: course.week })
}

fn expect_proceeds(text: Str, game: Game, courses: Courses, seed: Int) {
  expect cents(after(text, "OPENING JACKPOT OF")[0]) == seed

  for row in text.lines()[2..] {
    amounts = row.words().list().last_items(2)
    expect cents(amounts[1]) == cents(amounts[0]) - seed
  }

  all = courses.keys().map(course => course.proceeds(seed))
  expect proceeds_at(text, "Lowest possible") == all.min()
  expect proceeds_at(text, "Highest possible") == all.max()
  expect game.is_average(courses, seed, proceeds_at(text, "Average"))
  for (label, short) in [
    ("9 seasons in 10 reach", 100_000),
    ("Half of seasons reach", 500_000),
    ("1 season in 10 reaches", 900_000),
  ] {
    expect game.is_percentile(courses, seed, proceeds_at(text, label), short)
  }
}

fn proceeds_at(text: Str, label: Str) -> Int { cents(after(text, label)[0]) }

fn expect_loss(text: Str, game: Game, courses: Courses) {
  [chance] = blanks_in(text.lines()[0], "The chance of an overall loss is _.")
    else panic("the paragraph begins with a chance")
  expect_risk(chance, game, courses)

  verdict = if game.is_within_limit(courses) { "within" } else { "OVER" }
  expect text.ends_with("That is {verdict} your limit of {percentage(game.limit)}%.")
}

fn expect_books(text: Str, courses: Courses, seed: Int) {
  expect text.lines()[1].trim().starts_with("Worst course")

  // If several weeks tie, the earliest is shown.
  all = courses.keys()
  expect_column(text, 0, seed, all.min_by(course => (course.proceeds(seed), course.week)))
  expect_column(text, 1, seed, all.min_by(course => (-course.proceeds(seed), course.week)))
}

// One column of the books adds up, and describes this course.
fn expect_column(text: Str, column: Int, seed: Int, expected: Course?) {
  (money_in, some(money_out)) =
    after_text(text, "In:").cut_text("Out:") else panic("the books have two sides")
  expect column_total(money_in, column) == column_total(money_out, column)
  expect cents(after(money_in, "seed money")[column]) == seed

  course = Course {
    week: week_number(after(text, "Ends in week")[column]),
    takings: cents(after(money_in, "takings")[column]),
    jackpot: cents(after(money_out, "jackpot")[column]),
    raffle_prizes: cents(after(money_out, "raffle winners' prizes")[column]),
    consolation_prizes: cents(after(money_out, "consolation prizes")[column]),
    expenses: cents(after(money_out, "expenses")[column]),
  }

  expect cents(after(money_out, "proceeds")[column]) == course.proceeds(seed)
  expect course == expected
}

fn column_total(lines: Str, column: Int) -> Int {
  lines.lines().sum(line => cents(line.words().list().last_items(2)[column]))
}

fn expect_weeks(text: Str, game: Game, courses: Courses, seed: Int) {
  rows = text.lines()[2..].map(line => line.words().list())
  expect rows.size == Set.of(courses.keys().map(course => course.week)).size
  for index, row in rows {
    [number, date, percent, fraction, jackpot, least, most] =
      row else panic("a week has seven figures")
    week = game.played.size + index + 1
    expect number == "{week}" and date == "{game.date_of(week)}"
    expect_chance(percent, fraction, game, how_often(courses, course => course.week == week))

    ended = courses.keys().filter(course => course.week == week)
    expect ended.all(course => course.jackpot == cents(jackpot))
    expect cents(least) == ended.map(course => course.proceeds(seed)).min()
    expect cents(most) == ended.map(course => course.proceeds(seed)).max()
  }
}

// `chance` is the printed chance of a loss, such as "25.00% (exactly 1/4)".
fn expect_risk(chance: Str, game: Game, courses: Courses) {
  [percent, fraction] = blanks_in(chance, "_ (exactly _)") else panic("{chance} isn't a chance")
  expect_chance(percent, fraction, game, how_often(courses, course => course.is_loss()))
}

fn expect_chance(percent: Str, fraction: Str, game: Game, count: Nat) {
  (above, below) = fraction.cut('/')
  ways = Nat.parse_decimal(above) else panic("a numerator is a number")
  out_of = Nat.parse_decimal(below else "1") else panic("a denominator is a number")
  expect ways.mul(game.shuffles()) == out_of.mul(count)
  expect ways.gcd(out_of) == nat(1)

  // Half a hundredth of a percent is 50 millionths, and a half is rounded up.
  expect match percent {
    "0%" => count.is_zero()
    "100%" => count == game.shuffles()
    "<0.01%" => not count.is_zero() and is_below(ways, out_of, 50)
    ">99.99%" => count != game.shuffles() and not is_below(ways, out_of, 999_950)
    else => {
      millionths = 100 * hundredths(percent.trim_suffix("%"))
      not is_below(ways, out_of, millionths - 50) and is_below(ways, out_of, millionths + 50)
    }
  }
}

fn is_below(ways: Nat, out_of: Nat, millionths: Int) -> Bool {
  ways.mul(nat(model.million)).compare(out_of.mul(nat(millionths))) < 0
}

// Reads a printed report back, as a treasurer would, and checks its figures against the model.
import big { Nat }
import ./games { percentage }
import ./model { Course, Courses, Game, how_often, nat }

// `opening_jackpot` is the one that the plan gave, if any.
pub fn expect_true_report(report: Str, game: Game, opening_jackpot: Int?) {
  paragraphs = report.split_text("\n\n").list()
  expect paragraphs.size == if game.played.is_empty() { 6 } else { 7 }
  expect_heading(paragraphs[0], game)
  suggested = if game.played.is_empty() { expect_suggestion(paragraphs[1], game) } else { none }

  seed = if opening_jackpot is some(chosen) { chosen } else { suggested else 0 }
  if not game.played.is_empty() { expect_so_far(paragraphs[1], paragraphs[2], game, seed) }

  [proceeds, loss, books, weeks] = paragraphs.last_items(4) else never
  courses = game.courses(seed)
  expect_proceeds(proceeds, game, courses, seed)
  expect_loss(loss, game, courses)
  expect_books(books, courses, seed)
  expect_weeks(weeks, game, courses, seed)
}

fn expect_heading(text: Str, game: Game) {
  expect after(text, "A deck of")[0] == "{game.cards()},"
  expect after(text, "with")[0] == "{game.jackpot_cards}"
  expect after(text, "and")[0] == "{game.consolation.sum(pile => pile.cards)}"
  expect text.contains("The first draw is on {game.date_of(1)}.")
  expect text.contains("On {game.date_of(game.final_week)} (week {game.final_week}),")
}

fn expect_so_far(weeks: Str, summary: Str, game: Game, seed: Int) {
  rows =
    weeks.replace("no draw", "none").lines()[2..].map(line => line.words().map(word => copy word))
  expect rows.size == game.played.size
  for at, row in rows {
    [number, date, takings, expected, card, jackpot, proceeds] =
      row else panic("a played week has seven figures")
    expect number == "{at + 1}" and date == "{game.date_of(at + 1)}"
    if game.played[at].draw is some(draw) {
      expect cents(takings) == draw.takings and cents(card) == draw.prize
      expect cents(expected) == game.expected_takings(game.so_far(seed, at).jackpot)
    } else {
      expect cents(takings) == 0 and cents(expected) == 0 and card == "none"
    }

    course = game.so_far(seed, at + 1)
    expect cents(jackpot) == course.jackpot and cents(proceeds) == course.proceeds(seed)
  }

  totals = after(summary, "Takings so far are")
  expect cents(totals[0].trim_suffix(",")) == rows.sum(row => cents(row[2]))
  expect cents(totals[2]) == rows.sum(row => cents(row[3]))

  deck = after(summary, "The deck now has")
  cards = game.cards() - game.turned().size
  expect deck[0] == "{cards}" and deck[1] == if cards == 1 { "card," } else { "cards," }
  expect cents(deck[3]) == game.prizes().sum() - game.turned().sum()

  next = game.played.size + 1
  expect summary.ends_with("The next draw is on {game.date_of(next)} (week {next}).")
}

// Returns the suggested jackpot. Seeds that the report doesn't name are left to the proof.
fn expect_suggestion(text: Str, game: Game) -> Int? {
  expect text.contains(" {percentage(game.limit)}%.\n")
  figure = after(text, "OPENING JACKPOT:")[0]
  if figure == "NONE" {
    expect not expect_risk(after(text, "Starting from $0.00, it is"), game, game.courses(0))
    expect not text.contains("At worst")
    return none
  }

  seed = cents(figure)
  is_rounded = text.starts_with("SUGGESTED OPENING JACKPOT: ")
  largest = if is_rounded { expect_rounding(text.lines()[1], game) } else { seed }
  expect game.is_affordable(largest) and not game.is_affordable(largest + 1)
  expect seed == game.suggestion(largest) and is_rounded == (seed < largest)
  expect is_rounded or text.starts_with("LARGEST AFFORDABLE OPENING JACKPOT: ")

  is_dropped = game.round_to is some(unit) and seed % unit != 0
  expect text.contains("No multiple") == is_dropped
  if is_dropped { expect_no_multiple(text.lines()[1], game) }

  courses = game.courses(seed)
  expect expect_risk(after(text, "With this jackpot, the chance is"), game, courses)
  expect_worst_loss(text.lines()[if is_rounded or is_dropped { 4 } else { 3 }], courses)
  (smaller, larger) = text.cut_text("\nTake care: a jackpot between")
  if smaller.contains("Take care") {
    _ = expect_safe_range(smaller, game, seed)
  } else {
    expect game.is_affordable(0)
    expect smaller.ends_with(
      if seed == 0 { "has to start empty." } else { "within the limit too." }
    )
  }

  if larger is some(lines) { expect expect_safe_range(lines, game, largest) > seed }
  seed
}

// Returns the risky jackpot that's just below the range.
fn expect_safe_range(text: Str, game: Game, top: Int) -> Int {
  safe = after(text, "Anything from")
  risky = after(text, "but at")
  expect cents(risky[0]) + 1 == cents(safe[0]) <= cents(safe[2]) == top
  expect game.is_affordable(cents(safe[0]))
  expect not expect_risk(risky[4..], game, game.courses(cents(risky[0])))
  cents(risky[0])
}

// `affordable` has the model's verdict on each seed.
pub fn expect_true_advice(report: Str, affordable: [Bool], unit: Int) {
  largest = affordable.find_last_where(is_safe => is_safe) else panic("a seed is affordable")
  seed = cents(after(report, "OPENING JACKPOT:")[0])
  multiples = List.filled_by(largest / unit, at => (at + 1) * unit)
  multiple = multiples.filter(each => affordable[each]).max()
  expect seed == (multiple else largest)
  expect report.contains("No multiple") == (multiple is none and largest > 0)
  expect report.contains("Take care") == affordable[..largest].has(false)

  // Each warning gives the whole of the safe range that reaches up to its jackpot.
  for (warning, floor, ceiling) in [
    ("Take care: a smaller jackpot", 0, seed),
    ("Take care: a jackpot between", seed, largest),
  ] {
    expect report.contains(warning) == affordable[floor..ceiling].has(false)
    if report.cut_text(warning).1 is some(lines) {
      safe = after(lines, "Anything from")
      risky = cents(after(lines, "but at")[0])
      expect cents(safe[0]) == risky + 1 and cents(safe[2]) == ceiling
      expect not affordable[risky] and not affordable[risky + 1..ceiling + 1].has(false)
    }
  }
}

// Returns the largest affordable jackpot.
fn expect_rounding(line: Str, game: Game) -> Int {
  largest = after(line, "affordable is")[0].trim_suffix(",")
  unit = after(line, "multiple of")[0].trim_suffix(".")
  expect line == "The largest affordable is {largest}, and you asked for a multiple of {unit}."
  expect cents(unit) == game.round_to
  cents(largest)
}

fn expect_no_multiple(line: Str, game: Game) {
  unit = after(line, "multiple of")[0]
  expect line == "No multiple of {unit} above $0.00 is affordable, so this isn't rounded."
  expect cents(unit) == game.round_to
}

fn expect_worst_loss(line: Str, courses: Courses) {
  losses = courses.keys().filter(course => course.is_loss())
  worst = losses.min_by(course => (-course.loss(), course.week)) else {
    expect line == "At worst you lose nothing."
    return
  }

  amount = after(line, "you lose")[0].trim_suffix(",")
  expect cents(amount) == worst.loss()
  expect line == "At worst you lose {amount}, if the season ends in week {worst.week}."
}

fn expect_proceeds(text: Str, game: Game, courses: Courses, seed: Int) {
  expect cents(after(text, "OPENING JACKPOT OF")[0]) == seed

  all = courses.keys().map(course => course.proceeds(seed))
  expect proceeds_at(text, "Lowest possible", seed) == all.min()
  expect proceeds_at(text, "Highest possible", seed) == all.max()
  expect game.is_average(courses, seed, proceeds_at(text, "Average", seed))
  for (label, short) in [
    ("9 seasons in 10 reach", 100_000),
    ("Half of seasons reach", 500_000),
    ("1 season in 10 reaches", 900_000),
  ] {
    expect game.is_percentile(courses, seed, proceeds_at(text, label, seed), short)
  }
}

fn proceeds_at(text: Str, label: Str, seed: Int) -> Int {
  row = after(text, label)
  expect cents(row[1]) == cents(row[0]) - seed
  cents(row[0])
}

fn expect_loss(text: Str, game: Game, courses: Courses) {
  is_within = expect_risk(after(text, "overall loss is"), game, courses)
  verdict = if is_within { "within" } else { "OVER" }
  expect text.ends_with("That is {verdict} your limit of {percentage(game.limit)}%.")
}

fn expect_books(text: Str, courses: Courses, seed: Int) {
  // If several weeks tie, the earliest is shown.
  expect text.lines()[1].trim().starts_with("Worst course")
  expect course_in(text, 0, seed)
    == courses.keys().min_by(course => (course.proceeds(seed), course.week))
  expect course_in(text, 1, seed)
    == courses.keys().min_by(course => (-course.proceeds(seed), course.week))
}

// Adds up one column of the books, and returns the course that it describes.
fn course_in(text: Str, column: Int, seed: Int) -> Course {
  (money_in, some(money_out)) =
    after_text(text, "In:").cut_text("Out:") else panic("the books have two sides")
  expect column_total(money_in, column) == column_total(money_out, column)
  expect cents(after(money_in, "seed money")[column]) == seed

  course = Course {
    week: after(text, "Ends in week")[column].to_int() else panic("a week is a number"),
    takings: cents(after(money_in, "takings")[column]),
    jackpot: cents(after(money_out, "jackpot")[column]),
    raffle_prizes: cents(after(money_out, "raffle winners' prizes")[column]),
    consolation_prizes: cents(after(money_out, "consolation prizes")[column]),
    expenses: cents(after(money_out, "expenses")[column]),
  }

  expect cents(after(money_out, "proceeds")[column]) == course.proceeds(seed)
  course
}

fn column_total(lines: Str, column: Int) -> Int {
  lines.lines().sum(line => cents(line.words().list().last_items(2)[column]))
}

fn expect_weeks(text: Str, game: Game, courses: Courses, seed: Int) {
  rows = text.lines()[2..].map(line => line.words().list())
  expect rows.size == Set.of(courses.keys().map(course => course.week)).size
  for index, row in rows {
    [number, date, percent, fraction, jackpot, least, most] =
      row else panic("a week has seven figures")
    week = game.played.size + index + 1
    expect number == "{week}" and date == "{game.date_of(week)}"
    expect_chance(percent, fraction, game, how_often(courses, course => course.week == week))

    ended = courses.keys().filter(course => course.week == week)
    expect ended.all(course => course.jackpot == cents(jackpot))
    expect cents(least) == ended.map(course => course.proceeds(seed)).min()
    expect cents(most) == ended.map(course => course.proceeds(seed)).max()
  }
}

// Checks words such as "25.00% (exactly 1/4).", and returns whether that risk is within the limit.
fn expect_risk(words: [Str], game: Game, courses: Courses) -> Bool {
  losses = how_often(courses, course => course.is_loss())
  expect_chance(words[0], words[2].trim_suffix(")."), game, losses)
  game.is_at_most(losses, game.limit)
}

fn expect_chance(percent: Str, fraction: Str, game: Game, count: Nat) {
  (above, below) = fraction.cut('/')
  ways = Nat.parse_decimal(above) else panic("a numerator is a number")
  out_of = Nat.parse_decimal(below else "1") else panic("a denominator is a number")
  expect ways.mul(game.shuffles()) == out_of.mul(count)
  expect ways.gcd(out_of) == nat(1)

  // Half a hundredth of a percent is 50 millionths, and a half is rounded up.
  expect match percent {
    "0%" => count.is_zero()
    "100%" => count == game.shuffles()
    "<0.01%" => not count.is_zero() and is_below(ways, out_of, 50)
    ">99.99%" => count != game.shuffles() and not is_below(ways, out_of, 999_950)
    else => {
      millionths = 100 * hundredths(percent.trim_suffix("%"))
      not is_below(ways, out_of, millionths - 50) and is_below(ways, out_of, millionths + 50)
    }
  }
}

fn is_below(ways: Nat, out_of: Nat, millionths: Int) -> Bool {
  ways.mul(nat(model.million)).compare(out_of.mul(nat(millionths))) < 0
}

// The words that follow `label` on its line.
fn after(text: Str, label: Str) -> List<Str> {
  from text

  after_text(text, label).cut('\n').0.words().list()
}

fn after_text(text: Str, label: Str) -> Str {
  from text

  text.cut_text(label).1 else panic("the report has no \"{label}\"")
}

fn cents(dollars: Str) -> Int {
  if dollars.strip_prefix("-") is some(owed) { return -cents(owed) }
  hundredths((dollars.strip_prefix("$") else panic("{dollars} isn't in dollars")).replace(",", ""))
}

fn hundredths(number: Str) -> Int {
  expect number.cut('.').1?.size == 2
  number.replace(".", "").parse_digits(10) else panic("{number} isn't a number")
}

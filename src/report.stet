// Words and lays out the report for the treasurer.
import unicode
import ./books { Books }
import ./chance { Chance }
import ./forecast {
  Forecast, is_first_with_lowest, is_highest, is_lowest, is_percentile, more_fall_short,
  shuffles_below,
}
import ./money { Money, cent, dollars }
import ./opening {
  Suggestion, are_affordable, is_affordable, is_largest_affordable, is_right_suggestion,
  largest_unaffordable, none_is_affordable, suggest, is_suggested, no_multiple_above,
}
import ./plan { Plan }
import ./played { is_playable }
import ./season { Season }

pub fn write(plan: Plan) -> Text {
  claim succeeds == is_playable(plan)
  claim before suggestion(season, _) { season.plan == plan and plan.played.is_empty() }
  claim before no_suggestion(season) { season.plan == plan and plan.played.is_empty() }
  claim before so_far(forecast) { is_for(forecast, plan) }
  claim before proceeds(forecast) { is_for(forecast, plan) }
  claim before extremes(forecast) { is_for(forecast, plan) }
  claim before ending_weeks(forecast) { is_for(forecast, plan) }

  season = Season(plan)

  // Once a week has been played, the seed is spent and there's nothing to suggest.
  is_under_way = not plan.played.is_empty()
  suggested = if is_under_way { none } else { suggest(season) }
  forecast = Forecast(season, seed_to_report(plan, suggested))
  sections = [
    heading(plan),
    match suggested {
      some(found) => suggestion(season, found)
      none if is_under_way => so_far(forecast)
      none => no_suggestion(season)
    },
    proceeds(forecast),
    extremes(forecast),
    ending_weeks(forecast),
  ]
  sections.join("\n")
}

// The forecast is for the plan's opening jackpot, or else the suggested one, or else an empty one.
spec fn is_for(forecast: Forecast, plan: Plan) -> Bool {
  forecast.season.plan == plan
    and if plan.opening_jackpot is some(chosen) {
      forecast.seed == chosen
    } else {
      (none_is_affordable(plan) and forecast.seed == 0) or any largest: Money {
        is_largest_affordable(plan, largest) and is_suggested(plan, largest, forecast.seed)
      }
    }
}

fn seed_to_report(plan: Plan, suggested: Suggestion?) -> Money {
  if plan.opening_jackpot is some(chosen) { chosen } else { suggested?.seed else 0 }
}

fn heading(plan: Plan) -> Text {
  deck = plan.deck
  jackpot_cards = deck.jackpot_cards.with_noun("jackpot card", "jackpot cards")
  consolation_cards = deck.consolation_cards().with_noun("consolation card", "consolation cards")
  """
    THE SEASON
    A deck of {deck.cards.with_commas()}, with {jackpot_cards} and {consolation_cards}.
    The first draw is on {plan.dates.first}.
    On {plan.dates.final} (week {plan.dates.final_week()}), drawing continues until someone wins.

    """
}

fn so_far(forecast: Forecast) -> Text {
  plan = forecast.season.plan
  var rows: List<List<Text>> = [
    ["Week", "Date", "Takings", "Expected", "Card paid", "Jackpot", "Proceeds"],
  ]
  var all_expected: Money = 0
  for at, entry in plan.played {
    week = at + 1
    expected = forecast.expected_takings(week)
    all_expected += expected
    rows.push([
      "{week}",
      "{plan.dates.of_week(week)}",
      dollars(entry.taken()),
      dollars(expected),
      if entry.called_off { "no draw" } else { dollars(entry.card_paid()) },
      dollars(forecast.weeks[week].jackpot),
      dollars(forecast.weeks[week].proceeds),
    ])
  }

  takings = forecast.weeks[plan.played.size].takings
  left = forecast.season.cards_left()
  cards = left.size().with_noun("card", "cards")
  """
    THE SEASON SO FAR
    {columns(rows)}
    Takings so far are {dollars(takings)}, against {dollars(all_expected)} expected.
    The deck now has {cards}, and {dollars(left.prizes.sum())} of consolation prizes.
    The next draw is on {plan.dates.of_week(plan.next_week())} (week {plan.next_week()}).

    """
}

fn no_suggestion(season: Season) -> Text {
  proved require none_is_affordable(season.plan)
  claim result.starts_with("LARGEST AFFORDABLE OPENING JACKPOT: NONE\n")

  """
    LARGEST AFFORDABLE OPENING JACKPOT: NONE
    No opening jackpot keeps the chance of an overall loss within {limit(season.plan)}.
    Starting from $0.00, it is {exactly(Forecast(season, 0).chance_of_loss())}.

    """
}

// Each of its pieces is some whole lines that end with a newline, so that one can also be empty.
fn suggestion(season: Season, suggested: Suggestion) -> Text {
  proved require is_right_suggestion(season.plan, suggested)
  claim any headline(plan, told) returned lines {
    plan == season.plan and told == suggested and result.starts_with(lines)
  }

  // A suggested jackpot comes with its own worst loss, whatever the plan opens with.
  claim any worst_loss(forecast) returned line {
    forecast.season == season and forecast.seed == suggested.seed and result.contains("\n{line}")
  }

  // Unless it says to take care, every jackpot up to the largest affordable is within the limit.
  claim if not result.contains("Take care") { are_affordable(season.plan, 0, suggested.largest) }

  // It ends with the lines on smaller jackpots, and then any on those up to the largest affordable.
  claim any smaller_seeds(_, seed) returned smaller {
    any larger_seeds(_, bottom, top) returned larger {
      seed == suggested.seed
        and bottom == suggested.seed
        and top == suggested.largest
        and result.ends_with("\n{smaller}{larger}")
    }
  }

  forecast = Forecast(season, suggested.seed)
  headline(season.plan, suggested)
    + chance_against_limit(forecast)
    + worst_loss(forecast)
    + smaller_seeds(season, suggested.seed)
    + larger_seeds(season, suggested.seed, suggested.largest)
}

fn headline(plan: Plan, suggested: Suggestion) -> Text {
  proved require is_right_suggestion(plan, suggested)

  // The largest affordable jackpot is always told, whether or not it's the suggested one.
  claim if suggested.seed == suggested.largest {
    result.starts_with("LARGEST AFFORDABLE OPENING JACKPOT: {dollars(suggested.largest)}\n")
  } else {
    result.starts_with(
      "SUGGESTED OPENING JACKPOT: {dollars(suggested.seed)}\nThe largest affordable is {dollars(suggested.largest)},"
    )
  }

  // Rounding is never dropped without a word.
  claim if plan.round_suggestion_to is some(unit)
      and suggested.largest > 0
      and no_multiple_above(plan, unit, 0) {
    result.contains("\nNo multiple of {dollars(unit)} above $0.00 is affordable,")
  }

  Suggestion { seed, largest, rounding } = suggested
  match rounding {
    :not_needed => "LARGEST AFFORDABLE OPENING JACKPOT: {dollars(largest)}\n"
    :down_to(unit) => """
      SUGGESTED OPENING JACKPOT: {dollars(seed)}
      The largest affordable is {dollars(largest)}, and you asked for a multiple of {dollars(unit)}.

      """
    :no_multiple_of(unit) => """
      LARGEST AFFORDABLE OPENING JACKPOT: {dollars(largest)}
      No multiple of {dollars(unit)} above $0.00 is affordable, so this isn't rounded.

      """
  }
}

fn chance_against_limit(forecast: Forecast) -> Text {
  """
    Your limit on the chance of an overall loss is {limit(forecast.season.plan)}.
    With this jackpot, the chance is {exactly(forecast.chance_of_loss())}.

    """
}

fn worst_loss(forecast: Forecast) -> Text {
  spec plan = forecast.season.plan
  spec can_lose = shuffles_below(plan, forecast.seed, forecast.seed) > 0
  claim (result == "At worst you lose nothing.\n") == not can_lose
  claim if can_lose {
    any loss: Money, week: Int {
      result == "At worst you lose {dollars(loss)}, if the season ends in week {week}.\n"
        and is_lowest(plan, forecast.seed, forecast.seed - loss)
        and is_first_with_lowest(plan, forecast.seed, week, forecast.seed - loss)
    }
  }

  ending = forecast.worst_ending()
  loss = forecast.seed - ending.worst.proceeds
  if loss <= 0 {
    proof more_fall_short(plan, forecast.seed, forecast.seed, ending.worst.proceeds)
    return "At worst you lose nothing.\n"
  }

  proof more_fall_short(plan, forecast.seed, ending.worst.proceeds + cent, forecast.seed)
  "At worst you lose {dollars(loss)}, if the season ends in week {ending.week}.\n"
}

fn smaller_seeds(season: Season, suggested: Money) -> Text {
  proved require suggested >= 0, is_affordable(season.plan, suggested)
  claim result.starts_with("Take care") == any seed: Money {
    0 <= seed < suggested and not is_affordable(season.plan, seed)
  }

  claim before safe_range(_, _, top) { top == suggested }

  if suggested == 0 { return "The jackpot has to start empty.\n" }
  risky = largest_unaffordable(season, 0, suggested)
    else return "Every smaller opening jackpot is within the limit too.\n"
  "Take care: a smaller jackpot draws a different crowd, and isn't always safer.\n"
    + safe_range(season, risky, suggested)
}

fn larger_seeds(season: Season, suggested: Money, largest: Money) -> Text {
  proved require suggested >= 0, is_affordable(season.plan, largest)
  claim if are_affordable(season.plan, suggested + cent, largest) {
    result == ""
  } else {
    result.starts_with("Take care")
  }

  claim before safe_range(_, risky, top) { suggested < risky and top == largest }

  risky = largest_unaffordable(season, suggested + cent, largest) else return ""
  "Take care: a jackpot between this one and the largest isn't always affordable.\n"
    + safe_range(season, risky, largest)
}

// A range is called safe only if all of it is, and the cent below it is over the limit.
fn safe_range(season: Season, risky: Money, top: Money) -> Text {
  proved require 0 <= risky < top, not is_affordable(season.plan, risky)
  proved require are_affordable(season.plan, risky + cent, top)

  """
    Anything from {dollars(risky + cent)} to {dollars(top)} is within the limit,
    but at {dollars(risky)} the chance is {exactly(Forecast(season, risky).chance_of_loss())}.

    """
}

fn proceeds(forecast: Forecast) -> Text {
  var rows: List<List<Text>> = [["", "Proceeds", "Less the seed"]]
  for figure in Figure.all {
    amount = figure.amount(forecast)
    rows.push([figure.label, dollars(amount), dollars(amount - forecast.seed)])
  }

  """
    PROCEEDS, WITH AN OPENING JACKPOT OF {dollars(forecast.seed)}
    {columns(rows)}
    The chance of an overall loss is {exactly(forecast.chance_of_loss())}.
    That is {verdict(forecast)} your limit of {limit(forecast.season.plan)}.

    """
}

table Figure  | label: Str {
  lowest      | "Lowest possible"
  nine_in_ten | "9 seasons in 10 reach"
  half        | "Half of seasons reach"
  one_in_ten  | "1 season in 10 reaches"
  highest     | "Highest possible"
  average     | "Average"
}

fn Figure.amount(self, forecast: Forecast) -> Money {
  spec plan = forecast.season.plan
  claim if self == :lowest { is_lowest(plan, forecast.seed, result) }
  claim if self == :nine_in_ten { is_percentile(plan, forecast.seed, result, 10) }
  claim if self == :half { is_percentile(plan, forecast.seed, result, 50) }
  claim if self == :one_in_ten { is_percentile(plan, forecast.seed, result, 90) }
  claim if self == :highest { is_highest(plan, forecast.seed, result) }

  match self {
    :lowest => forecast.worst_ending().worst.proceeds
    :nine_in_ten => forecast.percentile(10)
    :half => forecast.percentile(50)
    :one_in_ten => forecast.percentile(90)
    :highest => forecast.best_ending().best.proceeds
    :average => forecast.average()
  }
}

fn verdict(forecast: Forecast) -> Str {
  claim result == if is_affordable(forecast.season.plan, forecast.seed) { "within" } else { "OVER" }

  is_within = forecast.chance_of_loss().is_within(forecast.season.plan.loss_limit_percent)
  if is_within { "within" } else { "OVER" }
}

// The books of the worst course and the best, side by side, for the treasurer to check by hand.
fn extremes(forecast: Forecast) -> Text {
  worst = forecast.worst_ending()
  best = forecast.best_ending()
  var rows: List<List<Text>> = [
    ["", "Worst course", "Best course"],
    ["Ends in week", "{worst.week}", "{best.week}"],
  ]
  for line in Line.all {
    rows.push([line.label, dollars(line.amount(worst.worst)), dollars(line.amount(best.best))])
  }

  "WHERE THE MONEY GOES\n{columns(rows)}"
}

table Line           | label: Str {
  takings            | "In:  takings"
  seed               | "     seed money"
  jackpot            | "Out: jackpot"
  raffle_prizes      | "     raffle winners' prizes"
  consolation_prizes | "     consolation prizes"
  expenses           | "     expenses"
  proceeds           | "     proceeds"
}

fn Line.amount(self, books: Books) -> Money {
  match self {
    :takings => books.takings
    :seed => books.seed
    :jackpot => books.jackpot
    :raffle_prizes => books.raffle_prizes
    :consolation_prizes => books.consolation_prizes
    :expenses => books.expenses
    :proceeds => books.proceeds
  }
}

// The lines that are shown as going out add up to those that are shown as coming in.
pub proof fn lines_add_up(books: Books) {
  claim Line.all[..Int(Line.jackpot)].sum(line => line.amount(books))
    == Line.all[Int(Line.jackpot)..].sum(line => line.amount(books))
}

fn ending_weeks(forecast: Forecast) -> Text {
  var rows: List<List<Text>> = [
    ["Week", "Date", "Chance", "Exactly", "Jackpot", "Proceeds from", "to"],
  ]
  for ending in forecast.endings() {
    rows.push([
      "{ending.week}",
      "{forecast.season.plan.dates.of_week(ending.week)}",
      ending.chance.percent(),
      ending.chance.fraction(),
      dollars(ending.best.jackpot),
      dollars(ending.worst.proceeds),
      dollars(ending.best.proceeds),
    ])
  }

  "WHEN THE JACKPOT IS WON\n{columns(rows)}"
}

fn limit(plan: Plan) -> Text { "{plan.loss_limit_percent.text().without_trailing_zeros()}%" }

fn exactly(chance: Chance) -> Text { "{chance.percent()} (exactly {chance.fraction()})" }

// The first column holds labels, and the rest hold figures.
fn columns(rows: [List<Text>]) -> Text {
  var alignments = List.filled(rows[0].size, unicode.Align.right)
  alignments[0] = :left
  unicode.format_table(rows, alignments)
}

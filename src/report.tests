import time
import ./examples { example, example_game }
import ./games {
  ClubGame, ClubSum, PatchyGame, SmallGame, Takings, Turns, plain_game, plan_for, played_on,
}
import ./model { Game, Pile }
import ./money { Amount }
import ./plan { Dates, Deck, Expenses, Tier }
import ./printed { expect_true_advice, expect_true_report }

fn unseeded() -> Plan { Plan { ..Plan.parse(example), opening_jackpot: none } }

// Checks the whole report against the model, and its paragraph on the suggestion word for word.
pub fn expect_advice(game: Game, opening_jackpot: Int?, advice: Str) {
  text = write(plan_for(game, opening_jackpot))
  expect_true_report(text, game, opening_jackpot)
  expect text.split_text("\n\n").get(1) == advice
}

test "a plan with no opening jackpot is worked out for the suggested one" {
  text = write(unseeded())
  expect text.contains("LARGEST AFFORDABLE OPENING JACKPOT: $325.00\n")
  expect text.contains("PROCEEDS, WITH AN OPENING JACKPOT OF $325.00\n")
  expect text.contains("That is within your limit of 5%.")
}

test "if nothing is affordable, the report says so and starts from an empty jackpot" {
  text = write(Plan { ..unseeded(), loss_limit_percent: 1.5 })
  expect text.contains("LARGEST AFFORDABLE OPENING JACKPOT: NONE\n")
  expect text.contains("PROCEEDS, WITH AN OPENING JACKPOT OF $0.00\n")
  expect text.contains("That is OVER your limit of 1.5%.")
}

// Few people come until the jackpot reaches this size.
fn with_crowd_from(from_jackpot: Amount) -> Plan {
  takings: List<Tier> = [Tier { from_jackpot: 0, weekly: 100 }, Tier { from_jackpot, weekly: 4000 }]
  Plan { ..unseeded(), takings }
}

test "the report warns when a smaller jackpot is too risky" {
  text = write(with_crowd_from(2000))
  expect text.contains("Anything from $1,960.00 to $5,170.00 is within the limit")
}

test "a rounded suggestion's warning is about jackpots smaller than itself" {
  text = write(Plan { ..with_crowd_from(2000), round_suggestion_to: 1000 })
  expect text.contains("SUGGESTED OPENING JACKPOT: $5,000.00\nThe largest affordable is $5,170.00,")
  expect text.contains("Anything from $1,960.00 to $5,000.00 is within the limit")
  expect text.contains("PROCEEDS, WITH AN OPENING JACKPOT OF $5,000.00\n")
}

test "if every multiple is over the limit, the report only adds a line that says so" {
  plan = with_crowd_from(5100)
  expect write(Plan { ..plan, opening_jackpot: 5000 }).contains("That is OVER your limit")

  text = write(Plan { ..plan, round_suggestion_to: 1000 })
  line = "No multiple of $1,000.00 above $0.00 is affordable, so this isn't rounded."
  expect text == write(plan).replace("JACKPOT: $5,170.00\n", "JACKPOT: $5,170.00\n{line}\n")
  expect text.contains("Anything from $5,100.00 to $5,170.00 is within the limit")
}

test "the worst loss is the suggested jackpot's, whatever the plan opens with" {
  opening_jackpot: Amount? = each(none, 0, 500, 20_000)
  text = write(Plan { ..unseeded(), opening_jackpot, loss_limit_percent: 6 })
  expect text.contains("""
    LARGEST AFFORDABLE OPENING JACKPOT: $5,010.00
    Your limit on the chance of an overall loss is 6%.
    With this jackpot, the chance is 5.82% (exactly 36787/632502).
    At worst you lose $3,995.00, if the season ends in week 1.
    Take care:
    """)
}

test "breaking even at worst is losing nothing" {
  game = Game { ..plain_game, blanks: 2, final_week: 3, limit: 0 }
  expect_advice(game, 500_00, """
    LARGEST AFFORDABLE OPENING JACKPOT: $50.00
    Your limit on the chance of an overall loss is 0%.
    With this jackpot, the chance is 0% (exactly 0).
    At worst you lose nothing.
    Every smaller opening jackpot is within the limit too.
    """)
}

test "if weeks tie for the worst loss, the earliest is named" {
  game = Game { ..plain_game, blanks: 2, consolation: [Pile { cards: 1, prize: 50_00 }] }
  expect_advice(game, none, """
    LARGEST AFFORDABLE OPENING JACKPOT: $100.00
    Your limit on the chance of an overall loss is 50%.
    With this jackpot, the chance is 33.33% (exactly 1/3).
    At worst you lose $50.00, if the season ends in week 1.
    Every smaller opening jackpot is within the limit too.
    """)
}

test "the worst loss can be more than the suggested jackpot" {
  consolation: List<Pile> = [Pile { cards: 1, prize: 400_00 }]
  game = Game { ..plain_game, consolation, final_week: 2, tiers: [(0, 200_00)] }
  expect_advice(game, 20_00, """
    LARGEST AFFORDABLE OPENING JACKPOT: $100.00
    Your limit on the chance of an overall loss is 50%.
    With this jackpot, the chance is 50.00% (exactly 1/2).
    At worst you lose $300.00, if the season ends in week 2.
    Every smaller opening jackpot is within the limit too.
    """)
}

test "a suggestion of $0.00 has a worst loss, and one of NONE doesn't" {
  game = Game { ..plain_game, setup: 100_00, limit: 250_000 }
  expect_advice(game, none, """
    LARGEST AFFORDABLE OPENING JACKPOT: $0.00
    Your limit on the chance of an overall loss is 25%.
    With this jackpot, the chance is 25.00% (exactly 1/4).
    At worst you lose $50.00, if the season ends in week 1.
    The jackpot has to start empty.
    """)
  expect_advice(Game { ..game, limit: 100_000 }, none, """
    LARGEST AFFORDABLE OPENING JACKPOT: NONE
    No opening jackpot keeps the chance of an overall loss within 10%.
    Starting from $0.00, it is 25.00% (exactly 1/4).
    """)
}

test "a deck of one card ends on the first night" {
  text = write(Plan { ..unseeded(), deck: Deck { cards: 1 }, expenses: Expenses { setup: 285 } })
  expect text.contains("The jackpot has to start empty.")
  expect text.ends_with("\n1     2027-02-05    100%        1  $240.00          $0.00  $0.00\n")
}

test "a final date that the deck never lasts until changes nothing" {
  dates = Dates { ..unseeded().dates, final: time.Date { year: 9999, month: 12, day: 31 } }
  text = write(Plan { ..unseeded(), dates })
  expect text.lines().last()?.starts_with("54    2028-02-11   1.85%     1/54") == true
}

test "the suggested jackpot is never reported as over the limit" (small: SmallGame) {
  text = write(plan_for(small.game()))
  expect text.contains("OVER your limit") == text.contains("JACKPOT: NONE")
}

test "every printed figure is the model's, and the printed books add up" (
  small: SmallGame,
  chosen: Takings?,
) {
  game = small.game()
  seed = chosen.map(cents => Int(cents))
  expect_true_report(write(plan_for(game, seed)), game, seed)
}

test "a full deck's report is the model's too, with a club's amounts" (
  club: ClubGame,
  chosen: ClubSum?,
) {
  game = club.game()
  seed = chosen.map(cents => Int(cents))
  expect_true_report(write(plan_for(game, seed)), game, seed)
}

type SmallUnit = Int where 1 <= it <= 20
type ClubUnit = Int where 1 <= it <= 1000_00

test "a rounded suggestion's report is the model's" (
  small: SmallGame,
  unit: SmallUnit,
  chosen: Takings?,
) {
  game = Game { ..small.game(), round_to: unit }
  seed = chosen.map(cents => Int(cents))
  expect_true_report(write(plan_for(game, seed)), game, seed)
}

test "a full deck's rounded suggestion is the model's too" (club: ClubGame, unit: ClubUnit) {
  game = Game { ..club.game(), round_to: unit }
  expect_true_report(write(plan_for(game)), game, none)
}

test "no rounding puts the suggestion over the limit, where affordable jackpots have gaps" {
  // Up to 25 cents is affordable, and then 80 to 100.
  game = Game { ..plain_game, tiers: [(0, 50), (80, 200)], limit: 0, round_to: each(1..=101) }
  text = write(plan_for(game))
  expect text.contains("That is within your limit")
  expect_true_report(text, game, none)
}

test "however it's rounded, the advice is true of every cent" (patchy: PatchyGame) {
  game = patchy.game()
  affordable = game.try_every_seed()
  largest = affordable.find_last_where(is_safe => is_safe) else return
  for unit in 1..=largest + 1 {
    expect_true_advice(write(plan_for(Game { ..game, round_to: unit })), affordable, unit)
  }
}

test "rounding changes nothing in a season that's under way" (
  small: SmallGame,
  turns: Turns,
  seed: Takings,
  unit: SmallUnit,
) {
  game = played_on(small.game(), turns)
  if game.played.is_empty() { return }
  expect write(plan_for(Game { ..game, round_to: unit }, seed)) == write(plan_for(game, seed))
}

test "every figure of a season that's under way is the model's" (
  small: SmallGame,
  turns: Turns,
  seed: Takings,
) {
  game = played_on(small.game(), turns)
  expect_true_report(write(plan_for(game, seed)), game, seed)
}

test "a full deck's season under way is the model's too" (
  club: ClubGame,
  turns: Turns,
  seed: ClubSum,
) {
  game = played_on(club.game(), turns, cents: 37_13)
  expect_true_report(write(plan_for(game, seed)), game, seed)
}

test "the example's figures are the model's" {
  plan = plan_for(example_game, 500_00)
  expect plan == Plan { ..Plan.parse(example), dates: plan.dates }
  expect_true_report(write(plan), example_game, 500_00)
}

test "a full deck's warning about a smaller jackpot is the model's" {
  game = Game { ..example_game, tiers: [(0, 100_00), (2000_00, 4000_00)] }
  text = write(plan_for(game))
  expect text.contains("Take care")
  expect_true_report(text, game, none)
}

test "the report warns of a risky jackpot above a rounded suggestion" {
  game = Game { ..example_game, setup: 500_00, limit: 70_000, round_to: 500_00 }
  expect not game.is_affordable(750_00)
  expect_advice(game, 750_00, """
    SUGGESTED OPENING JACKPOT: $500.00
    The largest affordable is $827.50, and you asked for a multiple of $500.00.
    Your limit on the chance of an overall loss is 7%.
    With this jackpot, the chance is 6.37% (exactly 24680102/387407475).
    At worst you lose $825.00, if the season ends in week 3.
    Every smaller opening jackpot is within the limit too.
    Take care: a jackpot between this one and the largest isn't always affordable.
    Anything from $760.00 to $827.50 is within the limit,
    but at $759.99 the chance is 7.51% (exactly 3233509/43045275).
    """)
}

test "the suggestion is the largest affordable multiple, however far down it is" {
  game = Game { ..example_game, setup: 200_00, round_to: 50_00 }
  expect_advice(game, none, """
    SUGGESTED OPENING JACKPOT: $600.00
    The largest affordable is $760.00, and you asked for a multiple of $50.00.
    Your limit on the chance of an overall loss is 5%.
    With this jackpot, the chance is 4.29% (exactly 54277/1265004).
    At worst you lose $600.00, if the season ends in week 2.
    Take care: a smaller jackpot draws a different crowd, and isn't always safer.
    Anything from $520.00 to $600.00 is within the limit,
    but at $519.99 the chance is 5.58% (exactly 5031/90100).
    Take care: a jackpot between this one and the largest isn't always affordable.
    Anything from $760.00 to $760.00 is within the limit,
    but at $759.99 the chance is 5.76% (exactly 911303/15812550).
    """)
}

test "if no multiple is affordable, the report says why it isn't rounded" {
  var game = Game { ..example_game, setup: 100_00, limit: 40_000, round_to: 500_00 }
  game.tiers[3] = (4000_00, 3000_00)
  expect_advice(game, none, """
    LARGEST AFFORDABLE OPENING JACKPOT: $760.00
    No multiple of $500.00 above $0.00 is affordable, so this isn't rounded.
    Your limit on the chance of an overall loss is 4%.
    With this jackpot, the chance is 3.87% (exactly 959/24804).
    At worst you lose $635.00, if the season ends in week 1.
    Take care: a smaller jackpot draws a different crowd, and isn't always safer.
    Anything from $760.00 to $760.00 is within the limit,
    but at $759.99 the chance is 5.58% (exactly 5031/90100).
    """)
}

// The charity keeps $250 of one night's takings, or $980 once the jackpot reaches this size.
fn one_night(crowd_from: Int) -> Game {
  tiers: List<(Int, Int)> = [(0, 500_00), (crowd_from, 1960_00)]
  Game { ..plain_game, blanks: 1, final_week: 1, tiers, limit: 0, round_to: 100_00 }
}

test "each warning is given just where there's a gap" {
  expect_advice(one_night(910_00), 925_00, """
    SUGGESTED OPENING JACKPOT: $200.00
    The largest affordable is $980.00, and you asked for a multiple of $100.00.
    Your limit on the chance of an overall loss is 0%.
    With this jackpot, the chance is 0% (exactly 0).
    At worst you lose nothing.
    Every smaller opening jackpot is within the limit too.
    Take care: a jackpot between this one and the largest isn't always affordable.
    Anything from $910.00 to $980.00 is within the limit,
    but at $909.99 the chance is 100% (exactly 1).
    """)
  expect_advice(one_night(700_00), none, """
    SUGGESTED OPENING JACKPOT: $900.00
    The largest affordable is $980.00, and you asked for a multiple of $100.00.
    Your limit on the chance of an overall loss is 0%.
    With this jackpot, the chance is 0% (exactly 0).
    At worst you lose nothing.
    Take care: a smaller jackpot draws a different crowd, and isn't always safer.
    Anything from $700.00 to $900.00 is within the limit,
    but at $699.99 the chance is 100% (exactly 1).
    """)
}

test "a largest affordable jackpot of $0.00 says nothing of rounding" {
  expect_advice(Game { ..one_night(700_00), tiers: [(0, 0)] }, none, """
    LARGEST AFFORDABLE OPENING JACKPOT: $0.00
    Your limit on the chance of an overall loss is 0%.
    With this jackpot, the chance is 0% (exactly 0).
    At worst you lose nothing.
    The jackpot has to start empty.
    """)
}

import time
import ./examples { example, example_game }
import ./games { ClubGame, ClubSum, SmallGame, Takings, Turns, plain_game, plan_for, played_on }
import ./model { Game, Pile }
import ./money { Amount }
import ./plan { Dates, Deck, Expenses, Tier }
import ./printed { expect_true_report }

fn unseeded() -> Plan { Plan { ..Plan.parse(example), opening_jackpot: none } }

// Checks the whole report against the model, and its paragraph on the suggestion word for word.
pub fn expect_advice(game: Game, opening_jackpot: Int?, advice: Str) {
  text = write(plan_for(game, opening_jackpot))
  expect_true_report(text, game, opening_jackpot)
  expect text.split_text("\n\n").get(1) == advice
}

test "a plan with no opening jackpot is worked out for the suggested one" {
  text = write(unseeded())
  expect text.contains("LARGEST AFFORDABLE OPENING JACKPOT: $325.00\n")
  expect text.contains("PROCEEDS, WITH AN OPENING JACKPOT OF $325.00\n")
  expect text.contains("That is within your limit of 5%.")
}

test "if nothing is affordable, the report says so and starts from an empty jackpot" {
  text = write(Plan { ..unseeded(), loss_limit_percent: 1.5 })
  expect text.contains("LARGEST AFFORDABLE OPENING JACKPOT: NONE\n")
  expect text.contains("PROCEEDS, WITH AN OPENING JACKPOT OF $0.00\n")
  expect text.contains("That is OVER your limit of 1.5%.")
}

// Few people come until the jackpot reaches this size.
pub fn with_crowd_from(from_jackpot: Amount) -> Plan {
  takings: List<Tier> = [Tier { from_jackpot: 0, weekly: 100 }, Tier { from_jackpot, weekly: 4000 }]
  Plan { ..unseeded(), takings }
}

test "the report warns when a smaller jackpot is too risky" {
  text = write(with_crowd_from(2000))
  expect text.contains("Anything from $1,960.00 to $5,170.00 is within the limit")
}

test "the worst loss is the suggested jackpot's, whatever the plan opens with" {
  opening_jackpot: Amount? = each(none, 0, 500, 20_000)
  text = write(Plan { ..unseeded(), opening_jackpot, loss_limit_percent: 6 })
  expect text.contains("""
    LARGEST AFFORDABLE OPENING JACKPOT: $5,010.00
    Your limit on the chance of an overall loss is 6%.
    With this jackpot, the chance is 5.82% (exactly 36787/632502).
    At worst you lose $3,995.00, if the season ends in week 1.
    Take care:
    """)
}

test "breaking even at worst is losing nothing" {
  game = Game { ..plain_game, blanks: 2, final_week: 3, limit: 0 }
  expect_advice(game, 500_00, """
    LARGEST AFFORDABLE OPENING JACKPOT: $50.00
    Your limit on the chance of an overall loss is 0%.
    With this jackpot, the chance is 0% (exactly 0).
    At worst you lose nothing.
    Every smaller opening jackpot is within the limit too.
    """)
}

test "if weeks tie for the worst loss, the earliest is named" {
  game = Game { ..plain_game, blanks: 2, consolation: [Pile { cards: 1, prize: 50_00 }] }
  expect_advice(game, none, """
    LARGEST AFFORDABLE OPENING JACKPOT: $100.00
    Your limit on the chance of an overall loss is 50%.
    With this jackpot, the chance is 33.33% (exactly 1/3).
    At worst you lose $50.00, if the season ends in week 1.
    Every smaller opening jackpot is within the limit too.
    """)
}

test "the worst loss can be more than the suggested jackpot" {
  consolation: List<Pile> = [Pile { cards: 1, prize: 400_00 }]
  game = Game { ..plain_game, consolation, final_week: 2, tiers: [(0, 200_00)] }
  expect_advice(game, 20_00, """
    LARGEST AFFORDABLE OPENING JACKPOT: $100.00
    Your limit on the chance of an overall loss is 50%.
    With this jackpot, the chance is 50.00% (exactly 1/2).
    At worst you lose $300.00, if the season ends in week 2.
    Every smaller opening jackpot is within the limit too.
    """)
}

test "a suggestion of $0.00 has a worst loss, and one of NONE doesn't" {
  game = Game { ..plain_game, setup: 100_00, limit: 250_000 }
  expect_advice(game, none, """
    LARGEST AFFORDABLE OPENING JACKPOT: $0.00
    Your limit on the chance of an overall loss is 25%.
    With this jackpot, the chance is 25.00% (exactly 1/4).
    At worst you lose $50.00, if the season ends in week 1.
    The jackpot has to start empty.
    """)
  expect_advice(Game { ..game, limit: 100_000 }, none, """
    LARGEST AFFORDABLE OPENING JACKPOT: NONE
    No opening jackpot keeps the chance of an overall loss within 10%.
    Starting from $0.00, it is 25.00% (exactly 1/4).
    """)
}

test "a deck of one card ends on the first night" {
  text = write(Plan { ..unseeded(), deck: Deck { cards: 1 }, expenses: Expenses { setup: 285 } })
  expect text.contains("The jackpot has to start empty.")
  expect text.ends_with("\n1     2027-02-05    100%        1  $240.00          $0.00  $0.00\n")
}

test "a final date that the deck never lasts until changes nothing" {
  dates = Dates { ..unseeded().dates, final: time.Date { year: 9999, month: 12, day: 31 } }
  text = write(Plan { ..unseeded(), dates })
  expect text.lines().last()?.starts_with("54    2028-02-11   1.85%     1/54") == true
}

test "the suggested jackpot is never reported as over the limit" (small: SmallGame) {
  text = write(plan_for(small.game()))
  expect text.contains("OVER your limit") == text.contains("JACKPOT: NONE")
}

test "every printed figure is the model's, and the printed books add up" (
  small: SmallGame,
  chosen: Takings?,
) {
  game = small.game()
  seed = chosen.map(cents => Int(cents))
  expect_true_report(write(plan_for(game, seed)), game, seed)
}

test "a full deck's report is the model's too, with a club's amounts" (
  club: ClubGame,
  chosen: ClubSum?,
) {
  game = club.game()
  seed = chosen.map(cents => Int(cents))
  expect_true_report(write(plan_for(game, seed)), game, seed)
}

test "every figure of a season that's under way is the model's" (
  small: SmallGame,
  turns: Turns,
  seed: Takings,
) {
  game = played_on(small.game(), turns)
  expect_true_report(write(plan_for(game, seed)), game, seed)
}

test "a full deck's season under way is the model's too" (
  club: ClubGame,
  turns: Turns,
  seed: ClubSum,
) {
  game = played_on(club.game(), turns, cents: 37_13)
  expect_true_report(write(plan_for(game, seed)), game, seed)
}

test "the example's figures are the model's" {
  plan = plan_for(example_game, 500_00)
  expect plan == Plan { ..Plan.parse(example), dates: plan.dates }
  expect_true_report(write(plan), example_game, 500_00)
}

test "a full deck's warning about a smaller jackpot is the model's" {
  game = Game { ..example_game, tiers: [(0, 100_00), (2000_00, 4000_00)] }
  text = write(plan_for(game))
  expect text.contains("Take care")
  expect_true_report(text, game, none)
}

// The tests of `round_suggestion_to`. Its largest and slowest plans are in the scripts in test/.
import server/scenarios
import ./command { expect_refusal, expect_report }
import ./examples { example, example_game }
import ./games {
  ClubGame, PatchyGame, SmallGame, Takings, Turns, json_for, plain_game, plan_for, played_on,
}
import ./model { Game, Pile }
import ./money { Money }
import ./opening { Rounding, Suggestion, late_crowd, suggest }
import ./plan { Plan, RoundingUnit, refusal }
import ./printed { expect_true_advice, expect_true_report }
import ./report { expect_advice, with_crowd_from, write }
import ./season { Season }

// Its largest affordable jackpot is $92.50.
const four_cards = Game {
  ..plain_game,
  blanks: 2,
  consolation: [Pile { cards: 1, prize: 50_00 }],
  fee: 25_000,
  tiers: [(0, 150_00)],
  limit: 250_000,
}

// Reading the multiple.

fn rounding_refusal(unit: Str) -> Text {
  refusal(`"loss_limit_percent"`, "\"round_suggestion_to\": {unit}, \"loss_limit_percent\"")
}

test "the suggestion is rounded to whole cents, from one to a trillion dollars" {
  expect rounding_refusal(each("0.01", "12.5", "1000000000000")) == "accepted"
  expect rounding_refusal(each("0", "-0.01", "-50", "1000000000000.01"))
    == "round_suggestion_to: must be from 0.01 to a trillion"
  expect rounding_refusal(each("0.001", "12.505", "1e30", "true"))
    .starts_with("round_suggestion_to: ")
}

test "rounding to 0 is refused, even once the season is under way" with scenarios {
  game = Game { ..four_cards, round_to: 0 }
  expect_refusal(
    each(json_for(game), json_for(game, 50_00, [`{ "takings": 150 }`])),
    "line 16: round_suggestion_to: must be from 0.01 to a trillion",
  )
}

// Which jackpot is suggested.

test "the suggestion is rounded down only to a jackpot that's affordable" {
  plan = plan_for(late_crowd)
  (unit, seed, rounding): (RoundingUnit, Money, Rounding) = each(
    (0.01, 980, :not_needed),
    (0.03, 979.98, :down_to(0.03)),
    (50, 950, :down_to(50)),
    (900, 900, :down_to(900)),
    (899.99, 980, :no_multiple_of(899.99)),
    (250, 980, :no_multiple_of(250)),
    (980, 980, :not_needed),
    (980.01, 980, :no_multiple_of(980.01)),
    (1_000_000_000_000, 980, :no_multiple_of(1_000_000_000_000)),
  )
  expect suggest(Season(Plan { ..plan, round_suggestion_to: unit }))
    == Suggestion { seed, largest: 980, rounding }
}

test "the suggestion is the largest affordable multiple, however far down it is" {
  game = Game { ..example_game, setup: 200_00, round_to: 50_00 }
  expect_advice(game, none, """
    SUGGESTED OPENING JACKPOT: $600.00
    The largest affordable is $760.00, and you asked for a multiple of $50.00.
    Your limit on the chance of an overall loss is 5%.
    With this jackpot, the chance is 4.29% (exactly 54277/1265004).
    At worst you lose $600.00, if the season ends in week 2.
    Take care: a smaller jackpot draws a different crowd, and isn't always safer.
    Anything from $520.00 to $600.00 is within the limit,
    but at $519.99 the chance is 5.58% (exactly 5031/90100).
    Take care: a jackpot between this one and the largest isn't always affordable.
    Anything from $760.00 to $760.00 is within the limit,
    but at $759.99 the chance is 5.76% (exactly 911303/15812550).
    """)
}

test "no rounding puts the suggestion over the limit, where affordable jackpots have gaps" {
  // Up to 25 cents is affordable, and then 80 to 100.
  game = Game { ..plain_game, tiers: [(0, 50), (80, 200)], limit: 0, round_to: each(1..=101) }
  text = write(plan_for(game))
  expect text.contains("That is within your limit")
  expect_true_report(text, game, none)
}

// When no multiple is affordable.

test "a multiple that's above the largest affordable jackpot is said not to be used"
    with scenarios {
  unrounded = write(plan_for(four_cards))
  title = "LARGEST AFFORDABLE OPENING JACKPOT: $92.50\n"
  line = "No multiple of $100.00 above $0.00 is affordable, so this isn't rounded.\n"
  expect unrounded.contains(title)
  expect_report(
    json_for(Game { ..four_cards, round_to: 100_00 }),
    unrounded.replace(title, title + line),
  )
}

test "if every multiple is over the limit, the report only adds a line that says so" {
  plan = with_crowd_from(5100)
  expect write(Plan { ..plan, opening_jackpot: 5000 }).contains("That is OVER your limit")

  text = write(Plan { ..plan, round_suggestion_to: 1000 })
  line = "No multiple of $1,000.00 above $0.00 is affordable, so this isn't rounded."
  expect text == write(plan).replace("JACKPOT: $5,170.00\n", "JACKPOT: $5,170.00\n{line}\n")
  expect text.contains("Anything from $5,100.00 to $5,170.00 is within the limit")
}

test "if no multiple is affordable, the report says why it isn't rounded" {
  var game = Game { ..example_game, setup: 100_00, limit: 40_000, round_to: 500_00 }
  game.tiers[3] = (4000_00, 3000_00)
  expect_advice(game, none, """
    LARGEST AFFORDABLE OPENING JACKPOT: $760.00
    No multiple of $500.00 above $0.00 is affordable, so this isn't rounded.
    Your limit on the chance of an overall loss is 4%.
    With this jackpot, the chance is 3.87% (exactly 959/24804).
    At worst you lose $635.00, if the season ends in week 1.
    Take care: a smaller jackpot draws a different crowd, and isn't always safer.
    Anything from $760.00 to $760.00 is within the limit,
    but at $759.99 the chance is 5.58% (exactly 5031/90100).
    """)
}

// When there's nothing to round.

test "a suggestion that's round, $0.00 or NONE is reported as without rounding" with scenarios {
  (game, round_to, largest) = each(
    (Game { ..four_cards, tiers: [(0, 200_00)] }, 20_00, "$140.00"),
    (Game { ..four_cards, tiers: [(0, 0)], limit: 750_000 }, 100_00, "$0.00"),
    (Game { ..four_cards, setup: 100_00, limit: 100_000 }, 25_00, "NONE"),
  )
  unrounded = write(plan_for(game))
  expect unrounded.lines()[5] == "LARGEST AFFORDABLE OPENING JACKPOT: {largest}"
  expect_report(json_for(Game { ..game, round_to }), unrounded)
}

test "a largest affordable jackpot of $0.00 says nothing of rounding" {
  expect_advice(Game { ..one_night(700_00), tiers: [(0, 0)] }, none, """
    LARGEST AFFORDABLE OPENING JACKPOT: $0.00
    Your limit on the chance of an overall loss is 0%.
    With this jackpot, the chance is 0% (exactly 0).
    At worst you lose nothing.
    The jackpot has to start empty.
    """)
}

test "a season that's under way is reported as without rounding" with scenarios {
  entries = [`{ "takings": 162.4, "prize": 50 }`]
  unrounded = write(plan_for(four_cards, 92_25, entries))
  expect unrounded.lines()[5] == "THE SEASON SO FAR"
  expect_report(json_for(Game { ..four_cards, round_to: 50_00 }, 92_25, entries), unrounded)
}

test "rounding changes nothing in a season that's under way" (
  small: SmallGame,
  turns: Turns,
  seed: Takings,
  unit: SmallUnit,
) {
  game = played_on(small.game(), turns)
  if game.played.is_empty() { return }
  expect write(plan_for(Game { ..game, round_to: unit }, seed)) == write(plan_for(game, seed))
}

// The warnings below and above a rounded suggestion.

test "a rounded suggestion's warning is about jackpots smaller than itself" {
  text = write(Plan { ..with_crowd_from(2000), round_suggestion_to: 1000 })
  expect text.contains("SUGGESTED OPENING JACKPOT: $5,000.00\nThe largest affordable is $5,170.00,")
  expect text.contains("Anything from $1,960.00 to $5,000.00 is within the limit")
  expect text.contains("PROCEEDS, WITH AN OPENING JACKPOT OF $5,000.00\n")
}

test "the report warns of a risky jackpot above a rounded suggestion" {
  game = Game { ..example_game, setup: 500_00, limit: 70_000, round_to: 500_00 }
  expect not game.is_affordable(750_00)
  expect_advice(game, 750_00, """
    SUGGESTED OPENING JACKPOT: $500.00
    The largest affordable is $827.50, and you asked for a multiple of $500.00.
    Your limit on the chance of an overall loss is 7%.
    With this jackpot, the chance is 6.37% (exactly 24680102/387407475).
    At worst you lose $825.00, if the season ends in week 3.
    Every smaller opening jackpot is within the limit too.
    Take care: a jackpot between this one and the largest isn't always affordable.
    Anything from $760.00 to $827.50 is within the limit,
    but at $759.99 the chance is 7.51% (exactly 3233509/43045275).
    """)
}

// The charity keeps $250 of one night's takings, or $980 once the jackpot reaches this size.
fn one_night(crowd_from: Int) -> Game {
  tiers: List<(Int, Int)> = [(0, 500_00), (crowd_from, 1960_00)]
  Game { ..plain_game, blanks: 1, final_week: 1, tiers, limit: 0, round_to: 100_00 }
}

test "each warning is given just where there's a gap" {
  expect_advice(one_night(910_00), 925_00, """
    SUGGESTED OPENING JACKPOT: $200.00
    The largest affordable is $980.00, and you asked for a multiple of $100.00.
    Your limit on the chance of an overall loss is 0%.
    With this jackpot, the chance is 0% (exactly 0).
    At worst you lose nothing.
    Every smaller opening jackpot is within the limit too.
    Take care: a jackpot between this one and the largest isn't always affordable.
    Anything from $910.00 to $980.00 is within the limit,
    but at $909.99 the chance is 100% (exactly 1).
    """)
  expect_advice(one_night(700_00), none, """
    SUGGESTED OPENING JACKPOT: $900.00
    The largest affordable is $980.00, and you asked for a multiple of $100.00.
    Your limit on the chance of an overall loss is 0%.
    With this jackpot, the chance is 0% (exactly 0).
    At worst you lose nothing.
    Take care: a smaller jackpot draws a different crowd, and isn't always safer.
    Anything from $700.00 to $900.00 is within the limit,
    but at $699.99 the chance is 100% (exactly 1).
    """)
}

test "however it's rounded, the advice is true of every cent" (patchy: PatchyGame) {
  game = patchy.game()
  affordable = game.try_every_seed()
  largest = affordable.find_last_where(is_safe => is_safe) else return
  for unit in 1..=largest + 1 {
    expect_true_advice(write(plan_for(Game { ..game, round_to: unit })), affordable, unit)
  }
}

// The rest of the report.

type SmallUnit = Int where 1 <= it <= 20
type ClubUnit = Int where 1 <= it <= 1000_00

test "a rounded suggestion's report is the model's" (
  small: SmallGame,
  unit: SmallUnit,
  chosen: Takings?,
) {
  game = Game { ..small.game(), round_to: unit }
  seed = chosen.map(cents => Int(cents))
  expect_true_report(write(plan_for(game, seed)), game, seed)
}

test "a full deck's rounded suggestion is the model's too" (club: ClubGame, unit: ClubUnit) {
  game = Game { ..club.game(), round_to: unit }
  expect_true_report(write(plan_for(game)), game, none)
}

test "the example's suggestion is rounded, and the rest of the report is for it" with scenarios {
  source = example.replace(`"opening_jackpot": 500`, `"round_suggestion_to": 50`)
  expect_report(source, """
    THE SEASON
    A deck of 54, with 1 jackpot card and 9 consolation cards.
    The first draw is on 2027-02-05.
    On 2027-05-21 (week 16), drawing continues until someone wins.

    SUGGESTED OPENING JACKPOT: $300.00
    The largest affordable is $325.00, and you asked for a multiple of $50.00.
    Your limit on the chance of an overall loss is 5%.
    With this jackpot, the chance is 4.29% (exactly 54277/1265004).
    At worst you lose $475.00, if the season ends in week 3.
    Every smaller opening jackpot is within the limit too.

    PROCEEDS, WITH AN OPENING JACKPOT OF $300.00
                              Proceeds  Less the seed
    Lowest possible           -$175.00       -$475.00
    9 seasons in 10 reach    $1,327.50      $1,027.50
    Half of seasons reach    $9,572.50      $9,272.50
    1 season in 10 reaches  $10,122.50      $9,822.50
    Highest possible        $10,422.50     $10,122.50
    Average                  $7,882.27      $7,582.27

    The chance of an overall loss is 4.29% (exactly 54277/1265004).
    That is within your limit of 5%.

    WHERE THE MONEY GOES
                                 Worst course  Best course
    Ends in week                            3           16
    In:  takings                    $1,800.00   $24,700.00
         seed money                   $300.00      $300.00
    Out: jackpot                    $1,020.00   $10,180.00
         raffle winners' prizes       $180.00    $2,470.00
         consolation prizes           $500.00        $0.00
         expenses                     $575.00    $1,927.50
         proceeds                    -$175.00   $10,422.50

    WHEN THE JACKPOT IS WON
    Week        Date  Chance  Exactly     Jackpot  Proceeds from          to
    1     2027-02-05   1.85%     1/54     $540.00       -$125.00    -$125.00
    2     2027-02-12   1.85%     1/54     $780.00       -$150.00     $100.00
    3     2027-02-19   1.85%     1/54   $1,020.00       -$175.00     $325.00
    4     2027-02-26   1.85%     1/54   $1,380.00         $92.50     $692.50
    5     2027-03-05   1.85%     1/54   $1,740.00        $360.00   $1,060.00
    6     2027-03-12   1.85%     1/54   $2,100.00        $627.50   $1,427.50
    7     2027-03-19   1.85%     1/54   $2,460.00        $945.00   $1,795.00
    8     2027-03-26   1.85%     1/54   $2,820.00      $1,262.50   $2,162.50
    9     2027-04-02   1.85%     1/54   $3,460.00      $1,912.50   $2,862.50
    10    2027-04-09   1.85%     1/54   $4,100.00      $2,562.50   $3,562.50
    11    2027-04-16   1.85%     1/54   $4,740.00      $3,262.50   $4,262.50
    12    2027-04-23   1.85%     1/54   $5,380.00      $3,962.50   $4,962.50
    13    2027-04-30   1.85%     1/54   $6,580.00      $5,327.50   $6,327.50
    14    2027-05-07   1.85%     1/54   $7,780.00      $6,692.50   $7,692.50
    15    2027-05-14   1.85%     1/54   $8,980.00      $8,057.50   $9,057.50
    16    2027-05-21  72.22%    13/18  $10,180.00      $9,422.50  $10,422.50

    """)
}

test "the chance and the worst loss are the rounded jackpot's" with scenarios {
  expect_report(json_for(Game { ..four_cards, round_to: 50_00 }), """
    THE SEASON
    A deck of 4, with 1 jackpot card and 1 consolation card.
    The first draw is on 2027-03-05.
    On 2027-03-26 (week 4), drawing continues until someone wins.

    SUGGESTED OPENING JACKPOT: $50.00
    The largest affordable is $92.50, and you asked for a multiple of $50.00.
    Your limit on the chance of an overall loss is 25%.
    With this jackpot, the chance is 0% (exactly 0).
    At worst you lose nothing.
    Every smaller opening jackpot is within the limit too.

    PROCEEDS, WITH AN OPENING JACKPOT OF $50.00
                            Proceeds  Less the seed
    Lowest possible           $71.25         $21.25
    9 seasons in 10 reach     $71.25         $21.25
    Half of seasons reach    $163.75        $113.75
    1 season in 10 reaches   $235.00        $185.00
    Highest possible         $235.00        $185.00
    Average                  $153.12        $103.12

    The chance of an overall loss is 0% (exactly 0).
    That is within your limit of 25%.

    WHERE THE MONEY GOES
                                 Worst course  Best course
    Ends in week                            1            4
    In:  takings                      $150.00      $600.00
         seed money                    $50.00       $50.00
    Out: jackpot                      $125.00      $350.00
         raffle winners' prizes         $0.00        $0.00
         consolation prizes             $0.00       $50.00
         expenses                       $3.75       $15.00
         proceeds                      $71.25      $235.00

    WHEN THE JACKPOT IS WON
    Week        Date  Chance  Exactly  Jackpot  Proceeds from       to
    1     2027-03-05  25.00%      1/4  $125.00         $71.25   $71.25
    2     2027-03-12  25.00%      1/4  $200.00         $92.50  $142.50
    3     2027-03-19  25.00%      1/4  $275.00        $163.75  $213.75
    4     2027-03-26  25.00%      1/4  $350.00        $235.00  $235.00

    """)
}

test "a jackpot that the plan gives isn't rounded" with scenarios {
  expect_report(json_for(Game { ..four_cards, limit: 500_000, round_to: 12_50 }, 133_33), """
    THE SEASON
    A deck of 4, with 1 jackpot card and 1 consolation card.
    The first draw is on 2027-03-05.
    On 2027-03-26 (week 4), drawing continues until someone wins.

    SUGGESTED OPENING JACKPOT: $162.50
    The largest affordable is $163.75, and you asked for a multiple of $12.50.
    Your limit on the chance of an overall loss is 50%.
    With this jackpot, the chance is 50.00% (exactly 1/2).
    At worst you lose $91.25, if the season ends in week 1.
    Every smaller opening jackpot is within the limit too.

    PROCEEDS, WITH AN OPENING JACKPOT OF $133.33
                            Proceeds  Less the seed
    Lowest possible           $71.25        -$62.08
    9 seasons in 10 reach     $71.25        -$62.08
    Half of seasons reach    $163.75         $30.42
    1 season in 10 reaches   $235.00        $101.67
    Highest possible         $235.00        $101.67
    Average                  $153.12         $19.79

    The chance of an overall loss is 33.33% (exactly 1/3).
    That is within your limit of 50%.

    WHERE THE MONEY GOES
                                 Worst course  Best course
    Ends in week                            1            4
    In:  takings                      $150.00      $600.00
         seed money                   $133.33      $133.33
    Out: jackpot                      $208.33      $433.33
         raffle winners' prizes         $0.00        $0.00
         consolation prizes             $0.00       $50.00
         expenses                       $3.75       $15.00
         proceeds                      $71.25      $235.00

    WHEN THE JACKPOT IS WON
    Week        Date  Chance  Exactly  Jackpot  Proceeds from       to
    1     2027-03-05  25.00%      1/4  $208.33         $71.25   $71.25
    2     2027-03-12  25.00%      1/4  $283.33         $92.50  $142.50
    3     2027-03-19  25.00%      1/4  $358.33        $163.75  $213.75
    4     2027-03-26  25.00%      1/4  $433.33        $235.00  $235.00

    """)
}

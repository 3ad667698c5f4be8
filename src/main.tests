// These tests run the real main on a simulated machine.
import server/scenarios { CommandResult, run_command, start_command }
import ./command { expect_refusal, expect_report, with_tool }
import ./examples { example, example_report, under_way, under_way_report }
import ./games { json_for, plain_game, plan_for }
import ./model { Game, Pile }

test "a plan comes from a file or from standard input" with scenarios {
  with_tool(() => {
    from_file = run_command("plan.json")
    expect from_file.stdout.contains("A deck of 54, with 1 jackpot card and 9 consolation cards.")
    expect run_command("-", input: example) == from_file
  })
}

test "the example's whole report" with scenarios {
  with_tool(() => {
    expect run_command("plan.json") == CommandResult { stdout: example_report.utf8_lossy() }
  })
}

test "the whole report of a season that's under way" with scenarios {
  expect_report(under_way, under_way_report)
}

test "an empty list of played weeks changes nothing" with scenarios {
  source = example.replace(`"opening_jackpot"`, `"played": [], "opening_jackpot"`)
  expect_report(source, example_report)
}

test "a mistake in the plan is reported with its place" with scenarios {
  expect_refusal(
    example.replace("350", "-350"),
    "line 12: expenses.setup: must be from 0 to a trillion",
  )
}

test "a misspelled name's line is given once" with scenarios {
  expect_refusal(
    example.replace("setup", "stup"),
    "line 12: stup isn't allowed here. Did you mean setup?",
  )
}

test "a syntax error's line is given once" with scenarios {
  (written, mistyped, reason) = each(
    ("54,", "54", "must be JSON, but has a syntax error at line 4, column 5"),
    (
      `"opening_jackpot": 500,`,
      `"opening_jackpot": 500, // seed`,
      "must be JSON, which doesn't allow comments, but has a '/' at line 20, column 27",
    ),
  )
  expect_refusal(example.replace(written, mistyped), reason)
}

test "a syntax error that's worded without its line still gets one" with scenarios {
  (source, message) = each(
    (`{ "deck" 54 }`, "line 1: must be JSON, but has a syntax error at byte 9"),
    ("\{\n\"deck\":", "line 2: must be JSON, but ends too soon"),
  )
  expect_refusal(source, message)
}

type Place = Int where 0 <= it <= example.size
type Cut = Int where 0 <= it <= 3

// These lead to mistakes in the syntax, in names and in values. Some could pass for a message's
// words.
const slips: List<Text> = [
  "",
  ",",
  "}",
  "\"",
  "\\",
  "\n",
  "x",
  "é",
  "-",
  "9",
  "null",
  "NaN",
  "// note",
  "/* note */",
  `"weekly": 1,`,
  `"line 3": 1,`,
  " at line 3, column 1",
]

type Slip = Int where 0 <= it < slips.size
type Layout = as_written | one_line | windows | cut_short

// The example, with `cut` bytes replaced by a slip.
fn mistyped(at: Place, cut: Cut, slip: Slip, layout: Layout) -> List<u8> {
  start = concat([example[..at], slips[slip]])
  whole = concat([start, example[min(at + cut, example.size)..]])
  match layout {
    :as_written => whole
    :one_line => whole.replace("\n", "")
    :windows => concat(["\u{feff}", whole.replace("\n", "\r\n")])
    :cut_short => start
  }
}

fn lines_named(message: Str) -> List<Int> {
  message.split_text("line ")
    .list()[1..]
    .filter_map(rest => rest[..rest.skip(0, ascii_set("0123456789"))].to_int())
}

test "whatever is mistyped, the message gives its line, and only once" (
  at: Place,
  cut: Cut,
  slip: Slip,
  layout: Layout,
) with scenarios {
  source = mistyped(at, cut, slip, layout)
  _ = Plan.parse(source) catch mistake {
    offset = mistake.offset else panic("a mistake in UTF-8 text has a place")
    line = 1 + source[..offset].count(byte => byte == '\n')
    with_tool(() => {
      refusal = run_command("-", input: source)
      expect refusal.exit_code == 1
      expect lines_named(refusal.stderr) == [line]
    })
  }
}

test "a mistake in the played weeks is reported with its week, and no report" with scenarios {
  played = `"played": [{ "takings": 712 }, { "takings": 650, "prize": 75 }], "opening_jackpot"`
  expect_refusal(
    example.replace(`"opening_jackpot"`, played),
    "played: week 2 turns a losing card that pays $75.00, but the deck has none left",
  )
}

test "a missing file is reported" with scenarios {
  with_tool(() => {
    expect run_command("x")
      == CommandResult { exit_code: 2, stderr: "jackpot: \"x\": no such file or folder\n" }
  })
}

test "a wrong command line is reported" with scenarios {
  with_tool(() => {
    expect run_command("") == CommandResult {
      exit_code: 2,
      stderr: "jackpot: too few arguments for PLAN: expected 1 (see --help)\n",
    }
  })
}

test "a report that nobody can read isn't passed off as written" with scenarios {
  with_tool(() => {
    command = start_command("-")
    command.close_output()
    command.type_bytes(example)
    command.close_input()
    expect command.wait_for_exit(1s) == 3
    expect command.stderr().starts_with("jackpot: the report is incomplete: ")
  })
}

const thirteen_cards = Game {
  ..plain_game,
  blanks: 10,
  consolation: [Pile { cards: 2, prize: 20_00 }],
  final_week: 6,
  fee: 25_000,
  setup: 40_00,
  weekly: 10_00,
  tiers: [(0, 200_00), (300_00, 400_00)],
  limit: 100_000,
}

test "only the final night is left" with scenarios {
  game = Game {
    ..thirteen_cards,
    jackpot_cards: 2,
    blanks: 2,
    consolation: [
      Pile { cards: 1, prize: 60_00 },
      Pile { cards: 2, prize: 25_00 },
      Pile { cards: 1, prize: 60_00 },
    ],
    final_week: 4,
  }

  source = json_for(game, 100_00, [
    `{ "takings": 199.99, "prize": 60 }`,
    `{ "called_off": true, "expenses": 15 }`,
    `{ "takings": 200, "prize": 60, "expenses": 0, "called_off": false }`,
  ])
  expect_report(source, """
    THE SEASON
    A deck of 8, with 2 jackpot cards and 4 consolation cards.
    The first draw is on 2027-03-05.
    On 2027-03-26 (week 4), drawing continues until someone wins.

    THE SEASON SO FAR
    Week        Date  Takings  Expected  Card paid  Jackpot  Proceeds
    1     2027-03-05  $199.99   $200.00     $60.00  $199.99   -$14.99
    2     2027-03-12    $0.00     $0.00    no draw  $199.99   -$29.99
    3     2027-03-19  $200.00   $200.00     $60.00  $299.99     $5.01

    Takings so far are $399.99, against $400.00 expected.
    The deck now has 6 cards, and $50.00 of consolation prizes.
    The next draw is on 2027-03-26 (week 4).

    PROCEEDS, WITH AN OPENING JACKPOT OF $100.00
                            Proceeds  Less the seed
    Lowest possible           $40.01        -$59.99
    9 seasons in 10 reach     $40.01        -$59.99
    Half of seasons reach     $90.01         -$9.99
    1 season in 10 reaches    $90.01         -$9.99
    Highest possible          $90.01         -$9.99
    Average                   $73.34        -$26.66

    The chance of an overall loss is 100% (exactly 1).
    That is OVER your limit of 10%.

    WHERE THE MONEY GOES
                                 Worst course  Best course
    Ends in week                            4            4
    In:  takings                      $599.99      $599.99
         seed money                   $100.00      $100.00
    Out: jackpot                      $399.99      $399.99
         raffle winners' prizes         $0.00        $0.00
         consolation prizes           $170.00      $120.00
         expenses                      $89.99       $89.99
         proceeds                      $40.01       $90.01

    WHEN THE JACKPOT IS WON
    Week        Date  Chance  Exactly  Jackpot  Proceeds from      to
    4     2027-03-26    100%        1  $399.99         $40.01  $90.01

    """)
}

test "only the jackpot card is left" with scenarios {
  game = Game { ..thirteen_cards, blanks: 1, consolation: [Pile { cards: 1, prize: 500_00 }] }
  source =
    json_for(game, 100_00, [`{ "takings": 400, "prize": 0 }`, `{ "takings": 0, "prize": 500 }`])
  expect_report(source, """
    THE SEASON
    A deck of 3, with 1 jackpot card and 1 consolation card.
    The first draw is on 2027-03-05.
    On 2027-04-09 (week 6), drawing continues until someone wins.

    THE SEASON SO FAR
    Week        Date  Takings  Expected  Card paid  Jackpot  Proceeds
    1     2027-03-05  $400.00   $200.00      $0.00  $300.00   $140.00
    2     2027-03-12    $0.00   $400.00    $500.00  $300.00  -$370.00

    Takings so far are $400.00, against $600.00 expected.
    The deck now has 1 card, and $0.00 of consolation prizes.
    The next draw is on 2027-03-19 (week 3).

    PROCEEDS, WITH AN OPENING JACKPOT OF $100.00
                            Proceeds  Less the seed
    Lowest possible         -$190.00       -$290.00
    9 seasons in 10 reach   -$190.00       -$290.00
    Half of seasons reach   -$190.00       -$290.00
    1 season in 10 reaches  -$190.00       -$290.00
    Highest possible        -$190.00       -$290.00
    Average                 -$190.00       -$290.00

    The chance of an overall loss is 100% (exactly 1).
    That is OVER your limit of 10%.

    WHERE THE MONEY GOES
                                 Worst course  Best course
    Ends in week                            3            3
    In:  takings                      $800.00      $800.00
         seed money                   $100.00      $100.00
    Out: jackpot                      $500.00      $500.00
         raffle winners' prizes         $0.00        $0.00
         consolation prizes           $500.00      $500.00
         expenses                      $90.00       $90.00
         proceeds                    -$190.00     -$190.00

    WHEN THE JACKPOT IS WON
    Week        Date  Chance  Exactly  Jackpot  Proceeds from        to
    3     2027-03-19    100%        1  $500.00       -$190.00  -$190.00

    """)
}

test "a blank that's gone is named before a later mistake" with scenarios {
  consolation: List<Pile> = [Pile { cards: 3, prize: 20_00 }]
  source = json_for(Game { ..thirteen_cards, blanks: 1, consolation, final_week: 8 }, 100_00, [
    `{ "takings": 210 }`,
    `{ "called_off": true }`,
    `{ "takings": 190 }`,
    `{ "takings": 250, "prize": 75 }`,
  ])
  expect_refusal(
    source,
    "played: week 3 turns a losing card that pays $0.00, but the deck has none left",
  )
}

test "an entry for the final week is refused" with scenarios {
  source = json_for(Game { ..thirteen_cards, final_week: 4 }, 100_00, [
    `{ "takings": 210 }`,
    `{ "called_off": true }`,
    `{ "takings": 190, "prize": 20 }`,
    `{ "takings": 250 }`,
  ])
  expect_refusal(
    source,
    "played: week 4 can't be entered, since it's the final week, and that night ends the season",
  )
}

test "a called-off week with takings is refused" with scenarios {
  entries = [`{ "takings": 210 }`, `{ "called_off": true, "takings": 35 }`]
  source = json_for(thirteen_cards, 100_00, entries)
  expect_refusal(source, "played: week 2 was called off, so it can't have takings")
}

test "played weeks with no opening jackpot are refused" with scenarios {
  source = json_for(thirteen_cards, none, [`{ "takings": 210 }`])
  expect_refusal(source, "opening_jackpot: is needed once weeks have been played")
}

test "the example's suggestion is rounded, and the rest of the report is for it" with scenarios {
  source = example.replace(`"opening_jackpot": 500`, `"round_suggestion_to": 50`)
  expect_report(source, """
    THE SEASON
    A deck of 54, with 1 jackpot card and 9 consolation cards.
    The first draw is on 2027-02-05.
    On 2027-05-21 (week 16), drawing continues until someone wins.

    SUGGESTED OPENING JACKPOT: $300.00
    The largest affordable is $325.00, and you asked for a multiple of $50.00.
    Your limit on the chance of an overall loss is 5%.
    With this jackpot, the chance is 4.29% (exactly 54277/1265004).
    At worst you lose $475.00, if the season ends in week 3.
    Every smaller opening jackpot is within the limit too.

    PROCEEDS, WITH AN OPENING JACKPOT OF $300.00
                              Proceeds  Less the seed
    Lowest possible           -$175.00       -$475.00
    9 seasons in 10 reach    $1,327.50      $1,027.50
    Half of seasons reach    $9,572.50      $9,272.50
    1 season in 10 reaches  $10,122.50      $9,822.50
    Highest possible        $10,422.50     $10,122.50
    Average                  $7,882.27      $7,582.27

    The chance of an overall loss is 4.29% (exactly 54277/1265004).
    That is within your limit of 5%.

    WHERE THE MONEY GOES
                                 Worst course  Best course
    Ends in week                            3           16
    In:  takings                    $1,800.00   $24,700.00
         seed money                   $300.00      $300.00
    Out: jackpot                    $1,020.00   $10,180.00
         raffle winners' prizes       $180.00    $2,470.00
         consolation prizes           $500.00        $0.00
         expenses                     $575.00    $1,927.50
         proceeds                    -$175.00   $10,422.50

    WHEN THE JACKPOT IS WON
    Week        Date  Chance  Exactly     Jackpot  Proceeds from          to
    1     2027-02-05   1.85%     1/54     $540.00       -$125.00    -$125.00
    2     2027-02-12   1.85%     1/54     $780.00       -$150.00     $100.00
    3     2027-02-19   1.85%     1/54   $1,020.00       -$175.00     $325.00
    4     2027-02-26   1.85%     1/54   $1,380.00         $92.50     $692.50
    5     2027-03-05   1.85%     1/54   $1,740.00        $360.00   $1,060.00
    6     2027-03-12   1.85%     1/54   $2,100.00        $627.50   $1,427.50
    7     2027-03-19   1.85%     1/54   $2,460.00        $945.00   $1,795.00
    8     2027-03-26   1.85%     1/54   $2,820.00      $1,262.50   $2,162.50
    9     2027-04-02   1.85%     1/54   $3,460.00      $1,912.50   $2,862.50
    10    2027-04-09   1.85%     1/54   $4,100.00      $2,562.50   $3,562.50
    11    2027-04-16   1.85%     1/54   $4,740.00      $3,262.50   $4,262.50
    12    2027-04-23   1.85%     1/54   $5,380.00      $3,962.50   $4,962.50
    13    2027-04-30   1.85%     1/54   $6,580.00      $5,327.50   $6,327.50
    14    2027-05-07   1.85%     1/54   $7,780.00      $6,692.50   $7,692.50
    15    2027-05-14   1.85%     1/54   $8,980.00      $8,057.50   $9,057.50
    16    2027-05-21  72.22%    13/18  $10,180.00      $9,422.50  $10,422.50

    """)
}

// Its largest affordable jackpot is $92.50.
const four_cards = Game {
  ..plain_game,
  blanks: 2,
  consolation: [Pile { cards: 1, prize: 50_00 }],
  fee: 25_000,
  tiers: [(0, 150_00)],
  limit: 250_000,
}

test "a jackpot that the plan gives isn't rounded" with scenarios {
  expect_report(json_for(Game { ..four_cards, limit: 500_000, round_to: 12_50 }, 133_33), """
    THE SEASON
    A deck of 4, with 1 jackpot card and 1 consolation card.
    The first draw is on 2027-03-05.
    On 2027-03-26 (week 4), drawing continues until someone wins.

    SUGGESTED OPENING JACKPOT: $162.50
    The largest affordable is $163.75, and you asked for a multiple of $12.50.
    Your limit on the chance of an overall loss is 50%.
    With this jackpot, the chance is 50.00% (exactly 1/2).
    At worst you lose $91.25, if the season ends in week 1.
    Every smaller opening jackpot is within the limit too.

    PROCEEDS, WITH AN OPENING JACKPOT OF $133.33
                            Proceeds  Less the seed
    Lowest possible           $71.25        -$62.08
    9 seasons in 10 reach     $71.25        -$62.08
    Half of seasons reach    $163.75         $30.42
    1 season in 10 reaches   $235.00        $101.67
    Highest possible         $235.00        $101.67
    Average                  $153.12         $19.79

    The chance of an overall loss is 33.33% (exactly 1/3).
    That is within your limit of 50%.

    WHERE THE MONEY GOES
                                 Worst course  Best course
    Ends in week                            1            4
    In:  takings                      $150.00      $600.00
         seed money                   $133.33      $133.33
    Out: jackpot                      $208.33      $433.33
         raffle winners' prizes         $0.00        $0.00
         consolation prizes             $0.00       $50.00
         expenses                       $3.75       $15.00
         proceeds                      $71.25      $235.00

    WHEN THE JACKPOT IS WON
    Week        Date  Chance  Exactly  Jackpot  Proceeds from       to
    1     2027-03-05  25.00%      1/4  $208.33         $71.25   $71.25
    2     2027-03-12  25.00%      1/4  $283.33         $92.50  $142.50
    3     2027-03-19  25.00%      1/4  $358.33        $163.75  $213.75
    4     2027-03-26  25.00%      1/4  $433.33        $235.00  $235.00

    """)
}

test "the chance and the worst loss are the rounded jackpot's" with scenarios {
  expect_report(json_for(Game { ..four_cards, round_to: 50_00 }), """
    THE SEASON
    A deck of 4, with 1 jackpot card and 1 consolation card.
    The first draw is on 2027-03-05.
    On 2027-03-26 (week 4), drawing continues until someone wins.

    SUGGESTED OPENING JACKPOT: $50.00
    The largest affordable is $92.50, and you asked for a multiple of $50.00.
    Your limit on the chance of an overall loss is 25%.
    With this jackpot, the chance is 0% (exactly 0).
    At worst you lose nothing.
    Every smaller opening jackpot is within the limit too.

    PROCEEDS, WITH AN OPENING JACKPOT OF $50.00
                            Proceeds  Less the seed
    Lowest possible           $71.25         $21.25
    9 seasons in 10 reach     $71.25         $21.25
    Half of seasons reach    $163.75        $113.75
    1 season in 10 reaches   $235.00        $185.00
    Highest possible         $235.00        $185.00
    Average                  $153.12        $103.12

    The chance of an overall loss is 0% (exactly 0).
    That is within your limit of 25%.

    WHERE THE MONEY GOES
                                 Worst course  Best course
    Ends in week                            1            4
    In:  takings                      $150.00      $600.00
         seed money                    $50.00       $50.00
    Out: jackpot                      $125.00      $350.00
         raffle winners' prizes         $0.00        $0.00
         consolation prizes             $0.00       $50.00
         expenses                       $3.75       $15.00
         proceeds                      $71.25      $235.00

    WHEN THE JACKPOT IS WON
    Week        Date  Chance  Exactly  Jackpot  Proceeds from       to
    1     2027-03-05  25.00%      1/4  $125.00         $71.25   $71.25
    2     2027-03-12  25.00%      1/4  $200.00         $92.50  $142.50
    3     2027-03-19  25.00%      1/4  $275.00        $163.75  $213.75
    4     2027-03-26  25.00%      1/4  $350.00        $235.00  $235.00

    """)
}

test "a suggestion that's round, $0.00 or NONE is reported as without rounding" with scenarios {
  (game, round_to, largest) = each(
    (Game { ..four_cards, tiers: [(0, 200_00)] }, 20_00, "$140.00"),
    (Game { ..four_cards, tiers: [(0, 0)], limit: 750_000 }, 100_00, "$0.00"),
    (Game { ..four_cards, setup: 100_00, limit: 100_000 }, 25_00, "NONE"),
  )
  unrounded = report.write(plan_for(game))
  expect unrounded.lines()[5] == "LARGEST AFFORDABLE OPENING JACKPOT: {largest}"
  expect_report(json_for(Game { ..game, round_to }), unrounded)
}

test "a season that's under way is reported as without rounding" with scenarios {
  entries = [`{ "takings": 162.4, "prize": 50 }`]
  unrounded = report.write(plan_for(four_cards, 92_25, entries))
  expect unrounded.lines()[5] == "THE SEASON SO FAR"
  expect_report(json_for(Game { ..four_cards, round_to: 50_00 }, 92_25, entries), unrounded)
}

test "a multiple that's above the largest affordable jackpot is said not to be used"
    with scenarios {
  unrounded = report.write(plan_for(four_cards))
  title = "LARGEST AFFORDABLE OPENING JACKPOT: $92.50\n"
  line = "No multiple of $100.00 above $0.00 is affordable, so this isn't rounded.\n"
  expect unrounded.contains(title)
  expect_report(
    json_for(Game { ..four_cards, round_to: 100_00 }),
    unrounded.replace(title, title + line),
  )
}

test "rounding to 0 is refused, even once the season is under way" with scenarios {
  game = Game { ..four_cards, round_to: 0 }
  expect_refusal(
    each(json_for(game), json_for(game, 50_00, [`{ "takings": 150 }`])),
    "line 16: round_suggestion_to: must be from 0.01 to a trillion",
  )
}

// These tests run the real main on a simulated machine.
import server/scenarios { CommandResult, run_command, start_command }
import ./command { expect_refusal, expect_report, with_tool }
import ./examples { example, example_report, under_way, under_way_report }
import ./games { json_for, plain_game }
import ./model { Game, Pile }

test "a plan comes from a file or from standard input" with scenarios {
  with_tool(() => {
    from_file = run_command("plan.json")
    expect from_file.stdout.contains("A deck of 54, with 1 jackpot card and 9 consolation cards.")
    expect run_command("-", input: example) == from_file
  })
}

test "the example's whole report" with scenarios {
  with_tool(() => {
    expect run_command("plan.json") == CommandResult { stdout: example_report.utf8_lossy() }
  })
}

test "the whole report of a season that's under way" with scenarios {
  expect_report(under_way, under_way_report)
}

test "an empty list of played weeks changes nothing" with scenarios {
  source = example.replace(`"opening_jackpot"`, `"played": [], "opening_jackpot"`)
  expect_report(source, example_report)
}

test "a mistake in the plan is reported with its place" with scenarios {
  expect_refusal(
    example.replace("350", "-350"),
    "line 12: expenses.setup: must be from 0 to a trillion",
  )
}

test "a misspelled name's line is given once" with scenarios {
  expect_refusal(
    example.replace("setup", "stup"),
    "line 12: stup isn't allowed here. Did you mean setup?",
  )
}

test "a syntax error's line is given once" with scenarios {
  (written, mistyped, reason) = each(
    ("54,", "54", "must be JSON, but has a syntax error at line 4, column 5"),
    (
      `"opening_jackpot": 500,`,
      `"opening_jackpot": 500, // seed`,
      "must be JSON, which doesn't allow comments, but has a '/' at line 20, column 27",
    ),
  )
  expect_refusal(example.replace(written, mistyped), reason)
}

test "a syntax error that's worded without its line still gets one" with scenarios {
  (source, message) = each(
    (`{ "deck" 54 }`, "line 1: must be JSON, but has a syntax error at byte 9"),
    ("\{\n\"deck\":", "line 2: must be JSON, but ends too soon"),
  )
  expect_refusal(source, message)
}

type Place = Int where 0 <= it <= example.size
type Cut = Int where 0 <= it <= 3

// These lead to mistakes in the syntax, in names and in values. Some could pass for a message's
// words.
const slips: List<Text> = [
  "",
  ",",
  "}",
  "\"",
  "\\",
  "\n",
  "x",
  "é",
  "-",
  "9",
  "null",
  "NaN",
  "// note",
  "/* note */",
  `"weekly": 1,`,
  `"line 3": 1,`,
  " at line 3, column 1",
]

type Slip = Int where 0 <= it < slips.size
type Layout = as_written | one_line | windows | cut_short

// The example, with `cut` bytes replaced by a slip.
fn mistyped(at: Place, cut: Cut, slip: Slip, layout: Layout) -> List<u8> {
  start = concat([example[..at], slips[slip]])
  whole = concat([start, example[min(at + cut, example.size)..]])
  match layout {
    :as_written => whole
    :one_line => whole.replace("\n", "")
    :windows => concat(["\u{feff}", whole.replace("\n", "\r\n")])
    :cut_short => start
  }
}

fn lines_named(message: Str) -> List<Int> {
  message.split_text("line ")
    .list()[1..]
    .filter_map(rest => rest[..rest.skip(0, ascii_set("0123456789"))].to_int())
}

test "whatever is mistyped, the message gives its line, and only once" (
  at: Place,
  cut: Cut,
  slip: Slip,
  layout: Layout,
) with scenarios {
  source = mistyped(at, cut, slip, layout)
  _ = Plan.parse(source) catch mistake {
    offset = mistake.offset else panic("a mistake in UTF-8 text has a place")
    line = 1 + source[..offset].count(byte => byte == '\n')
    with_tool(() => {
      refusal = run_command("-", input: source)
      expect refusal.exit_code == 1
      expect lines_named(refusal.stderr) == [line]
    })
  }
}

test "a mistake in the played weeks is reported with its week, and no report" with scenarios {
  played = `"played": [{ "takings": 712 }, { "takings": 650, "prize": 75 }], "opening_jackpot"`
  expect_refusal(
    example.replace(`"opening_jackpot"`, played),
    "played: week 2 turns a losing card that pays $75.00, but the deck has none left",
  )
}

test "a missing file is reported" with scenarios {
  with_tool(() => {
    expect run_command("x")
      == CommandResult { exit_code: 2, stderr: "jackpot: \"x\": no such file or folder\n" }
  })
}

test "a wrong command line is reported" with scenarios {
  with_tool(() => {
    expect run_command("") == CommandResult {
      exit_code: 2,
      stderr: "jackpot: too few arguments for PLAN: expected 1 (see --help)\n",
    }
  })
}

test "a report that nobody can read isn't passed off as written" with scenarios {
  with_tool(() => {
    command = start_command("-")
    command.close_output()
    command.type_bytes(example)
    command.close_input()
    expect command.wait_for_exit(1s) == 3
    expect command.stderr().starts_with("jackpot: the report is incomplete: ")
  })
}

const thirteen_cards = Game {
  ..plain_game,
  blanks: 10,
  consolation: [Pile { cards: 2, prize: 20_00 }],
  final_week: 6,
  fee: 25_000,
  setup: 40_00,
  weekly: 10_00,
  tiers: [(0, 200_00), (300_00, 400_00)],
  limit: 100_000,
}

test "only the final night is left" with scenarios {
  game = Game {
    ..thirteen_cards,
    jackpot_cards: 2,
    blanks: 2,
    consolation: [
      Pile { cards: 1, prize: 60_00 },
      Pile { cards: 2, prize: 25_00 },
      Pile { cards: 1, prize: 60_00 },
    ],
    final_week: 4,
  }

  source = json_for(game, 100_00, [
    `{ "takings": 199.99, "prize": 60 }`,
    `{ "called_off": true, "expenses": 15 }`,
    `{ "takings": 200, "prize": 60, "expenses": 0, "called_off": false }`,
  ])
  expect_report(source, """
    THE SEASON
    A deck of 8, with 2 jackpot cards and 4 consolation cards.
    The first draw is on 2027-03-05.
    On 2027-03-26 (week 4), drawing continues until someone wins.

    THE SEASON SO FAR
    Week        Date  Takings  Expected  Card paid  Jackpot  Proceeds
    1     2027-03-05  $199.99   $200.00     $60.00  $199.99   -$14.99
    2     2027-03-12    $0.00     $0.00    no draw  $199.99   -$29.99
    3     2027-03-19  $200.00   $200.00     $60.00  $299.99     $5.01

    Takings so far are $399.99, against $400.00 expected.
    The deck now has 6 cards, and $50.00 of consolation prizes.
    The next draw is on 2027-03-26 (week 4).

    PROCEEDS, WITH AN OPENING JACKPOT OF $100.00
                            Proceeds  Less the seed
    Lowest possible           $40.01        -$59.99
    9 seasons in 10 reach     $40.01        -$59.99
    Half of seasons reach     $90.01         -$9.99
    1 season in 10 reaches    $90.01         -$9.99
    Highest possible          $90.01         -$9.99
    Average                   $73.34        -$26.66

    The chance of an overall loss is 100% (exactly 1).
    That is OVER your limit of 10%.

    WHERE THE MONEY GOES
                                 Worst course  Best course
    Ends in week                            4            4
    In:  takings                      $599.99      $599.99
         seed money                   $100.00      $100.00
    Out: jackpot                      $399.99      $399.99
         raffle winners' prizes         $0.00        $0.00
         consolation prizes           $170.00      $120.00
         expenses                      $89.99       $89.99
         proceeds                      $40.01       $90.01

    WHEN THE JACKPOT IS WON
    Week        Date  Chance  Exactly  Jackpot  Proceeds from      to
    4     2027-03-26    100%        1  $399.99         $40.01  $90.01

    """)
}

test "only the jackpot card is left" with scenarios {
  game = Game { ..thirteen_cards, blanks: 1, consolation: [Pile { cards: 1, prize: 500_00 }] }
  source =
    json_for(game, 100_00, [`{ "takings": 400, "prize": 0 }`, `{ "takings": 0, "prize": 500 }`])
  expect_report(source, """
    THE SEASON
    A deck of 3, with 1 jackpot card and 1 consolation card.
    The first draw is on 2027-03-05.
    On 2027-04-09 (week 6), drawing continues until someone wins.

    THE SEASON SO FAR
    Week        Date  Takings  Expected  Card paid  Jackpot  Proceeds
    1     2027-03-05  $400.00   $200.00      $0.00  $300.00   $140.00
    2     2027-03-12    $0.00   $400.00    $500.00  $300.00  -$370.00

    Takings so far are $400.00, against $600.00 expected.
    The deck now has 1 card, and $0.00 of consolation prizes.
    The next draw is on 2027-03-19 (week 3).

    PROCEEDS, WITH AN OPENING JACKPOT OF $100.00
                            Proceeds  Less the seed
    Lowest possible         -$190.00       -$290.00
    9 seasons in 10 reach   -$190.00       -$290.00
    Half of seasons reach   -$190.00       -$290.00
    1 season in 10 reaches  -$190.00       -$290.00
    Highest possible        -$190.00       -$290.00
    Average                 -$190.00       -$290.00

    The chance of an overall loss is 100% (exactly 1).
    That is OVER your limit of 10%.

    WHERE THE MONEY GOES
                                 Worst course  Best course
    Ends in week                            3            3
    In:  takings                      $800.00      $800.00
         seed money                   $100.00      $100.00
    Out: jackpot                      $500.00      $500.00
         raffle winners' prizes         $0.00        $0.00
         consolation prizes           $500.00      $500.00
         expenses                      $90.00       $90.00
         proceeds                    -$190.00     -$190.00

    WHEN THE JACKPOT IS WON
    Week        Date  Chance  Exactly  Jackpot  Proceeds from        to
    3     2027-03-19    100%        1  $500.00       -$190.00  -$190.00

    """)
}

test "a blank that's gone is named before a later mistake" with scenarios {
  consolation: List<Pile> = [Pile { cards: 3, prize: 20_00 }]
  source = json_for(Game { ..thirteen_cards, blanks: 1, consolation, final_week: 8 }, 100_00, [
    `{ "takings": 210 }`,
    `{ "called_off": true }`,
    `{ "takings": 190 }`,
    `{ "takings": 250, "prize": 75 }`,
  ])
  expect_refusal(
    source,
    "played: week 3 turns a losing card that pays $0.00, but the deck has none left",
  )
}

test "an entry for the final week is refused" with scenarios {
  source = json_for(Game { ..thirteen_cards, final_week: 4 }, 100_00, [
    `{ "takings": 210 }`,
    `{ "called_off": true }`,
    `{ "takings": 190, "prize": 20 }`,
    `{ "takings": 250 }`,
  ])
  expect_refusal(
    source,
    "played: week 4 can't be entered, since it's the final week, and that night ends the season",
  )
}

test "a called-off week with takings is refused" with scenarios {
  entries = [`{ "takings": 210 }`, `{ "called_off": true, "takings": 35 }`]
  source = json_for(thirteen_cards, 100_00, entries)
  expect_refusal(source, "played: week 2 was called off, so it can't have takings")
}

test "played weeks with no opening jackpot are refused" with scenarios {
  source = json_for(thirteen_cards, none, [`{ "takings": 210 }`])
  expect_refusal(source, "opening_jackpot: is needed once weeks have been played")
}

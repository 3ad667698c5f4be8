// The command line, the exit codes, and the messages about mistakes in a plan.
import server/scenarios { CommandResult, run_command, start_command }
import ./command { expect_refusal, with_tool }
import ./examples { example, example_report }
import ./games { json_for, plain_game, thirteen_cards }
import ./model { Game, Pile }

test "a plan comes from a file or from standard input" with scenarios {
  with_tool(() => {
    from_file = run_command("plan.json")
    expect from_file.stdout.contains("A deck of 54, with 1 jackpot card and 9 consolation cards.")
    expect run_command("-", input: example) == from_file
  })
}

test "the example's whole report" with scenarios {
  with_tool(() => {
    expect run_command("plan.json") == CommandResult { stdout: example_report.utf8_lossy() }
  })
}

test "a missing file is reported" with scenarios {
  name = each("x", "missing.json")
  with_tool(() => {
    expect run_command(name)
      == CommandResult { exit_code: 2, stderr: "jackpot: \"{name}\": no such file or folder\n" }
  })
}

test "a wrong command line is reported" with scenarios {
  with_tool(() => {
    expect run_command("") == CommandResult {
      exit_code: 2,
      stderr: "jackpot: too few arguments for PLAN: expected 1 (see --help)\n",
    }
  })
}

test "a report that nobody can read isn't passed off as written" with scenarios {
  with_tool(() => {
    command = start_command("-")
    command.close_output()
    command.type_bytes(example)
    command.close_input()
    expect command.wait_for_exit(1s) == 3
    expect command.stderr().starts_with("jackpot: the report is incomplete: ")
  })
}

// Mistakes in the JSON, or in its values.

test "a mistake in the plan is reported with its place" with scenarios {
  expect_refusal(
    example.replace("350", "-350"),
    "line 12: expenses.setup: must be from 0 to a trillion",
  )
}

test "a final date on another day of the week is refused" with scenarios {
  game = Game { ..plain_game, blanks: 12, limit: 50_000 }
  expect_refusal(
    json_for(game).replace("2027-03-26", "2027-03-27"),
    "line 7: dates: the final date must be on the same day of the week as the first",
  )
}

test "a misspelled name's line is given once" with scenarios {
  expect_refusal(
    example.replace("setup", "stup"),
    "line 12: stup isn't allowed here. Did you mean setup?",
  )
}

test "a syntax error's line is given once" with scenarios {
  (written, mistyped, reason) = each(
    ("54,", "54", "must be JSON, but has a syntax error at line 4, column 5"),
    (
      `"opening_jackpot": 500,`,
      `"opening_jackpot": 500, // seed`,
      "must be JSON, which doesn't allow comments, but has a '/' at line 20, column 27",
    ),
  )
  expect_refusal(example.replace(written, mistyped), reason)
}

test "a syntax error that's worded without its line still gets one" with scenarios {
  (source, message) = each(
    (`{ "deck" 54 }`, "line 1: must be JSON, but has a syntax error at byte 9"),
    ("\{\n\"deck\":", "line 2: must be JSON, but ends too soon"),
  )
  expect_refusal(source, message)
}

type Place = Int where 0 <= it <= example.size
type Cut = Int where 0 <= it <= 3

// These lead to mistakes in the syntax, in names and in values. Some could pass for a message's
// words.
const slips: List<Text> = [
  "",
  ",",
  "}",
  "\"",
  "\\",
  "\n",
  "x",
  "é",
  "-",
  "9",
  "null",
  "NaN",
  "// note",
  "/* note */",
  `"weekly": 1,`,
  `"line 3": 1,`,
  " at line 3, column 1",
]

type Slip = Int where 0 <= it < slips.size
type Layout = as_written | one_line | windows | cut_short

// The example, with `cut` bytes replaced by a slip.
fn mistyped(at: Place, cut: Cut, slip: Slip, layout: Layout) -> List<u8> {
  start = concat([example[..at], slips[slip]])
  whole = concat([start, example[min(at + cut, example.size)..]])
  match layout {
    :as_written => whole
    :one_line => whole.replace("\n", "")
    :windows => concat(["\u{feff}", whole.replace("\n", "\r\n")])
    :cut_short => start
  }
}

fn lines_named(message: Str) -> List<Int> {
  message.split_text("line ")
    .list()[1..]
    .filter_map(rest => rest[..rest.skip(0, ascii_set("0123456789"))].to_int())
}

test "whatever is mistyped, the message gives its line, and only once" (
  at: Place,
  cut: Cut,
  slip: Slip,
  layout: Layout,
) with scenarios {
  source = mistyped(at, cut, slip, layout)
  _ = Plan.parse(source) catch mistake {
    offset = mistake.offset else panic("a mistake in UTF-8 text has a place")
    line = 1 + source[..offset].count(byte => byte == '\n')
    with_tool(() => {
      refusal = run_command("-", input: source)
      expect refusal.exit_code == 1
      expect lines_named(refusal.stderr) == [line]
    })
  }
}

// Mistakes in the played weeks.

test "a mistake in the played weeks is reported with its week, and no report" with scenarios {
  played = `"played": [{ "takings": 712 }, { "takings": 650, "prize": 75 }], "opening_jackpot"`
  expect_refusal(
    example.replace(`"opening_jackpot"`, played),
    "played: week 2 turns a losing card that pays $75.00, but the deck has none left",
  )
}

test "a blank that's gone is named before a later mistake" with scenarios {
  consolation: List<Pile> = [Pile { cards: 3, prize: 20_00 }]
  source = json_for(Game { ..thirteen_cards, blanks: 1, consolation, final_week: 8 }, 100_00, [
    `{ "takings": 210 }`,
    `{ "called_off": true }`,
    `{ "takings": 190 }`,
    `{ "takings": 250, "prize": 75 }`,
  ])
  expect_refusal(
    source,
    "played: week 3 turns a losing card that pays $0.00, but the deck has none left",
  )
}

test "an entry for the final week is refused" with scenarios {
  source = json_for(Game { ..thirteen_cards, final_week: 4 }, 100_00, [
    `{ "takings": 210 }`,
    `{ "called_off": true }`,
    `{ "takings": 190, "prize": 20 }`,
    `{ "takings": 250 }`,
  ])
  expect_refusal(
    source,
    "played: week 4 can't be entered, since it's the final week, and that night ends the season",
  )
}

test "a drawn week without takings is refused" with scenarios {
  game = Game {
    ..plain_game,
    blanks: 10,
    consolation: [Pile { cards: 2, prize: 20_00 }],
    final_week: 6,
    limit: 50_000,
  }

  expect_refusal(
    json_for(game, 100_00, [`{ "takings": 110 }`, `{ "prize": 20 }`]),
    "played: week 2 needs its takings, unless it was called off",
  )
}

test "a called-off week with takings is refused" with scenarios {
  entries = [`{ "takings": 210 }`, `{ "called_off": true, "takings": 35 }`]
  source = json_for(thirteen_cards, 100_00, entries)
  expect_refusal(source, "played: week 2 was called off, so it can't have takings")
}

test "played weeks with no opening jackpot are refused" with scenarios {
  source = json_for(thirteen_cards, none, [`{ "takings": 210 }`])
  expect_refusal(source, "opening_jackpot: is needed once weeks have been played")
}

// These tests run the real main on a simulated machine.
import server/scenarios { CommandResult, run_command, start_command }

const example: [u8] = embed "../examples/queen-of-hearts.json"
const example_report: [u8] = embed "../examples/queen-of-hearts.txt"
const under_way: [u8] = embed "../examples/under-way.json"
const under_way_report: [u8] = embed "../examples/under-way.txt"

fn with_tool(scene: fn()) {
  scenarios.run(main, autostart: false, files: [("plan.json", example.utf8_lossy())], scene)
}

test "a plan comes from a file or from standard input" with scenarios {
  with_tool(() => {
    from_file = run_command("plan.json")
    expect from_file.stdout.contains("A deck of 54, with 1 jackpot card and 9 consolation cards.")
    expect run_command("-", input: example.utf8_lossy()) == from_file
  })
}

test "the example's whole report" with scenarios {
  with_tool(() => {
    expect run_command("plan.json") == CommandResult { stdout: example_report.utf8_lossy() }
  })
}

test "the whole report of a season that's under way" with scenarios {
  with_tool(() => {
    expect run_command("-", input: under_way)
      == CommandResult { stdout: under_way_report.utf8_lossy() }
  })
}

test "an empty list of played weeks changes nothing" with scenarios {
  source = example.replace(`"opening_jackpot"`, `"played": [], "opening_jackpot"`)
  with_tool(() => {
    expect run_command("-", input: source) == CommandResult { stdout: example_report.utf8_lossy() }
  })
}

test "a mistake in the plan is reported with its place" with scenarios {
  with_tool(() => {
    expect run_command("-", input: example.utf8_lossy().replace("350", "-350")) == CommandResult {
      exit_code: 1,
      stderr: "jackpot: line 12: expenses.setup: must be from 0 to a trillion\n",
    }
  })
}

test "a misspelled name's line is given once" with scenarios {
  with_tool(() => {
    expect run_command("-", input: example.utf8_lossy().replace("setup", "stup")).stderr
      == "jackpot: line 12: stup isn't allowed here. Did you mean setup?\n"
  })
}

test "a syntax error's line is given once" with scenarios {
  (written, mistyped, reason) = each(
    ("54,", "54", "must be JSON, but has a syntax error at line 4, column 5"),
    (
      `"opening_jackpot": 500,`,
      `"opening_jackpot": 500, // seed`,
      "must be JSON, which doesn't allow comments, but has a '/' at line 20, column 27",
    ),
  )
  with_tool(() => {
    expect run_command("-", input: example.utf8_lossy().replace(written, mistyped))
      == CommandResult { exit_code: 1, stderr: "jackpot: {reason}\n" }
  })
}

test "a syntax error that's worded without its line still gets one" with scenarios {
  (source, message) = each(
    (`{ "deck" 54 }`, "line 1: must be JSON, but has a syntax error at byte 9"),
    ("\{\n\"deck\":", "line 2: must be JSON, but ends too soon"),
  )
  with_tool(() => {
    expect run_command("-", input: source)
      == CommandResult { exit_code: 1, stderr: "jackpot: {message}\n" }
  })
}

type Place = Int where 0 <= it <= example.size
type Cut = Int where 0 <= it <= 3

// These lead to mistakes in the syntax, in names and in values. Some could pass for a message's
// words.
const slips: List<Text> = [
  "",
  ",",
  "}",
  "\"",
  "\\",
  "\n",
  "x",
  "é",
  "-",
  "9",
  "null",
  "NaN",
  "// note",
  "/* note */",
  `"weekly": 1,`,
  `"line 3": 1,`,
  " at line 3, column 1",
]

type Slip = Int where 0 <= it < slips.size
type Layout = as_written | one_line | windows | cut_short

// The example, with `cut` bytes replaced by a slip.
fn mistyped(at: Place, cut: Cut, slip: Slip, layout: Layout) -> List<u8> {
  start = concat([example[..at], slips[slip]])
  whole = concat([start, example[min(at + cut, example.size)..]])
  match layout {
    :as_written => whole
    :one_line => whole.replace("\n", "")
    :windows => concat(["\u{feff}", whole.replace("\n", "\r\n")])
    :cut_short => start
  }
}

fn lines_named(message: Str) -> List<Int> {
  message.split_text("line ")
    .list()[1..]
    .filter_map(rest => rest[..rest.skip(0, ascii_set("0123456789"))].to_int())
}

test "whatever is mistyped, the message gives its line, and only once" (
  at: Place,
  cut: Cut,
  slip: Slip,
  layout: Layout,
) with scenarios {
  source = mistyped(at, cut, slip, layout)
  _ = Plan.parse(source) catch mistake {
    offset = mistake.offset else panic("a mistake in UTF-8 text has a place")
    line = 1 + source[..offset].count(byte => byte == '\n')
    with_tool(() => {
      refusal = run_command("-", input: source)
      expect refusal.exit_code == 1
      expect lines_named(refusal.stderr) == [line]
    })
  }
}

test "a mistake in the played weeks is reported with its week, and no report" with scenarios {
  played = `"played": [{ "takings": 712 }, { "takings": 650, "prize": 75 }], "opening_jackpot"`
  with_tool(() => {
    expect run_command("-", input: example.replace(`"opening_jackpot"`, played)) == CommandResult {
      exit_code: 1,
      stderr: "jackpot: played: week 2 turns a losing card that pays $75.00, but the deck has none left\n",
    }
  })
}

test "a missing file is reported" with scenarios {
  with_tool(() => {
    expect run_command("x")
      == CommandResult { exit_code: 2, stderr: "jackpot: \"x\": no such file or folder\n" }
  })
}

test "a wrong command line is reported" with scenarios {
  with_tool(() => {
    expect run_command("") == CommandResult {
      exit_code: 2,
      stderr: "jackpot: too few arguments for PLAN: expected 1 (see --help)\n",
    }
  })
}

test "a report that nobody can read isn't passed off as written" with scenarios {
  with_tool(() => {
    command = start_command("-")
    command.close_output()
    command.type_bytes(example)
    command.close_input()
    expect command.wait_for_exit(1s) == 3
    expect command.stderr().starts_with("jackpot: the report is incomplete: ")
  })
}

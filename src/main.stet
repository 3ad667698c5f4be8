// The command: reads a plan, and prints its report. No other module does input or output.
import cli
import io
import json
import scan
import system
import ./plan { Plan }
import ./report

// Works out a charity's exact range of proceeds from a weekly find-the-card drawing.
data Options {
  plan: cli.FileOrDash,  // the season's plan, in JSON, or - for standard input
}

Options is cli.Cli { plan as "PLAN" }

table Failure  | exit_code: u8 {
  invalid_plan | 1
  unreadable   | 2
  output_lost  | 3
}

fn complain(failure: Failure, message: Str) -> u8 {
  io.report(failure.exit_code, "jackpot: {system.unquoted_line(message)}")
}

fn describe_mistake(source: [u8], mistake: json.Error) -> Text {
  // The reasons for an unknown name, and for most syntax errors, already give their line.
  reason = "{mistake.reason}"
  if reason.starts_with("line ") or reason.contains(" at line ") { return reason }

  var parts = List<Text>()
  if mistake.offset is some(offset) {
    parts.push("line {scan.position(source.utf8_lossy(), offset).line}")
  }

  if not mistake.path.is_empty() { parts.push(mistake.path) }
  parts.push(reason)
  parts.join(": ")
}

fn main() -> u8 {
  // It writes the report of the plan that was read, and exits with 0 only if all of it was written.
  claim before report.write(plan) { Plan.parse returned plan }
  claim before io.write_stdout(text) {
    any report.write(_) returned written { text == written.bytes }
  }

  claim if result == 0 {
    after Plan.parse(_) returned _ { io.write_stdout returned _ }
  }

  options = cli.read<Options>("jackpot") catch e { return cli.report(e) }
  source = io.reader_or_stdin(options.plan.path()).read_all() catch e {
    return complain(:unreadable, "{e}")
  }

  plan = Plan.parse(source) catch e { return complain(:invalid_plan, describe_mistake(source, e)) }
  text = report.write(plan) catch e { return complain(:invalid_plan, e.message()) }

  // A buffered print would end the program silently if the reader of a pipe has gone.
  io.write_stdout(text) catch e {
    return complain(:output_lost, "the report is incomplete: {e}")
  }

  0
}

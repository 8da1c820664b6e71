// The command: reads a situation as JSON, and prints the library's plan for it.
import cli
import io
import json
import system
import ./overbooking { Situation }
import ./report

// Decides who is upgraded and who is relocated when a hotel is overbooked. Reads the situation as
// JSON from FILE, or from standard input. Exits with 1 if a booking is unresolved.
data Options {
  file: cli.FileOrDash?,
  json: Bool,  // print every booking's outcome as JSON
}

Options is cli.Cli { file as "FILE" }

const some_unresolved: u8 = 1
const bad_input: u8 = 2
const output_lost: u8 = 3

fn read_situation(file: cli.FileOrDash?) -> Situation {
  // Reading is strict, since a misspelled "needs_accessible" would otherwise cost a guest the room.
  json.decode_strict<Situation>(io.reader_or_stdin(file?.path()).read_all())
}

fn report_error(exit_code: u8, message: Str) -> u8 {
  io.report(exit_code, "overbooked: {system.unquoted_line(message)}")
}

fn main() -> u8 {
  options = cli.read<Options>("overbooked") catch e { return cli.report(e) }
  situation = read_situation(options.file) catch e { return report_error(bad_input, "{e}") }
  plan = overbooking.resolve(situation) catch e { return report_error(bad_input, "{e}") }
  output = if options.json {
    "{json.pretty(json.encode(plan))}\n"
  } else {
    report.text(situation, plan)
  }

  io.with_stdout(print => print(output)) catch e {
    return report_error(output_lost, "the output is incomplete: {e}")
  }

  if plan.unresolved_count() > 0 { some_unresolved } else { 0 }
}

// The command that drives the library. It only reads the two files and prints the answer.
import cli
import io
import json
import system
import time { Date }
import ./family { Family }
import ./report { report_on }
import ./scheme { Scheme }
import ./wording { report_text }

// Decides who inherits a survivor's pension.
data Options {
  scheme: cli.File,
  family: cli.File,
  on: Date,    // the day to decide for, as YYYY-MM-DD
  json: Bool,  // print JSON
}

Options is cli.Cli { scheme as "SCHEME", family as "FAMILY", on as "--on DATE" }

type Refusal { exit_code: u8, message: Text }

fn read_input(file: cli.File) -> List<u8> {
  io.read(file.path()) catch e { fail Refusal { exit_code: 2, message: "{e}" } }
}

fn invalid(file: cli.File, why: Str) -> Refusal {
  Refusal { exit_code: 1, message: "{file.text()}: {why}" }
}

fn run(options: Options) {
  scheme_json = read_input(options.scheme)
  family_json = read_input(options.family)
  scheme = Scheme.from_json(scheme_json) catch e { fail invalid(options.scheme, "{e}") }
  family = Family.from_json(family_json) catch e { fail invalid(options.family, "{e}") }
  report = report_on(scheme, family, options.on) catch e { fail invalid(options.family, "{e}") }

  output = if options.json { json.pretty(json.encode(report)) + "\n" } else { report_text(report) }
  io.with_stdout(add => add(output)) catch e {
    fail Refusal { exit_code: 3, message: "the output is incomplete: {e}" }
  }
}

fn main() -> u8 {
  options = cli.read<Options>("pension") catch e { return cli.report(e) }
  run(options) catch refusal {
    return io.report(refusal.exit_code, "pension: {system.unquoted_line(refusal.message)}")
  }

  0
}

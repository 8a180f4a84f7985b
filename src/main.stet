// The command that drives the library. It only reads the two files and prints the answer.
import cli
import io
import json { Json }
import system
import time { Date }
import ./account { account_of }
import ./family { Family }
import ./report { report_on }
import ./scheme { Scheme }
import ./timeline { timeline_of }
import ./wording { account_text, report_text, timeline_text }

// Decides who inherits a survivor's pension.
data Options {
  json: Bool,  // print JSON
  command: Command,
}

type Command =
  | decide(scheme: cli.File, family: cli.File, Day)  // decide the pension for one day
  | timeline(scheme: cli.File, family: cli.File)  // list each day on which the shares change
  | account(scheme: cli.File, family: cli.File, LastDay)  // work out the money up to a day

data Day {
  on: Date,  // the day to decide for, as YYYY-MM-DD
}

data LastDay {
  through: Date,  // the last day to cover, as YYYY-MM-DD
}

Options is cli.Cli { command as "COMMAND" }
Day is cli.Cli { on as "--on DATE" }
LastDay is cli.Cli { through as "--through DATE" }

type Refusal { exit_code: u8, message: Text }

fn read_input(file: cli.File) -> List<u8> {
  io.read(file.path()) catch e { fail Refusal { exit_code: 2, message: "{e}" } }
}

fn invalid(file: cli.File, why: Str) -> Refusal {
  Refusal { exit_code: 1, message: "{file.text()}: {why}" }
}

fn read_scheme(file: cli.File) -> Scheme {
  source = read_input(file)
  Scheme.from_json(source) catch e { fail invalid(file, "{e}") }
}

fn read_family(file: cli.File) -> Family {
  source = read_input(file)
  Family.from_json(source) catch e { fail invalid(file, "{e}") }
}

fn json_text<T: Json>(value: T) -> Text { json.pretty(json.encode(value)) + "\n" }

fn answer(options: Options) -> Text {
  match options.command {
    :decide(scheme_file, family_file, day) => {
      scheme = read_scheme(scheme_file)
      family = read_family(family_file)
      report = report_on(scheme, family, day.on) catch e { fail invalid(family_file, "{e}") }
      if options.json { json_text(report) } else { report_text(report) }
    }
    :timeline(scheme_file, family_file) => {
      stages = timeline_of(read_scheme(scheme_file), read_family(family_file))
      if options.json { json_text(stages) } else { timeline_text(stages) }
    }
    :account(scheme_file, family_file, last) => {
      scheme = read_scheme(scheme_file)
      family = read_family(family_file)
      account = account_of(scheme, family, last.through) catch e {
        fail invalid(family_file, "{e}")
      }

      if options.json { json_text(account) } else { account_text(account) }
    }
  }
}

fn run(options: Options) {
  output = answer(options)
  io.with_stdout(add => add(output)) catch e {
    fail Refusal { exit_code: 3, message: "the output is incomplete: {e}" }
  }
}

fn main() -> u8 {
  options = cli.read<Options>("pension") catch e { return cli.report(e) }
  run(options) catch refusal {
    return io.report(refusal.exit_code, "pension: {system.unquoted_line(refusal.message)}")
  }

  0
}

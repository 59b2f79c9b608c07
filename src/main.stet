// The command line, and all that the program reads and prints.
import cli
import io
import system
import ./plan { Blocked }
import ./plant
import ./review
import ./syntax { Problem }
import ./template

// Checks plant settings that carry units, and exports the plain numbers that controllers expect.
data Options { command: Command }

type Command =
  | check(Inputs)  // check everything and print the review copy, without writing any file

data Inputs {
  settings: cli.File,  // the sections of settings
  template: cli.File,  // each controller's fields, units, roundings and limits
}

Options is cli.Cli { command as "COMMAND" }
Inputs is cli.Cli { settings as "SETTINGS", template as "TEMPLATE" }

type Failure = unreadable(Text) | unwritten(Text)

fn read_input(file: cli.File) -> Text {
  io.read_text(file.path()) catch e { fail Failure.unreadable(e.unquoted()) }
}

fn print_problems(inputs: Inputs, severity: Str, problems: [Problem]) {
  for problem in problems {
    file = if problem.source is :settings { inputs.settings } else { inputs.template }
    io.print_error("{file.path()}:{problem.line}: {severity}: {problem.message}")
  }
}

fn run(command: Command, inputs: Inputs) {
  (settings, in_settings) = plant.parse(read_input(inputs.settings))
  (blocks, in_template) = template.parse(read_input(inputs.template))
  unparsed = in_settings + in_template
  if not unparsed.is_empty() { fail Blocked { problems: unparsed } }

  made = plan.make(settings, blocks)
  print_problems(inputs, "warning", made.warnings)
  match command {
    :check(_) => io.write_stdout(review.text(made)) catch e {
      fail Failure.unwritten("the review is incomplete: {e.text()}")
    }
  }
}

fn report(exit_code: u8, message: Str) -> u8 {
  io.report(exit_code, "plantset: {system.unquoted_line(message)}")
}

fn main() -> u8 {
  options = cli.read<Options>("plantset") catch e { return cli.report(e) }
  :check(inputs) = options.command
  run(options.command, inputs) catch failure {
    return match failure {
      Blocked(blocked) => {
        print_problems(inputs, "error", blocked.problems)
        report(1, "the export is blocked by {blocked.problems.size.with_noun("error", "errors")}")
      }
      Failure(:unreadable(message)) => report(2, message)
      Failure(:unwritten(message)) => report(3, message)
    }
  }

  0
}

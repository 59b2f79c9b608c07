// The command line, and all that the program prints.
import cli
import error
import io
import printf
import system
import ./output
import ./plan { Blocked, Plan }
import ./plant
import ./review
import ./syntax { Problem }
import ./template

// Checks plant settings that carry units, and exports the plain numbers that controllers expect.
data Options { command: Command }

type Command =
  | check(Inputs)                // check everything and print the review copy, but write no file
  | export(Inputs, Destination)  // check everything, and write the controller files and the review

data Inputs {
  settings: cli.File,  // the sections of settings
  template: cli.File,  // each controller's fields, units, roundings and limits
}

data Destination {
  out: cli.File,  // a new or empty folder, or an earlier export to replace
}

Options is cli.Cli { command as "COMMAND" }
Inputs is cli.Cli { settings as "SETTINGS", template as "TEMPLATE" }
Destination is cli.Cli { out as "-o --out FOLDER" }

type Failure = unreadable(Text) | unwritten(Text)

// The program has one way to write, and uses it only after every check has passed.
claim never uses files except [files.read, output.save]
claim before output.save(_, _, _) { plan.make returned _ }

// A print that fails would end the program with a code of its own.
claim never uses Console except [cli.read, cli.report, io.write_stdout]

// What's saved is the plan for the two inputs, and every line of both could be read.
claim before output.save(saved, _, _) {
  last plant.parse returned (settings, in_settings)
    and last template.parse returned (blocks, in_template)
    and in_settings.is_empty()
    and in_template.is_empty()
    and any plan.make(planned, asked) returned made {
      identical(planned, settings) and identical(asked, blocks) and identical(made, saved)
    }
}

fn read_input(file: cli.File) -> Text {
  io.read_text(file.path()) catch e { fail Failure.unreadable(e.unquoted()) }
}

fn print_problems(inputs: Inputs, severity: Str, problems: [Problem]) {
  for problem in problems {
    file = if problem.file is :settings { inputs.settings } else { inputs.template }
    message = printf.replace_control_chars(problem.message)  // It may quote the file.
    io.print_error("{file.path()}:{problem.line}: {severity}: {message}")
  }
}

fn run(command: Command, inputs: Inputs) {
  claim if command is :check(_) { output.save never called }

  (settings, in_settings) = plant.parse(read_input(inputs.settings))
  (blocks, in_template) = template.parse(read_input(inputs.template))
  unparsed = in_settings + in_template
  if not unparsed.is_empty() { fail Blocked { problems: unparsed } }

  made = plan.make(settings, blocks)
  print_problems(inputs, "warning", made.warnings)
  match command {
    :check(_) => io.write_stdout(review.text(made)) catch e {
      fail Failure.unwritten("the review is incomplete: {e.unquoted()}")
    }
    :export(_, destination) => export(made, inputs, destination.out.path())
  }
}

fn export(made: Plan, inputs: Inputs, folder: Path) {
  // Once the export is in place, nothing turns it into a failure.
  claim if fails { output.save failed _ }

  output.save(made, folder, [inputs.settings.path(), inputs.template.path()]) catch failure {
    fail Failure.unwritten(match failure {
      output.InUse(:holds_input) => "won't replace {folder}, since it holds an input"
      output.InUse(:holds_other(name)) => "won't replace {folder}, since no export wrote its {name}"
      output.InUse(:holds_edited(name)) => "won't replace {folder}, since its {name} differs "
        + "from the review; remove that file to go on"
      review.Imitation(found) => "won't replace {folder}, since line {found.line} of its "
        + "{review.file_name} looks like a row or a heading that was added or changed"
      io.Error(e) => "can't export: {e.unquoted()}"
      error.Error(e) => "can't export: {e.operator_message()}"
    })
  }

  count = made.controllers.size.with_noun("controller file", "controller files")
  io.write_stdout("exported {count} and {review.file_name} to {folder}\n") catch e {
    io.print_error("plantset: exported, but the summary was lost: {e.unquoted()}")
  }
}

fn report(exit_code: u8, message: Str) -> u8 {
  io.report(exit_code, "plantset: {system.unquoted_line(message)}")
}

pub fn main() -> u8 {
  options = cli.read<Options>("plantset") catch e { return cli.report(e) }
  :check(inputs) | :export(inputs, _) = options.command
  run(options.command, inputs) catch failure {
    return match failure {
      Blocked(blocked) => {
        print_problems(inputs, "error", blocked.problems)
        report(1, "the export is blocked by {blocked.problems.size.with_noun("error", "errors")}")
      }
      Failure(:unreadable(message)) => report(2, message)
      Failure(:unwritten(message)) => report(3, message)
    }
  }

  0
}

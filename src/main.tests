// These tests run the real main on a simulated machine.
import tasks
import server/scenarios { CommandResult, run_command, write_file }

const example_settings: Str = embed "../example/station.settings"
const example_template: Str = embed "../example/station.template"
const example_review: Str = embed "../example/review.txt"

fn with_example(scene: fn()) {
  files: List<(Str, [u8])> = [("settings", example_settings), ("template", example_template)]
  scenarios.run(main, autostart: false, files: files, scene)
}

test "check prints the review copy" with scenarios {
  with_example(() => {
    expect run_command("check settings template") == CommandResult { stdout: example_review }
  })
}

test "lines that can't be read are reported for both files" with scenarios {
  with_example(() => {
    write_file("settings", "a = 1\nb = 2 bars")
    write_file("template", "[plc]\nA = a in")
    expect run_command("check settings template") == CommandResult {
      exit_code: 1,
      stderr: "settings:2: error: there's no unit named `bars`\n"
        + "template:2: error: expected a unit, but found the end of the line\n"
        + "plantset: the export is blocked by 2 errors\n",
    }
  })
}

test "a warning is printed and is in the review, but blocks nothing" with scenarios {
  with_example(() => {
    write_file("settings", "a = 1\nb = 2")
    write_file("template", "[plc]\nA = a")
    outcome = run_command("check settings template")
    expect outcome.exit_code == 0
    expect outcome.stderr == "settings:2: warning: no controller uses b\n"
    expect outcome.stdout.ends_with("\nWarnings\n\nline 2: no controller uses b\n")
  })
}

test "a file that can't be read is exit code 2" with scenarios {
  with_example(() => {
    expect run_command("check x template")
      == CommandResult { exit_code: 2, stderr: "plantset: x: no such file or folder\n" }
    write_file("latin1", [0xb0])
    expect run_command("check settings latin1").exit_code == 2
    expect run_command("check settings").exit_code == 2
  })
}

// Changes one character, or cuts the text there.
fn damaged(text: Str, position: u16, new_character: Char?) -> Text {
  index = Int(position) % text.size
  if new_character is some(c) { "{text[..index]}{c}{text[index + 1..]}" } else { text[..index] }
}

test "damaged input never crashes or hangs" (is_template: Bool, position: u16, character: Char?) {
  var settings_text: Text = example_settings, template_text: Text = example_template
  edit victim = if is_template { template_text } else { settings_text }
  victim = damaged(victim, position, character)
  _ = tasks.isolated(limits: tasks.Limits { cpu: :total(5s), memory: 1 << 28 }, () => {
    (settings, _) = plant.parse(settings_text)
    (blocks, _) = template.parse(template_text)
    review.text(plan.make(settings, blocks)).size catch _ { 0 }
  })
}

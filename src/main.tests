// What `check` prints, and inputs that it can't read. The other subjects are in end_to_end/.
import tasks
import server/scenarios { CommandResult, run_command, write_file }
import ./end_to_end/helpers {
  example_review, example_settings, example_template, expect_review, with_example,
}

test "check prints the review copy" with scenarios {
  expect_review(example_settings, example_template, example_review)
}

test "lines that can't be read are reported for both files" with scenarios {
  with_example(() => {
    write_file("settings", "a = 1\nb = 2 bars")
    write_file("template", "[plc]\nA = a in")
    expect run_command("check settings template") == CommandResult {
      exit_code: 1,
      stderr: "settings:2: error: there's no unit named `bars`\n"
        + "template:2: error: expected a unit, but found the end of the line\n"
        + "plantset: the export is blocked by 2 errors\n",
    }
  })
}

test "a comment can't hide what an editor shows as the next line" with scenarios {
  line_break = each("\r", "\u{b}", "\u{c}", "\u{85}", "\u{2028}", "\u{2029}")
  with_example(() => {
    write_file("settings", "p = 1\n[w] # a well{line_break}p = 2")
    write_file("template", "[plc for w]\nP = p # rated{line_break}Q = p, max 0")
    message = "this line has a line break that isn't LF or CR LF"
    expect run_command("check settings template") == CommandResult {
      exit_code: 1,
      stderr: "settings:2: error: {message}\n"
        + "template:2: error: {message}\n"
        + "plantset: the export is blocked by 2 errors\n",
    }
  })
}

test "a file's control characters don't reach the terminal" with scenarios {
  with_example(() => {
    write_file("settings", "a = \u{1b}[8m")
    outcome = run_command("check settings template")
    expect outcome.stderr.contains("[8m") and not outcome.stderr.contains("\u{1b}")
  })
}

test "a warning is printed and is in the review, but blocks nothing" with scenarios {
  with_example(() => {
    write_file("settings", "a = 1\nb = 2")
    write_file("template", "[plc]\nA = a")
    outcome = run_command("check settings template")
    expect outcome.exit_code == 0
    expect outcome.stderr == "settings:2: warning: no controller uses b\n"
    expect outcome.stdout.ends_with("\nWarnings\n\nline 2: no controller uses b\n")
  })
}

test "a file that can't be read is exit code 2" with scenarios {
  with_example(() => {
    expect run_command("check x template")
      == CommandResult { exit_code: 2, stderr: "plantset: x: no such file or folder\n" }
    write_file("latin1", [0xb0])
    expect run_command("check settings latin1").exit_code == 2
    expect run_command("check settings").exit_code == 2
  })
}

test "a long row keeps its unit, its rounding, its limits and its line" with scenarios {
  settings = """
    level = 55 %
    inflow = 101 t/h + 102 t/h + 103 t/h + 104 t/h + 105 t/h + 106 t/h + 107 t/h + 108 t/h + 109 t/h + 110 t/h + 111 t/h + 112 t/h
    steam = 18 %
    """
  fields = "[separator]\nLEVEL = level in %\nINFLOW = inflow in kg/s, round floor, min 0, max 1440 t/h\nSTEAM = steam in %, max 100"
  stdout = """
    Review copy from plantset

    == separator.conf, for the top level

    Field  Setting  Original  Converted  Exported  Unit  Rounding  Min  Max  From
    LEVEL  level    55 %             55        55  %     -         -    -    line 1
    INFLOW  inflow  101 t/h + 102 t/h + 103 t/h + 104 t/h + 105 t/h + 106 t/h + 107 t/h + 108 t/h + 109 t/h + 110 t/h + 111 t/h + 112 t/h  355  355  kg/s  floor  0  400 (1440 t/h)  line 2
    STEAM  steam    18 %             18        18  %     -         -    100  line 3

    """
  expect_review(settings, fields, stdout)
}

// Changes one character, or cuts the text there.
fn damaged(text: Str, position: u16, new_character: Char?) -> Text {
  index = Int(position) % text.size
  if new_character is some(c) { "{text[..index]}{c}{text[index + 1..]}" } else { text[..index] }
}

test "damaged input never crashes or hangs" (is_template: Bool, position: u16, character: Char?) {
  var settings_text: Text = example_settings, template_text: Text = example_template
  edit victim = if is_template { template_text } else { settings_text }
  victim = damaged(victim, position, character)
  _ = tasks.isolated(limits: tasks.Limits { cpu: :total(5s), memory: 1 << 28 }, () => {
    (settings, _) = plant.parse(settings_text)
    (blocks, _) = template.parse(template_text)
    review.text(plan.make(settings, blocks)).size catch _ { 0 }
  })
}

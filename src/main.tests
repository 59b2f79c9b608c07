// What `check` prints, and inputs that it can't read. The other subjects are in end_to_end/.
import sim
import tasks
import server/scenarios {
  CommandResult, check_all_or_nothing, check_concurrent, read_file, run_command, write_file,
}
import ./end_to_end/helpers {
  example_review, example_settings, example_template, expect_review, export_command, other_template,
  pump_differs, with_example, with_inputs,
}

test "check prints the review copy" with scenarios {
  expect_review(example_settings, example_template, example_review)
}

test "lines that can't be read are reported for both files" with scenarios {
  with_example(() => {
    write_file("settings", "a = 1\nb = 2 bars")
    write_file("template", "[plc]\nA = a in")
    expect run_command("check settings template") == CommandResult {
      exit_code: 1,
      stderr: "settings:2: error: there's no unit named `bars`\n"
        + "template:2: error: expected a unit, but found the end of the line\n"
        + "plantset: the export is blocked by 2 errors\n",
    }
  })
}

test "a comment can't hide what an editor shows as the next line" with scenarios {
  line_break = each("\r", "\u{b}", "\u{c}", "\u{85}", "\u{2028}", "\u{2029}")
  with_example(() => {
    write_file("settings", "p = 1\n[w] # a well{line_break}p = 2")
    write_file("template", "[plc for w]\nP = p # rated{line_break}Q = p, max 0")
    message = "this line has a line break that isn't LF or CR LF"
    expect run_command("check settings template") == CommandResult {
      exit_code: 1,
      stderr: "settings:2: error: {message}\n"
        + "template:2: error: {message}\n"
        + "plantset: the export is blocked by 2 errors\n",
    }
  })
}

test "a file's control characters don't reach the terminal" with scenarios {
  with_example(() => {
    write_file("settings", "a = \u{1b}[8m")
    outcome = run_command("check settings template")
    expect outcome.stderr.contains("[8m") and not outcome.stderr.contains("\u{1b}")
  })
}

test "a warning is printed and is in the review, but blocks nothing" with scenarios {
  with_example(() => {
    write_file("settings", "a = 1\nb = 2")
    write_file("template", "[plc]\nA = a")
    outcome = run_command("check settings template")
    expect outcome.exit_code == 0
    expect outcome.stderr == "settings:2: warning: no controller uses b\n"
    expect outcome.stdout.ends_with("\nWarnings\n\nline 2: no controller uses b\n")
  })
}

test "a file that can't be read is exit code 2" with scenarios {
  with_example(() => {
    expect run_command("check x template")
      == CommandResult { exit_code: 2, stderr: "plantset: x: no such file or folder\n" }
    write_file("latin1", [0xb0])
    expect run_command("check settings latin1").exit_code == 2
    expect run_command("check settings").exit_code == 2
  })
}

test "a long row keeps its unit, its rounding, its limits and its line" with scenarios {
  settings = """
    level = 55 %
    inflow = 101 t/h + 102 t/h + 103 t/h + 104 t/h + 105 t/h + 106 t/h + 107 t/h + 108 t/h + 109 t/h + 110 t/h + 111 t/h + 112 t/h
    steam = 18 %
    """
  fields = "[separator]\nLEVEL = level in %\nINFLOW = inflow in kg/s, round floor, min 0, max 1440 t/h\nSTEAM = steam in %, max 100"
  stdout = """
    Review copy from plantset

    == separator.conf, for the top level

    Field  Setting  Original  Converted  Exported  Unit  Rounding  Min  Max  From
    LEVEL  level    55 %             55        55  %     -         -    -    line 1
    INFLOW  inflow  101 t/h + 102 t/h + 103 t/h + 104 t/h + 105 t/h + 106 t/h + 107 t/h + 108 t/h + 109 t/h + 110 t/h + 111 t/h + 112 t/h  355  355  kg/s  floor  0  400 (1440 t/h)  line 2
    STEAM  steam    18 %             18        18  %     -         -    100  line 3

    """
  expect_review(settings, fields, stdout)
}

test "a folder that holds only my notes is left as it was" with scenarios {
  with_inputs("level = 55 %", "[tank]\nLEVEL = level in %", () => {
    write_file("out/notes.txt", "Load these on Monday.\n")
    expect run_command(export_command) == CommandResult {
      exit_code: 3,
      stderr: "plantset: won't replace out, since no export wrote its notes.txt\n",
    }

    expect read_file("out/notes.txt") == "Load these on Monday.\n"
    expect count_files(path => path.contains("out/")) == 1
    expect count_files_named("tank.conf") == 0 and count_files_named("review.txt") == 0
  })
}

// Changes one character, or cuts the text there.
fn damaged(text: Str, position: u16, new_character: Char?) -> Text {
  index = Int(position) % text.size
  if new_character is some(c) { "{text[..index]}{c}{text[index + 1..]}" } else { text[..index] }
}

test "damaged input never crashes or hangs" (is_template: Bool, position: u16, character: Char?) {
  var settings_text: Text = example_settings, template_text: Text = example_template
  edit victim = if is_template { template_text } else { settings_text }
  victim = damaged(victim, position, character)
  _ = tasks.isolated(limits: tasks.Limits { cpu: :total(5s), memory: 1 << 28 }, () => {
    (settings, _) = plant.parse(settings_text)
    (blocks, _) = template.parse(template_text)
    review.text(plan.make(settings, blocks)).size catch _ { 0 }
  })
}

test "export writes each controller's file and the review copy" with scenarios {
  with_example(() => {
    expect run_command(export_command)
      == CommandResult { stdout: "exported 4 controller files and review.txt to out\n" }
    expect read_file("out/wellhead-w1.conf") == "TRIP_PRESSURE=1347\nALARM_TEMP=2317\n"
    expect read_file("out/wellhead-w2.conf") == "TRIP_PRESSURE=1529\nALARM_TEMP=2239\n"
    expect read_file("out/separator.conf") == "INFLOW=62.7\nSTEAM=18\n"
    expect read_file("out/pump.conf") == "FLOW=890\nWARM_UP=216\n"
    expect read_file("out/review.txt") == example_review
  })
}

test "a blocked export writes nothing, and leaves the last one alone" with scenarios {
  with_example(() => {
    write_file("hot", example_settings.replace("450 degF", "550 degF").replace("14 barg", "9 barg"))
    expect run_command("export hot template --out out") == CommandResult {
      exit_code: 1,
      stderr: "template:3: error: ALARM_TEMP for [wells.w2]: 2794.4444... rounds to 2794, "
        + "which is above the maximum of 2600 (260 degC)\n"
        + "plantset: the export is blocked by 1 error\n",
    }

    expect read_file("out/wellhead-w1.conf") is none

    expect run_command(export_command).exit_code == 0
    expect run_command("export hot template --out out").exit_code == 1
    expect read_file("out/wellhead-w1.conf") == "TRIP_PRESSURE=1347\nALARM_TEMP=2317\n"
    expect read_file("out/review.txt") == example_review
  })
}

test "a new export leaves no file of the one before" with scenarios {
  with_example(() => {
    write_file("other", other_template)
    expect run_command(export_command).exit_code == 0
    expect run_command("export settings other --out out").exit_code == 0
    expect read_file("out/pump.conf") == "R=120\n"
    expect read_file("out/separator.conf") is none
  })
}

test "a folder with someone else's file isn't replaced" with scenarios {
  name = each("notes.txt", "mine.conf", "review.txt")
  with_example(() => {
    expect run_command(export_command).exit_code == 0
    write_file("out/{name}", "mine")
    outcome = run_command(export_command)
    expect outcome.exit_code == 3
    expect outcome.stderr.starts_with("plantset: won't replace out, since no export wrote its ")
    expect read_file("out/{name}") == "mine"
  })
}

test "a folder that no export made isn't replaced, even if its names are an export's"
    with scenarios {
  with_example(() => {
    write_file("out/pump.conf", "mine")
    if each(false, true) {
      write_file("out/review.txt", "My notes\n\n== pump.conf, by hand\n")
    }

    expect run_command(export_command) == CommandResult {
      exit_code: 3,
      stderr: "plantset: won't replace out, since no export wrote its pump.conf\n",
    }

    expect read_file("out/pump.conf") == "mine"
  })
}

test "a hand-written file is kept, even beside a review that names it" with scenarios {
  with_example(() => {
    write_file("out/pump.conf", "FLOW=750\nWARM_UP=200\n")
    write_file("out/review.txt", run_command("check settings template").stdout)
    expect run_command(export_command) == CommandResult { exit_code: 3, stderr: pump_differs }
    expect read_file("out/pump.conf") == "FLOW=750\nWARM_UP=200\n"
  })
}

test "a note or a byte-order mark in the review is replaced" with scenarios {
  noted: List<u8> = each(
    concat(["Checked by AB\n", example_review]),
    concat(["\u{feff}", example_review]),
    concat(["Checked by AB\n\u{feff}", example_review]),
    concat(["Checked by Bj", [0xf8], "rn, whose editor isn't UTF-8\n", example_review]),
    concat([example_review.replace("reinjection]\n", "reinjection]\nLoaded on Monday\n")]),
    concat([example_review.replace("\nWARM_UP", "\nAgreed with the data sheet\nWARM_UP")]),
  )
  with_example(() => {
    expect run_command(export_command).exit_code == 0
    write_file("out/review.txt", noted)
    expect run_command(export_command).exit_code == 0
    expect read_file("out/review.txt") == example_review
  })
}

test "among notes, only a file that was edited by hand stops an export" with scenarios {
  noted = """
    \u{feff}Checked by AB
    Review copy from plantset

    == pump.conf, for the top level
    Loaded on Monday

    Field  Setting  Original  Converted  Exported  Unit  Rounding  Min  Max  From
    FLOW   flow     20 kg/s          72        72  t/h   -         -    -    line 1
    Agreed with the data sheet
    LEVEL  level    55 %             55        55  %     -         -    -    line 2

    """
  fields = "[pump]\nFLOW = flow in t/h\nLEVEL = level in %"
  with_inputs("flow = 25 kg/s\nlevel = 55 %", fields, () => {
    write_file("out/review.txt", noted)
    write_file("out/pump.conf", "FLOW=70\nLEVEL=55\n")
    expect run_command(export_command) == CommandResult { exit_code: 3, stderr: pump_differs }
    expect read_file("out/pump.conf") == "FLOW=70\nLEVEL=55\n"

    if each(false, true) {
      write_file("out/pump.conf", "FLOW=72\nLEVEL=55\n")
    } else {
      scenarios.main_host().edit_disk((edit disk) => {
        disk.files.retain((path, _) => not path.ends_with("/pump.conf"))
      })
    }

    expect run_command(export_command)
      == CommandResult { stdout: "exported 1 controller file and review.txt to out\n" }
    expect read_file("out/pump.conf") == "FLOW=90\nLEVEL=55\n"
  })
}

test "a note can't make an edited file pass for an export's" with scenarios {
  (noted, edited) = each(
    (example_review.replace("\nWARM_UP", "\nNo longer used:\nWARM_UP"), "FLOW=890\n"),
    (
      example_review.replace("line 26\n", "line 26\nMODE  added  by  hand  5\n"),
      "FLOW=890\nWARM_UP=216\nMODE=5\n",
    ),
  )
  with_example(() => {
    expect run_command(export_command).exit_code == 0
    write_file("out/review.txt", noted)
    write_file("out/pump.conf", edited)
    expect run_command(export_command) == CommandResult { exit_code: 3, stderr: pump_differs }
    expect read_file("out/pump.conf") == edited
  })
}

// What someone may do to one of an export's files.
type Edit = rewrite(Text) | append(Char) | change_a_digit | cut_short | copy_from(ExportedFile)

table ExportedFile | path: Str {
  w1               | "out/wellhead-w1.conf"
  w2               | "out/wellhead-w2.conf"
  separator        | "out/separator.conf"
  pump             | "out/pump.conf"
}

fn ExportedFile.text(self) -> Text { read_file(@path) else panic("it was exported") }

fn Edit.apply(self, text: Str) -> Text {
  match self {
    :rewrite(other) => other
    :append(character) => "{text}{character}"
    :change_a_digit => text.replace("1", "4")
    :cut_short => text.first_bytes(text.size / 2)
    :copy_from(other) => other.text()
  }
}

// None of these imitates a row or a table's heading.
const plain_notes: List<Text> = [
  "",
  "Checked by AB",
  "\n  Agreed.\n",
  "== Checked ==",
  "== pump.conf, by hand",
  "Using",
  "Warnings",
  "FLOW=750",
  "line 4: ask CD",
  "Review copy from plantset, as signed",
  "Read.  Checked.  Agreed.  Signed.  Filed.  The pipeline is next.  AB",
]

type Note = usual(u8) | written(Text)

fn Note.text(self) -> Text {
  match self {
    :usual(number) => plain_notes[Int(number) % plain_notes.size]
    :written(words) => "AB: {words.words().list().join(" ")}"
  }
}

// Puts the note on a new line before that one, which may be just past the last.
fn with_note(text: Str, position: Int, note: Str) -> Text {
  var lines = text.lines()
  lines.insert(position % (lines.size + 1), note)
  lines.join("\n") + "\n"
}

fn expect_replaced_unless_edited(noted: Str, edits: Map<ExportedFile, Edit>) {
  expect run_command(export_command).exit_code == 0
  exported = ExportedFile.all.map(file => file.text())
  write_file("out/review.txt", noted)
  for file, change in edits { write_file(file.path, change.apply(file.text())) }

  edited = ExportedFile.all.map(file => file.text())
  write_file("other", other_template)
  outcome = run_command("export settings other --out out")
  if edited == exported {
    expect outcome.exit_code == 0
    expect read_file("out/review.txt") == run_command("check settings other").stdout
    expect read_file("out/pump.conf") == "R=120\n" and read_file("out/separator.conf") is none
  } else {
    expect outcome.exit_code == 3 and outcome.stderr.contains("differs from the review")
    expect ExportedFile.all.map(file => file.text()) == edited
    expect read_file("out/review.txt") == noted
  }
}

test "a folder is replaced just if each controller's file is as it was exported" (
  edits: Map<ExportedFile, Edit>,
  notes: List<(u8, Note)>,
  has_mark: Bool,
  is_crlf: Bool,
) with scenarios {
  var noted: Text = example_review
  for (position, note) in notes { noted = with_note(noted, position, note.text()) }
  if has_mark { noted = "\u{feff}{noted}" }
  if is_crlf { noted = noted.replace("\n", "\r\n") }
  with_example(() => expect_replaced_unless_edited(noted, edits))
}

test "a note can be between any two lines of the review, or at the end of any" with scenarios {
  (note, gap) = (each(plain_notes), each("\n", " ", "  "))
  noted = "{note}\n{example_review}".replace("\n", "{gap}{note}\n")
  with_example(() => expect_replaced_unless_edited(noted, Map()))
}

const two_fields = "[pump]\nFLOW = flow\nLEVEL = level"
const headings = "Field  Setting  Original  Converted  Exported  Unit  Rounding  Min  Max  From"
const flow_row = "FLOW   flow     70               70        70  -     -         -    -    line 1"

// None of these leaves just the tables that another export would have written.
const imitations: List<Text> = [
  "MODE  added  by  hand  5",
  "MODE  mode  5  5  5  -  -  -  -  line 3",
  flow_row,
  flow_row.replace("70", "72"),
  headings,
  "== mine.conf, for the top level",
  "== mine.conf, for the top level\n\nIt's empty for now.\n",
  "== pump.conf, for the top level\n\n{headings}\n{flow_row}",
  "Review copy from plantset\n\n== mine.conf, for the top level\n\n{headings}\n{flow_row}",
]

// What someone might leave in place of "FLOW=72\nLEVEL=55\n", or beside it.
const handwritten: List<Text> = [
  "",
  "FLOW=72\n",
  "LEVEL=55\n",
  "FLOW=70\n",
  "FLOW=70\nLEVEL=55\n",
  "# FLOW=72\nLEVEL=55\n",
  "FLOW=72\nLEVEL=55\nMODE=5\n",
  "FLOW=72\nFLOW=72\nLEVEL=55\n",
  "FLOW=72\nLEVEL=55\nFLOW=70\n",
]

fn expect_handwritten_files_kept(noted: Str) {
  write_file("out/review.txt", noted)
  for path in ["out/pump.conf", "out/mine.conf"] {
    for text in handwritten {
      write_file(path, text)
      expect run_command(export_command).exit_code == 3
      expect read_file(path) == text
    }

    write_file("out/pump.conf", "FLOW=72\nLEVEL=55\n")
  }
}

test "no file that was written by hand is lost to an imitation, wherever it is" with scenarios {
  (note, position) = (each(imitations), each(0..=7))
  with_inputs("flow = 72\nlevel = 55", two_fields, () => {
    fresh = run_command("check settings template").stdout
    expect_handwritten_files_kept(with_note(fresh, position, note))
  })
}

test "no file that was written by hand is lost to a note inside a line" with scenarios {
  flow = each("72", "72" + " + 0".repeat(30))
  hidden = each("Review", "== ", "Field", "FLOW", "flow", "LEVEL", "line 1", "line 2")
  with_inputs("flow = {flow}\nlevel = 55", two_fields, () => {
    fresh = run_command("check settings template").stdout
    expect_handwritten_files_kept(fresh.replace(hidden, each("# ", "OK  ", "  ") + hidden))
  })
}

test "no file that was cut short is lost to a note that breaks a row in two" with scenarios {
  level = each("55", "55" + " + 0".repeat(30))
  with_inputs("flow = 72\nlevel = {level}", two_fields, () => {
    fresh = run_command("check settings template").stdout
    write_file("out/pump.conf", "FLOW=72\n")
    for at in fresh.size - fresh.lines()[6].size..fresh.size {
      write_file("out/review.txt", "{fresh[..at]}\nNo longer used\n{fresh[at..]}")
      expect run_command(export_command).exit_code == 3
    }
  })
}

test "a note that imitates a row or a heading is refused by its line" with scenarios {
  note = each(flow_row, headings, "== mine.conf, for [w]\n\n{headings}")
  with_inputs("flow = 72\nlevel = 55", two_fields, () => {
    expect run_command(export_command).exit_code == 0
    write_file("out/review.txt", run_command("check settings template").stdout + note)
    expect run_command(export_command) == CommandResult {
      exit_code: 3,
      stderr: "plantset: won't replace out, since line 8 of its review.txt "
        + "looks like a row or a heading that was added or changed\n",
    }
  })
}

test "my own review.txt is kept, even if it quotes the title" with scenarios {
  mine = each("My notes\nReview copy from plantset\n", "Review copy from plantset is signed.\n")
  with_example(() => {
    write_file("out/review.txt", mine)
    expect run_command(export_command).exit_code == 3
    expect read_file("out/review.txt") == mine
  })
}

// This includes those in an export that isn't finished.
fn count_files(is_counted: fn(Str) -> Bool) -> Int {
  var count = 0
  scenarios.main_host()
    .edit_disk((edit disk) => { count = disk.files.count((path, _) => is_counted(path)) })

  count
}

fn count_files_named(name: Str) -> Int { count_files(path => path.ends_with("/{name}")) }

test "a file that's put in the folder while the new ones are written is kept" with scenarios {
  with_example(() => {
    expect run_command(export_command).exit_code == 0
    (path, stderr) = each(
      ("out/notes.txt", "plantset: won't replace out, since no export wrote its notes.txt\n"),
      ("out/pump.conf", pump_differs),
    )
    operation = each(1..=70)
    (outcome, was_writing) = sim.pause_at_file_operation(
      operation,
      1m,
      () => run_command(export_command),
      _ => {
        write_file(path, "mine")
        count_files_named("review.txt") == 1  // The new review is written last.
      },
    )

    if operation == 70 { expect was_writing == false }  // So no operation was left out.
    if was_writing == true {
      expect outcome == CommandResult { exit_code: 3, stderr }
      expect read_file(path) == "mine"
      expect count_files_named("pump.conf") == 1
    }
  })
}

test "an export never replaces its own input" with scenarios {
  with_example(() => {
    expect run_command(export_command).exit_code == 0
    write_file("out/pump.conf", example_settings)
    expect run_command("export out/pump.conf template --out out") == CommandResult {
      exit_code: 3,
      stderr: "plantset: won't replace out, since it holds an input\n",
    }

    expect run_command("export settings template --out settings").exit_code == 3
    expect read_file("settings") == example_settings
  })
}

test "whatever fails, the folder holds the old export or the new one" with scenarios {
  with_example(() => {
    write_file("other", other_template)
    if each(false, true) { expect run_command(export_command).exit_code == 0 }
    check_all_or_nothing("export settings other --out out")
  })
}

test "two exports at once act as if one ran after the other" with scenarios {
  with_example(() => {
    write_file("other", other_template)
    if each(false, true) { expect run_command(export_command).exit_code == 0 }
    check_concurrent(export_command, "export settings other --out out", busy: ["it's busy"])
  })
}

// Notes in an earlier review are replaced, and never vouch for a file that was edited by hand.
import server/scenarios { CommandResult, read_file, run_command, write_file }
import ./helpers {
  example_review, export_command, other_template, pump_differs, with_example, with_inputs,
}

// What someone may do to one of an export's files.
type Edit = rewrite(Text) | append(Char) | change_a_digit | cut_short | copy_from(ExportedFile)

table ExportedFile | path: Str {
  w1               | "out/wellhead-w1.conf"
  w2               | "out/wellhead-w2.conf"
  separator        | "out/separator.conf"
  pump             | "out/pump.conf"
}

fn ExportedFile.text(self) -> Text { read_file(@path) else panic("it was exported") }

fn Edit.apply(self, text: Str) -> Text {
  match self {
    :rewrite(other) => other
    :append(character) => "{text}{character}"
    :change_a_digit => text.replace("1", "4")
    :cut_short => text.first_bytes(text.size / 2)
    :copy_from(other) => other.text()
  }
}

// None of these imitates a row or a table's heading.
const plain_notes: List<Text> = [
  "",
  "Checked by AB",
  "\n  Agreed.\n",
  "== Checked ==",
  "== pump.conf, by hand",
  "Using",
  "Warnings",
  "FLOW=750",
  "line 4: ask CD",
  "Review copy from plantset, as signed",
  "Read.  Checked.  Agreed.  Signed.  Filed.  The pipeline is next.  AB",
]

type Note = usual(u8) | written(Text)

fn Note.text(self) -> Text {
  match self {
    :usual(number) => plain_notes[Int(number) % plain_notes.size]
    :written(words) => "AB: {words.words().list().join(" ")}"
  }
}

// Puts the note on a new line before that one, which may be just past the last.
fn with_note(text: Str, position: Int, note: Str) -> Text {
  var lines = text.lines()
  lines.insert(position % (lines.size + 1), note)
  lines.join("\n") + "\n"
}

fn expect_replaced_unless_edited(noted: Str, edits: Map<ExportedFile, Edit>) {
  expect run_command(export_command).exit_code == 0
  exported = ExportedFile.all.map(file => file.text())
  write_file("out/review.txt", noted)
  for file, change in edits { write_file(file.path, change.apply(file.text())) }

  edited = ExportedFile.all.map(file => file.text())
  write_file("other", other_template)
  outcome = run_command("export settings other --out out")
  if edited == exported {
    expect outcome.exit_code == 0
    expect read_file("out/review.txt") == run_command("check settings other").stdout
    expect read_file("out/pump.conf") == "R=120\n" and read_file("out/separator.conf") is none
  } else {
    expect outcome.exit_code == 3 and outcome.stderr.contains("differs from the review")
    expect ExportedFile.all.map(file => file.text()) == edited
    expect read_file("out/review.txt") == noted
  }
}

const two_fields = "[pump]\nFLOW = flow\nLEVEL = level"
const headings = "Field  Setting  Original  Converted  Exported  Unit  Rounding  Min  Max  From"
const flow_row = "FLOW   flow     70               70        70  -     -         -    -    line 1"

// None of these leaves just the tables that another export would have written.
const imitations: List<Text> = [
  "MODE  added  by  hand  5",
  "MODE  mode  5  5  5  -  -  -  -  line 3",
  flow_row,
  flow_row.replace("70", "72"),
  headings,
  "== mine.conf, for the top level",
  "== mine.conf, for the top level\n\nIt's empty for now.\n",
  "== pump.conf, for the top level\n\n{headings}\n{flow_row}",
  "Review copy from plantset\n\n== mine.conf, for the top level\n\n{headings}\n{flow_row}",
]

// What someone might leave in place of "FLOW=72\nLEVEL=55\n", or beside it.
const handwritten: List<Text> = [
  "",
  "FLOW=72\n",
  "LEVEL=55\n",
  "FLOW=70\n",
  "FLOW=70\nLEVEL=55\n",
  "# FLOW=72\nLEVEL=55\n",
  "FLOW=72\nLEVEL=55\nMODE=5\n",
  "FLOW=72\nFLOW=72\nLEVEL=55\n",
  "FLOW=72\nLEVEL=55\nFLOW=70\n",
]

fn expect_handwritten_files_kept(noted: Str) {
  write_file("out/review.txt", noted)
  for path in ["out/pump.conf", "out/mine.conf"] {
    for text in handwritten {
      write_file(path, text)
      expect run_command(export_command).exit_code == 3
      expect read_file(path) == text
    }

    write_file("out/pump.conf", "FLOW=72\nLEVEL=55\n")
  }
}

test "a note or a byte-order mark in the review is replaced" with scenarios {
  noted: List<u8> = each(
    concat(["Checked by AB\n", example_review]),
    concat(["\u{feff}", example_review]),
    concat(["Checked by AB\n\u{feff}", example_review]),
    concat(["Checked by Bj", [0xf8], "rn, whose editor isn't UTF-8\n", example_review]),
    concat([example_review.replace("reinjection]\n", "reinjection]\nLoaded on Monday\n")]),
    concat([example_review.replace("\nWARM_UP", "\nAgreed with the data sheet\nWARM_UP")]),
  )
  with_example(() => {
    expect run_command(export_command).exit_code == 0
    write_file("out/review.txt", noted)
    expect run_command(export_command).exit_code == 0
    expect read_file("out/review.txt") == example_review
  })
}

test "among notes, only a file that was edited by hand stops an export" with scenarios {
  noted = """
    \u{feff}Checked by AB
    Review copy from plantset

    == pump.conf, for the top level
    Loaded on Monday

    Field  Setting  Original  Converted  Exported  Unit  Rounding  Min  Max  From
    FLOW   flow     20 kg/s          72        72  t/h   -         -    -    line 1
    Agreed with the data sheet
    LEVEL  level    55 %             55        55  %     -         -    -    line 2

    """
  fields = "[pump]\nFLOW = flow in t/h\nLEVEL = level in %"
  with_inputs("flow = 25 kg/s\nlevel = 55 %", fields, () => {
    write_file("out/review.txt", noted)
    write_file("out/pump.conf", "FLOW=70\nLEVEL=55\n")
    expect run_command(export_command) == CommandResult { exit_code: 3, stderr: pump_differs }
    expect read_file("out/pump.conf") == "FLOW=70\nLEVEL=55\n"

    if each(false, true) {
      write_file("out/pump.conf", "FLOW=72\nLEVEL=55\n")
    } else {
      scenarios.main_host().edit_disk((edit disk) => {
        disk.files.retain((path, _) => not path.ends_with("/pump.conf"))
      })
    }

    expect run_command(export_command)
      == CommandResult { stdout: "exported 1 controller file and review.txt to out\n" }
    expect read_file("out/pump.conf") == "FLOW=90\nLEVEL=55\n"
  })
}

test "a note can't make an edited file pass for an export's" with scenarios {
  (noted, edited) = each(
    (example_review.replace("\nWARM_UP", "\nNo longer used:\nWARM_UP"), "FLOW=890\n"),
    (
      example_review.replace("line 26\n", "line 26\nMODE  added  by  hand  5\n"),
      "FLOW=890\nWARM_UP=216\nMODE=5\n",
    ),
  )
  with_example(() => {
    expect run_command(export_command).exit_code == 0
    write_file("out/review.txt", noted)
    write_file("out/pump.conf", edited)
    expect run_command(export_command) == CommandResult { exit_code: 3, stderr: pump_differs }
    expect read_file("out/pump.conf") == edited
  })
}

test "a folder is replaced just if each controller's file is as it was exported" (
  edits: Map<ExportedFile, Edit>,
  notes: List<(u8, Note)>,
  has_mark: Bool,
  is_crlf: Bool,
) with scenarios {
  var noted: Text = example_review
  for (position, note) in notes { noted = with_note(noted, position, note.text()) }
  if has_mark { noted = "\u{feff}{noted}" }
  if is_crlf { noted = noted.replace("\n", "\r\n") }
  with_example(() => expect_replaced_unless_edited(noted, edits))
}

test "a note can be between any two lines of the review, or at the end of any" with scenarios {
  (note, gap) = (each(plain_notes), each("\n", " ", "  "))
  noted = "{note}\n{example_review}".replace("\n", "{gap}{note}\n")
  with_example(() => expect_replaced_unless_edited(noted, Map()))
}

test "no file that was written by hand is lost to an imitation, wherever it is" with scenarios {
  (note, position) = (each(imitations), each(0..=7))
  with_inputs("flow = 72\nlevel = 55", two_fields, () => {
    fresh = run_command("check settings template").stdout
    expect_handwritten_files_kept(with_note(fresh, position, note))
  })
}

test "no file that was written by hand is lost to a note inside a line" with scenarios {
  flow = each("72", "72" + " + 0".repeat(30))
  hidden = each("Review", "== ", "Field", "FLOW", "flow", "LEVEL", "line 1", "line 2")
  with_inputs("flow = {flow}\nlevel = 55", two_fields, () => {
    fresh = run_command("check settings template").stdout
    expect_handwritten_files_kept(fresh.replace(hidden, each("# ", "OK  ", "  ") + hidden))
  })
}

test "no file that was cut short is lost to a note that breaks a row in two" with scenarios {
  level = each("55", "55" + " + 0".repeat(30))
  with_inputs("flow = 72\nlevel = {level}", two_fields, () => {
    fresh = run_command("check settings template").stdout
    write_file("out/pump.conf", "FLOW=72\n")
    for at in fresh.size - fresh.lines()[6].size..fresh.size {
      write_file("out/review.txt", "{fresh[..at]}\nNo longer used\n{fresh[at..]}")
      expect run_command(export_command).exit_code == 3
    }
  })
}

test "a note that imitates a row or a heading is refused by its line" with scenarios {
  note = each(flow_row, headings, "== mine.conf, for [w]\n\n{headings}")
  with_inputs("flow = 72\nlevel = 55", two_fields, () => {
    expect run_command(export_command).exit_code == 0
    write_file("out/review.txt", run_command("check settings template").stdout + note)
    expect run_command(export_command) == CommandResult {
      exit_code: 3,
      stderr: "plantset: won't replace out, since line 8 of its review.txt "
        + "looks like a row or a heading that was added or changed\n",
    }
  })
}

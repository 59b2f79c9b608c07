// Lists each file and each warning, or else each problem.
fn outcome(settings_text: Str, template_text: Str) -> List<Text> {
  (settings, unreadable) = plant.parse(settings_text)
  (blocks, wrong) = template.parse(template_text)
  expect unreadable.is_empty() and wrong.is_empty()
  made = make(settings, blocks) catch blocked {
    return blocked.problems.map(
      problem => "{problem.source.name}:{problem.line}: {problem.message}"
    )
  }

  made.controllers.map(controller => "{controller.file_name}: {controller.text()}")
    + made.warnings.map(warning => "warning:{warning.line}: {warning.message}")
}

const wells = "[w]\nflow = 10 kg/s\n[w.a]\n[w.b]\nflow = 72 t/h\n[w.b.valve]"

test "a block with a star makes a controller for each direct subsection" {
  expect outcome(
    wells,
    "[plc for w.*]\nF = flow in kg/s\nG = flow in t/h\n[all]\nB = w.b.flow in kg/s",
  ) == ["plc-a.conf: F=10\nG=36\n", "plc-b.conf: F=20\nG=72\n", "all.conf: B=20\n"]
}

test "one number outside its limits blocks every controller" {
  expect outcome(wells, "[plc for w.*]\nF = flow in kg/s, max 19")
    == ["template:2: F for [w.b]: 20 is above the maximum of 19"]
}

test "a mistake blocks the export even if no controller uses it" {
  expect outcome("a = 1\nb = 1 m + 1", "[plc]\nA = a")
    == ["settings:2: b: can't add a plain number to a length"]
}

test "a default that works in one section still has to work in each that exports it" {
  expect outcome("[w]\ntrip = rated\n[w.a]\nrated = 1\n[w.b]", "[plc for w.*]\nT = trip")
    == ["settings:2: trip in [w.b]: there's no setting named `rated`"]
}

test "a misspelled override is warned of" {
  expect outcome("[w]\nflow = rated\nrated = 1\n[w.a]\nflwo = 2", "[plc for w.a]\nF = flow")
    == ["plc.conf: F=1\n", "warning:5: no controller uses w.a.flwo"]
}

test "controllers need their sections, and names of their own" {
  template_text = "[a for x]\nN = n\n[b for w.*]\nN = n\n[plc]\nN = n\n[PLC for w]\nN = n"
  expect outcome("n = 1\n[w]", template_text) == [
    "template:1: the settings have no section [x]",
    "template:3: [w] has no subsections",
    "template:7: PLC.conf clashes with a file from line 5",
  ]
}

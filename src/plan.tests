import ./parsed_inputs { parse_both }

// Lists each file and each warning, or else each problem.
fn outcome(settings_text: Str, template_text: Str) -> List<Text> {
  (settings, blocks) = parse_both(settings_text, template_text)
  made = make(settings, blocks) catch blocked {
    return blocked.problems.map(problem => "{problem.file.name}:{problem.line}: {problem.message}")
  }

  made.controllers.map(controller => "{controller.file_name}: {controller.text()}")
    + made.warnings.map(warning => "warning:{warning.line}: {warning.message}")
}

const wells = "[w]\nflow = 10 kg/s\n[w.a]\n[w.b]\nflow = 72 t/h\n[w.b.valve]"

test "a block with a star makes a controller for each direct subsection" {
  expect outcome(
    wells,
    "[plc for w.*]\nF = flow in kg/s\nG = flow in t/h\n[all]\nB = w.b.flow in kg/s",
  ) == ["plc-a.conf: F=10\nG=36\n", "plc-b.conf: F=20\nG=72\n", "all.conf: B=20\n"]
}

test "a block's star takes in a subsection with no header, and one that only inherits" {
  expect outcome("[w]\nx = 1\n[w.a.v]\n[w.b]\n[w.b.v]\nx = 2", "[plc for w.*]\nX = x")
    == ["plc-a.conf: X=1\n", "plc-b.conf: X=1\n", "warning:6: no controller uses w.b.v.x"]
}

test "one number outside its limits blocks every controller" {
  expect outcome(wells, "[plc for w.*]\nF = flow in kg/s, max 19")
    == ["template:2: F for [w.b]: 20 is above the maximum of 19"]
}

test "a mistake blocks the export even if no controller uses it" {
  expect outcome("a = 1\nb = 1 m + 1", "[plc]\nA = a")
    == ["settings:2: b: can't add a plain number to a length"]
}

test "a default that works in one section still has to work in each that exports it" {
  expect outcome("[w]\ntrip = rated\n[w.a]\nrated = 1\n[w.b]", "[plc for w.*]\nT = trip")
    == ["settings:2: trip in [w.b]: there's no setting named `rated`"]
}

test "a misspelled override is warned of" {
  expect outcome("[w]\nflow = rated\nrated = 1\n[w.a]\nflwo = 2", "[plc for w.a]\nF = flow")
    == ["plc.conf: F=1\n", "warning:5: no controller uses w.a.flwo"]
}

test "a setting counts as used if a requirement needs it, but only where that holds" {
  settings = """
    n = 1
    [w]
    trip = rated - 1 bar
    require 1 barg < trip < design
    [w.a]
    air_pressure = 1 bara
    trip = w.trip - 1 bar
    rated = 9 bara
    design = 9 bara
    [w.spare]
    air_pressure = 1 bara
    rated = 8 bara
    """
  expect outcome(settings, "[plc]\nN = n") == [
    "plc.conf: N=1\n",
    "warning:11: no controller uses w.spare.air_pressure",
    "warning:12: no controller uses w.spare.rated",
  ]
}

test "the settings that a requirement totals count as used" {
  settings = "n = 1\nrequire sum(w.*.x) < 9\n[w]\nx = 1\n[w.a]\n[w.b]\nx = 2\n[w.b.v]\nx = 3"
  expect outcome(settings, "[plc]\nN = n")
    == ["plc.conf: N=1\n", "warning:9: no controller uses w.b.v.x"]
}

test "a total has to work even if no controller uses it" {
  expect outcome("n = 1\n[w]\nall = sum(w.*.x)\n[w.a]\nx = 1\n[w.b]", "[plc]\nN = n")
    == ["settings:3: all: [w.b] has no setting named `x`"]
}

test "a dotted name in the template never builds on a default" {
  settings = "[w]\nx = 5\np = x\n[w.a]\nx = 2\np = w.p + 1"
  expect outcome(settings, "[plc for w.a]\np = w.p\nQ = p, max w.p") == ["plc.conf: p=5\nQ=3\n"]
}

test "controllers need their sections, and names of their own" {
  template_text = "[a for x]\nN = n\n[b for w.*]\nN = n\n[plc]\nN = n\n[PLC for w]\nN = n"
  expect outcome("n = 1\n[w]", template_text) == [
    "template:1: the settings have no section [x]",
    "template:3: [w] has no subsections",
    "template:7: PLC.conf clashes with a file from line 5",
  ]
}

// Sections that are each inside the one before, and then one beside them.
table Part  | path: Str {
  all_wells | "w"
  hill      | "w.hill"
  well      | "w.hill.a"
  valve     | "w.hill.a.valve"
  other     | "w.b"
}

table Definition | text: Str {
  gauge          | "14 barg"
  from_input     | "x - 1 bar"
  needing_air    | "min(14 barg, 20 bara)"
  dividing       | "1 barg + 1 bar * 1 bar / (x - 0 barg)"
  built          | "w.p + 1 bar"
}

type Few = Int where 0 <= it <= 2
data Lines { p: Definition?, x: Few?, air: Few? }

// Gives the controller's file, or none if the export is blocked.
fn exported(sections: [Lines; 5], target: Part, extra: (Part, Text)?) -> Text? {
  var text = ""
  for index, part in Part.all {
    lines = sections[index]
    text.add("[{part.path}]\n")
    if lines.p is some(p) { text.add("p = {p.text}\n") }
    if lines.x is some(x) { text.add("x = {x} barg\n") }
    if lines.air is some(air) { text.add("air_pressure = {90 + air} kPaa\n") }
    if extra is some((owner, line)) and owner == part { text.add("{line}\n") }
  }

  (settings, blocks) = parse_both(text, "[plc for {target.path}]\nP = p in kPag, round floor")
  some(make(settings, blocks).controllers[0].text()) catch _ { none }
}

fn expect_naming_changes_nothing(sections: [Lines; 5]) {
  for index, part in Part.all {
    (parent, some(_)) = part.path.cut_last('.') else continue
    if sections[index].p is not none { continue }
    for target in Part.all {
      expect exported(sections, target, (part, "p = {parent}.p"))
        == exported(sections, target, none)
    }
  }
}

test "an override that only names its default exports the same as no override" (
  default_p: Definition,
  drawn: [Lines; 5],
) {
  var sections = drawn
  sections[0].p = default_p
  expect_naming_changes_nothing(sections)
}

test "naming a default changes nothing where only one section can work it out" {
  var sections = [Lines { p: none, x: none, air: none }; 5]
  sections[0].p = each(Definition.all)
  sections[4].x = 0
  sections[each(1..=3)] = Lines { p: none, x: 2, air: 1 }
  expect_naming_changes_nothing(sections)
}

// Headers in, around and beside [f.w], with the well that each one makes, if any.
table Header   | path: Str   | well: Str {
  field        | "f"         | ""
  wells        | "f.w"       | ""
  first        | "f.w.a"     | "f.w.a"
  first_valve  | "f.w.a.v"   | "f.w.a"
  first_motor  | "f.w.a.v.m" | "f.w.a"
  second       | "f.w.b"     | "f.w.b"
  second_valve | "f.w.b.v"   | "f.w.b"
  third        | "f.w.A"     | "f.w.A"
  beside       | "f.ww.a"    | ""
  outside      | "w.a"       | ""
}

type Function = sum | min | max

// The lines that go under a header: none, a flow, or in a well, one that only names the default.
type Flow = inherited | given(i8) | restated

// Each header is written in that order.
fn expect_total_as_modeled(
  headers: Map<Header, Flow>,
  default_flow: i8?,
  function: Function,
  others: (i8?, i8?),
) {
  var listed = "f.w.*.flow", flows = List<Int>()
  if others.0 is some(before) {
    listed = "{before}, {listed}"
    flows.push(before)
  }

  if others.1 is some(after) {
    listed = "{listed}, {after}"
    flows.push(after)
  }

  var text = "total = {function.name}({listed})\n", own = Map<Text, Int>(), all_wells = Set<Text>()
  if default_flow is some(flow) {
    text.add("flow = {flow}\n")
    own[""] = flow
  }

  has_default = default_flow is not none
    or headers.any((header, flow) => header is :field | :wells and flow is :given(_))
  var restated_count = 0
  for header, written in headers {
    text.add("[{header.path}]\n")
    if not header.well.is_empty() { all_wells.add(header.well) }
    if written is :restated and has_default and not header.well.is_empty() {
      text.add("flow = f.w.flow\n")
      if header.path != header.well { restated_count += 1 }
    }

    :given(flow) = written else continue
    text.add("flow = {flow}\n")
    own[header.path] = flow
  }

  found = outcome(text, "[plc]\nT = total")
  if all_wells.is_empty() {
    why = if headers.has(:wells) { "[f.w] has no subsections" } else { "there's no section [f.w]" }
    expect found == ["settings:1: total: {why}"]
    return
  }

  var used = Set<Text>()
  for well in all_wells {
    outward: List<Text> = [well, "f.w", "f", ""]
    owner = outward.first_where(path => own.has(path)) else {
      expect found == ["settings:1: total: [{well}] has no setting named `flow`"]
      return
    }

    used.add(owner)
    flows.push(own[owner])
  }

  for well in all_wells {
    is_declared = headers.any((header, _) => header.path == well)
    hides_a_flow = not own.has(well) and own.any((path, _) => path.starts_with("{well}."))
    if not is_declared or hides_a_flow {
      why = if is_declared { "only inherits `flow`" } else { "has no header" }
      expect found.size == 1 and found[0].starts_with("settings:1: total: [{well}] {why}")
      return
    }
  }

  total = match function {
    :sum => flows.sum()
    :min => flows.sorted()[0]
    :max => flows.sorted()[flows.size - 1]
  }

  expect found[0] == "plc.conf: T={total}\n"
  expect found[1..].size == own.size - used.size + restated_count  // The rest are warnings.
}

test "a total has each well once, or else blocks the export" (
  headers: Map<Header, Flow>,
  default_flow: i8?,
  function: Function,
  others: (i8?, i8?),
) {
  expect_total_as_modeled(headers, default_flow, function, others)
}

test "a total meets each way to write a well and the two sections inside it" {
  choices: List<Flow?> = [none, Flow.inherited, Flow.restated, Flow.given(7)]
  var headers = Map.of_pairs([(Header.second, Flow.given(3))])
  for header in [Header.first, Header.first_valve, Header.first_motor] {
    if choices[each(0..4)] is some(flow) { headers[header] = flow }
  }

  expect_total_as_modeled(headers, 1, :sum, (none, none))
}

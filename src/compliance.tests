import ./parsed_inputs { parse_both }
import ./plan

// Lists where each requirement holds or is skipped, or else each problem. The text begins on line
// 2, after a setting that gives the template something to export.
fn outcome(settings_text: Str, fields: Str = "[plc]\nN = n") -> List<Text> {
  (settings, blocks) = parse_both("n = 1\n{settings_text}", fields)
  made = plan.make(settings, blocks) catch blocked {
    return blocked.problems.map(
      problem => "{problem.line}: {problem.message.trim_prefix("the requirement ")}"
    )
  }

  made.requirements.flat_map(checked => checked.outcomes.map(each => {
    "{if each.verdict is :holds { "holds" } else { "skipped" }} in {settings.label(each.section)}"
  }))
}

test "a requirement applies in its section and those inside it, as headers first name them" {
  expect outcome("[w.b.v]\n[p]\n[w.a]\n[w.b.u]\n[w]\nrequire n == 1")
    == ["holds in [w]", "holds in [w.b]", "holds in [w.b.v]", "holds in [w.a]", "holds in [w.b.u]"]
}

test "each section where it's broken is reported, with its first comparison that fails" {
  text = "[w]\nrequire 1 m < x < 3 m < 2 * x\n[w.a]\nx = 1 m\n[w.b]\nx = 2 m\n[w.c]\nx = 400 cm"
  expect outcome(text) == [
    "3: is broken in [w.a]: `1 m < x` is false: its sides are 1 m and 1 m",
    "3: is broken in [w.c]: `x < 3 m` is false: its sides are 4 m and 3 m",
  ]
}

test "an inner requirement adds to an outer one" {
  expect outcome("require x < 5\n[w]\nx = 7\nrequire x < 9\nrequire x < 6") == [
    "2: is broken in [w]: `x < 5` is false: its sides are 7 and 5",
    "6: is broken in [w]: `x < 6` is false: its sides are 7 and 6",
  ]
}

test "each section uses its own air, and a dotted name has its own section's value" {
  text = "[w]\nair_pressure = 1 bara\np = 5 barg\n[w.a]\nair_pressure = 0.9 bara\np = w.p"
  expect outcome("{text}\nrequire p == 5 barg == 5.9 bara == w.p - 0.1 bar") == ["holds in [w.a]"]
}

test "a section is skipped if it lacks a name, even one that another setting needs" {
  expect outcome("[w]\ntrip = rated - 1\nrequire trip > 0\n[w.a]\nrated = 2\n[w.b]\ntrip = w.trip")
    == ["skipped in [w]", "holds in [w.a]", "skipped in [w.b]"]
  expect outcome("air_pressure = site\nrequire 1 barg < 2 barg\n[w]\nsite = 1 bara")
    == ["skipped in the top level", "holds in [w]"]
}

test "a section that lacks a name is skipped, whatever else is wrong there" {
  required = each("0 < x < y", "y > x > 0", "1 / x < y", "share < y", "y > share", "sum > 0")
  text = "require {required}\nshare = 1 / x\nsum = share + z\nz = y\n[a]\nx = 1\ny = 2\n[b]\nx = 0"
  expect outcome(text) == ["skipped in the top level", "holds in [a]", "skipped in [b]"]
}

test "a section lacks an air pressure only if a gauge pressure meets an absolute one" {
  text = "p = 5 barg\nlow = min(p, 9 bara)\n[w]\nair_pressure = 1 bara"
  for required in ["p < 9 bara", "5 barg < 9 bara", "low < 9 bara", "9 bara - p > 0 bar"] {
    expect outcome("require {required}\n{text}") == ["skipped in the top level", "holds in [w]"]
  }

  expect outcome("require p < 9 barg\n{text}") == ["holds in the top level", "holds in [w]"]
}

test "another section's lack of an air pressure is an error, and skips nothing" {
  limit = each("air_pressure = 1 bara\nlimit = 6 barg", "limit = 7 bara")
  text = "[a]\np = 5 barg\n[w]\nrequire a.p < limit\n[w.x]\nlimit = 6 barg\n[w.y]\n{limit}"
  expect outcome(text) == [
    "5: can't be checked in [w.y]: can't compare a gauge pressure with an absolute pressure; "
      + "the section with the gauge pressure has no air_pressure",
  ]
}

test "a requirement that's skipped everywhere is an error" {
  expect outcome("require x < desing\n[w]\nx = 1\ndesign = 2")
    == ["2: is skipped everywhere: [w] has no `desing`"]
  expect outcome("require 1 barg < 9 bara")
    == ["2: is skipped everywhere: the top level has no `air_pressure`"]
}

test "any other mistake is an error, even if the requirement holds in another section" {
  sections = "share = 1 / x\n[a]\nx = 1\n[b]\nx = 0"
  expect outcome("require 1 / x > 0\n{sections}")
    == ["2: can't be checked in [b]: division by zero"]
  expect outcome("require share > 0\n{sections}")
    == ["2: can't be checked in [b]: share, on line 3: division by zero"]
  expect outcome("[w]\ny = x\n[w.a]\nx = 1\n[p]\nrequire w.y > 0")
    == ["7: can't be checked in [p]: y in [w], on line 3: there's no setting named `x`"]
}

test "a mistake is one error, however many sections it spoils" {
  expect outcome("require a.x > 0\n[a]\n[b]\n[c]")
    == ["2: can't be checked in the top level, [a], [b] and 1 more: there's no setting named `a.x`"]
}

test "a section can't be skipped if it exports a setting that's named without dots" {
  text = "[w]\ntrip = 1\nrequire trip < design\n[w.a]\ndesign = 2\n[w.b]"
  for fields in ["[plc for w.*]\nT = trip", "[plc]\nT = w.b.trip"] {
    expect outcome(text, fields)
      == ["4: can't be skipped in [w.b]: `trip` is exported from there, but there's no `design`"]
  }

  listed: List<Text> = ["skipped in [w]", "holds in [w.a]", "skipped in [w.b]"]
  expect outcome(text, "[plc for w.b]\nT = w.a.trip\nN = n, max trip") == listed
  expect outcome(text.replace("require ", "require w.b."), "[plc for w.*]\nT = trip") == listed
}

test "a section is still skipped if only a limit, its air or another section leads to the name" {
  text = "[w]\nrequire trip < design\ntrip = 1 bara\n[w.a]\ndesign = 2 bara\n[w.b]\n"
  (lines, fields) = each(
    ("cap = trip\np = 1 bara", "[plc for w.b]\nP = p in bara, max cap"),
    ("air_pressure = trip\np = 1 barg", "[plc for w.b]\nP = p in bara"),
    ("p = w.trip", "[plc for w.b]\nP = p in bara"),
    ("p = trip\n[x]\np = w.b.p", "[plc for x]\nP = p in bara"),
  )
  expect outcome(text + lines, fields) == ["skipped in [w]", "holds in [w.a]", "skipped in [w.b]"]
}

test "a number stands for that many steps of its unit, from its controller's air" {
  text = "air_pressure = 1 bara\n[w]\nair_pressure = 0.93 bara\np = 5 barg\nrequire p >= 5 barg"
  expect outcome(text, "[plc]\nP = w.p in 0.5 barg, decimals 1, round floor\nQ = w.p in kPaa") == [
    "6: is broken in [w]: `p >= 5 barg` fails after rounding for P in plc.conf: "
      + "its sides are 5.9 bara and 5.93 bara",
  ]
}

test "rounding doesn't excuse exact values that fail" {
  expect outcome("x = 1.4\nrequire x <= 1", "[plc]\nX = x, round floor")
    == ["3: is broken in the top level: `x <= 1` is false: its sides are 1.4 and 1"]
}

test "the first comparison that fails is reported, even if it fails only after rounding" {
  expect outcome(
    "x = 0.4\nrequire 1 / x > 2 > 3",
    "[a]\nX = x, round floor\n[b]\nY = x, round floor",
  )
    == [
      "3: is broken in the top level: `1 / x > 2` fails after rounding for X in a.conf, "
        + "Y in b.conf: division by zero",
    ]
}

test "only a setting of the exported name is replaced, even if another is equal to it" {
  text = "x = 1.4\n[w]\ny = x\nrequire y == 1.4"
  expect outcome(text, "[plc]\nX = x, round floor\nW = w.x, round floor") == ["holds in [w]"]
}

test "a shared number counts however a section got that value, and past one that differs" {
  same = each("x = w.x", "x = 140 %", "x = 7 / 5", "x = w.a.x - 1")
  text = "[w]\nx = 1.4\n[w.a]\nx = 2.4\nrequire x > 1\n[w.a.v]\n{same}"
  expect outcome(text, "[plc for w]\nX = x, round floor") == [
    "6: is broken in [w.a.v]: `x > 1` fails after rounding for X in plc.conf: "
      + "its sides are 1 and 1",
  ]
}

test "a shared number doesn't count where the value is of another kind" {
  fields = "[plc]\nP = p in barg, round floor"
  expect outcome("p = 1.5 barg\n[w]\np = 1.5 bara\nrequire p > 1 bara", fields) == ["holds in [w]"]
  expect outcome("p = 1.5 barg\n[w]\nair_pressure = 1 bara\nrequire p > 1 barg", fields)
    == ["holds in [w]"]
}

test "a shared gauge number stands for the same pressure in a section with other air" {
  text = "air_pressure = 1 bara\np = 5.5 bara\n[w]\nair_pressure = 0.9 bara\nrequire p > 5 bara"
  expect outcome(text, "[plc]\nP = p in barg, round floor") == [
    "6: is broken in [w]: `p > 5 bara` fails after rounding for P in plc.conf: "
      + "its sides are 5 bara and 5 bara",
  ]
}

test "a message names each field that gives the value once, from the nearest section outward" {
  fields = "[a]\nX = x, round floor\n[b for w]\nX = x, round floor\n[c]\nX = w.v.x, round floor"
  expect outcome("x = 1.4\n[w.v]\nrequire x + w.x > 2", fields) == [
    "4: is broken in [w.v]: `x + w.x > 2` fails after rounding for X in c.conf, X in b.conf, "
      + "X in a.conf: its sides are 2 and 2",
  ]
}

test "a section's setting and the one around it each take a shared number on their own" {
  text = "[w]\nx = 1.5\n[w.a]\nrequire x == w.x"
  expect outcome(text, "[plc for w]\nLOW = x, round floor") == ["holds in [w.a]"]
  expect outcome(text, "[plc for w]\nLOW = x, round floor\nHIGH = x, round ceiling") == [
    "5: is broken in [w.a]: `x == w.x` fails after rounding for HIGH in plc.conf, "
      + "LOW in plc.conf: its sides are 2 and 1",
  ]
}

test "a setting that's named twice has one value at a time" {
  fields = "[plc for w]\nLOW = x, round floor\nHIGH = x, round ceiling"
  expect outcome("[w]\nx = 1.5\nrequire x + x == 2 * w.x", fields) == ["holds in [w]"]
}

test "a total has to hold for the numbers that the wells get, even one that they share" {
  text = "[w]\nx = 1.4\n[w.a]\n[w.b]\n[w.c]\nx = 1.2\n[p]\nrequire sum(w.*.x) <= 5"
  broken = "9: is broken in [p]: `sum(w.*.x) <= 5` fails after rounding for"
  expect outcome(text, "[plc for w.*]\nX = x, round floor") == ["holds in [p]"]
  expect outcome(text, "[plc for w.*]\nX = x, round ceiling")
    == ["{broken} X in plc-a.conf, X in plc-b.conf, X in plc-c.conf: its sides are 6 and 5"]
  expect outcome(text, "[plc for w]\nX = x, round ceiling")
    == ["{broken} X in plc.conf: its sides are 5.2 and 5"]
}

test "each side of a comparison can have starred names" {
  text = "[w.a]\nx = 1\ny = 7\n[w.b]\nx = 3\ny = 4\n[p]\nrequire max(w.*.x) < min(w.*.y)"
  expect outcome("{text} < sum(n, w.*.x, w.*.y) == 16") == ["holds in [p]"]
  expect outcome("{text} < sum(w.*.x)")
    == ["9: is broken in [p]: `min(w.*.y) < sum(w.*.x)` is false: its sides are 4 and 4"]
}

test "a well that lacks a starred setting is an error, and not a reason to skip" {
  expect outcome("[w]\nrequire sum(w.*.x) < 5\n[w.a]\nx = 1\n[w.b]")
    == ["3: can't be checked in [w], [w.a], [w.b]: [w.b] has no setting named `x`"]
  expect outcome("[w]\nx = y\nrequire sum(w.*.x) < 5\n[w.a]\ny = 1\n[w.b]")
    == ["4: can't be checked in [w], [w.a]: x in [w.b], on line 3: there's no setting named `y`"]
}

test "a requirement's starred name can't take in a group that has no total" {
  expect outcome("[p]\nrequire sum(w.*.x) < 5\n[w]\nx = 0\n[w.n]\n[w.n.a]\nx = 9") == [
    "3: can't be checked in [p]: [w.n] only inherits `x`, but [w.n.a] sets it; give [w.n] its own",
  ]
}

test "a setting that's named with and without a star has one value at a time" {
  fields = "[plc for w.a]\nLOW = x, round floor\nHIGH = x, round ceiling"
  expect outcome("[w]\nrequire x <= max(w.*.x)\n[w.a]\nx = 1.5\n[w.b]\nx = 1", fields)
    == ["skipped in [w]", "holds in [w.a]", "holds in [w.b]"]
}

test "the wells' numbers count toward a total's 1,000 combinations" {
  fields = "[plc for w.*]\nLOW = x, round floor\nHIGH = x, round ceiling"
  var text = "[p]\nrequire sum(w.*.x) < 99\n[w]\nx = 1.5\n"
  for n in 1..=9 { text.add("[w.s{n}]\n") }
  expect outcome(text, fields) == ["holds in [p]"]
  expect outcome("{text}[w.s10]", fields) == [
    "3: can't be checked in [p]: `sum(w.*.x) < 99` has more than 1,000 combinations "
      + "of exported values",
  ]
}

// Exports a setting of 1 as 1, 2, 3 and so on, and each of those twice.
fn stepped_fields(name: Str, count: Int) -> Text {
  var fields = "[{name}]\n"
  for step in 1..=count {
    fields.add("A{step} = {name} in {step}, round ceiling\n")
    fields.add("B{step} = {name} in {step}000 %, decimals 1, round ceiling\n")
  }

  fields
}

test "one comparison may have 1,000 combinations of different values, and no more" {
  ones = "[w]\nrequire a + b + c > 0\nrequire a + b > 0 < c"
  for (a, b, c) in [(10, 10, 10), (7, 11, 13)] {
    fields = (stepped_fields("a", a) + stepped_fields("b", b) + stepped_fields("c", c))
    found = outcome("a = 1\nb = 1\nc = 1\n{ones}", fields.replace("]", " for w]"))
    if a * b * c == 1000 {
      expect found == ["holds in [w]", "holds in [w]"]
    } else {
      expect found == [
        "6: can't be checked in [w]: `a + b + c > 0` has more than 1,000 combinations "
          + "of exported values",
      ]
    }
  }
}

test "shared values count toward the 1,000 with a section's own, and equal ones count once" {
  outer = stepped_fields("a", 10) + stepped_fields("b", 10) + stepped_fields("c", 10)
  text = "a = 1\nb = 1\nc = 1\n[w]\nrequire a + b + c > 0"
  expect outcome(text, "{outer}[own for w]\nA = a in 10, round ceiling") == ["holds in [w]"]
  expect outcome(text, "{outer}[own for w]\nA = a in 11, round ceiling") == [
    "6: can't be checked in [w]: `a + b + c > 0` has more than 1,000 combinations "
      + "of exported values",
  ]
}

// The model below judges a requirement by the numbers in the files that are exported without it.
table ModelSection | path: Str | label: Str {
  top              | ""        | "the top level"
  all_wells        | "w"       | "[w]"
  first            | "w.a"     | "[w.a]"
  valve            | "w.a.v"   | "[w.a.v]"
  second           | "w.b"     | "[w.b]"
}

// The section and those around it, nearest first.
fn ModelSection.outward(self) -> List<ModelSection> {
  ModelSection.all.filter(outer => @path.starts_with(outer.path)).reversed()
}

table Symbol | text: Str | lowest_sign: Int | highest_sign: Int {
  below      | "<"       | -1               | -1
  at_most    | "<="      | -1               | 0
  equal      | "=="      | 0                | 0
  at_least   | ">="      | 0                | 1
  above      | ">"       | 1                | 1
}

// The model counts pressures in tenths of a bar.
table ModelUnit | text: Str  | step: Int | is_gauge: Bool {
  tenths        | "0.1 barg" | 1         | true
  halves        | "50 kPag"  | 5         | true
  absolute      | "bara"     | 10        | false
}

type Name = alarm | trip
type Mode = floor | ceiling | nearest
type Tenths = Int where 0 <= it <= 12
type Air = Int where 9 <= it <= 10

data ModelField { section: ModelSection, name: Name, unit: ModelUnit, mode: Mode, is_dotted: Bool }

// A dotted field is in a controller for the top level, whose own settings have no dotted names.
fn ModelField.controller_section(self) -> ModelSection {
  if @is_dotted { :top } else { @section }
}

data ModelPlant {
  tenths: [[Tenths?; 2]; 5],    // Each section's own alarm and trip, above the air.
  airs: [Air?; 5] = [none; 5],  // Each section's own air pressure.
  symbol: Symbol,
  trip_section: ModelSection? = none,  // With this, the requirement names that trip with dots.
  fields: List<ModelField>,
}

fn ModelPlant.air(self, section: ModelSection) -> Int {
  section.outward().filter_map(outer => @airs[Int(outer)]).first() else 9
}

fn ModelPlant.settings_text(self) -> Text {
  var text = "n = 1\n"
  for section in ModelSection.all {
    if section != :top { text.add("[{section.path}]\n") }
    if section == :top or @airs[Int(section)] is not none {
      text.add("air_pressure = {@air(section)}0 kPaa\n")
    }

    for name in Name.all {
      if @tenths[Int(section)][Int(name)] is some(own) { text.add("{name.name} = {own}0 kPag\n") }
    }
  }

  text
}

fn ModelPlant.template_text(self) -> Text {
  var text = ""
  for at, field in @fields {
    path = field.section.path
    text.add(match (field.section, field.is_dotted) {
      (:top, _) => "[c{at}]\nX = "
      (_, true) => "[c{at}]\nX = {path}."
      (_, false) => "[c{at} for {path}]\nX = "
    })

    text.add("{field.name.name} in {field.unit.text}, round {field.mode.name}\n")
  }

  text + "[other]\nN = n"
}

fn ModelPlant.comparison(self) -> Text {
  trip = if @trip_section is some(named) { "{named.path}.trip" } else { "trip" }
  "alarm {@symbol.text} {trip}"
}

fn ModelPlant.files(self, required: Str) -> List<Text> {
  (settings, blocks) = parse_both("{required}\n{@settings_text()}", @template_text())
  plan.make(settings, blocks).controllers.map(controller => controller.text())
}

// This is counted from vacuum.
fn ModelPlant.exact(self, section: ModelSection, name: Name) -> Int? {
  in_force = section.outward().filter_map(outer => @tenths[Int(outer)][Int(name)])
  @air(section) + try in_force.first()
}

// The pressure that a field's controller reads in its file.
fn ModelPlant.received(self, files: [Text], at: Int) -> Int {
  field = @fields[at]
  number = files[at].trim_prefix("X=").trim().to_int() else panic("it has one whole number")
  zero = if field.unit.is_gauge { @air(field.controller_section()) } else { 0 }
  zero + number * field.unit.step
}

// The numbers that are exported from the section, or from one around it with the same exact value.
fn ModelPlant.counted(self, files: [Text], section: ModelSection, name: Name) -> List<Int> {
  sharing = section.outward().filter(outer => @exact(outer, name) == @exact(section, name))
  var found = List<Int>()
  for at, field in @fields {
    if field.name == name and sharing.has(field.section) { found.push(@received(files, at)) }
  }

  found
}

fn Symbol.accepts(self, alarm: Int, trip: Int) -> Bool {
  @lowest_sign <= (alarm - trip).sign() <= @highest_sign
}

// How each error begins.
fn ModelPlant.errors(self, files: [Text]) -> List<Text> {
  var errors = List<Text>(), skipped_count = 0
  for section in ModelSection.all {
    trip_section = @trip_section else section
    (some(alarm), some(trip)) = (@exact(section, :alarm), @exact(trip_section, :trip)) else {
      plain_names: List<Name> = if @trip_section is none { [:alarm, :trip] } else { [:alarm] }
      if @fields.any(field => field.section == section and plain_names.has(field.name)) {
        errors.push("can't be skipped in {section.label}")
      } else {
        skipped_count += 1
      }

      continue
    }

    var alarms = @counted(files, section, :alarm), trips = @counted(files, trip_section, :trip)
    if alarms.is_empty() { alarms.push(alarm) }
    if trips.is_empty() { trips.push(trip) }
    broken = "is broken in {section.label}: `{@comparison()}`"
    if not @symbol.accepts(alarm, trip) {
      errors.push("{broken} is false")
    } else if not alarms.all(left => trips.all(right => @symbol.accepts(left, right))) {
      errors.push("{broken} fails after rounding")
    }
  }

  if skipped_count == ModelSection.all.size { ["is skipped everywhere"] } else { errors }
}

// Leaves out the fields and the dotted name that don't name a setting.
fn ModelPlant.without_misnamed(self) -> ModelPlant {
  fields = @fields.filter(field => @exact(field.section, field.name) is not none)
  is_named = @trip_section is some(named) and named != :top and @exact(named, :trip) is not none
  ModelPlant { ..self, fields, trip_section: if is_named { @trip_section } else { none } }
}

fn expect_as_modeled(drawn: ModelPlant) {
  model = drawn.without_misnamed()
  files = model.files("")
  errors = model.errors(files)
  required_files = model.files("require {model.comparison()}") catch blocked {
    expect blocked.problems.size == errors.size
    for at, problem in blocked.problems {
      expect problem.line == 1 and problem.message.starts_with("the requirement {errors[at]}")
    }

    return
  }

  expect errors.is_empty() and required_files == files
}

test "a requirement blocks just the exports that break it, and changes no file" (
  drawn: ModelPlant,
) {
  expect_as_modeled(drawn)
}

test "each pair of roundings meets each relation, with values that are close or equal" {
  (symbol, trip) = (each(Symbol.all), each(3, 6, 7, 8, 11))
  alarm = ModelField {
    section: :first,
    name: :alarm,
    unit: :tenths,
    mode: :floor,
    is_dotted: false,
  }

  for alarm_mode in Mode.all {
    for trip_mode in Mode.all {
      fields: List<ModelField> = [
        alarm,
        ModelField { ..alarm, name: :trip },
        ModelField { ..alarm, unit: :halves, mode: alarm_mode },
        ModelField { ..alarm, name: :trip, unit: :absolute, mode: trip_mode, is_dotted: true },
      ]
      expect_as_modeled(ModelPlant {
        tenths: [[none, none], [7, none], [none, trip], [none, none], [none, none]],
        symbol,
        fields,
      })
    }
  }
}

test "a trip that's exported from each section meets an alarm in each, however it's overridden" {
  (source, alarmed) = (each(ModelSection.all), each(ModelSection.all))
  trip = ModelField { section: source, name: :trip, unit: :halves, mode: :floor, is_dotted: false }
  for overridden in ModelSection.all {
    // The same trip again, another one, other air, and both together, which cancel out.
    for (own_trip, own_air) in [(9, 9), (8, 9), (9, 10), (8, 10)] {
      var model = ModelPlant { tenths: [[none; 2]; 5], symbol: :below, fields: [trip] }
      model.tenths[0] = [0, 9]
      model.tenths[Int(alarmed)][Int(Name.alarm)] = 7
      model.tenths[Int(overridden)][Int(Name.trip)] = own_trip
      model.airs[Int(overridden)] = own_air
      expect_as_modeled(model)
      expect_as_modeled(ModelPlant { ..model, trip_section: alarmed })
    }
  }
}

// This knows nothing of which numbers count, and just reads the files.
test "no well gets an alarm at or above the one trip that the station shares" (
  alarms: [Tenths; 5],
  trip: Tenths,
  fields: List<ModelField>,
) {
  var model = ModelPlant { tenths: [[none; 2]; 5], symbol: :below, fields }
  for at, alarm in alarms {
    model.tenths[at][Int(Name.alarm)] = min(alarm, max(trip - 1, 0))
  }

  model.tenths[0][Int(Name.trip)] = trip
  for edit field in model.fields {
    if field.name is :trip and field.section != :top { field.section = :all_wells }
  }

  files = model.files("require alarm < trip") catch _ { return }
  for alarm_at, alarm_field in model.fields {
    if alarm_field.name is not :alarm or alarm_field.section is :top { continue }
    for trip_at, trip_field in model.fields {
      if trip_field.name is :trip {
        expect model.received(files, alarm_at) < model.received(files, trip_at)
      }
    }
  }
}

// Two wells whose settings are worked out from one another, and from each other's.
type Well = a | b
type Link = trip | first | second | third

type Term =
  | own(Link)
  | dotted(Well, Link)
  | starred(Link)
  | of_all_wells(Link)  // The value that [w] has, or the default if it's the setting's own name.

// A formula leaves out the terms that don't come before it, so that there's no circle.
data Links { defaults: Map<Link, Term>, overrides: Map<(Well, Link), List<Term>> }

fn Term.link(self) -> Link {
  :own(link) | :dotted(_, link) | :starred(link) | :of_all_wells(link) = self
  link
}

fn Term.text(self) -> Text {
  match self {
    :own(link) => link.name
    :dotted(well, link) => "w.{well.name}.{link.name}"
    :starred(link) => "sum(w.*.{link.name})"
    :of_all_wells(link) => "w.{link.name}"
  }
}

fn line_text(link: Link, terms: [Term], is_override: Bool) -> Text {
  kept = terms.filter(
    term => Int(term.link()) < Int(link) or (is_override and term == :of_all_wells(link))
  )
  "{link.name} = 0{kept.map(term => " + {term.text()}").join("")}\n"
}

// Only [w.a] has the design that the requirement needs.
fn Links.text(self, trip_of_b: Int) -> Text {
  var text = "[w]\nrequire trip < design\n"
  for link in Link.all {
    terms: List<Term> = if @defaults.get(link) is some(term) { [term] } else { [] }
    text.add(line_text(link, terms, false))
  }

  for well in Well.all {
    text.add(if well is :a { "[w.a]\ndesign = 9\n" } else { "[w.b]\ntrip = {trip_of_b}\n" })
    for (owner, link), terms in @overrides {
      if owner == well and link != :trip { text.add(line_text(link, terms, true)) }
    }
  }

  text
}

// The formulas only add, so a setting is worked out from the trip just if it changes with it.
fn expect_skipped_unless_the_trip_shows(links: Links, sent: Link) {
  fields = "[plc for w.b]\nX = {sent.name}\n[other for w.a]\nX = third"
  var files = List<Text>()
  for trip in [0, 1] {
    (settings, blocks) = parse_both(links.text(trip).replace("require", "#"), fields)
    files.push(plan.make(settings, blocks).controllers[0].text())
  }

  found = outcome(links.text(0), fields)
  if files[0] == files[1] {
    expect found == ["skipped in [w]", "holds in [w.a]", "skipped in [w.b]"]
  } else {
    expect found.size == 1 and found[0].starts_with("3: can't be skipped in [w.b]: `{sent.name}`")
  }
}

test "a well is skipped just if its trip has no bearing on what it exports" (links: Links) {
  for sent in Link.all { expect_skipped_unless_the_trip_shows(links, sent) }
}

test "a trip is followed through each kind of name, in each section" {
  terms: List<Term> = [
    :own(:first),
    :dotted(:a, :first),
    :dotted(:b, :first),
    :starred(:first),
    :of_all_wells(:first),
    :of_all_wells(:second),
  ]
  start = each(Term.own(:trip), Term.dotted(:b, :trip), Term.starred(:trip))
  for term in terms {
    links = Links {
      defaults: Map.of_pairs([(Link.first, start), (Link.second, Term.own(:first))]),
      overrides: Map.of_pairs([((Well.b, Link.second), List.filled(1, term))]),
    }

    expect_skipped_unless_the_trip_shows(links, :second)
  }
}

import ./plan
import ./template

// Lists where each requirement holds or is skipped, or else each problem. The text begins on line
// 2, after a setting that gives the template something to export.
fn outcome(settings_text: Str, fields: Str = "[plc]\nN = n") -> List<Text> {
  (settings, unreadable) = plant.parse("n = 1\n{settings_text}")
  (blocks, wrong) = template.parse(fields)
  expect unreadable.is_empty() and wrong.is_empty()
  made = plan.make(settings, blocks) catch blocked {
    return blocked.problems.map(
      problem => "{problem.line}: {problem.message.trim_prefix("the requirement ")}"
    )
  }

  made.requirements.flat_map(checked => checked.outcomes.map(each => {
    "{if each.verdict is :holds { "holds" } else { "skipped" }} in {settings.label(each.section)}"
  }))
}

test "a requirement applies in its section and those inside it, as headers first name them" {
  expect outcome("[w.b.v]\n[p]\n[w.a]\n[w.b.u]\n[w]\nrequire n == 1")
    == ["holds in [w]", "holds in [w.b]", "holds in [w.b.v]", "holds in [w.a]", "holds in [w.b.u]"]
}

test "each section where it's broken is reported, with its first comparison that fails" {
  text = "[w]\nrequire 1 m < x < 3 m < 2 * x\n[w.a]\nx = 1 m\n[w.b]\nx = 2 m\n[w.c]\nx = 400 cm"
  expect outcome(text) == [
    "3: is broken in [w.a]: `1 m < x` is false: its sides are 1 m and 1 m",
    "3: is broken in [w.c]: `x < 3 m` is false: its sides are 4 m and 3 m",
  ]
}

test "an inner requirement adds to an outer one" {
  expect outcome("require x < 5\n[w]\nx = 7\nrequire x < 9\nrequire x < 6") == [
    "2: is broken in [w]: `x < 5` is false: its sides are 7 and 5",
    "6: is broken in [w]: `x < 6` is false: its sides are 7 and 6",
  ]
}

test "each section uses its own air, and a dotted name has its own section's value" {
  text = "[w]\nair_pressure = 1 bara\np = 5 barg\n[w.a]\nair_pressure = 0.9 bara\np = w.p"
  expect outcome("{text}\nrequire p == 5 barg == 5.9 bara == w.p - 0.1 bar") == ["holds in [w.a]"]
}

test "a section is skipped if it lacks a name, even one that another setting needs" {
  expect outcome("[w]\ntrip = rated - 1\nrequire trip > 0\n[w.a]\nrated = 2\n[w.b]\ntrip = w.trip")
    == ["skipped in [w]", "holds in [w.a]", "skipped in [w.b]"]
  expect outcome("air_pressure = site\nrequire 1 barg < 2 barg\n[w]\nsite = 1 bara")
    == ["skipped in the top level", "holds in [w]"]
}

test "a section that lacks a name is skipped, whatever else is wrong there" {
  required = each("0 < x < y", "y > x > 0", "1 / x < y", "share < y", "y > share", "sum > 0")
  text = "require {required}\nshare = 1 / x\nsum = share + z\nz = y\n[a]\nx = 1\ny = 2\n[b]\nx = 0"
  expect outcome(text) == ["skipped in the top level", "holds in [a]", "skipped in [b]"]
}

test "a section lacks an air pressure only if a gauge pressure meets an absolute one" {
  text = "p = 5 barg\nlow = min(p, 9 bara)\n[w]\nair_pressure = 1 bara"
  for required in ["p < 9 bara", "5 barg < 9 bara", "low < 9 bara", "9 bara - p > 0 bar"] {
    expect outcome("require {required}\n{text}") == ["skipped in the top level", "holds in [w]"]
  }

  expect outcome("require p < 9 barg\n{text}") == ["holds in the top level", "holds in [w]"]
}

test "another section's lack of an air pressure is an error, and skips nothing" {
  limit = each("air_pressure = 1 bara\nlimit = 6 barg", "limit = 7 bara")
  text = "[a]\np = 5 barg\n[w]\nrequire a.p < limit\n[w.x]\nlimit = 6 barg\n[w.y]\n{limit}"
  expect outcome(text) == [
    "5: can't be checked in [w.y]: can't compare a gauge pressure with an absolute pressure; "
      + "the section with the gauge pressure has no air_pressure",
  ]
}

test "a requirement that's skipped everywhere is an error" {
  expect outcome("require x < desing\n[w]\nx = 1\ndesign = 2")
    == ["2: is skipped everywhere: [w] has no `desing`"]
  expect outcome("require 1 barg < 9 bara")
    == ["2: is skipped everywhere: the top level has no `air_pressure`"]
}

test "any other mistake is an error, even if the requirement holds in another section" {
  sections = "share = 1 / x\n[a]\nx = 1\n[b]\nx = 0"
  expect outcome("require 1 / x > 0\n{sections}")
    == ["2: can't be checked in [b]: division by zero"]
  expect outcome("require share > 0\n{sections}")
    == ["2: can't be checked in [b]: share, on line 3: division by zero"]
  expect outcome("[w]\ny = x\n[w.a]\nx = 1\n[p]\nrequire w.y > 0")
    == ["7: can't be checked in [p]: y in [w], on line 3: there's no setting named `x`"]
}

test "a mistake is one error, however many sections it spoils" {
  expect outcome("require a.x > 0\n[a]\n[b]\n[c]")
    == ["2: can't be checked in the top level, [a], [b] and 1 more: there's no setting named `a.x`"]
}

test "a section can't be skipped if it exports a setting that's named without dots" {
  text = "[w]\ntrip = 1\nrequire trip < design\n[w.a]\ndesign = 2\n[w.b]"
  for fields in ["[plc for w.*]\nT = trip", "[plc]\nT = w.b.trip"] {
    expect outcome(text, fields)
      == ["4: can't be skipped in [w.b]: `trip` is exported from there, but there's no `design`"]
  }

  listed: List<Text> = ["skipped in [w]", "holds in [w.a]", "skipped in [w.b]"]
  expect outcome(text, "[plc for w.b]\nT = w.a.trip\nN = n, max trip") == listed
  expect outcome(text.replace("require ", "require w.b."), "[plc for w.*]\nT = trip") == listed
}

test "a number stands for that many steps of its unit, from its controller's air" {
  text = "air_pressure = 1 bara\n[w]\nair_pressure = 0.93 bara\np = 5 barg\nrequire p >= 5 barg"
  expect outcome(text, "[plc]\nP = w.p in 0.5 barg, decimals 1, round floor\nQ = w.p in kPaa") == [
    "6: is broken in [w]: `p >= 5 barg` fails after rounding for P in plc.conf: "
      + "its sides are 5.9 bara and 5.93 bara",
  ]
}

test "rounding doesn't excuse exact values that fail" {
  expect outcome("x = 1.4\nrequire x <= 1", "[plc]\nX = x, round floor")
    == ["3: is broken in the top level: `x <= 1` is false: its sides are 1.4 and 1"]
}

test "the first comparison that fails is reported, even if it fails only after rounding" {
  expect outcome(
    "x = 0.4\nrequire 1 / x > 2 > 3",
    "[a]\nX = x, round floor\n[b]\nY = x, round floor",
  )
    == [
      "3: is broken in the top level: `1 / x > 2` fails after rounding for X in a.conf, "
        + "Y in b.conf: division by zero",
    ]
}

test "only the very setting that's exported, from its own section, is replaced" {
  text = "x = 1.4\n[w]\ny = x\nrequire y == 1.4\n[v]\nrequire x == 1.4"
  expect outcome(text, "[plc]\nX = x, round floor\nW = w.x, round floor")
    == ["holds in [w]", "holds in [v]"]
}

test "a setting that's named twice has one value at a time" {
  fields = "[plc for w]\nLOW = x, round floor\nHIGH = x, round ceiling"
  expect outcome("[w]\nx = 1.5\nrequire x + x == 2 * w.x", fields) == ["holds in [w]"]
}

// Exports a setting of 1 as 1, 2, 3 and so on, and each of those twice.
fn stepped_fields(name: Str, count: Int) -> Text {
  var fields = "[{name}]\n"
  for step in 1..=count {
    fields.add("A{step} = {name} in {step}, round ceiling\n")
    fields.add("B{step} = {name} in {step}000 %, decimals 1, round ceiling\n")
  }

  fields
}

test "one comparison may have 1,000 combinations of different values, and no more" {
  ones = "[w]\nrequire a + b + c > 0\nrequire a + b > 0 < c"
  for (a, b, c) in [(10, 10, 10), (7, 11, 13)] {
    fields = (stepped_fields("a", a) + stepped_fields("b", b) + stepped_fields("c", c))
    found = outcome("a = 1\nb = 1\nc = 1\n{ones}", fields.replace("]", " for w]"))
    if a * b * c == 1000 {
      expect found == ["holds in [w]", "holds in [w]"]
    } else {
      expect found == [
        "6: can't be checked in [w]: `a + b + c > 0` has more than 1,000 combinations "
          + "of exported values",
      ]
    }
  }
}

// Starred names in sum, min and max.
import server/scenarios { read_file, run_command }
import ./helpers {
  example_settings, example_template, expect_blocked, expect_review, export_command, with_inputs,
}

test "a total takes in each direct subsection, with its own flow or the default" with scenarios {
  settings = """
    [sep]
    inflow = sum(wells.*.flow)
    [wells]
    flow = 30 kg/s
    [wells.w1]
    flow = 125 t/h
    [wells.w1.valve]
    [wells.w2]
    flow = 28 kg/s
    [wells.w3]
    """
  fields = """
    [separator for sep]
    INFLOW = inflow in kg/s, decimals 1, round nearest
    """
  stdout = """
    Review copy from plantset

    == separator.conf, for [sep]

    Field   Setting  Original             Converted  Exported  Unit  Rounding  Min  Max  From
    INFLOW  inflow   sum(wells.*.flow)  92.72222...      92.7  kg/s  nearest   -    -    line 2

    Using
      flow in [wells.w1]  125 t/h  line 6
      flow in [wells.w2]  28 kg/s  line 9
      flow in [wells.w3]  30 kg/s  line 4, inherited from [wells]

    """
  expect_review(settings, fields, stdout)
}

test "a well that's added to the example is in the separator's inflow" with scenarios {
  third_well = "[wells.w3]\ndesign_pressure = 15 barg\nflow = 5 kg/s"
  with_inputs(example_settings + third_well, example_template, () => {
    expect run_command(export_command).exit_code == 0
    expect read_file("out/separator.conf") == "INFLOW=67.7\nSTEAM=18\n"
  })
}

test "min and max take a starred name, beside other values or alone" with scenarios {
  settings = """
    [field.wells.w2]
    design = 230 psig
    temp = 470 degF
    [field.wells.w1]
    design = 17 barg
    temp = 240 degC
    [header]
    limit = min(field.wells.*.design, 16 barg)
    hottest = max(field.wells.*.temp)
    """
  fields = """
    [header for header]
    LIMIT = limit in kPag, round floor
    HOTTEST = hottest in degC, round ceiling
    """
  stdout = """
    Review copy from plantset

    == header.conf, for [header]

    Field    Setting  Original                               Converted  Exported  Unit  Rounding  Min  Max  From
    LIMIT    limit    min(field.wells.*.design, 16 barg)  1585.7941...      1585  kPag  floor     -    -    line 8
    HOTTEST  hottest  max(field.wells.*.temp)              243.3333...       244  degC  ceiling   -    -    line 9

    Using
      design in [field.wells.w2]  230 psig  line 2
      design in [field.wells.w1]  17 barg   line 5
      temp in [field.wells.w2]    470 degF  line 3
      temp in [field.wells.w1]    240 degC  line 6

    """
  expect_review(settings, fields, stdout)
}

test "a total is of the wells' exact values, and is rounded once" with scenarios {
  settings = """
    [wells]
    steam = flow * 20 %
    [wells.w1]
    flow = 32 kg/s
    [wells.w2]
    flow = 27 kg/s
    [sep]
    sum = 3.6 t/h
    total = sum(wells.*.steam, sum)
    """
  fields = """
    [well for wells.*]
    STEAM = steam in kg/s, round nearest
    [separator for sep]
    TOTAL = total in kg/s, round nearest
    """
  stdout = """
    Review copy from plantset

    == well-w1.conf, for [wells.w1]

    Field  Setting  Original     Converted  Exported  Unit  Rounding  Min  Max  From
    STEAM  steam    flow * 20 %        6.4         6  kg/s  nearest   -    -    line 2, inherited from [wells]

    Using
      flow  32 kg/s  line 4

    == well-w2.conf, for [wells.w2]

    Field  Setting  Original     Converted  Exported  Unit  Rounding  Min  Max  From
    STEAM  steam    flow * 20 %        5.4         5  kg/s  nearest   -    -    line 2, inherited from [wells]

    Using
      flow  27 kg/s  line 6

    == separator.conf, for [sep]

    Field  Setting  Original                 Converted  Exported  Unit  Rounding  Min  Max  From
    TOTAL  total    sum(wells.*.steam, sum)       12.8        13  kg/s  nearest   -    -    line 9

    Using
      steam in [wells.w1]  flow * 20 %  line 2, inherited from [wells]
      steam in [wells.w2]  flow * 20 %  line 2, inherited from [wells]
      sum                  3.6 t/h      line 8

    """
  expect_review(settings, fields, stdout)
}

test "a group can have its own total, and a ratio can divide or be a limit" with scenarios {
  settings = """
    [wells]
    flow = 0 kg/s
    [wells.w1]
    flow = 20 kg/s
    [wells.w1.bypass]
    flow = 2 kg/s
    [wells.north]
    flow = sum(wells.north.*.flow)
    [wells.north.w3]
    flow = 30 kg/s
    [wells.north.w4]
    flow = 10 kg/s
    [sep]
    inflow = sum(wells.*.flow)
    rated = inflow / 80 %
    load = 1 / (125 %)
    cap = inflow / rated
    """
  fields = """
    [separator for sep]
    INFLOW = inflow in kg/s
    RATED = rated in kg/s
    LOAD = load in %, max cap
    [bypass for wells.w1.bypass]
    FLOW = flow in kg/s
    """
  stdout = """
    Review copy from plantset

    == separator.conf, for [sep]

    Field   Setting  Original           Converted  Exported  Unit  Rounding  Min  Max       From
    INFLOW  inflow   sum(wells.*.flow)         60        60  kg/s  -         -    -         line 14
    RATED   rated    inflow / 80 %             75        75  kg/s  -         -    -         line 15
    LOAD    load     1 / (125 %)               80        80  %     -         -    80 (cap)  line 16

    Using
      cap                    inflow / rated           line 17
      flow in [wells.w1]     20 kg/s                  line 4
      flow in [wells.north]  sum(wells.north.*.flow)  line 8

    == bypass.conf, for [wells.w1.bypass]

    Field  Setting  Original  Converted  Exported  Unit  Rounding  Min  Max  From
    FLOW   flow     2 kg/s            2         2  kg/s  -         -    -    line 6

    Warnings

    line 2: no controller uses wells.flow

    """
  stderr = "settings:2: warning: no controller uses wells.flow\n"
  expect_review(settings, fields, stdout, stderr)
}

test "a well whose flow is misspelled isn't left out of a total" with scenarios {
  settings = """
    [wells.w1]
    flow = 125 t/h
    [wells.w2]
    flwo = 28 kg/s
    [sep]
    inflow = sum(wells.*.flow)
    """
  fields = """
    [separator for sep]
    INFLOW = inflow in kg/s, decimals 1, round nearest
    """
  message = "settings:6: error: inflow: [wells.w2] has no setting named `flow`"
  expect_blocked(settings, fields, message)
}

test "a total needs a subsection, even beside another value" with scenarios {
  settings = """
    [wells]
    flow = 30 kg/s
    [sep]
    inflow = sum(wells.*.flow, 5 kg/s)
    """
  fields = """
    [separator for sep]
    INFLOW = inflow in kg/s, decimals 1, round nearest
    """
  message = "settings:4: error: inflow: [wells] has no subsections"
  expect_blocked(settings, fields, message)
}

test "a starred name can't be part of a value" with scenarios {
  settings = """
    [wells.w1]
    flow = 30 kg/s
    [sep]
    inflow = sum(2 * wells.*.flow)
    """
  fields = """
    [separator for sep]
    INFLOW = inflow in kg/s, decimals 1, round nearest
    """
  message = "settings:4: error: "
    + "`wells.*.flow` can only be a whole value of sum, min or max in a formula"
  expect_blocked(settings, fields, message)
}

test "a total that takes in itself is a circle" with scenarios {
  settings = """
    [wells]
    flow = sum(wells.*.flow)
    [wells.w1]
    flow = 30 kg/s
    [wells.w2]
    """
  fields = """
    [separator for wells]
    INFLOW = flow in kg/s
    """
  message = "settings:2: error: flow in [wells.w2]: the formulas refer to themselves: "
    + "wells.flow -> wells.flow"
  expect_blocked(settings, fields, message)
}

test "a well in a group isn't left out of a total" with scenarios {
  inherits = "only inherits `flow`, but [wells.north.w3] sets it; give [wells.north] its own"
  (group, why) = each(
    ("", "has no header of its own; check its spelling, or give it one"),
    ("[wells.north]", inherits),
    ("[wells.north]\nflow = wells.flow", inherits),
  )
  settings = """
    [sep]
    inflow = sum(wells.*.flow)
    [wells]
    flow = 0 kg/s
    [wells.w1]
    flow = 20 kg/s
    [wells.north.w3]
    flow = 30 kg/s
    {group}
    """
  fields = "[separator for sep]\nINFLOW = inflow in kg/s, max 40"
  expect_blocked(settings, fields, "settings:2: error: inflow: [wells.north] {why}")
}

test "a misspelled header doesn't add a well to a total" with scenarios {
  settings = """
    [wells]
    flow = 10 kg/s
    [wells.w1]
    [wells.W1.valve]
    [sep]
    inflow = sum(wells.*.flow)
    """
  message = "settings:6: error: inflow: "
    + "[wells.W1] has no header of its own; check its spelling, or give it one"
  expect_blocked(settings, "[separator for sep]\nINFLOW = inflow in kg/s", message)
}

test "a group's default doesn't hide its well's lower design pressure" with scenarios {
  settings = """
    [wells]
    design = 16 barg
    [wells.w1]
    design = 15 barg
    [wells.north]
    [wells.north.w3]
    design = 10 barg
    [header]
    limit = min(wells.*.design)
    """
  message = "settings:9: error: limit: [wells.north] only inherits `design`, "
    + "but [wells.north.w3] sets it; give [wells.north] its own"
  expect_blocked(settings, "[header for header]\nLIMIT = limit in barg", message)
}

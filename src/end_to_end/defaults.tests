// Overrides that build on a default.
import server/scenarios
import ./helpers { expect_blocked, expect_review }

test "an override that lowers an alarm lowers it" with scenarios {
  settings = """
    [wells]
    max_t = 240 degC
    alarm = max_t - 10 delta_degC
    [wells.w1]
    [wells.w2]
    max_t = 200 degC
    alarm = wells.alarm - 5 delta_degC
    """
  fields = "[well for wells.*]\nALARM = alarm in degC"
  stdout = """
    Review copy from plantset

    == well-w1.conf, for [wells.w1]

    Field  Setting  Original               Converted  Exported  Unit  Rounding  Min  Max  From
    ALARM  alarm    max_t - 10 delta_degC        230       230  degC  -         -    -    line 3, inherited from [wells]

    Using
      max_t  240 degC  line 2, inherited from [wells]

    == well-w2.conf, for [wells.w2]

    Field  Setting  Original                    Converted  Exported  Unit  Rounding  Min  Max  From
    ALARM  alarm    wells.alarm - 5 delta_degC        185       185  degC  -         -    -    line 7

    Using
      alarm  max_t - 10 delta_degC  line 3, inherited from [wells]
      max_t  200 degC               line 6

    """
  expect_review(settings, fields, stdout)
}

test "a default takes the override's air, and another setting keeps its own" with scenarios {
  settings = """
    air_pressure = 1 bara
    [wells]
    p = 14 barg
    header = 10 barg
    [wells.w2]
    air_pressure = 0.9 bara
    p = wells.p + 1 bar
    back = wells.header + 1 bar
    """
  fields = "[well for wells.w2]\nP = p in barg, decimals 1\n[valve for wells.w2]\nBACK = back in barg, decimals 1"
  stdout = """
    Review copy from plantset

    == well.conf, for [wells.w2]

    Field  Setting  Original         Converted  Exported  Unit  Rounding  Min  Max  From
    P      p        wells.p + 1 bar         15      15.0  barg  -         -    -    line 7

    Using
      air_pressure  0.9 bara  line 6
      p             14 barg   line 3, inherited from [wells]

    == valve.conf, for [wells.w2]

    Field  Setting  Original              Converted  Exported  Unit  Rounding  Min  Max  From
    BACK   back     wells.header + 1 bar       11.1      11.1  barg  -         -    -    line 8

    Using
      air_pressure             0.9 bara  line 6
      header in [wells]        10 barg   line 4
      air_pressure in [wells]  1 bara    line 1, inherited from the top level

    """
  expect_review(settings, fields, stdout)
}

test "overrides stack, and each applies once" with scenarios {
  settings = """
    [wells]
    trip = design - 1.5 bar
    [wells.hill]
    trip = wells.trip - 0.5 bar
    [wells.hill.w1]
    design = 14 barg
    [wells.hill.w2]
    design = 16 barg
    trip = wells.hill.trip - 1 bar
    """
  fields = "[well for wells.hill.*]\nTRIP = trip in barg"
  stdout = """
    Review copy from plantset

    == well-w1.conf, for [wells.hill.w1]

    Field  Setting  Original              Converted  Exported  Unit  Rounding  Min  Max  From
    TRIP   trip     wells.trip - 0.5 bar         12        12  barg  -         -    -    line 4, inherited from [wells.hill]

    Using
      trip    design - 1.5 bar  line 2, inherited from [wells]
      design  14 barg           line 6

    == well-w2.conf, for [wells.hill.w2]

    Field  Setting  Original                 Converted  Exported  Unit  Rounding  Min  Max  From
    TRIP   trip     wells.hill.trip - 1 bar         13        13  barg  -         -    -    line 9

    Using
      trip    wells.trip - 0.5 bar  line 4, inherited from [wells.hill]
      trip    design - 1.5 bar      line 2, inherited from [wells]
      design  16 barg               line 8

    """
  expect_review(settings, fields, stdout)
}

test "a circle through a default is an error" with scenarios {
  settings = """
    [wells]
    design = 14 barg
    trip = design - 2 bar
    [wells.w1]
    trip = wells.trip
    design = trip + 3 bar
    """
  message = "settings:6: error: design: the formulas refer to themselves: "
    + "wells.w1.trip -> wells.trip -> wells.w1.design -> wells.w1.trip"
  expect_blocked(settings, "[well for wells.*]\nTRIP = trip in barg", message)
}

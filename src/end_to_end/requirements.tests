// Where a requirement holds, where it's skipped, and where it can't be.
import server/scenarios
import ./helpers { expect_blocked, expect_review }

test "the review lists where a requirement holds and where it's skipped" with scenarios {
  settings = """
    air_pressure = 0.97 bara
    [wells]
    trip = 12.5 barg
    require alarm + 0.2 bar <= trip < design
    alarm = 12.3 barg
    [wells.w1]
    design = 200 psig
    [wells.spare]
    depth = 1800 m
    """
  fields = """
    [dcs for wells.w1]
    ALARM = alarm in 0.1 barg
    [safety for wells.w1]
    TRIP = trip in kPaa
    """
  stdout = """
    Review copy from plantset

    == dcs.conf, for [wells.w1]

    Field  Setting  Original   Converted  Exported  Unit      Rounding  Min  Max  From
    ALARM  alarm    12.3 barg        123       123  0.1 barg  -         -    -    line 5, inherited from [wells]

    Using
      air_pressure  0.97 bara  line 1, inherited from the top level

    == safety.conf, for [wells.w1]

    Field  Setting  Original   Converted  Exported  Unit  Rounding  Min  Max  From
    TRIP   trip     12.5 barg       1347      1347  kPaa  -         -    -    line 3, inherited from [wells]

    Using
      air_pressure  0.97 bara  line 1, inherited from the top level

    Requirements

    line 4: alarm + 0.2 bar <= trip < design
      skipped in [wells]
      holds in [wells.w1]
      skipped in [wells.spare]

    Warnings

    line 9: no controller uses wells.spare.depth

    """
  stderr = "settings:9: warning: no controller uses wells.spare.depth\n"
  expect_review(settings, fields, stdout, stderr)
}

test "the review lists requirements by line, and sections as headers first name them"
    with scenarios {
  settings = """
    require = 3
    require require == 3   # The first word is the keyword.
    [wells.w2]
    alarm = 449 degF
    trip = 240 degC
    margin = trip - alarm
    require margin == 15 delta_degF
    require trip > alarm >= 449 degF
    [pump]
    require wells.w2.alarm <= 231.7 degC
    [wells.w1]
    """
  fields = "[well for wells.w2]\nALARM = alarm in 0.1 degC, round nearest"
  stdout = """
    Review copy from plantset

    == well.conf, for [wells.w2]

    Field  Setting  Original     Converted  Exported  Unit      Rounding  Min  Max  From
    ALARM  alarm    449 degF  2316.6666...      2317  0.1 degC  nearest   -    -    line 4

    Requirements

    line 2: require == 3
      holds in the top level
      holds in [wells]
      holds in [wells.w2]
      holds in [pump]
      holds in [wells.w1]
    line 7: margin == 15 delta_degF
      holds in [wells.w2]
    line 8: trip > alarm >= 449 degF
      holds in [wells.w2]
    line 10: wells.w2.alarm <= 231.7 degC
      holds in [pump]

    """
  expect_review(settings, fields, stdout)
}

test "a requirement is checked in a section that isn't exported" with scenarios {
  settings = """
    [wells]
    alarm = 12 barg
    trip = design - 1.5 bar
    require alarm < trip
    [wells.w1]
    design = 14 barg
    [wells.w2]
    design = 13.5 barg
    """
  fields = "[well for wells.w1]\nALARM = alarm in barg"
  message = "settings:4: error: the requirement is broken in [wells.w2]: "
    + "`alarm < trip` is false: its sides are 12 barg and 12 barg"
  expect_blocked(settings, fields, message)
}

test "a requirement can't take a temperature for a difference" with scenarios {
  settings = """
    [well]
    alarm = 225 degC
    trip = 240 degC
    require trip - alarm <= 20 degC
    """
  fields = "[well for well]\nTRIP = trip in degC"
  message = "settings:4: error: the requirement can't be checked in [well]: "
    + "can't compare a temperature difference with a temperature; "
    + "degC is a temperature, and delta_degC a difference"
  expect_blocked(settings, fields, message)
}

test "a requirement has to be checked somewhere" with scenarios {
  settings = """
    [well]
    trip = 12 barg
    require alarm < design
    """
  fields = "[well for well]\nTRIP = trip in barg"
  message = "settings:3: error: the requirement is skipped everywhere: [well] has no `alarm`"
  expect_blocked(settings, fields, message)
}

test "a misspelled name can't have an exported section skipped" with scenarios {
  settings = """
    [wells]
    trip = 12 barg
    require trip < design
    [wells.w1]
    design = 14 barg
    [wells.w2]
    desing = 11 barg
    """
  fields = "[well for wells.*]\nTRIP = trip in barg"
  message = "settings:3: error: the requirement can't be skipped in [wells.w2]: "
    + "`trip` is exported from there, but there's no `design`"
  expect_blocked(settings, fields, message)
}

test "a well can't be skipped if its setpoint is worked out from its trip" with scenarios {
  setpoint = each("setpoint = trip - 0.5 bar", "setpoint = close - 0.3 bar")
  settings = """
    [wells]
    require trip <= 15 bara
    close = trip - 0.2 bar
    {setpoint}
    [wells.w1]
    air_pressure = 1 bara
    trip = 12 barg
    [wells.w2]
    trip = 30 barg
    """
  fields = "[well for wells.*]\nSETPOINT = setpoint in barg, decimals 1"
  message = "settings:2: error: the requirement can't be skipped in [wells.w2]: "
    + "`setpoint` is exported from there and is worked out from `trip`, "
    + "but there's no `air_pressure`"
  expect_blocked(settings, fields, message)
}

test "a well is still skipped if only its air pressure comes from a named setting" with scenarios {
  settings = """
    [wells]
    require site <= rated
    air_pressure = site
    [wells.w1]
    site = 1 bara
    rated = 1.1 bara
    [wells.w2]
    site = 0.9 bara
    p = 5 barg
    """
  fields = "[well for wells.w2]\nP = p in kPaa"
  stdout = """
    Review copy from plantset

    == well.conf, for [wells.w2]

    Field  Setting  Original  Converted  Exported  Unit  Rounding  Min  Max  From
    P      p        5 barg          590       590  kPaa  -         -    -    line 9

    Using
      air_pressure  site      line 3, inherited from [wells]
      site          0.9 bara  line 8

    Requirements

    line 2: site <= rated
      skipped in [wells]
      holds in [wells.w1]
      skipped in [wells.w2]

    """
  expect_review(settings, fields, stdout)
}

test "a requirement uses a well's settings and its air only where it holds" with scenarios {
  settings = """
    level = 55 %
    [wells]
    require trip < design
    [wells.w1]
    air_pressure = 1 bara
    trip = 12 barg
    design = 15 bara
    [wells.spare]
    air_pressure = 0.9 bara
    trip = 12 barg
    """
  fields = "[tank]\nLEVEL = level in %"
  stdout = """
    Review copy from plantset

    == tank.conf, for the top level

    Field  Setting  Original  Converted  Exported  Unit  Rounding  Min  Max  From
    LEVEL  level    55 %             55        55  %     -         -    -    line 1

    Requirements

    line 3: trip < design
      skipped in [wells]
      holds in [wells.w1]
      skipped in [wells.spare]

    Warnings

    line 9: no controller uses wells.spare.air_pressure
    line 10: no controller uses wells.spare.trip

    """
  stderr = "settings:9: warning: no controller uses wells.spare.air_pressure\n"
    + "settings:10: warning: no controller uses wells.spare.trip\n"
  expect_review(settings, fields, stdout, stderr)
}

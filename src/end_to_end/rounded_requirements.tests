// Requirements on the exported numbers, and the sections where each of those counts.
import server/scenarios
import ./helpers { expect_blocked, expect_review }

test "another controller's rounding can't put a trip below its alarm" with scenarios {
  settings = """
    [well]
    alarm = 12.6 barg
    trip = 12.9 barg
    require alarm < trip
    """
  fields = """
    [dcs for well]
    ALARM = alarm in barg, decimals 1, max trip
    [safety]
    TRIP = well.trip in barg, round floor
    """
  message = "settings:4: error: the requirement is broken in [well]: "
    + "`alarm < trip` fails after rounding for ALARM in dcs.conf, TRIP in safety.conf: "
    + "its sides are 12.6 barg and 12 barg"
  expect_blocked(settings, fields, message)
}

test "fields of different controllers count together" with scenarios {
  settings = """
    [well]
    alarm = 12.4 barg
    trip = 13.6 barg
    require alarm < trip
    """
  fields = """
    [dcs for well]
    ALARM = alarm in barg, round ceiling
    TRIP = trip in 0.1 barg
    [safety for well]
    ALARM = alarm in 0.1 barg
    TRIP = trip in barg, round floor
    """
  message = "settings:4: error: the requirement is broken in [well]: "
    + "`alarm < trip` fails after rounding for ALARM in dcs.conf, TRIP in safety.conf: "
    + "its sides are 13 barg and 13 barg"
  expect_blocked(settings, fields, message)
}

test "an alarm can't be exported above the trip that its wells share" with scenarios {
  settings = """
    [wells]
    trip = 465 degF
    alarm = 225 degC
    require alarm < trip
    [wells.w1]
    alarm = 240.2 degC
    """
  fields = """
    [safety]
    TRIP = wells.trip in degC, round floor
    [dcs for wells.*]
    ALARM = alarm in 0.1 degC
    """
  message = "settings:4: error: the requirement is broken in [wells.w1]: "
    + "`alarm < trip` fails after rounding for ALARM in dcs-w1.conf, TRIP in safety.conf: "
    + "its sides are 240.2 degC and 240 degC"
  expect_blocked(settings, fields, message)
}

test "a number from the top level counts together with a well's own" with scenarios {
  settings = """
    trip = 12.9 barg
    [wells]
    require alarm < trip
    [wells.w1]
    alarm = 11 barg
    [wells.w2]
    alarm = 12.6 barg
    """
  fields = """
    [safety]
    TRIP = trip in barg, round floor
    [dcs for wells.*]
    ALARM = alarm in 0.1 barg
    TRIP = trip in 0.1 barg
    """
  message = "settings:3: error: the requirement is broken in [wells.w2]: "
    + "`alarm < trip` fails after rounding for ALARM in dcs-w2.conf, TRIP in safety.conf: "
    + "its sides are 12.6 barg and 12 barg"
  expect_blocked(settings, fields, message)
}

test "a shared number counts for an equal override that's named with dots" with scenarios {
  settings = """
    [wells]
    trip = 12.9 barg
    [wells.w1]
    trip = 1290 kPag
    alarm = 12.6 barg
    [header]
    require wells.w1.alarm < wells.w1.trip
    """
  fields = """
    [safety for wells]
    TRIP = trip in barg, round floor
    """
  message = "settings:7: error: the requirement is broken in [header]: "
    + "`wells.w1.alarm < wells.w1.trip` fails after rounding for TRIP in safety.conf: "
    + "its sides are 12.6 barg and 12 barg"
  expect_blocked(settings, fields, message)
}

test "a shared number doesn't count where the exact value differs" with scenarios {
  settings = """
    air_pressure = 1 bara
    [wells]
    design = 14.4 barg
    trip = design - 1.5 bar
    alarm = 11 barg
    require alarm < trip
    [wells.w1]
    design = 20 barg
    alarm = 18 barg
    [wells.w2]
    air_pressure = 0.9 bara
    alarm = 12.6 barg
    """
  fields = """
    [safety for wells]
    TRIP = trip in barg, round floor
    [dcs for wells.*]
    ALARM = alarm in 0.1 barg
    """
  stdout = """
    Review copy from plantset

    == safety.conf, for [wells]

    Field  Setting  Original          Converted  Exported  Unit  Rounding  Min  Max  From
    TRIP   trip     design - 1.5 bar       12.9        12  barg  floor     -    -    line 4

    Using
      air_pressure  1 bara     line 1, inherited from the top level
      design        14.4 barg  line 3

    == dcs-w1.conf, for [wells.w1]

    Field  Setting  Original  Converted  Exported  Unit      Rounding  Min  Max  From
    ALARM  alarm    18 barg         180       180  0.1 barg  -         -    -    line 9

    Using
      air_pressure  1 bara  line 1, inherited from the top level

    == dcs-w2.conf, for [wells.w2]

    Field  Setting  Original   Converted  Exported  Unit      Rounding  Min  Max  From
    ALARM  alarm    12.6 barg        126       126  0.1 barg  -         -    -    line 12

    Using
      air_pressure  0.9 bara  line 11

    Requirements

    line 6: alarm < trip
      holds in [wells]
      holds in [wells.w1]
      holds in [wells.w2]

    """
  expect_review(settings, fields, stdout)
}

test "a number doesn't count in a section around or beside its own" with scenarios {
  settings = """
    [wells]
    trip = 12.9 barg
    alarm = 12.6 barg
    require alarm < trip
    [wells.w1]
    alarm = 11 barg
    [wells.w2]
    """
  fields = """
    [safety for wells.w1]
    TRIP = trip in barg, round floor
    [dcs for wells.*]
    ALARM = alarm in 0.1 barg
    """
  stdout = """
    Review copy from plantset

    == safety.conf, for [wells.w1]

    Field  Setting  Original   Converted  Exported  Unit  Rounding  Min  Max  From
    TRIP   trip     12.9 barg       12.9        12  barg  floor     -    -    line 2, inherited from [wells]

    == dcs-w1.conf, for [wells.w1]

    Field  Setting  Original  Converted  Exported  Unit      Rounding  Min  Max  From
    ALARM  alarm    11 barg         110       110  0.1 barg  -         -    -    line 6

    == dcs-w2.conf, for [wells.w2]

    Field  Setting  Original   Converted  Exported  Unit      Rounding  Min  Max  From
    ALARM  alarm    12.6 barg        126       126  0.1 barg  -         -    -    line 3, inherited from [wells]

    Requirements

    line 4: alarm < trip
      holds in [wells]
      holds in [wells.w1]
      holds in [wells.w2]

    """
  expect_review(settings, fields, stdout)
}

test "a shared number can let a comparison pass, and a spare well is still skipped" with scenarios {
  settings = """
    trip = 12.9 barg
    [wells]
    require alarm <= trip
    [wells.w1]
    alarm = 12.4 barg
    [wells.spare]
    """
  fields = """
    [safety]
    TRIP = trip in barg, round ceiling
    [dcs for wells.w1]
    ALARM = alarm in barg, round ceiling
    """
  stdout = """
    Review copy from plantset

    == safety.conf, for the top level

    Field  Setting  Original   Converted  Exported  Unit  Rounding  Min  Max  From
    TRIP   trip     12.9 barg       12.9        13  barg  ceiling   -    -    line 1

    == dcs.conf, for [wells.w1]

    Field  Setting  Original   Converted  Exported  Unit  Rounding  Min  Max  From
    ALARM  alarm    12.4 barg       12.4        13  barg  ceiling   -    -    line 5

    Requirements

    line 3: alarm <= trip
      skipped in [wells]
      holds in [wells.w1]
      skipped in [wells.spare]

    """
  expect_review(settings, fields, stdout)
}

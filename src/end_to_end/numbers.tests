// How a number is read, converted, rounded and limited.
import server/scenarios
import ./helpers { expect_blocked, expect_review }

test "a number with a comma isn't taken for two values" with scenarios {
  (settings, fields) = each(
    ("opening = 80 %\nv = min(92,5 %, opening)", "[valve]\nV = v in %, decimals 1, min 0, max 100"),
    ("x = 1200 ppm\ndose = min(1,500 ppm, x)", "[dosing]\nDOSE = dose in ppm"),
  )
  message = "settings:2: error: a comma between two digits is unclear; write a decimal point, "
    + "leave out a thousands separator, or put a space after a comma between values"
  expect_blocked(settings, fields, message)
}

test "a comma between values, or in a comment, is allowed" with scenarios {
  settings = """
    a = 1200 ppm   # It was 1,250 ppm.
    b = 900 ppm
    dose = min(a,b) * max(1, 2)
    """
  fields = "[dosing]\nDOSE = dose in ppm"
  stdout = """
    Review copy from plantset

    == dosing.conf, for the top level

    Field  Setting  Original              Converted  Exported  Unit  Rounding  Min  Max  From
    DOSE   dose     min(a,b) * max(1, 2)       1800      1800  ppm   -         -    -    line 3

    Using
      a  1200 ppm  line 1
      b  900 ppm   line 2

    """
  expect_review(settings, fields, stdout)
}

test "half a percent isn't exported as 5000 %" with scenarios {
  settings = "trip = 14 barg\nalarm = trip - 1/2 % * (trip - 0 barg)"
  message = "settings:2: error: this fraction is unclear; write a decimal, as in `0.5 %`, "
    + "or use parentheses, as in `(1/2) * 1 %` or `1 / (2 %)`"
  expect_blocked(settings, "[well]\nALARM = alarm in barg, decimals 2, max trip", message)
}

test "a well doesn't borrow its neighbor's air pressure" with scenarios {
  settings = """
    [wells]
    trip = 12 barg
    [wells.w1]
    air_pressure = 1 bara
    [wells.w2]
    """
  fields = "[well for wells.*]\nTRIP = trip in kPaa"
  message = "template:2: error: TRIP for [wells.w2]: "
    + "trip can't be converted, since its gauge pressure is from a section that has no air_pressure"
  expect_blocked(settings, fields, message)
}

test "each rounding takes a negative tie its own way" with scenarios {
  settings = "offset = -4.5 delta_degF"
  fields = """
    [trim]
    A = offset in delta_degC, round nearest
    B = offset in delta_degC, round nearest_even
    C = offset in delta_degC, round floor
    D = offset in delta_degC, round ceiling
    E = offset in delta_degC, round toward_zero
    F = offset in delta_degC, round away_from_zero
    """
  stdout = """
    Review copy from plantset

    == trim.conf, for the top level

    Field  Setting  Original         Converted  Exported  Unit        Rounding        Min  Max  From
    A      offset   -4.5 delta_degF       -2.5        -3  delta_degC  nearest         -    -    line 1
    B      offset   -4.5 delta_degF       -2.5        -2  delta_degC  nearest_even    -    -    line 1
    C      offset   -4.5 delta_degF       -2.5        -3  delta_degC  floor           -    -    line 1
    D      offset   -4.5 delta_degF       -2.5        -2  delta_degC  ceiling         -    -    line 1
    E      offset   -4.5 delta_degF       -2.5        -2  delta_degC  toward_zero     -    -    line 1
    F      offset   -4.5 delta_degF       -2.5        -3  delta_degC  away_from_zero  -    -    line 1

    """
  expect_review(settings, fields, stdout)
}

test "a value that doesn't fit is blocked if no rounding is declared" with scenarios {
  settings = "alarm = 350 degF"
  fields = "[well]\nALARM = alarm in degC, decimals 1"
  message = "template:2: error: ALARM for the top level: "
    + "176.66666... doesn't fit in 1 decimal, and no rounding is declared"
  expect_blocked(settings, fields, message)
}

test "a value can round to within its limit, and a step alone isn't a unit" with scenarios {
  settings = """
    opening = 100.4 %
    gain = 50
    cap = 100
    """
  fields = """
    [valve]
    OPENING = opening in %, round nearest, max 100
    GAIN = gain in 0.1, max cap
    """
  stdout = """
    Review copy from plantset

    == valve.conf, for the top level

    Field    Setting  Original  Converted  Exported  Unit  Rounding  Min  Max         From
    OPENING  opening  100.4 %       100.4       100  %     nearest   -    100         line 1
    GAIN     gain     50              500       500  0.1   -         -    1000 (cap)  line 2

    Using
      cap  100  line 3

    """
  expect_review(settings, fields, stdout)
}

test "a value within its limit is blocked if it rounds past it" with scenarios {
  settings = "opening = 99.5 %"
  fields = "[valve]\nOPENING = opening in %, round nearest, max 99.9"
  message = "template:2: error: OPENING for the top level: "
    + "99.5 rounds to 100, which is above the maximum of 99.9"
  expect_blocked(settings, fields, message)
}

test "150 % doesn't pass a cap of 100" with scenarios {
  settings = "full = 100\n[valve]\nceiling = full - 5\nopening = 150 %"
  cap = each("full", "ceiling")
  message = "template:2: error: OPENING for [valve]: "
    + "the limit {cap} comes from bare numbers alone, but the field is in %; give {cap} a unit"
  expect_blocked(settings, "[valve for valve]\nOPENING = opening in %, max {cap}", message)
}

// Gives a setting's value in SI units, or the line and the message of its fault.
fn outcome(text: Str, reference: Str) -> Text {
  (parsed, problems) = plant.parse(text)
  expect problems.is_empty()
  var resolver = Resolver(parsed)
  place = parsed.locate(plant.top, reference) else panic("the test names a setting")
  value = resolver.value(place) catch fault {
    return "{parsed.setting(fault.place.setting).line}: {fault.message}"
  }

  value.value.text()
}

test "an inherited formula uses the values of the section that inherits it" {
  text = "[w]\ntrip = rated + margin\nmargin = 1\nrated = 10\n[w.a]\nrated = 20\n[w.b]\nmargin = 5"
  expect outcome(text, "w.trip") == "11"
  expect outcome(text, "w.a.trip") == "21"
  expect outcome(text, "w.b.trip") == "15"
}

test "a dotted name has the value that it has in its own section" {
  text = "[w]\nx = 1\ny = x * 10\n[w.a]\nx = w.x + 1\n[p]\nx = 7\nz = w.y + w.a.y + x"
  expect outcome(text, "p.z") == "37"
}

test "only an override's own name, in a section around its line, builds on a default" {
  text = "[w]\nx = 1\ny = x * 10\n[w.a]\nx = 2\ny = w.y + 1\nz = w.y\n[p]\nx = 3\ny = w.y + w.a.y"
  expect outcome(text, "w.a.y") == "21"
  expect outcome(text, "w.a.z") == "10"
  expect outcome(text, "p.y") == "31"
  expect outcome("y = 1\n[w]\ny = w.y + 1\n[w.a]", "w.a.y")
    == "3: the formulas refer to themselves: w.y -> w.y"
  expect outcome("[w.a]\ny = w.y", "w.a.y") == "2: there's no setting named `w.y`"
}

test "a setting can be named sum" { expect outcome("sum = 2\nx = sum(sum, 1) * sum", "x") == "6" }

test "a starred name never builds on a default, even with one subsection" {
  text = "[w.a]\nx = 1\ny = x * 10\n[w.a.v]\nx = 2\ny = "
  expect outcome("{text}w.a.y", "w.a.v.y") == "20"
  expect outcome("{text}{each("sum", "min", "max")}(w.*.y)", "w.a.v.y") == "10"
  expect outcome("{text}sum(w.a.y, w.*.y)", "w.a.v.y") == "30"
}

test "a total is a circle just if it takes in itself" {
  text = "[w]\nx = sum(w.*.x)\n[w.a]\nx = 1\nshare = x / w.x\n[w.b]\nx = "
  expect outcome("{text}3", "w.a.share") == "0.25"
  expect outcome("{text}max(w.*.x)", "w.x") == "7: the formulas refer to themselves: w.b.x -> w.b.x"
  expect outcome("{text}w.a.share", "w.x")
    == "5: the formulas refer to themselves: w.x -> w.b.x -> w.a.share -> w.x"
  expect outcome("{text}w.x / 2", "w.b.x")
    == "2: the formulas refer to themselves: w.b.x -> w.x -> w.b.x"
}

test "a starred name's values keep their kinds, and their own air" {
  text = "low = min(w.*.p)\nall = sum(w.*.p)\n[w.a]\nair_pressure = 1 bara\np = 5 barg\n"
  expect outcome(text, "all") == "600000"
  expect outcome("{text}[w.b]\np = 5 barg", "low").ends_with("has no air_pressure")

  on_hill = "{text}[w.b]\nair_pressure = 0.8 bara\np = 5.1 barg"
  expect outcome(on_hill, "low") == "590000"
  expect outcome(on_hill, "all") == "2: can't add an absolute pressure to an absolute pressure"
}

test "an air pressure can build on its default" {
  text = "[w]\nair_pressure = 1 bara\np = 2 barg\n[w.a]\nair_pressure = w.air_pressure - 0.1 bar"
  expect outcome(text, "w.a.p") == "290000"
}

test "a gauge pressure is measured from the air of its own section" {
  text = """
    air_pressure = 1 bara
    [hill]
    air_pressure = 0.9 bara
    p = 5 barg
    [valley]
    p = 5 barg
    gap = p - hill.p
    """
  expect outcome(text, "valley.gap") == "10000"
}

test "another section's air pressure isn't borrowed" {
  text = "[a]\np = 5 barg\n[b]\nair_pressure = 1 bara\ngap = a.p - 1 bara"
  expect outcome(text, "b.gap").ends_with("has no air_pressure")
}

test "an air pressure has to be absolute" {
  for written in ["1 bar", "1 barg", "0 bara", "1"] {
    expect outcome("air_pressure = {written}\np = 1 barg", "p")
      == "1: it has to be an absolute pressure above 0, as in 0.97 bara"
  }
}

test "impossible readings are refused" {
  expect outcome("t = -273.15 degC", "t") == "0"
  expect outcome("t = -273.16 degC", "t") == "1: the value is below absolute zero"
  expect outcome("air_pressure = 0.9 bara\np = -0.95 barg", "p") == "2: the value is below vacuum"
}

test "a fault points to where it began" {
  expect outcome("a = b\nb = c", "a") == "2: there's no setting named `c`"
  expect outcome("a = a", "a") == "1: the formulas refer to themselves: a -> a"
  expect outcome("a = w.b\n[w]\nb = c\nc = b", "a")
    == "4: the formulas refer to themselves: w.b -> w.c -> w.b"
}

test "a long chain is solved, and each link only once" {
  var text = "x0 = 1\n"
  for n in 0..5000 { text.add("x{n + 1} = max(x{n}, x{n}) + 1\n") }
  expect outcome(text, "x5000") == "5001"
}

test "repeated squaring stops at the longest number" {
  var text = "x0 = 10\n"
  for n in 0..60 { text.add("x{n + 1} = x{n} * x{n}\n") }
  expect outcome(text, "x60") == "14: the exact value has more than 5,000 digits"
}

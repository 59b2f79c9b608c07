fn problems_in(text: Str) -> List<Text> {
  (parsed, unreadable) = plant.parse(text)
  expect unreadable.is_empty()
  var values = Resolver(parsed)
  problems(parsed, find_faults(edit values)).map(problem => "{problem.line}: {problem.message}")
}

test "a mistake is reported once, and not again for the formulas that use it" {
  expect problems_in("a = 1 m + 1 s\nb = a\nc = 1 / 0\n[w]\nd = b")
    == ["1: a: can't add a time to a length", "3: c: division by zero"]
}

test "a default may need what only its subsections have" {
  expect problems_in("[w]\ntrip = rated + 1\n[w.spare]\n[w.north.a]\nrated = 2").is_empty()
  expect problems_in("[w]\np = min(5 barg, 7 bara)\n[w.a]\nair_pressure = 1 bara").is_empty()
}

test "a default need only work for an override that builds on it" {
  for heirs in [
    "[w.a]\ntrip = w.trip + 1\nrated = 2",
    "[w.a]\ntrip = w.trip + 1\n[w.a.v]\nrated = 2",
    "[w.a]\ntrip = w.trip + 1\n[w.a.v]\ntrip = w.a.trip + 1\nrated = 2",
    "[w.a]\ntrip = 5\n[w.a.v]\ntrip = w.trip + 1\nrated = 2",
    "[w.a.v]\ntrip = w.a.trip + 1\nrated = 2",
  ] {
    expect problems_in("[w]\ntrip = rated\n{heirs}").is_empty()
  }

  with_air = "[w.a]\nair_pressure = 1 bara\np = w.p + 1 bar"
  expect problems_in("[w]\np = min(5 barg, 7 bara)\n{with_air}").is_empty()
}

test "no other dotted name excuses a default" {
  for others in [
    "[w.a]\ntrip = 5\nother = w.trip\nrated = 2",
    "[x]\ntrip = w.trip\nrated = 2",
    "[w.a]\ntrip = 5\n[w.a.v]\ntrip = w.a.trip + 1\nrated = 2",
  ] {
    expect problems_in("[w]\ntrip = rated\n{others}")
      == ["2: trip: there's no setting named `rated`"]
  }
}

test "an override has to work, unless it only names the default that it replaces" {
  working = "[w]\ntrip = rated\n[w.a]\nrated = 2\n[w.spare]"
  expect problems_in("{working}\ntrip = w.trip").is_empty()
  expect problems_in("{working}\ntrip = w.trip + 1")
    == ["2: trip in [w.spare]: there's no setting named `rated`"]
  expect problems_in("{working}\ntrip = 5\n[w.spare.v]\ntrip = w.trip")
    == ["2: trip in [w.spare.v]: there's no setting named `rated`"]
}

test "a default that works nowhere is reported with what's really missing" {
  expect problems_in("[w]\ntrip = rated + margn\n[w.a]\nrated = 2\nmargin = 1")
    == ["2: trip in [w.a]: there's no setting named `margn`"]
  expect problems_in("[w]\ntrip = rated\n[w.a]\ntrip = 2\nrated = 1")
    == ["2: trip: there's no setting named `rated`"]
}

test "a mistake that spoils many sections names the first few" {
  var text = "[w]\nshare = 1 / count\n"
  for n in 0..5 { text.add("[w.s{n}]\ncount = 0\nmine = share\n") }
  expect problems_in(text) == ["2: share in [w.s0], [w.s1], [w.s2] and 2 more: division by zero"]
}

test "a spare section doesn't take the blame for a mistake in another" {
  expect problems_in("[w]\nshare = 1 / count\n[w.a]\ncount = 0\n[w.spare]")
    == ["2: share in [w.a]: division by zero"]
}

table Heir | text: Str {
  spare    | ""
  broken   | "count = 0"
  working  | "count = 2"
}

test "a default's verdict doesn't depend on the order of its heirs" (heirs: List<Heir>) {
  var text = "[w]\nshare = 1 / count\n"
  for n, heir in heirs { text.add("[w.s{n}]\n{heir.text}\n") }
  reasons = problems_in(text).map(problem => "{problem.cut_last(':').1 else ""}")
  if heirs.has(:working) {
    expect reasons.is_empty()
  } else if heirs.has(:broken) {
    expect reasons == [" division by zero"]
  } else {
    expect reasons == [" there's no setting named `count`"]
  }
}

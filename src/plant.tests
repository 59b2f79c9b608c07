fn problems_in(text: Str) -> List<Text> {
  parse(text).1.map(problem => "{problem.line}: {problem.message}")
}

fn Plant.written(self, path: Str, name: Str) -> Text? {
  @setting(try @find_setting(try @find_section(path), name)).written
}

test "a section's own setting wins, and then the nearest default" {
  (plant, problems) = parse("""
    a = 1
    b = 1
    c = 1
    [wells.north.w1]
    a = 3
    [wells]  # A default may come after the sections that inherit it.
    a = 2
    b = 2
    [pumps]
    d = 4
    """)
  expect problems.is_empty()
  expect plant.written("wells.north.w1", "a") == "3"
  expect plant.written("wells.north.w1", "b") == "2"
  expect plant.written("wells.north.w1", "c") == "1"
  expect plant.written("wells.north", "a") == "2"
  expect plant.written("wells.north.w1", "d") is none
  expect plant.find_section("north") is none
  expect plant.setting_ids().map(id => plant.full_name(id))
    == ["a", "b", "c", "wells.north.w1.a", "wells.a", "wells.b", "pumps.d"]
}

test "a file from another editor reads the same" {
  (plant, problems) = parse("\u{feff}[w]\r\n\tflow =\t3  kg/s # rated\r\n\r\n")
  expect problems.is_empty()
  expect plant.written("w", "flow") == "3 kg/s"
}

test "every wrong line is reported" {
  text = "a = 1\na = 2\n[w]\nb = 1,5 bar\nc = 1\n[w]\nc = 2\n[x.]\n3 = 4\nd 5\ne = 1, 5 bar"
  expect problems_in(text) == [
    "2: a is already set on line 1",
    "4: a comma between two digits is unclear; write a decimal point, "
      + "leave out a thousands separator, or put a space after a comma between values",
    "6: [w] already began on line 3",
    "8: expected a name after the dot, but found `]`",
    "9: expected a setting's name or a [section], but found `3 = 4`",
    "10: expected `=`, but found `5`",
    "11: expected the end of the line, but found `, 5 bar`",
  ]
}

test "a line that begins with the word require is a requirement, unless it sets that name" {
  (plant, problems) =
    parse("require=3\nrequired = 4\n[w]\n\trequire(require)  <\t4 # Why.\nrequire = 2")
  expect problems.is_empty()
  expect plant.setting_ids().map(id => plant.full_name(id)) == ["require", "required", "w.require"]
  expect plant.requirements.map(each => "{each.line} {plant.label(each.section)} {each.written}")
    == ["4 [w] (require) < 4"]
  expect problems_in("require\nrequire == 3\nrequires a < b").size == 3
}

// Lists each section with its setting as it's written, or else gives the mistake.
fn starred_in(text: Str, path: Str, name: Str) -> Text {
  (plant, problems) = parse(text)
  expect problems.is_empty()
  places = plant.locate_starred(path, name) catch mistake { return mistake.message }
  places
    .map(place => "{plant.path(place.section)} {plant.setting(place.setting).written}")
    .join(", ")
}

test "a starred name is that setting in each direct subsection, as headers first name them" {
  text = "x = 1\n[f.w.c.v]\nx = 2\n[f.w.b]\nx = 3\n[f.ww.d]\n[f.w.a.v]\n[f.w.c]\nx = 4\n[w.e]"
  expect starred_in("{text}\n[f.w.a]", "f.w", "x") == "f.w.c 4, f.w.b 3, f.w.a 1"
  expect starred_in(text, "f.w", "x").starts_with("[f.w.a] has no header")
  expect starred_in(text, "w", "x") == "w.e 1"
}

test "a starred name needs its section, a subsection, and the setting in each one" {
  text = "[w.a]\nx = 1\n[w.b.v]\nx = 2\n[w.c]"
  expect starred_in(text, "b", "x") == "there's no section [b]"
  expect starred_in(text, "w.a", "x") == "[w.a] has no subsections"
  expect starred_in(text, "w", "x") == "[w.b] has no setting named `x`"
}

test "a line that only names a default counts as inheriting, even past a nearer one" {
  text = "[w]\nx = 0\n[w.n]\nx = 5\n[w.n.a]\nx = w.x\n[w.n.a.v]\n"
  expect starred_in("{text}x = {each("w.x", "(w.n.x)", "w.n.a.x")}", "w.n", "x") == "w.n.a w.x"
  expect starred_in("{text}x = {each("0", "w.x + 1", "w.y", "p.x")}", "w.n", "x")
    == "[w.n.a] only inherits `x`, but [w.n.a.v] sets it; give [w.n.a] its own"
}

test "a starred name can't be set, or be a header" {
  expect problems_in(each("w.*.x = 1", "[w.*]", "[w.*.valve]")).size == 1
}

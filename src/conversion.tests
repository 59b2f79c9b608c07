import ./parsed_inputs { parse_both }

// Gives the exported number, or else the message, for a field of a controller for [w].
fn outcome(settings: Str, field: Str) -> Text {
  (parsed, blocks) = parse_both("[w]\n{settings}", "[plc]\nX = {field}")
  var values = Resolver(parsed)
  section = parsed.find_section("w") else panic("it's the first line")
  converted = convert(edit values, section, blocks[0].fields.values()[0]) catch failure {
    return match failure {
      Mistake(mistake) => mistake.message
      resolver.Fault(fault) => fault.message
    }
  }

  converted.exported.text()
}

test "a value is converted exactly, and then rounded" {
  expect outcome("p = 0.29 bar", "p in kPa, round floor") == "29"
  expect outcome("t = 350 degF", "t in 0.1 degC, round nearest") == "1767"
  expect outcome("t = 350 degF", "t in degC, decimals 2, round floor") == "176.66"
  expect outcome("t = 350 degF", "t in degC, decimals 1")
    == "176.66666... doesn't fit in 1 decimal, and no rounding is declared"
}

test "a field takes only its own kind of value" {
  expect outcome("q = 3 kg/s", "q in L/s") == "q is a mass flow, but the field takes a volume flow"
  expect outcome("q = 3 m", "q") == "q is a length, but the field takes a plain number"
  expect outcome("t = 5 degC", "t in delta_degC")
    == "t is a temperature, but the field takes a temperature difference"
      + "; degC is a temperature, and delta_degC a difference"
  expect outcome("t = 5 delta_K", "t in K").starts_with("t is a temperature difference, but")
  expect outcome("p = 5 bar", "p in barg").ends_with("and bar a difference")
  expect outcome("a = 1", "b") == "there's no setting named `b`"
}

test "gauge and absolute fields need an air pressure only to cross over" {
  expect outcome("p = 5 barg", "p in kPag") == "500"
  expect outcome("p = 5 bara", "p in kPaa") == "500"
  expect outcome("p = 5 barg", "p in kPaa").ends_with("has no air_pressure")
  expect outcome("p = 5 bara", "p in kPag").ends_with("has no air_pressure")
  expect outcome("p = 5 barg", "p in kPag, max 9 bara").ends_with("has no air_pressure")
  expect outcome("p = 5 barg\nair_pressure = 970 mbara", "p in kPaa") == "597"
  expect outcome("p = 5 bara\nair_pressure = 970 mbara", "p in kPag") == "403"
}

test "a gauge field counts from its own section's air, even for another section's pressure" {
  settings = "air_pressure = 1 bara\n[hill]\nair_pressure = 0.9 bara\np = 5 barg"
  expect outcome(settings, "hill.p in barg, decimals 1") == "4.9"
}

test "a refusal for lack of air doesn't blame the wrong section, or contradict itself" {
  expect outcome("[hill]\nair_pressure = 1 bara\np = 5 barg", "hill.p in barg")
    == "hill.p can't be given as a gauge pressure, since the controller's section has no air_pressure"
  expect outcome("air_pressure = 1 bara\n[hill]\np = 5 barg", "hill.p in barg")
    == "hill.p can't be converted, since its gauge pressure is from a section that has no air_pressure"
}

test "giving air to the section that a refusal names is what mends it" {
  air = "air_pressure = 1 bara"
  (in_own, in_hill) = (each("", air), each("", air))
  pressure = "[hill]\np = 5 {each("barg", "bara")}"
  field = each(
    "hill.p in barg",
    "hill.p in bara",
    "gauge in barg, max hill.p",
    "absolute in bara, max hill.p",
  )
  own = "gauge = 1 barg\nabsolute = 1 bara"
  message = outcome("{own}\n{in_own}\n{pressure}\n{in_hill}", field)
  if message.to_int() is not none { return }

  blames_own = message.ends_with("the controller's section has no air_pressure")
  expect (if blames_own { in_own } else { in_hill }) == ""
  (own_air, hill_air) = if blames_own { (air, in_hill) } else { (in_own, air) }
  expect outcome("{own}\n{own_air}\n{pressure}\n{hill_air}", field).to_int() is not none
}

test "a limit is a bare number, a number with a unit, or a setting" {
  expect outcome("t = 30 degC", "t in 0.1 degC, min 300, max 86 degF") == "300"
  expect outcome("t = 30 degC", "t in 0.1 degC, max 30") == "300 is above the maximum of 30"
  expect outcome("t = 30 degC", "t in 0.1 degC, min 87 degF")
    == "300 is below the minimum of 305.5555... (87 degF)"
  expect outcome("p = 9.96 barg\nrated = 9.98 barg", "p in barg, round nearest, max rated")
    == "9.96 rounds to 10, which is above the maximum of 9.98 (rated)"
  expect outcome("t = 30 degC", "t in degC, max 50 delta_degC")
    .starts_with("the limit 50 delta_degC is a temperature difference, but")
}

// A model of inheritance, units and rounding, which shares no code with the program.

table Part | path: Str | prefix: Str {
  top      | ""        | ""
  wells    | "w"       | "w."
  a        | "w.a"     | "w.a."
  valve    | "w.a.v"   | "w.a.v."
  b        | "w.b"     | "w.b."
}

type Name = x | y
type Sort = heat | warming | absolute | gauge | drop

// The model counts in 900ths of a kelvin and in pascals, so that every value is whole.
table ModelUnit    | text: Str    | sort: Sort | size: Int | zero: Int {
  kelvin           | "K"          | :heat      | 900       | 0
  celsius          | "degC"       | :heat      | 900       | 245_835
  fahrenheit       | "degF"       | :heat      | 500       | 229_835
  delta_celsius    | "delta_degC" | :warming   | 900       | 0
  delta_fahrenheit | "delta_degF" | :warming   | 500       | 0
  bara             | "bara"       | :absolute  | 100_000   | 0
  kpaa             | "kPaa"       | :absolute  | 1000      | 0
  barg             | "barg"       | :gauge     | 100_000   | 0
  kpag             | "kPag"       | :gauge     | 1000      | 0
  kpa              | "kPa"        | :drop      | 1000      | 0
}

type Term = number(i8, ModelUnit) | local(Name) | dotted(Part, Name)
type Right = single(Term) | sum(Term, Term) | difference(Term, Term)
type AirKilopascals = Int where 80 <= it <= 105
data World { settings: Map<(Part, Name), Right>, air: Map<Part, AirKilopascals> }

fn Term.text(self) -> Text {
  match self {
    :number(n, written) => "{n} {written.text}"
    :local(name) | :dotted(:top, name) => name.name
    :dotted(part, name) => "{part.prefix}{name.name}"
  }
}

fn World.text(self) -> Text {
  var text = ""
  for part in Part.all {
    if part is not :top { text.add("[{part.path}]\n") }
    if @air.get(part) is some(air) { text.add("air_pressure = {air} kPaa\n") }
    for name in Name.all {
      written = match @settings.get((part, name)) else continue {
        :single(term) => term.text()
        :sum(left, right) => "{left.text()} + {right.text()}"
        :difference(left, right) => "{left.text()} - {right.text()}"
      }

      text.add("{name.name} = {written}\n")
    }
  }

  text
}

// The nearest section is the one with the longest path that this one's begins with.
fn nearest(part: Part, has_it: fn(Part) -> Bool) -> Part? {
  Part.all
    .filter(other => part.prefix.starts_with(other.prefix) and has_it(other))
    .max_by(other => other.prefix.size)
}

fn World.sort_and_zero(self, part: Part, written: ModelUnit) -> (Sort, Int) {
  if written.sort is :gauge and nearest(part, other => @air.has(other)) is some(owner) {
    return (:absolute, 1000 * (@air.get(owner) else panic("it has one")))
  }

  (written.sort, written.zero)
}

table sum_sort(left: Sort, right: Sort) -> Sort? {
  :heat or :warming            | :warming            => left
  :warming                     | :heat               => right
  :absolute or :gauge or :drop | :drop               => left
  :drop                        | :absolute or :gauge => right
  _                            | _                   => none
}

table difference_sort(left: Sort, right: Sort) -> Sort? {
  :heat or :warming            | :warming  => left
  :heat                        | :heat     => :warming
  :absolute or :gauge or :drop | :drop     => left
  :absolute                    | :absolute => :drop
  :gauge                       | :gauge    => :drop
  _                            | _         => none
}

// A line that's written in `owner`, and is being worked out for `part`.
data Line { part: Part, owner: Part, name: Name }

fn World.term(self, line: Line, term: Term, visiting: [Line]) -> (Sort, Int)? {
  match term {
    :number(n, written) => {
      (sort, zero) = @sort_and_zero(line.part, written)
      (sort, zero + Int(n) * written.size)
    }
    :local(name) | :dotted(:top, name) => @value(line.part, line.part, name, visiting)
    :dotted(other, name) => {
      is_around = other != line.owner and line.owner.prefix.starts_with(other.prefix)
      @value(if is_around and name == line.name { line.part } else { other }, other, name, visiting)
    }
  }
}

// Works out for `part` the formula that's in force in `source`.
fn World.value(self, part: Part, source: Part, name: Name, visiting: [Line]) -> (Sort, Int)? {
  line = Line { part, owner: try nearest(source, other => @settings.has((other, name))), name }
  if visiting.has(line) { return none }
  deeper = visiting + [line]
  (sort, value) = match try @settings.get((line.owner, name)) {
    :single(term) => try @term(line, term, deeper)
    :sum(left, right) => {
      (a, b) = (try @term(line, left, deeper), try @term(line, right, deeper))
      (try sum_sort(a.0, b.0), a.1 + b.1)
    }
    :difference(left, right) => {
      (a, b) = (try @term(line, left, deeper), try @term(line, right, deeper))
      (try difference_sort(a.0, b.0), a.1 - b.1)
    }
  }

  if value < 0 and sort is :heat | :absolute { none } else { (sort, value) }
}

fn World.floored(self, part: Part, name: Name, wanted: ModelUnit) -> Int? {
  (sort, value) = try @value(part, part, name, [])
  (wanted_sort, zero) = @sort_and_zero(part, wanted)
  if sort == wanted_sort { (value - zero).floor_div(wanted.size) } else { none }
}

// Compares each setting of each section, in each unit.
fn expect_as_modeled(world: World, limit: Int) {
  (parsed, unreadable) = plant.parse(world.text())
  expect unreadable.is_empty()
  var values = Resolver(parsed)
  for name in Name.all {
    for wanted in ModelUnit.all {
      (blocks, _) =
        template.parse("[c]\nF = {name.name} in {wanted.text}, round floor, max {limit}")
      field = blocks[0].fields.values()[0]
      for part in Part.all {
        section = parsed.find_section(part.path) else plant.top
        actual = convert(edit values, section, field).exported.text().to_int() catch _ { none }
        modeled = world.floored(part, name, wanted)
        expect actual == if modeled is some(number) and number <= limit { modeled } else { none }
      }
    }
  }
}

test "any plant matches the model" (world: World, limit: i16) { expect_as_modeled(world, limit) }

// Few random plants have a valid formula that's inherited by a section with other values.
test "a default formula matches the model in sections with their own inputs" (
  inputs: [(i8, ModelUnit)?; 5],
  air: Map<Part, AirKilopascals>,
  owner: Part,
  margin: i8,
) {
  var world = World { settings: Map(), air }
  for index, part in Part.all {
    if inputs[index] is some((n, written)) {
      world.settings[(part, :x)] = :single(:number(n, written))
    }
  }

  for written in [ModelUnit.delta_fahrenheit, ModelUnit.kpa, ModelUnit.barg] {
    world.settings[(owner, :y)] = :difference(:local(:x), :number(margin, written))
    expect_as_modeled(world, Int.max_value())
  }
}

// Nor do many have overrides that stack, skip a level, or name a section that isn't around them.
test "overrides match the model in sections with their own inputs" (
  inputs: [i8?; 5],
  air: Map<Part, AirKilopascals>,
  is_default_at_top: Bool,
  named_by_valve: Part,
  named_by_b: Part,
) {
  var world = World { settings: Map(), air }
  world.settings[(:top, :x)] = :single(:number(9, :barg))
  for index, part in Part.all {
    if inputs[index] is some(n) { world.settings[(part, :x)] = :single(:number(n, :kpag)) }
  }

  owner = if is_default_at_top { Part.top } else { Part.wells }
  world.settings[(owner, :y)] = :sum(:local(:x), :number(1, :kpa))
  for (part, named) in [(Part.a, Part.wells), (Part.b, named_by_b), (Part.valve, named_by_valve)] {
    world.settings[(part, :y)] = :sum(:dotted(named, :y), :number(10, :kpa))
    expect_as_modeled(world, Int.max_value())
  }
}

// The ways to work out a setting of 1 from the one before it, which is written as X.
table Stage  | text: Str            | has_unit: Bool | keeps_earlier: Bool {
  bare       | "1"                  | false          | false
  percent    | "100 %"              | true           | false
  canceled   | "1 kg/kg"            | true           | false
  flow_ratio | "flow / flow"        | true           | false
  named      | "X"                  | false          | true
  arithmetic | "-(2 - 3 * X^2) / 1" | false          | true
  listed     | "max(0, sum(X, 0))"  | false          | true
  with_ppm   | "X + 0 ppm"          | true           | true
  dotted     | "w.a.X"              | false          | true
  starred    | "min(w.*.X)"         | false          | true
}

table LimitedField | options: Str | has_unit: Bool | count: Int {
  in_percent       | " in %"      | true           | 100
  in_steps         | " in 0.5 %"  | true           | 200
  by_mass          | " in kg/kg"  | true           | 1
  plain            | ""           | false          | 1
  plain_steps      | " in 0.1"    | false          | 10
}

fn expect_limit_needs_a_unit(stages: [Stage], field: LimitedField, option: Str) {
  var settings = "v = 1\nflow = 2 kg/s\nx0 = 1\n", has_unit = false
  for at, stage in stages {
    settings.add("x{at + 1} = {stage.text.replace("X", "x{at}")}\n")
    has_unit = stage.has_unit or (has_unit and stage.keeps_earlier)
  }

  limit = "x{stages.size}"
  found = outcome("{settings}[w.a]\n[w.b]", "v{field.options}, {option} {limit}")
  if field.has_unit and not has_unit {
    expect found.starts_with("the limit {limit} comes from bare numbers alone")
  } else {
    expect found == "{field.count}"
  }
}

test "a setting can limit a field that has a unit just if some number behind it has one" (
  stages: List<Stage>,
  field: LimitedField,
  is_minimum: Bool,
) {
  expect_limit_needs_a_unit(stages, field, if is_minimum { "min" } else { "max" })
}

test "each two ways to work out a limit meet each kind of field" {
  (first, option) = (each(Stage.all), each("min", "max"))
  for second in Stage.all {
    for field in LimitedField.all { expect_limit_needs_a_unit([first, second], field, option) }
  }
}

test "a limit is judged by the values of its own section" {
  settings = "v = 50 %\nfull = 100 %\ncap = full\n[w.a]\nfull = 100\n[w.b]\ncap = w.cap * 2\n"
  expect outcome(settings, "v in %, min 0, max {each("cap", "w.b.cap")}") == "50"
  expect outcome("{settings}full = 100", "v in %, max {each("w.a.cap", "w.b.cap")}")
    .ends_with(".cap a unit")
}

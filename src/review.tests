// The proofs start after a template is read and stop before the review is laid out, and they don't
// say that a valid plant is accepted. So this goes from the inputs' text to the outputs', and
// compares them with a model that shares no code with the program.
import decimal
import ./parsed_inputs { parse_both }
import ./template

fn review_of(settings_text: Str, template_text: Str) -> Text {
  (settings, blocks) = parse_both(settings_text, template_text)
  text(plan.make(settings, blocks))
}

// This doesn't use the program's reader or its gap, so that a slip in those can't hide here too.
fn shown_cells(shown: Str) -> List<Str> {
  shown.split_text("  ").map(cell => cell.trim()).filter(cell => not cell.is_empty())
}

table Mode       | round: Round {
  nearest        | :half_up
  nearest_even   | :half_even
  floor          | :floor
  ceiling        | :ceiling
  toward_zero    | :down
  away_from_zero | :up
}

table ModelUnit | text: Str  | pascals: Int | zero: Int {
  tenth_bars    | "0.1 barg" | 10_000       | 93_500
  tenths        | "0.1 kPag" | 100          | 93_500
  fives         | "5 kPaa"   | 5000         | 0
}

type Form = bare | absolute | gauge | setting
type Places = Int where 0 <= it <= 2

// How many counts there are to spare, so that most limits are only just met, or only just missed.
type Room = Int where -1 <= it <= 2

data ModelField {
  pascals_gauge: i16,
  unit: ModelUnit,
  places: Places,
  mode: Mode?,
  low: (Form, Room)?,
  high: (Form, Room)?,
}

fn ModelField.pascals_per_count(self) -> Int { @unit.pascals / Int(10).pow(@places) }

fn ModelField.above_zero(self) -> Int { 93_500 + Int(@pascals_gauge) - @unit.zero }

fn ModelField.count(self) -> Int {
  @above_zero().mul_div(1, @pascals_per_count(), @mode?.round else :floor) else panic("it's small")
}

fn ModelField.is_valid(self) -> Bool {
  (@mode is not none or @above_zero() % @pascals_per_count() == 0)
    and @low is not some((_, -1))
    and @high is not some((_, -1))
}

// Writes a number as the review does one that isn't rounded, with no zeros after its last decimal.
fn short_text(count: Int, places: Size) -> Text {
  if places > 0 and count % 10 == 0 { return short_text(count / 10, places - 1) }
  decimal.text(count, places)
}

fn ModelField.converted(self) -> Text { short_text(@above_zero() * 10_000 / @unit.pascals, 4) }

// The number that a limit's cell begins with.
fn ModelField.limit_shown(self, limit: (Form, Room)?, direction: Int) -> Text {
  (form, room) = limit else return "-"
  count = @count() + direction * room
  if form is :bare { decimal.text(count, @places) } else { short_text(count, @places) }
}

// Adds the field to the template, and what it names to the settings.
fn ModelField.write(self, name: Str, edit settings: Text, edit fields: Text) {
  settings.add("{name} = {@pascals_gauge} Pag\n")
  fields.add("{name.upper_ascii()} = {name} in {@unit.text}, decimals {@places}")
  if @mode is some(mode) { fields.add(", round {mode.name}") }
  for (option, limit, direction) in [("min", @low, -1), ("max", @high, 1)] {
    (form, room) = limit else continue
    count = @count() + direction * room
    pascals = @unit.zero + count * @pascals_per_count()
    if form is :setting { settings.add("{name}_{option} = {pascals - 93_500} Pag\n") }
    fields.add(match form {
      :bare => ", {option} {decimal.text(count, @places)}"
      :absolute => ", {option} {pascals} Paa"
      :gauge => ", {option} {pascals - 93_500} Pag"
      :setting => ", {option} {name}_{option}"
    })
  }

  fields.add("\n")
}

fn expect_as_modeled(models: [ModelField]) {
  var settings_text = "air_pressure = 1 bara\n[hill]\nair_pressure = 935 mbara\n[hill.w]\n"
  var template_text = "[plc for hill.*]\n"
  for index, model in models {
    model.write("p{index}", edit settings_text, edit template_text)
  }

  (settings, blocks) = parse_both(settings_text, template_text)

  invalid_count = models.count(model => not model.is_valid())
  made = plan.make(settings, blocks) catch blocked {
    expect blocked.problems.size == invalid_count
    return
  }

  expect invalid_count == 0
  review = text(made)
  var file = ""
  for index, model in models {
    number = decimal.text(model.count(), model.places)
    file.add("P{index}={number}\n")
    line = review.lines()[5 + index]
    shown = shown_cells(line)
    expect shown[..3].join("|") == "P{index}|p{index}|{model.pascals_gauge} Pag"
    expect shown[3] == model.converted()
    expect shown[4..7].join("|") == "{number}|{model.unit.text}|{model.mode?.name else "-"}"
    expect shown[7].cut(' ').0 == model.limit_shown(model.low, -1)
    expect shown[8].cut(' ').0 == model.limit_shown(model.high, 1)
  }

  expect made.controllers.map(controller => controller.text()) == [file]
  expect files_described(review) == Map.of_pairs([("plc-w.conf", file)])
}

test "any field is exported and reviewed as in the model" (model: ModelField) {
  expect_as_modeled([model])
}

test "each rounding meets each form of limit, on a tie and at the very edge" {
  model = ModelField {
    pascals_gauge: each(-250, 250),
    unit: :tenths,
    places: 0,
    mode: each(Mode.all),
    low: none,
    high: none,
  }

  for form in Form.all {
    just_within = ModelField { ..model, low: (form, 0), high: (form, 0) }
    expect_as_modeled([just_within, model])
    expect_as_modeled([just_within, ModelField { ..just_within, low: (form, -1) }])
    expect_as_modeled([ModelField { ..just_within, high: (form, -1) }, just_within])
  }
}

test "the review lists the air pressure, however a field comes to use it" {
  field = each("gauge in bara", "absolute in barg", "absolute in bara, max 9 barg")
  settings = "air_pressure = 1 bara\ngauge = 2 barg\nabsolute = 3 bara"
  expect review_of(settings, "[plc]\nP = {field}")
    .contains("\nUsing\n  air_pressure  1 bara  line 1\n")
}

test "the review shows why 14 barg and 1 bar come to 15.1 barg" {
  settings =
    "air_pressure = 1 bara\n[w]\np = 14 barg\n[w.a]\nair_pressure = 0.9 bara\nq = w.p + 1 bar"
  review = review_of(settings, "[plc for w.a]\nQ = q in barg, decimals 1")
  expect review.contains(" 15.1 ") and review.contains(" 0.9 bara ") and review.contains(" 1 bara ")
}

test "another section's override is exported with its defaults and their inputs" {
  settings = "[w]\np = x + 1\n[w.hill]\np = w.p + 10\n[w.hill.a]\nx = 2\np = w.hill.p + 100"
  using = """
    Using
      p in [w.hill.a]  w.p + 10  line 4, inherited from [w.hill]
      p in [w.hill.a]  x + 1     line 2, inherited from [w]
      x in [w.hill.a]  2         line 6

    """
  expect review_of(settings, "[plc]\nP = w.hill.a.p").ends_with(using)
}

type AirKilopascals = Int where 80 <= it <= 105

// The ways in which a controller for [w] can come to use a gauge pressure of [hill].
table Route     | field: Str {
  exported      | "hill.p in bara"
  input         | "sum in bara"
  deeper_input  | "copied in barg"
  limit         | "low in bara, max hill.p"
  limit_formula | "low in barg, max sum"
}

test "a gauge pressure in the review comes with its air pressure" (
  route: Route,
  air: AirKilopascals,
  is_inherited: Bool,
) {
  (outer, inner) = if is_inherited {
    ("air_pressure = {air} kPaa", "")
  } else {
    ("", "air_pressure = {air} kPaa")
  }

  settings = "{outer}\n[hill]\n{inner}\np = 14 barg\n"
    + "[w]\nair_pressure = 1 bara\nlow = 2 bara\nsum = hill.p + 1 bar\ncopied = sum"
  review = review_of(settings, "[plc for w]\nP = {route.field}, decimals 2")
  expect review.contains(" 14 barg ") and review.contains(" {air} kPaa ")
}

type TermCount = Int where 50 <= it <= 300
type LongPart = original | input | limit | field_name

test "a long formula or name doesn't widen the other rows" (part: LongPart, count: TermCount) {
  terms = " + 0".repeat(count)
  letters = "long".repeat(count)
  limit = if part is :limit { letters } else { "high" }
  field_name = if part is :field_name { letters } else { "X" }
  settings = "a = 1\nb = 2\n{limit} = 9\n"
    + "x = a + y{if part is :original { terms } else { "" }}\n"
    + "y = b{if part is :input { terms } else { "" }}"
  review = review_of(settings, "[plc]\nP = x\n{field_name} = x, max {limit}\nQ = a, decimals 1")
  for line in review.lines() {
    expect line.size < 100 or line.contains(terms) or line.contains(letters)
  }

  expect review.contains(terms) or review.contains(letters)
  expect files_described(review).get("plc.conf") == "P=3\n{field_name}=3\nQ=1.0\n"
}

test "a review is read back whatever its cells hold, or however wide they all are" {
  terms = " + 0 delta_°C".repeat(each(0, 1, 7, 30))
  fields = "[plc]\nField = Setting in °C, decimals 1\nline = line in °C, max 9 °C"
  review = review_of("Setting = -5 °C{terms}\nline = 2 °C{terms}", fields)
  expect files_described(review) == Map.of_pairs([("plc.conf", "Field=-5.0\nline=2\n")])
}

// These lie on each side of the size at which a row stops being lined up.
table CellSize     | bytes: Size {
  short            | 12
  medium           | 30
  longest_lined_up | 100
  shortest_wide    | 101
  very_long        | 3000
}

// Each cell says where it belongs, so none can stand in for another.
fn numbered_cells(sizes: [List<CellSize>]) -> List<List<Text>> {
  List.filled_by(sizes.size, row => List.filled_by(sizes[row].size, column => {
    label = "{row}.{column} °C"
    label + "x".repeat(sizes[row][column].bytes - label.size)
  }))
}

fn expect_cells_read_back(sizes: [List<CellSize>], aligned: [unicode.Align]) {
  rows = numbered_cells(sizes)
  lines = lay_out(rows, aligned).lines()
  expect lines.size == rows.size
  for at, line in lines {
    shown = shown_cells(line)
    expect shown.join("|") == rows[at].join("|")
  }
}

test "any table shows every cell of every row, in order" (
  sizes: List<List<CellSize>>,
  aligned: List<unicode.Align>,
) {
  expect_cells_read_back(sizes, aligned)
}

test "a long cell loses nothing, whichever row and column it's in" {
  var sizes = List.filled(3, List.filled(columns.size, CellSize.short))
  sizes[each(0..3)][each(0..columns.size)] = each(CellSize.shortest_wide, CellSize.very_long)
  expect_cells_read_back(sizes, alignments)
}

test "rows with no long cell are lined up as the library does it" (
  sizes: List<List<CellSize>>,
  aligned: List<unicode.Align>,
) {
  rows = numbered_cells(sizes.map(row => row.filter(size => size.bytes <= 100)))
  expect lay_out(rows, aligned) == unicode.format_table(rows, aligned)
}

test "no input puts a control character in the review" {
  both = "x = 1 m + y # c\ny = 2 m|[plc]\nX = x in 0.1 m, max 9 m"
  control = each("\u{0}", "\t", "\u{b}", "\u{c}", "\r", "\u{1b}", "\u{85}", "\u{202e}")
  for at in 0..=both.size {
    damaged = "{both[..at]}{control}{both[at..]}"
    (settings_text, some(template_text)) = damaged.cut('|') else panic("it has both files")
    (settings, unreadable) = plant.parse(settings_text)
    (blocks, wrong) = template.parse(template_text)
    if not (unreadable + wrong).is_empty() { continue }
    expect not text(plan.make(settings, blocks)).contains(control)
  }
}

fn using_cells(settings_text: Str, template_text: Str) -> Text {
  review = review_of(settings_text, template_text)
  (_, some(using)) = review.cut_text("\nUsing\n") else panic("the controller has inputs")
  shown_cells(using).join("|")
}

test "a starred name is listed under Using as its dotted names would be" {
  settings = """
    air_pressure = 1 bara
    [w]
    p = rated - 1 bar
    low = min(VALUES)
    [w.b.valve]
    [w.a]
    air_pressure = 0.9 bara
    p = 5 barg
    [w.b]
    rated = 7 barg
    """
  fields = each(
    "[plc for w]\nL = low in kPaa",
    "[plc for w.b]\nL = low in kPaa",
    "[plc for w.a]\nP = p in kPaa, min low",
    "[plc]\nL = w.low in kPag",
  )
  starred = using_cells(settings.replace("VALUES", "w.*.p"), fields)
  dotted = using_cells(settings.replace("VALUES", "w.b.p, w.a.p"), fields)
  expect starred == dotted.replace("w.b.p, w.a.p", "w.*.p")
}

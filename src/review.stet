// The review copy, which shows what was written beside what each controller gets.
part review_reading

import unicode
import ./conversion
import ./dependencies
import ./plan { Controller, Plan, Row }
import ./plant { Place, Plant, SectionId }
import ./template { Field }

pub const file_name = "review.txt"

// The layout, which the writer here and the reader in review_reading.stet share. Changing it can
// keep an export from replacing one that was made before the change.
const title = "Review copy from plantset"
const heading_start = "== "  // A table's heading is as in `== pump.conf, for [pumps.p1]`.
const heading_middle = ", for "
const cell_gap = "  "
const widest_cell = 100

table Column | heading: Str | align: unicode.Align {
  field      | "Field"      | :left
  setting    | "Setting"    | :left
  original   | "Original"   | :left
  converted  | "Converted"  | :right
  exported   | "Exported"   | :right
  unit       | "Unit"       | :left
  rounding   | "Rounding"   | :left
  min        | "Min"        | :left
  max        | "Max"        | :left
  origin     | "From"       | :left
}

const columns: List<Text> = Column.all.map(column => "{column.heading}")
const alignments: List<unicode.Align> = Column.all.map(column => column.align)

pub fn text(made: Plan) -> Text {
  claim every controller in made.controllers { result.contains(table_text(made.plant, controller)) }
  claim every controller in made.controllers {
    result.contains(inputs_text(made.plant, controller))
  }

  var review = "{title}\n"
  for done, controller in made.controllers {
    // Without this, the proof takes a long search.
    invariant every at in 0..done {
      review.contains(table_text(made.plant, made.controllers[at]))
        and review.contains(inputs_text(made.plant, made.controllers[at]))
    }

    review.add(table_text(made.plant, controller))
    review.add(inputs_text(made.plant, controller))
  }

  review + (requirements_text(made) + warnings_text(made))
}

fn requirements_text(made: Plan) -> Text {
  if made.requirements.is_empty() { return "" }
  var listed = "\nRequirements\n\n"
  for checked in made.requirements {
    listed.add("line {checked.required.line}: {checked.required.written}\n")
    for outcome in checked.outcomes {
      word = match outcome.verdict {
        :holds => "holds"
        :skipped(_) => "skipped"
        :unskippable(_) | :broken(_) | :uncheckable(_) => panic("that blocks the plan")
      }

      listed.add("  {word} in {made.plant.label(outcome.section)}\n")
    }
  }

  listed
}

fn warnings_text(made: Plan) -> Text {
  if made.warnings.is_empty() { return "" }
  var listed = "\nWarnings\n\n"
  for warning in made.warnings { listed.add("line {warning.line}: {warning.message}\n") }
  listed
}

fn table_text(settings: Plant, controller: Controller) -> Text {
  claim result.starts_with("\n== {controller.file_name}, ")
  claim result.ends_with(lay_out(grid(settings, controller), alignments))

  "\n{heading_start}{controller.file_name}{heading_middle}{settings.label(controller.section)}\n\n"
    + lay_out(grid(settings, controller), alignments)
}

// A row with such a cell isn't lined up with the rest.
fn is_wide(cell: Str) -> Bool { cell.size > widest_cell }

// Lines up the rows, apart from any with a very long cell, to which all the rest would be padded.
// Cells aren't escaped, since the parsers let no control character into them.
fn lay_out(rows: [List<Text>], aligned: [unicode.Align]) -> Text {
  // Apart from spaces, it's just a line for each row, with all of that row's cells, in order.
  claim unspaced(result) == rows.flat_map(row => unspaced_cells(row) + "\n")

  widths = column_widths(rows)
  var laid_out = ""
  for row in rows {
    laid_out.add(row_text(row, if row.any(cell => is_wide(cell)) { [] } else { widths }, aligned))
  }

  laid_out
}

fn column_widths(rows: [List<Text>]) -> List<Int> {
  var widths = List<Int>()
  for row in rows {
    if row.any(cell => is_wide(cell)) { continue }
    widths.grow_to(row.size, 0)
    for at, cell in row { widths[at] = max(widths[at], unicode.display_width(cell)) }
  }

  widths
}

// A cell isn't padded if its column has no width, and nor is the end of the line.
fn row_text(row: [Text], widths: [Int], aligned: [unicode.Align]) -> Text {
  claim unspaced(result) == unspaced_cells(row) + "\n"

  var line = ""
  for at, cell in row {
    invariant unspaced(line) == unspaced_cells(row[..at])

    room = if widths.get(at) is some(width) { width - unicode.display_width(cell) } else { 0 }
    (before, after) = if aligned.get(at) is some(:right) { (room, 0) } else { (0, room) }
    add_spaces(edit line, before)
    line.add(cell)
    if at < row.size - 1 { add_spaces(edit line, after + cell_gap.size) }
  }

  line + "\n"
}

fn add_spaces(edit line: Text, count: Int) {
  claim unspaced(line) == unspaced(old line)

  for _ in 0..count { line.push(' ') }
}

spec fn unspaced(text: [u8]) -> [u8] { text.filter(byte => byte != ' ') }

spec fn unspaced_cells(row: [Text]) -> [u8] { row.flat_map(cell => unspaced(cell)) }

// Whether a line of the table has this text under that heading.
spec fn shows(headings: [Text], line: [Text], heading: Str, cell: [u8]) -> Bool {
  any at in 0..min(headings.size, line.size) { headings[at] == heading and line[at] == cell }
}

// The headings, and then a line for each field.
fn grid(settings: Plant, controller: Controller) -> List<List<Text>> {
  claim result.size == 1 + controller.rows.size
  claim every line in result { line.size == columns.size }

  // Each has the very text that's in the controller's file, beside what was written and the value
  // before it was rounded.
  claim every at, row in controller.rows {
    (headings, line) = (result[0], result[1 + at])
    exported = row.converted.exported
    settings.setting_at(row.converted.place.setting) is some(setting)
      and shows(headings, line, "Field", row.field.name)
      and shows(headings, line, "Original", setting.written)
      and shows(headings, line, "Converted", exported.encoding.show(exported.exact))
      and shows(headings, line, "Exported", exported.numeral())
  }

  [copy columns] + controller.rows.map(row => cells(settings, row))
}

fn cells(settings: Plant, row: Row) -> List<Text> {
  field = row.field
  exported = row.converted.exported
  rules = exported.encoding
  [
    field.name,
    field.reference,
    settings.setting(row.converted.place.setting).written,
    rules.show(exported.exact),
    exported.text(),
    if field.unit_text.is_empty() { "-" } else { field.unit_text },
    rules.rounding?.name else "-",
    conversion.limit_text(rules, rules.minimum, field.minimum),
    conversion.limit_text(rules, rules.maximum, field.maximum),
    origin(settings, row.converted.place),
  ]
}

fn origin(settings: Plant, place: Place) -> Text {
  setting = settings.setting(place.setting)
  if setting.section == place.section { return "line {setting.line}" }
  "line {setting.line}, inherited from {settings.label(setting.section)}"
}

// Lists the other settings that a controller's numbers and limits were worked out from.
fn inputs_text(settings: Plant, controller: Controller) -> Text {
  var rows = List<List<Text>>()
  for place in inputs(settings, controller) {
    setting = settings.setting(place.setting)
    is_local = place.section == controller.section
    where_from = if is_local { "" } else { " in {settings.label(place.section)}" }
    rows.push(["  {setting.name}{where_from}", setting.written, origin(settings, place)])
  }

  if rows.is_empty() { "" } else { "\nUsing\n" + lay_out(rows, []) }
}

fn inputs(settings: Plant, controller: Controller) -> List<Place> {
  exported = Set.of(controller.rows.map(row => row.converted.place))
  var starts = exported.keys()
  for row in controller.rows {
    for name in names_in_template(row.field) {
      if settings.locate(controller.section, name) is some(place) { starts.push(place) }
    }
  }

  // An exported setting shares its section and its name with the defaults that it builds on.
  exported_names = Set.of(exported.map(place => section_and_name(settings, place)))
  reached = dependencies.walk(starts, place => {
    is_local = place.section == controller.section
    if is_local or exported_names.has(section_and_name(settings, place)) {
      return dependencies.named_and_air(settings, place)
    }

    // An input from another section is followed only to its air pressure, or every controller that
    // uses a total would list the whole plant.
    if dependencies.air(settings, place) is some(air) { [air] } else { [] }
  })

  reached[exported.size..]  // The exported settings come first, and have their own rows.
}

fn section_and_name(settings: Plant, place: Place) -> (SectionId, Text) {
  (place.section, settings.setting(place.setting).name)
}

// The settings that a field's unit and limits depend on.
fn names_in_template(field: Field) -> List<Text> {
  var names = List<Text>()
  if field.unit.needs_air() { names.push(plant.air_name) }
  for limit in [field.minimum, field.maximum] {
    match limit?.bound {
      some(:setting(name)) => names.push(name)
      some(:measured(_, written)) => if written.needs_air() { names.push(plant.air_name) }
      some(:bare(_)) | none => {}
    }
  }

  names
}

// Reads an earlier review, to which notes may have been added, to learn what its export wrote.
part of review

// A line that resembles a row or a heading, but can't be one that an export wrote.
pub data Imitation { line: Int }

type Table {
  file_name: Text,
  line: Int,
  numbers_end: Int? = none,  // Where the numbers end on a line, which the columns' names show.
  numbers: Map<Text, Text> = Map(),
}

// What has been read so far.
type Reading { has_title: Bool = false, tables: List<Table> = [] }

// What a line looks like, whether or not an export wrote it.
type Line =
  | title
  | heading(controller: Str)
  | column_names(numbers_end: Int)
  | row(field: Str, number: Str)
  | broken_row  // It begins or ends like a row, but isn't a whole one.
  | note        // Anything else, including the review's own lists.

// Gives the name and the text of each controller's file that a review copy describes. Other text
// describes none.
pub fn files_described(review: Str) -> Map<Text, Text> {
  lines = review.lines().map(line => line.trim_prefix("\u{feff}"))
  var files = Map<Text, Text>()
  if not lines.any(line => line.starts_with(title)) { return files }
  for found in read_tables(lines) {
    if found.numbers.is_empty() or files.has(found.file_name) {
      fail Imitation { line: found.line }
    }

    files[found.file_name] = found.numbers.map((field, number) => "{field}={number}\n").join("")
  }

  files
}

fn read_tables(lines: [Str]) -> List<Table> {
  var reading = Reading {}
  for index, written in lines {
    line = classify(written, reading.tables.last()?.numbers_end)
    if not reading.can_go_on_with(line) { fail Imitation { line: index + 1 } }
    reading.add(line, index + 1)
  }

  reading.tables
}

// Whether an export, or a harmless note, could have put this line next.
fn Reading.can_go_on_with(self, line: Line) -> Bool {
  match line {
    :title => not @has_title
    :heading(_) | :note => true
    :column_names(_) => @tables.last() is some(current) and current.numbers_end is none
    :row(field, _) => @tables.last() is some(current) and not current.numbers.has(field)
    :broken_row => false
  }
}

fn Reading.add(edit self, line: Line, line_number: Int) {
  match line {
    :title => @has_title = true
    :heading(name) =>
      @tables.push(Table { file_name: name + plan.file_extension, line: line_number })
    :column_names(end) => @current_table().numbers_end = end
    :row(field, number) => @current_table().numbers[field] = number
    :broken_row | :note => {}
  }
}

// Only the next table ends one. If a note could, it would vouch for a file that was cut short.
fn Reading.current_table(self) -> edit Table { @tables[@tables.size - 1] }

const after_controller_name: Text = plan.file_extension + heading_middle

// A row's leading cells go from its field to its exported number.
const leading_count = Int(Column.exported) + 1

fn classify(line: Str, numbers_end: Int?) -> Line {
  if line == title { return :title }
  if line.strip_prefix(heading_start)?.cut_text(after_controller_name) is some((name, some(_))) {
    return :heading(name)
  }

  row = line.split_text(cell_gap).map(cell => cell.trim()).filter(cell => not cell.is_empty())
  if row.size < leading_count { return :note }
  if row[..leading_count].join(cell_gap) == columns[..leading_count].join(cell_gap) {
    return :column_names(unicode.display_width(leading_text(line, row)))
  }

  // A row with a note inside it still begins or ends like one, so it isn't passed over as a note.
  match (begins_like_row(line, row, numbers_end), ends_like_row(row)) {
    (true, true) if row.size >= columns.size =>
      :row(Column.field.cell(row), Column.exported.cell(row))
    (false, false) => :note
    else => :broken_row
  }
}

fn Column.cell(self, row: [Str]) -> Str { row[Int(self)] }

// Whether it has a field and a number, just where an export would have put them.
fn begins_like_row(line: Str, row: [Str], numbers_end: Int?) -> Bool {
  end = numbers_end else return false
  leading = leading_text(line, row)
  is_laid_out = unicode.display_width(leading) == end
    or (row.any(cell => is_wide(cell)) and leading == row[..leading_count].join(cell_gap))
  is_laid_out
    and Column.field.cell(row).bytes.all(byte => byte.is_letter() or byte.is_digit() or byte == '_')
    and Column.exported.cell(row).bytes.all(byte => byte.is_digit() or byte is '-' | '.')
}

// Whether a cell after the leading ones gives a line's number, as a row's last does.
fn ends_like_row(row: [Str]) -> Bool {
  row[leading_count..].any(cell => {
    cell.split_text("line ")[1..].any(rest => rest.get(0) is some('0'..='9'))
  })
}

// The line as far as the end of its leading cells.
fn leading_text(line: Str, row: [Str]) -> Str {
  var rest = line
  for cell in row[..leading_count] {
    rest = rest.cut_text(cell).1 else panic("the cells are from this line")
  }

  line[..line.size - rest.size]
}

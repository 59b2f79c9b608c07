// Reads an earlier review, to which notes may have been added, to learn what its export wrote.
part of review

// A line that resembles a row or a heading, but can't be one that an export wrote.
pub data Imitation { line: Int }

type Table {
  file_name: Text,
  line: Int,
  numbers_end: Int? = none,  // The column where the numbers end, once the headings have been read.
  numbers: Map<Text, Text> = Map(),
}

// Gives the name and the text of each controller's file that a review copy describes. Other text
// describes none.
pub fn files_described(review: Str) -> Map<Text, Text> {
  lines = review.lines().map(line => line.trim_prefix("\u{feff}"))
  var files = Map<Text, Text>()
  if not lines.any(line => line.starts_with(title)) { return files }
  for found in read_tables(lines) {
    if found.numbers.is_empty() or files.has(found.file_name) {
      fail Imitation { line: found.line }
    }

    files[found.file_name] = found.numbers.map((field, number) => "{field}={number}\n").join("")
  }

  files
}

// Only the next table ends one. If a note could, it would vouch for a file that was cut short.
fn read_tables(lines: [Str]) -> List<Table> {
  var tables = List<Table>(), has_title = false
  for index, line in lines {
    imitation = Imitation { line: index + 1 }
    row = line.split_text("  ").map(cell => cell.trim()).filter(cell => not cell.is_empty())
    if line == title {
      if has_title { fail imitation }
      has_title = true
    } else if line.strip_prefix("== ")?.cut_text(".conf, for ") is some((name, some(_))) {
      tables.push(Table { file_name: "{name}.conf", line: index + 1 })
    } else if is_headings(row) or resembles_row(row) {
      edit current = tables.last() else fail imitation
      if not current.add(line, row) { fail imitation }
    }
  }

  tables
}

// A row's first cells go from its field to its exported number.
const leading_count = 5

fn is_headings(row: [Str]) -> Bool {
  row.size >= leading_count
    and row[..leading_count].join("  ") == columns[..leading_count].join("  ")
}

// This is loose, so that a row with a note in it is never passed over as just a note.
fn resembles_row(row: [Str]) -> Bool {
  row.size > leading_count and row[leading_count..].any(cell => {
    cell.split_text("line ")[1..].any(rest => rest.get(0) is some('0'..='9'))
  })
}

// Returns false unless the line is what an export would have put next, up to its exported number.
fn Table.add(edit self, line: Str, row: [Str]) -> Bool {
  leading = leading_text(line, row)
  end = unicode.display_width(leading)
  if @numbers_end is none {
    @numbers_end = end
    return is_headings(row)
  }

  (field, number) = (row[0], row[leading_count - 1])
  is_laid_out = end == @numbers_end
    or (row.any(cell => cell.size > widest_cell) and leading == row[..leading_count].join("  "))
  is_row = row.size >= columns.size
    and field.bytes.all(byte => byte.is_letter() or byte.is_digit() or byte == '_')
    and number.bytes.all(byte => byte.is_digit() or byte is '-' | '.')
  if not is_laid_out or not is_row or @numbers.has(field) { return false }
  @numbers[field] = number
  true
}

// The line as far as the end of its leading cells.
fn leading_text(line: Str, row: [Str]) -> Str {
  var rest = line
  for cell in row[..leading_count] {
    rest = rest.cut_text(cell).1 else panic("the cells are from this line")
  }

  line[..line.size - rest.size]
}

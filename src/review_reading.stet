// Reads an earlier review, to which notes may have been added, to learn what its export wrote.
part of review

// A line that resembles a row or a heading, but can't be one that an export wrote.
pub data Imitation { line: Int }

type Table {
  file_name: Text,
  line: Int,
  numbers_end: Int? = none,  // The column where the numbers end, once the headings have been read.
  numbers: Map<Text, Text> = Map(),
}

// Gives the name and the text of each controller's file that a review copy describes. Other text
// describes none.
pub fn files_described(review: Str) -> Map<Text, Text> {
  lines = review.lines().map(line => line.trim_prefix("\u{feff}"))
  var files = Map<Text, Text>()
  if not lines.any(line => line.starts_with(title)) { return files }
  for found in read_tables(lines) {
    if found.numbers.is_empty() or files.has(found.file_name) {
      fail Imitation { line: found.line }
    }

    files[found.file_name] = found.numbers.map((field, number) => "{field}={number}\n").join("")
  }

  files
}

// Only the next table ends one. If a note could, it would vouch for a file that was cut short.
fn read_tables(lines: [Str]) -> List<Table> {
  var tables = List<Table>(), has_title = false
  for index, line in lines {
    imitation = Imitation { line: index + 1 }
    row = line.split_text("  ").map(cell => cell.trim()).filter(cell => not cell.is_empty())
    if line == title {
      if has_title { fail imitation }
      has_title = true
    } else if line.strip_prefix("== ")?.cut_text(".conf, for ") is some((name, some(_))) {
      tables.push(Table { file_name: "{name}.conf", line: index + 1 })
    } else if is_headings(row) {
      edit current = tables.last() else fail imitation
      if current.numbers_end is not none { fail imitation }
      current.numbers_end = unicode.display_width(leading_text(line, row))
    } else if edit tables.last() is some(current) and current.begins_like_row(line, row) {
      is_whole = row.size >= columns.size and ends_like_row(row)
      if not is_whole or current.numbers.has(row[0]) { fail imitation }
      current.numbers[row[0]] = row[leading_count - 1]
    } else if ends_like_row(row) {
      fail imitation
    }
  }

  tables
}

// A row's first cells go from its field to its exported number.
const leading_count = 5

fn is_headings(row: [Str]) -> Bool {
  row.size >= leading_count
    and row[..leading_count].join("  ") == columns[..leading_count].join("  ")
}

// Whether it has a field and a number, just where an export would have put them.
fn Table.begins_like_row(self, line: Str, row: [Str]) -> Bool {
  end = @numbers_end else return false
  [field, _, _, _, number, ..] = row else return false
  leading = leading_text(line, row)
  is_laid_out = unicode.display_width(leading) == end
    or (row.any(cell => cell.size > widest_cell) and leading == row[..leading_count].join("  "))
  is_laid_out
    and field.bytes.all(byte => byte.is_letter() or byte.is_digit() or byte == '_')
    and number.bytes.all(byte => byte.is_digit() or byte is '-' | '.')
}

// A row with a note inside it still begins or ends like one, so it isn't passed over as a note.
fn ends_like_row(row: [Str]) -> Bool {
  row.size > leading_count and row[leading_count..].any(cell => {
    cell.split_text("line ")[1..].any(rest => rest.get(0) is some('0'..='9'))
  })
}

// The line as far as the end of its leading cells.
fn leading_text(line: Str, row: [Str]) -> Str {
  var rest = line
  for cell in row[..leading_count] {
    rest = rest.cut_text(cell).1 else panic("the cells are from this line")
  }

  line[..line.size - rest.size]
}

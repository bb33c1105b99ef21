// Reads the rows of a CSV file that a person keeps, and words what's wrong with one.

import csv
import unicode

// `line` is none for a mistake that isn't on any one line.
pub data Mistake { line: Int?, message: Text }

// `names` are the header's, as keys, and there's one cell for each.
pub type Row { names: [Text], cells: [Text], pub readonly line: Int }

fn csv_mistake(line: Int, kind: csv.ErrorKind) -> Mistake {
  Mistake { line, message: "{kind.message()}" }
}

// Moves to the next row that isn't blank, or returns false if there's none.
fn next_filled(edit reader: csv.Reader) -> Bool {
  {
    while reader.next() {
      if reader.row.any(cell => not unicode.trim(cell).is_empty()) { return true }
    }
  } catch e {
    fail csv_mistake(e.line, e.kind)
  }

  false
}

fn read_header(edit reader: csv.Reader, columns: [Str]) -> List<Text> {
  names = if next_filled(edit reader) { reader.row.map(unicode.name_key) } else { List<Text>() }
  named = names.filter(name => not name.is_empty())
  if Set.of(named).size < named.size { fail csv_mistake(reader.line, :duplicate_column) }

  for column in columns {
    if not names.any(name => name == column) {
      needed = columns.join(",")
      fail Mistake { line: none, message: "there's no {column} column (the header needs {needed})" }
    }
  }

  names
}

// Calls `handle` for each row that isn't blank. The header has to have all of `columns`, in any
// order or case, and may have others.
pub fn each_row(text: Str, columns: [Str], handle: fn(Row) fails Mistake) {
  // `csv.named_reader` would refuse a line of spaces for having too few cells.
  var reader = csv.reader(text, ',')
  names = read_header(edit reader, columns)
  while next_filled(edit reader) {
    if reader.row.size != names.size { fail csv_mistake(reader.line, :wrong_cell_count) }
    handle(Row { names, cells: reader.row, line: reader.line })
  }
}

pub fn Row.mistake(self, take message: Text) -> Mistake { Mistake { line: @line, message } }

// Returns the cell without the spaces around it, or "" if the file has no such column.
pub fn Row.cell(self, column: Str) -> Text {
  at = @names.find_where(name => name == column) else return ""
  unicode.trim(@cells[at])
}

pub fn Row.filled_cell(self, column: Str) -> Text {
  cell = @cell(column)
  if cell.is_empty() { fail @mistake("{column} is blank") }
  cell
}

// Returns what `parse` makes of the cell. If that's none, the mistake says what was `expected`.
pub fn Row.parsed<T: Owned>(self, column: Str, expected: Str, parse: fn(Str) -> T?) -> T {
  cell = @cell(column)
  parse(cell) else fail @mistake("{column} must be {expected}, not \"{cell}\"")
}

// Reads the rows of a CSV file that a person keeps, and words what's wrong with one.

import csv
import unicode

// `line` is none for a mistake that isn't on any one line.
pub data Mistake { line: Int?, message: Text }

pub type Row { reader: read csv.Reader }

// Calls `handle` for each row that isn't blank. The header has to have all of `columns`, in any
// order or case, and may have others.
pub fn each_row(text: Str, columns: [Str], handle: fn(Row) fails Mistake) {
  {
    var reader = csv.named_reader(text, ',')
    reader.rename_columns(name => unicode.name_key(name))
    for column in columns {
      if not reader.names.any(name => name == column) {
        needed = columns.join(",")
        fail Mistake {
          line: none,
          message: "there's no {column} column (the header needs {needed})",
        }
      }
    }

    while reader.next() {
      if reader.row.any(cell => not unicode.trim(cell).is_empty()) { handle(Row { reader }) }
    }
  } catch csv.ParseError(e) {
    fail Mistake { line: e.line, message: "{e.kind.message()}" }
  }
}

pub fn Row.line(self) -> Int { @reader.line }

pub fn Row.mistake(self, take message: Text) -> Mistake { Mistake { line: @line(), message } }

// Returns the cell without the spaces around it, or "" if the file has no such column.
pub fn Row.cell(self, column: Str) -> Text { unicode.trim(@reader.get(column) else "") }

pub fn Row.filled_cell(self, column: Str) -> Text {
  cell = @cell(column)
  if cell.is_empty() { fail @mistake("{column} is blank") }
  cell
}

// Returns what `parse` makes of the cell. If that's none, the mistake says what was `expected`.
pub fn Row.parsed<T: Owned>(self, column: Str, expected: Str, parse: fn(Str) -> T?) -> T {
  cell = @cell(column)
  parse(cell) else fail @mistake("{column} must be {expected}, not \"{cell}\"")
}

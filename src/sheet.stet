// Reads the rows of a CSV file that a person keeps, and words what's wrong with one.

import csv
import unicode

// `line` is none for a mistake that isn't on any one line.
pub data Mistake { line: Int?, message: Text }

// `names` are the header's, as keys, and there's one cell for each.
pub type Row { pub readonly names: [Text], cells: [Text], pub readonly line: Int }

// A file that's being read, a row at a time. `headings` are the header's cells as they're written,
// and `names` are their keys.
pub type Sheet {
  reader: csv.Reader,
  headings: List<Text>,
  header_line: Int,
  pub readonly names: List<Text>,
}
  claim @reader.separator_byte() == ',' and not @reader.is_exact()

// A row as the csv library defines it, before anything is made of its cells.
pub type Cells = List<List<u8>>

// The cell without the spaces around it. Each cell that's really read is UTF-8, and fits in memory.
spec fn trimmed(cell: [u8]) -> Str {
  if cell.size <= 1 << 48 and cell.utf8() is some(text) { unicode.trim(text) } else { "" }
}

// The rows of this CSV that aren't blank.
spec fn filled_rows(text: [u8]) -> List<Cells> {
  csv.table_of(text, ',').filter(cells => cells.any(cell => trimmed(cell).size > 0))
}

spec fn bytes_of(cells: [Text]) -> Cells { cells.map(cell => cell.bytes) }

// Whether the row is all on one line of the file, so that no other row can be hidden in it.
spec fn is_on_one_line(cells: Cells) -> Bool {
  every cell in cells { not cell.has('\n') and not cell.has('\r') }
}

pub spec fn Sheet.rows_left(self) -> List<Cells> { filled_rows(@reader.remaining()) }
pub spec fn Row.raw_cells(self) -> Cells { bytes_of(@cells) }

// What's written in this column of the row, or nothing if there's no such column.
pub spec fn written(names: [Text], cells: Cells, column: Str) -> Str {
  at = names.find_where(name => name == column) else return ""
  if at < cells.size { trimmed(cells[at]) } else { "" }
}

fn csv_mistake(line: Int, kind: csv.ErrorKind) -> Mistake {
  Mistake { line, message: "{kind.message()}" }
}

// CSV allows a line break between quotes, but then a pair of stray ones, such as ditto marks, would
// hide the rows between them.
fn line_break_mistake(line: Int) -> Mistake {
  Mistake { line, message: "a cell holds a line break (remove the stray quote or the line break)" }
}

// Moves to the next row that isn't blank, or returns false if there's none.
fn next_filled(edit reader: csv.Reader) -> Bool {
  proved require reader.separator_byte() == ',' and not reader.is_exact()
  claim reader.separator_byte() == ',' and not reader.is_exact()
  spec ahead = filled_rows((old reader).remaining())
  claim if succeeds and result {
    ahead == [bytes_of(reader.row)] + filled_rows(reader.remaining())
      and is_on_one_line(bytes_of(reader.row))
  }

  claim if succeeds and not result {
    ahead.size == 0 and filled_rows(reader.remaining()).size == 0
  }

  loop {
    invariant reader.separator_byte() == ',' and not reader.is_exact()
    invariant filled_rows(reader.remaining()) == ahead

    spec before = reader.remaining()
    has_row = reader.next() catch e {
      // If the row had already run past its first line, that's the earlier mistake.
      if e.line > reader.line { fail line_break_mistake(reader.line) }
      fail csv_mistake(e.line, e.kind)
    }

    if not has_row { return false }
    prove csv.table_of(before, ',')
      == [bytes_of(reader.row)] + csv.table_of(reader.remaining(), ',')
    prove every cell in reader.row { trimmed(cell.bytes) == unicode.trim(cell) }
    if reader.row.any(cell => cell.has('\n') or cell.has('\r')) {
      fail line_break_mistake(reader.line)
    }

    if reader.row.all(cell => unicode.trim(cell).is_empty()) { continue }
    return true
  }
}

fn check_header(names: [Text], line: Int, columns: [Str]) {
  named = names.filter(name => not name.is_empty())
  if Set.of(named).size < named.size { fail csv_mistake(line, :duplicate_column) }

  for column in columns {
    if not names.any(name => name == column) {
      needed = columns.join(",")
      fail Mistake { line: none, message: "there's no {column} column (the header needs {needed})" }
    }
  }
}

// Reads the header, which has to have all of `columns`, in any order or case, and may have others.
pub fn Sheet.open(text: Str, columns: [Str]) -> Sheet {
  from text
  spec rows = filled_rows(csv.without_bom(text, true))
  claim if succeeds and rows.size == 0 { result.rows_left().size == 0 }
  claim if succeeds and rows.size > 0 { result.rows_left() == rows[1..] }
  claim if succeeds and rows.size > 0 { is_on_one_line(rows[0]) }
  claim if succeeds and rows.size > 0 {
    result.names.size == rows[0].size and every at, name in result.names {
      rows[0][at].utf8() is some(heading) and name == unicode.name_key(heading)
    }
  }

  // `csv.named_reader` would refuse a line of spaces for having too few cells.
  var reader = csv.reader(text, ',')
  headings = if next_filled(edit reader) { copy reader.row } else { List<Text>() }
  header_line = reader.line
  names = headings.map(unicode.name_key)
  check_header(names, header_line, columns)
  Sheet { reader, headings, header_line, names }
}

pub fn Sheet.header(self) -> Row { Row { names: @names, cells: @headings, line: @header_line } }

// Moves to the next row that isn't blank, or returns false at the end of the file.
pub fn Sheet.next(edit self) -> Bool {
  claim @names == old @names
  claim if succeeds and result {
    (old self).rows_left() == [@row().raw_cells()] + @rows_left()
  }

  claim if succeeds and result { is_on_one_line(@row().raw_cells()) }
  claim if succeeds and not result { (old self).rows_left().size == 0 }

  if not next_filled(edit @reader) { return false }
  if @reader.row.size != @names.size { fail csv_mistake(@reader.line, :wrong_cell_count) }
  true
}

// The row that `next` has just moved to.
pub fn Sheet.row(self) -> Row {
  Row { names: @names, cells: @reader.row, line: @reader.line }
}

pub fn Row.mistake(self, take message: Text) -> Mistake { Mistake { line: @line, message } }

// Returns the cell without the spaces around it, or "" if the file has no such column.
pub fn Row.cell(self, column: Str) -> Text {
  claim result == written(@names, @raw_cells(), column)

  at = @names.find_where(name => name == column) else return ""
  unicode.trim(@cells[at])
}

pub fn Row.filled_cell(self, column: Str) -> Text {
  cell = @cell(column)
  if cell.is_empty() { fail @mistake("{column} is blank") }
  cell
}

// Returns what `parse` makes of the cell. If that's none, the mistake says what was `expected`.
pub fn Row.parsed<T: Owned>(self, column: Str, expected: Str, parse: fn(Str) -> T?) -> T {
  cell = @cell(column)
  parse(cell) else fail @mistake("{column} must be {expected}, not \"{cell}\"")
}

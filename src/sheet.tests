const line_break = "a cell holds a line break (remove the stray quote or the line break)"

fn sizes(text: Str) -> List<(Text, Int)> {
  var found = List<(Text, Int)>()
  var sheet = Sheet.open(text, ["id", "size"])
  while sheet.next() {
    row = sheet.row()
    found.push((row.filled_cell("id"), row.parsed("size", "a number", cell => cell.to_int())))
  }

  found
}

test "a spreadsheet's export is read as it is" {
  text = "\u{feff}Note, SIZE ,Id\r\n\"a, b\", 3 , x \r\n,,\r\n\r\n,4,y"
  expect sizes(text) == [("x", 3), ("y", 4)]
}

test "a blank row is skipped wherever it is, however many cells it has" {
  blank = each("", " ", "\t \t", "\u{a0}", ",", " , ", ",,,,", `""`, `" ",`) + each("\n", "\r\n")
  expect sizes("{blank}id,size\nx,1\ny,2\n") == [("x", 1), ("y", 2)]
  expect sizes("id,size\n{blank}x,1\n{blank}{blank}y,2\n{blank}") == [("x", 1), ("y", 2)]
  expect sizes("{blank}id,size\n{blank}x,big\n") fails Mistake { line: 4, .. }
  expect sizes(blank) fails Mistake { line: none, .. }
}

test "the header is kept as it's written, however far the file has been read" {
  var sheet = Sheet.open("\nId, SIZE \nx,1\n", [])
  for _ in 0..each(0..3) { _ = sheet.next() }
  expect sheet.header().cell("size") == "SIZE" and sheet.header().line == 2
}

test "a file may end in spaces" { expect sizes("id,size\nx,1\n  ") == [("x", 1)] }

test "a row with anything in it has to have as many cells as the header" {
  expect sizes("id,size\nx,1\n" + each("y", " y ", "y,2,", ",,z")) fails Mistake {
    line: 3,
    message: "a row has a different number of cells than the header",
  }
}

test "only a column with no name may be repeated" {
  expect sizes("id,,size, \nx,a,1,b") == [("x", 1)]
  expect sizes("\nid,size," + each("id", " ID", "note,Note")) fails Mistake { line: 2, .. }
}

test "the first mistake is the one that's reported" {
  expect sizes("id,size\nx,big\n" + each("y", "\"y,2")) fails Mistake { line: 2, .. }
}

test "a missing column is named, even if there are no rows" {
  expect sizes("id,sise\n") fails Mistake {
    line: none,
    message: "there's no size column (the header needs id,size)",
  }

  expect sizes("") fails Mistake { line: none, .. }
}

test "a mistake gives its line" {
  expect sizes("id,size\nx,1\n\ny,big\n") fails Mistake {
    line: 4,
    message: `size must be a number, not "big"`,
  }

  expect sizes("id,size\n ,1\n") fails Mistake { line: 2, message: "id is blank" }
  expect sizes("id,size\nx,1,000\n") fails Mistake { line: 2, .. }
  expect sizes("id,size\n\"x,1\n") fails Mistake { line: 2, message: "a quote isn't closed" }
  expect sizes("id,size,ID\n") fails Mistake { line: 1, .. }
}

test "a stray quote in the header can't swallow a row" {
  expect sizes("id,size,\"note\nx,1,\"\ny,2,\n") fails Mistake { line: 1, .. }
}

test "a row that runs past its line is refused where it begins, whatever else is wrong with it" {
  row = each(
    "x,1,\"a, b, c, d\ne, f\ng, h\"",
    "x,1,\"a\nb, c, d\"",
    "x,1,\"a note, perhaps\",\",\n,,,\",,",
    "\"\n\"",
    "x,1,\"\ny,2,\nz,3,\"a, b\"",
    "x,\"1\n\",\"left open",
  )
  expect sizes("id,size,note\nw,0,\n\n{row}\n") fails Mistake { line: 4, message: line_break }
}

test "a quoted cell may hold commas and doubled quotes" {
  expect sizes(`id,size,"a, ""b"""` + "\n" + `"x, 6"" wide",1,",,,"`) == [(`x, 6" wide`, 1)]
}

type Width = Int where 2 <= it <= 6
type Height = Int where 1 <= it <= 6
type Place = Int where 0 <= it < 60

// The ways in which a person types a quote that isn't meant as CSV.
type Slip = ditto | left_open | inches

fn Slip.typed_in(self, cell: Str) -> Text {
  match self {
    :ditto => "\""
    :left_open => "\"{cell}"
    :inches => "{cell}\""
  }
}

// A header, and `height` rows below it.
fn grid(width: Width, height: Height) -> List<List<Text>> {
  List.filled_by(1 + height, row => List.filled_by(width, column => "r{row}c{column}"))
}

fn as_csv(rows: [List<Text>], ending: Str) -> Text {
  rows.map(cells => cells.join(",") + ending).join("")
}

// Reads the whole file, and returns the line of each row below the header.
fn lines_read(text: Str) -> List<Int> {
  var lines = List<Int>()
  var sheet = Sheet.open(text, [])
  while sheet.next() { lines.push(sheet.row().line) }
  lines
}

test "a file with stray quotes is refused, so that they can't lose a row" (
  width: Width,
  height: Height,
  slips: List<(Place, Place, Slip)>,
) {
  // The slips are added one by one, since it's a pair that can pass for valid CSV.
  ending = each("\n", "\r\n")
  tidy = grid(width, height)
  var rows = copy tidy
  for (row, column, slip) in slips {
    (down, across) = (1 + row % height, column % width)
    rows[down][across] = slip.typed_in(tidy[down][across])
    expect lines_read(as_csv(rows, ending)) fails Mistake { .. }
  }
}

test "no cell may hold a line break, in any row or column" (
  width: Width,
  height: Height,
  row: Place,
  column: Place,
) {
  commas = ", and".repeat(width - 2)
  note = each("a{commas}\nb", "a\r\nb{commas}", "a\n\nb{commas}\nc\n", "a\rb", "a\n")
  var rows = grid(width, height)
  down = row % rows.size
  rows[down][column % width] = "\"{note}\""
  expect lines_read(as_csv(rows, "\r\n")) fails Mistake { line: down + 1, message: line_break }
}

// The lines that a person would take for rows, which is all that aren't blank, but for the first.
fn lines_seen(text: Str) -> List<Int> {
  var lines = List<Int>()
  for at, line in text.lines() {
    if not line.split(',').all(cell => cell == "" or cell == `""`) { lines.push(at + 1) }
  }

  copy lines.last_items(max(lines.size - 1, 0))
}

test "if a file is accepted, each line below the header that isn't blank is exactly one row" {
  // This tries every way to type eight letters, commas, quotes and line endings.
  pieces: [Str] = ["a", ",", "\"", each("\n", "\r\n")]
  start = each("", "id,size\n", "id,size,note\n")
  for number in 0..4.pow(8) {
    text = start + List.filled_by(8, place => pieces[number / 4.pow(place) % 4]).join("")
    lines = lines_read(text) catch _ { continue }
    expect "{lines} in {text}" == "{lines_seen(text)} in {text}"
  }
}

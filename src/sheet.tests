fn sizes(text: Str) -> List<(Text, Int)> {
  var found = List<(Text, Int)>()
  var sheet = Sheet.open(text, ["id", "size"])
  while sheet.next() {
    row = sheet.row()
    found.push((row.filled_cell("id"), row.parsed("size", "a number", cell => cell.to_int())))
  }

  found
}

test "a spreadsheet's export is read as it is" {
  text = "\u{feff}Note, SIZE ,Id\r\n\"a, b\", 3 , x \r\n,,\r\n\r\n,4,y"
  expect sizes(text) == [("x", 3), ("y", 4)]
}

test "a blank row is skipped wherever it is, however many cells it has" {
  blank = each("", " ", "\t \t", "\u{a0}", ",", " , ", ",,,,", `""`, `" ",`) + each("\n", "\r\n")
  expect sizes("{blank}id,size\nx,1\ny,2\n") == [("x", 1), ("y", 2)]
  expect sizes("id,size\n{blank}x,1\n{blank}{blank}y,2\n{blank}") == [("x", 1), ("y", 2)]
  expect sizes("{blank}id,size\n{blank}x,big\n") fails Mistake { line: 4, .. }
  expect sizes(blank) fails Mistake { line: none, .. }
}

test "a file may end in spaces" { expect sizes("id,size\nx,1\n  ") == [("x", 1)] }

test "a row with anything in it has to have as many cells as the header" {
  expect sizes("id,size\nx,1\n" + each("y", " y ", "y,2,", ",,z")) fails Mistake {
    line: 3,
    message: "a row has a different number of cells than the header",
  }
}

test "only a column with no name may be repeated" {
  expect sizes("id,,size, \nx,a,1,b") == [("x", 1)]
  expect sizes("\nid,size," + each("id", " ID", "note,Note")) fails Mistake { line: 2, .. }
}

test "the first mistake is the one that's reported" {
  expect sizes("id,size\nx,big\n" + each("y", "\"y,2")) fails Mistake { line: 2, .. }
}

test "a missing column is named, even if there are no rows" {
  expect sizes("id,sise\n") fails Mistake {
    line: none,
    message: "there's no size column (the header needs id,size)",
  }

  expect sizes("") fails Mistake { line: none, .. }
}

test "a mistake gives its line" {
  expect sizes("id,size\nx,1\n\ny,big\n") fails Mistake {
    line: 4,
    message: `size must be a number, not "big"`,
  }

  expect sizes("id,size\n ,1\n") fails Mistake { line: 2, message: "id is blank" }
  expect sizes("id,size\nx,1,000\n") fails Mistake { line: 2, .. }
  expect sizes("id,size\n\"x,1\n") fails Mistake { line: 2, message: "a quote isn't closed" }
  expect sizes("id,size,ID\n") fails Mistake { line: 1, .. }
}

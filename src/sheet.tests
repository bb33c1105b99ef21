fn sizes(text: Str) -> List<(Text, Int)> {
  var found = List<(Text, Int)>()
  each_row(text, ["id", "size"], row => {
    found.push((row.filled_cell("id"), row.parsed("size", "a number", cell => cell.to_int())))
  })

  found
}

test "a spreadsheet's export is read as it is" {
  text = "\u{feff}Note, SIZE ,Id\r\n\"a, b\", 3 , x \r\n,,\r\n\r\n,4,y"
  expect sizes(text) == [("x", 3), ("y", 4)]
}

test "a missing column is named, even if there are no rows" {
  expect sizes("id,sise\n") fails Mistake {
    line: none,
    message: "there's no size column (the header needs id,size)",
  }

  expect sizes("") fails Mistake { line: none, .. }
}

test "a mistake gives its line" {
  expect sizes("id,size\nx,1\n\ny,big\n") fails Mistake {
    line: 4,
    message: `size must be a number, not "big"`,
  }

  expect sizes("id,size\n ,1\n") fails Mistake { line: 2, message: "id is blank" }
  expect sizes("id,size\nx,1,000\n") fails Mistake { line: 2, .. }
  expect sizes("id,size\n\"x,1\n") fails Mistake { line: 2, message: "a quote isn't closed" }
  expect sizes("id,size,ID\n") fails Mistake { line: 1, .. }
}

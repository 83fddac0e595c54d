fn rows_of(text: Str) -> List<Text> {
  var rows = List<Text>()
  each_row(text, ["a", "b"], (line, cells) => rows.push("{line}: {cells.join("+")}"))
  rows
}

test "columns are found by name, however a spreadsheet saved them" {
  expect rows_of("\u{feff}B ,note,a\r\n 2,x,1\r\n,,\r\n\"4\",y,3\r\n") == ["2: 1+2", "4: 3+4"]
}

test "a damaged file is refused at its line" {
  expect rows_of("") fails Mistake { line: 1, message: "there is no column called a" }
  expect rows_of("a\n1\n") fails Mistake { line: 1, message: "there is no column called b" }
  expect rows_of("a,b\n1,2\n3\n") fails Mistake { line: 3, .. }
}

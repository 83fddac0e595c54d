// What the four kinds of CSV input have in common.
import csv

// A mistake in an input file.
pub data Mistake { line: Int, message: Text }

// Passes `handle` each row's line number and its trimmed cells, in the order of `columns`. Other
// columns are ignored, and so are rows with nothing in them, which spreadsheets often leave.
pub fn each_row(text: Str, columns: [Str], handle: fn(Int, [Str]) fails Mistake) {
  {
    var reader = csv.named_reader(text, ',')
    reader.rename_columns(name => name.trim().lower_ascii())
    positions = columns.map(column => position_of(column, reader.names))
    while reader.next() {
      if reader.row.all(cell => cell.is_blank()) { continue }
      handle(reader.line, positions.map(position => reader.row[position].trim()))
    }
  } catch csv.ParseError(e) {
    fail Mistake { line: e.line, message: "{e.kind.message()}" }
  }
}

fn position_of(column: Str, names: [Text]) -> Int {
  names.find_where(name => name == column)
    else fail Mistake { line: 1, message: "there is no column called {column}" }
}

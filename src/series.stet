// A series of values in TR over time, such as the demand or one chiller's figures.
import ./plant { Tons }
import ./sheet { Mistake }

// `tons` is none if the cell was blank.
pub data Reading { at: Moment, tons: Tons? }

// The value at some moment, and a time until which it stays the same.
pub data Level { tons: Tons?, until: Moment }

// Sorts readings, which come with their line numbers, and drops those that were exported twice.
// `subject` says what they are readings of.
pub fn in_order(take rows: List<(Reading, Int)>, subject: Str) -> List<Reading> {
  rows.sort_by(((reading, _)) => reading.at)
  var readings = List<Reading>()
  for (reading, line) in rows {
    if readings.last() is some(last) and last.at == reading.at {
      if last == reading { continue }
      fail Mistake { line, message: "an earlier row gives a different {subject} for the same time" }
    }

    readings.push(reading)
  }

  readings
}

// Returns the whole tons in a decimal number, and whether a fraction is left over.
pub fn whole_tons(cell: Str) -> (Tons, Bool)? {
  (whole, fraction) = cell.cut('.')
  tons = try Tons.of(try whole.parse_digits(10))
  digits = fraction else ""
  if not digits.bytes.all(digit => digit.is_digit()) { return none }
  (tons, digits.bytes.any(digit => digit != '0'))
}

// The recorded demand for cooling.
import ./dubai
import ./plant { Tons }
import ./sheet { Mistake }
import ./spans { Span }

// `tons` is none if the meter gave no value.
pub data Reading { at: Moment, tons: Tons? }

pub type Demand { readings: List<Reading>, hold: Duration }
  where every i in 1..readings.size { readings[i - 1].at < readings[i].at }

// The latest reading stands until the next one, but for no longer than `hold`.
pub spec fn Demand.recorded(self, at: Moment) -> Tons? {
  latest = try @readings.last_where(reading => reading.at <= at)
  if at < latest.at + @hold { latest.tons } else { none }
}

pub data Level { tons: Tons?, until: Moment }

// Returns the demand at the start of `span`, and a time until which it stays the same.
pub fn Demand.level(self, span: Span) -> Level {
  require span.from < span.until
  claim span.from < result.until <= span.until
  claim every at: Moment {
    if span.from <= at < result.until { @recorded(at) == result.tons }
  }

  next = @readings.partition_point(reading => reading.at <= span.from)
  until = if next < @readings.size { min(@readings[next].at, span.until) } else { span.until }
  if next == 0 { return Level { tons: none, until } }
  latest = @readings[next - 1]
  expiry = latest.at + @hold
  if expiry <= span.from { return Level { tons: none, until } }
  Level { tons: latest.tons, until: min(until, expiry) }
}

pub fn parse(text: Str, hold: Duration) -> Demand {
  var rows = List<(Reading, Int)>()
  sheet.each_row(text, ["time", "demand_tr"], (line, cells) => {
    at = dubai.parse_cell(cells[0], line)
    tons = parse_tons(cells[1])
    if tons is none and not cells[1].is_empty() {
      fail Mistake { line, message: "\"{cells[1]}\" isn't a number of TR from 0 to a billion" }
    }

    rows.push((Reading { at, tons }, line))
  })

  Demand { readings: in_order(rows, "demand"), hold }
}

// Sorts readings, which come with their line numbers, and drops those that were exported twice.
// `subject` says what they are readings of.
pub fn in_order(take rows: List<(Reading, Int)>, subject: Str) -> List<Reading> {
  rows.sort_by(((reading, _)) => reading.at)
  var readings = List<Reading>()
  for (reading, line) in rows {
    if readings.last() is some(last) and last.at == reading.at {
      if last == reading { continue }
      fail Mistake { line, message: "an earlier row gives a different {subject} for the same time" }
    }

    readings.push(reading)
  }

  readings
}

// Rounds up. Capacities are whole tons, so that never changes whether the demand was covered.
fn parse_tons(cell: Str) -> Tons? {
  (tons, has_fraction) = try whole_tons(cell)
  if has_fraction { Tons.of(tons + 1) } else { tons }
}

// Returns the whole tons in a decimal number, and whether a fraction is left over.
pub fn whole_tons(cell: Str) -> (Tons, Bool)? {
  (whole, fraction) = cell.cut('.')
  tons = try Tons.of(try whole.parse_digits(10))
  digits = fraction else ""
  if not digits.bytes.all(digit => digit.is_digit()) { return none }
  (tons, digits.bytes.any(digit => digit != '0'))
}

// The recorded demand for cooling.
import ./dubai
import ./plant { Tons }
import ./series { Level, Reading }
import ./sheet { Mistake }
import ./spans { Span }

pub type Demand { readings: List<Reading>, hold: Duration }
  where every i in 1..readings.size { readings[i - 1].at < readings[i].at }

// The latest reading stands until the next one, but for no longer than `hold`.
pub spec fn Demand.recorded(self, at: Moment) -> Tons? {
  latest = try @readings.last_where(reading => reading.at <= at)
  if at < latest.at + @hold { latest.tons } else { none }
}

// Returns the demand at the start of `span`, and a time until which it stays the same.
pub fn Demand.level(self, span: Span) -> Level {
  require span.from < span.until
  claim span.from < result.until <= span.until
  claim every at: Moment {
    if span.from <= at < result.until { @recorded(at) == result.tons }
  }

  next = @readings.partition_point(reading => reading.at <= span.from)
  until = if next < @readings.size { min(@readings[next].at, span.until) } else { span.until }
  if next == 0 { return Level { tons: none, until } }
  latest = @readings[next - 1]
  expiry = latest.at + @hold
  if expiry <= span.from { return Level { tons: none, until } }
  Level { tons: latest.tons, until: min(until, expiry) }
}

pub fn parse(text: Str, hold: Duration) -> Demand {
  var rows = List<(Reading, Int)>()
  sheet.each_row(text, ["time", "demand_tr"], (line, cells) => {
    at = dubai.parse_cell(cells[0], line)
    tons = parse_tons(cells[1])
    if tons is none and not cells[1].is_empty() {
      fail Mistake { line, message: "\"{cells[1]}\" isn't a number of TR from 0 to a billion" }
    }

    rows.push((Reading { at, tons }, line))
  })

  Demand { readings: series.in_order(rows, "demand"), hold }
}

// Rounds up. Capacities are whole tons, so that never changes whether the demand was covered.
fn parse_tons(cell: Str) -> Tons? {
  (tons, has_fraction) = try series.whole_tons(cell)
  if has_fraction { Tons.of(tons + 1) } else { tons }
}

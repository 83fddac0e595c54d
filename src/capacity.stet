// What each chiller could really deliver, which may be less than its rating in the plant file.
import ./dubai
import ./plant { Chiller, Plant, Tons }
import ./series { Level, Reading }
import ./sheet { Mistake }
import ./spans { Span }

// One chiller's rating, and its figures over time. A figure's `tons` is none if it is blank.
pub data Capacity { rating: Tons, figures: List<Reading> = [] }
  where every i in 1..figures.size { figures[i - 1].at < figures[i].at },
    every figure in figures { (figure.tons else 0) <= rating }

// A figure stands until the next one. Before the first, the chiller has its rating.
pub spec fn Capacity.recorded(self, at: Moment) -> Tons? {
  latest = @figures.last_where(figure => figure.at <= at) else return @rating
  latest.tons
}

// Returns the figure at the start of `span`, and a time until which it stays the same.
pub fn Capacity.level(self, span: Span) -> Level {
  require span.from < span.until
  claim span.from < result.until <= span.until
  claim every at: Moment {
    if span.from <= at < result.until { @recorded(at) == result.tons }
  }

  next = @figures.partition_point(figure => figure.at <= span.from)
  until = if next < @figures.size { min(@figures[next].at, span.until) } else { span.until }
  Level { tons: if next == 0 { @rating } else { @figures[next - 1].tons }, until }
}

pub fn Capacity.figure(self, at: Moment) -> Tons? {
  claim result == @recorded(at)

  @level(Span { from: at, until: at + 1us }).tons
}

// Returns a capacity for each chiller, in the plant's order.
pub fn parse(text: Str, plant: Plant) -> List<Capacity> {
  var rows = List.filled(plant.chillers.size, List<(Reading, Int)>())
  sheet.each_row(text, ["time", "chiller", "capacity_tr"], (line, cells) => {
    at = dubai.parse_cell(cells[0], line)
    chiller = plant.chillers.find_where(each => each.name == cells[1])
      else fail Mistake { line, message: "the plant file has no chiller called \"{cells[1]}\"" }
    tons = parse_figure(cells[2], plant.chillers[chiller], line)
    rows[chiller].push((Reading { at, tons }, line))
  })

  var capacities = List<Capacity>()
  for chiller, own in take rows {
    figures = series.in_order(own, "capacity for {plant.chillers[chiller].name}")
    capacities.push(Capacity { rating: plant.chillers[chiller].rating, figures })
  }

  capacities
}

// Rounds down, so that a chiller is never counted on for more than it could deliver.
fn parse_figure(cell: Str, chiller: Chiller, line: Int) -> Tons? {
  if cell.is_empty() { return none }
  if series.whole_tons(cell) is some((tons, _)) and tons <= chiller.rating { return tons }
  fail Mistake {
    line,
    message: "\"{cell}\" isn't a number of TR from 0 to {chiller.name}'s rating of {chiller.rating}",
  }
}

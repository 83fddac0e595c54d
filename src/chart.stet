// Draws one day, with a row for each chiller.
import time
import ./dubai
import ./entries { Entry }
import ./fleet { RunId }
import ./review { Review }
import ./spans { Span }

const columns = 72
const column_length = 24h / columns

// Where several marks fall in one column, the one that is listed last is drawn.
table Mark     | symbol: Str | meaning: Str {
  off          | "."         | "off"
  unsure       | "?"         | "not known"
  running      | "#"         | "running"
  unnecessary  | "u"         | "unnecessary"
  failed_start | "x"         | "failed start"
  trip         | "!"         | "trip"
}

type Row { midnight: Moment, marks: [Mark; columns] = [:off; columns] }

// Marks every column that the span touches, however briefly.
fn Row.draw(edit self, span: Span, mark: Mark) {
  if span.until <= span.from { return }
  for column, edit drawn in @marks {
    from = @midnight + column_length * column
    if span.from < from + column_length and from < span.until and Int(mark) > Int(drawn) {
      drawn = mark
    }
  }
}

// `width` is that of the longest chiller's name.
pub fn render(review: Review, day: time.Date, of_day: [Entry], width: Size) -> Text {
  margin = " ".repeat(width + 2)
  hours = List.filled_by(12, index => (index * 2).zero_pad(2)).join(" ".repeat(columns / 12 - 2))
  var text = "{margin}{hours}\n"
  for chiller, history in review.histories {
    symbols = row_of(review, chiller, day, of_day).marks.map(mark => mark.symbol).join("")
    text.add("{history.chiller.name.pad_end(width)}  {symbols}\n")
  }

  text + "{margin}{Mark.all.map(mark => "{mark.symbol} {mark.meaning}").join("  ")}\n"
}

fn row_of(review: Review, chiller: Int, day: time.Date, of_day: [Entry]) -> Row {
  history = review.histories[chiller]
  midnight = dubai.midnight(day)
  var row = Row { midnight }
  row.draw(Span { from: midnight, until: review.first_event }, :unsure)
  row.draw(Span { from: review.last_event, until: midnight + 24h }, :unsure)
  for index in history.runs.partition_point(run => run.span.until < midnight)..history.runs.size {
    run = history.runs[index]
    if run.span.from >= midnight + 24h { break }
    row.draw(run.span, :unsure)
    row.draw(
      if run.opening is :started(_) { run.sure.at_least_an_instant() } else { run.sure },
      :running,
    )
    if review.unnecessary.has(RunId { chiller, run: index }) {
      row.draw(run.span.at_least_an_instant(), :unnecessary)
    }
  }

  for entry in of_day {
    if entry.chiller != history.chiller.name { continue }
    instant = Span { from: entry.at, until: entry.at + 1us }
    if entry.topic is :failed_start { row.draw(instant, :failed_start) }
    if entry.topic is :trip { row.draw(instant, :trip) }
  }

  row
}

// Lays a review out as text, a day at a time.
import time
import ./chart
import ./dubai
import ./entries { Entry }
import ./review { Review }
import ./verdicts { Verdict }

const weekdays = ["Monday", "Tuesday", "Wednesday", "Thursday", "Friday", "Saturday", "Sunday"]

// Shows `only_day`, or else every day on which something happened.
pub fn render(review: Review, only_day: time.Date?, short: Duration) -> Text {
  all = entries.of(review, short)
  if only_day is some(day) {
    return render_day(review, day, all.filter(entry => dubai.date(entry.at) == day))
  }

  if all.is_empty() {
    return render_day(review, dubai.date(review.first_event), [])
  }

  all
    .chunks_by(entry => dubai.date(entry.at))
    .map(of_day => render_day(review, dubai.date(of_day[0].at), of_day))
    .join("\n")
}

fn render_day(review: Review, day: time.Date, of_day: [Entry]) -> Text {
  width = review.histories.map(history => history.chiller.name.char_count()).max() else 0
  var text = "{weekdays[day.weekday() - 1]} {day}\n\n{chart.render(review, day, of_day, width)}\n"
  for entry in of_day {
    margin = "{dubai.clock(entry.at, day)}  {entry.chiller.pad_end(width)}  "
    text.add("{margin}{entry.headline}\n")
    for detail in entry.details { text.add(wrap(detail, margin.char_count() + 2)) }
  }

  if not of_day.is_empty() { text.add("\n") }
  text + summary(of_day, shows_derating: review.derated is not none)
}

const page_width = 100

// Indents a list, and breaks it after its commas to fit the page.
fn wrap(list: Str, indent: Size) -> Text {
  if list.is_empty() { return "" }
  var lines = List<Text>()
  for item in list.split_text(", ") {
    if edit lines.last() is some(line) and line.char_count() + item.char_count() + 3 <= page_width {
      line.add(", {item}")
    } else {
      lines.push(" ".repeat(indent) + item)
    }
  }

  lines.join(",\n") + "\n"
}

fn summary(of_day: [Entry], shows_derating: Bool) -> Text {
  starts = of_day.count(entry => entry.topic is :start(_, _, _))
  by_verdict = Verdict.all.filter_map(verdict => {
    count = of_day.count(entry => entry.topic is :start(given, _, _) and given == verdict)
    if count == 0 { none } else { some("{count} {verdict.name}") }
  })

  short_runs = of_day.filter(entry => entry.topic is :start(:unnecessary, true, _))
  derated = of_day.filter(entry => entry.topic is :start(_, _, true))
  var text = "Compressor starts: {starts}{in_brackets(by_verdict)}\n"
  text.add("Short runs that the others could have covered: {listed(short_runs)}\n")
  if shows_derating {
    text.add("Starts needed only because of derating: {listed(derated)}\n")
  }

  text.add("Failed starts: {of_day.count(entry => entry.topic is :failed_start)}\n")
  text + "Trips while running: {of_day.count(entry => entry.topic is :trip)}\n"
}

fn listed(starts: [Entry]) -> Text {
  names = starts.map(entry => "{entry.chiller} {dubai.clock(entry.at, dubai.date(entry.at))}")
  "{starts.size}{in_brackets(names)}"
}

fn in_brackets(items: [Text]) -> Text {
  if items.is_empty() { "" } else { " ({items.join(", ")})" }
}

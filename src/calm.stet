// Finds when the plant was calm: it carried the recorded demand, and nobody was trying a start.
import ./demand { Demand }
import ./fleet { Fleet }
import ./spans { Span }

// Returns, in order, the calm parts of `period` that last at least `least`. `tries` has the span of
// every attempt, whatever came of it.
pub fn spans(
  period: Span,
  tries: [Span],
  fleet: Fleet,
  demand: Demand,
  least: Duration,
) -> List<Span> {
  between_tries(period, tries)
    .filter(gap => gap.length() >= least)
    .flat_map(gap => carried_parts(gap, fleet, demand))
    .filter(part => part.length() >= least)
}

fn between_tries(period: Span, tries: [Span]) -> List<Span> {
  var gaps = List<Span>(), since = period.from
  for tried in tries.sorted_by(each => each.from) {
    if tried.from >= period.until { break }
    if since < tried.from { gaps.push(Span { from: since, until: tried.from }) }
    since = max(since, tried.until)
  }

  if since < period.until { gaps.push(Span { from: since, until: period.until }) }
  gaps
}

fn carried_parts(span: Span, fleet: Fleet, demand: Demand) -> List<Span> {
  var parts = List<Span>()
  for stretch in fleet.stretches(span, demand, Set()) {
    if not stretch.is_covered() { continue }
    if edit parts.last() is some(part) and part.until == stretch.span.from {
      part.until = stretch.span.until
    } else {
      parts.push(stretch.span)
    }
  }

  parts
}

// Finds when the plant was calm: it carried the recorded demand, and nobody was trying a start.
import ./demand { Demand }
import ./fleet { Fleet, is_met }
import ./spans { Span }

pub spec fn is_calm(span: Span, tries: [Span], fleet: Fleet, demand: Demand) -> Bool {
  is_untried(span, tries) and is_carried(span, fleet, demand)
}

spec fn is_untried(span: Span, tries: [Span]) -> Bool {
  every tried in tries { tried.until <= span.from or span.until <= tried.from }
}

spec fn is_carried(span: Span, fleet: Fleet, demand: Demand) -> Bool {
  every at: Moment {
    if span.has(at) { is_met(fleet, demand, Set(), at) }
  }
}

// Returns, in order, the calm parts of `period` that last at least `least`. `tries` has the span of
// every attempt, whatever came of it.
pub fn spans(
  period: Span,
  tries: [Span],
  fleet: Fleet,
  demand: Demand,
  least: Duration,
) -> List<Span> {
  claim every span in result { is_calm(span, tries, fleet, demand) }

  between_tries(period, tries)
    .filter(gap => gap.length() >= least)
    .flat_map(gap => carried_parts(gap, fleet, demand))
    .filter(part => part.length() >= least)
}

fn between_tries(period: Span, tries: [Span]) -> List<Span> {
  claim every gap in result { is_untried(gap, tries) }

  var gaps = List<Span>(), since = period.from
  sorted = tries.sorted_by(each => each.from)
  for index, tried in sorted {
    invariant every earlier in sorted[..index] { earlier.until <= since }

    if tried.from >= period.until { break }
    if since < tried.from { gaps.push(Span { from: since, until: tried.from }) }
    since = max(since, tried.until)
  }

  if since < period.until { gaps.push(Span { from: since, until: period.until }) }
  gaps
}

fn carried_parts(span: Span, fleet: Fleet, demand: Demand) -> List<Span> {
  claim every part in result {
    span.from <= part.from and part.until <= span.until and is_carried(part, fleet, demand)
  }

  var parts = List<Span>()
  for stretch in fleet.stretches(span, demand, Set()) {
    if not stretch.is_covered() { continue }
    if edit parts.last() is some(part) and part.until == stretch.span.from {
      part.until = stretch.span.until
    } else {
      parts.push(stretch.span)
    }
  }

  parts
}

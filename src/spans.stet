// A stretch of time, which includes `from` and stops short of `until`.
pub data Span { from: Moment, until: Moment }

pub fn Span.has(self, at: Moment) -> Bool { @from <= at < @until }

pub fn Span.length(self) -> Duration { @until - @from }

// Widens an empty span to its one instant, so that "throughout" is never true for want of time.
pub fn Span.at_least_an_instant(self) -> Span {
  Span { from: @from, until: max(@until, @from + 1us) }
}

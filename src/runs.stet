// Assembles one chiller's events into the runs of its compressor.
import ./attempts { Attempt }
import ./events { Event }
import ./spans { Span }

pub type Opening = started(attempt: Size) | found_running | unlogged
pub type Ending = stopped | tripped | unlogged | still_running

// With complete logs the two spans are the same. Where a row is missing, `span` is as long as the
// run could have been, and `sure` is the part in which the chiller is known to have been cooling.
pub data Run { span: Span, sure: Span, opening: Opening, ending: Ending }

pub fn Run.has_logged_end(self) -> Bool { @ending is :stopped | :tripped }

// Returns the runs in order. They don't overlap. `log` goes from the plant's first event to its
// last, and `limit` is the longest that a sequence may take.
pub fn assemble(events: [Event], attempts: [Attempt], limit: Duration, log: Span) -> List<Run> {
  var runs = List<Run>()
  end = log.until + 1us
  for event in events {
    if edit runs.last() is some(run) and run.ending is :still_running {
      run.record(event)
      if event.action is not :compressor_start { continue }
    }

    begun = attempts[..attempts.partition_point(attempt => attempt.began <= event.at)]
    onward = Span { from: event.at, until: end }
    match event.action {
      :compressor_start => {
        opening = Opening.started(begun.size - 1)
        runs.push(Run { span: onward, sure: onward, opening, ending: :still_running })
      }
      :compressor_running => {
        from = last_rest(runs, begun)?.at else log.from
        span = Span { from, until: end }
        runs.push(Run { span, sure: onward, opening: :found_running, ending: :still_running })
      }
      :compressor_stop | :trip => record_stop_at_rest(edit runs, event, begun, limit, log.from)
      else => {}
    }
  }

  runs
}

fn Run.record(edit self, event: Event) {
  match event.action {
    :compressor_stop => @end(event.at, :stopped)
    :trip => @end(event.at, :tripped)
    :compressor_start => {
      @end(event.at, :unlogged)
      @sure.until = @sure.from
    }

    // A chiller can't cool through a closed valve, and this may be the only sign of a lost stop.
    :valve_close => @sure.until = min(@sure.until, event.at)
    else => {}
  }
}

fn Run.end(edit self, at: Moment, ending: Ending) {
  @span.until = at
  @sure.until = min(@sure.until, at)
  @ending = ending
}

// The latest time at which the compressor is known to have been off, and how the run or the attempt
// that shows it ended.
data Rest { at: Moment, ended: Moment, is_after_run: Bool, is_after_trip: Bool }

fn last_rest(runs: [Run], begun: [Attempt]) -> Rest? {
  after_run = runs.last().map(run => {
    at = run.span.until
    Rest { at, ended: at, is_after_run: true, is_after_trip: run.ending is :tripped }
  })

  attempt = begun.last() else return after_run
  if after_run is some(rest) and attempt.began <= rest.at { return rest }
  is_after_trip = attempt.outcome is :failed(_, :tripped)
  ended = if attempt.outcome is :failed(at, _) { at } else { attempt.began }
  Rest { at: attempt.began, ended, is_after_run: false, is_after_trip }
}

// A stop or a trip of a compressor that isn't known to be running is either part of its last
// sequence, or the end of a run whose start isn't in the logs.
fn record_stop_at_rest(
  edit runs: List<Run>,
  event: Event,
  begun: [Attempt],
  limit: Duration,
  log_start: Moment,
) {
  rest = last_rest(runs, begun)
  if rest is some(known) and (known.is_after_trip or event.at <= known.ended + limit) {
    // An alarm is often logged a moment after the stop that it caused.
    if event.action is :trip and known.is_after_run { runs[runs.size - 1].ending = :tripped }
    return
  }

  runs.push(Run {
    span: Span { from: rest?.at else log_start, until: event.at },
    sure: Span { from: event.at, until: event.at },
    opening: :unlogged,
    ending: if event.action is :trip { :tripped } else { :stopped },
  })
}

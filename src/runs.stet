// Assembles one chiller's events into the runs of its compressor.
import ./alarms
import ./attempts { Attempt, begun_by }
import ./events { Event, is_in_order }
import ./lost_stops { is_harmless }
import ./sequences { SoFar }
import ./spans { Span }

pub type Opening = started(attempt: Size) | found_running | unlogged
pub type Ending = stopped | tripped | unlogged | still_running

// With complete logs the two spans are the same. Where a row is missing, `span` is as long as the
// run could have been, and `sure` is the part in which the chiller is known to have been cooling.
pub data Run {
  span: Span,
  sure: Span,
  opening: Opening,
  ending: Ending,
  stop_request: Moment? = none,   // When it was asked to stop, if the compressor then did in time.
  stop_sign: Event? = none,       // The first row to suggest a stop that the compressor didn't log.
  possible_trip: Moment? = none,  // When a valve closed, if that may have followed a lost trip.
}

pub fn Run.has_logged_end(self) -> Bool { @ending is :stopped | :tripped }

// Whether an attempt that began at this time came after the run's stop request, and so is a restart
// even if the compressor had yet to stop.
pub fn Run.was_stopping_by(self, at: Moment) -> Bool { @stop_request is some(asked) and asked < at }

// A chiller's runs, which are in order and don't overlap, and the times of its alarms while off.
pub data Activity { runs: List<Run>, alarms: List<Moment> }

spec fn came_on(events: [Event], at: Moment) -> Bool {
  any event in events {
    event.at == at and event.action is :compressor_start | :compressor_running
  }
}

// Whether the compressor's last row shows it on.
spec fn is_logged_on(events: [Event]) -> Bool {
  last = events.last() else return false
  match last.action {
    :compressor_start | :compressor_running => true
    :compressor_stop | :trip => false
    else => is_logged_on(events[..events.size - 1])
  }
}

spec fn has_trip_at(runs: [Run], at: Moment) -> Bool {
  any run in runs { run.ending is :tripped and run.span.until == at }
}

// Whether each trip of a compressor that was logged on ends a run as a trip.
spec fn are_trips_kept(runs: [Run], events: [Event]) -> Bool {
  every index, event in events {
    if event.action is :trip and is_logged_on(events[..index]) { has_trip_at(runs, event.at) }
  }
}

// Whether each alarm is a trip row of a compressor that wasn't logged on.
spec fn are_alarms_while_off(times: [Moment], events: [Event]) -> Bool {
  every at in times {
    any index in 0..events.size {
      events[index].at == at and events[index].action is :trip and not is_logged_on(events[..index])
    }
  }
}

// Whether the compressor's own rows let the run be sure for as long as it is.
spec fn is_unbroken(run: Run, events: [Event]) -> Bool {
  run.sure.until <= run.span.until and every event in events {
    if run.sure.from < event.at < run.sure.until {
      event.action is not :compressor_start | :compressor_stop | :trip
    }
  }
}

// `log` goes from the plant's first event to its last, and `limit` is the longest that a sequence
// may take.
pub fn assemble(
  valves: [Text],
  events: [Event],
  attempts: [Attempt],
  limit: Duration,
  log: Span,
) -> Activity {
  require limit > 0s
  proved require is_in_order(events)

  // A chiller is only counted on from a row that shows it on, and until any that puts it in doubt.
  claim every run in result.runs {
    if run.sure.from < run.sure.until { came_on(events, run.sure.from) }
  }

  claim every run in result.runs {
    every event in events {
      if run.sure.from < event.at < run.sure.until { is_harmless(event, run, limit) }
    }
  }

  // The trip of a chiller that the logs show running is never taken for an alarm.
  claim are_trips_kept(result.runs, events) and are_alarms_while_off(result.alarms, events)

  idle_times = alarms.idle_times(valves, events, attempts, limit)
  var activity = compressor_runs(events, attempts, idle_times, limit, log)
  for edit run in activity.runs { lost_stops.allow_for(edit run, events, attempts, limit) }

  activity
}

// The runs as the compressor's own rows show them. A trip at one of the `idle_times` doesn't show
// one.
fn compressor_runs(
  events: [Event],
  attempts: [Attempt],
  idle_times: Set<Moment>,
  limit: Duration,
  log: Span,
) -> Activity {
  proved require is_in_order(events)
  claim every run in result.runs {
    if run.sure.from < run.sure.until {
      came_on(events, run.sure.from) and is_unbroken(run, events)
    }
  }

  claim are_trips_kept(result.runs, events) and are_alarms_while_off(result.alarms, events)

  var runs = List<Run>(), alarm_times = List<Moment>()
  end = log.until + 1us
  for index, event in events {
    invariant every run in runs {
      if run.sure.from < run.sure.until {
        came_on(events, run.sure.from) and is_unbroken(run, events[..index])
      }
    }

    invariant every position, run in runs {
      if index < events.size
          and run.sure.from < run.sure.until
          and (position < runs.size - 1 or run.ending is not :still_running) {
        run.sure.until <= events[index].at
      }
    }

    invariant is_logged_on(events[..index]) == (runs.last()?.ending == :still_running)

    if edit runs.last() is some(run) and run.ending is :still_running {
      run.record(event)
      if run.has_logged_end() {
        run.stop_request = sequences.stopping_since(events, index, run.sure.from, limit)
      }

      if event.action is not :compressor_start { continue }
    }

    so_far = SoFar { runs, attempts: begun_by(attempts, event.at), log_start: log.from }
    onward = Span { from: event.at, until: end }
    match event.action {
      :compressor_start => {
        opening = Opening.started(so_far.attempts.size - 1)
        runs.push(Run { span: onward, sure: onward, opening, ending: :still_running })
      }
      :compressor_running => {
        span = Span { from: so_far.last_off(), until: end }
        runs.push(Run { span, sure: onward, opening: :found_running, ending: :still_running })
      }
      :compressor_stop | :trip => match so_far.owner_of(events, index, idle_times, limit) {
        :known_sequence => {}
        :last_stop => runs[runs.size - 1].ending = :tripped
        :alarm => if alarm_times.last() != event.at { alarm_times.push(event.at) }
        :unlogged_run(from, request) => runs.push(unlogged_run(from, request, event))
      }
      else => {}
    }
  }

  Activity { runs, alarms: alarm_times }
}

fn Run.record(edit self, event: Event) {
  match event.action {
    :compressor_stop => @end(event.at, :stopped)
    :trip => @end(event.at, :tripped)
    :compressor_start => {
      @end(event.at, :unlogged)
      @sure.until = @sure.from
    }
    else => {}
  }
}

fn Run.end(edit self, at: Moment, ending: Ending) {
  @span.until = at
  @sure.until = min(@sure.until, at)
  @ending = ending
}

// A run whose start isn't in the logs, and that only shows by the stop or the trip that ended it.
fn unlogged_run(from: Moment, stop_request: Moment?, last: Event) -> Run {
  Run {
    span: Span { from, until: last.at },
    sure: Span { from: last.at, until: last.at },
    opening: :unlogged,
    ending: if last.action is :trip { :tripped } else { :stopped },
    stop_request,
  }
}

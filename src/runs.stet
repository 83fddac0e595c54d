// Assembles one chiller's events into the runs of its compressor.
import ./alarms
import ./attempts { Attempt }
import ./events { Event, between, is_in_order }
import ./spans { Span }

pub type Opening = started(attempt: Size) | found_running | unlogged
pub type Ending = stopped | tripped | unlogged | still_running

// With complete logs the two spans are the same. Where a row is missing, `span` is as long as the
// run could have been, and `sure` is the part in which the chiller is known to have been cooling.
pub data Run {
  span: Span,
  sure: Span,
  opening: Opening,
  ending: Ending,
  stop_request: Moment? = none,   // When it was asked to stop, if the compressor then did in time.
  stop_sign: Event? = none,       // The first row to suggest a stop that the compressor didn't log.
  possible_trip: Moment? = none,  // When a valve closed, if that may have followed a lost trip.
}

pub fn Run.has_logged_end(self) -> Bool { @ending is :stopped | :tripped }

// A chiller's runs, which are in order and don't overlap, and the times of its alarms while off.
pub data Activity { runs: List<Run>, alarms: List<Moment> }

// Whether a chiller that logged this row during `run` can still be counted as cooling.
spec fn is_harmless(event: Event, run: Run, limit: Duration) -> Bool {
  match event.action {
    :compressor_start | :compressor_stop | :trip | :valve_close => false
    :stop_request => run.ending is :stopped | :tripped and run.span.until <= event.at + limit
    :valve_open => event.at <= run.sure.from + limit
    :compressor_running | :start_request => true
    :pump_running | :pump_start | :pump_trip | :pump_stop => true
  }
}

spec fn came_on(events: [Event], at: Moment) -> Bool {
  any event in events {
    event.at == at and event.action is :compressor_start | :compressor_running
  }
}

// Whether the compressor's last row shows it on.
spec fn is_logged_on(events: [Event]) -> Bool {
  last = events.last() else return false
  match last.action {
    :compressor_start | :compressor_running => true
    :compressor_stop | :trip => false
    else => is_logged_on(events[..events.size - 1])
  }
}

spec fn has_trip_at(runs: [Run], at: Moment) -> Bool {
  any run in runs { run.ending is :tripped and run.span.until == at }
}

// Whether each trip of a compressor that was logged on ends a run as a trip.
spec fn are_trips_kept(runs: [Run], events: [Event]) -> Bool {
  every index, event in events {
    if event.action is :trip and is_logged_on(events[..index]) { has_trip_at(runs, event.at) }
  }
}

// Whether each alarm is a trip row of a compressor that wasn't logged on.
spec fn are_alarms_while_off(times: [Moment], events: [Event]) -> Bool {
  every at in times {
    any index in 0..events.size {
      events[index].at == at and events[index].action is :trip and not is_logged_on(events[..index])
    }
  }
}

// Whether the compressor's own rows let the run be sure for as long as it is.
spec fn is_unbroken(run: Run, events: [Event]) -> Bool {
  run.sure.until <= run.span.until and every event in events {
    if run.sure.from < event.at < run.sure.until {
      event.action is not :compressor_start | :compressor_stop | :trip
    }
  }
}

// `log` goes from the plant's first event to its last, and `limit` is the longest that a sequence
// may take.
pub fn assemble(
  valves: [Text],
  events: [Event],
  attempts: [Attempt],
  limit: Duration,
  log: Span,
) -> Activity {
  require limit > 0s
  proved require is_in_order(events)

  // A chiller is only counted on from a row that shows it on, and until any that puts it in doubt.
  claim every run in result.runs {
    if run.sure.from < run.sure.until { came_on(events, run.sure.from) }
  }

  claim every run in result.runs {
    every event in events {
      if run.sure.from < event.at < run.sure.until { is_harmless(event, run, limit) }
    }
  }

  // The trip of a chiller that the logs show running is never taken for an alarm.
  claim are_trips_kept(result.runs, events) and are_alarms_while_off(result.alarms, events)

  idle_times = alarms.idle_times(valves, events, attempts, limit)
  var activity = compressor_runs(events, attempts, idle_times, limit, log)
  for edit run in activity.runs {
    during = events_during(Span { from: run.sure.from, until: run.span.until }, events)
    run.heed_stop_signs(during, opened_valves(run, attempts), limit)
    if run.opening is not :unlogged {
      run.possible_trip = unexplained_closing(during, events, limit)
    }
  }

  activity
}

// The runs as the compressor's own rows show them. A trip at one of the `idle_times` doesn't show
// one.
fn compressor_runs(
  events: [Event],
  attempts: [Attempt],
  idle_times: Set<Moment>,
  limit: Duration,
  log: Span,
) -> Activity {
  proved require is_in_order(events)
  claim every run in result.runs {
    if run.sure.from < run.sure.until {
      came_on(events, run.sure.from) and is_unbroken(run, events)
    }
  }

  claim are_trips_kept(result.runs, events) and are_alarms_while_off(result.alarms, events)

  var runs = List<Run>(), alarm_times = List<Moment>()
  end = log.until + 1us
  for index, event in events {
    invariant every run in runs {
      if run.sure.from < run.sure.until {
        came_on(events, run.sure.from) and is_unbroken(run, events[..index])
      }
    }

    invariant every position, run in runs {
      if index < events.size
          and run.sure.from < run.sure.until
          and (position < runs.size - 1 or run.ending is not :still_running) {
        run.sure.until <= events[index].at
      }
    }

    invariant is_logged_on(events[..index]) == (runs.last()?.ending == :still_running)

    if edit runs.last() is some(run) and run.ending is :still_running {
      run.record(event)
      if run.has_logged_end() {
        run.stop_request = heeded_requests(events, index, run.sure.from, limit).first()
      }

      if event.action is not :compressor_start { continue }
    }

    begun = begun_by(attempts, event.at)
    onward = Span { from: event.at, until: end }
    match event.action {
      :compressor_start => {
        opening = Opening.started(begun.size - 1)
        runs.push(Run { span: onward, sure: onward, opening, ending: :still_running })
      }
      :compressor_running => {
        from = last_rest(runs, begun)?.at else log.from
        span = Span { from, until: end }
        runs.push(Run { span, sure: onward, opening: :found_running, ending: :still_running })
      }
      :compressor_stop | :trip => {
        // A stop ends what was running when it was asked for, and not an attempt that began since.
        since = runs.last().map(run => run.span.until + 1us) else log.from
        request = if event.action is :compressor_stop {
          if follows_trip(event.at, runs, begun, limit) { continue }
          heeded_requests(events, index, since, limit).last()
        } else {
          none
        }

        rest = last_rest(runs, begun_by(begun, request else event.at))
        if rest is some(known) and known.is_continued_by(event, limit) {
          // A trip is often logged a moment after the stop that it caused.
          if known.is_after_run { runs[runs.size - 1].ending = :tripped }
        } else if event.action is :trip and idle_times.has(event.at) {
          if alarm_times.last() != event.at { alarm_times.push(event.at) }
        } else {
          runs.push(unlogged_run(rest?.at else log.from, request, event))
        }
      }
      else => {}
    }
  }

  Activity { runs, alarms: alarm_times }
}

fn begun_by(attempts: [Attempt], at: Moment) -> [Attempt] {
  attempts[..attempts.partition_point(attempt => attempt.began <= at)]
}

// The times of the stop requests, from `since` until the row at `end`, that the compressor's stop
// followed within `limit`. That row is the stop itself, or a trip that came before it.
fn heeded_requests(events: [Event], end: Size, since: Moment, limit: Duration) -> List<Moment> {
  at = events[end].at
  next = between(events[end..], at, at + limit)
      .first_where(event => event.action is :compressor_start | :compressor_stop)
    else return []
  if next.action is not :compressor_stop { return [] }
  between(events[..end], max(since, next.at - limit), at)
    .filter(event => event.action is :stop_request)
    .map(event => event.at)
}

// Whether the last run, or an attempt since, tripped no more than `limit` before `at`.
fn follows_trip(at: Moment, runs: [Run], begun: [Attempt], limit: Duration) -> Bool {
  var since = at - limit
  if runs.last() is some(run) and since <= run.span.until {
    if run.ending is :tripped { return true }
    since = run.span.until
  }

  // An attempt lasts no longer than `limit`.
  begun[begun.partition_point(attempt => attempt.began < since - limit)..].any(
    attempt => attempt.outcome is :failed(tripped, :tripped) and since <= tripped <= at
  )
}

// Whether an attempt that began at this time came after the run's stop request, and so is a restart
// even if the compressor had yet to stop.
fn Run.was_stopping_by(self, at: Moment) -> Bool { @stop_request is some(asked) and asked < at }

fn Run.record(edit self, event: Event) {
  match event.action {
    :compressor_stop => @end(event.at, :stopped)
    :trip => @end(event.at, :tripped)
    :compressor_start => {
      @end(event.at, :unlogged)
      @sure.until = @sure.from
    }
    else => {}
  }
}

fn Run.end(edit self, at: Moment, ending: Ending) {
  @span.until = at
  @sure.until = min(@sure.until, at)
  @ending = ending
}

// The events from a run's start to its stop. A restart puts some of another run's at those times.
fn events_during(run: Span, events: [Event]) -> [Event] {
  proved require is_in_order(events)
  claim is_in_order(result) and every event in events {
    if run.from < event.at < run.until { result.has(event) }
  }

  around = between(events, run.from, run.until)
  start = around.find_where(event => event.at == run.from and event.action is :compressor_start)
  onward = around[(start else 0)..]
  stop =
    onward.find_where(event => event.at == run.until and event.action is :compressor_stop | :trip)
  onward[..(stop else onward.size)]
}

// The valves that were logged open when the run started.
fn opened_valves(run: Run, attempts: [Attempt]) -> List<Text> {
  :started(attempt) = run.opening else return []
  attempts[attempt].valves
    .filter(step => step.progress is :already(_) | :done(_, _))
    .flat_map(step => step.tags)
}

// Cuts the sure part of a run back to the earliest time at which it may have stopped unlogged.
// `during` has the events of the run.
fn Run.heed_stop_signs(edit self, during: [Event], opened: [Text], limit: Duration) {
  proved require is_in_order(during) and limit > 0s
  claim @span == old @span and @ending == old @ending and @sure.from == old @sure.from
  claim @sure.until <= max(@sure.from, old @sure.until)
  claim every event in during {
    if @sure.from < event.at < min(@sure.until, @span.until)
        and event.action is :stop_request | :valve_open | :valve_close {
      is_harmless(event, self, limit)
    }
  }

  sign = during.first_where(event => @is_stop_sign(event, during, opened, limit)) else return
  @sure.until = max(@sure.from, min(@sure.until, @earliest_stop(sign, during, limit)))
  @stop_sign = sign
}

fn Run.is_stop_sign(self, event: Event, during: [Event], opened: [Text], limit: Duration) -> Bool {
  match event.action {
    :stop_request => not @ends_soon_after(event, during, limit)
    :valve_close => event.at < @span.until  // A chiller can't cool through a closed valve.

    // A valve's log may lag behind the compressor's, but only once and not for long.
    :valve_open =>
      event.at > @sure.from + limit or (event.at > @sure.from and opened.has(event.tag))
    else => false
  }
}

// Whether the compressor's logged stop belongs to the same stop sequence as `event`. Nothing that
// comes after the stop's own request parts the two.
fn Run.ends_soon_after(self, event: Event, during: [Event], limit: Duration) -> Bool {
  @has_logged_end()
    and @span.until <= event.at + limit
    and not between(during, event.at + 1us, @stop_request else @span.until)
      .any(later => later.action is :start_request | :valve_open)
}

fn Run.earliest_stop(self, sign: Event, during: [Event], limit: Duration) -> Moment {
  if sign.action is :valve_close and @ends_soon_after(sign, during, limit) { return sign.at }
  if @stop_request is some(asked) and asked < sign.at { return asked }

  // If it was being started again, the logs have lost the whole of its stop sequence.
  was_asked_to_start =
    between(during, @sure.from + 1us, sign.at).any(event => event.action is :start_request)
  if was_asked_to_start or sign.action is :valve_open { return @sure.from }

  // A compressor stops after the request, and before its valves close.
  if sign.action is :stop_request { sign.at } else { sign.at - limit }
}

// The time of a run's first valve closing, if nobody had asked for a stop and none was then logged.
fn unexplained_closing(during: [Event], events: [Event], limit: Duration) -> Moment? {
  closed = try during.first_where(event => event.action is :valve_close)?.at
  was_requested =
    between(events, closed - limit, closed).any(event => event.action is :stop_request)
  was_logged =
    between(events, closed, closed + limit).any(event => event.action is :compressor_stop | :trip)
  if was_requested or was_logged { none } else { closed }
}

// The latest time at which the compressor is known to have been off, and how the run or the attempt
// that shows it ended.
data Rest { at: Moment, ended: Moment, is_after_run: Bool, is_after_trip: Bool }

fn last_rest(runs: [Run], begun: [Attempt]) -> Rest? {
  after_run = runs.last().map(run => {
    at = run.span.until
    Rest { at, ended: at, is_after_run: true, is_after_trip: run.ending is :tripped }
  })

  attempt = begun.last() else return after_run
  is_after_trip = attempt.outcome is :failed(_, :tripped)
  ended = if attempt.outcome is :failed(at, _) { at } else { attempt.began }
  if after_run is some(rest) {
    // A restart that was asked for before the compressor stopped, or as it did, keeps its own trip.
    if attempt.began < rest.at < ended and runs[runs.size - 1].was_stopping_by(attempt.began) {
      return Rest { at: rest.at, ended, is_after_run: false, is_after_trip }
    }

    if attempt.began < rest.at or (attempt.began == rest.at and not is_after_trip) { return rest }
  }

  Rest { at: attempt.began, ended, is_after_run: false, is_after_trip }
}

// Whether a stop or a trip is part of the sequence that left the compressor at rest.
fn Rest.is_continued_by(self, event: Event, limit: Duration) -> Bool {
  event.at <= @ended + limit and (@is_after_trip or event.action is :trip)
}

// A run whose start isn't in the logs, and that only shows by the stop or the trip that ended it.
fn unlogged_run(from: Moment, stop_request: Moment?, last: Event) -> Run {
  Run {
    span: Span { from, until: last.at },
    sure: Span { from: last.at, until: last.at },
    opening: :unlogged,
    ending: if last.action is :trip { :tripped } else { :stopped },
    stop_request,
  }
}

// A run can't hide the start of a restart, nor of an attempt that began as it ended if it was sure
// until then.
fn Run.was_over_by(self, at: Moment) -> Bool {
  @span.until < at
    or @was_stopping_by(at)
    or (@sure.from < at and @sure.until == at and @span.until == at)
}

// An attempt hasn't been seen to fail if its compressor may have been running, and it only timed
// out, or what ended it was part of that run's stop sequence.
pub fn doubt_failure(edit attempt: Attempt, runs: [Run], limit: Duration) {
  claim attempt.compressor_start() == (old attempt).compressor_start()

  :failed(at, cause) = attempt.outcome else return
  over = runs.partition_point(each => each.was_over_by(attempt.began))
  run = runs.get(over) else return

  // A restart that was asked for early may have started once the run before had ended.
  is_next_unseen =
    over > 0 and run.opening is not :started(_) and run.span.from == runs[over - 1].span.until
  is_its_stop = run.ending is :stopped and run.span.until <= at + limit
  if (run.span.from <= attempt.began or is_next_unseen) and (cause is :timed_out or is_its_stop) {
    attempt.outcome = :in_doubt(at, cause)
  }
}

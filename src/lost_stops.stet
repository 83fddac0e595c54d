// Puts a run in doubt where the chiller's other rows suggest a stop that its compressor didn't log.
import ./attempts { Attempt }
import ./events { Event, between, is_in_order }
import ./runs { Run }
import ./spans { Span }

// Whether a chiller that logged this row during `run` can still be counted as cooling.
pub spec fn is_harmless(event: Event, run: Run, limit: Duration) -> Bool {
  match event.action {
    :compressor_start | :compressor_stop | :trip | :valve_close => false
    :stop_request => run.ending is :stopped | :tripped and run.span.until <= event.at + limit
    :valve_open => event.at <= run.sure.from + limit
    :compressor_running | :start_request => true
    :pump_running | :pump_start | :pump_trip | :pump_stop => true
  }
}

// Cuts back the sure part of `run`, and notes a closing that may have followed a lost trip.
// `events` and `attempts` are all of its chiller's.
pub fn allow_for(edit run: Run, events: [Event], attempts: [Attempt], limit: Duration) {
  proved require is_in_order(events) and limit > 0s
  claim run.span == old run.span and run.ending == old run.ending
  claim run.sure.from == old run.sure.from
  claim run.sure.until <= max(run.sure.from, old run.sure.until)
  claim every event in events {
    if run.sure.from < event.at < min(run.sure.until, run.span.until)
        and event.action is :stop_request | :valve_open | :valve_close {
      is_harmless(event, run, limit)
    }
  }

  during = events_during(Span { from: run.sure.from, until: run.span.until }, events)
  heed_stop_signs(edit run, during, opened_valves(run, attempts), limit)
  if run.opening is not :unlogged {
    run.possible_trip = unexplained_closing(during, events, limit)
  }
}

// The events from a run's start to its stop. A restart puts some of another run's at those times.
fn events_during(run: Span, events: [Event]) -> [Event] {
  proved require is_in_order(events)
  claim is_in_order(result) and every event in events {
    if run.from < event.at < run.until { result.has(event) }
  }

  around = between(events, run.from, run.until)
  start = around.find_where(event => event.at == run.from and event.action is :compressor_start)
  onward = around[(start else 0)..]
  stop =
    onward.find_where(event => event.at == run.until and event.action is :compressor_stop | :trip)
  onward[..(stop else onward.size)]
}

// The valves that were logged open when the run started.
fn opened_valves(run: Run, attempts: [Attempt]) -> List<Text> {
  :started(attempt) = run.opening else return []
  attempts[attempt].valves
    .filter(step => step.progress is :already(_) | :done(_, _))
    .flat_map(step => step.tags)
}

// Cuts the sure part of a run back to the earliest time at which it may have stopped unlogged.
// `during` has the events of the run.
fn heed_stop_signs(edit run: Run, during: [Event], opened: [Text], limit: Duration) {
  proved require is_in_order(during) and limit > 0s
  claim run.span == old run.span
    and run.ending == old run.ending
    and run.sure.from == old run.sure.from
  claim run.sure.until <= max(run.sure.from, old run.sure.until)
  claim every event in during {
    if run.sure.from < event.at < min(run.sure.until, run.span.until)
        and event.action is :stop_request | :valve_open | :valve_close {
      is_harmless(event, run, limit)
    }
  }

  sign = during.first_where(event => is_stop_sign(run, event, during, opened, limit)) else return
  run.sure.until = max(run.sure.from, min(run.sure.until, earliest_stop(run, sign, during, limit)))
  run.stop_sign = sign
}

fn is_stop_sign(run: Run, event: Event, during: [Event], opened: [Text], limit: Duration) -> Bool {
  match event.action {
    :stop_request => not ends_soon_after(run, event, during, limit)
    :valve_close => event.at < run.span.until  // A chiller can't cool through a closed valve.

    // A valve's log may lag behind the compressor's, but only once and not for long.
    :valve_open =>
      event.at > run.sure.from + limit or (event.at > run.sure.from and opened.has(event.tag))
    else => false
  }
}

// Whether the compressor's logged stop belongs to the same stop sequence as `event`. Nothing that
// comes after the stop's own request parts the two.
fn ends_soon_after(run: Run, event: Event, during: [Event], limit: Duration) -> Bool {
  run.has_logged_end()
    and run.span.until <= event.at + limit
    and not between(during, event.at + 1us, run.stop_request else run.span.until)
      .any(later => later.action is :start_request | :valve_open)
}

fn earliest_stop(run: Run, sign: Event, during: [Event], limit: Duration) -> Moment {
  if sign.action is :valve_close and ends_soon_after(run, sign, during, limit) { return sign.at }
  if run.stop_request is some(asked) and asked < sign.at { return asked }

  // If it was being started again, the logs have lost the whole of its stop sequence.
  was_asked_to_start =
    between(during, run.sure.from + 1us, sign.at).any(event => event.action is :start_request)
  if was_asked_to_start or sign.action is :valve_open { return run.sure.from }

  // A compressor stops after the request, and before its valves close.
  if sign.action is :stop_request { sign.at } else { sign.at - limit }
}

// The time of a run's first valve closing, if nobody had asked for a stop and none was then logged.
fn unexplained_closing(during: [Event], events: [Event], limit: Duration) -> Moment? {
  closed = try during.first_where(event => event.action is :valve_close)?.at
  was_requested =
    between(events, closed - limit, closed).any(event => event.action is :stop_request)
  was_logged =
    between(events, closed, closed + limit).any(event => event.action is :compressor_stop | :trip)
  if was_requested or was_logged { none } else { closed }
}

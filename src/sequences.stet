// Says which sequence a compressor's stop, a trip or a stop request belongs to. A restart may be
// requested before the last stop has finished, so that isn't always the latest one. For a valve's
// closing, see `Attempt.is_earlier_closing`. Here `limit` is the longest that a sequence may take.
import ./attempts { Attempt, begun_by }
import ./events { Event, between }
import ./runs { Run }

// What a stop or a trip belongs to, if it was logged while no run was under way.
pub type Owner =
  | known_sequence  // It is part of a trip or an attempt, and changes nothing about that.
  | last_stop       // It is a trip that was logged just after the stop that it caused.
  | alarm
  | unlogged_run(from: Moment, stop_request: Moment?)  // It ends a run whose start was lost.

// The runs of a chiller that have ended, and the attempts that it has begun.
pub data SoFar { runs: [Run], attempts: [Attempt], log_start: Moment }

// The row at `index` is a compressor's stop or a trip. The valves show the chiller off at each of
// the `idle_times`.
pub fn SoFar.owner_of(
  self,
  events: [Event],
  index: Size,
  idle_times: Set<Moment>,
  limit: Duration,
) -> Owner {
  claim if result is :alarm { events[index].action is :trip }

  at = events[index].at
  if events[index].action is :trip { return @owner_of_trip(at, idle_times.has(at), limit) }
  @owner_of_stop(events, index, limit)
}

fn SoFar.owner_of_trip(self, at: Moment, is_idle: Bool, limit: Duration) -> Owner {
  if @attempt_after_last_run() is some(attempt) {
    if at <= (attempt.failed_at() else attempt.began) + limit { return :known_sequence }
  } else if @runs.last() is some(run) and at <= run.span.until + limit {
    return :last_stop
  }

  if is_idle { :alarm } else { :unlogged_run(@last_off(), none) }
}

fn SoFar.owner_of_stop(self, events: [Event], index: Size, limit: Duration) -> Owner {
  at = events[index].at
  since = @runs.last().map(run => run.span.until + 1us) else @log_start

  // With no start in the logs, only the last request is sure to be this stop's. An earlier one may
  // have canceled an attempt before the run began.
  request = heeded_requests(events, index, since, limit).last()

  // A stop ends what was running when it was asked for, and not an attempt that began since.
  when_asked = SoFar { ..self, attempts: begun_by(@attempts, request else at) }
  if @is_stop_of_trip(at, when_asked.attempt_after_last_run(), limit) { return :known_sequence }
  :unlogged_run(when_asked.last_off(), request)
}

// A compressor's stop belongs to a trip from no more than `limit` before it, whether of the last
// run or of an attempt since. It also belongs to the trip that is about to end the attempt that it
// `stopped`.
fn SoFar.is_stop_of_trip(self, at: Moment, stopped: read Attempt?, limit: Duration) -> Bool {
  if stopped?.tripped_at() is some(tripped) and at < tripped { return true }
  var since = at - limit
  if @runs.last() is some(run) and since <= run.span.until {
    if run.ending is :tripped { return true }
    since = run.span.until
  }

  // An attempt lasts no longer than `limit`.
  recent = @attempts[@attempts.partition_point(attempt => attempt.began < since - limit)..]
  recent.any(attempt => attempt.tripped_at() is some(tripped) and since <= tripped <= at)
}

// The last attempt, if that is the chiller's latest sequence and the end of its last run isn't.
fn SoFar.attempt_after_last_run(self) -> read Attempt? {
  attempt = try @attempts.last()
  run = @runs.last() else return attempt
  stop = run.span.until
  if stop < attempt.began { return attempt }

  // A restart that was asked for as the compressor stopped, or before it did, keeps its own trip.
  is_restart = if attempt.began == stop {
    attempt.tripped_at() is not none
  } else {
    run.was_stopping_by(attempt.began) and attempt.failed_at() is some(failed) and stop < failed
  }

  if is_restart { attempt } else { none }
}

// The latest time at which the compressor is known to have been off, or else when the logs began.
pub fn SoFar.last_off(self) -> Moment {
  stopped = @runs.last()?.span.until else @log_start
  max(stopped, @attempts.last()?.began else @log_start)
}

// When a run that came on at `from`, and that the row at `end` ends, was asked to stop. It was
// stopping from its first request on, so any attempt since that one is a restart.
pub fn stopping_since(events: [Event], end: Size, from: Moment, limit: Duration) -> Moment? {
  heeded_requests(events, end, from, limit).first()
}

// The times of the stop requests, from `since` until the row at `end`, that the compressor's stop
// followed within `limit`. That row is the stop itself, or a trip that came before it.
fn heeded_requests(events: [Event], end: Size, since: Moment, limit: Duration) -> List<Moment> {
  at = events[end].at
  next = between(events[end..], at, at + limit)
      .first_where(event => event.action is :compressor_start | :compressor_stop)
    else return []
  if next.action is not :compressor_stop { return [] }
  between(events[..end], max(since, next.at - limit), at)
    .filter(event => event.action is :stop_request)
    .map(event => event.at)
}

// Settles the order of a chiller's events that were logged at the same time.
import ./events { Event, is_in_order }

// Starts come before stops, unless the equipment was already on. Then it can only have gone off and
// come on again. `limit` is the longest that a sequence may take.
pub fn settle(events: [Event], limit: Duration) -> List<Event> {
  claim if is_in_order(events) { is_in_order(result) }
  claim is_permutation(result, events)

  early = early_events(events, limit)
  events.sorted_by(event => (event.at, not early.has(event)))
}

fn early_events(events: [Event], limit: Duration) -> Set<Event> {
  var early = Set<Event>(), settled = List<Event>()
  for tied in events.chunks_by(event => event.at) {
    early.extend(tied.filter(event => is_early(event, tied, settled, limit)))
    settled.append(tied.sorted_by(event => not early.has(event)))
  }

  early
}

// Whether `event` has to go ahead of a restart that was logged at the same time.
fn is_early(event: Event, tied: [Event], before: [Event], limit: Duration) -> Bool {
  match event.action {
    :compressor_stop if is_awaited(event, tied, before, limit) => true
    :compressor_running | :stop_request | :trip | :compressor_stop =>
      has_stop_and_start(tied) and was_running(before, event.at, limit)
    :valve_close | :pump_stop | :pump_trip => comes_on(event.tag, tied) and was_on(event, before)
    else => false
  }
}

fn has_stop_and_start(tied: [Event]) -> Bool {
  tied.any(event => event.action is :trip | :compressor_stop)
    and tied.any(event => event.action is :start_request | :compressor_start)
}

// Whether the compressor starts at the time of a stop that was due. Its own last row shows it on,
// no valve has closed since, and a trip or a stop request came no more than `limit` ago.
fn is_awaited(stop: Event, tied: [Event], before: [Event], limit: Duration) -> Bool {
  if not tied.any(event => event.action is :compressor_start) { return false }
  position = before.find_last_where(event => {
    event.tag == stop.tag or event.action is :compressor_running | :valve_close
  }) else return false

  before[position].action is :compressor_start | :compressor_running
    and before[position..].any(
      event => event.action is :trip | :stop_request and stop.at <= event.at + limit
    )
}

fn comes_on(tag: Str, tied: [Event]) -> Bool {
  tied.any(event => event.tag == tag and event.action is :valve_open | :pump_start)
}

// Whether what goes `off` was on. A valve with no row yet was, if its chiller was found running.
fn was_on(off: Event, before: [Event]) -> Bool {
  last = before.last_where(event => event.tag == off.tag)
    else return off.action is :valve_close
      and before.any(event => event.action is :compressor_running)

  last.action is :valve_open | :pump_start | :pump_running
}

// Whether the compressor was on until `at`, with no sign of a lost stop or of another attempt.
fn was_running(before: [Event], at: Moment, limit: Duration) -> Bool {
  position = before.find_last_where(event => {
    event.action is :compressor_start | :compressor_running | :compressor_stop | :trip
  }) else return false

  last = before[position]
  last.action is :compressor_start | :compressor_running
    and before[position..].all(event => match event.action {
      :valve_close => false
      :stop_request => at <= event.at + limit
      :start_request => event.at == last.at or at > event.at + limit
      :valve_open => event.at == last.at or (event.at <= last.at + limit and at > event.at + limit)
      else => true
    })
}

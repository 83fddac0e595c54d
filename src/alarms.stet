// Finds the trip rows that a chiller logged while its valves show it to have been off.
import ./attempts { Attempt }
import ./events { Event, between }

// The times of the trips that came with every valve last logged closed, and with no stop sequence
// after them. `events` are those of the chiller that has these `valves`, in order.
pub fn idle_times(
  valves: [Text],
  events: [Event],
  attempts: [Attempt],
  limit: Duration,
) -> Set<Moment> {
  var times = Set<Moment>(), closed = Set<Text>()
  if valves.is_empty() { return times }
  for event in events {
    if event.action is :valve_close { closed.add(event.tag) }
    if event.action is :valve_open { closed.swap_remove(event.tag) }
    if event.action is :trip
        and valves.all(valve => closed.has(valve))
        and not does_stop_follow(event.at, events, attempts, limit) {
      times.add(event.at)
    }
  }

  times
}

// Whether a valve closes or the compressor stops within `limit`, and before the next attempt.
fn does_stop_follow(trip: Moment, events: [Event], attempts: [Attempt], limit: Duration) -> Bool {
  next = attempts.get(attempts.partition_point(attempt => attempt.began <= trip))
  last = if next is some(attempt) { min(trip + limit, attempt.began - 1us) } else { trip + limit }
  between(events, trip, last).any(event => event.action is :valve_close | :compressor_stop)
}

// Rebuilds the sequence that followed a compressor's stop or trip.
import ./attempts { Attempt }
import ./events { Event, between }
import ./plant { Chiller }
import ./runs { Run }

pub data Shutdown {
  requested: Moment?,
  pumps: List<Event>,  // The first of each bank to stop. A shared pump often stays on.
  valves: List<Event>,
  valves_left_open: List<Text>,
}

// Looks `limit` to each side of the run's end, but not beyond the run's start or the next attempt.
// Only the closings that the restart has left to this stop come from later.
pub fn of(
  run: Run,
  chiller: Chiller,
  events: [Event],
  attempts: [Attempt],
  limit: Duration,
) -> Shutdown {
  stop = run.span.until
  later = attempts[attempts.partition_point(attempt => attempt.began <= run.span.from)..]
  var last = stop + limit, late_closings = List<Event>()
  if later.first_where(attempt => attempt.began >= stop) is some(next) {
    last = min(last, max(stop, next.began - 1us))
  }

  // A restart may have been asked for before the compressor stopped.
  if later.first_where(attempt => attempt.span(stop).until >= stop) is some(restart) {
    if restart.compressor_start() is some(at) { last = min(last, max(stop, at - 1us)) }
    late_closings = restart.earlier_closings.filter(event => event.at <= stop + limit)
  }

  around = between(events, max(stop - limit, run.span.from), last)
  request = between(around, run.span.from, stop).last_where(event => event.action is :stop_request)
  after = between(around, stop, last)
  pumps = chiller.pump_banks.filter_map(bank => {
    after.first_where(event => event.action is :pump_stop | :pump_trip and bank.has(event.tag))
  })

  valves = chiller.valves.filter_map(valve => {
    late_closings.last_where(event => event.tag == valve)
      else around.last_where(event => event.action is :valve_close and event.tag == valve)
  })

  Shutdown {
    requested: request?.at,
    valves_left_open: chiller.valves.filter(valve => not valves.any(event => event.tag == valve)),
    pumps,
    valves,
  }
}

// Rebuilds the sequence that followed a compressor's stop or trip.
import ./attempts { Attempt }
import ./events { Event, between }
import ./plant { Chiller }
import ./runs { Run }

pub data Shutdown {
  requested: Moment?,
  pumps: List<Event>,  // The first of each bank to stop. A shared pump often stays on.
  valves: List<Event>,
  valves_left_open: List<Text>,
}

// Looks `limit` to each side of the run's end, but not beyond the run's start or the next attempt.
pub fn of(
  run: Run,
  chiller: Chiller,
  events: [Event],
  attempts: [Attempt],
  limit: Duration,
) -> Shutdown {
  stop = run.span.until
  following =
    attempts.partition_point(attempt => attempt.began < stop or attempt.began <= run.span.from)
  next = attempts.get(following)
  var last = stop + limit
  if next is some(attempt) { last = min(last, max(stop, attempt.began - 1us)) }

  // A restart that was asked for before the compressor stopped only counts from when it works.
  if following > 0
      and attempts[following - 1].compressor_start() is some(at)
      and at > run.span.from {
    last = min(last, max(stop, at - 1us))
  }

  around = between(events, max(stop - limit, run.span.from), last)
  request = between(around, run.span.from, stop).last_where(event => event.action is :stop_request)
  after = between(around, stop, last)
  pumps = chiller.pump_banks.filter_map(bank => {
    after.first_where(event => event.action is :pump_stop | :pump_trip and bank.has(event.tag))
  })

  valves = chiller.valves.filter_map(valve => {
    around.last_where(event => event.action is :valve_close and event.tag == valve)
  })

  Shutdown {
    requested: request?.at,
    valves_left_open: chiller.valves.filter(valve => not valves.any(event => event.tag == valve)),
    pumps,
    valves,
  }
}

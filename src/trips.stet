// Keeps account of the capacity that each trip took away, and of the starts that made it up.
import ./calm
import ./demand { Demand }
import ./fleet { Fleet, RunId, Stop }
import ./runs { Run }
import ./spans { Span }

// The part of a trip that one start made up, from when its compressor came on.
pub data Share { by: RunId, at: Moment, tons: Int }

pub data Trip {
  stop: Stop,
  tons: Int,
  written_off: Moment,  // An attempt that begins from then on has nothing to do with it.
  back: Moment,         // When its own chiller came on again, and wasn't soon stopped.
  shares: List<Share> = [],
}

// The capacity that no start has taken up.
pub fn Trip.owed(self) -> Int { @tons - @shares.sum(share => share.tons) }

// The capacity that the plant is missing at one moment because of this trip.
pub fn Trip.tons_out(self, at: Moment) -> Int {
  if at < @stop.at or at >= @back { return 0 }
  @tons - @shares.sum(share => if share.at <= at { share.tons } else { 0 })
}

// Whether nothing is missing from `at` on.
pub fn Trip.is_over(self, at: Moment) -> Bool {
  at >= @back or (@owed() == 0 and @shares.all(share => share.at <= at))
}

// A replacement that is soon stopped again leaves the trip open for the next one.
pub fn is_abandoned(run: Run, recovery: Duration) -> Bool {
  run.ending is :stopped and run.span.length() < recovery
}

const far_future = Moment.from_seconds(500_000_000_000)  // Later than any log's time.

// Returns the trips in order, with nothing made up yet. `tries` has the span of every attempt.
pub fn of(
  fleet: Fleet,
  tries: [Span],
  demand: Demand,
  recovery: Duration,
  log_end: Moment,
) -> List<Trip> {
  stops = fleet.stops(:tripped)
  first = stops.first() else return []
  calm_spans = calm.spans(Span { from: first.at, until: log_end }, tries, fleet, demand, recovery)
  stops.map(stop => Trip {
    stop,
    tons: fleet.machines[stop.id.chiller].capacity,
    written_off: write_off_time(stop.at, calm_spans, recovery) else far_future,
    back: return_time(stop.id, fleet, recovery) else far_future,
  })
}

// When the plant has shown that it can do without a tripped chiller, by staying calm for
// `recovery`.
fn write_off_time(trip: Moment, calm: [Span], recovery: Duration) -> Moment? {
  for span in calm[calm.partition_point(each => each.until <= trip)..] {
    recovered = max(span.from, trip) + recovery
    if recovered <= span.until { return recovered }
  }

  none
}

fn return_time(tripped: RunId, fleet: Fleet, recovery: Duration) -> Moment? {
  later = fleet.machines[tripped.chiller].runs[tripped.run + 1..]
  later.first_where(run => not is_abandoned(run, recovery))?.sure.from
}

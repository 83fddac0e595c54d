// Finds the starts that took over from another chiller, after its trip or its ordinary stop.
import ./calm
import ./demand { Demand }
import ./fleet { Fleet, RunId }
import ./runs { Ending, Run }
import ./spans { Span }

// The end of a run.
pub data Stop { id: RunId, at: Moment }

pub type Role = extra | swap(Stop) | replacement(List<Stop>)

// A compressor start. Its attempt began at `began`.
pub data Start { id: RunId, began: Moment, at: Moment, role: Role = :extra }

// Capacity that a trip took away, for as long as no start had made it up.
pub data Outage { trip: Stop, until: Moment, tons: Int }

pub fn Outage.has(self, at: Moment) -> Bool { @trip.at <= at < @until }

fn stops_in(fleet: Fleet, ending: Ending) -> List<Stop> {
  var stops = List<Stop>()
  for chiller, machine in fleet.machines {
    for run, each in machine.runs {
      if each.ending == ending {
        stops.push(Stop { id: RunId { chiller, run }, at: each.span.until })
      }
    }
  }

  stops.sorted_by(stop => stop.at)
}

// Marks the replacements among `starts`, and returns the outages in order of their trips. `starts`
// has to be in order. `tries` has the span of every attempt.
pub fn find_replacements(
  edit starts: List<Start>,
  tries: [Span],
  fleet: Fleet,
  demand: Demand,
  recovery: Duration,
) -> List<Outage> {
  trips = stops_in(fleet, :tripped)
  first_trip = trips.first() else return []
  last_start = starts.last() else return trips.map(trip => whole_outage(trip, fleet))
  period = Span { from: first_trip.at, until: last_start.at }
  calm_spans = calm.spans(period, tries, fleet, demand, recovery)
  write_offs = trips.map(trip => write_off_time(trip.at, calm_spans, recovery))

  // Each of these lasts until its chiller is back, unless a start makes it up first.
  var owed = trips.map(trip => whole_outage(trip, fleet))
  var made_up = List<Outage>(), open = List<Int>(), next = 0
  for edit start in starts {
    while next < owed.size and owed[next].trip.at <= start.at {
      open.push(next)
      next += 1
    }

    open.retain(index => owed[index].tons > 0 and start.began < write_offs[index])

    // A chiller that comes back makes up its own trip first, and then the oldest.
    var spare = Int(fleet.machines[start.id.chiller].capacity), replaced = List<Stop>()
    for index in open.sorted_by(index => owed[index].trip.id.chiller != start.id.chiller) {
      edit outage = owed[index]
      if spare == 0 or outage.trip.at > start.began or outage.trip.id == start.id { continue }
      tons = min(spare, outage.tons)
      spare -= tons
      replaced.push(outage.trip)
      if is_abandoned(fleet.run(start.id), recovery) { continue }
      outage.tons -= tons
      made_up.push(Outage { trip: outage.trip, until: start.at, tons })
    }

    if not replaced.is_empty() { start.role = :replacement(replaced) }
  }

  (made_up + owed.filter(outage => outage.tons > 0)).sorted_by(outage => outage.trip.at)
}

// A replacement that is soon stopped again leaves the trip open for the next one.
fn is_abandoned(run: Run, recovery: Duration) -> Bool {
  run.ending is :stopped and run.span.length() < recovery
}

const far_future = Moment.from_seconds(500_000_000_000)  // Later than any log's time.

fn whole_outage(trip: Stop, fleet: Fleet) -> Outage {
  machine = fleet.machines[trip.id.chiller]
  until = machine.runs.get(trip.id.run + 1)?.sure.from else far_future
  Outage { trip, until, tons: machine.capacity }
}

// When the plant has shown that it can do without a tripped chiller, by staying calm for
// `recovery`.
fn write_off_time(trip: Moment, calm: [Span], recovery: Duration) -> Moment {
  for span in calm[calm.partition_point(each => each.until <= trip)..] {
    recovered = max(span.from, trip) + recovery
    if recovered <= span.until { return recovered }
  }

  far_future
}

// Pairs each remaining start with an ordinary stop of another chiller, at most `window` before its
// attempt or after its compressor start. The new run has to start later and end later than the old.
pub fn find_swaps(edit starts: List<Start>, fleet: Fleet, window: Duration) {
  stops = stops_in(fleet, :stopped)
  var taken = Set<RunId>()
  for edit start in starts {
    if start.role is not :extra { continue }
    for stop in stops[stops.partition_point(stop => stop.at < start.began - window)..] {
      if stop.at > start.at + window { break }
      if stop.id.chiller == start.id.chiller or taken.has(stop.id) { continue }
      if fleet.run(stop.id).span.from < start.at and stop.at < fleet.run(start.id).span.until {
        start.role = :swap(stop)
        taken.add(stop.id)
        break
      }
    }
  }
}

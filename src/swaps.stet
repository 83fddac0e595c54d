// Finds the starts that took over from another chiller, after its trip or its ordinary stop.
import ./fleet { Fleet, RunId, Stop }
import ./trips { Share, Trip, is_abandoned }

pub type Role = extra | swap(Stop) | replacement(List<Stop>)

// A compressor start. Its attempt began at `began`.
pub data Start { id: RunId, began: Moment, at: Moment, role: Role = :extra }

// Marks the replacements among `starts`, and records in `trips` what each made up. The starts take
// their turns in the order that their attempts began, which has to be the order that they're in, so
// it doesn't matter whose compressor was quicker. `trips` has to be in order too.
pub fn find_replacements(
  edit starts: List<Start>,
  edit trips: List<Trip>,
  fleet: Fleet,
  recovery: Duration,
) {
  var open = List<Int>(), next = 0
  for edit start in starts {
    while next < trips.size and trips[next].stop.at <= start.began {
      open.push(next)
      next += 1
    }

    open.retain(index => trips[index].owed() > 0 and start.began < trips[index].written_off)

    // A chiller that comes back makes up its own trip first, and then the oldest.
    var spare = Int(fleet.machines[start.id.chiller].capacity), replaced = List<Stop>()
    for index in open.sorted_by(index => trips[index].stop.id.chiller != start.id.chiller) {
      edit trip = trips[index]
      if spare == 0 or trip.stop.id == start.id { continue }
      tons = min(spare, trip.owed())
      spare -= tons
      replaced.push(trip.stop)
      if not is_abandoned(fleet.run(start.id), recovery) {
        trip.shares.push(Share { by: start.id, at: start.at, tons })
      }
    }

    if not replaced.is_empty() { start.role = :replacement(replaced) }
  }
}

// Pairs each remaining start with an ordinary stop of another chiller, at most `window` before its
// attempt or after its compressor start. The new run has to start later and end later than the old.
pub fn find_swaps(edit starts: List<Start>, fleet: Fleet, window: Duration) {
  stops = fleet.stops(:stopped)
  var taken = Set<RunId>()
  for edit start in starts {
    if start.role is not :extra { continue }
    for stop in stops[stops.partition_point(stop => stop.at < start.began - window)..] {
      if stop.at > start.at + window { break }
      if stop.id.chiller == start.id.chiller or taken.has(stop.id) { continue }
      if fleet.run(stop.id).span.from < start.at and stop.at < fleet.run(start.id).span.until {
        start.role = :swap(stop)
        taken.add(stop.id)
        break
      }
    }
  }
}

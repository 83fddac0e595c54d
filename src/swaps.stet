// Finds the starts that took over from another chiller after its ordinary stop.
import ./fleet { Fleet, RunId }
import ./starts { Start }

// Pairs each extra start with an ordinary stop of another chiller, at most `window` before its
// attempt or after its compressor start. The new run has to start later and end later than the old.
pub fn find(edit starts: List<Start>, fleet: Fleet, window: Duration) {
  // It leaves the replacements alone.
  claim starts.size == old starts.size and every i, start in starts {
    start.is_same_start((old starts)[i])
      and (start.role == (old starts)[i].role
        or ((old starts)[i].role is :extra and start.role is :swap(_)))
  }

  stops = fleet.stops(:stopped)
  var taken = Set<RunId>()
  for edit start in starts {
    if start.role is not :extra { continue }
    for stop in stops[stops.partition_point(stop => stop.at < start.began - window)..] {
      if stop.at > start.at + window { break }
      if stop.id.chiller == start.id.chiller or taken.has(stop.id) { continue }
      if fleet.run(stop.id).span.from < start.at and stop.at < fleet.run(start.id).span.until {
        start.role = :swap(stop)
        taken.add(stop.id)
        break
      }
    }
  }
}

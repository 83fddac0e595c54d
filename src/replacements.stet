// Finds the starts that took over from a tripped chiller.
import ./comebacks { is_abandoned, is_known_to_run_on, is_yet_to_come_back }
import ./fleet { Fleet, Stop }
import ./starts { Start }
import ./trips { Share, Trip }

// Whether the start's attempt began after the trip, and before it was written off or its chiller
// was back.
pub spec fn follows(start: Start, trip: Trip) -> Bool {
  trip.stop.at <= start.began < trip.written_off
    and not trip.was_back_before(start.began)
    and trip.stop.id != start.id
}

// Whether all of the trip's capacity was made up by attempts that began no later than `began`.
pub spec fn was_made_up(trip: Trip, began: Moment) -> Bool {
  trip.owed == 0 and every share in trip.shares { share.began <= began }
}

// Whether the share is this start's, and the start is a replacement that kept running.
pub spec fn gave(start: Start, share: Share, fleet: Fleet, recovery: Duration) -> Bool {
  machine = fleet.machines.get(start.id.chiller) else return false
  run = machine.runs.get(start.id.run) else return false
  share.by == start.id
    and share.began == start.began
    and share.at == start.at
    and share.tons <= (machine.capacity.recorded(start.at) else 0)
    and share.is_by_comeback == is_yet_to_come_back(machine.runs[..start.id.run], recovery)
    and start.role is :replacement(_)
    and is_known_to_run_on(run, recovery)
}

// A start that follows a trip is its replacement, unless earlier ones have made it up in full.
pub spec fn are_trips_taken_up(starts: [Start], trips: [Trip]) -> Bool {
  every start in starts {
    every trip in trips {
      if follows(start, trip) and start.role is not :replacement(_) {
        was_made_up(trip, start.began)
      }
    }
  }
}

// Whether the start follows each trip that it is said to replace.
pub spec fn replaces_open_trips(start: Start, trips: [Trip]) -> Bool {
  :replacement(stops) = start.role else return true
  not stops.is_empty() and every stop in stops {
    any trip in trips { trip.stop == stop and follows(start, trip) }
  }
}

// A trip is only made up by replacements that came after it.
pub spec fn are_shares_given(
  starts: [Start],
  trips: [Trip],
  fleet: Fleet,
  recovery: Duration,
) -> Bool {
  every trip in trips {
    every share in trip.shares {
      trip.stop.at <= share.began and any start in starts { gave(start, share, fleet, recovery) }
    }
  }
}

// Marks the replacements among `starts`, and records in `trips` what each made up. The starts take
// their turns in the order that their attempts began, so it doesn't matter whose compressor was
// quicker.
pub fn find(edit starts: List<Start>, edit trips: List<Trip>, fleet: Fleet, recovery: Duration) {
  proved require every i in 1..starts.size { starts[i - 1].began <= starts[i].began }
  proved require every i in 1..trips.size { trips[i - 1].stop.at <= trips[i].stop.at }
  proved require every trip in trips { trip.shares.is_empty() }
  proved require every start in starts { start.role is :extra }
  claim starts.size == old starts.size
    and every i, start in starts { start.is_same_start((old starts)[i]) }
  claim trips.size == old trips.size
    and every i, trip in trips { trip.is_same_trip((old trips)[i]) }

  claim are_trips_taken_up(starts, trips)
  claim are_shares_given(starts, trips, fleet, recovery)
  claim every start in starts { replaces_open_trips(start, trips) }

  var open = List<Int>(), next = 0
  for turn in 0..starts.size {
    invariant trips.size == old trips.size
      and every i, trip in trips { trip.is_same_trip((old trips)[i]) }
    invariant 0 <= next <= trips.size and every index in open { 0 <= index < next }
    invariant if turn < starts.size {
      every index in 0..next {
        trips[index].stop.at <= starts[turn].began
          and (open.has(index)
            or trips[index].owed == 0
            or trips[index].written_off <= starts[turn].began
            or trips[index].was_back_before(starts[turn].began))
      }
    }

    invariant if turn < starts.size {
      every trip in trips {
        every share in trip.shares { share.began <= starts[turn].began }
      }
    }

    invariant every i in 0..turn {
      every trip in trips {
        if follows(starts[i], trip) and starts[i].role is not :replacement(_) {
          was_made_up(trip, starts[i].began)
        }
      }
    }

    invariant every trip in trips {
      every share in trip.shares {
        trip.stop.at <= share.began and any i in 0..turn { gave(starts[i], share, fleet, recovery) }
      }
    }

    invariant every i, start in starts {
      if i < turn { replaces_open_trips(start, old trips) } else { start.role is :extra }
    }

    began = starts[turn].began
    while next < trips.size and trips[next].stop.at <= began {
      open.push(next)
      next += 1
    }

    open.retain(index => {
      trip = trips[index]
      trip.owed > 0 and began < trip.written_off and not trip.was_back_before(began)
    })

    prove every index, trip in trips {
      if follows(starts[turn], trip) { index < next and (trip.owed == 0 or open.has(index)) }
    }

    take_up(edit starts[turn], edit trips, open, fleet, recovery)
  }
}

// Shares the figure with which the chiller came on among the trips at the positions in `open`. With
// a blank or 0, it is still the replacement of the first.
fn take_up(
  edit start: Start,
  edit trips: List<Trip>,
  open: [Int],
  fleet: Fleet,
  recovery: Duration,
) {
  proved require every index in open {
    0 <= index < trips.size and trips[index].stop.at <= start.began
  }

  claim start.is_same_start(old start)
  claim trips.size == old trips.size
    and every i, trip in trips { trip.is_same_trip((old trips)[i]) }
  claim every i, trip in old trips {
    if trip.owed == 0 { trips[i] == trip }
  }

  claim every index in open {
    if (old trips)[index].owed > 0 and trips[index].stop.id != start.id {
      start.role is :replacement(_)
    }
  }

  claim every i, trip in trips {
    every share in trip.shares {
      (old trips)[i].shares.has(share)
        or (trip.stop.at <= start.began and gave(start, share, fleet, recovery))
    }
  }

  claim if (old start).role is :extra and start.role is :replacement(stops) {
    not stops.is_empty() and every stop in stops {
      stop.id != start.id and any index in open { trips[index].stop == stop }
    }
  }

  // No ton is counted toward two trips.
  claim (old trips).sum(trip => trip.owed) - trips.sum(trip => trip.owed)
    <= (fleet.machines[start.id.chiller].capacity.recorded(start.at) else 0)

  // A chiller that comes back makes up its own trip first, and then the oldest.
  figure = fleet.machines[start.id.chiller].capacity.figure(start.at) else 0
  var spare = figure, replaced = List<Stop>()
  is_kept = not is_abandoned(fleet.run(start.id), recovery)
  order = open.sorted_by(index => trips[index].stop.id.chiller != start.id.chiller)
  for turn, index in order {
    invariant (old trips).sum(trip => trip.owed) - trips.sum(trip => trip.owed) + spare <= figure
    invariant if replaced.is_empty() {
      trips == old trips and every earlier in order[..turn] {
        trips[earlier].owed == 0 or trips[earlier].stop.id == start.id
      }
    }

    edit trip = trips[index]
    if trip.owed == 0 or trip.stop.id == start.id { continue }
    tons = min(spare, trip.owed)
    replaced.push(trip.stop)
    if is_kept {
      is_by_comeback = comebacks.is_comeback(start.id, fleet, recovery)
      trip.make_up(Share { by: start.id, began: start.began, at: start.at, tons, is_by_comeback })
    }

    spare -= tons
    if spare == 0 { break }
  }

  if not replaced.is_empty() { start.role = :replacement(replaced) }
}

// Keeps account of the capacity that each trip took away, and of the starts that made it up.
import ./calm { is_calm }
import ./capacity { Capacity }
import ./demand { Demand }
import ./fleet { Fleet, RunId, Stop }
import ./plant { Tons }
import ./runs { Run }
import ./spans { Span }

// The part of a trip that one start made up. Its attempt began at `began`, and its compressor came
// on at `at`. With `is_comeback`, that chiller was coming back from a trip of its own.
pub data Share { by: RunId, began: Moment, at: Moment, tons: Tons, is_comeback: Bool }

// The run with which a tripped chiller came back, and wasn't soon stopped. The chiller is known to
// have been on at `from`, and the run ends at `until`.
pub data Comeback { id: RunId, from: Moment, until: Moment }

pub type Trip {
  pub readonly stop: Stop,
  pub readonly tons: Tons,
  // An attempt that begins from then on has nothing to do with it.
  pub readonly written_off: Moment,
  pub readonly back: Comeback?,
  // Whether the comeback was counted toward making up a trip, and so can't count again.
  pub readonly is_back_spent: Bool = false,
  pub readonly shares: List<Share> = [],
  pub readonly owed: Tons,  // The capacity that no start has taken up.
}
  claim @owed + @shares.sum(share => share.tons) == @tons

pub fn Trip.make_up(edit self, share: Share) {
  require share.tons <= @owed
  claim @is_same_trip(old self) and @shares == old @shares + [share]
  claim @owed == old @owed - share.tons

  @shares.push(share)
  @owed -= share.tons
}

pub spec fn Trip.is_same_trip(self, other: Trip) -> Bool {
  @stop == other.stop
    and @tons == other.tons
    and @written_off == other.written_off
    and @back == other.back
}

pub fn Trip.was_back_before(self, at: Moment) -> Bool { @back is some(back) and back.from < at }

// The capacity that no replacement had made up by `at`.
pub fn Trip.unreplaced(self, at: Moment) -> Int {
  @tons - @shares.sum(share => if share.at <= at { share.tons } else { 0 })
}

// The same, without what was made up by chillers that were coming back from a trip.
pub fn Trip.unrelieved(self, at: Moment) -> Int {
  @tons
    - @shares.sum(share => if share.at <= at and not share.is_comeback { share.tons } else { 0 })
}

pub fn Trip.is_made_up_by(self, from: Moment) -> Bool {
  claim every at: Moment {
    if result and from <= at {
      @shares.sum(share => if share.at <= at { share.tons } else { 0 }) == @tons
    }
  }

  @owed == 0 and @shares.all(share => share.at <= from)
}

// Whether a share uses up its run. A chiller whose figure is too low to make up its own trip still
// closes that trip by being back, so what is left of it isn't missing.
fn Trip.spends(self, share: Share) -> Bool { @owed == 0 or @back?.id != share.by }

pub fn note_spent_comebacks(edit trips: List<Trip>) {
  claim trips.size == old trips.size and every i, trip in trips {
    trip.is_same_trip((old trips)[i])
      and trip.shares == (old trips)[i].shares
      and trip.owed == (old trips)[i].owed
  }

  claim are_spent_comebacks_noted(trips)

  givers = spent_runs(trips)
  for edit trip in trips {
    trip.is_back_spent = trip.back is some(back) and givers.has(back.id)
  }
}

fn spent_runs(trips: [Trip]) -> Set<RunId> {
  claim every id: RunId {
    result.has(id) == any trip in trips {
      any share in trip.shares { share.by == id and trip.spends(share) }
    }
  }

  var runs = Set<RunId>()
  for trip in trips {
    for share in trip.shares {
      if trip.spends(share) { runs.add(share.by) }
    }
  }

  runs
}

pub spec fn are_spent_comebacks_noted(trips: [Trip]) -> Bool {
  every trip in trips {
    trip.is_back_spent
      == (trip.back is some(back) and any other in trips {
        any share in other.shares { share.by == back.id and other.spends(share) }
      })
  }
}

// A later trip is never written off before an earlier one.
pub fn is_in_order(trips: [Trip]) -> Bool {
  every i in 1..trips.size {
    trips[i - 1].stop.at <= trips[i].stop.at and trips[i - 1].written_off <= trips[i].written_off
  }
}

// Whether each trip, comeback and share begins and ends when some run does.
pub spec fn are_timed_by_runs(trips: [Trip], fleet: Fleet) -> Bool {
  every trip in trips {
    fleet.changes_at(trip.stop.at)
      and (if trip.back is some(back) {
        fleet.changes_at(back.from) and fleet.changes_at(back.until)
      } else {
        true
      })
      and every share in trip.shares { fleet.changes_at(share.at) }
  }
}

// Whether a run tripped, or is known to have lasted for `recovery` or to the end of the logs.
pub spec fn is_known_to_run_on(run: Run, recovery: Duration) -> Bool {
  run.ending is :tripped
    or run.sure.until - run.sure.from >= recovery
    or (run.ending is :still_running and run.sure.until >= run.span.until)
}

// A replacement that may soon have been stopped again leaves the trip open for the next one.
pub fn is_abandoned(run: Run, recovery: Duration) -> Bool {
  may_have_stopped = match run.ending {
    :stopped | :unlogged => true
    :tripped => false
    :still_running => run.sure.until < run.span.until
  }

  may_have_stopped and run.sure.length() < recovery
}

// Whether a chiller tripped in one of these runs, and isn't known to have run on in a later one.
pub spec fn is_yet_to_come_back(runs: [Run], recovery: Duration) -> Bool {
  any tripped, run in runs {
    run.ending is :tripped
      and every later in runs[tripped + 1..] { not is_known_to_run_on(later, recovery) }
  }
}

// Whether this run, if it is kept, is the one with which its chiller comes back from a trip.
pub fn is_coming_back(id: RunId, fleet: Fleet, recovery: Duration) -> Bool {
  claim result == is_yet_to_come_back(fleet.machines[id.chiller].runs[..id.run], recovery)

  earlier = fleet.machines[id.chiller].runs[..id.run]
  earlier.last_where(run => not is_abandoned(run, recovery))?.ending == :tripped
}

pub const far_future = Moment.from_seconds(500_000_000_000)  // Later than any log's time.

// Whether the plant was calm for `recovery` at some time between a trip and `by`.
pub spec fn had_recovered(
  trip: Moment,
  by: Moment,
  recovery: Duration,
  tries: [Span],
  fleet: Fleet,
  demand: Demand,
) -> Bool {
  any span: Span {
    is_calm(span, tries, fleet, demand) and max(span.from, trip) + recovery <= min(span.until, by)
  }
}

// Whether `back` is the first run after the tripped one that is known to have run on.
pub spec fn is_comeback(back: Comeback?, tripped: RunId, fleet: Fleet, recovery: Duration) -> Bool {
  machine = fleet.machines.get(tripped.chiller) else return false
  passed_over = every index, run in machine.runs {
    if tripped.run < index < (back?.id.run else machine.runs.size) {
      not is_known_to_run_on(run, recovery)
    }
  }

  found = back else return passed_over
  run = machine.runs.get(found.id.run) else return false
  passed_over
    and found.id.chiller == tripped.chiller
    and found.id.run > tripped.run
    and found.from == run.sure.from
    and found.until == run.span.until
    and is_known_to_run_on(run, recovery)
}

// The last figure from before the run ended, or the rating if there is none or it is blank or 0.
pub spec fn taken_by_trip(capacity: Capacity, ended: Moment) -> Int {
  last = capacity.figures.last_where(figure => figure.at < ended) else return capacity.rating
  if last.tons is some(tons) and tons > 0 { tons } else { capacity.rating }
}

// Returns the trips in order, with nothing made up yet. `tries` has the span of every attempt.
pub fn of(
  fleet: Fleet,
  tries: [Span],
  demand: Demand,
  recovery: Duration,
  log_end: Moment,
) -> List<Trip> {
  // No trip is overlooked, and none is written off before the plant has done without it.
  claim every chiller, machine in fleet.machines {
    every run, each in machine.runs {
      if each.ending is :tripped {
        any trip in result {
          trip.stop == Stop { id: RunId { chiller, run }, at: each.span.until }
            and trip.tons == taken_by_trip(machine.capacity, each.span.until)
        }
      }
    }
  }

  claim every trip in result {
    trip.shares.is_empty()
      and (trip.written_off == far_future
        or had_recovered(trip.stop.at, trip.written_off, recovery, tries, fleet, demand))
  }

  claim every trip in result { fleet.changes_at(trip.stop.at) }
  claim every trip in result { is_comeback(trip.back, trip.stop.id, fleet, recovery) }
  claim every i in 1..result.size { result[i - 1].stop.at <= result[i].stop.at }

  stops = fleet.stops(:tripped)
  first = stops.first() else return []
  calm_spans = calm.spans(Span { from: first.at, until: log_end }, tries, fleet, demand, recovery)
  stops.map(stop => {
    tons = tons_taken(fleet.machines[stop.id.chiller].capacity, stop.at)
    Trip {
      stop,
      tons,
      owed: tons,
      written_off: write_off_time(stop.at, calm_spans, recovery) else far_future,
      back: comeback(stop.id, fleet, recovery),
    }
  })
}

// A row at the very time of a trip doesn't count, since it may only show the trip itself.
fn tons_taken(capacity: Capacity, ended: Moment) -> Tons {
  claim result == taken_by_trip(capacity, ended)

  earlier = capacity.figures.partition_point(figure => figure.at < ended)
  if earlier > 0 and capacity.figures[earlier - 1].tons is some(tons) and tons > 0 { return tons }
  capacity.rating
}

// When the plant has shown that it can do without a tripped chiller, by staying calm for
// `recovery`.
fn write_off_time(trip: Moment, calm: [Span], recovery: Duration) -> Moment? {
  claim if result is some(recovered) {
    any span in calm {
      recovered == max(span.from, trip) + recovery and recovered <= span.until
    }
  }

  for span in calm[calm.partition_point(each => each.until <= trip)..] {
    recovered = max(span.from, trip) + recovery
    if recovered <= span.until { return recovered }
  }

  none
}

fn comeback(tripped: RunId, fleet: Fleet, recovery: Duration) -> Comeback? {
  claim is_comeback(result, tripped, fleet, recovery)

  runs = fleet.machines[tripped.chiller].runs
  for run in tripped.run + 1..runs.size {
    if not is_abandoned(runs[run], recovery) {
      id = RunId { ..tripped, run }
      return Comeback { id, from: runs[run].sure.from, until: runs[run].span.until }
    }
  }

  none
}

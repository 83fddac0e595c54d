// Keeps account of the capacity that each trip took away. Three words are used for it throughout:
// - A *share* is the part of a trip that one replacement made up.
// - What no share has made up is still *owed*.
// - The *comeback* is the run with which the tripped chiller itself came back. It can be a
//   replacement too, and so have shares, in its own trip or in others.
import ./calm { is_calm }
import ./capacity { Capacity }
import ./comebacks { Comeback, is_first_to_run_on }
import ./demand { Demand }
import ./fleet { Fleet, RunId, Stop }
import ./plant { Tons }
import ./spans { Span }

// The replacement's attempt began at `began`, and its compressor came on at `at`.
pub data Share { by: RunId, began: Moment, at: Moment, tons: Tons, is_by_comeback: Bool }

pub type Trip {
  pub readonly stop: Stop,
  pub readonly tons: Tons,
  // An attempt that begins from then on has nothing to do with it.
  pub readonly written_off: Moment,
  pub readonly comeback: Comeback?,
  // A comeback that has a share in any trip can't also cancel what is owed for this one.
  pub readonly comeback_has_share: Bool = false,
  pub readonly shares: List<Share> = [],
  pub readonly owed: Tons,  // This counts all the shares, however late they came on.
}
  claim @owed + @shares.sum(share => share.tons) == @tons

pub fn Trip.make_up(edit self, share: Share) {
  require share.tons <= @owed
  claim @is_same_trip(old self) and @shares == old @shares + [share]
  claim @owed == old @owed - share.tons

  @shares.push(share)
  @owed -= share.tons
}

pub spec fn Trip.is_same_trip(self, other: Trip) -> Bool {
  @stop == other.stop
    and @tons == other.tons
    and @written_off == other.written_off
    and @comeback == other.comeback
}

pub fn Trip.was_back_before(self, at: Moment) -> Bool { @comeback is some(back) and back.from < at }

pub fn Trip.owed_at(self, at: Moment) -> Int {
  @tons - @shares.sum(share => if share.at <= at { share.tons } else { 0 })
}

// What would have been owed at this moment, if comebacks had no shares.
pub fn Trip.owed_but_for_comebacks(self, at: Moment) -> Int {
  @tons
    - @shares.sum(share => if share.at <= at and not share.is_by_comeback { share.tons } else { 0 })
}

pub fn Trip.is_made_up_by(self, from: Moment) -> Bool {
  claim every at: Moment {
    if result and from <= at {
      @shares.sum(share => if share.at <= at { share.tons } else { 0 }) == @tons
    }
  }

  @owed == 0 and @shares.all(share => share.at <= from)
}

// A share doesn't count for `comeback_has_share` if it is the tripped chiller's own, and too small
// to make the trip up. That chiller still closes its trip by being back, so the rest isn't missing.
fn Trip.counts(self, share: Share) -> Bool { @owed == 0 or @comeback?.id != share.by }

pub fn note_comeback_shares(edit trips: List<Trip>) {
  claim trips.size == old trips.size and every i, trip in trips {
    trip.is_same_trip((old trips)[i])
      and trip.shares == (old trips)[i].shares
      and trip.owed == (old trips)[i].owed
  }

  claim are_comeback_shares_noted(trips)

  with_shares = runs_with_shares(trips)
  for edit trip in trips {
    trip.comeback_has_share = trip.comeback is some(back) and with_shares.has(back.id)
  }
}

fn runs_with_shares(trips: [Trip]) -> Set<RunId> {
  claim every id: RunId {
    result.has(id) == any trip in trips {
      any share in trip.shares { share.by == id and trip.counts(share) }
    }
  }

  var runs = Set<RunId>()
  for trip in trips {
    for share in trip.shares {
      if trip.counts(share) { runs.add(share.by) }
    }
  }

  runs
}

pub spec fn are_comeback_shares_noted(trips: [Trip]) -> Bool {
  every trip in trips {
    trip.comeback_has_share
      == (trip.comeback is some(back) and any other in trips {
        any share in other.shares { share.by == back.id and other.counts(share) }
      })
  }
}

// A later trip is never written off before an earlier one.
pub fn is_in_order(trips: [Trip]) -> Bool {
  every i in 1..trips.size {
    trips[i - 1].stop.at <= trips[i].stop.at and trips[i - 1].written_off <= trips[i].written_off
  }
}

// Whether each trip, comeback and share begins and ends when some run does.
pub spec fn are_timed_by_runs(trips: [Trip], fleet: Fleet) -> Bool {
  every trip in trips {
    fleet.changes_at(trip.stop.at)
      and (if trip.comeback is some(back) {
        fleet.changes_at(back.from) and fleet.changes_at(back.until)
      } else {
        true
      })
      and every share in trip.shares { fleet.changes_at(share.at) }
  }
}

pub const far_future = Moment.from_seconds(500_000_000_000)  // Later than any log's time.

// Whether the plant was calm for `recovery` at some time between a trip and `by`.
pub spec fn had_recovered(
  trip: Moment,
  by: Moment,
  recovery: Duration,
  tries: [Span],
  fleet: Fleet,
  demand: Demand,
) -> Bool {
  any span: Span {
    is_calm(span, tries, fleet, demand) and max(span.from, trip) + recovery <= min(span.until, by)
  }
}

// The last figure from before the run ended, or the rating if there is none or it is blank or 0.
pub spec fn taken_by_trip(capacity: Capacity, ended: Moment) -> Int {
  last = capacity.figures.last_where(figure => figure.at < ended) else return capacity.rating
  if last.tons is some(tons) and tons > 0 { tons } else { capacity.rating }
}

// Returns the trips in order, with nothing made up yet. `tries` has the span of every attempt.
pub fn of(
  fleet: Fleet,
  tries: [Span],
  demand: Demand,
  recovery: Duration,
  log_end: Moment,
) -> List<Trip> {
  // No trip is overlooked, and none is written off before the plant has done without it.
  claim every chiller, machine in fleet.machines {
    every run, each in machine.runs {
      if each.ending is :tripped {
        any trip in result {
          trip.stop == Stop { id: RunId { chiller, run }, at: each.span.until }
            and trip.tons == taken_by_trip(machine.capacity, each.span.until)
        }
      }
    }
  }

  claim every trip in result {
    trip.shares.is_empty()
      and (trip.written_off == far_future
        or had_recovered(trip.stop.at, trip.written_off, recovery, tries, fleet, demand))
  }

  claim every trip in result { fleet.changes_at(trip.stop.at) }
  claim every trip in result {
    is_first_to_run_on(trip.comeback, trip.stop.id, fleet, recovery)
  }

  claim every i in 1..result.size { result[i - 1].stop.at <= result[i].stop.at }

  stops = fleet.stops(:tripped)
  first = stops.first() else return []
  calm_spans = calm.spans(Span { from: first.at, until: log_end }, tries, fleet, demand, recovery)
  stops.map(stop => {
    tons = tons_taken(fleet.machines[stop.id.chiller].capacity, stop.at)
    Trip {
      stop,
      tons,
      owed: tons,
      written_off: write_off_time(stop.at, calm_spans, recovery) else far_future,
      comeback: comebacks.after(stop.id, fleet, recovery),
    }
  })
}

// A row at the very time of a trip doesn't count, since it may only show the trip itself.
fn tons_taken(capacity: Capacity, ended: Moment) -> Tons {
  claim result == taken_by_trip(capacity, ended)

  earlier = capacity.figures.partition_point(figure => figure.at < ended)
  if earlier > 0 and capacity.figures[earlier - 1].tons is some(tons) and tons > 0 { return tons }
  capacity.rating
}

// When the plant has shown that it can do without a tripped chiller, by staying calm for
// `recovery`.
fn write_off_time(trip: Moment, calm: [Span], recovery: Duration) -> Moment? {
  claim if result is some(recovered) {
    any span in calm {
      recovered == max(span.from, trip) + recovery and recovered <= span.until
    }
  }

  for span in calm[calm.partition_point(each => each.until <= trip)..] {
    recovered = max(span.from, trip) + recovery
    if recovered <= span.until { return recovered }
  }

  none
}

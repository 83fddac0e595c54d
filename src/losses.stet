// Works out how much capacity trips were costing the plant during one start's run.
import ./fleet { Fleet, RunId, Stretch }
import ./spans { Span }
import ./starts { Start }
import ./trips { Trip, are_timed_by_runs, is_in_order }

// The plant as it is taken for judging `start`. `left_out` includes that start's own run.
pub data Scene { start: read Start, fleet: read Fleet, left_out: read Set<RunId> }

// What is missing is the smaller of two measures, since either can be too large alone.
// - `:owed` is what is owed for the trips, unless the chiller is back and has no share in any.
// - `:out` is what is owed for the chillers that are still out, leaving aside comebacks' shares.
//
// Say that A trips during the run, and the plant does without it. Then B trips, and A comes back as
// B's replacement, so both measures have one chiller missing. If B now comes back too, nothing is
// missing and nobody is out. But no share has made up A's trip, so `:owed` still counts it.
//
// Say instead that a spare had made up A's trip. Then nothing is missing or owed once A has
// replaced B. But B is out, and its only share is a comeback's, so `:out` still counts it.
type Measure = out | owed

// The capacity that is missing at one moment, for trips that weren't written off before the start's
// attempt began.
pub spec fn Scene.missing(self, trips: [Trip], at: Moment) -> Int {
  claim result >= 0

  min(@total(:out, trips, at), @total(:owed, trips, at))
}

// What is missing only changes when a run begins or ends.
proof fn Scene.same_missing(self, trips: [Trip], span: Span, at: Moment) {
  require are_timed_by_runs(trips, @fleet) and @fleet.is_steady(span) and span.has(at)
  claim @missing(trips, at) == @missing(trips, span.from)

  prove every measure: Measure {
    every trip in trips { @cost(measure, trip, at) == @cost(measure, trip, span.from) }
  } by {
    @fleet.same_count(trip.stop.id.chiller, @left_out, span, at)
  }
}

// So what is missing at the beginning of a stretch is missing throughout it.
pub proof fn Scene.same_missing_throughout(self, trips: [Trip], stretches: [Stretch]) {
  require are_timed_by_runs(trips, @fleet)
  require every stretch in stretches { @fleet.is_steady(stretch.span) }
  claim every stretch in stretches {
    every at: Moment {
      if stretch.span.has(at) { @missing(trips, at) == @missing(trips, stretch.span.from) }
    }
  } by {
    if stretch.span.has(at) { @same_missing(trips, stretch.span, at) }
  }
}

spec fn Scene.total(self, measure: Measure, trips: [Trip], at: Moment) -> Int {
  trips.sum(trip => @cost(measure, trip, at))
}

// A tripped chiller is out whenever it isn't counted as running, up to the end of its comeback. So
// a run that is left out doesn't bring it back, and a brief one does while it lasts.
spec fn Scene.cost(self, measure: Measure, trip: Trip, at: Moment) -> Int {
  if trip.written_off <= @start.began or trip.stop.id == @start.id or at < trip.stop.at { return 0 }
  has_been_back = trip.comeback is some(back) and back.until <= at and back.id != @start.id
  is_out =
    not has_been_back and not @fleet.is_counted(trip.stop.id.chiller, :possible, @left_out, at)
  has_share = trip.comeback_has_share and trip.comeback is some(back) and back.from <= at
  made_up = trip.shares.sum(share => if share.at <= at { share.tons } else { 0 })
  made_up_by_others = trip.shares.sum(share => {
    if share.at <= at and not share.is_by_comeback { share.tons } else { 0 }
  })

  match measure {
    :out => if is_out { trip.tons - made_up_by_others } else { 0 }
    :owed => if is_out or has_share { trip.tons - made_up } else { 0 }
  }
}

// `trips` is searched whole, so pass what `trips_during` returns.
pub fn Scene.tons_missing(self, trips: [Trip], at: Moment) -> Int {
  claim result == @missing(trips, at)

  var out = 0, owed = 0
  for index, trip in trips {
    // Each count is its own measure of the trips so far.
    invariant out == @total(:out, trips[..index], at)
    invariant owed == @total(:owed, trips[..index], at)

    if not @is_concerned(trip) or at < trip.stop.at { continue }
    is_out = @is_out(trip, at)
    if is_out { out += trip.owed_but_for_comebacks(at) }
    if is_out or (trip.comeback_has_share and trip.comeback is some(back) and back.from <= at) {
      owed += trip.owed_at(at)
    }
  }

  min(out, owed)
}

// The trip to name for a loss: one whose chiller is out, and if possible one that isn't made up.
pub fn Scene.blame(self, trips: [Trip], at: Moment) -> read Trip? {
  trips.first_where(trip => @is_out(trip, at) and trip.owed_at(at) > 0)
    else trips.first_where(trip => @is_out(trip, at))
}

fn Scene.is_concerned(self, trip: Trip) -> Bool {
  @start.began < trip.written_off and trip.stop.id != @start.id
}

fn Scene.has_been_back(self, trip: Trip, at: Moment) -> Bool {
  trip.comeback is some(back) and back.until <= at and back.id != @start.id
}

fn Scene.is_out(self, trip: Trip, at: Moment) -> Bool {
  trip.stop.at <= at
    and not @has_been_back(trip, at)
    and not @fleet.counts(trip.stop.id.chiller, :possible, @left_out, at)
}

// The trips that may cost the plant anything from `span.from` to `span.until`, including both.
pub fn Scene.trips_during(self, span: Span, trips: [Trip]) -> List<Trip> {
  proved require is_in_order(trips)
  claim every at: Moment {
    if span.from <= at <= span.until { @missing(result, at) == @missing(trips, at) }
  }

  first = trips.partition_point(trip => trip.written_off <= @start.began)
  end = max(first, trips.partition_point(trip => trip.stop.at <= span.until))
  prove every measure: Measure {
    every at: Moment {
      if at <= span.until {
        @total(measure, trips, at) == @total(measure, trips[first..end], at)
      }
    }
  } by {
    // The trips before the slice are written off.
    prove every trip in trips[..first] { trip.written_off <= @start.began }
    prove @total(measure, trips[..first], at) == 0

    // Those after it are still to come.
    prove every trip in trips[end..] { at < trip.stop.at }
    prove @total(measure, trips[end..], at) == 0

    // So the slice has the whole total.
    prove trips == trips[..first] + trips[first..end] + trips[end..]
  }

  var during = List<Trip>()
  for index, trip in trips[first..end] {
    invariant every measure: Measure {
      every at: Moment {
        if span.from <= at {
          @total(measure, during, at) == @total(measure, trips[first..end][..index], at)
        }
      }
    }

    // Most trips are over, so it is quicker to ask that first.
    is_over = @has_been_back(trip, span.from)
      and (not trip.comeback_has_share or trip.is_made_up_by(span.from))
    if not is_over and @is_concerned(trip) { during.push(trip) }
  }

  during
}

// Judges whether the demand required each start.
import ./demand { Demand }
import ./fleet { Fleet, RunId, Stop, Stretch }
import ./runs { Run }
import ./spans { Span }
import ./swaps { Role, Start }
import ./trips { Trip }

pub type Doubt = still_running | stop_unlogged | no_reading(Moment) | equipment_unsure(Moment)

// How the other chillers would have fared without a run.
pub type Finding =
  | covered(Stretch)                 // The stretch with the least to spare.
  | short(Stretch)                   // The first shortfall that no trip explains.
  | short_after_trip(Stretch, Stop)  // They would only have been short because of a trip.
  | unknown(Doubt)

// Only `:needed` counts as added demand.
pub type Verdict = needed | unnecessary | replacement | swap | undecided

pub table verdict_for(role: Role, finding: Finding) -> Verdict {
  :replacement(_) | _                       => :replacement
  _               | :covered(_)             => :unnecessary
  :swap(_)        | _                       => :swap
  :extra          | :short_after_trip(_, _) => :replacement
  :extra          | :short(_)               => :needed
  :extra          | :unknown(_)             => :undecided
}

pub data Judgment { start: Start, finding: Finding, verdict: Verdict }

pub data Verdicts { judgments: List<Judgment>, unnecessary: Set<RunId> }

// Whether there is a reading for this moment, and chillers that are known to be running can meet
// it.
spec fn is_met(fleet: Fleet, demand: Demand, left_out: Set<RunId>, at: Moment) -> Bool {
  demand.recorded(at) is some(tons) and tons <= fleet.capacity(:sure, left_out, at)
}

spec fn is_met_throughout(run: Run, fleet: Fleet, demand: Demand, left_out: Set<RunId>) -> Bool {
  every at: Moment {
    if run.span.at_least_an_instant().has(at) { is_met(fleet, demand, left_out, at) }
  }
}

// Judges the latest start first, and then leaves it out of the plant if it was unnecessary. So two
// runs can't each be dismissed because of the other. `starts` and `trips` are in order of time.
pub fn judge(starts: [Start], trips: [Trip], fleet: Fleet, demand: Demand) -> Verdicts {
  // Without any of the unnecessary runs, the demand is still met throughout each of them.
  claim every judgment in result.judgments {
    if judgment.verdict is :unnecessary {
      result.unnecessary.has(judgment.start.id)
        and fleet.run(judgment.start.id).has_logged_end()
        and is_met_throughout(fleet.run(judgment.start.id), fleet, demand, result.unnecessary)
    }
  }

  // Replacing a tripped chiller is never counted as added demand.
  claim every judgment in result.judgments {
    if judgment.start.role is :replacement(_) { judgment.verdict is :replacement }
  }

  // No start goes unjudged, and none is called needed without a shortfall to show for it.
  claim result.judgments.size == starts.size
  claim every judgment in result.judgments {
    if judgment.verdict is :needed { judgment.finding is :short(_) }
  }

  var judgments = List<Judgment>(), left_out = Set<RunId>()
  for start in reverse starts {
    invariant every judgment in judgments {
      if judgment.verdict is :unnecessary {
        left_out.has(judgment.start.id)
          and fleet.run(judgment.start.id).has_logged_end()
          and is_met_throughout(fleet.run(judgment.start.id), fleet, demand, left_out)
      }
    }

    spec before = left_out
    if not left_out.add(start.id) { panic("each run has one start") }
    run = fleet.run(start.id)
    finding = examine(run, trips_during(start, run, trips), fleet, demand, left_out)
    verdict = verdict_for(start.role, finding)
    if verdict is not :unnecessary { left_out.swap_remove(start.id) }

    // Wherever this run's capacity has gone, the demand was just found to be met without it.
    prove every at: Moment {
      if is_met(fleet, demand, before, at) { is_met(fleet, demand, left_out, at) }
    } by {
      if verdict is not :unnecessary or not run.span.has(at) {
        fleet.same_capacity(before, left_out, start.id, at)
      }
    }

    judgments.push(Judgment { start, finding, verdict })
  }

  judgments.reverse()
  Verdicts { judgments, unnecessary: left_out }
}

// The trips that hadn't been written off when this start's attempt began, and that may leave the
// plant short during its run. An earlier trip can, while the start that took it up is under way.
fn trips_during(start: Start, run: Run, trips: [Trip]) -> List<Trip> {
  open = trips[trips.partition_point(trip => trip.written_off <= start.began)..]
  open[..open.partition_point(trip => trip.stop.at <= run.span.until)].filter(
    trip => trip.stop.id != start.id and not trip.is_over(run.span.from)
  )
}

fn tons_out(trips: [Trip], at: Moment) -> Int { trips.sum(trip => trip.tons_out(at)) }

// `left_out` has to include the run itself.
fn examine(run: Run, trips: [Trip], fleet: Fleet, demand: Demand, left_out: Set<RunId>) -> Finding {
  claim (result is :covered(_))
    == (run.has_logged_end() and is_met_throughout(run, fleet, demand, left_out))

  // A shortfall is on record: a reading exceeds all that may have been running or had tripped.
  claim if result is :short(stretch) {
    run.sure.at_least_an_instant().has(stretch.span.from)
      and demand.recorded(stretch.span.from) is some(tons)
      and tons
        > fleet.capacity(:possible, left_out, stretch.span.from)
          + tons_out(trips, stretch.span.from)
  }

  stretches = fleet.stretches(run.span.at_least_an_instant(), demand, left_out)
  uncovered = stretches.first_where(stretch => not stretch.is_covered())
  if uncovered is none and run.has_logged_end() {
    tightest = stretches.min_by(stretch => stretch.sure - (stretch.demand else 0))
    return :covered(tightest else panic("a run lasts at least an instant"))
  }

  if find_shortfall(stretches, run.sure.at_least_an_instant(), trips) is some(finding) {
    return finding
  }

  if run.ending is :unlogged { return :unknown(:stop_unlogged) }
  stretch = uncovered else return :unknown(:still_running)
  at = stretch.span.from
  :unknown(if stretch.demand is none { :no_reading(at) } else { :equipment_unsure(at) })
}

fn find_shortfall(stretches: [Stretch], cooling: Span, trips: [Trip]) -> Finding? {
  short = stretches.filter(stretch => cooling.has(stretch.span.from) and stretch.exceeds(0))
  unexplained = short.first_where(stretch => stretch.exceeds(tons_out(trips, stretch.span.from)))
  if unexplained is some(stretch) { return :short(stretch) }
  first = try short.first()
  trip = trips.first_where(trip => trip.tons_out(first.span.from) > 0)
    else panic("a trip explains every shortfall")
  :short_after_trip(first, trip.stop)
}

// Judges whether the demand required each start.
import ./demand { Demand }
import ./fleet { Bound, Fleet, RunId, Stop, Stretch, is_met }
import ./losses { Scene }
import ./lost_trips { LostTrips }
import ./plant { Tons }
import ./runs { Run }
import ./spans { Span }
import ./starts { Role, Start }
import ./trips { Trip, are_timed_by_runs, is_in_order }

pub type Doubt =
  | still_running
  | stop_unlogged
  | no_reading(Moment)
  | no_figure(chiller: Int, at: Moment)
  | equipment_unsure(Moment)

// How the other chillers would have fared without a run.
pub type Finding =
  | covered(Stretch)                 // The stretch with the least to spare.
  | short(Stretch)                   // The first shortfall that no trip explains.
  | short_after_trip(Stretch, Stop)  // They would only have been short because of a trip.
  | short_near_gap(Stretch, Stop)    // As `short`, but near a stop that may have been a trip.
  | unknown(Doubt)
  | lacks_reserve(Stretch, Tons)  // Covered, but this is the first stretch without that reserve.
  | reserve_unknown(Doubt)        // Covered, but a gap hides whether they had the reserve.

// Only `:needed` counts as added demand.
pub type Verdict = needed | reserve | unnecessary | replacement | swap | undecided

pub table verdict_for(role: Role, finding: Finding) -> Verdict {
  :replacement(_) | _                       => :replacement
  _               | :covered(_)             => :unnecessary
  _               | :lacks_reserve(_, _)    => :reserve
  _               | :reserve_unknown(_)     => :undecided
  :swap(_)        | _                       => :swap
  :extra          | :short_after_trip(_, _) => :replacement
  :extra          | :short(_)               => :needed
  :extra          | :short_near_gap(_, _)   => :undecided
  :extra          | :unknown(_)             => :undecided
}

pub data Judgment { start: Start, finding: Finding, verdict: Verdict }

pub data Verdicts { judgments: List<Judgment>, unnecessary: Set<RunId> }

pub spec fn is_met_throughout(
  run: Run,
  fleet: Fleet,
  demand: Demand,
  left_out: Set<RunId>,
) -> Bool {
  every at: Moment {
    if run.span.at_least_an_instant().has(at) { is_met(fleet, demand, left_out, at) }
  }
}

// Whether every moment that the run may have been on has a reading which the others known to be
// running could have met, with the capacity that was missing for trips.
spec fn is_met_but_for_trips(run: Run, scene: Scene, trips: [Trip], demand: Demand) -> Bool {
  every at: Moment {
    if run.span.at_least_an_instant().has(at) {
      demand.recorded(at) is some(tons)
        and tons <= scene.fleet.capacity(:sure, scene.left_out, at) + scene.missing(trips, at)
    }
  }
}

// Whether `finding` is true of this start's own run, in the plant without the runs in `left_out`.
spec fn is_true(
  finding: Finding,
  start: Start,
  trips: [Trip],
  fleet: Fleet,
  demand: Demand,
  left_out: Set<RunId>,
) -> Bool {
  machine = fleet.machines.get(start.id.chiller) else return false
  run = machine.runs.get(start.id.run) else return false
  is_covered = run.has_logged_end() and is_met_throughout(run, fleet, demand, left_out)
  match finding {
    :covered(stretch) => is_covered
      and run.span.at_least_an_instant().has(stretch.span.from)
      and fleet.shows(stretch, demand, left_out, stretch.span.from)
    :short(stretch) | :short_near_gap(stretch, _) => run.sure.at_least_an_instant()
        .has(stretch.span.from)
      and fleet.shows(stretch, demand, left_out, stretch.span.from)
      and stretch.demand is some(tons)
      and tons > stretch.possible
      and tons
        > stretch.possible + Scene { start, fleet, left_out }.missing(trips, stretch.span.from)
    :short_after_trip(_, _) => not is_covered
      and (start.role is not :extra
        or is_met_but_for_trips(run, Scene { start, fleet, left_out }, trips, demand))
    :unknown(_) => not is_covered
    :lacks_reserve(_, _) | :reserve_unknown(_) => false  // The reserve is allowed for afterward.
  }
}

pub spec fn Judgment.allows_for(self, lost_trips: LostTrips) -> Bool {
  if @finding is :short_near_gap(_, closing) {
    return @start.role is :extra
      and @verdict is :undecided
      and lost_trips.is_near(closing, @start.began)
  }

  @verdict is not :needed
    or every closing in lost_trips.closings { not lost_trips.is_near(closing, @start.began) }
}

pub spec fn is_dismissed(id: RunId, judgments: [Judgment]) -> Bool {
  any judgment in judgments { judgment.verdict is :unnecessary and judgment.start.id == id }
}

// Whether each finding is true with just that run and the later unnecessary ones left out.
pub spec fn are_findings_true(
  judgments: [Judgment],
  trips: [Trip],
  fleet: Fleet,
  demand: Demand,
) -> Bool {
  every index, judgment in judgments {
    any left_out: Set<RunId> {
      is_true(judgment.finding, judgment.start, trips, fleet, demand, left_out)
        and every id: RunId {
          left_out.has(id) == (id == judgment.start.id or is_dismissed(id, judgments[index + 1..]))
        }
    }
  }
}

// Judges the latest start first, and then leaves it out of the plant if it was unnecessary. So two
// runs can't each be dismissed because of the other. `starts` is in order of time.
pub fn judge(
  starts: [Start],
  trips: [Trip],
  lost_trips: LostTrips,
  fleet: Fleet,
  demand: Demand,
) -> Verdicts {
  require is_in_order(trips)
  proved require are_timed_by_runs(trips, fleet)

  // Without any of the unnecessary runs, the demand is still met throughout each of them.
  claim every judgment in result.judgments {
    if judgment.verdict is :unnecessary {
      result.unnecessary.has(judgment.start.id)
        and fleet.run(judgment.start.id).has_logged_end()
        and is_met_throughout(fleet.run(judgment.start.id), fleet, demand, result.unnecessary)
    }
  }

  // Replacing a tripped chiller is never counted as added demand.
  claim every judgment in result.judgments {
    if judgment.start.role is :replacement(_) { judgment.verdict is :replacement }
  }

  // The judgments are of the starts that were given, and the runs left out are the unnecessary
  // ones.
  claim result.judgments.size == starts.size
  claim every index in 0..starts.size { result.judgments[index].start == starts[index] }
  claim every id: RunId {
    result.unnecessary.has(id) == is_dismissed(id, result.judgments)
  }

  // None is called needed without a shortfall to show for it.
  claim every judgment in result.judgments {
    if judgment.verdict is :needed { judgment.finding is :short(_) }
  }

  // No start stands in for a trip on the strength of a gap. `is_true` says what this finding takes.
  claim every judgment in result.judgments {
    if judgment.verdict is :replacement and judgment.start.role is not :replacement(_) {
      judgment.start.role is :extra and judgment.finding is :short_after_trip(_, _)
    }
  }

  // None is called needed near a lost trip, and that only changes one that would have been needed.
  claim every judgment in result.judgments { judgment.allows_for(lost_trips) }

  // A start that the others could have covered is called unnecessary, unless it replaced a trip.
  claim every judgment in result.judgments {
    if judgment.finding is :covered(_) and judgment.start.role is not :replacement(_) {
      judgment.verdict is :unnecessary
    }
  }

  claim are_findings_true(result.judgments, trips, fleet, demand)

  var judgments = List<Judgment>(), left_out = Set<RunId>()
  for start in reverse starts {
    invariant every judgment in judgments { judgment.allows_for(lost_trips) }
    invariant every id: RunId { left_out.has(id) == is_dismissed(id, judgments) }
    invariant every index, judgment in judgments {
      any without: Set<RunId> {
        is_true(judgment.finding, judgment.start, trips, fleet, demand, without)
          and every id: RunId {
            without.has(id) == (id == judgment.start.id or is_dismissed(id, judgments[..index]))
          }
      }
    }

    // Leaving out an earlier run never takes away the cover of one that was already dismissed.
    invariant every judgment in judgments {
      if judgment.verdict is :unnecessary {
        left_out.has(judgment.start.id)
          and fleet.run(judgment.start.id).has_logged_end()
          and is_met_throughout(fleet.run(judgment.start.id), fleet, demand, left_out)
      }
    }

    spec before = left_out
    if not left_out.add(start.id) { panic("each run has one start") }
    run = fleet.run(start.id)
    finding = allow_for(lost_trips, start, examine(start, trips, fleet, demand, left_out))
    prove is_true(finding, start, trips, fleet, demand, left_out)
    verdict = verdict_for(start.role, finding)
    if verdict is not :unnecessary { left_out.swap_remove(start.id) }

    // Wherever this run's capacity has gone, the demand was just found to be met without it.
    prove every at: Moment {
      if is_met(fleet, demand, before, at) { is_met(fleet, demand, left_out, at) }
    } by {
      if verdict is not :unnecessary or not run.span.has(at) {
        fleet.same_capacity(before, left_out, start.id, at)
      }
    }

    judgments.push(Judgment { start, finding, verdict })
  }

  judgments.reverse()
  Verdicts { judgments, unnecessary: left_out }
}

// A start that would be needed may instead have replaced a chiller whose trip was lost.
fn allow_for(lost_trips: LostTrips, start: Start, finding: Finding) -> Finding {
  claim result == finding
    or (finding is :short(stretch) and result is :short_near_gap(same, _) and same == stretch)

  if start.role is :extra
      and finding is :short(stretch)
      and lost_trips.first_near(start.began) is some(closing) {
    return :short_near_gap(stretch, closing)
  }

  finding
}

// `left_out` has to include the run itself.
fn examine(
  start: Start,
  trips: [Trip],
  fleet: Fleet,
  demand: Demand,
  left_out: Set<RunId>,
) -> Finding {
  proved require is_in_order(trips) and are_timed_by_runs(trips, fleet)
  claim is_true(result, start, trips, fleet, demand, left_out)

  run = fleet.run(start.id)
  stretches = fleet.stretches(run.span.at_least_an_instant(), demand, left_out)
  uncovered = stretches.first_where(stretch => not stretch.is_covered())
  if uncovered is none and run.has_logged_end() { return :covered(tightest(stretches)) }

  // The first stretch that isn't covered has a moment at which the demand wasn't met.
  prove if uncovered is some(stretch) { not is_met(fleet, demand, left_out, stretch.span.from) }

  // A shortfall only counts while the run is known to have been on.
  cooling = run.sure.at_least_an_instant()
  short = stretches.filter(stretch => cooling.has(stretch.span.from) and stretch.is_short())
  if short.is_empty() {
    return :unknown(doubt_about(run, uncovered, fleet, left_out))
  }

  scene = Scene { start, fleet, left_out }
  proof scene.same_missing_throughout(trips, stretches)
  explain_shortfall(run, stretches, short, scene, trips)
}

// The stretch with the least to spare.
fn tightest(stretches: [Stretch]) -> Stretch {
  stretches.min_by(stretch => stretch.sure - (stretch.demand else 0))
    else panic("a run lasts at least an instant")
}

// Finds whether trips explain why the others were `short` in some of the run's `stretches`.
fn explain_shortfall(
  run: Run,
  stretches: [Stretch],
  short: [Stretch],
  scene: Scene,
  trips: [Trip],
) -> Finding {
  proved require is_in_order(trips)
  claim match result {
    :short(stretch) => short.has(stretch) and not is_explained(stretch, :possible, scene, trips)
    :short_after_trip(_, _) => scene.start.role is not :extra
      or every stretch in stretches { is_explained(stretch, :sure, scene, trips) }
    :unknown(_) => true
    else => false
  }

  // Trips have to explain the whole run, without help from a gap, for it to have stood in.
  if first_unexplained(stretches, :sure, scene, trips) is some(unmet) {
    if first_beyond_doubt(short, unmet, scene, trips) is some(stretch) { return :short(stretch) }
    if scene.start.role is :extra {
      return :unknown(doubt_about(run, unmet, scene.fleet, scene.left_out))
    }
  }

  :short_after_trip(short[0], trip_to_blame(short[0].span.from, scene, trips))
}

// The first of the `short` stretches that trips don't explain, whatever a gap hides. `unmet` is the
// run's first stretch that they aren't known to explain.
fn first_beyond_doubt(short: [Stretch], unmet: Stretch, scene: Scene, trips: [Trip]) -> Stretch? {
  proved require is_in_order(trips) and not is_explained(unmet, :sure, scene, trips)
  claim if result is some(stretch) {
    short.has(stretch) and not is_explained(stretch, :possible, scene, trips)
  }

  // This is only for speed. With no gap there, a second search would find the same stretch.
  if unmet.sure == unmet.possible and short.has(unmet) { return unmet }
  first_unexplained(short, :possible, scene, trips)
}

// The gap to name for a run that the records don't settle. `unmet` is its first stretch that isn't
// known to have been met, if it has one.
fn doubt_about(run: Run, unmet: Stretch?, fleet: Fleet, left_out: Set<RunId>) -> Doubt {
  if run.ending is :unlogged { return :stop_unlogged }
  stretch = unmet else return :still_running
  at = stretch.span.from
  if stretch.demand is none { :no_reading(at) } else { doubt_at(fleet, left_out, at) }
}

// The gap to name for a moment that has a reading, and still settles nothing.
pub fn doubt_at(fleet: Fleet, left_out: Set<RunId>, at: Moment) -> Doubt {
  chiller = fleet.first_blank(left_out, at) else return :equipment_unsure(at)
  :no_figure(chiller, at)
}

// Whether the stretch has a reading that the capacity at `bound` could meet, with what is missing
// for trips.
spec fn is_explained(stretch: Stretch, bound: Bound, scene: Scene, trips: [Trip]) -> Bool {
  capacity = if bound is :sure { stretch.sure } else { stretch.possible }
  stretch.demand is some(tons) and tons <= capacity + scene.missing(trips, stretch.span.from)
}

const batch_size = 500

fn first_unexplained(stretches: [Stretch], bound: Bound, scene: Scene, trips: [Trip]) -> Stretch? {
  proved require is_in_order(trips)
  claim if result is some(stretch) {
    stretches.has(stretch) and not is_explained(stretch, bound, scene, trips)
  } else {
    every stretch in stretches { is_explained(stretch, bound, scene, trips) }
  }

  // A run can last for months, and few of its trips matter to any one batch of its stretches.
  for batch in stretches.chunks(batch_size) {
    if first_in_batch(batch, bound, scene, trips) is some(stretch) { return stretch }
  }

  none
}

fn first_in_batch(batch: [Stretch], bound: Bound, scene: Scene, trips: [Trip]) -> Stretch? {
  proved require is_in_order(trips)
  claim if result is some(stretch) {
    batch.has(stretch) and not is_explained(stretch, bound, scene, trips)
  } else {
    every stretch in batch { is_explained(stretch, bound, scene, trips) }
  }

  unmet = batch.filter(stretch => not stretch.is_within(bound, 0))
  times = unmet.map(stretch => stretch.span.from)
  during = scene.trips_during(Span { from: try times.min(), until: try times.max() }, trips)
  unmet.first_where(stretch => {
    not stretch.is_within(bound, scene.tons_missing(during, stretch.span.from))
  })
}

fn trip_to_blame(at: Moment, scene: Scene, trips: [Trip]) -> Stop {
  proved require is_in_order(trips)

  during = scene.trips_during(Span { from: at, until: at }, trips)
  scene.blame(during, at)?.stop else panic("a trip explains every shortfall")
}

// Finds the starts that the demand didn't require, but that kept the plant's reserve in hand.
import ./demand { Demand }
import ./fleet { Fleet, RunId, Stretch }
import ./plant { Tons }
import ./verdicts { Finding, Judgment, Verdicts, doubt_at, is_dismissed, verdict_for }

// The share of the demand that the plant keeps in hand.
pub type Percent = Int where 0 <= it <= 100

// Whether every moment of the run has a reading that the chillers known to be running could have
// met, with `percent` of it to spare. Capacities are whole tons, so this needs no rounding.
pub spec fn had_reserve(
  id: RunId,
  percent: Percent,
  fleet: Fleet,
  demand: Demand,
  left_out: Set<RunId>,
) -> Bool {
  machine = fleet.machines.get(id.chiller) else return false
  run = machine.runs.get(id.run) else return false
  every at: Moment {
    if run.span.at_least_an_instant().has(at) {
      demand.recorded(at) is some(tons)
        and 100 * tons + tons * percent <= 100 * fleet.capacity(:sure, left_out, at)
    }
  }
}

// Whether what `finding` says of the reserve is true of this run, in the plant without `left_out`.
spec fn is_true(
  finding: Finding,
  id: RunId,
  percent: Percent,
  fleet: Fleet,
  demand: Demand,
  left_out: Set<RunId>,
) -> Bool {
  machine = fleet.machines.get(id.chiller) else return false
  run = machine.runs.get(id.run) else return false
  match finding {
    :lacks_reserve(stretch, reserve) => run.sure.at_least_an_instant().has(stretch.span.from)
      and fleet.shows(stretch, demand, left_out, stretch.span.from)
      and stretch.demand is some(tons)
      and 100 * (reserve - 1) < tons * percent <= 100 * reserve
      and stretch.possible < tons + reserve
    :reserve_unknown(_) => not had_reserve(id, percent, fleet, demand, left_out)
    else => false
  }
}

// Whether `judgment` is `given[index]` unchanged, or else an unnecessary start's with a true
// finding on the reserve. That leaves out its own run, and the later ones that are unnecessary in
// `given`.
spec fn follows_from(
  judgment: Judgment,
  given: [Judgment],
  index: Int,
  percent: Percent,
  fleet: Fleet,
  demand: Demand,
) -> Bool {
  before = given.get(index) else return false
  if judgment == before { return true }
  before.verdict is :unnecessary
    and judgment.start == before.start
    and judgment.verdict == verdict_for(judgment.start.role, judgment.finding)
    and any left_out: Set<RunId> {
      is_true(judgment.finding, judgment.start.id, percent, fleet, demand, left_out)
        and every id: RunId { left_out.has(id) == is_dismissed(id, given[index..]) }
    }
}

// Judges the unnecessary starts again, against the demand plus the reserve. Each leaves out the
// same later runs as it did the first time, whatever they are called now. `given` is in order of
// time.
pub fn allow_for(given: [Judgment], percent: Percent, fleet: Fleet, demand: Demand) -> Verdicts {
  // Without any of the runs that stay unnecessary, the others have the reserve throughout each.
  claim every id: RunId {
    result.unnecessary.has(id) == is_dismissed(id, result.judgments)
  }

  claim every id in result.unnecessary {
    had_reserve(id, percent, fleet, demand, result.unnecessary)
  }

  // No other start changes, and none becomes added demand.
  claim result.judgments.size == given.size
  claim every index, judgment in result.judgments {
    follows_from(judgment, given, index, percent, fleet, demand)
  }

  claim every index, judgment in result.judgments {
    if judgment.verdict is :needed | :swap | :unnecessary { judgment == given[index] }
  }

  var judgments = copy given, left_out = Set<RunId>(), unnecessary = Set<RunId>()
  for index, judgment in reverse given {
    invariant every other in 0..index { judgments[other] == given[other] }
    invariant every other, each in judgments {
      follows_from(each, given, other, percent, fleet, demand)
    }

    invariant every id: RunId { left_out.has(id) == is_dismissed(id, given[index..]) }
    invariant every id: RunId { unnecessary.has(id) == is_dismissed(id, judgments[index..]) }

    // Leaving out an earlier run never takes away the reserve of one that has stayed unnecessary.
    invariant every id in unnecessary {
      left_out.has(id) and had_reserve(id, percent, fleet, demand, unnecessary)
    }

    if judgment.verdict is not :unnecessary { continue }
    start = judgment.start
    left_out.add(start.id)
    if find_lack(start.id, percent, fleet, demand, left_out) is some(finding) {
      judgments[index] = Judgment { start, finding, verdict: verdict_for(start.role, finding) }
    } else {
      spec before = unnecessary
      unnecessary.add(start.id)
      proof keep_reserve(start.id, before, unnecessary, left_out, percent, fleet, demand)
    }
  }

  Verdicts { judgments, unnecessary }
}

// Wherever one more run's capacity has gone, the reserve was just found to be there without it.
proof fn keep_reserve(
  id: RunId,
  before: Set<RunId>,
  after: Set<RunId>,
  left_out: Set<RunId>,
  percent: Percent,
  fleet: Fleet,
  demand: Demand,
) {
  require every other: RunId { after.has(other) == (other == id or before.has(other)) }
  require every other in after { left_out.has(other) }
  require every other in before { had_reserve(other, percent, fleet, demand, before) }
  require had_reserve(id, percent, fleet, demand, left_out)
  claim every other in after { had_reserve(other, percent, fleet, demand, after) }

  prove every at: Moment {
    fleet.capacity(:sure, left_out, at) <= fleet.capacity(:sure, after, at)
  } by {
    fleet.no_less_capacity(left_out, after, at)
  }

  prove every at: Moment {
    if not fleet.run(id).span.has(at) {
      fleet.capacity(:sure, before, at) <= fleet.capacity(:sure, after, at)
    }
  } by {
    fleet.no_less_capacity(before, after, at)
  }
}

// Returns none if the others are known to have had the reserve throughout the run. `left_out` has
// to include the run itself.
fn find_lack(
  id: RunId,
  percent: Percent,
  fleet: Fleet,
  demand: Demand,
  left_out: Set<RunId>,
) -> Finding? {
  claim if result is some(finding) {
    is_true(finding, id, percent, fleet, demand, left_out)
  } else {
    had_reserve(id, percent, fleet, demand, left_out)
  }

  run = fleet.run(id)
  stretches = fleet.stretches(run.span.at_least_an_instant(), demand, left_out)
  unsure = try stretches.first_where(each => each.sure < reading(each) + reserve_in(each, percent))

  // A gap is no evidence for a start, so the lack has to be there whatever a gap hides.
  cooling = run.sure.at_least_an_instant()
  lacking = stretches.first_where(each => {
    cooling.has(each.span.from) and each.possible < reading(each) + reserve_in(each, percent)
  }) else return :reserve_unknown(doubt_at(fleet, left_out, unsure.span.from))

  :lacks_reserve(lacking, reserve_in(lacking, percent))
}

fn reserve_in(stretch: Stretch, percent: Percent) -> Tons {
  (reading(stretch) * percent).ceil_div(100)
}

fn reading(stretch: Stretch) -> Tons {
  stretch.demand else panic("an unnecessary run has a reading throughout")
}

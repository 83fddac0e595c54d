// Finds the needed starts that the other chillers could have covered at their ratings.
import ./demand { Demand }
import ./fleet { Fleet, RunId }
import ./plant { Tons }
import ./verdicts { Judgment }

// The chiller that was furthest below its rating, and its figure.
pub data Worst { chiller: Int, figure: Tons }

// Whether the run has ended, and every moment of it has a reading that the chillers known to be
// running could have met at their ratings.
pub spec fn is_met_at_ratings(
  id: RunId,
  fleet: Fleet,
  demand: Demand,
  left_out: Set<RunId>,
) -> Bool {
  machine = fleet.machines.get(id.chiller) else return false
  run = machine.runs.get(id.run) else return false
  run.has_logged_end() and every at: Moment {
    if run.span.at_least_an_instant().has(at) {
      demand.recorded(at) is some(tons) and tons <= fleet.rating(:sure, left_out, at)
    }
  }
}

// Returns the runs that are put down to derating. It takes the latest start first, and then leaves
// it out of the plant, so two runs can't each be put down to derating because of the other.
// `judgments` is in order of time.
pub fn find(judgments: [Judgment], fleet: Fleet, demand: Demand) -> Map<RunId, Worst> {
  // At their ratings, the others could have covered all of these runs, left out together.
  claim any together: Set<RunId> {
    (every id: RunId { together.has(id) == result.has(id) })
      and every id in together { is_met_at_ratings(id, fleet, demand, together) }
  }

  claim every id, _ in result {
    any judgment in judgments { judgment.start.id == id and judgment.verdict is :needed }
  }

  spec var put_down = Set<RunId>()

  // A start's evidence only leaves out its own run and the later unnecessary ones.
  var derated = Map<RunId, Worst>(), left_out = Set<RunId>(), not_in_evidence = Set<RunId>()
  for judgment in reverse judgments {
    invariant every id: RunId { put_down.has(id) == derated.has(id) }
    invariant every id in put_down {
      left_out.has(id) and is_met_at_ratings(id, fleet, demand, put_down)
    }

    if judgment.verdict is not :needed | :unnecessary { continue }
    id = judgment.start.id
    if not left_out.add(id) { panic("each run has one start") }
    not_in_evidence.add(id)
    if judgment.verdict is :unnecessary { continue }

    if is_covered_at_ratings(id, fleet, demand, left_out) {
      :short(evidence) = judgment.finding else panic("a needed start has a shortfall")
      derated[id] = worst(fleet, not_in_evidence, evidence.span.from)
      spec before = put_down
      spec put_down.add(id)
      proof stay_met(id, before, put_down, left_out, fleet, demand)
    } else {
      left_out.swap_remove(id)
    }

    not_in_evidence.swap_remove(id)
  }

  derated
}

// Wherever one more run's rating has gone, the demand was just found to be met without it.
proof fn stay_met(
  id: RunId,
  before: Set<RunId>,
  after: Set<RunId>,
  left_out: Set<RunId>,
  fleet: Fleet,
  demand: Demand,
) {
  require every other: RunId { after.has(other) == (other == id or before.has(other)) }
  require every other in after { left_out.has(other) }
  require every other in before { is_met_at_ratings(other, fleet, demand, before) }
  require is_met_at_ratings(id, fleet, demand, left_out)
  claim every other in after { is_met_at_ratings(other, fleet, demand, after) }

  prove every at: Moment {
    fleet.rating(:sure, left_out, at) <= fleet.rating(:sure, after, at)
  } by {
    fleet.no_less_rated(left_out, after, at)
  }

  prove every at: Moment {
    if not fleet.run(id).span.has(at) {
      fleet.rating(:sure, before, at) <= fleet.rating(:sure, after, at)
    }
  } by {
    fleet.no_less_rated(before, after, at)
  }
}

fn is_covered_at_ratings(id: RunId, fleet: Fleet, demand: Demand, left_out: Set<RunId>) -> Bool {
  claim if result { is_met_at_ratings(id, fleet, demand, left_out) }

  run = fleet.run(id)
  run.has_logged_end()
    and fleet.stretches(run.span.at_least_an_instant(), demand, left_out)
      .all(stretch => stretch.demand is some(tons) and tons <= stretch.sure_rated)
}

// In a tie, it is the first in the plant. A shortfall's evidence counts a blank as the rating.
fn worst(fleet: Fleet, left_out: Set<RunId>, at: Moment) -> Worst {
  var counted = List<Worst>()
  for chiller, machine in fleet.machines {
    if fleet.counts(chiller, :possible, left_out, at)
        and machine.capacity.figure(at) is some(figure) {
      counted.push(Worst { chiller, figure })
    }
  }

  counted.min_by(each => each.figure - fleet.machines[each.chiller].capacity.rating)
    else panic("the others would have had enough at their ratings, so one was below its own")
}

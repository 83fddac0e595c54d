// Finds the needed starts that the other chillers could have covered at their ratings.
import ./demand { Demand }
import ./fleet { Fleet, RunId }
import ./plant { Tons }
import ./verdicts { Judgment }

// The chiller that was furthest below its rating, and its figure.
pub data Worst { chiller: Int, figure: Tons }

// Returns the runs that are put down to derating. It takes the latest start first, and then leaves
// it out of the plant, so two runs can't each be put down to derating because of the other.
// `judgments` is in order of time.
pub fn find(judgments: [Judgment], fleet: Fleet, demand: Demand) -> Map<RunId, Worst> {
  // A start's evidence only leaves out its own run and the later unnecessary ones.
  var derated = Map<RunId, Worst>(), left_out = Set<RunId>(), not_in_evidence = Set<RunId>()
  for judgment in reverse judgments {
    if judgment.verdict is not :needed | :unnecessary { continue }
    id = judgment.start.id
    if not left_out.add(id) { panic("each run has one start") }
    not_in_evidence.add(id)
    if judgment.verdict is :unnecessary { continue }

    if is_covered_at_ratings(id, fleet, demand, left_out) {
      :short(evidence) = judgment.finding else panic("a needed start has a shortfall")
      derated[id] = worst(fleet, not_in_evidence, evidence.span.from)
    } else {
      left_out.swap_remove(id)
    }

    not_in_evidence.swap_remove(id)
  }

  derated
}

fn is_covered_at_ratings(id: RunId, fleet: Fleet, demand: Demand, left_out: Set<RunId>) -> Bool {
  run = fleet.run(id)
  run.has_logged_end()
    and fleet.stretches(run.span.at_least_an_instant(), demand, left_out)
      .all(stretch => stretch.demand is some(tons) and tons <= stretch.sure_rated)
}

// In a tie, it is the first in the plant. A shortfall's evidence counts a blank as the rating.
fn worst(fleet: Fleet, left_out: Set<RunId>, at: Moment) -> Worst {
  var counted = List<Worst>()
  for chiller, machine in fleet.machines {
    if fleet.counts(chiller, :possible, left_out, at)
        and machine.capacity.figure(at) is some(figure) {
      counted.push(Worst { chiller, figure })
    }
  }

  counted.min_by(each => each.figure - fleet.machines[each.chiller].capacity.rating)
    else panic("the others would have had enough at their ratings, so one was below its own")
}

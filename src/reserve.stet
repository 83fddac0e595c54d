// Finds the starts that the demand didn't require, but that kept the plant's reserve in hand.
import ./demand { Demand }
import ./fleet { Fleet, RunId, Stretch }
import ./plant { Tons }
import ./verdicts { Finding, Judgment, Verdicts, doubt_at, verdict_for }

// The share of the demand that the plant keeps in hand.
pub type Percent = Int where 0 <= it <= 100

// Judges the unnecessary starts again, against the demand plus the reserve. Each leaves out the
// same later runs as it did the first time, whatever they are called now. `given` is in order of
// time.
pub fn allow_for(given: [Judgment], percent: Percent, fleet: Fleet, demand: Demand) -> Verdicts {
  var judgments = copy given, left_out = Set<RunId>(), unnecessary = Set<RunId>()
  for index, judgment in reverse given {
    if judgment.verdict is not :unnecessary { continue }
    start = judgment.start
    left_out.add(start.id)
    if find_lack(start.id, percent, fleet, demand, left_out) is some(finding) {
      judgments[index] = Judgment { start, finding, verdict: verdict_for(start.role, finding) }
    } else {
      unnecessary.add(start.id)
    }
  }

  Verdicts { judgments, unnecessary }
}

// Returns none if the others are known to have had the reserve throughout the run. `left_out` has
// to include the run itself.
fn find_lack(
  id: RunId,
  percent: Percent,
  fleet: Fleet,
  demand: Demand,
  left_out: Set<RunId>,
) -> Finding? {
  run = fleet.run(id)
  stretches = fleet.stretches(run.span.at_least_an_instant(), demand, left_out)
  unsure = try stretches.first_where(each => each.sure < reading(each) + reserve_in(each, percent))

  // A gap is no evidence for a start, so the lack has to be there whatever a gap hides.
  cooling = run.sure.at_least_an_instant()
  lacking = stretches.first_where(each => {
    cooling.has(each.span.from) and each.possible < reading(each) + reserve_in(each, percent)
  }) else return :reserve_unknown(doubt_at(fleet, left_out, unsure.span.from))

  :lacks_reserve(lacking, reserve_in(lacking, percent))
}

fn reserve_in(stretch: Stretch, percent: Percent) -> Tons {
  (reading(stretch) * percent).ceil_div(100)
}

fn reading(stretch: Stretch) -> Tons {
  stretch.demand else panic("an unnecessary run has a reading throughout")
}

// Finds the run with which a tripped chiller came back.
import ./fleet { Fleet, RunId }
import ./runs { Run }

// The run with which a tripped chiller came back, and wasn't soon stopped. The chiller is known to
// have been on at `from`, and the run ends at `until`.
pub data Comeback { id: RunId, from: Moment, until: Moment }

// Whether a run tripped, or is known to have lasted for `recovery` or to the end of the logs.
pub spec fn is_known_to_run_on(run: Run, recovery: Duration) -> Bool {
  run.ending is :tripped
    or run.sure.until - run.sure.from >= recovery
    or (run.ending is :still_running and run.sure.until >= run.span.until)
}

// A replacement that may soon have been stopped again leaves the trip open for the next one.
pub fn is_abandoned(run: Run, recovery: Duration) -> Bool {
  may_have_stopped = match run.ending {
    :stopped | :unlogged => true
    :tripped => false
    :still_running => run.sure.until < run.span.until
  }

  may_have_stopped and run.sure.length() < recovery
}

// Whether a chiller tripped in one of these runs, and isn't known to have run on in a later one.
pub spec fn is_yet_to_come_back(runs: [Run], recovery: Duration) -> Bool {
  any tripped, run in runs {
    run.ending is :tripped
      and every later in runs[tripped + 1..] { not is_known_to_run_on(later, recovery) }
  }
}

// Whether this run, if it is kept, is the one with which its chiller comes back from a trip.
pub fn is_comeback(id: RunId, fleet: Fleet, recovery: Duration) -> Bool {
  claim result == is_yet_to_come_back(fleet.machines[id.chiller].runs[..id.run], recovery)

  earlier = fleet.machines[id.chiller].runs[..id.run]
  earlier.last_where(run => not is_abandoned(run, recovery))?.ending == :tripped
}

// Whether `comeback` is the first run after the tripped one that is known to have run on.
pub spec fn is_first_to_run_on(
  comeback: Comeback?,
  tripped: RunId,
  fleet: Fleet,
  recovery: Duration,
) -> Bool {
  machine = fleet.machines.get(tripped.chiller) else return false
  passed_over = every index, run in machine.runs {
    if tripped.run < index < (comeback?.id.run else machine.runs.size) {
      not is_known_to_run_on(run, recovery)
    }
  }

  found = comeback else return passed_over
  run = machine.runs.get(found.id.run) else return false
  passed_over
    and found.id.chiller == tripped.chiller
    and found.id.run > tripped.run
    and found.from == run.sure.from
    and found.until == run.span.until
    and is_known_to_run_on(run, recovery)
}

pub fn after(tripped: RunId, fleet: Fleet, recovery: Duration) -> Comeback? {
  claim is_first_to_run_on(result, tripped, fleet, recovery)

  runs = fleet.machines[tripped.chiller].runs
  for run in tripped.run + 1..runs.size {
    if not is_abandoned(runs[run], recovery) {
      id = RunId { ..tripped, run }
      return Comeback { id, from: runs[run].sure.from, until: runs[run].span.until }
    }
  }

  none
}

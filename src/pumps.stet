// Finds the failed starts whose only running pumps were needed by other chillers.
import ./attempts { Progress, Step }
import ./events { Event }
import ./review { History }
import ./ties

// `log` has the whole plant's events, in order. `limit` is the longest that a sequence may take.
pub fn note_taken(edit histories: List<History>, log: [Event], limit: Duration) {
  pumps = PumpLog(log, limit)
  for chiller in 0..histories.size {
    for index in 0..histories[chiller].attempts.size {
      attempt = histories[chiller].attempts[index]
      if attempt.outcome is not :failed(_, _) { continue }
      at = attempt.valves_opened() else continue
      steps = attempt.pumps.map(step => {
        Step { tags: step.tags, progress: progress_of(step, at, chiller, histories, pumps) }
      })

      histories[chiller].attempts[index].pumps = steps
    }
  }
}

// A bank that was already on had a pump to spare if more were running than other chillers needed.
// With all of them running, there was none left to start.
fn progress_of(
  step: Step,
  at: Moment,
  chiller: Int,
  histories: [History],
  pumps: PumpLog,
) -> Progress {
  :already(shown) = step.progress else return step.progress
  bank = Set.of(step.tags)
  idle = bank.keys().filter(pump => not pumps.is_running(pump, at))
  has_spare = bank.size - idle.size > others_using(bank, at, chiller, histories)
  if has_spare or idle.is_empty() { step.progress } else { :taken(shown, idle) }
}

// How many other chillers are known to have been running with this very bank.
fn others_using(bank: Set<Text>, at: Moment, chiller: Int, histories: [History]) -> Int {
  var count = 0
  for other, history in histories {
    run = history.runs.get(history.runs.partition_point(each => each.span.until <= at))
      else continue
    if other != chiller
        and run.sure.has(at)
        and history.chiller.pump_banks.any(tags => Set.of(tags) == bank) {
      count += 1
    }
  }

  count
}

// The events of each pump, in order.
type PumpLog { by_pump: Map<Text, List<Event>> }

fn PumpLog.new(log: [Event], limit: Duration) -> PumpLog {
  var by_pump = log
    .filter(event => event.action is :pump_running | :pump_start | :pump_trip | :pump_stop)
    .group_by(event => event.tag)
  for _, edit own in by_pump { own = ties.settle(own, limit) }
  PumpLog { by_pump }
}

// Whether the pump was on once all the rows of this time had been logged.
fn PumpLog.is_running(self, pump: Str, at: Moment) -> Bool {
  own = @by_pump.get(pump) else return false
  last = own[..own.partition_point(event => event.at <= at)].last() else return false
  last.action is :pump_running | :pump_start
}

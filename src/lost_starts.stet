// Puts a failed attempt in doubt where its compressor may have started without logging it.
import ./attempts { Attempt }
import ./runs { Run }

// An attempt hasn't been seen to fail if its compressor may have been running, and it only timed
// out, or what ended it was part of that run's stop sequence.
pub fn allow_for(edit attempt: Attempt, runs: [Run], limit: Duration) {
  claim attempt.compressor_start() == (old attempt).compressor_start()

  :failed(at, cause) = attempt.outcome else return
  over = runs.partition_point(each => was_over_by(each, attempt.began))
  run = runs.get(over) else return

  // A restart that was asked for early may have started once the run before had ended.
  is_next_unseen =
    over > 0 and run.opening is not :started(_) and run.span.from == runs[over - 1].span.until
  is_its_stop = run.ending is :stopped and run.span.until <= at + limit
  if (run.span.from <= attempt.began or is_next_unseen) and (cause is :timed_out or is_its_stop) {
    attempt.outcome = :in_doubt(at, cause)
  }
}

// A run can't hide the start of a restart, nor of an attempt that began as it ended if it was sure
// until then.
fn was_over_by(run: Run, at: Moment) -> Bool {
  run.span.until < at
    or run.was_stopping_by(at)
    or (run.sure.from < at and run.sure.until == at and run.span.until == at)
}

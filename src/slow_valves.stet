// Finds the failed starts whose valves only opened afterward. Such an opening begins a second
// attempt, which is shown as part of the first.
import ./attempts { Attempt }

// Marks the slow valves of each failed attempt. The attempts that they began stay in the list.
pub fn note_late(edit attempts: List<Attempt>, limit: Duration) {
  for index in 1..attempts.size {
    mark_valves(edit attempts[index - 1], attempts[index], limit)
  }
}

// Whether the attempt at `index` is only the late opening of a valve that the one before it lacked,
// and so no failed start of its own.
pub fn is_late_opening(attempts: [Attempt], index: Size) -> Bool {
  index > 0 and attempts[index - 1].valves.any(step => step.progress is :late(_, _))
}

fn mark_valves(edit attempt: Attempt, next: Attempt, limit: Duration) {
  if not is_prolonged(attempt, next, limit) { return }
  for index, edit step in attempt.valves {
    if not step.is_ready() and next.valves[index].progress is :done(tag, at) {
      step.progress = :late(tag, at)
    }
  }
}

// Whether a valve that `attempt` lacked soon began the `next`, and nobody tried again in that one.
fn is_prolonged(attempt: Attempt, next: Attempt, limit: Duration) -> Bool {
  failed = attempt.failed_at() else return false
  attempt.is_requested()
    and next.began <= failed + limit
    and next.outcome is :failed(_, _)
    and next.first_request is none
    and any index, step in attempt.valves {
      not step.is_ready() and next.valves[index].done_at() == next.began
    }
}

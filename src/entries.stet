// Puts each thing that happened into words.
import time
import ./attempts { Attempt, Step }
import ./dubai
import ./review { Review }

pub type Topic = start | failed_start | other

pub data Entry { at: Moment, chiller: Text, topic: Topic, headline: Text, details: List<Text> }

// Returns the entries in order of time.
pub fn of(review: Review) -> List<Entry> {
  var entries = List<Entry>()
  for history in review.histories {
    for attempt in history.attempts { entries.push(attempt_entry(history.chiller.name, attempt)) }
  }

  entries.sort_by(entry => entry.at)
  entries
}

fn attempt_entry(chiller: Str, attempt: Attempt) -> Entry {
  (topic, headline) = match attempt.outcome {
    :started(_) => (Topic.start, Text("start"))
    :failed(_, _) => (Topic.failed_start, "FAILED START, stalled at {stall(attempt)}")
    :found_running(_) => (Topic.other, Text("start, though the compressor's wasn't logged"))
    :unfinished => (Topic.other, Text("start still under way when the logs end"))
  }

  Entry { at: attempt.began, chiller, topic, headline, details: [start_sequence(attempt)] }
}

fn stall(attempt: Attempt) -> Text {
  match attempt.stall() {
    :valves => "the valves: {unready(attempt.valves, "open")}"
    :pumps => "the pumps: {unready(attempt.pumps, "start")}"
    :compressor => "the compressor: it didn't start"
  }
}

fn unready(steps: [Step], verb: Str) -> Text {
  steps
    .filter(step => not step.is_ready())
    .map(step => match step.progress {
      :tripped(tag, _) => "{tag} tripped"
      else => "{step.tags.join(" or ")} didn't {verb}"
    })
    .join(", ")
}

fn start_sequence(attempt: Attempt) -> Text {
  day = dubai.date(attempt.began)
  var parts = List<Text>()
  if attempt.is_requested { parts.push("requested") }
  parts.append(attempt.valves.filter_map(step => progress(step, "open", day)))
  parts.append(attempt.pumps.filter_map(step => progress(step, "on", day)))
  match attempt.outcome {
    :started(at) => parts.push("compressor on {dubai.clock(at, day)}")
    :found_running(at) => parts.push("found running {dubai.clock(at, day)}")
    :failed(at, cause) => parts.push("{failure(cause)} {dubai.clock(at, day)}")
    :unfinished => {}
  }

  parts.join(", ")
}

fn progress(step: Step, state: Str, day: time.Date) -> Text? {
  match step.progress {
    :waiting => none
    :already(tag) => "{tag} already {state}"
    :done(tag, at) => "{tag} {state} {dubai.clock(at, day)}"
    :tripped(tag, at) => "{tag} tripped {dubai.clock(at, day)}"
  }
}

fn failure(cause: attempts.Cause) -> Text {
  match cause {
    :timed_out => "timed out"
    :canceled => "canceled"
    :tripped => "tripped"
    :valve_closed(tag) => "{tag} closed"
  }
}

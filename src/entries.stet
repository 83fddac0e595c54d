// Puts each thing that happened into words.
import time
import ./attempts { Attempt, Step }
import ./dubai
import ./review { Review }
import ./runs { Run }
import ./shutdowns { Shutdown }

pub type Topic = start | failed_start | trip | other

pub data Entry { at: Moment, chiller: Text, topic: Topic, headline: Text, details: List<Text> }

// Returns the entries in order of time.
pub fn of(review: Review) -> List<Entry> {
  var entries = List<Entry>()
  for history in review.histories {
    for attempt in history.attempts { entries.push(attempt_entry(history.chiller.name, attempt)) }
    for index, run in history.runs {
      entries.append(gap_entries(history.chiller.name, run, review.first_event))
      if history.shutdowns[index] is some(shutdown) {
        entries.push(stop_entry(history.chiller.name, run, shutdown))
      }
    }
  }

  entries.sort_by(entry => entry.at)
  entries
}

fn attempt_entry(chiller: Str, attempt: Attempt) -> Entry {
  (topic, headline) = match attempt.outcome {
    :started(_) => (Topic.start, Text("start"))
    :failed(_, _) => (Topic.failed_start, "FAILED START, stalled at {stall(attempt)}")
    :found_running(_) => (Topic.other, Text("start, though the compressor's wasn't logged"))
    :unfinished => (Topic.other, Text("start still under way when the logs end"))
  }

  Entry { at: attempt.began, chiller, topic, headline, details: [start_sequence(attempt)] }
}

fn stall(attempt: Attempt) -> Text {
  match attempt.stall() {
    :valves => "the valves: {unready(attempt.valves, "open")}"
    :pumps => "the pumps: {unready(attempt.pumps, "start")}"
    :compressor => "the compressor: it didn't start"
  }
}

fn unready(steps: [Step], verb: Str) -> Text {
  steps
    .filter(step => not step.is_ready())
    .map(step => match step.progress {
      :tripped(tag, _) => "{tag} tripped"
      else => "{step.tags.join(" or ")} didn't {verb}"
    })
    .join(", ")
}

fn start_sequence(attempt: Attempt) -> Text {
  day = dubai.date(attempt.began)
  var parts = List<Text>()
  if attempt.is_requested { parts.push("requested") }
  parts.append(attempt.valves.filter_map(step => progress(step, "open", day)))
  parts.append(attempt.pumps.filter_map(step => progress(step, "on", day)))
  match attempt.outcome {
    :started(at) => parts.push("compressor on {dubai.clock(at, day)}")
    :found_running(at) => parts.push("found running {dubai.clock(at, day)}")
    :failed(at, cause) => parts.push("{failure(cause)} {dubai.clock(at, day)}")
    :unfinished => {}
  }

  parts.join(", ")
}

fn progress(step: Step, state: Str, day: time.Date) -> Text? {
  match step.progress {
    :waiting => none
    :already(tag) => "{tag} already {state}"
    :done(tag, at) => "{tag} {state} {dubai.clock(at, day)}"
    :tripped(tag, at) => "{tag} tripped {dubai.clock(at, day)}"
  }
}

fn failure(cause: attempts.Cause) -> Text {
  match cause {
    :timed_out => "timed out"
    :canceled => "canceled"
    :tripped => "tripped"
    :valve_closed(tag) => "{tag} closed"
  }
}

fn stop_entry(chiller: Str, run: Run, shutdown: Shutdown) -> Entry {
  at = run.span.until
  (topic, word) = if run.ending is :tripped { (Topic.trip, "TRIP") } else { (Topic.other, "stop") }
  headline = if run.opening is :started(_) {
    "{word} after {length(run.span.length())}"
  } else {
    word
  }

  Entry { at, chiller, topic, headline, details: [stop_sequence(shutdown, dubai.date(at))] }
}

fn stop_sequence(shutdown: Shutdown, day: time.Date) -> Text {
  var parts = List<Text>()
  if shutdown.requested is some(at) { parts.push("requested {dubai.clock(at, day)}") }
  for pump in shutdown.pumps {
    state = if pump.action is :pump_trip { "tripped" } else { "off" }
    parts.push("{pump.tag} {state} {dubai.clock(pump.at, day)}")
  }

  for valve in shutdown.valves {
    parts.push("{valve.tag} closed {dubai.clock(valve.at, day)}")
  }

  for valve in shutdown.valves_left_open { parts.push("{valve} not seen closing") }
  parts.join(", ")
}

// Points out each part of a run that the logs leave in doubt.
fn gap_entries(chiller: Str, run: Run, first_event: Moment) -> List<Entry> {
  var notes = List<(Moment, Text)>()
  if run.opening is :found_running { notes.push((run.sure.from, "found running")) }
  if run.opening is :unlogged {
    since = if run.span.from == first_event {
      Text("the logs began")
    } else {
      dubai.clock(run.span.from, dubai.date(run.span.until))
    }

    notes.push((run.span.until, "gap in the logs: no start, so it may have run since {since}"))
  } else if run.ending is :unlogged {
    since = dubai.clock(run.sure.from, dubai.date(run.span.until))
    notes.push((run.span.until, "gap in the logs: no stop for the run from {since}"))
  } else if run.sure.until < run.span.until {
    notes.push((run.sure.until, "a valve closed with the compressor on, so it may not be cooling"))
  }

  notes.map(((at, headline)) => Entry { at, chiller, topic: :other, headline, details: [] })
}

fn length(duration: Duration) -> Text {
  minutes = duration / 1m
  if minutes == 0 { return "{duration.seconds()}s" }
  if minutes < 60 { "{minutes}m" } else { "{minutes / 60}h{(minutes % 60).zero_pad(2)}m" }
}

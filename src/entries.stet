// Puts each thing that happened into words.
import time
import ./attempts { Attempt, Step }
import ./derating { Worst }
import ./dubai
import ./events { Event }
import ./fleet { Bound, Stop, Stretch }
import ./plant { Tons }
import ./review { Review }
import ./runs { Run }
import ./shutdowns { Shutdown }
import ./slow_valves
import ./verdicts { Doubt, Finding, Judgment, Verdict }

pub type Topic =
  | start(verdict: Verdict, is_short: Bool, is_derated: Bool)
  | failed_start
  | trip
  | other

pub data Entry { at: Moment, chiller: Text, topic: Topic, headline: Text, details: List<Text> }

// Returns the entries in order of time. A run that lasts no longer than `short` is called short.
pub fn of(review: Review, short: Duration) -> List<Entry> {
  var entries = List<Entry>()
  for history in review.histories {
    for index, attempt in history.attempts {
      if slow_valves.is_late_opening(history.attempts, index) { continue }
      if attempt_entry(history.chiller.name, attempt) is some(entry) { entries.push(entry) }
    }

    for index, run in history.runs {
      entries.append(gap_entries(history.chiller.name, run, review.first_event))
      if history.shutdowns[index] is some(shutdown) {
        entries.push(stop_entry(history.chiller.name, run, shutdown))
      }
    }

    entries.append(history.alarms.map(at => note(at, history.chiller.name, "alarm while off")))
  }

  entries.append(review.judgments.map(judgment => start_entry(judgment, review, short)))
  entries.sort_by(entry => (entry.at, entry.topic is :failed_start))  // A restart follows its trip.
  entries
}

// Returns none for an attempt that started its compressor, since that is shown with its judgment.
fn attempt_entry(chiller: Str, attempt: Attempt) -> Entry? {
  (topic, headline) = match attempt.outcome {
    :started(_) => return none
    :failed(_, _) => (Topic.failed_start, "FAILED START, stalled at {stall(attempt)}")
    :in_doubt(_, _) | :found_running(_) =>
      (Topic.other, Text("gap in the logs: an attempt with no compressor start"))
    :unfinished => (Topic.other, Text("start still under way when the logs end"))
  }

  Entry { at: attempt.began, chiller, topic, headline, details: [start_sequence(attempt)] }
}

fn start_entry(judgment: Judgment, review: Review, short: Duration) -> Entry {
  history = review.histories[judgment.start.id.chiller]
  run = history.runs[judgment.start.id.run]
  :started(attempt) = run.opening else panic("only a run that started is judged")
  day = dubai.date(judgment.start.began)
  is_short = run.has_logged_end() and run.span.length() <= short
  var headline = "start: {verdict(judgment.verdict)}"
  if took_over(judgment, review, day) is some(words) { headline.add(", {words}") }
  worst = review.derated?.get(judgment.start.id)
  if worst is some(found) {
    headline.add(", only because of derating, {worst_of(found, review)}")
  }

  if is_short { headline.add(", short run of {length(run.span.length())}") }
  Entry {
    at: judgment.start.began,
    chiller: history.chiller.name,
    topic: :start(judgment.verdict, is_short, worst is not none),
    headline,
    details: [start_sequence(history.attempts[attempt]), evidence(judgment.finding, review, day)],
  }
}

fn verdict(verdict: Verdict) -> Text {
  if verdict is :unnecessary { verdict.name.upper_ascii() } else { verdict.name }
}

fn worst_of(worst: Worst, review: Review) -> Text {
  chiller = review.histories[worst.chiller].chiller
  "worst {chiller.name} at {worst.figure} of {chiller.rating} TR"
}

fn took_over(judgment: Judgment, review: Review, day: time.Date) -> Text? {
  match judgment.start.role {
    :replacement(trips) => {
      "took over from {trips.map(trip => stopped(trip, "tripped", review, day)).join(" and ")}"
    }
    :swap(stop) => "took over from {stopped(stop, "stopped", review, day)}"
    :extra => {
      :short_after_trip(_, trip) = judgment.finding else return none
      "stood in for {stopped(trip, "tripped", review, day)}"
    }
  }
}

fn stopped(stop: Stop, how: Str, review: Review, day: time.Date) -> Text {
  "{name_of(stop.id.chiller, review)} ({how} {dubai.clock(stop.at, day)})"
}

fn name_of(chiller: Int, review: Review) -> Str { review.histories[chiller].chiller.name }

fn evidence(finding: Finding, review: Review, day: time.Date) -> Text {
  match finding {
    :covered(stretch) =>
      "the others had enough throughout, with least to spare {balance(stretch, :sure, day)}"
    :short(stretch) => "the others fell short {balance(stretch, :possible, day)}"
    :short_after_trip(stretch, _) =>
      "the others only fell short because of a trip, {balance(stretch, :possible, day)}"
    :short_near_gap(_, closing) =>
      "{name_of(closing.id.chiller, review)} may have tripped by {dubai.clock(closing.at, day)}"
    :lacks_reserve(stretch, reserve) =>
      "the others lacked the reserve {balance(stretch, :possible, day, reserve)}"
    :unknown(doubt) | :reserve_unknown(doubt) => gap(doubt, review, day)
  }
}

fn gap(doubt: Doubt, review: Review, day: time.Date) -> Text {
  match doubt {
    :still_running => "the others had enough so far, but it is still running when the logs end"
    :stop_unlogged => "its stop is missing from the logs"
    :no_reading(at) => "there is no demand reading for {dubai.clock(at, day)}"
    :no_figure(chiller, at) =>
      "the capacity of {name_of(chiller, review)} isn't known at {dubai.clock(at, day)}"
    :equipment_unsure(at) => "the logs leave in doubt what was running at {dubai.clock(at, day)}"
  }
}

fn balance(stretch: Stretch, bound: Bound, day: time.Date, reserve: Tons? = none) -> Text {
  demand = stretch.demand else panic("a stretch with no reading is evidence of nothing")
  (capacity, rated) = match bound {
    :sure => (stretch.sure, stretch.sure_rated)
    :possible => (stretch.possible, stretch.possible_rated)
  }

  var text = "at {dubai.clock(stretch.span.from, day)}: demand {demand} TR"
  if reserve is some(tons) { text.add(", reserve {tons} TR") }
  text.add(", capacity {capacity} TR")
  if capacity < rated { "{text} (rated {rated} TR)" } else { text }
}

fn stall(attempt: Attempt) -> Text {
  match attempt.stall() {
    :valves => "the valves: {unready(attempt.valves, "open")}"
    :pumps => "the pumps: {unready(attempt.pumps, "start")}"
    :compressor => "the compressor: it didn't start"
  }
}

fn unready(steps: [Step], verb: Str) -> Text {
  steps
    .filter(step => not step.is_ready())
    .map(step => match step.progress {
      :tripped(tag, _) => "{tag} tripped"
      :taken(_, idle) => "{idle.join(" or ")} didn't {verb}"
      else => "{step.tags.join(" or ")} didn't {verb}"
    })
    .join(", ")
}

fn start_sequence(attempt: Attempt) -> Text {
  day = dubai.date(attempt.began)
  var parts = List<Text>()
  if attempt.is_requested() { parts.push("requested") }
  parts.append(attempt.valves.filter_map(step => progress(step, "open", day)))
  parts.append(attempt.pumps.filter_map(step => progress(step, "on", day)))
  match attempt.outcome {
    :started(at) => parts.push("compressor on {dubai.clock(at, day)}")
    :found_running(at) => parts.push("found running {dubai.clock(at, day)}")
    :failed(at, cause) | :in_doubt(at, cause) =>
      parts.push("{failure(cause)} {dubai.clock(at, day)}")
    :unfinished => {}
  }

  for step in attempt.valves {
    if step.progress is :late(tag, at) { parts.push("{tag} opened late {dubai.clock(at, day)}") }
  }

  parts.join(", ")
}

fn progress(step: Step, state: Str, day: time.Date) -> Text? {
  match step.progress {
    :waiting | :late(_, _) => none
    :already(tag) | :presumed(tag) | :taken(tag, _) => "{tag} already {state}"
    :done(tag, at) => "{tag} {state} {dubai.clock(at, day)}"
    :tripped(tag, at) => "{tag} tripped {dubai.clock(at, day)}"
  }
}

fn failure(cause: attempts.Cause) -> Text {
  match cause {
    :timed_out => "timed out"
    :canceled => "canceled"
    :tripped => "tripped"
    :valve_closed(tag) => "{tag} closed"
  }
}

fn stop_entry(chiller: Str, run: Run, shutdown: Shutdown) -> Entry {
  at = run.span.until
  (topic, word) = if run.ending is :tripped { (Topic.trip, "TRIP") } else { (Topic.other, "stop") }
  headline = if run.opening is :started(_) {
    "{word} after {length(run.span.length())}"
  } else {
    word
  }

  Entry { at, chiller, topic, headline, details: [stop_sequence(shutdown, dubai.date(at))] }
}

fn stop_sequence(shutdown: Shutdown, day: time.Date) -> Text {
  var parts = List<Text>()
  if shutdown.requested is some(at) { parts.push("requested {dubai.clock(at, day)}") }
  for pump in shutdown.pumps {
    state = if pump.action is :pump_trip { "tripped" } else { "off" }
    parts.push("{pump.tag} {state} {dubai.clock(pump.at, day)}")
  }

  for valve in shutdown.valves {
    parts.push("{valve.tag} closed {dubai.clock(valve.at, day)}")
  }

  for valve in shutdown.valves_left_open { parts.push("{valve} not seen closing") }
  parts.join(", ")
}

// Points out each part of a run that the logs leave in doubt.
fn gap_entries(chiller: Str, run: Run, first_event: Moment) -> List<Entry> {
  var notes = List<(Moment, Text)>()
  if run.opening is :found_running { notes.push((run.sure.from, "found running")) }
  if run.opening is :unlogged {
    since = if run.span.from == first_event {
      Text("the logs began")
    } else {
      dubai.clock(run.span.from, dubai.date(run.span.until))
    }

    notes.push((run.span.until, "gap in the logs: no start, so it may have run since {since}"))
  } else if run.ending is :unlogged {
    since = dubai.clock(run.sure.from, dubai.date(run.span.until))
    notes.push((run.span.until, "gap in the logs: no stop for the run from {since}"))
  } else if run.stop_sign is some(sign) {
    notes.push((sign.at, stop_sign_note(sign, run)))
  }

  notes.map(((at, headline)) => note(at, chiller, headline))
}

// An entry that isn't counted or marked, and has no line under it.
fn note(at: Moment, chiller: Str, headline: Str) -> Entry {
  Entry { at, chiller, topic: :other, headline, details: [] }
}

fn stop_sign_note(sign: Event, run: Run) -> Text {
  if sign.action is :valve_close and run.sure.until == sign.at {
    return "a valve closed with the compressor on, so it may not be cooling"
  }

  missing = match sign.action {
    :stop_request => Text("no stop after its stop request")
    :valve_close => "no stop before {sign.tag} closed"
    else => "no stop before {sign.tag} opened again"
  }

  since = dubai.clock(run.sure.until, dubai.date(sign.at))
  "gap in the logs: {missing}, so it may have been off since {since}"
}

fn length(duration: Duration) -> Text {
  minutes = duration / 1m
  if minutes == 0 { return "{duration.seconds()}s" }
  if minutes < 60 { "{minutes}m" } else { "{minutes / 60}h{(minutes % 60).zero_pad(2)}m" }
}

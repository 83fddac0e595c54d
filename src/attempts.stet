// Assembles one chiller's events into attempts to start it.
import ./events { Event, between }
import ./plant { Chiller }
import ./spans { Span }

pub type Progress =
  | waiting
  | already(Text)   // This tag was open or running before the attempt needed it.
  | presumed(Text)  // This valve has no row yet, and its chiller was found running.
  | done(Text, Moment)
  | tripped(Text, Moment)

  // `assemble` never gives these two. pumps.stet and slow_valves.stet fill them in for failed
  // attempts, once the verdicts have been given.
  | taken(Text, List<Text>)  // This pump was on, but the bank had none spare. These were idle.
  | late(Text, Moment)       // This valve only opened once the attempt had failed.

// A valve that has to open, or a bank of pumps of which one has to run.
pub data Step { tags: List<Text>, progress: Progress }

pub type Cause = timed_out | canceled | tripped | valve_closed(Text)

pub type Outcome =
  | started(Moment)
  | failed(Moment, Cause)
  | in_doubt(Moment, Cause)  // It seemed to fail, but the compressor's start may have been lost.
  | found_running(Moment)    // It worked, but the compressor's start wasn't logged.
  | unfinished               // The logs end before its time is up.

pub data Attempt {
  began: Moment,
  first_request: Moment? = none,
  valves: List<Step>,
  pumps: List<Step>,
  outcome: Outcome = :unfinished,
  earlier_closings: List<Event> = [],  // These came during it, but belong to the sequence before.
}

pub type Stage = valves | pumps | compressor

pub fn Step.is_ready(self) -> Bool { @progress is :already(_) | :presumed(_) | :done(_, _) }

pub fn Step.done_at(self) -> Moment? {
  if @progress is :done(_, at) { at } else { none }
}

pub fn Attempt.is_requested(self) -> Bool { @first_request == @began }

// The first stage that the attempt didn't get through.
pub fn Attempt.stall(self) -> Stage {
  if not @valves.all(step => step.is_ready()) { return :valves }
  if not @pumps.all(step => step.is_ready()) { return :pumps }
  :compressor
}

// When it first had all its valves open, or none if it never did.
pub fn Attempt.valves_opened(self) -> Moment? {
  if @stall() is :valves { return none }
  @valves.filter_map(step => step.done_at()).max() else @began
}

pub fn Attempt.compressor_start(self) -> Moment? {
  if @outcome is :started(at) { at } else { none }
}

pub fn Attempt.failed_at(self) -> Moment? {
  if @outcome is :failed(at, _) { at } else { none }
}

pub fn Attempt.tripped_at(self) -> Moment? {
  if @outcome is :failed(at, :tripped) { at } else { none }
}

// The time for which it was under way.
pub fn Attempt.span(self, log_end: Moment) -> Span {
  until = match @outcome {
    :started(at) | :failed(at, _) | :in_doubt(at, _) | :found_running(at) => at
    :unfinished => log_end
  }

  Span { from: @began, until }
}

pub fn begun_by(attempts: [Attempt], at: Moment) -> [Attempt] {
  attempts[..attempts.partition_point(attempt => attempt.began <= at)]
}

pub spec fn compressor_starts(events: [Event]) -> [Moment] {
  events.filter(event => event.action is :compressor_start).map(event => event.at)
}

// `events` are those of this chiller's equipment, in order. An attempt has `limit` to start the
// compressor.
pub fn assemble(
  chiller: Chiller,
  events: [Event],
  limit: Duration,
  log_end: Moment,
) -> List<Attempt> {
  // Each compressor start belongs to exactly one attempt, and no attempt invents one.
  claim result.filter_map(attempt => attempt.compressor_start()) == compressor_starts(events)

  var attempts = List<Attempt>()
  var current: Attempt? = none
  var equipment = Equipment { valves: chiller.valves }
  for index, event in events {
    invariant attempts.filter_map(attempt => attempt.compressor_start())
      == compressor_starts(events[..index])

    if current is some(attempt) and event.at > attempt.began + limit {
      attempts.push(attempt.timed_out(limit))
      equipment.last_end = attempt.began + limit
      current = none
    }

    if current is none and equipment.begins_attempt(event) {
      current = equipment.new_attempt(chiller, event.at)
    }

    if edit current is some(attempt)
        and attempt.may_disown(event, equipment, limit)
        and attempt.does_valve_reopen(events[index..], equipment, limit) {
      attempt.disown(event)
      equipment.record(event)
      continue
    }

    if edit current is some(attempt) { attempt.record(event, equipment) }
    if current is some(attempt) and outcome_of(event) is some(outcome) {
      attempts.push(Attempt { ..attempt, outcome })
      if outcome is :failed(at, _) { equipment.last_end = at }
      current = none
    }

    equipment.record(event)
  }

  if current is some(attempt) {
    is_overdue = log_end > attempt.began + limit
    attempts.push(if is_overdue { attempt.timed_out(limit) } else { attempt })
  }

  attempts
}

// Returns none if an attempt carries on after this event.
fn outcome_of(event: Event) -> Outcome? {
  match event.action {
    :compressor_start => :started(event.at)
    :compressor_running => :found_running(event.at)
    :stop_request => :failed(event.at, :canceled)
    :trip => :failed(event.at, :tripped)
    :valve_close => :failed(event.at, :valve_closed(event.tag))
    :start_request | :valve_open | :compressor_stop => none
    :pump_running | :pump_start | :pump_trip | :pump_stop => none
  }
}

fn Attempt.timed_out(self, limit: Duration) -> Attempt {
  Attempt { ..self, outcome: :failed(@began + limit, :timed_out) }
}

// Whether `event` is a closing that may belong to the last stop, trip or failed start. It can't if
// this attempt opened that valve.
fn Attempt.may_disown(self, event: Event, equipment: Equipment, limit: Duration) -> Bool {
  event.action is :valve_close
    and equipment.last_end is some(ended)
    and event.at <= ended + limit
    and not @valves.any(step => step.tags.has(event.tag) and step.progress is :done(_, _))
}

fn Attempt.disown(edit self, closing: Event) {
  @earlier_closings.push(closing)
  for edit step in @valves {
    if step.tags.has(closing.tag) { step.progress = :waiting }
  }
}

// Whether a valve that closed for the last sequence reopens, before this attempt otherwise ends or
// is requested again. `onward` has the events from one such closing on.
fn Attempt.does_valve_reopen(self, onward: [Event], equipment: Equipment, limit: Duration) -> Bool {
  var attempt = copy self, state = copy equipment
  for event in between(onward, onward[0].at, @began + limit) {
    if attempt.may_disown(event, state, limit) {
      attempt.disown(event)
    } else if event.action is :start_request or outcome_of(event) is not none {
      return false
    }

    attempt.record(event, state)
    state.record(event)
    if attempt.has_reopened(state, since: onward[0].at - limit) { return true }
  }

  false
}

fn Attempt.has_reopened(self, equipment: Equipment, since: Moment) -> Bool {
  @valves.any(step => {
    step.progress is :done(tag, _)
      and equipment.closings.get(tag) is some(last)
      and since <= last.at
  })
}

// A pump counts if it runs at some time once the valves are all open. An ordinary stop after that
// doesn't undo its step, because a failed start turns its pump off again, and that isn't where it
// stalled.
fn Attempt.record(edit self, event: Event, equipment: Equipment) {
  if event.action is :start_request and @first_request is none { @first_request = event.at }
  for edit step in @valves {
    if event.action is :valve_open and step.progress is :presumed(tag) and tag == event.tag {
      step.progress = :waiting  // Its own row shows that it wasn't open yet.
    }
  }

  was_at_valves = @stall() is :valves
  for edit step in @valves {
    if event.action is :valve_open and step.tags.has(event.tag) and not step.is_ready() {
      step.progress = :done(event.tag, event.at)
    }
  }

  if was_at_valves and @stall() is not :valves { @forget_stopped_pumps(equipment) }
  for edit step in @pumps {
    if not step.tags.has(event.tag) { continue }

    // A running row only shows a pump coming on if it is news, and comes once the attempt has
    // begun.
    if event.action is :pump_running and equipment.active.has(event.tag) { continue }
    if event.action is :pump_running and event.at == @began {
      first = step.tags.first_where(tag => tag == event.tag or equipment.active.has(tag))
      step.progress = :already(first else panic("the bank has this pump"))
      continue
    }

    if event.action is :pump_trip { step.progress = :tripped(event.tag, event.at) }
    if event.action is :pump_start | :pump_running and step.progress is not :done(_, _) {
      step.progress = :done(event.tag, event.at)
    }
  }
}

fn Attempt.forget_stopped_pumps(edit self, equipment: Equipment) {
  for edit step in @pumps {
    if step.progress is :already(tag) | :done(tag, _) and not equipment.active.has(tag) {
      step = equipment.new_step(step.tags)
    }
  }
}

// What the logs have shown so far.
type Equipment {
  valves: List<Text>,
  active: Set<Text> = Set(),  // The open valves and the running pumps.
  opened: Set<Text> = Set(),  // The valves that have opened since the last sign of a stop.
  is_running: Bool = false,   // The compressor came on, with no sign of a stop since.
  was_found_running: Bool = false,
  closings: Map<Text, Event> = Map(),  // The last of each valve.
  last_end: Moment? = none,            // When the chiller last stopped, tripped or failed to start.
}

fn Equipment.record(edit self, event: Event) {
  match event.action {
    :valve_open | :pump_start | :pump_running => @active.add(event.tag)
    :valve_close | :pump_stop | :pump_trip => @active.swap_remove(event.tag)
    :compressor_start | :compressor_running => @is_running = true
    :compressor_stop | :trip | :start_request | :stop_request => {}
  }

  if event.action is :compressor_running { @was_found_running = true }
  if @is_end(event) { @last_end = event.at }
  if event.action is :valve_close { @closings[event.tag] = event }

  // Any row of a stop sequence will do, or losing the others would hide the next attempt.
  if event.action is :stop_request | :compressor_stop | :trip | :valve_close {
    @is_running = false
    @opened.clear()
  }

  if event.action is :valve_open { @opened.add(event.tag) }
}

// Whether valves may close because of this row. They won't for an alarm.
fn Equipment.is_end(self, event: Event) -> Bool {
  match event.action {
    :compressor_stop => true
    :stop_request => @is_running
    :trip => @is_running or @valves.any(valve => @active.has(valve) or not @closings.has(valve))
    else => false
  }
}

// A pump never begins an attempt, since it may be starting for another chiller.
fn Equipment.begins_attempt(self, event: Event) -> Bool {
  if event.action is :compressor_start { return true }
  if @is_running { return false }
  event.action is :start_request or (event.action is :valve_open and not @opened.has(event.tag))
}

fn Equipment.new_attempt(self, chiller: Chiller, began: Moment) -> Attempt {
  Attempt {
    began,
    valves: chiller.valves.map(valve => @valve_step(valve)),
    pumps: chiller.pump_banks.map(bank => @new_step(bank)),

    // A valve that closes and reopens at this very time has already closed.
    earlier_closings: @closings.values().filter(closing => closing.at == began),
  }
}

fn Equipment.valve_step(self, valve: Str) -> Step {
  has_row = @active.has(valve) or @closings.has(valve)
  if @was_found_running and not has_row {
    Step { tags: [valve], progress: :presumed(valve) }
  } else {
    @new_step([valve])
  }
}

fn Equipment.new_step(self, take tags: List<Text>) -> Step {
  active = tags.first_where(tag => @active.has(tag))
  Step { progress: if active is some(tag) { :already(tag) } else { :waiting }, tags }
}

// Assembles one chiller's events into attempts to start it.
import ./equipment_state { Equipment }
import ./events { Event, between }
import ./plant { Chiller }
import ./spans { Span }

pub type Progress =
  | waiting
  | already(Text)   // This tag was open or running before the attempt needed it.
  | presumed(Text)  // This valve has no row yet, and its chiller was found running.
  | done(Text, Moment)
  | tripped(Text, Moment)

  // `assemble` never gives these two. pumps.stet and slow_valves.stet fill them in for failed
  // attempts, once the verdicts have been given.
  | taken(Text, List<Text>)  // This pump was on, but the bank had none spare. These were idle.
  | late(Text, Moment)       // This valve only opened once the attempt had failed.

// A valve that has to open, or a bank of pumps of which one has to run.
pub data Step { tags: List<Text>, progress: Progress }

pub type Cause = timed_out | canceled | tripped | valve_closed(Text)

pub type Outcome =
  | started(Moment)
  | failed(Moment, Cause)
  | in_doubt(Moment, Cause)  // It seemed to fail, but the compressor's start may have been lost.
  | found_running(Moment)    // It worked, but the compressor's start wasn't logged.
  | unfinished               // The logs end before its time is up.

pub data Attempt {
  began: Moment,
  first_request: Moment? = none,
  valves: List<Step>,
  pumps: List<Step>,
  outcome: Outcome = :unfinished,
  earlier_closings: List<Event> = [],  // These came during it, but belong to the sequence before.
}

pub type Stage = valves | pumps | compressor

pub fn Step.is_ready(self) -> Bool { @progress is :already(_) | :presumed(_) | :done(_, _) }

pub fn Step.done_at(self) -> Moment? {
  if @progress is :done(_, at) { at } else { none }
}

pub fn Attempt.is_requested(self) -> Bool { @first_request == @began }

// The first stage that the attempt didn't get through.
pub fn Attempt.stall(self) -> Stage {
  if not @valves.all(step => step.is_ready()) { return :valves }
  if not @pumps.all(step => step.is_ready()) { return :pumps }
  :compressor
}

// When it first had all its valves open, or none if it never did.
pub fn Attempt.valves_opened(self) -> Moment? {
  if @stall() is :valves { return none }
  @valves.filter_map(step => step.done_at()).max() else @began
}

pub fn Attempt.compressor_start(self) -> Moment? {
  if @outcome is :started(at) { at } else { none }
}

pub fn Attempt.failed_at(self) -> Moment? {
  if @outcome is :failed(at, _) { at } else { none }
}

pub fn Attempt.tripped_at(self) -> Moment? {
  if @outcome is :failed(at, :tripped) { at } else { none }
}

// The time for which it was under way.
pub fn Attempt.span(self, log_end: Moment) -> Span {
  until = match @outcome {
    :started(at) | :failed(at, _) | :in_doubt(at, _) | :found_running(at) => at
    :unfinished => log_end
  }

  Span { from: @began, until }
}

pub fn begun_by(attempts: [Attempt], at: Moment) -> [Attempt] {
  attempts[..attempts.partition_point(attempt => attempt.began <= at)]
}

pub spec fn compressor_starts(events: [Event]) -> [Moment] {
  events.filter(event => event.action is :compressor_start).map(event => event.at)
}

// `events` are those of this chiller's equipment, in order. An attempt has `limit` to start the
// compressor.
pub fn assemble(
  chiller: Chiller,
  events: [Event],
  limit: Duration,
  log_end: Moment,
) -> List<Attempt> {
  // Each compressor start belongs to exactly one attempt, and no attempt invents one.
  claim result.filter_map(attempt => attempt.compressor_start()) == compressor_starts(events)

  var attempts = List<Attempt>()
  var current: Attempt? = none
  var equipment = Equipment(chiller.valves)
  for index, event in events {
    invariant attempts.filter_map(attempt => attempt.compressor_start())
      == compressor_starts(events[..index])

    if current is some(attempt) and event.at > attempt.began + limit {
      attempts.push(attempt.timed_out(limit))
      equipment.record_failure(attempt.began + limit)
      current = none
    }

    if current is none and equipment.begins_attempt(event) {
      current = Attempt(chiller, event.at, equipment)
    }

    if edit current is some(attempt) {
      is_earlier = attempt.is_earlier_closing(events[index..], equipment, limit)
      if attempt.advance(event, is_earlier, equipment) is some(outcome) {
        attempts.push(Attempt { ..attempt, outcome })
        if outcome is :failed(at, _) { equipment.record_failure(at) }
        current = none
      }
    }

    equipment.record(event)
  }

  if current is some(attempt) {
    is_overdue = log_end > attempt.began + limit
    attempts.push(if is_overdue { attempt.timed_out(limit) } else { attempt })
  }

  attempts
}

fn Attempt.new(chiller: Chiller, began: Moment, equipment: Equipment) -> Attempt {
  Attempt {
    began,
    valves: chiller.valves.map(valve => Step.of_valve(valve, equipment)),
    pumps: chiller.pump_banks.map(bank => Step.of_bank(bank, equipment)),

    // A valve that closes and reopens at this very time has already closed.
    earlier_closings: equipment.closings.values().filter(closing => closing.at == began),
  }
}

fn Step.of_valve(valve: Str, equipment: Equipment) -> Step {
  progress = if equipment.active.has(valve) {
    Progress.already(valve)
  } else if equipment.is_presumed_open(valve) {
    :presumed(valve)
  } else {
    :waiting
  }

  Step { tags: [valve], progress }
}

fn Step.of_bank(take tags: List<Text>, equipment: Equipment) -> Step {
  running = tags.first_where(tag => equipment.active.has(tag))
  Step { progress: if running is some(tag) { :already(tag) } else { :waiting }, tags }
}

fn Attempt.timed_out(self, limit: Duration) -> Attempt {
  Attempt { ..self, outcome: :failed(@began + limit, :timed_out) }
}

// Takes the attempt through one row, and returns its outcome if that row ends it. `equipment` is as
// it was before the row, and `is_earlier` says that a closing belongs to the sequence before.
fn Attempt.advance(edit self, event: Event, is_earlier: Bool, equipment: Equipment) -> Outcome? {
  claim @outcome == old @outcome
  claim if event.action is :compressor_start {
    result is some(:started(at)) and at == event.at
  } else {
    result is not some(:started(_))
  }

  match event.action {
    :compressor_start => return :started(event.at)
    :compressor_running => return :found_running(event.at)
    :stop_request => return :failed(event.at, :canceled)
    :trip => return :failed(event.at, :tripped)
    :valve_close if is_earlier => @record_earlier_closing(event)
    :valve_close => return :failed(event.at, :valve_closed(event.tag))
    :start_request => @first_request = @first_request else event.at
    :valve_open => @record_opening(event, equipment)
    :pump_running | :pump_start | :pump_trip => for edit bank in @pumps {
      if bank.tags.has(event.tag) { bank.record_pump(event, @began, equipment) }
    }

    // A failed start turns its pump off again, and that isn't where it stalled.
    :pump_stop => {}
    :compressor_stop => {}  // sequences.stet says what this belongs to.
  }

  none
}

fn Attempt.valve(self, tag: Str) -> edit Step {
  @valves.first_where(step => step.tags.has(tag)) else panic("the valve is this chiller's")
}

fn Attempt.record_opening(edit self, opening: Event, equipment: Equipment) {
  // A presumed valve's own row shows that it wasn't open yet.
  edit valve = @valve(opening.tag)
  if valve.progress is not :waiting | :presumed(_) { return }
  valve.progress = :done(opening.tag, opening.at)

  // A pump only counts if it runs at some time once the valves are all open.
  if @stall() is :valves { return }
  for edit bank in @pumps {
    if bank.progress is :already(tag) | :done(tag, _) and not equipment.active.has(tag) {
      bank = Step.of_bank(bank.tags, equipment)
    }
  }
}

// `event` is the start, the trip or a running row of one of this bank's pumps.
fn Step.record_pump(edit self, event: Event, began: Moment, equipment: Equipment) {
  // A running row only shows a pump coming on if it is news, and comes once the attempt has begun.
  match event.action {
    :pump_trip => @progress = :tripped(event.tag, event.at)
    :pump_running if equipment.active.has(event.tag) => {}
    :pump_running if event.at == began => {
      first = @tags.first_where(tag => tag == event.tag or equipment.active.has(tag))
      @progress = :already(first else panic("the bank has this pump"))
    }
    else => if @progress is not :done(_, _) { @progress = :done(event.tag, event.at) }
  }
}

fn Attempt.record_earlier_closing(edit self, closing: Event) {
  @earlier_closings.push(closing)
  @valve(closing.tag).progress = :waiting
}

// Whether the first row of `onward` is a closing that belongs to the last stop, trip or failed
// start. That takes one of its valves reopening before this attempt ends or is requested again, so
// this tries the rows ahead on a copy, with every closing that may be earlier taken to be so.
fn Attempt.is_earlier_closing(self, onward: [Event], before: Equipment, limit: Duration) -> Bool {
  closing = onward[0]
  if not @may_be_earlier_closing(closing, before, limit) { return false }

  // That sequence may have closed other valves already, as long as `limit` before this one.
  sequence_start = closing.at - limit
  var trial = copy self, equipment = copy before
  for event in between(onward, closing.at, @began + limit) {
    is_earlier = trial.may_be_earlier_closing(event, equipment, limit)
    outcome = trial.advance(event, is_earlier, equipment)
    if outcome is not none or event.action is :start_request { return false }
    equipment.record(event)
    if trial.has_reopened(equipment, closed_since: sequence_start) { return true }
  }

  false
}

// A closing isn't the last sequence's if it comes too late, or if this attempt opened that valve.
fn Attempt.may_be_earlier_closing(
  self,
  event: Event,
  equipment: Equipment,
  limit: Duration,
) -> Bool {
  event.action is :valve_close
    and equipment.last_end is some(ended)
    and event.at <= ended + limit
    and @valve(event.tag).progress is not :done(_, _)
}

fn Attempt.has_reopened(self, equipment: Equipment, closed_since: Moment) -> Bool {
  @valves.any(step => {
    step.progress is :done(tag, _)
      and equipment.closings.get(tag) is some(last)
      and closed_since <= last.at
  })
}

// Keeps track of what the logs have shown so far of one chiller's equipment.
import ./events { Event }

pub type Equipment {
  pub readonly active: Set<Text> = Set(),           // The open valves and the running pumps.
  pub readonly closings: Map<Text, Event> = Map(),  // The last of each valve.
  // When the chiller last stopped, tripped or failed to start.
  pub readonly last_end: Moment? = none,
  valves: List<Text>,
  opened: Set<Text> = Set(),  // The valves that have opened since the last sign of a stop.
  is_running: Bool = false,   // The compressor came on, with no sign of a stop since.
  was_found_running: Bool = false,
}

pub fn Equipment.new(take valves: List<Text>) -> Equipment { Equipment { valves } }

pub fn Equipment.record(edit self, event: Event) {
  match event.action {
    :valve_open | :pump_start | :pump_running => @active.add(event.tag)
    :valve_close | :pump_stop | :pump_trip => @active.swap_remove(event.tag)
    :compressor_start | :compressor_running => @is_running = true
    :compressor_stop | :trip | :start_request | :stop_request => {}
  }

  if event.action is :compressor_running { @was_found_running = true }
  if @is_end(event) { @last_end = event.at }
  if event.action is :valve_close { @closings[event.tag] = event }

  // Any row of a stop sequence will do, or losing the others would hide the next attempt.
  if event.action is :stop_request | :compressor_stop | :trip | :valve_close {
    @is_running = false
    @opened.clear()
  }

  if event.action is :valve_open { @opened.add(event.tag) }
}

pub fn Equipment.record_failure(edit self, at: Moment) { @last_end = at }

// Whether valves may close because of this row. They won't for an alarm.
fn Equipment.is_end(self, event: Event) -> Bool {
  match event.action {
    :compressor_stop => true
    :stop_request => @is_running
    :trip => @is_running or @valves.any(valve => @active.has(valve) or not @closings.has(valve))
    else => false
  }
}

// A pump never begins an attempt, since it may be starting for another chiller.
pub fn Equipment.begins_attempt(self, event: Event) -> Bool {
  if event.action is :compressor_start { return true }
  if @is_running { return false }
  event.action is :start_request or (event.action is :valve_open and not @opened.has(event.tag))
}

// A chiller that was found running had its valves open, until they have rows of their own.
pub fn Equipment.is_presumed_open(self, valve: Str) -> Bool {
  @was_found_running and not @active.has(valve) and not @closings.has(valve)
}

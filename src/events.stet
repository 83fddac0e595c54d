// The rows of the equipment logs.
import ./dubai
import ./plant { Chiller, Kind, Plant }
import ./sheet { Mistake }

// Events with the same time are taken in this order. Starts come before stops, so a compressor
// that trips in the second that it starts isn't left running and counted as capacity. The
// exceptions are in ties.stet.
pub type Action =
  | compressor_running  // It was found running. This isn't a start.
  | start_request
  | valve_open
  | pump_running
  | pump_start
  | compressor_start
  | stop_request
  | trip
  | pump_trip
  | compressor_stop
  | pump_stop
  | valve_close

pub data Event { at: Moment, action: Action, tag: Text }

type Word = start | stop | trip | running | open | close

table action_of(kind: Kind, word: Word) -> Action? {
  :chiller                | :start   => :start_request
  :chiller                | :stop    => :stop_request
  :chiller or :compressor | :trip    => :trip
  :chiller or :compressor | :running => :compressor_running
  :compressor             | :start   => :compressor_start
  :compressor             | :stop    => :compressor_stop
  :pump                   | :running => :pump_running
  :pump                   | :start   => :pump_start
  :pump                   | :stop    => :pump_stop
  :pump                   | :trip    => :pump_trip
  :valve                  | :open    => :valve_open
  :valve                  | :close   => :valve_close
  _                       | _        => none
}

// Unknown equipment is refused and not skipped, since a mistyped tag could hide a stop.
pub fn parse(text: Str, plant: Plant) -> List<Event> {
  var events = List<Event>()
  sheet.each_row(text, ["time", "equipment", "event"], (line, cells) => {
    at = dubai.parse_cell(cells[0], line)
    tag = cells[1]
    kind = plant.kind_of(tag)
      else fail Mistake { line, message: "the plant file has no equipment called \"{tag}\"" }
    action = parse_action(kind, cells[2]) else fail Mistake {
      line,
      message: "\"{cells[2]}\" isn't an event of a {kind.name}, which has: {words_for(kind)}",
    }

    events.push(Event { at, action, tag })
  })

  events
}

fn parse_action(kind: Kind, cell: Str) -> Action? {
  action_of(kind, try Word.from_name(cell.lower_ascii()))
}

fn words_for(kind: Kind) -> Text {
  Word.all.filter(word => action_of(kind, word) is not none).map(word => word.name).join(", ")
}

pub spec fn is_in_order(events: [Event]) -> Bool {
  every j in 0..events.size {
    every i in 0..j { events[i].at <= events[j].at }
  }
}

// Puts the rows of all the logs in one order, and drops those that were exported twice.
pub fn merge(take events: List<Event>) -> List<Event> {
  claim is_in_order(result)
  claim every event: Event { result.has(event) == (old events).has(event) }

  events.sort_by(event => (event.at, Int(event.action), event.tag[..]))
  events.dedup()
  events
}

// The events of one chiller's equipment. A "running" row at the very time of a compressor start
// only confirms that start, and would otherwise read as an earlier run.
pub fn of_chiller(log: [Event], chiller: Chiller) -> List<Event> {
  claim if is_in_order(log) { is_in_order(result) }
  claim every event in result { log.has(event) and chiller.uses(event.tag) }
  claim every event in log {
    if chiller.uses(event.tag) and not result.has(event) {
      event.action is :compressor_running
        and any start in result { start.action is :compressor_start and start.at == event.at }
    }
  }

  var own = log.filter(event => chiller.uses(event.tag))
  starts = Set.of(own.filter(event => event.action is :compressor_start).map(event => event.at))
  own.retain(event => not (event.action is :compressor_running and starts.has(event.at)))
  own
}

// The events from `first` to `last`, including both.
pub fn between(events: [Event], first: Moment, last: Moment) -> [Event] {
  claim if is_in_order(events) {
    is_in_order(result) and every event in events {
      if first <= event.at <= last { result.has(event) }
    }
  }

  onward = events[events.partition_point(event => event.at < first)..]
  onward[..onward.partition_point(event => event.at <= last)]
}

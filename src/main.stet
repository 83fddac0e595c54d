// Reads the files that the command line names, and prints the daily timeline.
import cli
import io
import system
import time
import ./capacity
import ./demand
import ./dubai
import ./events { Event }
import ./plant
import ./reserve { Percent }
import ./review
import ./sheet { Mistake }
import ./timeline

type Period = Duration where it > 0s, "must be longer than zero"
type Logs = List<cli.File> where it.size > 0

// Rebuilds a cooling plant's start and stop sequences, and judges which starts the demand required.
data Options {
  logs: Logs,  // CSV with time, equipment, event
  plant: cli.File,  // CSV with chiller, capacity_tr, valves, pumps, compressor
  demand: cli.File,  // CSV with time, demand_tr
  capacity: cli.File?,  // CSV with time, chiller, capacity_tr: what they could really deliver
  reserve: Percent = 0,  // the share of the demand that the plant keeps in hand
  day: time.Date?,  // show only this day, such as 2026-07-14
  short: Period = 1h,  // the longest run that is called short
  sequence_limit: Period = 15m,  // the longest that a start or a stop sequence may take
  swap_window: Period = 15m,  // how close a start and a stop have to be to make a swap
  recovery: Period = 1h,  // how long the plant has to do without a tripped chiller to write it off
  hold: Period = 30m,  // the longest that one demand reading stands
}

Options is cli.Cli { logs as "EVENTS", reserve as "--reserve PERCENT" }

type Failure = bad_input(Text) | read_failed(Text) | write_failed(Text)

fn load<T: Owned>(file: cli.File, parse: fn(Str) -> T fails Mistake) -> T {
  text = io.read_text(file.path()) catch e { fail Failure.read_failed("{e}") }
  parse(text) catch e {
    fail Failure.bad_input("{file.text()}: line {e.line}: {e.message}")
  }
}

fn run(options: Options) {
  equipment = load(options.plant, text => plant.parse(text))
  var log = List<Event>()
  for file in options.logs {
    log.append(load(file, text => events.parse(text, equipment)))
  }

  if log.is_empty() { fail Failure.bad_input("the logs have no events") }

  recorded = load(options.demand, text => demand.parse(text, options.hold))
  capacities = options.capacity.map(file => load(file, text => capacity.parse(text, equipment)))

  settings = review.Settings {
    sequence_limit: options.sequence_limit,
    swap_window: options.swap_window,
    recovery: options.recovery,
    reserve: options.reserve,
  }

  reviewed = review.of(equipment, log, recorded, settings, capacities)
  first_day = dubai.date(reviewed.first_event)
  last_day = dubai.date(reviewed.last_event)
  if options.day is some(day) and not first_day <= day <= last_day {
    fail Failure.bad_input("the logs go from {first_day} to {last_day}, and don't cover {day}")
  }

  io.with_stdout(add => add(timeline.render(reviewed, options.day, options.short))) catch e {
    fail Failure.write_failed("the output is incomplete: {e.text()}")
  }
}

fn report_error(exit_code: u8, message: Str) -> u8 {
  io.report(exit_code, "chillers: {system.unquoted_line(message)}")
}

fn main() -> u8 {
  options = cli.read<Options>("chillers") catch e { return cli.report(e) }
  run(options) catch failure {
    return match failure {
      :bad_input(message) => report_error(1, message)
      :read_failed(message) => report_error(2, message)
      :write_failed(message) => report_error(3, message)
    }
  }

  0
}

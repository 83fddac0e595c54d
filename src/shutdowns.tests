import ./fixtures { at, log, small_plant, span }

// What followed chiller A's run from 09:00 to 10:00.
fn shutdown_with(script: Str) -> Shutdown {
  chiller = small_plant().chillers[0]
  events = log("09:00 A-C start; 10:00 A-C stop; {script}")
  attempts = attempts.assemble(chiller, events, 15m, at("12:00"))
  run = runs.assemble(chiller.valves, events, attempts, 15m, span("06:00", "12:00")).runs[0]
  of(run, chiller, events, attempts, 15m)
}

test "a whole stop sequence" {
  expect shutdown_with("09:58 A stop; 10:02 P2 stop; 10:03 P1 stop; 10:04 A-V1 close") == Shutdown {
    requested: at("09:58"),
    pumps: log("10:02 P2 stop"),
    valves: log("10:04 A-V1 close"),
    valves_left_open: ["A-V2"],
  }
}

test "events that are too early, too late or part of the next attempt are left out" {
  nothing = Shutdown { requested: none, pumps: [], valves: [], valves_left_open: ["A-V1", "A-V2"] }
  expect shutdown_with("09:30 A stop; 09:59 P1 stop; 10:16 A-V1 close") == nothing
  expect shutdown_with("10:02 A start; 10:03 A stop; 10:04 P1 stop; 10:05 A-V1 close") == nothing
}

test "the stop sequence of an early restart's own run is left out" {
  restart = "09:58 A stop; 09:59 A start; 10:02 A-C start; 10:05 A-C stop; 10:06 A-V1 close"
  shutdown = shutdown_with("{restart}; 10:06 P1 stop")
  expect shutdown.valves.is_empty() and shutdown.pumps.is_empty()
}

test "a closing that a restart leaves to the stop is listed, and the restart's own isn't" {
  requested = each("10:01 A start", "09:58 A stop; 09:59 A start")
  script = "{requested}; 10:02 A-V1 close; 10:03 A-V1 open; 10:04 A-V1 close"
  expect shutdown_with(script).valves == log("10:02 A-V1 close")
}

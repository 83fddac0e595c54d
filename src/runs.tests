import ./fixtures { at, log, small_plant, span }
import ./ties

// Chiller A's runs, in logs that go from 06:00 to noon.
fn runs_in(script: Str) -> List<Run> {
  events = ties.settle(log(script), 15m)
  chiller = small_plant().chillers[0]
  attempts = attempts.assemble(chiller, events, 15m, at("12:00"))
  assemble(chiller.valves, events, attempts, 15m, span("06:00", "12:00")).runs
}

fn only_run(script: Str) -> Run {
  [run] = runs_in(script) else panic("expected one run")
  run
}

test "a run goes from its attempt's compressor start to the stop" {
  expect only_run("08:00 A start; 09:00 A start; 09:05 A-C start; 10:00 A-C stop") == Run {
    span: span("09:05", "10:00"),
    sure: span("09:05", "10:00"),
    opening: :started(1),
    ending: :stopped,
  }

  expect only_run("09:00 A-C start; 10:00 A-C running").sure.has(at("12:00"))
}

test "a trip and a stop are one ending, whichever is logged first" {
  run = only_run(
    "09:00 A-C start; " + each(
      "10:00 A trip; 10:00:02 A-C stop",
      "10:00 A-C stop; 10:00:02 A trip",
      "10:00 A-C trip; 10:10 A-C trip; 10:15 A-C stop",
    )
  )
  expect run.ending == :tripped
  expect run.span == span("09:00", "10:00")
}

test "a trip during an attempt isn't a run, and doesn't change the run before" {
  expect runs_in("09:00 A start; 09:05 A-C trip; 09:20 A-C stop").is_empty()
  expect runs_in("09:00 A start; 09:20 A-C trip").is_empty()
  again = "{each("09:00", "09:02")} A start; 09:05 A trip"
  expect only_run("08:00 A-C start; 09:00 A-C stop; {again}").ending == :stopped
}

test "a stop that is logged just before an attempt's trip is part of that trip" {
  expect runs_in("09:00 A start; 09:05 A-C stop; 09:05:02 A trip").is_empty()
}

test "a run is stopping from its first request, but one with no start only from its last" {
  requests = "10:00 A stop; 10:01 A start; 10:02 A stop; 10:03 A-C stop"
  expect only_run("09:00 A-C start; {requests}").stop_request == at("10:00")
  unlogged = only_run(requests)
  expect (unlogged.stop_request, unlogged.span) == (at("10:02"), span("10:01", "10:03"))
}

test "a stop or a trip that comes too long after a trip shows another run" {
  runs = runs_in("09:00 A-C start; 10:00 A-C trip; 11:00 A-C trip; 11:30 A-C stop")
  expect runs.map(run => run.span)
    == [span("09:00", "10:00"), span("10:00", "11:00"), span("11:00", "11:30")]
  expect only_run("09:00 A start; 09:05 A-C trip; 10:00 A-C stop").span == span("09:00", "10:00")
}

test "a run whose stop is missing is never sure" {
  runs = runs_in("09:00 A-C start; 10:00 A-C start; 11:00 A-C stop")
  expect runs.map(run => run.span) == [span("09:00", "10:00"), span("10:00", "11:00")]
  expect runs[0].ending == :unlogged and runs[0].sure.length() == 0s
}

test "a run whose start is missing may go back to when it was last known to be off" {
  expect only_run("09:00 A-C trip") == Run {
    span: span("06:00", "09:00"),
    sure: span("09:00", "09:00"),
    opening: :unlogged,
    ending: :tripped,
  }

  expect runs_in("07:00 A-C start; 08:00 A-C stop; 09:00 A-C stop")[1].span
    == span("08:00", "09:00")
  found = only_run("07:00 A-C running; 08:00 A-C stop")
  expect (found.span, found.sure) == (span("06:00", "08:00"), span("07:00", "08:00"))
}

test "a stop with no start shows a run, however soon it comes after a stop or an attempt" {
  expect only_run("09:00 A start; 09:10 A stop; 09:11 A-C stop").span == span("09:00", "09:11")
  expect only_run("09:00 A start; 09:25 A-C stop").span == span("09:00", "09:25")
  expect runs_in("08:00 A-C start; 09:00 A-C stop; 09:10 A-C stop")[1].span
    == span("09:00", "09:10")
}

test "a run isn't sure after one of its valves has closed" {
  expect only_run("09:00 A-C start; 10:00 A-V1 close; 10:15 A-C stop").sure
    == span("09:00", "10:00")
}

test "a stop that is missing may have come a whole sequence before its valve closed" {
  expect only_run("09:00 A-C start; 10:00 A-V1 close; " + each("", "10:15:01 A-C stop")).sure
    == span("09:00", "09:45")
}

test "a run isn't sure after a stop request, unless its stop follows" {
  requested = "09:00 A-C start; 10:00 A stop"
  expect only_run("{requested}; {each("", "10:05 A start")}; 10:15 A-C stop").sure
    == span("09:00", "10:15")
  rest = each(
    "",
    "10:03 A-V1 close",
    "10:15:01 A-C stop",
    "10:05 A start; 10:15:01 A-C stop",
    "10:05 A start; 10:10 A-C trip",
    "10:05 A start; 10:06 A-V1 open; 10:10 A-C stop",
  )
  expect only_run("{requested}; {rest}").sure == span("09:00", "10:00")
}

test "a restart that is requested early changes nothing else about the stop" {
  run = only_run("09:00 A-C start; 10:00 A stop; 10:01 A-V1 close; 10:02 A start; 10:03 A-C stop")
  expect run.sure == span("09:00", "10:01")
  expect only_run("10:00 A stop; 10:01 A start; 10:02 A-C stop").span == span("06:00", "10:02")
  tripped = only_run("09:00 A-C start; 10:00 A stop; 10:01 A start; 10:02 A trip; 10:03 A-C stop")
  expect (tripped.sure, tripped.ending) == (span("09:00", "10:02"), :tripped)
}

test "a stop still shows the restart's own run if it is too late, or the last stop was logged" {
  (ending, stop) = each(("A trip", "10:15:01"), ("A stop; 10:00 A-C stop", "10:10:00"))
  expect runs_in("09:00 A-C start; 10:00 {ending}; 10:01 A start; {stop} A-C stop")[1].span
    == span("10:01", stop)
}

test "a run that is started again is never sure, if nothing shows when it stopped" {
  again = each(
    "09:15:01 A-V2 open",
    "09:05 A-V1 open",
    "11:00 A start; 11:10 A stop",
    "11:00 A start; 11:10 A-V1 close",
  )
  expect only_run("08:59 A-V1 open; 09:00 A-C start; {again}").sure.length() == 0s
  expect only_run("09:00 A-C start; 10:00 A-V1 open; 10:00 A-C stop").sure.length() == 0s
}

test "a repeated request, or a valve that is logged a little late, isn't a lost stop" {
  harmless = each("10:00 A start", "09:15 A-V2 open")
  expect only_run("08:59 A-V1 open; 09:00 A-C start; {harmless}; 10:59 A stop; 11:00 A-C stop").sure
    == span("09:00", "11:00")
}

test "a valve that was only taken to be open may still log its first opening late" {
  script = "07:00 A-C running; 08:00 A trip; 09:00 A-C start; 09:05 A-V1 open; 11:00 A-C stop"
  expect runs_in(script)[1].sure == span("09:00", "11:00")
}

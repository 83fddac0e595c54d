import ./fixtures { entries_in, headlines_in }

test "a stop shows the length of the run and its sequence" {
  entry =
    entries_in("08:55 A-C start; 09:59 A stop; 10:00 A-C stop; 10:02 P1 stop; 10:03 A-V1 close")[1]
  expect entry.headline == "stop after 1h05m"
  expect entry.details
    == ["requested 09:59:00, P1 off 10:02:00, A-V1 closed 10:03:00, A-V2 not seen closing"]
  expect headlines_in("09:00 A-C start; 09:00:40 A trip")[1] == "TRIP after 40s"
}

test "what the logs leave in doubt is pointed out" {
  expect headlines_in("08:00 P1 start; 09:00 A-C stop; 10:00 A-C trip") == [
    "gap in the logs: no start, so it may have run since the logs began",
    "stop",
    "gap in the logs: no start, so it may have run since 09:00:00",
    "TRIP",
  ]
  expect headlines_in("08:00 A-C start; 09:00 A-C start")
    .has("gap in the logs: no stop for the run from 08:00:00")
  expect headlines_in("08:00 A-C running; 09:00 A-V1 close; 09:01 A-C stop")
    == ["found running", "a valve closed with the compressor on, so it may not be cooling", "stop"]
}

test "an attempt isn't called failed for want of a start that may have been lost" {
  lost =
    each("09:00 A-C stop", "12:00 A-C stop", "12:00 A-C running", "09:10 A stop; 09:11 A-C stop")
  expect headlines_in("09:00 A start; {lost}; 13:00 P1 start")[0]
    == "gap in the logs: an attempt with no compressor start"
  expect entries_in("07:00 A-C start; 08:00 A stop; 09:00 A start; 09:00 A-C stop; 13:00 P1 start")
    .all(entry => entry.topic is not :failed_start)
  expect entries_in("09:00 A start; 09:10 A stop; 12:00 A-C stop")[0].topic == :failed_start
  expect entries_in("09:00 A start; 10:00 A start; 10:01 A-C start")[0].topic == :failed_start
}

test "a sign of a lost stop is pointed out, with the time from which the run is in doubt" {
  (row, missing, since) = each(
    ("09:00 A stop", "no stop after its stop request", "09:00:00"),
    ("09:00 A-V1 close", "no stop before A-V1 closed", "08:45:00"),
    ("09:00 A-V1 open", "no stop before A-V1 opened again", "08:00:00"),
  )
  expect headlines_in("08:00 A-C running; {row}")
    == ["found running", "gap in the logs: {missing}, so it may have been off since {since}"]
}

test "a running chiller that stops and starts at one time is restarted" {
  expect headlines_in("08:00 A-C running; 09:00 A-C trip; 09:00 A-C start; 12:00 A-C stop") == [
    "found running",
    "TRIP",
    "start: replacement, took over from A (tripped 09:00:00)",
    "stop after 3h00m",
  ]

  requested = "{each("08:59", "09:00")} A stop; 09:00 A-C stop; 09:00 A start; 09:00 A-C start"
  expect headlines_in("08:00 A-C running; {requested}; 12:00 A-C stop")
    == ["found running", "stop", "start: undecided", "stop after 3h00m"]
}

test "a restart that is requested as the chiller trips is an attempt of its own" {
  entries = entries_in("08:00 A-C running; 09:00 A-C trip; 09:00 A start; 09:20 A-V1 close")
  expect entries.map(entry => entry.topic) == [:other, :trip, :failed_start]
  expect entries_in(
    "08:00 A-C running; 09:00 A trip; 09:00 A start; 09:05 A stop; 09:06 A-V1 close"
  )
      .filter(entry => entry.topic is :trip)
      .map(entry => entry.details[0])
    == ["A-V1 not seen closing, A-V2 not seen closing"]
}

test "an early restart whose start may have been lost isn't called failed" {
  script = "08:00 A-C start; 09:00 A stop; 09:01 A start; 09:02 A-C stop; 12:00 A-C stop"
  expect headlines_in(script)[1..] == [
    "gap in the logs: an attempt with no compressor start",
    "stop after 1h02m",
    "gap in the logs: no start, so it may have run since 09:02:00",
    "stop",
  ]
}

test "a valve or a pump that goes off and on at one time is left on" {
  reopened = "07:59 A-V1 open; 08:00 A-C start; 09:00 A-C stop; 09:03 A-V1 close; 09:03 A-V1 open"
  expect entries_in("{reopened}; 09:05 A-C start").all(entry => entry.topic is not :failed_start)
  (again, stall) = each(("start", "the compressor"), ("running", "the pumps"))
  pump = "08:00 P1 running; 08:30 P1 trip; 08:30 P1 {again}"
  expect headlines_in("{pump}; 09:00 A-V1 open; 09:01 A-V2 open; 09:10 A stop")[0].contains(stall)
}

// The headline and the evidence of B's start, with A running beside it.
fn start_of_b(script: Str, demand: Str, capacity: Str? = none) -> (Text, Text) {
  entries = entries_in("08:00 A-C running; 09:00 B-C start; {script}", demand, capacity)
  entry = entries.first_where(each => each.chiller == "B") else panic("B started")
  (entry.headline, entry.details[1])
}

test "a start shows its verdict and the evidence" {
  expect start_of_b("10:00 B-C stop", "08:00 900")
    == (
      "start: UNNECESSARY, short run of 1h00m",
      "the others had enough throughout, with least to spare at 09:00:00: demand 900 TR, capacity 1000 TR",
    )
  expect start_of_b("10:01 B-C stop", "08:00 900; 09:30 1200")
    == ("start: needed", "the others fell short at 09:30:00: demand 1200 TR, capacity 1000 TR")
  expect start_of_b("", "") == ("start: undecided", "there is no demand reading for 09:00:00")
}

test "a start names the chiller that it took over from" {
  expect start_of_b("08:55 A trip", "").0
    == "start: replacement, took over from A (tripped 08:55:00)"
  expect start_of_b("09:05 A-C stop", "").0 == "start: swap, took over from A (stopped 09:05:00)"
  expect start_of_b("09:05 A trip", "08:00 900").0
    == "start: replacement, stood in for A (tripped 09:05:00)"
}

test "a start stands in for the trip that is missing when the others fall short" {
  made_up = "08:00 C-C running; 09:05 C trip; 09:06 C-C start; 09:30 A trip"
  expect start_of_b(made_up, "08:00 900; 09:30 1500").0
    == "start: replacement, stood in for A (tripped 09:30:00)"
}

test "a chiller in doubt counts toward a shortfall's capacity, and not toward cover" {
  in_doubt = "10:00 B-C stop; 12:00 D-C stop"
  expect start_of_b(in_doubt, "08:00 900").1.ends_with("demand 900 TR, capacity 1000 TR")
  expect start_of_b(in_doubt, "08:00 3001").1
    == "the others fell short at 09:00:00: demand 3001 TR, capacity 3000 TR"
  expect start_of_b("{in_doubt}; 09:30 A trip", "08:00 2500").1
    == "the logs leave in doubt what was running at 09:00:00"
  expect start_of_b("{in_doubt}; 08:00 C-C running; 08:55 C-C stop; 09:30 A trip", "08:00 2500").1
    == "the others only fell short because of a trip, at 09:30:00: demand 2500 TR, capacity 2000 TR"
}

test "a start that would stand in names the first gap that the trips don't explain" {
  script = "08:00 C-C running; 09:05 A trip; 11:00 B-C stop"
  expect start_of_b(script, "08:00 1500", "10:00 C blank")
    == ("start: undecided", "the capacity of C isn't known at 10:00:00")
  expect start_of_b("{script}; 10:30 B-V1 close", "08:00 1500; 10:45 2001")
    == ("start: undecided", "the logs leave in doubt what was running at 10:45:00")
  expect start_of_b(script, "08:00 1500; 10:00 1000", "10:00 C blank").0
    == "start: replacement, stood in for A (tripped 09:05:00)"
}

test "a start that took over keeps its evidence, whatever gap comes later" {
  (ending, verdict) = each(("trip", "replacement"), ("stop", "swap"))
  script = "08:00 C-C running; 08:55 C-C {ending}; 09:05 A trip; 11:00 B-C stop"
  (headline, evidence) = start_of_b(script, "08:00 900; 10:00,")
  expect headline.starts_with("start: {verdict}, took over from C")
  expect evidence.starts_with("the others only fell short because of a trip, at 09:05:00")
}

test "evidence adds the ratings of the chillers that it counts, if they delivered less" {
  in_doubt = "10:00 B-C stop; 12:00 D-C stop"
  expect start_of_b(in_doubt, "08:00 900", "08:00 A 950; 08:00 D 1500").1
    .ends_with("demand 900 TR, capacity 950 TR (rated 1000 TR)")
  expect start_of_b(in_doubt, "08:00 900", "08:00 B 1; 08:00 C 1; 08:00 D 1500").1
    .ends_with("demand 900 TR, capacity 1000 TR")
  expect start_of_b(in_doubt, "08:00 2501", "08:00 A blank; 08:00 D 1500").1
    == "the others fell short at 09:00:00: demand 2501 TR, capacity 2500 TR (rated 3000 TR)"
  expect start_of_b("10:00 B-C stop", "08:00 1", "09:30 A 0").1
    == "the others fell short at 09:30:00: demand 1 TR, capacity 0 TR (rated 1000 TR)"
}

test "evidence names the first other chiller that is known to be running with a blank" {
  script = "08:00 C-C running; 10:00 B-C stop"
  expect start_of_b(script, "08:00 1500", "09:10 C blank; 09:10 A blank").1
    == "the capacity of A isn't known at 09:10:00"
  expect start_of_b(script, "08:00 1500", "08:00 B blank; 09:10 C blank; 09:20 A blank").1
    == "the capacity of C isn't known at 09:10:00"
  expect start_of_b(script, "09:30 1500", "08:00 A blank").1
    == "there is no demand reading for 09:00:00"
}

test "a blank isn't named for a chiller that is off, in doubt, or left out as unnecessary" {
  script = "10:00 B-C stop; 12:00 D-C stop" + each("", "; 09:00 C-C start; 09:30 C-C stop")
  expect start_of_b(script, "08:00 1500", "08:00 C blank; 08:00 D blank").1
    == "the logs leave in doubt what was running at 09:00:00"
}

test "only a valve with no row is open because its chiller was found running" {
  (rows, steps) = each(
    ("09:01 A-V1 close", "A-V2 already open"),
    ("07:00 A-V1 close", "A-V2 already open"),
    ("10:01 A-V1 open", "A-V1 open 10:01:00, A-V2 already open"),
  )
  restart = "09:00 A trip; 10:00 A start; 10:05 A stop; {rows}"
  expect entries_in("08:00 A-C running; {restart}").last()?.details[0]
    == "requested, {steps}, canceled 10:05:00"
  expect entries_in("08:00 A-C start; {restart}").last()?.details[0].contains("already") == false
}

test "a failed start says where it stalled" {
  (pumps, stall) = each(
    ("09:03 P3 start", "the pumps: P1 or P2 didn't start"),
    ("09:03 P1 start; 09:04 P1 trip", "the pumps: P1 tripped"),
    ("09:03 P1 start", "the compressor: it didn't start"),
  )
  expect headlines_in("09:00 A-V1 open; 09:01 A-V2 open; {pumps}; 09:10 A stop")
    == ["FAILED START, stalled at {stall}"]
}

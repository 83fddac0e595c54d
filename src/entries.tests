import ./fixtures { log, readings, small_plant }

fn entries_in(script: Str) -> List<Entry> {
  of(review.of(small_plant(), log(script), readings(""), review.Settings {}))
}

fn headlines_in(script: Str) -> List<Text> { entries_in(script).map(entry => entry.headline) }

test "a stop shows the length of the run and its sequence" {
  entry =
    entries_in("08:55 A-C start; 09:59 A stop; 10:00 A-C stop; 10:02 P1 stop; 10:03 A-V1 close")[1]
  expect entry.headline == "stop after 1h05m"
  expect entry.details
    == ["requested 09:59:00, P1 off 10:02:00, A-V1 closed 10:03:00, A-V2 not seen closing"]
  expect headlines_in("09:00 A-C start; 09:00:40 A trip")[1] == "TRIP after 40s"
}

test "what the logs leave in doubt is pointed out" {
  expect headlines_in("08:00 P1 start; 09:00 A-C stop; 10:00 A-C trip") == [
    "gap in the logs: no start, so it may have run since the logs began",
    "stop",
    "gap in the logs: no start, so it may have run since 09:00:00",
    "TRIP",
  ]
  expect headlines_in("08:00 A-C start; 09:00 A-C start")
    .has("gap in the logs: no stop for the run from 08:00:00")
  expect headlines_in("08:00 A-C running; 09:00 A-V1 close")
    == ["found running", "a valve closed with the compressor on, so it may not be cooling"]
}

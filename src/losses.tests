// These are the two examples beside `Measure`. The demand peaks at noon, and D's start only stands
// in for a trip if enough is missing then.
import ./fixtures { reviewed }
import ./verdicts { Verdict }

fn verdict_of_d(script: Str, peak: Int) -> Verdict {
  log = "00:00 A-C running; 00:00 B-C running; 01:00 D-C start; 20:00 D-C stop; {script}"
  reviewed(log, "00:00 800; 12:00 {peak}; 13:00 800").judgments[0].verdict
}

const a_replaces_b = "02:00 A trip; 04:00 B trip; 04:05 A-C start"

test "a chiller that comes back as another's replacement leaves one chiller missing" {
  expect verdict_of_d(a_replaces_b, peak: 2000) == :replacement
  expect verdict_of_d(a_replaces_b, peak: 2001) == :needed
}

test "nothing is missing once both are back, though the first trip is still owed" {
  expect verdict_of_d("{a_replaces_b}; 06:00 B-C start", peak: 2001) == :needed
}

test "nothing is missing if a spare had made up the first trip, though the second chiller is out" {
  expect verdict_of_d("{a_replaces_b}; 02:05 C-C start", peak: 2001) == :needed
}

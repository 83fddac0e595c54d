// Draws pairs of attempts, and checks which of them are shown as one failed start with a slow
// valve.
import random
import ./entries
import ./fates { Fate }
import ./fixtures { at, clock, entries_in, limit, reviewed, valves_of_a }

const first_began = 9 * 60

// The first attempt begins at 09:00 and fails, and a valve begins the second. Returns whether
// that valve was just slow, after checking how the two are shown.
fn expect_pair(edit rng: random.Rng) -> Bool {
  is_requested = rng.below(5) > 0
  on_time = rng.sample(valves_of_a, if is_requested { [0, 0, 1, 1, 2][rng.below(5)] } else { 1 })
  first_fate = [Fate.times_out, :is_canceled, :trips][rng.below(3)]
  failed = first_began + if first_fate is :times_out { limit } else { rng.between(1, limit) }
  var script = "13:00 P1 start; {first_fate.row(failed)}"
  if is_requested { script.add("; 09:00 A start") }
  for valve in on_time { script.add("; 09:00 {valve} open") }

  // A valve that was on time has to close before it can open again.
  began = failed + [2, 5, limit, limit + 1][rng.below(4)]
  for valve in on_time { script.add("; {clock(failed + 1)} {valve} close") }
  var openings = Map<Text, Int>()
  for valve in rng.sample(valves_of_a, rng.between(1, 2)) {
    openings[valve] = if openings.is_empty() { began } else { began + rng.below(3) }
  }

  for valve, minute in openings { script.add("; {clock(minute)} {valve} open") }
  ended = began + rng.between(2, limit)
  has_request = rng.below(5) == 0
  if has_request {
    script.add("; {clock([began, began + 1, ended][rng.below(3)])} A start")
  }

  fate = Fate.all[rng.below(Fate.all.size)]
  script.add("; {fate.row(ended)}")

  lacked = valves_of_a.filter(valve => not on_time.has(valve))
  does_fail = fate is :times_out | :is_canceled | :trips
  is_slow = is_requested
    and began <= failed + limit
    and lacked.any(valve => openings.get(valve) == began)
    and does_fail
    and not has_request
  late = lacked.filter_map(valve => {
    if is_slow {
      some("{valve} opened late {clock(try openings.get(valve))}:00")
    } else {
      none
    }
  })

  shown = entries_in(script).filter(entry => entry.at < at("12:00"))
  failures: List<Bool> = if is_slow { [true] } else { [true, does_fail] }
  expect (script, shown.map(entry => entry.topic is :failed_start)) == (script, failures)
  steps = shown[0].details[0]
  expect (script, steps.count("late"), steps.ends_with(late.join(", ")))
    == (script, late.size, true)
  is_slow
}

test "a slow valve shows as one failed start, and any other second attempt is listed" (seed: u64) {
  var rng = random.new(seed)
  for _ in 0..20 { _ = expect_pair(edit rng) }
}

test "the random pairs have both slow valves and real second attempts" {
  var rng = random.new(0)
  expect 20 <= List.filled_by(200, _ => expect_pair(edit rng)).count(is_slow => is_slow) <= 100
}

test "a late valve's attempt still keeps a trip open" {
  script = """
    08:00 B-C running; 08:00 C-C running; 09:00 C trip; 09:10 A start; 09:20 A stop
    09:30 A-V1 open; 09:40 A-V1 close
    """
  (start, verdict) = each(("10:39", "replacement"), ("10:40", "undecided"))
  day = reviewed("{script}; {start} D-C start", "08:00 900")
  expect entries.of(day, 1h).count(entry => entry.topic is :failed_start) == 1
  expect day.judgments[0].verdict.name == verdict
}

test "a valve that opens late on the next day shows its date" {
  next_day = "2026-07-15 00:01 A-V2 open; 2026-07-15 00:05 A-V2 close"
  expect entries_in("23:50 A start; 23:58 A stop; {next_day}").flat_map(entry => entry.details)
    == ["requested, canceled 23:58:00, A-V2 opened late 2026-07-15 00:01:00"]
}

// Draws restarts that are requested before the last stop has finished. No row is missing, so the
// review has to show just what happened.
import random
import ./attempts { Progress }
import ./entries
import ./fates { Fate }
import ./fixtures { at, clock, limit, reviewed, valves_of_a }
import ./review { Review }

const ten = 10 * 60  // Chiller A's stop sequence begins at 10:00.
const deadline = ten + limit

fn draw_fate(edit rng: random.Rng) -> Fate {
  [Fate.starts, :trips, :is_canceled, :times_out][rng.below(4)]
}

// B makes a short run at 08:30, which A could have covered if it was running.
fn beside_short_run(script: Str) -> Review {
  log = "06:00 P1 running; 08:30 B-C start; 09:00 B-C stop; {script}; 13:00 P1 stop"
  reviewed(log, "06:00 800")
}

fn gaps_in(review: Review) -> List<Text> {
  entries.of(review, 1h).map(entry => entry.headline).filter(line => line.starts_with("gap"))
}

fn expect_late_stop(edit rng: random.Rng) {
  before = [
    "08:00 A-C start",
    "08:00 A-C running",
    "08:00 A-C start; 08:01 A start",
    "09:55 A start",  // An attempt, which can only trip.
  ][rng.below(4)]
  was_running = before.starts_with("08:00")
  did_trip = not was_running or rng.below(2) == 0
  began = rng.between(ten + 1, deadline)
  stopped = [began, rng.between(began, deadline), deadline][rng.below(3)]

  // Only the compressor's start has to wait for its stop, which may be logged at the same time.
  fate = draw_fate(edit rng)
  is_early = fate is :is_canceled and rng.below(2) == 0
  least = if is_early {
    began
  } else if fate is :starts and was_running {
    stopped
  } else {
    stopped + 1
  }

  ended = max([least, rng.between(least, began + limit)][rng.below(2)], began + 1)
  var script = """
    {before}; 10:00 A {if did_trip { "trip" } else { "stop" }}; {clock(began)} A start
    {clock(stopped)} A-C stop; {fate.row(ended)}
    """

  var ends = List<(Moment, Bool)>()
  if was_running {
    ends.push((at(clock(if did_trip { ten } else { stopped })), did_trip))
  }

  if fate is :starts {
    script.add("; 12:00 A-C stop")
    ends.push((at("12:00"), false))
  }

  review = beside_short_run(script)
  history = review.histories[0]
  expect (script, gaps_in(review)) == (script, [])
  expect (script, history.runs.map(run => (run.sure.until, run.ending is :tripped)))
    == (script, ends)
  expect (script, history.attempts.last()?.began, history.attempts.last()?.outcome)
    == (script, at(clock(began)), fate.outcome(began, ended))
  expect review.judgments.any(each => each.verdict is :unnecessary) == was_running
}

test "a compressor's stop belongs to its trip or stop request, whenever the restart is requested" (
  seed: u64,
) {
  var rng = random.new(seed)
  for _ in 0..20 { expect_late_stop(edit rng) }
}

const opened = "07:59 A-V1 open; 07:59 A-V2 open; 08:00 A-C start"

// Each of these leaves A's valves open, and ends at 10:00.
const first_sequences = [
  "08:00 A-C running; 10:00 A-C trip",
  "{opened}; 10:00 A-C trip",
  "{opened}; 10:00 A-C stop",
  "{opened}; 09:58 A stop; 10:00 A-C stop",
  "09:50 A start; 09:51 A-V1 open; 09:51 A-V2 open; 10:00 A stop",
  "09:50 A start; 09:51 A-V1 open; 09:51 A-V2 open; 10:00 A trip",
  "09:45 A start; 09:51 A-V1 open; 09:51 A-V2 open",
]

// The valves close for the first sequence, before or after the request. One reopens, and the other
// does unless it sticks.
fn expect_late_closings(edit rng: random.Rng) {
  first = rng.below(first_sequences.size)
  was_running = first < 4
  began = rng.between(if was_running { ten } else { ten + 1 }, deadline)
  fate = draw_fate(edit rng)
  stuck = if fate is :starts { none } else { valves_of_a.get(rng.below(4)) }
  var script = "{first_sequences[first]}; {clock(began)} A start", ready = began
  var closings = List<Text>(), steps = List<Progress>()
  for valve in valves_of_a {
    closed = rng.between(ten, deadline - if valve == stuck { 1 } else { 0 })
    closings.push("{valve} closed {clock(closed)}:00")
    script.add("; {clock(closed)} {valve} close")
    if valve == stuck {
      steps.push(:waiting)
      ready = max(ready, closed + 1)
      continue
    }

    // At the first sequence's own time, an opening would read as part of that.
    reopened = min(max(max(began, closed) + rng.below(3), ten + 1), began + limit)
    script.add("; {clock(reopened)} {valve} open")
    steps.push(:done(valve, at(clock(reopened))))
    ready = max(ready, reopened)
  }

  ended = rng.between(ready, began + limit)
  script.add("; {fate.row(ended)}")
  if fate is :starts { script.add("; 12:00 A-C stop") }
  review = beside_short_run(script)
  [restart] = review.histories[0].attempts.filter(attempt => attempt.began >= at("10:00"))
    else panic("expected one restart in {script}")
  expect (script, restart.first_request, restart.outcome)
    == (script, at(clock(began)), fate.outcome(began, ended))
  expect (script, restart.valves.map(step => step.progress)) == (script, steps)
  expect gaps_in(review).is_empty()
  if was_running {
    stop = entries.of(review, 1h).first_where(entry => {
      entry.at == at("10:00") and ["TRIP", "stop"].any(word => entry.headline.starts_with(word))
    })

    expect (script, stop?.details[0].ends_with(closings.join(", "))) == (script, true)
  }
}

test "valves that were still to close belong to the last sequence, and the restart reopens them" (
  seed: u64,
) {
  var rng = random.new(seed)
  for _ in 0..20 { expect_late_closings(edit rng) }
}

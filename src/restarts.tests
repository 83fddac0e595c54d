// Draws restarts that are requested before the last stop has finished. No row is missing, so the
// review has to show just what happened.
import random
import ./attempts { Outcome }
import ./entries
import ./fixtures { at, log, readings, small_plant }
import ./review { Review }

const limit = 15

// Minutes are counted from 10:00, when chiller A's stop sequence begins.
fn clock(minute: Int) -> Text { "10:{minute.zero_pad(2)}" }

type Fate = starts | trips | is_canceled | times_out

// The rows that end an attempt in this minute, and its outcome.
fn ending(fate: Fate, began: Int, minute: Int) -> (Text, Outcome) {
  ended = at(clock(minute))
  match fate {
    :starts => ("{clock(minute)} A-C start; 12:00 A-C stop", :started(ended))
    :trips => ("{clock(minute)} A trip", :failed(ended, :tripped))
    :is_canceled => ("{clock(minute)} A stop", :failed(ended, :canceled))
    :times_out => ("", :failed(at(clock(began + limit)), :timed_out))
  }
}

// B makes a short run at 08:30, which A could have covered if it was running.
fn reviewed(script: Str) -> Review {
  events = log("06:00 P1 running; 08:30 B-C start; 09:00 B-C stop; {script}; 13:00 P1 stop")
  review.of(small_plant(), events, readings("06:00 800"), review.Settings {})
}

fn gaps_in(review: Review) -> List<Text> {
  entries.of(review, 1h).map(entry => entry.headline).filter(line => line.starts_with("gap"))
}

fn expect_late_stop(edit rng: random.Rng) {
  before = [
    "08:00 A-C start",
    "08:00 A-C running",
    "08:00 A-C start; 08:01 A start",
    "09:55 A start",  // An attempt, which can only trip.
  ][rng.below(4)]
  was_running = before.starts_with("08:00")
  did_trip = not was_running or rng.below(2) == 0
  began = rng.between(1, limit)
  stopped = [began, rng.between(began, limit), limit][rng.below(3)]

  // Only the compressor's start has to wait for its stop, which may be logged at the same time.
  fate = Fate.all[rng.below(Fate.all.size)]
  is_early = fate is :is_canceled and rng.below(2) == 0
  least = if is_early {
    began
  } else if fate is :starts and was_running {
    stopped
  } else {
    stopped + 1
  }

  ended = [least, rng.between(least, began + limit)][rng.below(2)]
  (last_rows, outcome) = ending(fate, began, max(ended, began + 1))
  script = """
    {before}; 10:00 A {if did_trip { "trip" } else { "stop" }}; {clock(began)} A start
    {clock(stopped)} A-C stop; {last_rows}
    """

  var ends = List<(Moment, Bool)>()
  if was_running {
    ends.push((at(clock(if did_trip { 0 } else { stopped })), did_trip))
  }

  if fate is :starts { ends.push((at("12:00"), false)) }

  review = reviewed(script)
  history = review.histories[0]
  expect (script, gaps_in(review)) == (script, [])
  expect (script, history.runs.map(run => (run.sure.until, run.ending is :tripped)))
    == (script, ends)
  expect (script, history.attempts.last()?.began, history.attempts.last()?.outcome)
    == (script, at(clock(began)), outcome)
  expect review.judgments.any(each => each.verdict is :unnecessary) == was_running
}

test "a compressor's stop belongs to its trip or stop request, whenever the restart is requested" (
  seed: u64,
) {
  var rng = random.new(seed)
  for _ in 0..20 { expect_late_stop(edit rng) }
}

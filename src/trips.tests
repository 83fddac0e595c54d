// Checks every verdict of a whole day against a model that follows README.md and NOTES.md minute by
// minute. The model works from what really happened, and calls none of the program's code.
import random
import ./days { Day, Figure, Story, TrueRun, ratings, last_minute }
import ./fixtures { minute_of, recovery, reviewed }
import ./verdicts { Verdict }

const swap_window = 15

data ModelTrip {
  run: TrueRun,
  tons: Int,
  calm_minutes: Int = 0,
  written_off: Int? = none,
  made_up: List<(Int, Int)> = [],    // The minute in which a compressor came on, and its tons.
  by_others: List<(Int, Int)> = [],  // Those of chillers that weren't coming back from a trip.
}

fn ModelTrip.owed(self, minute: Int) -> Int {
  @tons - @made_up.sum(((from, tons)) => if from <= minute { tons } else { 0 })
}

fn is_soon_stopped(run: TrueRun) -> Bool { not run.did_trip and run.until - run.from < recovery }

// The run with which the tripped chiller came back.
fn ModelTrip.back(self, story: Story) -> TrueRun? {
  story.runs.first_where(other => {
    other.chiller == @run.chiller and @run.from < other.from and not is_soon_stopped(other)
  })
}

data Model {
  trips: List<ModelTrip> = [],
  replacements: List<TrueRun> = [],
  covering_others: List<TrueRun> = [],  // Those that replaced another chiller.
}

fn model_of(story: Story) -> Model {
  var model = Model {}
  starts = story.starts()
  for minute in 0..last_minute {
    for run in story.runs {
      if run.did_trip and run.until == minute {
        figure = story.day.figure_at(run.chiller, minute - 1) else 0
        model.trips.push(ModelTrip {
          run,
          tons: if figure == 0 { ratings[run.chiller] } else { figure },
        })
      }
    }

    for run in starts {
      if run.began == minute { model.take_up_trips(story, run, minute) }
    }

    is_calm = not story.attempts.any(attempt => attempt.began <= minute < attempt.ended)
      and story.day.demand_at(minute) is some(tons)
      and tons <= story.delivered(minute, [])
    for edit trip in model.trips {
      if story.attempts.any(attempt => attempt.began == minute) { trip.calm_minutes = 0 }
      trip.calm_minutes = if is_calm { trip.calm_minutes + 1 } else { 0 }
      if trip.calm_minutes == recovery { trip.written_off = trip.written_off else (minute + 1) }
    }
  }

  model
}

fn Model.take_up_trips(edit self, story: Story, run: TrueRun, began: Int) {
  var spare = story.day.figure_at(run.chiller, run.from) else 0
  is_comeback = @trips.any(trip => trip.back(story) == run)
  for is_own in [true, false] {
    for edit trip in @trips {
      if (trip.run.chiller == run.chiller) != is_own or trip.written_off is not none { continue }
      is_back = trip.back(story) is some(back) and back.from < began
      if is_back or trip.owed(last_minute) == 0 or (spare == 0 and @replacements.has(run)) {
        continue
      }

      tons = min(spare, trip.owed(last_minute))
      spare -= tons
      @replacements.push_unique(run)
      if not is_own { @covering_others.push_unique(run) }
      if is_soon_stopped(run) { continue }
      trip.made_up.push((run.from, tons))
      if not is_comeback { trip.by_others.push((run.from, tons)) }
    }
  }
}

// The capacity that is missing during `run`, for trips that weren't written off before it began.
fn Model.missing(self, story: Story, run: TrueRun, left_out: [TrueRun], minute: Int) -> Int {
  var out = 0, owed = 0
  for trip in @trips {
    is_history = trip.written_off is some(off) and run.began is some(began) and off <= began
    if trip.run == run or minute < trip.run.until or is_history { continue }
    later = story.runs.filter(other => {
      other.chiller == trip.run.chiller and trip.run.from < other.from <= minute
    })

    back = later.first_where(other => not is_soon_stopped(other))
    is_out = not later.any(other => minute < other.until and not left_out.has(other))
      and not (back is some(other) and other.until <= minute and other != run)
    if is_out {
      out += trip.tons - trip.by_others.sum(((from, tons)) => if from <= minute { tons } else { 0 })
    }

    // Being back closes its trip, but doesn't hurry the others that make it up, or count twice.
    is_awaited = back is some(other) and @replacements.has(other) and trip.owed(last_minute) == 0
    if is_out or is_awaited or (back is some(other) and @covering_others.has(other)) {
      owed += trip.owed(minute)
    }
  }

  min(out, owed)
}

// `left_out` has the run itself, and the later starts that were unnecessary.
fn Model.verdict(self, story: Story, run: TrueRun, left_out: [TrueRun], is_swap: Bool) -> Verdict {
  if @replacements.has(run) { return :replacement }
  var is_covered = true, is_short = false, is_needed = false, is_explained = true
  for minute in run.minutes() {
    demand = story.day.demand_at(minute) else panic("a story has all its readings")
    is_covered = is_covered and demand <= story.delivered(minute, left_out)
    missing = @missing(story, run, left_out, minute)
    is_explained = is_explained and demand <= story.delivered(minute, left_out) + missing
    shortfall = demand - story.delivered(minute, left_out, is_hopeful: true)
    if shortfall <= 0 { continue }
    is_short = true
    is_needed = is_needed or shortfall > missing
  }

  if is_covered { return :unnecessary }
  if is_swap { return :swap }
  if is_needed { :needed } else if is_short and is_explained { :replacement } else { :undecided }
}

// Each start, in order, takes the earliest stop near it that is still free.
fn Model.swaps(self, story: Story) -> List<TrueRun> {
  var free = story.runs.filter(run => not run.did_trip).sorted_by(run => run.until)
  var swaps = List<TrueRun>()
  for run in story.starts() {
    if @replacements.has(run) { continue }
    began = run.began else panic("a start has an attempt")
    index = free.find_where(other => {
      other.chiller != run.chiller
        and began - swap_window <= other.until <= run.from + swap_window
        and other.from < run.from
        and other.until < run.until
    }) else continue

    free.remove(index)
    swaps.push(run)
  }

  swaps
}

fn expected_verdicts(story: Story) -> List<(Int, Int, Verdict)> {
  model = model_of(story)
  swaps = model.swaps(story)
  var expected = List<(Int, Int, Verdict)>(), unnecessary = List<TrueRun>()
  for run in reverse story.starts() {
    verdict = model.verdict(story, run, unnecessary + [run], swaps.has(run))
    if verdict is :unnecessary { unnecessary.push(run) }
    expected.push((run.from, run.chiller, verdict))
  }

  expected.reversed()
}

fn expect_model_verdicts(story: Story) {
  given = story.day.reviewed().judgments.map(each => {
    (minute_of(each.start.at), each.start.id.chiller, each.verdict)
  })

  expect given == expected_verdicts(story)
}

test "every start of a whole day gets the model's verdict" (seed: u64, has_restarts: Bool) {
  expect_model_verdicts(days.story(seed, has_restarts: has_restarts))
}

test "so does every start of a day with figures" (seed: u64, has_restarts: Bool) {
  expect_model_verdicts(days.story_with_figures(seed, has_restarts))
}

// The next four say what harm must never be done, and don't go by the model's rules.
test "however the chillers trip, no start is added demand if the demand never rose" (
  seed: u64,
  has_restarts: Bool,
) {
  judgments = days.story(seed, is_steady: true, has_restarts: has_restarts).day.reviewed().judgments
  expect judgments.filter(each => each.verdict is :needed).is_empty()
}

test "nor is one if the chillers were fouled all day" (seed: u64, has_restarts: Bool) {
  var story = days.story(seed, is_steady: true, has_restarts: has_restarts), rng = random.new(seed)
  for chiller, rating in ratings {
    story.day.figures.push(Figure { minute: 0, chiller, tons: rating - 250 * rng.below(5) })
  }

  story.day.demand = story.day.demand.map(((minute, _)) => (minute, story.delivered(0, [])))
  expect story.day.reviewed().judgments.filter(each => each.verdict is :needed).is_empty()
}

test "a start is needed for a peak that the others couldn't have met without any trips" (
  seed: u64,
) {
  story = days.story(seed, is_steady: true)
  var rng = random.new(seed)
  for index, judgment in story.day.reviewed().judgments {
    if judgment.start.role is not :extra { continue }
    run = story.starts()[index]
    peak = rng.choice(run.minutes()) else panic("a run has a minute")
    others = story.runs.filter(other => {
      other != run and other.from <= peak and (peak < other.until or other.did_trip)
    })

    most = Set.of(others.map(other => other.chiller)).keys().sum(chiller => ratings[chiller])
    demand = story.day.demand.filter(((minute, _)) => minute != peak) + [(peak, most + 1)]
    expect Day { rows: story.day.rows, demand }.reviewed().judgments[index].verdict == :needed
  }
}

// X runs all day beside three others, at a low demand. The others trip, and each time they are
// brought back to three: by a restart, by a spare, or by two that come back in either order.
fn trips_made_good(edit rng: random.Rng) -> Text {
  var running: List<Text> = ["R1", "R2", "R3"], spares: List<Text> = ["S1", "S2", "S3", "S4"]
  var script = "00:00 R1 running; 00:00 R2 running; 00:00 R3 running; 00:30 X-C start"
  for round in 0..rng.between(1, 4) {
    [first, second, third] =
      [1, 3, 5].map(hour => (5 * round + hour).zero_pad(2)) else panic("there are three")
    rng.shuffle(edit running)
    script.add("; {first}:00 {running[0]} trip")
    match rng.below(3) {
      0 => script.add("; {first}:05 {running[0]}-C start")
      1 => {
        running[0] = spares.pop() else panic("each round has a spare")
        script.add("; {first}:05 {running[0]}-C start")
      }
      else => {
        script.add("; {second}:00 {running[1]} trip")
        back = rng.sample(running[..2], 2)
        script.add("; {second}:05 {back[0]}-C start; {third}:00 {back[1]}-C start")
      }
    }
  }

  "{script}; 23:00 X-C stop"
}

test "once the others are back to their strength, no trip explains a peak above it" (seed: u64) {
  var rng = random.new(seed)
  script = trips_made_good(edit rng)
  chillers = ["X", "R1", "R2", "R3", "S1", "S2", "S3", "S4"].map(name => "{name},1000,,,{name}-C\n")
  day = reviewed(script, "00:00 800; 22:00 3001", chillers: chillers.join(""))
  expect (script, day.judgments[0].verdict) == (script, :needed)
}

test "the whole days reach every way that a trip can end" {
  trips = List.filled_by(30, seed => days.story(u64(seed))).flat_map(story => model_of(story).trips)
  expect trips.count(trip => trip.made_up.size == 1) >= 10
  expect trips.count(trip => trip.made_up.size > 1) >= 5
  expect trips.count(trip => trip.made_up.is_empty() and trip.written_off is not none) >= 5
}

import ./days { Story, TrueRun, ratings, story_with_figures }
import ./dubai
import ./fixtures { entries_in, minute_of, long_run, reviewed }
import ./timeline

// A is running at 08:00. It is rated at 1000 TR, as B and C are, and D at 2000 TR.
fn headlines(script: Str, demand: Str, capacity: Str) -> List<Text> {
  entries_in("08:00 A-C running; {script}", demand, capacity)
    .filter_map(entry => entry.headline.strip_prefix("start: ").map(rest => Text(rest)))
}

fn derated(chiller: Str, figure: Int, rating: Int = 1000) -> Text {
  "needed, only because of derating, worst {chiller} at {figure} of {rating} TR"
}

test "a start is put down to derating if the ratings would have done throughout its run" {
  expect headlines(long_run, "08:00 1000; 11:00 5000", "10:00 A 900") == [derated("A", 900)]
  expect headlines(long_run, "08:00 1000; 10:59:59 1001", "10:00 A 900") == ["needed"]
  expect headlines("09:00 B-C start; 09:00 B-C trip", "08:00 1000", "09:00 A 0")
    == ["{derated("A", 0)}, short run of 0s"]
  expect headlines("09:00 B-C start; 09:00 B-C trip", "08:00 1001", "09:00 A 0")
    == ["needed, short run of 0s"]
}

test "it takes a logged end, every reading, and others that are known to be running" {
  expect headlines("09:00 B-C start; 11:00 P1 stop", "08:00 1000", "08:00 A 900") == ["needed"]
  expect headlines(long_run, "09:00:01 1000", "08:00 A 900") == ["needed"]
  expect headlines("{long_run}; 10:30 A stop", "08:00 1000", "08:00 A 900") == ["needed"]
}

test "only a needed start is put down to derating" {
  expect headlines("08:00 C-C running; 08:55 C-C stop; {long_run}", "08:00 1000", "08:00 A 900")
    == ["swap, took over from C (stopped 08:55:00)"]
  expect headlines("08:00 C-C running; 08:55 C trip; {long_run}", "08:00 1000", "08:00 A 900")
    == ["replacement, took over from C (tripped 08:55:00)"]
}

test "of two runs that could cover each other at their ratings, only the later is put down to it" {
  both = "09:01 C-C start; 11:00 C-C stop; {long_run}"
  expect headlines(both, "08:00 1900", "08:00 A 900; 08:00 B 800; 08:00 C 900")
    == ["needed", derated("B", 800)]
}

test "a later unnecessary run is no cover at its rating, and is never the worst" {
  both = "09:01 C-C start; 11:00 C-C stop; {long_run}"
  capacity = "09:30 A 900; 08:00 C 500"
  expect headlines(both, "08:00 1000; 10:00 1001", capacity) == ["needed", "UNNECESSARY"]
  expect headlines(both, "08:00 1000", capacity) == [derated("A", 900), "UNNECESSARY"]
}

test "a later run that is put down to derating is in the evidence, and can be the worst" {
  both = "09:01 C-C start; 11:00 C-C stop; {long_run}"
  expect headlines(both, "08:00 1000", "09:30 A 600; 09:30 B 300; 09:30 C 200")
    == [derated("C", 200), derated("B", 300)]
}

test "the worst is the most TR below its rating at the moment of the evidence" {
  script = "08:00 D-C running; {long_run}"
  expect headlines(
    script,
    "08:00 2900",
    "08:00 A 850; 08:00 D 1849; 09:01 A 0; 08:00 B 0; 08:00 C 0",
  ) == [derated("D", 1849, rating: 2000)]
  expect headlines(script, "08:00 2900", "08:00 A 850; 08:00 D 1850") == [derated("A", 850)]
}

test "a chiller in doubt can be the worst, and a blank counts as the rating" {
  expect headlines("{long_run}; 12:00 C-C stop", "08:00 1000", "08:00 A 800; 08:00 C 100")
    == [derated("C", 100)]
  expect headlines("08:00 C-C running; {long_run}", "08:00 2000", "08:00 A blank; 08:00 C 999")
    == [derated("C", 999)]
}

test "each day's summary lists the starts whose attempts began on it" {
  script = "08:00 A-C running; 08:56 B start; {long_run}; 12:00 C-C start; 14:00 C-C stop"
  day = reviewed(script, "08:00 1000", "08:00 A 900")
  line = "covered: 0\nStarts needed only because of derating:"
  expect timeline.render(day, none, 1h).contains("{line} 2 (B 08:56:00, C 12:00:00)\nFailed")
  expect timeline.render(day, dubai.date(day.last_event + 24h), 1h).contains("{line} 0\nFailed")
}

// The first of the running chillers that are the most TR below their ratings.
fn model_worst(story: Story, minute: Int, left_out: [TrueRun]) -> (Int, Int)? {
  var worst: (Int, Int)? = none, most = 0
  for chiller in story.running(minute, left_out) {
    figure = story.day.figure_at(chiller, minute) else continue
    if ratings[chiller] - figure > most {
      most = ratings[chiller] - figure
      worst = (chiller, figure)
    }
  }

  worst
}

// The verdicts are taken as given, since trips.tests checks those.
test "a whole day's derating and shortfalls are those of a minute-by-minute model" (seed: u64) {
  story = story_with_figures(seed)
  day = story.day.reviewed()
  var unnecessary = List<TrueRun>(), put_down = List<TrueRun>()
  for index, run in reverse story.starts() {
    judgment = day.judgments[index]
    var expected: (Int, Int)? = none
    if judgment.verdict is :needed {
      :short(evidence) = judgment.finding else panic("a needed start has a shortfall")
      moment = minute_of(evidence.span.from)
      expect evidence.possible == story.delivered(moment, unnecessary + [run], is_hopeful: true)
      expect evidence.possible_rated == story.rated(moment, unnecessary + [run])
      left_out = unnecessary + put_down + [run]
      is_covered = run.minutes().all(minute => {
        story.day.demand_at(minute) is some(tons) and tons <= story.rated(minute, left_out)
      })

      if is_covered {
        expected = model_worst(story, moment, unnecessary + [run]) else panic("one was derated")
        put_down.push(run)
      }
    }

    if judgment.verdict is :unnecessary { unnecessary.push(run) }
    expect day.derated?.get(judgment.start.id).map(each => (each.chiller, Int(each.figure)))
      == expected
  }
}

test "the days with figures reach derating, and blanks that leave a start undecided" {
  reviews = List.filled_by(40, seed => story_with_figures(u64(seed)).day.reviewed())
  judgments = reviews.flat_map(day => day.judgments)
  expect reviews.sum(day => day.derated?.size else 0) >= 10
  expect judgments.count(each => each.finding is :unknown(:no_figure(_, _))) >= 10
}

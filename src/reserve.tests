import ./days { Story, TrueRun }
import ./entries { Entry }
import ./fixtures { minute_of, long_run, reviewed }
import ./review { Settings }

// A is running at 08:00. It is rated at 1000 TR, as B and C are, and D at 2000 TR.
fn starts(script: Str, demand: Str, capacity: Str = "", reserve: Percent = 10) -> List<Entry> {
  day = reviewed("08:00 A-C running; {script}", demand, capacity, Settings { reserve })
  entries.of(day, 1h).filter(entry => entry.topic is :start(_, _, _))
}

fn headlines(script: Str, demand: Str, capacity: Str = "", reserve: Percent = 10) -> List<Text> {
  starts(script, demand, capacity, reserve)
    .map(entry => Text(entry.headline.trim_prefix("start: ")))
}

// The first start's headline and evidence.
fn first_start(script: Str, demand: Str, capacity: Str = "") -> Text {
  start = starts(script, demand, capacity)[0]
  "{start.headline.trim_prefix("start: ")}; {start.details[1]}"
}

fn lacked(balance: Str) -> Text { "reserve; the others lacked the reserve at {balance}" }

test "the reserve is rounded up, and exactly that much is enough" {
  (reserve, most) = each((1, 990), (10, 909), (25, 800), (100, 500))
  expect headlines(long_run, "08:00 {most}", "", reserve) == ["UNNECESSARY"]
  expect headlines(long_run, "08:00 {most}.1", "", reserve) == ["reserve"]
  expect headlines(long_run, "08:00 1000", "", reserve) == ["reserve"]
  expect headlines(long_run, "08:00 1001", "", reserve) == ["needed"]
  expect headlines(long_run, "08:00 0", "08:00 A 0", reserve) == ["UNNECESSARY"]
}

test "any moment of the run counts, and the evidence gives the first" {
  expect headlines(long_run, "08:00 950; 09:00 900; 11:00 950") == ["UNNECESSARY"]
  expect first_start(long_run, "08:00 900; 10:59:58 911; 10:59:59 1000")
    == lacked("10:59:58: demand 911 TR, reserve 92 TR, capacity 1000 TR")
  expect headlines("09:00 B-C start; 09:00 B-C trip", "08:00 950") == ["reserve, short run of 0s"]
}

test "a later reserve run is still left out, and an earlier one is cover" {
  both = "{long_run}; 09:30 C-C start; 12:00 C-C stop"
  expect headlines(both, "08:00 500; 10:00 950") == ["reserve", "reserve"]
  expect headlines(both, "08:00 500; 10:00 950; 11:00 500") == ["reserve", "UNNECESSARY"]
}

test "a later reserve run is no cover at its rating, and is never the worst" {
  both = "{long_run}; 09:01 C-C start; 11:00 C-C stop"
  capacity = "08:00 A 900; 08:00 B 150; 08:00 C 500"
  expect headlines(both, "08:00 1001", capacity) == ["needed", "reserve"]
  expect headlines(both, "08:00 1000", capacity)
    == ["needed, only because of derating, worst A at 900 of 1000 TR", "reserve"]
}

test "a start that only lacked the reserve after a trip is no replacement" {
  expect headlines("08:00 C-C running; {long_run}; 10:00 C trip", "08:00 950") == ["reserve"]
}

test "a blank that hides whether the others had the reserve leaves a start undecided" {
  script = "08:00 C-C running; {long_run}"
  expect first_start(script, "08:00 950", "10:00 C blank")
    == "undecided; the capacity of C isn't known at 10:00:00"
  expect headlines(script, "08:00 909", "10:00 C blank") == ["UNNECESSARY"]
}

test "so does another chiller that only may have been running" {
  expect first_start("{long_run}; 12:00 C-C stop", "08:00 900; 10:00 950")
    == "undecided; the logs leave in doubt what was running at 10:00:00"
  expect headlines("08:00 D-C running; 08:55 D-C stop; {long_run}; 12:00 C-C stop", "08:00 950")
    == ["undecided, took over from D (stopped 08:55:00)"]
}

test "so does a lack that only comes once the run itself may have been off" {
  script = "{long_run}; 10:00 B stop"
  expect first_start(script, "08:00 900; 10:00 950")
    == "undecided; the logs leave in doubt what was running at 10:00:00"
  expect headlines(script, "08:00 900; 09:59:59 950") == ["reserve"]
}

test "a lack that no gap could explain decides a start, and is its evidence" {
  script = "08:00 C-C running; {long_run}"
  expect first_start(script, "08:00 950; 10:00 1900", "08:00 C blank; 10:00 C 950")
    == lacked("10:00:00: demand 1900 TR, reserve 190 TR, capacity 1950 TR (rated 2000 TR)")
  expect first_start("{long_run}; 12:00 C-C stop", "08:00 950", "08:00 C 44")
    == lacked("09:00:00: demand 950 TR, reserve 95 TR, capacity 1044 TR (rated 2000 TR)")
}

// The demand is lowered so that more starts are covered, and more figures are blank.
fn quiet_story_with_blanks(seed: u64) -> Story {
  var story = days.story(seed)
  story.day.demand = story.day.demand.map(((minute, tons)) => (minute, tons / 2))
  story.day.add_figures(seed)
  for edit figure in story.day.figures {
    if figure.minute % 3 == 0 { figure.tons = none }
  }

  story
}

// Returns the demand and its reserve.
fn model_wanted(story: Story, minute: Int, percent: Int) -> (Int, Int) {
  tons = story.day.demand_at(minute) else panic("a story has all its readings")
  (tons, (tons * percent + 99) / 100)
}

// The verdicts without a reserve are taken as given, since trips.tests checks those.
test "a whole day's reserve starts and their evidence are those of a minute-by-minute model" (
  seed: u64,
  percent: Percent,
) {
  story = quiet_story_with_blanks(seed)
  before = story.day.reviewed().judgments
  after = story.day.reviewed(percent)
  var left_out = List<TrueRun>()
  for index, run in reverse story.starts() {
    judgment = after.judgments[index]
    expect after.unnecessary.has(judgment.start.id) == (judgment.verdict is :unnecessary)
    if before[index].verdict is not :unnecessary {
      expect judgment == before[index]
      continue
    }

    left_out.push(run)
    if first_lack(story, run, left_out, percent, is_hopeful: true) is some(minute) {
      expect judgment.verdict == :reserve
      :lacks_reserve(stretch, reserve) = judgment.finding else panic("a reserve start has a lack")
      expect minute_of(stretch.span.from) == minute
      expect (Int(reading(stretch)), Int(reserve)) == model_wanted(story, minute, percent)
      expect stretch.possible == story.delivered(minute, left_out, is_hopeful: true)
      expect stretch.possible_rated == story.rated(minute, left_out)
    } else if first_lack(story, run, left_out, percent, is_hopeful: false) is some(minute) {
      expect judgment.verdict == :undecided
      expect judgment.finding is :reserve_unknown(:no_figure(chiller, at))
        and minute_of(at) == minute
        and story.day.figure_at(chiller, minute) is none
    } else {
      expect judgment == before[index]
    }
  }
}

fn first_lack(
  story: Story,
  run: TrueRun,
  left_out: [TrueRun],
  percent: Int,
  is_hopeful: Bool,
) -> Int? {
  for minute in run.minutes() {
    (tons, reserve) = model_wanted(story, minute, percent)
    if story.delivered(minute, left_out, is_hopeful) < tons + reserve { return minute }
  }

  none
}

test "the days with figures reach reserve starts, and blanks that hide one" {
  judgments = List
    .filled_by(60, seed => quiet_story_with_blanks(u64(seed)))
    .flat_map(story => story.day.reviewed(reserve: 100).judgments)
  expect judgments.count(each => each.verdict is :reserve) >= 10
  expect judgments.count(each => each.finding is :reserve_unknown(_)) >= 5
}

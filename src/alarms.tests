// Checks which trip rows of random days are taken for alarms, and that an alarm changes nothing.
import random
import ./days { Day, Row, Story, last_minute, names }
import ./entries
import ./fixtures { headlines_in, limit, minute_of }
import ./timeline

const alarm = "alarm while off"

// Whether the chiller was really off, with its last sequence over and its valves shut.
fn is_idle(story: Story, chiller: Int, minute: Int) -> Bool {
  not story.attempts.any(
    each => each.chiller == chiller and each.began <= minute <= each.ended + limit
  )
    and not story.runs.any(
      each => each.chiller == chiller and each.from <= minute <= each.until + limit
    )
}

fn lines_of(day: Day) -> List<Text> {
  timeline.render(day.reviewed(), none, 1h).lines().map(line => Text(line))
}

test "alarms on idle chillers are listed, and change nothing else in the timeline" (
  seed: u64,
  has_restarts: Bool,
) {
  var story = days.story(seed, has_restarts: has_restarts), rng = random.new(seed)
  var alarms = List<Row>(), expected = Set<(Int, Text)>()
  for chiller in 0..4 {
    name = names[chiller]
    if is_idle(story, chiller, 0) {
      for valve in ["V1", "V2"] {
        story.day.rows.push(Row { minute: 0, tag: "{name}-{valve}", word: "close" })
      }
    }

    for minute in 1..last_minute {
      if not is_idle(story, chiller, minute) or rng.below(20) > 0 { continue }
      expected.add((minute, name))
      for tag in rng.sample([Text(name), "{name}-C"], rng.between(1, 2)) {
        alarms.push(Row { minute, tag, word: "trip" })
      }
    }
  }

  noisy = Day { rows: story.day.rows + alarms, demand: story.day.demand }
  listed = entries.of(noisy.reviewed(), 1h).filter(entry => entry.headline == alarm)
  expect listed.map(entry => (minute_of(entry.at), entry.chiller)) == expected.keys().sorted()
  expect lines_of(noisy).filter(line => not line.ends_with(alarm)) == lines_of(story.day)
}

// Any rows at all for chiller A, often at the same time or just `limit` apart.
fn messy_day(seed: u64) -> Day {
  var rng = random.new(seed), day = Day { rows: [], demand: [] }, minute = 0
  choices = [
    "A trip", "A trip", "A-C trip", "A-C trip", "A-V1 close", "A-V1 close", "A-V2 close",
    "A-V2 close", "A-V1 open", "A start", "A stop", "A-C start", "A-C running", "A-C stop",
  ]
  for _ in 0..80 {
    minute += [0, 1, limit - 1, limit, limit + 1][rng.below(5)]
    (tag, word) = choices[rng.below(choices.size)].cut(' ')
    day.rows.push(Row { minute, tag, word: word else panic("each choice has two words") })
  }

  day
}

fn last_minute_of(day: Day, tag: Str, word: Str, before: Int) -> Int {
  day.rows.last_where(row => row.tag == tag and row.word == word and row.minute < before)?.minute
    else -1
}

// Whether the valves show that A was off, given the minutes in which its attempts began. It follows
// README.md and NOTES.md, and calls none of the program's code.
fn has_evidence(day: Day, began: [Int], minute: Int) -> Bool {
  is_followed = day.rows.any(row => {
    (row.word == "close" or (row.tag == "A-C" and row.word == "stop"))
      and minute <= row.minute <= minute + limit
      and not began.any(each => minute < each <= row.minute)
  })

  not is_followed and ["A-V1", "A-V2"].all(valve => {
    last_minute_of(day, valve, "close", minute) >= 0 and not was_open(day, valve, minute)
  })
}

// A valve that closes and opens at one time is left as it was. Before its first row, it is open if
// the chiller was found running.
fn was_open(day: Day, valve: Str, before: Int) -> Bool {
  opened = last_minute_of(day, valve, "open", before)
  closed = last_minute_of(day, valve, "close", before)
  if opened != closed { return opened > closed }
  if opened >= 0 { return was_open(day, valve, opened) }
  day.rows.any(row => {
    row.word == "running"
      and row.minute < before
      and last_minute_of(day, "A-C", "start", row.minute + 1) != row.minute
  })
}

test "a trip with no start is an alarm just when the valves show it" (seed: u64) {
  day = messy_day(seed)
  review = day.reviewed()
  runs = review.histories[0].runs
  began = review.histories[0].attempts.map(attempt => minute_of(attempt.began))
  for entry in entries.of(review, 1h).filter(each => each.headline == alarm) {
    expect has_evidence(day, began, minute_of(entry.at))
    expect not runs.any(run => run.sure.from <= entry.at <= run.span.until)
  }

  for run in runs.filter(each => each.opening is :unlogged and each.ending is :tripped) {
    expect not has_evidence(day, began, minute_of(run.span.until))
  }
}

test "the messy days have both alarms and trips with no start" {
  reviews = List.filled_by(20, seed => messy_day(u64(seed)).reviewed())
  expect reviews.sum(each => entries.of(each, 1h).count(entry => entry.headline == alarm)) >= 10
  expect reviews.sum(each => {
    each.histories[0].runs.count(run => run.opening is :unlogged and run.ending is :tripped)
  }) >= 10
}

const shut = "06:00 A-V1 close; 06:00 A-V2 close"

test "a trip stays a trip if the chiller is logged on, or its valves aren't all known to be shut" {
  expect headlines_in("{shut}; 09:00 A trip") == [alarm]
  script = each("{shut}; 07:00 A-C running", "{shut}; 09:00 A-C running", "06:00 A-V1 close")
  expect headlines_in("{script}; 09:00 A trip")[1..] == ["TRIP"]
  expect headlines_in("09:00 A trip", chillers: "A,1000,,P1,A-C")[1..] == ["TRIP"]
}

test "a start that timed out is still a failed start after a later alarm" {
  expect headlines_in("{shut}; 07:00 A start; 09:00 A trip")
    == ["FAILED START, stalled at the valves: A-V1 didn't open, A-V2 didn't open", alarm]
}

test "a stop sequence only speaks for a trip if it comes before the next attempt" {
  expect headlines_in("{shut}; 09:00 A trip; 09:14 A start; 09:14 A-V1 close")[0] == alarm

  // A request for a chiller that is found running isn't an attempt.
  expect headlines_in("{shut}; 09:00 A trip; 09:14 A-C running; 09:14 A start; 09:14 A-V1 close")[1]
    == "TRIP"
}

test "a run that has lost every row but its trip can't be told from an alarm" {
  expect headlines_in("{shut}; 06:30 A-C start; 07:21 A-C stop; 09:40 A-C trip")[2..] == [alarm]
}

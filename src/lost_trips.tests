// Drops trips and other rows from whole days, and checks the starts around the gaps that they
// leave.
import random
import ./days { Day, Row, names }
import ./entries
import ./fixtures { clock, entries_in, limit, minute_of, recovery }

fn did_log(day: Day, chiller: Int, from: Int, last: Int, endings: [Str]) -> Bool {
  day.rows.any(row => {
    from <= row.minute <= last
      and endings.any(ending => "{row.tag} {row.word}" == names[chiller] + ending)
  })
}

// Whether a valve's closing goes with a stop that was asked for or logged.
fn is_explained(day: Day, chiller: Int, closed: Int) -> Bool {
  did_log(day, chiller, closed - limit, closed, [" stop"])
    or did_log(day, chiller, closed, closed + limit, ["-C stop", "-C trip", " trip"])
}

// The minute and the chiller of each closing that may be all that is left of a trip, in order. It
// follows README.md and NOTES.md, and calls none of the program's code.
fn suspects(day: Day) -> List<(Int, Int)> {
  var found = List<(Int, Int)>(), is_watched = [false; 4]
  for row in day.rows.sorted_by(row => (row.minute, row.word == "close")) {
    chiller = names.find_where(name => row.tag.starts_with(name)) else continue
    if row.tag.ends_with("-C") { is_watched[chiller] = ["start", "running"].has(row.word) }
    if row.word == "trip" { is_watched[chiller] = false }
    if row.word != "close" or not is_watched[chiller] { continue }
    is_watched[chiller] = false
    if not is_explained(day, chiller, row.minute) { found.push((row.minute, chiller)) }
  }

  found.sorted()
}

fn without_some_endings(seed: u64) -> Day {
  var rng = random.new(seed)
  day = days.story(seed).day
  kept = day.rows.filter(row => {
    if row.word == "close" { return rng.below(5) > 0 }
    not ["trip", "stop"].has(row.word) or row.tag == "P1" or rng.below(2) == 0
  })

  Day { rows: kept, demand: day.demand }
}

const doubt = "may have tripped by"

test "no start near a closing that may have been a trip is needed, and its evidence says why" (
  seed: u64,
) {
  day = without_some_endings(seed)
  closings = suspects(day)
  for entry in entries.of(day.reviewed(), 1h) {
    :start(verdict, _, _) = entry.topic else continue
    near = closings.first_where(((closed, _)) => {
      closed - limit <= minute_of(entry.at) <= closed + recovery
    })

    if verdict is :needed { expect near is none }
    if not entry.details[1].contains(doubt) { continue }
    (closed, chiller) = near else panic("no closing is near this start")
    expect (verdict, entry.details[1])
      == (:undecided, "{names[chiller]} {doubt} {clock(closed)}:00")
  }
}

// This says what harm must never be done, and goes by when the chillers really tripped.
test "no start is called needed soon after a trip whose row was lost" (seed: u64, is_steady: Bool) {
  story = days.story(seed, is_steady: is_steady)
  day = Day { rows: story.day.rows.filter(row => row.word != "trip"), demand: story.day.demand }
  needed = day.reviewed().judgments.filter(each => each.verdict is :needed)
  for run in story.runs.filter(each => each.did_trip) {
    closing = day.rows.first_where(row => {
      row.tag.starts_with(names[run.chiller]) and row.word == "close" and row.minute >= run.until
    }) else panic("a story closes the valves after each run")

    // Another sequence's stop can pass for this run's, as README.md says.
    if is_explained(day, run.chiller, closing.minute) { continue }
    expect not needed.any(each => run.until <= minute_of(each.start.began) <= run.until + recovery)
  }
}

test "the days with lost endings have both needed starts and starts in doubt" {
  evidence = List
    .filled_by(20, seed => without_some_endings(u64(seed)))
    .flat_map(day => entries.of(day.reviewed(), 1h))
    .filter(entry => entry.topic is :start(:needed | :undecided, _, _))
    .map(entry => entry.details[1])
  expect evidence.count(text => text.contains(doubt)) >= 10
  expect evidence.count(text => text.contains("fell short")) >= 10
}

// The verdict and the evidence of D's start, with A and B on since 06:00 and too much demand for
// them.
fn start_of_d(script: Str) -> (Text, Text) {
  entry = entries_in("06:00 A-C running; 06:00 B-C running; {script}", "06:00 4000")
      .first_where(each => each.chiller == "D")
    else panic("D started")
  (entry.headline, entry.details[1])
}

fn is_in_doubt(script: Str) -> Bool { start_of_d(script).1.contains(doubt) }

test "the spans around a closing include both ends" {
  closed = "09:00 A-V1 close"
  expect is_in_doubt("{closed}; {each("08:45", "10:00")} D-C start")
  expect not is_in_doubt("{closed}; {each("08:44:59", "10:00:01")} D-C start")
  near = each("08:45 A stop", "09:00 A stop", "09:15 A-C stop", "09:15 A trip")
  expect not is_in_doubt("{closed}; 08:50 D-C start; {near}; 08:55 D-C trip")
  far = each("08:44:59 A stop", "09:00:01 A stop", "09:15:01 A-C stop")
  expect is_in_doubt("{closed}; 09:40 D-C start; {far}")
}

test "only a run's first closing counts, and only once the chiller is logged on" {
  expect not is_in_doubt("07:00 A-V1 close; 09:00 A-V2 close; 09:10 D-C start")
  expect not is_in_doubt("09:00 C-V1 close; 09:10 D-C start; 09:30 C-C {each("running", "stop")}")
  expect is_in_doubt(
    "08:00 A-V1 open; 09:00 A-V1 close; 09:00 A-V1 open; 09:00 A-C start; 09:10 D-C start"
  )
}

test "the evidence names the earliest closing, and in a tie the first chiller" {
  (closed, named) = each(("09:00", "A"), ("09:01", "B"))
  expect start_of_d("{closed} A-V1 close; 09:00 B-V1 close; 09:10 D-C start")
    == ("start: undecided", "{named} {doubt} 09:00:00")
}

test "a swap or a replacement near such a closing stays as it is" {
  (ending, verdict) = each(("B-C stop", "swap"), ("B trip", "replacement"))
  (headline, evidence) = start_of_d("09:00 A-V1 close; 09:05 {ending}; 09:10 D-C start")
  expect headline.starts_with("start: {verdict}") and evidence.starts_with("the others fell short")
}

test "a closing on the day before shows its date" {
  script = "06:00 A-C running; 23:50 A-V1 close; 2026-07-15 00:10 D-C start"
  expect entries_in(script, "23:00 4000").last()?.details[1] == "A {doubt} 2026-07-14 23:50:00"
}

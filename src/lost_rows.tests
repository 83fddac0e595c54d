// Drops rows from the log of a whole day, and compares the review with what really happened.
import random
import ./days { Day, Row, Story, TrueAttempt, TrueRun, last_minute, names }
import ./fixtures { at, limit, minute_of }
import ./reserve { Percent }
import ./review { Review }
import ./verdicts { Judgment }

fn has_word(rows: [Row], from: Int, last: Int, words: [Str]) -> Bool {
  rows.any(row => from <= row.minute <= last and words.has(row.word))
}

// Whether one chiller's rows show it off, with both valves shut, around a trip in this minute.
fn reads_as_alarm(rows: [Row], trip: Int) -> Bool {
  before = rows.filter(row => row.minute < trip)
  last = before.last_where(row => row.tag.ends_with("-C") or row.word == "trip")
  next = rows.first_where(row => row.minute >= trip and ["start", "open"].has(row.word))
  until = min(trip + limit, (next?.minute else last_minute) - 1)
  not (last is some(row) and ["start", "running"].has(row.word))
    and ["V1", "V2"].all(
      valve => before.last_where(row => row.tag.ends_with(valve))?.word == "close"
    )
    and not has_word(rows, trip, until, ["close"])
    and not has_word(rows.filter(row => row.tag.ends_with("-C")), trip, until, ["stop"])
}

// Whether a compressor stop reads as the answer to a trip or a stop request from before its own
// attempt `began`.
fn reads_as_late_stop(rows: [Row], began: Int, stop: Int) -> Bool {
  last =
    rows.last_where(row => row.minute < began and ["stop", "trip"].has(row.word)) else return false
  stop <= last.minute + limit and (last.word == "trip" or not last.tag.ends_with("-C"))
}

// Whether each gap in one chiller's rows shows. Otherwise they're the whole log of some other day,
// and no program could tell.
fn gaps_show(story: Story, chiller: Int, rows: [Row]) -> Bool {
  compressor = rows.filter(row => row.tag.ends_with("-C"))
  others = rows.filter(row => not row.tag.ends_with("-C"))
  attempts = story.attempts.filter(attempt => attempt.chiller == chiller)
  story.runs.filter(run => run.chiller == chiller).all(run => {
    has_start = has_word(compressor, run.from, run.from, ["start", "running"])
    has_stop = has_word(compressor, run.until, run.until, ["stop", "trip"])
    if not has_start {
      began = run.began else return has_stop
      if not has_stop or (run.did_trip and reads_as_alarm(rows, run.until)) { return false }
      if not run.did_trip and reads_as_late_stop(rows, began, run.until) { return false }
      opening = others.last_where(row => has_word([row], began, run.from, ["start", "open"]))

      // With its whole attempt lost, an end this soon reads as part of the sequence before.
      first = opening else return not rows.any(row => run.until - 2 * limit <= row.minute < began)

      // With no start, a trip this early reads as that of a failed attempt. Any of its rows may
      // be the one that begins it, since a valve whose close was lost reads as opening twice.
      return not (run.did_trip and run.until <= first.minute + 2 * limit)
    }

    if has_stop { return true }

    // If the next attempt has lost its beginning, its end can pass for this run's.
    later = rows.first_where(row => {
      row.minute > run.until and row.word != "close" and (row.word != "stop" or compressor.has(row))
    })

    if later is some(row) and has_word([row], run.until, run.until + 2 * limit, ["stop", "trip"]) {
      return false
    }

    // If the next run starts and ends in one minute, it can pass for a restart of this one.
    if later is some(row)
        and has_word(compressor, row.minute, row.minute, ["start"])
        and has_word(compressor, row.minute, row.minute, ["stop", "trip"])
        and not has_word(others, run.from, row.minute - 1, ["close"])
        and not has_word(others, run.from, row.minute - limit - 1, ["stop"]) {
      return false
    }

    next = attempts.first_where(attempt => attempt.began > run.until)
    if has_word(others, run.from, (next?.began else last_minute) - 1, ["stop", "close"]) {
      return true
    }

    next is some(attempt)
      and (has_word(others, max(attempt.began, run.from + limit + 1), attempt.ended, ["open"])
        or has_word(compressor, attempt.ended, attempt.ended, ["start"]))
  })
}

// Tries to drop a tenth, a third or all of each chiller's rows, apart from those of `kept_words`.
fn with_lost_rows(story: Story, seed: u64, kept_words: [Str] = []) -> Day {
  var rng = random.new(seed), kept = story.day.rows.filter(row => row.tag == "P1")
  for chiller in 0..4 {
    var rows = story.day.rows.filter(row => row.tag.starts_with(names[chiller]))
    for lost in rng.sample(rows, rows.size / [10, 3, 1][rng.below(3)]) {
      rest = rows.filter(row => row != lost)
      if not kept_words.has(lost.word) and gaps_show(story, chiller, rest) { rows = rest }
    }

    kept.append(rows)
  }

  Day { rows: kept, demand: story.day.demand }
}

test "a chiller that is counted on was running, and one that is ruled out wasn't" (seed: u64) {
  story = days.story(seed)
  for chiller, history in with_lost_rows(story, seed).reviewed().histories {
    own = story.runs.filter(run => run.chiller == chiller)
    midnight = at("00:00")
    for minute in 0..last_minute {
      moment = midnight + 1m * minute
      if own.any(run => run.from <= minute < run.until) {
        expect history.runs.any(run => run.span.has(moment))
      } else {
        expect not history.runs.any(run => run.sure.has(moment))
      }
    }
  }
}

// The real runs that a judged run stands for. With a stop and a start lost, there are several.
fn real_runs(story: Story, review: Review, judgment: Judgment) -> List<TrueRun> {
  id = judgment.start.id
  span = review.histories[id.chiller].runs[id.run].span.at_least_an_instant()
  story.runs.filter(run => run.chiller == id.chiller and span.has(at("00:00") + 1m * run.from))
}

test "lost rows never make a start look unnecessary, or needed" (seed: u64) {
  story = days.story(seed)
  review = with_lost_rows(story, seed).reviewed()
  var left_out = List<TrueRun>()
  for judgment in reverse review.judgments {
    runs = real_runs(story, review, judgment)
    expect runs[0].from == minute_of(judgment.start.at)
    without = left_out + runs
    is_short = runs[0].minutes().any(minute => {
      story.day.demand_at(minute) is some(tons) and tons > story.rated(minute, without)
    })

    if judgment.verdict is :needed { expect is_short }
    if judgment.verdict is :unnecessary {
      expect not is_short
      left_out.append(runs)
    }
  }
}

test "lost rows never make a start look as if it kept the reserve, or as if it didn't" (
  seed: u64,
  percent: Percent,
) {
  story = days.story(seed)
  day = with_lost_rows(story, seed)
  before = day.reviewed()
  var left_out = List<TrueRun>()
  for index, judgment in reverse day.reviewed(percent).judgments {
    if before.judgments[index].verdict is not :unnecessary { continue }
    runs = real_runs(story, before, judgment)
    left_out.append(runs)
    is_lacking = runs[0].minutes().any(minute => {
      story.day.demand_at(minute) is some(tons)
        and (100 + percent) * tons > 100 * story.rated(minute, left_out)
    })

    if judgment.verdict is not :undecided { expect (judgment.verdict is :reserve) == is_lacking }
  }
}

// A lost trip only puts the starts near it in doubt, so the trips are kept. See lost_trips.tests.
test "lost rows never make a start look needed if the demand never rose" (seed: u64) {
  day = with_lost_rows(days.story(seed, is_steady: true), seed, kept_words: ["trip"])
  expect day.reviewed().judgments.filter(each => each.verdict is :needed).is_empty()
}

test "lost rows never make a start look failed" (seed: u64) {
  story = days.story(seed)
  for chiller, history in with_lost_rows(story, seed).reviewed().histories {
    for attempt in history.attempts.filter(each => each.outcome is :failed(_, _)) {
      real = story.attempts.last_where(each => {
        each.chiller == chiller and each.began <= minute_of(attempt.began)
      })

      expect real?.did_start == false
    }
  }
}

test "with no rows lost, the attempts and the runs are the real ones" (
  seed: u64,
  has_restarts: Bool,
) {
  story = days.story(seed, has_restarts: has_restarts)
  review = story.day.reviewed()
  for chiller, history in review.histories {
    found = history.attempts.map(attempt => {
      span = attempt.span(review.last_event)
      did_start = attempt.outcome is not :failed(_, _)
      TrueAttempt { chiller, began: minute_of(span.from), ended: minute_of(span.until), did_start }
    })

    expect found == story.attempts.filter(attempt => attempt.chiller == chiller)
    expect history.runs.map(run => (minute_of(run.sure.from), minute_of(run.sure.until)))
      == story.runs.filter(run => run.chiller == chiller).map(run => (run.from, run.until))
  }
}

test "no start is blamed on its valves on a day when every valve worked" (seed: u64) {
  for history in days.story(seed, has_restarts: true).day.reviewed().histories {
    expect history.attempts.all(attempt => attempt.stall() is not :valves)
  }
}

test "days with lost rows still reach every verdict" {
  judgments = List
    .filled_by(20, seed => with_lost_rows(days.story(u64(seed)), u64(seed)))
    .flat_map(day => day.reviewed().judgments)
  for verdict in verdicts.Verdict.all {
    if verdict is not :reserve {
      expect judgments.count(each => each.verdict == verdict) >= 10
    }
  }

  with_reserve = List
    .filled_by(40, seed => with_lost_rows(days.story(u64(seed)), u64(seed)))
    .flat_map(day => day.reviewed(reserve: 100).judgments)
  expect with_reserve.count(each => each.verdict is :reserve) >= 10
}

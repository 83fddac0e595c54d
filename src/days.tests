// Random days in the small plant, minute by minute, for the tests that compare it with a model.
import random
import ./fixtures { clock }
import ./reserve { Percent }
import ./review { Review, Settings }

pub const names = ["A", "B", "C", "D"]
pub const ratings = [1000, 1000, 1000, 2000]
const hold = 30

pub data Row { minute: Int, tag: Text, word: Text }
pub data Figure { minute: Int, chiller: Int, tons: Int? }

// With no `figures`, it is reviewed without a capacity file.
pub data Day { rows: List<Row>, demand: List<(Int, Int)>, figures: List<Figure> = [] }

pub fn Day.reviewed(self, reserve: Percent = 0) -> Review {
  log = @rows.map(row => "{clock(row.minute)} {row.tag} {row.word}").join(";")
  readings = @demand.map(((minute, tons)) => "{clock(minute)} {tons}").join(";")
  figures = @figures.map(each => {
    "{clock(each.minute)} {names[each.chiller]} {each.tons.map(tons => "{tons}") else "blank"}"
  })

  given = if figures.is_empty() { none } else { some(figures.join(";")) }
  fixtures.reviewed(log, readings, given, Settings { reserve }, 1m * hold)
}

pub fn Day.demand_at(self, minute: Int) -> Int? {
  @demand.last_where(((from, _)) => from <= minute < from + hold).map(((_, tons)) => tons)
}

pub fn Day.figure_at(self, chiller: Int, minute: Int) -> Int? {
  latest = @figures.last_where(each => each.chiller == chiller and each.minute <= minute)
    else return ratings[chiller]
  latest.tons
}

// Gives the day figures, in order. Many are in the very minute of one of that chiller's rows.
pub fn Day.add_figures(edit self, seed: u64) {
  var rng = random.new(seed +% 1)
  for chiller, rating in ratings {
    own = @rows.filter(row => row.tag == "{names[chiller]}-C").map(row => row.minute)
    for minute in 0..last_minute {
      if rng.below(if own.has(minute) { 4 } else { 90 }) > 0 { continue }
      choices: List<Int?> = [none, 0, 400, 600, rating - 1, rating - 1, rating, rating]
      @figures.push(Figure { minute, chiller, tons: choices[rng.below(choices.size)] })
    }
  }
}

pub data TrueAttempt { chiller: Int, began: Int, ended: Int, did_start: Bool }

// `began` is when its attempt did, and is none if it was already on at midnight.
pub data TrueRun { chiller: Int, began: Int?, from: Int, until: Int, did_trip: Bool }

// A run that trips in the minute that it starts is judged on that minute.
pub fn TrueRun.minutes(self) -> List<Int> {
  List.filled_by(max(@until - @from, 1), index => @from + index)
}

// What really happened, and the whole log of it. Every run ends before the log does.
pub data Story {
  day: Day,
  is_steady: Bool,
  has_restarts: Bool,
  attempts: List<TrueAttempt> = [],
  runs: List<TrueRun> = [],
}

pub const last_minute = 600
const last_stop = last_minute - 20

// The chillers that were really running, apart from the runs in `left_out`.
pub fn Story.running(self, minute: Int, left_out: [TrueRun]) -> List<Int> {
  @runs
    .filter(run => run.from <= minute < run.until and not left_out.has(run))
    .map(run => run.chiller)
}

// Their ratings.
pub fn Story.rated(self, minute: Int, left_out: [TrueRun]) -> Int {
  @running(minute, left_out).sum(chiller => ratings[chiller])
}

// What the same chillers could deliver. `is_hopeful` takes a blank as the rating, and not as 0.
pub fn Story.delivered(self, minute: Int, left_out: [TrueRun], is_hopeful: Bool = false) -> Int {
  @running(minute, left_out).sum(chiller => {
    @day.figure_at(chiller, minute) else if is_hopeful { ratings[chiller] } else { 0 }
  })
}

// Returns the runs that started during the day, in order.
pub fn Story.starts(self) -> List<TrueRun> {
  @runs.filter(run => run.began is not none).sorted_by(run => (run.from, run.chiller))
}

// Each chiller goes through whole sequences, with requests and valves, and some of them fail.
//
// On a steady day, the demand stays at what the chillers that were on at midnight could meet. Only
// trips take capacity away, apart from runs that are stopped within the hour. With `has_restarts`,
// a chiller may be started again in the minute that it stops.
pub fn story(seed: u64, is_steady: Bool = false, has_restarts: Bool = false) -> Story {
  var rng = random.new(seed)
  var story = Story { day: Day { rows: [], demand: [] }, is_steady, has_restarts }
  story.log(0, "P1", "running")
  story.log(last_minute, "P1", "stop")

  // It takes a quiet day to write a trip off, and a busy one for attempts to overlap.
  longest_rest = [20, 90, 240][rng.below(3)]
  for chiller in 0..4 {
    var minute = 0
    if rng.below(2) == 0 {
      story.log(0, "{names[chiller]}-C", "running")
      minute = story.run(chiller, none, 0, edit rng)
    }

    loop {
      minute += rng.between(1, longest_rest)
      if minute > last_minute - 60 { break }
      minute = story.attempt(chiller, minute, edit rng)
    }
  }

  var tons = 0
  for minute in 0..last_minute by 10 {
    if rng.below(4) == 0 { tons = 1000 * rng.below(4) + rng.below(2) }
    story.day.demand.push((minute, if is_steady { story.rated(0, []) } else { tons }))
  }

  story
}

pub fn story_with_figures(seed: u64, has_restarts: Bool = false) -> Story {
  var drawn = story(seed, has_restarts: has_restarts)
  drawn.day.add_figures(seed)
  drawn
}

fn Story.log(edit self, minute: Int, tag: Str, word: Str) {
  @day.rows.push(Row { minute, tag, word })
}

// Returns the minute in which the chiller is at rest again, as the next four do.
fn Story.attempt(edit self, chiller: Int, began: Int, edit rng: random.Rng) -> Int {
  name = names[chiller]
  is_requested = rng.below(4) > 0
  if is_requested { @log(began, name, "start") }
  opened = began + if is_requested { rng.below(3) } else { 0 }
  @log(opened, "{name}-V1", "open")
  @log(opened + 1, "{name}-V2", "open")
  @finish_attempt(chiller, began, opened + 1, edit rng)
}

// `ready` is the minute in which the valves are open.
fn Story.finish_attempt(
  edit self,
  chiller: Int,
  began: Int,
  ready: Int,
  edit rng: random.Rng,
) -> Int {
  name = names[chiller]
  fate = rng.below(12)
  ended = if fate == 0 { began + 15 } else { rng.between(ready, began + 15) }
  @attempts.push(TrueAttempt { chiller, began, ended, did_start: fate > 2 })
  match fate {
    0 => {}  // It times out.
    1 => @log(ended, name, "stop")
    2 => @log(ended, name, "trip")
    else => {
      @log(ended, "{name}-C", "start")
      return @run(chiller, began, ended, edit rng)
    }
  }

  @close_valves(chiller, ended + 1)
}

fn Story.run(edit self, chiller: Int, began: Int?, from: Int, edit rng: random.Rng) -> Int {
  name = names[chiller]
  shortest = if began == from { 1 } else { 0 }  // Two stops in one minute would read as one row.
  until = min(from + shortest + rng.below([10, 70, 400][rng.below(3)]), last_stop)
  is_relied_on = began is none or until - from >= 60
  did_trip = rng.below(4) == 0 or (@is_steady and is_relied_on and until < last_stop)
  @runs.push(TrueRun { chiller, began, from, until, did_trip })
  if not did_trip and rng.below(4) > 0 { @log(max(from, until - rng.below(3)), name, "stop") }
  @log(until, "{name}-C", if did_trip { "trip" } else { "stop" })
  if @has_restarts and from < until <= last_minute - 60 and rng.below(3) == 0 {
    return @restart(chiller, until, edit rng)
  }

  @close_valves(chiller, until + rng.below(14))
}

// The valves stay open for it.
fn Story.restart(edit self, chiller: Int, began: Int, edit rng: random.Rng) -> Int {
  name = names[chiller]
  is_at_once = rng.below(2) == 0
  if not is_at_once or rng.below(2) == 0 { @log(began, name, "start") }
  if not is_at_once { return @finish_attempt(chiller, began, began + 1, edit rng) }
  @attempts.push(TrueAttempt { chiller, began, ended: began, did_start: true })
  @log(began, "{name}-C", "start")
  @run(chiller, began, began, edit rng)
}

fn Story.close_valves(edit self, chiller: Int, minute: Int) -> Int {
  @log(minute, "{names[chiller]}-V1", "close")
  @log(minute + 1, "{names[chiller]}-V2", "close")
  minute + 1
}

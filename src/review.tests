// Checks the rules in NOTES.md on random days, against a model that replays the raw rows minute by
// minute. The model calls none of the program's code.
import random
import ./days { Day, Figure, Row, ratings, last_minute, names }
import ./entries
import ./fixtures { minute_of }
import ./timeline

const minutes = 240

// A tidy day has every row, and a messy one has any rows at all.
fn random_day(seed: u64, is_tidy: Bool) -> Day {
  var rng = random.new(seed), day = Day { rows: [], demand: [] }, is_on = [false; 4]
  for minute in 0..minutes {
    if minute % 20 == 0 and (is_tidy or rng.below(5) > 0) {
      day.demand.push((minute, 1000 * rng.below(3) + rng.below(2)))
    }

    chiller = rng.below(4)
    name = names[chiller]
    if is_tidy and rng.below(6) == 0 {
      word = if not is_on[chiller] { "start" } else if rng.below(5) == 0 { "trip" } else { "stop" }
      day.rows.push(Row { minute, tag: "{name}-C", word })
      is_on[chiller] = not is_on[chiller]
    }

    while not is_tidy and rng.below(4) == 0 {
      choices: List<Text> = [
        "{name}-C start",
        "{name}-C start",
        "{name}-C stop",
        "{name}-C stop",
        "{name}-C trip",
        "{name}-C running",
        "{name} start",
        "{name} stop",
        "{name}-V1 open",
        "{name}-V1 close",
        "P1 start",
        "P1 trip",
      ]
      (tag, word) = choices[rng.below(choices.size)].cut(' ')
      day.rows.push(Row { minute, tag, word: word else panic("each choice has two words") })
    }
  }

  day.rows.push(Row { minute: minutes, tag: "P2", word: "stop" })
  day
}

fn Day.times(self, chiller: Int, words: [Str]) -> List<Int> {
  tag = "{names[chiller]}-C"
  @rows.filter(row => row.tag == tag and words.has(row.word)).map(row => row.minute)
}

fn Day.is_running(self, chiller: Int, minute: Int) -> Bool {
  on = @times(chiller, ["start", "running"]).last_where(each => each <= minute) else return false
  is_restart = @times(chiller, ["start"]).has(on) and @is_running(chiller, on - 1)
  not @times(chiller, ["stop", "trip"])
    .any(each => on <= each <= minute and not (is_restart and each == on))
}

data ModelRun { chiller: Int, from: Int, until: Int? }

fn Day.run_of(self, judgment: Judgment) -> ModelRun {
  chiller = judgment.start.id.chiller
  from = minute_of(judgment.start.at)
  until = @times(chiller, ["stop", "trip"]).first_where(each => each >= from)
  ModelRun { chiller, from, until }
}

fn ModelRun.end(self) -> Int { max(@until else (minutes + 1), @from + 1) }

// Whether the demand is on record and met throughout `run`, with it and `others` left out, and with
// `percent` of it to spare.
fn Day.is_covered(self, run: ModelRun, others: [ModelRun], percent: Int = 0) -> Bool {
  for minute in run.from..run.end() {
    var capacity = 0
    for chiller in 0..4 {
      is_left_out = chiller == run.chiller
        or others.any(other => other.chiller == chiller and other.from <= minute < other.end())
      if @is_running(chiller, minute) and not is_left_out {
        capacity += @figure_at(chiller, minute) else 0
      }
    }

    tons = @demand_at(minute) else return false
    if (100 + percent) * tons > 100 * capacity { return false }
  }

  true
}

fn Day.unnecessary_runs(self, review: Review) -> List<ModelRun> {
  review.judgments.filter(each => each.verdict is :unnecessary).map(each => @run_of(each))
}

test "the plant would have coped without all of its unnecessary starts" (seed: u64, is_tidy: Bool) {
  expect_coped(random_day(seed, is_tidy))
}

test "it would have coped on the real figures, with nothing from a blank" (
  seed: u64,
  is_tidy: Bool,
) {
  var day = random_day(seed, is_tidy)
  day.add_figures(seed)
  expect_coped(day)
}

test "it would have had its reserve as well" (seed: u64, is_tidy: Bool, percent: Percent) {
  var day = random_day(seed, is_tidy)
  if each(false, true) { day.add_figures(seed) }
  expect_coped(day, percent)
}

fn expect_coped(day: Day, percent: Percent = 0) {
  unnecessary = day.unnecessary_runs(day.reviewed(percent))
  for run in unnecessary {
    expect run.until is not none and day.is_covered(run, unnecessary, percent)
  }
}

test "the reserve changes no line but those of starts that would be unnecessary" (
  seed: u64,
  is_tidy: Bool,
  percent: Percent,
) {
  var day = random_day(seed, is_tidy)
  if each(false, true) { day.add_figures(seed) }
  before = entries.of(day.reviewed(), 1h)
  after = entries.of(day.reviewed(percent), 1h)
  expect after.size == before.size
  for index, entry in after {
    if entry == before[index] { continue }
    expect before[index].topic is :start(:unnecessary, _, _)
    expect entry.topic is :start(:reserve | :undecided, _, false)
    expect entry.headline.cut(',').1 == before[index].headline.cut(',').1
  }
}

test "at their ratings, the others would have coped without all the runs put down to derating" (
  seed: u64,
  is_tidy: Bool,
) {
  var day = random_day(seed, is_tidy)
  day.add_figures(seed)
  review = day.reviewed()
  derated = review.judgments.filter(each => review.derated?.has(each.start.id) == true)
  runs = derated.map(each => day.run_of(each))
  day.figures = []
  expect derated.all(each => each.verdict is :needed)
  for run in runs { expect run.until is not none and day.is_covered(run, runs) }
}

test "figures that repeat the ratings only add a line to the summary" (seed: u64, is_tidy: Bool) {
  var day = random_day(seed, is_tidy)
  without = timeline.render(day.reviewed(), none, 1h)
  day.add_figures(seed)
  for edit figure in day.figures { figure.tons = ratings[figure.chiller] }
  day.figures.push(Figure { minute: 2 * last_minute, chiller: 0, tons: ratings[0] })
  line = "Starts needed only because of derating: 0"
  expect timeline.render(day.reviewed(), none, 1h)
    == without.replace("\nFailed starts:", "\n{line}\nFailed starts:")
}

test "with whole records, no unnecessary start is missed and no finished run is undecided" (
  seed: u64,
) {
  day = random_day(seed, is_tidy: true)
  review = day.reviewed()
  unnecessary = day.unnecessary_runs(review)
  for judgment in review.judgments {
    run = day.run_of(judgment)
    if run.until is not none { expect judgment.verdict is not :undecided }
    if judgment.verdict is :needed or (judgment.verdict is :swap and run.until is not none) {
      expect not day.is_covered(run, unnecessary)
    }
  }
}

test "the first start in the hour after a trip is a replacement" (seed: u64) {
  day = random_day(seed, is_tidy: true)
  judgments = day.reviewed().judgments
  for row in day.rows {
    if row.word != "trip" { continue }
    next = judgments.first_where(each => minute_of(each.start.at) >= row.minute) else continue
    if minute_of(next.start.at) < row.minute + 60 { expect next.verdict == :replacement }
  }
}

test "each compressor start has one attempt, one judgment and one line" (seed: u64, is_tidy: Bool) {
  day = random_day(seed, is_tidy)
  review = day.reviewed()
  for chiller, history in review.histories {
    var expected = day.times(chiller, ["start"])
    expected.dedup()
    expect history.attempts.filter_map(each => each.compressor_start()).map(minute_of) == expected
    judged = review.judgments.filter(each => each.start.id.chiller == chiller)
    expect judged.map(each => minute_of(each.start.at)) == expected
    for run in history.runs {
      :started(attempt) = run.opening else continue
      expect history.attempts[attempt].compressor_start() == run.span.from
    }
  }

  expect timeline.render(review, none, 1h).count("compressor on 0") == review.judgments.size
}

test "order and repeated rows don't change the timeline" (seed: u64, has_figures: Bool) {
  var day = random_day(seed, is_tidy: false), rng = random.new(seed)
  if has_figures { day.add_figures(seed) }
  var jumbled = Day {
    rows: day.rows + day.rows,
    demand: day.demand + day.demand,
    figures: day.figures + day.figures,
  }

  rng.shuffle(edit jumbled.rows)
  rng.shuffle(edit jumbled.demand)
  rng.shuffle(edit jumbled.figures)
  expect timeline.render(jumbled.reviewed(), none, 1h) == timeline.render(day.reviewed(), none, 1h)
}

test "the random days reach every verdict" {
  judgments = List
    .filled_by(20, seed => random_day(u64(seed), seed % 2 == 0))
    .flat_map(day => day.reviewed().judgments)
  for verdict in verdicts.Verdict.all {
    if verdict is not :reserve {
      expect judgments.count(each => each.verdict == verdict) >= 10
    }
  }

  with_reserve = List
    .filled_by(40, seed => random_day(u64(seed), seed % 2 == 0))
    .flat_map(day => day.reviewed(reserve: 100).judgments)
  expect with_reserve.count(each => each.verdict is :reserve) >= 10
}

// Works out what happened in the plant, and what to make of it.
import ./attempts { Attempt }
import ./demand { Demand }
import ./events { Event }
import ./fleet { Fleet, Machine, RunId }
import ./plant { Chiller, Plant }
import ./runs { Run, doubt_failure }
import ./shutdowns { Shutdown }
import ./spans { Span }
import ./swaps { Start }
import ./trips
import ./verdicts { Judgment, Verdicts }

pub data Settings {
  sequence_limit: Duration = 15m,  // The longest that a start or a stop sequence may take.
  swap_window: Duration = 15m,     // How close a start and a stop have to be to make a swap.
  // How long the plant has to do without a tripped chiller to write it off.
  recovery: Duration = 1h,
}

pub data History {
  chiller: Chiller,
  attempts: List<Attempt>,
  runs: List<Run>,
  shutdowns: List<Shutdown?>,  // One for each run, which is none if its end isn't in the logs.
}

pub data Review {
  first_event: Moment,
  last_event: Moment,
  histories: List<History>,
  judgments: List<Judgment>,  // One for each compressor start, in order.
  unnecessary: Set<RunId>,
}

// `log` has the rows of all the logs, in any order.
pub fn of(plant: Plant, take log: List<Event>, demand: Demand, settings: Settings) -> Review {
  require not log.is_empty()

  merged = events.merge(log)
  first_event = merged[0].at
  last_event = merged[merged.size - 1].at
  period = Span { from: first_event, until: last_event }
  histories = plant.chillers.map(chiller => {
    history_of(chiller, events.of_chiller(merged, chiller), settings.sequence_limit, period)
  })

  fleet = Fleet {
    machines: histories.map(each => Machine { capacity: each.chiller.capacity, runs: each.runs }),
  }

  var starts = starts_in(histories)
  tries = tries_in(histories, last_event)
  var trips = trips.of(fleet, tries, demand, settings.recovery, last_event)
  swaps.find_replacements(edit starts, edit trips, fleet, settings.recovery)
  starts.sort_by(start => (start.at, start.id.chiller))
  swaps.find_swaps(edit starts, fleet, settings.swap_window)
  Verdicts { judgments, unnecessary } = verdicts.judge(starts, trips, fleet, demand)
  Review { first_event, last_event, histories, judgments, unnecessary }
}

// Returns the starts in the order that their attempts began.
fn starts_in(histories: [History]) -> List<Start> {
  claim every i in 1..result.size { result[i - 1].began <= result[i].began }

  var starts = List<Start>()
  for chiller, history in histories {
    for run, each in history.runs {
      :started(attempt) = each.opening else continue
      began = history.attempts[attempt].began
      starts.push(Start { id: RunId { chiller, run }, began, at: each.span.from })
    }
  }

  starts.sorted_by(start => (start.began, start.at))
}

fn tries_in(histories: [History], log_end: Moment) -> List<Span> {
  histories.flat_map(history => history.attempts.map(attempt => attempt.span(log_end)))
}

fn history_of(chiller: Chiller, events: [Event], limit: Duration, period: Span) -> History {
  var attempts = attempts.assemble(chiller, events, limit, period.until)
  runs = runs.assemble(events, attempts, limit, period)
  for edit attempt in attempts { doubt_failure(edit attempt, runs, limit) }
  shutdowns = runs.map(run => {
    if run.has_logged_end() {
      some(shutdowns.of(run, chiller, events, attempts, limit))
    } else {
      none
    }
  })

  History { chiller, attempts, runs, shutdowns }
}

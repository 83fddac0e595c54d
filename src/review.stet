// Works out what happened in the plant, and what to make of it.
import ./attempts { Attempt, compressor_starts }
import ./capacity { Capacity }
import ./comebacks { is_first_to_run_on }
import ./demand { Demand }
import ./derating { Worst }
import ./events { Event, is_in_order }
import ./fleet { Fleet, Machine, RunId }
import ./lost_starts
import ./lost_trips
import ./plant { Chiller, Plant }
import ./pumps
import ./replacements { are_shares_given, gave, replaces_open_trips, was_made_up }
import ./reserve { Percent, had_reserve }
import ./runs { Activity, Run }
import ./shutdowns { Shutdown }
import ./slow_valves
import ./spans { Span }
import ./starts { Start }
import ./swaps
import ./ties
import ./trips {
  Trip, are_comeback_shares_noted, far_future, had_recovered, note_comeback_shares, taken_by_trip,
}
import ./verdicts { Judgment, Verdicts, are_findings_true, is_met_throughout }

pub data Settings {
  sequence_limit: Duration = 15m,  // The longest that a start or a stop sequence may take.
  swap_window: Duration = 15m,     // How close a start and a stop have to be to make a swap.
  // How long the plant has to do without a tripped chiller to write it off.
  recovery: Duration = 1h,
  reserve: Percent = 0,
}

pub data History {
  chiller: Chiller,
  capacity: Capacity,  // What it could really deliver at each moment.
  attempts: List<Attempt>,
  runs: List<Run>,
  shutdowns: List<Shutdown?>,  // One for each run, which is none if its end isn't in the logs.
  alarms: List<Moment>,        // When it logged a trip while it was off.
}

pub data Review {
  first_event: Moment,
  last_event: Moment,
  histories: List<History>,
  judgments: List<Judgment>,  // One for each compressor start, in order.
  unnecessary: Set<RunId>,
  trips: List<Trip>,
  // The needed starts that are put down to derating. It is none if no capacities were given.
  derated: Map<RunId, Worst>? = none,
}

// `log` has the rows of all the logs, in any order. `capacities` has one for each chiller, and
// without it each delivers its rating.
pub fn of(
  plant: Plant,
  take log: List<Event>,
  demand: Demand,
  settings: Settings,
  capacities: List<Capacity>? = none,
) -> Review {
  require not log.is_empty()

  // The plant would have had its reserve without all of its unnecessary runs. For a reserve of 0,
  // `conclude` says so.
  claim every judgment in result.judgments {
    if settings.reserve > 0 and judgment.verdict is :unnecessary {
      id = judgment.start.id
      result.unnecessary.has(id)
        and had_reserve(
          id,
          settings.reserve,
          fleet_of(result.histories),
          demand,
          result.unnecessary,
        )
    }
  }

  merged = events.merge(log)
  period = Span { from: merged[0].at, until: merged[merged.size - 1].at }
  histories = List.filled_by(plant.chillers.size, index => {
    chiller = plant.chillers[index]
    capacity = if capacities is some(all) {
      all[index]
    } else {
      Capacity { rating: chiller.rating }
    }

    own = ties.settle(events.of_chiller(merged, chiller), settings.sequence_limit)
    history_of(chiller, capacity, own, settings.sequence_limit, period)
  })

  var review = conclude(histories, period, demand, settings)

  // These follow the verdicts, so that derating, where a failed start stalled, or a late valve
  // can't change one.
  if capacities is not none {
    review.derated = derating.find(review.judgments, fleet_of(review.histories), demand)
  }

  pumps.note_taken(edit review.histories, merged, settings.sequence_limit)
  for edit history in review.histories {
    slow_valves.note_late(edit history.attempts, settings.sequence_limit)
  }

  // This follows the rest, so that the reserve plays no part in trips, swaps or derating.
  if settings.reserve > 0 {
    Verdicts { judgments, unnecessary } =
      reserve.allow_for(review.judgments, settings.reserve, fleet_of(review.histories), demand)
    review.judgments = judgments
    review.unnecessary = unnecessary
  }

  review
}

// Whether `start` is that of one of the runs, with the times of that run and its attempt.
spec fn is_start_in(start: Start, histories: [History]) -> Bool {
  history = histories.get(start.id.chiller) else return false
  run = history.runs.get(start.id.run) else return false
  :started(attempt) = run.opening else return false
  start.at == run.span.from and history.attempts.get(attempt)?.began == start.began
}

fn conclude(
  take histories: List<History>,
  period: Span,
  demand: Demand,
  settings: Settings,
) -> Review {
  spec given = old histories
  claim result.histories == given

  // Every run that started is judged, and nothing else is.
  claim every judgment in result.judgments { is_start_in(judgment.start, given) }
  claim every chiller, history in given {
    every run, each in history.runs {
      if each.opening is :started(_) {
        any judgment in result.judgments { judgment.start.id == RunId { chiller, run } }
      }
    }
  }

  // The plant would have coped without all of its unnecessary runs.
  claim every judgment in result.judgments {
    if judgment.verdict is :unnecessary {
      result.unnecessary.has(judgment.start.id)
        and is_met_throughout(
          fleet_of(given).run(judgment.start.id),
          fleet_of(given),
          demand,
          result.unnecessary,
        )
    }
  }

  // No start is called needed while a trip is open. Before its attempt began, each earlier trip had
  // been made up in full, or that chiller was back, or the plant had done without it.
  claim every judgment in result.judgments {
    began = judgment.start.began
    every chiller, history in given {
      every run, each in history.runs {
        id = RunId { chiller, run }
        if judgment.verdict is :needed
            and each.ending is :tripped
            and each.span.until <= began < far_future
            and id != judgment.start.id {
          had_recovered(
            each.span.until,
            began,
            settings.recovery,
            tries_in(given, period.until),
            fleet_of(given),
            demand,
          )
            or any trip in result.trips {
              trip.stop.id == id
                and trip.tons == taken_by_trip(history.capacity, each.span.until)
                and (was_made_up(trip, began) or trip.was_back_before(began))
            }
        }
      }
    }
  }

  // Nor is one called needed if it may have replaced a chiller whose trip is missing from the logs.
  claim every judgment in result.judgments {
    every history in given {
      every run in history.runs {
        if judgment.verdict is :needed and run.possible_trip is some(closed) {
          not closed - settings.sequence_limit <= judgment.start.began <= closed + settings.recovery
        }
      }
    }
  }

  // Only replacements make up a trip, and a needed start's shortfall is more than trips explain.
  claim every trip in result.trips {
    every share in trip.shares {
      any judgment in result.judgments {
        judgment.verdict is :replacement
          and gave(judgment.start, share, fleet_of(given), settings.recovery)
      }
    }
  }

  claim every judgment in result.judgments { replaces_open_trips(judgment.start, result.trips) }
  claim every trip in result.trips {
    is_first_to_run_on(trip.comeback, trip.stop.id, fleet_of(given), settings.recovery)
  }

  claim are_comeback_shares_noted(result.trips)
  claim are_findings_true(result.judgments, result.trips, fleet_of(given), demand)

  fleet = fleet_of(histories)
  var starts = starts_in(histories)
  tries = tries_in(histories, period.until)
  var trips = trips.of(fleet, tries, demand, settings.recovery, period.until)
  spec untouched = trips
  replacements.find(edit starts, edit trips, fleet, settings.recovery)
  note_comeback_shares(edit trips)
  starts.sort_by(start => (start.at, start.id.chiller))
  prove are_shares_given(starts, trips, fleet, settings.recovery)
  swaps.find(edit starts, fleet, settings.swap_window)
  lost = lost_trips.of(fleet, settings.sequence_limit, settings.recovery)
  Verdicts { judgments, unnecessary } = verdicts.judge(starts, trips, lost, fleet, demand)

  prove every earlier in untouched {
    any trip in trips { trip.is_same_trip(earlier) }
  }

  prove every chiller, history in given {
    every run, each in history.runs {
      if each.ending is :tripped {
        any trip in trips {
          trip.stop.id == RunId { chiller, run }
            and trip.stop.at == each.span.until
            and trip.tons == taken_by_trip(history.capacity, each.span.until)
        }
      }
    }
  }

  Review {
    first_event: period.from,
    last_event: period.until,
    histories,
    judgments,
    unnecessary,
    trips,
  }
}

fn fleet_of(histories: [History]) -> Fleet {
  claim result.machines.size == histories.size
  claim every chiller, history in histories {
    result.machines[chiller].capacity == history.capacity
      and result.machines[chiller].runs == history.runs
  }

  Fleet { machines: histories.map(each => Machine { capacity: each.capacity, runs: each.runs }) }
}

// Returns the starts in the order that their attempts began.
fn starts_in(histories: [History]) -> List<Start> {
  claim every i in 1..result.size { result[i - 1].began <= result[i].began }
  claim every start in result { is_start_in(start, histories) and start.role is :extra }
  claim every chiller, history in histories {
    every run, each in history.runs {
      if each.opening is :started(_) {
        any start in result { start.id == RunId { chiller, run } }
      }
    }
  }

  var starts = List<Start>()
  for chiller, history in histories {
    for run, each in history.runs {
      :started(attempt) = each.opening else continue
      began = history.attempts[attempt].began
      starts.push(Start { id: RunId { chiller, run }, began, at: each.span.from })
    }
  }

  starts.sorted_by(start => (start.began, start.at))
}

fn tries_in(histories: [History], log_end: Moment) -> List<Span> {
  // Every attempt counts, whether or not it worked.
  claim every history in histories {
    every attempt in history.attempts { result.has(attempt.span(log_end)) }
  }

  histories.flat_map(history => history.attempts.map(attempt => attempt.span(log_end)))
}

fn history_of(
  chiller: Chiller,
  take capacity: Capacity,
  events: [Event],
  limit: Duration,
  period: Span,
) -> History {
  proved require is_in_order(events)
  claim result.attempts.filter_map(each => each.compressor_start()) == compressor_starts(events)

  var attempts = attempts.assemble(chiller, events, limit, period.until)
  Activity { runs, alarms } = runs.assemble(chiller.valves, events, attempts, limit, period)
  for edit attempt in attempts { lost_starts.allow_for(edit attempt, runs, limit) }
  shutdowns = runs.map(run => {
    if run.has_logged_end() {
      some(shutdowns.of(run, chiller, events, attempts, limit))
    } else {
      none
    }
  })

  History { chiller, capacity, attempts, runs, shutdowns, alarms }
}

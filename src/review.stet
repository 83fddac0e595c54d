// Works out what happened in the plant, and what to make of it.
import ./attempts { Attempt }
import ./events { Event }
import ./plant { Chiller, Plant }
import ./runs { Run }
import ./shutdowns { Shutdown }
import ./spans { Span }

pub data Settings {
  sequence_limit: Duration = 15m,  // The longest that a start or a stop sequence may take.
}

pub data History {
  chiller: Chiller,
  attempts: List<Attempt>,
  runs: List<Run>,
  shutdowns: List<Shutdown?>,  // One for each run, which is none if its end isn't in the logs.
}

pub data Review { first_event: Moment, last_event: Moment, histories: List<History> }

// `log` has the rows of all the logs, in any order.
pub fn of(plant: Plant, take log: List<Event>, settings: Settings) -> Review {
  require not log.is_empty()

  merged = events.merge(log)
  first_event = merged[0].at
  last_event = merged[merged.size - 1].at
  period = Span { from: first_event, until: last_event }
  histories =
    plant.chillers.map(chiller => { history_of(chiller, merged, settings.sequence_limit, period) })

  Review { first_event, last_event, histories }
}

fn history_of(chiller: Chiller, log: [Event], limit: Duration, period: Span) -> History {
  events = log.filter(event => chiller.uses(event.tag))
  attempts = attempts.assemble(chiller, events, limit, period.until)
  runs = runs.assemble(events, attempts, limit, period)
  shutdowns = runs.map(run => {
    if run.has_logged_end() {
      some(shutdowns.of(run, chiller, events, attempts, limit))
    } else {
      none
    }
  })

  History { chiller, attempts, runs, shutdowns }
}

// Works out what happened in the plant, and what to make of it.
import ./attempts { Attempt }
import ./events { Event }
import ./plant { Chiller, Plant }

pub data Settings {
  sequence_limit: Duration = 15m,  // The longest that a start or a stop sequence may take.
}

pub data History { chiller: Chiller, attempts: List<Attempt> }

pub data Review { first_event: Moment, last_event: Moment, histories: List<History> }

// `log` has the rows of all the logs, in any order.
pub fn of(plant: Plant, take log: List<Event>, settings: Settings) -> Review {
  require not log.is_empty()

  merged = events.merge(log)
  first_event = merged[0].at
  last_event = merged[merged.size - 1].at
  histories = plant.chillers.map(chiller => {
    own = merged.filter(event => chiller.uses(event.tag))
    History {
      chiller,
      attempts: attempts.assemble(chiller, own, settings.sequence_limit, last_event),
    }
  })

  Review { first_event, last_event, histories }
}

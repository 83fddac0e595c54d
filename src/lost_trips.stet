// Finds the starts that may have replaced a chiller whose trip is missing from the logs.
import ./fleet { Fleet, RunId, Stop }

// The valve closings that may be all that is left of a trip, earliest first. Each puts in doubt the
// attempts that began from `limit` before it until `recovery` after it.
pub type LostTrips {
  pub readonly closings: List<Stop>,
  pub readonly limit: Duration,
  pub readonly recovery: Duration,
} where every i in 1..closings.size { closings[i - 1].at <= closings[i].at }

pub spec fn LostTrips.is_near(self, closing: Stop, began: Moment) -> Bool {
  @closings.has(closing) and closing.at - @limit <= began <= closing.at + @recovery
}

pub fn of(fleet: Fleet, limit: Duration, recovery: Duration) -> LostTrips {
  claim result.limit == limit and result.recovery == recovery
  claim every chiller, machine in fleet.machines {
    every run, each in machine.runs {
      if each.possible_trip is some(at) {
        result.closings.has(Stop { id: RunId { chiller, run }, at })
      }
    }
  }

  var closings = List<Stop>()
  for chiller, machine in fleet.machines {
    for run, each in machine.runs {
      at = each.possible_trip else continue
      closings.push(Stop { id: RunId { chiller, run }, at })
    }
  }

  LostTrips { closings: closings.sorted_by(closing => closing.at), limit, recovery }
}

// The earliest closing that puts in doubt an attempt that began then. In a tie, it is that of the
// first chiller in the plant.
pub fn LostTrips.first_near(self, began: Moment) -> Stop? {
  claim if result is some(first) { @is_near(first, began) }
  claim every closing in @closings {
    if @is_near(closing, began) { result is some(first) and first.at <= closing.at }
  }

  first = try @closings.get(@closings.partition_point(closing => closing.at + @recovery < began))
  if first.at - @limit <= began { first } else { none }
}

// Finds the starts that may have replaced a chiller whose trip is missing from the logs.
import ./fleet { Fleet, RunId, Stop }

// The valve closings that may be all that is left of a trip, earliest first. Each puts in doubt the
// attempts that began from `limit` before it until `recovery` after it.
pub type LostTrips { closings: List<Stop>, limit: Duration, recovery: Duration }
  where every i in 1..closings.size { closings[i - 1].at <= closings[i].at }

pub fn of(fleet: Fleet, limit: Duration, recovery: Duration) -> LostTrips {
  var closings = List<Stop>()
  for chiller, machine in fleet.machines {
    for run, each in machine.runs {
      at = each.possible_trip else continue
      closings.push(Stop { id: RunId { chiller, run }, at })
    }
  }

  LostTrips { closings: closings.sorted_by(closing => closing.at), limit, recovery }
}

// The earliest closing that puts in doubt an attempt that began then. In a tie, it is that of the
// first chiller in the plant.
pub fn LostTrips.first_near(self, began: Moment) -> Stop? {
  first = try @closings.get(@closings.partition_point(closing => closing.at + @recovery < began))
  if first.at - @limit <= began { first } else { none }
}

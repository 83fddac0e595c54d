// Describes what each start took over from, for the tests of replacements and swaps.
import ./fixtures { reviewed, small_plant }
import ./fleet { RunId }

// A and B are running at 08:00. D is twice the size of the others.
pub fn roles(script: Str, demand: Str = "08:00 1800", capacity: Str? = none) -> List<Text> {
  day = reviewed("08:00 A-C running; 08:00 B-C running; {script}", demand, capacity)
  day.judgments.map(judgment => judgment.start).map(start => match start.role {
    :extra => "{name(start.id)} extra"
    :swap(stop) => "{name(start.id)} swaps {name(stop.id)}"
    :replacement(trips) => "{name(start.id)} replaces {trips.map(trip => name(trip.id)).join("+")}"
  })
}

fn name(id: RunId) -> Text { small_plant().chillers[id.chiller].name }

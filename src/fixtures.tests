// A small plant, and short ways to write what happens in it on one day.
import ./capacity { Capacity }
import ./demand { Demand }
import ./dubai
import ./events { Event }
import ./fleet { Stretch }
import ./plant { Plant, Tons }
import ./spans { Span }

pub const plant_file = """
  chiller,capacity_tr,valves,pumps,compressor
  A,1000,A-V1 A-V2,P1|P2,A-C
  B,1000,B-V1 B-V2,P1|P2,B-C
  C,1000,C-V1 C-V2,P1|P2,C-C
  D,2000,D-V1 D-V2,P1|P2 P3,D-C
  """

pub fn small_plant() -> Plant { plant.parse(plant_file) }

pub fn at(clock: Str) -> Moment { dubai.parse("2026-07-14 {clock}") else panic("not a time") }

// Turns "09:00 A start; 09:01 A-V1 open" into rows of CSV.
pub fn rows(script: Str) -> Text {
  script.replace("\n", ";")
    .split(';')
    .filter(row => not row.is_blank())
    .map(row => "2026-07-14 {row.trim().replace(" ", ",")}\n")
    .join("")
}

pub fn log(script: Str) -> List<Event> {
  events.merge(events.parse("time,equipment,event\n{rows(script)}", small_plant()))
}

pub fn span(from: Str, until: Str) -> Span { Span { from: at(from), until: at(until) } }

// Reads a script such as "09:00 800; 10:00 1200".
pub fn readings(script: Str, hold: Duration = 24h) -> Demand {
  demand.parse("time,demand_tr\n{rows(script)}", hold)
}

// Reads a script such as "09:00 A 900; 10:00 A blank".
pub fn figures(script: Str) -> List<Capacity> {
  capacity.parse("time,chiller,capacity_tr\n{rows(script).replace("blank", "")}", small_plant())
}

// A stretch in which every chiller delivers its rating.
pub fn at_ratings(span: Span, demand: Tons?, sure: Int, possible: Int) -> Stretch {
  Stretch { span, demand, sure, possible, sure_rated: sure, possible_rated: possible }
}

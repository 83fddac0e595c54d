// A small plant, and short ways to write what happens in it and to review that.
import ./capacity { Capacity }
import ./demand { Demand }
import ./dubai
import ./entries { Entry }
import ./events { Event }
import ./fleet { Stretch }
import ./plant { Plant, Tons }
import ./review { Review, Settings }
import ./spans { Span }

pub const small_chillers = """
  A,1000,A-V1 A-V2,P1|P2,A-C
  B,1000,B-V1 B-V2,P1|P2,B-C
  C,1000,C-V1 C-V2,P1|P2,C-C
  D,2000,D-V1 D-V2,P1|P2 P3,D-C
  """

pub const valves_of_a = ["A-V1", "A-V2"]
pub const long_run = "09:00 B-C start; 11:00 B-C stop"

// The defaults in minutes. The models mustn't take these from the program.
pub const limit = 15
pub const recovery = 60

pub fn small_plant() -> Plant { plant.parse(plant_file(small_chillers)) }

pub fn at(clock: Str) -> Moment { dubai.parse("2026-07-14 {clock}") else panic("not a time") }

// The tests that draw their rows count in minutes from midnight.
pub fn clock(minute: Int) -> Text { "{(minute / 60).zero_pad(2)}:{(minute % 60).zero_pad(2)}" }

pub fn minute_of(moment: Moment) -> Int { (moment - at("00:00")) / 1m }

pub fn span(from: Str, until: Str) -> Span { Span { from: at(from), until: at(until) } }

// Turns a script such as "09:00 A start; 09:01 A-V1 open" into rows of CSV. A row may begin with a
// date of its own, and the word "blank" is an empty cell.
fn rows(script: Str) -> Text {
  script.replace("\n", ";")
    .split(';')
    .filter(row => not row.is_blank())
    .map(row => {
      text = row.trim().replace("blank", "")
      dated = if text.starts_with("2026-") { text } else { "2026-07-14 {text}" }
      "{dated[..11]}{dated[11..].replace(" ", ",")}\n"
    })
    .join("")
}

pub fn plant_file(chillers: Str) -> Text {
  "chiller,capacity_tr,valves,pumps,compressor\n{chillers}\n"
}

pub fn log_file(script: Str) -> Text { "time,equipment,event\n{rows(script)}" }

// Takes a script such as "09:00 800; 10:00 1200".
pub fn demand_file(script: Str) -> Text { "time,demand_tr\n{rows(script)}" }

// Takes a script such as "09:00 A 900; 10:00 A blank".
pub fn capacity_file(script: Str) -> Text { "time,chiller,capacity_tr\n{rows(script)}" }

pub fn log(script: Str) -> List<Event> {
  events.merge(events.parse(log_file(script), small_plant()))
}

pub fn readings(script: Str, hold: Duration = 24h) -> Demand {
  demand.parse(demand_file(script), hold)
}

pub fn figures(script: Str) -> List<Capacity> {
  capacity.parse(capacity_file(script), small_plant())
}

// Reviews the log's rows in the order that they are written. With none for `figures`, there is no
// capacity file.
pub fn reviewed(
  script: Str,
  demand: Str = "",
  figures: Str? = none,
  settings: Settings = Settings {},
  hold: Duration = 24h,
  chillers: Str = small_chillers,
) -> Review {
  equipment = plant.parse(plant_file(chillers))
  events = events.parse(log_file(script), equipment)
  capacities = figures.map(text => capacity.parse(capacity_file(text), equipment))
  review.of(equipment, events, readings(demand, hold), settings, capacities)
}

// The timeline's entries, with runs of up to an hour called short.
pub fn entries_in(
  script: Str,
  demand: Str = "",
  figures: Str? = none,
  chillers: Str = small_chillers,
) -> List<Entry> {
  entries.of(reviewed(script, demand, figures, chillers: chillers), 1h)
}

pub fn headlines_in(script: Str, chillers: Str = small_chillers) -> List<Text> {
  entries_in(script, chillers: chillers).map(entry => entry.headline)
}

// A stretch in which every chiller delivers its rating.
pub fn at_ratings(span: Span, demand: Tons?, sure: Int, possible: Int) -> Stretch {
  Stretch { span, demand, sure, possible, sure_rated: sure, possible_rated: possible }
}

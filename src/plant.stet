// The plant's chillers, and the equipment that each needs in order to start.
import ./sheet { Mistake }

// Tons of refrigeration (TR). The range is only there to keep sums from overflowing.
pub type Tons = Int where 0 <= it <= 1_000_000_000

pub type Kind = chiller | valve | pump | compressor

pub data Chiller {
  name: Text,
  rating: Tons,                  // The most that it can deliver. See also capacity.stet.
  valves: List<Text>,            // All of these have to open.
  pump_banks: List<List<Text>>,  // One pump of each bank has to run.
  compressor: Text,
}

pub type Plant { pub readonly chillers: List<Chiller> = [], kinds: Map<Text, Kind> = Map() }

// Returns none if the plant has no equipment with this tag.
pub fn Plant.kind_of(self, tag: Str) -> Kind? { @kinds.get(tag) }

pub fn Chiller.uses(self, tag: Str) -> Bool {
  tag == @name or tag == @compressor or @valves.has(tag) or @pump_banks.any(bank => bank.has(tag))
}

pub fn parse(text: Str) -> Plant {
  var plant = Plant {}
  columns = ["chiller", "capacity_tr", "valves", "pumps", "compressor"]
  sheet.each_row(text, columns, (line, cells) => {
    plant.add(
      Chiller {
        name: cells[0],
        rating: parse_rating(cells[1]) else fail Mistake {
          line,
          message: "the capacity \"{cells[1]}\" isn't a whole number of TR from 1 to a billion",
        },
        valves: cells[2].words().map(tag => Text(tag)),
        pump_banks: cells[3].words().map(bank => bank.split('|').map(tag => Text(tag))),
        compressor: cells[4],
      },
      line,
    )
  })

  if plant.chillers.is_empty() { fail Mistake { line: 1, message: "there are no chillers" } }
  plant
}

fn parse_rating(cell: Str) -> Tons? {
  tons = try cell.to_int()
  if tons == 0 { none } else { Tons.of(tons) }
}

fn Plant.add(edit self, take chiller: Chiller, line: Int) {
  @register(chiller.name, :chiller, line)
  for valve in chiller.valves { @register(valve, :valve, line) }
  for bank in chiller.pump_banks {
    for pump in bank { @register(pump, :pump, line) }
  }

  @register(chiller.compressor, :compressor, line)
  @chillers.push(chiller)
}

// Only pumps may be shared. A compressor that two chillers named would start both of them.
fn Plant.register(edit self, tag: Str, kind: Kind, line: Int) {
  if tag.is_empty() { fail Mistake { line, message: "a {kind.name} has no name" } }
  if tag.chars.any(c => c.is_unsafe_to_print()) {
    fail Mistake { line, message: "a {kind.name}'s name has a control character" }
  }

  if @kinds.get(tag) is some(earlier) and not (earlier is :pump and kind is :pump) {
    fail Mistake { line, message: "{tag} is already the name of a {earlier.name}" }
  }

  @kinds[tag] = kind
}

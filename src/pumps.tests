// Checks the headline of a failed start in random plants, against a model of who has which pump.
// The model follows NOTES.md, and calls none of the program's code.
import random
import ./entries { Entry }
import ./fixtures { entries_in }

const pumps = ["P1", "P2", "P3", "T1"]
const banks = ["P1|P2|P3", "P1|P2|P3", "P3|P1|P2", "P2|P1|P3|P2", "P1|P2", "P1|P2|P3|P4"]

data PumpRow { minute: Int, pump: Text, word: Text }

// Another chiller, which runs from one minute to another. Without its start, that isn't known.
data Other { bank: Text, from: Int, until: Int, has_start: Bool }

fn is_on(log: [PumpRow], pump: Str, minute: Int) -> Bool {
  if minute < 0 { return false }
  words = log.filter(row => row.pump == pump and row.minute == minute).map(row => row.word)
  was_on = is_on(log, pump, minute - 1)
  if words.is_empty() { return was_on }
  words.has("start") and (was_on or words.all(word => word == "start"))
}

fn members(bank: Str) -> Set<Text> { Set.of(bank.split('|').map(pump => Text(pump))) }

// What the headline should say of one bank, given the line of steps.
fn complaint(bank: Str, steps: Str, log: [PumpRow], others: [Other], all_open: Int) -> Text? {
  own = members(bank).keys()
  if own.any(pump => steps.contains("{pump} on ")) { return none }
  if own.first_where(pump => steps.contains("{pump} tripped")) is some(pump) {
    return "{pump} tripped"
  }

  if not own.any(pump => steps.contains("{pump} already on")) {
    return "{bank.replace("|", " or ")} didn't start"
  }

  idle = own.filter(pump => not is_on(log, pump, all_open))
  served = others.count(other => {
    members(other.bank) == members(bank)
      and other.has_start
      and other.from <= all_open < other.until
  })

  if idle.is_empty() or own.size - idle.size > served { return none }
  "{idle.join(" or ")} didn't start"
}

fn entry_of_x(chillers: Str, script: Str, log: [PumpRow]) -> Entry {
  pump_rows = log.map(row => "; 09:0{row.minute} {row.pump} {row.word}").join("")
  shown = entries_in("{script}{pump_rows}", chillers: "{chillers}Y,1000,,P3,Y-C")
  [entry] = shown.filter(each => each.chiller == "X") else panic("X tried once")
  entry
}

// Repeats that pumps are on, as each export might. A pump that came on in minute 0, and logs
// nothing else by minute 3, may only be found running then.
fn with_running_rows(log: [PumpRow], edit rng: random.Rng) -> List<PumpRow> {
  var noisy = copy log
  for edit row in noisy {
    is_quiet = not log.any(other => other.pump == row.pump and 0 < other.minute <= 3)
    if row.minute == 0 and is_quiet and rng.below(2) == 0 {
      row = PumpRow { minute: 3, pump: row.pump, word: "running" }
    }
  }

  for pump in pumps {
    for minute in 1..=9 {
      if is_on(log, pump, minute - 1) and is_on(log, pump, minute) and rng.below(3) == 0 {
        noisy.push(PumpRow { minute, pump, word: "running" })
      }
    }
  }

  noisy
}

// Chiller X is asked to start in minute 3, and canceled by minute 8. Returns its line of steps and
// its stall, after checking that.
fn expect_headline(edit rng: random.Rng) -> (Text, Text) {
  bank = banks[rng.below(banks.size)]
  openings = List.filled_by(rng.below(3), _ => rng.between(3, 6))
  all_open = openings.max() else 3
  valves = List.filled_by(openings.size, index => "V{index}")
  var chillers = "X,1000,{valves.join(" ")},{bank} T1,X-C\n"
  var script = "09:03 X start; 09:0{rng.between(all_open, 8)} X stop"
  for index, minute in openings { script.add("; 09:0{minute} V{index} open") }

  others = List.filled_by(3, _ => Other {
    bank: banks[rng.below(banks.size)],
    from: rng.below(6),
    until: rng.between(6, 9),
    has_start: rng.below(4) > 0,
  })

  for index, other in others {
    chillers.add("O{index},1000,,{other.bank} T1,C{index}\n")
    if other.has_start { script.add("; 09:0{other.from} C{index} start") }
    script.add("; 09:0{other.until} C{index} stop")
  }

  early =
    pumps.filter(_ => rng.below(3) > 0).map(pump => PumpRow { minute: 0, pump, word: "start" })
  log = early + List.filled_by(rng.below(5), _ => PumpRow {
    minute: rng.between(1, 9),
    pump: pumps[rng.below(pumps.size)],
    word: ["start", "start", "stop", "stop", "trip"][rng.below(5)],
  })

  entry = entry_of_x(chillers, script, log)

  // Rows that only say which pumps are on tell the same story.
  expect (script, entry_of_x(chillers, script, with_running_rows(log, edit rng))) == (script, entry)

  steps = entry.details[0]
  complaints = [bank, "T1"].filter_map(each => complaint(each, steps, log, others, all_open))
  stall = if complaints.is_empty() {
    Text("the compressor: it didn't start")
  } else {
    "the pumps: {complaints.join(", ")}"
  }

  expect (chillers, script, entry.headline)
    == (chillers, script, "FAILED START, stalled at {stall}")
  (steps, stall)
}

test "the compressor is blamed just when each bank had a pump for the start" (seed: u64) {
  var rng = random.new(seed)
  for _ in 0..20 { _ = expect_headline(edit rng) }
}

test "the random plants have pumps that are spare, and pumps that are taken" {
  var rng = random.new(0)
  stalls = List
    .filled_by(200, _ => expect_headline(edit rng))
    .filter(((steps, _)) => steps.count("already on") == 2)
  expect stalls.count(((_, stall)) => stall.starts_with("the pumps")) >= 10
  expect stalls.count(((_, stall)) => stall.starts_with("the compressor")) >= 10
}

import random
import ./fixtures { at, log, small_plant }

// Chiller A's attempts, in logs that go on until noon.
fn attempts_in(script: Str) -> List<Attempt> {
  chiller = small_plant().chillers[0]
  assemble(chiller, log(script).filter(event => chiller.uses(event.tag)), 15m, at("12:00"))
}

fn only_attempt(script: Str) -> Attempt {
  [attempt] = attempts_in(script) else panic("expected one attempt")
  attempt
}

const valves_open = "09:00 A start; 09:01 A-V1 open; 09:02 A-V2 open"

test "a whole start is one attempt" {
  expect only_attempt("{valves_open}; 09:02 A start; 09:03 P2 start; 09:05 A-C start") == Attempt {
    began: at("09:00"),
    first_request: at("09:00"),
    valves: [
      Step { tags: ["A-V1"], progress: :done("A-V1", at("09:01")) },
      Step { tags: ["A-V2"], progress: :done("A-V2", at("09:02")) },
    ],
    pumps: [Step { tags: ["P1", "P2"], progress: :done("P2", at("09:03")) }],
    outcome: :started(at("09:05")),
  }
}

test "a valve or the compressor can begin an attempt, but a shared pump can't" {
  expect only_attempt("08:59 P1 start; 09:01 A-V1 open; 09:05 A-C start").began == at("09:01")
  expect not only_attempt("09:05 A-C start").is_requested()
  expect attempts_in("09:00 B start; 09:01 P1 start; 09:05 B-C start").is_empty()
  expect attempts_in("00:00 A-C running; 00:00 A-V1 open; 09:00 A start").is_empty()
}

test "a stop sequence that has lost rows doesn't hide the next attempt" {
  stopped = "07:00 A-V1 open; 07:05 A-C start; 08:00 " + each("A stop", "A-C trip", "A-V2 close")
  expect attempts_in("{stopped}; 09:00 {each("A start", "A-V1 open")}").map(each => each.began)
    == [at("07:00"), at("09:00")]
  expect only_attempt("07:00 A-V1 open; 09:00 A-V1 open").began == at("07:00")
}

test "a failed attempt stalls at the first stage that it didn't get through" {
  expect only_attempt("09:00 A start; 09:01 A-V1 open; 09:02 P1 start").stall() == :valves
  expect only_attempt("08:00 P1 start; 08:30 P1 stop; {valves_open}").stall() == :pumps
  expect only_attempt("08:00 P1 start; {valves_open}").stall() == :compressor
  expect only_attempt("{valves_open}; 09:03 P1 start; 09:08 P1 stop").stall() == :compressor
}

test "a pump that stopped before the valves were open doesn't count" {
  stopped = "{valves_open}; {each("08:00", "09:00:30")} P1 start; 09:01:30 P1 stop; 09:10 A stop"
  expect only_attempt(stopped).stall() == :pumps
  expect only_attempt("{stopped}; {each("08:00", "09:01", "09:03")} P2 start").stall()
    == :compressor
}

test "a pump trip stalls the attempt until another pump starts" {
  tripped = "08:00 P1 start; {valves_open}; 09:03 P2 start; 09:04 P2 trip"
  expect only_attempt(tripped).stall() == :pumps
  expect only_attempt("{tripped}; 09:05 P2 start").stall() == :compressor
}

test "each way that an attempt can end" {
  expect only_attempt(valves_open).outcome == :failed(at("09:15"), :timed_out)
  expect only_attempt("{valves_open}; 09:04 A stop").outcome == :failed(at("09:04"), :canceled)
  expect only_attempt("{valves_open}; 09:04 A-C trip").outcome == :failed(at("09:04"), :tripped)
  expect only_attempt("{valves_open}; 09:04 A-V2 close").outcome
    == :failed(at("09:04"), :valve_closed("A-V2"))
  expect only_attempt("{valves_open}; 09:04 A-C running").outcome == :found_running(at("09:04"))
  expect only_attempt("11:50 A start").outcome == :unfinished
}

test "a compressor that starts too late, or twice, has an attempt of its own" {
  expect only_attempt("{valves_open}; 09:15 A-C start").outcome == :started(at("09:15"))
  attempts = attempts_in("{valves_open}; 09:15:01 A-C start; 09:16 A-C start")
  expect attempts.map(attempt => attempt.outcome)
    == [:failed(at("09:15"), :timed_out), :started(at("09:15:01")), :started(at("09:16"))]
  expect attempts[1].valves[0].progress == :already("A-V1")
}

const restarted = "08:00 A-V1 open; 08:00 A-V2 open; 08:01 A-C start; 09:00 A trip; 09:05 A start"

fn restart_with(script: Str) -> Attempt { attempts_in("{restarted}; {script}")[1] }

test "a closing still fails a restart if no valve reopens before it ends or is requested again" {
  next = each("A start", "A stop", "A trip", "A-C start", "A-C running")
  later = each("", "09:20:01 A-V1 open", "09:07 {next}; 09:08 A-V1 open")
  expect restart_with("09:06 A-V1 close; {later}").outcome
    == :failed(at("09:06"), :valve_closed("A-V1"))
}

test "so does one that comes too late, or of a valve that the restart itself opened" {
  closed = each("09:15:01 A-V1 close", "09:06 A-V1 close; 09:07 A-V1 open; 09:08 A-V1 close")
  expect restart_with("{closed}; 09:16 A-V1 open").outcome is :failed(_, :valve_closed("A-V1"))
  expect restart_with("09:06 A-V1 close; 09:15:01 A-V2 close; 09:16 A-V1 open").outcome
    == :failed(at("09:06"), :valve_closed("A-V1"))
}

test "a request that is repeated before the valves close changes nothing" {
  expect restart_with("09:06 A start; 09:07 A-V1 close; 09:08 A-V1 open; 09:09 A-C start").outcome
    == :started(at("09:09"))
}

test "an alarm, or a stop request for an idle chiller, leaves no valve to close" {
  script = "08:00 A-V1 close; 08:00 A-V2 close; 09:00 A {each("trip", "stop")}; 09:05 A start"
  expect attempts_in("{script}; 09:06 A-V1 close; 09:07 A-V1 open")[0].outcome
    == :failed(at("09:06"), :valve_closed("A-V1"))
}

test "a restart needs its pump once the valves have reopened" {
  script = "08:00 P1 start; 09:06 A-V1 close; 09:06 P1 stop; 09:07 A-V1 open"
  expect restart_with(script).stall() == :pumps
}

// Chiller D is asked to start in minute 2 and canceled in minute 8. Its valves and pumps change at
// random before, during and after that, and often in the same minute.
type Minute = Int where 0 <= it <= 9
type Pump = p1 | p2 | p3
type PumpWord = start | stop | trip
data PumpChange { minute: Minute, word: PumpWord, pump: Pump }

// Whether the attempt got through a bank of pumps, given the minute in which its valves were open.
// It follows NOTES.md and calls none of the program's code. Whether a pump that was already on was
// there to spare is left to pumps.tests.
fn has_pump(rows: [PumpChange], bank: [Pump], all_open: Int) -> Bool {
  own = rows.filter(row => bank.has(row.pump))
  last_trip =
    own.filter(row => row.word is :trip and 2 <= row.minute < 8).map(row => row.minute).max()
  if last_trip is some(tripped)
      and not own.any(row => row.word is :start and tripped < row.minute <= 8) {
    return false
  }

  own.any(on => {
    on.word is :start and on.minute <= 8 and not own.any(off => {
      off.pump == on.pump and off.word is not :start and on.minute <= off.minute < all_open
    })
  })
}

fn expect_stall(first: Minute?, second: Minute?, pumps: [PumpChange]) -> Stage {
  var script = "09:02 D start; 09:08 D stop"
  for row in pumps {
    script.add("; 09:0{row.minute} {row.pump.name.upper_ascii()} {row.word.name}")
  }

  // A valve that opens before the request was left open by an attempt long before.
  var all_open = 2
  for (tag, opening) in [("D-V1", first), ("D-V2", second)] {
    all_open = max(all_open, opening else 9)
    minute = opening else continue
    script.add("; {if minute < 2 { "07" } else { "09" }}:0{minute} {tag} open")
  }

  expected = if all_open > 8 {
    Stage.valves
  } else if has_pump(pumps, [:p1, :p2], all_open) and has_pump(pumps, [:p3], all_open) {
    :compressor
  } else {
    :pumps
  }

  attempts = assemble(small_plant().chillers[3], log(script), 15m, at("12:00"))
  attempt = attempts.first_where(each => each.began == at("09:02")) else panic("it was requested")
  expect (script, attempt.outcome, attempt.stall())
    == (script, :failed(at("09:08"), :canceled), expected)
  expected
}

test "a failed start stalls where the model says" (seed: u64) {
  var rng = random.new(seed), seen = Set<Stage>()
  for _ in 0..100 {
    pumps = List.filled_by(rng.below(10), _ => PumpChange {
      minute: rng.below(10),
      word: [PumpWord.start, :start, :start, :start, :stop, :stop, :trip][rng.below(7)],
      pump: Pump.all[rng.below(3)],
    })

    seen.add(expect_stall(Minute.of(rng.below(11)), Minute.of(rng.below(8)), pumps))
  }

  expect seen.size == Stage.all.size
}

import ./fixtures { at, log, small_plant }

// Chiller A's attempts, in logs that go on until noon.
fn attempts_in(script: Str) -> List<Attempt> {
  chiller = small_plant().chillers[0]
  assemble(chiller, log(script).filter(event => chiller.uses(event.tag)), 15m, at("12:00"))
}

fn only_attempt(script: Str) -> Attempt {
  [attempt] = attempts_in(script) else panic("expected one attempt")
  attempt
}

const valves_open = "09:00 A start; 09:01 A-V1 open; 09:02 A-V2 open"

test "a whole start is one attempt" {
  expect only_attempt("{valves_open}; 09:02 A start; 09:03 P2 start; 09:05 A-C start") == Attempt {
    began: at("09:00"),
    is_requested: true,
    valves: [
      Step { tags: ["A-V1"], progress: :done("A-V1", at("09:01")) },
      Step { tags: ["A-V2"], progress: :done("A-V2", at("09:02")) },
    ],
    pumps: [Step { tags: ["P1", "P2"], progress: :done("P2", at("09:03")) }],
    outcome: :started(at("09:05")),
  }
}

test "a valve or the compressor can begin an attempt, but a shared pump can't" {
  expect only_attempt("08:59 P1 start; 09:01 A-V1 open; 09:05 A-C start").began == at("09:01")
  expect not only_attempt("09:05 A-C start").is_requested
  expect attempts_in("09:00 B start; 09:01 P1 start; 09:05 B-C start").is_empty()
  expect attempts_in("00:00 A-C running; 00:00 A-V1 open; 09:00 A start").is_empty()
}

test "a failed attempt stalls at the first stage that it didn't get through" {
  expect only_attempt("09:00 A start; 09:01 A-V1 open; 09:02 P1 start").stall() == :valves
  expect only_attempt("08:00 P1 start; 08:30 P1 stop; {valves_open}").stall() == :pumps
  expect only_attempt("08:00 P1 start; {valves_open}").stall() == :compressor
  expect only_attempt("{valves_open}; 09:03 P1 start; 09:08 P1 stop").stall() == :compressor
}

test "a pump trip stalls the attempt until another pump starts" {
  tripped = "08:00 P1 start; {valves_open}; 09:03 P2 start; 09:04 P2 trip"
  expect only_attempt(tripped).stall() == :pumps
  expect only_attempt("{tripped}; 09:05 P2 start").stall() == :compressor
}

test "each way that an attempt can end" {
  expect only_attempt(valves_open).outcome == :failed(at("09:15"), :timed_out)
  expect only_attempt("{valves_open}; 09:04 A stop").outcome == :failed(at("09:04"), :canceled)
  expect only_attempt("{valves_open}; 09:04 A-C trip").outcome == :failed(at("09:04"), :tripped)
  expect only_attempt("{valves_open}; 09:04 A-V2 close").outcome
    == :failed(at("09:04"), :valve_closed("A-V2"))
  expect only_attempt("{valves_open}; 09:04 A-C running").outcome == :found_running(at("09:04"))
  expect only_attempt("11:50 A start").outcome == :unfinished
}

test "a compressor that starts too late, or twice, has an attempt of its own" {
  expect only_attempt("{valves_open}; 09:15 A-C start").outcome == :started(at("09:15"))
  attempts = attempts_in("{valves_open}; 09:15:01 A-C start; 09:16 A-C start")
  expect attempts.map(attempt => attempt.outcome)
    == [:failed(at("09:15"), :timed_out), :started(at("09:15:01")), :started(at("09:16"))]
  expect attempts[1].valves[0].progress == :already("A-V1")
}

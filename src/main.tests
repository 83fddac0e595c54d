// These tests run the real main on a simulated machine.
import server/scenarios { CommandResult, run_command, start_command, write_file }
import ./fixtures { rows }

const inputs = "--plant plant.csv --demand demand.csv valves.csv machines.csv"

fn write_log(name: Str, script: Str) { write_file(name, "time,equipment,event\n{rows(script)}") }

fn with_tool(scene: fn()) {
  scenarios.run(main, autostart: false, files: [("plant.csv", fixtures.plant_file)], () => {
    write_log("valves.csv", "09:01 A-V1 open; 09:01 A-V2 open; 09:31 B-V1 open")
    write_log("machines.csv", "09:02 P1 start; 09:04 A-C start; 09:30 B start; 09:40 B stop")
    write_file("demand.csv", "time,demand_tr\n{rows("09:00 800")}")
    scene()
  })
}

fn refusal(exit_code: u8, message: Str) -> CommandResult {
  CommandResult { exit_code, stderr: "chillers: {message}\n" }
}

test "separate logs become one timeline" with scenarios {
  expected = """
    Tuesday 2026-07-14

       00    02    04    06    08    10    12    14    16    18    20    22
    A  ???????????????????????????###??????????????????????????????????????????
    B  ????????????????????????????x???????????????????????????????????????????
    C  ????????????????????????????.???????????????????????????????????????????
    D  ????????????????????????????.???????????????????????????????????????????
       . off  ? not known  # running  u unnecessary  x failed start  ! trip

    09:01:00  A  start: needed
                   A-V1 open 09:01:00, A-V2 open 09:01:00, P1 on 09:02:00, compressor on 09:04:00
                   the others fell short at 09:04:00: demand 800 TR, capacity 0 TR
    09:30:00  B  FAILED START, stalled at the valves: B-V2 didn't open
                   requested, B-V1 open 09:31:00, P1 already on, canceled 09:40:00

    Compressor starts: 1 (1 needed)
    Short runs that the others could have covered: 0
    Failed starts: 1
    Trips while running: 0

    """
  with_tool(() => {
    expect run_command(inputs) == CommandResult { stdout: expected }
    expect run_command("{inputs} valves.csv --day 2026-07-14") == CommandResult { stdout: expected }
    expect run_command("{inputs} --sequence-limit 5m").stdout.contains("timed out 09:35:00")
  })
}

test "each option changes the judgment that it is about" with scenarios {
  with_tool(() => {
    write_log("valves.csv", "")
    write_log("machines.csv", "08:00 A-C running; 09:00 B-C start; 09:25 B-C stop")
    expect run_command(inputs).stdout.contains("could have covered: 1 (B 09:00:00)")
    expect run_command("{inputs} --short 24m").stdout.contains("could have covered: 0\n")
    expect run_command("{inputs} --hold 24m").stdout.contains("(1 undecided)")
    write_log("machines.csv", "08:00 A-C running; 09:00 A-C stop; 09:20 B-C start")
    expect run_command(inputs).stdout.contains("(1 needed)")
    expect run_command("{inputs} --swap-window 20m").stdout.contains("(1 swap)")
    write_log("machines.csv", "08:00 A-C running; 08:00 C-C running; 09:00 A trip; 09:20 B-C start")
    expect run_command(inputs).stdout.contains("(1 replacement)")
    expect run_command("{inputs} --recovery 20m").stdout.contains("(1 undecided)")
  })
}

test "bad input is refused, and nothing is printed" with scenarios {
  with_tool(() => {
    expect run_command("{inputs} x") == refusal(2, "\"x\": no such file or folder")
    expect run_command("{inputs} --sequence-limit 0s").exit_code == 2
    expect run_command("--plant plant.csv --demand demand.csv").exit_code == 2
    expect run_command("{inputs} --day 2026-07-15")
      == refusal(1, "the logs go from 2026-07-14 to 2026-07-14, and don't cover 2026-07-15")
    write_log("valves.csv", "09:00 Z open")
    expect run_command(inputs)
      == refusal(1, "valves.csv: line 2: the plant file has no equipment called \"Z\"")
    write_log("valves.csv", "")
    write_log("machines.csv", "")
    expect run_command(inputs) == refusal(1, "the logs have no events")
  })
}

test "a reader that goes away ends the tool with 141" with scenarios {
  with_tool(() => {
    process = start_command(inputs)
    process.close_output()
    expect process.wait_for_exit(1m) == 141
  })
}

const sample: [(Str, [u8])] = embed "../sample/"

test "the sample day has the summary that README.md shows" with scenarios {
  with_tool(() => {
    for (name, contents) in sample { write_file(name, contents) }
    result = run_command("--plant plant.csv --demand demand.csv chillers.csv valves.csv pumps.csv")
    expect result.stdout.lines().last_items(4) == [
      "Compressor starts: 5 (2 needed, 1 unnecessary, 1 replacement, 1 swap)",
      "Short runs that the others could have covered: 1 (CH-3 08:10:00)",
      "Failed starts: 1",
      "Trips while running: 1",
    ]
  })
}

// Changes one byte of one input, or cuts that input off there.
test "damaged input is reviewed or refused, and never crashes" (
  file: u8,
  position: u16,
  new_byte: u8?,
) with scenarios {
  with_tool(() => {
    for (name, contents) in sample { write_file(name, contents) }
    (name, contents) = sample[Int(file) % sample.size]
    var damaged = copy contents
    index = Int(position) % damaged.size
    if new_byte is some(byte) { damaged[index] = byte } else { damaged.truncate(index) }
    write_file(name, damaged)
    result = run_command("--plant plant.csv --demand demand.csv chillers.csv valves.csv pumps.csv")
    if damaged.utf8() is none {
      expect result.exit_code == 2
    } else {
      expect result.exit_code == if result.stdout.is_empty() { 1 } else { 0 }
    }
  })
}

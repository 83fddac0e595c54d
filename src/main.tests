// Tests the command's options, its refusals and README.md's examples. See also timelines/.
import server/scenarios { CommandResult, run_command, start_command, write_file }
import ./command { Inputs, on_machine }
import ./fixtures { capacity_file, log_file, small_chillers }

// Runs `scene` with the arguments for a morning whose valves have a log of their own.
fn with_morning(scene: fn(Str)) {
  on_machine(() => {
    write_file("valves.csv", log_file("09:01 A-V1 open; 09:01 A-V2 open; 09:31 B-V1 open"))
    log = "09:02 P1 start; 09:04 A-C start; 09:30 B start; 09:40 B stop"
    scene("valves.csv {Inputs { chillers: small_chillers, log, demand: "09:00 800" }.write()}")
  })
}

fn refusal(exit_code: u8, message: Str) -> CommandResult {
  CommandResult { exit_code, stderr: "chillers: {message}\n" }
}

test "separate logs become one timeline" with scenarios {
  expected = """
    Tuesday 2026-07-14

       00    02    04    06    08    10    12    14    16    18    20    22
    A  ???????????????????????????###??????????????????????????????????????????
    B  ????????????????????????????x???????????????????????????????????????????
    C  ????????????????????????????.???????????????????????????????????????????
    D  ????????????????????????????.???????????????????????????????????????????
       . off  ? not known  # running  u unnecessary  x failed start  ! trip

    09:01:00  A  start: needed
                   A-V1 open 09:01:00, A-V2 open 09:01:00, P1 on 09:02:00, compressor on 09:04:00
                   the others fell short at 09:04:00: demand 800 TR, capacity 0 TR
    09:30:00  B  FAILED START, stalled at the valves: B-V2 didn't open
                   requested, B-V1 open 09:31:00, P1 already on, canceled 09:40:00

    Compressor starts: 1 (1 needed)
    Short runs that the others could have covered: 0
    Failed starts: 1
    Trips while running: 0

    """
  with_morning(inputs => {
    expect run_command(inputs) == CommandResult { stdout: expected }
    expect run_command("{inputs} valves.csv --day 2026-07-14") == CommandResult { stdout: expected }
    expect run_command("{inputs} --sequence-limit 5m").stdout.contains("timed out 09:35:00")
  })
}

test "logs may differ in their columns, case and time zones, and repeat each other" with scenarios {
  machines = """
    Event,Time,Equipment,Note
    STOP,2026-07-14T06:24:00Z,CA,
    stop,2026-07-14 10:23,A,by hand
    start,2026-07-14 10:04,CB,
    start,2026-07-14T10:00:00+04:00,B,
    running,2026-07-14 00:00,CA,
    stop,2026-07-14 18:00,CB,
    """
  log = """
    00:00 P1 running; 10:01 VB open; 10:02 P2 start; 10:04 CB start; 10:25 P1 stop; 10:26 VA close
    18:01 P2 stop
    """
  expected = """
    Tuesday 2026-07-14

       00    02    04    06    08    10    12    14    16    18    20    22
    A  ################################......................??????????????????
    B  ..............................########################??????????????????
       . off  ? not known  # running  u unnecessary  x failed start  ! trip

    00:00:00  A  found running
    10:00:00  B  start: swap, took over from A (stopped 10:24:00)
                   requested, VB open 10:01:00, P2 on 10:02:00, compressor on 10:04:00
                   the others fell short at 10:24:00: demand 800 TR, capacity 0 TR
    10:24:00  A  stop
                   requested 10:23:00, P1 off 10:25:00, VA closed 10:26:00
    18:00:00  B  stop after 7h56m
                   P2 off 18:01:00, VB not seen closing

    Compressor starts: 1 (1 swap)
    Short runs that the others could have covered: 0
    Failed starts: 0
    Trips while running: 0

    """
  chillers = "A,1000,VA,P1|P2,CA\nB,1000,VB,P1|P2,CB"
  on_machine(() => {
    write_file("machines.csv", machines)
    files = Inputs { chillers, log, demand: "00:00 800" }.write()
    expect run_command("machines.csv {files} --hold 24h --swap-window 20m")
      == CommandResult { stdout: expected }
  })
}

fn timeline_with(log: Str, options: Str = "") -> Text {
  Inputs { chillers: small_chillers, log, demand: "09:00 800" }.timeline(options)
}

test "each option changes the judgment that it is about" with scenarios {
  covered = "08:00 A-C running; 09:00 B-C start; 09:25 B-C stop"
  expect timeline_with(covered).contains("could have covered: 1 (B 09:00:00)")
  expect timeline_with(covered, "--short 24m").contains("could have covered: 0\n")
  expect timeline_with(covered, "--hold 24m").contains("(1 undecided)")
  after_stop = "08:00 A-C running; 09:00 A-C stop; 09:20 B-C start"
  expect timeline_with(after_stop).contains("(1 needed)")
  expect timeline_with(after_stop, "--swap-window 20m").contains("(1 swap)")
  after_trip = "08:00 A-C running; 08:00 C-C running; 09:00 A trip; 09:20 B-C start"
  expect timeline_with(after_trip).contains("(1 replacement)")
  expect timeline_with(after_trip, "--recovery 20m").contains("(1 undecided)")
}

test "bad input is refused, and nothing is printed" with scenarios {
  with_morning(inputs => {
    expect run_command("{inputs} x") == refusal(2, "\"x\": no such file or folder")
    expect run_command("{inputs} --sequence-limit 0s").exit_code == 2
    expect run_command("--plant plant.csv --demand demand.csv").exit_code == 2
    expect run_command("{inputs} --day 2026-07-15")
      == refusal(1, "the logs go from 2026-07-14 to 2026-07-14, and don't cover 2026-07-15")
    write_file("valves.csv", log_file("09:00 Z open"))
    expect run_command(inputs)
      == refusal(1, "valves.csv: line 2: the plant file has no equipment called \"Z\"")
    write_file("valves.csv", log_file(""))
    write_file("log.csv", log_file(""))
    expect run_command(inputs) == refusal(1, "the logs have no events")
  })
}

test "one row of unknown equipment refuses the whole log" with scenarios {
  chillers = "A,1000,,,CA\nB,1000,,,CB"
  inputs = Inputs { chillers, log: "08:00 CA start; 09:00 CZ stop", demand: "08:00 800" }
  on_machine(() => {
    expect run_command(inputs.write())
      == refusal(1, "log.csv: line 3: the plant file has no equipment called \"CZ\"")
  })
}

test "a reserve is a whole number from 0 to 100" with scenarios {
  with_morning(inputs => {
    expect run_command("{inputs} --reserve 100").exit_code == 0
    for wrong in ["101", "7.5", "-1", "10%", "ten", "1e1", "99999999999999999999"] {
      result = run_command("{inputs} --reserve {wrong}")
      expect result.exit_code == 2 and result.stdout.is_empty()
      expect result.stderr.contains("--reserve")
    }
  })
}

test "a mistake in the capacity file is given with its file and line" with scenarios {
  with_morning(inputs => {
    arguments = "{inputs} --capacity capacity.csv"
    expect run_command(arguments) == refusal(2, "\"capacity.csv\": no such file or folder")
    write_file("capacity.csv", capacity_file("08:00 D 1001; 08:30 A 1001"))
    expect run_command(arguments) == refusal(
      1,
      "capacity.csv: line 3: \"1001\" isn't a number of TR from 0 to A's rating of 1000",
    )
    write_file("capacity.csv", capacity_file("08:00 A-C 900"))
    expect run_command(arguments)
      == refusal(1, "capacity.csv: line 2: the plant file has no chiller called \"A-C\"")
  })
}

test "a reader that goes away ends the tool with 141" with scenarios {
  with_morning(inputs => {
    process = start_command(inputs)
    process.close_output()
    expect process.wait_for_exit(1m) == 141
  })
}

const sample: [(Str, [u8])] = embed "../sample/"

// Runs `scene` with the arguments of README.md's first example.
fn with_sample(scene: fn(Str)) {
  on_machine(() => {
    for (name, contents) in sample { write_file(name, contents) }
    scene("--plant plant.csv --demand demand.csv chillers.csv valves.csv pumps.csv")
  })
}

test "the sample day has the summary that README.md shows" with scenarios {
  with_sample(files => {
    result = run_command(files)
    expect result.stdout.lines().last_items(4) == [
      "Compressor starts: 5 (2 needed, 1 unnecessary, 1 replacement, 1 swap)",
      "Short runs that the others could have covered: 1 (CH-3 08:10:00)",
      "Failed starts: 1",
      "Trips while running: 1",
    ]
  })
}

test "with its figures, the sample's short run is needed, as README.md says" with scenarios {
  with_sample(files => {
    timeline = run_command("{files} --capacity capacity.csv").stdout
    expect timeline.contains("CH-3  start: needed, only because of derating, worst CH-1 at 1500 of")
    expect timeline.contains("capacity 3750 TR (rated 5000 TR)")
    expect timeline.lines().last_items(5) == [
      "Compressor starts: 5 (3 needed, 1 replacement, 1 swap)",
      "Short runs that the others could have covered: 0",
      "Starts needed only because of derating: 1 (CH-3 08:10:00)",
      "Failed starts: 1",
      "Trips while running: 1",
    ]
  })
}

test "with a reserve of 35, the sample's short run kept it, as README.md says" with scenarios {
  with_sample(files => {
    timeline = run_command("{files} --reserve 35").stdout
    expect timeline.contains("CH-3  start: reserve, short run of 31m")
    expect timeline.contains("lacked the reserve at 08:30:00: demand 3800 TR, reserve 1330 TR,\n")
    expect timeline.lines().last_items(4)[..2] == [
      "Compressor starts: 5 (2 needed, 1 reserve, 1 replacement, 1 swap)",
      "Short runs that the others could have covered: 0",
    ]
  })
}

// Changes one byte of one input, or cuts that input off there.
test "damaged input is reviewed or refused, and never crashes" (
  file: u8,
  position: u16,
  new_byte: u8?,
  has_figures: Bool,
) with scenarios {
  with_sample(files => {
    (name, contents) = sample[Int(file) % sample.size]
    var damaged = copy contents
    index = Int(position) % damaged.size
    if new_byte is some(byte) { damaged[index] = byte } else { damaged.truncate(index) }
    write_file(name, damaged)
    option = if has_figures or name == "capacity.csv" { " --capacity capacity.csv" } else { "" }
    result = run_command(files + option)
    if damaged.utf8() is none {
      expect result.exit_code == 2
    } else {
      expect result.exit_code == if result.stdout.is_empty() { 1 } else { 0 }
    }
  })
}

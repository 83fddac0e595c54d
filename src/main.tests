// These tests run the real main on a simulated machine.
import server/scenarios { CommandResult, run_command, start_command, write_file }
import ./command { Inputs, alike, bare_chillers, on_machine }
import ./fixtures { capacity_file, log_file, small_chillers }

// Runs `scene` with the arguments for a morning whose valves have a log of their own.
fn with_morning(scene: fn(Str)) {
  on_machine(() => {
    write_file("valves.csv", log_file("09:01 A-V1 open; 09:01 A-V2 open; 09:31 B-V1 open"))
    log = "09:02 P1 start; 09:04 A-C start; 09:30 B start; 09:40 B stop"
    scene("valves.csv {Inputs { chillers: small_chillers, log, demand: "09:00 800" }.write()}")
  })
}

fn refusal(exit_code: u8, message: Str) -> CommandResult {
  CommandResult { exit_code, stderr: "chillers: {message}\n" }
}

test "separate logs become one timeline" with scenarios {
  expected = """
    Tuesday 2026-07-14

       00    02    04    06    08    10    12    14    16    18    20    22
    A  ???????????????????????????###??????????????????????????????????????????
    B  ????????????????????????????x???????????????????????????????????????????
    C  ????????????????????????????.???????????????????????????????????????????
    D  ????????????????????????????.???????????????????????????????????????????
       . off  ? not known  # running  u unnecessary  x failed start  ! trip

    09:01:00  A  start: needed
                   A-V1 open 09:01:00, A-V2 open 09:01:00, P1 on 09:02:00, compressor on 09:04:00
                   the others fell short at 09:04:00: demand 800 TR, capacity 0 TR
    09:30:00  B  FAILED START, stalled at the valves: B-V2 didn't open
                   requested, B-V1 open 09:31:00, P1 already on, canceled 09:40:00

    Compressor starts: 1 (1 needed)
    Short runs that the others could have covered: 0
    Failed starts: 1
    Trips while running: 0

    """
  with_morning(inputs => {
    expect run_command(inputs) == CommandResult { stdout: expected }
    expect run_command("{inputs} valves.csv --day 2026-07-14") == CommandResult { stdout: expected }
    expect run_command("{inputs} --sequence-limit 5m").stdout.contains("timed out 09:35:00")
  })
}

fn timeline_with(log: Str, options: Str = "") -> Text {
  Inputs { chillers: small_chillers, log, demand: "09:00 800" }.timeline(options)
}

test "each option changes the judgment that it is about" with scenarios {
  covered = "08:00 A-C running; 09:00 B-C start; 09:25 B-C stop"
  expect timeline_with(covered).contains("could have covered: 1 (B 09:00:00)")
  expect timeline_with(covered, "--short 24m").contains("could have covered: 0\n")
  expect timeline_with(covered, "--hold 24m").contains("(1 undecided)")
  after_stop = "08:00 A-C running; 09:00 A-C stop; 09:20 B-C start"
  expect timeline_with(after_stop).contains("(1 needed)")
  expect timeline_with(after_stop, "--swap-window 20m").contains("(1 swap)")
  after_trip = "08:00 A-C running; 08:00 C-C running; 09:00 A trip; 09:20 B-C start"
  expect timeline_with(after_trip).contains("(1 replacement)")
  expect timeline_with(after_trip, "--recovery 20m").contains("(1 undecided)")
}

// The lines about starts, for a plant whose chillers have one valve each.
fn start_lines(log: Str, demand: Str) -> List<Text> {
  chillers =
    [1, 2, 3, 4].map(n => "CH-{n},{if n == 4 { 2000 } else { 1000 }},V-{n},P-1|P-2,C-{n}\n")
  Inputs { chillers: chillers.join(""), log: "08:00 C-1 running; {log}", demand }.timeline()
    .lines()
    .filter(line => line.contains("start: ") or line.contains("FAILED START"))
    .map(line => Text(line))
}

test "no start is called needed in place of a trip that is still open" with scenarios {
  expect start_lines(
    "08:00 C-4 running; 09:00 C-4 trip; 09:40 C-2 start; 10:10 C-3 start; 12:00 C-3 stop",
    "08:00 900; 09:45 1800; 10:15 2600",
  )
    == [
      "09:40:00  CH-2  start: replacement, took over from CH-4 (tripped 09:00:00)",
      "10:10:00  CH-3  start: replacement, took over from CH-4 (tripped 09:00:00)",
    ]

  tripped = "08:00 C-2 running; 09:00 C-2 trip"
  expect start_lines(
    "{tripped}; 09:40 C-3 start; 09:50 C-3 stop; 10:10 C-2 start; 12:00 C-2 stop",
    "08:00 900; 10:15 1800",
  )
    == [
      "09:40:00  CH-3  start: replacement, took over from CH-2 (tripped 09:00:00), short run of 10m",
      "10:10:00  CH-2  start: replacement, took over from CH-2 (tripped 09:00:00)",
    ]

  both = "09:58 CH-3 start; 10:01 CH-4 start; 10:05 C-3 start; 12:00 C-3 stop; 12:30 C-4 stop"
  for clock in ["10:03", "10:06"] {
    expect start_lines("{tripped}; {both}; {clock} C-4 start", "08:00 900; 10:04 3500") == [
      "09:58:00  CH-3  start: replacement, took over from CH-2 (tripped 09:00:00)",
      "10:01:00  CH-4  start: needed",
    ]
  }
}

test "a lost stop isn't cover, and a stopped pump isn't the compressor's fault" with scenarios {
  lost_stop = """
    08:00 C-2 running; 09:00 CH-2 stop; 10:00 C-3 start; 10:30 C-3 stop
    13:00 CH-2 start; 13:01 V-2 open; 13:10 CH-2 stop; 13:11 V-2 close
    """
  expect start_lines(lost_stop, "08:00 1800") == [
    "10:00:00  CH-3  start: undecided, short run of 30m",
    "13:00:00  CH-2  FAILED START, stalled at the pumps: P-1 or P-2 didn't start",
  ]

  stopped_pump = """
    08:00 P-1 running; 09:00 CH-2 start; 09:00:30 C-1 stop; 09:01 P-1 stop; 09:02 V-2 open
    09:10 CH-2 stop; 09:11 V-2 close
    """
  expect start_lines(stopped_pump, "08:00 900")
    == ["09:00:00  CH-2  FAILED START, stalled at the pumps: P-1 or P-2 didn't start"]
}

test "bad input is refused, and nothing is printed" with scenarios {
  with_morning(inputs => {
    expect run_command("{inputs} x") == refusal(2, "\"x\": no such file or folder")
    expect run_command("{inputs} --sequence-limit 0s").exit_code == 2
    expect run_command("--plant plant.csv --demand demand.csv").exit_code == 2
    expect run_command("{inputs} --day 2026-07-15")
      == refusal(1, "the logs go from 2026-07-14 to 2026-07-14, and don't cover 2026-07-15")
    write_file("valves.csv", log_file("09:00 Z open"))
    expect run_command(inputs)
      == refusal(1, "valves.csv: line 2: the plant file has no equipment called \"Z\"")
    write_file("valves.csv", log_file(""))
    write_file("log.csv", log_file(""))
    expect run_command(inputs) == refusal(1, "the logs have no events")
  })
}

test "a mistake in the capacity file is given with its file and line" with scenarios {
  with_morning(inputs => {
    arguments = "{inputs} --capacity capacity.csv"
    expect run_command(arguments) == refusal(2, "\"capacity.csv\": no such file or folder")
    write_file("capacity.csv", capacity_file("08:00 D 1001; 08:30 A 1001"))
    expect run_command(arguments) == refusal(
      1,
      "capacity.csv: line 3: \"1001\" isn't a number of TR from 0 to A's rating of 1000",
    )
    write_file("capacity.csv", capacity_file("08:00 A-C 900"))
    expect run_command(arguments)
      == refusal(1, "capacity.csv: line 2: the plant file has no chiller called \"A-C\"")
  })
}

test "a reader that goes away ends the tool with 141" with scenarios {
  with_morning(inputs => {
    process = start_command(inputs)
    process.close_output()
    expect process.wait_for_exit(1m) == 141
  })
}

const sample: [(Str, [u8])] = embed "../sample/"

// Runs `scene` with the arguments of README.md's first example.
fn with_sample(scene: fn(Str)) {
  on_machine(() => {
    for (name, contents) in sample { write_file(name, contents) }
    scene("--plant plant.csv --demand demand.csv chillers.csv valves.csv pumps.csv")
  })
}

test "the sample day has the summary that README.md shows" with scenarios {
  with_sample(files => {
    result = run_command(files)
    expect result.stdout.lines().last_items(4) == [
      "Compressor starts: 5 (2 needed, 1 unnecessary, 1 replacement, 1 swap)",
      "Short runs that the others could have covered: 1 (CH-3 08:10:00)",
      "Failed starts: 1",
      "Trips while running: 1",
    ]
  })
}

test "with its figures, the sample day has the lines that README.md shows" with scenarios {
  with_sample(files => {
    timeline = run_command("{files} --capacity capacity.csv").stdout
    expect timeline.contains("CH-3  start: needed, only because of derating, worst CH-1 at 1500 of")
    expect timeline.contains("capacity 3750 TR (rated 5000 TR)")
    expect timeline.lines().last_items(5) == [
      "Compressor starts: 5 (3 needed, 1 replacement, 1 swap)",
      "Short runs that the others could have covered: 0",
      "Starts needed only because of derating: 1 (CH-3 08:10:00)",
      "Failed starts: 1",
      "Trips while running: 1",
    ]
  })
}

test "with a reserve, the sample day has the lines that README.md shows" with scenarios {
  with_sample(files => {
    timeline = run_command("{files} --reserve 35").stdout
    expect timeline.contains("CH-3  start: reserve, short run of 31m")
    expect timeline.contains("lacked the reserve at 08:30:00: demand 3800 TR, reserve 1330 TR,\n")
    expect timeline.lines().last_items(4)[..2] == [
      "Compressor starts: 5 (2 needed, 1 reserve, 1 replacement, 1 swap)",
      "Short runs that the others could have covered: 0",
    ]
  })
}

// Changes one byte of one input, or cuts that input off there.
test "damaged input is reviewed or refused, and never crashes" (
  file: u8,
  position: u16,
  new_byte: u8?,
  has_figures: Bool,
) with scenarios {
  with_sample(files => {
    (name, contents) = sample[Int(file) % sample.size]
    var damaged = copy contents
    index = Int(position) % damaged.size
    if new_byte is some(byte) { damaged[index] = byte } else { damaged.truncate(index) }
    write_file(name, damaged)
    option = if has_figures or name == "capacity.csv" { " --capacity capacity.csv" } else { "" }
    result = run_command(files + option)
    if damaged.utf8() is none {
      expect result.exit_code == 2
    } else {
      expect result.exit_code == if result.stdout.is_empty() { 1 } else { 0 }
    }
  })
}

test "a pump that runs for another chiller doesn't get a start past the pumps" with scenarios {
  log = """
    08:00 C-1 running; 08:00 P-1 running; 09:00 CH-2 start; 09:01 V-2 open; 09:10 CH-2 stop
    09:11 V-2 close; 10:00 CH-3 start; 10:01 V-3 open; 10:02 P-3 start; 10:10 CH-3 stop
    10:11 P-3 stop; 10:11 V-3 close
    """
  expected = """
    Tuesday 2026-07-14

          00    02    04    06    08    10    12    14    16    18    20    22
    CH-1  ????????????????????????#######?????????????????????????????????????????
    CH-2  ????????????????????????...x..??????????????????????????????????????????
    CH-3  ????????????????????????......x?????????????????????????????????????????
          . off  ? not known  # running  u unnecessary  x failed start  ! trip

    08:00:00  CH-1  found running
    09:00:00  CH-2  FAILED START, stalled at the pumps: P-2 or P-3 didn't start
                      requested, V-2 open 09:01:00, P-1 already on, canceled 09:10:00
    10:00:00  CH-3  FAILED START, stalled at the compressor: it didn't start
                      requested, V-3 open 10:01:00, P-3 on 10:02:00, canceled 10:10:00

    Compressor starts: 0
    Short runs that the others could have covered: 0
    Failed starts: 2
    Trips while running: 0

    """
  expect Inputs { chillers: alike(3), log, demand: "08:00 950" }.timeline() == expected
}

test "a spare pump will do, and so will a bank whose pumps are all running" with scenarios {
  chillers = """
    CH-1,1000,V-1,P-1|P-2|P-3 T-1,C-1
    CH-2,1000,V-2,P-3|P-2|P-1 T-1,C-2
    CH-3,1000,V-3,P-1|P-2|P-3 T-1,C-3
    """
  log = """
    08:00 C-1 running; 08:00 P-1 running; 08:00 P-3 running; 08:00 T-1 running; 09:00 CH-2 start
    09:01 V-2 open; 09:10 CH-2 stop; 09:11 V-2 close; 10:00 CH-3 start; 10:01 V-3 open
    10:04 C-3 start; 11:00 CH-2 start; 11:01 V-2 open; 11:10 CH-2 stop; 11:11 V-2 close
    """
  expected = """
    Tuesday 2026-07-14

          00    02    04    06    08    10    12    14    16    18    20    22
    CH-1  ????????????????????????##########??????????????????????????????????????
    CH-2  ????????????????????????...x.....x??????????????????????????????????????
    CH-3  ????????????????????????......####??????????????????????????????????????
          . off  ? not known  # running  u unnecessary  x failed start  ! trip

    08:00:00  CH-1  found running
    09:00:00  CH-2  FAILED START, stalled at the compressor: it didn't start
                      requested, V-2 open 09:01:00, P-3 already on, T-1 already on, canceled 09:10:00
    10:00:00  CH-3  start: needed
                      requested, V-3 open 10:01:00, P-1 already on, T-1 already on,
                      compressor on 10:04:00
                      the others fell short at 10:30:00: demand 1900 TR, capacity 1000 TR
    11:00:00  CH-2  FAILED START, stalled at the pumps: P-2 didn't start
                      requested, V-2 open 11:01:00, P-3 already on, T-1 already on, canceled 11:10:00

    Compressor starts: 1 (1 needed)
    Short runs that the others could have covered: 0
    Failed starts: 2
    Trips while running: 0

    """
  expect Inputs { chillers, log, demand: "08:00 950; 10:30 1900" }.timeline() == expected
}

test "an alarm on an idle chiller isn't a trip" with scenarios {
  log = """
    00:00 C-1 running; 00:00 V-3 close; 06:00 V-2 open; 06:03 C-2 start; 12:00 C-2 stop
    12:03 V-2 close; 14:00 CH-3 trip; 14:00 C-3 trip; 14:10 CH-3 trip; 14:30 V-2 open
    14:33 C-2 start; 14:53 C-2 stop; 14:56 V-2 close
    """
  expected = """
    Tuesday 2026-07-14

          00    02    04    06    08    10    12    14    16    18    20    22
    CH-1  #############################################???????????????????????????
    CH-2  ..................##################.......uu???????????????????????????
    CH-3  ............................................????????????????????????????
          . off  ? not known  # running  u unnecessary  x failed start  ! trip

    00:00:00  CH-1  found running
    06:00:00  CH-2  start: needed
                      V-2 open 06:00:00, compressor on 06:03:00
                      the others fell short at 06:30:00: demand 1800 TR, capacity 1000 TR
    12:00:00  CH-2  stop after 5h57m
                      V-2 closed 12:03:00
    14:00:00  CH-3  alarm while off
    14:10:00  CH-3  alarm while off
    14:30:00  CH-2  start: UNNECESSARY, short run of 20m
                      V-2 open 14:30:00, compressor on 14:33:00
                      the others had enough throughout, with least to spare at 14:33:00: demand 900 TR,
                      capacity 1000 TR
    14:53:00  CH-2  stop after 20m
                      V-2 closed 14:56:00

    Compressor starts: 2 (1 needed, 1 unnecessary)
    Short runs that the others could have covered: 1 (CH-2 14:30:00)
    Failed starts: 0
    Trips while running: 0

    """
  expect Inputs { chillers: alike(3), log, demand: "00:00 900; 06:30 1800; 11:30 900" }.timeline()
    == expected
}

test "a trip with no start stays a trip if a valve then closes" with scenarios {
  log = """
    00:00 C-1 running; 00:00 V-3 close; 08:00 C-3 trip; 08:15 V-3 close; 08:20 V-2 open
    08:23 C-2 start; 12:00 C-2 stop; 12:03 V-2 close; 12:18 CH-2 trip; 16:00 CH-3 trip
    """
  expected = """
    Tuesday 2026-07-14

          00    02    04    06    08    10    12    14    16    18    20    22
    CH-1  #################################################???????????????????????
    CH-2  .........................###########............????????????????????????
    CH-3  ????????????????????????!.......................????????????????????????
          . off  ? not known  # running  u unnecessary  x failed start  ! trip

    00:00:00  CH-1  found running
    08:00:00  CH-3  gap in the logs: no start, so it may have run since the logs began
    08:00:00  CH-3  TRIP
                      V-3 closed 08:15:00
    08:20:00  CH-2  start: replacement, took over from CH-3 (tripped 08:00:00)
                      V-2 open 08:20:00, compressor on 08:23:00
                      the others fell short at 08:23:00: demand 1800 TR, capacity 1000 TR
    12:00:00  CH-2  stop after 3h37m
                      V-2 closed 12:03:00
    12:18:00  CH-2  alarm while off
    16:00:00  CH-3  alarm while off

    Compressor starts: 1 (1 replacement)
    Short runs that the others could have covered: 0
    Failed starts: 0
    Trips while running: 1

    """
  expect Inputs { chillers: alike(3), log, demand: "00:00 1800; 11:30 900" }.timeline() == expected
}

test "a valve that opens late doesn't make a second failed start" with scenarios {
  log = """
    08:00 C-1 running; 08:00 P-1 running; 09:00 CH-2 start; 09:08 CH-2 stop; 09:09 V-2 open
    09:12 V-2 close; 11:00 CH-3 start; 11:30 V-3 open; 11:35 CH-3 stop; 11:36 V-3 close
    """
  expected = """
    Tuesday 2026-07-14

          00    02    04    06    08    10    12    14    16    18    20    22
    CH-1  ????????????????????????###########?????????????????????????????????????
    CH-2  ????????????????????????...x......??????????????????????????????????????
    CH-3  ????????????????????????.........x??????????????????????????????????????
          . off  ? not known  # running  u unnecessary  x failed start  ! trip

    08:00:00  CH-1  found running
    09:00:00  CH-2  FAILED START, stalled at the valves: V-2 didn't open
                      requested, P-1 already on, canceled 09:08:00, V-2 opened late 09:09:00
    11:00:00  CH-3  FAILED START, stalled at the valves: V-3 didn't open
                      requested, P-1 already on, timed out 11:15:00, V-3 opened late 11:30:00

    Compressor starts: 0
    Short runs that the others could have covered: 0
    Failed starts: 2
    Trips while running: 0

    """
  expect Inputs { chillers: alike(3), log, demand: "08:00 950" }.timeline() == expected
}

test "a late valve's attempt is listed if it has a request, or starts the compressor"
    with scenarios {
  chillers = """
    CH-1,1000,V-1,P-1|P-2,C-1
    CH-2,1000,EV-2 CV-2,P-1|P-2,C-2
    """
  log = """
    08:00 C-1 running; 08:00 P-1 running; 08:00 P-2 running; 09:00 CH-2 start; 09:08 CH-2 stop
    09:09 CV-2 open; 09:10 EV-2 open; 09:12 CV-2 close; 09:12 EV-2 close; 11:00 CH-2 start
    11:08 CH-2 stop; 11:09 EV-2 open; 11:10 CH-2 start; 11:18 CH-2 stop; 11:19 EV-2 close
    13:00 CH-2 start; 13:01 EV-2 open; 13:16 CV-2 open; 13:19 C-2 start; 16:00 C-2 stop
    16:03 EV-2 close; 16:03 CV-2 close
    """
  expected = """
    Tuesday 2026-07-14

          00    02    04    06    08    10    12    14    16    18    20    22
    CH-1  ????????????????????????#########################???????????????????????
    CH-2  ????????????????????????...x.....x.....x########????????????????????????
          . off  ? not known  # running  u unnecessary  x failed start  ! trip

    08:00:00  CH-1  found running
    09:00:00  CH-2  FAILED START, stalled at the valves: EV-2 didn't open, CV-2 didn't open
                      requested, P-1 already on, canceled 09:08:00, EV-2 opened late 09:10:00,
                      CV-2 opened late 09:09:00
    11:00:00  CH-2  FAILED START, stalled at the valves: EV-2 didn't open, CV-2 didn't open
                      requested, P-1 already on, canceled 11:08:00
    11:09:00  CH-2  FAILED START, stalled at the valves: CV-2 didn't open
                      EV-2 open 11:09:00, P-1 already on, canceled 11:18:00
    13:00:00  CH-2  FAILED START, stalled at the valves: CV-2 didn't open
                      requested, EV-2 open 13:01:00, P-1 already on, timed out 13:15:00
    13:16:00  CH-2  start: needed
                      EV-2 already open, CV-2 open 13:16:00, P-1 already on, compressor on 13:19:00
                      the others fell short at 13:30:00: demand 1500 TR, capacity 1000 TR
    16:00:00  CH-2  stop after 2h41m
                      EV-2 closed 16:03:00, CV-2 closed 16:03:00

    Compressor starts: 1 (1 needed)
    Short runs that the others could have covered: 0
    Failed starts: 4
    Trips while running: 0

    """
  expect Inputs { chillers, log, demand: "08:00 950; 13:30 1500" }.timeline() == expected
}

test "a start that may have replaced a lost trip is undecided" with scenarios {
  log = """
    06:00 C-1 running; 06:10 V-2 open; 06:15 C-2 start; 09:03 V-2 close; 09:10 V-3 open
    09:13 C-3 start; 15:00 C-3 stop; 15:03 V-3 close
    """
  expected = """
    Tuesday 2026-07-14

          00    02    04    06    08    10    12    14    16    18    20    22
    CH-1  ??????????????????############################??????????????????????????
    CH-2  ??????????????????#########?????????????????????????????????????????????
    CH-3  ??????????????????.........##################???????????????????????????
          . off  ? not known  # running  u unnecessary  x failed start  ! trip

    06:00:00  CH-1  found running
    06:10:00  CH-2  start: needed
                      V-2 open 06:10:00, compressor on 06:15:00
                      the others fell short at 06:15:00: demand 1800 TR, capacity 1000 TR
    09:03:00  CH-2  gap in the logs: no stop before V-2 closed, so it may have been off since 08:48:00
    09:10:00  CH-3  start: undecided
                      V-3 open 09:10:00, compressor on 09:13:00
                      CH-2 may have tripped by 09:03:00
    15:00:00  CH-3  stop after 5h47m
                      V-3 closed 15:03:00

    Compressor starts: 2 (1 needed, 1 undecided)
    Short runs that the others could have covered: 0
    Failed starts: 0
    Trips while running: 0

    """
  expect Inputs { chillers: alike(3), log, demand: "06:00 1800; 12:00 2400" }.timeline() == expected
}

test "a start is still needed long after a lost stop, or after a requested one" with scenarios {
  log = """
    06:00 C-1 running; 06:00 C-2 running; 09:03 V-2 close; 10:03 V-3 open; 10:04 V-4 open
    10:06 C-3 start; 10:07 C-4 start; 14:00 CH-4 stop; 14:03 V-4 close; 14:30 V-5 open
    14:33 C-5 start; 16:00 C-5 stop; 16:03 V-5 close
    """
  expected = """
    Tuesday 2026-07-14

          00    02    04    06    08    10    12    14    16    18    20    22
    CH-1  ??????????????????###############################???????????????????????
    CH-2  ??????????????????#########?????????????????????????????????????????????
    CH-3  ??????????????????............###################???????????????????????
    CH-4  ??????????????????............############??????????????????????????????
    CH-5  ??????????????????.........................#####????????????????????????
          . off  ? not known  # running  u unnecessary  x failed start  ! trip

    06:00:00  CH-1  found running
    06:00:00  CH-2  found running
    09:03:00  CH-2  gap in the logs: no stop before V-2 closed, so it may have been off since 08:48:00
    10:03:00  CH-3  start: undecided
                      V-3 open 10:03:00, compressor on 10:06:00
                      CH-2 may have tripped by 09:03:00
    10:04:00  CH-4  start: needed
                      V-4 open 10:04:00, compressor on 10:07:00
                      the others fell short at 10:07:00: demand 3400 TR, capacity 3000 TR
    14:00:00  CH-4  gap in the logs: no stop after its stop request, so it may have been off since 14:00:00
    14:30:00  CH-5  start: needed
                      V-5 open 14:30:00, compressor on 14:33:00
                      the others fell short at 15:00:00: demand 4200 TR, capacity 4000 TR
    16:00:00  CH-5  stop after 1h27m
                      V-5 closed 16:03:00

    Compressor starts: 3 (2 needed, 1 undecided)
    Short runs that the others could have covered: 0
    Failed starts: 0
    Trips while running: 0

    """
  expect Inputs { chillers: alike(5), log, demand: "06:00 1800; 10:00 3400; 15:00 4200" }.timeline()
    == expected
}

test "starts are judged by each moment's figures, in any order and past the end of the logs"
    with scenarios {
  log = """
    06:00 C-1 running; 08:00 C-2 start; 08:30 C-2 stop; 12:56 CH-2 start; 13:00 C-2 start
    13:40 C-2 stop; 19:00 C-3 start; 19:30 C-3 stop
    """
  demand = "06:00 950"
  figures = """
    2026-07-14 19:20:00 CH-1 950
    2026-07-14T09:10:00Z CH-1 900.7
    2026-07-14 19:30:00 CH-1 500
    2026-07-14 18:00:00 CH-1 980
    2026-07-14 19:20:00 CH-1 950
    2026-07-15 06:00:00 CH-1 1000
    """
  expected = """
    Tuesday 2026-07-14

          00    02    04    06    08    10    12    14    16    18    20    22
    CH-1  ??????????????????#########################################?????????????
    CH-2  ??????????????????......uu.............##.................??????????????
    CH-3  ??????????????????.......................................uu?????????????
    CH-4  ??????????????????........................................??????????????
          . off  ? not known  # running  u unnecessary  x failed start  ! trip

    06:00:00  CH-1  found running
    08:00:00  CH-2  start: UNNECESSARY, short run of 30m
                      compressor on 08:00:00
                      the others had enough throughout, with least to spare at 08:00:00: demand 950 TR,
                      capacity 1000 TR
    08:30:00  CH-2  stop after 30m
    12:56:00  CH-2  start: needed, only because of derating, worst CH-1 at 900 of 1000 TR, short run of 40m
                      requested, compressor on 13:00:00
                      the others fell short at 13:10:00: demand 950 TR, capacity 900 TR (rated 1000 TR)
    13:40:00  CH-2  stop after 40m
    19:00:00  CH-3  start: UNNECESSARY, short run of 30m
                      compressor on 19:00:00
                      the others had enough throughout, with least to spare at 19:20:00: demand 950 TR,
                      capacity 950 TR (rated 1000 TR)
    19:30:00  CH-3  stop after 30m

    Compressor starts: 3 (1 needed, 2 unnecessary)
    Short runs that the others could have covered: 2 (CH-2 08:00:00, CH-3 19:00:00)
    Starts needed only because of derating: 1 (CH-2 12:56:00)
    Failed starts: 0
    Trips while running: 0

    """
  expect Inputs { chillers: bare_chillers, log, demand, figures }.timeline() == expected
}

test "two starts that would cover each other at their ratings aren't both put down to derating"
    with scenarios {
  log = "08:00 C-1 running; 09:00 C-2 start; 09:05 C-3 start; 14:30 C-3 stop; 15:00 C-2 stop"
  demand = "08:00 800; 09:10 1900; 14:00 800"
  figures = "06:00 CH-1 900; 06:00 CH-2 900; 06:00 CH-3 900"
  expected = """
    Tuesday 2026-07-14

          00    02    04    06    08    10    12    14    16    18    20    22
    CH-1  ????????????????????????######################??????????????????????????
    CH-2  ????????????????????????...##################???????????????????????????
    CH-3  ????????????????????????...#################.???????????????????????????
    CH-4  ????????????????????????.....................???????????????????????????
          . off  ? not known  # running  u unnecessary  x failed start  ! trip

    08:00:00  CH-1  found running
    09:00:00  CH-2  start: needed
                      compressor on 09:00:00
                      the others fell short at 09:10:00: demand 1900 TR,
                      capacity 1800 TR (rated 2000 TR)
    09:05:00  CH-3  start: needed, only because of derating, worst CH-1 at 900 of 1000 TR
                      compressor on 09:05:00
                      the others fell short at 09:10:00: demand 1900 TR,
                      capacity 1800 TR (rated 2000 TR)
    14:30:00  CH-3  stop after 5h25m
    15:00:00  CH-2  stop after 6h00m

    Compressor starts: 2 (2 needed)
    Short runs that the others could have covered: 0
    Starts needed only because of derating: 1 (CH-3 09:05:00)
    Failed starts: 0
    Trips while running: 0

    """
  expect Inputs { chillers: bare_chillers, log, demand, figures }.timeline() == expected
}

test "derating names the worst chiller, and doesn't explain a peak above the ratings"
    with scenarios {
  log = """
    08:00 C-1 running; 08:00 C-4 running; 12:00 C-2 start; 14:00 C-2 stop; 16:00 C-3 start
    18:00 C-3 stop
    """
  demand = "08:00 2700; 17:00 3001; 17:30 2700"
  figures = "08:00 CH-1 850; 08:00 CH-4 1900; 13:00 CH-4 1800"
  expected = """
    Tuesday 2026-07-14

          00    02    04    06    08    10    12    14    16    18    20    22
    CH-1  ????????????????????????###############################?????????????????
    CH-2  ????????????????????????............######............??????????????????
    CH-3  ????????????????????????........................######??????????????????
    CH-4  ????????????????????????###############################?????????????????
          . off  ? not known  # running  u unnecessary  x failed start  ! trip

    08:00:00  CH-1  found running
    08:00:00  CH-4  found running
    12:00:00  CH-2  start: needed, only because of derating, worst CH-4 at 1800 of 2000 TR
                      compressor on 12:00:00
                      the others fell short at 13:00:00: demand 2700 TR,
                      capacity 2650 TR (rated 3000 TR)
    14:00:00  CH-2  stop after 2h00m
    16:00:00  CH-3  start: needed
                      compressor on 16:00:00
                      the others fell short at 16:00:00: demand 2700 TR,
                      capacity 2650 TR (rated 3000 TR)
    18:00:00  CH-3  stop after 2h00m

    Compressor starts: 2 (2 needed)
    Short runs that the others could have covered: 0
    Starts needed only because of derating: 1 (CH-2 12:00:00)
    Failed starts: 0
    Trips while running: 0

    """
  expect Inputs { chillers: bare_chillers, log, demand, figures }.timeline() == expected
}

test "a chiller with a blank covers nothing, but may have delivered its rating" with scenarios {
  log = """
    08:00 C-1 running; 08:00 C-4 running; 10:00 C-2 start; 10:30 C-2 stop; 13:50 C-2 start
    14:20 C-2 stop; 17:00 C-3 start; 19:00 C-3 stop
    """
  demand = "08:00 1900; 14:00 2100; 17:30 3100; 18:30 1900"
  figures = "09:00 CH-1 blank"
  expected = """
    Tuesday 2026-07-14

          00    02    04    06    08    10    12    14    16    18    20    22
    CH-1  ????????????????????????##################################??????????????
    CH-2  ????????????????????????......uu.........##..............???????????????
    CH-3  ????????????????????????...........................######???????????????
    CH-4  ????????????????????????##################################??????????????
          . off  ? not known  # running  u unnecessary  x failed start  ! trip

    08:00:00  CH-1  found running
    08:00:00  CH-4  found running
    10:00:00  CH-2  start: UNNECESSARY, short run of 30m
                      compressor on 10:00:00
                      the others had enough throughout, with least to spare at 10:00:00: demand 1900 TR,
                      capacity 2000 TR (rated 3000 TR)
    10:30:00  CH-2  stop after 30m
    13:50:00  CH-2  start: undecided, short run of 30m
                      compressor on 13:50:00
                      the capacity of CH-1 isn't known at 14:00:00
    14:20:00  CH-2  stop after 30m
    17:00:00  CH-3  start: needed
                      compressor on 17:00:00
                      the others fell short at 17:30:00: demand 3100 TR, capacity 3000 TR
    19:00:00  CH-3  stop after 2h00m

    Compressor starts: 3 (1 needed, 1 unnecessary, 1 undecided)
    Short runs that the others could have covered: 1 (CH-2 10:00:00)
    Starts needed only because of derating: 0
    Failed starts: 0
    Trips while running: 0

    """
  expect Inputs { chillers: bare_chillers, log, demand, figures }.timeline() == expected
}

test "a replacement makes up only the figure with which it came on" with scenarios {
  log = """
    08:00 C-1 running; 08:00 C-2 running; 09:00 C-2 trip; 09:10 C-3 start; 09:30 C-4 start
    15:00 C-4 stop; 16:00 C-3 stop
    """
  demand = "08:00 1900; 12:00 2400; 14:30 900"
  figures = "08:00 CH-2 950; 09:00 CH-2 0; 09:10 CH-3 500; 12:00 CH-3 1000"
  expected = """
    Tuesday 2026-07-14

          00    02    04    06    08    10    12    14    16    18    20    22
    CH-1  ????????????????????????#########################???????????????????????
    CH-2  ????????????????????????###!....................????????????????????????
    CH-3  ????????????????????????...#####################????????????????????????
    CH-4  ????????????????????????....#################...????????????????????????
          . off  ? not known  # running  u unnecessary  x failed start  ! trip

    08:00:00  CH-1  found running
    08:00:00  CH-2  found running
    09:00:00  CH-2  TRIP
    09:10:00  CH-3  start: replacement, took over from CH-2 (tripped 09:00:00)
                      compressor on 09:10:00
                      the others fell short at 09:10:00: demand 1900 TR, capacity 1000 TR
    09:30:00  CH-4  start: replacement, took over from CH-2 (tripped 09:00:00)
                      compressor on 09:30:00
                      the others fell short at 09:30:00: demand 1900 TR,
                      capacity 1500 TR (rated 2000 TR)
    15:00:00  CH-4  stop after 5h30m
    16:00:00  CH-3  stop after 6h50m

    Compressor starts: 2 (2 replacement)
    Short runs that the others could have covered: 0
    Starts needed only because of derating: 0
    Failed starts: 0
    Trips while running: 1

    """
  expect Inputs { chillers: bare_chillers, log, demand, figures }.timeline() == expected
}

test "a trip takes away only the figure from just before it" with scenarios {
  log = """
    08:00 C-1 running; 08:00 C-4 running; 09:00 C-4 trip; 09:10 C-2 start; 09:30 C-3 start
    15:00 C-3 stop; 16:00 C-2 stop
    """
  demand = "08:00 1900; 12:00 2400; 14:30 900"
  figures = "08:00 CH-4 1000; 09:00 CH-4 2000"
  expected = """
    Tuesday 2026-07-14

          00    02    04    06    08    10    12    14    16    18    20    22
    CH-1  ????????????????????????#########################???????????????????????
    CH-2  ????????????????????????...#####################????????????????????????
    CH-3  ????????????????????????....#################...????????????????????????
    CH-4  ????????????????????????###!....................????????????????????????
          . off  ? not known  # running  u unnecessary  x failed start  ! trip

    08:00:00  CH-1  found running
    08:00:00  CH-4  found running
    09:00:00  CH-4  TRIP
    09:10:00  CH-2  start: replacement, took over from CH-4 (tripped 09:00:00)
                      compressor on 09:10:00
                      the others fell short at 09:10:00: demand 1900 TR, capacity 1000 TR
    09:30:00  CH-3  start: needed
                      compressor on 09:30:00
                      the others fell short at 12:00:00: demand 2400 TR, capacity 2000 TR
    15:00:00  CH-3  stop after 5h30m
    16:00:00  CH-2  stop after 6h50m

    Compressor starts: 2 (1 needed, 1 replacement)
    Short runs that the others could have covered: 0
    Starts needed only because of derating: 0
    Failed starts: 0
    Trips while running: 1

    """
  expect Inputs { chillers: bare_chillers, log, demand, figures }.timeline() == expected
}

test "derating keeps a trip open, and a replacement at 0 makes up none of it" with scenarios {
  log = """
    08:00 C-1 running; 08:00 C-2 running; 09:00 C-2 trip; 11:00 C-3 start; 11:30 C-4 start
    15:00 C-4 stop; 16:00 C-3 stop
    """
  demand = "08:00 900; 12:00 2400; 14:30 700"
  figures = "08:00 CH-1 800; 08:00 CH-3 0; 11:05 CH-3 1000"
  expected = """
    Tuesday 2026-07-14

          00    02    04    06    08    10    12    14    16    18    20    22
    CH-1  ????????????????????????#########################???????????????????????
    CH-2  ????????????????????????###!....................????????????????????????
    CH-3  ????????????????????????.........###############????????????????????????
    CH-4  ????????????????????????..........###########...????????????????????????
          . off  ? not known  # running  u unnecessary  x failed start  ! trip

    08:00:00  CH-1  found running
    08:00:00  CH-2  found running
    09:00:00  CH-2  TRIP
    11:00:00  CH-3  start: replacement, took over from CH-2 (tripped 09:00:00)
                      compressor on 11:00:00
                      the others only fell short because of a trip, at 11:00:00: demand 900 TR,
                      capacity 800 TR (rated 1000 TR)
    11:30:00  CH-4  start: replacement, took over from CH-2 (tripped 09:00:00)
                      compressor on 11:30:00
                      the others fell short at 12:00:00: demand 2400 TR,
                      capacity 1800 TR (rated 2000 TR)
    15:00:00  CH-4  stop after 3h30m
    16:00:00  CH-3  stop after 5h00m

    Compressor starts: 2 (2 replacement)
    Short runs that the others could have covered: 0
    Starts needed only because of derating: 0
    Failed starts: 0
    Trips while running: 1

    """
  expect Inputs { chillers: bare_chillers, log, demand, figures }.timeline() == expected
}

test "a start that only kept the reserve is drawn as running, and counted apart" with scenarios {
  log = """
    08:00 C-1 running; 09:00 C-2 start; 09:40 C-2 stop; 11:00 C-2 start; 11:30 C-2 stop
    14:00 C-3 start; 16:00 C-3 stop
    """
  demand = "08:00 950; 10:00 700; 14:00 980; 15:00 1200"
  expected = """
    Tuesday 2026-07-14

          00    02    04    06    08    10    12    14    16    18    20    22
    CH-1  ????????????????????????#########################???????????????????????
    CH-2  ????????????????????????...##....uu.............????????????????????????
    CH-3  ????????????????????????..................######????????????????????????
    CH-4  ????????????????????????........................????????????????????????
          . off  ? not known  # running  u unnecessary  x failed start  ! trip

    08:00:00  CH-1  found running
    09:00:00  CH-2  start: reserve, short run of 40m
                      compressor on 09:00:00
                      the others lacked the reserve at 09:00:00: demand 950 TR, reserve 95 TR,
                      capacity 1000 TR
    09:40:00  CH-2  stop after 40m
    11:00:00  CH-2  start: UNNECESSARY, short run of 30m
                      compressor on 11:00:00
                      the others had enough throughout, with least to spare at 11:00:00: demand 700 TR,
                      capacity 1000 TR
    11:30:00  CH-2  stop after 30m
    14:00:00  CH-3  start: needed
                      compressor on 14:00:00
                      the others fell short at 15:00:00: demand 1200 TR, capacity 1000 TR
    16:00:00  CH-3  stop after 2h00m

    Compressor starts: 3 (1 needed, 1 reserve, 1 unnecessary)
    Short runs that the others could have covered: 1 (CH-2 11:00:00)
    Failed starts: 0
    Trips while running: 0

    """
  inputs = Inputs { chillers: bare_chillers, log, demand }
  expect inputs.timeline("--hold 24h --reserve 10") == expected
}

test "the reserve is rounded up to a whole TR, and its evidence is the first moment without it"
    with scenarios {
  log = "08:00 C-4 running; 09:00 C-1 start; 10:00 C-1 stop; 12:00 C-2 start; 15:00 C-2 stop"
  demand = "08:00 1818; 13:00 1819; 14:00 2000; 15:00 1500"
  expected = """
    Tuesday 2026-07-14

          00    02    04    06    08    10    12    14    16    18    20    22
    CH-1  ????????????????????????...uuu...............???????????????????????????
    CH-2  ????????????????????????............#########???????????????????????????
    CH-3  ????????????????????????.....................???????????????????????????
    CH-4  ????????????????????????######################??????????????????????????
          . off  ? not known  # running  u unnecessary  x failed start  ! trip

    08:00:00  CH-4  found running
    09:00:00  CH-1  start: UNNECESSARY, short run of 1h00m
                      compressor on 09:00:00
                      the others had enough throughout, with least to spare at 09:00:00: demand 1818 TR,
                      capacity 2000 TR
    10:00:00  CH-1  stop after 1h00m
    12:00:00  CH-2  start: reserve
                      compressor on 12:00:00
                      the others lacked the reserve at 13:00:00: demand 1819 TR, reserve 182 TR,
                      capacity 2000 TR
    15:00:00  CH-2  stop after 3h00m

    Compressor starts: 2 (1 reserve, 1 unnecessary)
    Short runs that the others could have covered: 1 (CH-1 09:00:00)
    Failed starts: 0
    Trips while running: 0

    """
  inputs = Inputs { chillers: bare_chillers, log, demand }
  expect inputs.timeline("--hold 24h --reserve 10") == expected
}

test "a later run is left out of the evidence, whether it is reserve or unnecessary"
    with scenarios {
  log = """
    08:00 C-1 running; 09:00 C-2 start; 10:00 C-3 start; 11:00 C-3 stop; 12:00 C-2 stop
    14:00 C-2 start; 15:00 C-3 start; 16:00 C-3 stop; 17:00 C-2 stop
    """
  demand = "08:00 700; 10:20 1900; 10:40 700; 15:20 900; 15:40 700"
  expected = """
    Tuesday 2026-07-14

          00    02    04    06    08    10    12    14    16    18    20    22
    CH-1  ????????????????????????############################????????????????????
    CH-2  ????????????????????????...#########......#########?????????????????????
    CH-3  ????????????????????????......###............uuu...?????????????????????
    CH-4  ????????????????????????...........................?????????????????????
          . off  ? not known  # running  u unnecessary  x failed start  ! trip

    08:00:00  CH-1  found running
    09:00:00  CH-2  start: needed
                      compressor on 09:00:00
                      the others fell short at 10:20:00: demand 1900 TR, capacity 1000 TR
    10:00:00  CH-3  start: reserve, short run of 1h00m
                      compressor on 10:00:00
                      the others lacked the reserve at 10:20:00: demand 1900 TR, reserve 380 TR,
                      capacity 2000 TR
    11:00:00  CH-3  stop after 1h00m
    12:00:00  CH-2  stop after 3h00m
    14:00:00  CH-2  start: reserve
                      compressor on 14:00:00
                      the others lacked the reserve at 15:20:00: demand 900 TR, reserve 180 TR,
                      capacity 1000 TR
    15:00:00  CH-3  start: UNNECESSARY, short run of 1h00m
                      compressor on 15:00:00
                      the others had enough throughout, with least to spare at 15:20:00: demand 900 TR,
                      capacity 2000 TR
    16:00:00  CH-3  stop after 1h00m
    17:00:00  CH-2  stop after 3h00m

    Compressor starts: 4 (1 needed, 2 reserve, 1 unnecessary)
    Short runs that the others could have covered: 1 (CH-3 15:00:00)
    Failed starts: 0
    Trips while running: 0

    """
  inputs = Inputs { chillers: bare_chillers, log, demand }
  expect inputs.timeline("--hold 24h --reserve 20") == expected
}

test "the reserve goes by the real capacities, and plays no part in derating" with scenarios {
  log = "08:00 C-1 running; 09:00 C-2 start; 10:00 C-2 stop; 13:00 C-3 start; 15:00 C-3 stop"
  demand = "08:00 850; 13:00 950"
  expected = """
    Tuesday 2026-07-14

          00    02    04    06    08    10    12    14    16    18    20    22
    CH-1  ????????????????????????######################??????????????????????????
    CH-2  ????????????????????????...###...............???????????????????????????
    CH-3  ????????????????????????...............######???????????????????????????
    CH-4  ????????????????????????.....................???????????????????????????
          . off  ? not known  # running  u unnecessary  x failed start  ! trip

    08:00:00  CH-1  found running
    09:00:00  CH-2  start: reserve, short run of 1h00m
                      compressor on 09:00:00
                      the others lacked the reserve at 09:30:00: demand 850 TR, reserve 85 TR,
                      capacity 900 TR (rated 1000 TR)
    10:00:00  CH-2  stop after 1h00m
    13:00:00  CH-3  start: needed, only because of derating, worst CH-1 at 900 of 1000 TR
                      compressor on 13:00:00
                      the others fell short at 13:00:00: demand 950 TR, capacity 900 TR (rated 1000 TR)
    15:00:00  CH-3  stop after 2h00m

    Compressor starts: 2 (1 needed, 1 reserve)
    Short runs that the others could have covered: 0
    Starts needed only because of derating: 1 (CH-3 13:00:00)
    Failed starts: 0
    Trips while running: 0

    """
  inputs = Inputs { chillers: bare_chillers, log, demand, figures: "09:30 CH-1 900" }
  expect inputs.timeline("--hold 24h --reserve 10") == expected
}

test "a swap can be reserve, and a replacement or an unfinished run stays as it was"
    with scenarios {
  log = """
    08:00 C-1 running; 08:00 C-2 running; 09:00 C-3 start; 09:10 C-2 stop; 10:00 C-3 stop
    11:00 C-2 start; 12:00 C-2 trip; 12:10 C-3 start; 14:00 C-3 stop; 18:00 C-4 start
    """
  demand = "08:00 950"
  expected = """
    Tuesday 2026-07-14

          00    02    04    06    08    10    12    14    16    18    20    22
    CH-1  ????????????????????????###############################?????????????????
    CH-2  ????????????????????????####.....###!.................??????????????????
    CH-3  ????????????????????????...###......######............??????????????????
    CH-4  ????????????????????????..............................#?????????????????
          . off  ? not known  # running  u unnecessary  x failed start  ! trip

    08:00:00  CH-1  found running
    08:00:00  CH-2  found running
    09:00:00  CH-3  start: reserve, took over from CH-2 (stopped 09:10:00), short run of 1h00m
                      compressor on 09:00:00
                      the others lacked the reserve at 09:10:00: demand 950 TR, reserve 95 TR,
                      capacity 1000 TR
    09:10:00  CH-2  stop
    10:00:00  CH-3  stop after 1h00m
    11:00:00  CH-2  start: reserve, short run of 1h00m
                      compressor on 11:00:00
                      the others lacked the reserve at 11:00:00: demand 950 TR, reserve 95 TR,
                      capacity 1000 TR
    12:00:00  CH-2  TRIP after 1h00m
    12:10:00  CH-3  start: replacement, took over from CH-2 (tripped 12:00:00)
                      compressor on 12:10:00
                      the others had enough throughout, with least to spare at 12:10:00: demand 950 TR,
                      capacity 1000 TR
    14:00:00  CH-3  stop after 1h50m
    18:00:00  CH-4  start: undecided
                      compressor on 18:00:00
                      the others had enough so far, but it is still running when the logs end

    Compressor starts: 4 (2 reserve, 1 replacement, 1 undecided)
    Short runs that the others could have covered: 0
    Failed starts: 0
    Trips while running: 1

    """
  inputs = Inputs { chillers: bare_chillers, log, demand }
  expect inputs.timeline("--hold 24h --reserve 10") == expected
}

test "with a reserve of 0, the timeline is as before" with scenarios {
  log = """
    08:00 C-1 running; 09:00 C-2 start; 09:40 C-2 stop; 11:00 C-2 start; 11:30 C-2 stop
    14:00 C-3 start; 16:00 C-3 stop
    """
  demand = "08:00 950; 10:00 700; 14:00 980; 15:00 1200"
  expected = """
    Tuesday 2026-07-14

          00    02    04    06    08    10    12    14    16    18    20    22
    CH-1  ????????????????????????#########################???????????????????????
    CH-2  ????????????????????????...uu....uu.............????????????????????????
    CH-3  ????????????????????????..................######????????????????????????
    CH-4  ????????????????????????........................????????????????????????
          . off  ? not known  # running  u unnecessary  x failed start  ! trip

    08:00:00  CH-1  found running
    09:00:00  CH-2  start: UNNECESSARY, short run of 40m
                      compressor on 09:00:00
                      the others had enough throughout, with least to spare at 09:00:00: demand 950 TR,
                      capacity 1000 TR
    09:40:00  CH-2  stop after 40m
    11:00:00  CH-2  start: UNNECESSARY, short run of 30m
                      compressor on 11:00:00
                      the others had enough throughout, with least to spare at 11:00:00: demand 700 TR,
                      capacity 1000 TR
    11:30:00  CH-2  stop after 30m
    14:00:00  CH-3  start: needed
                      compressor on 14:00:00
                      the others fell short at 15:00:00: demand 1200 TR, capacity 1000 TR
    16:00:00  CH-3  stop after 2h00m

    Compressor starts: 3 (1 needed, 2 unnecessary)
    Short runs that the others could have covered: 2 (CH-2 09:00:00, CH-2 11:00:00)
    Failed starts: 0
    Trips while running: 0

    """
  inputs = Inputs { chillers: bare_chillers, log, demand }
  expect inputs.timeline("--hold 24h --reserve 0") == expected
}

test "a reserve is a whole number from 0 to 100" with scenarios {
  with_morning(inputs => {
    expect run_command("{inputs} --reserve 100").exit_code == 0
    for wrong in ["101", "7.5", "-1", "10%", "ten", "1e1", "99999999999999999999"] {
      result = run_command("{inputs} --reserve {wrong}")
      expect result.exit_code == 2 and result.stdout.is_empty()
      expect result.stderr.contains("--reserve")
    }
  })
}

test "a restart that is requested before a tripped compressor stops invents no run" with scenarios {
  log = """
    08:00:00 CA start; 10:00:00 A trip; 10:00:20 A start; 10:00:30 CA stop; 10:05:00 CA start
    10:10:00 CB start; 12:00:00 CB stop; 13:00:00 CA stop
    """
  expected = """
    Tuesday 2026-07-14

       00    02    04    06    08    10    12    14    16    18    20    22
    A  ????????????????????????######!########?????????????????????????????????
    B  ????????????????????????......######...?????????????????????????????????
       . off  ? not known  # running  u unnecessary  x failed start  ! trip

    08:00:00  A  start: needed
                   compressor on 08:00:00
                   the others fell short at 08:00:00: demand 800 TR, capacity 0 TR
    10:00:00  A  TRIP after 2h00m
    10:00:20  A  start: replacement, took over from A (tripped 10:00:00)
                   requested, compressor on 10:05:00
                   the others fell short at 10:05:00: demand 800 TR, capacity 0 TR
    10:10:00  B  start: needed
                   compressor on 10:10:00
                   the others fell short at 10:10:00: demand 1500 TR, capacity 1000 TR
    12:00:00  B  stop after 1h50m
    13:00:00  A  stop after 2h55m

    Compressor starts: 3 (2 needed, 1 replacement)
    Short runs that the others could have covered: 0
    Failed starts: 0
    Trips while running: 1

    """
  chillers = "A,1000,,,CA\nB,1000,,,CB"
  expect Inputs { chillers, log, demand: "00:00 800; 10:10 1500; 12:00 800" }.timeline() == expected
}

test "a start request doesn't part a stop request from its stop" with scenarios {
  log = """
    08:00:00 CA start; 08:00:05 A start; 08:30:00 CB start; 09:00:00 CB stop; 10:00:00 A stop
    10:00:20 A start; 10:00:30 CA stop; 11:00:00 CB start; 12:00:00 CB stop
    """
  expected = """
    Tuesday 2026-07-14

       00    02    04    06    08    10    12    14    16    18    20    22
    A  ????????????????????????######x.....????????????????????????????????????
    B  ????????????????????????.uu......###????????????????????????????????????
       . off  ? not known  # running  u unnecessary  x failed start  ! trip

    08:00:00  A  start: needed
                   compressor on 08:00:00
                   the others fell short at 08:00:00: demand 800 TR, capacity 0 TR
    08:30:00  B  start: UNNECESSARY, short run of 30m
                   compressor on 08:30:00
                   the others had enough throughout, with least to spare at 08:30:00: demand 800 TR,
                   capacity 1000 TR
    09:00:00  B  stop after 30m
    10:00:20  A  FAILED START, stalled at the compressor: it didn't start
                   requested, timed out 10:15:20
    10:00:30  A  stop after 2h00m
                   requested 10:00:00
    11:00:00  B  start: needed, short run of 1h00m
                   compressor on 11:00:00
                   the others fell short at 11:00:00: demand 800 TR, capacity 0 TR
    12:00:00  B  stop after 1h00m

    Compressor starts: 3 (2 needed, 1 unnecessary)
    Short runs that the others could have covered: 1 (B 08:30:00)
    Failed starts: 1
    Trips while running: 0

    """
  chillers = "A,1000,,,CA\nB,1000,,,CB"
  expect Inputs { chillers, log, demand: "00:00 800" }.timeline() == expected
}

test "valves that close after a restart's request, and reopen, don't fail it" with scenarios {
  log = """
    08:00 VA open; 08:01 CA start; 08:30 VB1 open; 08:30 VB2 open; 08:31 CB start; 10:00 CA trip
    10:00 VA close; 10:00 A start; 10:01 VA open; 10:03 CA start; 14:00 CB trip; 14:01 B start
    14:02 VB1 close; 14:03 VB2 close; 14:04 VB1 open; 14:05 VB2 open; 14:07 CB start; 18:00 CB stop
    18:02 VB1 close; 18:03 VB2 close
    """
  expected = """
    Tuesday 2026-07-14

       00    02    04    06    08    10    12    14    16    18    20    22
    A  ????????????????????????######!########################?????????????????
    B  ????????????????????????.#################!###########??????????????????
       . off  ? not known  # running  u unnecessary  x failed start  ! trip

    08:00:00  A  start: needed
                   VA open 08:00:00, compressor on 08:01:00
                   the others fell short at 08:01:00: demand 800 TR, capacity 0 TR
    08:30:00  B  start: needed
                   VB1 open 08:30:00, VB2 open 08:30:00, compressor on 08:31:00
                   the others fell short at 08:31:00: demand 1800 TR, capacity 1000 TR
    10:00:00  A  TRIP after 1h59m
                   VA closed 10:00:00
    10:00:00  A  start: replacement, took over from A (tripped 10:00:00)
                   requested, VA open 10:01:00, compressor on 10:03:00
                   the others fell short at 10:03:00: demand 1800 TR, capacity 1000 TR
    14:00:00  B  TRIP after 5h29m
                   VB1 closed 14:02:00, VB2 closed 14:03:00
    14:01:00  B  start: replacement, took over from B (tripped 14:00:00)
                   requested, VB1 open 14:04:00, VB2 open 14:05:00, compressor on 14:07:00
                   the others fell short at 14:07:00: demand 1800 TR, capacity 1000 TR
    18:00:00  B  stop after 3h53m
                   VB1 closed 18:02:00, VB2 closed 18:03:00

    Compressor starts: 4 (2 needed, 2 replacement)
    Short runs that the others could have covered: 0
    Failed starts: 0
    Trips while running: 2

    """
  chillers = "A,1000,VA,,CA\nB,1000,VB1 VB2,,CB"
  expect Inputs { chillers, log, demand: "00:00 800; 08:30 1800; 18:00 800" }.timeline() == expected
}

test "a start doesn't stand in on the strength of a lost stop" with scenarios {
  log = """
    00:00 CA running; 00:00 CB running; 00:00 CD running; 08:00 B stop; 10:00 CC start
    12:00 CD trip; 14:00 CC stop
    """
  expected = """
    Tuesday 2026-07-14

       00    02    04    06    08    10    12    14    16    18    20    22
    A  ###########################################?????????????????????????????
    B  ########################????????????????????????????????????????????????
    C  ..............................############??????????????????????????????
    D  ####################################!.....??????????????????????????????
       . off  ? not known  # running  u unnecessary  x failed start  ! trip

    00:00:00  A  found running
    00:00:00  B  found running
    00:00:00  D  found running
    08:00:00  B  gap in the logs: no stop after its stop request, so it may have been off since 08:00:00
    10:00:00  C  start: undecided
                   compressor on 10:00:00
                   the logs leave in doubt what was running at 10:00:00
    12:00:00  D  TRIP
    14:00:00  C  stop after 4h00m

    Compressor starts: 1 (1 undecided)
    Short runs that the others could have covered: 0
    Failed starts: 0
    Trips while running: 1

    """
  chillers = "A,1000,,,CA\nB,1000,,,CB\nC,1000,,,CC\nD,1000,,,CD"
  expect Inputs { chillers, log, demand: "00:00 1800; 10:00 2800" }.timeline() == expected
}

test "nor does it if a reading is missing, and its evidence names that gap" with scenarios {
  log = """
    00:00 CA running; 00:00 CB running; 00:00 CD running; 10:00 CC start; 10:30 CX start
    12:00 CB trip; 12:00 CD trip; 12:30 CX stop; 14:00 CC stop
    """
  expected = """
    Tuesday 2026-07-14

       00    02    04    06    08    10    12    14    16    18    20    22
    A  ###########################################?????????????????????????????
    B  ####################################!.....??????????????????????????????
    C  ..............................############??????????????????????????????
    D  ####################################!.....??????????????????????????????
    X  ...............................#######....??????????????????????????????
       . off  ? not known  # running  u unnecessary  x failed start  ! trip

    00:00:00  A  found running
    00:00:00  B  found running
    00:00:00  D  found running
    10:00:00  C  start: undecided
                   compressor on 10:00:00
                   there is no demand reading for 13:00:00
    10:30:00  X  start: replacement, stood in for B (tripped 12:00:00)
                   compressor on 10:30:00
                   the others only fell short because of a trip, at 12:00:00: demand 2800 TR,
                   capacity 2000 TR
    12:00:00  B  TRIP
    12:00:00  D  TRIP
    12:30:00  X  stop after 2h00m
    14:00:00  C  stop after 4h00m

    Compressor starts: 2 (1 replacement, 1 undecided)
    Short runs that the others could have covered: 0
    Failed starts: 0
    Trips while running: 2

    """
  chillers = "A,1000,,,CA\nB,1000,,,CB\nC,1000,,,CC\nD,1000,,,CD\nX,1000,,,CX"
  expect Inputs { chillers, log, demand: "00:00 2800; 12:30 1800; 13:00,; 13:30 1800" }.timeline()
    == expected
}

test "a trip that was made good doesn't explain a later shortfall" with scenarios {
  log = """
    00:00 CA running; 00:00 CB running; 00:00 CC running; 01:00 CX start; 02:00 CA trip
    04:00 CB trip; 04:05 CA start; 06:00 CB start; 08:00 CC trip; 08:05 CD start; 20:00 CX stop
    """
  expected = """
    Tuesday 2026-07-14

       00    02    04    06    08    10    12    14    16    18    20    22
    A  ######!.....#################################################???????????
    B  ############!.....###########################################???????????
    C  ########################!...................................????????????
    D  ........................#####################################???????????
    X  ...#########################################################????????????
       . off  ? not known  # running  u unnecessary  x failed start  ! trip

    00:00:00  A  found running
    00:00:00  B  found running
    00:00:00  C  found running
    01:00:00  X  start: needed
                   compressor on 01:00:00
                   the others fell short at 12:00:00: demand 3800 TR, capacity 3000 TR
    02:00:00  A  TRIP
    04:00:00  B  TRIP
    04:05:00  A  start: replacement, took over from B (tripped 04:00:00)
                   compressor on 04:05:00
                   the others fell short at 12:00:00: demand 3800 TR, capacity 3000 TR
    06:00:00  B  start: needed
                   compressor on 06:00:00
                   the others fell short at 12:00:00: demand 3800 TR, capacity 3000 TR
    08:00:00  C  TRIP
    08:05:00  D  start: replacement, took over from C (tripped 08:00:00)
                   compressor on 08:05:00
                   the others fell short at 12:00:00: demand 3800 TR, capacity 3000 TR
    20:00:00  X  stop after 19h00m

    Compressor starts: 4 (2 needed, 2 replacement)
    Short runs that the others could have covered: 0
    Failed starts: 0
    Trips while running: 3

    """
  chillers = "A,1000,,,CA\nB,1000,,,CB\nC,1000,,,CC\nD,1000,,,CD\nX,1000,,,CX"
  expect Inputs { chillers, log, demand: "00:00 800; 12:00 3800; 18:00 800" }.timeline() == expected
}

test "the valves of a chiller that was found running are open until they log otherwise"
    with scenarios {
  log = """
    00:00 CA running; 00:00 P1 running; 10:00 CA trip; 10:20 A start; 10:24 CA trip
    """
  expected = """
    Tuesday 2026-07-14

       00    02    04    06    08    10    12    14    16    18    20    22
    A  ##############################!x????????????????????????????????????????
       . off  ? not known  # running  u unnecessary  x failed start  ! trip

    00:00:00  A  found running
    10:00:00  A  TRIP
                   VA1 not seen closing, VA2 not seen closing
    10:20:00  A  FAILED START, stalled at the compressor: it didn't start
                   requested, VA1 already open, VA2 already open, P1 already on, tripped 10:24:00

    Compressor starts: 0
    Short runs that the others could have covered: 0
    Failed starts: 1
    Trips while running: 1

    """
  chillers = "A,1000,VA1 VA2,P1|P2,CA"
  expect Inputs { chillers, log, demand: "00:00 800" }.timeline() == expected
}

test "a pump's running row isn't the start's own pump coming on" with scenarios {
  log = """
    00:00 CA running; 08:00 P1 running; 08:00 B start; 08:01 VB open; 08:10 B stop; 08:11 VB close
    11:58 B start; 11:59 VB open; 12:00 P1 running; 12:08 B stop; 12:09 VB close
    """
  expected = """
    Tuesday 2026-07-14

       00    02    04    06    08    10    12    14    16    18    20    22
    A  #####################################???????????????????????????????????
    B  ........................x..........x????????????????????????????????????
       . off  ? not known  # running  u unnecessary  x failed start  ! trip

    00:00:00  A  found running
    08:00:00  B  FAILED START, stalled at the pumps: P2 didn't start
                   requested, VB open 08:01:00, P1 already on, canceled 08:10:00
    11:58:00  B  FAILED START, stalled at the pumps: P2 didn't start
                   requested, VB open 11:59:00, P1 already on, canceled 12:08:00

    Compressor starts: 0
    Short runs that the others could have covered: 0
    Failed starts: 2
    Trips while running: 0

    """
  chillers = "A,1000,VA,P1|P2,CA\nB,1000,VB,P1|P2,CB"
  expect Inputs { chillers, log, demand: "00:00 1200" }.timeline() == expected
}

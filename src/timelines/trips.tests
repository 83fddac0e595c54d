// What the command prints for trips, their replacements, and alarms that are no trips.
import server/scenarios
import ../command { Inputs, alike, start_lines }

test "no start is called needed in place of a trip that is still open" with scenarios {
  expect start_lines(
    "08:00 C-4 running; 09:00 C-4 trip; 09:40 C-2 start; 10:10 C-3 start; 12:00 C-3 stop",
    "08:00 900; 09:45 1800; 10:15 2600",
  )
    == [
      "09:40:00  CH-2  start: replacement, took over from CH-4 (tripped 09:00:00)",
      "10:10:00  CH-3  start: replacement, took over from CH-4 (tripped 09:00:00)",
    ]

  tripped = "08:00 C-2 running; 09:00 C-2 trip"
  expect start_lines(
    "{tripped}; 09:40 C-3 start; 09:50 C-3 stop; 10:10 C-2 start; 12:00 C-2 stop",
    "08:00 900; 10:15 1800",
  )
    == [
      "09:40:00  CH-3  start: replacement, took over from CH-2 (tripped 09:00:00), short run of 10m",
      "10:10:00  CH-2  start: replacement, took over from CH-2 (tripped 09:00:00)",
    ]

  both = "09:58 CH-3 start; 10:01 CH-4 start; 10:05 C-3 start; 12:00 C-3 stop; 12:30 C-4 stop"
  for clock in ["10:03", "10:06"] {
    expect start_lines("{tripped}; {both}; {clock} C-4 start", "08:00 900; 10:04 3500") == [
      "09:58:00  CH-3  start: replacement, took over from CH-2 (tripped 09:00:00)",
      "10:01:00  CH-4  start: needed",
    ]
  }
}

test "a trip that was made good doesn't explain a later shortfall" with scenarios {
  log = """
    00:00 CA running; 00:00 CB running; 00:00 CC running; 01:00 CX start; 02:00 CA trip
    04:00 CB trip; 04:05 CA start; 06:00 CB start; 08:00 CC trip; 08:05 CD start; 20:00 CX stop
    """
  expected = """
    Tuesday 2026-07-14

       00    02    04    06    08    10    12    14    16    18    20    22
    A  ######!.....#################################################???????????
    B  ############!.....###########################################???????????
    C  ########################!...................................????????????
    D  ........................#####################################???????????
    X  ...#########################################################????????????
       . off  ? not known  # running  u unnecessary  x failed start  ! trip

    00:00:00  A  found running
    00:00:00  B  found running
    00:00:00  C  found running
    01:00:00  X  start: needed
                   compressor on 01:00:00
                   the others fell short at 12:00:00: demand 3800 TR, capacity 3000 TR
    02:00:00  A  TRIP
    04:00:00  B  TRIP
    04:05:00  A  start: replacement, took over from B (tripped 04:00:00)
                   compressor on 04:05:00
                   the others fell short at 12:00:00: demand 3800 TR, capacity 3000 TR
    06:00:00  B  start: needed
                   compressor on 06:00:00
                   the others fell short at 12:00:00: demand 3800 TR, capacity 3000 TR
    08:00:00  C  TRIP
    08:05:00  D  start: replacement, took over from C (tripped 08:00:00)
                   compressor on 08:05:00
                   the others fell short at 12:00:00: demand 3800 TR, capacity 3000 TR
    20:00:00  X  stop after 19h00m

    Compressor starts: 4 (2 needed, 2 replacement)
    Short runs that the others could have covered: 0
    Failed starts: 0
    Trips while running: 3

    """
  chillers = "A,1000,,,CA\nB,1000,,,CB\nC,1000,,,CC\nD,1000,,,CD\nX,1000,,,CX"
  expect Inputs { chillers, log, demand: "00:00 800; 12:00 3800; 18:00 800" }.timeline() == expected
}

test "an alarm on an idle chiller isn't a trip" with scenarios {
  log = """
    00:00 C-1 running; 00:00 V-3 close; 06:00 V-2 open; 06:03 C-2 start; 12:00 C-2 stop
    12:03 V-2 close; 14:00 CH-3 trip; 14:00 C-3 trip; 14:10 CH-3 trip; 14:30 V-2 open
    14:33 C-2 start; 14:53 C-2 stop; 14:56 V-2 close
    """
  expected = """
    Tuesday 2026-07-14

          00    02    04    06    08    10    12    14    16    18    20    22
    CH-1  #############################################???????????????????????????
    CH-2  ..................##################.......uu???????????????????????????
    CH-3  ............................................????????????????????????????
          . off  ? not known  # running  u unnecessary  x failed start  ! trip

    00:00:00  CH-1  found running
    06:00:00  CH-2  start: needed
                      V-2 open 06:00:00, compressor on 06:03:00
                      the others fell short at 06:30:00: demand 1800 TR, capacity 1000 TR
    12:00:00  CH-2  stop after 5h57m
                      V-2 closed 12:03:00
    14:00:00  CH-3  alarm while off
    14:10:00  CH-3  alarm while off
    14:30:00  CH-2  start: UNNECESSARY, short run of 20m
                      V-2 open 14:30:00, compressor on 14:33:00
                      the others had enough throughout, with least to spare at 14:33:00: demand 900 TR,
                      capacity 1000 TR
    14:53:00  CH-2  stop after 20m
                      V-2 closed 14:56:00

    Compressor starts: 2 (1 needed, 1 unnecessary)
    Short runs that the others could have covered: 1 (CH-2 14:30:00)
    Failed starts: 0
    Trips while running: 0

    """
  expect Inputs { chillers: alike(3), log, demand: "00:00 900; 06:30 1800; 11:30 900" }.timeline()
    == expected
}

test "a trip with no start stays a trip if a valve then closes" with scenarios {
  log = """
    00:00 C-1 running; 00:00 V-3 close; 08:00 C-3 trip; 08:15 V-3 close; 08:20 V-2 open
    08:23 C-2 start; 12:00 C-2 stop; 12:03 V-2 close; 12:18 CH-2 trip; 16:00 CH-3 trip
    """
  expected = """
    Tuesday 2026-07-14

          00    02    04    06    08    10    12    14    16    18    20    22
    CH-1  #################################################???????????????????????
    CH-2  .........................###########............????????????????????????
    CH-3  ????????????????????????!.......................????????????????????????
          . off  ? not known  # running  u unnecessary  x failed start  ! trip

    00:00:00  CH-1  found running
    08:00:00  CH-3  gap in the logs: no start, so it may have run since the logs began
    08:00:00  CH-3  TRIP
                      V-3 closed 08:15:00
    08:20:00  CH-2  start: replacement, took over from CH-3 (tripped 08:00:00)
                      V-2 open 08:20:00, compressor on 08:23:00
                      the others fell short at 08:23:00: demand 1800 TR, capacity 1000 TR
    12:00:00  CH-2  stop after 3h37m
                      V-2 closed 12:03:00
    12:18:00  CH-2  alarm while off
    16:00:00  CH-3  alarm while off

    Compressor starts: 1 (1 replacement)
    Short runs that the others could have covered: 0
    Failed starts: 0
    Trips while running: 1

    """
  expect Inputs { chillers: alike(3), log, demand: "00:00 1800; 11:30 900" }.timeline() == expected
}

test "one large chiller makes up two trips, and a third is written off" with scenarios {
  chillers = "A,1000,,,CA\nB,1000,,,CB\nC,1000,,,CC\nD,2000,,,CD"
  log = """
    08:00 CA running; 08:00 CB running; 08:00 CC running; 08:10 CA trip; 08:12 CB trip
    08:20 CD start; 09:00 CC trip; 09:30 CA start; 10:30 CA stop
    """
  demand = "08:00 2800; 08:30 2800; 09:00 1900; 09:30 2100; 10:00 2100"
  expected = """
    Tuesday 2026-07-14

       00    02    04    06    08    10    12    14    16    18    20    22
    A  ????????????????????????!...####????????????????????????????????????????
    B  ????????????????????????!......?????????????????????????????????????????
    C  ????????????????????????###!...?????????????????????????????????????????
    D  ????????????????????????.#######????????????????????????????????????????
       . off  ? not known  # running  u unnecessary  x failed start  ! trip

    08:00:00  A  found running
    08:00:00  B  found running
    08:00:00  C  found running
    08:10:00  A  TRIP
    08:12:00  B  TRIP
    08:20:00  D  start: replacement, took over from A (tripped 08:10:00) and B (tripped 08:12:00)
                   compressor on 08:20:00
                   the others fell short at 08:20:00: demand 2800 TR, capacity 1000 TR
    09:00:00  C  TRIP
    09:30:00  A  start: needed, short run of 1h00m
                   compressor on 09:30:00
                   the others fell short at 09:30:00: demand 2100 TR, capacity 2000 TR
    10:30:00  A  stop after 1h00m

    Compressor starts: 2 (1 needed, 1 replacement)
    Short runs that the others could have covered: 0
    Failed starts: 0
    Trips while running: 3

    """
  expect Inputs { chillers, log, demand }.timeline("--recovery 30m") == expected
}

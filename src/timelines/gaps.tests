// What the command prints for records with gaps.
import server/scenarios
import ../command { Inputs, alike, start_lines }

test "a lost stop isn't cover, and a stopped pump isn't the compressor's fault" with scenarios {
  lost_stop = """
    08:00 C-2 running; 09:00 CH-2 stop; 10:00 C-3 start; 10:30 C-3 stop
    13:00 CH-2 start; 13:01 V-2 open; 13:10 CH-2 stop; 13:11 V-2 close
    """
  expect start_lines(lost_stop, "08:00 1800") == [
    "10:00:00  CH-3  start: undecided, short run of 30m",
    "13:00:00  CH-2  FAILED START, stalled at the pumps: P-1 or P-2 didn't start",
  ]

  stopped_pump = """
    08:00 P-1 running; 09:00 CH-2 start; 09:00:30 C-1 stop; 09:01 P-1 stop; 09:02 V-2 open
    09:10 CH-2 stop; 09:11 V-2 close
    """
  expect start_lines(stopped_pump, "08:00 900")
    == ["09:00:00  CH-2  FAILED START, stalled at the pumps: P-1 or P-2 didn't start"]
}

test "a start that may have replaced a lost trip is undecided" with scenarios {
  log = """
    06:00 C-1 running; 06:10 V-2 open; 06:15 C-2 start; 09:03 V-2 close; 09:10 V-3 open
    09:13 C-3 start; 15:00 C-3 stop; 15:03 V-3 close
    """
  expected = """
    Tuesday 2026-07-14

          00    02    04    06    08    10    12    14    16    18    20    22
    CH-1  ??????????????????############################??????????????????????????
    CH-2  ??????????????????#########?????????????????????????????????????????????
    CH-3  ??????????????????.........##################???????????????????????????
          . off  ? not known  # running  u unnecessary  x failed start  ! trip

    06:00:00  CH-1  found running
    06:10:00  CH-2  start: needed
                      V-2 open 06:10:00, compressor on 06:15:00
                      the others fell short at 06:15:00: demand 1800 TR, capacity 1000 TR
    09:03:00  CH-2  gap in the logs: no stop before V-2 closed, so it may have been off since 08:48:00
    09:10:00  CH-3  start: undecided
                      V-3 open 09:10:00, compressor on 09:13:00
                      CH-2 may have tripped by 09:03:00
    15:00:00  CH-3  stop after 5h47m
                      V-3 closed 15:03:00

    Compressor starts: 2 (1 needed, 1 undecided)
    Short runs that the others could have covered: 0
    Failed starts: 0
    Trips while running: 0

    """
  expect Inputs { chillers: alike(3), log, demand: "06:00 1800; 12:00 2400" }.timeline() == expected
}

test "a start is still needed long after a lost stop, or after a requested one" with scenarios {
  log = """
    06:00 C-1 running; 06:00 C-2 running; 09:03 V-2 close; 10:03 V-3 open; 10:04 V-4 open
    10:06 C-3 start; 10:07 C-4 start; 14:00 CH-4 stop; 14:03 V-4 close; 14:30 V-5 open
    14:33 C-5 start; 16:00 C-5 stop; 16:03 V-5 close
    """
  expected = """
    Tuesday 2026-07-14

          00    02    04    06    08    10    12    14    16    18    20    22
    CH-1  ??????????????????###############################???????????????????????
    CH-2  ??????????????????#########?????????????????????????????????????????????
    CH-3  ??????????????????............###################???????????????????????
    CH-4  ??????????????????............############??????????????????????????????
    CH-5  ??????????????????.........................#####????????????????????????
          . off  ? not known  # running  u unnecessary  x failed start  ! trip

    06:00:00  CH-1  found running
    06:00:00  CH-2  found running
    09:03:00  CH-2  gap in the logs: no stop before V-2 closed, so it may have been off since 08:48:00
    10:03:00  CH-3  start: undecided
                      V-3 open 10:03:00, compressor on 10:06:00
                      CH-2 may have tripped by 09:03:00
    10:04:00  CH-4  start: needed
                      V-4 open 10:04:00, compressor on 10:07:00
                      the others fell short at 10:07:00: demand 3400 TR, capacity 3000 TR
    14:00:00  CH-4  gap in the logs: no stop after its stop request, so it may have been off since 14:00:00
    14:30:00  CH-5  start: needed
                      V-5 open 14:30:00, compressor on 14:33:00
                      the others fell short at 15:00:00: demand 4200 TR, capacity 4000 TR
    16:00:00  CH-5  stop after 1h27m
                      V-5 closed 16:03:00

    Compressor starts: 3 (2 needed, 1 undecided)
    Short runs that the others could have covered: 0
    Failed starts: 0
    Trips while running: 0

    """
  expect Inputs { chillers: alike(5), log, demand: "06:00 1800; 10:00 3400; 15:00 4200" }.timeline()
    == expected
}

test "a start doesn't stand in on the strength of a lost stop" with scenarios {
  log = """
    00:00 CA running; 00:00 CB running; 00:00 CD running; 08:00 B stop; 10:00 CC start
    12:00 CD trip; 14:00 CC stop
    """
  expected = """
    Tuesday 2026-07-14

       00    02    04    06    08    10    12    14    16    18    20    22
    A  ###########################################?????????????????????????????
    B  ########################????????????????????????????????????????????????
    C  ..............................############??????????????????????????????
    D  ####################################!.....??????????????????????????????
       . off  ? not known  # running  u unnecessary  x failed start  ! trip

    00:00:00  A  found running
    00:00:00  B  found running
    00:00:00  D  found running
    08:00:00  B  gap in the logs: no stop after its stop request, so it may have been off since 08:00:00
    10:00:00  C  start: undecided
                   compressor on 10:00:00
                   the logs leave in doubt what was running at 10:00:00
    12:00:00  D  TRIP
    14:00:00  C  stop after 4h00m

    Compressor starts: 1 (1 undecided)
    Short runs that the others could have covered: 0
    Failed starts: 0
    Trips while running: 1

    """
  chillers = "A,1000,,,CA\nB,1000,,,CB\nC,1000,,,CC\nD,1000,,,CD"
  expect Inputs { chillers, log, demand: "00:00 1800; 10:00 2800" }.timeline() == expected
}

test "nor does it if a reading is missing, and its evidence names that gap" with scenarios {
  log = """
    00:00 CA running; 00:00 CB running; 00:00 CD running; 10:00 CC start; 10:30 CX start
    12:00 CB trip; 12:00 CD trip; 12:30 CX stop; 14:00 CC stop
    """
  expected = """
    Tuesday 2026-07-14

       00    02    04    06    08    10    12    14    16    18    20    22
    A  ###########################################?????????????????????????????
    B  ####################################!.....??????????????????????????????
    C  ..............................############??????????????????????????????
    D  ####################################!.....??????????????????????????????
    X  ...............................#######....??????????????????????????????
       . off  ? not known  # running  u unnecessary  x failed start  ! trip

    00:00:00  A  found running
    00:00:00  B  found running
    00:00:00  D  found running
    10:00:00  C  start: undecided
                   compressor on 10:00:00
                   there is no demand reading for 13:00:00
    10:30:00  X  start: replacement, stood in for B (tripped 12:00:00)
                   compressor on 10:30:00
                   the others only fell short because of a trip, at 12:00:00: demand 2800 TR,
                   capacity 2000 TR
    12:00:00  B  TRIP
    12:00:00  D  TRIP
    12:30:00  X  stop after 2h00m
    14:00:00  C  stop after 4h00m

    Compressor starts: 2 (1 replacement, 1 undecided)
    Short runs that the others could have covered: 0
    Failed starts: 0
    Trips while running: 2

    """
  chillers = "A,1000,,,CA\nB,1000,,,CB\nC,1000,,,CC\nD,1000,,,CD\nX,1000,,,CX"
  expect Inputs { chillers, log, demand: "00:00 2800; 12:30 1800; 13:00,; 13:30 1800" }.timeline()
    == expected
}

test "each kind of lost start or stop is pointed out" with scenarios {
  chillers = "A,1000,VA,,CA\nB,1000,VB,,CB\nC,1000,VC,,CC\nD,1000,VD,,CD"
  log = """
    00:00 CA running; 02:00 CB start; 04:00 CB start; 06:00 CB stop; 08:00 C start; 08:01 VC open
    10:00 CC stop; 10:02 VC close; 12:00 VA close; 12:01 CA stop; 13:55 D start; 14:00 VD open
    """
  demand = "00:00 800"
  expected = """
    Tuesday 2026-07-14

       00    02    04    06    08    10    12    14    16    18    20    22
    A  ####################################?.....??????????????????????????????
    B  ......#?????uuuuuu........................??????????????????????????????
    C  ........................??????............??????????????????????????????
    D  ..........................................??????????????????????????????
       . off  ? not known  # running  u unnecessary  x failed start  ! trip

    00:00:00  A  found running
    02:00:00  B  start: undecided
                   compressor on 02:00:00
                   its stop is missing from the logs
    04:00:00  B  gap in the logs: no stop for the run from 02:00:00
    04:00:00  B  start: UNNECESSARY
                   compressor on 04:00:00
                   the others had enough throughout, with least to spare at 04:00:00: demand 800 TR,
                   capacity 1000 TR
    06:00:00  B  stop after 2h00m
                   VB not seen closing
    08:00:00  C  gap in the logs: an attempt with no compressor start
                   requested, VC open 08:01:00, timed out 08:15:00
    10:00:00  C  gap in the logs: no start, so it may have run since 08:00:00
    10:00:00  C  stop
                   VC closed 10:02:00
    12:00:00  A  a valve closed with the compressor on, so it may not be cooling
    12:01:00  A  stop
                   VA closed 12:00:00
    13:55:00  D  start still under way when the logs end
                   requested, VD open 14:00:00

    Compressor starts: 2 (1 unnecessary, 1 undecided)
    Short runs that the others could have covered: 0
    Failed starts: 0
    Trips while running: 0

    """
  expect Inputs { chillers, log, demand }.timeline() == expected
}

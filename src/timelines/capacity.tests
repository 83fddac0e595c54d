// What the command prints with --capacity.
import server/scenarios
import ../command { Inputs, bare_chillers }

test "starts are judged by each moment's figures, in any order and past the end of the logs"
    with scenarios {
  log = """
    06:00 C-1 running; 08:00 C-2 start; 08:30 C-2 stop; 12:56 CH-2 start; 13:00 C-2 start
    13:40 C-2 stop; 19:00 C-3 start; 19:30 C-3 stop
    """
  demand = "06:00 950"
  figures = """
    2026-07-14 19:20:00 CH-1 950
    2026-07-14T09:10:00Z CH-1 900.7
    2026-07-14 19:30:00 CH-1 500
    2026-07-14 18:00:00 CH-1 980
    2026-07-14 19:20:00 CH-1 950
    2026-07-15 06:00:00 CH-1 1000
    """
  expected = """
    Tuesday 2026-07-14

          00    02    04    06    08    10    12    14    16    18    20    22
    CH-1  ??????????????????#########################################?????????????
    CH-2  ??????????????????......uu.............##.................??????????????
    CH-3  ??????????????????.......................................uu?????????????
    CH-4  ??????????????????........................................??????????????
          . off  ? not known  # running  u unnecessary  x failed start  ! trip

    06:00:00  CH-1  found running
    08:00:00  CH-2  start: UNNECESSARY, short run of 30m
                      compressor on 08:00:00
                      the others had enough throughout, with least to spare at 08:00:00: demand 950 TR,
                      capacity 1000 TR
    08:30:00  CH-2  stop after 30m
    12:56:00  CH-2  start: needed, only because of derating, worst CH-1 at 900 of 1000 TR, short run of 40m
                      requested, compressor on 13:00:00
                      the others fell short at 13:10:00: demand 950 TR, capacity 900 TR (rated 1000 TR)
    13:40:00  CH-2  stop after 40m
    19:00:00  CH-3  start: UNNECESSARY, short run of 30m
                      compressor on 19:00:00
                      the others had enough throughout, with least to spare at 19:20:00: demand 950 TR,
                      capacity 950 TR (rated 1000 TR)
    19:30:00  CH-3  stop after 30m

    Compressor starts: 3 (1 needed, 2 unnecessary)
    Short runs that the others could have covered: 2 (CH-2 08:00:00, CH-3 19:00:00)
    Starts needed only because of derating: 1 (CH-2 12:56:00)
    Failed starts: 0
    Trips while running: 0

    """
  expect Inputs { chillers: bare_chillers, log, demand, figures }.timeline() == expected
}

test "a chiller with a blank covers nothing, but may have delivered its rating" with scenarios {
  log = """
    08:00 C-1 running; 08:00 C-4 running; 10:00 C-2 start; 10:30 C-2 stop; 13:50 C-2 start
    14:20 C-2 stop; 17:00 C-3 start; 19:00 C-3 stop
    """
  demand = "08:00 1900; 14:00 2100; 17:30 3100; 18:30 1900"
  figures = "09:00 CH-1 blank"
  expected = """
    Tuesday 2026-07-14

          00    02    04    06    08    10    12    14    16    18    20    22
    CH-1  ????????????????????????##################################??????????????
    CH-2  ????????????????????????......uu.........##..............???????????????
    CH-3  ????????????????????????...........................######???????????????
    CH-4  ????????????????????????##################################??????????????
          . off  ? not known  # running  u unnecessary  x failed start  ! trip

    08:00:00  CH-1  found running
    08:00:00  CH-4  found running
    10:00:00  CH-2  start: UNNECESSARY, short run of 30m
                      compressor on 10:00:00
                      the others had enough throughout, with least to spare at 10:00:00: demand 1900 TR,
                      capacity 2000 TR (rated 3000 TR)
    10:30:00  CH-2  stop after 30m
    13:50:00  CH-2  start: undecided, short run of 30m
                      compressor on 13:50:00
                      the capacity of CH-1 isn't known at 14:00:00
    14:20:00  CH-2  stop after 30m
    17:00:00  CH-3  start: needed
                      compressor on 17:00:00
                      the others fell short at 17:30:00: demand 3100 TR, capacity 3000 TR
    19:00:00  CH-3  stop after 2h00m

    Compressor starts: 3 (1 needed, 1 unnecessary, 1 undecided)
    Short runs that the others could have covered: 1 (CH-2 10:00:00)
    Starts needed only because of derating: 0
    Failed starts: 0
    Trips while running: 0

    """
  expect Inputs { chillers: bare_chillers, log, demand, figures }.timeline() == expected
}

test "two starts that would cover each other at their ratings aren't both put down to derating"
    with scenarios {
  log = "08:00 C-1 running; 09:00 C-2 start; 09:05 C-3 start; 14:30 C-3 stop; 15:00 C-2 stop"
  demand = "08:00 800; 09:10 1900; 14:00 800"
  figures = "06:00 CH-1 900; 06:00 CH-2 900; 06:00 CH-3 900"
  expected = """
    Tuesday 2026-07-14

          00    02    04    06    08    10    12    14    16    18    20    22
    CH-1  ????????????????????????######################??????????????????????????
    CH-2  ????????????????????????...##################???????????????????????????
    CH-3  ????????????????????????...#################.???????????????????????????
    CH-4  ????????????????????????.....................???????????????????????????
          . off  ? not known  # running  u unnecessary  x failed start  ! trip

    08:00:00  CH-1  found running
    09:00:00  CH-2  start: needed
                      compressor on 09:00:00
                      the others fell short at 09:10:00: demand 1900 TR,
                      capacity 1800 TR (rated 2000 TR)
    09:05:00  CH-3  start: needed, only because of derating, worst CH-1 at 900 of 1000 TR
                      compressor on 09:05:00
                      the others fell short at 09:10:00: demand 1900 TR,
                      capacity 1800 TR (rated 2000 TR)
    14:30:00  CH-3  stop after 5h25m
    15:00:00  CH-2  stop after 6h00m

    Compressor starts: 2 (2 needed)
    Short runs that the others could have covered: 0
    Starts needed only because of derating: 1 (CH-3 09:05:00)
    Failed starts: 0
    Trips while running: 0

    """
  expect Inputs { chillers: bare_chillers, log, demand, figures }.timeline() == expected
}

test "derating names the worst chiller, and doesn't explain a peak above the ratings"
    with scenarios {
  log = """
    08:00 C-1 running; 08:00 C-4 running; 12:00 C-2 start; 14:00 C-2 stop; 16:00 C-3 start
    18:00 C-3 stop
    """
  demand = "08:00 2700; 17:00 3001; 17:30 2700"
  figures = "08:00 CH-1 850; 08:00 CH-4 1900; 13:00 CH-4 1800"
  expected = """
    Tuesday 2026-07-14

          00    02    04    06    08    10    12    14    16    18    20    22
    CH-1  ????????????????????????###############################?????????????????
    CH-2  ????????????????????????............######............??????????????????
    CH-3  ????????????????????????........................######??????????????????
    CH-4  ????????????????????????###############################?????????????????
          . off  ? not known  # running  u unnecessary  x failed start  ! trip

    08:00:00  CH-1  found running
    08:00:00  CH-4  found running
    12:00:00  CH-2  start: needed, only because of derating, worst CH-4 at 1800 of 2000 TR
                      compressor on 12:00:00
                      the others fell short at 13:00:00: demand 2700 TR,
                      capacity 2650 TR (rated 3000 TR)
    14:00:00  CH-2  stop after 2h00m
    16:00:00  CH-3  start: needed
                      compressor on 16:00:00
                      the others fell short at 16:00:00: demand 2700 TR,
                      capacity 2650 TR (rated 3000 TR)
    18:00:00  CH-3  stop after 2h00m

    Compressor starts: 2 (2 needed)
    Short runs that the others could have covered: 0
    Starts needed only because of derating: 1 (CH-2 12:00:00)
    Failed starts: 0
    Trips while running: 0

    """
  expect Inputs { chillers: bare_chillers, log, demand, figures }.timeline() == expected
}

test "a replacement makes up only the figure with which it came on" with scenarios {
  log = """
    08:00 C-1 running; 08:00 C-2 running; 09:00 C-2 trip; 09:10 C-3 start; 09:30 C-4 start
    15:00 C-4 stop; 16:00 C-3 stop
    """
  demand = "08:00 1900; 12:00 2400; 14:30 900"
  figures = "08:00 CH-2 950; 09:00 CH-2 0; 09:10 CH-3 500; 12:00 CH-3 1000"
  expected = """
    Tuesday 2026-07-14

          00    02    04    06    08    10    12    14    16    18    20    22
    CH-1  ????????????????????????#########################???????????????????????
    CH-2  ????????????????????????###!....................????????????????????????
    CH-3  ????????????????????????...#####################????????????????????????
    CH-4  ????????????????????????....#################...????????????????????????
          . off  ? not known  # running  u unnecessary  x failed start  ! trip

    08:00:00  CH-1  found running
    08:00:00  CH-2  found running
    09:00:00  CH-2  TRIP
    09:10:00  CH-3  start: replacement, took over from CH-2 (tripped 09:00:00)
                      compressor on 09:10:00
                      the others fell short at 09:10:00: demand 1900 TR, capacity 1000 TR
    09:30:00  CH-4  start: replacement, took over from CH-2 (tripped 09:00:00)
                      compressor on 09:30:00
                      the others fell short at 09:30:00: demand 1900 TR,
                      capacity 1500 TR (rated 2000 TR)
    15:00:00  CH-4  stop after 5h30m
    16:00:00  CH-3  stop after 6h50m

    Compressor starts: 2 (2 replacement)
    Short runs that the others could have covered: 0
    Starts needed only because of derating: 0
    Failed starts: 0
    Trips while running: 1

    """
  expect Inputs { chillers: bare_chillers, log, demand, figures }.timeline() == expected
}

test "a trip takes away only the figure from just before it" with scenarios {
  log = """
    08:00 C-1 running; 08:00 C-4 running; 09:00 C-4 trip; 09:10 C-2 start; 09:30 C-3 start
    15:00 C-3 stop; 16:00 C-2 stop
    """
  demand = "08:00 1900; 12:00 2400; 14:30 900"
  figures = "08:00 CH-4 1000; 09:00 CH-4 2000"
  expected = """
    Tuesday 2026-07-14

          00    02    04    06    08    10    12    14    16    18    20    22
    CH-1  ????????????????????????#########################???????????????????????
    CH-2  ????????????????????????...#####################????????????????????????
    CH-3  ????????????????????????....#################...????????????????????????
    CH-4  ????????????????????????###!....................????????????????????????
          . off  ? not known  # running  u unnecessary  x failed start  ! trip

    08:00:00  CH-1  found running
    08:00:00  CH-4  found running
    09:00:00  CH-4  TRIP
    09:10:00  CH-2  start: replacement, took over from CH-4 (tripped 09:00:00)
                      compressor on 09:10:00
                      the others fell short at 09:10:00: demand 1900 TR, capacity 1000 TR
    09:30:00  CH-3  start: needed
                      compressor on 09:30:00
                      the others fell short at 12:00:00: demand 2400 TR, capacity 2000 TR
    15:00:00  CH-3  stop after 5h30m
    16:00:00  CH-2  stop after 6h50m

    Compressor starts: 2 (1 needed, 1 replacement)
    Short runs that the others could have covered: 0
    Starts needed only because of derating: 0
    Failed starts: 0
    Trips while running: 1

    """
  expect Inputs { chillers: bare_chillers, log, demand, figures }.timeline() == expected
}

test "derating keeps a trip open, and a replacement at 0 makes up none of it" with scenarios {
  log = """
    08:00 C-1 running; 08:00 C-2 running; 09:00 C-2 trip; 11:00 C-3 start; 11:30 C-4 start
    15:00 C-4 stop; 16:00 C-3 stop
    """
  demand = "08:00 900; 12:00 2400; 14:30 700"
  figures = "08:00 CH-1 800; 08:00 CH-3 0; 11:05 CH-3 1000"
  expected = """
    Tuesday 2026-07-14

          00    02    04    06    08    10    12    14    16    18    20    22
    CH-1  ????????????????????????#########################???????????????????????
    CH-2  ????????????????????????###!....................????????????????????????
    CH-3  ????????????????????????.........###############????????????????????????
    CH-4  ????????????????????????..........###########...????????????????????????
          . off  ? not known  # running  u unnecessary  x failed start  ! trip

    08:00:00  CH-1  found running
    08:00:00  CH-2  found running
    09:00:00  CH-2  TRIP
    11:00:00  CH-3  start: replacement, took over from CH-2 (tripped 09:00:00)
                      compressor on 11:00:00
                      the others only fell short because of a trip, at 11:00:00: demand 900 TR,
                      capacity 800 TR (rated 1000 TR)
    11:30:00  CH-4  start: replacement, took over from CH-2 (tripped 09:00:00)
                      compressor on 11:30:00
                      the others fell short at 12:00:00: demand 2400 TR,
                      capacity 1800 TR (rated 2000 TR)
    15:00:00  CH-4  stop after 3h30m
    16:00:00  CH-3  stop after 5h00m

    Compressor starts: 2 (2 replacement)
    Short runs that the others could have covered: 0
    Starts needed only because of derating: 0
    Failed starts: 0
    Trips while running: 1

    """
  expect Inputs { chillers: bare_chillers, log, demand, figures }.timeline() == expected
}

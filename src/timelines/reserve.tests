// What the command prints with --reserve.
import server/scenarios
import ../command { Inputs, bare_chillers }

test "a start that only kept the reserve is drawn as running, and counted apart" with scenarios {
  log = """
    08:00 C-1 running; 09:00 C-2 start; 09:40 C-2 stop; 11:00 C-2 start; 11:30 C-2 stop
    14:00 C-3 start; 16:00 C-3 stop
    """
  demand = "08:00 950; 10:00 700; 14:00 980; 15:00 1200"
  expected = """
    Tuesday 2026-07-14

          00    02    04    06    08    10    12    14    16    18    20    22
    CH-1  ????????????????????????#########################???????????????????????
    CH-2  ????????????????????????...##....uu.............????????????????????????
    CH-3  ????????????????????????..................######????????????????????????
    CH-4  ????????????????????????........................????????????????????????
          . off  ? not known  # running  u unnecessary  x failed start  ! trip

    08:00:00  CH-1  found running
    09:00:00  CH-2  start: reserve, short run of 40m
                      compressor on 09:00:00
                      the others lacked the reserve at 09:00:00: demand 950 TR, reserve 95 TR,
                      capacity 1000 TR
    09:40:00  CH-2  stop after 40m
    11:00:00  CH-2  start: UNNECESSARY, short run of 30m
                      compressor on 11:00:00
                      the others had enough throughout, with least to spare at 11:00:00: demand 700 TR,
                      capacity 1000 TR
    11:30:00  CH-2  stop after 30m
    14:00:00  CH-3  start: needed
                      compressor on 14:00:00
                      the others fell short at 15:00:00: demand 1200 TR, capacity 1000 TR
    16:00:00  CH-3  stop after 2h00m

    Compressor starts: 3 (1 needed, 1 reserve, 1 unnecessary)
    Short runs that the others could have covered: 1 (CH-2 11:00:00)
    Failed starts: 0
    Trips while running: 0

    """
  inputs = Inputs { chillers: bare_chillers, log, demand }
  expect inputs.timeline("--hold 24h --reserve 10") == expected
}

test "the reserve is rounded up to a whole TR, and its evidence is the first moment without it"
    with scenarios {
  log = "08:00 C-4 running; 09:00 C-1 start; 10:00 C-1 stop; 12:00 C-2 start; 15:00 C-2 stop"
  demand = "08:00 1818; 13:00 1819; 14:00 2000; 15:00 1500"
  expected = """
    Tuesday 2026-07-14

          00    02    04    06    08    10    12    14    16    18    20    22
    CH-1  ????????????????????????...uuu...............???????????????????????????
    CH-2  ????????????????????????............#########???????????????????????????
    CH-3  ????????????????????????.....................???????????????????????????
    CH-4  ????????????????????????######################??????????????????????????
          . off  ? not known  # running  u unnecessary  x failed start  ! trip

    08:00:00  CH-4  found running
    09:00:00  CH-1  start: UNNECESSARY, short run of 1h00m
                      compressor on 09:00:00
                      the others had enough throughout, with least to spare at 09:00:00: demand 1818 TR,
                      capacity 2000 TR
    10:00:00  CH-1  stop after 1h00m
    12:00:00  CH-2  start: reserve
                      compressor on 12:00:00
                      the others lacked the reserve at 13:00:00: demand 1819 TR, reserve 182 TR,
                      capacity 2000 TR
    15:00:00  CH-2  stop after 3h00m

    Compressor starts: 2 (1 reserve, 1 unnecessary)
    Short runs that the others could have covered: 1 (CH-1 09:00:00)
    Failed starts: 0
    Trips while running: 0

    """
  inputs = Inputs { chillers: bare_chillers, log, demand }
  expect inputs.timeline("--hold 24h --reserve 10") == expected
}

test "a later run is left out of the evidence, whether it is reserve or unnecessary"
    with scenarios {
  log = """
    08:00 C-1 running; 09:00 C-2 start; 10:00 C-3 start; 11:00 C-3 stop; 12:00 C-2 stop
    14:00 C-2 start; 15:00 C-3 start; 16:00 C-3 stop; 17:00 C-2 stop
    """
  demand = "08:00 700; 10:20 1900; 10:40 700; 15:20 900; 15:40 700"
  expected = """
    Tuesday 2026-07-14

          00    02    04    06    08    10    12    14    16    18    20    22
    CH-1  ????????????????????????############################????????????????????
    CH-2  ????????????????????????...#########......#########?????????????????????
    CH-3  ????????????????????????......###............uuu...?????????????????????
    CH-4  ????????????????????????...........................?????????????????????
          . off  ? not known  # running  u unnecessary  x failed start  ! trip

    08:00:00  CH-1  found running
    09:00:00  CH-2  start: needed
                      compressor on 09:00:00
                      the others fell short at 10:20:00: demand 1900 TR, capacity 1000 TR
    10:00:00  CH-3  start: reserve, short run of 1h00m
                      compressor on 10:00:00
                      the others lacked the reserve at 10:20:00: demand 1900 TR, reserve 380 TR,
                      capacity 2000 TR
    11:00:00  CH-3  stop after 1h00m
    12:00:00  CH-2  stop after 3h00m
    14:00:00  CH-2  start: reserve
                      compressor on 14:00:00
                      the others lacked the reserve at 15:20:00: demand 900 TR, reserve 180 TR,
                      capacity 1000 TR
    15:00:00  CH-3  start: UNNECESSARY, short run of 1h00m
                      compressor on 15:00:00
                      the others had enough throughout, with least to spare at 15:20:00: demand 900 TR,
                      capacity 2000 TR
    16:00:00  CH-3  stop after 1h00m
    17:00:00  CH-2  stop after 3h00m

    Compressor starts: 4 (1 needed, 2 reserve, 1 unnecessary)
    Short runs that the others could have covered: 1 (CH-3 15:00:00)
    Failed starts: 0
    Trips while running: 0

    """
  inputs = Inputs { chillers: bare_chillers, log, demand }
  expect inputs.timeline("--hold 24h --reserve 20") == expected
}

test "the reserve goes by the real capacities, and plays no part in derating" with scenarios {
  log = "08:00 C-1 running; 09:00 C-2 start; 10:00 C-2 stop; 13:00 C-3 start; 15:00 C-3 stop"
  demand = "08:00 850; 13:00 950"
  expected = """
    Tuesday 2026-07-14

          00    02    04    06    08    10    12    14    16    18    20    22
    CH-1  ????????????????????????######################??????????????????????????
    CH-2  ????????????????????????...###...............???????????????????????????
    CH-3  ????????????????????????...............######???????????????????????????
    CH-4  ????????????????????????.....................???????????????????????????
          . off  ? not known  # running  u unnecessary  x failed start  ! trip

    08:00:00  CH-1  found running
    09:00:00  CH-2  start: reserve, short run of 1h00m
                      compressor on 09:00:00
                      the others lacked the reserve at 09:30:00: demand 850 TR, reserve 85 TR,
                      capacity 900 TR (rated 1000 TR)
    10:00:00  CH-2  stop after 1h00m
    13:00:00  CH-3  start: needed, only because of derating, worst CH-1 at 900 of 1000 TR
                      compressor on 13:00:00
                      the others fell short at 13:00:00: demand 950 TR, capacity 900 TR (rated 1000 TR)
    15:00:00  CH-3  stop after 2h00m

    Compressor starts: 2 (1 needed, 1 reserve)
    Short runs that the others could have covered: 0
    Starts needed only because of derating: 1 (CH-3 13:00:00)
    Failed starts: 0
    Trips while running: 0

    """
  inputs = Inputs { chillers: bare_chillers, log, demand, figures: "09:30 CH-1 900" }
  expect inputs.timeline("--hold 24h --reserve 10") == expected
}

test "a swap can be reserve, and a replacement or an unfinished run stays as it was"
    with scenarios {
  log = """
    08:00 C-1 running; 08:00 C-2 running; 09:00 C-3 start; 09:10 C-2 stop; 10:00 C-3 stop
    11:00 C-2 start; 12:00 C-2 trip; 12:10 C-3 start; 14:00 C-3 stop; 18:00 C-4 start
    """
  demand = "08:00 950"
  expected = """
    Tuesday 2026-07-14

          00    02    04    06    08    10    12    14    16    18    20    22
    CH-1  ????????????????????????###############################?????????????????
    CH-2  ????????????????????????####.....###!.................??????????????????
    CH-3  ????????????????????????...###......######............??????????????????
    CH-4  ????????????????????????..............................#?????????????????
          . off  ? not known  # running  u unnecessary  x failed start  ! trip

    08:00:00  CH-1  found running
    08:00:00  CH-2  found running
    09:00:00  CH-3  start: reserve, took over from CH-2 (stopped 09:10:00), short run of 1h00m
                      compressor on 09:00:00
                      the others lacked the reserve at 09:10:00: demand 950 TR, reserve 95 TR,
                      capacity 1000 TR
    09:10:00  CH-2  stop
    10:00:00  CH-3  stop after 1h00m
    11:00:00  CH-2  start: reserve, short run of 1h00m
                      compressor on 11:00:00
                      the others lacked the reserve at 11:00:00: demand 950 TR, reserve 95 TR,
                      capacity 1000 TR
    12:00:00  CH-2  TRIP after 1h00m
    12:10:00  CH-3  start: replacement, took over from CH-2 (tripped 12:00:00)
                      compressor on 12:10:00
                      the others had enough throughout, with least to spare at 12:10:00: demand 950 TR,
                      capacity 1000 TR
    14:00:00  CH-3  stop after 1h50m
    18:00:00  CH-4  start: undecided
                      compressor on 18:00:00
                      the others had enough so far, but it is still running when the logs end

    Compressor starts: 4 (2 reserve, 1 replacement, 1 undecided)
    Short runs that the others could have covered: 0
    Failed starts: 0
    Trips while running: 1

    """
  inputs = Inputs { chillers: bare_chillers, log, demand }
  expect inputs.timeline("--hold 24h --reserve 10") == expected
}

test "with a reserve of 0, the timeline is as before" with scenarios {
  log = """
    08:00 C-1 running; 09:00 C-2 start; 09:40 C-2 stop; 11:00 C-2 start; 11:30 C-2 stop
    14:00 C-3 start; 16:00 C-3 stop
    """
  demand = "08:00 950; 10:00 700; 14:00 980; 15:00 1200"
  expected = """
    Tuesday 2026-07-14

          00    02    04    06    08    10    12    14    16    18    20    22
    CH-1  ????????????????????????#########################???????????????????????
    CH-2  ????????????????????????...uu....uu.............????????????????????????
    CH-3  ????????????????????????..................######????????????????????????
    CH-4  ????????????????????????........................????????????????????????
          . off  ? not known  # running  u unnecessary  x failed start  ! trip

    08:00:00  CH-1  found running
    09:00:00  CH-2  start: UNNECESSARY, short run of 40m
                      compressor on 09:00:00
                      the others had enough throughout, with least to spare at 09:00:00: demand 950 TR,
                      capacity 1000 TR
    09:40:00  CH-2  stop after 40m
    11:00:00  CH-2  start: UNNECESSARY, short run of 30m
                      compressor on 11:00:00
                      the others had enough throughout, with least to spare at 11:00:00: demand 700 TR,
                      capacity 1000 TR
    11:30:00  CH-2  stop after 30m
    14:00:00  CH-3  start: needed
                      compressor on 14:00:00
                      the others fell short at 15:00:00: demand 1200 TR, capacity 1000 TR
    16:00:00  CH-3  stop after 2h00m

    Compressor starts: 3 (1 needed, 2 unnecessary)
    Short runs that the others could have covered: 2 (CH-2 09:00:00, CH-2 11:00:00)
    Failed starts: 0
    Trips while running: 0

    """
  inputs = Inputs { chillers: bare_chillers, log, demand }
  expect inputs.timeline("--hold 24h --reserve 0") == expected
}

// What the command prints for failed starts, and where they stalled.
import server/scenarios
import ../command { Inputs, alike }

test "a pump that runs for another chiller doesn't get a start past the pumps" with scenarios {
  log = """
    08:00 C-1 running; 08:00 P-1 running; 09:00 CH-2 start; 09:01 V-2 open; 09:10 CH-2 stop
    09:11 V-2 close; 10:00 CH-3 start; 10:01 V-3 open; 10:02 P-3 start; 10:10 CH-3 stop
    10:11 P-3 stop; 10:11 V-3 close
    """
  expected = """
    Tuesday 2026-07-14

          00    02    04    06    08    10    12    14    16    18    20    22
    CH-1  ????????????????????????#######?????????????????????????????????????????
    CH-2  ????????????????????????...x..??????????????????????????????????????????
    CH-3  ????????????????????????......x?????????????????????????????????????????
          . off  ? not known  # running  u unnecessary  x failed start  ! trip

    08:00:00  CH-1  found running
    09:00:00  CH-2  FAILED START, stalled at the pumps: P-2 or P-3 didn't start
                      requested, V-2 open 09:01:00, P-1 already on, canceled 09:10:00
    10:00:00  CH-3  FAILED START, stalled at the compressor: it didn't start
                      requested, V-3 open 10:01:00, P-3 on 10:02:00, canceled 10:10:00

    Compressor starts: 0
    Short runs that the others could have covered: 0
    Failed starts: 2
    Trips while running: 0

    """
  expect Inputs { chillers: alike(3), log, demand: "08:00 950" }.timeline() == expected
}

test "a spare pump will do, and so will a bank whose pumps are all running" with scenarios {
  chillers = """
    CH-1,1000,V-1,P-1|P-2|P-3 T-1,C-1
    CH-2,1000,V-2,P-3|P-2|P-1 T-1,C-2
    CH-3,1000,V-3,P-1|P-2|P-3 T-1,C-3
    """
  log = """
    08:00 C-1 running; 08:00 P-1 running; 08:00 P-3 running; 08:00 T-1 running; 09:00 CH-2 start
    09:01 V-2 open; 09:10 CH-2 stop; 09:11 V-2 close; 10:00 CH-3 start; 10:01 V-3 open
    10:04 C-3 start; 11:00 CH-2 start; 11:01 V-2 open; 11:10 CH-2 stop; 11:11 V-2 close
    """
  expected = """
    Tuesday 2026-07-14

          00    02    04    06    08    10    12    14    16    18    20    22
    CH-1  ????????????????????????##########??????????????????????????????????????
    CH-2  ????????????????????????...x.....x??????????????????????????????????????
    CH-3  ????????????????????????......####??????????????????????????????????????
          . off  ? not known  # running  u unnecessary  x failed start  ! trip

    08:00:00  CH-1  found running
    09:00:00  CH-2  FAILED START, stalled at the compressor: it didn't start
                      requested, V-2 open 09:01:00, P-3 already on, T-1 already on, canceled 09:10:00
    10:00:00  CH-3  start: needed
                      requested, V-3 open 10:01:00, P-1 already on, T-1 already on,
                      compressor on 10:04:00
                      the others fell short at 10:30:00: demand 1900 TR, capacity 1000 TR
    11:00:00  CH-2  FAILED START, stalled at the pumps: P-2 didn't start
                      requested, V-2 open 11:01:00, P-3 already on, T-1 already on, canceled 11:10:00

    Compressor starts: 1 (1 needed)
    Short runs that the others could have covered: 0
    Failed starts: 2
    Trips while running: 0

    """
  expect Inputs { chillers, log, demand: "08:00 950; 10:30 1900" }.timeline() == expected
}

test "a pump's running row isn't the start's own pump coming on" with scenarios {
  log = """
    00:00 CA running; 08:00 P1 running; 08:00 B start; 08:01 VB open; 08:10 B stop; 08:11 VB close
    11:58 B start; 11:59 VB open; 12:00 P1 running; 12:08 B stop; 12:09 VB close
    """
  expected = """
    Tuesday 2026-07-14

       00    02    04    06    08    10    12    14    16    18    20    22
    A  #####################################???????????????????????????????????
    B  ........................x..........x????????????????????????????????????
       . off  ? not known  # running  u unnecessary  x failed start  ! trip

    00:00:00  A  found running
    08:00:00  B  FAILED START, stalled at the pumps: P2 didn't start
                   requested, VB open 08:01:00, P1 already on, canceled 08:10:00
    11:58:00  B  FAILED START, stalled at the pumps: P2 didn't start
                   requested, VB open 11:59:00, P1 already on, canceled 12:08:00

    Compressor starts: 0
    Short runs that the others could have covered: 0
    Failed starts: 2
    Trips while running: 0

    """
  chillers = "A,1000,VA,P1|P2,CA\nB,1000,VB,P1|P2,CB"
  expect Inputs { chillers, log, demand: "00:00 1200" }.timeline() == expected
}

test "a valve that opens late doesn't make a second failed start" with scenarios {
  log = """
    08:00 C-1 running; 08:00 P-1 running; 09:00 CH-2 start; 09:08 CH-2 stop; 09:09 V-2 open
    09:12 V-2 close; 11:00 CH-3 start; 11:30 V-3 open; 11:35 CH-3 stop; 11:36 V-3 close
    """
  expected = """
    Tuesday 2026-07-14

          00    02    04    06    08    10    12    14    16    18    20    22
    CH-1  ????????????????????????###########?????????????????????????????????????
    CH-2  ????????????????????????...x......??????????????????????????????????????
    CH-3  ????????????????????????.........x??????????????????????????????????????
          . off  ? not known  # running  u unnecessary  x failed start  ! trip

    08:00:00  CH-1  found running
    09:00:00  CH-2  FAILED START, stalled at the valves: V-2 didn't open
                      requested, P-1 already on, canceled 09:08:00, V-2 opened late 09:09:00
    11:00:00  CH-3  FAILED START, stalled at the valves: V-3 didn't open
                      requested, P-1 already on, timed out 11:15:00, V-3 opened late 11:30:00

    Compressor starts: 0
    Short runs that the others could have covered: 0
    Failed starts: 2
    Trips while running: 0

    """
  expect Inputs { chillers: alike(3), log, demand: "08:00 950" }.timeline() == expected
}

test "a late valve's attempt is listed if it has a request, or starts the compressor"
    with scenarios {
  chillers = """
    CH-1,1000,V-1,P-1|P-2,C-1
    CH-2,1000,EV-2 CV-2,P-1|P-2,C-2
    """
  log = """
    08:00 C-1 running; 08:00 P-1 running; 08:00 P-2 running; 09:00 CH-2 start; 09:08 CH-2 stop
    09:09 CV-2 open; 09:10 EV-2 open; 09:12 CV-2 close; 09:12 EV-2 close; 11:00 CH-2 start
    11:08 CH-2 stop; 11:09 EV-2 open; 11:10 CH-2 start; 11:18 CH-2 stop; 11:19 EV-2 close
    13:00 CH-2 start; 13:01 EV-2 open; 13:16 CV-2 open; 13:19 C-2 start; 16:00 C-2 stop
    16:03 EV-2 close; 16:03 CV-2 close
    """
  expected = """
    Tuesday 2026-07-14

          00    02    04    06    08    10    12    14    16    18    20    22
    CH-1  ????????????????????????#########################???????????????????????
    CH-2  ????????????????????????...x.....x.....x########????????????????????????
          . off  ? not known  # running  u unnecessary  x failed start  ! trip

    08:00:00  CH-1  found running
    09:00:00  CH-2  FAILED START, stalled at the valves: EV-2 didn't open, CV-2 didn't open
                      requested, P-1 already on, canceled 09:08:00, EV-2 opened late 09:10:00,
                      CV-2 opened late 09:09:00
    11:00:00  CH-2  FAILED START, stalled at the valves: EV-2 didn't open, CV-2 didn't open
                      requested, P-1 already on, canceled 11:08:00
    11:09:00  CH-2  FAILED START, stalled at the valves: CV-2 didn't open
                      EV-2 open 11:09:00, P-1 already on, canceled 11:18:00
    13:00:00  CH-2  FAILED START, stalled at the valves: CV-2 didn't open
                      requested, EV-2 open 13:01:00, P-1 already on, timed out 13:15:00
    13:16:00  CH-2  start: needed
                      EV-2 already open, CV-2 open 13:16:00, P-1 already on, compressor on 13:19:00
                      the others fell short at 13:30:00: demand 1500 TR, capacity 1000 TR
    16:00:00  CH-2  stop after 2h41m
                      EV-2 closed 16:03:00, CV-2 closed 16:03:00

    Compressor starts: 1 (1 needed)
    Short runs that the others could have covered: 0
    Failed starts: 4
    Trips while running: 0

    """
  expect Inputs { chillers, log, demand: "08:00 950; 13:30 1500" }.timeline() == expected
}

test "the valves of a chiller that was found running are open until they log otherwise"
    with scenarios {
  log = """
    00:00 CA running; 00:00 P1 running; 10:00 CA trip; 10:20 A start; 10:24 CA trip
    """
  expected = """
    Tuesday 2026-07-14

       00    02    04    06    08    10    12    14    16    18    20    22
    A  ##############################!x????????????????????????????????????????
       . off  ? not known  # running  u unnecessary  x failed start  ! trip

    00:00:00  A  found running
    10:00:00  A  TRIP
                   VA1 not seen closing, VA2 not seen closing
    10:20:00  A  FAILED START, stalled at the compressor: it didn't start
                   requested, VA1 already open, VA2 already open, P1 already on, tripped 10:24:00

    Compressor starts: 0
    Short runs that the others could have covered: 0
    Failed starts: 1
    Trips while running: 1

    """
  chillers = "A,1000,VA1 VA2,P1|P2,CA"
  expect Inputs { chillers, log, demand: "00:00 800" }.timeline() == expected
}

test "a tripped pump stalls a start, and a late compressor gets an attempt of its own"
    with scenarios {
  chillers = "A,1000,,,CA\nB,1000,VB,P1|P2,CB"
  log = """
    00:00 CA running; 08:00 B start; 08:01 VB open; 08:02 P1 start; 08:03 P1 trip; 08:07 VB close
    09:00 B start; 09:01 VB open; 09:02 P2 start; 09:06 CB start; 09:30 B stop; 09:31 CB stop
    09:32 P2 stop; 09:33 VB close
    """
  demand = "00:00 800"
  expected = """
    Tuesday 2026-07-14

       00    02    04    06    08    10    12    14    16    18    20    22
    A  #############################???????????????????????????????????????????
    B  ........................x..xu???????????????????????????????????????????
       . off  ? not known  # running  u unnecessary  x failed start  ! trip

    00:00:00  A  found running
    08:00:00  B  FAILED START, stalled at the pumps: P1 tripped
                   requested, VB open 08:01:00, P1 tripped 08:03:00, timed out 08:05:00
    09:00:00  B  FAILED START, stalled at the compressor: it didn't start
                   requested, VB open 09:01:00, P2 on 09:02:00, timed out 09:05:00
    09:06:00  B  start: UNNECESSARY
                   VB already open, P2 already on, compressor on 09:06:00
                   the others had enough throughout, with least to spare at 09:06:00: demand 800 TR,
                   capacity 1000 TR
    09:31:00  B  stop after 25m
                   requested 09:30:00, P2 off 09:32:00, VB closed 09:33:00

    Compressor starts: 1 (1 unnecessary)
    Short runs that the others could have covered: 0
    Failed starts: 2
    Trips while running: 0

    """
  expect Inputs { chillers, log, demand }.timeline("--hold 24h --sequence-limit 5m --short 20m")
    == expected
}

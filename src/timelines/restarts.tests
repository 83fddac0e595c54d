// What the command prints for restarts that are requested before the last stop has finished.
import server/scenarios
import ../command { Inputs }

test "a restart that is requested before a tripped compressor stops invents no run" with scenarios {
  log = """
    08:00:00 CA start; 10:00:00 A trip; 10:00:20 A start; 10:00:30 CA stop; 10:05:00 CA start
    10:10:00 CB start; 12:00:00 CB stop; 13:00:00 CA stop
    """
  expected = """
    Tuesday 2026-07-14

       00    02    04    06    08    10    12    14    16    18    20    22
    A  ????????????????????????######!########?????????????????????????????????
    B  ????????????????????????......######...?????????????????????????????????
       . off  ? not known  # running  u unnecessary  x failed start  ! trip

    08:00:00  A  start: needed
                   compressor on 08:00:00
                   the others fell short at 08:00:00: demand 800 TR, capacity 0 TR
    10:00:00  A  TRIP after 2h00m
    10:00:20  A  start: replacement, took over from A (tripped 10:00:00)
                   requested, compressor on 10:05:00
                   the others fell short at 10:05:00: demand 800 TR, capacity 0 TR
    10:10:00  B  start: needed
                   compressor on 10:10:00
                   the others fell short at 10:10:00: demand 1500 TR, capacity 1000 TR
    12:00:00  B  stop after 1h50m
    13:00:00  A  stop after 2h55m

    Compressor starts: 3 (2 needed, 1 replacement)
    Short runs that the others could have covered: 0
    Failed starts: 0
    Trips while running: 1

    """
  chillers = "A,1000,,,CA\nB,1000,,,CB"
  expect Inputs { chillers, log, demand: "00:00 800; 10:10 1500; 12:00 800" }.timeline() == expected
}

test "a start request doesn't part a stop request from its stop" with scenarios {
  log = """
    08:00:00 CA start; 08:00:05 A start; 08:30:00 CB start; 09:00:00 CB stop; 10:00:00 A stop
    10:00:20 A start; 10:00:30 CA stop; 11:00:00 CB start; 12:00:00 CB stop
    """
  expected = """
    Tuesday 2026-07-14

       00    02    04    06    08    10    12    14    16    18    20    22
    A  ????????????????????????######x.....????????????????????????????????????
    B  ????????????????????????.uu......###????????????????????????????????????
       . off  ? not known  # running  u unnecessary  x failed start  ! trip

    08:00:00  A  start: needed
                   compressor on 08:00:00
                   the others fell short at 08:00:00: demand 800 TR, capacity 0 TR
    08:30:00  B  start: UNNECESSARY, short run of 30m
                   compressor on 08:30:00
                   the others had enough throughout, with least to spare at 08:30:00: demand 800 TR,
                   capacity 1000 TR
    09:00:00  B  stop after 30m
    10:00:20  A  FAILED START, stalled at the compressor: it didn't start
                   requested, timed out 10:15:20
    10:00:30  A  stop after 2h00m
                   requested 10:00:00
    11:00:00  B  start: needed, short run of 1h00m
                   compressor on 11:00:00
                   the others fell short at 11:00:00: demand 800 TR, capacity 0 TR
    12:00:00  B  stop after 1h00m

    Compressor starts: 3 (2 needed, 1 unnecessary)
    Short runs that the others could have covered: 1 (B 08:30:00)
    Failed starts: 1
    Trips while running: 0

    """
  chillers = "A,1000,,,CA\nB,1000,,,CB"
  expect Inputs { chillers, log, demand: "00:00 800" }.timeline() == expected
}

test "valves that close after a restart's request, and reopen, don't fail it" with scenarios {
  log = """
    08:00 VA open; 08:01 CA start; 08:30 VB1 open; 08:30 VB2 open; 08:31 CB start; 10:00 CA trip
    10:00 VA close; 10:00 A start; 10:01 VA open; 10:03 CA start; 14:00 CB trip; 14:01 B start
    14:02 VB1 close; 14:03 VB2 close; 14:04 VB1 open; 14:05 VB2 open; 14:07 CB start; 18:00 CB stop
    18:02 VB1 close; 18:03 VB2 close
    """
  expected = """
    Tuesday 2026-07-14

       00    02    04    06    08    10    12    14    16    18    20    22
    A  ????????????????????????######!########################?????????????????
    B  ????????????????????????.#################!###########??????????????????
       . off  ? not known  # running  u unnecessary  x failed start  ! trip

    08:00:00  A  start: needed
                   VA open 08:00:00, compressor on 08:01:00
                   the others fell short at 08:01:00: demand 800 TR, capacity 0 TR
    08:30:00  B  start: needed
                   VB1 open 08:30:00, VB2 open 08:30:00, compressor on 08:31:00
                   the others fell short at 08:31:00: demand 1800 TR, capacity 1000 TR
    10:00:00  A  TRIP after 1h59m
                   VA closed 10:00:00
    10:00:00  A  start: replacement, took over from A (tripped 10:00:00)
                   requested, VA open 10:01:00, compressor on 10:03:00
                   the others fell short at 10:03:00: demand 1800 TR, capacity 1000 TR
    14:00:00  B  TRIP after 5h29m
                   VB1 closed 14:02:00, VB2 closed 14:03:00
    14:01:00  B  start: replacement, took over from B (tripped 14:00:00)
                   requested, VB1 open 14:04:00, VB2 open 14:05:00, compressor on 14:07:00
                   the others fell short at 14:07:00: demand 1800 TR, capacity 1000 TR
    18:00:00  B  stop after 3h53m
                   VB1 closed 18:02:00, VB2 closed 18:03:00

    Compressor starts: 4 (2 needed, 2 replacement)
    Short runs that the others could have covered: 0
    Failed starts: 0
    Trips while running: 2

    """
  chillers = "A,1000,VA,,CA\nB,1000,VB1 VB2,,CB"
  expect Inputs { chillers, log, demand: "00:00 800; 08:30 1800; 18:00 800" }.timeline() == expected
}

test "a trip row belongs to the run, the stop or the restart that it follows" with scenarios {
  chillers = "A,1000,VA,,CA"
  log = """
    00:00 CA running; 06:00 CA trip; 06:00 CA start; 09:00 CA stop; 09:02 A trip; 09:03 VA close
    11:00 A start; 11:01 VA open; 11:03 CA start; 14:00 A stop; 14:01 A start; 14:02 CA stop
    14:05 A trip; 14:06 VA close
    """
  demand = "00:00 800"
  expected = """
    Tuesday 2026-07-14

       00    02    04    06    08    10    12    14    16    18    20    22
    A  ##################!########!.....#########x?????????????????????????????
       . off  ? not known  # running  u unnecessary  x failed start  ! trip

    00:00:00  A  found running
    06:00:00  A  TRIP
                   VA not seen closing
    06:00:00  A  start: replacement, took over from A (tripped 06:00:00)
                   VA already open, compressor on 06:00:00
                   the others fell short at 06:00:00: demand 800 TR, capacity 0 TR
    09:00:00  A  TRIP after 3h00m
                   VA closed 09:03:00
    11:00:00  A  start: replacement, took over from A (tripped 09:00:00)
                   requested, VA open 11:01:00, compressor on 11:03:00
                   the others fell short at 11:03:00: demand 800 TR, capacity 0 TR
    14:01:00  A  FAILED START, stalled at the compressor: it didn't start
                   requested, VA already open, tripped 14:05:00
    14:02:00  A  stop after 2h59m
                   requested 14:00:00, VA closed 14:06:00

    Compressor starts: 2 (2 replacement)
    Short runs that the others could have covered: 0
    Failed starts: 1
    Trips while running: 2

    """
  expect Inputs { chillers, log, demand }.timeline() == expected
}

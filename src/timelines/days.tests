// What the command prints for logs of several days.
import server/scenarios
import ../command { Inputs }

fn four_days() -> Inputs {
  chillers = "A,1000,VA,,CA\nB,1000,VB,,CB"
  log = """
    00:00 CA running; 23:58 B start; 23:59 VB open; 2026-07-15 00:02 CB start
    2026-07-15 00:40 CB stop; 2026-07-15 00:42 VB close; 2026-07-17 06:00 CA stop
    2026-07-17 06:02 VA close
    """
  demand = "00:00 900; 2026-07-15 00:20 1000; 2026-07-15 00:40 700"
  Inputs { chillers, log, demand }
}

test "a start is listed on the day that its attempt began, and a quiet day is left out"
    with scenarios {
  expected = """
    Tuesday 2026-07-14

       00    02    04    06    08    10    12    14    16    18    20    22
    A  ########################################################################
    B  ........................................................................
       . off  ? not known  # running  u unnecessary  x failed start  ! trip

    00:00:00  A  found running
    23:58:00  B  start: UNNECESSARY, short run of 38m
                   requested, VB open 23:59:00, compressor on 2026-07-15 00:02:00
                   the others had enough throughout,
                   with least to spare at 2026-07-15 00:20:00: demand 1000 TR, capacity 1000 TR

    Compressor starts: 1 (1 unnecessary)
    Short runs that the others could have covered: 1 (B 23:58:00)
    Failed starts: 0
    Trips while running: 0

    Wednesday 2026-07-15

       00    02    04    06    08    10    12    14    16    18    20    22
    A  ########################################################################
    B  uu......................................................................
       . off  ? not known  # running  u unnecessary  x failed start  ! trip

    00:40:00  B  stop after 38m
                   VB closed 00:42:00

    Compressor starts: 0
    Short runs that the others could have covered: 0
    Failed starts: 0
    Trips while running: 0

    Friday 2026-07-17

       00    02    04    06    08    10    12    14    16    18    20    22
    A  ##################??????????????????????????????????????????????????????
    B  ..................??????????????????????????????????????????????????????
       . off  ? not known  # running  u unnecessary  x failed start  ! trip

    06:00:00  A  stop
                   VA closed 06:02:00

    Compressor starts: 0
    Short runs that the others could have covered: 0
    Failed starts: 0
    Trips while running: 0

    """
  expect four_days().timeline("--hold 96h") == expected
}

test "a quiet day is shown if it is asked for" with scenarios {
  expected = """
    Thursday 2026-07-16

       00    02    04    06    08    10    12    14    16    18    20    22
    A  ########################################################################
    B  ........................................................................
       . off  ? not known  # running  u unnecessary  x failed start  ! trip

    Compressor starts: 0
    Short runs that the others could have covered: 0
    Failed starts: 0
    Trips while running: 0

    """
  expect four_days().timeline("--hold 96h --day 2026-07-16") == expected
}

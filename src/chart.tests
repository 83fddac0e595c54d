import ./fixtures { at, reviewed }

test "each kind of mark is drawn in its columns" {
  script = """
    00:00 A-C running; 02:00 B-C start; 02:01 B-C stop; 04:00 C start; 06:00 A trip
    06:10 B-C start; 01:00 D-C stop; 22:00 P1 stop
    """
  day = reviewed(script, "00:00 900")
  expect render(day, dubai.date(at("12:00")), entries.of(day, 1h), 1).lines() == [
    "   00    02    04    06    08    10    12    14    16    18    20    22",
    "A  ##################!...............................................??????",
    "B  ......u...........#################################################?????",
    "C  ............x.....................................................??????",
    "D  ???...............................................................??????",
    "   . off  ? not known  # running  u unnecessary  x failed start  ! trip",
  ]
}

import ./fixtures { at, log, readings, small_plant }

test "each kind of mark is drawn in its columns" {
  events = log("""
    00:00 A-C running; 02:00 B-C start; 02:01 B-C stop; 04:00 C start; 06:00 A trip
    06:10 B-C start; 01:00 D-C stop; 22:00 P1 stop
    """)
  reviewed = review.of(small_plant(), events, readings("00:00 900"), review.Settings {})
  expect render(reviewed, dubai.date(at("12:00")), entries.of(reviewed, 1h), 1).lines() == [
    "   00    02    04    06    08    10    12    14    16    18    20    22",
    "A  ##################!...............................................??????",
    "B  ......u...........#################################################?????",
    "C  ............x.....................................................??????",
    "D  ???...............................................................??????",
    "   . off  ? not known  # running  u unnecessary  x failed start  ! trip",
  ]
}

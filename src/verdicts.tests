import ./fixtures { at, at_ratings, reviewed, span }

// A is running at 08:00. It has 1000 TR, as B and C do.
fn judged(script: Str, demand: Str, hold: Duration = 24h, capacity: Str? = none) -> List<Judgment> {
  reviewed("08:00 A-C running; {script}", demand, capacity, hold: hold).judgments
}

fn verdicts(script: Str, demand: Str, capacity: Str? = none) -> List<Verdict> {
  judged(script, demand, capacity: capacity).map(judgment => judgment.verdict)
}

const short_run = "09:00 B-C start; 09:30 B-C stop"

test "a start is unnecessary if the others could just have covered it" {
  expect judged(short_run, "08:00 900; 09:10 1000; 09:20 950; 09:30 1500")[0].finding
    == :covered(at_ratings(span("09:10", "09:20"), 1000, sure: 1000, possible: 1000))
  expect verdicts(short_run, "08:00 1000") == [:unnecessary]
}

test "one moment's shortfall makes a start needed" {
  expect verdicts(short_run, "08:00 900; 09:29:59 1000.01") == [:needed]
  expect verdicts("{short_run}; 09:29:59 A-C stop", "08:00 900") == [:needed]
  expect verdicts("09:00 B-C start; 10:00 A-C stop; 11:00 B-C stop", "08:00 900") == [:needed]
}

test "a run of no length is judged at its instant" {
  expect verdicts("09:00 B-C start; 09:00 B-C trip", "08:00 1500") == [:needed]
  expect verdicts("09:00 B-C start; 09:00 B-C trip", "08:00 900") == [:unnecessary]
}

test "of two runs that could cover each other, only the later is unnecessary" {
  expect verdicts(
    "09:00 B-C start; 09:01 C-C start; 10:00 B-C stop; 10:00 C-C stop",
    "08:00 900; 09:30 1500",
  ) == [:needed, :unnecessary]
}

test "a replacement is neither added demand nor unnecessary" {
  expect verdicts("08:55 A trip; {short_run}", each("08:00 900", "08:00 5000", "08:00 0", ""))
    == [:replacement]
}

test "a run that was only needed because another tripped isn't added demand" {
  script = "09:00 B-C start; 09:10 A trip; 11:00 B-C stop"
  expect verdicts(script, "08:00 900") == [:replacement]
  expect verdicts(script, "08:00 900; 10:00 1100") == [:needed]
  expect verdicts("{script}; 09:20 C-C start", "08:00 900") == [:replacement, :replacement]
  expect verdicts("{script}; 09:20 C-C start", "08:00 900; 10:00 1100") == [:needed, :replacement]
}

// B trips, and C and then D are asked to start. D's compressor may be the quicker.
fn race(d_starts: Str, demand: Str) -> List<Verdict> {
  script = """
    08:00 B-C running; 09:00 B trip; 09:58 C start; 10:01 D start; {d_starts} D-C start
    10:05 C-C start; 12:00 C-C stop; 12:30 D-C stop
    """
  judged(script, demand).sorted_by(each => each.start.began).map(each => each.verdict)
}

test "the first attempt after a trip replaces it, whichever compressor comes on first" {
  expect race(each("10:03", "10:05", "10:06"), "08:00 900; 10:04 3500") == [:replacement, :needed]
}

test "a run that was only needed until a replacement came on isn't added demand" {
  expect race("10:03", "08:00 2000; 12:00 900") == [:replacement, :replacement]
  expect race("10:03", "08:00 2000; 10:04 2001; 10:05 900") == [:replacement, :needed]
  expect race("10:05", "08:00 2000; 12:00 900") == [:replacement, :unnecessary]
}

test "a tripped chiller that is restarted and soon stopped is still missing" {
  script = "09:00 B-C start; 09:10 A trip; 09:20 A-C start; 11:00 B-C stop"
  expect verdicts("{script}; 09:30 A-C stop", "08:00 900") == [:replacement, :replacement]
  expect verdicts("{script}; 10:20 A-C stop", "08:00 900") == [:needed, :replacement]
}

test "a tripped chiller's own restart isn't added demand while its replacement is under way" {
  script = "09:00 A trip; 09:01 B start; 09:02 A start; 09:03 A-C start; 09:10 B-C start"
  expect verdicts("{script}; {each("09:03", "12:00")} A-C trip", "08:00 900")
    == [:replacement, :replacement]
}

test "a restart that is left out as unnecessary doesn't make the stand-in added demand" {
  script = """
    08:00 C-C running; 09:00 B-C start; 09:10 A trip; 11:00 A-C start; 12:15 B-C stop
    12:30 A-C stop
    """
  expect verdicts(script, "08:00 1900; 12:00 900") == [:replacement, :unnecessary]
}

test "one restart doesn't make up for two tripped chillers" {
  script = "08:00 C-C running; 08:30 B-C start; 09:00 A trip; 11:00 C trip; 11:05 A-C start"
  expect verdicts(script, "08:00 1900") == [:replacement, :replacement]
  expect verdicts("{script}; 12:00 C-C start; 13:00 P1 stop", "08:00 1900; 12:30 2100")
    == [:needed, :replacement, :needed]
}

test "a tripped chiller isn't missing while it runs, however briefly" {
  script = "09:00 B-C start; 09:10 A trip; 09:20 A-C start; 09:50 A-C stop; 11:00 B-C stop"
  expect verdicts(script, "08:00 900; 09:25 1500; 09:45 900") == [:needed, :replacement]
}

test "a tripped chiller that may be back isn't counted as missing as well" {
  script = "09:00 B-C start; 09:10 A trip; 10:30 A-C running; 11:00 B-C stop"
  expect verdicts(script, "08:00 900; 09:30 1001; 10:00 900") == [:needed]
  expect verdicts(script, "08:00 900") == [:undecided]
}

test "a restart whose stop is missing doesn't make the stand-in added demand" {
  script = "09:00 B-C start; 09:10 A trip; 09:20 A-C start; 09:40 A-C start; 09:50 A-C stop"
  expect verdicts("{script}; 11:00 B-C stop", "08:00 900")[0] == :undecided
}

test "a long run's one unexplained reading is found, wherever it comes" {
  peak = each(0, 499, 500, 501, 1199)
  demand = List.filled_by(1200, second => {
    tons = if second == peak { 1001 } else { 900 }
    "10:{(second / 60).zero_pad(2)}:{(second % 60).zero_pad(2)} {tons}"
  })

  finding = judged("09:00 B-C start; 09:10 A trip; 11:00 B-C stop", demand.join(";"))[0].finding
  expect finding is :short(stretch) and stretch.span.from == at("10:00") + 1s * peak
}

test "so is a long stand-in's one missing reading" {
  gap = each(0, 499, 500, 501, 1199)
  demand = List.filled_by(1201, second => {
    "10:{(second / 60).zero_pad(2)}:{(second % 60).zero_pad(2)},{if second == gap { "" } else { "900" }}"
  })

  script = "09:00 B-C start; 09:10 A trip; 11:00 B-C stop"
  expect judged(script, "08:00 900; {demand.join(";")}")[0].finding
    == :unknown(:no_reading(at("10:00") + 1s * gap))
}

test "a trip that was written off doesn't explain a later shortfall" {
  expect verdicts("08:00 B-C running; 09:00 B trip; 10:00 C-C start", "08:00 900; 10:00 1800")
    == [:needed]
}

test "a swap is unnecessary only if the others could have covered it" {
  expect verdicts("08:00 C-C running; 08:55 C-C stop; {short_run}", "08:00 1500") == [:swap]
  expect verdicts("08:00 C-C running; 08:55 C-C stop; {short_run}", "08:00 900") == [:unnecessary]
}

test "a gap in the records leaves a start undecided" {
  expect judged(short_run, "09:00 900", hold: 29m)[0].finding == :unknown(:no_reading(at("09:29")))
  expect judged("09:00 B-C start", "08:00 900")[0].finding == :unknown(:still_running)
  expect judged("08:30 B-C start; {short_run}", "08:00 900")[0].finding == :unknown(:stop_unlogged)
  expect judged("{short_run}; 12:00 C-C stop", "08:00 1500")[0].finding
    == :unknown(:equipment_unsure(at("09:00")))
  expect verdicts("08:30 A-V1 close; {short_run}", "08:00 900") == [:undecided]
}

test "a chiller that was told to stop isn't cover, though its stop is missing" {
  script = """
    08:00 B-C running; 09:00 B stop; 13:00 B start; 13:01 B-V1 open; 13:10 B stop; 13:11 B-V1 close
    """
  expect verdicts("{script}; 10:00 C-C start; 10:30 C-C stop", "08:00 1800") == [:undecided]
  expect verdicts("{script}; 08:10 C-C start; 08:40 C-C stop", "08:00 1800") == [:unnecessary]
}

test "a chiller that tripped can still show a later run whose start is missing" {
  tripped = "08:00 C-C running; 09:00 C-C trip"
  demand = "08:00 900; 12:00 1800"
  expect verdicts("{tripped}; 15:00 C-C trip; 15:05 B-C start", demand) == [:replacement]
  expect verdicts("{tripped}; 12:05 B-C start; 12:30 B-C stop; 15:00 C-C stop", demand)
    == [:undecided]
}

test "a shortfall decides a start, whatever else is missing" {
  expect verdicts("09:00 B-C start", "08:00 1500") == [:needed]
  expect verdicts(short_run, "09:15 1500") == [:needed]
}

test "the others only cover what they could deliver at each moment of the run" {
  expect verdicts(short_run, "08:00 950", "{each("06:00", "09:29:59")} A 949") == [:needed]
  expect verdicts(short_run, "08:00 950", "08:00 A 0; 09:00 A 950; 09:30 A 0") == [:unnecessary]
  expect verdicts(short_run, "08:00 950", "08:00 B 0; 08:00 C 0") == [:unnecessary]
}

test "a blank is no evidence for a start or against it" {
  expect verdicts(short_run, each("08:00 1", "08:00 1000"), "09:10 A blank") == [:undecided]
  expect verdicts(short_run, "08:00 1001", "08:00 A blank") == [:needed]
  expect verdicts(short_run, "08:00 0", "08:00 A blank") == [:unnecessary]
}

test "a trip is only written off by what the others could really deliver" {
  script = "08:00 B-C running; 09:00 B trip; 11:00 C-C start"
  expect verdicts(script, "08:00 900; 11:00 1800", "08:00 A 900") == [:needed]
  expect verdicts(script, "08:00 900; 11:00 1800", "08:00 A {each("899", "blank")}")
    == [:replacement]
}

test "a tripped chiller isn't missing while it runs, even at 0" {
  script = "09:00 B-C start; 09:10 A trip; 09:20 A-C start; 09:50 A-C stop; 11:00 B-C stop"
  expect verdicts(script, "08:00 900", "09:25 A 0; 09:45 A 1000") == [:needed, :replacement]
}

// C trips, and D makes that up in full. Then A trips and comes back, so nothing is missing.
test "the part of its trip that a chiller came back without explains no shortfall" {
  script = """
    08:00 C-C running; 08:30 B-C start; 09:00 C trip; 09:00 D-C start; 09:10 A trip
    09:20 A-C start; 11:00 B-C stop
    """
  (figure, demand) = each(("1000", 3001), ("600", 2601), ("0", 2001), ("blank", 3001))
  expect verdicts(script, "08:00 900; 10:00 {demand}", "09:15 A {figure}")
    == [:needed, :replacement, :replacement]
}

test "a restart with a low figure still doesn't make up for two tripped chillers" {
  script = """
    08:00 C-C running; 08:30 B-C start; 09:00 A trip; 11:00 C trip; 11:05 A-C start
    11:10 D-C start
    """
  figure = each("400", "0", "blank")
  capacity = "11:00 A {figure}; 11:30 A 1000; 08:00 D 1000"
  expect verdicts(script, "08:00 900; 12:00 2001; 12:00:01 900", capacity)[0] == :replacement
}

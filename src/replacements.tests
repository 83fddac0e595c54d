import ./fixtures { reviewed }
import ./review { Settings }
import ./roles { roles }

test "starts replace a trip until its capacity is made up" {
  expect roles("09:00 A trip; 09:05 C-C start; 09:10 D-C start") == ["C replaces A", "D extra"]
  expect roles("09:00 A trip; 09:01 B trip; 09:05 D-C start") == ["D replaces A+B"]
  expect roles("08:00 D-C running; 09:00 D trip; 09:01 A trip; 09:05 A-C start; 09:06 C-C start")
    == ["A replaces A", "C replaces D"]
  expect roles("08:00 D-C running; 09:00 D trip; 09:05 C-C start; 09:06 D-C start")
    == ["C replaces D", "D replaces D"]
}

test "a trip stays open for as long as the plant is short, or its demand is unknown" {
  expect roles("09:00 A trip; 23:00 C-C start", each("08:00 1800", "")) == ["C replaces A"]
  expect roles("09:00 A trip; 11:00 C-C start", "08:00 900; 09:59 1100; 10:01 900")
    == ["C replaces A"]
}

test "a trip is written off once the plant has done without it for an hour" {
  expect roles("09:00 A trip; 09:59:59 C-C start", "08:00 900") == ["C replaces A"]
  expect roles("09:00 A trip; 10:00 C-C start", "08:00 900") == ["C extra"]
  expect roles("09:00 A trip; 15:00 C-C start", "08:00 1800; 12:00 900; 13:00 1800") == ["C extra"]
}

test "failed starts keep a trip open, but don't reopen it" {
  expect roles("09:00 A trip; 09:40 C start; 10:30 C-C start", "08:00 900") == ["C replaces A"]
  expect roles("09:00 A trip; 10:00 C start; 10:30 C-C start", "08:00 900") == ["C extra"]
}

test "a start that works keeps a trip open too" {
  half_made_up = "08:00 D-C running; 08:30 B-C stop; 09:00 D trip; 09:40 B-C start; 10:10 C-C start"
  expect roles(half_made_up, "08:00 900; 09:45 1800; 10:15 2600")
    == ["B replaces D", "C replaces D"]
  abandoned = "09:00 B trip; 09:40 C-C start; 09:50 C-C stop; 10:10 B-C start"
  expect roles(abandoned, "08:00 900; 10:15 1800") == ["C replaces B", "B replaces B"]
}

test "the hour without a start is counted from the end of the last attempt" {
  failed = "09:00 A trip; " + each("09:40 C start; 09:50 C stop", "09:35 C start")
  expect roles("{failed}; 10:49:59 C-C start", "08:00 900") == ["C replaces A"]
  expect roles("{failed}; 10:50 C-C start", "08:00 900") == ["C extra"]
}

test "an attempt whose end is in doubt is under way for as long as it may have been" {
  logged = "09:00 A trip; 09:35 D start; " + each("09:50 D-C running", "12:00 D-C stop")
  expect roles("{logged}; 10:49:59 C-C start", "08:00 900") == ["C replaces A"]
  expect roles("{logged}; 10:50 C-C start", "08:00 900") == ["C extra"]
}

test "an attempt that is under way when the logs end keeps a trip open" {
  script = "08:00 A-C running; 09:00 A trip; 09:01 B start; 09:10 C-C start"
  day = reviewed(script, "08:00 0", settings: Settings { recovery: 5m })
  expect day.judgments[0].verdict == :replacement
}

test "of attempts that begin together, the first to come on is the replacement" {
  expect roles("09:00 A trip; 09:05 C start; 09:05 D start; 09:07 D-C start; 09:08 C-C start")
    == ["D replaces A", "C extra"]
}

test "a replacement that is soon stopped again hasn't made up the trip" {
  expect roles("09:00 A trip; 09:05 C-C start; 09:10 C-C stop; 09:40 D-C start")
    == ["C replaces A", "D replaces A"]
  expect roles("09:00 A trip; 09:05 C-C start; 10:05 C-C stop; 10:40 D-C start")
    == ["C replaces A", "D extra"]
  expect roles("09:00 A trip; 09:01 B trip; 09:05 C-C start; 09:10 C-C stop") == ["C replaces A"]
}

test "a replacement that may soon have been stopped hasn't made up the trip either" {
  replaced = "09:00 A trip; 09:05 C-C start"
  expect roles("{replaced}; 09:40 C-C start") == ["C replaces A", "C replaces A"]
  expect roles("{replaced}; 09:10 {each("C stop", "C-V1 close")}; 09:40 D-C start")
    == ["C replaces A", "D replaces A"]
  expect roles("{replaced}; 10:05 C stop; 10:40 D-C start") == ["C replaces A", "D extra"]
}

test "a tripped chiller that is back needs no replacement, though its start is missing" {
  back = "09:00 A trip; 09:10 A-C running"
  expect roles("{back}; 09:30 C-C start") == ["C extra"]
  expect roles("{back}; 09:05 C start; 09:15 C-C start") == ["C replaces A"]
  expect roles("{back}; 09:20 A-C stop; 09:40 C-C start") == ["C replaces A"]
  expect roles("{back}; 09:20 A trip; 09:30 C-C start; 09:40 D-C start")
    == ["C replaces A", "D extra"]
}

test "a start doesn't replace its own trip, or one that came after its attempt began" {
  expect roles("09:00 C-C start; 09:00 C-C trip") == ["C extra"]
  expect roles("09:00 C start; 09:02 A trip; 09:04 C-C start; 09:10 D-C start")
    == ["C extra", "D replaces A"]
}

const two_starts_after_trip = "09:00 A trip; 09:05 C-C start; 09:10 D-C start"

test "a trip takes away the figure from just before it, or the rating for a blank or 0" {
  expect roles(two_starts_after_trip, capacity: "08:59:59 A 600; 09:00 A 1000; 08:00 C 600")
    == ["C replaces A", "D extra"]
  figure = each("09:00 A 600", "08:00 A 601", "08:00 A 600; 08:30 A {each("0", "blank")}")
  expect roles(two_starts_after_trip, capacity: "{figure}; 08:00 C 600")
    == ["C replaces A", "D replaces A"]
}

test "a replacement makes up the figure with which it came on" {
  expect roles(two_starts_after_trip, capacity: "09:05 C 999; 09:06 C 1000")
    == ["C replaces A", "D replaces A"]
  expect roles(two_starts_after_trip, capacity: "08:00 C 0; 09:05 C 1000; 09:05:01 C 0")
    == ["C replaces A", "D extra"]
}

test "a replacement with a blank or 0 makes up nothing, but replaces the first trip" {
  figure = each("0", "blank")
  expect roles("09:01 B trip; {two_starts_after_trip}", capacity: "08:00 C {figure}")
    == ["C replaces A", "D replaces A+B"]
  expect roles("09:00 A trip; 09:01 B trip; 09:05 B-C start", capacity: "09:02 B {figure}")
    == ["B replaces B"]
}

test "a chiller that is back closes its trip, whatever its figure" {
  figure = each("400", "0", "blank")
  expect roles("09:00 A trip; 09:05 A-C start; 09:10 C-C start", capacity: "09:01 A {figure}")
    == ["A replaces A", "C extra"]
}

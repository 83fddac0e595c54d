fn moment(text: Str) -> Moment { parse(text) else panic("not a time") }

test "a time is Dubai's unless it has an offset" {
  expect parse(
    each(
      "2026-07-14 01:30",
      "2026-07-14T01:30:00.000",
      "2026-07-13T21:30:00Z",
      "2026-07-14 01:30:00+04:00",
    )
  ) == time.parse("2026-07-13T21:30:00Z")
}

test "what isn't a time is refused" {
  expect parse(each("", "2026-07-14", "2026-07-14 ", "2026-02-30 10:00", "14/07/2026 10:00"))
    is none
  expect parse(each("2026-07-14é10:00", "2026-07-14 24:00", "9999-12-31T23:00:00Z")) is none
}

test "days change at midnight in Dubai" {
  day = date(moment("2026-07-14 12:00"))
  expect midnight(day) == moment("2026-07-13T20:00:00Z")
  expect clock(moment("2026-07-14T19:59:59Z"), day) == "23:59:59"
  expect clock(moment("2026-07-14T20:00:00Z"), day) == "2026-07-15 00:00:00"
}

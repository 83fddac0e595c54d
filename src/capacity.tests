import ./fixtures { at, figures, span }

test "a figure stands until that chiller's next, and it has its rating before the first" {
  [a, b, c, _] = figures("20:00 A blank; 09:00 A 900; 10:00 B 0; 09:00 A 900")
    else panic("the plant has four chillers")
  expect a.level(span("08:00", "23:00")) == Level { tons: 1000, until: at("09:00") }
  expect a.level(span("09:00", "23:00")) == Level { tons: 900, until: at("20:00") }
  expect a.level(span("19:00", "19:30")) == Level { tons: 900, until: at("19:30") }
  expect a.level(span("20:00", "23:00")) == Level { tons: none, until: at("23:00") }
  expect b.level(span("10:00", "23:00")) == Level { tons: 0, until: at("23:00") }
  expect c == Capacity { rating: 1000 }
}

test "a figure is rounded down before it is checked" {
  (cell, tons) = each(("900.7", 900), ("0.9", 0), ("1000.999", 1000), ("1000", 1000))
  expect figures("09:00 A {cell}")[0].figures[0].tons == tons
  expect figures("09:00 A 900.2; 09:00 A 900.7") == figures("09:00 A 900")
}

test "a figure has to be from 0 to that chiller's own rating" {
  cell = each("1001", "-1", "-0.5", "NaN", "1e2", "9.0.0", "99999999999999999999")
  expect figures("08:00 D 2000; 09:00 A {cell}") fails Mistake {
    line: 3,
    message: "\"{cell}\" isn't a number of TR from 0 to A's rating of 1000",
  }
}

test "only a chiller has figures" {
  expect figures("09:00 {each("Z", "A-C", "P1", "a")} 900") fails Mistake { line: 2, .. }
}

test "two different figures for one chiller and time are refused" {
  expect figures(
    "09:00 A 0; 09:00 B 800; 08:00 A 700; 09:00 A {each("1", "blank")}"
  ) fails Mistake {
    line: 5,
    message: "an earlier row gives a different capacity for A for the same time",
  }
}

import ./fixtures { at, readings, span }

test "a reading stands until the next, or until it is too old" {
  demand = readings("10:00 900; 09:00 700; 09:10 800; 09:00 700", hold: 30m)
  expect demand.level(span("08:00", "12:00")) == Level { tons: none, until: at("09:00") }
  expect demand.level(span("09:00", "12:00")) == Level { tons: 700, until: at("09:10") }
  expect demand.level(span("09:10", "12:00")) == Level { tons: 800, until: at("09:40") }
  expect demand.level(span("09:40", "12:00")) == Level { tons: none, until: at("10:00") }
  expect demand.level(span("10:05", "10:06")) == Level { tons: 900, until: at("10:06") }
}

test "a blank cell is a gap, and not zero" {
  demand = parse("time,demand_tr\n2026-07-14 09:00,700\n2026-07-14 09:05,\n", 30m)
  expect demand.level(span("09:05", "09:10")).tons is none
}

test "a fraction of a ton is never rounded away" {
  expect parse_tons(each("1000", "1000.000", "999.0000000000000000000001")) == 1000
}

test "a reading that can't be trusted is refused" {
  expect readings("09:00 " + each("-1", "NaN", "1e3", "1.2.3", "1000000000.1")) fails Mistake {
    line: 2,
    ..,
  }

  expect readings("09:00 700; 08:00 600; 09:00 701") fails Mistake { line: 4, .. }
}

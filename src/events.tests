import ./fixtures { at, log, small_plant }

test "a word's meaning depends on the equipment" {
  expect log("09:00 A start; 09:01 A-V1 OPEN; 09:02 P1 start; 09:03 A-C Start") == [
    Event { at: at("09:00"), action: :start_request, tag: "A" },
    Event { at: at("09:01"), action: :valve_open, tag: "A-V1" },
    Event { at: at("09:02"), action: :pump_start, tag: "P1" },
    Event { at: at("09:03"), action: :compressor_start, tag: "A-C" },
  ]
}

test "order and repeated rows make no difference" {
  expect log("09:05 A-C trip; 09:05 B-C start; 09:05 A-C start; 09:00 P1 start; 09:05 B-C start")
    == log("09:00 P1 start; 09:05 A-C start; 09:05 B-C start; 09:05 A-C trip")
  expect log("09:05 A-C trip; 09:05 A-C start").map(event => event.action)
    == [:compressor_start, :trip]
}

test "a row that isn't understood is refused" {
  expect log("09:00 A start; 09:01 Z start") fails Mistake {
    line: 3,
    message: "the plant file has no equipment called \"Z\"",
  }

  expect log("09:00 A-V1 start") fails Mistake {
    line: 2,
    message: "\"start\" isn't an event of a valve, which has: open, close",
  }

  expect log("9am A start") fails Mistake { line: 2, .. }
}

test "a chiller's events include its shared pumps, but no echo of its start" {
  all = log("09:00 P1 start; 09:00 P3 start; 09:01 B start; 09:05 A-C start; 09:05 A running")
  expect of_chiller(all, small_plant().chillers[0]) == log("09:00 P1 start; 09:05 A-C start")
}

import ./fixtures { at, log, small_plant }

test "a word's meaning depends on the equipment" {
  expect log("09:00 A start; 09:01 A-V1 OPEN; 09:02 P1 start; 09:03 A-C Start") == [
    Event { at: at("09:00"), action: :start_request, tag: "A" },
    Event { at: at("09:01"), action: :valve_open, tag: "A-V1" },
    Event { at: at("09:02"), action: :pump_start, tag: "P1" },
    Event { at: at("09:03"), action: :compressor_start, tag: "A-C" },
  ]
}

test "order and repeated rows make no difference" {
  expect log("09:05 A-C trip; 09:05 B-C start; 09:05 A-C start; 09:00 P1 start; 09:05 B-C start")
    == log("09:00 P1 start; 09:05 A-C start; 09:05 B-C start; 09:05 A-C trip")
  expect log("09:05 A-C trip; 09:05 A-C start").map(event => event.action)
    == [:compressor_start, :trip]
}

test "a row that isn't understood is refused" {
  expect log("09:00 A start; 09:01 Z start") fails Mistake {
    line: 3,
    message: "the plant file has no equipment called \"Z\"",
  }

  expect log("09:00 A-V1 start") fails Mistake {
    line: 2,
    message: "\"start\" isn't an event of a valve, which has: open, close",
  }

  expect log("9am A start") fails Mistake { line: 2, .. }
}

test "a chiller's events include its shared pumps, but no echo of its start" {
  all = log("09:00 P1 start; 09:00 P3 start; 09:01 B start; 09:05 A-C start; 09:05 A running")
  expect of_chiller(all, small_plant().chillers[0]) == log("09:00 P1 start; 09:05 A-C start")
}

// Each of `waits` says whether the next change comes in a later minute.
test "the changes of one piece of equipment keep their order, however coarse the times" (
  waits: [Bool; 9],
) {
  (tag, on, off) = each(
    ("A-C", "start", "stop"),
    ("A-C", "start", "trip"),
    ("A-V1", "open", "close"),
    ("P1", "start", "stop"),
    ("P1", "start", "trip"),
  )
  var changes = List<Event>(), minute = 0
  for index, does_wait in waits {
    // Two rows of one kind in one minute would read as one that was exported twice.
    if does_wait or (index >= 2 and changes[index - 2].at == changes[index - 1].at) { minute += 1 }
    changes.append(log("09:0{minute} {tag} {if index % 2 == 0 { on } else { off }}"))
  }

  expect of_chiller(merge(changes), small_plant().chillers[0]) == changes
}

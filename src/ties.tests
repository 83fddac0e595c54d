import ./fixtures { log }

// Each of `waits` says whether the next change comes in a later minute.
test "the changes of one piece of equipment keep their order, however coarse the times" (
  waits: [Bool; 9],
) {
  (tag, on, off) = each(
    ("A-C", "start", "stop"),
    ("A-C", "start", "trip"),
    ("A-V1", "open", "close"),
    ("P1", "start", "stop"),
    ("P1", "start", "trip"),
  )
  var changes = List<Event>(), minute = 0
  for index, does_wait in waits {
    // Two rows of one kind in one minute would read as one that was exported twice.
    if does_wait or (index >= 2 and changes[index - 2].at == changes[index - 1].at) { minute += 1 }
    changes.append(log("09:0{minute} {tag} {if index % 2 == 0 { on } else { off }}"))
  }

  expect settle(events.merge(changes), 15m) == changes
}

// Whether a trip at noon is put before the compressor start of the same time.
fn is_restart(before: Str) -> Bool {
  settled = settle(log("{before}; 12:00 A-C start; 12:00 A trip"), 15m)
  settled[settled.size - 1].action is :compressor_start
}

test "a chiller is only restarted if nothing suggests that it had already stopped" {
  expect is_restart(
    "08:00 A-C start; " + each("", "11:45 A stop", "11:44 A start", "08:15 A-V1 open")
  )
  expect is_restart("11:50 A-C running; 11:50 A start; 11:50 A-V1 open")
  sign =
    each("11:44 A stop", "11:45 A start", "08:16 A-V1 open", "09:00 A-V1 close", "09:00 A trip")
  expect not is_restart("08:00 A-C start; {sign}")
  expect not is_restart(each("", "11:50 A-C start; 11:55 A-V1 open"))
}

test "a running row at the time of a trip and a start request doesn't bring the chiller back" {
  tied = log("08:00 A-C start; 12:00 A-C running; 12:00 A start; 12:00 A trip")
  expect settle(tied, 15m).map(event => event.action)
    == [:compressor_start, :compressor_running, :trip, :start_request]
}

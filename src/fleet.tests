import ./fixtures { at_ratings, figures, readings, span }

fn run(whole: Span, sure: Span) -> Run {
  Run { span: whole, sure, opening: :found_running, ending: :stopped }
}

fn two_machines() -> Fleet {
  Fleet {
    machines: [
      Machine {
        capacity: Capacity { rating: 1000 },
        runs: [run(span("08:00", "11:00"), span("09:00", "11:00"))],
      },
      Machine {
        capacity: Capacity { rating: 500 },
        runs: [run(span("10:00", "12:00"), span("10:00", "12:00"))],
      },
    ],
  }
}

test "a stretch ends at each change of demand or capacity" {
  expect two_machines().stretches(span("08:30", "11:30"), readings("09:00 900; 10:30 1600"), Set())
    == [
      at_ratings(span("08:30", "09:00"), none, sure: 0, possible: 1000),
      at_ratings(span("09:00", "10:00"), 900, sure: 1000, possible: 1000),
      at_ratings(span("10:00", "10:30"), 900, sure: 1500, possible: 1500),
      at_ratings(span("10:30", "11:00"), 1600, sure: 1500, possible: 1500),
      at_ratings(span("11:00", "11:30"), 1600, sure: 500, possible: 500),
    ]
}

test "a run that is left out adds no capacity" {
  left_out = Set.of([RunId { chiller: 0, run: 0 }])
  expect two_machines().stretches(span("10:00", "10:30"), readings("09:00 500"), left_out)
    == [at_ratings(span("10:00", "10:30"), 500, sure: 500, possible: 500)]
}

test "a chiller counts for its figure, and a blank is nothing for sure and possibly its rating" {
  var fleet = two_machines()
  fleet.machines[0].capacity = figures("08:30 A 900; 09:15 A blank; 09:30 A 0; 11:10 A 700")[0]
  stretches = fleet.stretches(span("08:00", "11:30"), readings("08:00 900"), Set())
  expect stretches.map(each => (each.span, each.sure, each.possible)) == [
    (span("08:00", "08:30"), 0, 1000),
    (span("08:30", "09:00"), 0, 900),
    (span("09:00", "09:15"), 900, 900),
    (span("09:15", "09:30"), 0, 1000),
    (span("09:30", "10:00"), 0, 0),
    (span("10:00", "11:00"), 500, 500),
    (span("11:00", "11:30"), 500, 500),
  ]

  expect stretches.map(each => each.sure_rated) == [0, 0, 1000, 1000, 1000, 1500, 500]
  expect stretches.map(each => each.possible_rated) == [1000, 1000, 1000, 1000, 1000, 1500, 500]
}

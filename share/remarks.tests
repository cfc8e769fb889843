import ./timing { Landmark, Take }

fn starting_at(tenths: Size) -> Take { Take { start: Landmark { bar: 1, at: Elapsed(tenths) } } }

// The first take is followed by talk, and the second stops just as the third begins.
const evening = Timing {
  takes: [
    Take { ..starting_at(50), stop: Elapsed(120) },
    Take { ..starting_at(300), stop: Elapsed(400) },
    Take { ..starting_at(400), end: Elapsed(500) },
  ],
}

test "a comment takes the tenth before a stop, until the next take" {
  expect [0, 119, 120, 299, 300, 399, 400, 900].map(
    now => comment_time(evening, Elapsed(now)).tenths
  ) == [0, 119, 119, 119, 300, 399, 400, 900]
}

test "it follows a later take that had started by the moment when it was begun" {
  expect [299, 300, 350, 399, 400, 900].map(
    begun => AfterStop { first: Elapsed(119), begun: Elapsed(begun) }.time(evening).tenths
  ) == [119, 300, 350, 399, 400, 900]

  // Its own take's stop has been moved, but there's no later take.
  expect AfterStop { first: Elapsed(99), begun: Elapsed(110) }.time(evening) == Elapsed(99)
}

import ./timing { Landmark, Take }

fn starting_at(tenths: Size) -> Take { Take { start: Landmark { bar: 1, at: Elapsed(tenths) } } }

// The first take is followed by talk, and the second stops just as the third begins.
const evening = Timing {
  takes: [
    Take { ..starting_at(50), stop: Elapsed(120) },
    Take { ..starting_at(300), stop: Elapsed(400) },
    Take { ..starting_at(400), end: Elapsed(500) },
  ],
}

test "a comment takes the tenth before a stop, until the next take" {
  expect [0, 119, 120, 299, 300, 399, 400, 900].map(
    now => comment_time(evening, Elapsed(now)).tenths
  ) == [0, 119, 119, 119, 300, 399, 400, 900]
}

test "it follows a later take that had started by the moment when it was begun" {
  expect [299, 300, 350, 399, 400, 900].map(
    begun => AfterStop { first: Elapsed(119), begun: Elapsed(begun) }.time(evening).tenths
  ) == [119, 300, 350, 399, 400, 900]

  // Its own take's stop has been moved, but there's no later take.
  expect AfterStop { first: Elapsed(99), begun: Elapsed(110) }.time(evening) == Elapsed(99)
}

const following = Remark {
  at: Elapsed(119),
  words: "Warmer",
  after_stop: AfterStop { first: Elapsed(119), begun: Elapsed(350) },
}

const fixed = Remark { ..following, after_stop: none }

fn follows(was: Remark?, now: Remark) -> Bool { fixed_if_timed(was, now).after_stop is not none }

test "a remark follows the takes until it's given a time or an end, and never starts again" {
  expect follows(none, following)
  expect follows(following, Remark { ..following, words: "Softer", named: ["flute"] })
  expect not follows(following, Remark { ..following, at: Elapsed(120) })
  expect not follows(each(none, some(following)), Remark { ..following, until: Elapsed(200) })
  expect not follows(following, fixed) and not follows(fixed, following)
}

test "only a remark that follows the takes can be shown at another time" {
  expect following.shown_at(Elapsed(350)) == Remark { ..following, at: Elapsed(350) }
  expect following.shown_at(none) == following and fixed.shown_at(Elapsed(350)) == fixed
}

import ./score { plain }

fn from_bar(bar: Int, at: Size) -> Landmark { Landmark { id: 1, bar, at: Elapsed(at) } }

// The first take is followed by talk, and the second stops just as the third begins.
const evening = Timing {
  takes: [
    Take { start: from_bar(1, 50), stop: Elapsed(120) },
    Take { start: from_bar(3, 300), landmarks: [from_bar(4, 330)], stop: Elapsed(400) },
    Take { start: from_bar(9, 400), end: Elapsed(500) },
  ],
}

test "a comment takes the tenth before a stop, until the next take" {
  expect [0, 119, 120, 299, 300, 399, 400, 900].map(
    now => comment_time(evening, Elapsed(now)).tenths
  ) == [0, 119, 119, 119, 300, 399, 400, 900]
}

test "it follows a later take that had started by the moment when it was begun" {
  expect [299, 300, 350, 399, 400, 900].map(
    begun => AfterStop { first: Elapsed(119), begun: Elapsed(begun) }.time(evening).tenths
  ) == [119, 300, 350, 399, 400, 900]

  // Its own take's stop has been moved, but there's no later take.
  expect AfterStop { first: Elapsed(99), begun: Elapsed(110) }.time(evening) == Elapsed(99)
}

fn after(mark: Mark) -> Text {
  changed = marked([plain("A", 10)], evening, mark) catch misfit { return misfit.reason }
  changed.takes.map(it => "{it.start.at}-{it.stop.map(elapsed.written) else ""}").join(" ")
}

test after {
  :stop(Elapsed(49))                            => "No take has started by then."
  :stop(Elapsed(50))                            => "Take 1: The stop has to come after the other times."
  :stop(Elapsed(100))                           => "0:05-0:10 0:30-0:40 0:40-"
  :stop(Elapsed(120))                           => "0:05-0:12 0:30-0:40 0:40-"
  :stop(Elapsed(121))                           => "Take 1: It had already stopped, at 0:12."
  :stop(Elapsed(320))                           => "Take 2: The stop has to come after the other times."
  :stop(Elapsed(450))                           => "Take 3: A take can have an end or a stop, but not both."
  :start(from_bar(2, 0))                        => "0:00- 0:05-0:12 0:30-0:40 0:40-"
  :start(from_bar(2, 119))                      => "Take 1: It can't stop after take 2 starts, at 0:11.9."
  :start(from_bar(2, 120))                      => "0:05-0:12 0:12- 0:30-0:40 0:40-"
  :start(from_bar(11, 200))                     => "Take 2: The score has no bar 11."
  :start(Landmark { bar: 2, at: Elapsed(200) }) => "That take has already been added."
}

import ./score { Section, plain }

// Bars 1 and 2 are played twice at two seconds each, and then bars 3 and 4 at four seconds each.
fn written() -> Timeline {
  score.unfold([Section { ..plain("A", 2), repeats: 1 }, Section { ..plain("B", 2), tempo: 60 }])
}

fn mark(bar: Int, pass: Int, at: Size) -> Landmark { Landmark { bar, pass, at: Elapsed(at) } }

fn barlines(timing: Timing) -> List<Size> {
  played = fit(written(), timing)
  played.bars.map(bar => bar.start) + [played.end()]
}

expect barlines(Timing {}) == [0, 20, 40, 60, 80, 120, 160]

test "talk before the first note shifts every bar" {
  expect barlines(Timing { start: mark(1, 1, 55) }) == [55, 75, 95, 115, 135, 175, 215]
}

test "a slow performance stretches each bar by its share" {
  expect barlines(Timing { end: Elapsed(240) }) == [0, 30, 60, 90, 120, 180, 240]
}

test "landmarks may come in any order, and the written tempo resumes after the last" {
  timing = Timing { landmarks: [mark(3, 1, 90), mark(1, 2, 60)] }
  expect barlines(timing) == [0, 30, 60, 75, 90, 130, 170]
}

test "a rehearsal that starts partway through keeps the passes' numbers" {
  played = fit(written(), Timing { start: mark(2, 2, 0) })
  expect played.bar_at(0)?.place == Place { bar: 2, pass: 2 }
  expect played.start_of(Place { bar: 1, pass: 1 }) is none
}

fn refusal(timing: Timing) -> Text {
  _ = fit(written(), timing) catch misfit { return misfit.reason }
  ""
}

test "a timing that can't be right is explained" {
  expect refusal(Timing { start: mark(5, 1, 0) }) == "The score has no bar 5."
  expect refusal(Timing { start: mark(3, 2, 0) }) == "Bar 3 is only played once."
  expect refusal(Timing { landmarks: [mark(3, 1, 50), mark(2, 1, 70)] })
    == "Bar 2 at 0:07 is out of order with the other times."
  expect refusal(Timing { start: mark(1, 1, 30), end: Elapsed(30) }).contains("has to come after")
  expect refusal(Timing { end: Elapsed(5) }).contains("too close")
}

test "any timing is either refused, or has each landmark just where it says" (
  start: (u8, u8),
  others: List<(u8, u8)>,
  end: Size?,
) {
  timing = Timing {
    start: somewhere(start),
    landmarks: others.map(somewhere),
    end: end.map(time => Elapsed(time)),
  }

  played = fit(written(), timing) catch _ { return }
  for it in timing.landmarks + [timing.start] {
    expect played.start_of(Place { bar: it.bar, pass: it.pass }) == it.at.tenths
  }

  expect end is none or played.end() == end
}

// Later bars get later times, so that most timings fit.
fn somewhere(choice: (u8, u8)) -> Landmark {
  position = Int(choice.0) % 6
  place = written().bars[position].place
  mark(place.bar, place.pass, position * 200 + choice.1)
}

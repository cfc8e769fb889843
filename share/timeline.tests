// Bars 1 and 2 are played twice, and then bar 3.
fn short_repeat() -> Timeline {
  var timeline = Timeline()
  for i, bar in [1, 2, 1, 2, 3] { timeline.play(bar, 0, (i + 1) * 20) }
  timeline
}

test "a barline belongs to the bar that it starts" {
  timeline = short_repeat()
  expect timeline.bar_at(39)?.place == Place { bar: 2, pass: 1 }
  expect timeline.bar_at(40)?.place == Place { bar: 1, pass: 2 }
  expect timeline.bar_at(99)?.place == Place { bar: 3, pass: 1 }
  expect timeline.bar_at(100) is none
}

test "only a pass that's played has a starting time" {
  timeline = short_repeat()
  expect timeline.start_of(Place { bar: 2, pass: 2 }) == 60
  expect timeline.start_of(Place { bar: 3, pass: 2 }) is none
  expect Timeline().bar_at(0) is none
}

import ./performance { HeardBar, as_played, as_written }
import ./score { Sketches, plain, sketched }

// Bars 1 and 2 are played twice at two seconds each, and then bars 3 and 4 at four seconds each.
const study: List<Section> = [
  Section { ..plain("A", 2), repeats: 1 },
  Section { ..plain("B", 2), tempo: 60 },
]

pub fn one_take(attempt: Take) -> Timing { Timing { takes: [attempt] } }

fn landmark_at(bar: Int, pass: Int, at: Size) -> Landmark {
  Landmark { bar, pass, at: Elapsed(at) }
}

fn barlines(timing: Timing) -> List<Size> {
  played = as_played(study, timing)
  played.bars.map(bar => bar.start) + [played.end()]
}

expect barlines(Timing {}) == [0, 20, 40, 60, 80, 120, 160]

test "talk before the first note shifts every bar" {
  expect barlines(one_take(Take { start: landmark_at(1, 1, 55) }))
    == [55, 75, 95, 115, 135, 175, 215]
}

test "a slow performance stretches each bar by its share" {
  expect barlines(one_take(Take { end: Elapsed(240) })) == [0, 30, 60, 90, 120, 180, 240]
}

test "landmarks may come in any order, and the written tempo resumes after the last" {
  timing = one_take(Take { landmarks: [landmark_at(3, 1, 90), landmark_at(1, 2, 60)] })
  expect barlines(timing) == [0, 30, 60, 75, 90, 130, 170]
}

test "a rehearsal that starts partway through keeps the passes' numbers" {
  played = as_played(study, one_take(Take { start: landmark_at(2, 2, 0) }))
  expect played.bar_at(0)?.place == Place { bar: 2, pass: 2 }
  expect played.start_of(1, Place { bar: 1, pass: 1 }) is none
}

fn refusal(timing: Timing) -> Text {
  _ = as_played(study, timing) catch misfit { return misfit.reason }
  ""
}

test "a timing that can't be right is explained" {
  expect refusal(one_take(Take { start: landmark_at(5, 1, 0) })) == "The score has no bar 5."
  expect refusal(one_take(Take { start: landmark_at(3, 2, 0) })) == "Bar 3 is only played once."
  expect refusal(one_take(Take { landmarks: [landmark_at(3, 1, 50), landmark_at(2, 1, 70)] }))
    == "Bar 2 at 0:07 is out of order with the other times."
  expect refusal(one_take(Take { start: landmark_at(1, 1, 30), end: Elapsed(30) }))
    .contains("has to come after")
  expect refusal(one_take(Take { end: Elapsed(5) })).contains("too close")
}

test "any timing is either refused, or has each landmark just where it says" (
  start: (u8, u8),
  others: List<(u8, u8)>,
  end: Size?,
) {
  timing = one_take(Take {
    start: somewhere(start),
    landmarks: others.map(somewhere),
    end: end.map(time => Elapsed(time)),
  })

  played = as_played(study, timing) catch _ { return }
  for it in timing.takes[0].landmarks + [timing.takes[0].start] {
    expect played.start_of(1, Place { bar: it.bar, pass: it.pass }) == it.at.tenths
  }

  expect end is none or played.end() == end
}

// Later bars get later times, so that most timings fit.
fn somewhere(choice: (u8, u8)) -> Landmark {
  position = Int(choice.0) % 6
  place = as_written(study).bars[position].place
  landmark_at(place.bar, place.pass, position * 200 + choice.1)
}

// How a bar was really played: whether its start was noted, and if so the pace from there on.
data Playing { is_noted: Bool, pace: Pace }
type Pace = Int where 1 <= it <= 4

// The players start at any bar, and take from one to four times as long as is written.
test "the landmarks of a real performance are accepted, and put every bar where it was played" (
  sketches: Sketches,
  skipped: u8,
  began: u16,
  playing: List<Playing>,
) {
  sections = sketched(sketches).map(it => Section { ..it, tempo: max(it.tempo, 120) })
  page = as_written(sections)
  if page.bars.is_empty() { return }
  bars = page.bars[Int(skipped) % page.bars.size..]
  var landmarks = List<Landmark>(), real = List<HeardBar>(), time: Int = began, pace = 1
  for i, bar in bars {
    how = playing.get(i) else Playing { is_noted: false, pace: 1 }
    if i == 0 or (how.is_noted and landmarks.size <= max_landmarks) {
      landmarks.push(landmark_at(bar.place.bar, bar.place.pass, time))
      pace = how.pace
    }

    length = (bar.end - bar.start) * pace
    real.push(HeardBar { ..bar, start: time, end: time + length, length })
    time += length
  }

  if Elapsed(time) > ten_hours { return }
  timing =
    one_take(Take { start: landmarks[0], landmarks: landmarks[1..].reversed(), end: Elapsed(time) })
  expect as_played(sections, timing).bars == real
}

test "a new rehearsal's timing is the score's own" (sketches: Sketches) {
  sections = sketched(sketches)
  page = as_written(sections)
  expect page.bars.is_empty() or as_played(sections, from_the_top(sections)) == page
}

test "the latest bar that there can be is found from its time, as that's shown and typed" {
  slowest = Section { ..plain("A", 250), beats: 32, tempo: 20, repeats: 15 }
  played = as_played([slowest], one_take(Take { start: Landmark { bar: 1, at: ten_hours } }))
  last = Place { bar: 250, pass: 16 }
  shown = elapsed.written(Elapsed(played.start_of(1, last) else panic("it's played")))
  expect played.bars.size == 4_000 and shown == "6998:24"
  expect played.bar_at(elapsed.parse(shown)?.tenths else 0)?.place == last
}

test "a hundred landmarks and ten hours are the most" {
  sections = [plain("A", 102)]
  landmarks = List.filled_by(101, i => landmark_at(i + 2, 1, (i + 1) * 10))
  expect as_played(sections, one_take(Take { landmarks: landmarks[..100], end: Elapsed(360_000) }))
      .end()
    == 360_000
  expect as_played(sections, one_take(Take { landmarks })) fails e
    and e.reason.contains("up to 100 landmarks")
  expect refusal(one_take(Take { end: Elapsed(360_001) })).contains("ten hours")
  expect refusal(one_take(Take { start: landmark_at(1, 1, 360_001) })).contains("ten hours")
}

// ## Marking a pickup

const upbeat = plain("Upbeat", 1)
const pickup = Section { ..upbeat, is_pickup: true }

// When each bar is heard, and which section and pass it is.
fn heard(sections: [Section], timing: Timing) -> List<(Size, Size, Int)> {
  as_played(sections, timing).bars.map(bar => (bar.start, bar.section, bar.place.pass))
}

test "gaining or losing the mark leaves every moment on the same music" (
  sketches: Sketches,
  was_marked: Bool,
  skipped: u8,
  noted: List<Bool>,
) {
  rest = sketched(sketches).map(it => Section { ..it, tempo: 120, is_pickup: false })
  was = [Section { ..upbeat, is_pickup: was_marked }] + rest
  now = [Section { ..upbeat, is_pickup: not was_marked }] + rest
  page = score.unfold(was)
  var landmarks = List<Landmark>()
  for i, bar in page.bars[Int(skipped) % page.bars.size..] {
    if i == 0 or (noted.get(i) == true and landmarks.size <= max_landmarks) {
      landmarks.push(landmark_at(bar.place.bar, bar.place.pass, i * 30 + landmarks.size * 7))
    }
  }

  timing = Timing {
    takes: [Take { start: landmarks[0], landmarks: landmarks[1..] }],
    lead_in: Elapsed(5),
  }

  carried = timing.carried_over(was, now)
  expect heard(now, carried) == heard(was, timing) and carried.carried_over(now, was) == timing
}

// What becomes of a start on the first bar, and a landmark on the last.
fn ends(was: [Section], now: [Section]) -> (Int, Int) {
  last = landmark_at(score.first_bar(was, was.size) - 1, 1, 900)
  timing = one_take(Take { ..from_the_top(was).takes[0], landmarks: [last] }).carried_over(was, now)
  (timing.takes[0].start.bar, timing.takes[0].landmarks[0].bar)
}

test "landmarks stay on their music when the mark comes or goes with another correction" {
  (tune, long_upbeat) = (plain("Tune", 4), plain("Upbeat", 5))
  expect ends([long_upbeat, tune], [pickup, tune]) == (0, 4)
  expect ends([pickup, tune], [long_upbeat, tune]) == (1, 9)
  expect ends([long_upbeat], [pickup, tune]) == (0, 4)
  expect ends([pickup, tune], [long_upbeat]) == (1, 5)
}

test "nothing is renumbered unless the same first section has gained or lost the mark" {
  tune = plain("Tune", 4)
  expect ends([tune], [pickup, tune]) == (1, 4)
  expect ends([pickup, tune], [tune]) == (0, 4)
  expect ends([pickup, tune], [pickup, plain("Intro", 2), tune]) == (0, 4)
  expect ends([upbeat, tune], [plain("Upbeat", 3), tune]) == (1, 5)
  expect ends([pickup, tune], []) == (0, 4)
}

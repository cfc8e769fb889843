// Nobody plays exactly as written, or straight through. A rehearsal's timing says when each take
// began, and when some of its bars were really reached. The bars between those are stretched or
// squeezed to fit.
import ./elapsed { Elapsed }
import ./score { Section }
import ./timeline { Place, Timeline }

// The time at which a bar started, on one of its passes.
pub data Landmark { key id: Int = 0, bar: Int, pass: Int = 1, at: Elapsed }

pub fn Landmark.place(self) -> Place { Place { bar: @bar, pass: @pass } }

// The playing begins at `start`, and the piece's last bar is over at `end`. With no `end`, the
// music keeps to its written tempos after the last landmark, until the players break off at `stop`
// or the next take begins. `take` is a keyword, so a variable that holds one is an `attempt`.
pub data Take {
  key id: Int = 0,
  start: Landmark = Landmark { bar: 1, at: Elapsed(0) },
  landmarks: List<Landmark> = [],
  end: Elapsed? = none,
  stop: Elapsed? = none,
}

// The id for a new take or landmark.
pub fn new_id() -> Int { 1 + Random.below(1 << 50) }

// The takes are in order of time, and are numbered from 1.
//
// `lead_in` is how long a recording had run by 0:00. It's for comments that were timed by a
// stopwatch before the recording was added, and it moves no bars.
pub data Timing { takes: List<Take> = [Take {}], lead_in: Elapsed = Elapsed(0) }

// The playing begins on the score's first bar, at 0:00, and keeps to the written tempos.
pub fn from_the_top(sections: [Section]) -> Timing {
  Timing { takes: [Take { start: Landmark { bar: score.first_bar(sections, 0), at: Elapsed(0) } }] }
}

pub fn Timing.in_order(self) -> Timing {
  Timing { ..self, takes: @takes.sorted_by(attempt => attempt.start.at.tenths) }
}

// The index of the take that has last started by then.
pub fn Timing.current_take(self, at: Elapsed) -> Size? {
  @takes.find_last_where(attempt => attempt.start.at <= at)
}

pub spec fn Timing.is_current(self, index: Size, at: Elapsed) -> Bool {
  @takes[index].start.at.tenths <= at.tenths
    and every later in index + 1..@takes.size { at.tenths < @takes[later].start.at.tenths }
}

// When the take at this index is cut off, if it hasn't finished by then.
pub fn Timing.cutoff(self, index: Size) -> Size? {
  if @takes[index].stop is some(stop) { return stop.tenths }
  @takes.get(index + 1)?.start.at.tenths
}

// The timing to use once the score `was` is replaced by `now`. Its bars keep their numbers, unless
// the first section is still first and has gained or lost the pickup's mark.
pub fn Timing.carried_over(self, was: [Section], now: [Section]) -> Timing {
  if was.first()?.id != now.first()?.id or was.first()?.is_pickup == now.first()?.is_pickup {
    return self
  }

  Timing { ..self, takes: @takes.map(attempt => attempt.renumbered(was, now)) }
}

fn Take.renumbered(self, was: [Section], now: [Section]) -> Take {
  Take {
    ..self,
    start: Landmark { ..@start, bar: score.renumbered(was, now, @start.bar) },
    landmarks: @landmarks.map(it => Landmark { ..it, bar: score.renumbered(was, now, it.bar) }),
  }
}

// ## Fitting the takes together

pub data Misfit { reason: Text }

// A reason that names the take at this index, if there are several.
pub fn Timing.misfit(self, index: Size, reason: Str) -> Misfit {
  Misfit { reason: if @takes.size > 1 { "Take {index + 1}: {reason}" } else { reason } }
}

const max_takes = 100
const max_landmarks = 100
pub const ten_hours = Elapsed(10 * 60 * 60 * 10)

pub fn Timing.check_takes(self) fails Misfit {
  claim succeeds == @fits_together()

  if @takes.is_empty() {
    fail Misfit { reason: "A rehearsal needs at least one take." }
  }

  if @takes.size > max_takes {
    fail Misfit { reason: "A rehearsal can have up to {max_takes} takes." }
  }

  if @takes.sum(attempt => attempt.landmarks.size) > max_landmarks {
    fail Misfit { reason: "A rehearsal can have up to {max_landmarks} landmarks." }
  }

  for i in 1..@takes.size {
    next = @takes[i].start.at
    if overrun(@takes[i - 1], next) is some(rule) {
      fail @misfit(i - 1, "{rule} take {i + 1} starts, at {next}.")
    }
  }
}

pub spec fn Timing.fits_together(self) -> Bool {
  1 <= @takes.size <= 100
    and @takes.sum(attempt => attempt.landmarks.size) <= 100
    and every i in 1..@takes.size { makes_way(@takes[i - 1], @takes[i].start.at.tenths) }
}

// Each take starts after those before it, and before its own stop.
pub spec fn Timing.goes_forward(self) -> Bool {
  every later, attempt in @takes {
    (if attempt.stop is some(stop) { attempt.start.at.tenths < stop.tenths })
      and every earlier in 0..later { @takes[earlier].start.at.tenths < attempt.start.at.tenths }
  }
}

spec fn makes_way(attempt: Take, next: Int) -> Bool {
  attempt.start.at.tenths < next
    and (every landmark in attempt.landmarks { landmark.at.tenths < next })
    and (attempt.end?.tenths else next) <= next
    and (attempt.stop?.tenths else next) <= next
}

// Begins a sentence about the time that's too late for a take that starts at `next`, if any is.
fn overrun(attempt: Take, next: Elapsed) -> Text? {
  if attempt.start.at >= next { return "It has to start before" }
  if attempt.landmarks.first_where(it => it.at >= next) is some(late) {
    return "Bar {late.bar} at {late.at} has to come before"
  }

  if attempt.end is some(end) and end > next { return "It can't end after" }
  if attempt.stop is some(stop) and stop > next { return "It can't stop after" }
  none
}

// ## Fitting one take to the score

// The barline before the bar at `position` was reached at `time`.
data Anchor { position: Size, time: Size }

// When a take's bars fall if it isn't cut, from the one at position `first` in the unfolded score.
// `barlines` only goes as far as the last time that was given.
pub type Course { pub readonly first: Size, barlines: List<Size> }
  claim @barlines.size > 0 and every i in 1..@barlines.size { @barlines[i - 1] < @barlines[i] }

// When the barline before the bar at `position` is reached.
pub fn Course.barline(self, written: Timeline, position: Size) -> Int {
  require @first <= position <= written.bars.size

  last = @first + @barlines.size - 1
  if position <= last { return @barlines[position - @first] }
  @barlines[last - @first] + (written.bars[position - 1].end - written.bars[last].start)
}

pub proof fn barlines_go_up(written: Timeline, course: Course) {
  claim every later in course.first..written.bars.size + 1 {
    every earlier in course.first..later {
      course.barline(written, earlier) < course.barline(written, later)
    }
  }
}

// This sees no other take, so none can move this one's bars.
pub fn fit(written: Timeline, attempt: Take) -> Course fails Misfit {
  // Each time that was given is kept exactly.
  claim if succeeds {
    is_kept(attempt.start, written, result, result.first)
      and (every landmark in attempt.landmarks {
        any position in result.first..written.bars.size {
          is_kept(landmark, written, result, position)
        }
      })
      and (attempt.end is none or attempt.end?.tenths == result.barline(written, written.bars.size))
  }

  claim if succeeds and attempt.landmarks.is_empty() and attempt.end is none {
    every position in result.first..written.bars.size {
      result.barline(written, position + 1) - result.barline(written, position)
        == written.bars[position].end - written.bars[position].start
    }
  }

  claim if succeeds { stops_last(attempt) }

  anchors = anchors_of(written, attempt)
  var barlines: List<Size> = [anchors[0].time]
  for i in 1..anchors.size {
    invariant barlines.size == anchors[i - 1].position - anchors[0].position + 1
    invariant every k in 0..i {
      barlines[anchors[k].position - anchors[0].position] == anchors[k].time
    }

    barlines.extend(stretch(written, anchors[i - 1], anchors[i]))
  }

  if any i in 1..barlines.size { barlines[i - 1] >= barlines[i] } {
    fail Misfit { reason: "Two of those times are too close for the bars between them." }
  }

  Course { first: anchors[0].position, barlines }
}

spec fn is_kept(landmark: Landmark, written: Timeline, course: Course, position: Size) -> Bool {
  written.bars.get(position)?.place == landmark.place()
    and course.barline(written, position) == landmark.at.tenths
}

spec fn stops_last(attempt: Take) -> Bool {
  stop = attempt.stop else return true
  attempt.end is none and makes_way(attempt, stop.tenths)
}

spec fn stands_for(anchor: Anchor, written: Timeline, landmark: Landmark) -> Bool {
  written.bars.get(anchor.position)?.place == landmark.place() and anchor.time == landmark.at.tenths
}

spec fn are_in_order(anchors: [Anchor]) -> Bool {
  every later in 0..anchors.size {
    every earlier in 0..later { anchors[earlier].position < anchors[later].position }
  }
}

// The anchors in playing order, from the start to the end, or else to the last landmark.
fn anchors_of(written: Timeline, attempt: Take) -> List<Anchor> {
  claim if succeeds {
    result.size == attempt.landmarks.size + (if attempt.end is none { 1 } else { 2 })
      and stops_last(attempt)
      and are_in_order(result)
      and stands_for(result[0], written, attempt.start)
      and (if attempt.end is some(end) {
        result.last() == Anchor { position: written.bars.size, time: end.tenths }
      })
      and every landmark in attempt.landmarks {
        any anchor in result { stands_for(anchor, written, landmark) }
      }
  }

  var anchors: List<Anchor> = [anchor_at(written, attempt.start)]
  landmarks = attempt.landmarks.sorted_by(it => it.at.tenths)
  for done, landmark in landmarks {
    invariant anchors.size == done + 1 and are_in_order(anchors)
    invariant stands_for(anchors[0], written, attempt.start)
    invariant every anchor in anchors { anchor.time <= anchors[done].time }
    invariant every i in 0..done { stands_for(anchors[i + 1], written, landmarks[i]) }

    (previous, next) = (anchors[anchors.size - 1], anchor_at(written, landmark))
    if next.position <= previous.position or next.time <= previous.time {
      fail Misfit {
        reason: "Bar {landmark.bar} at {landmark.at} is out of order with the other times.",
      }
    }

    anchors.push(next)
  }

  check_ending(attempt, after: anchors[anchors.size - 1].time)
  if attempt.end is some(end) {
    anchors.push(Anchor { position: written.bars.size, time: end.tenths })
  }

  anchors
}

fn check_ending(attempt: Take, after: Size) {
  (name, time) = match (attempt.end, attempt.stop) {
    (none, none) => return
    (some(end), none) => ("end", end)
    (none, some(stop)) => ("stop", stop)
    else => fail Misfit { reason: "A take can have an end or a stop, but not both." }
  }

  check_not_too_late(time)
  if time.tenths <= after {
    fail Misfit { reason: "The {name} has to come after the other times." }
  }
}

fn anchor_at(written: Timeline, landmark: Landmark) -> Anchor {
  Landmark { bar, at, .. } = landmark
  check_not_too_late(at)
  position = written.bars.find_where(it => it.place == landmark.place()) else fail Misfit {
    reason: match written.times_played(bar) {
      0 => "The score has no bar {bar}."
      1 => "Bar {bar} is only played once."
      times => "Bar {bar} is only played {times} times."
    },
  }

  Anchor { position, time: at.tenths }
}

fn check_not_too_late(time: Elapsed) {
  if time > ten_hours {
    fail Misfit { reason: "A rehearsal can last up to ten hours." }
  }
}

// When each bar between two anchors ends. Each keeps its share of the time.
fn stretch(written: Timeline, from: Anchor, to: Anchor) -> List<Size> {
  claim result.size == to.position - from.position and result.last() == to.time

  bars = written.bars[from.position..to.position]
  (origin, span) = (bars[0].start, bars[bars.size - 1].end - bars[0].start)
  bars.map(bar => Size(from.time + ((bar.end - origin) * (to.time - from.time)).ceil_div(span)))
}

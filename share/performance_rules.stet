// What a rehearsal's takes mean, for the claims on `as_played`. None of this is built.
part of performance

spec fn is_of_the_score(bar: HeardBar, written: Timeline) -> Bool {
  bar.position < written.bars.size
    and bar.place == written.bars[bar.position].place
    and bar.section == written.bars[bar.position].section
    and bar.start < bar.end <= bar.start + bar.length
}

// No two bars share a moment, or a take and a place in the score.
spec fn are_in_order(bars: [HeardBar]) -> Bool {
  every later in 0..bars.size {
    every earlier in 0..later { is_heard_before(bars[earlier], bars[later]) }
  }
}

spec fn is_heard_before(a: HeardBar, b: HeardBar) -> Bool {
  a.end <= b.start
    and (a.take_number < b.take_number
      or (a.take_number == b.take_number and a.position < b.position))
}

spec fn is_on_course(bar: HeardBar, written: Timeline, course: Course, cutoff: Size?) -> Bool {
  is_of_the_score(bar, written)
    and course.first <= bar.position
    and bar.start == course.barline(written, bar.position)
    and bar.start + bar.length == course.barline(written, bar.position + 1)
    and bar.end == min(bar.start + bar.length, cutoff else (bar.start + bar.length))
}

spec fn has_the_take(
  bars: [HeardBar],
  number: Int,
  written: Timeline,
  course: Course,
  cutoff: Size?,
) -> Bool {
  every position in course.first..written.bars.size {
    (cutoff is some(time) and time <= course.barline(written, position))
      or any bar in bars { bar.take_number == number and bar.position == position }
  }
}

spec fn are_the_first_takes(
  bars: [HeardBar],
  written: Timeline,
  times: Timing,
  count: Size,
) -> Bool {
  count <= times.takes.size
    and (every bar in bars {
      1 <= bar.take_number <= count
        and timing.fit(written, times.takes[bar.take_number - 1]) returns course
        and is_on_course(bar, written, course, times.cutoff(bar.take_number - 1))
    })
    and every i in 0..count {
      timing.fit(written, times.takes[i]) returns course
        and has_the_take(bars, i + 1, written, course, times.cutoff(i))
    }
}

// ## What follows from those
// `fit` has returned for every take if `as_played` has, but the prover has to be told so.

// Whatever becomes of the other takes, a bar starts at the same time and has the same beats.
pub proof fn no_take_moves_another(
  sections: [Section],
  was: Timing,
  now: Timing,
  a: HeardBar,
  b: HeardBar,
) {
  require as_played(sections, was) returns before and before.bars.has(a)
  require as_played(sections, now) returns after and after.bars.has(b)
  require identical(was.takes[a.take_number - 1], now.takes[b.take_number - 1])
  require a.place == b.place
  claim a.start == b.start and a.length == b.length

  prove a.position == b.position
}

// Nothing of a take is heard after its stop or in the next take, and only those cut a bar short.
pub proof fn only_cut_at_the_cutoff(sections: [Section], times: Timing, bar: HeardBar) {
  require as_played(sections, times) returns music and music.bars.has(bar)

  spec stop = times.takes.get(bar.take_number - 1)?.stop?.tenths
  spec next = times.takes.get(bar.take_number)?.start.at.tenths
  claim bar.end <= (stop else bar.end) and bar.end <= (next else bar.end)
  claim bar.end == bar.start + bar.length or stop == bar.end or next == bar.end
}

// With no landmarks and no end, a bar that isn't cut lasts just as long as it does in the score.
pub proof fn keeps_the_written_lengths(sections: [Section], times: Timing, bar: HeardBar) {
  require as_played(sections, times) returns music and music.bars.has(bar)

  spec written = as_played(sections, times).written
  spec attempt = times.takes[bar.take_number - 1]

  require attempt.landmarks.is_empty() and attempt.end is none
  require timing.fit(written, attempt) returns _

  claim bar.length == written.bars[bar.position].end - written.bars[bar.position].start
}

// Each take's start, landmarks and end are heard in it, just at their times. No cut takes one away.
pub proof fn keeps_the_given_times(sections: [Section], times: Timing, index: Size) {
  require as_played(sections, times) returns _ and index < times.takes.size

  spec music = as_played(sections, times)
  spec attempt = times.takes[index]

  require timing.fit(music.written, attempt) returns _

  claim is_heard(music, index + 1, attempt.start)
  claim every landmark in attempt.landmarks { is_heard(music, index + 1, landmark) }
  claim if attempt.end is some(end) {
    any bar in music.bars {
      bar.take_number == index + 1
        and bar.position + 1 == music.written.bars.size
        and bar.end == end.tenths
    }
  }

  spec course = timing.fit(music.written, attempt)
  timing.barlines_go_up(music.written, course)
  prove has_the_take(music.bars, index + 1, music.written, course, times.cutoff(index))
}

spec fn is_heard(music: Performance, take_number: Int, landmark: Landmark) -> Bool {
  any bar in music.bars {
    bar.take_number == take_number
      and bar.place == landmark.place()
      and bar.start == landmark.at.tenths
  }
}

// Until a take is cut off or the piece ends, the score's next bar starts as each one ends.
pub proof fn has_no_gap_in_a_take(sections: [Section], times: Timing, bar: HeardBar) {
  claim if as_played(sections, times) returns music and music.bars.has(bar) {
    times.cutoff(bar.take_number - 1) == bar.end
      or bar.position + 1 == music.written.bars.size
      or any next in music.bars {
        next.take_number == bar.take_number
          and next.position == bar.position + 1
          and next.start == bar.end
      }
  }
}

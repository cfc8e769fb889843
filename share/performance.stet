// A score together with when each of its bars is heard. It converts between the two ways of naming
// a moment. All times here are in tenths of a second.
part performance_rules

import ./score { Section }
import ./timeline { Place, PlayedBar, Timeline }
import ./timing { Course, Landmark, Timing }

const max_bars = 20_000

// `position` is where it comes in the unfolded score. It's heard from `start` until just before
// `end`, which is less than its `length` if it's cut.
pub data HeardBar {
  take_number: Int,
  position: Size,
  place: Place,
  section: Size,
  start: Size,
  end: Size,
  length: Size,
}

pub type Performance {
  pub readonly sections: List<Section>,
  pub readonly timing: Timing,
  pub readonly written: Timeline,
  pub readonly bars: List<HeardBar>,
}
  // However it was made or retimed, each bar goes by the section that it's printed in.
  claim every bar in @written.bars { score.is_in_its_section(@sections, bar) }
  claim every bar in @bars { is_of_the_score(bar, @written) }
  claim are_in_order(@bars)
  claim @timing.goes_forward()

pub fn as_written(sections: [Section]) -> Performance {
  claim result.sections == sections and result.written == score.unfold(sections)
  claim result.bars.size == result.written.bars.size and every i, bar in result.written.bars {
    result.bars[i].position == i
      and result.bars[i].start == bar.start
      and result.bars[i].end == bar.end
  }

  written = score.unfold(sections)
  bars = List.filled_by(written.bars.size, position => {
    PlayedBar { place, section, start, end } = written.bars[position]
    HeardBar { take_number: 1, position, place, section, start, end, length: end - start }
  })

  Performance { sections, timing: timing.from_the_top(sections), written, bars }
}

pub fn as_played(sections: [Section], times: Timing) -> Performance {
  claim if succeeds {
    result.sections == sections
      and result.timing == times
      and identical(result.written, score.unfold(sections))
      and times.fits_together()
  }

  // Each take has just the bars that begin before it's cut off, at the times that it gives them.
  claim if succeeds {
    are_the_first_takes(result.bars, result.written, times, times.takes.size)
  }

  claim if succeeds { result.bars.size <= 20_000 }

  written = score.unfold(sections)
  times.check_takes()
  var bars = List<HeardBar>()
  for i, attempt in times.takes {
    invariant are_the_first_takes(bars, written, times, i)
      and are_in_order(bars)
      and bars.size <= max_bars
    invariant if i < times.takes.size {
      every bar in bars { bar.end <= times.takes[i].start.at.tenths }
    }

    course = timing.fit(written, attempt) catch misfit { fail times.misfit(i, misfit.reason) }
    bars.extend(heard_in(i + 1, written, course, times.cutoff(i)))
    if bars.size > max_bars {
      fail times.misfit(i, "A rehearsal can have up to {max_bars.with_commas()} bars as played.")
    }
  }

  Performance { sections, timing: times, written, bars }
}

fn heard_in(take_number: Int, written: Timeline, course: Course, cutoff: Size?) -> List<HeardBar> {
  claim are_in_order(result) and has_the_take(result, take_number, written, course, cutoff)
  claim every bar in result {
    bar.take_number == take_number and is_on_course(bar, written, course, cutoff)
  }

  proof timing.barlines_go_up(written, course)
  var bars = List<HeardBar>()
  for position in course.first..written.bars.size {
    invariant bars.size == position - course.first
    invariant every i, bar in bars {
      bar.take_number == take_number
        and bar.position == course.first + i
        and is_on_course(bar, written, course, cutoff)
    }

    (start, due) = (course.barline(written, position), course.barline(written, position + 1))
    end = min(due, cutoff else due)
    if end <= start { break }
    PlayedBar { place, section, .. } = written.bars[position]
    bars.push(HeardBar { take_number, position, place, section, start, end, length: due - start })
  }

  bars
}

// For a saved rehearsal, whose timing always fits.
pub fn as_saved(sections: [Section], times: Timing) -> Performance {
  claim result.is_played_from(sections, times)

  as_played(sections, times) catch _ { panic("State.invariants tests every saved timing") }
}

pub spec fn Performance.is_played_from(self, sections: [Section], times: Timing) -> Bool {
  as_played(sections, times) returns music and identical(music, self)
}

pub fn Performance.has_several_takes(self) -> Bool {
  @bars.first()?.take_number != @bars.last()?.take_number
}

pub fn Performance.start(self) -> Size { @bars.first()?.start else 0 }
pub fn Performance.end(self) -> Size { @bars.last()?.end else 0 }

// How many bars have ended by `time`.
fn Performance.first_unfinished(self, time: Int) -> Size {
  claim result <= @bars.size
  claim every i in 0..@bars.size { (i < result) == (@bars[i].end <= time) }

  @bars.partition_point(bar => bar.end <= time)
}

// The bar that's being played at `time`.
pub fn Performance.bar_at(self, time: Int) -> HeardBar? {
  claim if result is some(bar) { @bars.has(bar) and bar.start <= time < bar.end }
  claim every bar in @bars {
    if bar.start <= time < bar.end { result == bar }
  }

  bar = try @bars.get(@first_unfinished(time))
  if bar.start <= time { bar } else { none }
}

// The bars that are heard from `start` until just before `end`.
pub fn Performance.bars_during(self, start: Int, end: Int) -> [HeardBar] {
  from self
  require start < end
  claim every bar in result { @bars.has(bar) and bar.start < end and start < bar.end }
  claim every bar in @bars {
    if bar.start < end and start < bar.end { result.has(bar) }
  }

  @bars[@first_unfinished(start)..@bars.partition_point(bar => bar.start < end)]
}

// When a bar starts on one of its passes, in one take. It's none only if that isn't heard.
pub fn Performance.start_of(self, take_number: Int, place: Place) -> Size? {
  claim (result is not none)
    == @bars.any(bar => bar.take_number == take_number and bar.place == place)

  @bars.first_where(bar => bar.take_number == take_number and bar.place == place)?.start
}

// Converting a take, bar and pass to its starting time and back gives the same take, bar and pass.
pub proof fn round_trip(music: Performance, take_number: Int, place: Place) {
  claim if music.start_of(take_number, place) is some(time) {
    music.bar_at(time) is some(bar) and bar.take_number == take_number and bar.place == place
  }
}

// Going from a time to its bar and back never lands on another pass or take, or later than that
// time.
pub proof fn back_to_the_barline(music: Performance, time: Int) {
  claim if music.bar_at(time) is some(bar) {
    music.start_of(bar.take_number, bar.place) == bar.start
  }
}

pub fn Performance.section_of(self, bar: HeardBar) -> read Section { @sections[bar.section] }

// Which of the bar's beats, from 1, is being played at a time that's within it. The barlines were
// rounded up, so each beat's start is rounded down, or a time that's just on it would fall short.
pub fn Performance.beat_at(self, bar: HeardBar, time: Int) -> Int {
  require bar.section < @sections.size and bar.start <= time < bar.start + bar.length
  spec beats = @sections[bar.section].beats
  spec length = bar.length
  claim 1 <= result <= beats

  // A barline is beat 1. Otherwise, it's the last beat to start before this tenth of a second ends.
  claim if time == bar.start {
    result == 1
  } else {
    (result - 1) * length < (time + 1 - bar.start) * beats <= result * length
  }

  if time == bar.start { return 1 }
  ((time + 1 - bar.start) * @section_of(bar).beats).ceil_div(bar.length)
}

// The bar's pass, if it has more than one to tell apart.
pub fn Performance.pass_to_mention(self, bar: HeardBar) -> Int? {
  if @written.times_played(bar.place.bar) > 1 { bar.place.pass } else { none }
}

// Bars that are heard one after another, in one take.
pub data Passage { first: HeardBar, last: HeardBar }

// Each time through a section, or as much of it as its take has.
pub fn Performance.passages(self) -> List<Passage> {
  @joined((bar, next) => bar.section == next.section and bar.place.bar + 1 == next.place.bar)
}

pub fn Performance.takes(self) -> List<Passage> { @joined((_, _) => true) }

fn Performance.joined(self, go_together: fn(HeardBar, HeardBar) -> Bool) -> List<Passage> {
  var passages = List<Passage>()
  for bar in @bars {
    if passages.last() is some(current)
        and current.last.take_number == bar.take_number
        and go_together(current.last, bar) {
      passages[passages.size - 1].last = bar
    } else {
      passages.push(Passage { first: bar, last: bar })
    }
  }

  passages
}

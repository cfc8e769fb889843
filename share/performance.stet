// A score together with when each of its bars is heard. It converts between the two ways of naming
// a moment. All times here are in tenths of a second.
import ./score { Section }
import ./timeline { Place, Timeline }
import ./timing { Timing }

// `position` is where it comes in the unfolded score. It lasts from `start` until just before
// `end`.
pub data HeardBar { position: Size, place: Place, section: Size, start: Size, end: Size }

pub type Performance {
  pub readonly sections: List<Section>,
  pub readonly written: Timeline,
  pub readonly bars: List<HeardBar>,
}
  // However it was made or retimed, each bar goes by the section that it's printed in.
  claim every bar in @written.bars { score.is_in_its_section(@sections, bar) }
  claim every bar in @bars {
    @written.bars.get(bar.position) is some(printed)
      and bar.place == printed.place
      and bar.section == printed.section
      and bar.start < bar.end
  }
  // No two bars share a moment, or a place in the score.
  claim every later in 0..@bars.size {
    every earlier in 0..later {
      @bars[earlier].end <= @bars[later].start and @bars[earlier].position < @bars[later].position
    }
  }

pub fn as_written(sections: [Section]) -> Performance {
  claim result.sections == sections and result.written == score.unfold(sections)
  claim result.bars.size == result.written.bars.size and every i, bar in result.written.bars {
    result.bars[i].position == i
      and result.bars[i].start == bar.start
      and result.bars[i].end == bar.end
  }

  written = score.unfold(sections)
  bars = List.filled_by(written.bars.size, position => {
    bar = written.bars[position]
    HeardBar { position, place: bar.place, section: bar.section, start: bar.start, end: bar.end }
  })

  Performance { sections, written, bars }
}

pub fn as_played(sections: [Section], times: Timing) -> Performance {
  claim if succeeds { result.is_played_from(sections, times) }

  written = score.unfold(sections)
  course = timing.fit(written, times)
  var bars = List<HeardBar>()
  for position in course.first..written.bars.size {
    bar = written.bars[position]
    (start, end) = (course.barline(written, position), course.barline(written, position + 1))
    bars.push(HeardBar { position, place: bar.place, section: bar.section, start, end })
  }

  Performance { sections, written, bars }
}

// For a saved rehearsal, whose timing always fits.
pub fn as_saved(sections: [Section], times: Timing) -> Performance {
  claim result.is_played_from(sections, times)

  as_played(sections, times) catch _ { panic("State.invariants tests every saved timing") }
}

// It has the score's bars, passes and sections, from the one that the playing started at.
pub spec fn Performance.is_played_from(self, sections: [Section], times: Timing) -> Bool {
  @sections == sections
    and @written == score.unfold(sections)
    and @bars.first()?.place == times.start.place()
    and @start() == times.start.at.tenths
    and every i, bar in @bars { bar.position == @written.bars.size - @bars.size + i }
}

pub fn Performance.start(self) -> Size { @bars.first()?.start else 0 }
pub fn Performance.end(self) -> Size { @bars.last()?.end else 0 }

// How many bars have ended by `time`.
fn Performance.first_unfinished(self, time: Int) -> Size {
  claim result <= @bars.size
  claim every i in 0..@bars.size { (i < result) == (@bars[i].end <= time) }

  @bars.partition_point(bar => bar.end <= time)
}

// The bar that's being played at `time`.
pub fn Performance.bar_at(self, time: Int) -> HeardBar? {
  claim if result is some(bar) { @bars.has(bar) and bar.start <= time < bar.end }
  claim every bar in @bars {
    if bar.start <= time < bar.end { result == bar }
  }

  bar = try @bars.get(@first_unfinished(time))
  if bar.start <= time { bar } else { none }
}

// The bars that are heard from `start` until just before `end`.
pub fn Performance.bars_during(self, start: Int, end: Int) -> [HeardBar] {
  from self
  require start < end
  claim every bar in result { @bars.has(bar) and bar.start < end and start < bar.end }
  claim every bar in @bars {
    if bar.start < end and start < bar.end { result.has(bar) }
  }

  @bars[@first_unfinished(start)..@bars.partition_point(bar => bar.start < end)]
}

// When a bar starts on one of its passes. It's none only if that isn't played.
pub fn Performance.start_of(self, place: Place) -> Size? {
  claim (result is not none) == @bars.any(bar => bar.place == place)

  @bars.first_where(bar => bar.place == place)?.start
}

// Converting a bar and pass to its starting time and back gives the same bar and pass.
pub proof fn round_trip(music: Performance, place: Place) {
  claim if music.start_of(place) is some(time) { music.bar_at(time)?.place == place }
}

// Going from a time to its bar and back never lands on another pass, or later than that time.
pub proof fn back_to_the_barline(music: Performance, time: Int) {
  claim if music.bar_at(time) is some(bar) { music.start_of(bar.place) == bar.start }
}

pub fn Performance.section_of(self, bar: HeardBar) -> read Section { @sections[bar.section] }

// Which of the bar's beats, from 1, is being played at a time that's within it. The barlines were
// rounded up, so each beat's start is rounded down, or a time that's just on it would fall short.
pub fn Performance.beat_at(self, bar: HeardBar, time: Int) -> Int {
  require bar.section < @sections.size and bar.start <= time < bar.end
  spec beats = @sections[bar.section].beats
  spec length = bar.end - bar.start
  claim 1 <= result <= beats

  // A barline is beat 1. Otherwise, it's the last beat to start before this tenth of a second ends.
  claim if time == bar.start {
    result == 1
  } else {
    (result - 1) * length < (time + 1 - bar.start) * beats <= result * length
  }

  if time == bar.start { return 1 }
  ((time + 1 - bar.start) * @section_of(bar).beats).ceil_div(bar.end - bar.start)
}

// The bar's pass, if it has more than one to tell apart.
pub fn Performance.pass_to_mention(self, bar: HeardBar) -> Int? {
  if @written.times_played(bar.place.bar) > 1 { bar.place.pass } else { none }
}

// One time through a section.
pub data Passage { first: HeardBar, last: HeardBar }

pub fn Performance.passages(self) -> List<Passage> {
  var passages = List<Passage>()
  for bar in @bars {
    if passages.last() is some(current)
        and current.last.section == bar.section
        and current.last.place.bar + 1 == bar.place.bar {
      passages[passages.size - 1].last = bar
    } else {
      passages.push(Passage { first: bar, last: bar })
    }
  }

  passages
}

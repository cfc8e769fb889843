// A score together with when each of its bars is heard.
import ./score { Section }
import ./timeline { PlayedBar, Timeline }
import ./timing { Timing }

pub type Performance { pub readonly sections: List<Section>, pub readonly timeline: Timeline }
  // However it was made or retimed, each bar goes by the section that it's printed in.
  claim every bar in @timeline.bars { score.is_in_its_section(@sections, bar) }

pub fn as_written(sections: [Section]) -> Performance {
  claim result.sections == sections and result.timeline == score.unfold(sections)

  Performance { sections, timeline: score.unfold(sections) }
}

pub fn as_played(sections: [Section], times: Timing) -> Performance {
  claim if succeeds { result.is_played_from(sections, times) }

  Performance { sections, timeline: timing.fit(score.unfold(sections), times) }
}

// For a saved rehearsal, whose timing always fits.
pub fn as_saved(sections: [Section], times: Timing) -> Performance {
  claim result.is_played_from(sections, times)

  as_played(sections, times) catch _ { panic("State.invariants tests every saved timing") }
}

// It has the score's bars, passes and sections, from the one that the playing started at.
pub spec fn Performance.is_played_from(self, sections: [Section], times: Timing) -> Bool {
  @sections == sections
    and @timeline.is_the_rest_of(score.unfold(sections))
    and @timeline.bars.first()?.place == times.start.place()
    and @timeline.start() == times.start.at.tenths
}

pub fn Performance.section_of(self, bar: PlayedBar) -> read Section { @sections[bar.section] }

// Which of the bar's beats, from 1, is being played at a time that's within it. The barlines were
// rounded up, so each beat's start is rounded down, or a time that's just on it would fall short.
pub fn Performance.beat_at(self, bar: PlayedBar, time: Int) -> Int {
  require bar.section < @sections.size and bar.start <= time < bar.end
  spec beats = @sections[bar.section].beats
  spec length = bar.end - bar.start
  claim 1 <= result <= beats

  // A barline is beat 1. Otherwise, it's the last beat to start before this tenth of a second ends.
  claim if time == bar.start {
    result == 1
  } else {
    (result - 1) * length < (time + 1 - bar.start) * beats <= result * length
  }

  if time == bar.start { return 1 }
  ((time + 1 - bar.start) * @section_of(bar).beats).ceil_div(bar.end - bar.start)
}

// The bar's pass, if it has more than one to tell apart.
pub fn Performance.pass_to_mention(self, bar: PlayedBar) -> Int? {
  if @timeline.times_played(bar.place.bar) > 1 { bar.place.pass } else { none }
}

// One time through a section.
pub data Passage { first: PlayedBar, last: PlayedBar }

pub fn Performance.passages(self) -> List<Passage> {
  var passages = List<Passage>()
  for bar in @timeline.bars {
    if passages.last() is some(current)
        and current.last.section == bar.section
        and current.last.place.bar + 1 == bar.place.bar {
      passages[passages.size - 1].last = bar
    } else {
      passages.push(Passage { first: bar, last: bar })
    }
  }

  passages
}

// The bars of a performance in the order that they're heard, each with its times. It converts
// between the two ways of naming a moment. All times here are in tenths of a second.

// `pass` is 1 the first time that a bar is played, 2 the second time, and so on.
pub data Place { bar: Int, pass: Int }

// `section` is a position in the score. A bar lasts from `start` until just before `end`.
pub data PlayedBar { place: Place, section: Size, start: Size, end: Size }

// `passes` counts how often each bar is played in the whole piece.
pub type Timeline { pub readonly bars: List<PlayedBar> = [], passes: Map<Int, Int> = Map() }
  claim every bar in @bars {
    bar.start < bar.end and bar.place.pass <= @times_played(bar.place.bar)
  }
  // Each bar starts as the one before it ends.
  claim every i in 1..@bars.size { @bars[i - 1].end == @bars[i].start }
  // No two bars share a moment, or a number and a pass.
  claim every later in 0..@bars.size {
    every earlier in 0..later {
      @bars[earlier].end <= @bars[later].start and @bars[earlier].place != @bars[later].place
    }
  }

pub fn Timeline.new() -> Timeline { Timeline {} }

pub fn Timeline.start(self) -> Size { @bars.first()?.start else 0 }
pub fn Timeline.end(self) -> Size { @bars.last()?.end else 0 }

pub fn Timeline.times_played(self, bar: Int) -> Int { @passes.get(bar) else 0 }

// It has the piece from its beginning, so a bar's pass is how often it has been heard so far.
pub spec fn Timeline.counts_passes(self) -> Bool {
  (every number: Int {
    @times_played(number) == @bars.count(bar => bar.place.bar == number)
  })
    and every i, bar in @bars {
      bar.place.pass == 1 + @bars[..i].count(earlier => earlier.place.bar == bar.place.bar)
    }
}

// Plays a bar next, until `end`.
pub fn Timeline.play(edit self, bar: Int, section: Size, end: Size) {
  require end > @end()
  claim if (old self).counts_passes() { @counts_passes() }

  pass = @times_played(bar) + 1
  @bars.push(PlayedBar { place: Place { bar, pass }, section, start: @end(), end })
  @passes[bar] = pass
}

// It has the last bars of `whole`, with the same numbers, passes and sections, whatever their
// times.
pub spec fn Timeline.is_the_rest_of(self, whole: Timeline) -> Bool {
  skipped = whole.bars.size - @bars.size
  skipped >= 0
    and (every number: Int { @times_played(number) == whole.times_played(number) })
    and every i, bar in @bars {
      bar.place == whole.bars[skipped + i].place and bar.section == whole.bars[skipped + i].section
    }
}

// The same bars from position `first` on, with their barlines at other times. It's none if a bar
// would take no time.
pub fn Timeline.retimed(self, first: Size, barlines: [Size]) -> Timeline? {
  require first + barlines.size == @bars.size + 1
  claim (result is none) == any i in 1..barlines.size { barlines[i - 1] >= barlines[i] }
  claim if result is some(played) and barlines.size > 0 {
    played.bars.size == barlines.size - 1
      and played.is_the_rest_of(self)
      and every i, bar in played.bars { bar.start == barlines[i] and bar.end == barlines[i + 1] }
  }

  var bars = List<PlayedBar>()
  for i in 0..barlines.size - 1 {
    invariant bars.size == i
    invariant every k in 0..i {
      bars[k] == PlayedBar { ..@bars[first + k], start: barlines[k], end: barlines[k + 1] }
        and barlines[k] < barlines[k + 1] <= barlines[i]
        and every earlier in 0..k { barlines[earlier + 1] <= barlines[k] }
    }

    if barlines[i] >= barlines[i + 1] { return none }
    bars.push(PlayedBar { ..@bars[first + i], start: barlines[i], end: barlines[i + 1] })
  }

  Timeline { bars, passes: @passes }
}

// The position of the first bar that hasn't ended by `time`.
fn Timeline.first_unfinished(self, time: Int) -> Size {
  claim result <= @bars.size
  claim every i in 0..@bars.size { (i < result) == (@bars[i].end <= time) }

  @bars.partition_point(bar => bar.end <= time)
}

// The bar that's being played at `time`. It's none only before the first note and after the last.
pub fn Timeline.bar_at(self, time: Int) -> PlayedBar? {
  claim (result is not none) == (@start() <= time < @end())
  claim if result is some(bar) { @bars.has(bar) and bar.start <= time < bar.end }

  bar = try @bars.get(@first_unfinished(time))
  if bar.start <= time { bar } else { none }
}

// The bars that are heard from `start` until just before `end`.
pub fn Timeline.bars_during(self, start: Int, end: Int) -> [PlayedBar] {
  from self
  require start < end
  claim every bar in result { @bars.has(bar) and bar.start < end and start < bar.end }
  claim every bar in @bars {
    if bar.start < end and start < bar.end { result.has(bar) }
  }

  @bars[@first_unfinished(start)..@bars.partition_point(bar => bar.start < end)]
}

// When a bar starts on one of its passes. It's none only if that isn't played.
pub fn Timeline.start_of(self, place: Place) -> Size? {
  claim (result is not none) == @bars.any(bar => bar.place == place)

  @bars.first_where(bar => bar.place == place)?.start
}

// Converting a bar and pass to its starting time and back gives the same bar and pass.
pub proof fn round_trip(timeline: Timeline, place: Place) {
  claim if timeline.start_of(place) is some(time) { timeline.bar_at(time)?.place == place }
}

// Going from a time to its bar and back never lands on another pass, or later than that time.
pub proof fn back_to_the_barline(timeline: Timeline, time: Int) {
  claim if timeline.bar_at(time) is some(bar) { timeline.start_of(bar.place) == bar.start }
}

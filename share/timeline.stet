// A score's bars in the order that they're played, each with its times at the written tempos. All
// times here are in tenths of a second.

// `pass` is 1 the first time that a bar is played, 2 the second time, and so on.
pub data Place { bar: Int, pass: Int }

// `section` is a position in the score. A bar lasts from `start` until just before `end`.
pub data PlayedBar { place: Place, section: Size, start: Size, end: Size }

// `passes` counts how often each bar is played in the whole piece.
pub type Timeline { pub readonly bars: List<PlayedBar> = [], passes: Map<Int, Int> = Map() }
  claim every bar in @bars {
    bar.start < bar.end and bar.place.pass <= @times_played(bar.place.bar)
  }
  // Each bar starts as the one before it ends.
  claim every i in 1..@bars.size { @bars[i - 1].end == @bars[i].start }
  // No two bars share a moment, or a number and a pass.
  claim every later in 0..@bars.size {
    every earlier in 0..later {
      @bars[earlier].end <= @bars[later].start and @bars[earlier].place != @bars[later].place
    }
  }

pub fn Timeline.new() -> Timeline { Timeline {} }

pub fn Timeline.start(self) -> Size { @bars.first()?.start else 0 }
pub fn Timeline.end(self) -> Size { @bars.last()?.end else 0 }

pub fn Timeline.times_played(self, bar: Int) -> Int { @passes.get(bar) else 0 }

// It has the piece from its beginning, so a bar's pass is how often it has been heard so far.
pub spec fn Timeline.counts_passes(self) -> Bool {
  (every number: Int {
    @times_played(number) == @bars.count(bar => bar.place.bar == number)
  })
    and every i, bar in @bars {
      bar.place.pass == 1 + @bars[..i].count(earlier => earlier.place.bar == bar.place.bar)
    }
}

// Plays a bar next, until `end`.
pub fn Timeline.play(edit self, bar: Int, section: Size, end: Size) {
  require end > @end()
  claim if (old self).counts_passes() { @counts_passes() }

  pass = @times_played(bar) + 1
  @bars.push(PlayedBar { place: Place { bar, pass }, section, start: @end(), end })
  @passes[bar] = pass
}

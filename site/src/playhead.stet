// The moment of a rehearsal that someone is listening to, or has picked on its map.
import ../../share/performance { Performance }
import ./performance_map { percent_at }
import ./wording

pub helper playhead() {
  // In tenths of a second. It's none until something has moved it, and in a recording's head start.
  pub var time: Size? = none

  // This counts the times that it has been sent somewhere, so that a clock can follow.
  pub var jumps = 0

  // Whether the latest jump should also start the recording.
  pub var wants_sound = false

  pub fn jump(to: Size?, and_play: Bool = false) {
    (@time, @wants_sound) = (to, and_play)
    @jumps += 1
  }

  pub fn advance(to: Size?) { @time = to }
}

pub view Readout(head: playhead, music: Performance, hint: Str) {
  <p class="readout">
    if head.time is some(time) {
      // The whole second alone could be in the bar before. It keeps its width as it runs.
      <span class="clock">"{wording.clock(time - time % 10)}.{time % 10}"</span>
      if music.bar_at(time) is some(bar) {
        <strong>{wording.bar_and_pass(music, bar)}</strong>
        if music.has_several_takes() { <span>"Take {bar.take_number}"</span> }
        <span class="muted">{music.section_of(bar).name}</span>
      }
    } else {
      <span class="muted">{hint}</span>
    }
  </p>
}

// The playhead's line on the map.
pub view Needle(head: playhead, music: Performance) {
  if head.time is some(time) {
    <div class="needle" style.left="{percent_at(music, time)}%"></div>
  }
}

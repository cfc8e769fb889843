// The moment of a rehearsal that someone is listening to, or has picked on its map.
import icons { Icon }
import ../../share/performance { Performance }
import ./performance_map { percent_at }
import ./wording

pub helper playhead() {
  // In tenths of a second. It's none until something has moved it, and in a recording's head start.
  pub var time: Size? = none

  // This counts the times that it has been sent somewhere, so that a clock can follow.
  pub var jumps = 0

  // Whether the latest jump should also start the recording.
  pub var wants_sound = false

  pub fn jump(to: Size?, and_play: Bool = false) {
    (@time, @wants_sound) = (to, and_play)
    @jumps += 1
  }

  pub fn advance(to: Size?) { @time = to }
}

// For commenting as they play. It starts from the first note, or from wherever the playhead is.
pub view Stopwatch(head: playhead, music: Performance) {
  var is_running = false

  // Timers run late, above all in a hidden tab, so this reads the clock and doesn't count its
  // steps.
  task keep_time {
    run while @is_running
    restart on head.jumps

    (began, from) = (Clock.now(), head.time else music.timeline.start())
    loop {
      head.advance(from + max(0, (Clock.now() - began).ms() / 100))
      await sleep(100ms)
    }
  }

  <div class="row">
    <button on.click={@is_running = not @is_running}>
      if @is_running {
        <Icon name={icons.pause}/>
        "Pause"
      } else {
        <Icon name={icons.timer}/>
        if head.time is none { "Start the stopwatch" } else { "Resume" }
      }
    </button>
    if head.time is not none {
      <button
        class="ghost"
        on.click={
          @is_running = false
          head.jump(none)
        }
      >
        "Reset"
      </button>
    }
  </div>
}

pub view Readout(head: playhead, music: Performance, hint: Str) {
  <p class="readout">
    if head.time is some(time) {
      // The whole second alone could be in the bar before. It keeps its width as it runs.
      <span class="clock">"{wording.clock(time - time % 10)}.{time % 10}"</span>
      if music.timeline.bar_at(time) is some(bar) {
        <strong>{wording.bar_and_pass(music, bar)}</strong>
        <span class="muted">{music.section_of(bar).name}</span>
      }
    } else {
      <span class="muted">{hint}</span>
    }
  </p>
}

// The playhead's line on the map.
pub view Needle(head: playhead, music: Performance) {
  if head.time is some(time) {
    <div class="needle" style.left="{percent_at(music, time)}%"></div>
  }
}

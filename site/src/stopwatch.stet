// A teacher's clock, for commenting as they play. It's kept on the device, for one account and one
// rehearsal, so that it goes on while its screen is away.
import icons { Icon }
import json { Json }
import storage
import tab
import ./playhead { playhead }
import ./setting { Setting }

const ten_hours = 10 * 60 * 60 * 10

// It was set to `tenths`, and has run since `started` unless it's paused. `recordings_added` is how
// many its rehearsal had had by then.
data Watch { tenths: Size, started: Moment?, recordings_added: Int }

Watch is Json

// Timers run late, above all in a hidden tab, so this reads the clock and doesn't count its steps.
fn Watch.ms_run(self, now: Moment) -> Int { max(0, (now - (@started else now)).ms()) }

fn Watch.reading(self, now: Moment) -> Size { @tenths + @ms_run(now) / 100 }

// It starts from the first note, or from wherever the playhead is.
pub view Stopwatch(setting: Setting, head: playhead) {
  live kept = storage.slot<Watch?>("stopwatch {setting.rehearsal_id}", none, area: :unsent)

  // A recording clears it, even one that came and went while its teacher was away.
  live watch = if @kept.value?.recordings_added == setting.recordings_added {
    @kept.value
  } else {
    none
  }

  live is_running = @watch?.started is not none
  var jumps_followed = head.jumps

  fn set(tenths: Size, and_run: Bool) {
    started = if and_run { some(Clock.now()) } else { none }
    @kept.set(Watch { tenths, started, recordings_added: setting.recordings_added })
  }

  fn start_or_pause() {
    tenths = @watch?.reading(Clock.now()) else setting.music.start()
    set(tenths, and_run: not @is_running)
  }

  fn reset() {
    @kept.set(none)
    head.jump(none)
  }

  task clear_if_forgotten {
    run while tab.visible

    if @watch is some(watch) and watch.reading(Clock.now()) > ten_hours { reset() }
  }

  task keep_time {
    restart on @watch, head.jumps

    if @jumps_followed != head.jumps and head.time is some(picked) {
      set(picked, and_run: @is_running)
    }

    @jumps_followed = head.jumps
    loop {
      now = Clock.now()
      head.advance(@watch?.reading(now))
      if not @is_running { return }

      // It wakes on the tenth, so that a comment never takes the one before.
      await sleep(Duration.from_ms(100 - (@watch?.ms_run(now) else 0) % 100))
    }
  }

  <div class="row">
    <button on.click={start_or_pause()}>
      if @is_running {
        <Icon name={icons.pause}/>
        "Pause"
      } else {
        <Icon name={icons.timer}/>
        if @watch is none { "Start the stopwatch" } else { "Resume" }
      }
    </button>
    if @watch is not none { <button class="ghost" on.click={reset()}>"Reset"</button> }
  </div>
}

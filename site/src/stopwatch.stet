// A teacher's clock, for commenting as they play. It's kept on the device, for one account and one
// rehearsal, so that it goes on while its screen is away.
import icons { Icon }
import json { Json }
import storage
import tab
import widgets/dialog
import ../../share/performance { HeardBar, Performance }
import ../../share/timing { ten_hours }
import ./playhead { playhead }
import ./setting { Setting }
import ./wording

// It was set to `tenths`, and has run since `started` unless it's paused. `recordings_added` is how
// many its rehearsal had had by then. `has_counted` is false while it's paused at a bar that was
// picked.
data Watch { tenths: Size, started: Moment?, recordings_added: Int, has_counted: Bool = true }

Watch is Json

// Timers run late, above all in a hidden tab, so this reads the clock and doesn't count its steps.
fn Watch.ms_run(self, now: Moment) -> Int { max(0, (now - (@started else now)).ms()) }

fn Watch.reading(self, now: Moment) -> Size { @tenths + @ms_run(now) / 100 }

// It starts from the first note, or from a bar that's picked on the map.
pub helper stopwatch(setting: Setting, head: playhead) {
  live kept = storage.slot<Watch?>("stopwatch {setting.rehearsal_id}", none, area: :unsent)

  // A recording clears it, even one that came and went while its teacher was away.
  live watch = if @kept.value?.recordings_added == setting.recordings_added {
    @kept.value
  } else {
    none
  }

  pub live is_in_use = setting.recording_id is none and setting.piece.may_comment
  pub live is_set = @watch is not none
  pub live is_running = @watch?.started is not none

  fn set(tenths: Size, started: Moment?, has_counted: Bool) {
    @kept.set(Watch { tenths, started, has_counted, recordings_added: setting.recordings_added })
  }

  pub fn start_or_pause() {
    now = Clock.now()
    tenths = @watch?.reading(now) else setting.music.start()
    set(tenths, started: if @is_running { none } else { some(now) }, has_counted: true)
  }

  pub fn reset() {
    @kept.set(none)
    head.jump(none)
  }

  pub action move_to(bar: HeardBar) {
    skip if running

    clicked = Clock.now()
    if @watch?.has_counted == true
        and not await dialog.confirm(
          question(setting.music, bar),
          detail: "The time that it has counted will be lost.",
          accept: "Move it",
        ) {
      return
    }

    set(
      bar.start,
      started: @watch?.started.map(since => max(since, clicked)),
      has_counted: @is_running,
    )
    head.jump(bar.start)
  }

  task drop_the_question {
    run while not @is_in_use

    move_to.stop()
  }

  task clear_if_forgotten {
    run while @is_in_use and tab.visible

    if @watch is some(watch) and watch.reading(Clock.now()) > ten_hours.tenths { reset() }
  }

  task keep_time {
    run while @is_in_use
    restart on @watch, head.jumps

    loop {
      now = Clock.now()
      head.advance(@watch?.reading(now))
      if not @is_running { return }

      // It wakes on the tenth, so that a comment never takes the one before.
      await sleep(Duration.from_ms(100 - (@watch?.ms_run(now) else 0) % 100))
    }
  }
}

fn question(music: Performance, bar: HeardBar) -> Text {
  name = wording.bar_and_pass(music, bar).lower_ascii()
  within = if music.has_several_takes() { " in take {bar.take_number}" } else { "" }
  "Move the stopwatch to {name}{within}, at {wording.clock(bar.start)}?"
}

pub view StopwatchButtons(watch: stopwatch) {
  <div class="row">
    <button on.click={watch.start_or_pause()}>
      if watch.is_running {
        <Icon name={icons.pause}/>
        "Pause"
      } else {
        <Icon name={icons.timer}/>
        if watch.is_set { "Resume" } else { "Start the stopwatch" }
      }
    </button>
    if watch.is_set {
      <button class="ghost" on.click={watch.reset()}>"Reset"</button>
    }
  </div>
}

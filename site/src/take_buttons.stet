// How the composer and the teachers mark takes as they happen.
import icons { Icon }
import ../../share/elapsed { Elapsed }
import ../../share/presses { Press }
import ../../share/timing { Landmark }
import ./outbox
import ./playhead { playhead }
import ./setting { Setting }

pub view TakeButtons(setting: Setting, head: playhead) {
  var bar: Int? = none
  var pass: Int? = 1
  var has_focus = false

  // Without a recording or a stopwatch, the playhead is only a bar that was picked on the map.
  live has_time =
    head.time is not none and (setting.recording_id is not none or setting.piece.may_comment)

  fn enter(press: Press) {
    outbox.enter_press(setting, press)

    // What they type next is a comment, and not a bar.
    if @has_focus and setting.piece.may_comment { Window.focus("new-words") }
  }

  fn stop() {
    if head.time is some(time) { enter(:stop(Elapsed(time))) }
  }

  fn start() {
    if head.time is some(time) and @bar is some(bar) and @pass is some(pass) {
      enter(:start(Landmark { id: timing.new_id(), bar, pass, at: Elapsed(time) }))
    }
  }

  if not @has_time { return }

  <div
    class="row take-buttons screen-only"
    role="group"
    aria-label="Mark the takes"
    on.focusin={@has_focus = true}
    on.focusout={@has_focus = false}
  >
    <TakeButton on.press={stop()}><Icon name={icons.hand}/>"Stop the take"</TakeButton>
    <div class="row next-take">
      <label>"From bar" <input inputmode="numeric" autocomplete="off" value={edit @bar}/></label>
      <label>
        "Time through" <input inputmode="numeric" autocomplete="off" value={edit @pass}/>
      </label>
      <TakeButton disabled={@bar is none or @pass is none} on.press={start()}>
        <Icon name={icons.clapperboard}/>
        "Start a take"
      </TakeButton>
    </div>
  </div>
}

// It leaves the cursor in a half-written comment, and takes a double click for one press.
view TakeButton(children: view(), on.press, ...button) {
  <button
    on.mousedown={event.prevent_default()}
    on.click={if event.click_count <= 1 { on.press() }}
    ...
  >
    children()
  </button>
}

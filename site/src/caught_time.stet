// The time that a new comment takes from the playhead, unless its teacher types one. The views here
// draw nothing.
import editing { Draft }
import ../../share/elapsed { Elapsed }
import ../../share/remarks { AfterStop, Remark }
import ../../share/timing { Timing }
import ./playhead { playhead }

// All of this is kept while its teacher looks elsewhere. `is_caught` says that its time came from
// the playhead, and wasn't typed.
pub data Writing { remark: Remark, is_caught: Bool = false }

// The music moves on while a comment is typed, so it takes the time of its first letter.
pub fn catch_time(edit draft: Draft<Writing>, now: Size?, times: Timing) {
  if not draft.remark.at.text().is_empty() { return }
  begun = Elapsed(now else return)
  first = remarks.comment_time(times, begun)
  draft.remark.at.set(first)
  draft.is_caught.set(true)
  if first != begun and draft.remark.until.text().is_empty() {
    draft.remark.after_stop.set(AfterStop { first, begun })
  }
}

// Moves a comment that was given a stop's time, as the takes change.
pub view FollowTheTakes(edit draft: Draft<Remark>, times: Timing) {
  live due = @draft.after_stop.value()?.time(times)

  task follow {
    restart on @due

    if @due is some(time) { @draft.at.set(time) }
  }
}

// An erased comment mustn't leave its time for the next, but it may only be being reworded.
pub view DropTimeIfErased(edit draft: Draft<Writing>, head: playhead) {
  live is_erased = @draft.is_caught.value() == true
    and @draft.remark.words.text().is_blank()
    and @draft.remark.until.text().is_empty()

  fn drop_time() {
    editing.enter(edit @draft.remark.at, "")
    @draft.is_caught.set(false)
    @draft.remark.after_stop.set(none)
  }

  task after_a_while {
    run while @is_erased

    await sleep(5s)
    drop_time()
  }

  task at_a_jump {
    restart on head.jumps

    if @is_erased { drop_time() }
  }
}

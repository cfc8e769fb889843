// The comments that someone has entered and their presses of the take buttons, until the server has
// them. They're kept on the device, so that they outlast the screen, a reload and a sign-out.
import json { Json }
import page
import storage
import widgets/toasts
import ../../share/entries { EntryId }
import ../../share/presses { Press }
import ../../share/remarks { Remark, StoredRemark }
import ../../src/comments
import ../../src/rehearsals
import ./setting { Setting }

// One that's `unconfirmed` was sent, and the server never said what became of it. One that's
// `not_saved` didn't get through, though there may be nothing wrong with it.
pub type Stage = waiting | unconfirmed | not_saved(reason: Text) | refused(reason: Text)

pub type Content = comment(remark: StoredRemark) | press(press: Press)

// `stops_take` is the id of the take that was being played at a press of Stop.
pub data Entry {
  key id: EntryId,
  piece_id: Text,
  piece_title: Text,
  rehearsal_id: Text,
  content: Content,
  stops_take: Int? = none,
  stage: Stage = :waiting,
}

pub Entry is Json {
  is_saved = true
  version = 2

  fn upgrade(take old: EntryV1) -> Entry {
    EntryV1 { id, piece_id, piece_title, rehearsal_id, remark, stage } = take old
    Entry {
      id,
      piece_id,
      piece_title,
      rehearsal_id,
      content: :comment(StoredRemark(remark)),
      stage,
    }
  }
}

// Before there were takes, every entry was a comment.
data EntryV1 {
  key id: EntryId,
  piece_id: Text,
  piece_title: Text,
  rehearsal_id: Text,
  remark: Remark,
  stage: Stage = :waiting,
}

pub EntryV1 is Json

live kept = storage.slot("unsent comments", List<Entry>(), area: :unsent)

// They're in the order that they were entered.
pub live entries = @kept.value

pub live next =
  @entries.first_where(entry => entry.stage is :waiting and not is_held_up(entry, @entries))

// If a stop reached the server before its take did, it would stop the take before.
pub fn is_held_up(entry: Entry, all: [Entry]) -> Bool {
  all.any(other => other.content is :press(:start(from)) and from.id == entry.stops_take)
}

// The presses that count on this rehearsal's screen, though they aren't saved yet.
pub fn unsaved_presses(all: [Entry], rehearsal_id: Str) -> List<Press> {
  all.filter_map(entry => {
    :press(press) = entry.content else return none
    if entry.rehearsal_id == rehearsal_id and entry.stage is not :refused(_) {
      some(press)
    } else {
      none
    }
  })
}

fn new_entry(setting: Setting, content: Content) -> Entry {
  Entry {
    id: EntryId.of(page.uuid()) else panic("a UUID is short enough"),
    piece_id: setting.piece.id,
    piece_title: setting.piece.title,
    rehearsal_id: setting.rehearsal_id,
    content,
  }
}

pub fn enter_comment(setting: Setting, remark: Remark) {
  entry = new_entry(setting, :comment(StoredRemark(remark)))
  @kept.change(all => all.push(entry))
}

// One that doesn't fit is refused here, since the server's answer could be minutes away.
pub fn enter_press(setting: Setting, press: Press) {
  var entry = new_entry(setting, :press(press))
  if press is :stop(at) and setting.music.timing.current_take(at) is some(index) {
    entry.stops_take = setting.music.timing.takes[index].id
  }

  _ = presses.applied(setting.music.sections, setting.music.timing, press) catch misfit {
    entry.stage = :refused(misfit.reason)
    warn(press, misfit.reason)
  }

  @kept.change(all => all.push(entry))
}

// On a phone, the unsaved entries are out of sight of the buttons.
fn warn(press: Press, reason: Str) {
  noun = if press is :stop(_) { "stop" } else { "take" }
  toasts.show("The {noun} at {press.at()} wasn't saved. {reason}", kind: :error, duration: 8s)
}

pub fn send_again(entry: Entry) { update(Entry { ..entry, stage: :waiting }) }

pub fn forget(id: EntryId) { @kept.change(all => all.retain(entry => entry.id != id)) }

fn update(entry: Entry) {
  @kept.change(all => {
    if all.find_where(it => it.id == entry.id) is some(position) { all[position] = copy entry }
  })
}

// They go one at a time, so that one which can't be sent doesn't use up the others' time. The
// server saves an id once, so it doesn't matter if another tab sends one too.
pub action send_waiting() {
  skip if running

  loop {
    entry = @next else return
    done = await send(entry) catch error {
      stage: Stage = match error.kind {
        :uncertain => :unconfirmed
        :invalid | :forbidden | :not_found => :refused(error.message)
        :unreachable | :signed_out | :failed => :not_saved(error.message)
      }

      update(Entry { ..entry, stage })
      if entry.content is :press(press) and stage is not :unconfirmed { warn(press, error.message) }
      continue
    }

    forget(entry.id)
    toasts.show(done, kind: :success, duration: 2s)
  }
}

// Returns the words for what it has saved.
fn send(entry: Entry) -> Text {
  Entry { id, piece_id, rehearsal_id, .. } = entry
  match entry.content {
    :comment(remark) => {
      _ = await Server.comments.add(piece_id, rehearsal_id, remark.value, id)
      "Comment added"
    }
    :press(press) => {
      await Server.rehearsals.mark_take(piece_id, rehearsal_id, press, id)
      "Take {if press is :stop(_) { "stopped" } else { "started" }} at {press.at()}"
    }
  }
}

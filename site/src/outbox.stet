// The comments that a teacher has entered, until the server has them. They're kept on the device,
// so that they outlast the screen, a reload and a sign-out.
import json { Json }
import page
import storage
import widgets/toasts
import ../../share/delivery { Remark }
import ../../src/comments { EntryId }
import ./setting { Setting }

// One that's `unconfirmed` was sent, and the server never said what became of it.
pub type Stage = waiting | unconfirmed | not_saved(reason: Text)

pub data Entry {
  key id: EntryId,
  piece_id: Text,
  piece_title: Text,
  rehearsal_id: Text,
  remark: Remark,
  stage: Stage = :waiting,
}

pub Entry is Json

live kept = storage.slot("unsent comments", List<Entry>(), area: :unsent)

// They're in the order that they were entered.
pub live entries = @kept.value
pub live next = @entries.first_where(entry => entry.stage is :waiting)

pub fn enter(setting: Setting, remark: Remark) {
  entry = Entry {
    id: EntryId.of(page.uuid()) else panic("a UUID is short enough"),
    piece_id: setting.piece.id,
    piece_title: setting.piece.title,
    rehearsal_id: setting.rehearsal_id,
    remark,
  }

  @kept.change(all => all.push(entry))
}

pub fn send_again(entry: Entry) { update(Entry { ..entry, stage: :waiting }) }

pub fn forget(id: EntryId) { @kept.change(all => all.retain(entry => entry.id != id)) }

fn update(entry: Entry) {
  @kept.change(all => {
    if all.find_where(it => it.id == entry.id) is some(position) { all[position] = copy entry }
  })
}

// They go one at a time, so that one which can't be sent doesn't use up the others' time. The
// server saves an id once, so it doesn't matter if another tab sends one too.
pub action send_waiting() {
  skip if running

  loop {
    entry = @next else return
    _ = await Server.comments.add(
      entry.piece_id, entry.rehearsal_id, entry.remark, entry.id,
    ) catch error {
      stage: Stage = if error.kind is :uncertain { :unconfirmed } else { :not_saved(error.message) }
      update(Entry { ..entry, stage })
      continue
    }

    forget(entry.id)
    toasts.show("Comment added", kind: :success, duration: 2s)
  }
}

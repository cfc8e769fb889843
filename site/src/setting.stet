import ../../share/marks { Mark }
import ../../share/performance { Performance }
import ../../src/pieces { ShownPiece }

// What every part of a rehearsal's screen needs to know.
pub data Setting {
  piece: ShownPiece,
  rehearsal_id: Text,
  recording_id: Text?,
  recordings_added: Int,
  music: Performance,
}

// The setting as it will be once these presses are saved.
pub fn Setting.counting(self, presses: [Mark]) -> Setting {
  if presses.is_empty() { return self }
  timing = marks.with_unsaved(@music.sections, @music.timing, presses)
  Setting { ..self, music: performance.as_saved(@music.sections, timing) }
}

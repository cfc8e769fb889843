import ../../share/marks { Mark }
import ../../share/performance { Performance }
import ../../share/timing { Timing }
import ../../src/pieces { ShownPiece }

// What every part of a rehearsal's screen needs to know. `music` is played to `timing`.
pub data Setting {
  piece: ShownPiece,
  rehearsal_id: Text,
  recording_id: Text?,
  recordings_added: Int,
  timing: Timing,
  music: Performance,
}

// The setting as it will be once these presses are saved.
pub fn Setting.counting(self, presses: [Mark]) -> Setting {
  if presses.is_empty() { return self }
  marked = marks.with_unsaved(@music.sections, @timing, presses)
  Setting { ..self, timing: marked, music: performance.as_saved(@music.sections, marked) }
}

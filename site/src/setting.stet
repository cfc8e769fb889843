import ../../share/performance { Performance }
import ../../share/presses { Press }
import ../../src/pieces { ShownPiece }

// What every part of a rehearsal's screen needs to know.
pub data Setting {
  piece: ShownPiece,
  rehearsal_id: Text,
  recording_id: Text?,
  recordings_added: Int,
  music: Performance,
}

// The setting as it will be once these presses are saved.
pub fn Setting.counting(self, unsaved: [Press]) -> Setting {
  if unsaved.is_empty() { return self }
  timing = presses.with_unsaved(@music.sections, @music.timing, unsaved)
  Setting { ..self, music: performance.as_saved(@music.sections, timing) }
}

import ../../share/performance { Performance }
import ../../src/pieces { ShownPiece }

// What every part of a rehearsal's screen needs to know. `lead_in` is as in Timing, in tenths.
pub data Setting {
  piece: ShownPiece,
  rehearsal_id: Text,
  recording_id: Text?,
  recordings_added: Int,
  lead_in: Size,
  music: Performance,
}

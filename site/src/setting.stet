import ../../share/performance { Performance }
import ../../src/pieces { ShownPiece }

// What every part of a rehearsal's screen needs to know.
pub data Setting { piece: ShownPiece, rehearsal_id: Text, recording_id: Text?, music: Performance }

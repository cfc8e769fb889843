// The rows that the server saves. state.stet has their tables and rules.
import time
import server/backend_uploads { SavedFile }
import server/store
import ../share/delivery { Remark }
import ../share/performance { Performance }
import ../share/score { Section }
import ../share/timeline { Place }
import ../share/timing { Timing }
import ./seating { Seat }

pub type Title = Text
  where not it.is_blank() and it.char_count() <= 120, "Enter a title of up to 120 characters."

pub data Piece {
  title: Title,
  composer_id: Text,
  seats: List<Seat> = [],
  sections: List<Section> = [],
}

pub fn Piece.parts(self) -> List<Seat> { @seats.filter(seat => seat.kind is :player) }

pub fn Piece.part_ids(self) -> List<Text> { @parts().map(seat => seat.id) }

pub fn Piece.has_parts(self, ids: [Text]) -> Bool {
  known = @part_ids()
  ids.all(id => known.has(id))
}

pub fn Piece.has_teacher(self, user_id: Str) -> Bool {
  @seats.any(seat => seat.kind is :teacher and seat.holder_id == user_id)
}

// The composer and the teachers lead a piece.
pub fn Piece.is_led_by(self, user_id: Str) -> Bool {
  @composer_id == user_id or @has_teacher(user_id)
}

pub data PieceIndexes { person: store.Index<Text>, invited: store.Index<Text> }

pub PieceIndexes is store.Indexes<Text, Piece> {
  fn add_keys(edit self, _id: Text, piece: Piece) {
    @person.add(piece.composer_id)
    for seat in piece.seats {
      if seat.holder_id is some(holder_id) {
        @person.add(holder_id)
      } else if seat.email is some(address) {
        @invited.add("{address}")
      }
    }
  }
}

// `sections` is a copy of the score, so that revising the piece doesn't move old comments.
pub data Rehearsal {
  title: Title,
  date: time.Date,
  sections: List<Section>,
  timing: Timing = Timing {},
  recording: Recording? = none,
}

pub data Recording { id: Text, file: SavedFile }

pub fn Rehearsal.music(self) -> Performance { performance.as_saved(@sections, @timing) }

// Says why its timing doesn't fit its score, or gives none if it does.
pub fn Rehearsal.problem(self) -> Text? {
  _ = performance.as_played(@sections, @timing) catch misfit { return misfit.reason }
  none
}

// Its bars and its players aren't saved, since they follow from the rehearsal's score and timing.
// `revision` goes up whenever its words or its times change.
pub data Comment { remark: Remark, revision: Int = 1 }

// What a comment said, and its first and last bars.
pub data Version { revision: Int, first: Place?, last: Place? }

pub fn Comment.version(self, music: Performance) -> Version {
  bars = delivery.bars_meant(music, @remark.at, @remark.until)
  Version { revision: @revision, first: bars.first()?.place, last: bars.last()?.place }
}

// A tick stops counting if its comment is reworded or moves to other bars.
pub data Tick { version: Version }

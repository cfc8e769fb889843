// The rows that the server saves. state.stet has their tables and rules.
import codec
import sha256
import time
import server/backend_uploads { SavedFile }
import server/store
import ../share/delivery
import ../share/elapsed { Elapsed }
import ../share/performance { HeardBar, Performance }
import ../share/remarks { Remark, StoredRemark }
import ../share/route { Turn }
import ../share/score { Section }
import ../share/timeline { Place }
import ../share/timing { Landmark, Take, Timing }
import ./seating { Seat }

pub type Title = Text
  where not it.is_blank() and it.char_count() <= 120, "Enter a title of up to 120 characters."

pub data Piece {
  title: Title,
  composer_id: Text,
  seats: List<Seat> = [],
  sections: List<Section> = [],
}

pub fn Piece.parts(self) -> List<Seat> { @seats.filter(seat => seat.kind is :player) }

pub fn Piece.part_ids(self) -> List<Text> { @parts().map(seat => seat.id) }

// Has each once, in the ensemble's order, and leaves out any that has been removed.
pub fn Piece.parts_among(self, ids: [Text]) -> List<Text> {
  claim every part: Text {
    result.has(part) == (ids.has(part) and @part_ids().has(part))
  }

  @part_ids().filter(part => ids.has(part))
}

pub fn Piece.has_teacher(self, user_id: Str) -> Bool {
  @seats.any(seat => seat.kind is :teacher and seat.holder_id == user_id)
}

// The composer and the teachers lead a piece.
pub fn Piece.is_led_by(self, user_id: Str) -> Bool {
  @composer_id == user_id or @has_teacher(user_id)
}

pub data PieceIndexes { person: store.Index<Text>, invited: store.Index<Text> }

pub PieceIndexes is store.Indexes<Text, Piece> {
  fn add_keys(edit self, _id: Text, piece: Piece) {
    @person.add(piece.composer_id)
    for seat in piece.seats {
      if seat.holder_id is some(holder_id) {
        @person.add(holder_id)
      } else if seat.email is some(address) {
        @invited.add("{address}")
      }
    }
  }
}

// `sections` is a copy of the score, so that revising the piece doesn't move old comments.
pub data Rehearsal {
  title: Title,
  date: time.Date,
  sections: List<Section>,
  timing: Timing = Timing {},
  recording: Recording? = none,
  recordings_added: Int = 0,  // Each one clears the stopwatches, which only their browsers have.
}

pub Rehearsal is store.Row {
  version = 2

  fn upgrade(take old: RehearsalV1) -> Rehearsal {
    TimingV1 { start, landmarks, end, lead_in } = old.timing
    Rehearsal {
      title: old.title,
      date: old.date,
      sections: old.sections,
      timing: Timing { takes: [Take { start, landmarks, end }], lead_in },
      recording: old.recording,
      recordings_added: old.recordings_added,
    }
  }
}

// Before there were takes, a rehearsal was one pass through the music.
data RehearsalV1 {
  title: Title,
  date: time.Date,
  sections: List<Section>,
  timing: TimingV1 = TimingV1 {},
  recording: Recording? = none,
  recordings_added: Int = 0,
}

pub RehearsalV1 is store.Row

data TimingV1 {
  start: Landmark = Landmark { bar: 1, at: Elapsed(0) },
  landmarks: List<Landmark> = [],
  end: Elapsed? = none,
  lead_in: Elapsed = Elapsed(0),
}

pub data Recording { id: Text, file: SavedFile }

pub fn Rehearsal.music(self) -> Performance {
  claim result.is_played_from(@sections, @timing)

  performance.as_saved(@sections, @timing)
}

// Says why its timing doesn't fit its score, or gives none if it does.
pub fn Rehearsal.problem(self) -> Text? {
  _ = performance.as_played(@sections, @timing) catch misfit { return misfit.reason }
  none
}

// Its bars and its players aren't saved, since they follow from the rehearsal's score and timing.
// `revision` goes up whenever its words or its times are edited.
pub data Comment { remark: StoredRemark, revision: Int = 1 }

// The comment that an entry was saved as, or none if it was a press. It outlasts that comment or
// take, so that an entry that's sent again can't bring a deleted one back.
pub data Receipt { comment_id: Text? }

// What a comment said, and which bars it was about. `turns` stands for the way from the first to
// the last, and is none if that goes straight on.
pub data Version { revision: Int, first: Place?, last: Place?, turns: Text? = none }

fn Comment.bars(self, music: Performance) -> [HeardBar] {
  from music

  Remark { at, until, .. } = @remark.placed(music)
  delivery.bars_meant(music, at, until)
}

pub fn Comment.version(self, music: Performance) -> Version {
  claim result.revision == @revision

  bars = @bars(music)
  Version {
    revision: @revision,
    first: bars.first()?.place,
    last: bars.last()?.place,
    turns: fingerprint(route.turns(bars)),
  }
}

// A passage may have thousands of turns, which are too many to send and save with every tick.
fn fingerprint(turns: [Turn]) -> Text? {
  if turns.is_empty() { return none }
  var spelled = ""
  for turn in turns { spelled.add("{turn.after}:{turn.to.bar}.{turn.to.pass} ") }
  codec.hex(sha256.sha256(spelled))
}

// A comment's version changes with its revision and with any of its bars, whatever has become of
// the score and the timing. That's unless two different lists of turns have one fingerprint.
pub proof fn same_version_same_bars(
  was: Comment,
  old_music: Performance,
  now: Comment,
  new_music: Performance,
) {
  spec old_bars = was.bars(old_music)
  spec new_bars = now.bars(new_music)

  require was.version(old_music) == now.version(new_music)
  require not collide(route.turns(old_bars), route.turns(new_bars))

  claim was.revision == now.revision and route.are_the_same_bars(old_bars, new_bars)

  route.ends_and_turns_say_all(old_bars, new_bars)
}

spec fn collide(a: [Turn], b: [Turn]) -> Bool { a != b and fingerprint(a) == fingerprint(b) }

// A tick stops counting if its comment is reworded or moves to other bars.
pub data Tick { version: Version }

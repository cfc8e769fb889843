// A piece that's ready to try, so that a newcomer needn't gather an ensemble first. They're its
// composer, its coach and its cellist, and nobody else can see it.
import time
import server/backend { Tx, User }
import server/private_rows { Private }
import ../share/elapsed
import ../share/remarks { Remark, StoredRemark, Words }
import ../share/score { Section }
import ./account
import ./pieces
import ./rows { Comment, Piece, Rehearsal }
import ./seating { Seat }
import ./state { State }

// Returns the new piece's id.
export mutation add(user: User, edit db: State, edit tx: Tx) -> Text {
  pieces.check_has_room(db, user)
  (piece_id, rehearsal_id) = (tx.new_id(), tx.new_id())
  email = account.address_of(tx.members.get(user.id))
  seats: List<Seat> = [
    Seat { id: "coach", kind: :teacher, name: "Coach", email, holder_id: user.id },
    Seat { id: "flute", kind: :player, name: "Flute" },
    Seat { id: "clarinet", kind: :player, name: "Clarinet" },
    Seat { id: "violin", kind: :player, name: "Violin" },
    Seat { id: "cello", kind: :player, name: "Cello", email, holder_id: user.id },
    Seat { id: "piano", kind: :player, name: "Piano" },
  ]

  db.pieces.insert(piece_id, Piece {
    title: "Harbor Lights (an example)",
    composer_id: user.id,
    seats,
    sections,
  })

  db.rehearsals.insert((piece_id, rehearsal_id), Rehearsal {
    title: "First reading",
    date: time.date(tx.now),
    sections,
  })

  for remark in first_comments {
    comment = Comment { remark: StoredRemark(remark) }
    db.comments.insert((piece_id, rehearsal_id, tx.new_id()), Private(user.id, comment))
  }

  piece_id
}

const sections: List<Section> = [
  Section { id: "fog", name: "Fog", bars: 8, tempo: 60, parts: ["clarinet", "piano"] },
  Section {
    id: "ferry",
    name: "The ferry",
    bars: 16,
    beats: 3,
    tempo: 120,
    repeats: 1,
    ending_bars: 2,
    parts: ["flute", "violin", "cello", "piano"],
  },
  Section {
    id: "gulls",
    name: "Gulls",
    bars: 12,
    beats: 2,
    tempo: 96,
    repeats: 1,
    parts: ["flute", "clarinet"],
  },
  Section {
    id: "deep",
    name: "Deep water",
    bars: 10,
    tempo: 72,
    parts: ["violin", "cello"],
    back_to: "ferry",
    back_through: "ferry",
  },
  Section {
    id: "home",
    name: "Home",
    bars: 6,
    tempo: 60,
    parts: ["flute", "clarinet", "violin", "cello", "piano"],
  },
]

const first_comments: List<Remark> = [
  remark("0:13", "Let the clarinet grow out of the piano's chord. No accent on the entry."),
  Remark {
    ..remark("0:29", "Bow on the string a bar early, so the waltz starts together."),
    named: ["cello"],
  },
  remark("0:50", "The third beat is late every time. Keep it light and moving."),
  Remark {
    ..remark("1:02", "Second time through, make this an echo: half the sound."),
    until: elapsed.parse("1:08"),
  },
  remark("1:38", "Lovely staccato. Now match the ends of the notes too."),
  remark("2:01", "Tune the fifth before adding vibrato."),
  remark("3:02", "Breathe together here, and watch the violin for the last chord."),
]

fn remark(typed: Str, words: Words) -> Remark {
  Remark { at: elapsed.parse(typed) else panic("that isn't a time"), words }
}

// Who may see and do what. Queries and mutations get their rows from these functions, and don't
// test the user themselves.
import calls
import email { Email }
import server/backend { User }
import server/private_rows { Private }
import ./seating { Seat }
import ../share/delivery { Remark }
import ../share/performance { Performance }
import ./rows { Comment, Piece, Rehearsal, Version }
import ./state { State }

// ## Pieces

// Someone who belongs to a piece. Only this module can make one, so an export can't skip the check.
pub check Viewer { pub readonly id: Text, pub readonly piece_id: Text, pub readonly piece: Piece }

// To lead is to add and time rehearsals, and to see all of their comments.
pub type Action = read | compose | lead | comment

// The first row that matches wins.
table refusal(action: Action, is_composer: Bool, is_teacher: Bool) -> Str? {
  :read             | _    | _    => none
  :compose or :lead | true | _    => none
  :compose          | _    | _    => "Only the composer can do that."
  :lead or :comment | _    | true => none
  :comment          | _    | _    => "Only this piece's teachers can comment."
  :lead             | _    | _    => "Only the composer or a teacher can do that."
}

// Lets the user at a piece if they may do `action` to it. A stranger gets the same answer whether
// or not the piece exists.
pub fn viewer(db: State, user: User, piece_id: Str, action: Action) -> Viewer {
  claim if succeeds {
    db.pieces.row(piece_id) == result.piece
      and (result.piece.composer_id == user.id
        or result.piece.seats.any(seat => seat.holder_id == user.id))
  }

  piece = db.pieces.get(piece_id) else fail no_such_piece()
  found = Viewer { id: user.id, piece_id, piece }
  if not found.is_composer() and not found.piece.seats.any(seat => found.holds(seat)) {
    fail no_such_piece()
  }

  if found.refusal(action) is some(reason) { fail calls.forbidden(reason) }
  found
}

fn no_such_piece() -> calls.CallError {
  calls.not_found("That piece has been deleted, or you aren't part of it.")
}

// The pieces that the user belongs to, newest first.
pub fn piece_ids(db: State, user: User) -> List<Text> {
  db.pieces.all_with_key(it => it.person, user.id).reversed().keys()
}

pub fn Viewer.is_composer(self) -> Bool { @piece.composer_id == @id }
pub fn Viewer.holds(self, seat: Seat) -> Bool { seat.holder_id == @id }
pub fn Viewer.may(self, action: Action) -> Bool { @refusal(action) is none }

fn Viewer.refusal(self, action: Action) -> Str? {
  refusal(action, @is_composer(), is_teacher: @piece.has_teacher(@id))
}

// What they are in this piece, such as Composer and Cello.
pub fn Viewer.roles(self) -> List<Text> {
  var roles = @piece.seats.filter(seat => @holds(seat)).map(seat => Text(seat.name))
  if @is_composer() { roles.insert(0, "Composer") }
  roles
}

// ## Seats

// Returns the seat's position.
pub fn Viewer.find_seat(self, seat_id: Str) -> Size {
  @piece.seats.find_where(seat => seat.id == seat_id)
    else fail calls.not_found("That place has been removed from the ensemble.")
}

pub fn Viewer.find_own_seat(self, seat_id: Str) -> Size {
  position = @find_seat(seat_id)
  if not @holds(@piece.seats[position]) { fail calls.forbidden("That isn't your place.") }
  position
}

pub fn Viewer.email_of(self, seat: Seat) -> Email? {
  if @is_composer() { seat.email } else { none }
}

// ## Rehearsals
// Everyone who belongs to a piece may see these.

pub fn rehearsals(db: State, viewer: Viewer) -> List<(Text, Rehearsal)> {
  db.rehearsals.all().under(viewer.piece_id).map(row => (row.key().1, row.value()))
}

pub fn rehearsal(db: State, viewer: Viewer, id: Str) -> Rehearsal {
  db.rehearsals.get((viewer.piece_id, id))
    else fail calls.not_found("That rehearsal has been deleted.")
}

// ## Comments

// `is_received` says that it reaches a part that the viewer plays.
pub data OpenComment {
  id: Text,
  author_id: Text,
  remark: Remark,
  version: Version,
  is_received: Bool,
}

// A rehearsal's music, and those of its comments that someone may read, in performance order.
pub data Notebook { rehearsal_id: Text, music: Performance, comments: List<OpenComment> }

pub fn notebook(db: State, viewer: Viewer, rehearsal_id: Str) -> Notebook {
  claim if succeeds {
    every i in 1..result.comments.size {
      result.comments[i - 1].remark.at.tenths <= result.comments[i].remark.at.tenths
    }
  }

  music = rehearsal(db, viewer, rehearsal_id).music()
  var comments = db.comments.all()
    .under((viewer.piece_id, rehearsal_id))
    .to_list()
    .filter_map(((key, stored)) => open(viewer, music, key.2, stored))
  comments.sort_by(comment => comment.remark.at.tenths)
  Notebook { rehearsal_id, music, comments }
}

fn readable_comment(db: State, viewer: Viewer, rehearsal_id: Str, id: Str) -> OpenComment {
  music = rehearsal(db, viewer, rehearsal_id).music()
  if db.comments.get((viewer.piece_id, rehearsal_id, id)) is some(stored)
      and open(viewer, music, id, stored) is some(found) {
    return found
  }

  fail calls.not_found("That comment has been deleted, or is no longer for you.")
}

pub fn own_comment(db: State, viewer: Viewer, rehearsal_id: Str, id: Str) -> OpenComment {
  found = readable_comment(db, viewer, rehearsal_id, id)
  if not viewer.may_edit(found) { fail calls.forbidden("That's another teacher's comment.") }
  found
}

pub fn received_comment(db: State, viewer: Viewer, rehearsal_id: Str, id: Str) -> OpenComment {
  found = readable_comment(db, viewer, rehearsal_id, id)
  if not found.is_received {
    fail calls.forbidden("That comment isn't for a part that you play.")
  }

  found
}

pub fn Viewer.may_edit(self, comment: OpenComment) -> Bool {
  comment.author_id == @id and @may(:comment)
}

// Whether the remark reaches any of the parts that they play.
fn Viewer.gets(self, music: Performance, remark: Remark) -> Bool {
  @piece.seats.any(
    seat => seat.kind is :player and @holds(seat) and delivery.reaches(music, remark, seat.id)
  )
}

// This is the only way to look inside a saved comment (see main.stet).
pub fn open(viewer: Viewer, music: Performance, id: Str, stored: Private<Comment>) -> OpenComment? {
  claim if result is some(comment) and not viewer.piece.is_led_by(viewer.id) {
    any seat in viewer.piece.seats {
      seat.holder_id == viewer.id and delivery.reaches(music, comment.remark, seat.id)
    }
  }

  saved = try stored.read(private_rows.read_as(stored.owner))
  is_received = viewer.gets(music, saved.remark)
  if not is_received and not viewer.may(:lead) { return none }
  OpenComment {
    id,
    author_id: stored.owner,
    remark: saved.remark,
    version: saved.version(music),
    is_received,
  }
}

// ## Ticks

// A part that a comment reaches, and whether its player has ticked it off.
pub data Reader { part_id: Text, is_done: Bool }

pub fn is_done(db: State, viewer: Viewer, book: Notebook, comment: OpenComment) -> Bool {
  // Only their own tick clears a comment for them, and only while it's as they saw it.
  spec own_tick = db.ticks.row((viewer.piece_id, book.rehearsal_id, comment.id, viewer.id))
  claim result == (comment.is_received and own_tick?.version == comment.version)

  comment.is_received and has_ticked(db, viewer, book, comment, viewer.id)
}

fn has_ticked(
  db: State,
  viewer: Viewer,
  book: Notebook,
  comment: OpenComment,
  player_id: Str,
) -> Bool {
  tick = db.ticks.get((viewer.piece_id, book.rehearsal_id, comment.id, player_id))
  tick?.version == comment.version
}

// How many of these comments the viewer has yet to tick off.
pub fn to_do(db: State, viewer: Viewer, book: Notebook) -> Size {
  book.comments.count(comment => comment.is_received and not is_done(db, viewer, book, comment))
}

// Players aren't told how the others are getting on.
pub fn readers(db: State, viewer: Viewer, book: Notebook, comment: OpenComment) -> List<Reader> {
  if not viewer.may(:lead) { return [] }
  viewer.piece.parts()
    .filter(seat => delivery.reaches(book.music, comment.remark, seat.id))
    .map(seat => Reader {
      part_id: seat.id,
      is_done: seat.holder_id is some(id) and has_ticked(db, viewer, book, comment, id),
    })
}

// ## Invitations
// `address` is the one that the user has shown to be theirs.

pub fn pieces_inviting(db: State, address: Email) -> List<(Text, Piece)> {
  db.pieces.all_with_key(it => it.invited, "{address}").to_list()
}

// Returns the piece, and the position of the seat that's offered.
pub fn invitation(db: State, address: Email?, piece_id: Str, seat_id: Str) -> (Piece, Size) {
  claim if succeeds { result.0.seats[result.1].email == address }

  if address is some(own)
      and db.pieces.get(piece_id) is some(piece)
      and piece.seats.find_where(seat => seat.id == seat_id and seat.is_offered_to(own))
        is some(position) {
    return (piece, position)
  }

  fail calls.not_found("That invitation has been answered or withdrawn.")
}

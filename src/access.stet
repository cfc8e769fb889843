// Who may see and do what. Queries and mutations get their rows from these functions, and don't
// test the user themselves.
part comment_access
part comment_rules

import calls
import email { Email }
import server/backend { User }
import server/private_rows { Private }
import ../share/delivery
import ../share/performance { Performance }
import ../share/remarks { Remark }
import ./rows { Comment, Piece, Rehearsal, Version }
import ./seating { Seat }
import ./state { State }

// ## Pieces

// Someone who belongs to a piece. Only this module can make one, so an export can't skip the check.
pub check Viewer { pub readonly id: Text, pub readonly piece_id: Text, pub readonly piece: Piece }

// To lead is to add and time rehearsals, and to see all of their comments.
pub type Action = read | compose | lead | comment

// The first row that matches wins.
table refusal(action: Action, is_composer: Bool, is_teacher: Bool) -> Str? {
  :read             | _    | _    => none
  :compose or :lead | true | _    => none
  :compose          | _    | _    => "Only the composer can do that."
  :lead or :comment | _    | true => none
  :comment          | _    | _    => "Only this piece's teachers can comment."
  :lead             | _    | _    => "Only the composer or a teacher can do that."
}

// NOTES.md's table of who may do what. It's written out again so that it checks the one above.
pub spec fn allows(piece: Piece, user_id: Str, action: Action) -> Bool {
  composes = piece.composer_id == user_id
  teaches = any seat in piece.seats { seat.kind is :teacher and seat.holder_id == user_id }
  plays = any seat in piece.seats { seat.kind is :player and seat.holder_id == user_id }
  match action {
    :read => composes or teaches or plays
    :compose => composes
    :lead => composes or teaches
    :comment => teaches
  }
}

pub spec fn is_allowed(db: State, user_id: Str, piece_id: Str, action: Action) -> Bool {
  db.pieces.row(piece_id) is some(piece) and allows(piece, user_id, action)
}

// Lets the user at a piece if they may do `action` to it. A stranger gets the same answer whether
// or not the piece exists.
pub fn viewer(db: State, user: User, piece_id: Str, action: Action) -> Viewer {
  claim succeeds == is_allowed(db, user.id, piece_id, action)
  claim if succeeds {
    result.id == user.id and result.piece_id == piece_id and db.pieces.row(piece_id) == result.piece
  }

  piece = db.pieces.get(piece_id) else fail no_such_piece()
  found = Viewer { id: user.id, piece_id, piece }
  if not found.is_composer() and not found.piece.seats.any(seat => found.holds(seat)) {
    fail no_such_piece()
  }

  if found.refusal(action) is some(reason) { fail calls.forbidden(reason) }
  found
}

fn no_such_piece() -> calls.CallError {
  calls.not_found("That piece has been deleted, or you aren't part of it.")
}

// The pieces that the user belongs to, newest first.
pub fn piece_ids(db: State, user: User) -> List<Text> {
  db.pieces.all_with_key(it => it.person, user.id).reversed().keys()
}

pub fn Viewer.is_composer(self) -> Bool { @piece.composer_id == @id }
pub fn Viewer.holds(self, seat: Seat) -> Bool { seat.holder_id == @id }

pub fn Viewer.may(self, action: Action) -> Bool {
  claim action is :read or result == allows(@piece, @id, action)

  @refusal(action) is none
}

fn Viewer.refusal(self, action: Action) -> Str? {
  refusal(action, @is_composer(), is_teacher: @piece.has_teacher(@id))
}

// What they are in this piece, such as Composer and Cello.
pub fn Viewer.roles(self) -> List<Text> {
  var roles = @piece.seats.filter(seat => @holds(seat)).map(seat => Text(seat.name))
  if @is_composer() { roles.insert(0, "Composer") }
  roles
}

// ## Seats

// Returns the seat's position.
pub fn Viewer.find_seat(self, seat_id: Str) -> Size {
  @piece.seats.find_where(seat => seat.id == seat_id)
    else fail calls.not_found("That place has been removed from the ensemble.")
}

pub fn Viewer.find_own_seat(self, seat_id: Str) -> Size {
  position = @find_seat(seat_id)
  if not @holds(@piece.seats[position]) { fail calls.forbidden("That isn't your place.") }
  position
}

pub fn Viewer.email_of(self, seat: Seat) -> Email? {
  if @is_composer() { seat.email } else { none }
}

// ## Rehearsals
// Everyone who belongs to a piece may see these.

pub fn rehearsals(db: State, viewer: Viewer) -> List<(Text, Rehearsal)> {
  db.rehearsals.all().under(viewer.piece_id).map(row => (row.key().1, row.value()))
}

pub fn rehearsal(db: State, viewer: Viewer, id: Str) -> Rehearsal {
  db.rehearsals.get((viewer.piece_id, id))
    else fail calls.not_found("That rehearsal has been deleted.")
}

// ## Invitations
// `address` is the one that the user has shown to be theirs.

pub fn pieces_inviting(db: State, address: Email) -> List<(Text, Piece)> {
  db.pieces.all_with_key(it => it.invited, "{address}").to_list()
}

// Returns the piece, and the position of the seat that's offered.
pub fn invitation(db: State, address: Email?, piece_id: Str, seat_id: Str) -> (Piece, Size) {
  claim if succeeds {
    db.pieces.row(piece_id) == result.0
      and result.0.seats.get(result.1) is some(seat)
      and seat.id == seat_id
      and seat.holder_id is none
      and address is some(invited)
      and seat.email == invited
  }

  if address is some(own)
      and db.pieces.get(piece_id) is some(piece)
      and piece.seats.find_where(seat => seat.id == seat_id and seat.is_offered_to(own))
        is some(position) {
    return (piece, position)
  }

  fail calls.not_found("That invitation has been answered or withdrawn.")
}

// A piece's parts and teachers, and who has been asked to be each.
import calls { Edit, Seen }
import email { Email }
import unicode
import server/backend { Tx, User }
import ./access { Viewer }
import ./account
import ./rows { Piece }
import ./seating { Seat, SeatName }
import ./state { State }

pub type SeatKind = seating.SeatKind

const max_seats = 60

// Only the composer is sent an `email`.
pub data SeatDetails { name: SeatName, email: Email? = none }

// `person` is the holder's name.
pub data ShownSeat {
  key id: Text,
  kind: SeatKind,
  details: SeatDetails,
  person: Text?,
  is_offered: Bool,
  is_mine: Bool,
}

fn shown(db: State, viewer: Viewer, seat: Seat) -> ShownSeat {
  ShownSeat {
    id: seat.id,
    kind: seat.kind,
    details: SeatDetails { name: seat.name, email: viewer.email_of(seat) },
    person: seat.holder_id.map(id => account.name_of(db, id)),
    is_offered: seat.is_offered(),
    is_mine: viewer.holds(seat),
  }
}

export query list(user: User, db: State, piece_id: Text) -> List<ShownSeat> {
  claim succeeds == access.is_allowed(db, user.id, piece_id, :read)
  claim if succeeds and not access.is_allowed(db, user.id, piece_id, :compose) {
    every seat in result { seat.details.email is none }
  }

  viewer = access.viewer(db, user, piece_id, :read)
  viewer.piece.seats.map(seat => shown(db, viewer, seat))
}

// Returns the new seat's id.
export mutation add(
  user: User,
  edit db: State,
  edit tx: Tx,
  piece_id: Text,
  kind: SeatKind,
  details: SeatDetails,
) -> Text {
  var piece = copy access.viewer(db, user, piece_id, :compose).piece
  if piece.seats.size >= max_seats {
    fail calls.invalid("A piece can have up to {max_seats} parts and teachers.")
  }

  id = tx.new_id()
  added = offered(Seat { id, kind, name: details.name }, details.email, tx)
  check_name_is_free(piece.seats, added)
  piece.seats.push(added)
  db.pieces.put(piece_id, piece)
  id
}

// A new address takes the seat from whoever had it.
export mutation update(
  user: User,
  edit db: State,
  edit tx: Tx,
  piece_id: Text,
  id: Text,
  change: Edit<SeatDetails>,
) -> SeatDetails {
  viewer = access.viewer(db, user, piece_id, :compose)
  position = viewer.find_seat(id)
  var piece = copy viewer.piece, changed = copy viewer.piece.seats[position]
  details = change.over(SeatDetails { name: changed.name, email: changed.email })
  changed.name = details.name
  if details.email != changed.email { changed = offered(changed, details.email, tx) }
  check_name_is_free(piece.seats, changed)
  piece.seats[position] = changed
  db.pieces.put(piece_id, piece)
  details
}

// A composer who gives their own address needn't accept.
fn offered(seat: Seat, address: Email?, tx: Tx) -> Seat {
  is_own = address is not none and address == account.address_of(tx.members.get(tx.user_id))
  Seat { ..seat, email: address, holder_id: if is_own { tx.user_id } else { none } }
}

// A teacher picks whom to name by their part, so two parts mustn't look alike.
fn check_name_is_free(seats: [Seat], seat: Seat) {
  name = unicode.name_key(seat.name)
  others = seats.filter(other => other.id != seat.id and other.kind is :player)
  if seat.kind is :player and others.any(other => unicode.name_key(other.name) == name) {
    fail calls.invalid("There's already a part with that name. Try adding a number.", field: "name")
  }
}

export mutation remove(user: User, edit db: State, piece_id: Text, seen: Seen<ShownSeat>) {
  viewer = access.viewer(db, user, piece_id, :compose)
  id = seen.value.id
  seen.check_unchanged(shown(db, viewer, viewer.piece.seats[viewer.find_seat(id)]))
  var piece = copy viewer.piece
  piece.seats.retain(seat => seat.id != id)
  for edit section in piece.sections { section.parts.retain(part => part != id) }
  db.pieces.put(piece_id, piece)
}

// The seat stays, for the composer to offer to someone else.
export mutation leave(user: User, edit db: State, piece_id: Text, id: Text) {
  viewer = access.viewer(db, user, piece_id, :read)
  position = viewer.find_own_seat(id)
  var piece = copy viewer.piece
  piece.seats[position] = piece.seats[position].vacated()
  db.pieces.put(piece_id, piece)
}

// The parts that someone has chosen for a section or a comment, once each and in the ensemble's
// order. It refuses a choice that has a removed part in it.
pub fn chosen_parts(piece: Piece, ids: [Text]) -> List<Text> {
  parts = piece.parts_among(ids)
  if not ids.all(id => parts.has(id)) {
    fail calls.invalid("One of those parts has been removed from the ensemble.")
  }

  parts
}

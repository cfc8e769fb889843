// A place in a piece's ensemble, and the ways in which it may change hands.
import email { Email }

pub type SeatKind = player | teacher

pub type SeatName = Text
  where not it.is_blank() and it.char_count() <= 40, "Enter a name of up to 40 characters."

// `name` is a part, such as Cello, or a teacher's job, such as Conductor. The composer gives the
// `email` of whoever it's offered to, and that person becomes its holder by accepting.
pub data Seat {
  id: Text,
  kind: SeatKind,
  name: SeatName,
  email: Email? = none,
  holder_id: Text? = none,
}

pub fn Seat.is_offered(self) -> Bool { @email is not none and @holder_id is none }
pub fn Seat.is_offered_to(self, address: Email) -> Bool { @is_offered() and @email == address }

pub fn Seat.vacated(self) -> Seat { Seat { ..self, email: none, holder_id: none } }

// Whether this seat has become `after` just by `user_id` accepting, declining or leaving it.
pub fn Seat.is_own_move(self, after: Seat, user_id: Str) -> Bool {
  is_given_up = after == Seat { ..self, email: none, holder_id: none }
  if @is_offered() {
    return is_given_up or after == Seat { ..self, holder_id: user_id }
  }

  is_given_up and @holder_id == user_id
}

// Whether these are one seat with one holder, whatever it's called.
pub fn Seat.is_held_as(self, other: Seat) -> Bool {
  @id == other.id and @kind == other.kind and @holder_id == other.holder_id
}

// What the server saves, and the rules that it follows. Rows are held in memory, and each change is
// synced to a log on disk before the reply is sent.
import server/members
import server/saved_state
import server/store
import ../share/score { Section }
import ./roles { Role }
import ./seating { Seat }

// A form shows the message that follows each `where`.
pub type UserName = Text
  where not it.is_blank() and it.char_count() <= 100, "Enter a name of up to 100 characters."

pub type Title = Text
  where not it.is_blank() and it.char_count() <= 120, "Enter a title of up to 120 characters."

pub data Piece {
  title: Title,
  composer_id: Text,
  seats: List<Seat> = [],
  sections: List<Section> = [],
}

pub fn Piece.parts(self) -> List<Seat> { @seats.filter(seat => seat.kind is :player) }

pub fn Piece.has_teacher(self, user_id: Str) -> Bool {
  @seats.any(seat => seat.kind is :teacher and seat.holder_id == user_id)
}

pub data PieceIndexes { person: store.Index<Text>, invited: store.Index<Text> }

pub PieceIndexes is store.Indexes<Text, Piece> {
  fn add_keys(edit self, _id: Text, piece: Piece) {
    @person.add(piece.composer_id)
    for seat in piece.seats {
      if seat.holder_id is some(holder_id) {
        @person.add(holder_id)
      } else if seat.email is some(address) {
        @invited.add("{address}")
      }
    }
  }
}

pub type State {
  // By user id. Show these to others, and not email addresses.
  pub names: store.Table<Text, UserName> = store.Table(),
  pub pieces: store.Table<Text, Piece, store.InMemory, PieceIndexes> = store.Table(),
}

pub State is store.Tables

pub const database = saved_state.Database<State>.new()

// Users sign in with an email address that they've shown is theirs. Their session is in a cookie.
pub const store_options: saved_state.Options = saved_state.Options {
  members: members.Options {
    token_transport: :cookie,
    names: :confirmed_emails,
    // So that an admin who leaves can be removed by another.
    top_role: Role.admin.rank(),
  },
}

pub State is saved_state.Stored {
  keeps_members = true
  keeps_jobs = true
  staff_role = Role.staff.rank()  // The lowest rank for an export that takes `Staff`.

  // This runs after every change, whichever mutation, job or sign-up made it. If a rule is broken,
  // nothing is saved. state.tests breaks each one on purpose.
  fn rules(before: State, after: State, edit tx: saved_state.Tx) {
    State { names, pieces } = after

    only_own_name = names.all_changes(before.names, (member_id, _, _) => member_id == tx.user_id)
    tx.guard_rule(
      "only staff can set someone else's name",
      only_own_name or tx.role >= Role.staff.rank(),
    )

    only_own_pieces = pieces.all_changes(before.pieces, (_, old_piece, new_piece) => {
      may_change_piece(tx.user_id, old_piece, new_piece)
    })

    kept_pieces = tx.keeps_rule("only its composer changes a piece", only_own_pieces)
    proved require kept_pieces

    all_accepted = pieces.all_changes(before.pieces, (_, old_piece, new_piece) => {
      seats_nobody_else(tx.user_id, old_piece, new_piece)
    })

    kept_accepted = tx.keeps_rule("nobody is put in a piece without accepting", all_accepted)
    proved require kept_accepted
  }

  fn invariants(before: State, after: State, edit checks: saved_state.Checks) {
    State { pieces, .. } = after

    is_playable = pieces.all_new_values(
      before.pieces,
      piece => piece.sections,
      sections => score.problem(sections) is none,
    )
    checks.guard_rule("every score can be played", is_playable)
  }
}

// All that anyone but the composer can do to a piece is take or give up a seat.
fn may_change_piece(user_id: Str, before: Piece?, after: Piece?) -> Bool {
  was = before else return after?.composer_id == user_id
  now = after else return was.composer_id == user_id
  if was.composer_id == user_id { return now.composer_id == user_id }

  now == Piece { ..was, seats: now.seats }
    and now.seats.size == was.seats.size
    and every i in 0..was.seats.size {
      was.seats[i] == now.seats[i] or was.seats[i].is_own_move(now.seats[i], user_id)
    }
}

fn seats_nobody_else(user_id: Str, before: Piece?, after: Piece?) -> Bool {
  now = after else return true
  now.seats.all(seat => {
    if seat.holder_id is none or seat.holder_id == user_id { return true }
    before is some(was) and was.seats.any(earlier => earlier.is_held_as(seat))
  })
}

// Who may see and do what. Queries and mutations get their rows from these functions, and don't
// test the user themselves.
import calls
import server/backend { User }
import ./state { Piece, State }

// Someone who belongs to a piece. Only this module can make one, so an export can't skip the check.
pub check Viewer { pub readonly id: Text, pub readonly piece_id: Text, pub readonly piece: Piece }

// A stranger gets the same answer whether or not the piece exists.
pub fn viewer(db: State, user: User, piece_id: Str) -> Viewer {
  if db.pieces.get(piece_id) is some(piece) and piece.composer_id == user.id {
    return Viewer { id: user.id, piece_id, piece }
  }

  fail calls.not_found("That piece has been deleted, or you aren't part of it.")
}

// The pieces that the user belongs to, newest first.
pub fn piece_ids(db: State, user: User) -> List<Text> {
  db.pieces.all_with_key(it => it.person, user.id).reversed().keys()
}

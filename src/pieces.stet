// Starting a piece, and listing the pieces that someone belongs to.
import calls
import server/backend { Tx, User }
import ./access { Viewer }
import ./account
import ./state { Piece, State }

pub type Title = state.Title

const max_pieces = 200

pub data ListedPiece { key id: Text, title: Text, composer: Text }

export query list(user: User, db: State) -> List<ListedPiece> {
  access.piece_ids(db, user).map(id => listed(db, access.viewer(db, user, id, :read)))
}

fn listed(db: State, viewer: Viewer) -> ListedPiece {
  ListedPiece {
    id: viewer.piece_id,
    title: viewer.piece.title,
    composer: account.name_of(db, viewer.piece.composer_id),
  }
}

// Returns the new piece's id.
export mutation add(user: User, edit db: State, edit tx: Tx, title: Title) -> Text {
  if db.pieces.count_by(it => it.person, user.id) >= max_pieces {
    fail calls.invalid("You have {max_pieces} pieces. Delete or leave one to make room.")
  }

  id = tx.new_id()
  db.pieces.insert(id, Piece { title, composer_id: user.id })
  id
}

// Starting, listing, retitling and deleting pieces.
import calls { Edit, Seen }
import server/backend { Tx, User }
import ../share/score { Section }
import ./access { Viewer }
import ./account
import ./rows { Piece }
import ./state { State }

pub type Title = rows.Title

const max_pieces = 200

// `roles` has what the user is in it, such as Composer and Cello. `to_do` counts the comments that
// they have yet to tick off.
pub data ListedPiece { key id: Text, title: Text, composer: Text, roles: List<Text>, to_do: Int }

// `player` is the name of whoever plays it.
pub data Part { key id: Text, name: Text, player: Text?, is_mine: Bool }

pub data ShownPiece {
  key id: Text,
  title: Title,
  composer: Text,
  roles: List<Text>,
  parts: List<Part>,
  sections: List<Section>,
  may_compose: Bool,
  may_lead: Bool,
  may_comment: Bool,
}

export query list(user: User, db: State) -> List<ListedPiece> {
  claim if succeeds {
    every piece in result { access.is_allowed(db, user.id, piece.id, :read) }
  }

  access.piece_ids(db, user).map(id => listed(db, access.viewer(db, user, id, :read)))
}

fn listed(db: State, viewer: Viewer) -> ListedPiece {
  ListedPiece {
    id: viewer.piece_id,
    title: viewer.piece.title,
    composer: account.name_of(db, viewer.piece.composer_id),
    roles: viewer.roles(),
    to_do: to_do(db, viewer),
  }
}

fn to_do(db: State, viewer: Viewer) -> Int {
  if not viewer.piece.parts().any(seat => viewer.holds(seat)) { return 0 }
  access.rehearsals(db, viewer)
    .sum(((id, _)) => access.to_do(db, viewer, access.notebook(db, viewer, id)))
}

export query get(user: User, db: State, id: Text) -> ShownPiece {
  claim succeeds == access.is_allowed(db, user.id, id, :read)

  viewer = access.viewer(db, user, id, :read)
  ShownPiece {
    id,
    title: viewer.piece.title,
    composer: account.name_of(db, viewer.piece.composer_id),
    roles: viewer.roles(),
    parts: viewer.piece.parts().map(seat => Part {
      id: seat.id,
      name: seat.name,
      player: seat.holder_id.map(holder_id => account.name_of(db, holder_id)),
      is_mine: viewer.holds(seat),
    }),
    sections: viewer.piece.sections,
    may_compose: viewer.may(:compose),
    may_lead: viewer.may(:lead),
    may_comment: viewer.may(:comment),
  }
}

// Returns the new piece's id.
export mutation add(user: User, edit db: State, edit tx: Tx, title: Title) -> Text {
  check_has_room(db, user)
  id = tx.new_id()
  db.pieces.insert(id, Piece { title, composer_id: user.id })
  id
}

pub fn check_has_room(db: State, user: User) {
  if db.pieces.count_by(it => it.person, user.id) >= max_pieces {
    fail calls.invalid("You have {max_pieces} pieces. Delete or leave one to make room.")
  }
}

export mutation retitle(user: User, edit db: State, id: Text, change: Edit<Title>) -> Title {
  var piece = copy access.viewer(db, user, id, :compose).piece
  piece.title = change.over(piece.title)
  db.pieces.put(id, piece)
  piece.title
}

export mutation delete(user: User, edit db: State, id: Text, title: Seen<Title>) {
  title.check_unchanged(access.viewer(db, user, id, :compose).piece.title)
  db.remove_piece(id)
}

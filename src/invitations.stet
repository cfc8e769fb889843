// The seats that have been offered to someone's address, which they accept or decline.
import email { Email }
import server/backend { Tx, User }
import ./access
import ./account
import ./seating { SeatKind }
import ./state { database, State }

pub data Invitation {
  key seat_id: Text,
  key piece_id: Text,
  title: Text,
  composer: Text,
  kind: SeatKind,
  name: Text,
}

export query list(user: User) -> List<Invitation> {
  address = account.address_of(database.members().get(user.id)) else return []
  offers_to(database.state(), address)
}

fn offers_to(db: State, address: Email) -> List<Invitation> {
  access.pieces_inviting(db, address).flat_map(((piece_id, piece)) => {
    piece.seats.filter(seat => seat.is_offered_to(address)).map(seat => Invitation {
      seat_id: seat.id,
      piece_id,
      title: piece.title,
      composer: account.name_of(db, piece.composer_id),
      kind: seat.kind,
      name: seat.name,
    })
  })
}

pub type Answer = accept | decline

export mutation answer(
  user: User,
  edit db: State,
  edit tx: Tx,
  piece_id: Text,
  seat_id: Text,
  choice: Answer,
) {
  // An invitation is answered by whoever has the address that it's to, and by nobody else.
  claim succeeds
    == (account.address_of((old tx).members.get(user.id)) is some(own)
      and (old db).pieces.row(piece_id) is some(offering)
      and any seat in offering.seats {
        seat.id == seat_id and seat.email == own and seat.holder_id is none
      })

  address = account.address_of(tx.members.get(user.id))
  var (piece, position) = access.invitation(db, address, piece_id, seat_id)
  match choice {
    :accept => piece.seats[position].holder_id = user.id
    :decline => piece.seats[position] = piece.seats[position].vacated()
  }

  db.pieces.put(piece_id, piece)
}

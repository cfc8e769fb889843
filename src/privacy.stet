// Proofs that a reply doesn't give away what's hidden, even by a count or a refusal. Nothing calls
// this code. Each function calls the page's own queries, so add any new one that takes a piece.
import server/backend { User }
import ./comments
import ./ensemble
import ./pieces
import ./rehearsals
import ./rows { Tick }
import ./state { State }

type Outcome<T, E> = replied(T) | refused(E)

fn outcome<T, E>(query: fn() -> T fails E) -> Outcome<T, E> {
  :replied(query() catch reason { return :refused(reason) })
}

fn refusal<T, E>(query: fn() -> T fails E) -> E? {
  _ = query() catch reason { return reason }
  none
}

// Whatever a stranger asks about a piece, they're told just what they would be if it didn't exist.
pub fn stranger_learns_nothing(db: State, user: User, piece_id: Text, id: Text) -> ProofOnly<Bool>
    fails nothing {
  claim result

  if db.pieces.get(piece_id) is some(piece)
      and (piece.composer_id == user.id or piece.seats.any(seat => seat.holder_id == user.id)) {
    return proof_only(true)
  }

  usual = refusal(() => pieces.get(user, State {}, piece_id))
  of_piece = refusal(() => pieces.get(user, db, piece_id))
  of_ensemble = refusal(() => ensemble.list(user, db, piece_id))
  of_rehearsals = refusal(() => rehearsals.list(user, db, piece_id))
  of_rehearsal = refusal(() => rehearsals.get(user, db, piece_id, id))
  of_comments = refusal(() => comments.list(user, db, piece_id, id))
  proof_only(
    usual is not none
      and identical(of_piece, usual)
      and identical(of_ensemble, usual)
      and identical(of_rehearsals, usual)
      and identical(of_rehearsal, usual)
      and identical(of_comments, usual)
  )
}

type TickKey = (Text, Text, Text, Text)

// Making, changing or removing someone else's tick makes no difference to a player's comments.
pub fn comments_hide_a_tick(
  edit db: State,
  user: User,
  piece_id: Text,
  rehearsal_id: Text,
  key: TickKey,
  tick: Tick?,
) -> ProofOnly<Bool> fails nothing {
  claim result

  // This doesn't ask access.stet, or a mistake there would change the rule along with the code.
  if key.3 == user.id { return proof_only(true) }
  if db.pieces.get(key.0) is some(piece)
      and (piece.composer_id == user.id
        or piece.seats.any(seat => seat.kind is :teacher and seat.holder_id == user.id)) {
    return proof_only(true)
  }

  before = outcome(() => comments.list(user, db, piece_id, rehearsal_id))
  if tick is some(made) { db.ticks.put(key, made) } else { db.ticks.remove(key) }
  after = outcome(() => comments.list(user, db, piece_id, rehearsal_id))
  proof_only(identical(before, after))
}

// Nor does it to how many they're told that each rehearsal has left.
pub fn counts_hide_a_tick(
  edit db: State,
  user: User,
  piece_id: Text,
  key: TickKey,
  tick: Tick?,
) -> ProofOnly<Bool> fails nothing {
  claim result

  if key.3 == user.id { return proof_only(true) }
  before = outcome(() => rehearsals.list(user, db, piece_id))
  if tick is some(made) { db.ticks.put(key, made) } else { db.ticks.remove(key) }
  after = outcome(() => rehearsals.list(user, db, piece_id))
  proof_only(identical(before, after))
}

// The tests that `State.rules` and `State.invariants` make of each row that changes. A row is none
// before it's added, and after it's removed.
part of state

// All that anyone but the composer can do to a piece is take or give up a seat.
fn may_change_piece(user_id: Str, before: Piece?, after: Piece?) -> Bool {
  was = before else return after?.composer_id == user_id
  now = after else return was.composer_id == user_id
  if was.composer_id == user_id { return now.composer_id == user_id }

  now == Piece { ..was, seats: now.seats }
    and now.seats.size == was.seats.size
    and every i in 0..was.seats.size {
      was.seats[i] == now.seats[i] or was.seats[i].is_own_move(now.seats[i], user_id)
    }
}

fn seats_nobody_else(user_id: Str, before: Piece?, after: Piece?) -> Bool {
  now = after else return true
  now.seats.all(seat => {
    if seat.holder_id is none or seat.holder_id == user_id { return true }
    before is some(was) and was.seats.any(earlier => earlier.is_held_as(seat))
  })
}

fn may_change_rehearsal(
  user_id: Str,
  before: State,
  after: State,
  piece_id: Str,
  is_deleting: Bool,
) -> Bool {
  if is_deleting { return before.pieces.get(piece_id)?.composer_id == user_id }
  after.pieces.get(piece_id) is some(piece) and piece.is_led_by(user_id)
}

// A rehearsal's score and timing only change apart from the piece's score, and the only other score
// that it can get is the piece's.
fn is_moved_on_purpose(
  before: Rehearsal?,
  after: Rehearsal?,
  old_piece: Piece?,
  new_piece: Piece?,
) -> Bool {
  (some(was), some(now)) = (before, after) else return true
  if now.sections == was.sections and now.timing == was.timing { return true }
  old_piece?.sections == new_piece?.sections
    and (now.sections == was.sections or now.sections == new_piece?.sections)
}

fn may_change_comment(
  user_id: Str,
  piece: Piece?,
  before: Private<Comment>?,
  after: Private<Comment>?,
) -> Bool {
  piece?.has_teacher(user_id) == true
    and (before is none or before?.owner == user_id)
    and (after is none or after?.owner == user_id)
}

// New words or times get a higher revision. It never goes down, so an old tick can't match it
// later.
spec fn is_fair_revision(before: Comment?, after: Comment?, rehearsal: Rehearsal?) -> Bool {
  (some(was), some(now)) = (before, after) else return true
  (said, says) = (was.remark.value, now.remark.value)
  says_the_same =
    says.words == said.words and says.until == said.until and keeps_its_time(said, says, rehearsal)
  now.revision > was.revision or (now.revision == was.revision and says_the_same)
}

// It follows the takes just as it did, or else is fixed at the time that it had.
spec fn keeps_its_time(was: Remark, now: Remark, rehearsal: Rehearsal?) -> Bool {
  if now.after_stop is not none { return now.after_stop == was.after_stop }
  moment = was.after_stop else return now.at == was.at
  rehearsal is some(found) and now.at == moment.time(found.timing)
}

fn has_parents(before: State, after: State) -> Bool {
  State { pieces, rehearsals, comments, ticks, receipts, .. } = after
  rehearsals.all_changes(before.rehearsals, (key, _, row) => row is none or pieces.has(key.0))
    and comments.all_changes(before.comments, (key, _, row) => {
      row is none or rehearsals.has((key.0, key.1))
    })
    and ticks.all_changes(before.ticks, (key, _, row) => {
      row is none or comments.has((key.0, key.1, key.2))
    })
    and receipts.all_changes(before.receipts, (key, _, row) => {
      row is none or rehearsals.has((key.0, key.1))
    })
}

fn leaves_nothing(before: State, after: State) -> Bool {
  State { pieces, rehearsals, comments, ticks, receipts, .. } = after
  pieces.all_changes(before.pieces, (id, _, _) => pieces.has(id) or rehearsals.count_under(id) == 0)
    and rehearsals.all_changes(before.rehearsals, (key, _, _) => {
      rehearsals.has(key) or (comments.count_under(key) == 0 and receipts.count_under(key) == 0)
    })
    and comments.all_changes(before.comments, (key, _, _) => {
      comments.has(key) or ticks.count_under(key) == 0
    })
}

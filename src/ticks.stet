// Players ticking off their comments.
import calls
import server/backend { User }
import ./access
import ./rows { Tick, Version }
import ./state { State }

// `seen` is the version that the player was looking at.
export mutation set_done(
  user: User,
  edit db: State,
  comment_id: Text,
  piece_id: Text,
  rehearsal_id: Text,
  seen: Version,
  is_done: Bool,
) {
  spec own_key = (piece_id, rehearsal_id, comment_id, user.id)

  // Whoever gets a comment can untick it, and can tick it if they saw it as it's saved now.
  claim succeeds
    == ((old db).pieces.row(piece_id) is some(piece)
      and (old db).rehearsals.row((piece_id, rehearsal_id))?.music() is some(music)
      and (old db).comment(piece_id, rehearsal_id, comment_id) is some(saved)
      and access.is_for(piece, user.id, music, saved.remark)
      and (not is_done or seen == saved.version(music)))
  claim if succeeds {
    db.ticks.row(own_key)?.version == if is_done { some(seen) } else { none }
  }

  claim db.ticks.differs_only_at((old db).ticks, own_key)

  viewer = access.viewer(db, user, piece_id, :read)
  comment = access.received_comment(db, viewer, rehearsal_id, comment_id)
  key = (piece_id, rehearsal_id, comment_id, user.id)
  if not is_done { return db.ticks.remove(key) }
  if seen != comment.version {
    fail calls.invalid("That comment has just changed. Read it again before you tick it off.")
  }

  db.ticks.put(key, Tick { version: seen })
}

// Ticks off all that the player has left in a rehearsal, or else nothing. `seen` has the version of
// each comment on their checklist, by its id.
export mutation set_all_done(
  user: User,
  edit db: State,
  piece_id: Text,
  rehearsal_id: Text,
  seen: Map<Text, Version>,
) {
  viewer = access.viewer(db, user, piece_id, :read)
  book = access.notebook(db, viewer, rehearsal_id)
  left = book.comments.filter(
    comment => comment.is_received and not access.is_done(db, viewer, book, comment)
  )
  if left.any(comment => seen.get(comment.id) != comment.version) {
    fail calls.invalid("Your comments have just changed. Read them again before you tick them off.")
  }

  for comment in left {
    db.ticks.put((piece_id, rehearsal_id, comment.id, user.id), Tick { version: comment.version })
  }
}

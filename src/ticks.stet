// Players ticking off their comments.
import calls
import server/backend { User }
import ./access
import ./rows { Tick, Version }
import ./state { State }

// `seen` is the version that the player was looking at.
export mutation set_done(
  user: User,
  edit db: State,
  comment_id: Text,
  piece_id: Text,
  rehearsal_id: Text,
  seen: Version,
  is_done: Bool,
) {
  viewer = access.viewer(db, user, piece_id, :read)
  comment = access.received_comment(db, viewer, rehearsal_id, comment_id)
  key = (piece_id, rehearsal_id, comment_id, user.id)
  if not is_done { return db.ticks.remove(key) }
  if seen != comment.version {
    fail calls.invalid("That comment has just changed. Read it again before you tick it off.")
  }

  db.ticks.put(key, Tick { version: seen })
}

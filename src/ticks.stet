// Players ticking off their comments.
import calls
import server/backend { User }
import ../share/performance { Performance }
import ./access
import ./comments
import ./rows { Tick, Version }
import ./state { State }

// `seen` is the version that the player was looking at.
export mutation set_done(
  user: User,
  edit db: State,
  comment_id: Text,
  piece_id: Text,
  rehearsal_id: Text,
  seen: Version,
  is_done: Bool,
) {
  spec own_key = (piece_id, rehearsal_id, comment_id, user.id)

  // Whoever gets a comment can untick it, and can tick it if they saw it as it's saved now.
  claim succeeds
    == ((old db).pieces.row(piece_id) is some(piece)
      and (old db).rehearsals.row((piece_id, rehearsal_id))?.music() is some(music)
      and (old db).placed_comment(piece_id, rehearsal_id, comment_id, music) is some(saved)
      and access.is_for(piece, user.id, music, saved.remark)
      and (not is_done or seen == saved.version))
  claim if succeeds {
    db.ticks.row(own_key)?.version == if is_done { some(seen) } else { none }
  }

  claim db.ticks.differs_only_at((old db).ticks, own_key)

  viewer = access.viewer(db, user, piece_id, :read)
  comment = access.received_comment(db, viewer, rehearsal_id, comment_id)
  key = (piece_id, rehearsal_id, comment_id, user.id)
  if not is_done { return db.ticks.remove(key) }
  if seen != comment.version {
    fail calls.invalid("That comment has just changed. Read it again before you tick it off.")
  }

  db.ticks.put(key, Tick { version: seen })
}

// Ticks off all that the player has left in a rehearsal, or else nothing. `seen` has the version of
// each comment on their checklist, by its id.
export mutation set_all_done(
  user: User,
  edit db: State,
  piece_id: Text,
  rehearsal_id: Text,
  seen: Map<Text, Version>,
) {
  spec rehearsal = (old db).rehearsals.row((piece_id, rehearsal_id))

  // It's saved whole or not at all, and just when they've seen all that they have left.
  claim if fails { identical(db, old db) }
  claim succeeds
    == (access.is_allowed(old db, user.id, piece_id, :read)
      and rehearsal?.music() is some(music)
      and every id: Text {
        if (old db).placed_comment(piece_id, rehearsal_id, id, music)?.version is some(version)
            and is_to_do(old db, (piece_id, rehearsal_id, id, user.id), music, version) {
          seen.get(id) == version
        }
      })

  // Their list then has nothing to do.
  claim if succeeds and comments.list(user, db, piece_id, rehearsal_id) returns listed {
    every comment in listed { comment.is_done or not comment.is_received }
  }

  // All that it changes is their own ticks in this rehearsal, on comments that they get and saw.
  claim identical(db, State { ..old db, ticks: db.ticks })
  claim if succeeds and rehearsal?.music() is some(music) {
    every key: (Text, Text, Text, Text) {
      db.ticks.row(key) == (old db).ticks.row(key)
        or (key == (piece_id, rehearsal_id, key.2, user.id)
          and seen.get(key.2) is some(version)
          and is_to_do(old db, key, music, version)
          and db.ticks.row(key)?.version == version)
    }
  }

  viewer = access.viewer(db, user, piece_id, :read)
  book = access.notebook(db, viewer, rehearsal_id)
  left = book.comments.filter(
    comment => comment.is_received and not access.is_done(db, viewer, book, comment)
  )
  if left.any(comment => seen.get(comment.id) != comment.version) {
    fail calls.invalid("Your comments have just changed. Read them again before you tick them off.")
  }

  for done, comment in left {
    invariant identical(db, State { ..old db, ticks: db.ticks })
    invariant every ticked in left[..done] {
      db.ticks.row((piece_id, rehearsal_id, ticked.id, user.id))?.version == ticked.version
    }

    invariant every key: (Text, Text, Text, Text) {
      db.ticks.row(key) == (old db).ticks.row(key)
        or any ticked in left[..done] { key == (piece_id, rehearsal_id, ticked.id, user.id) }
    }

    db.ticks.put((piece_id, rehearsal_id, comment.id, user.id), Tick { version: comment.version })
  }
}

// The player in a tick's key gets its comment, and hasn't ticked this version.
spec fn is_to_do(
  db: State,
  key: (Text, Text, Text, Text),
  music: Performance,
  version: Version,
) -> Bool {
  db.pieces.row(key.0) is some(piece)
    and db.placed_comment(key.0, key.1, key.2, music) is some(saved)
    and access.is_for(piece, key.3, music, saved.remark)
    and db.ticks.row(key)?.version != version
}

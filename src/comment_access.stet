// Who may read a comment, and whose ticks they see.
part of access

// ## Comments

// `is_received` says that it reaches a part that the viewer plays.
pub data OpenComment {
  id: Text,
  author_id: Text,
  remark: Remark,
  version: Version,
  is_received: Bool,
}

// A rehearsal's music, and those of its comments that someone may read, in the score's order.
pub data Notebook { rehearsal_id: Text, music: Performance, comments: List<OpenComment> }

pub fn notebook(db: State, viewer: Viewer, rehearsal_id: Str) -> Notebook {
  spec saved = db.rehearsals.row((viewer.piece_id, rehearsal_id))
  claim succeeds == (saved is not none)
  claim if succeeds {
    result.rehearsal_id == rehearsal_id and saved?.music() == result.music
  }

  // It has each comment that the viewer may read, placed by that music, and no others.
  claim if succeeds {
    every id: Text {
      if db.placed_comment(viewer.piece_id, rehearsal_id, id, result.music) is some(inside)
          and may_read(viewer.piece, viewer.id, result.music, inside.remark) {
        any comment in result.comments { comment.id == id }
      }
    }
  }

  claim if succeeds {
    every comment in result.comments {
      db.comments.row((viewer.piece_id, rehearsal_id, comment.id)) is some(stored)
        and is_opened_from(comment, stored, viewer, result.music)
    }
  }

  claim if succeeds {
    has_each_once(result.comments) and is_in_practice_order(result.comments, result.music)
  }

  music = rehearsal(db, viewer, rehearsal_id).music()
  found = saved_comments(db, viewer.piece_id, rehearsal_id)
  Notebook { rehearsal_id, music, comments: open_in_order(viewer, music, found) }
}

data SavedComment { id: Text, stored: Private<Comment> }

fn saved_comments(db: State, piece_id: Str, rehearsal_id: Str) -> List<SavedComment> {
  claim every row in result {
    db.comments.row((piece_id, rehearsal_id, row.id)) == row.stored
  }

  claim every id: Text {
    if db.comments.row((piece_id, rehearsal_id, id)) is some(stored) {
      result.has(SavedComment { id, stored })
    }
  }

  claim every later in 0..result.size {
    every earlier in 0..later { result[earlier].id != result[later].id }
  }

  found = db.comments.all().under((piece_id, rehearsal_id)).to_list()
  prove every id: Text {
    if db.comments.row((piece_id, rehearsal_id, id)) is some(stored) {
      any row in found { row.0.2 == id and row.1 == stored }
    }
  }

  found.map(((key, stored)) => SavedComment { id: key.2, stored })
}

fn open_in_order(viewer: Viewer, music: Performance, found: [SavedComment]) -> List<OpenComment> {
  proved require every later in 0..found.size {
    every earlier in 0..later { found[earlier].id != found[later].id }
  }

  claim are_opened_from(result, found, viewer, music) and has_each_once(result)
  claim is_in_practice_order(result, music)

  var comments = List<OpenComment>()
  for done, row in found {
    invariant are_opened_from(comments, found[..done], viewer, music) and has_each_once(comments)

    if open(viewer, music, row.id, row.stored) is some(comment) { comments.push(comment) }
  }

  comments.sort_by(comment => delivery.practice_order(music, comment.remark))
  comments
}

fn readable_comment(db: State, viewer: Viewer, rehearsal_id: Str, id: Str) -> OpenComment {
  music = rehearsal(db, viewer, rehearsal_id).music()
  if db.comments.get((viewer.piece_id, rehearsal_id, id)) is some(stored)
      and open(viewer, music, id, stored) is some(found) {
    return found
  }

  fail calls.not_found("That comment has been deleted, or is no longer for you.")
}

pub fn own_comment(db: State, viewer: Viewer, rehearsal_id: Str, id: Str) -> OpenComment {
  claim if succeeds {
    db.rehearsals.row((viewer.piece_id, rehearsal_id)) is some(saved)
      and db.placed_comment(viewer.piece_id, rehearsal_id, id, saved.music()) is some(inside)
      and result.remark == inside.remark
      and result.version == inside.version
      and saved.music().timing == saved.timing
  }

  found = readable_comment(db, viewer, rehearsal_id, id)
  if not viewer.may_edit(found) { fail calls.forbidden("That's another teacher's comment.") }
  found
}

pub fn received_comment(db: State, viewer: Viewer, rehearsal_id: Str, id: Str) -> OpenComment {
  found = readable_comment(db, viewer, rehearsal_id, id)
  if not found.is_received {
    fail calls.forbidden("That comment isn't for a part that you play.")
  }

  found
}

pub fn Viewer.may_edit(self, comment: OpenComment) -> Bool {
  comment.author_id == @id and @may(:comment)
}

// Whether the remark reaches any of the parts that they play.
fn Viewer.gets(self, music: Performance, remark: Remark) -> Bool {
  @piece.seats.any(
    seat => seat.kind is :player and @holds(seat) and delivery.reaches(music, remark, seat.id)
  )
}

// This is the only way to look inside a saved comment (see main.stet).
pub fn open(viewer: Viewer, music: Performance, id: Str, stored: Private<Comment>) -> OpenComment? {
  // It's shown to the composer, the teachers and the players whom it reaches, and to nobody else.
  claim match result {
    some(comment) => comment.id == id and is_opened_from(comment, stored, viewer, music)
    none => state.placed(stored, music) is some(inside)
      and not may_read(viewer.piece, viewer.id, music, inside.remark)
  }

  saved = try stored.read(private_rows.read_as(stored.owner))
  remark = saved.remark.placed(music)
  is_received = viewer.gets(music, remark)
  if not is_received and not viewer.may(:lead) { return none }
  OpenComment { id, author_id: stored.owner, remark, version: saved.version(music), is_received }
}

// ## Ticks

// A part that a comment reaches, and whether its player has ticked it off.
pub data Reader { part_id: Text, is_done: Bool }

pub fn is_done(db: State, viewer: Viewer, book: Notebook, comment: OpenComment) -> Bool {
  // Only their own tick clears a comment for them, and only while it's as they saw it.
  spec own_tick = db.ticks.row((viewer.piece_id, book.rehearsal_id, comment.id, viewer.id))
  claim result == (comment.is_received and own_tick?.version == comment.version)

  comment.is_received and has_ticked(db, viewer, book, comment, viewer.id)
}

fn has_ticked(
  db: State,
  viewer: Viewer,
  book: Notebook,
  comment: OpenComment,
  player_id: Str,
) -> Bool {
  tick = db.ticks.get((viewer.piece_id, book.rehearsal_id, comment.id, player_id))
  tick?.version == comment.version
}

// How many of these comments the viewer has yet to tick off.
pub fn to_do(db: State, viewer: Viewer, book: Notebook) -> Size {
  claim result == book.comments.count(comment => {
    own_tick = db.ticks.row((viewer.piece_id, book.rehearsal_id, comment.id, viewer.id))
    comment.is_received and own_tick?.version != comment.version
  })

  book.comments.count(comment => comment.is_received and not is_done(db, viewer, book, comment))
}

// Players aren't told how the others are getting on.
pub fn readers(db: State, viewer: Viewer, book: Notebook, comment: OpenComment) -> List<Reader> {
  spec of_comment = (viewer.piece_id, book.rehearsal_id, comment.id)
  claim if allows(viewer.piece, viewer.id, :lead) {
    are_its_readers(
      result, db, viewer.piece, book.music, of_comment, comment.remark, comment.version,
    )
  } else {
    result.is_empty()
  }

  if not viewer.may(:lead) { return [] }
  viewer.piece.parts()
    .filter(seat => delivery.reaches(book.music, comment.remark, seat.id))
    .map(seat => Reader {
      part_id: seat.id,
      is_done: seat.holder_id is some(id) and has_ticked(db, viewer, book, comment, id),
    })
}

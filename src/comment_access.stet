// Who may read a comment, and whose ticks they see.
part of access

// ## Comments

// `is_received` says that it reaches a part that the viewer plays.
pub data OpenComment {
  id: Text,
  author_id: Text,
  remark: Remark,
  version: Version,
  is_received: Bool,
}

// A rehearsal's music, and those of its comments that someone may read, in performance order.
pub data Notebook { rehearsal_id: Text, music: Performance, comments: List<OpenComment> }

pub fn notebook(db: State, viewer: Viewer, rehearsal_id: Str) -> Notebook {
  claim if succeeds {
    every i in 1..result.comments.size {
      result.comments[i - 1].remark.at.tenths <= result.comments[i].remark.at.tenths
    }
  }

  music = rehearsal(db, viewer, rehearsal_id).music()
  var comments = db.comments.all()
    .under((viewer.piece_id, rehearsal_id))
    .to_list()
    .filter_map(((key, stored)) => open(viewer, music, key.2, stored))
  comments.sort_by(comment => comment.remark.at.tenths)
  Notebook { rehearsal_id, music, comments }
}

fn readable_comment(db: State, viewer: Viewer, rehearsal_id: Str, id: Str) -> OpenComment {
  music = rehearsal(db, viewer, rehearsal_id).music()
  if db.comments.get((viewer.piece_id, rehearsal_id, id)) is some(stored)
      and open(viewer, music, id, stored) is some(found) {
    return found
  }

  fail calls.not_found("That comment has been deleted, or is no longer for you.")
}

pub fn own_comment(db: State, viewer: Viewer, rehearsal_id: Str, id: Str) -> OpenComment {
  found = readable_comment(db, viewer, rehearsal_id, id)
  if not viewer.may_edit(found) { fail calls.forbidden("That's another teacher's comment.") }
  found
}

pub fn received_comment(db: State, viewer: Viewer, rehearsal_id: Str, id: Str) -> OpenComment {
  found = readable_comment(db, viewer, rehearsal_id, id)
  if not found.is_received {
    fail calls.forbidden("That comment isn't for a part that you play.")
  }

  found
}

pub fn Viewer.may_edit(self, comment: OpenComment) -> Bool {
  comment.author_id == @id and @may(:comment)
}

// Whether the remark reaches any of the parts that they play.
fn Viewer.gets(self, music: Performance, remark: Remark) -> Bool {
  @piece.seats.any(
    seat => seat.kind is :player and @holds(seat) and delivery.reaches(music, remark, seat.id)
  )
}

// This is the only way to look inside a saved comment (see main.stet).
pub fn open(viewer: Viewer, music: Performance, id: Str, stored: Private<Comment>) -> OpenComment? {
  // It's shown to the composer, the teachers and the players whom it reaches, and to nobody else.
  claim if stored.read(private_rows.read_as(stored.owner)) is some(inside) {
    spec is_reached = any seat in viewer.piece.seats {
      seat.kind is :player
        and seat.holder_id == viewer.id
        and delivery.reaches(music, inside.remark, seat.id)
    }

    spec leads = viewer.piece.composer_id == viewer.id
      or any seat in viewer.piece.seats { seat.kind is :teacher and seat.holder_id == viewer.id }

    match result {
      some(comment) => (is_reached or leads)
        and comment.is_received == is_reached
        and comment.remark == inside.remark
      none => not is_reached and not leads
    }
  }

  saved = try stored.read(private_rows.read_as(stored.owner))
  is_received = viewer.gets(music, saved.remark)
  if not is_received and not viewer.may(:lead) { return none }
  OpenComment {
    id,
    author_id: stored.owner,
    remark: saved.remark,
    version: saved.version(music),
    is_received,
  }
}

// ## Ticks

// A part that a comment reaches, and whether its player has ticked it off.
pub data Reader { part_id: Text, is_done: Bool }

pub fn is_done(db: State, viewer: Viewer, book: Notebook, comment: OpenComment) -> Bool {
  // Only their own tick clears a comment for them, and only while it's as they saw it.
  spec own_tick = db.ticks.row((viewer.piece_id, book.rehearsal_id, comment.id, viewer.id))
  claim result == (comment.is_received and own_tick?.version == comment.version)

  comment.is_received and has_ticked(db, viewer, book, comment, viewer.id)
}

fn has_ticked(
  db: State,
  viewer: Viewer,
  book: Notebook,
  comment: OpenComment,
  player_id: Str,
) -> Bool {
  tick = db.ticks.get((viewer.piece_id, book.rehearsal_id, comment.id, player_id))
  tick?.version == comment.version
}

// How many of these comments the viewer has yet to tick off.
pub fn to_do(db: State, viewer: Viewer, book: Notebook) -> Size {
  book.comments.count(comment => comment.is_received and not is_done(db, viewer, book, comment))
}

// Players aren't told how the others are getting on.
pub fn readers(db: State, viewer: Viewer, book: Notebook, comment: OpenComment) -> List<Reader> {
  if not viewer.may(:lead) { return [] }
  viewer.piece.parts()
    .filter(seat => delivery.reaches(book.music, comment.remark, seat.id))
    .map(seat => Reader {
      part_id: seat.id,
      is_done: seat.holder_id is some(id) and has_ticked(db, viewer, book, comment, id),
    })
}

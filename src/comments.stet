// What the teachers say about a rehearsal.
import calls { Edit, Seen }
import server/backend { Tx, User }
import server/private_rows { Private }
import ../share/delivery { Remark }
import ./access { OpenComment, Viewer }
import ./account
import ./rows { Comment, Piece }
import ./state { State }

const max_comments = 500

pub data ShownComment { key id: Text, author: Text, remark: Remark, may_edit: Bool }

// The comments that the user may read, in performance order.
export query list(user: User, db: State, piece_id: Text, rehearsal_id: Text) -> List<ShownComment> {
  viewer = access.viewer(db, user, piece_id, :read)
  access.notebook(db, viewer, rehearsal_id).comments.map(comment => shown(db, viewer, comment))
}

fn shown(db: State, viewer: Viewer, comment: OpenComment) -> ShownComment {
  ShownComment {
    id: comment.id,
    author: account.name_of(db, comment.author_id),
    remark: with_current_parts(viewer.piece, comment.remark),
    may_edit: viewer.may_edit(comment),
  }
}

// Returns the new comment's id.
export mutation add(
  user: User,
  edit db: State,
  edit tx: Tx,
  piece_id: Text,
  rehearsal_id: Text,
  remark: Remark,
) -> Text {
  viewer = access.viewer(db, user, piece_id, :comment)
  _ = access.rehearsal(db, viewer, rehearsal_id)
  if db.comments.count_under((piece_id, rehearsal_id)) >= max_comments {
    fail calls.invalid("A rehearsal can have up to {max_comments} comments.")
  }

  id = tx.new_id()
  comment = Comment { remark: checked(viewer.piece, remark) }
  db.comments.insert((piece_id, rehearsal_id, id), Private(user.id, comment))
  id
}

export mutation update(
  user: User,
  edit db: State,
  piece_id: Text,
  rehearsal_id: Text,
  id: Text,
  change: Edit<Remark>,
) -> Remark {
  viewer = access.viewer(db, user, piece_id, :comment)
  saved = access.own_comment(db, viewer, rehearsal_id, id)
  remark = checked(viewer.piece, change.over(with_current_parts(viewer.piece, saved.remark)))
  db.comments.put((piece_id, rehearsal_id, id), Private(user.id, Comment { remark }))
  remark
}

export mutation delete(
  user: User,
  edit db: State,
  piece_id: Text,
  rehearsal_id: Text,
  id: Text,
  seen: Seen<Remark>,
) {
  viewer = access.viewer(db, user, piece_id, :comment)
  saved = access.own_comment(db, viewer, rehearsal_id, id)
  seen.check_unchanged(with_current_parts(viewer.piece, saved.remark))
  db.remove_comment(piece_id, rehearsal_id, id)
}

// Names each part once, in the ensemble's order, and leaves out any that has been removed.
fn with_current_parts(piece: Piece, remark: Remark) -> Remark {
  Remark { ..remark, named: piece.part_ids().filter(part => remark.named.has(part)) }
}

fn checked(piece: Piece, remark: Remark) -> Remark {
  if remark.until is some(until) and until <= remark.at {
    fail calls.invalid("A passage has to end after it starts.", field: "until")
  }

  if not piece.has_parts(remark.named) {
    fail calls.invalid("One of those parts has been removed from the ensemble.")
  }

  with_current_parts(piece, remark)
}

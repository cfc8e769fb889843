// What the teachers say about a rehearsal.
import calls { Edit, Seen }
import server/backend { Tx, User }
import server/private_rows { Private }
import ../share/delivery
import ../share/elapsed { Elapsed }
import ../share/entries { EntryId }
import ../share/remarks { Remark, StoredRemark }
import ./access { Notebook, OpenComment, Reader, Viewer }
import ./account
import ./ensemble
import ./rows { Comment, Piece, Receipt, Version }
import ./state { State }

const max_comments = 500

// `is_received` and `is_done` are about the user as a player. Only those who lead get `readers`.
pub data ShownComment {
  key id: Text,
  author: Text,
  remark: Remark,
  version: Version,
  may_edit: Bool,
  is_received: Bool,
  is_done: Bool,
  readers: List<Reader>,
}

// The comments that the user may read, in the score's order.
export query list(user: User, db: State, piece_id: Text, rehearsal_id: Text) -> List<ShownComment> {
  spec rehearsal = db.rehearsals.row((piece_id, rehearsal_id))
  claim succeeds == (access.is_allowed(db, user.id, piece_id, :read) and rehearsal is not none)

  // A player gets every comment that reaches a part of theirs, and no others. Those who lead get
  // all.
  claim if succeeds
      and db.pieces.row(piece_id) is some(piece)
      and rehearsal?.music() is some(music) {
    every id: Text {
      result.any(comment => comment.id == id)
        == (db.placed_comment(piece_id, rehearsal_id, id, music) is some(saved)
          and access.may_read(piece, user.id, music, saved.remark))
    }
  }

  claim if succeeds
      and db.pieces.row(piece_id) is some(piece)
      and rehearsal?.music() is some(music) {
    every comment in result {
      db.placed_comment(piece_id, rehearsal_id, comment.id, music) is some(saved)
        and says_the_same(comment.remark, saved.remark)
        and comment.version == saved.version
        and comment.is_received == access.is_for(piece, user.id, music, saved.remark)
        and comment.is_done
          == (comment.is_received
            and db.ticks.row((piece_id, rehearsal_id, comment.id, user.id))?.version
              == comment.version)
    }
  }

  // Those who lead see whom each comment reaches and who has ticked it. A player sees none of that.
  claim if succeeds
      and db.pieces.row(piece_id) is some(piece)
      and rehearsal?.music() is some(music) {
    every comment in result {
      if not access.allows(piece, user.id, :lead) {
        comment.readers.is_empty()
      } else {
        db.placed_comment(piece_id, rehearsal_id, comment.id, music) is some(saved)
          and access.are_its_readers(
            comment.readers,
            db,
            piece,
            music,
            (piece_id, rehearsal_id, comment.id),
            saved.remark,
            comment.version,
          )
      }
    }
  }

  // Each comes once, in the order of the unfolded score.
  claim if succeeds and rehearsal?.music() is some(music) {
    every later in 0..result.size {
      every earlier in 0..later {
        result[earlier].id != result[later].id
          and delivery.may_come_before(music, result[earlier].remark, result[later].remark)
      }
    }
  }

  viewer = access.viewer(db, user, piece_id, :read)
  book = access.notebook(db, viewer, rehearsal_id)
  book.comments.map(comment => shown(db, viewer, book, comment))
}

spec fn says_the_same(a: Remark, b: Remark) -> Bool {
  a.words == b.words and a.at == b.at and a.until == b.until
}

fn shown(db: State, viewer: Viewer, book: Notebook, comment: OpenComment) -> ShownComment {
  ShownComment {
    id: comment.id,
    author: account.name_of(db, comment.author_id),
    remark: with_current_parts(viewer.piece, comment.remark),
    version: comment.version,
    may_edit: viewer.may_edit(comment),
    is_received: comment.is_received,
    is_done: access.is_done(db, viewer, book, comment),
    readers: access.readers(db, viewer, book, comment),
  }
}

// Returns the comment's id. An entry that's sent again, however much later, isn't saved again.
export mutation add(
  user: User,
  edit db: State,
  edit tx: Tx,
  piece_id: Text,
  rehearsal_id: Text,
  remark: Remark,
  entry_id: EntryId? = none,
) -> Text {
  spec earlier = receipt_for(old db, piece_id, rehearsal_id, user.id, entry_id)

  // A teacher's comment is saved as they gave it, and names just whom they named.
  claim if succeeds and earlier is none {
    is_saved_as(db.comment(piece_id, rehearsal_id, result), remark)
  }

  // A saved entry gets a receipt, and one that has a receipt never makes or changes a comment.
  claim if succeeds and entry_id is not none {
    receipt_for(db, piece_id, rehearsal_id, user.id, entry_id)?.comment_id == result
  }

  claim if earlier is not none { identical(db, old db) }

  viewer = access.viewer(db, user, piece_id, :comment)
  _ = access.rehearsal(db, viewer, rehearsal_id)
  if entry_id is some(entry)
      and db.receipts.get((piece_id, rehearsal_id, user.id, entry)) is some(receipt) {
    return receipt.comment_id else fail calls.invalid("That entry marked a take.")
  }

  if db.comments.count_under((piece_id, rehearsal_id)) >= max_comments {
    fail calls.invalid("A rehearsal can have up to {max_comments} comments.")
  }

  remarks.check_passage(remark)
  now = Remark { ..remark, named: ensemble.chosen_parts(viewer.piece, remark.named) }
  comment = Comment { remark: StoredRemark(remarks.fixed_if_timed(none, now)) }
  id = tx.new_id()
  db.comments.insert((piece_id, rehearsal_id, id), Private(user.id, comment))
  if entry_id is some(entry) {
    db.receipts.insert((piece_id, rehearsal_id, user.id, entry), Receipt { comment_id: id })
  }

  id
}

spec fn receipt_for(
  db: State,
  piece_id: Str,
  rehearsal_id: Str,
  teacher_id: Str,
  entry_id: EntryId?,
) -> Receipt? {
  db.receipts.row((piece_id, rehearsal_id, teacher_id, try entry_id))
}

// `shown_at` is the time that the teacher's screen had for it, if that may not be the server's.
export mutation update(
  user: User,
  edit db: State,
  piece_id: Text,
  rehearsal_id: Text,
  id: Text,
  change: Edit<Remark>,
  shown_at: Elapsed? = none,
) -> Remark {
  claim if succeeds { is_saved_as(db.comment(piece_id, rehearsal_id, id), result) }

  viewer = access.viewer(db, user, piece_id, :comment)
  saved = access.own_comment(db, viewer, rehearsal_id, id)
  was = with_current_parts(viewer.piece, saved.remark).shown_at(shown_at)
  var now = change.over(was)
  remarks.check_passage(now)
  now.named = ensemble.chosen_parts(viewer.piece, now.named)
  remark = remarks.fixed_if_timed(was, now)
  revision = saved.version.revision + if remarks.is_news(saved.remark, remark) { 1 } else { 0 }
  comment = Comment { remark: StoredRemark(remark), revision }
  db.comments.put((piece_id, rehearsal_id, id), Private(user.id, comment))
  remark
}

export mutation delete(
  user: User,
  edit db: State,
  piece_id: Text,
  rehearsal_id: Text,
  id: Text,
  seen: Seen<Remark>,
) {
  viewer = access.viewer(db, user, piece_id, :comment)
  saved = access.own_comment(db, viewer, rehearsal_id, id)
  seen.check_unchanged(with_current_parts(viewer.piece, saved.remark).shown_at(seen.value.at))
  db.remove_comment(piece_id, rehearsal_id, id)
}

spec fn is_saved_as(saved: Comment?, remark: Remark) -> Bool {
  saved?.remark.value is some(stored)
    and says_the_same(stored, remark)
    and stored.after_stop == (if remark.until is none { remark.after_stop } else { none })
    and every part: Text { stored.named.has(part) == remark.named.has(part) }
}

// A part that has been removed is no longer named.
fn with_current_parts(piece: Piece, remark: Remark) -> Remark {
  claim says_the_same(result, remark) and result.after_stop == remark.after_stop
  claim every part: Text {
    result.named.has(part) == (remark.named.has(part) and piece.part_ids().has(part))
  }

  Remark { ..remark, named: piece.parts_among(remark.named) }
}

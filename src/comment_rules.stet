// The terms of the claims about who reads a comment. None of this is built.
part of access

// The remark reaches a part that this person plays.
pub spec fn is_for(piece: Piece, user_id: Str, music: Performance, remark: Remark) -> Bool {
  any seat in piece.seats {
    seat.kind is :player and seat.holder_id == user_id and delivery.reaches(music, remark, seat.id)
  }
}

pub spec fn may_read(piece: Piece, user_id: Str, music: Performance, remark: Remark) -> Bool {
  allows(piece, user_id, :lead) or is_for(piece, user_id, music, remark)
}

// The viewer may read it, and it has its author, and the remark and version that the music gives
// it.
spec fn is_opened_from(
  comment: OpenComment,
  stored: Private<Comment>,
  viewer: Viewer,
  music: Performance,
) -> Bool {
  state.placed(stored, music) is some(inside)
    and may_read(viewer.piece, viewer.id, music, inside.remark)
    and comment.is_received == is_for(viewer.piece, viewer.id, music, inside.remark)
    and comment.author_id == stored.owner
    and comment.remark == inside.remark
    and comment.version == inside.version
}

// These are just the comments of `found` that the viewer may read.
spec fn are_opened_from(
  comments: [OpenComment],
  found: [SavedComment],
  viewer: Viewer,
  music: Performance,
) -> Bool {
  (every comment in comments {
    any row in found {
      row.id == comment.id and is_opened_from(comment, row.stored, viewer, music)
    }
  })
    and every row in found {
      if state.placed(row.stored, music) is some(inside)
          and may_read(viewer.piece, viewer.id, music, inside.remark) {
        any comment in comments { comment.id == row.id }
      }
    }
}

spec fn has_each_once(comments: [OpenComment]) -> Bool {
  every later in 0..comments.size {
    every earlier in 0..later { comments[earlier].id != comments[later].id }
  }
}

spec fn is_in_practice_order(comments: [OpenComment], music: Performance) -> Bool {
  every later in 0..comments.size {
    every earlier in 0..later {
      delivery.may_come_before(music, comments[earlier].remark, comments[later].remark)
    }
  }
}

// They're just the parts that the comment at `key` reaches. A part has done it just when whoever
// holds it now has ticked this version.
pub spec fn are_its_readers(
  listed: [Reader],
  db: State,
  piece: Piece,
  music: Performance,
  key: (Text, Text, Text),
  remark: Remark,
  version: Version,
) -> Bool {
  reached = piece.seats
    .filter(seat => seat.kind is :player)
    .filter(seat => delivery.reaches(music, remark, seat.id))
  listed.size == reached.size and every i, seat in reached {
    listed[i].part_id == seat.id
      and listed[i].is_done
        == (seat.holder_id is some(id)
          and db.ticks.row((key.0, key.1, key.2, id))?.version == version)
  }
}

// What the server saves, and the rules that it follows. Rows are held in memory, and each change is
// synced to a log on disk before the reply is sent.
part state_rules

import server/attachments
import server/members
import server/private_rows { Private }
import server/saved_state
import server/store
import ../share/performance { Performance }
import ../share/remarks { Remark }
import ../share/score
import ./roles { Role }
import ./rows { Comment, Piece, PieceIndexes, Receipt, Rehearsal, Tick, Version }

// A form shows the message that follows each `where`.
pub type UserName = Text
  where not it.is_blank() and it.char_count() <= 100, "Enter a name of up to 100 characters."

pub type State {
  // By user id. Show these to others, and not email addresses.
  pub names: store.Table<Text, UserName> = store.Table(),
  pub pieces: store.Table<Text, Piece, store.InMemory, PieceIndexes> = store.Table(),

  // Each of these keys begins with the key of the row that it belongs to. A comment is owned by its
  // author, and a tick's key ends with the id of the person who made it.
  pub rehearsals: store.Table<(Text, Text), Rehearsal> = store.Table(),
  pub comments: store.Table<(Text, Text, Text), Private<Comment>> = store.Table(),
  pub ticks: store.Table<(Text, Text, Text, Text), Tick> = store.Table(),

  // By piece, rehearsal and sender, and then the id that their page gave the entry.
  pub receipts: store.Table<(Text, Text, Text, Text), Receipt> = store.Table(),
}

pub State is store.Tables

// Claims may look inside a saved comment, since they never run.
spec fn contents(stored: Private<Comment>) -> Comment? {
  stored.read(private_rows.read_as(stored.owner))
}

pub spec fn State.comment(self, piece_id: Str, rehearsal_id: Str, id: Str) -> Comment? {
  contents(try @comments.row((piece_id, rehearsal_id, id)))
}

// A saved comment as a rehearsal's music places it, which is how its readers have it.
pub spec data PlacedComment { remark: Remark, version: Version }

pub spec fn placed(stored: Private<Comment>, music: Performance) -> PlacedComment? {
  comment = try contents(stored)
  PlacedComment { remark: comment.remark.placed(music), version: comment.version(music) }
}

pub spec fn State.placed_comment(
  self,
  piece_id: Str,
  rehearsal_id: Str,
  id: Str,
  music: Performance,
) -> PlacedComment? {
  placed(try @comments.row((piece_id, rehearsal_id, id)), music)
}

pub fn State.remove_comment(edit self, piece_id: Str, rehearsal_id: Str, id: Str) {
  _ = @ticks.remove_range(:under((piece_id, rehearsal_id, id)))
  @comments.remove((piece_id, rehearsal_id, id))
}

pub fn State.remove_rehearsal(edit self, piece_id: Str, id: Str) {
  _ = @ticks.remove_range(:under((piece_id, id)))
  _ = @comments.remove_range(:under((piece_id, id)))
  _ = @receipts.remove_range(:under((piece_id, id)))
  @rehearsals.remove((piece_id, id))
}

pub fn State.remove_piece(edit self, id: Str) {
  _ = @ticks.remove_range(:under(id))
  _ = @comments.remove_range(:under(id))
  _ = @receipts.remove_range(:under(id))
  _ = @rehearsals.remove_range(:under(id))
  @pieces.remove(id)
}

pub const database = saved_state.Database<State>.new()

// Users sign in with an email address that they've shown is theirs. Their session is in a cookie.
pub const store_options: saved_state.Options = saved_state.Options {
  members: members.Options {
    token_transport: :cookie,
    names: :confirmed_emails,
    // So that an admin who leaves can be removed by another.
    top_role: Role.admin.rank(),
  },
  // Anyone can join and upload recordings, so these keep them from filling the disk.
  files: attachments.Options {
    max_bytes_per_owner: 2_000_000_000,
    max_files_per_owner: 1_000,
    max_bytes_total: 50_000_000_000,
  },
}

pub State is saved_state.Stored {
  keeps_members = true
  keeps_jobs = true
  keeps_files = true
  staff_role = Role.staff.rank()  // The lowest rank for an export that takes `Staff`.

  // This runs after every change, whichever mutation, job or sign-up made it. If a rule is broken,
  // nothing is saved. state.tests breaks each one on purpose.
  fn rules(before: State, after: State, edit tx: saved_state.Tx) {
    State { names, pieces, rehearsals, comments, ticks, receipts } = after

    only_own_name = names.all_changes(before.names, (member_id, _, _) => member_id == tx.user_id)
    tx.guard_rule(
      "only staff can set someone else's name",
      only_own_name or tx.role >= Role.staff.rank(),
    )

    only_own_pieces = pieces.all_changes(before.pieces, (_, old_piece, new_piece) => {
      may_change_piece(tx.user_id, old_piece, new_piece)
    })

    kept_pieces = tx.keeps_rule("only its composer changes a piece", only_own_pieces)
    proved require kept_pieces

    all_accepted = pieces.all_changes(before.pieces, (_, old_piece, new_piece) => {
      seats_nobody_else(tx.user_id, old_piece, new_piece)
    })

    kept_accepted = tx.keeps_rule("nobody is put in a piece without accepting", all_accepted)
    proved require kept_accepted

    only_leaders = rehearsals.all_changes(before.rehearsals, ((piece_id, _), _, new_rehearsal) => {
      may_change_rehearsal(tx.user_id, before, after, piece_id, is_deleting: new_rehearsal is none)
    })

    kept_leaders = tx.keeps_rule(
      "only the composer or a teacher changes a rehearsal, and only the composer deletes one",
      only_leaders,
    )
    proved require kept_leaders

    stay_put = rehearsals.all_changes(before.rehearsals, ((piece_id, _), was, now) => {
      is_moved_on_purpose(was, now, before.pieces.get(piece_id), pieces.get(piece_id))
    })

    kept_put = tx.keeps_rule("editing the score doesn't move a rehearsal's bars", stay_put)
    proved require kept_put

    only_authors = comments.all_changes(before.comments, (key, old_row, new_row) => {
      is_swept_away = new_row is none and not rehearsals.has((key.0, key.1))
      is_swept_away or may_change_comment(tx.user_id, pieces.get(key.0), old_row, new_row)
    })

    kept_authors =
      tx.keeps_rule("a comment is only written, changed or deleted by its teacher", only_authors)
    proved require kept_authors

    // This has no guard, which would have to look inside the comments as the server runs.
    if not tx.skips_proof {
      proved require every key: (Text, Text, Text) {
        is_fair_revision(
          before.comment(key.0, key.1, key.2),
          after.comment(key.0, key.1, key.2),
          before.rehearsals.row((key.0, key.1)),
        )
      }
    }

    only_own_ticks = ticks.all_changes(before.ticks, (key, _, new_tick) => {
      key.3 == tx.user_id or (new_tick is none and not comments.has((key.0, key.1, key.2)))
    })

    kept_ticks = tx.keeps_rule("nobody ticks or unticks a comment for someone else", only_own_ticks)
    proved require kept_ticks

    receipts_last = receipts.all_changes(before.receipts, (key, was, now) => {
      if now is none {
        not rehearsals.has((key.0, key.1))
      } else {
        was is none and key.2 == tx.user_id
      }
    })

    kept_receipts =
      tx.keeps_rule("a receipt is its sender's, and lasts as long as its rehearsal", receipts_last)
    proved require kept_receipts
  }

  fn invariants(before: State, after: State, edit checks: saved_state.Checks) {
    State { pieces, rehearsals, .. } = after

    is_playable = pieces.all_new_values(
      before.pieces,
      piece => piece.sections,
      sections => score.problem(sections) is none,
    )
    checks.guard_rule("every score can be played", is_playable)

    is_timed =
      rehearsals.all_changes(before.rehearsals, (_, _, rehearsal) => rehearsal?.problem() is none)
    checks.guard_rule("a rehearsal's timing fits its score", is_timed)

    checks.guard_rule(
      "nothing outlives what it belongs to",
      has_parents(before, after) and leaves_nothing(before, after),
    )
  }
}

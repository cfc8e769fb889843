// The times that a piece was played, and how the score lines up with each one's clock.
import calls { Edit, Seen }
import time
import server/backend { Tx, User }
import ../share/entries { EntryId }
import ../share/presses { Press }
import ../share/score { Section }
import ../share/timing { Timing }
import ./access
import ./rows { Receipt, Rehearsal, Title }
import ./state { State }

const max_rehearsals = 200

pub data RehearsalDetails { title: Title, date: time.Date }

// `comments` counts those that the user may read, and `to_do` those that they have yet to tick off.
pub data ListedRehearsal { key id: Text, details: RehearsalDetails, comments: Int, to_do: Int }

// `sections` is the score as it was played.
pub data ShownRehearsal {
  key id: Text,
  details: RehearsalDetails,
  sections: List<Section>,
  timing: Timing,
  recording_id: Text?,
  recordings_added: Int,
}

fn details_of(rehearsal: Rehearsal) -> RehearsalDetails {
  RehearsalDetails { title: rehearsal.title, date: rehearsal.date }
}

// The latest come first.
export query list(user: User, db: State, piece_id: Text) -> List<ListedRehearsal> {
  claim if succeeds { access.is_allowed(db, user.id, piece_id, :read) }

  viewer = access.viewer(db, user, piece_id, :read)
  access.rehearsals(db, viewer)
    .sorted_by(((_, rehearsal)) => rehearsal.date)
    .reversed()
    .map(((id, rehearsal)) => {
      book = access.notebook(db, viewer, id)
      ListedRehearsal {
        id,
        details: details_of(rehearsal),
        comments: book.comments.size,
        to_do: access.to_do(db, viewer, book),
      }
    })
}

export query get(user: User, db: State, piece_id: Text, id: Text) -> ShownRehearsal {
  spec saved = db.rehearsals.row((piece_id, id))
  claim succeeds == (access.is_allowed(db, user.id, piece_id, :read) and saved is not none)

  // The page works out the bars from these, so they're what the server's deliveries go by.
  claim if succeeds {
    saved?.sections == result.sections and saved?.timing == result.timing
  }

  rehearsal = access.rehearsal(db, access.viewer(db, user, piece_id, :read), id)
  ShownRehearsal {
    id,
    details: details_of(rehearsal),
    sections: rehearsal.sections,
    timing: rehearsal.timing,
    recording_id: rehearsal.recording?.id,
    recordings_added: rehearsal.recordings_added,
  }
}

// Returns the new rehearsal's id.
export mutation add(
  user: User,
  edit db: State,
  edit tx: Tx,
  piece_id: Text,
  details: RehearsalDetails,
) -> Text {
  sections = copy access.viewer(db, user, piece_id, :lead).piece.sections
  if sections.is_empty() {
    fail calls.invalid("The composer has to enter the score first.")
  }

  if db.rehearsals.count_under(piece_id) >= max_rehearsals {
    fail calls.invalid("A piece can have up to {max_rehearsals} rehearsals.")
  }

  id = tx.new_id()
  db.rehearsals.insert((piece_id, id), Rehearsal {
    title: details.title,
    date: details.date,
    timing: timing.from_the_top(sections),
    sections,
  })

  id
}

export mutation update(
  user: User,
  edit db: State,
  piece_id: Text,
  id: Text,
  change: Edit<RehearsalDetails>,
) -> RehearsalDetails {
  saved = access.rehearsal(db, access.viewer(db, user, piece_id, :lead), id)
  details = change.over(details_of(saved))
  db.rehearsals.put((piece_id, id), Rehearsal { ..saved, title: details.title, date: details.date })
  details
}

// This can move comments to other bars and players.
export mutation retime(
  user: User,
  edit db: State,
  piece_id: Text,
  id: Text,
  change: Edit<Timing>,
) -> Timing {
  var rehearsal = access.rehearsal(db, access.viewer(db, user, piece_id, :lead), id)
  rehearsal.timing = change.over(rehearsal.timing).in_order()
  if rehearsal.problem() is some(reason) { fail calls.invalid(reason) }
  db.rehearsals.put((piece_id, id), rehearsal)
  rehearsal.timing
}

// Saves a press. An entry that's sent again, however much later, isn't saved again. Pages that are
// already open call this by its name and its parameters', which is why the press is `mark`.
export mutation mark_take(
  user: User,
  edit db: State,
  piece_id: Text,
  id: Text,
  mark: Press,
  entry_id: EntryId,
) {
  spec receipt_key = (piece_id, id, user.id, entry_id)
  spec is_new = (old db).receipts.row(receipt_key) is none
  claim if succeeds and is_new {
    (old db).rehearsals.row((piece_id, id)) is some(was)
      and presses.applied(was.sections, was.timing, mark) returns changed
      and db.rehearsals.row((piece_id, id))?.timing == changed
  }

  claim if succeeds { db.receipts.row(receipt_key) is not none }
  claim if not is_new { identical(db, old db) }

  var rehearsal = access.rehearsal(db, access.viewer(db, user, piece_id, :lead), id)
  if db.receipts.has((piece_id, id, user.id, entry_id)) { return }
  rehearsal.timing = presses.applied(rehearsal.sections, rehearsal.timing, mark) catch misfit {
    fail calls.invalid(misfit.reason)
  }

  db.rehearsals.put((piece_id, id), rehearsal)
  db.receipts.insert((piece_id, id, user.id, entry_id), Receipt { comment_id: none })
}

// For when the score that a rehearsal began with had a slip in it.
export mutation use_current_score(
  user: User,
  edit db: State,
  piece_id: Text,
  id: Text,
  current: Seen<List<Section>>,
) {
  viewer = access.viewer(db, user, piece_id, :lead)
  current.check_unchanged(viewer.piece.sections)
  var rehearsal = access.rehearsal(db, viewer, id)
  rehearsal.timing = rehearsal.timing.carried_over(rehearsal.sections, viewer.piece.sections)
  rehearsal.sections = copy viewer.piece.sections
  if rehearsal.problem() is some(reason) {
    fail calls.invalid("This rehearsal's timing doesn't fit the current score. {reason}")
  }

  db.rehearsals.put((piece_id, id), rehearsal)
}

// What the composer knows that they're deleting.
pub data Contents { details: RehearsalDetails, comments: Int }

export mutation delete(user: User, edit db: State, piece_id: Text, id: Text, seen: Seen<Contents>) {
  viewer = access.viewer(db, user, piece_id, :compose)
  details = details_of(access.rehearsal(db, viewer, id))
  seen.check_unchanged(Contents { details, comments: db.comments.count_under((piece_id, id)) })
  db.remove_rehearsal(piece_id, id)
}

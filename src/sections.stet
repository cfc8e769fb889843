// The composer's changes to the score.
import calls { Edit, Seen }
import server/backend { Tx, User }
import ../share/score { Section }
import ./access { Viewer }
import ./ensemble
import ./rows { Piece }
import ./state { State }

// Adds a section at the end, and returns its id.
export mutation add(
  user: User,
  edit db: State,
  edit tx: Tx,
  piece_id: Text,
  section: Section,
) -> Text {
  viewer = access.viewer(db, user, piece_id, :compose)
  id = tx.new_id()
  save(edit db, viewer, viewer.piece.sections + [tidied(viewer.piece, id, section)])
  id
}

export mutation update(
  user: User,
  edit db: State,
  piece_id: Text,
  id: Text,
  change: Edit<Section>,
) -> Section {
  viewer = access.viewer(db, user, piece_id, :compose)
  var sections = copy viewer.piece.sections
  position = find(sections, id)
  section = tidied(viewer.piece, id, change.over(sections[position]))
  sections[position] = section
  save(edit db, viewer, sections)
  section
}

export mutation remove(user: User, edit db: State, piece_id: Text, seen: Seen<Section>) {
  viewer = access.viewer(db, user, piece_id, :compose)
  var sections = copy viewer.piece.sections
  seen.check_unchanged(sections.remove(find(sections, seen.value.id)))
  save(edit db, viewer, sections)
}

// Puts a section just before another, or else last.
export mutation move(user: User, edit db: State, piece_id: Text, id: Text, before: Text?) {
  viewer = access.viewer(db, user, piece_id, :compose)
  var sections = copy viewer.piece.sections
  moved = sections.remove(find(sections, id))
  sections.insert(if before is some(next) { find(sections, next) } else { sections.size }, moved)
  save(edit db, viewer, sections)
}

fn find(sections: [Section], id: Str) -> Size {
  score.position_of(sections, id) else fail calls.not_found("That section has been removed.")
}

// Gives a section from the browser its real id, and leaves out a `back_through` with no `back_to`.
fn tidied(piece: Piece, id: Str, section: Section) -> Section {
  Section {
    ..section,
    id,
    parts: ensemble.chosen_parts(piece, section.parts),
    back_through: if section.back_to is none { none } else { section.back_through },
  }
}

fn save(edit db: State, viewer: Viewer, sections: [Section]) {
  if score.problem(sections) is some(reason) { fail calls.invalid(reason) }
  db.pieces.put(viewer.piece_id, Piece { ..viewer.piece, sections })
}

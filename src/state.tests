// These tests break each rule in `State.rules` on purpose. The mutations never do, so nothing else
// would notice if a rule were weakened or removed.
import email { Email }
import time
import ../share/elapsed { Elapsed }
import ../share/remarks { Remark, StoredRemark }
import ../share/score { Section }
import ./rows { Version }
import ./seating { Seat }

// Ann has composed Tides, which Tess teaches. Bo plays the flute, and Cy has been asked to play the
// cello.
fn tides() -> Piece {
  seats: List<Seat> = [
    Seat { id: "coach", kind: :teacher, name: "Coach", holder_id: "tess" },
    Seat { id: "flute", kind: :player, name: "Flute", holder_id: "bo" },
    Seat { id: "cello", kind: :player, name: "Cello", email: Email.read("cy@example.com") },
  ]
  Piece { title: "Tides", composer_id: "ann", seats, sections: [Section { name: "A", bars: 6 }] }
}

fn reading() -> Rehearsal {
  Rehearsal {
    title: "Reading",
    date: time.date(Moment.epoch()),
    sections: [Section { name: "A", bars: 4 }],
  }
}

fn comment_by(author_id: Str) -> Private<Comment> {
  remark = StoredRemark(Remark { at: Elapsed(0), words: "Sing out" })
  Private(author_id, Comment { remark })
}

const ticked = Tick { version: Version { revision: 1, first: none, last: none } }

fn tick_of(player_id: Str) -> (Text, Text, Text, Text) { ("tides", "monday", "sing", player_id) }

fn sample_state() -> State {
  var sample = State {}
  sample.pieces.insert("tides", tides())
  sample.rehearsals.insert(("tides", "monday"), reading())
  sample.comments.insert(("tides", "monday", "sing"), comment_by("tess"))
  sample.ticks.insert(tick_of("bo"), ticked)
  sample.receipts.insert(("tides", "monday", "tess", "first"), Receipt { comment_id: "sing" })
  sample
}

// Returns whether the rules let `user_id` make this edit to the sample.
fn is_allowed(user_id: Str, role: Int = 0, make_edit: fn(edit State)) -> Bool {
  before = sample_state()
  var after = copy before, tx = saved_state.fake_tx(user_id, Moment.epoch(), role)
  make_edit(edit after)
  saved_state.run_rules(before, after, edit tx)
  tx.broken_rule is none
}

fn may_edit_piece(user_id: Str, make_edit: fn(edit Piece)) -> Bool {
  is_allowed(user_id, current => { _ = current.pieces.update("tides", make_edit) })
}

test "only staff can set someone else's name" {
  expect is_allowed("ann", current => current.names.put("ann", "Ann"))
  expect not is_allowed("bo", current => current.names.put("ann", "Ann"))
  expect is_allowed("bo", Role.staff.rank(), current => current.names.put("ann", "Ann"))
}

fn tides_by(composer_id: Str) -> Piece { Piece { title: "Tides", composer_id } }

test "only its composer changes a piece" {
  expect is_allowed("ann", current => current.remove_piece("tides"))
  expect is_allowed("bo", current => current.pieces.put("new", tides_by("bo")))
  expect not is_allowed("bo", current => current.remove_piece("tides"))
  expect not is_allowed("bo", current => current.pieces.put("new", tides_by("ann")))
  expect not is_allowed(each("ann", "bo"), current => current.pieces.put("tides", tides_by("bo")))
}

test "a teacher or a player can't retitle a piece, or change another's seat" {
  expect may_edit_piece("ann", piece => piece.title = "Waves")
  expect not may_edit_piece(each("tess", "bo"), piece => piece.title = "Waves")
  expect not may_edit_piece("bo", piece => piece.seats[0].holder_id = none)
  expect not may_edit_piece("bo", piece => piece.seats[0].holder_id = "bo")
  expect not may_edit_piece("bo", piece => piece.seats[1].kind = :teacher)
  expect not may_edit_piece("bo", piece => piece.seats.truncate(2))
}

test "nobody is put in a piece without accepting" {
  expect may_edit_piece("cy", piece => piece.seats[2].holder_id = "cy")
  expect may_edit_piece(each("ann", "bo"), piece => piece.seats[1].holder_id = none)
  expect not may_edit_piece("ann", piece => piece.seats[2].holder_id = "cy")
  expect not may_edit_piece("ann", piece => piece.seats[1].kind = :teacher)
}

test "every score can be played" {
  section = Section { name: "A", bars: 4, repeats: 1 }
  expect may_edit_piece("ann", piece => piece.sections.push(section))
  expect not may_edit_piece("ann", piece => piece.sections.push(Section {
    ..section,
    ending_bars: 4,
  }))
}

test "only the composer or a teacher changes a rehearsal, and only the composer deletes one" {
  expect is_allowed(
    each("ann", "tess"),
    current => current.rehearsals.put(("tides", "new"), reading()),
  )
  expect not is_allowed(
    each("bo", "mal"),
    current => current.rehearsals.put(("tides", "new"), reading()),
  )
  expect is_allowed("ann", current => current.remove_rehearsal("tides", "monday"))
  expect not is_allowed("tess", current => current.remove_rehearsal("tides", "monday"))
}

fn revise(edit current: State, sections: List<Section>) {
  _ = current.pieces.update("tides", piece => piece.sections = sections)
}

fn edit_monday(edit current: State, make_edit: fn(edit Rehearsal)) {
  _ = current.rehearsals.update(("tides", "monday"), make_edit)
}

test "editing the score doesn't move a rehearsal's bars" {
  longer: List<Section> = [Section { name: "A", bars: 8 }]
  expect is_allowed("ann", current => revise(edit current, longer))
  expect is_allowed(
    "ann",
    current => edit_monday(edit current, it => it.sections = tides().sections),
  )
  expect is_allowed(
    "ann",
    current => edit_monday(edit current, it => it.timing.takes[0].end = Elapsed(600)),
  )
  expect not is_allowed("ann", current => edit_monday(edit current, it => it.sections = longer))
  expect not is_allowed("ann", current => {
    revise(edit current, longer)
    edit_monday(edit current, it => it.sections = longer)
  })

  expect not is_allowed("ann", current => {
    revise(edit current, longer)
    edit_monday(edit current, it => it.timing.takes[0].end = Elapsed(600))
  })
}

test "a rehearsal's timing fits its score" {
  unfit = Rehearsal { ..reading(), sections: [] }
  expect not is_allowed("ann", current => current.rehearsals.put(("tides", "new"), unfit))
}

test "nothing outlives what it belongs to" {
  expect not is_allowed("ann", current => current.pieces.remove("tides"))
  expect not is_allowed("tess", current => current.comments.remove(("tides", "monday", "sing")))
  expect not is_allowed(
    "bo",
    current => current.ticks.put(("tides", "monday", "gone", "bo"), ticked),
  )
  expect not is_allowed("ann", current => current.rehearsals.remove(("tides", "monday")))
  expect not is_allowed(
    "tess",
    current => current.comments.put(("tides", "never", "new"), comment_by("tess")),
  )
  expect not may_put_receipt("tess", ("tides", "never", "tess", "second"))
  expect not is_allowed("ann", current => {
    current.remove_comment("tides", "monday", "sing")
    current.rehearsals.remove(("tides", "monday"))
  })
}

fn may_comment(user_id: Str, id: Str, author_id: Str) -> Bool {
  is_allowed(
    user_id,
    current => current.comments.put(("tides", "monday", id), comment_by(author_id)),
  )
}

test "a comment is only written, changed or deleted by its teacher" {
  expect may_comment("tess", "new", author_id: "tess")
  expect not may_comment("tess", each("new", "sing"), author_id: "ann")
  expect not may_comment("ann", "new", author_id: each("ann", "tess"))
  expect not may_comment("bo", each("new", "sing"), author_id: "bo")
  expect is_allowed("tess", current => current.remove_comment("tides", "monday", "sing"))
  expect not is_allowed("ann", current => current.remove_comment("tides", "monday", "sing"))
}

test "nobody ticks or unticks a comment for someone else" {
  expect is_allowed("cy", current => current.ticks.put(tick_of("cy"), ticked))
  expect is_allowed("bo", current => current.ticks.remove(tick_of("bo")))
  expect not is_allowed(
    each("bo", "tess", "ann"),
    current => current.ticks.put(tick_of("cy"), ticked),
  )
  expect not is_allowed(each("cy", "tess", "ann"), current => current.ticks.remove(tick_of("bo")))
}

fn may_put_receipt(user_id: Str, key: (Text, Text, Text, Text)) -> Bool {
  is_allowed(user_id, current => current.receipts.put(key, Receipt { comment_id: "new" }))
}

test "a receipt is its sender's, and lasts as long as its rehearsal" {
  expect may_put_receipt("tess", ("tides", "monday", "tess", "second"))
  expect not may_put_receipt("ann", ("tides", "monday", "tess", "second"))
  expect not may_put_receipt("tess", ("tides", "monday", "tess", "first"))
  expect not is_allowed(
    "tess",
    current => current.receipts.remove(("tides", "monday", "tess", "first")),
  )
  expect is_allowed("ann", current => current.remove_rehearsal("tides", "monday"))
}

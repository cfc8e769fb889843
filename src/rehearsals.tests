import server/scenarios
import ../share/elapsed { Elapsed }
import ../share/timing { Landmark }
import ./main { play }
import ./trio { Trio, on_day }
import ./pieces

with scenarios

test "rehearsals are listed latest first, whether they're past or to come" {
  play(() => {
    trio = Trio()
    for (title, date) in [
      ("Old", "2026-12-01"), ("Next", "2027-06-01"), ("Old again", "2026-12-01"),
    ] {
      _ = trio.tess.send(Server.rehearsals.add(trio.piece, on_day(title, date)))
    }

    expect trio.flo.send(Server.rehearsals.list(trio.piece)).map(it => it.details.title)
      == ["Next", "Old again", "Old"]
  })
}

test "a piece with no score can't be rehearsed" {
  play(() => {
    ann = Trio().ann
    empty = ann.send(Server.pieces.add("Sketch"))
    expect ann.send(Server.rehearsals.add(empty, on_day("First", "2027-03-01"))) fails e
      and e.message == "The composer has to enter the score first."
  })
}

test "a rehearsal keeps its score until someone chooses the current one, as they saw it" {
  play(() => {
    trio = Trio()
    (id, original) = (trio.rehearse(), trio.sections())
    trio.revise(0, section => section.bars = 8)
    expect trio.flo.send(Server.rehearsals.get(trio.piece, id)).sections == original
    expect trio.tess.send(
      Server.rehearsals.use_current_score(trio.piece, id, Seen.of(original))
    ) fails e and e.code == "changed_elsewhere"
    trio.tess.send(Server.rehearsals.use_current_score(trio.piece, id, Seen.of(trio.sections())))
    expect trio.flo.send(Server.rehearsals.get(trio.piece, id)).sections[0].bars == 8
  })
}

test "a rehearsal's timing and its score always fit each other" {
  play(() => {
    trio = Trio()
    id = trio.rehearse()
    expect trio.retime(id, Timing { start: Landmark { bar: 8, pass: 2 } }) fails e
      and e.message == "Bar 8 is only played once."
    trio.retime(id, Timing { start: Landmark { bar: 5, pass: 2, at: Elapsed(30) } })
    trio.revise(0, section => section.bars = 8)
    adopting = Server.rehearsals.use_current_score(trio.piece, id, Seen.of(trio.sections()))
    expect trio.ann.send(adopting) fails e and e.message.contains("Bar 5 is only played once.")
  })
}

test "a player can't change a rehearsal, and only the composer deletes one" {
  play(() => {
    trio = Trio()
    (piece, id, flo) = (trio.piece, trio.rehearse(), trio.flo)
    details = flo.send(Server.rehearsals.get(piece, id)).details
    expect flo.send(Server.rehearsals.add(piece, details)) fails e
      and e.message == "Only the composer or a teacher can do that."
    expect flo.send(Server.rehearsals.update(piece, id, Edit.of(details, details))) fails e
      and e.kind is :forbidden
    expect flo.send(Server.rehearsals.retime(piece, id, Edit.of(Timing {}, Timing {}))) fails e
      and e.kind is :forbidden
    expect flo.send(
      Server.rehearsals.use_current_score(piece, id, Seen.of(trio.sections()))
    ) fails e and e.kind is :forbidden

    deleting = Server.rehearsals.delete(piece, id, Seen.of(details))
    expect trio.tess.send(deleting) fails e and e.kind is :forbidden
    trio.ann.send(deleting)
    expect flo.send(Server.rehearsals.get(piece, id)) fails e
      and e.message == "That rehearsal has been deleted."
  })
}

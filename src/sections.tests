import server/scenarios
import ./main { play }
import ./trio { Trio }
import ./ensemble

with scenarios

test "the composer reorders and removes sections" {
  play(() => {
    trio = Trio()
    [opening, dance, lament] = trio.sections() else panic("there are three")
    trio.ann.send(Server.sections.move(trio.piece, lament.id, dance.id))
    trio.ann.send(Server.sections.move(trio.piece, opening.id, none))
    expect trio.sections().map(section => section.name) == ["Lament", "Dance", "Opening"]
    trio.ann.send(Server.sections.remove(trio.piece, Seen.of(dance)))
    expect trio.sections().map(section => section.name) == ["Lament", "Opening"]
  })
}

test "a section that a D.C. goes back to can't be removed, or moved after it" {
  play(() => {
    trio = Trio()
    opening = copy trio.sections()[0]
    trio.revise(2, section => section.back_to = opening.id)
    expect trio.ann.send(Server.sections.remove(trio.piece, Seen.of(opening))) fails e
      and e.message.contains("that “Lament” goes back to")
    expect trio.ann.send(Server.sections.move(trio.piece, opening.id, none)) fails e
      and e.message.contains("that “Lament” goes back to")
  })
}

test "a screen that's out of date can't overwrite or remove a section" {
  play(() => {
    trio = Trio()
    was = copy trio.sections()[0]
    trio.revise(0, section => section.tempo = 60)
    change = Edit.of(was, Section { ..was, tempo: 90 })
    expect trio.ann.send(Server.sections.update(trio.piece, was.id, change)) fails _
    expect trio.ann.send(Server.sections.remove(trio.piece, Seen.of(was))) fails e
      and e.code == "changed_elsewhere"
    expect trio.sections()[0].tempo == 60
  })
}

test "a part that's removed leaves the score, and can't be put back in it" {
  play(() => {
    trio = Trio()
    cello = copy trio.ann.send(Server.ensemble.list(trio.piece))[2]
    trio.ann.send(Server.ensemble.remove(trio.piece, Seen.of(cello)))
    expect trio.sections().map(section => section.parts)
      == [[trio.flute], [trio.flute], [trio.piano]]
    expect trio.revise(0, section => section.parts.push(trio.cello)) fails e
      and e.message.contains("removed from the ensemble")
  })
}

test "neither a teacher nor a player can change the score" {
  play(() => {
    trio = Trio()
    (piece, first) = (trio.piece, copy trio.sections()[0])
    for person in [copy trio.tess, copy trio.flo] {
      expect person.send(Server.sections.add(piece, first)) fails e and e.kind is :forbidden
      expect person.send(Server.sections.update(piece, first.id, Edit.of(first, first))) fails e
        and e.kind is :forbidden
      expect person.send(Server.sections.move(piece, first.id, none)) fails e
        and e.kind is :forbidden
      expect person.send(Server.sections.remove(piece, Seen.of(first))) fails e
        and e.kind is :forbidden
    }
  })
}

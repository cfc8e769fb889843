import test_tabs { css }
import server/scenarios
import ../share/elapsed { Elapsed }
import ../share/timing { Landmark, Take, one_take }
import ./main { play }
import ./trio { Trio, on_day }
import ./pieces

with scenarios

test "rehearsals are listed latest first, whether they're past or to come" {
  play(() => {
    trio = Trio()
    for (title, date) in [
      ("Old", "2026-12-01"), ("Next", "2027-06-01"), ("Old again", "2026-12-01"),
    ] {
      _ = trio.tess.send(Server.rehearsals.add(trio.piece, on_day(title, date)))
    }

    expect trio.flo.send(Server.rehearsals.list(trio.piece)).map(it => it.details.title)
      == ["Next", "Old again", "Old"]
  })
}

test "a piece with no score can't be rehearsed" {
  play(() => {
    ann = Trio().ann
    empty = ann.send(Server.pieces.add("Sketch"))
    expect ann.send(Server.rehearsals.add(empty, on_day("First", "2027-03-01"))) fails e
      and e.message == "The composer has to enter the score first."
  })
}

test "a rehearsal keeps its score until someone chooses the current one, as they saw it" {
  play(() => {
    trio = Trio()
    (id, original) = (trio.rehearse(), trio.sections())
    trio.revise(0, section => section.bars = 8)
    expect trio.flo.send(Server.rehearsals.get(trio.piece, id)).sections == original
    expect trio.tess.send(
      Server.rehearsals.use_current_score(trio.piece, id, Seen.of(original))
    ) fails e and e.code == "changed_elsewhere"
    trio.tess.send(Server.rehearsals.use_current_score(trio.piece, id, Seen.of(trio.sections())))
    expect trio.flo.send(Server.rehearsals.get(trio.piece, id)).sections[0].bars == 8
  })
}

test "a rehearsal's timing and its score always fit each other" {
  play(() => {
    trio = Trio()
    id = trio.rehearse()
    expect trio.retime(id, one_take(Take {
      start: Landmark { bar: 8, pass: 2, at: Elapsed(0) },
    })) fails e and e.message == "Bar 8 is only played once."

    trio.retime(id, one_take(Take { start: Landmark { bar: 5, pass: 2, at: Elapsed(30) } }))
    trio.revise(0, section => section.bars = 8)
    adopting = Server.rehearsals.use_current_score(trio.piece, id, Seen.of(trio.sections()))
    expect trio.ann.send(adopting) fails e and e.message.contains("Bar 5 is only played once.")
  })
}

test "whoever asks for a deleted rehearsal is told that it has gone" {
  play(() => {
    trio = Trio()
    (piece, id) = (trio.piece, trio.rehearse())
    details = trio.flo.send(Server.rehearsals.get(piece, id)).details
    trio.ann.send(Server.rehearsals.delete(piece, id, Seen.of(Contents { details, comments: 0 })))
    expect trio.flo.send(Server.rehearsals.get(piece, id)) fails e
      and e.message == "That rehearsal has been deleted."
  })
}

// ## Through the page

test "a teacher adds a rehearsal, and lines up its timing" with test_tabs {
  play(() => {
    trio = Trio()
    tab = trio.tess.open_tab("/pieces/{trio.piece}")
    tab.click("New rehearsal")
    expect tab.value("Title") == "Rehearsal 1" and tab.value("Date") == "2027-03-01"
    tab.click("Add")
    expect tab.is_visible("Music from 0:00 to 0:26.5")

    tab.click("Timing")
    tab.type("Start: at", "0:10")
    tab.click("Add a landmark")
    tab.type("Landmark 1: bar", "5")
    tab.type("Landmark 1: time through", "3")
    tab.type("Landmark 1: at", "0:38")
    tab.click("Save")
    expect tab.is_visible("Bar 5 is only played 2 times.")
    tab.type("Landmark 1: time through", "2")
    tab.click("Save")
    expect tab.texts(css(".times span")) == ["0:10", "0:26", "0:38", "0:42.5"]
    expect tab.is_visible("Music from 0:10 to 0:50.5")
  })
}

test "everyone is told of a changed score, which the composer then uses" with test_tabs {
  play(() => {
    trio = Trio()
    address = "/pieces/{trio.piece}/rehearsals/{trio.rehearse()}"
    trio.revise(0, section => section.tempo = 60)
    (flo, ann) = (trio.flo.open_tab(address), trio.ann.open_tab(address))
    expect flo.has_text(css("main"), "The score has changed since.")
    expect not flo.is_visible("Use the current score") and not flo.is_visible("Timing")
    expect ann.is_visible("Music from 0:00 to 0:26.5")
    ann.click("Use the current score")
    ann.click("Use it")
    expect ann.is_visible("Music from 0:00 to 0:34.5")
    expect not ann.has_text(css("main"), "The score has changed since.")
  })
}

test "the composer renames a rehearsal, and then deletes it" with test_tabs {
  play(() => {
    trio = Trio()
    tab = trio.ann.open_tab("/pieces/{trio.piece}/rehearsals/{trio.rehearse()}")
    tab.click("More for this rehearsal")
    tab.click("Change the title or date")
    tab.type("Title", "Dress")
    tab.click("Save")
    tab.click("Rehearsals")
    tab.click("Dress")
    tab.click("More for this rehearsal")
    tab.click("Delete the rehearsal")
    tab.click("Delete")
    expect tab.is_visible("No rehearsals yet")
  })
}

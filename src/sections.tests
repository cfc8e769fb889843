import test_tabs { css }
import server/scenarios
import ./main { play }
import ./trio { Trio }
import ./ensemble

with scenarios

test "the composer reorders and removes sections" {
  play(() => {
    trio = Trio()
    [opening, dance, lament] = trio.sections() else panic("there are three")
    trio.ann.send(Server.sections.move(trio.piece, lament.id, dance.id))
    trio.ann.send(Server.sections.move(trio.piece, opening.id, none))
    expect trio.sections().map(section => section.name) == ["Lament", "Dance", "Opening"]
    trio.ann.send(Server.sections.remove(trio.piece, Seen.of(dance)))
    expect trio.sections().map(section => section.name) == ["Lament", "Opening"]
  })
}

test "a section that a D.C. goes back to can't be removed, or moved after it" {
  play(() => {
    trio = Trio()
    opening = copy trio.sections()[0]
    trio.revise(2, section => section.back_to = opening.id)
    expect trio.ann.send(Server.sections.remove(trio.piece, Seen.of(opening))) fails e
      and e.message.contains("that “Lament” goes back to")
    expect trio.ann.send(Server.sections.move(trio.piece, opening.id, none)) fails e
      and e.message.contains("that “Lament” goes back to")
  })
}

test "a screen that's out of date can't overwrite or remove a section" {
  play(() => {
    trio = Trio()
    was = copy trio.sections()[0]
    trio.revise(0, section => section.tempo = 60)
    change = Edit.of(was, Section { ..was, tempo: 90 })
    expect trio.ann.send(Server.sections.update(trio.piece, was.id, change)) fails _
    expect trio.ann.send(Server.sections.remove(trio.piece, Seen.of(was))) fails e
      and e.code == "changed_elsewhere"
    expect trio.sections()[0].tempo == 60
  })
}

test "a part that's removed leaves the score, and can't be put back in it" {
  play(() => {
    trio = Trio()
    cello = copy trio.ann.send(Server.ensemble.list(trio.piece))[2]
    trio.ann.send(Server.ensemble.remove(trio.piece, Seen.of(cello)))
    expect trio.sections().map(section => section.parts)
      == [[trio.flute], [trio.flute], [trio.piano]]
    expect trio.revise(0, section => section.parts.push(trio.cello)) fails e
      and e.message.contains("removed from the ensemble")
  })
}

// ## Through the page

test "a player reads each section's bars, pulse, repeats and players" with test_tabs {
  play(() => {
    trio = Trio()
    tab = trio.flo.open_tab("/pieces/{trio.piece}/score")
    expect tab.texts(css(".summary .bars")) == ["Bars 1–4", "Bars 5–8", "Bars 9–10"]
    expect tab.texts(css(".pulse"))[1] == "3 beats a bar, 120 a minute"
    expect tab.texts(css(".route"))[1] == "Played twice, with a 1-bar first ending"
    expect tab.texts(css(".playing")) == ["Flute", "Flute, Cello", "Cello, Piano"]
    expect not tab.is_visible("Add a section") and not tab.is_visible("Edit Dance")
  })
}

test "the composer adds a section with a D.C., is told of a slip, and edits it" with test_tabs {
  play(() => {
    trio = Trio()
    tab = trio.ann.open_tab("/pieces/{trio.piece}/score")
    tab.click("Add a section")
    expect tab.value("Name") == "D" and tab.value("Beats a minute") == "60"
    tab.type("Bars", "0")
    tab.click("Add")
    expect tab.is_visible("Enter from 1 to 999 bars.")
    tab.type("Bars", "3")
    tab.click("Cello")
    tab.type("Then", "Go back to Opening")
    tab.type("And play to the end of", "Dance")
    tab.click("Add")
    expect tab.texts(css(".summary .bars"))[3] == "Bars 11–13"
    expect tab.texts(css(".route"))[3] == "Played once, then Opening to Dance again"
    expect tab.texts(css(".playing"))[3] == "Piano"

    tab.click("Edit D")
    tab.type("Then", "Go on")
    tab.type("Played", "3 times")
    tab.click("Save")
    expect tab.texts(css(".route"))[3] == "Played 3 times"

    tab.click("Remove Opening")
    tab.click("Remove")
    expect tab.texts(css(".summary .bars")) == ["Bars 1–4", "Bars 5–6", "Bars 7–9"]
  })
}

test "the composer moves a section with the keys, and the bars are renumbered" with test_tabs {
  play(() => {
    trio = Trio()
    tab = trio.ann.open_tab("/pieces/{trio.piece}/score")
    tab.click("Move Lament")
    tab.press("up")
    tab.press("enter")
    expect tab.texts(css(".summary h3")) == ["Opening", "Lament", "Dance"]
    expect tab.texts(css(".summary .bars")) == ["Bars 1–4", "Bars 5–6", "Bars 7–10"]
  })
}

test "the map draws each pass, and each player where they play" with test_tabs {
  play(() => {
    trio = Trio()
    tab = trio.cy.open_tab("/pieces/{trio.piece}/score")
    expect tab.texts(css(".length")) == ["10 bars as written, 13 as played, lasting 0:26.5"]
    expect tab.texts(css(".passage strong")) == ["Opening", "Dance", "Dance", "Lament"]
    expect tab.texts(css(".passage small")) == ["1–4", "5–8, 1st", "5–7, 2nd", "9–10"]
    expect tab.count(css(".plays")) == 7 and tab.count(css(".lane.mine .plays")) == 3

    // The cello comes in after 8 of the 26.5 seconds.
    (lane, entry) =
      (tab.bounding_box(css(".lane.mine")), tab.bounding_box(css(".lane.mine .plays:first-child")))
    expect ((entry.x - lane.x) / lane.width - 8.0 / 26.5).abs() < 0.005
    expect (entry.width / lane.width - 6.0 / 26.5).abs() < 0.005
  })
}

test "a time gives its bar, and each of a bar's times gives it back" with test_tabs {
  play(() => {
    trio = Trio()
    tab = trio.cy.open_tab("/pieces/{trio.piece}/score")
    tab.type("Which bar is at", "0:16")
    expect tab.texts(css("output")) == ["Bar 6, 2nd time, on beat 2, in Dance", ""]
    tab.type("When is bar", "6")
    expect tab.texts(css("output"))[1] == "1st time at 0:09.5, 2nd time at 0:15.5"
    tab.type("Which bar is at", "0:15.5")
    expect tab.texts(css("output"))[0] == "Bar 6, 2nd time, on beat 1, in Dance"
    tab.type("Which bar is at", "0:26.5")
    tab.type("When is bar", "11")
    expect tab.texts(css("output")) == ["The piece has ended by then.", "There's no such bar."]
  })
}

// What each kind of person reads on a rehearsal's screen.
import test_tabs { css }
import server/scenarios { becomes_true, wait }
import ../share/remarks { Remark }
import ./main { play }
import ./trio { Run, at, remark_at }

with scenarios, test_tabs

fn commented() -> Run {
  run = Run()
  _ = run.say("0:16", "Lighter")
  _ = run.say("0:20", "Together")
  _ = run.say("0:13", "Lift")
  _ = run.say("0:03", "Breathe")
  _ = run.add(Remark { ..remark_at("0:06", "Bow ready"), named: [run.trio.cello] })
  run
}

test "a player finds their comments by bar and pass, and ticks one off" {
  play(() => {
    run = commented()
    (cy, flo) = (run.trio.cy.open_tab("/"), run.trio.flo.open_tab(run.address()))
    expect cy.is_visible("4 to tick off")
    cy.click("Tides")
    expect cy.has_text(css(".rehearsal"), "· 4 comments for you")
    cy.click("First reading")
    expect cy.texts(css(".words")) == ["Bow ready", "Lift", "Lighter", "Together"]
    expect cy.texts(css(".place strong")) == ["Bar 4", "Bar 8", "Bar 6", "Bar 9"]
    expect cy.texts(css(".place small")).filter(it => not it.is_empty()) == ["2nd time"]
    expect cy.texts(css(".about"))[2] == "0:16 · Dance, beat 2 · tess"
    expect cy.texts(css(".naming")) == ["Names Cello"] and cy.count(css(".pin")) == 4

    cy.click("Done: Bar 8, Lift")
    expect cy.is_visible("1 of 4 ticked off") and cy.count(css(".pin.done")) == 1
    cy.click("Hide ticked")
    expect cy.texts(css(".words")) == ["Bow ready", "Lighter", "Together"]
    flo.reload()
    expect flo.is_visible("0 of 4 ticked off") and not flo.is_checked("Done: Bar 8, Lift")
    cy.click("Rehearsals")
    expect cy.texts(css(".rehearsal .badge")) == ["3 to tick off"]
  })
}

test "a passage is named by its bars, or by both of its ends if it crosses a repeat" {
  play(() => {
    run = Run()
    for (from, until) in [
      ("0:00", "0:08"), ("0:06", "0:10"), ("0:11", "0:15"), ("0:14", "0:17"), ("0:17", "0:20"),
    ] {
      _ = run.add(Remark { ..remark_at(from, "Listen"), until: at(until) })
    }

    tab = run.trio.flo.open_tab(run.address())
    expect tab.texts(css(".place strong")) == ["Bars 1–4", "Bars 4–6", "Bar 7", "Bars 5–6", "Bar 7"]
    expect tab.texts(css(".place small")).filter(it => not it.is_empty())
      == ["1st time", "1st time, to bar 5, 2nd time", "2nd time", "2nd time, to bar 9"]
    expect tab.texts(css(".about"))[1] == "0:06–0:10 · Opening to Dance · tess"
  })
}

test "a teacher sees whom each comment reaches, who has ticked it, and what's outside the music" {
  play(() => {
    run = commented()
    tab = run.trio.tess.open_tab(run.address())
    run.trio.cy.send(run.ticking(run.trio.cy, 1))
    _ = run.say("0:40", "Too late")
    expect becomes_true(15s, () => tab.is_visible("Too late"))
    expect tab.texts(css(".reader")) == [
      "Flute", "Flute", "Cello (named)", "Flute", "Cello (ticked)", "Flute", "Cello", "Cello",
      "Piano",
    ]
    expect tab.is_visible("No bar") and tab.is_visible("Reaches nobody")
    expect tab.has_text(css(".alert"), "1 comment is outside the music")
    expect tab.count(css(".tick")) == 0 and tab.count(css(".pin")) == 5
  })
}

test "a composer who also plays has their own checklist" {
  play(() => {
    run = commented()
    run.trio.hand_over(run.trio.piano, "ann")
    tab = run.trio.ann.open_tab(run.address())
    expect tab.count(css(".words")) == 5
    tab.click("My part")
    expect tab.texts(css(".words")) == ["Together"]
    tab.click("Done: Bar 9, Together")
    expect tab.is_visible("1 of 1 ticked off")
  })
}

test "a tick shows at once, survives a lost reply, and goes back if it can't be saved" {
  play(() => {
    run = commented()
    tab = run.trio.cy.open_tab(run.address())
    tab.set_network(:lost_reply(1))
    tab.click("Done: Bar 8, Lift")
    wait(45s)
    tab.set_network(:offline)
    tab.click("Done: Bar 9, Together")
    expect tab.is_checked("Done: Bar 9, Together")
    wait(1m)
    expect tab.is_checked("Done: Bar 8, Lift") and not tab.is_checked("Done: Bar 9, Together")
    expect tab.has_text(css("body"), "The server can't be reached")
  })
}

test "a player whose tick is overtaken by an edit is told to read it again" {
  play(() => {
    run = Run()
    id = run.say("0:01", "Louder")
    tab = run.trio.flo.open_tab(run.address())
    tab.set_network(:late_request(2s))
    tab.click("Done: Bar 1, Louder")
    run.revise(id, remark => remark.words = "Softer")
    wait(15s)
    expect tab.has_text(css("body"), "Read it again") and not tab.is_checked("Done: Bar 1, Softer")
  })
}

test "a pin is drawn at its comment's time, and leads to it" {
  play(() => {
    run = commented()
    tab = run.trio.pia.open_tab(run.address())
    (track, pin) = (tab.bounding_box(css(".tracks")), tab.bounding_box(css(".pin")))
    expect ((pin.x + pin.width / 2.0 - track.x) / track.width - 20.0 / 26.5).abs() < 0.005
    tab.click("Go to the comment at 0:20")
    expect tab.is_focused(css(".comment"))
  })
}

test "a passage's line covers its times, and the needle stands at the bar that's picked" {
  play(() => {
    run = Run()
    _ = run.add(Remark { ..remark_at("0:08", "Lighter"), until: at("0:14") })
    tab = run.trio.cy.open_tab(run.address())
    tab.click(css(".tracks"))
    track = tab.bounding_box(css(".tracks"))
    (line, needle) = (tab.bounding_box(css(".reach")), tab.bounding_box(css(".needle")))
    expect ((line.x - track.x) / track.width - 8.0 / 26.5).abs() < 0.005
    expect (line.width / track.width - 6.0 / 26.5).abs() < 0.005
    expect ((needle.x - track.x) / track.width - 12.5 / 26.5).abs() < 0.005
  })
}

// A teacher who types, edits and deletes comments, with nothing else going on.
import test_tabs { css }
import server/scenarios { becomes_true }
import ./main { play }
import ./steps { enter, name_player }
import ./trio { Run }

with scenarios, test_tabs

test "a teacher sees the bar and the players before saving, and names one who rests" {
  play(() => {
    run = Run()
    (tab, pia) = (run.trio.tess.open_tab(run.address()), run.trio.pia.open_tab(run.address()))
    tab.type("At", "0:16")
    expect tab.texts(css(".preview > *"))
      == ["Bar 6, 2nd time", "Dance, beat 2", "Goes to Flute, Cello"]
    name_player(tab, "Piano (pia)")
    expect tab.is_visible("Goes to Flute, Cello, Piano")
    enter(tab, "Turn the page here")
    expect tab.texts(css(".words")) == ["Turn the page here"]
    expect tab.value("At") == "" and tab.count(css(".chip")) == 0 and tab.is_focused("At")
    expect becomes_true(15s, () => pia.is_visible("Turn the page here"))
    expect not pia.is_visible("Add comment")
    ann = run.trio.ann.open_tab(run.address())
    expect tab.is_visible("Edit the comment at 0:16")
    expect not ann.is_visible("Add comment") and not ann.is_visible("Edit the comment at 0:16")
  })
}

test "a mistaken time is explained, and the words stay" {
  play(() => {
    run = Run()
    tab = run.trio.tess.open_tab(run.address())
    tab.type("Comment", "Softer")
    tab.type("At", "1:75")
    tab.click("Add comment")
    expect tab.has_text(css(".field-error"), "minutes and seconds, such as 1:42")
    tab.type("At", "0:10")
    tab.type("Until", "0:05")
    tab.click("Add comment")
    expect tab.is_visible("A passage has to end after it starts.")
      and tab.value("Comment") == "Softer"
    tab.type("Until", "")
    tab.type("At", "9:00")
    expect tab.texts(css(".preview > *"))
      == ["No bar", "After the last bar", "Nobody will get this unless you name them."]
  })
}

test "the progress table follows ticks, an edit and a deletion" {
  play(() => {
    run = Run()
    for time in ["0:01", "0:10", "0:20"] { _ = run.say(time, "Listen") }
    run.trio.flo.send(run.ticking(run.trio.flo, 0))
    run.trio.flo.send(run.ticking(run.trio.flo, 1))
    tab = run.trio.tess.open_tab(run.address())
    expect tab.texts(css(".progress td"))
      == ["Flute flo", "2", "0", "Cello cy", "0", "2", "Piano pia", "0", "1"]

    tab.click("Edit the comment at 0:10")
    tab.type(css("dialog textarea"), "Listen harder")
    tab.click("Save")
    tab.click("Delete the comment at 0:20")
    tab.click("Delete")
    expect tab.texts(css(".words")) == ["Listen", "Listen harder"]
    expect tab.texts(css(".progress td"))
      == ["Flute flo", "1", "1", "Cello cy", "0", "1", "Piano pia", "0", "0"]
  })
}

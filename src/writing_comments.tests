// A teacher at work on a rehearsal's screen.
import test_tabs { css }
import server/scenarios { becomes_true, wait }
import ./main { play }
import ./steps { enter, name_player, with_stopwatch }
import ./trio { Run }

with scenarios, test_tabs

test "a teacher sees the bar and the players before saving, and names one who rests" {
  play(() => {
    run = Run()
    (tab, pia) = (run.trio.tess.open_tab(run.address()), run.trio.pia.open_tab(run.address()))
    tab.type("At", "0:16")
    expect tab.texts(css(".preview > *"))
      == ["Bar 6, 2nd time", "Dance, beat 2", "Goes to Flute, Cello"]
    name_player(tab, "Piano (pia)")
    expect tab.is_visible("Goes to Flute, Cello, Piano")
    enter(tab, "Turn the page here")
    expect tab.texts(css(".words")) == ["Turn the page here"]
    expect tab.value("At") == "" and tab.count(css(".chip")) == 0 and tab.is_focused("At")
    expect becomes_true(15s, () => pia.is_visible("Turn the page here"))
    expect not pia.is_visible("Add comment")
    ann = run.trio.ann.open_tab(run.address())
    expect tab.is_visible("Edit the comment at 0:16")
    expect not ann.is_visible("Add comment") and not ann.is_visible("Edit the comment at 0:16")
  })
}

test "a mistaken time is explained, and the words stay" {
  play(() => {
    run = Run()
    tab = run.trio.tess.open_tab(run.address())
    tab.type("Comment", "Softer")
    tab.type("At", "1:75")
    tab.click("Add comment")
    expect tab.has_text(css(".field-error"), "minutes and seconds, such as 1:42")
    tab.type("At", "0:10")
    tab.type("Until", "0:05")
    tab.click("Add comment")
    expect tab.is_visible("A passage has to end after it starts.")
      and tab.value("Comment") == "Softer"
    tab.type("Until", "")
    tab.type("At", "9:00")
    expect tab.texts(css(".preview > *"))
      == ["No bar", "After the last bar", "Nobody will get this unless you name them."]
  })
}

test "a comment can still be added when a part that it named has just been removed" {
  play(() => {
    run = Run()
    tab = run.trio.tess.open_tab(run.address())
    tab.type("At", "0:16")
    name_player(tab, "Piano (pia)")
    tab.type("Comment", "Turn the page here")
    run.trio.remove(run.trio.piano)
    expect becomes_true(15s, () => tab.is_visible("Goes to Flute, Cello"))
    tab.click("Add comment")
    expect run.words_for(run.trio.flo) == ["Turn the page here"]
  })
}

test "a comment is added once, whatever the network does" {
  set_time_limit(120s)
  play(() => {
    run = Run()
    tab = run.trio.tess.open_tab(run.address())
    tab.type("At", "0:01")
    tab.type("Comment", "Breathe")
    tab.set_network(each(:lost_request(1), :lost_reply(1), :repeat(5s)))
    tab.click("Add comment")
    wait(45s)
    expect run.words_for(run.trio.flo) == ["Breathe"] and tab.value("Comment") == ""
  })
}

test "the progress table follows ticks, an edit and a deletion" {
  play(() => {
    run = Run()
    for time in ["0:01", "0:10", "0:20"] { _ = run.say(time, "Listen") }
    run.trio.flo.send(run.ticking(run.trio.flo, 0))
    run.trio.flo.send(run.ticking(run.trio.flo, 1))
    tab = run.trio.tess.open_tab(run.address())
    expect tab.texts(css(".progress td"))
      == ["Flute flo", "2", "0", "Cello cy", "0", "2", "Piano pia", "0", "1"]

    tab.click("Edit the comment at 0:10")
    tab.type(css("dialog textarea"), "Listen harder")
    tab.click("Save")
    tab.click("Delete the comment at 0:20")
    tab.click("Delete")
    expect tab.texts(css(".words")) == ["Listen", "Listen harder"]
    expect tab.texts(css(".progress td"))
      == ["Flute flo", "1", "1", "Cello cy", "0", "1", "Piano pia", "0", "0"]
  })
}

test "with the stopwatch running, a comment takes the time of its first letter" {
  set_time_limit(120s)
  play(() => {
    run = Run()
    (tab, watch) = with_stopwatch(run)
    watch.wait_until("0:14.5")
    expect tab.texts(css(".readout > *")) == ["0:14.5", "Bar 5, 2nd time", "Dance"]
    tab.type("Comment", "L")
    wait(5s)
    enter(tab, "Lighter")
    expect tab.texts(css(".place > *")) == ["Bar 5", "2nd time"] and tab.is_focused("Comment")

    tab.click("Pause")
    wait(1m)
    expect tab.texts(css(".readout strong")) == ["Bar 9"]
    tab.click("Resume")
    wait(4s)
    expect tab.texts(css(".readout strong")) == ["Bar 10"]
    tab.click("Reset")
    expect tab.is_visible("Start the stopwatch")
  })
}

test "a comment that was begun and erased doesn't give its time to the next" {
  set_time_limit(120s)
  play(() => {
    run = Run()
    (tab, watch) = with_stopwatch(run)
    watch.wait_until("0:02")
    tab.type("Comment", "F")
    tab.type("Comment", "")
    wait(7s)
    enter(tab, "Lighter")
    expect run.comments_for(run.trio.cy).map(it => "{it.remark.at}") == ["0:09"]
  })
}

test "a click on the map picks the start of that bar" {
  play(() => {
    run = Run()
    tab = run.trio.tess.open_tab(run.address())

    // The middle is at 0:13.25.
    tab.click(css(".tracks"))
    expect tab.texts(css(".readout > *")) == ["0:12.5", "Bar 8", "Dance"]
    tab.type("Comment", "Lift")
    expect tab.value("At") == "0:12.5" and tab.texts(css(".preview strong")) == ["Bar 8"]
  })
}

// Which time a new comment is saved with, whatever the teacher did on the way to it.
import test_tabs { BrowserTab, css }
import server/scenarios { wait }
import ../share/timing { Take, Timing, one_take }
import ./main { play }
import ./steps { Spot, enter, pick, with_stopwatch }
import ./trio { Run, at }

with scenarios, test_tabs

// Finishes the comment, and returns the time that it's saved with.
fn saved_time(run: Run, tab: BrowserTab) -> Text {
  enter(tab, "Lighter")
  "{run.comments_for(run.trio.tess)[0].remark.at}"
}

test "with the stopwatch running, a comment takes the time of its first letter" {
  set_time_limit(120s)
  play(() => {
    run = Run()
    (tab, watch) = with_stopwatch(run)
    watch.wait_until("0:14.5")
    expect tab.texts(css(".readout > *")) == ["0:14.5", "Bar 5, 2nd time", "Dance"]
    tab.type("Comment", "L")
    wait(5s)
    enter(tab, "Lighter")
    expect tab.texts(css(".place > *")) == ["Bar 5", "2nd time"] and tab.is_focused("Comment")

    tab.click("Pause")
    wait(1m)
    expect tab.texts(css(".readout strong")) == ["Bar 9"]
    tab.click("Resume")
    wait(4s)
    expect tab.texts(css(".readout strong")) == ["Bar 10"]
    tab.click("Reset")
    expect tab.is_visible("Start the stopwatch")
  })
}

test "a click on the map picks the start of that bar" {
  play(() => {
    run = Run()
    tab = run.trio.tess.open_tab(run.address())

    // The middle is at 0:13.25.
    tab.click(css(".tracks"))
    expect tab.texts(css(".readout > *")) == ["0:12.5", "Bar 8", "Dance"]
    tab.type("Comment", "Lift")
    expect tab.value("At") == "0:12.5" and tab.texts(css(".preview strong")) == ["Bar 8"]
  })
}

type Beginning = words | time_then_words | words_then_time | words_then_end

test "a comment has the time that was typed, or else the playhead's as it was begun" {
  set_time_limit(5m)
  (beginning, is_erased) = (Beginning.all[each(0..Beginning.all.size)], each(false, true))
  play(() => {
    run = Run()
    tab = run.trio.tess.open_tab(run.address())
    pick(tab, :opening)
    if beginning is :time_then_words { tab.type("At", "0:05") }
    tab.type("Comment", "Flute")
    if beginning is :words_then_time { tab.type("At", "0:05") }
    if beginning is :words_then_end { tab.type("Until", "0:07") }
    if is_erased { tab.type("Comment", "") }
    pick(tab, :lament)
    wait(1m)
    expect saved_time(run, tab) == match beginning {
      :time_then_words | :words_then_time => "0:05"
      :words if is_erased => Spot.lament.time
      :words | :words_then_end => Spot.opening.time
    }
  })
}

test "a comment that's erased and reworded at once keeps its moment, and a later one doesn't" {
  set_time_limit(5m)
  (pause, expected) = each((4s, "0:01"), (6s, "0:07"), (8s, "0:09"))
  play(() => {
    run = Run()
    (tab, watch) = with_stopwatch(run)
    watch.wait_until("0:01")
    tab.type("Comment", "Flute")
    tab.type("Comment", "")
    wait(pause)
    expect saved_time(run, tab) == expected

    // The cello comes in at 0:08.
    expect run.comments_for(run.trio.cy).map(it => "{it.remark.at}")
      == if pause == 8s { ["0:09"] } else { [] }
  })
}

test "picking another bar after erasing a comment starts afresh at once" {
  play(() => {
    run = Run()
    tab = run.trio.tess.open_tab(run.address())
    pick(tab, :opening)
    tab.type("Comment", "Flute")
    tab.type("Comment", "")
    pick(tab, :lament)
    expect saved_time(run, tab) == Spot.lament.time
  })
}

// ## Changes from elsewhere

type Change = add_recording | remove_recording | replace_recording | head_start | retime | comment

fn make(run: Run, change: Change) {
  match change {
    :add_recording => run.add_recording(run.trio.ann)
    :remove_recording => run.remove_recording(run.trio.ann)
    :replace_recording => {
      run.remove_recording(run.trio.ann)
      run.add_recording(run.trio.ann)
    }
    :head_start => run.trio.retime(run.id, Timing { lead_in: at("0:10") })
    :retime => run.trio.retime(run.id, one_take(Take { end: at("0:30") }))
    :comment => _ = run.say("0:01", "Breathe")
  }
}

test "the playhead's time lasts just as long as the clock that it was read from" {
  set_time_limit(5m)
  change = Change.all[each(0..Change.all.size)]
  play(() => {
    run = Run()
    if change is not :add_recording { run.add_recording(run.trio.ann) }
    tab = run.trio.tess.open_tab(run.address())
    pick(tab, :lament)
    make(run, change)
    wait(15s)
    tab.type("Comment", "Together")
    expect tab.value("At") == if change is :retime | :comment { Spot.lament.time } else { "" }

    pick(tab, :opening)
    expect tab.texts(css(".readout strong")) == ["Bar 1"]
  })
}

test "a stopwatch that a recording replaces doesn't go on timing comments" {
  set_time_limit(120s)
  play(() => {
    run = Run()
    (tab, _) = with_stopwatch(run)
    wait(2s)
    run.add_recording(run.trio.ann)
    wait(18s)
    tab.type("Comment", "Together")
    expect tab.count(css("audio")) == 1 and tab.value("At") == ""
  })
}

test "the talk in a recording's head start isn't bar 1" {
  set_time_limit(120s)
  play(() => {
    run = Run()
    run.add_recording(run.trio.tess)
    run.trio.retime(run.id, Timing { lead_in: at("0:10") })
    tab = run.trio.tess.open_tab(run.address())

    // A test's browser doesn't play the recording, so this is heard at its very start.
    tab.fire_event(css("audio"), "timeupdate")
    tab.type("Comment", "Tune up first")
    expect tab.count(css(".readout strong")) == 0 and tab.value("At") == ""
  })
}

// Which time a new comment is saved with, whatever the teacher did on the way to it.
import test_tabs { BrowserTab, css }
import server/scenarios { wait }
import ../share/timing { Take, Timing, one_take }
import ./main { play }
import ./steps { Spot, enter, pick, with_stopwatch }
import ./trio { Run, at }

with scenarios, test_tabs

// Finishes the comment, and returns the time that it's saved with.
fn saved_time(run: Run, tab: BrowserTab) -> Text {
  enter(tab, "Lighter")
  "{run.comments_for(run.trio.tess)[0].remark.at}"
}

type Beginning = words | time_then_words | words_then_time | words_then_end

test "a comment has the time that was typed, or else the playhead's as it was begun" {
  set_time_limit(5m)
  (beginning, is_erased) = (Beginning.all[each(0..Beginning.all.size)], each(false, true))
  play(() => {
    run = Run()
    tab = run.trio.tess.open_tab(run.address())
    pick(tab, :opening)
    if beginning is :time_then_words { tab.type("At", "0:05") }
    tab.type("Comment", "Flute")
    if beginning is :words_then_time { tab.type("At", "0:05") }
    if beginning is :words_then_end { tab.type("Until", "0:07") }
    if is_erased { tab.type("Comment", "") }
    pick(tab, :lament)
    wait(1m)
    expect saved_time(run, tab) == match beginning {
      :time_then_words | :words_then_time => "0:05"
      :words if is_erased => Spot.lament.time
      :words | :words_then_end => Spot.opening.time
    }
  })
}

test "a comment that's erased and reworded at once keeps its moment, and a later one doesn't" {
  set_time_limit(5m)
  (pause, expected) = each((4s, "0:01"), (6s, "0:07"))
  play(() => {
    run = Run()
    (tab, watch) = with_stopwatch(run)
    watch.wait_until("0:01")
    tab.type("Comment", "Flute")
    tab.type("Comment", "")
    wait(pause)
    expect saved_time(run, tab) == expected
  })
}

test "picking another bar after erasing a comment starts afresh at once" {
  play(() => {
    run = Run()
    tab = run.trio.tess.open_tab(run.address())
    pick(tab, :opening)
    tab.type("Comment", "Flute")
    tab.type("Comment", "")
    pick(tab, :lament)
    expect saved_time(run, tab) == Spot.lament.time
  })
}

// ## Changes from elsewhere

type Change = add_recording | remove_recording | replace_recording | head_start | retime | comment

fn make(run: Run, change: Change) {
  match change {
    :add_recording => run.add_recording(run.trio.ann)
    :remove_recording => run.remove_recording(run.trio.ann)
    :replace_recording => {
      run.remove_recording(run.trio.ann)
      run.add_recording(run.trio.ann)
    }
    :head_start => run.trio.retime(run.id, Timing { lead_in: at("0:10") })
    :retime => run.trio.retime(run.id, one_take(Take { end: at("0:30") }))
    :comment => _ = run.say("0:01", "Breathe")
  }
}

test "the playhead's time lasts just as long as the clock that it was read from" {
  set_time_limit(5m)
  change = Change.all[each(0..Change.all.size)]
  play(() => {
    run = Run()
    if change is not :add_recording { run.add_recording(run.trio.ann) }
    tab = run.trio.tess.open_tab(run.address())
    pick(tab, :lament)
    make(run, change)
    wait(15s)
    tab.type("Comment", "Together")
    expect tab.value("At") == if change is :retime | :comment { Spot.lament.time } else { "" }

    pick(tab, :opening)
    expect tab.texts(css(".readout strong")) == ["Bar 1"]
  })
}

// A teacher who goes on commenting while their connection is down or unreliable.
import test_tabs { BrowserTab, css }
import server/scenarios { wait }
import ./main { play }
import ./trio { Run }

with scenarios, test_tabs

// Tess's screen, with the stopwatch just started.
fn timing(run: Run) -> BrowserTab {
  tab = run.trio.tess.open_tab(run.address())
  tab.click("Start the stopwatch")
  wait(50ms)
  tab
}

fn enter(tab: BrowserTab, words: Str) {
  tab.type("Comment", words)
  tab.press_in("Comment", "enter")
}

fn name_the_piano(tab: BrowserTab) {
  tab.type("Name players, even if they rest", "pia")
  tab.click("Piano (pia)")
}

fn saved(run: Run) -> List<Text> {
  run.comments_for(run.trio.tess).map(it => "{it.remark.at} {it.remark.words}")
}

test "a comment that's begun while the last is still saving has its own time" {
  set_time_limit(120s)
  play(() => {
    run = Run()
    tab = timing(run)
    wait(5s)
    tab.set_network(:offline)
    enter(tab, "Breathe")
    wait(4s)
    tab.type("Comment", "Softer")
    seen_at_once = tab.value("Comment")
    wait(11s)
    tab.set_network(:ok)
    wait(10s)
    tab.press_in("Comment", "enter")
    expect saved(run) == ["0:05 Breathe", "0:09 Softer"] and seen_at_once == "Softer"
    expect tab.texts(css(".place > *")) == ["Bar 3", "Bar 5", "1st time"]
    expect run.words_for(run.trio.flo) == ["Breathe", "Softer"]
    expect run.words_for(run.trio.cy) == ["Softer"] and run.words_for(run.trio.pia).is_empty()
  })
}

test "comments that are entered in an outage wait, and are then saved with no further press" {
  set_time_limit(120s)
  play(() => {
    run = Run()
    tab = timing(run)
    wait(5s)
    tab.set_network(:offline)
    name_the_piano(tab)
    enter(tab, "Breathe")
    wait(4s)
    enter(tab, "Softer")
    wait(6s)
    enter(tab, "Echo")
    waiting = tab.texts(css(".unsent .status"))
    wait(5s)
    tab.set_network(:ok)
    wait(10s)
    expect saved(run) == ["0:05 Breathe", "0:09 Softer", "0:15 Echo"]
    expect waiting == ["Waiting", "Waiting", "Waiting"] and tab.count(css(".unsent")) == 0
    expect tab.texts(css(".place")) == ["Bar 3", "Bar 5 1st time", "Bar 5 2nd time"]
    expect run.words_for(run.trio.pia) == ["Breathe"]
  })
}

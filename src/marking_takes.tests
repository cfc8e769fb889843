// Stopping and starting takes as they happen.
import tasks
import test_tabs { BrowserTab, css }
import server/scenarios { TestClient, kill, start, wait }
import ../share/entries { EntryId }
import ../share/presses { Press }
import ./comments
import ./main { play }
import ./rehearsals
import ./steps { Stopwatch, enter, enter_at, pick, with_stopwatch }
import ./trio { Run, accept_all, at, remark_at, starting }

with scenarios

fn send(run: Run, person: TestClient, press: Press, entry: EntryId) {
  person.send(Server.rehearsals.mark_take(run.trio.piece, run.id, press, entry))
}

test "a press that's sent again doesn't bring back a take that has been removed" {
  play(() => {
    run = Run()
    (tess, going_on) = (run.trio.tess, starting(9, "0:30"))
    for _ in 0..2 { send(run, tess, going_on, "press") }
    expect run.saved_takes() == ["1 at 0:00", "9 at 0:30"]
    run.change_takes(takes => takes.truncate(1))
    kill()
    start([])
    send(run, tess, going_on, "press")
    expect run.saved_takes() == ["1 at 0:00"]
    expect tess.send(
      Server.comments.add(run.trio.piece, run.id, remark_at("0:01", "Sing"), EntryId.of("press"))
    ) fails e and e.kind is :invalid
  })
}

test "presses that arrive together are all kept" {
  set_time_limit(120s)
  play(() => {
    run = Run()
    arriving: List<(TestClient, Press, EntryId)> = [
      (run.trio.ann, starting(9, "0:40"), "first"),
      (run.trio.tess, starting(3, "0:30"), "first"),
      (run.trio.tess, :stop(at("0:10.2")), "second"),
    ]

    simulate(only: [], () => {
      _ = tasks.map(arriving, ((person, press, entry)) => send(run, person, press, entry))
      expect run.saved_takes() == ["1 at 0:00 to 0:10.2", "3 at 0:30", "9 at 0:40"]
    })
  })
}

// ## The buttons

test "a teacher stops the players to say something, and goes on from another bar" with test_tabs {
  set_time_limit(5m)
  has_outage = each(false, true)
  play(() => {
    run = Run()
    (tab, watch) = with_stopwatch(run)
    watch.wait_until("0:11")
    if has_outage { tab.set_network(:offline) }
    watch.wait_until("0:12")
    tab.click("Stop the take")
    watch.wait_until("0:20")
    enter(tab, "Together")
    if has_outage {
      expect tab.texts(css(".unsent .muted"))
        == ["0:12 · It only counts here so far", "0:11.9 · Bar 7, 1st time"]
    }

    watch.wait_until("0:25")
    tab.set_network(:ok)
    tab.type("From bar", "9")
    watch.wait_until("0:30")
    tab.click("Start a take")
    expect tab.is_focused("Comment")
    watch.wait_until("0:35")
    enter(tab, "Warmer")
    expect run.saved_takes() == ["1 at 0:00 to 0:12", "9 at 0:30"]
    expect run.saved_comments() == ["0:11.9 Together", "0:35 Warmer"]
      and tab.count(css(".unsent")) == 0
    expect tab.texts(css(".place")) == ["Bar 7 1st time", "Bar 10"]
    expect tab.texts(css(".about"))
      == ["0:11.9 · Take 1 · Dance, beat 2 · tess", "0:35 · Take 2 · Lament, beat 2 · tess"]
    expect run.words_for(run.trio.flo) == ["Together"] and run.words_for(run.trio.pia) == ["Warmer"]
    expect run.words_for(run.trio.cy) == ["Together", "Warmer"]
  })
}

test "a press disturbs neither a half-written comment nor a typed time" with test_tabs {
  set_time_limit(120s)
  play(() => {
    run = Run()
    (tab, watch) = with_stopwatch(run)
    expect tab.is_disabled("Start a take")
    tab.type("From bar", "5")
    tab.type("Time through", "2")
    watch.wait_until("0:01")
    tab.type("Comment", "Breathe")
    for i, button in ["Stop the take", "Start a take", "Stop the take"] {
      watch.wait_until("0:0{i + 2}")
      tab.double_click(button)
      expect tab.is_focused("Comment") and tab.count(css(".unsent")) == 0
    }

    tab.press("enter")
    enter_at(tab, "0:02.5", "Quiet, please")
    expect run.saved_comments() == ["0:01 Breathe", "0:02.5 Quiet, please"]
    expect run.saved_takes() == ["1 at 0:00 to 0:02", "5 at 0:03 to 0:04"]
    expect tab.texts(css(".passage small")) == ["1", "5, 2nd"]
  })
}

test "the buttons are for the composer and teachers, while their clock has a time" with test_tabs {
  set_time_limit(120s)
  has_recording = each(false, true)
  play(() => {
    run = Run()
    if has_recording { run.add_recording(run.trio.ann) }

    for (person, has_buttons) in [
      (run.trio.tess, true),
      (run.trio.ann, has_recording),
      (run.trio.flo, false),
    ] {
      tab = person.open_tab(run.address())
      expect not tab.is_visible("Stop the take")
      pick(tab, :lament)
      expect tab.is_visible("Stop the take") == has_buttons
      if has_buttons { tab.click("Stop the take") }
      expect run.saved_takes() == ["1 at 0:00{if has_buttons { " to 0:18.5" } else { "" }}"]
      run.change_takes(takes => takes[0].stop = none)
    }
  })
}

// ## Presses that aren't saved

// Tess stops at 0:01, goes on from bar 9 at 0:02, and stops again at 0:03. It's then 0:04.
fn press_three_times(tab: BrowserTab, watch: Stopwatch) {
  tab.type("From bar", "9")
  for i, button in ["Stop the take", "Start a take", "Stop the take", "Pause"] {
    watch.wait_until("0:0{i + 1}")
    tab.click(button)
  }
}

const as_pressed: List<Text> = ["1 at 0:00 to 0:01", "9 at 0:02 to 0:03"]

fn counts_them(tab: BrowserTab) -> Bool {
  tab.is_visible("Music from 0:00 to 0:03")
    and tab.attribute(css(".gap"), "aria-label") == "Between takes: 0:01–0:02"
}

test "after a long outage, presses still count and show their times, and are saved in any order"
    with test_tabs {
  set_time_limit(5m)
  is_reversed = each(false, true)
  play(() => {
    run = Run()
    (tab, watch) = with_stopwatch(run)
    tab.set_network(:offline)
    press_three_times(tab, watch)
    wait(2m)
    tab.set_network(:ok)
    tab.reload()
    expect tab.texts(css(".unsent .status")) == ["Not saved", "Not saved", "Waiting"]
    expect run.saved_takes() == ["1 at 0:00"] and counts_them(tab)
    enter(tab, "Warmer")
    names: List<Text> = ["the stop at 0:01", "the take at 0:02"]
    for name in if is_reversed { names.reversed() } else { names } {
      wait(1s)
      tab.click("Send again {name}")
    }

    expect run.saved_takes() == as_pressed and tab.count(css(".unsent")) == 0
    expect run.saved_comments() == ["0:02.9 Warmer"] and run.words_for(run.trio.pia) == ["Warmer"]
  })
}

type Trouble = lost_requests | lost_replies | repeats

test "presses count from first to last on a bad connection, and are saved once" with test_tabs {
  set_time_limit(5m)
  trouble = each(Trouble.all)
  play(() => {
    run = Run()
    (tab, watch) = with_stopwatch(run)
    match trouble {
      :lost_requests => tab.set_network(:lost_request(3))
      :lost_replies => tab.set_network(:lost_reply(3))
      :repeats => tab.set_network(:repeat(5s))
    }

    press_three_times(tab, watch)
    for _ in 0..20 {
      expect counts_them(tab)
      wait(3s)
    }

    tab.set_network(:ok)
    wait(15s)
    expect run.saved_takes() == as_pressed and tab.count(css(".unsent")) == 0

    run.change_takes(takes => takes.truncate(1))
    wait(15s)
    expect tab.is_visible("Music from 0:00 to 0:01")
  })
}

test "a press that doesn't fit is refused with its time, and doesn't count" with test_tabs {
  set_time_limit(120s)
  play(() => {
    run = Run()
    tab = run.trio.tess.open_tab(run.address())
    tab.set_network(:offline)
    pick(tab, :lament)
    tab.type("From bar", "11")
    tab.click("Start a take")
    expect tab.is_visible("The take at 0:18.5 wasn't saved. Take 2: The score has no bar 11.")

    // Only the server knows what's wrong with this one.
    tab.click("Stop the take")
    run.change_takes(takes => takes[0].end = at("0:30"))
    tab.set_network(:ok)
    wait(15s)
    expect tab.texts(css(".said")) == ["Start a take from bar 11", "Stop the take"]
    expect tab.texts(css(".unsent .muted")) == List.filled(2, Text("0:18.5 · It doesn't count"))
    expect tab.is_visible("A take can have an end or a stop, but not both.")
    enter(tab, "Sing")
    expect run.saved_takes() == ["1 at 0:00"] and run.saved_comments() == ["0:18.5 Sing"]
    tab.click("Discard the stop at 0:18.5")
    tab.click("Discard")
    expect tab.texts(css(".said")) == ["Start a take from bar 11"]
  })
}

test "an unsaved press moves a teacher's list, but not the bars that they tick" with test_tabs {
  set_time_limit(120s)
  play(() => {
    run = Run()
    run.trio.hand_over(run.trio.cello, "tess")
    accept_all(run.trio.tess)
    _ = (run.say("0:09", "Lighter"), run.say("0:19", "Warmer"))
    tab = run.trio.tess.open_tab(run.address())
    tab.set_network(:offline)
    pick(tab, :lament)
    tab.type("From bar", "2")
    tab.click("Start a take")
    expect tab.texts(css(".place")) == ["Bar 2", "Bar 5 1st time"]
    tab.click("My part")
    expect tab.texts(css(".place")) == ["Bar 5 1st time", "Bar 9"]
  })
}

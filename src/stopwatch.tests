// What a teacher's stopwatch shows when they come back to it.
import test_tabs { BrowserTab, css }
import server/scenarios { becomes_true, wait }
import ../share/timing { Landmark, Take, one_take }
import ./account { switch_to }
import ./main { play }
import ./steps { Spot, enter, pick, press_down, start_stopwatch, with_stopwatch }
import ./trio { Run, at, take_from, with_three_takes }

with scenarios, test_tabs

// A step takes a moment, so this leaves out the tenths.
fn shown(tab: BrowserTab) -> Text {
  if tab.is_visible("Start the stopwatch") and tab.count(css(".clock")) == 0 { return "cleared" }
  state = if tab.is_visible("Pause") { "running" } else { "paused" }
  "{state} at {tab.texts(css(".clock"))[0].cut('.').0}"
}

test "it goes on through a reload and a look at the score, and a paused one keeps its time" {
  set_time_limit(120s)
  play(() => {
    run = Run()
    (tab, watch) = with_stopwatch(run)
    wait(5s)
    tab.reload()
    tab.click("Score")
    wait(4s)
    tab.back()
    watch.wait_until("0:10")
    expect shown(tab) == "running at 0:10"
    enter(tab, "Lighter")
    expect run.comments_for(run.trio.cy).map(it => "{it.remark.at}") == ["0:10"]
    expect tab.texts(css(".place")) == ["Bar 6 1st time"]

    watch.wait_until("0:12")
    tab.click("Pause")
    wait(1m)
    tab.reload()
    expect tab.texts(css(".clock")) == ["0:12.0"]
    tab.click("Resume")
    wait(1s)
    expect shown(tab) == "running at 0:13"
  })
}

test "it belongs to one person and one rehearsal" {
  set_time_limit(120s)
  play(() => {
    run = Run()
    another = Run { ..run, id: run.trio.rehearse() }
    _ = run.trio.add_teacher("theo")
    (tab, _) = with_stopwatch(run)
    wait(2s)
    tab.click("Pause")
    tab.visit(another.address())
    expect shown(tab) == "cleared"
    switch_to(tab, "theo", run.address())
    expect shown(tab) == "cleared"
    switch_to(tab, "tess", run.address())
    expect shown(tab) == "paused at 0:02"
  })
}

test "two tabs show the same one, which follows a pick on the map until it's reset" {
  set_time_limit(120s)
  play(() => {
    run = Run()
    (tab, _) = with_stopwatch(run)
    other = run.trio.tess.open_tab(run.address())
    pick(tab, :lament)
    tab.click("Move it")
    wait(2s)
    expect shown(other) == "running at 0:20"
    other.click("Pause")
    pick(other, :opening)
    other.click("Move it")
    tab.reload()
    expect shown(tab) == "paused at 0:00"
    tab.click("Reset")
    tab.reload()
    expect shown(tab) == "cleared" and shown(other) == "cleared"
  })
}

test "a recording clears it, even if that has gone again before the teacher is back" {
  set_time_limit(120s)
  is_away = each(false, true)
  play(() => {
    run = Run()
    (tab, _) = with_stopwatch(run)
    if is_away { tab.click("Score") }
    run.add_recording(run.trio.ann)
    wait(1s)
    run.remove_recording(run.trio.ann)
    wait(1s)
    if is_away { tab.back() }
    wait(1s)
    expect shown(tab) == "cleared"
    _ = start_stopwatch(tab)
    tab.reload()
    expect shown(tab) == "running at 0:00"
  })
}

test "it's cleared on the teacher's return just if it has passed ten hours" {
  set_time_limit(120s)
  (is_paused, away, expected) = each(
    (false, 599m, "running at 599:00"),
    (false, 601m, "cleared"),
    (true, 601m, "paused at 0:00"),
  )
  play(() => {
    run = Run()
    (tab, _) = with_stopwatch(run)
    if is_paused { tab.click("Pause") }
    tab.close()
    wait(away)
    expect shown(run.trio.tess.open_tab(run.address())) == expected
  })
}

test "so is one that passes ten hours in a hidden tab" {
  set_time_limit(120s)
  play(() => {
    run = Run()
    run.trio.retime(run.id, one_take(Take { start: Landmark { bar: 1, at: at("599:58") } }))
    (tab, _) = with_stopwatch(run)
    expect shown(tab) == "running at 599:58"
    tab.hide()
    wait(3s)
    tab.show()
    expect shown(tab) == "cleared"
  })
}

// ## Clicks on the map

const question = "Move the stopwatch to bar 9, at 0:18.5?"

test "a click on the map asks before it moves a running one, and counts from the click" {
  set_time_limit(5m)
  is_agreed = each(false, true)
  play(() => {
    run = Run()
    (tab, watch) = with_stopwatch(run)
    watch.wait_until("0:24")
    tab.click("Stop the take")
    tab.click("Score")
    watch.wait_until("1:20")
    tab.back()
    tab.type("From bar", "9")
    watch.wait_until("1:24")
    pick(tab, :lament)
    watch.wait_until("1:27")
    expect shown(tab) == "running at 1:27" and tab.is_visible(question)
    tab.click(if is_agreed { "Move it" } else { "Cancel" })
    expect tab.texts(css(".clock")) == [if is_agreed { "0:21.5" } else { "1:27.0" }]
    expect tab.is_visible("Pause")
    if is_agreed { return }
    watch.wait_until("1:30")
    tab.click("Start a take")
    expect run.saved_takes() == ["1 at 0:00 to 0:24", "9 at 1:30"]
  })
}

test "a paused one is only asked about if it ran to its time" {
  set_time_limit(120s)
  play(() => {
    run = Run()
    tab = run.trio.tess.open_tab(run.address())
    pick(tab, :lament)
    expect tab.texts(css(".clock")) == ["0:18.5"]
    pick(tab, :opening)
    expect tab.texts(css(".clock")) == ["0:00.0"]
    tab.click("Resume")
    wait(10s)
    tab.click("Pause")
    tab.reload()
    pick(tab, :lament)
    expect shown(tab) == "paused at 0:10" and tab.is_visible(question)
    tab.click("Move it")
    expect shown(tab) == "paused at 0:18" and tab.texts(css(".clock")) == ["0:18.5"]
    pick(tab, :opening)
    expect shown(tab) == "paused at 0:00" and tab.count(css("dialog")) == 0
  })
}

test "the question names the take, and goes if a recording takes the stopwatch's place" {
  set_time_limit(120s)
  play(() => {
    run = Run()
    run.change_takes(takes => takes.push(take_from(9, "0:05")))
    (tab, _) = with_stopwatch(run)
    pick(tab, :lament)
    expect tab.is_visible("Move the stopwatch to bar 9 in take 2, at 0:05?")
    run.add_recording(run.trio.ann)
    expect becomes_true(5s, () => tab.count(css("dialog")) == 0)
  })
}

test "a click between two takes asks nothing, and leaves it running" {
  set_time_limit(120s)
  play(() => {
    (tab, watch) = with_stopwatch(with_three_takes())
    watch.wait_until("0:05")
    tab.click(css(".gap"))
    expect tab.count(css("dialog")) == 0 and shown(tab) == "running at 0:05"
    watch.wait_until("0:07")
    expect shown(tab) == "running at 0:07"
  })
}

type Step = start_or_pause | click(spot: Spot, is_agreed: Bool) | reset | reload | other_tab
type Steps = List<Step> where it.size <= 8

// It showed `tenths` at `since`. That's none while it's paused.
data Model { tenths: Int? = none, since: Moment? = none, has_counted: Bool = false }

fn Model.reading(self) -> Int? {
  (try @tenths) + (Clock.now() - (@since else Clock.now())).ms() / 100
}

fn Model.apply(edit self, tab: BrowserTab, step: Step) {
  match step {
    :start_or_pause => {
      label = if @tenths is none {
        "Start the stopwatch"
      } else if @since is none {
        "Resume"
      } else {
        "Pause"
      }

      // This goes first, since a step may let some time pass after its click.
      since = if @since is none { some(Clock.now()) } else { none }
      self = Model { tenths: @reading() else 0, since, has_counted: true }
      tab.click(label)
    }
    :click(spot, is_agreed) => {
      press_down(tab, spot)
      moved = Model {
        tenths: at(spot.time).tenths,
        since: @since.map(_ => Clock.now()),
        has_counted: @since is not none,
      }

      tab.pointer_up()
      wait(730ms)
      expect tab.is_visible("Move it") == @has_counted
      if @has_counted {
        tab.click(if is_agreed { "Move it" } else { "Cancel" })
      }

      if is_agreed or not @has_counted { self = moved }
    }
    :reset => if @tenths is not none {
      tab.click("Reset")
      self = Model {}
    }
    :reload => tab.reload()
    :other_tab => {}
  }
}

fn compare(steps: [Step]) {
  play(() => {
    run = Run()
    var tabs = [0, 1].map(_ => run.trio.tess.open_tab(run.address())), model = Model {}
    for step in steps {
      if step is :other_tab { tabs.reverse() }
      model.apply(tabs[0], step)
      wait(610ms)
      for tab in tabs {
        expect tab.texts(css(".clock")).first().map(it => at(it).tenths) == model.reading()
      }
    }
  })
}

test "no click loses what it has counted, unless the teacher agrees" (steps: Steps, spot: Spot) {
  set_time_limit(10m)
  compare([Step.start_or_pause] + steps + [Step.click(spot, false)])
}

test "that holds in either tab, whether it's running, paused or set" {
  set_time_limit(120s)
  compare([
    :click(:lament, false), :start_or_pause, :other_tab, :click(:opening, false),
    :click(:opening, true), :start_or_pause, :reload, :click(:lament, false), :click(:lament, true),
    :other_tab, :click(:opening, false), :start_or_pause, :reset, :click(:lament, false),
  ])
}

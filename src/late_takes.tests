// A comment that's begun after a stop, when the next take had started but wasn't known yet.
import test_tabs { BrowserTab, css, in_row }
import server/scenarios { becomes_true, wait }
import ../share/elapsed { Elapsed }
import ../share/entries { EntryId }
import ../share/presses { Press }
import ../share/remarks { AfterStop, Remark }
import ../share/timing { Landmark, Take }
import ./main { play }
import ./rehearsals
import ./steps { Stopwatch, enter, enter_at, name_player, start_stopwatch, with_stopwatch }
import ./trio { Run, at, remark_at, take_from }

with scenarios, test_tabs

test "a comment moves to the take that another teacher had started" {
  set_time_limit(5m)
  (is_tom_offline, is_entered_late) = (each(true, false), each(false, true))
  play(() => {
    run = Run()
    tom = run.trio.add_teacher("tom").open_tab(run.address())
    (tess, watch) = with_stopwatch(run)
    toms_watch = start_stopwatch(tom)
    tom.type("From bar", "9")
    offline = if is_tom_offline { tom } else { tess }
    toms_watch.wait_until("0:03")
    tom.click("Stop the take")
    watch.wait_until("0:05")
    offline.set_network(:offline)
    watch.wait_until("0:06")
    enter(tess, "Breathe")
    toms_watch.wait_until("0:07")
    tom.click("Start a take")
    watch.wait_until("0:10")
    tess.type("Comment", "Warmer")
    if not is_entered_late { tess.press_in("Comment", "enter") }
    watch.wait_until("0:12")
    offline.set_network(:ok)
    watch.wait_until("0:15")
    if is_entered_late { tess.press_in("Comment", "enter") }
    expect run.saved_comments() == ["0:02.9 Breathe", "0:10 Warmer"]
    expect tess.texts(css(".place")) == ["Bar 2", "Bar 9"]
    expect tess.texts(css(".about"))
      == ["0:02.9 · Take 1 · Opening, beat 2 · tess", "0:10 · Take 2 · Lament, beat 4 · tess"]
    expect run.words_for(run.trio.flo) == ["Breathe"]
    expect run.words_for(run.trio.cy) == ["Warmer"] and run.words_for(run.trio.pia) == ["Warmer"]
  })
}

// Tess has stopped the take at 0:03.
fn stopped(run: Run) -> (BrowserTab, Stopwatch) {
  (tab, watch) = with_stopwatch(run)
  watch.wait_until("0:03")
  tab.click("Stop the take")
  (tab, watch)
}

// She has then begun "Warmer" at 0:10, and paused.
fn begin_warmer(run: Run) -> BrowserTab {
  (tab, watch) = stopped(run)
  watch.wait_until("0:10")
  tab.type("Comment", "Warmer")
  tab.click("Pause")
  tab
}

fn add_the_lament(run: Run) { run.change_takes(takes => takes.push(take_from(9, "0:07"))) }

// The flute's, the cello's and the piano's lists.
fn lists(run: Run) -> Text {
  [run.trio.flo, run.trio.cy, run.trio.pia]
    .map(player => {
      run.comments_for(player)
        .map(it => "{it.remark.at}{if it.is_done { " ticked" } else { "" }}")
        .join(", ")
    })
    .join(" | ")
}

test "a comment and its ticks follow a take that's added after its start was refused" {
  set_time_limit(120s)
  play(() => {
    run = Run()
    (tab, watch) = stopped(run)
    tab.type("From bar", "9")
    tab.type("Time through", "2")
    watch.wait_until("0:07")
    tab.click("Start a take")
    name_player(tab, "Flute (flo)")
    watch.wait_until("0:10")
    enter(tab, "Warmer")
    run.trio.flo.send(run.ticking(run.trio.flo, 0))
    expect lists(run) == "0:02.9 ticked |  | "
    add_the_lament(run)
    expect lists(run) == "0:10 | 0:10 | 0:10"
    expect run.trio.pia.send(Server.rehearsals.list(run.trio.piece))[0].to_do == 1
    expect becomes_true(5s, () => tab.texts(css(".place")) == ["Bar 9"])
    run.change_takes(takes => takes[1].stop = at("0:09"))
    expect lists(run) == "0:08.9 | 0:08.9 | 0:08.9"
    run.trio.pia.send(run.ticking(run.trio.pia, 0))
    expect lists(run) == "0:08.9 | 0:08.9 | 0:08.9 ticked"
    run.change_takes(takes => takes.truncate(1))
    expect lists(run) == "0:02.9 ticked |  | "
    run.change_takes(takes => takes.push(take_from(9, "0:11")))
    expect lists(run) == "0:02.9 ticked |  | "
  })
}

test "a typed time or end fixes a comment, and new words don't" {
  set_time_limit(120s)
  play(() => {
    run = Run()
    (tab, watch) = stopped(run)
    watch.wait_until("0:08")
    enter_at(tab, "0:02.9", "A")
    watch.wait_until("0:10")
    tab.type("Comment", "B")
    tab.type("Until", "0:05")
    tab.press_in("Comment", "enter")
    watch.wait_until("0:11")
    enter(tab, "C")
    watch.wait_until("0:12")
    enter(tab, "D")
    tab.click("Pause")
    for (words, field, typed) in [("C", "textarea", "C!"), ("D", "input[required]", "0:01")] {
      tab.click(in_row(words, "Edit the comment at 0:02.9"))
      tab.type(css("dialog {field}"), typed)
      tab.click("Save")
    }

    stopped_timing = run.timing()
    run.change_takes(takes => takes[0] = Take { end: at("0:26.5") })
    expect run.saved_comments() == ["0:01 D", "0:02.9 A", "0:02.9 B", "0:02.9 C!"]
    run.trio.retime(run.id, stopped_timing)
    add_the_lament(run)
    expect run.saved_comments() == ["0:01 D", "0:02.9 A", "0:02.9 B", "0:11 C!"]
    expect becomes_true(5s, () => tab.texts(css(".place")).last() == "Bar 10")
  })
}

test "an end that's typed and erased still fixes a comment, and naming a player doesn't" {
  set_time_limit(120s)
  play(() => {
    run = Run()
    (tab, watch) = stopped(run)
    watch.wait_until("0:10")
    tab.type("Comment", "Warmer")
    tab.type("Until", "0:05")
    tab.type("Until", "")
    tab.press_in("Comment", "enter")
    watch.wait_until("0:11")
    enter(tab, "Softer")
    tab.click("Pause")
    tab.click(in_row("Softer", "Edit the comment at 0:02.9"))
    tab.type(css("dialog .naming input"), "flu")
    tab.click("Flute (flo)")
    tab.click("Save")
    add_the_lament(run)
    expect run.saved_comments() == ["0:02.9 Warmer", "0:11 Softer"]
    expect lists(run) == "0:02.9, 0:11 | 0:11 | 0:11"
    expect becomes_true(5s, () => tab.texts(css(".place")) == ["Bar 2", "Bar 10"])
  })
}

type Typing = nothing_else | same_time | an_end

test "an open form follows a take that comes, until its time or end is typed" {
  set_time_limit(5m)
  (form, typing) = (each("aside", "dialog"), each(Typing.all))
  play(() => {
    run = Run()
    tab = begin_warmer(run)
    if form == "dialog" {
      tab.press_in("Comment", "enter")
      tab.click("Edit the comment at 0:02.9")
    }

    time = css("{form} .times > :first-child input")
    if typing is :same_time { tab.type(time, "0:02.9") }
    if typing is :an_end { tab.type(css("{form} .times > :last-child input"), "0:05") }
    add_the_lament(run)
    wait(2s)
    expected = if typing is :nothing_else { "0:10" } else { "0:02.9" }
    expect tab.value(time) == expected
    tab.click(if form == "dialog" { "Save" } else { "Add comment" })
    expect run.saved_comments() == ["{expected} Warmer"] and tab.count(css("dialog")) == 0
    run.change_takes(takes => takes.truncate(1))
    expect run.saved_comments() == ["0:02.9 Warmer"]
  })
}

test "a comment that's fixed after it has moved stays there, and keeps its ticks" {
  set_time_limit(120s)
  play(() => {
    run = Run()
    tab = begin_warmer(run)
    tab.press_in("Comment", "enter")
    add_the_lament(run)
    run.trio.pia.send(run.ticking(run.trio.pia, 0))
    wait(2s)
    tab.click("Edit the comment at 0:10")
    tab.type(css("dialog input[required]"), "0:10")
    tab.click("Save")
    expect lists(run) == " | 0:10 | 0:10 ticked"
    run.change_takes(takes => takes.truncate(1))
    expect run.saved_comments() == ["0:10 Warmer"]
  })
}

test "an unsaved start moves a comment on its own screen, where it can still be edited or deleted" {
  set_time_limit(5m)
  play(() => {
    run = Run()
    tab = run.trio.tess.open_tab(run.address())
    run.change_takes(takes => takes[0].stop = at("0:03"))
    after_stop = AfterStop { first: at("0:02.9"), begun: at("0:20") }
    _ = run.add(Remark { ..remark_at("0:02.9", "Warmer"), after_stop })
    wait(2s)
    _ = start_stopwatch(tab)
    tab.type("From bar", "9")
    wait(4s)
    tab.click("Pause")
    tab.set_network(:offline)
    tab.click("Start a take")
    wait(45s)
    tab.set_network(:ok)
    wait(15s)
    expect run.saved_comments() == ["0:02.9 Warmer"]
    tab.click("Edit the comment at 0:20")
    tab.type(css("dialog textarea"), "Much warmer")
    tab.click("Save")
    expect run.saved_comments() == ["0:02.9 Much warmer"]
    tab.click("Delete the comment at 0:20")
    tab.click("Delete")
    expect run.saved_comments().is_empty()
  })
}

// ## Generated evenings

type Seconds = Int where 0 <= it <= 4

// Tess takes a step each second. Ann marks the takes, and may be some seconds late with one.
type Step =
  | begin
  | enter
  | stop(ago: Seconds)
  | start(ago: Seconds)
  | remove_last_take
  | connection(is_up: Bool)
  | reword

type Steps = List<Step> where it.size <= 8

// `first` is the time that the form showed at its first letter. Both are in tenths.
data Note { begun: Int, first: Int }

data Evening { run: Run, tab: BrowserTab, notes: List<Note> = [], is_writing: Bool = false }

fn Evening.apply(edit self, step: Step, now: Size) {
  match step {
    :begin => if not @is_writing {
      @tab.type("Comment", "{@notes.size}")
      @notes.push(Note { begun: now, first: at(@tab.value("At")).tenths })
      @is_writing = true
    }
    :enter => if @is_writing {
      @tab.press_in("Comment", "enter")
      @is_writing = false
    }
    :stop(ago) => @send(:stop(Elapsed(now - ago * 10)), now)
    :start(ago) => @send(:start(Landmark { id: now, bar: 1, at: Elapsed(now - ago * 10) }), now)
    :remove_last_take => @run.change_takes(takes => takes.truncate(max(1, takes.size - 1)))
    :connection(is_up) => @tab.set_network(if is_up { :ok } else { :offline })
    :reword => for comment in @run.comments_for(@run.trio.tess) {
      @run.revise(comment.id, remark => remark.words = "{remark.words} again")
    }
  }
}

// One that doesn't fit is refused, and changes nothing.
fn Evening.send(self, press: Press, now: Size) {
  entry = EntryId.of("{now}") else panic("it's short")
  _ = @run.trio.ann.post_call(Server.rehearsals.mark_take(@run.trio.piece, @run.id, press, entry))
}

fn takes_begun_by(takes: [Take], time: Int) -> Size {
  takes.count(attempt => attempt.start.at.tenths <= time)
}

// NOTES.md's rule for a comment that was given a stop's time, written apart from the code.
fn due_time(takes: [Take], note: Note) -> Int {
  later =
    takes.last_where(it => note.first < it.start.at.tenths <= note.begun) else return note.first
  if later.stop is some(stop) and stop.tenths <= note.begun { stop.tenths - 1 } else { note.begun }
}

fn Evening.check(self) {
  takes = @run.timing().takes
  for comment in @run.comments_for(@run.trio.tess) {
    note = @notes[comment.remark.words.cut(' ').0.to_int() else panic("it begins with its number")]
    time = comment.remark.at.tenths
    expect takes_begun_by(takes, time) == takes_begun_by(takes, note.begun)
    expect time == due_time(takes, note)
  }
}

fn spend(steps: [Step]) {
  play(() => {
    run = Run()
    (tab, watch) = with_stopwatch(run)
    var evening = Evening { tab, run }
    for i, step in steps + [Step.connection(true), Step.enter] {
      now = Elapsed(50 + i * 10)
      watch.wait_until("{now}")
      evening.apply(step, now.tenths)
      evening.check()
    }

    evening.tab.click("Pause")
    wait(15s)
    evening.check()
    expect evening.run.saved_comments().size == evening.notes.size
  })
}

test "a comment is in the take that it was begun in, whenever the takes come" (
  step: Step,
  steps: Steps,
) {
  set_time_limit(10m)
  spend([Step.stop(4), step, Step.begin] + steps)
}

test "that holds as late takes come, stop and go" {
  set_time_limit(120s)
  spend([
    :stop(4), :begin, :enter, :start(4), :reword, :stop(4), :connection(false), :start(0), :begin,
    :connection(true), :enter, :remove_last_take, :remove_last_take,
  ])
}

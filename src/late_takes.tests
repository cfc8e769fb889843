// A comment that's begun after a stop, when the next take had started but wasn't known yet.
import test_tabs { BrowserTab, css }
import server/scenarios { wait }
import ../share/elapsed { Elapsed }
import ../share/marks { Mark }
import ../share/timing { Landmark, Take }
import ./comments { EntryId }
import ./ensemble { offer_to }
import ./main { play }
import ./marking_takes { wait_until }
import ./poor_connection { enter, saved }
import ./rehearsals
import ./trio { Run, at, let_in }

with scenarios, test_tabs

test "a comment moves to the take that another teacher had started" {
  set_time_limit(5m)
  (is_tom_offline, is_entered_late) = (each(true, false), each(false, true))
  play(() => {
    run = Run()
    _ = run.trio.ann.send(Server.ensemble.add(run.trio.piece, :teacher, offer_to("tom", "Guest")))
    tom = let_in("tom").open_tab(run.address())
    (tess, began) = (poor_connection.timing(run), Clock.now())
    tom.click("Start the stopwatch")
    tom.type("From bar", "9")
    offline = if is_tom_offline { tom } else { tess }
    wait_until(began + 50ms, "0:03")
    tom.click("Stop the take")
    wait_until(began, "0:05")
    offline.set_network(:offline)
    wait_until(began, "0:06")
    enter(tess, "Breathe")
    wait_until(began + 50ms, "0:07")
    tom.click("Start a take")
    wait_until(began, "0:10")
    tess.type("Comment", "Warmer")
    if not is_entered_late { tess.press_in("Comment", "enter") }
    wait_until(began, "0:12")
    offline.set_network(:ok)
    wait_until(began, "0:15")
    if is_entered_late { tess.press_in("Comment", "enter") }
    expect saved(run) == ["0:02.9 Breathe", "0:10 Warmer"]
    expect tess.texts(css(".place")) == ["Bar 2", "Bar 9"]
    expect tess.texts(css(".about"))
      == ["0:02.9 · Take 1 · Opening, beat 2 · tess", "0:10 · Take 2 · Lament, beat 4 · tess"]
    expect run.words_for(run.trio.flo) == ["Breathe"]
    expect run.words_for(run.trio.cy) == ["Warmer"] and run.words_for(run.trio.pia) == ["Warmer"]
  })
}

// ## Generated evenings

type Seconds = Int where 0 <= it <= 4

// Tess takes a step each second. Ann marks the takes, and may be some seconds late with one.
type Step =
  | begin
  | enter
  | stop(ago: Seconds)
  | start(ago: Seconds)
  | remove_last_take
  | connection(is_up: Bool)
  | reword

type Steps = List<Step> where it.size <= 8

// `first` is the time that the form showed at its first letter. Both are in tenths.
data Note { begun: Int, first: Int }

data Evening { run: Run, tab: BrowserTab, notes: List<Note> = [], is_writing: Bool = false }

fn Evening.apply(edit self, step: Step, now: Size) {
  match step {
    :begin => if not @is_writing {
      @tab.type("Comment", "{@notes.size}")
      @notes.push(Note { begun: now, first: at(@tab.value("At")).tenths })
      @is_writing = true
    }
    :enter => if @is_writing {
      @tab.press_in("Comment", "enter")
      @is_writing = false
    }
    :stop(ago) => @mark(:stop(Elapsed(now - ago * 10)), now)
    :start(ago) => @mark(:start(Landmark { id: now, bar: 1, at: Elapsed(now - ago * 10) }), now)
    :remove_last_take => @run.change_takes(takes => takes.truncate(max(1, takes.size - 1)))
    :connection(is_up) => @tab.set_network(if is_up { :ok } else { :offline })
    :reword => for comment in @run.comments_for(@run.trio.tess) {
      @run.revise(comment.id, remark => remark.words = "{remark.words} again")
    }
  }
}

// One that doesn't fit is refused, and changes nothing.
fn Evening.mark(self, mark: Mark, now: Size) {
  entry = EntryId.of("{now}") else panic("it's short")
  _ = @run.trio.ann.post_call(Server.rehearsals.mark_take(@run.trio.piece, @run.id, mark, entry))
}

fn takes_begun_by(takes: [Take], time: Int) -> Size {
  takes.count(attempt => attempt.start.at.tenths <= time)
}

// The ticket's rule, in its own words.
fn due_time(takes: [Take], note: Note) -> Int {
  later =
    takes.last_where(it => note.first < it.start.at.tenths <= note.begun) else return note.first
  if later.stop is some(stop) and stop.tenths <= note.begun { stop.tenths - 1 } else { note.begun }
}

fn Evening.check(self) {
  takes = @run.timing().takes
  for comment in @run.comments_for(@run.trio.tess) {
    note = @notes[comment.remark.words.cut(' ').0.to_int() else panic("it begins with its number")]
    time = comment.remark.at.tenths
    expect takes_begun_by(takes, time) == takes_begun_by(takes, note.begun)
    expect time == due_time(takes, note)
  }
}

fn spend(steps: [Step]) {
  play(() => {
    run = Run()
    var evening = Evening { tab: poor_connection.timing(run), run }
    began = Clock.now()
    for i, step in steps + [Step.connection(true), Step.enter] {
      now = Elapsed(50 + i * 10)
      wait_until(began, "{now}")
      evening.apply(step, now.tenths)
      evening.check()
    }

    evening.tab.click("Pause")
    wait(15s)
    evening.check()
    expect saved(evening.run).size == evening.notes.size
  })
}

test "a comment is in the take that it was begun in, whenever the takes come" (
  step: Step,
  steps: Steps,
) {
  set_time_limit(10m)
  spend([Step.stop(4), step, Step.begin] + steps)
}

test "that holds as late takes come, stop and go" {
  set_time_limit(120s)
  spend([
    :stop(4), :begin, :enter, :start(4), :reword, :stop(4), :connection(false), :start(0), :begin,
    :connection(true), :enter, :remove_last_take, :remove_last_take,
  ])
}

// A comment that's half written when its teacher looks elsewhere.
import test_tabs { BrowserTab, css }
import server/scenarios { wait }
import ../share/remarks { Remark }
import ./account { switch_to }
import ./main { play }
import ./rehearsals
import ./steps { Stopwatch, name_player, with_stopwatch }
import ./trio { Run, accept_all, at, on_day, remark_at, take_from }

with scenarios, test_tabs

// Its time, its end, its words and its names.
fn form(tab: BrowserTab) -> List<Text> {
  fields: List<Text> = ["At", "Until", "Comment"].map(label => tab.value(label))
  fields + tab.texts(css(".chip")).map(chip => Text(chip.cut(' ').0))
}

const empty: List<Text> = ["", "", ""]
const breathe: List<Text> = ["0:01", "0:05", "Breathe", "Piano"]

fn begin_breathe(run: Run) -> (BrowserTab, Stopwatch) {
  (tab, watch) = with_stopwatch(run)
  watch.wait_until("0:01")
  tab.type("Comment", "Breathe")
  tab.type("Until", "0:05")
  name_player(tab, "Piano (pia)")
  (tab, watch)
}

test "it's as it was left after a look at the score or a reload, and is saved once" {
  set_time_limit(5m)
  is_reloaded = each(false, true)
  play(() => {
    run = Run()
    (tab, watch) = begin_breathe(run)
    if not is_reloaded { tab.click("Score") }
    watch.wait_until("0:11")
    if is_reloaded { tab.reload() } else { tab.back() }
    expect form(tab) == breathe
    tab.press_in("Comment", "enter")
    expect tab.texts(css(".place")) == ["Bars 1–3"]
    tab.reload()
    expect form(tab) == empty
    remark = Remark { ..remark_at("0:01", "Breathe"), until: at("0:05"), named: [run.trio.piano] }
    for player in [run.trio.flo, run.trio.pia] {
      expect run.comments_for(player).map(it => it.remark) == [remark]
    }

    expect run.words_for(run.trio.cy).is_empty()
  })
}

test "it belongs to one person and one rehearsal" {
  set_time_limit(120s)
  play(() => {
    run = Run()
    another = Run { ..run, id: run.trio.rehearse() }
    _ = run.trio.add_teacher("tom")
    (tab, _) = begin_breathe(run)
    tab.visit(another.address())
    expect form(tab) == empty
    switch_to(tab, "tom", run.address())
    expect form(tab) == empty and not tab.screen().contains("Breathe")
    switch_to(tab, "tess", run.address())
    expect form(tab) == breathe
  })
}

test "it still follows a late take, and still lets its time go once it's erased" {
  set_time_limit(5m)
  (trip, is_erased) = (each(Trip.score_and_back, Trip.reload), each(false, true))
  play(() => {
    run = Run()
    run.change_takes(takes => takes[0].stop = at("0:01"))
    (tab, watch) = with_stopwatch(run)
    watch.wait_until("0:03")
    tab.type("Comment", "Warmer")
    tab.click("Pause")
    go(tab, trip)
    expect form(tab) == ["0:00.9", "", "Warmer"]
    if is_erased {
      tab.type("Comment", "")
      wait(6s)
      expect form(tab) == empty
      return
    }

    tab.press_in("Comment", "enter")
    run.change_takes(takes => takes.push(take_from(9, "0:02")))
    expect run.saved_comments() == ["0:03 Warmer"]
  })
}

test "each of a teacher's tabs comes back to its own" {
  set_time_limit(5m)
  is_opened_meanwhile = each(false, true)
  play(() => {
    run = Run()
    (tab, _) = begin_breathe(run)
    tab.click("Pause")
    if is_opened_meanwhile { tab.click("Score") }
    other = run.trio.tess.open_tab(run.address())
    other.type("At", "0:09")
    other.type("Comment", "Lighter")
    if not is_opened_meanwhile { tab.click("Score") }
    other.reload()
    tab.back()
    expect form(tab) == breathe and form(other) == ["0:09", "", "Lighter"]
    tab.reload()
    expect form(tab) == breathe
  })
}

test "one whose tab has closed is listed at the foot of the screen, until it's discarded" {
  set_time_limit(120s)
  play(() => {
    run = Run()
    (closed, watch) = with_stopwatch(run)
    watch.wait_until("0:01")
    closed.type("Comment", "Breathe")
    closed.close()
    tab = run.trio.tess.open_tab(run.address())
    expect form(tab) == empty
    expect tab.has_text(css(".drafts"), "Breathe") and tab.has_text(css(".drafts"), "0:01")
    tab.click("Discard")
    expect not tab.screen().contains("Breathe")
    tab.reload()
    expect form(tab) == empty
      and not tab.screen().contains("Breathe")
      and run.saved_comments().is_empty()
  })
}

// ## Generated trips

type Trip = score_and_back | by_links | my_part | another_rehearsal | reload

// A time that isn't whole is typed as far as its colon.
type Step = words | time(is_whole: Bool) | end(is_whole: Bool) | name | enter | go(Trip)
type Steps = List<Step> where it.size <= 8

fn go(tab: BrowserTab, trip: Trip) {
  match trip {
    :score_and_back => {
      tab.click("Score")
      tab.back()
    }
    :by_links | :another_rehearsal => {
      tab.click("Rehearsals")
      if trip is :another_rehearsal {
        tab.click(css("main a", showing: "Dress"))
        expect form(tab) == empty
        tab.click("Rehearsals")
      }

      tab.click(css("main a", showing: "First reading"))
    }
    :my_part => {
      tab.click("My part")
      tab.click("All comments")
    }
    :reload => tab.reload()
  }
}

// Tess also plays the cello, and her stopwatch is running.
fn write(steps: [Step]) {
  play(() => {
    run = Run()
    run.trio.hand_over(run.trio.cello, "tess")
    accept_all(run.trio.tess)
    _ = run.trio.tess.send(Server.rehearsals.add(run.trio.piece, on_day("Dress", "2027-03-02")))
    (tab, _) = with_stopwatch(run)
    var entered = List<Text>()
    for i, step in steps {
      wait(200ms)
      before = form(tab)
      match step {
        :words => tab.type("Comment", "Step {i}")
        :time(is_whole) => tab.type("At", if is_whole { "0:09" } else { "0:" })
        :end(is_whole) => tab.type("Until", if is_whole { "0:25" } else { "1:" })
        :name => if before.size == 3 { name_player(tab, "Piano (pia)") }
        :enter => {
          tab.click("Add comment")
          if before != empty and form(tab) == empty { entered.push("{before[0]} {before[2]}") }
        }
        :go(trip) => {
          go(tab, trip)
          expect form(tab) == before and not tab.screen().contains("may not have been saved")
        }
      }
    }

    expect run.saved_comments().sorted() == entered.sorted()
  })
}

test "wherever its teacher goes, the form is as they left it" (steps: Steps, trip: Trip) {
  set_time_limit(10m)
  write([Step.words] + steps + [Step.go(trip), Step.enter])
}

test "that holds on each trip, with a time that's half typed and after Enter" {
  set_time_limit(5m)
  trip = Step.go(each(Trip.all))
  write([:name, trip, :words, :end(false), trip, :end(true), :enter, trip, :time(false), trip])
}

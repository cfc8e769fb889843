// A comment that's begun after a stop, when the next take had started but wasn't known yet.
import test_tabs { BrowserTab, css }
import server/scenarios { wait }
import ./ensemble { offer_to }
import ./main { play }
import ./marking_takes { wait_until }
import ./poor_connection { enter, saved, timing }
import ./trio { Run, let_in }

with scenarios, test_tabs

test "a comment moves to the take that another teacher had started" {
  set_time_limit(5m)
  (is_tom_offline, is_entered_late) = (each(true, false), each(false, true))
  play(() => {
    run = Run()
    _ = run.trio.ann.send(Server.ensemble.add(run.trio.piece, :teacher, offer_to("tom", "Guest")))
    tom = let_in("tom").open_tab(run.address())
    (tess, began) = (timing(run), Clock.now())
    tom.click("Start the stopwatch")
    tom.type("From bar", "9")
    offline = if is_tom_offline { tom } else { tess }
    wait_until(began + 50ms, "0:03")
    tom.click("Stop the take")
    wait_until(began, "0:05")
    offline.set_network(:offline)
    wait_until(began, "0:06")
    enter(tess, "Breathe")
    wait_until(began + 50ms, "0:07")
    tom.click("Start a take")
    wait_until(began, "0:10")
    tess.type("Comment", "Warmer")
    if not is_entered_late { tess.press_in("Comment", "enter") }
    wait_until(began, "0:12")
    offline.set_network(:ok)
    wait_until(began, "0:15")
    if is_entered_late { tess.press_in("Comment", "enter") }
    wait(10s)
    expect saved(run) == ["0:02.9 Breathe", "0:10 Warmer"]
    expect tess.texts(css(".place")) == ["Bar 2", "Bar 9"]
    expect tess.texts(css(".about"))
      == ["0:02.9 · Take 1 · Opening, beat 2 · tess", "0:10 · Take 2 · Lament, beat 4 · tess"]
    expect run.words_for(run.trio.flo) == ["Breathe"]
    expect run.words_for(run.trio.cy) == ["Warmer"] and run.words_for(run.trio.pia) == ["Warmer"]
  })
}

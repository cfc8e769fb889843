// A comment that's half written when its teacher looks elsewhere.
import test_tabs { BrowserTab, css }
import server/scenarios { wait }
import ../share/delivery { Remark }
import ./account { switch_to }
import ./ensemble { offer_to }
import ./main { play }
import ./marking_takes { wait_until }
import ./poor_connection { name_the_piano, saved, timing }
import ./trio { Run, at, let_in, remark_at }

with scenarios, test_tabs

// Its time, its end, its words and its names.
fn form(tab: BrowserTab) -> List<Text> {
  fields: List<Text> = ["At", "Until", "Comment"].map(label => tab.value(label))
  fields + tab.texts(css(".chip")).map(chip => Text(chip.cut(' ').0))
}

const empty: List<Text> = ["", "", ""]
const breathe: List<Text> = ["0:01", "0:05", "Breathe", "Piano"]

// Also returns when the stopwatch began.
fn half_written(run: Run) -> (BrowserTab, Moment) {
  (tab, began) = (timing(run), Clock.now())
  wait_until(began, "0:01")
  tab.type("Comment", "Breathe")
  tab.type("Until", "0:05")
  name_the_piano(tab)
  (tab, began)
}

test "it's as it was left after a look at the score or a reload, and is saved once" {
  set_time_limit(5m)
  is_reloaded = each(false, true)
  play(() => {
    run = Run()
    (tab, began) = half_written(run)
    if not is_reloaded { tab.click("Score") }
    wait_until(began, "0:11")
    if is_reloaded { tab.reload() } else { tab.back() }
    expect form(tab) == breathe and not tab.screen().contains("You had typed")
    tab.press_in("Comment", "enter")
    expect tab.texts(css(".place")) == ["Bars 1–3"]
    tab.reload()
    expect form(tab) == empty
    remark = Remark { ..remark_at("0:01", "Breathe"), until: at("0:05"), named: [run.trio.piano] }
    for player in [run.trio.flo, run.trio.pia] {
      expect run.comments_for(player).map(it => it.remark) == [remark]
    }

    expect run.words_for(run.trio.cy).is_empty()
  })
}

test "it belongs to one person and one rehearsal" {
  set_time_limit(120s)
  play(() => {
    run = Run()
    another = Run { ..run, id: run.trio.rehearse() }
    _ = run.trio.ann.send(Server.ensemble.add(run.trio.piece, :teacher, offer_to("tom", "Guest")))
    _ = let_in("tom")
    (tab, _) = half_written(run)
    tab.visit(another.address())
    expect form(tab) == empty
    switch_to(tab, "tom", run.address())
    expect form(tab) == empty and not tab.screen().contains("Breathe")
    switch_to(tab, "tess", run.address())
    expect form(tab) == breathe
  })
}

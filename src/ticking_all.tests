// The checklist's "Tick them all" button.
import calls
import test_tabs { BrowserTab, css }
import server/scenarios { TestClient, becomes_true, kill, start, wait }
import ../share/remarks { Remark }
import ./main { play }
import ./trio { Run, accept_all, remark_at }
import ./comments
import ./rehearsals

with scenarios, test_tabs

// The flute gets all but "Warmer", the cello the middle three, and the piano just "Warmer".
fn commented() -> Run {
  run = Run()
  _ = run.say("0:01", "Breathe")
  _ = run.say("0:09", "Lighter")
  _ = run.say("0:15", "Together")
  _ = run.say("0:19", "Warmer")
  _ = run.add(Remark { ..remark_at("0:30", "Posture"), named: [run.trio.flute] })
  run
}

// Flo's tab, once she has ticked "Breathe".
fn begun(run: Run) -> BrowserTab {
  tab = run.trio.flo.open_tab(run.address())
  tab.click("Done: Bar 1, Breathe")
  tab
}

fn tick_them_all(tab: BrowserTab, question: Str) {
  tab.click("Tick them all")
  expect tab.is_visible(question)
  tab.click("Yes")
}

// What Tess sees that the flute, the cello and the piano have to do.
fn to_do(run: Run) -> List<Text> {
  run.trio.tess.open_tab(run.address()).texts(css(".progress td:last-child"))
}

fn saved_ticks(run: Run, player: TestClient) -> List<Bool> {
  run.comments_for(player).map(comment => comment.is_done)
}

test "it asks first, and then makes ordinary ticks on that player's comments alone" {
  play(() => {
    run = commented()
    tab = begun(run)
    tab.click("Tick them all")
    expect tab.is_visible("Tick off the 3 comments that are left?")
    tab.click("Cancel")
    expect tab.is_visible("1 of 4 ticked off") and to_do(run) == ["3", "3", "1"]
    tick_them_all(tab, "Tick off the 3 comments that are left?")
    expect tab.is_visible("4 of 4 ticked off") and not tab.is_visible("Tick them all")
    expect tab.is_focused(css(".toolbar")) and to_do(run) == ["0", "3", "1"]

    tab.click("Done: Bar 5, Lighter")
    expect tab.is_visible("3 of 4 ticked off") and tab.is_visible("Tick them all")
    tab.click("Hide ticked")
    tick_them_all(tab, "Tick off the comment that's left?")
    expect tab.is_visible("All done") and not tab.is_visible("Tick them all")
  })
}

test "it covers every part that they hold, and no other rehearsal" {
  play(() => {
    run = commented()
    run.trio.hand_over(run.trio.piano, "cy")
    accept_all(run.trio.cy)
    second = Run { ..run, id: run.trio.rehearse() }
    _ = second.say("0:09", "Still lighter")
    tab = run.trio.cy.open_tab(run.address())
    tick_them_all(tab, "Tick off the 3 comments that are left?")
    expect to_do(run) == ["4", "0", "0"] and to_do(second) == ["1", "1", "0"]
    tab.click("Rehearsals")
    expect tab.count(css(".rehearsal")) == 2
    expect tab.texts(css(".rehearsal .badge")) == ["1 to tick off"]
    tab.visit("/")
    expect tab.is_visible("1 to tick off")
  })
}

test "a teacher who plays has it under My part, for just what they get as a player" {
  play(() => {
    run = commented()
    run.trio.hand_over(run.trio.piano, "tess")
    accept_all(run.trio.tess)
    (tess, ann) = (run.trio.tess.open_tab(run.address()), run.trio.ann.open_tab(run.address()))
    expect tess.is_visible("Posture") and not tess.is_visible("Tick them all")
    expect ann.is_visible("Posture") and not ann.is_visible("Tick them all")
    tess.click("My part")
    tick_them_all(tess, "Tick off the comment that's left?")
    expect tess.is_visible("1 of 1 ticked off") and to_do(run) == ["4", "3", "0"]
  })
}

test "it isn't printed, and fits on a phone" {
  play(() => {
    run = commented()
    tab = begun(run)
    tab.resize(320, 700)
    expect tab.is_visible("Tick them all") and not tab.overflows_horizontally(css("html"))
    tab.set_printing(true)
    expect tab.is_visible("Lighter") and not tab.is_visible("Tick them all")
  })
}

test "offline it shows at once, and is saved if the connection is soon back" {
  play(() => {
    run = commented()
    tab = begun(run)
    tab.set_network(:offline)
    tick_them_all(tab, "Tick off the 3 comments that are left?")
    expect tab.count(css(".tick :checked")) == 4 and not tab.is_visible("Tick them all")
    wait(5s)
    tab.set_network(:ok)
    expect becomes_true(15s, () => tab.is_visible("4 of 4 ticked off"))
    expect to_do(run) == ["0", "3", "1"]
  })
}

test "if the connection stays away the player is told, and the list goes back" {
  play(() => {
    run = commented()
    tab = begun(run)
    tab.set_network(:offline)
    tick_them_all(tab, "Tick off the 3 comments that are left?")
    wait(2m)
    expect tab.has_text(css("body"), "The server can't be reached")
    expect tab.count(css(".tick :checked")) == 1 and tab.is_checked("Done: Bar 1, Breathe")
    tab.set_network(:ok)
    wait(1m)
    expect saved_ticks(run, run.trio.flo) == [true, false, false, false]
      and to_do(run) == ["3", "3", "1"]
    tick_them_all(tab, "Tick off the 3 comments that are left?")
    expect tab.is_visible("4 of 4 ticked off")
  })
}

test "presses and single ticks that are still being sent count in the order they were made" {
  line = each(0..3)
  play(() => {
    run = commented()
    tab = begun(run)
    tab.set_network(match line {
      0 => :offline
      1 => :lost_reply(1)
      else => :late_request(3s)
    })

    tab.click("Done: Bar 1, Breathe")
    tab.click("Done: Bar 5, Lighter")
    tab.click("Done: Bar 5, Together")
    tick_them_all(tab, "Tick off the 2 comments that are left?")
    expect tab.count(css(".tick :checked")) == 4
    tab.click("Done: Bar 5, Lighter")
    tick_them_all(tab, "Tick off the comment that's left?")
    expect tab.count(css(".tick :checked")) == 4
    tab.click("Done: Bar 5, Together")
    expect tab.count(css(".tick :checked")) == 3 and not tab.is_checked("Done: Bar 5, Together")
    tab.set_network(:ok)
    wait(1m)
    expect saved_ticks(run, run.trio.flo) == [true, true, false, true]
    expect tab.count(css(".tick :checked")) == 3 and tab.is_visible("3 of 4 ticked off")
  })
}

type News = added | reworded | retimed

test "a yes ticks nothing if there's news since the question, and the player is told" {
  (news, is_after_yes) = (each(News.all), each(false, true))
  play(() => {
    run = commented()
    tab = run.trio.flo.open_tab(run.address())
    tab.click("Tick them all")
    if is_after_yes {
      tab.set_network(:offline)
      tab.click("Yes")
    }

    match news {
      :added => _ = run.say("0:03", "Sing")
      :reworded => run.revise(run.comments_for(run.trio.flo)[2].id, it => it.words = "Apart")
      :retimed => run.change_takes(takes => takes[0].start.at = trio.at("0:01"))
    }

    wait(5s)
    if is_after_yes { tab.set_network(:ok) } else { tab.click("Yes") }
    expect becomes_true(15s, () => tab.has_text(css("body"), "Read them again"))
    expect tab.count(css(".tick :checked")) == 0 and not saved_ticks(run, run.trio.flo).has(true)
    tab.click("Tick them all")
    tab.click("Yes")
    expect not saved_ticks(run, run.trio.flo).has(false)
  })
}

test "a comment that's deleted, or one for someone else, doesn't stop a press" {
  play(() => {
    run = commented()
    tab = run.trio.flo.open_tab(run.address())
    tab.click("Tick them all")
    gone = copy run.comments_for(run.trio.tess)[1]
    seen = calls.Seen.of(gone.remark)
    run.trio.tess.send(Server.comments.delete(run.trio.piece, run.id, gone.id, seen))
    _ = run.say("0:20", "Slower")
    wait(5s)
    tab.click("Yes")
    expect tab.is_visible("3 of 3 ticked off") and to_do(run) == ["0", "3", "2"]
  })
}

test "one press ticks 500 comments, and they last through a restart" {
  set_time_limit(120s)
  play(() => {
    run = Run()
    for n in 0..500 { _ = run.say("0:09", "Note {n}") }
    tab = run.trio.flo.open_tab(run.address())
    tick_them_all(tab, "Tick off the 500 comments that are left?")
    expect tab.is_visible("500 of 500 ticked off")
    kill()
    start([])
    expect saved_ticks(run, run.trio.flo) == List.filled(500, true)
    expect run.trio.cy.send(Server.rehearsals.list(run.trio.piece))[0].to_do == 500
  })
}

// A teacher who goes on commenting while their connection is down or unreliable.
import calls { Seen }
import test_server { NetworkMode, every_time }
import test_tabs { BrowserTab, css, in_row }
import server/scenarios { kill, start, wait }
import ../share/remarks { Remark, Words }
import ./account { switch_to }
import ./main { play }
import ./pieces
import ./steps { Spot, enter, enter_at, name_player, pick, with_stopwatch }
import ./trio { Run, at, remark_at }

with scenarios, test_tabs

test "a comment is added once, whatever the network does" {
  set_time_limit(120s)
  play(() => {
    run = Run()
    tab = run.trio.tess.open_tab(run.address())
    tab.type("At", "0:01")
    tab.type("Comment", "Breathe")
    tab.set_network(each(:lost_request(1), :lost_reply(1), :repeat(5s)))
    tab.click("Add comment")
    wait(45s)
    expect run.words_for(run.trio.flo) == ["Breathe"] and tab.value("Comment") == ""
  })
}

test "a comment that's begun while the last is still saving has its own time" {
  set_time_limit(120s)
  play(() => {
    run = Run()
    (tab, watch) = with_stopwatch(run)
    watch.wait_until("0:05")
    tab.set_network(:offline)
    enter(tab, "Breathe")
    watch.wait_until("0:09")
    tab.type("Comment", "Softer")
    seen_at_once = tab.value("Comment")
    wait(11s)
    tab.set_network(:ok)
    wait(10s)
    tab.press_in("Comment", "enter")
    expect run.saved_comments() == ["0:05 Breathe", "0:09 Softer"] and seen_at_once == "Softer"
    expect tab.texts(css(".place")) == ["Bar 3", "Bar 5 1st time"]
    expect run.words_for(run.trio.flo) == ["Breathe", "Softer"]
    expect run.words_for(run.trio.cy) == ["Softer"] and run.words_for(run.trio.pia).is_empty()
  })
}

test "comments that are entered in an outage wait, and are then saved with no further press" {
  set_time_limit(120s)
  play(() => {
    run = Run()
    (tab, watch) = with_stopwatch(run)
    watch.wait_until("0:05")
    tab.set_network(:offline)
    name_player(tab, "Piano (pia)")
    enter(tab, "Breathe")
    watch.wait_until("0:09")
    enter(tab, "Softer")
    watch.wait_until("0:15")
    enter(tab, "Echo")
    waiting = tab.texts(css(".unsent .status"))
    wait(5s)
    tab.set_network(:ok)
    wait(10s)
    expect run.saved_comments() == ["0:05 Breathe", "0:09 Softer", "0:15 Echo"]
    expect waiting == ["Waiting", "Waiting", "Waiting"] and tab.count(css(".unsent")) == 0
    expect tab.texts(css(".place")) == ["Bar 3", "Bar 5 1st time", "Bar 5 2nd time"]
    expect run.words_for(run.trio.pia) == ["Breathe"]
  })
}

test "after a long outage, comments are still on show with their times, and are saved once" {
  set_time_limit(5m)
  play(() => {
    run = Run()
    (tab, watch) = with_stopwatch(run)
    watch.wait_until("0:05")
    tab.set_network(:offline)
    enter(tab, "Breathe")
    watch.wait_until("0:09")
    enter(tab, "Softer")
    tab.click("Pause")
    wait(2m)
    expect tab.texts(css(".said")) == ["Breathe", "Softer"] and tab.count(css(".comment")) == 0
    expect tab.texts(css(".unsent .muted")) == ["0:05 · Bar 3", "0:09 · Bar 5, 1st time"]
    tab.set_network(:ok)
    wait(10s)
    expect tab.texts(css(".unsent .status")) == ["Not saved", "Not saved"]
    tab.click("Send again the comment at 0:09")
    wait(1s)
    tab.click("Send again the comment at 0:05")
    expect run.saved_comments() == ["0:05 Breathe", "0:09 Softer"]
      and tab.count(css(".unsent")) == 0
  })
}

// ## Comments that aren't saved

test "a refused comment holds up no other, and is sent again or discarded" {
  set_time_limit(120s)
  is_discarded = each(false, true)
  play(() => {
    run = Run()
    tab = run.trio.tess.open_tab(run.address())
    tab.set_network(:offline)
    name_player(tab, "Piano (pia)")
    enter_at(tab, "0:05", "Breathe")
    enter_at(tab, "0:09", "Softer")
    expect tab.texts(css(".unsent .muted"))[0] == "0:05 · Bar 3 · Names Piano"
    run.trio.remove(run.trio.piano)
    tab.set_network(:ok)
    wait(10s)
    expect run.saved_comments() == ["0:09 Softer"] and tab.texts(css(".said")) == ["Breathe"]
    expect tab.is_visible("One of those parts has been removed from the ensemble.")
    if is_discarded {
      tab.click("Discard the comment at 0:05")
      tab.click("Discard")
    } else {
      tab.click("Send again the comment at 0:05")
    }

    tab.reload()
    expect run.saved_comments()
      == if is_discarded { ["0:09 Softer"] } else { ["0:05 Breathe", "0:09 Softer"] }
    expect tab.count(css(".unsent")) == 0
  })
}

test "a comment that never gets through, or is never answered, holds up no other" {
  set_time_limit(120s)
  fault = each(:lost_request(every_time), NetworkMode.lost_reply(every_time))
  play(() => {
    run = Run()
    tab = run.trio.tess.open_tab(run.address())
    tab.set_network(fault, only: "Breathe")
    enter_at(tab, "0:05", "Breathe")
    enter_at(tab, "0:09", "Softer")
    wait(1m)
    expect run.saved_comments().has("0:09 Softer") and tab.texts(css(".said")) == ["Breathe"]
    enter_at(tab, "0:15", "Echo")
    expect tab.texts(css(".unsent .status")) == ["Not confirmed"]
    tab.set_network(:ok)
    tab.click("Send again the comment at 0:05")
    expect run.saved_comments() == ["0:05 Breathe", "0:09 Softer", "0:15 Echo"]
    expect tab.count(css(".unsent")) == 0
  })
}

test "an unsaved comment is on show on other screens, even when its rehearsal has gone" {
  set_time_limit(120s)
  play(() => {
    run = Run()
    tab = run.trio.tess.open_tab(run.address())
    tab.set_network(:offline)
    enter_at(tab, "0:05", "Breathe")
    run.trio.ann.send(Server.pieces.delete(run.trio.piece, Seen.of("Tides")))
    tab.set_network(:ok)
    wait(15s)
    expect tab.is_visible("Go to your pieces") and tab.texts(css(".said")) == ["Breathe"]
    tab.click("Go to your pieces")
    expect tab.texts(css(".unsent .muted")) == ["0:05 · A rehearsal of Tides"]
    expect tab.texts(css(".unsent .status")) == ["Not saved"]
  })
}

test "an unsaved comment outlasts a sign-out, and isn't shown to whoever signs in next" {
  set_time_limit(120s)
  play(() => {
    run = Run()
    tab = run.trio.tess.open_tab(run.address())
    tab.set_network(:offline)
    enter_at(tab, "0:05", "Breathe")
    wait(45s)
    tab.set_network(:ok)
    switch_to(tab, "ann", run.address())
    expect tab.is_visible("No comments yet") and tab.count(css(".unsent")) == 0
    switch_to(tab, "tess", run.address())
    tab.click("Send again the comment at 0:05")
    expect run.comments_for(run.trio.flo).map(it => it.remark) == [remark_at("0:05", "Breathe")]
  })
}

test "two tabs that both send the waiting comments save each once" {
  set_time_limit(120s)
  play(() => {
    run = Run()
    tab = run.trio.tess.open_tab(run.address())
    other = run.trio.tess.open_tab("/pieces/{run.trio.piece}/score")
    tab.set_network(:offline)
    enter_at(tab, "0:05", "Breathe")
    enter_at(tab, "0:09", "Softer")
    expect other.texts(css(".said")) == ["Breathe", "Softer"]
    if each(false, true) { tab.close() }
    other.set_network(:ok)
    wait(15s)
    expect run.saved_comments() == ["0:05 Breathe", "0:09 Softer"]
      and other.count(css(".unsent")) == 0
  })
}

test "comments wait and are saved on a device that can store nothing" {
  set_time_limit(120s)
  play(() => {
    run = Run()
    tab = run.trio.tess.open_tab(run.address())
    tab.set_storage_full(true)
    tab.set_network(:offline)
    enter_at(tab, "0:05", "Breathe")
    enter_at(tab, "0:09", "Softer")
    expect tab.texts(css(".said")) == ["Breathe", "Softer"]
    tab.set_network(:ok)
    wait(15s)
    expect run.saved_comments() == ["0:05 Breathe", "0:09 Softer"]
      and tab.count(css(".unsent")) == 0
  })
}

test "a comment that was waiting before there were takes is still sent" {
  set_time_limit(120s)
  play(() => {
    run = Run()
    tab = run.trio.tess.open_tab(run.address())
    kept = `[{"id":"old","piece_id":"PIECE","piece_title":"Tides","rehearsal_id":"REHEARSAL",`
      + `"remark":{"at":"0:05","words":"Breathe","named":[]},"stage":"waiting"}]`
    tab.store(
      :unsent,
      "unsent comments",
      kept.replace("PIECE", run.trio.piece).replace("REHEARSAL", run.id),
    )
    tab.reload()
    expect run.saved_comments() == ["0:05 Breathe"]
  })
}

// ## Generated evenings

type Line = good | down | loses_requests | loses_replies | slow | repeats

// Each comment is begun with the playhead at `spot`, which has moved on by the time of its Enter.
type Step =
  | write(spot: Spot, has_end: Bool, names_piano: Bool)
  | connection(Line)
  | pause(is_long: Bool)
  | send_again
  | reload
  | crash

type Steps = List<Step> where it.size <= 8

data Evening { run: Run, tab: BrowserTab, entered: List<Remark> = [], is_down: Bool = false }

fn Evening.apply(edit self, step: Step) {
  match step {
    :write(spot, has_end, names_piano) => @write(spot, has_end, names_piano)
    :connection(line) => @connect(line)
    :pause(is_long) => wait(if is_long { 45s } else { 3s })
    :send_again => @send_again()
    :reload => {
      if @is_down { @connect(:good) }
      @tab.reload()
    }
    :crash => {
      kill()
      start([])
    }
  }
}

fn Evening.write(edit self, spot: Spot, has_end: Bool, names_piano: Bool) {
  words = Words.of("Note {@entered.size}") else panic("it's short")
  pick(@tab, spot)
  @tab.type("Comment", words)
  expect @tab.value("Comment") == words
  pick(@tab, if spot is :opening { :lament } else { :opening })
  if has_end { @tab.type("Until", "0:25") }
  if names_piano { name_player(@tab, "Piano (pia)") }
  @tab.press_in("Comment", "enter")
  @entered.push(Remark {
    ..remark_at(spot.time, words),
    until: if has_end { at("0:25") } else { none },
    named: if names_piano { [@run.trio.piano] } else { [] },
  })
}

fn Evening.connect(edit self, line: Line) {
  @is_down = line is :down
  @tab.set_network(:ok)
  match line {
    :good => {}
    :down => @tab.set_network(:offline)
    :loses_requests => @tab.set_network(:lost_request(20), optional: true)
    :loses_replies => @tab.set_network(:lost_reply(20), optional: true)
    :slow => @tab.set_network(:late_request(40s), optional: true)
    :repeats => @tab.set_network(:repeat(5s), optional: true)
  }
}

fn Evening.send_again(self) {
  for remark in @entered {
    button = in_row(remark.words, css(".send-again"))
    if @tab.count(css(".unsent:has(.send-again) .said", text: remark.words)) > 0 {
      @tab.click(button)
    }
  }
}

// Whatever is saved was entered, and is there once. The rest is on the screen, with its time.
fn Evening.check(self) {
  remarks = @run.comments_for(@run.trio.tess).map(it => it.remark)
  expect remarks.all(remark => @entered.has(remark) and remarks.count(it => it == remark) == 1)
  for remark in @entered.filter(it => not remarks.has(it)) {
    rows = @tab.texts(css(".unsent", showing: remark.words))
    expect rows.size == 1 and rows[0].contains("{remark.at}")
  }
}

fn spend(steps: [Step]) {
  play(() => {
    run = Run()
    var evening = Evening { tab: run.trio.tess.open_tab(run.address()), run }
    for step in steps {
      evening.apply(step)
      evening.check()
    }

    evening.connect(:good)
    wait(45s)
    evening.send_again()
    wait(45s)
    evening.check()
    expect run.saved_comments().size == evening.entered.size
      and evening.tab.count(css(".unsent")) == 0
  })
}

const first_comment = Step.write(:opening, true, true)
const second_comment = Step.write(:lament, false, false)

test "an entered comment is saved once as it was begun, or is seen not to be" (
  line: Line,
  steps: Steps,
) {
  set_time_limit(10m)
  spend([Step.connection(line), first_comment, second_comment] + steps)
}

test "that holds through each kind of bad connection, and a reload" {
  set_time_limit(10m)
  (line, is_long) = (each(Line.all), each(false, true))
  spend([:connection(line), first_comment, second_comment, :pause(is_long), :reload])
}

// A rehearsal that stops and goes back. Most of these begin with `three_takes`, in trio.tests.
import calls { Seen }
import test_tabs { BrowserTab, css }
import server/scenarios { TestClient, wait }
import ../share/remarks { Remark }
import ../share/timeline { Place }
import ../share/timing { Landmark, Take, Timing }
import ./main { play }
import ./rehearsals
import ./sections
import ./steps { enter, name_player }
import ./trio { Run, at, remark_at, take_from, three_takes, with_three_takes }

with scenarios

fn refusal(run: Run, make_edit: fn(edit List<Take>)) -> Text {
  run.change_takes(make_edit) catch error { return error.message }
  "saved"
}

test "takes that don't fit are refused with the take and the reason, and change nothing" {
  play(() => {
    run = with_three_takes()
    expect refusal(run, takes => takes[1].landmarks.push(Landmark { bar: 8, at: at("0:40") }))
      == "Take 2: Bar 8 at 0:40 has to come before take 3 starts, at 0:40."
    expect refusal(run, takes => takes[0].stop = at("0:31"))
      == "Take 1: It can't stop after take 2 starts, at 0:30."
    expect refusal(run, takes => takes[1].end = at("0:40.1"))
      == "Take 2: It can't end after take 3 starts, at 0:40."
    expect refusal(run, takes => takes[0].end = at("0:28"))
      == "Take 1: A take can have an end or a stop, but not both."
    expect refusal(run, takes => takes[1].stop = at("0:30"))
      == "Take 2: The stop has to come after the other times."
    expect refusal(run, takes => takes.push(Take { ..take_from(1, "0:30"), id: 7 }))
      == "Take 2: It has to start before take 3 starts, at 0:30."
    expect refusal(run, takes => takes.push(take_from(8, "0:50", pass: 2)))
      == "Take 4: Bar 8 is only played once."
    expect refusal(run, takes => takes.clear()) == "A rehearsal needs at least one take."
    expect run.timing() == three_takes()

    expect refusal(run, takes => takes[0].stop = at("0:30")) == "saved"
    expect refusal(run, takes => takes[1].end = at("0:40")) == "saved"
  })
}

test "the current score isn't used unless every take fits it" {
  play(() => {
    run = with_three_takes()
    (piece, original) = (run.trio.piece, run.trio.sections())
    run.trio.ann.send(Server.sections.remove(piece, Seen.of(original[2])))
    expect run.use_current_score() fails e
      and e.message.ends_with("Take 3: The score has no bar 9.")
    expect run.trio.flo.send(Server.rehearsals.get(piece, run.id)).sections == original
    expect run.timing() == three_takes()
  })
}

// ## Lists and ticks

fn with_five_comments() -> Run {
  run = with_three_takes()
  _ = (run.say("0:34", "E"), run.say("0:09", "A"), run.say("0:10", "B"), run.say("0:31", "D"))
  _ = run.add(Remark { ..remark_at("0:20", "C"), named: [run.trio.flute] })
  run
}

test "every list is in the order of the unfolded score, and then of time" {
  play(() => {
    run = with_five_comments()
    expect run.words_for(run.trio.tess) == ["D", "A", "E", "B", "C"]
    expect run.words_for(run.trio.flo) == ["D", "A", "E", "B", "C"]
    expect run.words_for(run.trio.cy) == ["A", "E", "B"] and run.words_for(run.trio.pia).is_empty()
  })
}

fn all_ticked_by_flo() -> Run {
  run = with_five_comments()
  for i in 0..5 { run.trio.flo.send(run.ticking(run.trio.flo, i)) }
  run
}

fn to_do(run: Run, player: TestClient) -> List<(Text, Place?)> {
  run.comments_for(player)
    .filter(it => not it.is_done)
    .map(it => (Text(it.remark.words), it.version.first))
}

test "a tick outlasts its take's number" {
  play(() => {
    run = all_ticked_by_flo()
    run.change_takes(takes => takes.push(take_from(1, "0:15")))
    expect run.timing().takes.map(it => "{it.start.at}") == ["0:00", "0:15", "0:30", "0:40"]
    expect run.words_for(run.trio.flo) == ["C", "D", "A", "E", "B"]
    expect to_do(run, run.trio.flo) == [("C", Place { bar: 3, pass: 1 })]
  })
}

test "moving a take only brings back the comments that change bars" {
  play(() => {
    run = all_ticked_by_flo()
    run.change_takes(takes => takes[1].start.at = at("0:31"))
    expect to_do(run, run.trio.flo) == [("E", Place { bar: 4, pass: 1 })]
    expect run.words_for(run.trio.cy) == ["A", "B"]
  })
}

// ## On the page

fn preview(tab: BrowserTab, time: Str, until: Str = "") -> Text {
  tab.type("At", time)
  tab.type("Until", until)
  tab.texts(css(".preview > *")).join(" | ")
}

const nobody = "Nobody will get this unless you name them."

test "a typed time lands in its take" with test_tabs {
  set_time_limit(120s)
  play(() => {
    run = with_three_takes()
    tab = run.trio.tess.open_tab(run.address())
    expect preview(tab, "0:09") == "Bar 5, 1st time | Take 1 · Dance, beat 3 | Goes to Flute, Cello"
    expect preview(tab, "0:10.1")
      == "Bar 6, 1st time | Take 1 · Dance, beat 2 | Goes to Flute, Cello"
    expect preview(tab, "0:10.2") == "No bar | Between takes | {nobody}"
    expect preview(tab, "0:20") == "No bar | Between takes | {nobody}"
    expect preview(tab, "0:31") == "Bar 3 | Take 2 · Opening, beat 3 | Goes to Flute"
    expect preview(tab, "0:35") == "Bar 5, 1st time | Take 2 · Dance, beat 3 | Goes to Flute, Cello"
    expect preview(tab, "0:39.9") == "Bar 8 | Take 2 · Dance, beat 3 | Goes to Flute, Cello"
    expect preview(tab, "0:40") == "Bar 9 | Take 3 · Lament, beat 1 | Goes to Cello, Piano"
    expect preview(tab, "0:48") == "No bar | After the last bar | {nobody}"
  })
}

test "a landmark only moves the bars of its own take" with test_tabs {
  set_time_limit(120s)
  play(() => {
    run = with_three_takes()
    run.change_takes(takes => takes[1].landmarks.push(Landmark { bar: 5, at: at("0:36") }))
    tab = run.trio.tess.open_tab(run.address())
    expect preview(tab, "0:35").starts_with("Bar 4 | Take 2")
    expect preview(tab, "0:39.9").starts_with("Bar 7, 1st time | Take 2")
    expect preview(tab, "0:10.1").starts_with("Bar 6, 1st time | Take 1 · Dance, beat 2")
    expect preview(tab, "0:44").starts_with("Bar 10 | Take 3 · Lament, beat 1")
  })
}

test "a passage across takes is about just the bars that were heard" with test_tabs {
  set_time_limit(120s)
  play(() => {
    run = with_three_takes()
    tab = run.trio.tess.open_tab(run.address())
    expect preview(tab, "0:09", until: "0:33")
      == "Bar 5, 1st time, to bar 4 | Takes 1 to 2 · Dance to Opening | Goes to Flute, Cello"
    expect preview(tab, "0:20", until: "0:33") == "Bars 3–4 | Take 2 · Opening | Goes to Flute"

    run.change_takes(takes => takes[0].stop = at("0:07"))
    tab.reload()
    expect preview(tab, "0:05", until: "0:33")
      == "Bar 3, to bar 4 | Takes 1 to 2 · Opening | Goes to Flute"

    run.change_takes(takes => takes[0].stop = at("0:04"))
    tab.reload()
    expect preview(tab, "0:01", until: "0:33")
      == "Bars 1–4 | Takes 1 to 2 · Opening | Goes to Flute"
  })
}

test "a passage that runs past the last bar has the bars that it covers, and no warning"
    with test_tabs {
  set_time_limit(120s)
  play(() => {
    run = with_three_takes()
    tab = run.trio.tess.open_tab(run.address())
    tab.type("At", "0:45")
    tab.type("Until", "1:00")
    enter(tab, "Hold")
    expect tab.texts(css(".place")) == ["Bar 10"]
    expect tab.texts(css(".about")) == ["0:45–1:00 · Take 3 · Lament · tess"]
    expect tab.texts(css(".reader")) == ["Cello", "Piano"]
    expect not tab.screen().contains("outside the music")
  })
}

test "a comment between takes reaches those it names, and is listened to at its own time"
    with test_tabs {
  set_time_limit(120s)
  play(() => {
    run = with_three_takes()
    tab = run.trio.tess.open_tab(run.address())
    tab.type("At", "0:20")
    name_player(tab, "Piano (pia)")
    name_player(tab, "Flute (flo)")
    enter(tab, "Tune")
    run.add_recording(run.trio.ann)
    pia = run.trio.pia.open_tab(run.address())
    expect pia.texts(css(".naming")) == ["Names Flute, Piano"]
    pia.click("Listen to the comment at 0:20")
    expect pia.texts(css(".readout > *")) == ["0:20.0"]
  })
}

test "a player's comments say their takes, and are listened to in them" with test_tabs {
  set_time_limit(120s)
  play(() => {
    run = with_five_comments()
    _ = run.say("0:35", "F")
    run.add_recording(run.trio.tess)
    tab = run.trio.flo.open_tab(run.address())
    expect tab.texts(css(".about")) == [
      "0:31 · Take 2 · Opening, beat 3 · tess",
      "0:09 · Take 1 · Dance, beat 3 · tess",
      "0:34 · Take 2 · Dance, beat 1 · tess",
      "0:35 · Take 2 · Dance, beat 3 · tess",
      "0:10 · Take 1 · Dance, beat 2 · tess",
      "0:20 · Between takes · tess",
    ]

    expect tab.texts(css(".unplaced")) == ["No bar"]
    tab.click("Listen to the comment at 0:09")
    expect tab.texts(css(".readout > *")) == ["0:08.0", "Bar 5, 1st time", "Take 1", "Dance"]
    tab.click("Listen to the comment at 0:35")
    expect tab.texts(css(".readout > *")) == ["0:34.0", "Bar 5, 1st time", "Take 2", "Dance"]
  })
}

test "a rehearsal's only take isn't named" with test_tabs {
  play(() => {
    run = Run()
    landmarks = [Landmark { bar: 9, at: at("0:34") }]
    run.change_takes(takes => takes[0] = Take {
      ..take_from(3, "0:05"),
      landmarks,
      end: at("0:50"),
    })

    _ = run.say("0:43", "Sing")
    tab = run.trio.cy.open_tab(run.address())
    expect tab.texts(css(".place")) == ["Bar 10"] and not tab.screen().contains("Take")
  })
}

test "the map shows each take and the gaps between, and picks a bar in its take" with test_tabs {
  set_time_limit(120s)
  play(() => {
    run = with_three_takes()
    tab = run.trio.flo.open_tab(run.address())
    expect tab.texts(css(".take")) == ["Take 1", "Take 2", "Take 3"]
    expect tab.attribute(css(".gap"), "aria-label") == "Between takes: 0:10.2–0:30"
    expect tab.texts(css(".passage small")) == ["1–4", "5–6, 1st", "3–4", "5–8, 1st", "9–10"]
    expect tab.texts(css(".times span")) == ["0:00", "0:08", "0:30", "0:34", "0:40"]
    tab.point_at(css(".take", text: "Take 2"), 5.0, 5.0)
    tab.pointer_down()
    tab.pointer_up()
    expect tab.texts(css(".readout > *")) == ["0:30.0", "Bar 3", "Take 2", "Opening"]
  })
}

// ## Under Timing

fn add_take(tab: BrowserTab, number: Int, bar: Int, time: Str) {
  tab.click("Add a take")
  tab.type("Start of take {number}: bar", "{bar}")
  tab.type("Start of take {number}: at", time)
}

test "the composer adds, changes and removes takes" with test_tabs {
  set_time_limit(120s)
  play(() => {
    run = Run()
    tab = run.trio.ann.open_tab(run.address())
    tab.click("Timing")
    expect not tab.is_visible("Remove take 1")
    tab.type("Or they stop at", "0:10.2")
    add_take(tab, 2, bar: 9, time: "0:40")
    add_take(tab, 3, bar: 11, time: "0:30")
    tab.click("Save")
    expect tab.is_visible("Take 2: The score has no bar 11.")
    expect tab.value("Start of take 2: bar") == "11"
    tab.type("Start of take 2: bar", "3")
    tab.click("Add a landmark of take 2")
    tab.type("Landmark 1 of take 2: bar", "5")
    tab.type("Landmark 1 of take 2: at", "0:36")
    tab.click("Save")
    expect run.saved_takes() == ["1 at 0:00 to 0:10.2", "3 at 0:30", "9 at 0:40"]
    expect tab.texts(css(".times span")) == ["0:00", "0:08", "0:30", "0:36", "0:40"]

    tab.click("Timing")
    tab.click("Remove take 1")
    tab.click("Save")
    expect run.saved_takes() == ["3 at 0:30", "9 at 0:40"]
      and tab.is_visible("Music from 0:30 to 0:48")
  })
}

test "an open form doesn't undo a take that someone else has added" with test_tabs {
  set_time_limit(120s)
  play(() => {
    run = with_three_takes()
    tab = run.trio.ann.open_tab(run.address())
    tab.click("Timing")
    add_take(tab, 4, bar: 2, time: "0:20")
    tab.type("Start of take 2: at", "0:31")
    run.change_takes(takes => takes.push(take_from(1, "0:15")))
    wait(15s)
    tab.click("Save")
    wait(1s)
    tab.click("Save")
    expect run.saved_takes()
      == ["1 at 0:00 to 0:10.2", "1 at 0:15", "2 at 0:20", "3 at 0:31", "9 at 0:40"]
  })
}

// A piece that begins with an upbeat, for the trio's flute and cello.
//
// | Section | A bar takes | Played at                         | By              |
// | Upbeat  | 1 s         | 0:00, for one bar                 | Flute           |
// | Tune    | 4 s         | 0:01 and 0:17, for four bars each | Flute and Cello |
import calls { Seen }
import test_tabs { css }
import server/scenarios
import ../share/score { Section }
import ../share/timing { Landmark, Take, one_take }
import ./main { play }
import ./rehearsals
import ./sections
import ./trio { Run, Trio, at, take_from }

with scenarios, test_tabs

fn with_upbeat(is_pickup: Bool) -> Trio {
  trio = Trio()
  for section in trio.sections() {
    trio.ann.send(Server.sections.remove(trio.piece, Seen.of(section)))
  }

  for section in [
    Section { name: "Upbeat", bars: 1, beats: 1, tempo: 60, parts: [trio.flute], is_pickup },
    Section { name: "Tune", bars: 4, tempo: 60, repeats: 1, parts: [trio.flute, trio.cello] },
  ] {
    _ = trio.ann.send(Server.sections.add(trio.piece, section))
  }

  trio
}

fn rehearsed(trio: Trio) -> Run { Run { id: trio.rehearse(), trio } }

test "the composer marks the pickup, and the score counts from the next bar" {
  set_time_limit(120s)
  play(() => {
    trio = with_upbeat(is_pickup: false)
    tab = trio.ann.open_tab("/pieces/{trio.piece}/score")
    expect tab.texts(css(".summary .bars")) == ["Bar 1", "Bars 2–5"]
    tab.click("Edit Upbeat")
    tab.click("This is the pickup, which is bar 0")
    tab.click("Save")
    expect tab.texts(css(".summary .bars")) == ["Bar 0", "Bars 1–4"] and tab.is_visible("Pickup")
    expect tab.texts(css(".passage small")) == ["0", "1–4, 1st", "1–4, 2nd"]

    tab.type("Which bar is at", "0:00")
    tab.type("When is bar", "0")
    expect tab.texts(css("output")) == ["Bar 0, on beat 1, in Upbeat", "At 0:00"]
    tab.type("Which bar is at", "0:29")
    tab.type("When is bar", "4")
    expect tab.texts(css("output"))
      == ["Bar 4, 2nd time, on beat 1, in Tune", "1st time at 0:13, 2nd time at 0:29"]

    tab.click("Edit Tune")
    tab.click("This is the pickup, which is bar 0")
    tab.click("Save")
    expect tab.is_visible("A pickup has to be the first section, and “Tune” wouldn't be.")
  })
}

test "a new rehearsal starts on the pickup, whose comments go to those who play it" {
  set_time_limit(120s)
  play(() => {
    run = rehearsed(with_upbeat(is_pickup: true))
    _ = (run.say("0:00.5", "Lift"), run.say("0:01", "Land"), run.say("0:22", "Echo"))
    expect run.words_for(run.trio.flo) == ["Lift", "Land", "Echo"]
    expect run.words_for(run.trio.cy) == ["Land", "Echo"]
    tab = run.trio.tess.open_tab(run.address())
    expect tab.texts(css(".place")) == ["Bar 0", "Bar 1 1st time", "Bar 2 2nd time"]
    tab.click("Timing")
    expect tab.value("Start: bar") == "0"
    tab.type("Start: at", "0:10")
    tab.click("Save")
    expect tab.is_visible("Music from 0:10 to 0:43")
  })
}

test "a change that would make the pickup longer, or not first, is refused with the reason" {
  play(() => {
    trio = with_upbeat(is_pickup: true)
    (piece, ann, was) = (trio.piece, trio.ann, trio.sections())
    expect trio.revise(0, section => section.bars = 2) fails e
      and e.message == "A pickup has to be one bar long, and “Upbeat” would have 2."
    expect trio.revise(1, section => section.is_pickup = true) fails e
      and e.message.contains("has to be the first section")
    expect ann.send(Server.sections.move(piece, was[1].id, was[0].id)) fails e
      and e.message.contains("has to be the first section")
    expect ann.send(Server.sections.move(piece, was[0].id, none)) fails e
      and e.message.contains("has to be the first section")
    expect ann.send(Server.sections.add(piece, was[0])) fails e
      and e.message.contains("has to be the first section")
    expect trio.sections() == was
  })
}

test "with no pickup, there's no bar 0" {
  play(() => {
    trio = with_upbeat(is_pickup: false)
    timing = one_take(Take { landmarks: [Landmark { bar: 0, at: at("0:05") }] })
    expect trio.retime(trio.rehearse(), timing) fails e and e.message == "The score has no bar 0."
  })
}

test "a past rehearsal keeps its numbers until it takes the score, and then keeps its music" {
  set_time_limit(120s)
  play(() => {
    run = rehearsed(with_upbeat(is_pickup: false))
    (piece, flo) = (run.trio.piece, run.trio.flo)
    timing = one_take(Take { landmarks: [Landmark { bar: 2, pass: 2, at: at("0:34") }] })
    run.trio.retime(run.id, timing)
    _ = (run.say("0:01", "Lift"), run.say("0:03", "Land"), run.say("0:35", "Echo"))
    for i in 0..3 { flo.send(run.ticking(flo, i)) }
    run.trio.revise(0, section => section.is_pickup = true)
    tab = run.trio.tess.open_tab(run.address())
    expect tab.texts(css(".place")) == ["Bar 1", "Bar 2 1st time", "Bar 2 2nd time"]
    expect flo.send(Server.rehearsals.get(piece, run.id)).timing == timing
    expect flo.send(Server.rehearsals.list(piece))[0].to_do == 0

    tab.click("Use the current score")
    tab.click("Use it")
    expect flo.send(Server.rehearsals.get(piece, run.id)).timing == one_take(Take {
      start: Landmark { bar: 0, at: at("0:00") },
      landmarks: [Landmark { bar: 1, pass: 2, at: at("0:34") }],
    })

    expect tab.texts(css(".place")) == ["Bar 0", "Bar 1 1st time", "Bar 1 2nd time"]
    expect run.words_for(flo) == ["Lift", "Land", "Echo"]
    expect run.words_for(run.trio.cy) == ["Land", "Echo"]
    expect flo.send(Server.rehearsals.list(piece))[0].to_do == 3

    run.trio.revise(0, section => section.is_pickup = false)
    run.use_current_score()
    expect flo.send(Server.rehearsals.get(piece, run.id)).timing == timing
  })
}

test "every take stays on its music when the pickup is marked" {
  play(() => {
    run = rehearsed(with_upbeat(is_pickup: false))
    run.change_takes(takes => takes.push(take_from(3, "0:20", pass: 2)))
    run.trio.revise(0, section => section.is_pickup = true)
    run.use_current_score()
    expect run.timing().takes.map(it => it.start)
      == [Landmark { bar: 0, at: at("0:00") }, Landmark { bar: 2, pass: 2, at: at("0:20") }]
  })
}

test "a rehearsal from bar 0 can't use a score without the pickup, until its start is changed" {
  set_time_limit(120s)
  play(() => {
    trio = Trio()
    (piece, ann, opening) = (trio.piece, trio.ann, copy trio.sections()[0])
    upbeat = ann.send(Server.sections.add(piece, Section { name: "Upbeat", bars: 1, beats: 1 }))
    ann.send(Server.sections.move(piece, upbeat, opening.id))
    trio.revise(0, section => section.is_pickup = true)
    run = rehearsed(trio)
    expect run.timing().takes[0].start.bar == 0
    ann.send(Server.sections.remove(piece, Seen.of(trio.sections()[0])))

    tab = trio.tess.open_tab(run.address())
    tab.click("Use the current score")
    tab.click("Use it")
    expect tab.is_visible(
      "This rehearsal's timing doesn't fit the current score. The score has no bar 0."
    )
    tab.click("Timing")
    tab.type("Start: bar", "1")
    tab.click("Save")
    tab.click("Use the current score")
    tab.click("Use it")
    expect tab.is_visible("Music from 0:00 to 0:26.5")
      and not tab.is_visible("Use the current score")
  })
}

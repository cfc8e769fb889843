import tasks
import server/scenarios { TestClient, kill, start }
import ../share/elapsed { Elapsed }
import ../share/remarks { Remark }
import ../share/timing { Landmark, Take, Timing, one_take }
import ./account { joined }
import ./comments
import ./example
import ./main { play }
import ./pieces
import ./rehearsals
import ./trio { Run, at, let_in, remark_at }

with scenarios

fn is_done(run: Run, player: TestClient) -> Bool { run.comments_for(player)[0].is_done }

test "one player's tick never clears a comment for another, nor does unticking bring it back" {
  play(() => {
    run = Run()
    (flo, cy, _) = (run.trio.flo, run.trio.cy, run.say("0:10", "Lighter"))
    flo.send(run.ticking(flo, 0))
    expect is_done(run, flo) and not is_done(run, cy)
    cy.send(run.ticking(cy, 0))
    flo.send(run.ticking(flo, 0, is_done: false))
    expect not is_done(run, flo) and is_done(run, cy)
  })
}

test "a tick is the person's, so someone who takes over a part starts afresh" {
  play(() => {
    run = Run()
    _ = run.say("0:01", "Breathe")
    run.trio.flo.send(run.ticking(run.trio.flo, 0))
    run.trio.hand_over(run.trio.flute, "fay")
    expect not is_done(run, let_in("fay"))
    expect not run.comments_for(run.trio.tess)[0].readers[0].is_done
  })
}

test "only someone who gets a comment can tick it" {
  play(() => {
    run = Run()
    _ = run.say("0:01", "Breathe")
    call = run.ticking(run.trio.flo, 0)
    expect run.trio.cy.send(call) fails e and e.kind is :not_found
    expect run.trio.tess.send(call) fails e
      and e.message == "That comment isn't for a part that you play."
    expect not is_done(run, run.trio.flo)
  })
}

test "new words bring a comment back, and can't be ticked from a screen with the old ones" {
  play(() => {
    run = Run()
    (flo, id) = (run.trio.flo, run.say("0:01", "Louder"))
    stale = run.ticking(flo, 0)
    flo.send(stale)
    run.revise(id, remark => remark.named.push(run.trio.piano))
    expect is_done(run, flo)
    run.revise(id, remark => remark.words = "Softer")
    expect not is_done(run, flo)
    expect flo.send(stale) fails e and e.message.contains("Read it again")
  })
}

test "a comment that's moved to another beat of its bar comes back" {
  play(() => {
    run = Run()
    (flo, id) = (run.trio.flo, run.say("0:00", "Accent"))
    flo.send(run.ticking(flo, 0))
    run.revise(id, remark => remark.at = Elapsed(10))
    expect not is_done(run, flo)
  })
}

test "a passage comes back when only its end is edited, even within a bar, or put back again" {
  play(() => {
    run = Run()
    (flo, id) = (run.trio.flo, run.add(Remark { ..remark_at("0:00", "Legato"), until: at("0:03") }))
    flo.send(run.ticking(flo, 0))
    run.revise(id, remark => remark.until = at("0:03.5"))
    expect not is_done(run, flo)
    run.revise(id, remark => remark.until = at("0:03"))
    expect not is_done(run, flo)
  })
}

test "new timing brings a comment back only if it moves to another bar" {
  play(() => {
    run = Run()
    (flo, _) = (run.trio.flo, run.say("0:03", "Breathe"))
    flo.send(run.ticking(flo, 0))
    run.trio.retime(run.id, one_take(Take { start: Landmark { bar: 1, at: Elapsed(5) } }))
    expect is_done(run, flo)
    run.trio.retime(run.id, one_take(Take { start: Landmark { bar: 1, at: Elapsed(15) } }))
    expect not is_done(run, flo)
  })
}

// Both passages run from bar 7, 2nd time, to bar 9. Only the corrected one has bar 8 between them.
test "a corrected score brings back a passage whose bars change only in the middle" {
  play(() => {
    run = Run()
    flo = run.trio.flo
    _ = run.add(Remark { ..remark_at("0:17", "Hold back"), until: at("0:21") })
    stale = run.ticking(flo, 0)
    flo.send(stale)
    run.trio.revise(2, section => section.tempo = 50)
    run.use_current_score()
    expect is_done(run, flo)
    run.trio.revise(1, section => section.ending_bars = 0)
    run.use_current_score()
    expect not is_done(run, flo)
    expect flo.send(stale) fails e and e.message.contains("Read it again")
  })
}

test "when two players tick as the teacher edits, nobody has ticked words that they haven't seen" {
  set_time_limit(120s)
  play(() => {
    run = Run()
    (flo, cy, id) = (run.trio.flo, run.trio.cy, run.say("0:10", "Louder"))
    (by_flo, by_cy) = (run.ticking(flo, 0), run.ticking(cy, 0))
    simulate(only: [], () => {
      _ = tasks.map_index(3, i => match i {
        0 => _ = flo.post_call(by_flo)
        1 => _ = cy.post_call(by_cy)
        else => run.revise(id, remark => remark.words = "Softer")
      })

      expect not is_done(run, flo) and not is_done(run, cy)

      (again_by_flo, again_by_cy) = (run.ticking(flo, 0), run.ticking(cy, 0))
      _ = tasks.map_index(2, i => if i == 0 {
        flo.send(again_by_flo)
      } else {
        cy.send(again_by_cy)
      })

      expect is_done(run, flo) and is_done(run, cy)
    })
  })
}

// The example piece needs only one account, so this is short enough to run in many orders.
test "a tick that races new words or new timing never covers what they bring" {
  set_time_limit(120s)
  is_reworded = each(true, false)
  play(() => {
    ann = joined("ann")
    piece = ann.send(Server.example.add())
    id = ann.send(Server.rehearsals.list(piece))[0].id
    seen = copy ann.send(Server.comments.list(piece, id))[2]
    rewording = calls.Edit.of(seen.remark, Remark { ..seen.remark, words: "Slower" })
    retiming =
      calls.Edit.of(Timing {}, one_take(Take { start: Landmark { bar: 1, at: at("0:03") } }))
    simulate(only: [], () => {
      statuses = tasks.map_index(2, i => if i == 0 {
        ann.post_call(Server.ticks.set_done(seen.id, piece, id, seen.version, true)).status()
      } else if is_reworded {
        ann.post_call(Server.comments.update(piece, id, seen.id, rewording)).status()
      } else {
        ann.post_call(Server.rehearsals.retime(piece, id, retiming)).status()
      })

      now = copy ann.send(Server.comments.list(piece, id))[2]
      expect statuses[0] is 200 | 400 and statuses[1] == 200
      expect now.is_received and not now.is_done
    })
  })
}

test "comments and ticks last through a restart, and are counted" {
  play(() => {
    run = Run()
    (flo, piece) = (run.trio.flo, run.trio.piece)
    for time in ["0:01", "0:10", "0:11", "0:20"] { _ = run.say(time, "Listen") }
    flo.send(run.ticking(flo, 1))
    kill()
    start([])
    expect flo.send(Server.pieces.list())[0].to_do == 2
    expect run.trio.cy.send(Server.pieces.list())[0].to_do == 3
    for_flo = copy flo.send(Server.rehearsals.list(piece))[0]
    for_tess = copy run.trio.tess.send(Server.rehearsals.list(piece))[0]
    expect (for_flo.comments, for_flo.to_do) == (3, 2)
    expect (for_tess.comments, for_tess.to_do) == (4, 0)
    run.trio.ann.send(Server.pieces.delete(piece, calls.Seen.of("Tides")))
  })
}

test "presses of Tick them all that race a new comment are saved whole, and never cover it" {
  set_time_limit(120s)
  play(() => {
    run = Run()
    players = [run.trio.flo, run.trio.cy]
    for words in ["Lighter", "Together"] { _ = run.say("0:10", words) }
    presses = players.map(player => run.ticking_all(player))
    simulate(only: [], () => {
      statuses = tasks.map_index(3, i => if i < 2 {
        players[i].post_call(presses[i]).status()
      } else {
        adding = Server.comments.add(run.trio.piece, run.id, remark_at("0:11", "Softer"))
        run.trio.tess.post_call(adding).status()
      })

      for i, player in players {
        expect statuses[i] is 200 | 400
        is_saved = statuses[i] == 200
        expect run.comments_for(player).map(it => it.is_done) == [is_saved, is_saved, false]
      }
    })
  })
}

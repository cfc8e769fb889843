import server/scenarios { wait }
import ../share/timing { Landmark, Take, one_take }
import ./main { play }
import ./pieces
import ./rehearsals { Contents }
import ./trio { Run, accept_all, at, remark_at }

with scenarios

test "each player gets the comments where they play, in performance order" {
  play(() => {
    run = Run()
    _ = run.say("0:20", "Lament")
    _ = run.say("0:14", "Bar 5 again")
    _ = run.say("0:13", "Bar 8")
    _ = run.say("0:07.9", "Opening")
    expect run.words_for(run.trio.flo) == ["Opening", "Bar 8", "Bar 5 again"]
    expect run.words_for(run.trio.cy) == ["Bar 8", "Bar 5 again", "Lament"]
    expect run.words_for(run.trio.pia) == ["Lament"]
    expect run.words_for(run.trio.ann) == ["Opening", "Bar 8", "Bar 5 again", "Lament"]
  })
}

test "a resting player gets a comment only while the teacher names them" {
  play(() => {
    run = Run()
    id = run.add(Remark { ..remark_at("0:02", "Sit still"), named: [run.trio.piano] })
    expect run.words_for(run.trio.pia) == ["Sit still"] and run.words_for(run.trio.cy).is_empty()
    run.revise(id, remark => remark.named.clear())
    expect run.words_for(run.trio.pia).is_empty() and run.words_for(run.trio.flo) == ["Sit still"]
  })
}

test "correcting the timing hands a comment to those who were really playing" {
  play(() => {
    run = Run()
    _ = run.say("0:30", "Late")
    expect run.words_for(run.trio.pia).is_empty() and run.words_for(run.trio.tess) == ["Late"]
    run.trio.retime(run.id, one_take(Take { start: Landmark { bar: 1, at: at("0:10") } }))
    expect run.words_for(run.trio.pia) == ["Late"] and run.words_for(run.trio.flo).is_empty()
  })
}

test "revising the score doesn't move a past rehearsal's comments" {
  play(() => {
    run = Run()
    _ = run.say("0:20", "Lament")
    run.trio.revise(0, section => section.bars = 40)
    expect run.words_for(run.trio.pia) == ["Lament"] and run.words_for(run.trio.flo).is_empty()
  })
}

test "someone who plays two parts gets the comments for both, once each" {
  play(() => {
    run = Run()
    run.trio.hand_over(run.trio.piano, "cy")
    accept_all(run.trio.cy)
    _ = run.say("0:20", "Both")
    _ = run.add(Remark { ..remark_at("0:01", "Piano"), named: [run.trio.piano] })
    expect run.words_for(run.trio.cy) == ["Piano", "Both"]
    expect run.words_for(run.trio.pia) fails e and e.kind is :not_found
  })
}

test "a comment is only edited or deleted by its own teacher" {
  play(() => {
    run = Run()
    (piece, remark, id) = (run.trio.piece, remark_at("0:01", "Sing"), run.say("0:01", "Sing"))
    theo = run.trio.add_teacher("theo")
    for person in [copy run.trio.ann, copy run.trio.flo, theo] {
      expect not run.comments_for(person)[0].may_edit
      expect person.send(Server.comments.update(piece, run.id, id, Edit.of(remark, remark))) fails e
        and e.kind is :forbidden
      expect person.send(Server.comments.delete(piece, run.id, id, Seen.of(remark))) fails e
        and e.kind is :forbidden
    }

    run.trio.tess.send(Server.comments.delete(piece, run.id, id, Seen.of(remark)))
    expect run.words_for(run.trio.flo).is_empty()
  })
}

test "a comment that can't be right is explained" {
  play(() => {
    run = Run()
    remark = remark_at("0:10", "Hm")
    expect run.add(Remark { ..remark, until: at(each("0:09", "0:10")) }) fails e
      and e.message == "A passage has to end after it starts."
    expect run.add(Remark { ..remark, named: ["tuba"] }) fails e and e.message.contains("removed")
  })
}

test "an entry is saved once, even if it's sent again days later or after its deletion" {
  play(() => {
    run = Run()
    (piece, tess, remark) = (run.trio.piece, run.trio.tess, remark_at("0:01", "Sing"))
    adding = Server.comments.add(piece, run.id, remark, "first")
    id = tess.send(adding)
    wait(72h)
    expect tess.send(adding) == id and run.words_for(tess) == ["Sing"]
    tess.send(Server.comments.delete(piece, run.id, id, Seen.of(remark)))
    expect tess.send(adding) == id and run.words_for(tess).is_empty()

    // Neither the same words nor another teacher's id make it the same entry.
    _ = run.trio.add_teacher("theo").send(adding)
    _ = tess.send(Server.comments.add(piece, run.id, remark, "second"))
    expect run.comments_for(tess).map(it => it.author) == ["theo", "tess"]
  })
}

test "comments go with their rehearsal or their piece" {
  play(() => {
    run = Run()
    (ann, piece) = (run.trio.ann, run.trio.piece)
    _ = run.trio.tess.send(Server.comments.add(piece, run.id, remark_at("0:01", "Sing"), "entry"))
    if each(true, false) {
      details = ann.send(Server.rehearsals.get(piece, run.id)).details
      unaware = Server.rehearsals.delete(piece, run.id, Seen.of(Contents { details, comments: 0 }))
      expect ann.send(unaware) fails e and e.code == "changed_elsewhere"
      ann.send(Server.rehearsals.delete(piece, run.id, Seen.of(Contents { details, comments: 1 })))
    } else {
      ann.send(Server.pieces.delete(piece, Seen.of("Tides")))
    }

    expect run.say("0:02", "Too late") fails e and e.message.contains("has been deleted")
  })
}

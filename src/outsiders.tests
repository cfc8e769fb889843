// Which calls on a piece each kind of person may make. Tests of a refusal by role belong here.
import calls { Seen }
import server/scenarios { Reply, TestClient, anonymous }
import ./account { joined, signed_in }
import ./comments
import ./ensemble
import ./every_call { Target }
import ./main { play }
import ./pieces
import ./trio { Run, Trio, remark_at, silence, uploading }

with scenarios

type Role =
  | composer
  | teacher
  | player
  | resting_player
  | invited
  | replaced_teacher
  | player_who_left
  | stranger
  | admin
  | visitor

// Each call works for someone, so a refusal isn't down to its arguments.
table expected(role: Role) -> List<Int> {
  //                  reads, ticking, commenting, leading, composing
  :composer       => [200, 403, 403, 200, 200]
  :teacher        => [200, 403, 200, 200, 403]
  :player         => [200, 200, 403, 403, 403]
  :resting_player => [200, 404, 403, 403, 403]
  :visitor        => [401, 401, 401, 401, 401]
  else            => [404, 404, 404, 404, 404]
}

fn someone(role: Role, run: Run) -> TestClient {
  trio = run.trio
  match role {
    :composer => trio.ann
    :teacher => trio.tess
    :player => trio.flo
    :resting_player => trio.cy
    :invited => {
      trio.invite_teacher("theo")
      joined("theo")
    }
    :replaced_teacher => {
      trio.hand_over(trio.ann.send(Server.ensemble.list(trio.piece))[0].id, "theo")
      trio.tess
    }
    :player_who_left => {
      trio.flo.send(Server.ensemble.leave(trio.piece, trio.flute))
      trio.flo
    }
    :stranger => joined("mal")
    :admin => signed_in("admin")
    :visitor => anonymous()
  }
}

test "each kind of person can make just the calls that their role allows" {
  set_time_limit(120s)
  role = each(Role.all)
  play(() => {
    target = Target(Run())
    who = someone(role, target.run)
    expect target.ticking_all(who).status() == expected(role)[0]
    expect target.run.comments_for(target.run.trio.ann)[0].readers[0].is_done == (role is :player)
    expect target.statuses(who) == expected(role)
  })
}

fn all_say(replies: [Reply], reason: Str) -> Bool {
  replies.all(reply => reply.text_at("kind") == "forbidden" and reply.text_at("message") == reason)
}

test "a refusal by role says who may do that, and changes nothing" {
  play(() => {
    target = Target(Run())
    Trio { piece, ann, tess, flo, .. } = target.run.trio
    before = target.reads(ann).map(reply => reply.body)
    for person in [ann, flo] {
      expect all_say(target.commenting(person), "Only this piece's teachers can comment.")
    }

    expect all_say(target.leading(flo), "Only the composer or a teacher can do that.")
    for person in [tess, flo] {
      expect all_say(target.composing(person), "Only the composer can do that.")
    }

    expect target.reads(ann).map(reply => reply.body) == before

    // With the recording gone, only her role stands in the way of another.
    target.run.remove_recording(tess)
    expect flo.send(uploading(piece, target.run.id, silence())) fails e and e.kind is :forbidden
    expect target.run.recording_id() is none
  })
}

test "a teacher who's replaced loses the piece, and their comments stay" {
  play(() => {
    run = Run()
    (piece, tess, id) = (run.trio.piece, run.trio.tess, run.say("0:01", "Sing"))
    run.trio.hand_over(tess.send(Server.ensemble.list(piece))[0].id, "theo")
    deleting = Server.comments.delete(piece, run.id, id, Seen.of(remark_at("0:01", "Sing")))
    expect tess.send(Server.pieces.list()).is_empty()
    expect tess.send(Server.pieces.get(piece)) fails e
      and e.message == "That piece has been deleted, or you aren't part of it."
    expect run.comments_for(tess) fails e and e.kind is :not_found
    expect run.say("0:02", "And another thing") fails e and e.kind is :not_found
    expect tess.send(deleting) fails e and e.kind is :not_found
    expect run.words_for(run.trio.flo) == ["Sing"]
  })
}

import calls { Edit, Seen }
import server/access_test { Customer }
import server/request_search
import server/scenarios { TestClient, anonymous }
import server/two_worlds
import ../share/entries { EntryId }
import ../share/remarks { AfterStop, Remark }
import ./account { joined, signed_in }
import ./ensemble
import ./every_call { Target }
import ./main { play }
import ./people { invited }
import ./recordings
import ./trio { Run, at, let_in, offer_to, on_day, remark_at, silence, starting, uploading }
import ../share/score { Section }
import ./comments
import ./pieces
import ./sections
import ./ticks
import ./rehearsals { Contents }
import ../share/timing { Landmark }
import ./reset

// This fails if a user can see or change what's another's, or use what's only for staff. It finds
// each export by itself.
test "each route keeps users apart" with scenarios {
  set_time_limit(10m)
  access_test.run(play, set_up_users, [
    :shared("/_calls/account/join"),
    :shared("/_calls/reset/*"),
  ])
}

// The invariants are only guarded, so this looks for a request that would trip one, or panic. A
// seed takes over a minute, so it tries one. It can't make the listed routes save anything, since
// they need an admin, a password, a mailed code or a recording's id.
test "no request breaks a rule" with scenarios {
  set_time_limit(10m)
  request_search.run(play, 0, set_up_users, except: [
    "POST /_calls/account/join",
    "POST /_calls/account/sign_in",
    "POST /_calls/people/set_disabled",
    "POST /_calls/people/set_role",
    "POST /_calls/people/withdraw",
    "POST /_calls/recordings/remove",
    "POST /_calls/reset/set_password",
  ])
}

// The first test lets a `:shared` route send anything. This one plays a scene twice, changing only
// a secret, and fails if any route then sends an outsider something different.
test "only staff can tell what a member's email address is" with scenarios {
  set_time_limit(10m)
  two_worlds.run(play, worlds => {
    (admin, (bo, _)) = (signed_in("admin"), invited("bo"))
    _ = worlds.secretly_either(
      owner: admin,
      outsiders: [bo, anonymous()],
      () => admin.post_call(Server.people.invite("Ann", "ann@example.com", :member)),
      () => admin.post_call(Server.people.invite("Ann", "amy@example.com", :member)),
    )

    // Offering a place to an address mustn't show whether it has an account.
    piece = set_up_piece(bo, "bo")
    part = bo.send(Server.ensemble.add(piece, :player, offer_to("ann", "Oboe")))
    to_amy = Edit.of(offer_to("ann", "Oboe"), offer_to("amy", "Oboe"))
    _ = bo.send(Server.ensemble.update(piece, part, to_amy))
    set_up_rehearsal(bo, piece, "bo")
    id = bo.send(Server.rehearsals.list(piece))[0].id
    recording = bo.send(Server.rehearsals.get(piece, id)).recording_id else panic("it has one")
    address: Text = "/recordings/{piece}/{id}/{recording}"
    expect bo.get(address).status() == 200 and anonymous().get(address).status() == 401
    expect anonymous().post_call(Server.rehearsals.get(piece, id)).status() == 401
    expect anonymous().post_call(Server.comments.list(piece, id)).status() == 401
  })
}

test "a player who rests can't tell that a comment has been made" with scenarios {
  set_time_limit(10m)
  two_worlds.run(play, worlds => {
    var target = Target(Run())
    (run, mal) = (copy target.run, joined("mal"))
    _ = run.say("0:20", "Together")
    adding = Server.comments.add(run.trio.piece, run.id, target.comment.remark)
    added = worlds.secretly(
      owner: run.trio.tess,
      outsiders: [run.trio.pia, mal],
      () => run.trio.tess.post_call(adding),
    )
    expect run.words_for(run.trio.pia) == ["Together"]

    // They've guessed its id, its words and its version.
    target.comment.id = added.text_at("")
    expect target.ticking_all(run.trio.pia).status() == 400  // It leaves out her own comment.
    run.trio.pia.send(run.ticking_all(run.trio.pia))
    expect target.ticking_all(run.trio.pia).status() == 200
    expect target.ticking_all(mal).status() == 404
    expect target.statuses(run.trio.pia) == [200, 404, 403, 403, 403]
    expect target.statuses(mal) == [404, 404, 404, 404, 404]
    guess_a_link([run.trio.pia, mal])
  })
}

test "a player can't tell that another has ticked their shared comment" with scenarios {
  set_time_limit(10m)
  two_worlds.run(play, worlds => {
    target = Target(Run(), time: "0:10")
    run = target.run
    ticking = run.ticking(run.trio.flo, 0)
    _ = worlds.secretly(
      owner: run.trio.flo,
      outsiders: [run.trio.cy],
      () => run.trio.flo.post_call(ticking),
    )
    expect not run.comments_for(run.trio.cy)[0].is_done
    expect target.ticking_all(run.trio.cy).status() == 200
    expect target.statuses(run.trio.cy) == [200, 200, 403, 403, 403]
    guess_a_link([run.trio.cy])
  })
}

test "only the composer can tell which address a place is offered to" with scenarios {
  set_time_limit(10m)
  two_worlds.run(play, worlds => {
    target = Target(Run())
    trio = target.run.trio
    _ = worlds.secretly_either(
      owner: trio.ann,
      outsiders: [trio.tess, trio.flo],
      () => trio.ann.post_call(Server.ensemble.add(trio.piece, :player, offer_to("oz", "Oboe"))),
      () => trio.ann.post_call(Server.ensemble.add(trio.piece, :player, offer_to("al", "Oboe"))),
    )
    expect target.statuses(trio.flo) == [200, 200, 403, 403, 403]
    expect target.statuses(trio.tess) == [200, 403, 200, 200, 403]
    guess_a_link([trio.tess, trio.flo])
  })
}

// A newcomer's link shows the test how this call works, so that it can try others.
fn guess_a_link(outsiders: [TestClient]) {
  _ = invited("newcomer")
  for outsider in outsiders {
    expect outsider.send(Server.reset.set_password("a-guess", "another-password")) fails _
  }
}

// List what a lower role may use after `except`, so that a route that's added later is refused too.
const only_for_admins = """
  /_calls/people/* except /_calls/people/list /_calls/people/invite /_calls/people/withdraw
  /_calls/people/set_disabled
  """

// This is called for each of two composers, on one server.
fn set_up_users(name: Str) -> Customer {
  (composer, signed_out, admin) = (joined(name), joined("old-{name}"), signed_in("admin"))
  expect signed_out.post("/_calls/sign_out", "").status() == 204
  (clerk, _) = invited("clerk-{name}", :staff)

  piece = set_up_piece(composer, name)
  (leaver, leaver_id) = invited("left-{name}", :staff)
  _ = composer.send(Server.ensemble.add(piece, :player, offer_to("player-{name}", "Oboe {name}")))
  player = let_in("player-{name}")
  _ = composer.send(Server.ensemble.add(piece, :teacher, offer_to("player-{name}", "Job {name}")))
  set_up_rehearsal(composer, piece, name)

  sketch = composer.send(Server.pieces.add("Sketch for {name}"))
  drum = composer.send(Server.ensemble.add(sketch, :player, offer_to(name, "Drum {name}")))
  composer.send(Server.ensemble.leave(sketch, drum))
  composer.send(Server.pieces.delete(sketch, Seen.of("Sketch for {name}")))

  Customer {
    people: [copy composer, copy player],
    // They manage accounts. Another test keeps them out of pieces.
    staff: [copy admin, copy clerk],
    staff_only: ["/_calls/people/*"],
    refused: [(signed_out, "/_calls/account/my_name"), (clerk, only_for_admins)],
    leavers: [(leaver, admin.new_call(Server.people.set_disabled(leaver_id, true)))],
  }
}

// The composer also teaches and plays, so that they can use every route. The test copies these
// calls, since it can't make up a time, an address or a playable section by itself.
fn set_up_piece(composer: TestClient, name: Str) -> Text {
  piece = composer.send(Server.pieces.add("Song for {name}"))
  _ = composer.send(Server.pieces.retitle(piece, Edit.of("Song for {name}", "Air for {name}")))
  _ = composer.send(Server.ensemble.add(piece, :player, offer_to("nobody-{name}", "Tuba {name}")))
  composer.send(
    Server.ensemble.remove(piece, Seen.of(composer.send(Server.ensemble.list(piece))[0]))
  )
  _ = composer.send(Server.ensemble.add(piece, :teacher, offer_to(name, "Coach {name}")))
  harp = offer_to(name, "Harp {name}")
  part = composer.send(Server.ensemble.add(piece, :player, harp))
  _ = composer.send(Server.ensemble.update(piece, part, Edit.of(harp, harp)))

  plain = Section { name: "Verse {name}", bars: 8, parts: [part] }
  ids = [0, 1, 2, 3].map(_ => composer.send(Server.sections.add(piece, plain)))
  first = Section { ..plain, id: ids[0] }
  _ = composer.send(Server.sections.update(piece, first.id, Edit.of(first, first)))
  composer.send(Server.sections.remove(piece, Seen.of(Section { ..plain, id: ids[3] })))
  going_back = Section { ..plain, back_to: first.id, back_through: first.id }
  last = Section { ..going_back, id: composer.send(Server.sections.add(piece, going_back)) }
  _ = composer.send(Server.sections.update(piece, last.id, Edit.of(last, last)))
  composer.send(Server.sections.move(piece, ids[2], ids[1]))
  piece
}

fn set_up_rehearsal(composer: TestClient, piece: Str, name: Str) {
  details = on_day("Reading {name}", "2027-03-01")
  (id, spare) = (
    composer.send(Server.rehearsals.add(piece, details)),
    composer.send(Server.rehearsals.add(piece, details)),
  )
  sections = composer.send(Server.pieces.get(piece)).sections
  _ = composer.send(Server.rehearsals.update(piece, id, Edit.of(details, details)))
  set_up_takes(composer, piece, id)
  composer.send(Server.rehearsals.use_current_score(piece, id, Seen.of(sections)))
  composer.send(Server.rehearsals.delete(piece, spare, Seen.of(Contents { details, comments: 0 })))
  _ = composer.send(uploading(piece, id, silence(samples: 80)))
  first_recording = composer.send(Server.rehearsals.get(piece, id)).recording_id
  composer.send(Server.recordings.remove(piece, id, Seen.of(first_recording)))
  _ = composer.send(uploading(piece, id, silence(samples: 80)))

  remark = Remark { ..remark_at("0:01", "Softer, {name}"), until: at("0:59") }
  comment_ids = ["first", "second"].map(
    entry => composer.send(Server.comments.add(piece, id, remark, EntryId.of(entry)))
  )
  _ = composer.send(Server.comments.update(piece, id, comment_ids[0], Edit.of(remark, remark)))
  composer.send(Server.comments.delete(piece, id, comment_ids[1], Seen.of(remark)))
  set_up_late_comment(composer, piece, id)
  version = composer.send(Server.comments.list(piece, id))[0].version
  composer.send(Server.ticks.set_done(comment_ids[0], piece, id, version, true))
  composer.send(Server.ticks.set_all_done(piece, id, Map.of(comment_ids, it => (it, version))))
}

fn set_up_late_comment(composer: TestClient, piece: Str, id: Str) {
  after_stop = AfterStop { first: at("1:19.9"), begun: at("1:30") }
  remark = Remark { ..remark_at("1:19.9", "Warmer"), after_stop }
  late = composer.send(Server.comments.add(piece, id, remark))
  _ = composer.send(Server.comments.update(piece, id, late, Edit.of(remark, remark), remark.at))
  composer.send(Server.comments.delete(piece, id, late, Seen.of(remark)))
}

fn set_up_takes(composer: TestClient, piece: Str, id: Str) {
  composer.send(Server.rehearsals.mark_take(piece, id, starting(3, "1:10"), "start"))
  composer.send(Server.rehearsals.mark_take(piece, id, :stop(at("1:20")), "stop"))
  was = copy composer.send(Server.rehearsals.get(piece, id)).timing
  var now = copy was
  now.takes[0].landmarks = [2, 3].map(bar => Landmark { id: bar, bar, at: at("0:{bar}0") })
  now.takes[0].end = at("1:00")
  _ = composer.send(Server.rehearsals.retime(piece, id, Edit.of(was, now)))
}

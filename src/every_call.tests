// Every call on a piece, with arguments that work, for trying as someone who shouldn't get through.
// The tests that find routes by themselves can't make up an edit, a time or a recording.
import calls { Edit, Seen }
import server/scenarios { Reply, TestClient }
import ../share/remarks { Remark }
import ../share/score { Section }
import ../share/timing { Take, Timing, one_take }
import ./comments { ShownComment }
import ./ensemble { ShownSeat }
import ./pieces
import ./recordings
import ./rehearsals { Contents, RehearsalDetails }
import ./sections
import ./ticks
import ./trio { Run, at, offer_to, remark_at, silence, starting, uploading }

// All that an outsider would have to guess. `seat` is the piano's.
pub data Target {
  run: Run,
  details: RehearsalDetails,
  recording_id: Text,
  sections: List<Section>,
  seat: ShownSeat,
  comment: ShownComment,
}

// Tess adds a recording and a comment, which is on the flute's opening unless a time is given.
pub fn Target.new(run: Run, time: Str = "0:01") -> Target {
  (piece, ann, tess) = (run.trio.piece, run.trio.ann, run.trio.tess)
  run.add_recording(tess, silence(samples: 80))
  _ = run.say(time, "Sing")
  rehearsal = ann.send(Server.rehearsals.get(piece, run.id))
  Target {
    run,
    details: rehearsal.details,
    recording_id: rehearsal.recording_id else panic("it has just been added"),
    sections: rehearsal.sections,
    seat: ann.send(Server.ensemble.list(piece))[3],
    comment: run.comments_for(tess)[0],
  }
}

pub fn Target.reads(self, who: TestClient) -> List<Reply> {
  (piece, id) = (@run.trio.piece, @run.id)
  [
    who.post_call(Server.pieces.get(piece)),
    who.post_call(Server.ensemble.list(piece)),
    who.post_call(Server.rehearsals.list(piece)),
    who.post_call(Server.rehearsals.get(piece, id)),
    who.post_call(Server.comments.list(piece, id)),
    who.get("/recordings/{piece}/{id}/{@recording_id}"),
  ]
}

pub fn Target.ticking(self, who: TestClient) -> List<Reply> {
  [true, false].map(
    is_done => who.post_call(
      Server.ticks.set_done(@comment.id, @run.trio.piece, @run.id, @comment.version, is_done)
    )
  )
}

// Anyone in the piece may send this, since it only ticks what they get.
pub fn Target.ticking_all(self, who: TestClient) -> Reply {
  seen = Map.of([@comment], comment => (comment.id, comment.version))
  who.post_call(Server.ticks.set_all_done(@run.trio.piece, @run.id, seen))
}

pub fn Target.commenting(self, who: TestClient) -> List<Reply> {
  (piece, id, was) = (@run.trio.piece, @run.id, @comment.remark)
  now = Remark { ..was, words: "Sing out" }
  [
    who.post_call(Server.comments.add(piece, id, remark_at("0:02", "Breathe"))),
    who.post_call(Server.comments.update(piece, id, @comment.id, Edit.of(was, now))),
    who.post_call(Server.comments.delete(piece, id, @comment.id, Seen.of(now))),
  ]
}

pub fn Target.leading(self, who: TestClient) -> List<Reply> {
  (piece, id, slower) = (@run.trio.piece, @run.id, one_take(Take { end: at("0:30") }))
  [
    who.post_call(Server.rehearsals.add(piece, @details)),
    who.post_call(Server.rehearsals.update(piece, id, Edit.of(@details, @details))),
    who.post_call(Server.rehearsals.retime(piece, id, Edit.of(Timing {}, slower))),
    who.post_call(Server.rehearsals.mark_take(piece, id, starting(3, "0:40"), "press")),
    who.post_call(Server.rehearsals.use_current_score(piece, id, Seen.of(@sections))),
    who.post_call(Server.recordings.remove(piece, id, Seen.of(some(@recording_id)))),
    who.post_call(uploading(piece, id, silence(samples: 80))),
  ]
}

pub fn Target.composing(self, who: TestClient) -> List<Reply> {
  (piece, first, second, last) = (@run.trio.piece, @sections[0], @sections[1], @sections[2])
  going_back = Section { ..second, back_to: first.id, back_through: first.id }
  contents = Contents { details: @details, comments: 1 }
  [
    who.post_call(Server.sections.add(piece, first)),
    who.post_call(Server.sections.update(piece, second.id, Edit.of(second, going_back))),
    who.post_call(Server.sections.move(piece, last.id, first.id)),
    who.post_call(Server.sections.remove(piece, Seen.of(last))),
    who.post_call(Server.ensemble.add(piece, :teacher, offer_to("mal", "Boss"))),
    who.post_call(Server.ensemble.update(piece, @seat.id, Edit.of(@seat.details, @seat.details))),
    who.post_call(Server.ensemble.remove(piece, Seen.of(@seat))),
    who.post_call(Server.rehearsals.delete(piece, @run.id, Seen.of(contents))),
    who.post_call(Server.pieces.retitle(piece, Edit.of("Tides", "Waves"))),
    who.post_call(Server.pieces.delete(piece, Seen.of("Waves"))),
  ]
}

// The one status that each kind of call gets, in the order above.
pub fn Target.statuses(self, who: TestClient) -> List<Int> {
  [@reads(who), @ticking(who), @commenting(who), @leading(who), @composing(who)].map(replies => {
    statuses = replies.map(reply => Int(reply.status()))
    expect statuses == List.filled(statuses.size, statuses[0])
    statuses[0]
  })
}

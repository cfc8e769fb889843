// A rehearsal that stops and goes back. Most of these begin with `three_takes`, in trio.tests.
import calls { Edit, Seen }
import server/scenarios
import ../share/timing { Landmark, Take, Timing }
import ./main { play }
import ./rehearsals
import ./sections
import ./trio { Run, at, take_from, three_takes, with_three_takes }

with scenarios

fn refusal(run: Run, make_edit: fn(edit List<Take>)) -> Text {
  run.change_takes(make_edit) catch error { return error.message }
  "saved"
}

test "takes that don't fit are refused with the take and the reason, and change nothing" {
  play(() => {
    run = with_three_takes()
    expect refusal(run, takes => takes[1].landmarks.push(Landmark { bar: 8, at: at("0:40") }))
      == "Take 2: Bar 8 at 0:40 has to come before take 3 starts, at 0:40."
    expect refusal(run, takes => takes[0].stop = at("0:31"))
      == "Take 1: It can't stop after take 2 starts, at 0:30."
    expect refusal(run, takes => takes[1].end = at("0:40.1"))
      == "Take 2: It can't end after take 3 starts, at 0:40."
    expect refusal(run, takes => takes[0].end = at("0:28"))
      == "Take 1: A take can have an end or a stop, but not both."
    expect refusal(run, takes => takes[1].stop = at("0:30"))
      == "Take 2: The stop has to come after the other times."
    expect refusal(run, takes => takes.push(Take { ..take_from(1, "0:30"), id: 7 }))
      == "Take 2: It has to start before take 3 starts, at 0:30."
    expect refusal(run, takes => takes.push(take_from(8, "0:50", pass: 2)))
      == "Take 4: Bar 8 is only played once."
    expect refusal(run, takes => takes.clear()) == "A rehearsal needs at least one take."
    expect run.trio.flo.send(
      Server.rehearsals.retime(run.trio.piece, run.id, Edit.of(three_takes(), Timing {}))
    ) fails e and e.kind is :forbidden
    expect run.timing() == three_takes()

    expect refusal(run, takes => takes[0].stop = at("0:30")) == "saved"
    expect refusal(run, takes => takes[1].end = at("0:40")) == "saved"
  })
}

test "the current score isn't used unless every take fits it" {
  play(() => {
    run = with_three_takes()
    (piece, original) = (run.trio.piece, run.trio.sections())
    run.trio.ann.send(Server.sections.remove(piece, Seen.of(original[2])))
    expect run.use_current_score() fails e
      and e.message.ends_with("Take 3: The score has no bar 9.")
    expect run.trio.flo.send(Server.rehearsals.get(piece, run.id)).sections == original
    expect run.timing() == three_takes()
  })
}

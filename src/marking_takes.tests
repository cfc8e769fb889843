// Stopping and starting takes as they happen.
import tasks
import server/scenarios { TestClient, kill, start }
import ../share/marks { Mark }
import ./comments { EntryId }
import ./main { play }
import ./rehearsals
import ./takes { saved_takes }
import ./trio { Run, at, remark_at, starting }

with scenarios

fn send(run: Run, person: TestClient, mark: Mark, entry: EntryId) {
  person.send(Server.rehearsals.mark_take(run.trio.piece, run.id, mark, entry))
}

test "a press that's sent again doesn't bring back a take that has been removed" {
  play(() => {
    run = Run()
    (tess, going_on) = (run.trio.tess, starting(9, "0:30"))
    for _ in 0..2 { send(run, tess, going_on, "press") }
    expect saved_takes(run) == ["1 at 0:00", "9 at 0:30"]
    run.change_takes(takes => takes.truncate(1))
    kill()
    start([])
    send(run, tess, going_on, "press")
    expect saved_takes(run) == ["1 at 0:00"]
    expect tess.send(
      Server.comments.add(run.trio.piece, run.id, remark_at("0:01", "Sing"), EntryId.of("press"))
    ) fails e and e.kind is :invalid
  })
}

test "presses that arrive together are all kept" {
  set_time_limit(120s)
  play(() => {
    run = Run()
    presses: List<(TestClient, Mark, EntryId)> = [
      (run.trio.ann, starting(9, "0:40"), "first"),
      (run.trio.tess, starting(3, "0:30"), "first"),
      (run.trio.tess, :stop(at("0:10.2")), "second"),
    ]

    simulate(only: [], () => {
      _ = tasks.map(presses, ((person, mark, entry)) => send(run, person, mark, entry))
      expect saved_takes(run) == ["1 at 0:00 to 0:10.2", "3 at 0:30", "9 at 0:40"]
    })
  })
}

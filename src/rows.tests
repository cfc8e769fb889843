import ../share/score { plain }

fn turn(after: Size, bar: Int, pass: Int) -> Turn { Turn { after, to: Place { bar, pass } } }

// The proof about versions takes this on trust. With 1 and 11, numbers could run together.
test "no two lists of turns have one fingerprint" {
  var singles = List<Turn>()
  for after in [1, 11] {
    for bar in [1, 11] {
      for pass in [1, 11] { singles.push(turn(after, bar, pass)) }
    }
  }

  var lists: List<List<Turn>> = [[]]
  for first in singles {
    lists.push([first])
    for second in singles { lists.push([first, second]) }
  }

  expect Set.of(lists.map(turns => fingerprint(turns) else "")).size == lists.size
}

// Ticks are saved with these, so another way of spelling them would undo people's ticks.
expect fingerprint([]) is none

expect fingerprint([turn(4, 5, 2)])
  == "0c6188828ef053f3ec6c96f24fde0a35b19b6d9228e355cb4cc5b3ccd51b2fba"

test "a rehearsal from before there were takes opens as one take, and keeps its ticks" {
  (start, landmark) = (Landmark { bar: 3, at: Elapsed(50) }, Landmark { bar: 9, at: Elapsed(340) })
  opened = Rehearsal.upgrade(RehearsalV1 {
    title: "First reading",
    date: time.Date.parse("2027-01-04") else panic("it's a date"),
    sections: [
      plain("Opening", 4),
      Section { ..plain("Dance", 4), beats: 3, repeats: 1, ending_bars: 1 },
      Section { ..plain("Lament", 2), tempo: 60 },
    ],
    timing: TimingV1 { start, landmarks: [landmark], end: Elapsed(500), lead_in: Elapsed(20) },
    recordings_added: 2,
  })

  expect opened.timing.takes == [Take { start, landmarks: [landmark], end: Elapsed(500) }]
  expect opened.timing.lead_in == Elapsed(20) and opened.recordings_added == 2

  bar_10 = Place { bar: 10, pass: 1 }
  comment = Comment { remark: StoredRemark(Remark { at: Elapsed(430), words: "Sing" }) }
  expect comment.version(opened.music()) == Version { revision: 1, first: bar_10, last: bar_10 }
}

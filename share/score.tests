import ./timeline { Place }

// Each bar takes two seconds.
pub fn plain(id: Str, bars: BarCount) -> Section { Section { id, name: id, bars, tempo: 120 } }

// The bars as they're heard. A bar has a ' for each time that it has been played before.
fn heard(sections: [Section]) -> Text {
  expect problem(sections) is none
  unfold(sections).bars.map(it => "{it.place.bar}{"'".repeat(it.place.pass - 1)}").join(" ")
}

test "a repeat plays the same bars again, and the numbers go on after it" {
  expect heard([plain("A", 1), Section { ..plain("B", 2), repeats: 2 }, plain("C", 1)])
    == "1 2 3 2' 3' 2'' 3'' 4"
}

test "a first ending is left out only the last time through" {
  expect heard([Section { ..plain("A", 3), repeats: 2, ending_bars: 1 }, plain("B", 1)])
    == "1 2 3 1' 2' 3' 1'' 2'' 4"
}

test "a D.C. al Fine goes back without repeats or first endings" {
  minuet = Section { ..plain("Minuet", 3), repeats: 1, ending_bars: 1 }
  trio = Section { ..plain("Trio", 1), repeats: 1, back_to: "Minuet", back_through: "Minuet" }
  expect heard([minuet, trio, plain("Coda", 1)]) == "1 2 3 1' 2' 4 4' 1'' 2'' 5"
}

test "a repeat can span several sections, and have a first ending" {
  second = Section { ..plain("B", 2), back_to: "A", ending_bars: 1 }
  expect heard([plain("A", 1), second, plain("C", 1)]) == "1 2 3 1' 2' 4"
}

test "a bar's length follows its own section's beats and tempo" {
  waltz = Section { ..plain("B", 2), beats: 3, tempo: 60 }
  expect unfold([plain("A", 2), waltz]).bars.map(bar => bar.end) == [20, 40, 70, 100]
}

test "rounding doesn't add up over a long piece" {
  // Three bars take exactly eight seconds.
  timeline = unfold([Section { ..plain("A", 999), tempo: 90, repeats: 3 }])
  expect timeline.start_of(Place { bar: 2, pass: 1 }) == 27
  expect timeline.end() == 999 * 4 / 3 * 80
}

test "a score that can't be played is explained" {
  refuses = "goes back to have to be there"
  (a, b) = (plain("A", 4), plain("B", 4))
  expect problem([Section { ..a, back_to: each("B", "gone") }, b])?.contains(refuses) == true
  expect problem([a, Section { ..b, back_to: "B", back_through: "A" }])?.contains(refuses) == true
  expect problem([Section { ..a, repeats: 1, ending_bars: 4 }])?.contains("shorter") == true
  expect problem([Section { ..a, ending_bars: 1 }])?.contains("only played once") == true
  expect problem([Section { ..plain("A", 999), repeats: 4 }])?.contains("4,000 bars") == true
}

type Few = Int where 0 <= it <= 3
data Sketch { more_bars: Few, beats: Beats, tempo: Tempo, repeats: Few }

// The model counts seconds, as someone with a calculator would, and has no timeline.
test "the middle of each bar is found where a calculator puts it" (sketches: List<Sketch>) {
  sections = sketches.map(it => Section {
    name: "A",
    bars: it.more_bars + 1,
    beats: it.beats,
    tempo: min(it.tempo, 200),
    repeats: it.repeats,
  })

  timeline = unfold(sections)
  var seconds = 0.0, bars_before = 0
  for section in sections {
    length = F64(section.beats) * 60.0 / F64(section.tempo)
    for pass in 1..=section.repeats + 1 {
      for bar in bars_before + 1..=bars_before + section.bars {
        middle = ((seconds + length / 2.0) * 10.0).round().to_int() else panic("it's small")
        expect timeline.bar_at(middle)?.place == Place { bar, pass }
        seconds += length
      }
    }

    bars_before += section.bars
  }

  expect (F64(timeline.end()) - seconds * 10.0).abs() < 1.0
}

test "every bar has a time of its own at the fastest tempo" {
  timeline = unfold([Section { ..plain("A", 999), beats: 1, tempo: 400 }])
  for bar in timeline.bars { expect timeline.bar_at(bar.start)?.place == bar.place }
}

import ./performance { as_written }
import ./timeline { Place }

// Each bar takes two seconds.
pub fn plain(id: Str, bars: BarCount) -> Section { Section { id, name: id, bars, tempo: 120 } }

// The bars as they're heard. A bar has a ' for each time that it has been played before.
fn heard(sections: [Section]) -> Text {
  expect problem(sections) is none
  unfold(sections).bars.map(it => "{it.place.bar}{"'".repeat(it.place.pass - 1)}").join(" ")
}

test "a repeat plays the same bars again, and the numbers go on after it" {
  expect heard([plain("A", 1), Section { ..plain("B", 2), repeats: 2 }, plain("C", 1)])
    == "1 2 3 2' 3' 2'' 3'' 4"
}

test "a first ending is left out only the last time through" {
  expect heard([Section { ..plain("A", 3), repeats: 2, ending_bars: 1 }, plain("B", 1)])
    == "1 2 3 1' 2' 3' 1'' 2'' 4"
}

test "a D.C. al Fine goes back without repeats or first endings" {
  minuet = Section { ..plain("Minuet", 3), repeats: 1, ending_bars: 1 }
  trio = Section { ..plain("Trio", 1), repeats: 1, back_to: "Minuet", back_through: "Minuet" }
  expect heard([minuet, trio, plain("Coda", 1)]) == "1 2 3 1' 2' 4 4' 1'' 2'' 5"
}

test "a repeat can span several sections, and have a first ending" {
  second = Section { ..plain("B", 2), back_to: "A", ending_bars: 1 }
  expect heard([plain("A", 1), second, plain("C", 1)]) == "1 2 3 1' 2' 4"
}

test "a section that's only played again at a D.C. can have a first ending" {
  trio = Section { ..plain("B", 1), back_to: "A", back_through: "A" }
  expect heard([Section { ..plain("A", 3), ending_bars: 1 }, trio]) == "1 2 3 4 1' 2'"
}

test "a pickup is bar 0, and can be repeated or gone back to like any other section" {
  pickup = Section { ..plain("Upbeat", 1), is_pickup: true }
  expect heard([pickup, Section { ..plain("A", 2), repeats: 1 }]) == "0 1 2 1' 2'"
  expect heard([Section { ..pickup, repeats: 1 }, Section { ..plain("A", 1), back_to: "Upbeat" }])
    == "0 0' 1 0'' 1'"
}

test "a pickup is accepted just if it's the first section, and one bar long" {
  (position, bars) = (each(0..3), each(1, 2))
  var sections = [plain("A", 1), plain("B", 1), plain("C", 1)]
  sections[position] = Section { ..plain("Upbeat", bars), is_pickup: true }
  expect (problem(sections) is none) == (position == 0 and bars == 1)
}

test "a bar's length follows its own section's beats and tempo" {
  waltz = Section { ..plain("B", 2), beats: 3, tempo: 60 }
  expect unfold([plain("A", 2), waltz]).bars.map(bar => bar.end) == [20, 40, 70, 100]
}

test "rounding doesn't add up over a long piece" {
  // Three bars take exactly eight seconds.
  music = as_written([Section { ..plain("A", 999), tempo: 90, repeats: 3 }])
  expect music.start_of(1, Place { bar: 2, pass: 1 }) == 27
  expect music.end() == 999 * 4 / 3 * 80
}

test "a score that can't be played is explained" {
  refuses = "goes back to have to be there"
  (a, b) = (plain("A", 4), plain("B", 4))
  expect problem([Section { ..a, back_to: each("B", "gone") }, b])?.contains(refuses) == true
  expect problem([a, Section { ..b, back_to: "B", back_through: "A" }])?.contains(refuses) == true
  expect problem([Section { ..a, repeats: 1, ending_bars: 4 }])?.contains("shorter") == true
  expect problem([Section { ..a, ending_bars: 1 }])?.contains("only played once") == true
  expect problem([Section { ..plain("A", 999), repeats: 4 }])?.contains("4,000 bars") == true
}

test "every bar has a time of its own at the fastest tempo" {
  music = as_written([Section { ..plain("A", 999), beats: 1, tempo: 400 }])
  for bar in music.bars { expect music.bar_at(bar.start)?.place == bar.place }
}

// ## Generated scores

pub type Few = Int where 0 <= it <= 3

// `back` says how many sections the music goes back by, and how many more it then plays through.
pub data Sketch {
  more_bars: Few,
  beats: Beats,
  tempo: Tempo,
  repeats: Few,
  ending_bars: Few,
  back: (Few, Few?)?,
  may_be_pickup: Bool,
}

// A score that can be played, with any mix of a pickup, repeats, first endings and D.C.s.
pub fn sketched(sketches: [Sketch]) -> List<Section> {
  var sections = List<Section>()
  for position, sketch in sketches {
    var section = Section {
      ..plain("s{position}", sketch.more_bars + 1),
      beats: sketch.beats,
      tempo: sketch.tempo,
      repeats: sketch.repeats,
      is_pickup: sketch.may_be_pickup and position == 0 and sketch.more_bars == 0,
    }

    if sketch.back is some((distance, more)) {
      first = max(0, position - distance)
      section.back_to = "s{first}"
      section.back_through = more.map(count => "s{min(position, first + count)}")
    }

    sections.push(section)
  }

  for position, sketch in sketches {
    if is_heard_again(sections, position) {
      sections[position].ending_bars = min(sketch.ending_bars, sketch.more_bars)
    }
  }

  sections
}

// A bar on the page, with the signs that are printed at it.
data PrintedBar { number: Int, section: Size, is_in_ending: Bool, is_last: Bool }

// The model reads a printed page bar by bar, and jumps at its signs, as a player would. It gives
// the number and the section of each bar that's heard.
fn sight_read(sections: [Section]) -> List<(Int, Size)> {
  var page = List<PrintedBar>(), starts = Map<Text, Int>(), counted = 0
  for position, section in sections {
    starts[section.id] = page.size
    for bars_left in reverse 0..section.bars {
      is_in_ending = bars_left < section.ending_bars
      if not section.is_pickup { counted += 1 }
      page.push(PrintedBar {
        number: counted,
        section: position,
        is_in_ending,
        is_last: bars_left == 0,
      })
    }
  }

  var played = List<(Int, Size)>(), at = 0, repeats_taken = 0
  var going_back: (Text, Int)? = none  // The section to stop after, and where to go on from.
  while at < page.size {
    bar = page[at]
    section = sections[bar.section]
    is_last_time = going_back is not none or 0 < repeats_taken == section.repeats
    if not (bar.is_in_ending and is_last_time) { played.push((bar.number, bar.section)) }
    at += 1
    if not bar.is_last { continue }

    if copy going_back is some((fine, coda)) {
      if section.id == fine { (at, going_back) = (coda, none) }
    } else if repeats_taken < section.repeats {
      repeats_taken += 1
      at = starts[section.id]
    } else {
      repeats_taken = 0
      if section.back_to is some(sign) {
        going_back = (section.back_through else section.id, at)
        at = starts[sign]
      }
    }
  }

  played
}

fn is_heard_again(sections: [Section], position: Size) -> Bool {
  bars = sight_read(sections).filter(it => it.1 == position)
  bars.count(it => it == bars[0]) > 1
}

pub type Sketches = List<Sketch> where it.size <= 12

test "a score unfolds as a player would read it" (sketches: Sketches) {
  sections = sketched(sketches)
  expect problem(sections) is none
  (timeline, model) = (unfold(sections), sight_read(sections))
  expect timeline.bars.map(bar => (bar.place.bar, bar.section)) == model
  for i, bar in timeline.bars {
    expect bar.place.pass == model[..i + 1].count(it => it.0 == bar.place.bar)
    expect timeline.times_played(bar.place.bar) == model.count(it => it.0 == bar.place.bar)
  }
}

test "a first ending is accepted just where a player comes back to it" (sketches: Sketches) {
  sections = sketched(sketches)
  for position, section in sections {
    var changed = copy sections
    changed[position] = Section { ..section, bars: 2, ending_bars: 1, is_pickup: false }
    expect (problem(changed) is none) == is_heard_again(sections, position)
  }
}

// The model counts seconds, as someone with a calculator would, and has no timeline.
test "the middle of each bar is found where a calculator puts it" (sketches: List<Sketch>) {
  sections = sketched(sketches.map(it => Sketch { ..it, tempo: min(it.tempo, 200) }))
  music = as_written(sections)
  var seconds = 0.0, passes = Map<Int, Int>()
  for (bar, position) in sight_read(sections) {
    length = F64(sections[position].beats) * 60.0 / F64(sections[position].tempo)
    middle = ((seconds + length / 2.0) * 10.0).round().to_int() else panic("it's small")
    passes.get_or_insert(bar, 0) += 1
    expect music.bar_at(middle)?.place == Place { bar, pass: passes[bar] }
    seconds += length
  }

  expect (F64(music.end()) - seconds * 10.0).abs() < 1.0
}

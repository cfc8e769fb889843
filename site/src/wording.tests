import ../../share/score { Section, Sketches, plain, sketched }
import ../../share/timeline { Place }
import ../../share/timing { Landmark, Take, one_take }

test "each pass has its English ordinal" {
  for number in 1..=120 {
    suffix = match number {
      1 | 21 | 31 | 41 | 51 | 61 | 71 | 81 | 91 | 101 => "st"
      2 | 22 | 32 | 42 | 52 | 62 | 72 | 82 | 92 | 102 => "nd"
      3 | 23 | 33 | 43 | 53 | 63 | 73 | 83 | 93 | 103 => "rd"
      else => "th"
    }

    expect nth_time(number) == "{number}{suffix} time"
  }
}

fn numbers_in(text: Str) -> List<Int> {
  spaced = text.bytes.map(byte => if byte.is_digit() { byte } else { ' ' })
  spaced.words().list().filter_map(word => word.parse_digits(10))
}

// The one bar that a player would turn to. They need to be told its pass just if it has several.
pub fn turn_to(whole: [HeardBar], said: Str) -> Place {
  numbers = numbers_in(said)
  times = whole.count(bar => bar.place.bar == numbers[0])
  expect times > 0 and numbers.size == if times == 1 { 1 } else { 2 }
  Place { bar: numbers[0], pass: numbers.get(1) else 1 }
}

// The bars that a player would practice, from a comment's heading and their own part alone.
fn read_heading(whole: [HeardBar], heading: Str) -> List<Place> {
  places = whole.map(bar => bar.place)
  if heading.cut_text(", to bar ") is (opening, some(ending)) {
    (some(first), some(last)) = (
      places.find(turn_to(whole, opening)),
      places.find(turn_to(whole, ending)),
    ) else panic("it names a bar that isn't played")
    return places[first..last + 1]
  }

  if not heading.starts_with("Bars ") { return [turn_to(whole, heading)] }
  numbers = numbers_in(heading)
  range = List.filled_by(numbers[1] - numbers[0] + 1, i => numbers[0] + i)
  expect (numbers.size == 3) == places.any(place => range.has(place.bar) and place.pass > 1)
  range.map(bar => Place { bar, pass: numbers.get(2) else 1 })
}

test "a heading leads a player to just the bars that were heard" (
  sketches: Sketches,
  skipped: u8,
  began: u8,
  start: u16,
  length: u16?,
) {
  sections = sketched(sketches)
  whole = performance.as_written(sections).bars
  if whole.is_empty() { return }
  opening = whole[Int(skipped) % whole.size].place
  timing =
    one_take(Take { start: Landmark { bar: opening.bar, pass: opening.pass, at: Elapsed(began) } })
  music = performance.as_played(sections, timing)

  at = Int(start) % (music.end() + 10)
  until = length.map(tenths => at + 1 + tenths)
  heard = music.bars.filter(bar => at < bar.end and bar.start < (until else at + 1))
  location = locate(music, Elapsed(at), until.map(time => Elapsed(time)))
  (some(first), some(last)) = (heard.first(), heard.last()) else {
    expect location.heading() == "No bar"
    expect location.detail
      == if at < began { "Before the first note" } else { "After the last bar" }
    return
  }

  expect read_heading(whole, location.heading()) == heard.map(bar => bar.place)
  (from, to) = (sections[first.section].name, sections[last.section].name)
  if until is none {
    expect location.detail.starts_with("{from}, beat ")
  } else {
    expect location.detail == if from == to { from } else { "{from} to {to}" }
  }
}

test "a passage that skips a first ending isn't shown as a range" {
  music =
    performance.as_written([Section { ..plain("A", 2), repeats: 1, ending_bars: 1 }, plain("B", 1)])
  expect locate(music, Elapsed(40), Elapsed(80)).heading() == "Bar 1, 2nd time, to bar 3"
}

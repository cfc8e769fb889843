// Which bars a teacher's remark is about, and so which parts it reaches.
import ./elapsed { Elapsed }
import ./performance { HeardBar, Performance }
import ./remarks { AfterStop, Remark }

// There are no bars for a time that's outside the music.
pub fn bars_meant(music: Performance, at: Elapsed, until: Elapsed?) -> [HeardBar] {
  from music
  spec remark = Remark { at, until, words: "Any" }
  claim every bar in result { music.bars.has(bar) and is_about(remark, bar) }
  claim every bar in music.bars {
    if is_about(remark, bar) { result.has(bar) }
  }

  claim every later in 0..result.size {
    every earlier in 0..later { result[earlier].end <= result[later].start }
  }

  music.bars_during(at.tenths, max(at.tenths + 1, until?.tenths else 0))
}

// A long passage has thousands of bars, so this looks at each section's parts only once.
fn plays_in(music: Performance, bars: [HeardBar], part: Str) -> Bool {
  claim result == any bar in bars { is_written_for(music, bar, part) }

  var rests_in = List.filled(music.sections.size, false)
  for bar in bars {
    if rests_in[bar.section] { continue }
    if music.section_of(bar).parts.has(part) { return true }
    rests_in[bar.section] = true
  }

  false
}

pub fn reaches(music: Performance, remark: Remark, part: Str) -> Bool {
  // It reaches those who are named or who play in any of its bars, and nobody else.
  claim result
    == (remark.named.has(part)
      or any bar in music.bars { is_about(remark, bar) and is_written_for(music, bar, part) })

  // A remark on a moment goes by the very bar that it's shown with. So nobody is corrected for a
  // bar that they rest in, and nobody who plays it is left out, even at the barline where they come
  // in.
  claim if remark.until is none and not remark.named.has(part) {
    result == (music.bar_at(remark.at.tenths) is some(bar) and is_written_for(music, bar, part))
  }

  remark.named.has(part) or plays_in(music, bars_meant(music, remark.at, remark.until), part)
}

spec fn is_written_for(music: Performance, bar: HeardBar, part: Str) -> Bool {
  music.sections.get(bar.section) is some(section) and section.parts.has(part)
}

spec fn is_about(remark: Remark, bar: HeardBar) -> Bool {
  bar.start <= remark.at.tenths < bar.end
    or (remark.until is some(until) and remark.at.tenths <= bar.start < until.tenths)
}

// Lists are sorted by this, since a player practices through the piece once.
pub fn practice_order(music: Performance, remark: Remark) -> (Int, Int) {
  position: Int = match bars_meant(music, remark.at, remark.until).first() {
    some(bar) => bar.position
    none if remark.at.tenths < music.start() => -1
    none => music.written.bars.size
  }

  (position, remark.at.tenths)
}

// They go by where their first bars come in the unfolded score, and then by time. One with no bar
// comes first if it's before the first take, and otherwise last.
pub spec fn may_come_before(music: Performance, a: Remark, b: Remark) -> Bool {
  is_no_later = a.at.tenths <= b.at.tenths
  match (bars_meant(music, a.at, a.until).first(), bars_meant(music, b.at, b.until).first()) {
    (some(first), some(second)) =>
      first.position < second.position or (first.position == second.position and is_no_later)
    (none, some(_)) => a.at.tenths < music.start()
    (some(_), none) => b.at.tenths >= music.start()
    (none, none) => is_no_later
  }
}

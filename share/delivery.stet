// Which bars a teacher's remark is about, and so which parts it reaches.
import calls
import ./elapsed { Elapsed }
import ./marks { AfterStop }
import ./performance { HeardBar, Performance }

pub type Words = Text
  where not it.is_blank() and it.char_count() <= 2_000, "Write a comment of up to 2,000 characters."

// It's about the moment `at`, or about the passage from then until just before `until`. `named` has
// the ids of the parts that get it even if they rest. While it has `after_stop`, `at` follows the
// takes, and is only right once it has been `placed`.
pub data Remark {
  at: Elapsed,
  until: Elapsed? = none,
  words: Words,
  named: List<Text> = [],
  after_stop: AfterStop? = none,
}

pub fn Remark.placed(self, music: Performance) -> Remark {
  claim if @after_stop is some(moment) {
    result == Remark { ..self, at: moment.time(music.timing) }
  } else {
    result == self
  }

  // It's never left in a take before the one that it was begun in.
  claim every attempt in music.timing.takes {
    if @after_stop is some(moment) and attempt.start.at.tenths <= moment.begun.tenths {
      attempt.start.at.tenths <= result.at.tenths
    }
  }

  Remark { ..self, at: @after_stop?.time(music.timing) else @at }
}

pub fn check_passage(remark: Remark) {
  if remark.until is some(until) and until <= remark.at {
    fail calls.invalid("A passage has to end after it starts.", field: "until")
  }
}

// There are no bars for a time that's outside the music.
pub fn bars_meant(music: Performance, at: Elapsed, until: Elapsed?) -> [HeardBar] {
  from music
  spec remark = Remark { at, until, words: "Any" }
  claim every bar in result { music.bars.has(bar) and is_about(remark, bar) }
  claim every bar in music.bars {
    if is_about(remark, bar) { result.has(bar) }
  }

  claim every later in 0..result.size {
    every earlier in 0..later { result[earlier].end <= result[later].start }
  }

  music.bars_during(at.tenths, max(at.tenths + 1, until?.tenths else 0))
}

// A long passage has thousands of bars, so this looks at each section's parts only once.
fn plays_in(music: Performance, bars: [HeardBar], part: Str) -> Bool {
  claim result == any bar in bars { is_written_for(music, bar, part) }

  var rests_in = List.filled(music.sections.size, false)
  for bar in bars {
    if rests_in[bar.section] { continue }
    if music.section_of(bar).parts.has(part) { return true }
    rests_in[bar.section] = true
  }

  false
}

pub fn reaches(music: Performance, remark: Remark, part: Str) -> Bool {
  // It reaches those who are named or who play in any of its bars, and nobody else.
  claim result
    == (remark.named.has(part)
      or any bar in music.bars { is_about(remark, bar) and is_written_for(music, bar, part) })

  // A remark on a moment goes by the very bar that it's shown with. So nobody is corrected for a
  // bar that they rest in, and nobody who plays it is left out, even at the barline where they come
  // in.
  claim if remark.until is none and not remark.named.has(part) {
    result == (music.bar_at(remark.at.tenths) is some(bar) and is_written_for(music, bar, part))
  }

  remark.named.has(part) or plays_in(music, bars_meant(music, remark.at, remark.until), part)
}

spec fn is_written_for(music: Performance, bar: HeardBar, part: Str) -> Bool {
  music.sections.get(bar.section) is some(section) and section.parts.has(part)
}

spec fn is_about(remark: Remark, bar: HeardBar) -> Bool {
  bar.start <= remark.at.tenths < bar.end
    or (remark.until is some(until) and remark.at.tenths <= bar.start < until.tenths)
}

// Lists are sorted by this, since a player practices through the piece once.
pub fn practice_order(music: Performance, remark: Remark) -> (Int, Int) {
  position: Int = match bars_meant(music, remark.at, remark.until).first() {
    some(bar) => bar.position
    none if remark.at.tenths < music.start() => -1
    none => music.written.bars.size
  }

  (position, remark.at.tenths)
}

// They go by where their first bars come in the unfolded score, and then by time. One with no bar
// comes first if it's before the first take, and otherwise last.
pub spec fn may_come_before(music: Performance, a: Remark, b: Remark) -> Bool {
  is_no_later = a.at.tenths <= b.at.tenths
  match (bars_meant(music, a.at, a.until).first(), bars_meant(music, b.at, b.until).first()) {
    (some(first), some(second)) =>
      first.position < second.position or (first.position == second.position and is_no_later)
    (none, some(_)) => a.at.tenths < music.start()
    (some(_), none) => b.at.tenths >= music.start()
    (none, none) => is_no_later
  }
}

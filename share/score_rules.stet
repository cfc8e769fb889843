// What a score means, for the claims on `unfold`. None of this is built.
part of score

// What's heard before the music first reaches the section at position `end`.
spec fn order_until(sections: [Section], end: Int) -> [Pass] {
  range_list(0, end).flat_map(position => {
    with_repeats(sections, position) + gone_back_to(sections, position)
  })
}

// A section is played once, and again for each repeat. The last repeat has no first ending.
spec fn with_repeats(sections: [Section], position: Size) -> [Pass] {
  repeats = sections[position].repeats
  range_list(0, repeats + 1).map(time => {
    if 0 < time == repeats { without_ending(sections, position) } else { whole(sections, position) }
  })
}

// Going back plays each section once, with no first ending.
spec fn gone_back_to(sections: [Section], position: Size) -> [Pass] {
  (first, last) = reprise(sections, position) else return []
  range_list(first, last + 1).map(again => without_ending(sections, again))
}

// The section at `position` sends the music back to `first`, to play on through `last`.
spec fn goes_back(sections: [Section], position: Size, first: Int, last: Int) -> Bool {
  section = sections[position]
  0 <= first <= last <= position
    and section.back_to is some(sign)
    and is_found_at(sections, sign, first)
    and is_found_at(sections, section.back_through else section.id, last)
}

spec fn is_found_at(sections: [Section], id: Str, position: Int) -> Bool {
  sections[position].id == id and every i in 0..position { sections[i].id != id }
}

spec fn whole(sections: [Section], position: Size) -> Pass {
  Pass { section: position, bars: sections[position].bars }
}

spec fn without_ending(sections: [Section], position: Size) -> Pass {
  Pass { section: position, bars: sections[position].bars - sections[position].ending_bars }
}

// The section and the number of each bar that's heard, in order.
pub spec fn written_bars(sections: [Section]) -> [(Int, Int)] {
  order_until(sections, sections.size).flat_map(pass => bars_of(sections, pass))
}

pub spec fn labels(timeline: Timeline) -> [(Int, Int)] {
  timeline.bars.map(bar => (bar.section, bar.place.bar))
}

spec fn bars_of(sections: [Section], pass: Pass) -> [(Int, Int)] {
  range_list(0, pass.bars).map(i => (pass.section, number_before(sections, pass.section) + i + 1))
}

// One less than a section's first bar. A pickup isn't counted.
spec fn number_before(sections: [Section], position: Size) -> Int {
  uncounted = if sections.size > 0 and sections[0].is_pickup { 1 } else { 0 }
  sections[..min(position, sections.size)].sum(section => section.bars) - uncounted
}

spec fn has_no_stray_pickup(sections: [Section]) -> Bool {
  every position, section in sections {
    if section.is_pickup { position == 0 and section.bars == 1 }
  }
}

// Whatever the repeats, a bar never goes by a section that it isn't printed in. That would send its
// comments to the wrong players.
pub spec fn is_in_its_section(sections: [Section], bar: PlayedBar) -> Bool {
  bar.section < sections.size
    and 0 < bar.place.bar - number_before(sections, bar.section) <= sections[bar.section].bars
}

// It starts at 0:00, and each bar ends when the beats so far add up to, rounded up to a tenth.
pub spec fn keeps_tempo(sections: [Section], timeline: Timeline) -> Bool {
  timeline.start() == 0 and every i, bar in timeline.bars {
    bar.end == nanoseconds_of(sections, timeline.bars[..i + 1]).ceil_div(100_000_000)
  }
}

spec fn nanoseconds_of(sections: [Section], bars: [PlayedBar]) -> Int {
  bars.sum(bar => match sections.get(bar.section) {
    some(section) => section.beats * 60 * 1_000_000_000 / section.tempo
    none => 0
  })
}

// A piece as its composer enters it, and how its repeats unfold into a timeline.
part score_rules

import ./timeline { PlayedBar, Timeline }

pub type SectionName = Text
  where not it.is_blank() and it.char_count() <= 60, "Enter a name of up to 60 characters."

pub type BarCount = Int where 1 <= it <= 999, "Enter from 1 to 999 bars."
pub type Beats = Int where 1 <= it <= 32, "Enter from 1 to 32 beats."
pub type Tempo = Int where 20 <= it <= 400, "Enter from 20 to 400 beats a minute."
pub type Repeats = Int where 0 <= it <= 15, "Enter from 0 to 15 repeats."
pub type EndingBars = Int where 0 <= it <= 998, "Enter a number of bars, or 0 for none."

// - `repeats` is how many more times it's played straight away, so 1 is an ordinary repeat.
// - Its last `ending_bars` are a first ending, which is left out the last time through.
// - `parts` has the ids of the parts that play. The others rest.
// - With `back_to`, the music then goes back to that section, as at a D.C. It plays on without
//   repeats through `back_through`, or else through this one, and jumps to the one after this.
// - A pickup is a first section of one bar, which printed parts don't count. It's bar 0.
pub data Section {
  key id: Text = "",
  name: SectionName,
  bars: BarCount,
  beats: Beats = 4,
  tempo: Tempo = 100,
  repeats: Repeats = 0,
  ending_bars: EndingBars = 0,
  parts: List<Text> = [],
  back_to: Text? = none,
  back_through: Text? = none,
  is_pickup: Bool = false,
}

// One time through the first `bars` of the section at this position.
pub data Pass { section: Size, bars: Int }

pub fn position_of(sections: [Section], id: Str) -> Size? {
  sections.find_where(section => section.id == id)
}

// Bars are numbered as they're written, so a repeat doesn't add to the numbers.
pub fn first_bar(sections: [Section], position: Size) -> Int {
  opening = if sections.first()?.is_pickup == true { 0 } else { 1 }
  opening + sections[..position].sum(section => section.bars)
}

// The number in `now` of a bar in `was`, which keeps its place in its section. If that place has
// gone, as when a section is split, it keeps its distance from the beginning.
pub fn renumbered(was: [Section], now: [Section], bar: Int) -> Int {
  for position, section in was {
    offset = bar - first_bar(was, position)
    if 0 <= offset < section.bars
        and position_of(now, section.id) is some(found)
        and offset < now[found].bars {
      return first_bar(now, found) + offset
    }
  }

  bar - first_bar(was, 0) + first_bar(now, 0)
}

// The positions of the first and last sections that are played again after this one. It's none if
// the music doesn't go back, or if those aren't in order.
pub fn reprise(sections: [Section], position: Size) -> (Size, Size)? {
  claim if result is some((first, last)) { goes_back(sections, position, first, last) }
  claim every last in 0..=position {
    every first in 0..=last {
      if goes_back(sections, position, first, last) { result == some((first, last)) }
    }
  }

  section = sections[position]
  first = try position_of(sections, try section.back_to)
  last = try position_of(sections, section.back_through else section.id)
  if first <= last <= position { (first, last) } else { none }
}

pub fn playing_order(sections: [Section]) -> List<Pass> {
  claim result == order_until(sections, sections.size)
  claim every pass in result {
    pass.section < sections.size and pass.bars <= sections[pass.section].bars
  }

  var order = List<Pass>()
  for position, section in sections {
    invariant order == order_until(sections, position)

    spec earlier = order
    order.push(Pass { section: position, bars: section.bars })
    for repeat in 1..section.repeats + 1 {
      invariant order == earlier + with_repeats(sections, position)[..repeat]

      skipped = if repeat == section.repeats { section.ending_bars } else { 0 }
      order.push(Pass { section: position, bars: section.bars - skipped })
    }

    spec repeated = order
    (first, last) = reprise(sections, position) else continue
    for again in first..last + 1 {
      invariant order == repeated + gone_back_to(sections, position)[..again - first]

      order.push(Pass { section: again, bars: sections[again].bars - sections[again].ending_bars })
    }
  }

  order
}

const nanoseconds_a_minute = 60_000_000_000
const nanoseconds_a_tenth = 100_000_000

// The whole piece at its written tempos, from 0:00. The clock is kept finely so that rounding
// doesn't add up. Each barline is rounded up, so no time that's typed falls in a bar too soon.
pub fn unfold(sections: [Section]) -> Timeline {
  claim labels(result) == written_bars(sections)
  claim every bar in result.bars { is_in_its_section(sections, bar) }
  claim result.counts_passes()
  claim keeps_tempo(sections, result)

  var timeline = Timeline(), clock = 0
  order = playing_order(sections)
  for done, pass in order {
    invariant labels(timeline) == order[..done].flat_map(it => bars_of(sections, it))
    invariant every bar in timeline.bars { is_in_its_section(sections, bar) }
    invariant keeps_tempo(sections, timeline) and clock == nanoseconds_of(sections, timeline.bars)

    spec earlier = labels(timeline)
    (section, first) = (sections[pass.section], first_bar(sections, pass.section))
    for bar in first..first + pass.bars {
      invariant labels(timeline) == earlier + bars_of(sections, pass)[..bar - first]

      // Without this, the proof needs a much longer search.
      invariant every played in timeline.bars { is_in_its_section(sections, played) }
      invariant keeps_tempo(sections, timeline) and clock == nanoseconds_of(sections, timeline.bars)

      clock += section.beats * nanoseconds_a_minute / section.tempo
      timeline.play(bar, pass.section, clock.ceil_div(nanoseconds_a_tenth))
    }
  }

  timeline
}

const max_sections = 100
const max_played_bars = 4_000

// Says why these sections can't be played, or gives none if they can.
pub fn problem(sections: [Section]) -> Text? {
  claim if result is none { has_no_stray_pickup(sections) }

  if sections.size > max_sections { return "A piece can have up to {max_sections} sections." }
  for position in 0..sections.size {
    if section_problem(sections, position) is some(reason) { return reason }
  }

  order = playing_order(sections)
  for position, section in sections {
    if section.ending_bars > 0 and order.count(pass => pass.section == position) == 1 {
      return "“{section.name}” is only played once, so it can't have a first ending."
    }
  }

  if order.sum(pass => pass.bars) > max_played_bars {
    return "With its repeats, a piece can be up to {max_played_bars.with_commas()} bars long."
  }

  none
}

fn section_problem(sections: [Section], position: Size) -> Text? {
  section = sections[position]
  if section.is_pickup and position > 0 {
    return "A pickup has to be the first section, and “{section.name}” wouldn't be."
  }

  if section.is_pickup and section.bars > 1 {
    return "A pickup has to be one bar long, and “{section.name}” would have {section.bars}."
  }

  if section.back_to is not none and reprise(sections, position) is none {
    return "The sections that “{section.name}” goes back to have to be there, in order, before it."
  }

  if section.ending_bars >= section.bars {
    return "The first ending of “{section.name}” has to be shorter than the section."
  }

  none
}

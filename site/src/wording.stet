// How musicians say bars and passes.
import ../../share/delivery
import ../../share/elapsed { Elapsed }
import ../../share/performance { HeardBar, Performance }

pub fn ordinal(number: Int) -> Text {
  suffix = match (number % 100, number % 10) {
    (11..=13, _) => "th"
    (_, 1) => "st"
    (_, 2) => "nd"
    (_, 3) => "rd"
    else => "th"
  }

  "{number}{suffix}"
}

pub fn nth_time(pass: Int) -> Text { "{ordinal(pass)} time" }

pub fn bar_range(first: Int, last: Int) -> Text {
  if first == last { "Bar {first}" } else { "Bars {first}–{last}" }
}

// Such as "Bar 5, 2nd time", or just "Bar 1" for one that's played once.
pub fn bar_and_pass(music: Performance, bar: HeardBar) -> Text {
  claim result
    == if is_repeated(music, bar) {
      "Bar {bar.place.bar}, {nth_time(bar.place.pass)}"
    } else {
      "Bar {bar.place.bar}"
    }

  pass = music.pass_to_mention(bar) else return "Bar {bar.place.bar}"
  "Bar {bar.place.bar}, {nth_time(pass)}"
}

spec fn is_repeated(music: Performance, bar: HeardBar) -> Bool {
  music.written.times_played(bar.place.bar) > 1
}

pub fn clock(tenths: Size) -> Text { elapsed.written(Elapsed(tenths)) }

pub fn times(at: Elapsed, until: Elapsed?) -> Text {
  if until is some(end) { "{at}–{end}" } else { "{at}" }
}

// Such as "Bar 6", "2nd time", "Take 3" and "Dance, beat 2".
pub data Location {
  bars: Text,
  pass: Text = "",
  takes: Text = "",
  detail: Text,
  is_in_music: Bool = true,
}

pub fn Location.heading(self) -> Text {
  if @pass.is_empty() { @bars } else { "{@bars}, {@pass}" }
}

pub fn Location.subheading(self) -> Text {
  if @takes.is_empty() { @detail } else { "{@takes} · {@detail}" }
}

// A rehearsal's only take isn't named.
fn take_range(music: Performance, first: HeardBar, last: HeardBar) -> Text {
  if not music.has_several_takes() { return "" }
  (from, to) = (first.take_number, last.take_number)
  if from == to { "Take {from}" } else { "Takes {from} to {to}" }
}

pub fn locate(music: Performance, at: Elapsed, until: Elapsed?) -> Location {
  spec meant = delivery.bars_meant(music, at, until)
  claim result.is_in_music == not meant.is_empty()
  claim if meant.is_empty() { result.bars == "No bar" and result.pass == "" }

  // A moment is shown with the number, the pass, the section and the beat of the bar that it's in.
  claim if until is none and music.bar_at(at.tenths) is some(bar) {
    result.bars == "Bar {bar.place.bar}"
      and result.pass == (if is_repeated(music, bar) { nth_time(bar.place.pass) } else { "" })
      and result.detail
        == "{music.sections[bar.section].name}, beat {music.beat_at(bar, at.tenths)}"
  }

  // If there are several takes, it says those of its first and last bars.
  claim if meant.first() is some(first) and meant.last() is some(last) {
    result.takes
      == if every bar in music.bars { bar.take_number == first.take_number } {
        ""
      } else if first.take_number == last.take_number {
        "Take {first.take_number}"
      } else {
        "Takes {first.take_number} to {last.take_number}"
      }
  }

  // A passage is only shown as a range if it's each of those bars once, all on one pass. Any other
  // is shown by both of its ends. Either way, a bar that's played more than once has its pass.
  claim if meant.first() is some(first) and meant.last() is some(last) {
    if every i, bar in meant {
      bar.place.bar == first.place.bar + i and bar.place.pass == first.place.pass
    } {
      result.bars
          == (if meant.size == 1 {
            "Bar {first.place.bar}"
          } else {
            "Bars {first.place.bar}–{last.place.bar}"
          })
        and result.pass
          == (if any bar in meant { is_repeated(music, bar) } {
            nth_time(first.place.pass)
          } else {
            ""
          })
    } else {
      spec ending = bar_and_pass(music, last).lower_ascii()
      result.bars == "Bar {first.place.bar}"
        and result.pass
          == (if is_repeated(music, first) {
            "{nth_time(first.place.pass)}, to {ending}"
          } else {
            "to {ending}"
          })
    }
  }

  bars = delivery.bars_meant(music, at, until)
  (some(first), some(last)) = (bars.first(), bars.last()) else {
    detail = if at.tenths < music.start() {
      "Before the first note"
    } else if at.tenths < music.end() {
      "Between takes"
    } else {
      "After the last bar"
    }

    return Location { bars: "No bar", detail, is_in_music: false }
  }

  (from, to) = (music.section_of(first).name, music.section_of(last).name)
  detail: Text = if until is none {
    "{from}, beat {music.beat_at(first, at.tenths)}"
  } else if first.section == last.section {
    from
  } else {
    "{from} to {to}"
  }

  takes = take_range(music, first, last)
  if is_one_run(bars) {
    pass = bars.filter_map(bar => music.pass_to_mention(bar)).first().map(nth_time)
    return Location {
      bars: bar_range(first.place.bar, last.place.bar),
      pass: pass else "",
      takes,
      detail,
    }
  }

  // A range of numbers would be wrong across a repeat sign or a fresh start, so this names both
  // ends.
  opening = music.pass_to_mention(first).map(pass => "{nth_time(pass)}, ") else ""
  Location {
    bars: "Bar {first.place.bar}",
    pass: "{opening}to {bar_and_pass(music, last).lower_ascii()}",
    takes,
    detail,
  }
}

// Whether these follow one another on the page, all on the same pass.
fn is_one_run(bars: [HeardBar]) -> Bool {
  claim result == every i, bar in bars {
    bar.place.bar == bars[0].place.bar + i and bar.place.pass == bars[0].place.pass
  }

  every i in 1..bars.size {
    bars[i].place.bar == bars[i - 1].place.bar + 1 and bars[i].place.pass == bars[0].place.pass
  }
}

expect [1, 2, 3, 4, 11, 21].map(nth_time)
  == ["1st time", "2nd time", "3rd time", "4th time", "11th time", "21st time"]

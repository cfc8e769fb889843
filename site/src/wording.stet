// How musicians say bars and passes.
import ../../share/elapsed { Elapsed }
import ../../share/performance { Performance }
import ../../share/timeline { PlayedBar }

pub fn nth_time(pass: Int) -> Text {
  suffix = match (pass % 100, pass % 10) {
    (11..=13, _) => "th"
    (_, 1) => "st"
    (_, 2) => "nd"
    (_, 3) => "rd"
    else => "th"
  }

  "{pass}{suffix} time"
}

pub fn bar_range(first: Int, last: Int) -> Text {
  if first == last { "Bar {first}" } else { "Bars {first}–{last}" }
}

// Such as "Bar 5, 2nd time", or just "Bar 1" for one that's played once.
pub fn bar_and_pass(music: Performance, bar: PlayedBar) -> Text {
  pass = music.pass_to_mention(bar) else return "Bar {bar.place.bar}"
  "Bar {bar.place.bar}, {nth_time(pass)}"
}

pub fn clock(tenths: Size) -> Text { elapsed.written(Elapsed(tenths)) }

expect [1, 2, 3, 4, 11, 21].map(nth_time)
  == ["1st time", "2nd time", "3rd time", "4th time", "11th time", "21st time"]

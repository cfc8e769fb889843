// How musicians say bars and passes.

pub fn nth_time(pass: Int) -> Text {
  suffix = match (pass % 100, pass % 10) {
    (11..=13, _) => "th"
    (_, 1) => "st"
    (_, 2) => "nd"
    (_, 3) => "rd"
    else => "th"
  }

  "{pass}{suffix} time"
}

pub fn bar_range(first: Int, last: Int) -> Text {
  if first == last { "Bar {first}" } else { "Bars {first}–{last}" }
}

expect [1, 2, 3, 4, 11, 21].map(nth_time)
  == ["1st time", "2nd time", "3rd time", "4th time", "11th time", "21st time"]

// Time since a rehearsal's clock or recording began, which is written as 1:42 or 1:42.5.

// Everything counts in tenths of a second, the finest that anyone types. If times were finer than
// they're shown, a bar's starting time could read back as the bar before it.
pub data Elapsed { tenths: Size }

pub Elapsed is Ordered

pub Elapsed is Shown {
  fn text(self) -> Text { written(self) }
}

pub Elapsed is FromText {
  misfit = "must be minutes and seconds, such as 1:42"

  fn read(text: Str) -> Elapsed? { parse(text) }
}

pub fn Elapsed.new(tenths: Size) -> Elapsed { Elapsed { tenths } }

pub fn written(time: Elapsed) -> Text {
  (minutes, rest) = (time.tenths / 600, time.tenths % 600)
  (tens, ones, tenth) = (rest / 100, rest / 10 % 10, rest % 10)
  if tenth == 0 { "{minutes}:{tens}{ones}" } else { "{minutes}:{tens}{ones}.{tenth}" }
}

// The seconds need two digits, since 1:5 could be meant as 1:05 or 1:50.
pub fn parse(text: Str) -> Elapsed? {
  (before, some(after)) = text.cut(':') else return none
  minutes = try before.bytes.parse_digits(10)
  rest = try match after.bytes {
    [tens, ones] => tenths_of(tens, ones, '0')
    [tens, ones, '.', tenth] => tenths_of(tens, ones, tenth)
    else => none
  }

  if minutes > (max_tenths - rest) / 600 { return none }
  Elapsed(minutes * 600 + rest)
}

// Any time that can be typed leaves room to do sums with it. This one is 100,000 minutes.
pub const max_tenths = 60_000_000

fn tenths_of(tens: u8, ones: u8, tenth: u8) -> Int? {
  if not (tens is '0'..='5' and ones.is_digit() and tenth.is_digit()) { return none }
  Int(tens - '0') * 100 + Int(ones - '0') * 10 + Int(tenth - '0')
}

pub proof fn reads_back(time: Elapsed) {
  require time.tenths <= max_tenths
  claim parse(written(time)) == some(time)
}

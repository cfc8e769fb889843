import ./elapsed { Elapsed }
import ./score { Sketches, plain, sketched }
import ./timing { Landmark, Take, one_take }

fn beat(music: Performance, time: Int) -> Int {
  music.beat_at(music.bar_at(time) else panic("it's in the music"), time)
}

// Bars 1 and 2 are played twice, and then bar 3.
fn short_repeat() -> Performance {
  as_written([Section { ..plain("A", 2), repeats: 1 }, plain("B", 1)])
}

test "a barline belongs to the bar that it starts" {
  music = short_repeat()
  expect music.bar_at(39)?.place == Place { bar: 2, pass: 1 }
  expect music.bar_at(40)?.place == Place { bar: 1, pass: 2 }
  expect music.bar_at(99)?.place == Place { bar: 3, pass: 1 }
  expect music.bar_at(100) is none
}

test "only a pass that's played has a starting time" {
  music = short_repeat()
  expect music.start_of(1, Place { bar: 2, pass: 2 }) == 60
  expect music.start_of(1, Place { bar: 3, pass: 2 }) is none
  expect as_written([]).bar_at(0) is none
}

// At 90 beats a minute, every other second is a beat, though most barlines aren't on a tenth.
test "a time that's just on a beat is in that beat, and not the one before" {
  music = as_written([Section { ..plain("A", 4), tempo: 90 }])
  expect [0, 20, 40, 60, 80, 100].map(time => beat(music, time)) == [1, 4, 3, 2, 1, 4]
}

// The metronome counts whole beats, and knows nothing of barlines that were rounded.
test "the beat at any time is a metronome's, or the next if that starts within a tenth" (
  beats: score.Beats,
  tempo: score.Tempo,
) {
  music = as_written([Section { ..plain("A", 3), beats, tempo }])
  for time in 0..music.end() {
    (clicks, past_click) = (time * tempo / 600, time * tempo % 600)
    (found, counted) = (beat(music, time), 1 + clicks % beats)
    is_nearly_next = (time + 1) * tempo / 600 > clicks and past_click > 0
    expect found == counted or (is_nearly_next and found == counted + 1)
  }
}

test "the map's passages are the times through each section" (sketches: Sketches) {
  sections = sketched(sketches)
  expect as_written(sections).passages().map(it => {
    (it.first.section, it.last.place.bar - it.first.place.bar + 1)
  }) == score.playing_order(sections).map(pass => (pass.section, pass.bars))
}

// ## Takes

fn from_bar(bar: Int, at: Size) -> Take { Take { start: Landmark { bar, at: Elapsed(at) } } }

test "a bar that's cut keeps the length of its beats" {
  music = as_played([plain("A", 4)], one_take(Take { stop: Elapsed(27) }))
  expect [20, 24, 25, 26].map(time => beat(music, time)) == [1, 1, 2, 2]
  expect music.bar_at(27) is none
}

test "a stop on a barline leaves out that bar, and one after the last bar cuts nothing" {
  (stop, bars, end) = each((40, 2, 40), (80, 4, 80), (500, 4, 80))
  music = as_played([plain("A", 4)], one_take(Take { stop: Elapsed(stop) }))
  expect music.bars.size == bars and music.end() == end
}

fn refusal(takes: List<Take>) -> Text {
  _ = as_played([plain("A", 201)], Timing { takes }) catch misfit { return misfit.reason }
  "accepted"
}

test "a hundred takes share 20,000 bars, a hundred landmarks and ten hours" {
  var full = List.filled_by(100, i => from_bar(1, i * 3_000 + 1))
  expect refusal(full) == "accepted"
  expect refusal([from_bar(1, 0)] + full) == "A rehearsal can have up to 100 takes."

  // Each is now cut just as bar 201 is due, apart from the last.
  for i in 0..100 {
    full[i].landmarks = [Landmark { bar: 200, at: Elapsed(i * 3_000 + 2_981) }]
  }

  expect refusal(full) == "Take 100: A rehearsal can have up to 20,000 bars as played."
  full[99].stop = Elapsed(300_001)
  expect refusal(full) == "accepted"

  full[99].stop = Elapsed(360_001)
  expect refusal(full) == "Take 100: A rehearsal can last up to ten hours."
  full[0].landmarks.push(Landmark { bar: 2, at: Elapsed(20) })
  expect refusal(full) == "A rehearsal can have up to 100 landmarks."
}

// What the players really did in one take. They keep to the written tempo unless they play to the
// end, or until a landmark. `tenths` is how long they go on after that, and `talk` comes after it.
type Ending = stopped(tenths: u8) | interrupted(tenths: u8) | finished
type Pace = Int where 1 <= it <= 3
data Playing { from: u8, slow_bars: u8, pace: Pace, ending: Ending, talk: u8 }
type Playings = List<Playing> where 1 <= it.size <= 5

// The model lives through the rehearsal a tenth at a time, and notes the take, the bar and how far
// into that it is.
data Listener { heard: List<(Int, Place, Int)?> = [], takes: List<Take> = [] }

fn Listener.landmark(self, place: Place) -> Landmark {
  Landmark { bar: place.bar, pass: place.pass, at: Elapsed(@heard.size) }
}

fn Listener.hear(edit self, bar: PlayedBar, pace: Int) {
  for tenth in 0..(bar.end - bar.start) * pace { @heard.push((@takes.size + 1, bar.place, tenth)) }
}

fn Listener.sit_through(edit self, page: [PlayedBar], playing: Playing, is_last: Bool) {
  bars = page[Int(playing.from) % page.size..]
  slow = if playing.ending is :finished { bars.size } else { Int(playing.slow_bars) % bars.size }
  var attempt = Take { start: @landmark(bars[0].place) }
  for bar in bars[..slow] { @hear(bar, playing.pace) }
  if 0 < slow < bars.size { attempt.landmarks.push(@landmark(bars[slow].place)) }
  in_tempo = @heard.size
  for bar in bars[slow..] { @hear(bar, 1) }
  match playing.ending {
    :finished => attempt.end = Elapsed(in_tempo)
    :interrupted(_) if is_last => {}
    :stopped(tenths) | :interrupted(tenths) => {
      @heard.grow_by(256, none)
      @heard.truncate(in_tempo + 1 + tenths)
    }
  }

  if playing.ending is :stopped(_) { attempt.stop = Elapsed(@heard.size) }
  if playing.ending is not :interrupted(_) { @heard.grow_by(playing.talk, none) }
  @takes.push(attempt)
}

test "the takes of a real rehearsal are accepted, and every moment is where a listener heard it" (
  sketches: Sketches,
  playings: Playings,
) {
  sections = sketched(sketches)
    .map(it => Section { ..it, beats: min(it.beats, 3), tempo: max(it.tempo, 170) })
  page = score.unfold(sections).bars
  if page.is_empty() { return }
  var listener = Listener {}
  for i, playing in playings {
    listener.sit_through(page, playing, is_last: i + 1 == playings.size)
  }

  music = as_played(sections, Timing { takes: listener.takes })
  expect music.end() <= listener.heard.size
  for time, heard in listener.heard {
    expect music.bar_at(time).map(bar => (bar.take_number, bar.place, time - bar.start)) == heard
    if heard is some((take_number, place, 0)) { expect music.start_of(take_number, place) == time }
  }
}

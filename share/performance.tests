import ./score { Sketches, plain, sketched }

fn beat(music: Performance, time: Int) -> Int {
  music.beat_at(music.bar_at(time) else panic("it's in the music"), time)
}

// Bars 1 and 2 are played twice, and then bar 3.
fn short_repeat() -> Performance {
  as_written([Section { ..plain("A", 2), repeats: 1 }, plain("B", 1)])
}

test "a barline belongs to the bar that it starts" {
  music = short_repeat()
  expect music.bar_at(39)?.place == Place { bar: 2, pass: 1 }
  expect music.bar_at(40)?.place == Place { bar: 1, pass: 2 }
  expect music.bar_at(99)?.place == Place { bar: 3, pass: 1 }
  expect music.bar_at(100) is none
}

test "only a pass that's played has a starting time" {
  music = short_repeat()
  expect music.start_of(Place { bar: 2, pass: 2 }) == 60
  expect music.start_of(Place { bar: 3, pass: 2 }) is none
  expect as_written([]).bar_at(0) is none
}

// At 90 beats a minute, every other second is a beat, though most barlines aren't on a tenth.
test "a time that's just on a beat is in that beat, and not the one before" {
  music = as_written([Section { ..plain("A", 4), tempo: 90 }])
  expect [0, 20, 40, 60, 80, 100].map(time => beat(music, time)) == [1, 4, 3, 2, 1, 4]
}

// The metronome counts whole beats, and knows nothing of barlines that were rounded.
test "the beat at any time is a metronome's, or the next if that starts within a tenth" (
  beats: score.Beats,
  tempo: score.Tempo,
) {
  music = as_written([Section { ..plain("A", 3), beats, tempo }])
  for time in 0..music.end() {
    (clicks, past_click) = (time * tempo / 600, time * tempo % 600)
    (found, counted) = (beat(music, time), 1 + clicks % beats)
    is_nearly_next = (time + 1) * tempo / 600 > clicks and past_click > 0
    expect found == counted or (is_nearly_next and found == counted + 1)
  }
}

test "the map's passages are the times through each section" (sketches: Sketches) {
  sections = sketched(sketches)
  expect as_written(sections).passages().map(it => {
    (it.first.section, it.last.place.bar - it.first.place.bar + 1)
  }) == score.playing_order(sections).map(pass => (pass.section, pass.bars))
}

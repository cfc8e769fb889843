import ./score { Sketches, plain, sketched }

fn beat(music: Performance, time: Int) -> Int {
  music.beat_at(music.timeline.bar_at(time) else panic("it's in the music"), time)
}

// At 90 beats a minute, every other second is a beat, though most barlines aren't on a tenth.
test "a time that's just on a beat is in that beat, and not the one before" {
  music = as_written([Section { ..plain("A", 4), tempo: 90 }])
  expect [0, 20, 40, 60, 80, 100].map(time => beat(music, time)) == [1, 4, 3, 2, 1, 4]
}

// The metronome counts whole beats, and knows nothing of barlines that were rounded.
test "the beat at any time is a metronome's, or the next if that starts within a tenth" (
  beats: score.Beats,
  tempo: score.Tempo,
) {
  music = as_written([Section { ..plain("A", 3), beats, tempo }])
  for time in 0..music.timeline.end() {
    (clicks, past_click) = (time * tempo / 600, time * tempo % 600)
    (found, counted) = (beat(music, time), 1 + clicks % beats)
    is_nearly_next = (time + 1) * tempo / 600 > clicks and past_click > 0
    expect found == counted or (is_nearly_next and found == counted + 1)
  }
}

test "the map's passages are the times through each section" (sketches: Sketches) {
  sections = sketched(sketches)
  expect as_written(sections).passages().map(it => {
    (it.first.section, it.last.place.bar - it.first.place.bar + 1)
  }) == score.playing_order(sections).map(pass => (pass.section, pass.bars))
}

import ../../share/score { Sketches, sketched }
import ./wording { turn_to }

test "each time that's given for a bar is typed back as that bar and pass" (sketches: Sketches) {
  music = performance.as_written(sketched(sketches))
  whole = music.bars
  for bar in whole {
    answers = times_of(music, "{bar.place.bar}").split_text(", ").list()
    expect answers.size == whole.count(other => other.place.bar == bar.place.bar)
    (pass, some(time)) = answers[bar.place.pass - 1].cut_last(' ') else panic("it has no time")
    expect pass == if answers.size == 1 { "At" } else { "{wording.nth_time(bar.place.pass)} at" }

    (place, rest) = bar_at(music, time).cut_text(", on ")
    expect turn_to(whole, place) == bar.place
    expect rest == "beat 1, in {music.sections[bar.section].name}"
  }
}

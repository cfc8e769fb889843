// The piece as it's written, with a way to look up the bar at a time, and the times of a bar.
import ../../share/elapsed
import ../../share/performance { Performance }
import ../../src/pieces { ShownPiece }
import ./performance_map { PerformanceMap }
import ./wording

pub view BarFinder(piece: ShownPiece) {
  live music = performance.as_written(piece.sections)
  var typed_time = ""
  var typed_bar = ""

  <div class="card stack finder">
    <hgroup>
      <h2>"With the repeats unfolded"</h2>
      <p class="length">
        "{piece.sections.sum(section => section.bars).with_noun("bar", "bars")} as written, "
        "{@music.bars.size} as played, lasting {wording.clock(@music.end())}"
      </p>
    </hgroup>
    <PerformanceMap
      music={@music}
      parts={piece.parts}
      on.pick={@typed_time = wording.clock(value.start)}
    />
    <div class="columns">
      <div class="question">
        <label for="find-time">"Which bar is at"</label>
        <input id="find-time" placeholder="1:42" autocomplete="off" value={edit @typed_time}/>
        <output>{bar_at(@music, @typed_time.trim())}</output>
      </div>
      <div class="question">
        <label for="find-bar">"When is bar"</label>
        <input
          id="find-bar"
          placeholder="13"
          inputmode="numeric"
          autocomplete="off"
          value={edit @typed_bar}
        />
        <output>{times_of(@music, @typed_bar.trim())}</output>
      </div>
    </div>
  </div>
}

fn bar_at(music: Performance, typed: Str) -> Text {
  if typed.is_empty() { return "" }
  time = elapsed.parse(typed)?.tenths else return "Type minutes and seconds, such as 1:42."
  bar = music.bar_at(time) else return "The piece has ended by then."
  beat = music.beat_at(bar, time)
  "{wording.bar_and_pass(music, bar)}, on beat {beat}, in {music.section_of(bar).name}"
}

fn times_of(music: Performance, typed: Str) -> Text {
  if typed.is_empty() { return "" }
  number = typed.to_int()
  match music.bars.filter(bar => bar.place.bar == number)[..] {
    [] => "There's no such bar."
    [only] => "At {wording.clock(only.start)}"
    passes => passes
      .map(bar => "{wording.nth_time(bar.place.pass)} at {wording.clock(bar.start)}")
      .join(", ")
  }
}

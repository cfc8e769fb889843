// A picture of a performance from left to right: its takes, its passages, and a lane for each part
// that shows where it plays.
import ../../share/elapsed { Elapsed }
import ../../share/performance { HeardBar, Passage, Performance }
import ../../src/pieces { Part }
import ./wording

// `on.pick` is given a bar that's clicked. `children` are drawn over the
// lanes, and place themselves with `percent_at`.
pub view PerformanceMap(
  music: Performance,
  parts: List<Part>,
  on.pick: HeardBar,
  children: view(),
) {
  live passages = music.passages()
  live takes = music.takes()

  // The gaps make the map wider, so as to leave the passages room, but only by so much.
  live playing_time = @takes.sum(it => it.last.end - it.first.start)
  live widening = min(3.0, F64(music.end() - music.start()) / F64(max(1, @playing_time)))

  fn pick(fraction: F64) {
    (start, end) = (music.start(), music.end())
    time = (F64(start) + fraction * F64(end - start)).to_int_clamped(start, end)
    if music.bar_at(time) is some(bar) { on.pick(bar) }
  }

  <div
    class="map"
    class.has-takes={music.has_several_takes()}
    role="group"
    aria-label="Who plays when"
  >
    <div class="names">
      for part in parts { <div class.mine={part.is_mine}>{part.name}</div> }
    </div>
    // The keyboard gets to a time by typing it, so this is only a shortcut for a pointer.
    <div
      class="tracks"
      style.min-width="{F64(@passages.size * 4) * @widening}rem"
      role="presentation"
      on.click={pick(event.x / event.width)}
    >
      if music.has_several_takes() { <Takes music={music} takes={@takes}/> }
      <div class="passages">
        for i, passage in @passages key i { <PassageLabel music={music} passage={passage}/> }
      </div>
      for part in parts { <Lane music={music} passages={@passages} part={part}/> }
      <div class="times">
        for i, passage in @passages key i {
          <PassageBox music={music} passage={passage}>
            <span>{wording.clock(passage.first.start)}</span>
          </PassageBox>
        }
      </div>
      children()
    </div>
  </div>
}

// How far along the map a time is.
pub fn percent_at(music: Performance, time: Int) -> F64 {
  (start, end) = (music.start(), music.end())
  (100.0 * F64(time - start) / F64(max(1, end - start))).clamp(0.0, 100.0)
}

// A box that's as wide as the passage is long.
view PassageBox(music: Performance, passage: Passage, children: view(), ...div) {
  left = percent_at(music, passage.first.start)
  width = percent_at(music, passage.last.end) - left

  <div style.left="{left}%" style.width="{width}%" ...>children()</div>
}

view Takes(music: Performance, takes: List<Passage>) {
  <div class="takes">
    for i, attempt in takes key i {
      times = wording.times(Elapsed(attempt.first.start), Elapsed(attempt.last.end))

      <PassageBox music={music} passage={attempt} class="take" data-tip="Take {i + 1}: {times}">
        "Take {i + 1}"
      </PassageBox>
    }
  </div>
  for i in 1..takes.size {
    (start, end) = (takes[i - 1].last.end, takes[i].first.start)
    if start == end { continue }
    left = percent_at(music, start)
    label = "Between takes: {wording.times(Elapsed(start), Elapsed(end))}"

    <div
      class="gap"
      role="img"
      aria-label={label}
      data-tip={label}
      style.left="{left}%"
      style.width="{percent_at(music, end) - left}%"
    ></div>
  }
}

view PassageLabel(music: Performance, passage: Passage) {
  Passage { first, last } = passage
  name = music.section_of(first).name
  location = wording.locate(music, Elapsed(first.start), Elapsed(last.end))
  to_last = if first == last { "" } else { "–{last.place.bar}" }
  pass = music.pass_to_mention(first).map(pass => ", {wording.ordinal(pass)}") else ""

  <PassageBox
    music={music}
    passage={passage}
    class="passage"
    data-tip="{name}: {location.heading()}, at {wording.clock(first.start)}"
  >
    <strong>{name}</strong>
    <small>"{first.place.bar}{to_last}{pass}"</small>
  </PassageBox>
}

view Lane(music: Performance, passages: List<Passage>, part: Part) {
  <div class="lane" class.mine={part.is_mine}>
    for i, passage in passages if music.section_of(passage.first).parts.has(part.id) key i {
      <PassageBox music={music} passage={passage} class="plays tint-{passage.first.section % 5}"/>
    }
  </div>
}

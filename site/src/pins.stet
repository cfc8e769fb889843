// Marks each comment on a performance's map.
import ../../share/performance { Performance }
import ../../src/comments { ShownComment }
import ./performance_map { percent_at }
import ./wording

pub view Pins(music: Performance, comments: List<ShownComment>) {
  for comment in comments {
    remark = comment.remark
    location = wording.locate(music, remark.at, remark.until)
    if not location.is_in_music { continue }
    left = percent_at(music, remark.at.tenths)

    if remark.until is some(until) {
      <div
        class="reach"
        style.left="{left}%"
        style.width="{percent_at(music, until.tenths) - left}%"
      ></div>
    }
    <button
      class="plain pin"
      class.done={comment.is_done}
      style.left="{left}%"
      aria-label="Go to the comment at {remark.at}"
      data-tip="{location.bars}: {remark.words.first_bytes(120)}"
      on.click={
        event.stop_propagation()
        Window.focus("comment-{comment.id}")
      }
    ></button>
  }
}

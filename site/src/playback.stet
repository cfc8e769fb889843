// Plays a rehearsal's recording from wherever the playhead is sent, or says why it can't.
import browser
import widgets/toasts
import ../../share/elapsed
import ./playhead { playhead }
import ./setting { Setting }

// The playhead stays where it was sent, until the sound has arrived there or is moved by hand.
type Sound = followed | on_its_way | too_short

const not_loaded = "The recording couldn't be loaded or played."

pub view Playback(setting: Setting, id: Text, head: playhead) {
  var audio: HTMLMediaElement? = none
  var sound = Sound.followed
  var problem: Text? = none

  task follow_jumps {
    restart on head.jumps

    is_overdue = @sound is :on_its_way and head.wants_sound
    (@sound, @problem) = (:followed, none)
    media = @audio else return

    // A browser that has given up on a recording never asks for it again by itself.
    if media.error is not none or is_overdue { media.load() }
    time = head.time else return
    @sound = :on_its_way
    if await reaches(media, F64(time + setting.music.timing.lead_in.tenths) / 10.0) {
      @sound = :followed
      return
    }

    media.pause()
    @sound = :too_short
    toasts.show("The recording doesn't go that far.", kind: :warning)
    _ = await media.next_seeking()
    @sound = :followed
  }

  // Sends the sound to so many seconds in, and says whether there's any there.
  fn reaches(media: HTMLMediaElement, start: F64) -> Bool {
    if media.ready_state == media.have_nothing {
      // A phone waits to be asked.
      if media.network_state == media.network_idle { media.load() }
      _ = await media.next_loadedmetadata()
    }

    if start >= media.duration { return false }

    // This aims at the middle of the tenth, so that rounding can't leave it in the bar before.
    media.current_time = min(start + 0.05, (start + media.duration) / 2.0)

    // From its very end, a browser would play its beginning.
    if head.wants_sound and not media.ended { play(media) }
    _ = await media.next_seeked()

    // Some recordings don't say how long they are, and one that was cut off may say too much.
    start < media.duration and not media.ended
  }

  action play(media: HTMLMediaElement) {
    restart if running

    // Any other failure is either the element's error, or a pause that came first.
    await media.play() catch error {
      if error.name == "NotAllowedError" { @problem = "The browser wouldn't start the recording." }
    }
  }

  task report_problem {
    restart on @problem

    if @problem is some(reason) { await tell(reason) }
  }

  // A connection that has only gone quiet gives no error for minutes.
  task report_silence {
    run while @sound is :on_its_way and @problem is none
    restart on head.jumps

    await sleep(30s)
    await tell(not_loaded)
  }

  // This may come long after the press, so it stays until its task is stopped.
  fn tell(reason: Str) {
    if await toasts.show_with_button(reason, "Try again", kind: :error, duration: 0s) {
      head.jump(head.time, and_play: head.wants_sound)
    }
  }

  // The head start comes before 0:00, so it has no time.
  fn follow_sound(seconds: F64) {
    tenths = (seconds * 10.0).floor() - F64(setting.music.timing.lead_in.tenths)
    head.advance(if tenths < 0.0 { none } else { tenths.to_int_clamped(0, elapsed.max_tenths) })
  }

  <audio
    controls
    preload="metadata"
    src="/recordings/{setting.piece.id}/{setting.rehearsal_id}/{id}"
    aria-label="Recording"
    on.mount={@audio = element.as<HTMLMediaElement>()}
    on.playing={if not event.paused { (@sound, @problem) = (:followed, none) }}
    on.timeupdate={if @sound is :followed { follow_sound(event.time) }}
    on.error={@problem = not_loaded}
  ></audio>
}

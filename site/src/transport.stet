// What keeps a rehearsal's time: its recording, or else a teacher's stopwatch.
import browser
import calls
import icons { Icon }
import uploads
import widgets/toasts
import ../../share/elapsed
import ../../src/recordings
import ./playhead { Readout, playhead }
import ./setting { Setting }
import ./stopwatch { StopwatchButtons, stopwatch }
import ./wording

const max_bytes = 50_000_000

// The ids of the recordings that this page has added.
pub var own_recordings = Set<Text>()

pub view Transport(setting: Setting, head: playhead, watch: stopwatch) {
  live clock = setting.recording_id.map(id => (id, setting.timing.lead_in.tenths))

  // A time that was read from another clock would stand still, and be given to every new comment.
  task forget_the_time {
    restart on @clock

    head.jump(none)
  }

  <div class="row transport screen-only">
    if setting.recording_id is some(id) {
      <Player key={id} setting={setting} id={id} head={head}/>
      <Readout
        head={head}
        music={setting.music}
        hint={listening_hint(setting.timing.lead_in.tenths)}
      />
    } else if watch.is_in_use {
      <StopwatchButtons watch={watch}/>
      <Readout
        head={head}
        music={setting.music}
        hint="Start it on the first note, and each comment takes its own time."
      />
    } else {
      <Readout head={head} music={setting.music} hint="Pick a point on the map to see its bar."/>
    }
    if setting.recording_id is none and setting.piece.may_lead { <Upload setting={setting}/> }
  </div>
  <uploads.UploadList group={setting.rehearsal_id}/>
}

fn listening_hint(lead_in: Size) -> Text {
  if lead_in == 0 { return "Play it, or pick a point on the map." }
  "The clock starts {wording.clock(lead_in)} into the recording. Play it, or pick a point on the map."
}

view Player(setting: Setting, id: Text, head: playhead) {
  var audio: HTMLMediaElement? = none

  // The playhead stays where it was sent, until the sound is there too or is moved by hand.
  var is_held = false

  task follow_jumps {
    restart on head.jumps

    @is_held = false
    (some(player), some(time)) = (@audio, head.time) else return
    @is_held = true
    if player.ready_state == player.have_nothing {
      player.load()
      _ = await player.next_loadedmetadata()
    }

    start = F64(time + setting.timing.lead_in.tenths) / 10.0
    if start < player.duration {
      // This aims at the middle of the tenth, so that rounding can't leave it in the bar before.
      player.current_time = min(start + 0.05, (start + player.duration) / 2.0)

      // From its very end, a browser would play its beginning.
      if head.wants_sound and not player.ended { play(player) }
      _ = await player.next_seeked()

      // Some recordings don't say how long they are, and one that was cut off may say too much.
      if start < player.duration and not player.ended {
        @is_held = false
        return
      }
    }

    player.pause()
    toasts.show("The recording doesn't go that far.", kind: :warning)
    _ = await player.next_seeking()
    @is_held = false
  }

  // If the browser won't start it unasked, its own Play button is still there.
  action play(player: HTMLMediaElement) {
    restart if running

    await player.play() catch _ {}
  }

  // The head start comes before 0:00, so it has no time.
  fn follow_sound(seconds: F64) {
    if @is_held { return }
    tenths = (seconds * 10.0).floor() - F64(setting.timing.lead_in.tenths)
    head.advance(if tenths < 0.0 { none } else { tenths.to_int_clamped(0, elapsed.latest) })
  }

  <audio
    controls
    preload="metadata"
    src="/recordings/{setting.piece.id}/{setting.rehearsal_id}/{id}"
    aria-label="Recording"
    on.mount={@audio = element.as<HTMLMediaElement>()}
    on.playing={if not event.paused { @is_held = false }}
    on.timeupdate={follow_sound(event.time)}
  ></audio>
}

view Upload(setting: Setting) {
  action send(files: List<File>) {
    skip if running

    file = files.first() else return
    (piece_id, id) = (setting.piece.id, setting.rehearsal_id)
    added = await uploads.send(file, group: id, () => {
      if file.size > max_bytes {
        fail calls.invalid("A recording can be up to 50 MB. Try an MP3 or an M4A.")
      }

      await Server.recordings.add(piece_id, id, file)
    })

    if added is some(recording_id) { @own_recordings.add(recording_id) }
  }

  <uploads.DropZone class="end" on.files={send(value)}>
    <uploads.FileButton class="ghost" accept="audio/*" multiple={false} on.files={send(value)}>
      <Icon name={icons.upload}/>
      "Add a recording"
    </uploads.FileButton>
  </uploads.DropZone>
}

// What keeps a rehearsal's time: its recording, or else a teacher's stopwatch.
import browser
import calls
import icons { Icon }
import uploads
import ../../src/recordings
import ./playback { Playback }
import ./playhead { Readout, playhead }
import ./setting { Setting }
import ./stopwatch { StopwatchButtons, stopwatch }
import ./wording

const max_bytes = 50_000_000

// The ids of the recordings that this page has added.
pub var own_recordings = Set<Text>()

pub view Transport(setting: Setting, head: playhead, watch: stopwatch) {
  live clock = setting.recording_id.map(id => (id, setting.music.timing.lead_in.tenths))

  // A time that was read from another clock would stand still, and be given to every new comment.
  task forget_the_time {
    restart on @clock

    head.jump(none)
  }

  <div class="row transport screen-only">
    if setting.recording_id is some(id) {
      <Playback key={id} setting={setting} id={id} head={head}/>
      <Readout
        head={head}
        music={setting.music}
        hint={listening_hint(setting.music.timing.lead_in.tenths)}
      />
    } else if watch.is_in_use {
      <StopwatchButtons watch={watch}/>
      <Readout
        head={head}
        music={setting.music}
        hint="Start it on the first note, and each comment takes its own time."
      />
    } else {
      <Readout head={head} music={setting.music} hint="Pick a point on the map to see its bar."/>
    }
    if setting.recording_id is none and setting.piece.may_lead { <Upload setting={setting}/> }
  </div>
  <uploads.UploadList group={setting.rehearsal_id}/>
}

fn listening_hint(lead_in: Size) -> Text {
  if lead_in == 0 { return "Play it, or pick a point on the map." }
  "The clock starts {wording.clock(lead_in)} into the recording. Play it, or pick a point on the map."
}

view Upload(setting: Setting) {
  action send(files: List<File>) {
    skip if running

    file = files.first() else return
    (piece_id, id) = (setting.piece.id, setting.rehearsal_id)
    added = await uploads.send(file, group: id, () => {
      if file.size > max_bytes {
        fail calls.invalid("A recording can be up to 50 MB. Try an MP3 or an M4A.")
      }

      await Server.recordings.add(piece_id, id, file)
    })

    if added is some(recording_id) { @own_recordings.add(recording_id) }
  }

  <uploads.DropZone class="end" on.files={send(value)}>
    <uploads.FileButton class="ghost" accept="audio/*" multiple={false} on.files={send(value)}>
      <Icon name={icons.upload}/>
      "Add a recording"
    </uploads.FileButton>
  </uploads.DropZone>
}

// The form that lines a rehearsal's score up with its clock or recording.
import editing { Draft }
import icons { Icon }
import widgets/dialog
import ../../share/timing { Landmark }
import ../../src/rehearsals { ShownRehearsal }
import ./layout { Field, FormButtons }

pub view TimingDialog(piece_id: Text, rehearsal: ShownRehearsal, on.close) {
  var draft = Draft.of(rehearsal.timing)

  <dialog.Dialog class="roomy" aria-label="Line up the timing" on.close={on.close()}>
    <h2>"Line up the timing"</h2>
    <p class="muted">
      "Nobody plays exactly in tempo. Say when they really reached a bar, and the bars between are spaced to fit. Comments keep their times, and move to the right bars."
    </p>
    <form
      edits={edit @draft}
      key={rehearsal.id}
      on.submit={
        await Server.rehearsals.retime(piece_id, rehearsal.id, form)
        await on.close()
      }
    >
      <div class="landmarks">
        <span></span>
        <small>"Bar"</small>
        <small>"Time through"</small>
        <small>"At"</small>
        <span></span>
        <LandmarkFields label="Start" landmark={edit @draft.takes[0].start}/>
        <span></span>
        for i, landmark in @draft.takes[0].landmarks {
          <LandmarkFields label="Landmark {i + 1}" landmark={edit @draft.takes[0].landmarks[i]}/>
          <button
            type="button"
            class="ghost icon"
            aria-label="Remove landmark {i + 1}"
            on.click={_ = @draft.takes[0].landmarks.remove(i)}
          >
            <Icon name={icons.x}/>
          </button>
        }
      </div>
      <div>
        <button type="button" on.click={@draft.takes[0].landmarks.add().id.set(1 + Random.below(1 << 50))}>
          <Icon name={icons.plus}/>
          "Add a landmark"
        </button>
      </div>
      <Field label="The last bar ends at" placeholder="As the tempos give" value={edit @draft.takes[0].end}/>
      if rehearsal.recording_id is not none {
        <div>
          <label>
            "The recording's head start"
            <input value={edit @draft.lead_in} required/>
            <small>
              "Only if the comments were timed by a stopwatch: how long the recording had run when that started."
            </small>
          </label>
        </div>
      }
      <FormButtons submit="Save" on.cancel={on.close()}/>
    </form>
  </dialog.Dialog>
}

view LandmarkFields(label: Text, edit landmark: Draft<Landmark>) {
  <span class="name">{label}</span>
  <div>
    <input aria-label="{label}: bar" inputmode="numeric" value={edit @landmark.bar} required/>
  </div>
  <div>
    <input
      aria-label="{label}: time through"
      inputmode="numeric"
      value={edit @landmark.pass}
      required
    />
  </div>
  <div><input aria-label="{label}: at" value={edit @landmark.at} required/></div>
}

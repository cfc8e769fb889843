// The form that lines a rehearsal's score up with its clock or recording.
import editing { Draft }
import icons { Icon }
import widgets/dialog
import ../../share/elapsed
import ../../share/timing { Landmark, Take }
import ../../src/rehearsals { ShownRehearsal }
import ./layout { Field, FormButtons }

pub view TimingDialog(piece_id: Text, rehearsal: ShownRehearsal, on.close) {
  var draft = Draft.of(rehearsal.timing)

  fn add_take() {
    edit added = @draft.takes.add()
    added.id.set(timing.new_id())
    editing.enter(edit added.start.bar, "")
    editing.enter(edit added.start.at, "")
  }

  <dialog.Dialog class="roomy" aria-label="Line up the timing" on.close={on.close()}>
    <h2>"Line up the timing"</h2>
    <p class="muted">
      "Nobody plays exactly in tempo. Say when they really reached a bar, and the bars between are spaced to fit. If they stopped and went again, add a take. Comments move to the right bars."
    </p>
    <form
      edits={edit @draft}
      key={rehearsal.id}
      on.submit={
        // A refusal gives a take's number, which goes by its time.
        @draft.takes.sort_by(attempt => attempt.start.at.value()?.tenths else elapsed.max_tenths)
        await Server.rehearsals.retime(piece_id, rehearsal.id, form)
        await on.close()
      }
    >
      for i, attempt in @draft.takes {
        <TakeFields
          name={if @draft.takes.size > 1 { "Take {i + 1}" } else { none }}
          attempt={edit @draft.takes[i]}
          on.remove={_ = @draft.takes.remove(i)}
        />
      }
      <div>
        <button type="button" on.click={add_take()}><Icon name={icons.plus}/>"Add a take"</button>
      </div>
      if rehearsal.recording_id is not none {
        <div>
          <label>
            "The recording's head start"
            <input value={edit @draft.lead_in} required/>
            <small>
              "Only if the comments were timed by a stopwatch: how long the recording had run when that started."
            </small>
          </label>
        </div>
      }
      <FormButtons submit="Save" on.cancel={on.close()}/>
    </form>
  </dialog.Dialog>
}

// A rehearsal's only take has no name, and can't be removed.
view TakeFields(name: Text?, edit attempt: Draft<Take>, on.remove) {
  live within = name.map(it => " of {it.lower_ascii()}") else ""

  <div class="take-fields" class.named={name is not none} role="group" aria-label={name}>
    if name is some(heading) {
      <div class="row">
        <h3>{heading}</h3>
        <button type="button" class="small ghost end" on.click={on.remove()}>
          "Remove {heading.lower_ascii()}"
        </button>
      </div>
    }
    <div class="landmarks">
      <span></span>
      <small>"Bar"</small>
      <small>"Time through"</small>
      <small>"At"</small>
      <span></span>
      <LandmarkFields name="Start" within={@within} landmark={edit @attempt.start}/>
      <span></span>
      for i, landmark in @attempt.landmarks {
        <LandmarkFields
          name="Landmark {i + 1}"
          within={@within}
          landmark={edit @attempt.landmarks[i]}
        />
        <button
          type="button"
          class="ghost icon"
          aria-label="Remove landmark {i + 1}{@within}"
          on.click={_ = @attempt.landmarks.remove(i)}
        >
          <Icon name={icons.x}/>
        </button>
      }
    </div>
    <div>
      <button
        type="button"
        aria-label="Add a landmark{@within}"
        on.click={@attempt.landmarks.add().id.set(timing.new_id())}
      >
        <Icon name={icons.plus}/>
        "Add a landmark"
      </button>
    </div>
    <div class="fields">
      <Field
        label="The last bar ends at"
        aria-label="The last bar{@within} ends at"
        placeholder="As the tempos give"
        value={edit @attempt.end}
      />
      <Field
        label="Or they stop at"
        aria-label={name.map(it => "Or they stop {it.lower_ascii()} at")}
        placeholder="If they break off"
        value={edit @attempt.stop}
      />
    </div>
  </div>
}

view LandmarkFields(name: Text, within: Text, edit landmark: Draft<Landmark>) {
  label = "{name}{within}"

  <span class="name">{name}</span>
  <div>
    <input aria-label="{label}: bar" inputmode="numeric" value={edit @landmark.bar} required/>
  </div>
  <div>
    <input
      aria-label="{label}: time through"
      inputmode="numeric"
      value={edit @landmark.pass}
      required
    />
  </div>
  <div><input aria-label="{label}: at" value={edit @landmark.at} required/></div>
}

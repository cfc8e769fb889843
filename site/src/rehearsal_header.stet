// The top of a rehearsal's screen, from where the composer and the teachers manage it.
import calls
import editing { Draft }
import icons { Icon }
import locale
import router
import widgets/dialog
import widgets/menus
import ../../share/performance { Performance }
import ../../src/pieces { ShownPiece }
import ../../src/recordings
import ../../src/rehearsals { Contents, ShownRehearsal }
import ./layout { Field, FormButtons }
import ./timing_dialog { TimingDialog }
import ./transport
import ./wording { clock }

pub view RehearsalHeader(
  piece: ShownPiece,
  rehearsal: ShownRehearsal,
  music: Performance,
  comment_count: Int,
) {
  var is_timing = false

  <header class="row">
    <hgroup>
      <h2>{rehearsal.details.title}</h2>
      <p>
        "{locale.date(rehearsal.details.date)} · "
        <span class="span">"Music from {clock(music.start())} to {clock(music.end())}"</span>
      </p>
    </hgroup>
    if piece.may_lead {
      <div class="row end screen-only">
        <button on.click={@is_timing = true}>
          <Icon name={icons.sliders_horizontal}/>"Timing"
        </button>
        <RehearsalMenu piece={piece} rehearsal={rehearsal} comment_count={comment_count}/>
      </div>
    }
  </header>
  if rehearsal.sections != piece.sections {
    <OlderScore piece={piece} rehearsal_id={rehearsal.id}/>
  }
  if @is_timing {
    <TimingDialog piece_id={piece.id} rehearsal={rehearsal} on.close={@is_timing = false}/>
  }
}

view OlderScore(piece: ShownPiece, rehearsal_id: Text) {
  live decision = calls.deciding_on(piece.sections)

  action use_current() {
    skip if running

    detail = "Do this if the score had a slip, and not if the piece has been revised. Comments keep their times, so they may move to other bars and players. It can't be undone."
    if await dialog.confirm("Use the current score?", detail: detail, accept: "Use it") {
      await Server.rehearsals.use_current_score(piece.id, rehearsal_id, @decision.seen)
    }
  }

  <div class="alert row">
    <p>"The score has changed since. Bars here are numbered as they were at this rehearsal."</p>
    if piece.may_lead {
      <button class="small end" on.click={use_current()}>"Use the current score"</button>
    }
  </div>
}

view RehearsalMenu(piece: ShownPiece, rehearsal: ShownRehearsal, comment_count: Int) {
  live decision =
    calls.deciding_on(Contents { details: rehearsal.details, comments: comment_count })
  live recording = calls.deciding_on(rehearsal.recording_id)
  var is_own_recording = false
  var is_renaming = false

  // An upload runs in the background, so `deciding_on` would take it for someone else's change.
  // This isn't a live value, which an action would see as it was before the question was asked.
  task note_whose_recording {
    restart on rehearsal.recording_id, transport.own_recordings

    @is_own_recording = rehearsal.recording_id is some(id) and transport.own_recordings.has(id)
  }

  action delete() {
    skip if running

    question = "Delete {rehearsal.details.title}?"
    detail = "Its {comment_count.with_noun("comment", "comments")} will go too, for everyone."
    if await dialog.confirm(question, detail: detail, accept: "Delete", is_destructive: true) {
      await Server.rehearsals.delete(piece.id, rehearsal.id, @decision.seen)
      router.replace("/pieces/{piece.id}")
    }
  }

  action remove_recording() {
    skip if running

    detail = "The comments and the timing will stay."
    if await dialog.confirm(
      "Remove the recording?",
      detail: detail,
      accept: "Remove",
      is_destructive: true,
    ) {
      // allow(unchecked-edit): they added this one themselves.
      seen = if @is_own_recording { calls.Seen.of(rehearsal.recording_id) } else { @recording.seen }
      await Server.recordings.remove(piece.id, rehearsal.id, seen)
    }
  }

  <menus.Menu class="ghost icon" aria-label="More for this rehearsal">
    view label() { <Icon name={icons.ellipsis}/> }
    <menus.MenuItem on.click={@is_renaming = true}>"Change the title or date"</menus.MenuItem>
    if rehearsal.recording_id is not none {
      <menus.MenuItem on.click={remove_recording()}>"Remove the recording"</menus.MenuItem>
    }
    if piece.may_compose {
      <menus.MenuItem on.click={delete()}>"Delete the rehearsal"</menus.MenuItem>
    }
  </menus.Menu>
  if @is_renaming {
    <DetailsDialog piece_id={piece.id} rehearsal={rehearsal} on.close={@is_renaming = false}/>
  }
}

view DetailsDialog(piece_id: Text, rehearsal: ShownRehearsal, on.close) {
  var draft = Draft.of(rehearsal.details)

  <dialog.Dialog aria-label="Change the title or date" on.close={on.close()}>
    <h2>"Change the title or date"</h2>
    <form
      edits={edit @draft}
      key={rehearsal.id}
      on.submit={
        await Server.rehearsals.update(piece_id, rehearsal.id, form)
        await on.close()
      }
    >
      <Field label="Title" value={edit @draft.title} required autofocus/>
      <Field label="Date" type="date" value={edit @draft.date} required/>
      <FormButtons submit="Save" on.cancel={on.close()}/>
    </form>
  </dialog.Dialog>
}

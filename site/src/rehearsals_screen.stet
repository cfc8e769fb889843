// A piece's first screen, which lists its rehearsals.
import icons { Icon }
import locale
import router
import time
import widgets/dialog
import ../../src/pieces { ShownPiece }
import ../../src/rehearsals { ListedRehearsal }
import ./layout { Empty, Field, FormButtons }
import ./piece_layout { PieceLayout }

view RehearsalsScreen(piece_id: Text) at "/pieces/{piece_id}" in PieceLayout {
  live piece = await Server.pieces.get(piece_id)
  live listed = await Server.rehearsals.list(piece_id)
  var is_adding = false

  <div class="stack">
    <header class="row">
      <h2>"Rehearsals"</h2>
      if @piece.may_lead and not @piece.sections.is_empty() {
        <button class="primary end" on.click={@is_adding = true}>
          <Icon name={icons.plus}/>
          "New rehearsal"
        </button>
      }
    </header>
    if @listed.is_empty() {
      <NextStep piece={@piece}/>
    } else {
      <ul class="list">
        for rehearsal in @listed { <RehearsalRow piece={@piece} rehearsal={rehearsal}/> }
      </ul>
    }
  </div>
  if @is_adding {
    <NewRehearsalDialog
      piece_id={piece_id}
      number={@listed.size + 1}
      on.close={@is_adding = false}
    />
  }
}

view NextStep(piece: ShownPiece) {
  <Empty title="No rehearsals yet">
    if not piece.may_lead {
      <p>"After the first one, your comments will be here."</p>
    } else if not piece.sections.is_empty() {
      <p>"Add one for each time that the piece is played through."</p>
    } else if not piece.may_compose {
      <p>"{piece.composer} hasn't entered the score yet."</p>
    } else if piece.parts.is_empty() {
      <p>"First say who plays and who teaches, and then enter the score."</p>
      <a class="button primary" href="/pieces/{piece.id}/ensemble">"Set up the ensemble"</a>
    } else {
      <p>"Enter the piece's sections, so that times can be turned into bars."</p>
      <a class="button primary" href="/pieces/{piece.id}/score">"Enter the score"</a>
    }
  </Empty>
}

view RehearsalRow(piece: ShownPiece, rehearsal: ListedRehearsal) {
  <li class="rehearsal">
    <div>
      <a href="/pieces/{piece.id}/rehearsals/{rehearsal.id}">{rehearsal.details.title}</a>
      <small>
        "{locale.date(rehearsal.details.date)} · {rehearsal.comments.with_noun("comment", "comments")}"
        if not piece.may_lead { " for you" }
      </small>
    </div>
    if rehearsal.to_do > 0 {
      <span class="badge primary">"{rehearsal.to_do} to tick off"</span>
    }
    <Icon name={icons.chevron_right}/>
  </li>
}

view NewRehearsalDialog(piece_id: Text, number: Int, on.close) {
  var today = locale.local_date(Clock.now()) else time.date(Clock.now())

  <dialog.Dialog aria-label="Add a rehearsal" on.close={on.close()}>
    <h2>"Add a rehearsal"</h2>
    // allow(unchecked-edit): the title and the date are only suggestions for a new rehearsal.
    <form
      on.submit={
        id = await Server.rehearsals.add(piece_id, form)
        router.push("/pieces/{piece_id}/rehearsals/{id}")
      }
    >
      <Field label="Title" name="title" value="Rehearsal {number}" required autofocus/>
      <Field label="Date" name="date" type="date" value={@today} required/>
      <FormButtons submit="Add" on.cancel={on.close()}/>
    </form>
  </dialog.Dialog>
}

// Who plays and teaches a piece.
import avatar { Avatar }
import calls
import editing { Draft }
import icons { Icon }
import router
import widgets/dialog
import ../../src/ensemble { SeatDetails, SeatKind, ShownSeat }
import ../../src/pieces { ShownPiece }
import ./layout { Empty, Field, FormButtons }
import ./piece_layout { PieceLayout }

table words(kind: SeatKind) -> Wording {
  :player  => Wording { heading: "Players", add: "Add a part", name: "Part", example: "Violin 1" }
  :teacher => Wording { heading: "Teachers", add: "Add a teacher", name: "Job", example: "Coach" }
}

data Wording { heading: Text, add: Text, name: Text, example: Text }

view EnsembleScreen(piece_id: Text) at "/pieces/{piece_id}/ensemble" in PieceLayout {
  live piece = await Server.pieces.get(piece_id)
  live seats = await Server.ensemble.list(piece_id)

  <title>"Ensemble · {@piece.title}"</title>
  <div class="columns">
    for kind in SeatKind.all key kind {
      <SeatGroup piece={@piece} kind={kind} seats={@seats.filter(seat => seat.kind == kind)}/>
    }
  </div>
}

view SeatGroup(piece: ShownPiece, kind: SeatKind, seats: List<ShownSeat>) {
  var is_adding = false

  <div class="stack">
    <header class="row">
      <h2>{words(kind).heading}</h2>
      if piece.may_compose {
        <button class="end" on.click={@is_adding = true}>
          <Icon name={icons.plus}/>
          {words(kind).add}
        </button>
      }
    </header>
    if seats.is_empty() {
      match kind {
        :player => <Empty title="No parts yet">
          <p>"Each instrument or voice is a part. The score then says where it plays."</p>
        </Empty>
        :teacher => <Empty title="No teachers yet">
          <p>"Only teachers can comment on a rehearsal."</p>
        </Empty>
      }
    } else {
      <ul class="list" tabindex="-1">
        for seat in seats { <SeatRow piece={piece} seat={seat}/> }
      </ul>
    }
    if @is_adding {
      <NewSeatDialog piece_id={piece.id} kind={kind} on.close={@is_adding = false}/>
    }
  </div>
}

view SeatRow(piece: ShownPiece, seat: ShownSeat) {
  live name = seat.details.name
  live decision = calls.deciding_on(seat)
  var is_editing = false

  action remove() {
    skip if running

    detail = match seat.kind {
      :player => "The part leaves every section, and its player stops getting its comments. To hand it to someone else, edit it instead."
      :teacher => "The comments that they've written will stay."
    }

    if await dialog.confirm(
      "Remove {@name}?",
      detail: detail,
      accept: "Remove",
      is_destructive: true,
    ) {
      await Server.ensemble.remove(piece.id, @decision.seen)
    }
  }

  action leave() {
    skip if running

    detail = "You'll need a new invitation to come back."
    if await dialog.confirm(
      "Give up {@name}?",
      detail: detail,
      accept: "Leave",
      is_destructive: true,
    ) {
      is_last_role = piece.roles.size == 1
      await Server.ensemble.leave(piece.id, seat.id)
      if is_last_role { router.replace("/") }
    }
  }

  <li>
    <Avatar name={seat.person else @name} class.vacant={seat.person is none}/>
    <div>
      <strong>{@name}</strong>
      <small>
        <span class="who">
          {seat.person else if seat.is_offered { "Invited" } else { "Nobody yet" }}
        </span>
        if seat.details.email is some(address) { " · " <span>"{address}"</span> }
      </small>
    </div>
    if piece.may_compose {
      <button
        class="ghost icon"
        aria-label="Edit {@name}"
        data-tip="Edit"
        on.click={@is_editing = true}
      >
        <Icon name={icons.pencil}/>
      </button>
      <button class="ghost icon" aria-label="Remove {@name}" data-tip="Remove" on.click={remove()}>
        <Icon name={icons.trash_2}/>
      </button>
    } else if seat.is_mine {
      <button class="ghost" aria-label="Leave {@name}" on.click={leave()}>"Leave…"</button>
    }
    if @is_editing {
      <SeatDialog piece_id={piece.id} seat={seat} on.close={@is_editing = false}/>
    }
  </li>
}

view NewSeatDialog(piece_id: Text, kind: SeatKind, on.close) {
  var draft = Draft<SeatDetails>.blank()

  <dialog.Dialog aria-label={words(kind).add} on.close={on.close()}>
    <h2>{words(kind).add}</h2>
    <form
      edits={edit @draft}
      key={kind}
      on.submit={
        _ = await Server.ensemble.add(piece_id, kind, form)
        await on.close()
      }
    >
      <SeatFields kind={kind} draft={edit @draft}/>
      <FormButtons submit="Add" on.cancel={on.close()}/>
    </form>
  </dialog.Dialog>
}

view SeatDialog(piece_id: Text, seat: ShownSeat, on.close) {
  var draft = Draft.of(seat.details)

  <dialog.Dialog aria-label="Edit this place" on.close={on.close()}>
    <h2>"Edit {seat.details.name}"</h2>
    <form
      edits={edit @draft}
      key={seat.id}
      on.submit={
        await Server.ensemble.update(piece_id, seat.id, form)
        await on.close()
      }
    >
      <SeatFields kind={seat.kind} draft={edit @draft}/>
      if seat.person is some(person) {
        <p class="muted">"A new address takes this place from {person}."</p>
      }
      <FormButtons submit="Save" on.cancel={on.close()}/>
    </form>
  </dialog.Dialog>
}

view SeatFields(kind: SeatKind, edit draft: Draft<SeatDetails>) {
  <Field
    label={words(kind).name}
    value={edit @draft.name}
    placeholder={words(kind).example}
    required
    autofocus
  />
  <Field label="Their email" type="email" value={edit @draft.email} autocomplete="off"/>
  <p class="muted">
    "We don't send a mail, so tell them to sign in here with that address and accept. You can give your own, or fill it in later."
  </p>
}

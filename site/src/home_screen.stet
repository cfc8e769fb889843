// The first screen, which lists the pieces that someone composes, teaches or plays in.
import icons { Icon }
import router
import widgets/dialog
import ../../src/example
import ../../src/invitations { Invitation }
import ../../src/pieces { ListedPiece }
import ./layout { Empty, Field, FormButtons, Shell }
import ./unsent_entries { UnsentElsewhere }

view HomeScreen() at "/" in Shell {
  live listed = await Server.pieces.list()
  live offers = await Server.invitations.list()
  var is_adding = false

  <title>"Your pieces"</title>
  <main class="flow">
    <header>
      <h1>"Your pieces"</h1>
      <button class="primary" on.click={@is_adding = true}>
        <Icon name={icons.plus}/>
        "New piece"
      </button>
    </header>
    <UnsentElsewhere/>
    for offer in @offers { <InvitationCard offer={offer}/> }
    if @listed.is_empty() and @offers.is_empty() {
      <Empty title="No pieces yet">
        <p>"If you're the composer, start one. Otherwise, your invitation will appear here."</p>
        <button
          on.click={
            id = await Server.example.add()
            router.push("/pieces/{id}")
          }
        >
          "Try an example"
        </button>
      </Empty>
    }
    <ul class="pieces">
      for piece in @listed { <PieceCard piece={piece}/> }
    </ul>
    if @is_adding { <NewPieceDialog on.close={@is_adding = false}/> }
  </main>
}

view InvitationCard(offer: Invitation) {
  <div class="card row invitation">
    <p>
      "{offer.composer} has asked you to "
      match offer.kind {
        :player => "play {offer.name} in "
        :teacher => "teach, as {offer.name}, in "
      }
      <strong>{offer.title}</strong>
    </p>
    <div class="row end">
      <button
        aria-label="Accept {offer.name} in {offer.title}"
        on.click={await Server.invitations.answer(offer.piece_id, offer.seat_id, :accept)}
      >
        <Icon name={icons.check}/>
        "Accept"
      </button>
      <button
        class="ghost"
        aria-label="Decline {offer.name} in {offer.title}"
        on.click={await Server.invitations.answer(offer.piece_id, offer.seat_id, :decline)}
      >
        "Decline"
      </button>
    </div>
  </div>
}

view PieceCard(piece: ListedPiece) {
  <li>
    <a class="card piece-card" href="/pieces/{piece.id}" aria-label={piece.title}>
      <h2>{piece.title}</h2>
      <p class="muted">"by {piece.composer}"</p>
      <p class="row roles">
        for i, role in piece.roles key i { <span class="badge">{role}</span> }
        if piece.to_do > 0 {
          <span class="badge primary end">"{piece.to_do} to tick off"</span>
        }
      </p>
    </a>
  </li>
}

view NewPieceDialog(on.close) {
  <dialog.Dialog aria-label="Start a piece" on.close={on.close()}>
    <h2>"Start a piece"</h2>
    <form
      on.submit={
        id = await Server.pieces.add(form)
        router.push("/pieces/{id}")
      }
    >
      <Field label="Title" name="title" required autofocus autocomplete="off"/>
      <FormButtons submit="Start the piece" on.cancel={on.close()}/>
    </form>
  </dialog.Dialog>
}

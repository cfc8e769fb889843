// The first screen, which lists the pieces that someone composes, teaches or plays in.
import icons { Icon }
import widgets/dialog
import ../../src/pieces { ListedPiece }
import ./layout { Empty, Field, FormButtons, Shell }

view HomeScreen() at "/" in Shell {
  live listed = await Server.pieces.list()
  var is_adding = false

  <title>"Your pieces"</title>
  <main class="flow">
    <header>
      <h1>"Your pieces"</h1>
      <button class="primary" on.click={@is_adding = true}>
        <Icon name={icons.plus}/>
        "New piece"
      </button>
    </header>
    if @listed.is_empty() {
      <Empty title="No pieces yet">
        <p>"If you're the composer, start one. Otherwise, your invitation will appear here."</p>
      </Empty>
    }
    <ul class="pieces">
      for piece in @listed { <PieceCard piece={piece}/> }
    </ul>
    if @is_adding { <NewPieceDialog on.close={@is_adding = false}/> }
  </main>
}

view PieceCard(piece: ListedPiece) {
  <li>
    <a class="card piece-card" href="/pieces/{piece.id}" aria-label={piece.title}>
      <h2>{piece.title}</h2>
      <p class="muted">"by {piece.composer}"</p>
    </a>
  </li>
}

view NewPieceDialog(on.close) {
  <dialog.Dialog aria-label="Start a piece" on.close={on.close()}>
    <h2>"Start a piece"</h2>
    <form
      on.submit={
        _ = await Server.pieces.add(form)
        await on.close()
      }
    >
      <Field label="Title" name="title" required autofocus autocomplete="off"/>
      <FormButtons submit="Start the piece" on.cancel={on.close()}/>
    </form>
  </dialog.Dialog>
}

// Goes around a piece's screens, with its title and the links between them.
import calls
import drafts
import editing { Draft }
import icons { Icon }
import router
import widgets/dialog
import widgets/menus
import ../../src/pieces { ShownPiece }
import ./layout { Field, FormButtons, Shell }
import ./unsent_entries { UnsentElsewhere }

pub view PieceLayout(piece_id: Text, children: view()) at "/pieces/{piece_id}" in Shell {
  live piece = await Server.pieces.get(piece_id)
  live screen = Text(router.segments().get(2) else "rehearsals")

  <title>{@piece.title}</title>
  <main class="flow">
    <header class="piece-header">
      <hgroup>
        <h1>{@piece.title}</h1>
        <p>"by {@piece.composer} · You: {@piece.roles.join(", ")}"</p>
      </hgroup>
      <nav class="piece-nav" aria-label="This piece">
        <a href="/pieces/{piece_id}" aria-current={if @screen == "rehearsals" { "page" }}>
          <Icon name={icons.message_square_text}/>
          "Rehearsals"
        </a>
        <a href="/pieces/{piece_id}/score" aria-current={if @screen == "score" { "page" }}>
          <Icon name={icons.music}/>
          "Score"
        </a>
        <a href="/pieces/{piece_id}/ensemble" aria-current={if @screen == "ensemble" { "page" }}>
          <Icon name={icons.users}/>
          "Ensemble"
        </a>
      </nav>
      if @piece.may_compose { <PieceMenu piece={@piece}/> }
    </header>
    <UnsentElsewhere shown_rehearsal={router.segments().get(3)}/>
    children()
    <div class="card drafts screen-only"><drafts.UnsavedDrafts/></div>
  </main>
}

view PieceMenu(piece: ShownPiece) {
  live decision = calls.deciding_on(piece.title)
  var is_retitling = false

  action delete() {
    skip if running

    detail = "Its score, its rehearsals and all of their comments will go too, for everyone."
    if await dialog.confirm(
      "Delete {piece.title}?",
      detail: detail,
      accept: "Delete",
      is_destructive: true,
    ) {
      await Server.pieces.delete(piece.id, @decision.seen)
      router.replace("/")
    }
  }

  <menus.Menu class="ghost icon piece-menu" aria-label="More for this piece">
    view label() { <Icon name={icons.ellipsis}/> }
    <menus.MenuItem on.click={@is_retitling = true}>"Change the title"</menus.MenuItem>
    <menus.MenuItem on.click={delete()}>"Delete the piece"</menus.MenuItem>
  </menus.Menu>
  if @is_retitling {
    <TitleDialog piece={piece} on.close={@is_retitling = false}/>
  }
}

view TitleDialog(piece: ShownPiece, on.close) {
  var draft = Draft.of(piece.title)

  <dialog.Dialog aria-label="Change the title" on.close={on.close()}>
    <h2>"Change the title"</h2>
    <form
      edits={edit @draft}
      key={piece.id}
      on.submit={
        await Server.pieces.retitle(piece.id, form)
        await on.close()
      }
    >
      <Field label="Title" value={edit @draft} required autofocus/>
      <FormButtons submit="Save" on.cancel={on.close()}/>
    </form>
  </dialog.Dialog>
}

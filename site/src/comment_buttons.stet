// How a teacher edits and deletes a comment.
import calls
import editing { Draft }
import icons { Icon }
import widgets/dialog
import ../../share/elapsed { Elapsed }
import ../../src/comments { ShownComment }
import ./comment_fields { Naming, Preview, TimeFields }
import ./layout { FormButtons }
import ./setting { Setting }

pub view CommentButtons(setting: Setting, comment: ShownComment) {
  live decision = calls.deciding_on(comment.remark)
  live at = comment.remark.at
  var is_editing = false

  action delete() {
    skip if running

    detail = "“{comment.remark.words}”"
    if await dialog.confirm(
      "Delete this comment?",
      detail: detail,
      accept: "Delete",
      is_destructive: true,
    ) {
      await Server.comments.delete(
        setting.piece.id, setting.rehearsal_id, comment.id, @decision.seen,
      )
    }
  }

  <div class="buttons screen-only">
    <button
      class="ghost icon"
      aria-label="Edit the comment at {@at}"
      data-tip="Edit"
      on.click={@is_editing = true}
    >
      <Icon name={icons.pencil}/>
    </button>
    <button
      class="ghost icon"
      aria-label="Delete the comment at {@at}"
      data-tip="Delete"
      on.click={delete()}
    >
      <Icon name={icons.trash_2}/>
    </button>
  </div>
  if @is_editing {
    <CommentDialog setting={setting} comment={comment} on.close={@is_editing = false}/>
  }
}

view CommentDialog(setting: Setting, comment: ShownComment, on.close) {
  // Once the comment is fixed in this form, a take that comes no longer moves it here.
  var fixed_at: Elapsed? = none
  live shown = comment.remark.shown_at(@fixed_at)
  var draft = Draft.of(@shown)

  <dialog.Dialog aria-label="Edit this comment" on.close={on.close()}>
    <h2>"Edit this comment"</h2>
    <form
      edits={edit @draft}
      key={comment.id}
      on.submit={
        await Server.comments.update(
          setting.piece.id,
          setting.rehearsal_id,
          comment.id,
          form,
          shown_at: @shown.at,
        )
        await on.close()
      }
    >
      <TimeFields draft={edit @draft} on.fix={@fixed_at = @shown.at}/>
      <label>
        "Comment" <textarea rows="3" value={edit @draft.words} required autofocus></textarea>
      </label>
      <Naming parts={setting.piece.parts} draft={edit @draft}/>
      <Preview setting={setting} draft={@draft}/>
      if comment.readers.any(reader => reader.is_done) {
        <p class="muted">
          "If you change the words or the times, those who have ticked it off will get it again."
        </p>
      }
      <FormButtons submit="Save" on.cancel={on.close()}/>
    </form>
  </dialog.Dialog>
}

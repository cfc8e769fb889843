// How a teacher writes a comment.
import drafts
import editing { Draft }
import ../../share/remarks
import ./caught_time { DropTimeIfErased, FollowTheTakes, Writing }
import ./comment_fields { Naming, Preview, TimeFields }
import ./outbox
import ./playhead { playhead }
import ./setting { Setting }
import ./this_tab

pub view NewCommentForm(setting: Setting, head: playhead) {
  var draft = Draft<Writing>.blank()

  // This doesn't wait for the server, since a form takes no keys while it waits.
  fn enter(writing: Writing) {
    remarks.check_passage(writing.remark)
    outbox.enter_comment(setting, writing.remark)
  }

  <FollowTheTakes draft={edit @draft.remark} times={setting.music.timing}/>
  <DropTimeIfErased draft={edit @draft} head={head}/>
  <form
    class="card screen-only"
    aria-label="New comment"
    edits={edit @draft}
    key={setting.rehearsal_id}
    on.submit={
      enter(form)
      form.reset()
      Window.focus(if head.time is none { "new-at" } else { "new-words" })
    }
  >
    <h3>"New comment"</h3>
    <TimeFields
      id="new-at"
      placeholder="1:42"
      draft={edit @draft.remark}
      on.fix={if value is :time { @draft.is_caught.set(false) }}
    />
    <label>
      "Comment"
      <textarea
        id="new-words"
        rows="3"
        value={edit @draft.remark.words}
        required
        on.input={caught_time.catch_time(edit @draft, head.time, setting.music.timing)}
        on.keydown.enter.prevent={form.submit()}
      ></textarea>
    </label>
    <Naming parts={setting.piece.parts} draft={edit @draft.remark}/>
    <Preview setting={setting} draft={@draft.remark}/>
    <button class="primary">"Add comment"</button>
    // It's named for its tab, or another that opened the rehearsal meanwhile would take it over.
    <drafts.Autosave name="new comment {this_tab.id}"/>
  </form>
}

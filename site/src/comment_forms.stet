// How a teacher writes, edits and deletes a comment.
import calls
import drafts
import editing { Draft }
import icons { Icon }
import page
import text_search
import widgets/combobox
import widgets/dialog
import ../../share/delivery
import ../../share/elapsed { Elapsed }
import ../../share/remarks { AfterStop, Remark }
import ../../src/comments { ShownComment }
import ../../src/pieces { Part }
import ./layout { Field, FormButtons }
import ./outbox
import ./playhead { playhead }
import ./removed_parts { DropRemovedParts }
import ./setting { Setting }
import ./wording

// All of this is kept while its teacher looks elsewhere. `is_caught` says that its time came from
// the playhead, and wasn't typed.
data Writing { remark: Remark, is_caught: Bool = false }

// A draft is named for its tab, or another that opened the rehearsal meanwhile would take it over.
fn this_tab() -> Text {
  id = Storage.get(:tab, "tab id") else page.uuid()
  _ = Storage.set(:tab, "tab id", id)
  id
}

var tab_id = this_tab()

pub view NewCommentForm(setting: Setting, head: playhead) {
  var draft = Draft<Writing>.blank()
  live is_erased = @draft.is_caught.value() == true
    and @draft.remark.words.text().is_blank()
    and @draft.remark.until.text().is_empty()

  // The music moves on while a comment is typed, so it takes the time of its first letter.
  fn catch_the_moment() {
    if @draft.remark.at.text().is_empty() and head.time is some(time) {
      begun = Elapsed(time)
      first = remarks.comment_time(setting.timing, begun)
      @draft.remark.at.set(first)
      @draft.is_caught.set(true)
      if first != begun and @draft.remark.until.text().is_empty() {
        @draft.remark.after_stop.set(AfterStop { first, begun })
      }
    }
  }

  live due = @draft.remark.after_stop.value()?.time(setting.timing)
  task follow_the_takes {
    restart on @due

    if @due is some(time) { @draft.remark.at.set(time) }
  }

  fn let_the_moment_go() {
    editing.enter(edit @draft.remark.at, "")
    @draft.is_caught.set(false)
    @draft.remark.after_stop.set(none)
  }

  // An erased comment mustn't leave its time for the next, but it may only be being reworded.
  task give_up_waiting {
    run while @is_erased

    await sleep(5s)
    let_the_moment_go()
  }

  task give_up_at_a_jump {
    restart on head.jumps

    if @is_erased { let_the_moment_go() }
  }

  // This doesn't wait for the server, since a form takes no keys while it waits.
  fn enter(writing: Writing) {
    remarks.check_passage(writing.remark)
    outbox.enter(setting, writing.remark)
  }

  <form
    class="card screen-only"
    aria-label="New comment"
    edits={edit @draft}
    key={setting.rehearsal_id}
    on.submit={
      enter(form)
      form.reset()
      Window.focus(if head.time is none { "new-at" } else { "new-words" })
    }
  >
    <h3>"New comment"</h3>
    <TimeFields
      id="new-at"
      placeholder="1:42"
      draft={edit @draft.remark}
      on.fix={if value is :time { @draft.is_caught.set(false) }}
    />
    <label>
      "Comment"
      <textarea
        id="new-words"
        rows="3"
        value={edit @draft.remark.words}
        required
        on.input={catch_the_moment()}
        on.keydown.enter.prevent={form.submit()}
      ></textarea>
    </label>
    <Naming parts={setting.piece.parts} draft={edit @draft.remark}/>
    <Preview setting={setting} draft={@draft.remark}/>
    <button class="primary">"Add comment"</button>
    <drafts.Autosave name="new comment {@tab_id}"/>
  </form>
}

pub view CommentButtons(setting: Setting, comment: ShownComment) {
  live decision = calls.deciding_on(comment.remark)
  live at = comment.remark.at
  var is_editing = false

  action delete() {
    skip if running

    detail = "“{comment.remark.words}”"
    if await dialog.confirm(
      "Delete this comment?",
      detail: detail,
      accept: "Delete",
      is_destructive: true,
    ) {
      await Server.comments.delete(
        setting.piece.id, setting.rehearsal_id, comment.id, @decision.seen,
      )
    }
  }

  <div class="buttons screen-only">
    <button
      class="ghost icon"
      aria-label="Edit the comment at {@at}"
      data-tip="Edit"
      on.click={@is_editing = true}
    >
      <Icon name={icons.pencil}/>
    </button>
    <button
      class="ghost icon"
      aria-label="Delete the comment at {@at}"
      data-tip="Delete"
      on.click={delete()}
    >
      <Icon name={icons.trash_2}/>
    </button>
  </div>
  if @is_editing {
    <CommentDialog setting={setting} comment={comment} on.close={@is_editing = false}/>
  }
}

view CommentDialog(setting: Setting, comment: ShownComment, on.close) {
  // Once the comment is fixed in this form, a take that comes no longer moves it here.
  var fixed_at: Elapsed? = none
  live shown = comment.remark.shown_at(@fixed_at)
  var draft = Draft.of(@shown)

  <dialog.Dialog aria-label="Edit this comment" on.close={on.close()}>
    <h2>"Edit this comment"</h2>
    <form
      edits={edit @draft}
      key={comment.id}
      on.submit={
        await Server.comments.update(
          setting.piece.id,
          setting.rehearsal_id,
          comment.id,
          form,
          shown_at: @shown.at,
        )
        await on.close()
      }
    >
      <TimeFields draft={edit @draft} on.fix={@fixed_at = @shown.at}/>
      <label>
        "Comment" <textarea rows="3" value={edit @draft.words} required autofocus></textarea>
      </label>
      <Naming parts={setting.piece.parts} draft={edit @draft}/>
      <Preview setting={setting} draft={@draft}/>
      if comment.readers.any(reader => reader.is_done) {
        <p class="muted">
          "If you change the words or the times, those who have ticked it off will get it again."
        </p>
      }
      <FormButtons submit="Save" on.cancel={on.close()}/>
    </form>
  </dialog.Dialog>
}

type Typed = time | end

// Typing in either field fixes a comment that was following the takes. Other attributes go to "At".
view TimeFields(edit draft: Draft<Remark>, on.fix: Typed, ...input) {
  fn fix(typed: Typed) {
    @draft.after_stop.set(none)
    on.fix(typed)
  }

  <div class="times">
    <Field label="At" autocomplete="off" value={edit @draft.at} required on.input={fix(:time)} .../>
    <Field
      label="Until"
      placeholder="Optional"
      autocomplete="off"
      value={edit @draft.until}
      on.input={fix(:end)}
    />
  </div>
}

view Naming(parts: List<Part>, edit draft: Draft<Remark>) {
  var id = page.uuid()
  var search = ""
  live named = @draft.named.value() else []
  live options = parts.map(part => combobox.Option {
    value: part.id,
    label: if part.player is some(player) { "{part.name} ({player})" } else { part.name },
  })

  <DropRemovedParts parts={parts} chosen={edit @draft.named}/>
  <div class="naming">
    <label for="naming-{@id}">"Name players, even if they rest"</label>
    <combobox.MultiSelect
      id="naming-{@id}"
      chosen={@options.filter(option => @named.has(option.value))}
      options={@options.filter(option => text_search.contains(option.label, @search))}
      on.search={@search = value}
      on.change={@draft.named.set(value.map(option => option.value))}
    />
  </div>
}

// Says where a comment will land and who will get it, before it's saved.
view Preview(setting: Setting, draft: Draft<Remark>) {
  <output class="preview">
    if draft.at.value() is some(at) {
      remark = Remark {
        at,
        until: draft.until.value(),
        words: "…",
        named: draft.named.value() else [],
      }
      location = wording.locate(setting.music, at, remark.until)
      reached = setting.piece.parts.filter(part => delivery.reaches(setting.music, remark, part.id))
      <strong>{location.heading()}</strong>
      <span>{location.subheading()}</span>
      if reached.is_empty() {
        <span class="warning">"Nobody will get this unless you name them."</span>
      } else {
        <span>"Goes to {reached.map(part => part.name).join(", ")}"</span>
      }
    } else {
      <span>"Type a time in minutes and seconds, to see its bar and who plays there."</span>
    }
  </output>
}

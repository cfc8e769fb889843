// Comments as they're listed: for a player to tick off, and for a teacher to look over.
import icons { Icon }
import widgets/dialog
import ../../share/delivery
import ../../share/remarks { Remark }
import ../../src/comments { ShownComment }
import ../../src/pieces { Part }
import ../../src/ticks
import ./comment_buttons { CommentButtons }
import ./layout { Empty }
import ./playhead { playhead }
import ./setting { Setting }
import ./wording

pub view Checklist(setting: Setting, head: playhead, comments: List<ShownComment>) {
  var hides_done = false
  live done = comments.count(comment => comment.is_done)
  live left = comments.count(comment => not is_ticked(comment))

  action tick_all() {
    skip if running

    // This is taken first, so that a yes can't cover what comes while the question is open.
    seen = Map.of(comments, comment => (comment.id, comment.version))
    question = if @left == 1 {
      "Tick off the comment that's left?"
    } else {
      "Tick off the {@left} comments that are left?"
    }

    if await dialog.confirm(question, accept: "Yes") {
      Server.ticks.set_all_done(setting.piece.id, setting.rehearsal_id, seen)
    }
  }

  if comments.is_empty() {
    <Empty title="Nothing for you yet">
      <p>"You'll get the comments on passages that you play in, and any that name you."</p>
    </Empty>
    return
  }

  // It takes the focus when "Tick them all" goes.
  <div class="row toolbar" tabindex="-1">
    <progress aria-label="Ticked off" value={@done} max={comments.size}></progress>
    <strong class="tally">"{@done} of {comments.size} ticked off"</strong>
    <label class="end screen-only">
      <input type="checkbox" role="switch" checked={edit @hides_done}/>
      "Hide ticked"
    </label>
    if @left > 0 {
      <button class="screen-only" on.click={tick_all()}>
        <Icon name={icons.check_check}/>
        "Tick them all"
      </button>
    }
    <button class="ghost wide-only screen-only" on.click={Window.print()}>
      <Icon name={icons.printer}/>
      "Print"
    </button>
  </div>
  if @hides_done and @done == comments.size {
    <Empty title="All done"><p>"You've ticked off every comment."</p></Empty>
  }
  <ol class="comments" tabindex="-1">
    for comment in comments if not (@hides_done and comment.is_done) {
      <ChecklistRow setting={setting} head={head} comment={comment}/>
    }
  </ol>
}

// Its box follows the latest call on it that's still being sent, or else what's saved. A later call
// has a higher number.
fn is_ticked(comment: ShownComment) -> Bool {
  press = Server.ticks.set_all_done.pending.last_where(
    call => call.args.seen.get(comment.id) == comment.version
  )?.number
  tick = Server.ticks.set_done.pending.last_where(call => call.args.comment_id == comment.id)
    else return press is not none or comment.is_done
  tick.args.is_done or (press is some(number) and number > tick.number)
}

view ChecklistRow(setting: Setting, head: playhead, comment: ShownComment) {
  live is_done = is_ticked(comment)
  live location = wording.locate(setting.music, comment.remark.at, comment.remark.until)
  live named = setting.piece.parts.filter(part => comment.remark.named.has(part.id))

  <CommentRow setting={setting} head={head} comment={comment} class.done={@is_done}>
    view below() {
      if not @named.is_empty() {
        <span class="badge naming" class.primary={@named.any(part => part.is_mine)}>
          "Names {@named.map(part => part.name).join(", ")}"
        </span>
      }
    }
    <label class="tick">
      <input
        type="checkbox"
        aria-label="Done: {@location.bars}, {comment.remark.words}"
        checked={@is_done}
        on.change={Server.ticks.set_done(
          comment.id, setting.piece.id, setting.rehearsal_id, comment.version, checked,
        )}
      />
    </label>
  </CommentRow>
}

pub view AllComments(setting: Setting, head: playhead, comments: List<ShownComment>) {
  if comments.is_empty() {
    <Empty title="No comments yet">
      <p>"What the teachers say will be listed here, bar by bar."</p>
    </Empty>
  }
  <ol class="comments" tabindex="-1">
    for comment in comments {
      <CommentRow setting={setting} head={head} comment={comment}>
        view below() { <Readers parts={setting.piece.parts} comment={comment}/> }
        if comment.may_edit { <CommentButtons setting={setting} comment={comment}/> }
      </CommentRow>
    }
  </ol>
}

view Readers(parts: List<Part>, comment: ShownComment) {
  if comment.readers.is_empty() { <span class="badge warning">"Reaches nobody"</span> }
  for reader in comment.readers key reader.part_id {
    part = parts.first_where(part => part.id == reader.part_id) else continue
    <span
      class="badge reader"
      class.success={reader.is_done}
      class.vacant={part.player is none}
      data-tip={part.player else "No player yet"}
    >
      if reader.is_done { <Icon name={icons.check}/> }
      {part.name}
      if comment.remark.named.has(part.id) { " (named)" }
      if reader.is_done { <span class="sr-only">"(ticked)"</span> }
    </span>
  }
}

// `below` goes under the words, and `children` at the row's end.
view CommentRow(
  setting: Setting,
  head: playhead,
  comment: ShownComment,
  below: view(),
  children: view(),
  ...li,
) {
  // It plays from the barline, since that's where a player would start.
  fn listen() {
    Remark { at, until, .. } = comment.remark
    head.jump(
      delivery.bars_meant(setting.music, at, until).first()?.start else at.tenths,
      and_play: true,
    )
  }

  remark = comment.remark
  location = wording.locate(setting.music, remark.at, remark.until)

  <li id="comment-{comment.id}" class="comment" tabindex="-1" ...>
    <div class="place" class.unplaced={not location.is_in_music}>
      <strong>{location.bars}</strong>
      <small>{location.pass}</small>
    </div>
    <div class="body">
      <p class="words">{remark.words}</p>
      <p class="about">
        "{wording.times(remark.at, remark.until)} · {location.subheading()} · {comment.author}"
      </p>
      <div class="row badges">
        if setting.recording_id is not none {
          <button
            class="small screen-only"
            aria-label="Listen to the comment at {remark.at}"
            on.click={listen()}
          >
            <Icon name={icons.play}/>
            "Listen"
          </button>
        }
        below()
      </div>
    </div>
    children()
  </li>
}

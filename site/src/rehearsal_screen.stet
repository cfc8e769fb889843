// One rehearsal: its map, and its comments as each kind of person needs them.
import widgets/tabs
import ../../share/delivery
import ../../share/performance { HeardBar, Performance }
import ../../share/remarks { StoredRemark }
import ../../src/comments { ShownComment }
import ../../src/pieces
import ../../src/rehearsals
import ./comment_list { AllComments, Checklist }
import ./new_comment_form { NewCommentForm }
import ./outbox
import ./performance_map { PerformanceMap }
import ./piece_layout { PieceLayout }
import ./pins { Pins }
import ./playhead { Needle, playhead }
import ./progress_table { ProgressTable }
import ./rehearsal_header { RehearsalHeader }
import ./setting { Setting }
import ./stopwatch { stopwatch }
import ./take_buttons { TakeButtons }
import ./transport { Transport }
import ./unsent_entries { UnsentHere }

table Tab    | label: Str {
  every_part | "All comments"
  own_part   | "My part"
}

view RehearsalScreen(
  piece_id: Text,
  id: Text,
  edit tab: Tab = :every_part,
) at "/pieces/{piece_id}/rehearsals/{id}" in PieceLayout {
  live piece = await Server.pieces.get(piece_id)
  live rehearsal = await Server.rehearsals.get(piece_id, id)
  live all = await Server.comments.list(piece_id, id)
  live as_saved = Setting {
    piece: @piece,
    rehearsal_id: id,
    recording_id: @rehearsal.recording_id,
    recordings_added: @rehearsal.recordings_added,
    music: performance.as_saved(@rehearsal.sections, @rehearsal.timing),
  }

  // The map and the clock count this browser's presses of the take buttons before they're saved.
  live unsaved = outbox.unsaved_presses(outbox.entries, id)
  live with_presses = @as_saved.counting(@unsaved)
  live music = @with_presses.music

  live has_tabs = @piece.may_lead and @piece.parts.any(part => part.is_mine)
  live shows_checklist = not @piece.may_lead or (@has_tabs and @tab is :own_part)

  // A tick covers the bars that the server has, so those are the ones that a checklist shows.
  live for_comments = if @shows_checklist { @as_saved } else { @with_presses }
  live shown = placed_again(
    @all.filter(comment => comment.is_received or not @shows_checklist),
    @for_comments.music,
  )
  live head = playhead()
  live watch = stopwatch(@with_presses, @head)

  fn pick(bar: HeardBar) {
    if @watch.is_in_use { @watch.move_to(bar) } else { @head.jump(bar.start) }
  }

  <title>"{@rehearsal.details.title} · {@piece.title}"</title>
  <RehearsalHeader piece={@piece} rehearsal={@rehearsal} music={@music} comment_count={@all.size}/>
  <div class="card desk">
    <Transport setting={@with_presses} head={@head} watch={@watch}/>
    // These go above the map, since a press can make that taller.
    if @piece.may_lead { <TakeButtons setting={@with_presses} head={@head}/> }
    <PerformanceMap music={@music} parts={@piece.parts} on.pick={pick(value)}>
      <Needle head={@head} music={@music}/>
      <Pins music={@music} comments={@shown}/>
    </PerformanceMap>
  </div>
  if @has_tabs {
    <tabs.Tabs
      id="whose"
      aria-label="Whose comments"
      items={Tab.all}
      selected={@tab}
      on.select={@tab = value}
    >
      view label(choice) { {choice.label} }
    </tabs.Tabs>
    <tabs.Panel id="whose">
      <Comments
        setting={@for_comments}
        head={@head}
        comments={@shown}
        shows_checklist={@shows_checklist}
      />
    </tabs.Panel>
  } else {
    <Comments
      setting={@for_comments}
      head={@head}
      comments={@shown}
      shows_checklist={@shows_checklist}
    />
  }
}

// The server placed them by its own takes, which lack any press that isn't saved yet.
fn placed_again(comments: [ShownComment], music: Performance) -> List<ShownComment> {
  comments
    .map(comment => ShownComment { ..comment, remark: StoredRemark(comment.remark).placed(music) })
    .sorted_by(comment => delivery.practice_order(music, comment.remark))
}

view Comments(
  setting: Setting,
  head: playhead,
  comments: List<ShownComment>,
  shows_checklist: Bool,
) {
  if shows_checklist {
    <div class="stack">
      <UnsentHere setting={setting}/>
      <Checklist setting={setting} head={head} comments={comments}/>
    </div>
  } else {
    <div class="overview">
      <aside class="stack">
        if setting.piece.may_comment { <NewCommentForm setting={setting} head={head}/> }
        <ProgressTable parts={setting.piece.parts} comments={comments}/>
      </aside>
      <div class="stack">
        <UnsentHere setting={setting}/>
        <OutsideTheMusic music={setting.music} comments={comments}/>
        <AllComments setting={setting} head={head} comments={comments}/>
      </div>
    </div>
  }
}

view OutsideTheMusic(music: Performance, comments: List<ShownComment>) {
  count = comments.count(it => delivery.bars_meant(music, it.remark.at, it.remark.until).is_empty())

  if count == 0 { return }

  <p class="alert warning">
    "{count.with_noun("comment is", "comments are")} outside the music, where only named players are reached. If they played slower or started late, say so under Timing."
  </p>
}

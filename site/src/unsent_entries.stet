// The comments and presses that aren't saved, which are on show on every screen.
import tab
import widgets/dialog
import ../../share/elapsed { Elapsed }
import ../../share/remarks { Remark, StoredRemark }
import ./outbox { Content, Entry }
import ./setting { Setting }
import ./wording

// Those of the rehearsal that's on the screen.
pub view UnsentHere(setting: Setting) {
  <UnsentList entries={outbox.entries.filter(entry => entry.rehearsal_id == setting.rehearsal_id)}>
    view row(entry) {
      match entry.content {
        :comment(remark) => <UnsentComment
          setting={setting}
          entry={entry}
          remark={remark.placed(setting.music)}
        />
        :press(_) => <UnsentRow entry={entry}>
          if entry.stage is :refused(_) { "It doesn't count" } else { "It only counts here so far" }
        </UnsentRow>
      }
    }
  </UnsentList>
}

view UnsentComment(setting: Setting, entry: Entry, remark: Remark) {
  // The server refuses a part that has been removed, so another try goes without it.
  named = setting.piece.parts.filter(part => remark.named.has(part.id))
  content = Content.comment(StoredRemark(Remark { ..remark, named: named.map(part => part.id) }))
  location = wording.locate(setting.music, remark.at, remark.until)

  <UnsentRow entry={Entry { ..entry, content }}>
    {location.heading()}
    if not location.takes.is_empty() { " · {location.takes}" }
    if not named.is_empty() { " · Names {named.map(part => part.name).join(", ")}" }
  </UnsentRow>
}

// Those of any other, which may since have been deleted or closed to their teacher.
pub view UnsentElsewhere(shown_rehearsal: Str? = none) {
  <UnsentList entries={outbox.entries.filter(entry => entry.rehearsal_id != shown_rehearsal)}>
    view row(entry) {
      <UnsentRow entry={entry}>
        <a href="/pieces/{entry.piece_id}/rehearsals/{entry.rehearsal_id}">
          "A rehearsal of {entry.piece_title}"
        </a>
      </UnsentRow>
    }
  </UnsentList>
}

view UnsentList(entries: List<Entry>, row: view(Entry)) {
  // They aren't sent before there's a screen to show them on, since its queries would wait behind
  // them. Nor are they sent by a press, which the page would stop after an unconfirmed one.
  task send {
    run while tab.visible and outbox.next is not none

    outbox.send_waiting()
  }

  if entries.is_empty() { return }

  <ul class="unsent-list screen-only" aria-label="Not saved yet" tabindex="-1">
    for entry in entries { row(entry) }
  </ul>
}

data Summary { noun: Text, words: Text, at: Elapsed, until: Elapsed? = none }

fn summary_of(content: Content) -> Summary {
  match content {
    :comment(remark) => {
      Remark { words, at, until, .. } = remark.value
      Summary { noun: "comment", words, at, until }
    }
    :press(:stop(at)) => Summary { noun: "stop", words: "Stop the take", at }
    :press(:start(from)) => {
      pass = if from.pass == 1 { "" } else { ", {wording.nth_time(from.pass)}" }
      Summary { noun: "take", words: "Start a take from bar {from.bar}{pass}", at: from.at }
    }
  }
}

// `children` says where it belongs.
view UnsentRow(entry: Entry, children: view()) {
  summary = summary_of(entry.content)

  <li class="unsent">
    <div>
      <p class="said">{summary.words}</p>
      <small class="muted">"{wording.times(summary.at, summary.until)} · " children()</small>
    </div>
    match entry.stage {
      :waiting => {
        <span class="status warning">"Waiting"</span>
        if outbox.is_held_up(entry, outbox.entries) {
          <small class="problem">"It will be sent after the start of its take."</small>
        }
      }
      :unconfirmed => <Choices entry={entry} status="Not confirmed">
        "The server didn't answer. Sending it again won't save it twice."
      </Choices>
      :not_saved(reason) | :refused(reason) => <Choices entry={entry} status="Not saved">
        {reason}
      </Choices>
    }
  </li>
}

// `children` says what went wrong.
view Choices(entry: Entry, status: Str, children: view()) {
  live summary = summary_of(entry.content)
  live name = "the {@summary.noun} at {@summary.at}"

  action discard() {
    skip if running

    if await dialog.confirm(
      "Discard this {@summary.noun}?",
      detail: "“{@summary.words}”",
      accept: "Discard",
      is_destructive: true,
    ) {
      outbox.forget(entry.id)
    }
  }

  <span class="status danger">{status}</span>
  <div class="row problem">
    <small role="alert">children()</small>
    <div class="row end">
      <button
        class="small send-again"
        aria-label="Send again {@name}"
        on.click={outbox.send_again(entry)}
      >
        "Send again"
      </button>
      <button class="small ghost" aria-label="Discard {@name}" on.click={discard()}>
        "Discard"
      </button>
    </div>
  </div>
}

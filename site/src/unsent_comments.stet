// The comments that have been entered and aren't saved, which are on show on every screen.
import tab
import widgets/dialog
import ../../share/delivery { Remark }
import ./outbox { Entry }
import ./setting { Setting }
import ./wording

// Those of the rehearsal that's on the screen.
pub view UnsentHere(setting: Setting) {
  <UnsentList entries={outbox.entries.filter(entry => entry.rehearsal_id == setting.rehearsal_id)}>
    view row(entry) {
      // The server refuses a part that has been removed, so another try goes without it.
      named = setting.piece.parts.filter(part => entry.remark.named.has(part.id))
      remark = Remark { ..entry.remark, named: named.map(part => part.id) }
      location = wording.locate(setting.music, remark.at, remark.until)

      <UnsentRow entry={Entry { ..entry, remark }}>
        {location.heading()}
        if not location.takes.is_empty() { " · {location.takes}" }
        if not named.is_empty() { " · Names {named.map(part => part.name).join(", ")}" }
      </UnsentRow>
    }
  </UnsentList>
}

// Those of any other, which may since have been deleted or closed to their teacher.
pub view UnsentElsewhere(shown_rehearsal: Str? = none) {
  <UnsentList entries={outbox.entries.filter(entry => entry.rehearsal_id != shown_rehearsal)}>
    view row(entry) {
      <UnsentRow entry={entry}>
        <a href="/pieces/{entry.piece_id}/rehearsals/{entry.rehearsal_id}">
          "A rehearsal of {entry.piece_title}"
        </a>
      </UnsentRow>
    }
  </UnsentList>
}

view UnsentList(entries: List<Entry>, row: view(Entry)) {
  // They aren't sent before there's a screen to show them on, since its queries would wait behind
  // them. Nor are they sent by a press, which the page would stop after an unconfirmed one.
  task send {
    run while tab.visible and outbox.next is not none

    outbox.send_waiting()
  }

  if entries.is_empty() { return }

  <ul class="unsent-list screen-only" aria-label="Comments that aren't saved yet" tabindex="-1">
    for entry in entries { row(entry) }
  </ul>
}

// `children` says where it belongs.
view UnsentRow(entry: Entry, children: view()) {
  <li class="unsent">
    <div>
      <p class="said">{entry.remark.words}</p>
      <small class="muted">
        "{wording.times(entry.remark.at, entry.remark.until)} · " children()
      </small>
    </div>
    match entry.stage {
      :waiting => <span class="status warning">"Waiting"</span>
      :unconfirmed => <Choices entry={entry} status="Not confirmed">
        "The server didn't answer. Sending it again won't save it twice."
      </Choices>
      :not_saved(reason) => <Choices entry={entry} status="Not saved">{reason}</Choices>
    }
  </li>
}

// `children` says what went wrong.
view Choices(entry: Entry, status: Str, children: view()) {
  live at = entry.remark.at

  action discard() {
    skip if running

    if await dialog.confirm(
      "Discard this comment?",
      detail: "“{entry.remark.words}”",
      accept: "Discard",
      is_destructive: true,
    ) {
      outbox.forget(entry.id)
    }
  }

  <span class="status danger">{status}</span>
  <div class="row problem">
    <small role="alert">children()</small>
    <div class="row end">
      <button
        class="small send-again"
        aria-label="Send again the comment at {@at}"
        on.click={outbox.send_again(entry)}
      >
        "Send again"
      </button>
      <button class="small ghost" aria-label="Discard the comment at {@at}" on.click={discard()}>
        "Discard"
      </button>
    </div>
  </div>
}

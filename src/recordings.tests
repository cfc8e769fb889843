import test_tabs { BrowserTab, css, role }
import server/scenarios { anonymous, becomes_true, wait }
import ../share/timing { Timing }
import ./account { joined }
import ./main { play }
import ./rehearsals
import ./trio { Run, at, silence, uploading }

with scenarios

test "only those in the piece can hear a recording, and only while it's there" {
  play(() => {
    run = Run()
    (piece, tess, flo) = (run.trio.piece, run.trio.tess, run.trio.flo)
    run.add_recording(tess)
    id = run.recording_id() else panic("it has just been added")
    address: Text = "/recordings/{piece}/{run.id}/{id}"
    expect flo.get(address).status() == 200
    expect joined("mal").get(address).status() == 404 and anonymous().get(address).status() == 401

    run.remove_recording(tess)
    expect flo.get(address).status() == 404
  })
}

test "an upload is refused if it isn't sound, or over another" {
  play(() => {
    run = Run()
    (piece, tess) = (run.trio.piece, run.trio.tess)
    expect tess.send(uploading(piece, run.id, "<html>".bytes)) fails e
      and e.message.contains("Choose a recording")
    expect run.recording_id() is none
    run.add_recording(tess)
    expect run.trio.ann.send(uploading(piece, run.id, silence())) fails e
      and e.message.contains("already has")
  })
}

test "a teacher adds a recording, which a player is offered from each comment's bar"
    with test_tabs {
  set_time_limit(120s)
  play(() => {
    run = Run()
    _ = run.say("0:16", "Lighter")
    tab = run.trio.tess.open_tab(run.address())
    expect tab.is_visible("Add a recording")
    expect not run.trio.flo.open_tab(run.address()).is_visible("Add a recording")
    tab.add_file("sound.wav", "audio/wav", silence())
    tab.drop_files(css(".drop-zone"), ["sound.wav"])
    expect becomes_true(15s, () => tab.count(css("audio")) == 1)
    expect not tab.is_visible("Start the stopwatch")

    cy = run.trio.cy.open_tab(run.address())
    cy.click("Listen to the comment at 0:16")
    expect cy.texts(css(".readout strong")) == ["Bar 6, 2nd time"]

    tab.click("More for this rehearsal")
    tab.click("Remove the recording")
    tab.click("Remove")
    expect tab.is_visible("Start the stopwatch")
  })
}

test "a recording's head start moves no comments, and goes with it" {
  play(() => {
    run = Run()
    (tess, _) = (run.trio.tess, run.say("0:20", "Together"))
    run.add_recording(tess)
    run.trio.retime(run.id, Timing { lead_in: at("0:10") })
    expect run.words_for(run.trio.pia) == ["Together"]
    run.remove_recording(tess)
    expect run.timing() == Timing {}
  })
}

// ## Whose change it was

fn drop_a_recording(tab: BrowserTab) {
  tab.add_file("sound.wav", "audio/wav", silence(samples: 800))
  tab.drop_files(css(".drop-zone"), ["sound.wav"])
}

fn ask_to_remove(tab: BrowserTab) {
  tab.click("More for this rehearsal")
  tab.click("Remove the recording")
}

test "a teacher removes the recording that they've just added, the first time" with test_tabs {
  set_time_limit(120s)
  play(() => {
    run = Run()
    tab = run.trio.tess.open_tab(run.address())
    wait(5s)
    drop_a_recording(tab)
    wait(10s)
    ask_to_remove(tab)
    tab.click("Remove")
    expect tab.texts(role(:alert)).is_empty() and run.recording_id() is none
  })
}

// Ann puts a recording of her own in place of any that's there.
fn swap_the_recording(run: Run) {
  if run.recording_id() is not none { run.remove_recording(run.trio.ann) }
  run.add_recording(run.trio.ann)
}

type History = own | own_then_swapped | swapped_while_asking | theirs

test "removing a recording is stopped just when someone else has put it there" with test_tabs {
  set_time_limit(5m)
  histories = [each(History.all), each(History.own, History.theirs)]
  play(() => {
    run = Run()
    tab = run.trio.tess.open_tab(run.address())
    for history in histories {
      wait(5s)
      if history is :theirs { swap_the_recording(run) } else { drop_a_recording(tab) }
      wait(5s)
      if history is :own_then_swapped { swap_the_recording(run) }
      wait(5s)
      ask_to_remove(tab)
      if history is :swapped_while_asking { swap_the_recording(run) }
      wait(5s)
      tab.click("Remove")
      if history is not :own {
        expect tab.has_text(role(:alert), "has changed") and run.recording_id() is not none
        wait(1s)
        ask_to_remove(tab)
        tab.click("Remove")
      }

      expect tab.texts(role(:alert)).is_empty() and run.recording_id() is none
    }
  })
}

test "the composer's own changes don't stop them from deleting the rehearsal" with test_tabs {
  set_time_limit(5m)
  change = each("recording", "comment", "title")
  play(() => {
    run = Run()
    run.trio.invite_teacher("ann")
    tab = run.trio.ann.open_tab(run.address())
    wait(5s)
    match change {
      "recording" => drop_a_recording(tab)
      "comment" => {
        tab.type("At", "0:01")
        tab.type("Comment", "Breathe")
        tab.click("Add comment")
      }
      else => {
        tab.click("More for this rehearsal")
        tab.click("Change the title or date")
        tab.type("Title", "Dress")
        tab.click("Save")
      }
    }

    wait(10s)
    tab.click("More for this rehearsal")
    tab.click("Delete the rehearsal")
    tab.click("Delete")
    expect tab.is_visible("No rehearsals yet")
  })
}

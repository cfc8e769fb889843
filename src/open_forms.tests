// A form that's open while one of its choices is removed. It has to save just what it then shows.
import calls { Seen }
import test_tabs { BrowserTab, css }
import server/scenarios { wait }
import ../share/remarks { Remark }
import ./main { play }
import ./sections
import ./trio { Run, Trio, remark_at }

with scenarios, test_tabs

// If what the form edits has changed too, the first press is only to point that out.
fn save(tab: BrowserTab, button: Str) {
  tab.click(button)
  if tab.is_visible("Keep mine") {
    tab.click("Keep mine")
    tab.click(button)
  }
}

test "a comment is saved with the names that are left" {
  set_time_limit(5m)
  (form, names_cello) = each(
    ("new", true),
    ("new", false),
    ("edit", true),
    ("edit, with the piano already named", true),
  )
  play(() => {
    run = Run()
    (cello, piano) = (run.trio.cello, run.trio.piano)
    was_named = form == "edit, with the piano already named"
    _ = run.add(Remark { ..remark_at("0:01", "Old"), named: if was_named { [piano] } else { [] } })
    tab = run.trio.tess.open_tab(run.address())
    if form == "new" { tab.type("At", "0:00") } else { tab.click("Edit the comment at 0:01") }
    inside = if form == "new" { "aside" } else { "dialog" }
    for (name, is_chosen) in [("Cello (cy)", names_cello), ("Piano (pia)", not was_named)] {
      if not is_chosen { continue }
      tab.type(css("{inside} .naming input"), name[..3])
      tab.click(name)
    }

    tab.type(css("{inside} textarea"), "Sit still")
    run.trio.remove(piano)
    wait(15s)
    expect tab.is_visible(if names_cello { "Goes to Flute, Cello" } else { "Goes to Flute" })
    if form == "new" { tab.click("Add comment") } else { save(tab, "Save") }
    saved = copy run.comments_for(run.trio.tess)[0].remark
    expect saved.words == "Sit still" and saved.named == if names_cello { [cello] } else { [] }
    expect run.words_for(run.trio.flo)
      == if form == "new" { ["Sit still", "Old"] } else { ["Sit still"] }
  })
}

test "a section is saved with the parts that are left" {
  set_time_limit(5m)
  (opening, position) = each(("Add a section", 3), ("Edit Opening", 0), ("Edit Lament", 2))
  play(() => {
    trio = Trio()
    tab = trio.ann.open_tab("/pieces/{trio.piece}/score")
    tab.click(opening)
    tab.type("Name", "Tutti")
    for part in ["Flute", "Cello", "Piano"] {
      if not tab.is_checked(part) { tab.click(part) }
    }

    trio.remove(trio.piano)
    wait(15s)
    save(tab, if position == 3 { "Add" } else { "Save" })
    expect trio.sections().get(position).map(it => (Text(it.name), it.parts))
      == ("Tutti", [trio.flute, trio.cello])
  })
}

test "a section whose D.C. has lost its place can be told to go on, even if it's now the first" {
  set_time_limit(5m)
  removed = each(1, 3)
  play(() => {
    trio = Trio()
    tab = trio.ann.open_tab("/pieces/{trio.piece}/score")
    tab.click("Add a section")
    tab.type("Then", "Go back to Opening")
    for section in trio.sections()[..removed] {
      trio.ann.send(Server.sections.remove(trio.piece, Seen.of(section)))
    }

    wait(15s)
    tab.type("Then", "Go on")
    tab.click("Add")
    expect trio.sections().last()?.name == "D" and trio.sections().last()?.back_to is none
  })
}

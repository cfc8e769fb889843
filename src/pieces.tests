import test_tabs { css, open_tab }
import server/scenarios { anonymous, kill, start }
import ./account { join_by_form, joined }
import ./main { play }

with scenarios

test "a piece is started once, even if that's sent again after the server is killed" {
  play(() => {
    ann = joined("ann")
    same_call = ann.with_header("idempotency-key", "k1")
    id = same_call.send(Server.pieces.add("Tides"))
    kill()
    start([])
    expect same_call.send(Server.pieces.add("Tides")) == id
    expect ann.send(Server.pieces.list()).size == 1
    expect joined("bo").send(Server.pieces.list()).is_empty()
    expect anonymous().send(Server.pieces.list()) fails e and e.kind is :signed_out
  })
}

test "a newcomer starts two pieces, and finds the newest first" with test_tabs {
  play(() => {
    tab = open_tab("/")
    join_by_form(tab, "ann")
    expect tab.is_visible("No pieces yet")
    for title in ["Tides", "Lanterns"] {
      tab.visit("/")
      tab.click("New piece")
      tab.type("Title", title)
      tab.click("Start the piece")
    }

    tab.visit("/")
    expect tab.texts(css(".piece-card h2")) == ["Lanterns", "Tides"]
  })
}

test "the composer retitles a piece, and then deletes it" with test_tabs {
  play(() => {
    ann = joined("ann")
    tab = ann.open_tab("/pieces/{ann.send(Server.pieces.add("Tides"))}/ensemble")
    tab.click("More for this piece")
    tab.click("Change the title")
    tab.type("Title", "Spring Tides")
    tab.click("Save")
    expect tab.texts(css("h1")) == ["Spring Tides"]
    tab.click("More for this piece")
    tab.click("Delete the piece")
    tab.click("Delete")
    expect tab.address() == "/" and tab.is_visible("No pieces yet")
  })
}

import calls { Edit }
import test_tabs { css }
import server/scenarios { becomes_true }
import ./account { joined }
import ./ensemble { SeatDetails }
import ./main { play }
import ./steps { enter }
import ./trio { offer_to }

test "a newcomer tries the example as its coach and its cellist" with scenarios, test_tabs {
  play(() => {
    tab = joined("ann").open_tab("/")
    tab.click("Try an example")
    tab.click("First reading")
    expect tab.texts(css(".place strong"))
      == ["Bar 4", "Bar 8", "Bar 21", "Bars 13–16", "Bar 29", "Bar 41", "Bar 52"]
    tab.click("My part")
    expect tab.texts(css(".place strong")) == ["Bar 8", "Bar 21", "Bars 13–16", "Bar 41", "Bar 52"]
    expect joined("bo").open_tab("/").is_visible("No pieces yet")
  })
}

// README.md walks through this.
test "a newcomer enters a comment in the example, and ticks it off" with scenarios, test_tabs {
  set_time_limit(120s)
  play(() => {
    tab = joined("ann").open_tab("/")
    tab.click("Try an example")
    tab.click("First reading")
    tab.type("At", "1:05")
    expect tab.texts(css(".preview > *"))
      == ["Bar 15, 2nd time", "The ferry, beat 1", "Goes to Flute, Violin, Cello, Piano"]
    enter(tab, "Lighter")
    tab.click("My part")
    expect tab.texts(css(".place strong"))
      == ["Bar 8", "Bar 21", "Bars 13–16", "Bar 15", "Bar 41", "Bar 52"]
    expect tab.texts(css(".words"))[3] == "Lighter"
    tab.click("Done: Bar 15, Lighter")
    expect tab.is_visible("1 of 6 ticked off")
    tab.click("All comments")
    expect tab.texts(css(".reader.success")) == ["Cello (ticked)"]
  })
}

test "each of a piece's screens fits a phone, with the parts' names in sight"
    with scenarios, test_tabs {
  set_time_limit(120s)
  play(() => {
    tab = joined("ann").open_tab("/")
    tab.resize(390, 800)
    for step in ["Try an example", "Ensemble", "Score", "Rehearsals", "First reading", "My part"] {
      tab.click(step)
      expect not tab.overflows_horizontally(css("html"))
    }

    expect tab.bounding_box(css(".names")).width > 40.0
  })
}

// Every example's flute part has the same id.
test "an invitation to another example doesn't take the place of the one that's being answered"
    with scenarios, test_tabs {
  play(() => {
    (ann, bo, flo) = (joined("ann"), joined("bo"), joined("flo"))
    (anns, bos) = (ann.send(Server.example.add()), bo.send(Server.example.add()))
    inviting = Edit.of(SeatDetails { name: "Flute" }, offer_to("flo", "Flute"))
    _ = bo.send(Server.ensemble.update(bos, "flute", inviting))
    tab = flo.open_tab("/")
    tab.focus("Accept Flute in Harbor Lights (an example)")
    _ = ann.send(Server.ensemble.update(anns, "flute", inviting))
    expect becomes_true(15s, () => tab.count(css(".invitation")) == 2)
    tab.press("enter")
    expect flo.send(Server.pieces.list()).map(piece => piece.composer) == ["bo"]
  })
}

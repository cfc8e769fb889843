import test_tabs { css }
import server/scenarios
import ./account { joined }
import ./main { play }

test "a newcomer tries the example as its coach and its cellist" with scenarios, test_tabs {
  play(() => {
    tab = joined("ann").open_tab("/")
    tab.click("Try an example")
    tab.click("First reading")
    expect tab.texts(css(".place strong"))
      == ["Bar 4", "Bar 8", "Bar 21", "Bars 13–16", "Bar 29", "Bar 41", "Bar 52"]
    tab.click("My part")
    expect tab.texts(css(".place strong")) == ["Bar 8", "Bar 21", "Bars 13–16", "Bar 41", "Bar 52"]
    expect joined("bo").open_tab("/").is_visible("No pieces yet")
  })
}

test "each of a piece's screens fits a phone, with the parts' names in sight"
    with scenarios, test_tabs {
  set_time_limit(120s)
  play(() => {
    tab = joined("ann").open_tab("/")
    tab.resize(390, 800)
    for step in ["Try an example", "Ensemble", "Score", "Rehearsals", "First reading", "My part"] {
      tab.click(step)
      expect not tab.overflows_horizontally(css("html"))
    }

    expect tab.bounding_box(css(".names")).width > 40.0
  })
}

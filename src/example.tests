import test_tabs { css }
import server/scenarios
import ./account { joined }
import ./main { play }

test "a newcomer tries the example as its coach and its cellist" with scenarios, test_tabs {
  play(() => {
    tab = joined("ann").open_tab("/")
    tab.click("Try an example")
    tab.click("First reading")
    expect tab.texts(css(".place strong"))
      == ["Bar 4", "Bar 8", "Bar 21", "Bars 13–16", "Bar 29", "Bar 41", "Bar 52"]
    tab.click("My part")
    expect tab.texts(css(".place strong")) == ["Bar 8", "Bar 21", "Bars 13–16", "Bar 41", "Bar 52"]
    expect joined("bo").open_tab("/").is_visible("No pieces yet")
  })
}

// What scenes do on a rehearsal's screen. trio.tests has the piece, and the calls to the server.
import test_tabs { BrowserTab, css }
import server/scenarios { wait }
import ./trio { Run, at }

// ## The form

pub fn enter(tab: BrowserTab, words: Str) {
  tab.type("Comment", words)
  tab.press_in("Comment", "enter")
}

pub fn enter_at(tab: BrowserTab, time: Str, words: Str) {
  tab.type("At", time)
  enter(tab, words)
}

// `option` is a part and its player, such as "Piano (pia)".
pub fn name_player(tab: BrowserTab, option: Str) {
  tab.type("Name players, even if they rest", option[..3].lower_ascii())
  tab.click(option)
}

// ## The map

// A click at the left of a passage puts the playhead at its first bar.
pub table Spot | section: Str | time: Str {
  opening      | "Opening"    | "0:00"
  lament       | "Lament"     | "0:18.5"
}

pub fn press_down(tab: BrowserTab, spot: Spot) {
  tab.point_at(css(".passage", showing: spot.section), 5.0, 5.0)
  tab.pointer_down()
}

pub fn pick(tab: BrowserTab, spot: Spot) {
  press_down(tab, spot)
  tab.pointer_up()
}

// ## The stopwatch

pub data Stopwatch { began: Moment }

pub fn start_stopwatch(tab: BrowserTab) -> Stopwatch {
  tab.click("Start the stopwatch")
  Stopwatch { began: Clock.now() }
}

// Tess's screen, and the stopwatch that she has just started there.
pub fn with_stopwatch(run: Run) -> (BrowserTab, Stopwatch) {
  tab = run.trio.tess.open_tab(run.address())
  watch = start_stopwatch(tab)
  (tab, watch)
}

// Waits until it shows this time, however long the steps before have taken. A step that's a few
// milliseconds early or late could fall in another tenth, so this aims 50 ms in, at the middle.
pub fn Stopwatch.wait_until(self, time: Str) {
  wait(@began + Duration.from_ms(at(time).tenths * 100) + 50ms - Clock.now())
}

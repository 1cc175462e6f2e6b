// Reads and taps the board in someone's tab.
import test_tabs { BrowserTab, css }
import server/scenarios { becomes_true, wait }
import ./quarry { until }

// The line under the shift's name, which says instead when there's no signal.
pub fn shift_times(tab: BrowserTab) -> Text { copy tab.texts(css(".times"))[0] }

pub fn big_figures(tab: BrowserTab) -> List<Text> { tab.texts(css(".figure")) }
pub fn trips(tab: BrowserTab) -> List<Text> { tab.texts(css(".trip")) }
pub fn strip(tab: BrowserTab) -> Text { copy tab.texts(css(".strip p"))[0] }
pub fn queries(tab: BrowserTab) -> List<Text> { tab.texts(css(".queries li > div")) }
pub fn notice(tab: BrowserTab) -> List<Text> { tab.texts(css(".tap-notice p")) }

// What each truck's line says of its own taps.
pub fn waiting(tab: BrowserTab) -> List<Text> {
  tab.texts(css(".mark"))
    .map(words => words.replace("Mark out", "").replace("Mark in", ""))
    .map(it => Text(it.trim()))
}

pub fn tap_at(tab: BrowserTab, label: Str, hour: Int, minute: Int, second: Int = 5) {
  until(hour, minute, second)
  tab.click(label)
  expect tab.count(css("dialog")) == 0
}

// Lets time pass with the screen off, which is quicker, and then waits for it to catch up.
pub fn look_again(tab: BrowserTab, after: Duration, words: Str) {
  tab.hide()
  wait(after)
  tab.show()
  expect becomes_true(5s, () => tab.has_text(css("main"), words))
}

pub fn tops(tab: BrowserTab) -> List<F64> {
  tab.bounding_boxes(css(".trucks li")).map(box => box.y)
}

pub fn scroll_to_top(tab: BrowserTab) { tab.scroll_by(css(".brand"), 0.0, -10_000.0) }

// Whether any message lies over these parts of the board, apart from their own words. One that's
// only for a screen reader takes no room.
pub fn is_covered(tab: BrowserTab, parts: Str) -> Bool {
  messages = ".toast, .no-signal, [role=alert], [role=status]:not(.sr-only *)"
  covers = tab.bounding_boxes(css(":is({messages}):not(:is({parts}) *)"))
  tab.bounding_boxes(css(parts)).any(part => covers.any(cover => cover.overlaps(part)))
}

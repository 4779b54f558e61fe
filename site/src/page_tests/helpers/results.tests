// Helpers that take a match on the page to its result.
import test_tabs { BrowserTab, becomes_true, css, wait }

// Against Tap dancer, if nothing is pressed, this is when the last coin has just landed.
pub fn play_to_last_coin(tab: BrowserTab) {
  tab.set_frame_rate(10)
  wait(53s)
  while not tab.has_text(css("#commentary"), "Right takes it! (Left 0, Right 3)") { wait(100ms) }
}

pub fn wait_for_result(tab: BrowserTab, at_most: Duration = 10s) {
  expect becomes_true(at_most, () => tab.is_visible("Rematch"))
}

// The result ignores a click in its first half second, so this waits that out.
pub fn click_on_result(tab: BrowserTab, button: Str) {
  wait(500ms)
  tab.click(button)
}

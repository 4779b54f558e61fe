// Helpers that start a match on the page, and work its pads.
import test_tabs { BrowserTab, css, open_blank_tab, open_tab, role, wait }

pub const ready: List<Text> = ["Hold to lift", "Hold to lift"]
pub const left_up: List<Text> = ["Let go to stamp", "Pinned"]
pub const right_up: List<Text> = ["Pinned", "Let go to stamp"]
pub const tied: List<Text> = ["A tie! Press again", "A tie! Press again"]

pub fn start_match(
  opponent: Str = "Friend",
  gait: Str = "Walking",
  crowd: Str = "12",
) -> BrowserTab {
  tab = open_tab("/")
  tab.click(opponent)
  tab.click(gait)
  tab.type("Crowd 1–9999", crowd)
  tab.click("Drop the coin")
  tab
}

// The first screen on a touch screen, with crowd 12 chosen.
pub fn open_touch_screen(width: Int, height: Int, opponent: Str = "Friend") -> BrowserTab {
  tab = open_blank_tab()
  tab.add_touch_screen()
  tab.resize(width, height)
  tab.visit("/")
  tab.tap(opponent)
  tab.type("Crowd 1–9999", "12")
  tab
}

// What the two pads say, a moment from now.
pub fn advice(tab: BrowserTab, after: Duration = 150ms) -> List<Text> {
  wait(after)
  tab.texts(css(".advice"))
}

pub fn is_playing(tab: BrowserTab) -> Bool { tab.is_visible(role(:button, "Pause")) }

// A match is played in view, however the page was scrolled. test/zoomed.mjs does the same for a
// pinch.
import random
import test_tabs { BrowserTab, css, open_tab, wait }
import ../speaker { Speaker }
import ../viewport { Viewport }
import ./helpers/devices { FakeSpeaker, FakeViewport }
import ./helpers/looking { is_match_in_view, scrolled }
import ./helpers/playing { is_playing, open_touch_screen, start_match }

with test_tabs, Speaker = FakeSpeaker {}, Viewport = FakeViewport {}

fn turn_wheel(tab: BrowserTab, pixels: F64) {
  tab.scroll_by(css("main"), 0.0, pixels)
  wait(100ms)
}

test "starting a match from a scrolled page brings it into view" {
  set_time_limit(120s)
  (width, height, pixels, way) = each(
    (390, 664, 255.0, "tap"),
    (844, 390, 255.0, "tap"),
    (1366, 768, 9999.0, "click"),
    (1366, 768, 9999.0, "enter"),
  )

  tab = if way == "tap" { open_touch_screen(width, height) } else { open_tab("/") }
  tab.resize(width, height)
  tab.type("Crowd 1–9999", "12")
  tab.focus("Drop the coin")
  turn_wheel(tab, pixels)
  expect scrolled(tab) >= 255.0
  match way {
    "tap" => tab.tap("Drop the coin")
    "click" => tab.click("Drop the coin")
    else => tab.press("enter")
  }

  expect is_match_in_view(tab, width, height)
  expect tab.texts(css("#commentary")) == ["Coin 1 (First to 3 wins)"]
}

test "no key or wheel scrolls a match out of view, but a pause scrolls to the guide" {
  set_time_limit(120s)
  tab = start_match()
  tab.resize(1366, 768)
  for step in ["space", "down", "pagedown", "end", "wheel"] {
    if step == "wheel" { turn_wheel(tab, 300.0) } else { tab.press(step) }
    wait(300ms)
    expect is_match_in_view(tab, 1366, 768) and is_playing(tab)
  }

  tab.press("escape")
  turn_wheel(tab, 9999.0)
  guide = tab.bounding_box(css(".guide"))
  expect (guide.y + guide.height - 768.0).abs() < 1.0
  tab.press("escape")
  expect is_match_in_view(tab, 1366, 768) and is_playing(tab)
}

test "whatever is scrolled, pressed or turned, a match that's being played is in view" {
  set_time_limit(300s)
  var (width, height) = each((390, 664), (1366, 768))
  var rng = random.new(width), steps_in_play = 0
  keys: List<Text> = ["space", "down", "pagedown", "end", "up", "home", "shift+space"]
  tab = open_touch_screen(width, height)
  tab.set_frame_rate(10)
  for _ in 0..40 {
    match ["wheel", "swipe", "key", "turn", "give up", "next", "next"][rng.below(7)] {
      "wheel" => turn_wheel(tab, F64(rng.below(900) - 200))
      "swipe" => {
        (x, y) = (F64(rng.below(width)), scrolled(tab) + F64(200 + rng.below(height - 200)))
        tab.finger_down(css("main"), x, y)
        tab.finger_move(css("main"), x, y - 190.0)
        tab.finger_up()
      }
      "key" => tab.press(keys[rng.below(keys.size)])
      "turn" => {
        (width, height) = (height, width)
        tab.resize(width, height)
      }
      "give up" => if tab.is_visible("Give up") { tab.click("Give up") }
      else => if tab.is_visible("Drop the coin") {
        tab.click("Drop the coin")
      } else {
        tab.press("escape")
      }
    }

    if is_playing(tab) {
      steps_in_play += 1
      expect is_match_in_view(tab, width, height)
    }
  }

  expect steps_in_play >= 10
}

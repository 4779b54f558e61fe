// The keyboard: lifting, stamping and ties, and the keys that the game leaves to the browser.
import test_tabs { open_tab, role, wait }
import ../speaker { Speaker }
import ../viewport { Viewport }
import ./helpers/devices { FakeSpeaker, FakeViewport }
import ./helpers/playing { advice, is_playing, left_up, ready, right_up, start_match, tied }

with test_tabs, Speaker = FakeSpeaker {}, Viewport = FakeViewport {}

test "each key lifts its own side and pins the other, until it's let go" {
  (key, lifted) = each(("a", left_up), ("left", left_up), ("l", right_up), ("right", right_up))
  tab = start_match()
  expect advice(tab) == ready
  tab.key_down(key)
  expect advice(tab) == lifted
  tab.key_repeat(key)
  tab.key_up(key)
  expect advice(tab).has("Stamp!")
  expect advice(tab, after: 400ms) == ready
}

test "holding too long leaves you helpless, and your rival free" {
  tab = start_match()
  tab.key_down("a")
  expect advice(tab, after: 1100ms) == left_up
  expect advice(tab, after: 300ms) == ["Helpless!", "Hold to lift"]
  tab.key_down("l")
  expect advice(tab) == ["Helpless!", "Let go to stamp"]
}

test "either player, by holding while pinned, goes up when the rival comes down" {
  (first, second, lifted) = each(("a", "l", right_up), ("l", "a", left_up))
  tab = start_match()
  for key in [first, second] {
    tab.key_down(key)
    wait(200ms)
  }

  tab.key_up(first)
  expect advice(tab) == lifted
}

test "pressing together lifts nobody, in either order" {
  tab = start_match()
  for key in each(["a", "l"], ["l", "a"]) { tab.key_down(key) }
  expect advice(tab) == tied
}

test "in slow motion too, pressing together lifts nobody, and either player can then lift" {
  set_time_limit(120s)
  (first, second, pad) = each(("a", "l", 1), ("l", "a", 0))
  tab = start_match()
  tab.set_frame_rate(10)

  // An untouched coin reaches the slow steps after 11 seconds.
  wait(12s)
  tab.key_down(first)
  tab.key_down(second)
  expect advice(tab, after: 1s) == tied
  tab.key_up(second)
  wait(200ms)
  tab.key_down(second)

  // At full speed, a lift this long would have ended in a teeter.
  said = advice(tab, after: 2s)
  expect said[pad] == "Let go to stamp" and said[1 - pad] == "A tie! Press again"
}

test "in slow motion, a tap stamps even though the key is soon pressed again" {
  set_time_limit(120s)
  tab = start_match()
  tab.set_frame_rate(10)
  wait(12s)
  tab.key_down("a")
  wait(60ms)
  tab.key_up("a")
  wait(180ms)
  tab.key_down("a")
  expect advice(tab, after: 300ms) == ["Stamp!", "Hold to lift"]
}

test "letting go and pressing again within a frame ends a tie, and stamps" {
  tab = start_match()
  tab.key_down("a")
  tab.key_down("l")
  expect advice(tab) == tied
  for said in ["Let go to stamp", "Stamp!"] {
    tab.key_up("a")
    tab.key_down("a")
    expect advice(tab)[0] == said
  }
}

test "a key lifts and stamps while the rival leans on Ctrl or Alt" {
  (modifier, key, lifted) = each(("ctrl", "l", right_up), ("alt", "left", left_up))
  tab = start_match()
  tab.key_down(modifier)
  tab.key_down(key)
  expect advice(tab) == lifted
  tab.key_up(key)
  expect advice(tab).find("Stamp!") == lifted.find("Let go to stamp")
}

test "Ctrl or Alt between two presses doesn't stop them from tying" {
  tab = start_match()
  for key in each(["a", "ctrl", "l"], ["l", "alt", "a"]) { tab.key_down(key) }
  expect advice(tab) == tied
}

test "each key counts under any modifier, in play or in a pause, and no modifier lets go of it" {
  set_time_limit(120s)
  (key, lifted) = each(("a", left_up), ("left", left_up), ("l", right_up), ("right", right_up))
  modifiers: List<Text> = each(["ctrl"], ["alt"], ["meta"], ["ctrl", "alt", "meta", "shift"])
  is_paused = each(false, true)
  tab = start_match()
  if is_paused { tab.press("escape") }
  for modifier in modifiers { tab.key_down(modifier) }
  tab.key_down(key)
  tab.key_repeat(key)
  for modifier in modifiers { tab.key_up(modifier) }
  if is_paused { tab.press("escape") }
  expect advice(tab, after: 200ms) == lifted
}

test "with a modifier, M and Escape aren't the game's" {
  tab = start_match()
  tab.key_down(each("ctrl", "alt", "meta"))
  tab.press("m")
  tab.press("escape")
  expect tab.attribute("Mute", "aria-pressed") == "false" and tab.is_visible(role(:button, "Pause"))
}

test "Space and Enter press the button that has the focus, in play and in a pause" {
  key = each("space", "enter")
  tab = start_match()
  tab.press_in("Mute", key)
  expect tab.attribute("Mute", "aria-pressed") == "true"
  tab.press_in("Pause", key)
  expect not is_playing(tab)
  tab.press(key)
  expect is_playing(tab)
}

test "a key that's held as a match starts lifts, with no further press" {
  tab = open_tab("/")
  tab.type("Crowd 1–9999", "12")
  tab.focus("Drop the coin")
  tab.key_down("a")
  tab.press("enter")
  expect advice(tab, after: 150ms) == left_up
}

test "in the crowd's box, M is a letter and doesn't mute" {
  tab = open_tab("/")
  tab.press_in("Crowd 1–9999", "ctrl+a")
  tab.press("m")
  expect tab.value("Crowd 1–9999") == "m" and tab.is_disabled("Drop the coin")
  tab.type("Crowd 1–9999", "12")
  tab.click("Drop the coin")
  expect tab.attribute("Mute", "aria-pressed") == "false"
}

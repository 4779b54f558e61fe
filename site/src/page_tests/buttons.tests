// A button takes each finger that's meant for it, and no stray one.
import test_tabs { BrowserTab, css, role, wait }
import ../speaker { Speaker }
import ../viewport { Viewport }
import ./helpers/devices { FakeSpeaker, FakeViewport }
import ./helpers/playing { open_touch_screen, start_match }
import ./helpers/results { play_to_last_coin, wait_for_result }
import ./helpers/touching { middle, slide, tap_with_second_finger, touch }

with test_tabs, Speaker = FakeSpeaker {}, Viewport = FakeViewport {}

test "each of a match's buttons acts just once for a tap, whether or not a pad is held" {
  set_time_limit(120s)
  tab = start_match()
  if each(true, false) { tab.finger_down(css(".pad.right"), 9.0, 9.0) }
  tap_with_second_finger(tab, "Mute")
  expect tab.attribute("Mute", "aria-pressed") == "true"

  // Each of these brings up the next, and mustn't go on to click whatever takes its place.
  for button in ["Pause", "Carry on", "Pause", "Give up"] {
    tap_with_second_finger(tab, button)
    wait(50ms)
    expect not tab.is_visible(role(:button, button))
  }

  expect tab.is_focused("Drop the coin") and tab.attribute("Friend", "aria-pressed") == "true"
}

test "a finger that has rested since the pause and then slides doesn't block Pause" {
  set_time_limit(120s)
  tab = open_touch_screen(390, 664)
  tab.tap("Drop the coin")
  tab.press("escape")
  (x, y) = middle(tab, css("canvas"))
  touch(tab, (x, y), 1)
  tab.press("escape")
  wait(100ms)
  slide(tab, (x, y - 80.0), 1)
  tap_with_second_finger(tab, "Pause")
  expect tab.is_visible("Carry on")
}

test "a finger that slides off Give up doesn't give up" {
  tab = start_match()
  if each(true, false) { tab.finger_down(css(".pad.right"), 9.0, 9.0) }
  tab.press("escape")
  tab.finger_down("Give up", 9.0, 9.0, finger: 2)
  tab.finger_move(css(".pad.left"), 9.0, 9.0, finger: 2)
  tab.finger_up(finger: 2)
  expect tab.is_visible("Carry on")
}

// Each button's words, and which of them are chosen.
fn buttons(tab: BrowserTab) -> (List<Text>, List<Text>) {
  (tab.texts(css("button")), tab.texts(css(`button[aria-pressed="true"]`)))
}

// Goes round the first screen, play and a pause, by the keyboard.
fn go_to_screen_with(tab: BrowserTab, button: Str) {
  while not tab.is_visible(role(:button, button)) {
    match ["Drop the coin", "Give up"].first_where(name => tab.is_visible(name)) {
      some(name) if button != "Pause" or name != "Give up" => tab.press_in(name, "enter")
      else => tab.press("escape")
    }
  }
}

test "no button is pressed by a finger that came down before it appeared" {
  set_time_limit(300s)
  (earlier, later) = each(("Pause", "Give up"), ("Give up", "Pause"), ("Give up", "Drop the coin"))
  tab = open_touch_screen(390, 844)
  tab.set_frame_rate(10)
  go_to_screen_with(tab, later)
  for box in tab.bounding_boxes(css("button")) {
    go_to_screen_with(tab, earlier)
    touch(tab, (box.x + box.width / 2.0, box.y + box.height / 2.0), 1)
    go_to_screen_with(tab, later)
    before = buttons(tab)
    tab.finger_up()
    expect buttons(tab) == before
  }
}

fn shows_result(tab: BrowserTab) -> Bool {
  tab.texts(css("#commentary")) == ["Right feet win! (Left 0, Right 3)"]
    and tab.texts(css("button")) == ["Rematch", "Replay crowd 12", "Change players"]
}

test "a finger that's on a pad as the match ends leaves the result up" {
  set_time_limit(300s)
  (pad, time) = (each(".pad.left", ".pad.right"), each(500ms, 1400ms))
  tab = open_touch_screen(768, 1024, opponent: "Tap dancer")
  tab.tap("Drop the coin")
  play_to_last_coin(tab)
  wait(1700ms)
  touch(tab, middle(tab, css(pad)), 1)
  wait(time)
  expect shows_result(tab)
  tab.finger_up()
  wait(1s)
  expect shows_result(tab)
}

test "a tap in the result's first half second does nothing, and a later one works" {
  set_time_limit(120s)
  tab = open_touch_screen(768, 1024, opponent: "Tap dancer")
  tab.tap("Drop the coin")
  play_to_last_coin(tab)
  wait_for_result(tab)
  wait(200ms)
  tab.tap("Rematch")
  wait(800ms)
  expect shows_result(tab)
  tab.tap("Replay crowd 12")
  expect tab.name_of(css("canvas")).ends_with("crowd 12")
  expect tab.texts(css("#commentary")) == ["Coin 1 (First to 3 wins)"]
}

test "the result takes no touch or click that begins in its first half second, but takes keys" {
  set_time_limit(300s)
  tab = open_touch_screen(844, 390, opponent: "Tap dancer")
  tab.tap("Drop the coin")
  play_to_last_coin(tab)
  wait_for_result(tab)
  for button in ["Rematch", "Replay crowd 12", "Change players"] {
    tab.tap(button)
    tab.click(button)
    expect shows_result(tab) and tab.is_focused("Rematch")
  }

  if each(true, false) {
    // These begin just inside the half second, and end well after it.
    wait(400ms)
    touch(tab, middle(tab, "Rematch"), 1)
    tab.hover("Change players")
    tab.pointer_down()
    wait(300ms)
    tab.pointer_up()
    tab.click(css("canvas"))
    tab.finger_up()
    expect shows_result(tab)
    tab.click("Rematch")
  } else {
    tab.press("enter")
  }

  expect tab.texts(css("#commentary")) == ["Coin 1 (First to 3 wins)"]
}

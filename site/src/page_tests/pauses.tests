// What a pause does to the keys and the pads, and leaving the window. test/leaving.mjs has the
// other ways to leave.
import test_tabs { BrowserTab, css, wait }
import ../rules/side { Both, Side }
import ../speaker { Speaker }
import ../viewport { Viewport }
import ./helpers/devices { FakeSpeaker, FakeViewport }
import ./helpers/playing { advice, left_up, ready, right_up, start_match, tied }

with test_tabs, Speaker = FakeSpeaker {}, Viewport = FakeViewport {}

// Takes hold of a side's pad or its key, or lets go of it.
fn hold(tab: BrowserTab, side: Side, is_held: Bool, by_touch: Bool = false) {
  match (by_touch, is_held) {
    (true, true) => tab.finger_down(css(".pad.{side.name}"), 9.0, 9.0, finger: 1 + Int(side))
    (true, false) => tab.finger_up(finger: 1 + Int(side))
    (false, true) => tab.key_down(side.name)
    (false, false) => tab.key_up(side.name)
  }
}

test "a pause stops the clock, and a key that's held through it stays held" {
  tab = start_match()
  tab.key_down("l")
  wait(200ms)
  tab.press("escape")
  wait(1500ms)
  expect tab.is_focused("Carry on")
  tab.press("escape")
  expect advice(tab) == right_up
}

test "by pad or by key, what's held when play carries on is what counts" {
  set_time_limit(120s)
  (by_touch, changes) = (each(true, false), each(0..=3))
  tab = start_match()
  hold(tab, :left, true, by_touch)
  wait(600ms)
  tab.press("escape")
  for change in 1..=changes {
    hold(tab, :left, change % 2 == 0, by_touch)
    wait(200ms)
  }

  for is_held in [true, false] { hold(tab, :right, is_held, by_touch) }
  tab.press("escape")
  if changes % 2 == 1 {
    expect advice(tab) == ["Stamp!", "Hold to lift"]
    expect advice(tab, after: 400ms) == ready
  } else {
    // The lift had just over 600 ms left.
    expect advice(tab, after: 550ms) == left_up
    expect advice(tab, after: 200ms) == ["Helpless!", "Hold to lift"]
  }
}

test "a tap during a pause does nothing, and a finger that was down isn't left stuck" {
  tab = start_match()
  tab.finger_down(css(".pad.left"), 9.0, 9.0)
  wait(200ms)
  tab.press("escape")
  tab.finger_up()
  tab.press("l")
  tab.press("escape")
  expect advice(tab) == ["Stamp!", "Hold to lift"]
}

test "however a pause ends, a finger that was down in it isn't left stuck" {
  set_time_limit(120s)
  tab = start_match()
  tab.press("escape")
  tab.finger_down(css(".pad.left"), 9.0, 9.0)
  match each("given up", "interrupted", "slid off", "left the window") {
    "given up" => {
      tab.press_in("Give up", "enter")
      tab.finger_up()
    }
    "interrupted" => tab.cancel_touch()
    "slid off" => {
      tab.finger_move(css("canvas"), 99.0, 99.0)
      tab.finger_up()
    }
    else => {
      tab.hide()
      tab.show()
    }
  }

  tab.press_in(css("button.primary"), "enter")
  expect advice(tab) == ready
}

test "a tap in the instant before a pause still stamps" {
  tab = start_match()
  for key in ["a", "escape", "escape"] { tab.press(key) }
  expect advice(tab, after: 200ms) == ["Stamp!", "Hold to lift"]
}

// What the pads go on to say, if these sides are held and Left's key then changes within a frame.
fn sequel(held: [Side], changes: Int, is_paused: Bool) -> List<List<Text>> {
  tab = start_match()
  for side in held { hold(tab, side, true) }
  wait(200ms)
  for change in 1..=changes { hold(tab, :left, (change % 2 == 0) == held.has(:left)) }
  if is_paused {
    tab.press("escape")
    wait(50ms)
    tab.press("escape")
  }

  said: List<List<Text>> = [advice(tab, after: 100ms), advice(tab, after: 100ms)]
  tab.close()
  said
}

test "a pause takes away nothing that was done in the instant before it" {
  set_time_limit(120s)
  held: List<Side> = each([], [:left], [:left, :right])
  changes = each(1..=3)
  expect sequel(held, changes, true) == sequel(held, changes, false)
}

test "keys that are taken hold of during a pause tie, whichever came first" {
  tab = start_match()
  tab.press("escape")
  for key in each(["a", "l"], ["l", "a"]) {
    tab.key_down(key)
    wait(300ms)
  }

  tab.press("escape")
  expect advice(tab) == tied
}

test "a tied player who lets go and presses again during a pause lifts" {
  tab = start_match()
  for key in ["a", "l"] { tab.key_down(key) }
  expect advice(tab) == tied
  tab.press("escape")
  tab.key_up("a")
  tab.key_down("a")
  tab.press("escape")
  expect advice(tab) == ["Let go to stamp", "A tie! Press again"]
}

test "in a pause, letting go ends a player's tie at once, and only theirs" {
  set_time_limit(120s)
  first = each(Side.left, Side.right)
  changes = Both { left: each(0..=3), right: each(0..=3) }
  tab = start_match()
  for side in Side.all { hold(tab, side, true) }
  expect advice(tab) == tied
  tab.press("escape")
  for side in [first, first.rival()] {
    for change in 1..=changes.of(side) { hold(tab, side, change % 2 == 0) }
  }

  paused = advice(tab, after: 20ms)
  tab.press("escape")
  resumed = advice(tab)
  for pad, side in Side.all {
    (own, rivals) = (changes.of(side), changes.of(side.rival()))
    expect paused[pad] == if own == 0 { "A tie! Press again" } else { "Hold to lift" }
    expect resumed[pad] == match (own, rivals) {
      (0, _) | (2, 2) => "A tie! Press again"
      (2, _) => "Let go to stamp"
      (_, 2) => "Pinned"
      else => "Hold to lift"
    }
  }
}

test "a tie is ended by letting go just before a pause, or by leaving the window" {
  tab = start_match()
  for key in ["a", "l"] { tab.key_down(key) }
  expect advice(tab) == tied
  if each(true, false) {
    tab.key_up("a")
    tab.press("escape")
  } else {
    if each(true, false) { tab.press("escape") }
    tab.hide()
    tab.show()
  }

  expect advice(tab)[0] == "Hold to lift"
  tab.key_down("left")
  tab.press("escape")
  expect advice(tab)[0] == "Let go to stamp"
}

test "leaving the tab pauses the match, and lets go of the keys" {
  tab = start_match()
  tab.key_down("a")
  wait(200ms)
  tab.hide()
  tab.show()
  tab.click("Carry on")
  expect advice(tab, after: 500ms) == ready
}

import random
import test_tabs { BoundingBox, BrowserTab, css, open_tab, role, wait }
import ./page_tests/devices { FakeSpeaker, FakeViewport }
import ./page_tests/looking { is_match_in_view }
import ./page_tests/playing {
  advice, is_playing, left_up, open_touch_screen, ready, right_up, start_match, tied,
}
import ./page_tests/results { play_to_last_coin, wait_for_result }
import ./speaker { Speaker }
import ./viewport { Viewport }

with test_tabs, Speaker = FakeSpeaker {}, Viewport = FakeViewport {}

test "a finger ties with a key, and with another finger" {
  tab = start_match()
  tab.finger_down(css(".pad.right"), 9.0, 9.0, finger: 1)
  if each(true, false) {
    tab.key_down("a")
  } else {
    tab.finger_down(css(".pad.left"), 9.0, 9.0, finger: 2)
  }

  expect advice(tab) == tied
}

test "two fingers hold the two pads, and an interrupted touch lets go" {
  tab = start_match()
  tab.finger_down(css(".pad.left"), 9.0, 9.0, finger: 1)
  expect advice(tab) == left_up
  tab.finger_down(css(".pad.right"), 9.0, 9.0, finger: 2)
  expect advice(tab) == left_up
  tab.finger_up(finger: 1)
  expect advice(tab) == right_up
  tab.cancel_touch()
  expect advice(tab, after: 500ms) == ready
}

fn tap_with_second_finger(tab: BrowserTab, button: Str) {
  tab.finger_down(button, 9.0, 9.0, finger: 2)
  tab.finger_up(finger: 2)
}

test "a finger that stays on its pad through a pause keeps its feet up, and stamps when it comes off" {
  set_time_limit(120s)
  (pad, lifted) = each((css(".pad.left"), left_up), (css(".pad.right"), right_up))
  by_touch = each(false, true)
  tab = start_match()
  tab.finger_down(pad, 9.0, 9.0)
  wait(200ms)
  if by_touch { tap_with_second_finger(tab, "Pause") } else { tab.press("escape") }
  wait(2s)
  if by_touch { tap_with_second_finger(tab, "Carry on") } else { tab.press("escape") }
  expect advice(tab) == lifted
  tab.finger_up()
  expect advice(tab).find("Stamp!") == lifted.find("Let go to stamp")
}

test "each of a match's buttons acts just once for a tap, whether or not a pad is held" {
  set_time_limit(120s)
  tab = start_match()
  if each(true, false) { tab.finger_down(css(".pad.right"), 9.0, 9.0) }
  tap_with_second_finger(tab, "Mute")
  expect tab.attribute("Mute", "aria-pressed") == "true"

  // Each of these brings up the next, and mustn't go on to click whatever takes its place.
  for button in ["Pause", "Carry on", "Pause", "Give up"] {
    tap_with_second_finger(tab, button)
    wait(50ms)
    expect not tab.is_visible(role(:button, button))
  }

  expect tab.is_focused("Drop the coin") and tab.attribute("Friend", "aria-pressed") == "true"
}

test "a finger that slides off Give up doesn't give up" {
  tab = start_match()
  if each(true, false) { tab.finger_down(css(".pad.right"), 9.0, 9.0) }
  tab.press("escape")
  tab.finger_down("Give up", 9.0, 9.0, finger: 2)
  tab.finger_move(css(".pad.left"), 9.0, 9.0, finger: 2)
  tab.finger_up(finger: 2)
  expect tab.is_visible("Carry on")
}

fn scrolled(tab: BrowserTab) -> F64 { -tab.bounding_box(css("main")).y }

fn turn_wheel(tab: BrowserTab, pixels: F64) {
  tab.scroll_by(css("main"), 0.0, pixels)
  wait(100ms)
}

test "starting a match from a scrolled page brings it into view" {
  set_time_limit(120s)
  (width, height, pixels, way) = each(
    (390, 664, 255.0, "tap"),
    (844, 390, 255.0, "tap"),
    (1366, 768, 9999.0, "click"),
    (1366, 768, 9999.0, "enter"),
  )

  tab = if way == "tap" { open_touch_screen(width, height) } else { open_tab("/") }
  tab.resize(width, height)
  tab.type("Crowd 1–9999", "12")
  tab.focus("Drop the coin")
  turn_wheel(tab, pixels)
  expect scrolled(tab) >= 255.0
  match way {
    "tap" => tab.tap("Drop the coin")
    "click" => tab.click("Drop the coin")
    else => tab.press("enter")
  }

  expect is_match_in_view(tab, width, height)
  expect tab.texts(css("#commentary")) == ["Coin 1 (First to 3 wins)"]
}

test "no key or wheel scrolls a match out of view, but a pause scrolls to the guide" {
  set_time_limit(120s)
  tab = start_match()
  tab.resize(1366, 768)
  for step in ["space", "down", "pagedown", "end", "wheel"] {
    if step == "wheel" { turn_wheel(tab, 300.0) } else { tab.press(step) }
    wait(300ms)
    expect is_match_in_view(tab, 1366, 768) and is_playing(tab)
  }

  tab.press("escape")
  turn_wheel(tab, 9999.0)
  guide = tab.bounding_box(css(".guide"))
  expect (guide.y + guide.height - 768.0).abs() < 1.0
  tab.press("escape")
  expect is_match_in_view(tab, 1366, 768) and is_playing(tab)
}

test "whatever is scrolled, pressed or turned, a match that's being played is in view" {
  set_time_limit(300s)
  var (width, height) = each((390, 664), (1366, 768))
  var rng = random.new(width), steps_in_play = 0
  keys: List<Text> = ["space", "down", "pagedown", "end", "up", "home", "shift+space"]
  tab = open_touch_screen(width, height)
  tab.set_frame_rate(10)
  for _ in 0..40 {
    match ["wheel", "swipe", "key", "turn", "give up", "next", "next"][rng.below(7)] {
      "wheel" => turn_wheel(tab, F64(rng.below(900) - 200))
      "swipe" => {
        (x, y) = (F64(rng.below(width)), scrolled(tab) + F64(200 + rng.below(height - 200)))
        tab.finger_down(css("main"), x, y)
        tab.finger_move(css("main"), x, y - 190.0)
        tab.finger_up()
      }
      "key" => tab.press(keys[rng.below(keys.size)])
      "turn" => {
        (width, height) = (height, width)
        tab.resize(width, height)
      }
      "give up" => if tab.is_visible("Give up") { tab.click("Give up") }
      else => if tab.is_visible("Drop the coin") {
        tab.click("Drop the coin")
      } else {
        tab.press("escape")
      }
    }

    if is_playing(tab) {
      steps_in_play += 1
      expect is_match_in_view(tab, width, height)
    }
  }

  expect steps_in_play >= 10
}

// These take a point of the window, however the page is scrolled.
fn touch(tab: BrowserTab, point: (F64, F64), finger: Int) {
  tab.finger_down(css("main"), point.0, point.1 + scrolled(tab), finger: finger)
}

fn slide(tab: BrowserTab, point: (F64, F64), finger: Int) {
  tab.finger_move(css("main"), point.0, point.1 + scrolled(tab), finger: finger)
}

fn middle(tab: BrowserTab, target: Str) -> (F64, F64) {
  box = tab.bounding_box(target)
  (box.x + box.width / 2.0, box.y + box.height / 2.0)
}

test "a finger that slides on Pause, on the staircase or onto a pad doesn't block the other pad" {
  set_time_limit(120s)
  (width, height) = each((844, 390), (390, 844), (1024, 768))
  tab = open_touch_screen(width, height)
  tab.set_frame_rate(20)
  tab.tap("Drop the coin")
  wait(2s)
  beside_pad = (tab.bounding_box(css(".pad.right")).x - 8.0, middle(tab, css(".pad.right")).1)
  for (start, right, down) in [
    (middle(tab, "Pause"), 20.0, 0.0),
    (middle(tab, css("canvas")), 0.0, -60.0),
    (beside_pad, 40.0, 0.0),
  ] {
    touch(tab, start, 1)
    slide(tab, (start.0 + right, start.1 + down), 1)
    touch(tab, middle(tab, css(".pad.left")), 2)
    expect advice(tab) == left_up and scrolled(tab) == 0.0
    tab.finger_up(finger: 2)
    expect advice(tab) == ["Stamp!", "Hold to lift"]
    tab.cancel_touch()
    expect advice(tab, after: 400ms) == ready
  }
}

test "a pad counts for just as long as it's held, whatever other fingers do off the pads" {
  set_time_limit(300s)
  (width, height) = each((844, 390), (390, 844))
  var rng = random.new(width)
  tab = open_touch_screen(width, height)
  tab.set_frame_rate(20)
  tab.tap("Drop the coin")
  pads = tab.bounding_boxes(css(".pad"))
  for _ in 0..12 {
    (pad, lifted) = [(".pad.left", left_up), (".pad.right", right_up)][rng.below(2)]
    var points = List<(F64, F64)>()
    while points.size < 4 {
      spot = BoundingBox {
        x: F64(rng.below(width)),
        y: F64(rng.below(height)),
        width: 1.0,
        height: 1.0,
      }

      if not pads.any(box => box.overlaps(spot)) { points.push((spot.x, spot.y)) }
    }

    // Finger 1 is the player's. The others may come down, and slide, in a pause or in play.
    var steps: List<Text> = ["down 2", "slide 2"]
    if rng.below(2) == 0 { steps += ["down 3", "slide 3"] }
    if rng.below(2) == 0 { steps.push("up 2") }
    carry_on = rng.below(3)
    steps.insert(carry_on, "carry on")
    steps.insert(carry_on + 1 + rng.below(steps.size - carry_on), "hold")
    tab.press("escape")
    for step in steps {
      match step {
        "down 2" => touch(tab, points[0], 2)
        "slide 2" => slide(tab, points[1], 2)
        "down 3" => touch(tab, points[2], 3)
        "slide 3" => slide(tab, points[3], 3)
        "up 2" => tab.finger_up(finger: 2)
        "carry on" => tab.press("escape")
        else => touch(tab, middle(tab, css(pad)), 1)
      }
    }

    expect advice(tab, after: 250ms) == lifted
    tab.finger_up()
    expect advice(tab).find("Stamp!") == lifted.find("Let go to stamp")
    if steps.has("down 3") or not steps.has("up 2") { tab.cancel_touch() }
    tab.press("escape")
    for button in ["Give up", "Drop the coin"] { tab.press_in(button, "enter") }
  }
}

fn shows_result(tab: BrowserTab) -> Bool {
  tab.texts(css("#commentary")) == ["Right feet win! (Left 0, Right 3)"]
    and tab.texts(css("button")) == ["Rematch", "Replay crowd 12", "Change players"]
}

test "a finger that's on a pad as the match ends leaves the result up" {
  set_time_limit(300s)
  (pad, time) = (each(".pad.left", ".pad.right"), each(500ms, 1400ms))
  tab = open_touch_screen(768, 1024, opponent: "Tap dancer")
  tab.tap("Drop the coin")
  play_to_last_coin(tab)
  wait(1700ms)
  touch(tab, middle(tab, css(pad)), 1)
  wait(time)
  expect shows_result(tab)
  tab.finger_up()
  wait(1s)
  expect shows_result(tab)
}

test "a tap in the result's first half second does nothing, and a later one works" {
  set_time_limit(120s)
  tab = open_touch_screen(768, 1024, opponent: "Tap dancer")
  tab.tap("Drop the coin")
  play_to_last_coin(tab)
  wait_for_result(tab)
  wait(200ms)
  tab.tap("Rematch")
  wait(800ms)
  expect shows_result(tab)
  tab.tap("Replay crowd 12")
  expect tab.name_of(css("canvas")).ends_with("crowd 12")
  expect tab.texts(css("#commentary")) == ["Coin 1 (First to 3 wins)"]
}

// Each button's words, and which of them are chosen.
fn buttons(tab: BrowserTab) -> (List<Text>, List<Text>) {
  (tab.texts(css("button")), tab.texts(css(`button[aria-pressed="true"]`)))
}

// Goes round the first screen, play and a pause, by the keyboard.
fn go_to_screen_with(tab: BrowserTab, button: Str) {
  while not tab.is_visible(role(:button, button)) {
    match ["Drop the coin", "Give up"].first_where(name => tab.is_visible(name)) {
      some(name) if button != "Pause" or name != "Give up" => tab.press_in(name, "enter")
      else => tab.press("escape")
    }
  }
}

test "no button is pressed by a finger that came down before it appeared" {
  set_time_limit(300s)
  (earlier, later) = each(("Pause", "Give up"), ("Give up", "Pause"), ("Give up", "Drop the coin"))
  tab = open_touch_screen(390, 844)
  tab.set_frame_rate(10)
  go_to_screen_with(tab, later)
  for box in tab.bounding_boxes(css("button")) {
    go_to_screen_with(tab, earlier)
    touch(tab, (box.x + box.width / 2.0, box.y + box.height / 2.0), 1)
    go_to_screen_with(tab, later)
    before = buttons(tab)
    tab.finger_up()
    expect buttons(tab) == before
  }
}

test "the result takes no touch or click that begins in its first half second, but takes keys" {
  set_time_limit(300s)
  tab = open_touch_screen(844, 390, opponent: "Tap dancer")
  tab.tap("Drop the coin")
  play_to_last_coin(tab)
  wait_for_result(tab)
  for button in ["Rematch", "Replay crowd 12", "Change players"] {
    tab.tap(button)
    tab.click(button)
    expect shows_result(tab) and tab.is_focused("Rematch")
  }

  if each(true, false) {
    // These begin just inside the half second, and end well after it.
    wait(400ms)
    touch(tab, middle(tab, "Rematch"), 1)
    tab.hover("Change players")
    tab.pointer_down()
    wait(300ms)
    tab.pointer_up()
    tab.click(css("canvas"))
    tab.finger_up()
    expect shows_result(tab)
    tab.click("Rematch")
  } else {
    tab.press("enter")
  }

  expect tab.texts(css("#commentary")) == ["Coin 1 (First to 3 wins)"]
}

test "the guide says how long a match is, explains walking and the lid, and lists the shortcuts" {
  tab = open_tab("/")
  expect tab.has_text(css(".guide"), "The first to 3 coins wins")
  expect tab.has_text(css(".guide"), "walking takes both of you")
  expect tab.has_text(css(".guide"), "The lid bounces that coin into the nearer hat")
  expect tab.texts(css(".guide dt")) == ["Pause", "Mute"]
}

test "clicking and typing at random breaks nothing" {
  set_time_limit(120s)
  tab = open_tab("/")
  tab.set_frame_rate(2)
  tab.run_random_steps(60)
}

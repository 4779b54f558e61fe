// A pad counts for as long as a finger is on it, whatever other fingers do. test/mouse.mjs has the
// mouse.
import random
import test_tabs { BoundingBox, css, wait }
import ../speaker { Speaker }
import ../viewport { Viewport }
import ./helpers/devices { FakeSpeaker, FakeViewport }
import ./helpers/looking { scrolled }
import ./helpers/playing { advice, left_up, open_touch_screen, ready, right_up, start_match, tied }
import ./helpers/touching { middle, slide, tap_with_second_finger, touch }

with test_tabs, Speaker = FakeSpeaker {}, Viewport = FakeViewport {}

test "two fingers hold the two pads, and an interrupted touch lets go" {
  tab = start_match()
  tab.finger_down(css(".pad.left"), 9.0, 9.0, finger: 1)
  expect advice(tab) == left_up
  tab.finger_down(css(".pad.right"), 9.0, 9.0, finger: 2)
  expect advice(tab) == left_up
  tab.finger_up(finger: 1)
  expect advice(tab) == right_up
  tab.cancel_touch()
  expect advice(tab, after: 500ms) == ready
}

test "two fingers hold one pad until the last comes off, even if it has slid away" {
  tab = start_match()
  tab.finger_down(css(".pad.left"), 9.0, 9.0, finger: 1)
  expect advice(tab) == left_up
  tab.finger_down(css(".pad.left"), 60.0, 40.0, finger: 2)
  expect advice(tab) == left_up
  tab.finger_up(finger: 1)
  expect advice(tab) == left_up
  tab.finger_move(css("canvas"), 99.0, 99.0, finger: 2)
  expect advice(tab) == left_up
  tab.finger_up(finger: 2)
  expect advice(tab) == ["Stamp!", "Hold to lift"]
}

test "a finger ties with a key, and with another finger" {
  tab = start_match()
  tab.finger_down(css(".pad.right"), 9.0, 9.0, finger: 1)
  if each(true, false) {
    tab.key_down("a")
  } else {
    tab.finger_down(css(".pad.left"), 9.0, 9.0, finger: 2)
  }

  expect advice(tab) == tied
}

test "a finger that stays on its pad through a pause keeps its feet up, and stamps when it comes off" {
  set_time_limit(120s)
  (pad, lifted) = each((css(".pad.left"), left_up), (css(".pad.right"), right_up))
  by_touch = each(false, true)
  tab = start_match()
  tab.finger_down(pad, 9.0, 9.0)
  wait(200ms)
  if by_touch { tap_with_second_finger(tab, "Pause") } else { tab.press("escape") }
  wait(2s)
  if by_touch { tap_with_second_finger(tab, "Carry on") } else { tab.press("escape") }
  expect advice(tab) == lifted
  tab.finger_up()
  expect advice(tab).find("Stamp!") == lifted.find("Let go to stamp")
}

test "in a pause, a swipe scrolls the page unless it starts on a pad" {
  set_time_limit(120s)
  (place, is_scrolled) = each((".pad.left", false), ("canvas", true))
  tab = open_touch_screen(390, 664)
  tab.tap("Drop the coin")
  tab.press("escape")
  (x, y) = middle(tab, css(place))
  touch(tab, (x, y), 1)
  slide(tab, (x, y - 80.0), 1)
  wait(100ms)
  expect (scrolled(tab) > 0.0) == is_scrolled
}

test "a finger that slides on Pause, on the staircase or onto a pad doesn't block the other pad" {
  set_time_limit(120s)
  (width, height) = each((844, 390), (390, 844), (1024, 768))
  tab = open_touch_screen(width, height)
  tab.set_frame_rate(20)
  tab.tap("Drop the coin")
  wait(2s)
  beside_pad = (tab.bounding_box(css(".pad.right")).x - 8.0, middle(tab, css(".pad.right")).1)
  for (start, right, down) in [
    (middle(tab, "Pause"), 20.0, 0.0),
    (middle(tab, css("canvas")), 0.0, -60.0),
    (beside_pad, 40.0, 0.0),
  ] {
    touch(tab, start, 1)
    slide(tab, (start.0 + right, start.1 + down), 1)
    touch(tab, middle(tab, css(".pad.left")), 2)
    expect advice(tab) == left_up and scrolled(tab) == 0.0
    tab.finger_up(finger: 2)
    expect advice(tab) == ["Stamp!", "Hold to lift"]
    tab.cancel_touch()
    expect advice(tab, after: 400ms) == ready
  }
}

test "a pad counts for just as long as it's held, whatever other fingers do off the pads" {
  set_time_limit(300s)
  (width, height) = each((844, 390), (390, 844))
  var rng = random.new(width)
  tab = open_touch_screen(width, height)
  tab.set_frame_rate(20)
  tab.tap("Drop the coin")
  pads = tab.bounding_boxes(css(".pad"))
  for _ in 0..12 {
    (pad, lifted) = [(".pad.left", left_up), (".pad.right", right_up)][rng.below(2)]
    var points = List<(F64, F64)>()
    while points.size < 4 {
      spot = BoundingBox {
        x: F64(rng.below(width)),
        y: F64(rng.below(height)),
        width: 1.0,
        height: 1.0,
      }

      if not pads.any(box => box.overlaps(spot)) { points.push((spot.x, spot.y)) }
    }

    // Finger 1 is the player's. The others may come down, and slide, in a pause or in play.
    var steps: List<Text> = ["down 2", "slide 2"]
    if rng.below(2) == 0 { steps += ["down 3", "slide 3"] }
    if rng.below(2) == 0 { steps.push("up 2") }
    carry_on = rng.below(3)
    steps.insert(carry_on, "carry on")
    steps.insert(carry_on + 1 + rng.below(steps.size - carry_on), "hold")
    tab.press("escape")
    for step in steps {
      match step {
        "down 2" => touch(tab, points[0], 2)
        "slide 2" => slide(tab, points[1], 2)
        "down 3" => touch(tab, points[2], 3)
        "slide 3" => slide(tab, points[3], 3)
        "up 2" => tab.finger_up(finger: 2)
        "carry on" => tab.press("escape")
        else => touch(tab, middle(tab, css(pad)), 1)
      }
    }

    expect advice(tab, after: 250ms) == lifted
    tab.finger_up()
    expect advice(tab).find("Stamp!") == lifted.find("Let go to stamp")
    if steps.has("down 3") or not steps.has("up 2") { tab.cancel_touch() }
    tab.press("escape")
    for button in ["Give up", "Drop the coin"] { tab.press_in(button, "enter") }
  }
}

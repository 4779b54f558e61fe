// Whether each screen fits its window, at any size.
import random
import test_tabs { BoundingBox, BrowserTab, css, open_tab, wait }
import ../rules/side { Side }
import ../speaker { Speaker }
import ../viewport { Viewport }
import ./helpers/devices { FakeSpeaker, FakeViewport }
import ./helpers/looking { is_inside, is_match_in_view, whole_window }
import ./helpers/playing { advice, open_touch_screen, start_match, tied }
import ./helpers/results { play_to_last_coin, wait_for_result }

with test_tabs, Speaker = FakeSpeaker {}, Viewport = FakeViewport {}

// The picture keeps its shape inside the canvas's box.
fn staircase_width(tab: BrowserTab) -> F64 {
  box = tab.bounding_box(css("canvas"))
  min(box.width, box.height * 416.0 / 264.0)
}

fn has_room_to_play(tab: BrowserTab, width: Int, height: Int) -> Bool {
  is_match_in_view(tab, width, height)
    and staircase_width(tab) >= 210.0
    and not tab.overflows_horizontally(css(".pad"))
    and Side.all.all(side => {
      pad = tab.bounding_box(css(".pad.{side.name}"))
      min(pad.width, pad.height) >= 44.0
        and tab.bounding_boxes(css(".pad.{side.name} *")).all(part => is_inside(part, pad))
    })
}

fn has_buttons_in_view(tab: BrowserTab, width: Int, height: Int) -> Bool {
  boxes = tab.bounding_boxes(css("canvas, .pad, button, input"))
  for i, box in boxes {
    if not is_inside(box, whole_window(width, height))
        or boxes[..i].any(other => other.overlaps(box)) {
      return false
    }
  }

  true
}

// These are around the sizes where a layout runs out of room, with some more drawn at random.
fn window_sizes() -> List<(Int, Int)> {
  var rng = random.new(1), sizes = List<(Int, Int)>()
  for width in [320, 321, 400, 481, 540, 541] {
    for height in [320, 400, 480, 481] { sizes.push((width, height)) }
  }

  for most in [250, 1200] {
    for _ in 0..8 { sizes.push((320 + rng.below(most), 320 + rng.below(most))) }
  }

  sizes
}

fn whole_pixels(box: BoundingBox) -> List<F64> {
  [box.x, box.y, box.width, box.height].map(length => length.floor())
}

test "a laptop, an upright phone and a phone on its side each keep their own layout" {
  set_time_limit(120s)
  tab = open_touch_screen(1280, 800)
  tab.tap("Drop the coin")
  for (width, height, canvas, pad) in [
    (1280, 800, [88.0, 0.0, 1103.0, 699.0], [88.0, 709.0, 493.0, 80.0]),
    (390, 844, [0.0, 0.0, 390.0, 247.0], [10.0, 257.0, 147.0, 252.0]),
    (844, 390, [152.0, 0.0, 538.0, 341.0], [6.0, 6.0, 122.0, 377.0]),
    (568, 320, [90.0, 0.0, 386.0, 245.0], [6.0, 6.0, 82.0, 281.0]),

    // Each pair of these is on either side of a line between two layouts.
    (601, 600, [0.0, 0.0, 601.0, 381.0], [0.0, 391.0, 242.0, 80.0]),
    (600, 600, [41.0, 0.0, 516.0, 327.0], [51.0, 337.0, 210.0, 252.0]),
    (700, 481, [49.0, 0.0, 600.0, 380.0], [49.0, 390.0, 242.0, 80.0]),
    (700, 480, [112.0, 0.0, 476.0, 302.0], [6.0, 6.0, 101.0, 338.0]),
    (400, 481, [35.0, 0.0, 329.0, 208.0], [45.0, 218.0, 116.0, 252.0]),
    (400, 480, [0.0, 0.0, 400.0, 253.0], [4.0, 257.0, 158.0, 218.0]),
    (541, 400, [86.0, 0.0, 367.0, 233.0], [6.0, 6.0, 78.0, 269.0]),
    (540, 400, [49.0, 0.0, 441.0, 279.0], [4.0, 283.0, 228.0, 112.0]),
    (507, 300, [81.0, 0.0, 344.0, 218.0], [6.0, 6.0, 73.0, 254.0]),
    (506, 300, [111.0, 0.0, 283.0, 179.0], [4.0, 183.0, 211.0, 112.0]),
  ] {
    tab.resize(width, height)
    expect whole_pixels(tab.bounding_box(css("canvas"))) == canvas
    expect whole_pixels(tab.bounding_box(css(".pad.left"))) == pad
  }
}

test "the staircase and both pads fit on the screen together" {
  (width, height) = each((360, 640), (844, 390), (1366, 650))
  tab = start_match()
  tab.resize(width, height)
  expect not tab.overflows_horizontally(css("html, main"))
  for box in tab.bounding_boxes(css("canvas, .pad")) {
    expect box.y >= 0.0 and box.y + box.height <= F64(height) and box.width >= 100.0
  }
}

test "a pause leaves the pads in their places, and all is in view with nothing covered" {
  set_time_limit(120s)
  (width, height) = each((568, 320), (360, 640), (844, 390), (1366, 650), (320, 568), (700, 500))
  tab = start_match()
  tab.resize(width, height)
  pads = tab.bounding_boxes(css(".pad"))
  tab.click("Pause")
  expect tab.bounding_boxes(css(".pad")) == pads
  expect not tab.overflows_horizontally(css("html, button"))
  expect tab.texts(css("button")) == ["Carry on", "Give up"]
  expect has_buttons_in_view(tab, width, height)
}

test "a small, squarish window has room for the staircase, the pads and the buttons" {
  set_time_limit(120s)
  tab = start_match()
  for key in ["a", "l"] { tab.key_down(key) }
  expect advice(tab) == tied
  for (width, height) in [(320, 320), (360, 340), (360, 360), (360, 380), (412, 430)] {
    tab.resize(width, height)
    for button in ["Pause", "Carry on"] {
      expect has_room_to_play(tab, width, height) and has_buttons_in_view(tab, width, height)
      tab.click(button)
    }
  }
}

test "any window from 320x320 up has room to play, whatever the pads say" {
  set_time_limit(300s)
  (opponent, keys, time, words) =
    each(("Friend", "a l", 200ms, "A tie! Press again"), ("Commuter", "a", 1400ms, "Helpless!"))

  tab = start_match(opponent: opponent)
  for key in keys.split(' ') { tab.key_down(key) }
  expect advice(tab, after: time)[0] == words
  if opponent == "Friend" { tab.press("escape") }
  cramped = window_sizes().filter(((width, height)) => {
    tab.resize(width, height)
    not (has_room_to_play(tab, width, height) and has_buttons_in_view(tab, width, height))
  })

  expect cramped == [] and tab.texts(css(".advice"))[0] == words
}

test "any window from 320x320 up shows all the buttons of the first and result screens" {
  set_time_limit(300s)
  tab = open_touch_screen(320, 320, opponent: "Tap dancer")
  if each(false, true) {
    tab.tap("Drop the coin")
    play_to_last_coin(tab)
    wait_for_result(tab)
  }

  cramped = window_sizes().filter(((width, height)) => {
    tab.resize(width, height)
    not has_buttons_in_view(tab, width, height)
  })

  expect cramped == []
}

test "the staircase, the choices and Drop the coin are in view on the first screen, at any size" {
  set_time_limit(120s)
  tab = open_tab("/")
  var cut_off = List<(Int, Int)>()
  for long in [568, 640, 740, 844, 1366] {
    for short in [320, 360, 390, 500, 650] {
      for (width, height) in [(long, short), (short, long)] {
        tab.resize(width, height)
        boxes = tab.bounding_boxes(css("canvas, button, input"))
        if not boxes.all(box => is_inside(box, whole_window(width, height))) {
          cut_off.push((width, height))
        }

        expect boxes[0].height >= 160.0
      }
    }
  }

  expect cut_off == []
}

test "Walking, Standing and Drop the coin are in view on a small phone, and in a tiny window" {
  set_time_limit(120s)
  tab = open_tab("/")
  for (width, height) in [(568, 320), (320, 320), (360, 200), (480, 200)] {
    tab.resize(width, height)
    expect not tab.overflows_horizontally(css("html, button"))
    for button in ["Walking", "Standing", "Drop the coin"] {
      expect is_inside(tab.bounding_box(button), whole_window(width, height))
    }
  }
}

test "the line under the title's staircase has letters twice as large on a small phone" {
  set_time_limit(120s)
  (width, height, is_large) = each((568, 320, true), (1366, 650, false))
  tab = open_tab("/")
  tab.resize(width, height)
  wait(100ms)

  // Only the large letters reach up to this line. The picture is centered in the canvas's box.
  box = tab.bounding_box(css("canvas"))
  y = 252.0 * box.height / 264.0
  line = List.filled_by(20, x => tab.color_at(css("canvas"), box.width / 2.0 + F64(x), y))
  expect line.any(seen => seen.r > 200) == is_large
}

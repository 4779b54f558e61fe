// What the page's canvas shows. art/ has the tests of the pictures themselves.
import test_tabs { BrowserTab, TestColor, css, wait }
import ../art/color { Color }
import ../art/pixels
import ../art/scene
import ../play { two_people }
import ../rules/side { Both }
import ../speaker { Speaker }
import ../viewport { Viewport }
import ./helpers/devices { FakeSpeaker, FakeViewport }
import ./helpers/looking { blue, coins_in_hats, dusk, gold, pixel, red }
import ./helpers/playing { advice, start_match, tied }
import ./helpers/results { click_on_result, play_to_last_coin, wait_for_result }

with test_tabs, Speaker = FakeSpeaker {}, Viewport = FakeViewport {}

test "the canvas shows the coin, and a left shoe leaving the first step" {
  tab = start_match(gait: "Standing")
  wait(100ms)
  expect pixel(tab, 207, 95) == gold
  expect pixel(tab, 237, 158) == red and pixel(tab, 179, 158) == blue
  tab.key_down("a")
  wait(200ms)
  expect pixel(tab, 237, 158) != red and pixel(tab, 237, 142) == red
  expect pixel(tab, 179, 158) == blue
}

test "the canvas has the picture that the other tests read, in all eight colors" {
  set_time_limit(120s)
  tab = start_match()
  tab.press("escape")
  wait(100ms)
  picture = scene.draw(two_people(12, :walking), :paused)
  for color in Color.all {
    // These are the blocks whose last pixel is on the screen, with nothing in front of it.
    var corners = List<(Int, Int)>()
    for block in picture.blocks.filter(block => block.color == color) {
      (x, y) = (block.x + block.width - 1, block.y + block.height - 1)
      if x < 416 and y < 264 and pixels.color_at(picture, x, y) == color { corners.push((x, y)) }
    }

    for sample in 0..8 {
      (x, y) = corners[sample * (corners.size - 1) / 7]
      seen = pixel(tab, x, y)
      expect "#{seen.r.hex(2)}{seen.g.hex(2)}{seen.b.hex(2)}" == color.css and seen.a == 255
    }
  }
}

test "after a tie, the canvas shows both of a commuter's shoes on the step" {
  tab = start_match()
  tab.key_down("a")
  tab.key_down("l")
  expect advice(tab, after: 500ms) == tied
  expect pixel(tab, 237, 158) == red and pixel(tab, 257, 158) == blue
}

// Whether the shadow of a shoe that's this far right of the center line is on the first step.
fn has_shadow_at(tab: BrowserTab, place: Int) -> Bool {
  [-12, -11, 10, 11].map(x => pixel(tab, 208 + place + x, 163) == dusk)
    == [false, true, true, false]
}

test "a pause stops a shoe in mid-swing, and it then goes on" {
  set_time_limit(120s)
  tab = start_match()
  tab.key_down("a")
  wait(300ms)
  tab.press("escape")
  wait(50ms)
  place =
    [112, 113, 114].first_where(x => has_shadow_at(tab, x)) else panic("the shoe isn't halfway")
  trolley = List.filled_by(24, x => pixel(tab, 356 + x, 201))
  wait(2s)
  expect has_shadow_at(tab, place) and List.filled_by(24, x => pixel(tab, 356 + x, 201)) == trolley
  tab.press("escape")
  wait(400ms)
  tab.key_up("a")
  wait(400ms)
  expect [-158, -122, -57, -21, 21, 57, 104, 158].all(x => has_shadow_at(tab, x))
  expect List.filled_by(24, x => pixel(tab, 356 + x, 201)) != trolley
}

test "the hats show a win by three coins to one, and are empty again in the rematch" {
  set_time_limit(300s)
  tab = start_match(gait: "Standing")
  tab.resize(568, 320)
  tab.set_frame_rate(10)

  // Each coin gets one stamp, as it lies on the first step.
  for number, key in ["l", "a", "l", "a"] {
    while not tab.has_text(css("#commentary"), "Coin {number + 1}") { wait(200ms) }
    wait(2100ms)
    tab.key_down(key)
    wait(600ms)
    tab.key_up(key)
    wait(20s)
  }

  wait_for_result(tab)
  expect tab.texts(css("#commentary")) == ["Right feet win! (Left 1, Right 3)"]
  expect coins_in_hats(tab) == [1, 3]
  click_on_result(tab, "Rematch")
  wait(23s)
  expect pixel(tab, 82, 217) == red and coins_in_hats(tab) == [0, 0]
  expect tab.name_of(css("canvas")).contains("standing crowd")
}

// The tips of the scoreboard's two bars, in each frame of the result's first two seconds. A tip is
// dusk while that side's feet are up. art/scene.tests compares whole pictures.
fn bars_on_result(is_a_held: Bool) -> List<Both<TestColor>> {
  tab = start_match(opponent: "Tap dancer")
  tab.resize(568, 320)
  play_to_last_coin(tab)
  wait_for_result(tab)
  if is_a_held { tab.key_down("a") }
  frames = List.filled_by(20, _ => {
    wait(100ms)
    Both { left: pixel(tab, 157, 7), right: pixel(tab, 258, 7) }
  })

  tab.close()
  frames
}

test "on the result, the winner dances on, and A changes nothing" {
  set_time_limit(300s)
  frames = bars_on_result(false)
  expect frames.all(tips => tips.left == red)
  expect frames.any(tips => tips.right == blue) and frames.any(tips => tips.right == dusk)
  expect bars_on_result(true) == frames
}

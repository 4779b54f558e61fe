// The lid, as the page announces, shows and sounds it.
import test_tabs { BrowserTab, TestColor, css, wait }
import ../speaker { Speaker }
import ../viewport { Viewport }
import ./helpers/devices { FakeSpeaker, FakeViewport }
import ./helpers/looking { coins_in_hats, dusk, pixel, tan }
import ./helpers/playing { start_match }

with test_tabs, Speaker = FakeSpeaker {}, Viewport = FakeViewport {}

// Waits for the next thing that a screen reader is told.
fn next_announcement(tab: BrowserTab) -> Text {
  var said = tab.texts(css("#commentary"))[0]
  loop {
    // Nothing is said while the coin is among the feet, and then what's said lasts two seconds.
    wait(if said == "" { 1s } else { 100ms })
    now = tab.texts(css("#commentary"))[0]
    if now != said and now != "" { return now }
    said = now
  }
}

// This is for when the camera is at the bottom of the stairs. The grating's edge is dusk.
fn drain_color(tab: BrowserTab) -> TestColor { pixel(tab, 208, 244) }

test "the coin after a drained one is announced with a lid, and clangs off it into a hat" {
  set_time_limit(300s)
  tab = start_match(gait: "Standing", crowd: "2")
  tab.resize(568, 320)
  tab.set_frame_rate(10)
  expect next_announcement(tab) == "Down the drain (Left 0, Right 0)" and drain_color(tab) == dusk
  expect next_announcement(tab) == "Coin 2, lid on (First to 3 wins)"
  wait(2100ms)
  tab.key_down("a")
  wait(600ms)
  tab.key_up("a")

  // The clang is in slow motion, which halves its pitches.
  wait(20s)
  expect drain_color(tab) == tan and not Speaker.pitches.has(323.5)
  expect next_announcement(tab) == "Right takes it! (Left 0, Right 1)"
  expect Speaker.pitches.count(pitch => pitch == 323.5) == 1
  wait(500ms)
  expect coins_in_hats(tab) == [0, 1] and drain_color(tab) == tan
  expect next_announcement(tab) == "Coin 3 (First to 3 wins)"
  expect next_announcement(tab) == "Down the drain (Left 0, Right 1)" and drain_color(tab) == dusk
  expect next_announcement(tab) == "Coin 4, lid on (First to 3 wins)"
}

test "giving up with the lid on leaves the next match's drain open" {
  set_time_limit(300s)
  tab = start_match()
  tab.resize(568, 320)
  tab.set_frame_rate(10)
  expect next_announcement(tab) == "Down the drain (Left 0, Right 0)"
  expect next_announcement(tab) == "Coin 2, lid on (First to 3 wins)"
  for button in ["Pause", "Give up", "Drop the coin"] { tab.click(button) }
  expect tab.texts(css("#commentary")) == ["Coin 1 (First to 3 wins)"]
  expect next_announcement(tab) == "Down the drain (Left 0, Right 0)" and drain_color(tab) == dusk
}

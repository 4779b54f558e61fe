// What the page plays, and muting it.
import test_tabs { open_tab, wait }
import ../speaker { Speaker }
import ../viewport { Viewport }
import ./helpers/devices { FakeSpeaker, FakeViewport }
import ./helpers/playing { start_match }

with test_tabs, Speaker = FakeSpeaker {}, Viewport = FakeViewport {}

test "the button and the M key both mute, and the choice outlasts a reload" {
  tab = start_match()
  expect tab.attribute("Mute", "aria-pressed") == "false"
  tab.click("Mute")
  tab.reload()
  tab.click("Drop the coin")
  expect tab.attribute("Mute", "aria-pressed") == "true"
  tab.key_down("m")
  tab.key_repeat("m")
  expect tab.attribute("Mute", "aria-pressed") == "false"
}

test "the title is silent, and a lift and a stamp are heard until the sound is muted" {
  tab = open_tab("/")
  wait(3s)
  tab.click("Drop the coin")
  tab.press("a")
  wait(500ms)
  expect Speaker.pitches == [262.0, 131.0]
  tab.click("Mute")
  tab.press("l")
  wait(2s)
  expect Speaker.pitches == [262.0, 131.0]
}

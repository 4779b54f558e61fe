// The page as a whole. page_tests/ has the rest of its tests, with a file for each subject.
import test_tabs { css, open_tab, wait }
import ./page_tests/helpers/devices { FakeSpeaker, FakeViewport }
import ./page_tests/helpers/playing { start_match }
import ./speaker { Speaker }
import ./viewport { Viewport }

with test_tabs, Speaker = FakeSpeaker {}, Viewport = FakeViewport {}

test "the README's first match goes as it says" {
  set_time_limit(120s)
  tab = start_match(gait: "Standing", crowd: "1")
  wait(2200ms)
  tab.key_down("a")
  wait(500ms)
  tab.key_up("a")
  tab.set_frame_rate(10)
  wait(22s)
  expect tab.texts(css("#commentary")) == ["Left takes it! (Left 1, Right 0)"]
}

test "the guide says how long a match is, explains walking and the lid, and lists the shortcuts" {
  tab = open_tab("/")
  expect tab.has_text(css(".guide"), "The first to 3 coins wins")
  expect tab.has_text(css(".guide"), "walking takes both of you")
  expect tab.has_text(css(".guide"), "The lid bounces that coin into the nearer hat")
  expect tab.texts(css(".guide dt")) == ["Pause", "Mute"]
}

test "clicking and typing at random breaks nothing" {
  set_time_limit(120s)
  tab = open_tab("/")
  tab.set_frame_rate(2)
  tab.run_random_steps(60)
}

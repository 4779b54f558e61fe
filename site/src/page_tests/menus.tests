// The choices on the first screen and the result, and what they start.
import test_tabs { BrowserTab, css, open_tab, wait }
import ../controls { Controls }
import ../play { Play }
import ../rules/crowd { Seed }
import ../rules/side { Both }
import ../speaker { Speaker }
import ../viewport { Viewport }
import ./helpers/devices { FakeSpeaker, FakeViewport }
import ./helpers/playing { advice, ready, start_match }
import ./helpers/results { click_on_result, play_to_last_coin, wait_for_result }

with test_tabs, Speaker = FakeSpeaker {}, Viewport = FakeViewport {}

// Checks that this is the one gait that's chosen, and that the canvas has such a crowd.
fn expect_chosen(tab: BrowserTab, gait: Str) {
  expect tab.texts(css(`[aria-label="The crowd"] [aria-pressed="true"]`)) == [gait]
  expect tab.name_of(css("canvas")).contains("{gait.lower_ascii()} crowd")
}

// The number of the crowd that's on the canvas.
fn shown_crowd(tab: BrowserTab) -> Seed {
  last_word = tab.name_of(css("canvas")).cut_last(' ').1?.to_int() else panic("it has no number")
  Seed.of(last_word) else panic("there's no such crowd")
}

test "a match needs a crowd from 1 to 9999" {
  tab = open_tab("/")
  tab.type("Crowd 1–9999", each("", "0", "10000", "all"))
  expect tab.is_disabled("Drop the coin")
  tab.type("Crowd 1–9999", "9999")
  tab.press("enter")
  expect advice(tab) == ready
}

test "Walking is chosen at first, and the demonstration follows the choice" {
  tab = open_tab("/")
  expect_chosen(tab, "Walking")
  for gait in ["Standing", "Walking"] {
    tab.click(gait)
    expect_chosen(tab, gait)
  }
}

test "choosing a gait again keeps the demonstration, and a reload forgets the choices" {
  tab = open_tab("/")
  for choice in ["Commuter", "Standing"] { tab.click(choice) }
  expect tab.texts(css(`[aria-pressed="true"]`)) == ["Commuter", "Standing"]
  crowd = shown_crowd(tab)
  tab.click("Standing")
  expect shown_crowd(tab) == crowd
  tab.reload()
  expect tab.texts(css(`[aria-pressed="true"]`)) == ["Friend", "Walking"]
}

// How long the demonstration's match takes, when two Commuters play this crowd.
fn demonstration_time(crowd: Seed) -> Duration {
  var play = Play(crowd, :walking, Both { left: :commuter, right: :commuter })
  var controls = Controls(), frames = 0
  while not play.game.is_over() {
    _ = play.advance(100.0, edit controls)
    frames += 1
  }

  100ms * frames
}

test "when the demonstration ends, another starts, with no result and no announcement" {
  set_time_limit(120s)
  tab = open_tab("/")
  tab.set_frame_rate(10)
  crowd = shown_crowd(tab)
  always(
    () => tab.is_visible("Drop the coin")
      and not tab.is_visible("Rematch")
      and tab.texts(css("#commentary")) == [""],
    () => {
      wait(demonstration_time(crowd) - 1s)
      expect shown_crowd(tab) == crowd
      wait(2s)
      expect shown_crowd(tab) != crowd
    },
  )
}

test "the computer's feet ignore the keyboard, and giving up keeps the choices" {
  tab = start_match(opponent: "Tourist")
  expect tab.texts(css(".pad strong")) == ["Left feet", "Tourist"]
  tab.key_down("l")
  expect advice(tab) == ["Hold to lift", "The computer"]
  tab.click("Pause")
  tab.click("Give up")
  expect tab.value("Crowd 1–9999") == "12" and tab.attribute("Tourist", "aria-pressed") == "true"
}

test "the computer beats someone who does nothing, and a replay starts from nil" {
  set_time_limit(120s)
  tab = start_match(opponent: "Tap dancer")
  tab.set_frame_rate(10)
  wait_for_result(tab, at_most: 90s)
  expect tab.texts(css("#commentary")) == ["Right feet win! (Left 0, Right 3)"]
  tab.press("escape")
  (button, is_same_crowd) = each(("Replay crowd 12", true), ("Rematch", false))
  click_on_result(tab, button)
  expect tab.name_of(css("canvas")).ends_with("crowd 12") == is_same_crowd
  expect advice(tab) == ["Hold to lift", "The computer"]
  expect tab.texts(css("#commentary")) == ["Coin 1 (First to 3 wins)"]
}

test "Rematch, Replay and Change players keep the choice of walking or standing" {
  set_time_limit(120s)
  gait = each("Walking", "Standing")
  tab = start_match(opponent: "Tap dancer", gait: gait)
  tab.set_frame_rate(10)
  for button in ["Rematch", "Replay", "Change players"] {
    wait_for_result(tab, at_most: 200s)
    click_on_result(tab, css("button", showing: button))
    expect tab.name_of(css("canvas")).contains("{gait.lower_ascii()} crowd")
  }

  expect_chosen(tab, gait)
}

test "giving up a rematch leaves its crowd in the box, and keeps the other choices" {
  set_time_limit(120s)
  tab = start_match(opponent: "Tap dancer")
  play_to_last_coin(tab)
  wait_for_result(tab)
  click_on_result(tab, "Rematch")
  crowd = shown_crowd(tab)
  tab.press("escape")
  tab.click("Give up")
  expect crowd != 12 and tab.value("Crowd 1–9999") == "{crowd}"
  expect tab.texts(css(`[aria-pressed="true"]`)) == ["Tap dancer", "Walking"]
}

import test_tabs { css, open_tab, wait }

test "the browser's own audio takes a match's notes without complaint" with test_tabs {
  tab = open_tab("/")
  tab.set_frame_rate(10)
  tab.click("Drop the coin")
  tab.key_down("a")
  wait(2s)
  expect tab.texts(css(".advice")) == ["Helpless!", "Hold to lift"]
  expect tab.browser_messages().is_empty()
}

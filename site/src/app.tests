import test_tabs { TestColor, css, open_tab, wait }

test "the coin waits on the top landing" with test_tabs {
  tab = open_tab("/")
  wait(200ms)
  expect tab.color_at(css("canvas"), 3.0 * 207.5, 3.0 * 102.5)
    == TestColor { r: 255, g: 210, b: 60, a: 255 }
}

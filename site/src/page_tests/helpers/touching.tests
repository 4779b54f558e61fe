// Helpers that put fingers on the page.
import test_tabs { BrowserTab, css }
import ./looking { scrolled }

pub fn middle(tab: BrowserTab, target: Str) -> (F64, F64) {
  box = tab.bounding_box(target)
  (box.x + box.width / 2.0, box.y + box.height / 2.0)
}

// These take a point of the window, however the page is scrolled.
pub fn touch(tab: BrowserTab, point: (F64, F64), finger: Int) {
  tab.finger_down(css("main"), point.0, point.1 + scrolled(tab), finger: finger)
}

pub fn slide(tab: BrowserTab, point: (F64, F64), finger: Int) {
  tab.finger_move(css("main"), point.0, point.1 + scrolled(tab), finger: finger)
}

pub fn tap_with_second_finger(tab: BrowserTab, button: Str) {
  tab.finger_down(button, 9.0, 9.0, finger: 2)
  tab.finger_up(finger: 2)
}

// Helpers that read the page's canvas, and measure what's in the window.
import test_tabs { BoundingBox, BrowserTab, TestColor, css }
import ../../art/picture { screen_width }

pub const dusk = TestColor { r: 58, g: 51, b: 88, a: 255 }
pub const red = TestColor { r: 245, g: 72, b: 79, a: 255 }
pub const blue = TestColor { r: 51, g: 189, b: 240, a: 255 }
pub const tan = TestColor { r: 185, g: 121, b: 77, a: 255 }
pub const gold = TestColor { r: 255, g: 210, b: 60, a: 255 }

pub fn pixel(tab: BrowserTab, x: Int, y: Int) -> TestColor {
  scale = tab.bounding_box(css("canvas")).width / F64(screen_width)
  tab.color_at(css("canvas"), (F64(x) + 0.5) * scale, (F64(y) + 0.5) * scale)
}

// Counts the places in each hat that show gold, once the camera is at the bottom of the stairs.
pub fn coins_in_hats(tab: BrowserTab) -> List<Int> {
  // Confetti may cover a part of a coin.
  [132, 284].map(
    hat => [-15, 0, 15].count(x => [-2, 2].any(off => pixel(tab, hat + x + off, 217 + off) == gold))
  )
}

pub fn whole_window(width: Int, height: Int) -> BoundingBox {
  BoundingBox { x: 0.0, y: 0.0, width: F64(width), height: F64(height) }
}

pub fn is_inside(inner: BoundingBox, outer: BoundingBox) -> Bool {
  0.0 <= inner.x - outer.x <= outer.width - inner.width
    and 0.0 <= inner.y - outer.y <= outer.height - inner.height
}

pub fn is_match_in_view(tab: BrowserTab, width: Int, height: Int) -> Bool {
  boxes = tab.bounding_boxes(css("canvas, .pad"))
  boxes.size == 3 and boxes.all(box => is_inside(box, whole_window(width, height)))
}

pub fn scrolled(tab: BrowserTab) -> F64 { -tab.bounding_box(css("main")).y }

// One frame, as a list of colored blocks on whole pixels. Nothing is blended or smoothed, so the
// canvas never shows a ninth color, and a test can read a frame without a browser.
import ./color { Color }
import ./sprite { Sprite }

pub const screen_width = 416
pub const screen_height = 264
pub const middle = screen_width / 2

pub data Block { x: Int, y: Int, width: Int, height: Int, color: Color }

// Whatever is drawn is moved up by `scroll`.
pub data Picture { blocks: List<Block> = [], scroll: Int = 0 }

// Whether any of the band from `top` to `bottom` is on the screen.
pub fn Picture.shows(self, top: Int, bottom: Int) -> Bool {
  bottom > @scroll and top < @scroll + screen_height
}

pub fn Picture.fill(edit self, x: Int, y: Int, width: Int, height: Int, color: Color) {
  if width <= 0 or height <= 0 or not @shows(y, y + height) { return }
  @blocks.push(Block { x, y: y - @scroll, width, height, color })
}

// A block with a line of ink just inside its edge.
pub fn Picture.panel(edit self, x: Int, y: Int, width: Int, height: Int, color: Color) {
  @fill(x, y, width, height, :ink)
  @fill(x + 1, y + 1, width - 2, height - 2, color)
}

pub fn Picture.oval(edit self, x: Int, y: Int, half_width: Int, half_height: Int, color: Color) {
  for line in -half_height..half_height {
    along = (F64(line) + 0.5) / F64(half_height)
    reach = (F64(half_width) * (1.0 - along * along).sqrt()).round().to_int_clamped(0, half_width)
    @fill(x - reach, y + line, 2 * reach, 1, color)
  }
}

// Draws a sprite with the middle of its bottom edge at `x` and `y`.
pub fn Picture.stand(
  edit self,
  sprite: Sprite,
  x: Int,
  y: Int,
  tint: Color = :cream,
  is_flipped: Bool = false,
) {
  left = x - sprite.width / 2
  for run in sprite.runs {
    offset = if is_flipped { sprite.width - run.x - run.width } else { run.x }
    @fill(left + offset, y - sprite.height + run.y, run.width, 1, run.color else tint)
  }
}

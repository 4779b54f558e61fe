// The scenery: the platform at the top, and the stairs.
import ../rules/side { Side }
import ../rules/stairs { concourse, drain_edge, pixel, wall }
import ./color
import ./font
import ./layout { ground, screen_x, step_pixels }
import ./picture { Picture, middle, screen_width }

// How far a tread reaches behind and in front of the line that shoes stand on.
pub const tread_back = 10
pub const tread_front = 4

const riser_height = step_pixels - tread_back - tread_front

pub fn draw_stairs(edit picture: Picture) {
  for step in 0..concourse {
    if picture.shows(ground(step) - tread_back, ground(step + 1)) { draw_step(edit picture, step) }
  }

  if picture.shows(0, ground(0)) { draw_platform(edit picture) }
}

// A tread, and the riser below it.
fn draw_step(edit picture: Picture, step: Int) {
  edge = ground(step) + tread_front
  picture.fill(0, ground(step) - tread_back, screen_width, tread_back + tread_front, :stone)
  picture.fill(0, edge, screen_width, riser_height, :dusk)
  picture.fill(0, edge, screen_width, 1, :cream)
  picture.fill(0, edge + 1, screen_width, 2, :stone)
  picture.fill(0, edge + 3, screen_width, 3, :ink)
  for x in (step % 2) * 26..screen_width by 52 {
    picture.fill(x, edge + 6, 1, riser_height - 6, :ink)
  }

  // The safety strip shows whose hat is below, and has a gap above the drain.
  for side in Side.all {
    for x in drain_edge + 4 * pixel..wall by 12 * pixel {
      picture.fill(screen_x(side.sign * x) - 4, edge + 1, 8, 2, color.of_side(side))
    }
  }
}

// The walls are drawn after the crowd, so that a knee that sticks out goes behind them.
pub fn draw_walls(edit picture: Picture) {
  top = ground(0) - 26
  height = ground(concourse) + 50 - top
  thickness = screen_x(-wall)
  for left in [0, screen_width - thickness] {
    picture.panel(left, top, thickness, height, :dusk)
    for y in top + 14..top + height by step_pixels / 2 {
      picture.fill(left, y, thickness, 1, :ink)
      picture.panel(left + 3, y + 11, 14, 6, :stone)
    }

    picture.panel(left + 6, top, 8, height, :tan)
    picture.fill(left + 8, top, 1, height, :cream)
    picture.oval(left + 10, top - 2, 7, 7, :ink)
    picture.oval(left + 10, top - 2, 6, 6, :tan)
    picture.fill(left + 7, top - 6, 3, 2, :cream)
  }
}

// A train has just pulled in, and the coin has fallen out of its open doors.
fn draw_platform(edit picture: Picture) {
  floor = ground(0) - tread_back
  picture.fill(0, 0, screen_width, floor, :ink)
  picture.fill(0, 24, screen_width, 5, :dusk)
  picture.fill(0, 30, screen_width, floor - 34, :cream)
  picture.fill(0, 73, screen_width, 5, :tan)
  picture.fill(0, 80, screen_width, floor - 84, :stone)
  for i, x in [8, 62, 116, 254, 308, 362] { draw_window(edit picture, x, i) }

  picture.panel(middle - 38, 33, 76, floor - 35, :stone)
  picture.fill(middle - 24, 34, 48, floor - 34, :ink)
  for x in [middle - 35, middle + 27] { picture.panel(x, 42, 8, 24, :dusk) }
  for x in [middle - 112, middle + 112] {
    font.write(edit picture, "Mind the gap", x, floor + 4, :cream)
  }
}

fn draw_window(edit picture: Picture, x: Int, number: Int) {
  picture.panel(x, 39, 46, 29, :tan)
  for seat in 0..3 {
    head_x = x + 9 + seat * 14
    head_y = 51 + (number * 2 + seat * 3) % 5
    picture.oval(head_x, head_y, 4, 5, :ink)
    picture.fill(head_x - 6, head_y + 5, 12, 62 - head_y, :ink)
    if (number + seat) % 3 == 0 { picture.fill(head_x - 6, head_y - 3, 12, 2, :ink) }
  }
}

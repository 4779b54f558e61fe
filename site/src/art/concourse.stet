// The bottom of the stairs: the drain or its lid, the buskers' hats, and their drums.
import ../rules/side { Side }
import ../rules/stairs { concourse, drain_edge, hat_edge, pixel, wall }
import ./color
import ./font
import ./layout { ground, screen_x }
import ./picture { Picture, middle, screen_width }
import ./station { tread_back }

pub const brim = ground(concourse)
const hat_half_width = (hat_edge - drain_edge) / pixel / 2
const crown_half_width = hat_half_width - 12

pub fn hat_x(side: Side) -> Int { screen_x(side.sign * (drain_edge + hat_edge) / 2) }

pub fn draw_concourse(edit picture: Picture, has_lid: Bool) {
  if not picture.shows(brim - 44, brim + 60) { return }
  picture.fill(0, brim - tread_back, screen_width, 70, :stone)
  for line, y in [brim + 4, brim + 20, brim + 39] {
    picture.fill(0, y, screen_width, 1, :dusk)
    for x in (line % 2) * 26..screen_width by 52 { picture.fill(x, y, 1, 16 + 3 * line, :dusk) }
  }

  if has_lid { draw_lid(edit picture) } else { draw_drain(edit picture) }
  for side in Side.all {
    draw_sign(edit picture, side)
    draw_drum(edit picture, side)
    draw_hat(edit picture, side)
  }
}

fn draw_sign(edit picture: Picture, side: Side) {
  x = middle + side.sign * 140
  picture.panel(x - 32, brim - 41, 64, 17, :cream)
  picture.fill(x - 29, brim - 38, 58, 11, color.of_side(side))
  font.write(edit picture, "Keep {side.label}", x, brim - 35, :ink)
}

fn draw_drain(edit picture: Picture) {
  half_width = drain_edge / pixel
  picture.panel(middle - half_width, brim - 6, 2 * half_width, 34, :dusk)
  for x in middle - half_width + 4..middle + half_width - 4 by 7 {
    picture.fill(x, brim - 2, 5, 26, :ink)
    picture.fill(x, brim + 24, 5, 1, :stone)
  }
}

// The lid hides the whole grating, and its top is level with the hats' brims.
fn draw_lid(edit picture: Picture) {
  half_width = drain_edge / pixel
  picture.panel(middle - half_width, brim - 6, 2 * half_width, 34, :tan)
  picture.panel(middle - half_width, brim - 6, 2 * half_width, 12, :cream)
  font.write(edit picture, "Lid", middle, brim + 11, :ink, size: 2)
  for x in [middle - half_width + 3, middle + half_width - 5] {
    for y in [brim + 8, brim + 23] { picture.fill(x, y, 2, 2, :ink) }
  }
}

fn draw_hat(edit picture: Picture, side: Side) {
  x = hat_x(side)
  picture.oval(x, brim + 37, crown_half_width + 7, 7, :dusk)
  picture.oval(x, brim + 35, crown_half_width, 6, :ink)
  picture.fill(x - crown_half_width, brim, 2 * crown_half_width, 35, :ink)
  picture.oval(x, brim + 17, crown_half_width - 1, 6, color.of_side(side))
  picture.fill(x - crown_half_width + 1, brim, 2 * crown_half_width - 2, 17, color.of_side(side))
  picture.fill(x - crown_half_width + 6, brim + 24, 3, 12, :dusk)
  font.write(edit picture, side.label, x, brim + 11, :ink, size: 2)
  picture.oval(x, brim, hat_half_width, 9, :ink)
  picture.oval(x, brim - 1, hat_half_width - 1, 7, color.of_side(side))
  picture.oval(x, brim - 1, hat_half_width - 3, 6, :dusk)
  picture.oval(x, brim - 1, crown_half_width, 5, :ink)
}

// A drum bounces a coin that overshoots back into the hat.
fn draw_drum(edit picture: Picture, side: Side) {
  x = screen_x(side.sign * (hat_edge + wall) / 2)
  half_width = (wall - hat_edge) / pixel / 2
  picture.oval(x, brim + 24, half_width, 7, :ink)
  picture.oval(x, brim + 24, half_width - 1, 6, :tan)
  picture.panel(x - half_width, brim, 2 * half_width, 22, color.of_side(side))
  picture.oval(x, brim + 21, half_width - 1, 6, color.of_side(side))
  for rod in -2..=2 {
    picture.fill(x + rod * 11 - 1, brim, 2, 27 - rod * rod / 2, :cream)
  }

  picture.oval(x, brim + 1, half_width, 8, :ink)
  picture.oval(x, brim + 1, half_width - 1, 7, :tan)
  picture.oval(x, brim - 1, half_width - 2, 5, :cream)
}

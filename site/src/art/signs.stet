// What's drawn over the staircase and doesn't scroll: the scoreboard, the banners and the title.
import ../commentary { Remark }
import ../rules/feet { Foot, longest_lift }
import ../rules/game { Game, coins_to_win }
import ../rules/side { Side }
import ./color { Color }
import ./font
import ./money
import ./picture { Picture, middle, screen_height, screen_width }
import ./throng { wobble_age }

const meter_width = 72
const banner_height = 56

// These are the lines that a banner's top can be on.
const high_top = 22     // This is just under the scoreboard, and above a coin on the top landing.
const landed_top = 84   // This is over the last steps, and above a coin that has landed.
const middle_top = 106  // This is below a coin that's high on the screen, and above the hats.
const low_top = 190     // This is near the bottom, below the step that the camera follows.

// The pause's banner keeps this far above the coin's line and the hats', since neither rises that
// much, and this far below the coin's.
const room_above = 16
const room_below = 4

pub fn draw_scoreboard(edit picture: Picture, game: Game) {
  picture.fill(0, 0, screen_width, 16, :ink)
  for side in Side.all {
    font.write(edit picture, side.label, middle + side.sign * 190, 5, color.of_side(side))
    for slot in 0..coins_to_win {
      x = middle + side.sign * (164 - 14 * slot)
      picture.oval(x, 8, 5, 5, color.of_side(side))
      picture.oval(x, 8, 4, 4, :ink)
      if slot < game.score(side) { money.draw_face(edit picture, x, 8) }
    }

    draw_balance(edit picture, side, game.fall.feet.of(side))
  }

  font.write(edit picture, commentary.progress(game), middle, 5, :cream)
}

// A bar that runs down while the feet are up, and is empty when the crowd teeters.
fn draw_balance(edit picture: Picture, side: Side, foot: Foot) {
  length = match foot.stance {
    :lifted => meter_width * (longest_lift - foot.age) / longest_lift
    :helpless => 0
    else => meter_width
  }

  left = middle + side.sign * 86 - meter_width / 2
  shade: Color = if foot.is_up() and foot.age >= wobble_age { :cream } else { color.of_side(side) }
  picture.fill(left, 5, meter_width, 5, :dusk)
  picture.fill(if side == :left { left } else { left + meter_width - length }, 5, length, 5, shade)
}

pub fn draw_remark(edit picture: Picture, game: Game) {
  remark = commentary.remark(game) else return
  match game.fall.coin.outcome() {
    none => draw_banner(edit picture, remark, high_top, :gold)
    some(:drain | :stuck) => draw_banner(edit picture, remark, landed_top, :cream)
    some(:hat(side)) => draw_banner(edit picture, remark, landed_top, color.of_side(side))
  }
}

// `coin_line` and `brim_line` are where the bottom of the coin and the hats' brims are on the
// screen.
pub fn draw_pause(edit picture: Picture, game: Game, coin_line: Int, brim_line: Int) {
  remark = Remark { headline: "Paused", detail: commentary.score(game) }
  draw_banner(edit picture, remark, pause_top(coin_line, brim_line), :cream)
}

// The banner is low on the screen, unless the coin or the hats are there. It then goes high up,
// or in the middle if the coin is up there.
fn pause_top(coin_line: Int, brim_line: Int) -> Int {
  for top in [low_top, high_top] {
    bottom = top + banner_height
    is_clear_of_coin = top >= coin_line + room_below or bottom <= coin_line - room_above
    if is_clear_of_coin and bottom <= brim_line - room_above { return top }
  }

  middle_top
}

fn draw_banner(edit picture: Picture, remark: Remark, top: Int, shade: Color) {
  half_width =
    max(font.width(remark.headline, size: 4), font.width(remark.detail, size: 2)) / 2 + 14
  picture.panel(middle - half_width, top, 2 * half_width, banner_height, shade)
  picture.fill(middle - half_width + 3, top + 3, 2 * half_width - 6, banner_height - 6, :ink)
  font.write(edit picture, remark.headline, middle, top + 10, shade, size: 4)
  font.write(edit picture, remark.detail, middle, top + 36, :cream, size: 2)
}

// On a canvas that `is_shrunk`, the smallest letters lose strokes, so there are fewer and larger
// ones.
pub fn draw_title(edit picture: Picture, is_shrunk: Bool) {
  picture.fill(0, 0, screen_width, 36, :ink)
  font.write(edit picture, "Left feet,", 106, 8, :red, size: 4)
  font.write(edit picture, "Right feet", 308, 8, :blue, size: 4)

  top = screen_height - 16
  picture.fill(0, top, screen_width, 16, :ink)
  if is_shrunk {
    font.write(edit picture, "Left A", 30, top + 3, :red, size: 2)
    font.write(edit picture, "Hold to lift, let go to stamp", middle - 4, top + 3, :cream, size: 2)
    font.write(edit picture, "Right L", screen_width - 33, top + 3, :blue, size: 2)
    return
  }

  font.write(edit picture, "Left holds A", 38, top + 6, :red)
  font.write(
    edit picture,
    "Hold to lift, let go to stamp the coin toward your hat",
    middle,
    top + 6,
    :cream,
  )
  font.write(edit picture, "Right holds L", screen_width - 40, top + 6, :blue)
}

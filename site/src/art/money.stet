// Draws the coin.
import ../rules/coin { Coin }
import ../rules/stairs { coin_radius, pixel }
import ../rules/game { Fall }
import ../rules/side { Side }
import ./color
import ./concourse { hat_x }
import ./layout { coin_bottom, ground, screen_x }
import ./picture { Picture, middle }
import ./sprite { Sprite }

pub const radius = coin_radius / pixel

// How wide the coin looks at each stage of a spin.
const spin = [5, 5, 4, 3, 2, 3, 4, 5]

const arrow = Sprite("""
  .....ccc......
  .....ckcc.....
  .....ckkcc....
  cccccckXkcc...
  ckkkkkkXXkcc..
  ckXXXXXXXXkcc.
  ckXXXXXXXXXkcc
  ckXXXXXXXXXkcc
  ckXXXXXXXXkcc.
  ckkkkkkXXkcc..
  cccccckXkcc...
  .....ckkcc....
  .....ckcc.....
  .....ccc......
  """)

// Draws a coin around `x` and `y`, where `turn` is how far it has spun.
pub fn draw_face(edit picture: Picture, x: Int, y: Int, turn: Int = 0) {
  half_width = spin[turn % spin.size]
  picture.oval(x, y, half_width + 1, radius + 1, :ink)
  picture.oval(x, y, half_width, radius, :gold)
  picture.fill(x - half_width + 1, y - 2, 1, 3, :cream)
  if half_width > 2 { picture.fill(x, y - 2, 1, 4, :tan) }
}

pub fn draw_coin(edit picture: Picture, coin: Coin, forward: Int, ticks: Int) {
  draw_face(edit picture, screen_x(coin.x), coin_bottom(coin, forward) - radius, turn: ticks / 5)
}

// While lifted feet could reach the coin, an arrow shows whose hat a stamp would send it toward.
pub fn draw_aim(edit picture: Picture, fall: Fall) {
  lifter = fall.feet.lifted() else return
  toward = fall.aim(lifter) else return
  picture.stand(
    arrow,
    screen_x(fall.coin.x) + toward.sign * 4,
    ground(fall.coin.step) + 17,
    tint: color.of_side(toward),
    is_flipped: toward == :left,
  )
}

// Once it has landed, the coin slides off any brim and sinks out of sight.
pub fn draw_sinking(edit picture: Picture, coin: Coin, ticks: Int) {
  (goal, room) = if coin.outcome() is some(:hat(side)) { (hat_x(side), 28) } else { (middle, 16) }
  start = screen_x(coin.x)
  x = start + (start.clamp(goal - room, goal + room) - start).clamp(-2 * ticks, 2 * ticks)
  rim = ground(coin.step) + 3
  var sunk = Picture { scroll: picture.scroll }
  draw_face(edit sunk, x, ground(coin.step) - radius + ticks / 2, turn: ticks / 3)
  for block in sunk.blocks {
    top = block.y + picture.scroll
    picture.fill(block.x, top, block.width, min(block.height, rim - top), block.color)
  }
}

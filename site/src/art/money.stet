// Draws the coin.
import ../rules/coin { Coin, Outcome }
import ../rules/stairs { coin_radius, pixel }
import ../rules/game { Fall, Game, coins_to_win }
import ../rules/side { Both, Side }
import ./color
import ./concourse { brim, hat_x }
import ./layout { coin_bottom, ground, screen_x }
import ./picture { Picture, middle }
import ./sprite { Sprite }

pub const radius = coin_radius / pixel

// How wide the coin looks at each stage of a spin.
const spin = [5, 5, 4, 3, 2, 3, 4, 5]

// How far outward from the middle of its hat each coin lies, in the order that they're won.
const hat_places: [Int; coins_to_win] = [0, 15, -15]

// How far a coin sinks.
const hat_depth = 4
const drain_depth = 15

const arrow = Sprite("""
  .....ccc......
  .....ckcc.....
  .....ckkcc....
  cccccckXkcc...
  ckkkkkkXXkcc..
  ckXXXXXXXXkcc.
  ckXXXXXXXXXkcc
  ckXXXXXXXXXkcc
  ckXXXXXXXXkcc.
  ckkkkkkXXkcc..
  cccccckXkcc...
  .....ckkcc....
  .....ckcc.....
  .....ccc......
  """)

// Draws a coin around `x` and `y`, where `turn` is how far it has spun.
pub fn draw_face(edit picture: Picture, x: Int, y: Int, turn: Int = 0) {
  half_width = spin[turn % spin.size]
  picture.oval(x, y, half_width + 1, radius + 1, :ink)
  picture.oval(x, y, half_width, radius, :gold)
  picture.fill(x - half_width + 1, y - 2, 1, 3, :cream)
  if half_width > 2 { picture.fill(x, y - 2, 1, 4, :tan) }
}

pub fn draw_coin(edit picture: Picture, coin: Coin, forward: Int, ticks: Int) {
  draw_face(edit picture, screen_x(coin.x), coin_bottom(coin, forward) - radius, turn: ticks / 5)
}

// While lifted feet could reach the coin, an arrow shows whose hat a stamp would send it toward.
pub fn draw_aim(edit picture: Picture, fall: Fall) {
  lifter = fall.feet.lifted() else return
  toward = fall.aim(lifter) else return
  picture.stand(
    arrow,
    screen_x(fall.coin.x) + toward.sign * 4,
    ground(fall.coin.step) + 17,
    tint: color.of_side(toward),
    is_flipped: toward == :left,
  )
}

// Where the coin with this number lies in its hat, counting from 1.
fn place_in_hat(side: Side, number: Int) -> Int { hat_x(side) + side.sign * hat_places[number - 1] }

// Each hat shows the coins that it has won. One that has just landed is left to `draw_sinking`.
pub fn draw_takings(edit picture: Picture, game: Game) {
  for side in Side.all {
    sinking = if game.fall.coin.outcome() == Outcome.hat(side) { 1 } else { 0 }
    for number in 1..=game.score(side) - sinking {
      draw_sunk(edit picture, place_in_hat(side, number), hat_depth, 0)
    }
  }
}

// Once it has landed, the coin slides off any brim, and sinks to its place in a hat, or out of
// sight in the drain. One that's stuck on the lid stays there.
pub fn draw_sinking(edit picture: Picture, coin: Coin, scores: Both<Int>, ticks: Int) {
  start = screen_x(coin.x)
  (goal, depth) = match coin.outcome() {
    some(:hat(side)) => (place_in_hat(side, scores.of(side)), hat_depth)
    some(:stuck) => (start, 0)
    else => (start.clamp(middle - 16, middle + 16), drain_depth)
  }

  x = start + (goal - start).clamp(-2 * ticks, 2 * ticks)
  draw_sunk(edit picture, x, min(ticks / 2, depth), if ticks / 2 < depth { ticks / 3 } else { 0 })
}

// Draws as much of a coin as is above the front rim of a hat or the drain.
fn draw_sunk(edit picture: Picture, x: Int, depth: Int, turn: Int) {
  rim = brim + 3
  var sunk = Picture { scroll: picture.scroll }
  draw_face(edit sunk, x, brim - radius + depth, turn: turn)
  for block in sunk.blocks {
    top = block.y + picture.scroll
    picture.fill(block.x, top, block.width, min(block.height, rim - top), block.color)
  }
}

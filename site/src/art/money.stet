// Draws coins: the one in play, the one that has just landed, and those that the hats have won.
import ../rules/coin { Coin, Outcome }
import ../rules/stairs { coin_radius, pixel }
import ../rules/game { Game, coins_to_win }
import ../rules/side { Side }
import ./concourse { brim, hat_x }
import ./layout { coin_bottom, screen_x }
import ./picture { Picture, middle }

pub const radius = coin_radius / pixel

// How wide the coin looks at each stage of a spin.
const spin = [5, 5, 4, 3, 2, 3, 4, 5]

// How far outward from the middle of its hat each coin lies, in the order that they're won.
const hat_places: [Int; coins_to_win] = [0, 15, -15]

// How far a coin sinks.
const hat_depth = 4
const drain_depth = 15

// A coin that lands at the drain's edge slides to within this of its middle, clear of the brims.
const drain_room = 16

// Draws a coin around `x` and `y`, where `turn` is how far it has spun.
pub fn draw_face(edit picture: Picture, x: Int, y: Int, turn: Int = 0) {
  half_width = spin[turn % spin.size]
  picture.oval(x, y, half_width + 1, radius + 1, :ink)
  picture.oval(x, y, half_width, radius, :gold)
  picture.fill(x - half_width + 1, y - 2, 1, 3, :cream)
  if half_width > 2 { picture.fill(x, y - 2, 1, 4, :tan) }
}

pub fn draw_coin(edit picture: Picture, coin: Coin, forward: Int, ticks: Int) {
  draw_face(edit picture, screen_x(coin.x), coin_bottom(coin, forward) - radius, turn: ticks / 5)
}

// Where the coin with this number lies in its hat, counting from 1.
fn place_in_hat(side: Side, number: Int) -> Int { hat_x(side) + side.sign * hat_places[number - 1] }

// Each hat shows the coins that it has won. One that has just landed is left to `draw_landed`.
pub fn draw_takings(edit picture: Picture, game: Game) {
  for side in Side.all {
    sinking = if game.fall.coin.outcome() == Outcome.hat(side) { 1 } else { 0 }
    for number in 1..=game.score(side) - sinking {
      draw_sunk(edit picture, place_in_hat(side, number), hat_depth, 0)
    }
  }
}

// Draws the coin that has just landed, if there is one.
pub fn draw_landed(edit picture: Picture, game: Game) {
  (x, ticks) = (screen_x(game.fall.coin.x), game.rested)
  match game.fall.coin.outcome() {
    some(:hat(side)) => draw_into_hat(edit picture, x, side, game.score(side), ticks)
    some(:drain) => draw_into_drain(edit picture, x, ticks)
    some(:stuck) => draw_face(edit picture, x, brim - radius)
    none => {}
  }
}

// `number` says which of the hat's coins this is.
fn draw_into_hat(edit picture: Picture, start: Int, side: Side, number: Int, ticks: Int) {
  draw_sinking(edit picture, start, place_in_hat(side, number), hat_depth, ticks)
}

fn draw_into_drain(edit picture: Picture, start: Int, ticks: Int) {
  goal = start.clamp(middle - drain_room, middle + drain_room)
  draw_sinking(edit picture, start, goal, drain_depth, ticks)
}

// Draws a coin that landed at `start` this many ticks ago, as it slides to `goal` and sinks there.
fn draw_sinking(edit picture: Picture, start: Int, goal: Int, depth: Int, ticks: Int) {
  x = start + (goal - start).clamp(-2 * ticks, 2 * ticks)
  draw_sunk(edit picture, x, min(ticks / 2, depth), if ticks / 2 < depth { ticks / 3 } else { 0 })
}

// Draws as much of a coin as is above the front rim of a hat or the drain.
fn draw_sunk(edit picture: Picture, x: Int, depth: Int, turn: Int) {
  rim = brim + 3
  var sunk = Picture { scroll: picture.scroll }
  draw_face(edit sunk, x, brim - radius + depth, turn: turn)
  for block in sunk.blocks {
    top = block.y + picture.scroll
    picture.fill(block.x, top, block.width, min(block.height, rim - top), block.color)
  }
}

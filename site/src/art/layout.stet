// Turns the rules' places into pixels of the whole staircase, and says which part is on the screen.
import ../rules/coin { Coin }
import ../rules/stairs { concourse, pixel, step_height }
import ./picture { middle, screen_height }

pub const step_pixels = step_height / pixel

pub fn screen_x(x: Int) -> Int { middle + x / pixel }

// The line that a step's shoes stand on. On the concourse, it's level with the brims of the hats.
pub fn ground(step: Int) -> Int { 104 + step * step_pixels }

// A coin that has rolled `forward` on its tread is lower on the screen.
pub fn coin_bottom(coin: Coin, forward: Int) -> Int {
  ground(coin.step) - (coin.height - forward).floor_div(pixel)
}

// At this scroll, all the slow steps and the hats are in view together.
pub const lowest_scroll = ground(concourse) + 46 - screen_height

// The scroll that the camera heads for while the coin is on this step.
pub fn scroll_for(step: Int) -> Int { (ground(step) - 124).clamp(0, lowest_scroll) }

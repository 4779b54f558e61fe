// How far in front of the line of shoes the coin is drawn, in hundredths of a pixel. The rules only
// count its time on a step, and this shows that time as a roll to the front edge.
import ../rules/coin { Coin, ticks_on_step }
import ../rules/stairs { concourse, pixel }
import ./station { tread_front }

pub const edge = tread_front * pixel

// There's nothing to hit on the top landing, so a coin rolls all the way from the train's doors.
pub const doors = -8 * pixel

// Among the crowd, it lands in line with the shoes, and rolls for this long at the end of its time.
const roll_ticks = 80

// It makes up this much in each tick after leaving a step, so it's back in line before it lands.
const easing = 20

// How far forward the coin's time on this step has taken it.
pub fn rolled(coin: Coin) -> Int {
  ticks_left = ticks_on_step - coin.ticks
  if coin.step == 0 { return edge - (edge - doors) * ticks_left / ticks_on_step }
  if coin.step == concourse { 0 } else { max(edge - edge * ticks_left / roll_ticks, 0) }
}

// How far forward this coin is, if it was at `forward` a tick ago.
pub fn next(forward: Int, coin: Coin) -> Int {
  if coin.step == 0 { rolled(coin) } else { max(rolled(coin), forward - easing) }
}

// Sparks, exclamations and the coin's trail. None of them touches the game.
import math { tau }
import ../cue { Cue }
import ../rules/coin { Coin }
import ./color { Color }
import ./font
import ./layout { coin_bottom, ground, screen_x }
import ./money { radius }
import ./picture { Picture, screen_height, screen_width }

const trail_ticks = 30
const shout_ticks = 60

data Point { x: Int, y: Int }

// A ring of sparks that spreads for `life` ticks.
data Burst { at: Point, color: Color, life: Int, age: Int = 0 }

data Shout { at: Point, text: Text, color: Color, age: Int = 0 }

pub type Effects { trail: List<Point> = [], bursts: List<Burst> = [], shout: Shout? = none }

pub fn Effects.new() -> Effects { Effects {} }

pub fn Effects.tick(edit self, coin: Coin, forward: Int, cues: [Cue]) {
  at = Point { x: screen_x(coin.x), y: coin_bottom(coin, forward) - radius }
  if coin.outcome() is none { @trail.insert(0, at) } else { @trail.clear() }
  @trail.truncate(trail_ticks)
  for edit burst in @bursts { burst.age += 1 }
  @bursts.retain(burst => burst.age < burst.life)
  if edit @shout is some(shout) { shout.age += 1 }
  for cue in cues { @start(cue, at, coin.step) }
}

fn Effects.start(edit self, cue: Cue, at: Point, step: Int) {
  knees = Point { x: at.x.clamp(50, screen_width - 50), y: ground(step) - 39 }
  match cue {
    :clack => @bursts.push(Burst { at, color: :cream, life: 8 })
    :bump | :drum | :clang => @bursts.push(Burst { at, color: :cream, life: 16 })
    :knock(side) => @bursts.push(Burst { at, color: color.of_side(side), life: 30 })
    :landing(:hat(_)) => {
      for life in [40, 65, 90] { @bursts.push(Burst { at, color: :gold, life }) }
    }
    :landing(:drain) => @shout = Shout { at: knees, text: "Plop", color: :cream }
    :teeter(side) => @shout = Shout { at: knees, text: "Whoa!", color: color.of_side(side) }
    :tie => @shout = Shout { at: knees, text: "Tie!", color: :cream }
    else => {}
  }
}

pub fn Effects.draw(self, edit picture: Picture) {
  for age, at in @trail {
    size = 4 - 4 * age / trail_ticks
    if age % 3 == 0 {
      picture.fill(at.x - size / 2, at.y - size / 2, size, size, :gold)
    }
  }

  for burst in @bursts { burst.draw(edit picture) }
  if @shout is some(shout) and shout.age < shout_ticks {
    font.label(
      edit picture,
      shout.text,
      shout.at.x,
      shout.at.y - shout.age / 8,
      shout.color,
      size: 2,
    )
  }
}

fn Burst.draw(self, edit picture: Picture) {
  distance = F64(6 + @age - @age * @age / (2 * @life))
  size = 3 - 3 * @age / @life
  sparks = 6 + @life / 8
  for spark in 0..sparks {
    angle = tau * F64(spark) / F64(sparks)
    x = @at.x + (distance * angle.sin()).to_int_clamped(-99, 99)
    y = @at.y + (distance * angle.cos()).to_int_clamped(-99, 99)
    picture.fill(x - size / 2, y - size / 2, size, size, @color)
  }
}

// Torn-up tickets in the winner's color, which have been falling for this many ticks.
pub fn draw_confetti(edit picture: Picture, winner: Color, ticks: Int) {
  for piece in 0..90 {
    fallen = ticks * (3 + piece % 4) / 8 - piece * 37 % screen_height
    if fallen < 0 { continue }
    is_flat = (ticks / 14 + piece) % 2 == 0
    (width, height) = if is_flat { (5, 2) } else { (3, 4) }
    shade = if piece % 3 == 0 { Color.cream } else { winner }
    picture.fill(piece * 157 % screen_width, fallen % screen_height, width, height, shade)
  }
}

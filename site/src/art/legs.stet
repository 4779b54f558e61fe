// Draws a commuter from the coat down to the socks. The step above hides the rest.
import ../rules/coin { lift_height }
import ../rules/crowd { stride }
import ../rules/side { Both, Side }
import ../rules/stairs { pixel }
import ./color { Color }
import ./picture { Picture }
import ./sprite { Sprite }

type Weave = plain | pinstripes | hoops | checks

// A leg tapers from `thigh` pixels wide to `ankle`. The coat hangs `hem` pixels down, and widens by
// `flare` on each side.
pub table Outfit | coat: Color | cloth: Color | thread: Color | weave: Weave | thigh: Int
    | ankle: Int | hem: Int | flare: Int {
  banker    | :ink   | :dusk  | :cream | :pinstripes | 15 | 11 | 11 | 1
  golfer    | :cream | :tan   | :dusk  | :checks     | 16 | 10 | 8  | 0
  cricketer | :tan   | :cream | :stone | :plain      | 15 | 11 | 9  | 1
  student   | :stone | :cream | :ink   | :hoops      | 10 | 7  | 17 | 5
  detective | :tan   | :stone | :dusk  | :plain      | 13 | 10 | 19 | 3
  dancer    | :cream | :tan   | :tan   | :plain      | 10 | 7  | 16 | 6
  chef      | :cream | :stone | :cream | :checks     | 15 | 10 | 10 | 1
  drummer   | :stone | :tan   | :cream | :pinstripes | 12 | 13 | 8  | 0
}

// These are heights above the tread.
const coat_top = 48
const hip = 40
const shoe_top = 10

const sock_height = 5

// An ankle is this far from the middle of its shoe, toward the heel.
const ankle_inset = 5

// How far out each slice of a raised leg starts and ends, from the thigh round the knee to the
// ankle, when the shoes are at their closest.
const bent_leg = [
  (8, 24), (8, 29), (8, 32), (8, 33), (8, 33), (16, 31), (13, 28), (10, 25), (8, 21),
]

// These are worn on a walker's coat. They're never red or blue, unlike the arrow for a stamp.
const one_way = Sprite("""
  .......XXX....
  .......XXXXX..
  XXXXXXXXXXXXXX
  XXXXXXXXXXXXXX
  .......XXXXX..
  .......XXX....
  """)

const either_way = Sprite("""
  ....XXX....XXX....
  ..XXXXX....XXXXX..
  XXXXXXXXXXXXXXXXXX
  XXXXXXXXXXXXXXXXXX
  ..XXXXX....XXXXX..
  ....XXX....XXX....
  """)

// `x` is midway between the middles of the `shoes`. `raised` says which foot is in the air, if
// either, and `sway` how many pixels the hips lean.
pub data Pose { x: Int, shoes: Both<Int>, ground: Int, raised: Side?, sway: Int }

fn Pose.ankle_x(self, side: Side) -> Int { @shoes.of(side) - side.sign * ankle_inset }

pub fn draw_commuter(edit picture: Picture, outfit: Outfit, pose: Pose) {
  for side in Side.all {
    if pose.raised == side {
      draw_bent_leg(edit picture, outfit, pose, side)
    } else {
      draw_straight_leg(edit picture, outfit, pose, side)
    }
  }

  draw_coat(edit picture, outfit, pose.x + pose.sway, pose.ground - coat_top)
}

// Marks the back of a commuter's coat with the way that they're heading.
pub fn draw_heading(edit picture: Picture, pose: Pose, heading: Side?) {
  (x, top) = (pose.x + pose.sway, pose.ground - coat_top)
  arrow = if heading is none { either_way } else { one_way }
  picture.fill(x - 10, top + 1, 20, 8, :ink)
  picture.stand(arrow, x, top + 8, is_flipped: heading == Side.left)
}

// A leg is a stack of slices, each two pixels high.
fn draw_straight_leg(edit picture: Picture, outfit: Outfit, pose: Pose, side: Side) {
  length = hip - shoe_top - sock_height
  hip_x = pose.x + pose.sway + side.sign * 8
  ankle_x = pose.ankle_x(side)
  draw_sock(edit picture, side, ankle_x, pose.ground)
  for down in 0..length by 2 {
    x = hip_x + (ankle_x - hip_x) * (down + 2) / length
    width = outfit.thigh + (outfit.ankle - outfit.thigh) * down / length
    draw_slice(edit picture, outfit, x - width / 2, pose.ground - hip + down, width, down / 2)
  }
}

fn draw_bent_leg(edit picture: Picture, outfit: Outfit, pose: Pose, side: Side) {
  draw_sock(edit picture, side, pose.ankle_x(side), pose.ground - lift_height / pixel)

  // The thigh goes with the hips, and the ankle with the shoe.
  stretch = pose.shoes.of(side) - pose.x - side.sign * stride / pixel
  for number, (inner, outer) in bent_leg {
    x = pose.x
      + pose.sway * (bent_leg.size - number) / bent_leg.size
      + stretch * number / (bent_leg.size - 1)
    left = if side == :left { x - outer } else { x + inner }
    draw_slice(
      edit picture,
      outfit,
      left,
      pose.ground - coat_top + 2 * number,
      outer - inner,
      number,
    )
  }
}

fn draw_sock(edit picture: Picture, side: Side, x: Int, sole: Int) {
  top = sole - shoe_top - sock_height
  picture.panel(x - 5, top - 1, 10, sock_height + 2, color.of_side(side))
  picture.fill(x - 4, top + 2, 8, 1, :cream)
}

fn draw_slice(edit picture: Picture, outfit: Outfit, left: Int, y: Int, width: Int, number: Int) {
  is_hoop = outfit.weave == :hoops and number % 2 == 0
  picture.fill(left - 1, y, width + 2, 3, :ink)
  picture.fill(left, y, width, 2, if is_hoop { outfit.thread } else { outfit.cloth })
  if outfit.weave == :plain { picture.fill(left + width - 3, y, 2, 2, outfit.thread) }
  if outfit.weave == :checks and number % 2 == 0 { picture.fill(left, y, width, 1, outfit.thread) }
  if outfit.weave is :pinstripes | :checks {
    for x in left + 1..left + width by 4 { picture.fill(x, y, 1, 2, outfit.thread) }
  }
}

fn draw_coat(edit picture: Picture, outfit: Outfit, x: Int, top: Int) {
  seam: Color = if outfit.coat == :ink { :stone } else { :ink }
  for down in 0..outfit.hem by 3 {
    half_width = 16 + outfit.flare * down / outfit.hem
    picture.fill(x - half_width - 1, top + down, 2 * half_width + 2, 4, seam)
    picture.fill(x - half_width, top + down, 2 * half_width, 3, outfit.coat)
  }

  pleats = if outfit.flare > 3 { 2 } else { 0 }
  for pleat in -pleats..=pleats {
    picture.fill(x + 7 * pleat, top + 6, 1, outfit.hem - 5, seam)
  }

  // The step above casts a shadow.
  picture.fill(x - 17, top + 1, 34, 1, :ink)
}

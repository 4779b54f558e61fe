// Draws the crowd. Its shoes and suitcases come from the same list that the coin bounces off.
import math { tau }
import random
import ../rules/coin { lift_height }
import ../rules/crowd { stride }
import ../rules/feet { Feet, Foot, helpless_ticks, longest_lift }
import ../rules/game { Fall }
import ../rules/row { Row, Thing }
import ../rules/side { Both, Side }
import ../rules/stairs { pixel }
import ./color
import ./layout { ground, screen_x, step_pixels }
import ./legs { Outfit, Pose }
import ./picture { Picture }
import ./wardrobe

// The crowd starts to wobble when feet have been up this long, as a warning.
pub const wobble_age = longest_lift - 54

pub fn draw_legs(edit picture: Picture, fall: Fall, ticks: Int) {
  // A knee is bent just when that side is lifted, so that leg and shoe go up together.
  claim before legs.draw_commuter(_, _, pose) {
    every side: Side {
      (pose.raised == side) == (fall.feet.of(side).stance == :lifted)
    }
  }

  raised = fall.feet.lifted()
  wobble = max(unsteadiness(fall.feet.left), unsteadiness(fall.feet.right))
  for step, row in fall.crowd {
    y = ground(step)
    if not picture.shows(y - step_pixels, y + 4) { continue }
    pairs = pairs_of_shoes(row)

    // The row's first layout picks its outfits, so they're the same in every frame, and no two are
    // alike.
    var rng = random.stream(row.things.sum(thing => thing.start.abs()), step)
    for i, outfit in rng.sample(Outfit.all, pairs.size) {
      pair = pairs[i]
      pose = Pose {
        x: screen_x((pair.left.x + pair.right.x) / 2),
        shoes: Both { left: screen_x(pair.left.x), right: screen_x(pair.right.x) },
        ground: y,
        raised,
        sway: sway(wobble, ticks, taste(pair.left, :left, y)),
      }

      legs.draw_commuter(edit picture, outfit, pose)
      if fall.gait == :walking { legs.draw_heading(edit picture, pose, pair.left.heading) }
    }
  }
}

// Each commuter's shoes, in the order that outfits are dealt: outward to the right, and then to the
// left.
fn pairs_of_shoes(row: Row) -> List<Both<Thing>> {
  var pairs = List<Both<Thing>>()
  for i, thing in row.things {
    if thing.kind == :shoe(:left) { pairs.push(Both { left: thing, right: row.things[i + 1] }) }
  }

  pairs.sorted_by(pair => (pair.left.start < 0, pair.left.start.abs()))
}

pub fn draw_shoes_and_cases(edit picture: Picture, fall: Fall) {
  claim before draw_thing(_, thing, y, feet) {
    feet == fall.feet
      and any step, row in fall.crowd { row.things.has(thing) and y == ground(step) }
  }

  claim never uses Picture.fill except [draw_thing]

  for step, row in fall.crowd {
    y = ground(step)
    if not picture.shows(y - step_pixels, y + 4) { continue }
    for thing in row.things { draw_thing(edit picture, thing, y, fall.feet) }
  }
}

// A number for this shoe's commuter, which picks their shoes. The crowd's first places are
// mirrored, and this stops it from looking so.
fn taste(shoe: Thing, side: Side, y: Int) -> Int {
  x = screen_x(shoe.start - side.sign * stride)
  mixed = (x * 7919 + y * 104729) % 65521
  mixed * mixed % 65521
}

// How many pixels this foot makes the crowd sway.
fn unsteadiness(foot: Foot) -> Int {
  match foot.stance {
    :lifted if foot.age >= wobble_age => 2 + (foot.age - wobble_age) / 12
    :helpless => 10 * (helpless_ticks - foot.age) / helpless_ticks
    else => 0
  }
}

// A crowd that wobbles does so together. Otherwise each commuter fidgets alone.
fn sway(wobble: Int, ticks: Int, offset: Int) -> Int {
  turns = if wobble > 0 { F64(ticks) / 36.0 } else { F64(ticks + offset) / 300.0 }
  (F64(max(wobble, 1)) * (turns * tau).sin()).round().to_int_clamped(-10, 10)
}

fn draw_thing(edit picture: Picture, thing: Thing, y: Int, feet: Feet) {
  // It's drawn once, in its place, and on the ground unless it's a lifted shoe. Only one side is
  // ever lifted, so no commuter is seen with both feet in the air.
  claim Picture.stand.calls.size == 1
  claim before Picture.stand(_, _, middle, sole, _, _) {
    is_lifted = thing.kind is :shoe(side) and feet.of(side).stance == :lifted
    middle == screen_x(thing.x) and sole == if is_lifted { y - lift_height / pixel } else { y }
  }

  x = screen_x(thing.x)
  half_width = thing.kind.half_width() / pixel
  picture.fill(x - half_width, y - 1, 2 * half_width, 3, :dusk)
  match thing.kind {
    :briefcase => picture.stand(wardrobe.briefcase, x, y, tint: :tan)
    :trolley => picture.stand(wardrobe.trolley, x, y, tint: :cream)
    :shoe(side) => draw_shoe(edit picture, thing, side, y, feet)
  }
}

fn draw_shoe(edit picture: Picture, shoe: Thing, side: Side, y: Int, feet: Feet) {
  x = screen_x(shoe.x)

  // A pinned shoe lights up, as a bumper does in pinball.
  if feet.is_pinned(side) {
    picture.fill(x - 12, y - 10, 24, 11, :cream)
    picture.fill(x - 11, y - 11, 22, 13, :cream)
  }

  if feet.of(side).stance == :stamping { draw_dust(edit picture, x, y, feet.of(side).age) }
  style = taste(shoe, side, y) / Outfit.all.size % wardrobe.shoes.size
  picture.stand(
    wardrobe.shoes[style],
    x,
    if feet.of(side).is_up() { y - lift_height / pixel } else { y },
    tint: color.of_side(side),
    is_flipped: side == :left,
  )
}

// The dust flies about as far as a stamp reaches.
fn draw_dust(edit picture: Picture, x: Int, y: Int, age: Int) {
  size = 4 - age / 5
  for direction in [-1, 1] {
    picture.fill(x + direction * (14 + age / 2) - size / 2, y - size, size, size, :cream)
    picture.fill(
      x + direction * (13 + age / 3) - size / 2,
      y - 7 - age / 4,
      size - 1,
      size - 1,
      :cream,
    )
  }
}

// What it means for the coin to turn only when it hits something. Nothing here runs on the page.
//
// This goes by what a player sees in two ticks running. It doesn't ask the coin what it hit, and it
// doesn't use the functions that find a hit, so that it can't share a mistake with them.
import ./coin { gravity, lift_height }
import ./game { Fall }
import ./row { Thing, stamp_reach }
import ./stairs { coin_radius, concourse, drain_edge, hat_edge, step_height, wall }

// Whether a coin in this place touches a suitcase, or a shoe that's on the ground.
spec fn touches(thing: Thing, x: Int, height: Int, after: Fall) -> Bool {
  (x - thing.x).abs() < thing.kind.half_width() + coin_radius
    and height < thing.kind.height()
    and not (thing.kind is :shoe(side) and after.feet.of(side).stance == :lifted)
}

// Whether a shoe has just stamped, close to a coin in this place.
spec fn stamps_near(thing: Thing, x: Int, height: Int, before: Fall, after: Fall) -> Bool {
  thing.kind is :shoe(side)
    and before.feet.of(side).stance == :lifted
    and after.feet.of(side).stance == :stamping
    and (x - thing.x).abs() <= stamp_reach
    and height <= lift_height
}

// Whether a coin in this place is at a wall, a drum, the lid, or something that's now on its own
// step.
spec fn is_at_something(x: Int, height: Int, before: Fall, after: Fall) -> Bool {
  x.abs() + coin_radius == wall
    or (before.coin.step == concourse and height == 0 and x.abs() > hat_edge)
    or (before.coin.step == concourse
      and height == 0
      and x.abs() < drain_edge
      and before.coin.has_lid)
    or any thing in after.crowd[before.coin.step].things {
      touches(thing, x, height, after) or stamps_near(thing, x, height, before, after)
    }
}

// Whether the coin flew on under gravity alone, unless its flight took it to something. A tread can
// bounce it but not steer it, and the top of a thing can stop it short.
pub spec fn turns_only_at_something(before: Fall, after: Fall) -> Bool {
  was = before.coin
  now = after.coin
  x = (was.x + was.speed).clamp(coin_radius - wall, wall - coin_radius)
  height = max(was.height + was.rise, 0)
  new_height = now.height - (now.step - was.step) * step_height

  now.x == x
    and if is_at_something(x, height, before, after) {
      height <= new_height <= max(height, was.height)
    } else {
      now.speed == was.speed
        and new_height == height
        and (height == 0 or now.rise == was.rise - gravity)
    }
}

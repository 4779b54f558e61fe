import ../hands { only }

// One commuter stands at 60 pixels, so the toes are at 31 and 89, and the heels at 53 and 67.
const left_shoe = Thing(:shoe(:left), 4200)
const right_shoe = Thing(:shoe(:right), 7800)
const trolley = Thing(:trolley, 14000)

fn a_row() -> Row { Row([left_shoe, right_shoe, trolley]) }

fn left_up() -> Feet {
  var feet = Feet()
  for _ in 0..20 { feet = feet.next(only(:left)) }
  feet
}

// Runs the coin until it hits something other than the tread.
fn Coin.until_hit(self, feet: Feet) -> Coin {
  var coin = @next(a_row(), feet, none)
  while coin.hit is none | some(:tread) { coin = coin.next(a_row(), feet, none) }
  coin
}

fn stamped_at(x: Int, lift: Age = full_lift, height: Int = 0) -> Coin {
  Coin { step: 3, x, height }.next(a_row(), Feet(), Stamp { side: :left, lift })
}

test "a rolling coin comes back off a shoe that's down" {
  coin = Coin { speed: 50 }.until_hit(Feet())
  expect (coin.hit, coin.x, coin.speed) == (some(Hit.thing(left_shoe)), 2650, -42)
}

test "it rolls under a lifted shoe, and the pinned one sends it back faster" {
  coin = Coin { speed: 50 }.until_hit(left_up())
  expect (coin.hit, coin.x, coin.speed) == (some(Hit.bumper(right_shoe)), 6250, -66)
}

test "it glances off the top of a suitcase, toward the nearer end" {
  coin = Coin { x: 14100, height: 5000 }.until_hit(Feet())
  expect coin.hit == Hit.thing(trolley) and coin.height == 2200
  expect coin.speed == 42 and coin.rise > 0
}

test "it falls between two heels, and doesn't bounce from one to the other forever" {
  var coin = Coin { x: each(43..=77) * pixel, height: 5000 }
  while coin.height > 0 {
    coin = coin.next(a_row(), Feet(), none)
    expect coin.step == 0
  }
}

test "it comes back off the wall" {
  coin = Coin { x: -17000, speed: -60 }.until_hit(Feet())
  expect (coin.hit, coin.x, coin.speed) == (some(Hit.wall), -18300, 60)
}

test "left alone, it hops off the edge to the next step" {
  coin = Coin {}.until_hit(Feet())
  expect coin == Coin { step: 1, height: step_height, rise: edge_hop, hit: :edge }
}

test "a stamp knocks it off the step and away from the shoe, even toward the wrong hat" {
  expect stamped_at(3000).hit == Hit.knock(left_shoe) and stamped_at(3000).step == 4
  expect stamped_at(3000).speed == -78
  expect stamped_at(6000).speed == 78
}

test "from dead center it goes toward the drain, or toward a shoe's own hat on the center line" {
  side = each(Side.left, Side.right)
  for (x, speed) in [(-25, 42), (25, -42), (0, side.sign * 42)] {
    shoe = Thing(:shoe(side), x)
    expect Coin { x, height: 900 }.bounced_off(shoe, Feet(), 1000)?.speed == speed
  }
}

test "a longer lift knocks harder, up to a limit" {
  expect stamped_at(3000, lift: 10).speed == -40
  expect stamped_at(3000, lift: 140).speed == -78
}

test "a stamp misses a coin that's too far, too high, or only near the rival's shoe" {
  expect stamped_at(1500).hit == Hit.knock(left_shoe)
  expect stamped_at(1499).speed == 0
  expect stamped_at(3000, height: 1601).speed == 0
  expect stamped_at(9600).speed == 0
}

test "wherever and however it leaves the last step, it ends in a hat or the drain" {
  for x in -farthest..=farthest by 300 {
    for speed in [-78, -42, 0, 42, 78] {
      var coin = Coin { step: concourse, x, speed, height: step_height, rise: knock_hop }
      while coin.outcome() is none {
        coin = coin.next(Row([]), Feet(), none)
        expect coin.ticks < 200
      }
    }
  }
}

test "a drum bounces a coin into the hat beside it, wherever it's struck" {
  for side in Side.all {
    for distance in hat_edge + 1..=farthest {
      var coin = Coin { step: concourse, x: side.sign * distance }.next(Row([]), Feet(), none)
      expect coin.hit == Hit.drum
      while coin.outcome() is none { coin = coin.next(Row([]), Feet(), none) }
      expect coin.outcome() == Outcome.hat(side)
    }
  }
}

// A coin in the tick in which it comes down at `x` on the concourse.
fn come_down(x: Int, speed: Int, has_lid: Bool) -> Coin {
  coin = Coin { step: concourse, x: x - speed, speed, height: 100, rise: -200, has_lid }
  coin.next(Row([]), Feet(), none)
}

fn Coin.at_rest(self) -> Coin {
  var coin = self
  while coin.outcome() is none { coin = coin.next(Row([]), Feet(), none) }
  coin
}

test "the lid is just as wide as the drain" {
  sign = each(-1, 1)
  hat = Outcome.hat(if sign < 0 { :left } else { :right })
  bounced = come_down(sign * 2390, 42, true)
  expect bounced.hit == Hit.lid and bounced.outcome() is none
  expect bounced.at_rest().x == sign * 9490 and bounced.at_rest().outcome() == hat
  expect come_down(sign * 2400, 42, true).outcome() == hat
  expect come_down(sign * 2390, 42, false).outcome() == Outcome.drain
}

test "the lid bounces a coin into the nearer hat as a drum would, whichever way it was traveling" {
  side = each(Side.left, Side.right)
  speed = each(-78, 0, 30)
  off_drum = come_down(-side.sign * 15000, speed, false)
  for distance in 1..drain_edge {
    coin = come_down(side.sign * distance, speed, true)
    expect coin.hit == Hit.lid and (coin.speed, coin.rise) == (off_drum.speed, off_drum.rise)
    expect coin.at_rest().outcome() == Outcome.hat(side)
  }
}

test "at dead center on the lid, a moving coin carries on, and one that fell straight down is stuck" {
  expect come_down(0, -42, true).at_rest().outcome() == Outcome.hat(:left)
  expect come_down(0, 42, true).at_rest().outcome() == Outcome.hat(:right)
  expect come_down(0, 0, true).outcome() == Outcome.stuck
}

expect Coin { step: concourse, x: -2400 }.outcome() == Outcome.hat(:left)
expect Coin { step: concourse, x: 2399 }.outcome() == Outcome.drain
expect Coin { step: concourse, x: 12800 }.outcome() == Outcome.hat(:right)
expect Coin { step: concourse, x: 12801 }.outcome() is none
expect Coin { step: concourse - 1, x: 5000 }.outcome() is none

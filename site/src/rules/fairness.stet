// The proof that the game favors neither side. Nothing here runs on the page.
//
// If the players trade their key presses, everything happens in the mirror. So for each way that
// Left can win a coin from a crowd, there's exactly one way that Right can.
import ./coin { Coin, Hit, Outcome, Place }
import ./crowd { Crowd, Gait }
import ./feet { Feet, Stamp }
import ./game { Fall, Game }
import ./row { Row }
import ./side { Both, Side }
import ./walking

// Presses that come together lift nobody.
pub proof fn a_tie_lifts_nobody(feet: Feet) {
  require feet.left.stance is :planted | :tensing and feet.right.stance is :planted | :tensing

  spec after = feet.next(Both { left: true, right: true })
  claim after.left.stance == :jammed and after.right.stance == :jammed
}

fn mirrored_hit(hit: Hit) -> Hit {
  match hit {
    :thing(thing) => :thing(thing.mirrored())
    :bumper(shoe) => :bumper(shoe.mirrored())
    :knock(shoe) => :knock(shoe.mirrored())
    else => hit
  }
}

fn mirrored_stamp(stamp: Stamp) -> Stamp { Stamp { ..stamp, side: stamp.side.rival() } }

spec fn are_mirrored_coins(one: Coin, other: Coin) -> Bool {
  one.x == -other.x
    and one.speed == -other.speed
    and one == Coin { ..other, x: one.x, speed: one.speed, hit: other.hit.map(mirrored_hit) }
}

spec fn are_mirrored_crowds(one: Crowd, other: Crowd) -> Bool {
  every step in 0..one.size { one[step].mirrors(other[step]) }
}

spec fn are_mirrored(one: Fall, other: Fall) -> Bool {
  one.gait == other.gait
    and are_mirrored_crowds(one.crowd, other.crowd)
    and one.feet == other.feet.swapped()
    and are_mirrored_coins(one.coin, other.coin)
}

proof fn a_swing_is_fair(one: Row, other: Row, i: Int, lifted: Side) {
  require one.mirrors(other) and 0 <= i < one.things.size
  claim walking.swung(one, i, lifted)
    == walking.swung(other, one.things.size - 1 - i, lifted.rival()).mirrored()
}

proof fn shoes_are_fair(one: Row, other: Row, lifted: Side) {
  require one.mirrors(other)
  claim one.swung(lifted).mirrors(other.swung(lifted.rival()))

  prove every i in 0..one.things.size {
    walking.swung(one, i, lifted)
      == walking.swung(other, one.things.size - 1 - i, lifted.rival()).mirrored()
  } by {
    a_swing_is_fair(one, other, i, lifted)
  }
}

proof fn trolleys_are_fair(one: Row, other: Row) {
  require one.mirrors(other)
  claim one.rolled().mirrors(other.rolled())

  prove every i in 0..one.things.size {
    walking.rolled(one, i) == walking.rolled(other, one.things.size - 1 - i).mirrored()
  }
}

proof fn walking_is_fair(one: Row, other: Row, lifted: Side?) {
  require one.mirrors(other)
  claim one.next(lifted).mirrors(other.next(lifted?.rival()))

  if lifted is some(side) {
    shoes_are_fair(one, other, side)
    trolleys_are_fair(one.swung(side), other.swung(side.rival()))
  }
}

proof fn finding_a_thing_is_fair(one: Row, other: Row, x: Place) {
  require one.mirrors(other)
  claim one.thing_at(x) == other.thing_at(-x)?.mirrored()
}

proof fn finding_a_shoe_is_fair(one: Row, other: Row, side: Side, x: Place) {
  require one.mirrors(other)
  claim one.shoe_near(side.rival(), x) == other.shoe_near(side, -x)?.mirrored()
}

proof fn the_coin_is_fair(
  one: Coin,
  other: Coin,
  row: Row,
  other_row: Row,
  feet: Feet,
  stamp: Stamp?,
) {
  require are_mirrored_coins(one, other) and row.mirrors(other_row)
  claim if one.next(row, feet.swapped(), stamp.map(mirrored_stamp)) returns next {
    if other.next(other_row, feet, stamp) returns mirror { are_mirrored_coins(next, mirror) }
  }

  x = (one.x + one.speed).clamp(-coin.farthest, coin.farthest)
  finding_a_thing_is_fair(row, other_row, x)
  if stamp is some(given) { finding_a_shoe_is_fair(row, other_row, given.side, x) }
}

// This holds in any state, with any keys, including both at once.
pub proof fn each_tick_is_fair(one: Fall, other: Fall, keys: Both<Bool>) {
  require are_mirrored(one, other)
  claim are_mirrored(one.after(keys), other.after(keys.swapped()))

  // The feet and their stamp are mirrored, and so the crowd is, and then the coin.
  prove one.feet.next(keys) == other.feet.next(keys.swapped()).swapped()
  prove one.feet.stamp(keys) == other.feet.stamp(keys.swapped()).map(mirrored_stamp)

  lifted = one.feet.next(keys).lifted()
  prove every step in 0..one.crowd.size {
    one.crowd[step].next(lifted).mirrors(other.crowd[step].next(lifted?.rival()))
  } by {
    walking_is_fair(one.crowd[step], other.crowd[step], lifted)
  }

  prove are_mirrored_crowds(one.after(keys).crowd, other.after(keys.swapped()).crowd)

  the_coin_is_fair(
    one.coin,
    other.coin,
    one.after(keys).crowd[one.coin.step],
    other.after(keys.swapped()).crowd[other.coin.step],
    other.feet.next(keys.swapped()),
    other.feet.stamp(keys.swapped()),
  )
}

// Whether `one` is a coin's fall from the top, tick by tick, when these keys are held, and `other`
// is its fall through the same crowd when the players trade keys. Every crowd starts as its own
// mirror image.
spec fn are_traded_falls(
  gait: Gait,
  crowd: Crowd,
  has_lid: Bool,
  keys: [Both<Bool>],
  one: [Fall],
  other: [Fall],
) -> Bool {
  are_mirrored_crowds(crowd, crowd)
    and one.size == keys.size + 1
    and other.size == keys.size + 1
    and one[0] == Fall { gait, crowd, coin: Coin { has_lid } }
    and other[0] == Fall { gait, crowd, coin: Coin { has_lid } }
    and every i in 0..keys.size {
      one[i].leads_to(keys[i], one[i + 1]) and other[i].leads_to(keys[i].swapped(), other[i + 1])
    }
}

// This adds to `each_match_is_fair` in fair_play.stet, which covers only the crowds that a number
// gathers, in the order that a match meets them. Here a single coin is fair in any crowd that's its
// own mirror image, with the lid or without it.
pub proof fn each_crowd_is_fair(
  gait: Gait,
  crowd: Crowd,
  has_lid: Bool,
  keys: [Both<Bool>],
  one: [Fall],
  other: [Fall],
  tick: Int,
) {
  require are_traded_falls(gait, crowd, has_lid, keys, one, other) and 0 <= tick <= keys.size
  claim are_mirrored(one[tick], other[tick])
  claim every side: Side {
    (one[tick].coin.outcome() == Outcome.hat(side))
      == (other[tick].coin.outcome() == Outcome.hat(side.rival()))
  }

  if tick > 0 {
    each_crowd_is_fair(gait, crowd, has_lid, keys, one, other, tick - 1)
    each_tick_is_fair(one[tick - 1], other[tick - 1], keys[tick - 1])
  }
}

pub spec fn are_mirrored_games(one: Game, other: Game) -> Bool {
  are_mirrored(one.fall, other.fall)
    and one.seed == other.seed
    and one.rested == other.rested
    and one.outcomes.size == other.outcomes.size
    and one.score(:left) == other.score(:right)
    and one.score(:right) == other.score(:left)
}

proof fn landing_is_fair(one: Coin, other: Coin) {
  require are_mirrored_coins(one, other)
  claim one.outcome() == match other.outcome() {
    some(:hat(side)) => some(Outcome.hat(side.rival()))
    else => other.outcome()
  }
}

// The scoring, the rest between coins and the choice of the next crowd favor neither side.
pub proof fn each_tick_of_a_game_is_fair(one: Game, other: Game, keys: Both<Bool>) {
  require are_mirrored_games(one, other)
  require one.after(keys) returns _ and other.after(keys.swapped()) returns _
  claim are_mirrored_games(one.after(keys), other.after(keys.swapped()))

  each_tick_is_fair(one.fall, other.fall, keys)

  // The two coins end up in mirrored places, so the scores are traded, and the next two coins agree
  // about the lid.
  (next, mirror) = (one.after(keys), other.after(keys.swapped()))
  (fall, other_fall) = (one.fall.after(keys), other.fall.after(keys.swapped()))
  landing_is_fair(one.fall.coin, other.fall.coin)
  landing_is_fair(fall.coin, other_fall.coin)
  prove next.score(:left) == mirror.score(:right) and next.score(:right) == mirror.score(:left)
  prove next.rested == mirror.rested and next.outcomes.size == mirror.outcomes.size
  prove (next.fall.coin.outcome() is none) == (mirror.fall.coin.outcome() is none)
  prove are_mirrored(next.fall, mirror.fall)
}

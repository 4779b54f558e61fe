// The keys that the tests' players hold in a tick.
import random
import ./rules/game { Game }
import ./rules/side { Both, Side }

pub const neither = Both { left: false, right: false }
pub const both = Both { left: true, right: true }

pub fn only(side: Side) -> Both<Bool> { Both { left: side == :left, right: side == :right } }

// The keys for a player who's always up, and stamps whenever that would help.
pub fn playing_alone(game: Game, side: Side) -> Both<Bool> {
  if game.fall.aim(side) == side and game.fall.feet.of(side).is_up() { neither } else { only(side) }
}

// Stands in for two people. Unlike robots, they press at any time, and often at the same time. Each
// pair of keys is kept for a moment, a lift or a long lean.
pub fn random_keys(seed: Int, ticks: Int) -> List<Both<Bool>> {
  var rng = random.new(seed), keys = List<Both<Bool>>()
  while keys.size < ticks {
    longest = [6, 80, 320][rng.below(3)]
    held = Both { left: rng.below(2) == 0, right: rng.below(2) == 0 }
    keys.grow_by(1 + rng.below(longest), held)
  }

  keys.truncate(ticks)
  keys
}

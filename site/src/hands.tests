// Stands in for two people. Unlike robots, they press at any time, and often at the same time.
import random
import ./rules/side { Both }

// The keys that they hold in each tick. Each pair is kept for a moment, a lift or a long lean.
pub fn random_keys(seed: Int, ticks: Int) -> List<Both<Bool>> {
  var rng = random.new(seed), keys = List<Both<Bool>>()
  while keys.size < ticks {
    longest = [6, 80, 320][rng.below(3)]
    held = Both { left: rng.below(2) == 0, right: rng.below(2) == 0 }
    keys.grow_by(1 + rng.below(longest), held)
  }

  keys.truncate(ticks)
  keys
}

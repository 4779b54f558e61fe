// Which sides are being held, by whatever keys and fingers are down.
import ./rules/side { Both, Side }

// A key goes by its place on the keyboard, which Shift can't change while it's held.
pub type Grip = key(code: Text) | pointer(id: Int)

const neither = Both { left: false, right: false }

pub type Controls {
  pub readonly grips: Map<Grip, Side> = Map(),
  fresh: Both<Bool> = neither,  // These sides have been pressed since the last tick.
}

pub fn Controls.new() -> Controls { Controls {} }

// Whether this side's key counts as down in the coming tick.
spec fn Controls.is_down(self, side: Side) -> Bool {
  @fresh.of(side) or any _, held in @grips { held == side }
}

// A letter counts by its name or by its place, so that the game works on any keyboard layout.
pub fn side_of_key(name: Str, code: Str) -> Side? {
  if name is "a" | "A" | "ArrowLeft" or code == "KeyA" { return :left }
  if name is "l" | "L" | "ArrowRight" or code == "KeyL" { :right } else { none }
}

pub fn Controls.press(edit self, grip: Grip, side: Side) {
  // A new press always counts, and does nothing to the rival's.
  claim if not (old @grips).has(grip) { @grips.get(grip) == side and @fresh.of(side) }
  claim @is_down(side.rival()) == (old self).is_down(side.rival())
  claim every other, held in old @grips { @grips.get(other) == held }

  if @grips.has(grip) { return }
  @grips[grip] = side
  if side == :left { @fresh.left = true } else { @fresh.right = true }
}

pub fn Controls.release(edit self, grip: Grip) {
  // Only that grip is let go, and no tap is forgotten.
  claim not @grips.has(grip) and @fresh == old @fresh
  claim every other: Grip {
    other == grip or @grips.get(other) == (old @grips).get(other)
  }

  _ = @grips.swap_remove(grip)
}

// A finger's release is never heard once its pad has gone, so a change of screen keeps only keys.
pub fn Controls.keep_only_held_keys(edit self) {
  claim every grip: Grip {
    if grip is :key(_) { @grips.get(grip) == (old @grips).get(grip) } else { not @grips.has(grip) }
  }

  claim @fresh == neither

  @grips.retain((grip, _) => grip is :key(_))
  @fresh = neither
}

// The keys for one tick. A press that was over before the tick came still counts, once.
pub fn Controls.for_tick(edit self) -> Both<Bool> {
  // Each side's key depends on its own presses alone.
  claim every side: Side { result.of(side) == (old self).is_down(side) }
  claim @grips == old @grips and @fresh == neither

  fresh = replace(edit @fresh, neither)
  Both { left: fresh.left or @is_held(:left), right: fresh.right or @is_held(:right) }
}

fn Controls.is_held(self, side: Side) -> Bool { @grips.any((_, held) => held == side) }

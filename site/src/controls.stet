// Which sides are being held, by whatever keys and fingers are down.
import ./rules/side { Both, Side }

// A key goes by its place on the keyboard, which Shift can't change while it's held.
pub type Grip = key(code: Text) | pointer(id: Int)

const neither = Both { left: false, right: false }

pub type Controls {
  grips: Map<Grip, Side> = Map(),
  fresh: Both<Bool> = neither,  // These sides have been pressed since the last tick.
}

pub fn Controls.new() -> Controls { Controls {} }

// A letter counts by its name or by its place, so that the game works on any keyboard layout.
pub fn side_of_key(name: Str, code: Str) -> Side? {
  if name is "a" | "A" | "ArrowLeft" or code == "KeyA" { return :left }
  if name is "l" | "L" | "ArrowRight" or code == "KeyL" { :right } else { none }
}

pub fn Controls.press(edit self, grip: Grip, side: Side) {
  if @grips.has(grip) { return }
  @grips[grip] = side
  if side == :left { @fresh.left = true } else { @fresh.right = true }
}

pub fn Controls.release(edit self, grip: Grip) { _ = @grips.swap_remove(grip) }

// A finger's release is never heard once its pad has gone, so a change of screen keeps only keys.
pub fn Controls.keep_only_held_keys(edit self) {
  @grips.retain((grip, _) => grip is :key(_))
  @fresh = neither
}

// The keys for one tick. A press that was over before the tick came still counts, once.
pub fn Controls.for_tick(edit self) -> Both<Bool> {
  fresh = replace(edit @fresh, neither)
  Both { left: fresh.left or @is_held(:left), right: fresh.right or @is_held(:right) }
}

fn Controls.is_held(self, side: Side) -> Bool { @grips.any((_, held) => held == side) }

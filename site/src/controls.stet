// Which sides are being held, by whatever keys and fingers are down.
import ./rules/side { Both, Side }

// A key goes by its place on the keyboard, which Shift can't change while it's held. One finger
// is usually two grips, a pointer and a touch, and `Holdable` in fingers.stet says why.
pub type Grip = key(code: Text) | pointer(id: Int) | touch(id: Int)

const no_changes = Both<Size> { left: 0, right: 0 }

pub type Controls {
  pub readonly grips: Map<Grip, Side> = Map(),

  // This counts the times that each side was taken hold of or let go, which no tick has heard yet.
  unheard: Both<Size> = no_changes,

  // During a pause, this counts those of them that came before it.
  before_pause: Both<Size> = no_changes,
}

pub fn Controls.new() -> Controls { Controls {} }

// Whether this side's key is down, as far as the rules have heard.
spec fn Controls.is_heard_down(self, side: Side) -> Bool {
  @has_grip_on(side) != (@unheard.of(side) % 2 == 1)
}

spec fn Controls.has_grip_on(self, side: Side) -> Bool {
  any _, held in @grips { held == side }
}

// Whether each side has one more change to be heard if it was taken hold of or let go, and
// otherwise just those that it had.
spec fn keeps_each_change(before: Controls, after: Controls) -> Bool {
  every side: Side {
    has_changed = after.has_grip_on(side) != before.has_grip_on(side)
    after.unheard.of(side) == before.unheard.of(side) + (if has_changed { 1 } else { 0 })
      and after.before_pause == before.before_pause
  }
}

// A letter counts by its name or by its place, so that the game works on any keyboard layout.
pub fn side_of_key(name: Str, code: Str) -> Side? {
  if name is "a" | "A" | "ArrowLeft" or code == "KeyA" { return :left }
  if name is "l" | "L" | "ArrowRight" or code == "KeyL" { :right } else { none }
}

pub fn Controls.press(edit self, grip: Grip, side: Side) {
  // A new press always counts, and does nothing to the rival's.
  claim if not (old @grips).has(grip) { @grips.get(grip) == side }
  claim @has_grip_on(side.rival()) == (old self).has_grip_on(side.rival())
  claim every other, held in old @grips { @grips.get(other) == held }
  claim keeps_each_change(old self, self)

  if @grips.has(grip) { return }
  if not @is_held(side) { @count_change(side) }
  @grips[grip] = side
}

pub fn Controls.release(edit self, grip: Grip) {
  // Only that grip is let go, and no tap is forgotten.
  claim not @grips.has(grip) and keeps_each_change(old self, self)
  claim every other: Grip {
    other == grip or @grips.get(other) == (old @grips).get(other)
  }

  side = @grips.swap_remove(grip) else return
  if not @is_held(side) { @count_change(side) }
}

fn Controls.count_change(edit self, side: Side) {
  if side == :left { @unheard.left += 1 } else { @unheard.right += 1 }
}

// A finger's release is never heard once its pad has gone, so only keys outlast a match.
pub fn Controls.keep_only_held_keys(edit self) {
  claim every grip: Grip {
    if grip is :key(_) { @grips.get(grip) == (old @grips).get(grip) } else { not @grips.has(grip) }
  }

  claim @unheard == no_changes

  @grips.retain((grip, _) => grip is :key(_))
  @unheard = no_changes
}

pub fn Controls.pause(edit self) {
  claim identical(self, Controls { ..old self, before_pause: old @unheard })

  @before_pause = @unheard
}

// The changes that were made during the pause cancel out in pairs.
pub fn Controls.resume(edit self) {
  // The rules will hear all that came before the pause, and then just what's held now.
  claim every side: Side {
    earlier = (old @before_pause).of(side)
    earlier <= @unheard.of(side) <= earlier + 1
      and @is_heard_down(side) == (old self).is_heard_down(side)
  }

  claim @grips == old @grips

  @unheard.left = @before_pause.left + (@unheard.left - @before_pause.left).floor_mod(2)
  @unheard.right = @before_pause.right + (@unheard.right - @before_pause.right).floor_mod(2)
}

// The keys for one tick. A press or a letting go that was over before the tick came still counts.
pub fn Controls.for_tick(edit self) -> Both<Bool> {
  // Each side's key depends on its own changes alone, and a tick hears the oldest of them.
  claim every side: Side {
    waiting = (old @unheard).of(side)
    (result.of(side) != (old self).is_heard_down(side)) == (waiting > 0)
      and @is_heard_down(side) == result.of(side)
      and @unheard.of(side) == max(waiting - 1, 0)
  }

  claim @grips == old @grips

  @unheard = Both { left: max(@unheard.left - 1, 0), right: max(@unheard.right - 1, 0) }
  Both { left: @was_held(:left), right: @was_held(:right) }
}

pub fn Controls.is_held(self, side: Side) -> Bool { @grips.any((_, held) => held == side) }

// Whether the side was held before its unheard changes, each of which undoes the one before.
fn Controls.was_held(self, side: Side) -> Bool { @is_held(side) == (@unheard.of(side) % 2 == 0) }

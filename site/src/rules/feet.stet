// Whose feet are up, and what a key does to them. Time is counted in ticks, 120 to the second.
import ./side { Both, Side }

// Presses this close together are simultaneous. A keyboard reports its keys one at a time, so
// without some slack its wiring would settle every tie.
const tie_ticks = 4
const shortest_lift = 10
pub const longest_lift = 144
const stamp_ticks = 40
pub const helpless_ticks = 130

pub type Stance =
  | planted
  | tensing  // The key is down, and the rival still has time to tie.
  | lifted
  | stamping
  | helpless  // The key was held too long.
  | jammed    // The press was a tie, and the key has to be let go.

pub type Age = Int where 0 <= it <= longest_lift

// All of one player's feet, which move as one. `age` is how long they've been in this stance.
// `is_let_go` remembers a key that came up too early in a lift to stamp at once.
pub data Foot { stance: Stance = :planted, age: Age = 0, is_let_go: Bool = false }

pub fn Foot.is_up(self) -> Bool { @stance == :lifted }

pub fn Foot.has_just(self, stance: Stance) -> Bool { @stance == stance and @age == 0 }

// Whether the coming tick is the rival's last chance to tie.
pub fn Foot.is_about_to_lift(self) -> Bool { @stance == :tensing and @age + 1 >= tie_ticks }

fn Foot.wants_to_lift(self, is_held: Bool) -> Bool {
  @stance == :tensing or (@stance == :planted and is_held)
}

fn Foot.next_stance(self, is_held: Bool, is_pinned: Bool, is_tied: Bool) -> Stance {
  if is_tied { return :jammed }
  match @stance {
    :planted if is_held and not is_pinned => :tensing
    :tensing if @is_about_to_lift() => :lifted
    :lifted if (@is_let_go or not is_held) and @age >= shortest_lift => :stamping
    :lifted if @age == longest_lift => :helpless
    :stamping if @age >= stamp_ticks => :planted
    :helpless if @age >= helpless_ticks => :planted
    :jammed if not is_held => :planted
    else => @stance
  }
}

fn Foot.next(self, is_held: Bool, is_pinned: Bool, is_tied: Bool) -> Foot {
  stance = @next_stance(is_held, is_pinned, is_tied)
  Foot {
    stance,
    age: if stance == @stance { min(@age + 1, longest_lift) } else { 0 },
    is_let_go: stance is :tensing | :lifted and (@is_let_go or not is_held),
  }
}

pub type Feet { pub readonly left: Foot, pub readonly right: Foot }
  // No commuter ever has both feet in the air, or even one in the air and the other about to be.
  claim not (@left.stance is :lifted | :tensing and @right.stance is :lifted | :tensing)

pub fn Feet.new() -> Feet { Feet { left: Foot {}, right: Foot {} } }

pub fn Feet.of(self, side: Side) -> Foot {
  if side == :left { @left } else { @right }
}

pub fn Feet.lifted(self) -> Side? {
  claim every side: Side { (result == side) == (@of(side).stance == :lifted) }

  if @left.is_up() { :left } else if @right.is_up() { :right } else { none }
}

pub fn Feet.is_pinned(self, side: Side) -> Bool { @of(side.rival()).is_up() }

spec fn Feet.has_let_go(self, side: Side, keys: Both<Bool>) -> Bool {
  @of(side).is_let_go or not keys.of(side)
}

// The feet one tick later. Both sides are worked out from the same old state, so neither is first.
pub fn Feet.next(self, keys: Both<Bool>) -> Feet {
  claim every side: Side {
    if @is_pinned(side) { not result.of(side).is_up() }
  }

  // Feet never go up unasked, and a press is never lost unless the rival is up or pressing too.
  claim every side: Side {
    (foot, rival) = (@of(side), @of(side.rival()))
    is_pressing = foot.stance == :tensing or (foot.stance == :planted and keys.of(side))
    is_due = foot.stance == :tensing and foot.age + 1 >= tie_ticks
    match result.of(side).stance {
      :tensing => is_pressing and not is_due
      :lifted => is_due or foot.stance == :lifted
      else => not is_pressing
        or rival.stance is :tensing | :lifted
        or (rival.stance == :planted and keys.of(side.rival()))
    }
  }

  // Whatever the rival does, feet stay up until they're let go or held too long.
  claim every side: Side {
    (age, stance) = (@of(side).age, result.of(side).stance)
    match @of(side).stance {
      :lifted if @has_let_go(side, keys) and age >= shortest_lift => stance == :stamping
      :lifted => stance == if age < longest_lift { Stance.lifted } else { Stance.helpless }
      :helpless => stance == if age < helpless_ticks { Stance.helpless } else { Stance.planted }
      else => stance != :helpless
    }
  }

  // Pressing again doesn't take back a letting go, which lasts as long as its lift and no longer.
  claim every side: Side {
    foot = result.of(side)
    foot.is_let_go == (foot.stance is :tensing | :lifted and @has_let_go(side, keys))
  }

  // After a tie, each player has to let go.
  claim every side: Side {
    if @of(side).stance == :jammed { (result.of(side).stance == :jammed) == keys.of(side) }
  }

  // A player is free again once a stamp or a tie is over, and stays free until they press.
  claim every side: Side {
    (foot, stance) = (@of(side), result.of(side).stance)
    match foot.stance {
      :stamping => stance == if foot.age < stamp_ticks { Stance.stamping } else { Stance.planted }
      :planted | :jammed => keys.of(side) or stance == :planted
      else => true
    }
  }

  // Every stance is timed from its start, so none can outstay its limit.
  claim every side: Side {
    (was, now) = (@of(side), result.of(side))
    now.age == if now.stance == was.stance { min(was.age + 1, longest_lift) } else { 0 }
  }

  is_tied = @left.wants_to_lift(keys.left) and @right.wants_to_lift(keys.right)
  Feet {
    left: @left.next(keys.left, @right.is_up(), is_tied),
    right: @right.next(keys.right, @left.is_up(), is_tied),
  }
}

// Frees a player from a tie, with no time passing.
pub fn Feet.end_tie(edit self, side: Side) {
  if @of(side).stance != :jammed { return }
  if side == :left { @left = Foot {} } else { @right = Foot {} }
}

// A player's feet coming down on purpose, after `lift` ticks in the air.
pub data Stamp { side: Side, lift: Age }

// The stamp that these keys cause in the coming tick, if any.
pub fn Feet.stamp(self, keys: Both<Bool>) -> Stamp? {
  // Only letting go is a stamp, so feet that drop in a teeter knock nothing.
  claim if result is some(stamp) { @of(stamp.side).is_up() and @has_let_go(stamp.side, keys) }

  // Feet that are seen to stamp always do, with the force of their lift.
  claim every side: Side {
    if @of(side).stance == :lifted and @next(keys).of(side).stance == :stamping {
      result == Stamp { side, lift: @of(side).age }
    }
  }

  side: Side = if @left.is_up() { :left } else { :right }
  if not @next(keys).of(side).has_just(:stamping) { return none }
  Stamp { side, lift: @of(side).age }
}

pub fn Feet.swapped(self) -> Feet { Feet { left: @right, right: @left } }

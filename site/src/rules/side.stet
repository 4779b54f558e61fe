// The two players. Each has one foot of every commuter, and the hat on that side of the stairs.

// `sign` is the direction of the side's hat, where x grows to the right.
pub table Side | sign: Int | label: Str {
  left         | -1        | "Left"
  right        | 1         | "Right"
}

pub fn Side.rival(self) -> Side {
  if self == :left { :right } else { :left }
}

// One value for each player.
pub data Both<T> { left: T, right: T }

pub fn Both.of<T: Copy>(self, side: Side) -> T {
  if side == :left { @left } else { @right }
}

pub fn Both.swapped<T: Copy>(self) -> Both<T> { Both { left: @right, right: @left } }

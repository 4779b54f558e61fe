// What stands on one step.
import ./side { Side }
import ./stairs { coin_radius, pixel, wall }

// A stamp reaches a coin whose middle is this close to the shoe's.
pub const stamp_reach = 27 * pixel

pub type Kind = shoe(Side) | briefcase | trolley

pub fn Kind.half_width(self) -> Int {
  match self {
    :shoe(_) => 11 * pixel
    :briefcase => 10 * pixel
    :trolley => 8 * pixel
  }
}

pub fn Kind.height(self) -> Int {
  match self {
    :shoe(_) => 10 * pixel
    :briefcase => 14 * pixel
    :trolley => 22 * pixel
  }
}

// Nothing stands on the center line, where it would have to send the coin to one side.
pub data Thing { kind: Kind, x: Int } where kind.half_width() + coin_radius <= x.abs() <= wall

pub fn Thing.mirrored(self) -> Thing {
  Thing { kind: if @kind is :shoe(side) { :shoe(side.rival()) } else { @kind }, x: -@x }
}

// Whether a coin at `x` is in line with this thing, at whatever height.
pub fn Thing.is_in_line(self, x: Int) -> Bool { (x - @x).abs() < @kind.half_width() + coin_radius }

pub fn Thing.can_knock(self, side: Side, x: Int) -> Bool {
  @kind == :shoe(side) and (x - @x).abs() <= stamp_reach
}

pub type Row { pub readonly things: List<Thing> }
  // For each left shoe there's a right shoe in the mirror-image place, and suitcases pair up too.
  claim every thing in @things { @things.has(thing.mirrored()) }

pub fn Row.new(half: [Thing]) -> Row { Row { things: half + half.map(thing => thing.mirrored()) } }

// The thing that a coin at `x` is in line with. Like `shoe_near`, this answers for the left by
// looking in the mirror, so that the order of the list can't favor a side.
pub fn Row.thing_at(self, x: Int) -> Thing? {
  claim if result is some(thing) { @things.has(thing) and thing.is_in_line(x) }
  claim if result is none {
    every thing in @things { not thing.is_in_line(x) }
  }

  found = try @things.first_where(thing => thing.is_in_line(x.abs()))
  if x < 0 { found.mirrored() } else { found }
}

// The shoe of this side whose stamp would reach a coin at `x`.
pub fn Row.shoe_near(self, side: Side, x: Int) -> Thing? {
  claim if result is some(shoe) { @things.has(shoe) and shoe.can_knock(side, x) }
  claim if result is none {
    every thing in @things { not thing.can_knock(side, x) }
  }

  is_mirrored = side == :left
  seen_at = if is_mirrored { -x } else { x }
  found = try @things.first_where(thing => thing.can_knock(:right, seen_at))
  if is_mirrored { found.mirrored() } else { found }
}

// What stands on one step.
import ./side { Side }
import ./stairs { coin_radius, pixel, wall }
import ./walking

// A stamp reaches a coin whose middle is this close to the shoe's.
pub const stamp_reach = 27 * pixel

// The coin fits through any gap with room to rattle.
pub const least_gap = 13 * pixel

// A suitcase's edge stays this far from the center line, so an untouched coin passes it.
pub const line_gap = 7 * pixel

// How far apart a commuter's shoes can be, middle to middle.
pub const least_spread = 36 * pixel
pub const most_spread = 54 * pixel

pub type Kind = shoe(Side) | briefcase | trolley

pub fn Kind.half_width(self) -> Int {
  match self {
    :shoe(_) => 11 * pixel
    :briefcase => 10 * pixel
    :trolley => 8 * pixel
  }
}

pub fn Kind.height(self) -> Int {
  match self {
    :shoe(_) => 10 * pixel
    :briefcase => 14 * pixel
    :trolley => 22 * pixel
  }
}

// Only a shoe can be on the center line, since only a shoe has a side to send the coin to.
// `heading` is the way that it goes in a walking crowd. A briefcase has none, and nor has a
// commuter who's waiting for the first lift. `start` is where it was gathered, which picks how it
// looks.
pub data Thing { kind: Kind, x: Int, heading: Side?, start: Int }
  where x.abs() <= wall
    and start.abs() <= wall
    and (kind is :shoe(_) or x.abs() >= kind.half_width() + line_gap)

pub fn Thing.new(kind: Kind, x: Int, heading: Side? = none) -> Thing {
  Thing { kind, x, heading, start: x }
}

pub fn Thing.left_edge(self) -> Int { @x - @kind.half_width() }

pub fn Thing.right_edge(self) -> Int { @x + @kind.half_width() }

pub fn Thing.mirrored(self) -> Thing {
  Thing {
    kind: if @kind is :shoe(side) { :shoe(side.rival()) } else { @kind },
    x: -@x,
    heading: @heading?.rival(),
    start: -@start,
  }
}

// Whether a coin at `x` is in line with this thing, at whatever height.
pub fn Thing.is_in_line(self, x: Int) -> Bool { (x - @x).abs() < @kind.half_width() + coin_radius }

pub fn Thing.can_knock(self, side: Side, x: Int) -> Bool {
  @kind == :shoe(side) and (x - @x).abs() <= stamp_reach
}

// Whether the things are in order from left to right, and clear of each other and the walls.
fn are_spaced(things: [Thing]) -> Bool {
  every j in 0..things.size {
    things[j].left_edge() >= least_gap - wall
      and things[j].right_edge() <= wall - least_gap
      and every i in 0..j { things[j].left_edge() - things[i].right_edge() >= least_gap }
  }
}

fn are_a_pair(left: Thing, right: Thing) -> Bool {
  left.kind == :shoe(:left)
    and right.kind == :shoe(:right)
    and least_spread <= right.x - left.x <= most_spread
    and left.heading == right.heading
}

// Whether each shoe is beside its commuter's other shoe, with the left one on the left.
fn are_paired(things: [Thing]) -> Bool {
  every i in 0..things.size {
    match things[i].kind {
      :shoe(:left) => i + 1 < things.size and are_a_pair(things[i], things[i + 1])
      :shoe(:right) => i > 0 and are_a_pair(things[i - 1], things[i])
      else => true
    }
  }
}

// Whether two trolleys are side by side only across the center line, where they can't meet.
fn are_trolleys_apart(things: [Thing]) -> Bool {
  every i in 1..things.size {
    things[i - 1].kind != :trolley
      or things[i].kind != :trolley
      or things[i - 1].x < 0 < things[i].x
  }
}

pub type Row { pub readonly things: List<Thing> }
  // The coin is never squeezed, and nobody's legs cross.
  claim are_spaced(@things) and are_trolleys_apart(@things)
  claim are_paired(@things)

pub spec fn Row.mirrors(self, other: Row) -> Bool {
  @things.size == other.things.size
    and every i in 0..@things.size { @things[i] == other.things[@things.size - 1 - i].mirrored() }
}

// A row that's its own mirror image, given what's right of the center line, from the middle
// outward.
pub fn Row.new(half: [Thing]) -> Row {
  claim result.mirrors(result)

  things = half.reversed().map(thing => thing.mirrored()) + half
  if not (are_spaced(things) and are_trolleys_apart(things) and are_paired(things)) {
    panic("a row was laid out wrongly")
  }

  Row { things }
}

// A walking row one tick later, where `lifted` is the side whose feet are up in that tick.
pub fn Row.next(self, lifted: Side?) -> Row {
  // Nothing comes, goes or jumps. Only lifted shoes and trolleys move, at most 30 and 18 pixels a
  // second.
  claim result.things.size == @things.size
  claim every i, was in @things {
    now = result.things[i]
    now.kind == was.kind and match was.kind {
      :shoe(side) if lifted == side => (now.x - was.x).abs() <= 25
      :trolley => (now.x - was.x).abs() <= 15
      else => now.x == was.x
    }
  }

  // The shoes go first, so a shoe has any room that a trolley wants too.
  if lifted is some(side) { @swung(side).rolled() } else { @rolled() }
}

pub fn Row.swung(self, lifted: Side) -> Row {
  Row { things: List.filled_by(@things.size, i => walking.swung(self, i, lifted)) }
}

pub fn Row.rolled(self) -> Row {
  Row { things: List.filled_by(@things.size, i => walking.rolled(self, i)) }
}

// The thing that a coin at `x` is in line with. There's never a second, so the order of the list
// can't favor a side.
pub fn Row.thing_at(self, x: Int) -> Thing? {
  claim if result is some(thing) { @things.has(thing) and thing.is_in_line(x) }
  claim every thing in @things {
    if thing.is_in_line(x) { result == thing }
  }

  @things.first_where(thing => thing.is_in_line(x))
}

// The one shoe of this side whose stamp would reach a coin at `x`.
pub fn Row.shoe_near(self, side: Side, x: Int) -> Thing? {
  claim if result is some(shoe) { @things.has(shoe) and shoe.can_knock(side, x) }
  claim every shoe in @things {
    if shoe.can_knock(side, x) { result == shoe }
  }

  @things.first_where(thing => thing.can_knock(side, x))
}

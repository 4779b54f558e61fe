// Lays out a crowd from a seed. Only the right half of each step is chosen, and Row mirrors it.
import random { Rng }
import ./row { Kind, Row, Thing, least_gap, least_spread, line_gap }
import ./stairs { Step, concourse, pixel, wall }

pub type Seed = Int where 1 <= it <= 9999, "Choose a crowd from 1 to 9999."

pub table Gait | label: Str {
  walking      | "Walking"
  standing     | "Standing"
}

// How far each shoe starts from the middle of its commuter. They all face up the stairs, so their
// left is ours.
pub const stride = least_spread / 2

// On the first step, one toe of each side is this far from the coin's path.
const face_off_gap = 10 * pixel

type Piece = commuter | luggage(Kind)

fn Piece.half_width(self) -> Int {
  match self {
    :commuter => stride + Kind.shoe(:right).half_width()
    :luggage(kind) => kind.half_width()
  }
}

// A piece is right of the center line. A commuter heads toward that line, and a trolley away from
// it.
fn Piece.things(self, x: Int) -> List<Thing> {
  match self {
    :commuter => [
      Thing(:shoe(:left), x - stride, heading: :left),
      Thing(:shoe(:right), x + stride, heading: :left),
    ]
    :luggage(kind) => [Thing(kind, x, heading: if kind == :trolley { :right } else { none })]
  }
}

// Spreads the pieces between `start` and the wall, sharing out the spare room at random.
fn spread(pieces: [Piece], start: Int, edit rng: Rng) -> List<Thing> {
  spare = wall - start - pieces.sum(piece => 2 * piece.half_width() + least_gap)
  shifts = List.filled_by(pieces.size, _ => rng.below(spare / pixel + 1) * pixel).sorted()
  var things = List<Thing>(), edge = start
  for i, piece in pieces {
    things.append(piece.things(edge + shifts[i] + piece.half_width()))
    edge += 2 * piece.half_width() + least_gap
  }

  things
}

// Packs as many commuters as fit between `start` and the wall, and perhaps a suitcase.
fn fill(start: Int, edit rng: Rng) -> List<Thing> {
  var pieces = List<Piece>(), room = wall - start
  if rng.below(3) > 0 {
    luggage = Piece.luggage(if rng.below(2) == 0 { :briefcase } else { :trolley })
    room -= 2 * luggage.half_width() + least_gap
    pieces.push(luggage)
  }

  pieces.grow_by(room / (2 * Piece.commuter.half_width() + least_gap), :commuter)
  rng.shuffle(edit pieces)
  spread(pieces, start, edit rng)
}

fn right_half(step: Step, edit rng: Rng) -> List<Thing> {
  half_width = Piece.commuter.half_width()
  if step == 0 or step == concourse { return [] }
  if step == 1 {
    x = face_off_gap + half_width
    return Piece.commuter.things(x) + fill(x + half_width + least_gap, edit rng)
  }

  // On every other step, somebody straddles the middle.
  if step % 2 == 0 {
    return [Thing(:shoe(:right), stride)] + fill(half_width + least_gap, edit rng)
  }

  fill(line_gap, edit rng)
}

// Makes room to walk. Half of a step has one shoe for each commuter on the whole of it.
fn thinned(half: [Thing]) -> List<Thing> {
  shoes = half.filter(thing => thing.kind is :shoe(_))
  match shoes.size {
    5 => half[1..]
    4 => shoes
    else => half
  }
}

// There's one row for each step.
pub type Crowd = List<Row> where it.size == concourse + 1

// The crowd that a match's coin falls through, where the first coin is number 0.
pub fn gather(seed: Seed, coin_number: Int, gait: Gait) -> Crowd {
  claim every row in result { row.mirrors(row) }

  var rng = random.stream(seed, coin_number)
  List.filled_by(concourse + 1, step => {
    half = right_half(step, edit rng)
    Row(if gait == :walking { thinned(half) } else { half })
  })
}

import ./row { places }
import ./side { Side }

test "a seed always gathers the same crowd, and another seed or coin gathers another" {
  expect gather(7, 0, :standing) == gather(7, 0, :standing)
  expect gather(7, 0, :standing) != gather(8, 0, :standing)
  expect gather(7, 0, :standing) != gather(7, 1, :standing)
}

// A player may keep a number that they like, so a change that moves these should be meant.
test "a number brings back the crowds that it has always had" {
  expect gather(12, 0, :standing)[1].things.map(thing => thing.x / pixel).sorted()
    == [-158, -122, -57, -21, 21, 57, 122, 158]
  expect [(1, 0), (12, 1), (9999, 4)].map(
    ((seed, number)) => fingerprint(gather(seed, number, :standing))
  ) == [391860, 357956, 422368]
}

// This changes if anything moves or is replaced, but not if a row is only listed in another order.
fn fingerprint(crowd: Crowd) -> Int {
  var total = 0
  for step, row in crowd {
    total += step * row.things.sum(thing => thing.x.abs() / pixel * thing.kind.height() / pixel)
  }

  total
}

test "the coin fits between any two things, and beside each wall" (seed: Seed, number: u8) {
  for row in gather(seed, number, :standing) {
    var edge = -wall
    for thing in row.things.sorted_by(thing => thing.x) {
      expect thing.x - thing.kind.half_width() - edge >= 13 * pixel
      edge = thing.x + thing.kind.half_width()
    }

    expect wall - edge >= 13 * pixel
  }
}

test "each step has at least three commuters, with two shoes each" (seed: Seed, number: u8) {
  crowd = gather(seed, number, :standing)
  expect crowd[0].things.is_empty() and crowd[concourse].things.is_empty()
  for row in crowd[1..concourse] {
    left_shoes = row.things.filter(thing => thing.kind == :shoe(:left))
    expect left_shoes.size >= 3
    for shoe in left_shoes {
      expect row.things.has(Thing(:shoe(:right), shoe.x + 2 * stride, heading: shoe.heading))
    }
  }
}

test "on the first step, each side has a shoe that would knock the coin its own way" (seed: Seed) {
  for side in Side.all {
    expect gather(seed, 0, :standing)[1].shoe_near(side, 0)?.x == -side.sign * 21 * pixel
  }
}

test "each step is listed from left to right, and is its own mirror image" (
  seed: Seed,
  number: u8,
) {
  for row in gather(seed, number, :standing) {
    expect row.things == row.things.sorted_by(thing => thing.x)
    expect row.things.reversed() == row.things.map(thing => thing.mirrored())
  }
}

test "crowd 12 is thinned to walk" {
  (standing, walking) = (gather(12, 0, :standing), gather(12, 0, :walking))
  expect places(walking[1], :shoe(:left)) == [-15800, -5700, 2100, 12200]
  expect places(walking[1], :shoe(:right)) == [-12200, -2100, 5700, 15800]
  for step in [3, 7] {
    expect places(standing[step], :trolley).size == 2 and places(walking[step], :trolley) == []
  }

  for step in [6, 8] {
    before = places(standing[step], :shoe(:left))
    expect before[2] == -1800
    expect places(walking[step], :shoe(:left)) == before[..2] + before[3..]
  }

  expect places(walking[2], :trolley) == [-15500, 15500]
  expect places(walking[4], :briefcase) == [-5700, 5700]
}

test "to walk, five commuters lose the middle one, and four their suitcases" (
  seed: Seed,
  number: u8,
) {
  walking = gather(seed, number, :walking)
  for step, row in gather(seed, number, :standing) {
    expect walking[step].things == match places(row, :shoe(:left)).size {
      5 => row.things.filter(thing => thing.x.abs() != 1800)
      4 => row.things.filter(thing => thing.kind is not :briefcase | :trolley)
      else => row.things
    }
  }
}

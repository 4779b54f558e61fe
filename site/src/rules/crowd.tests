import ./side { Side }

test "a seed always gathers the same crowd, and another seed or coin gathers another" {
  expect gather(7, 0) == gather(7, 0)
  expect gather(7, 0) != gather(8, 0)
  expect gather(7, 0) != gather(7, 1)
}

// A player may keep a number that they like, so a change that moves these should be meant.
test "a number brings back the crowds that it has always had" {
  expect gather(12, 0)[1].things.map(thing => thing.x / pixel).sorted()
    == [-158, -122, -57, -21, 21, 57, 122, 158]
  expect [(1, 0), (12, 1), (9999, 4)].map(((seed, number)) => fingerprint(gather(seed, number)))
    == [391860, 357956, 422368]
}

// This changes if anything moves or is replaced, but not if a row is only listed in another order.
fn fingerprint(crowd: Crowd) -> Int {
  var total = 0
  for step, row in crowd {
    total += step * row.things.sum(thing => thing.x.abs() / pixel * thing.kind.height() / pixel)
  }

  total
}

test "the coin fits between any two things, and beside each wall" (seed: Seed, number: u8) {
  for row in gather(seed, number) {
    var edge = -wall
    for thing in row.things.sorted_by(thing => thing.x) {
      expect thing.x - thing.kind.half_width() - edge >= 13 * pixel
      edge = thing.x + thing.kind.half_width()
    }

    expect wall - edge >= 13 * pixel
  }
}

test "each step has at least three commuters, with two shoes each" (seed: Seed, number: u8) {
  crowd = gather(seed, number)
  expect crowd[0].things.is_empty() and crowd[concourse].things.is_empty()
  for row in crowd[1..concourse] {
    left_shoes = row.things.filter(thing => thing.kind == :shoe(:left))
    expect left_shoes.size >= 3
    for shoe in left_shoes {
      expect row.things.has(Thing { kind: :shoe(:right), x: shoe.x + 2 * stride })
    }
  }
}

test "on the first step, each side has a shoe that would knock the coin its own way" (seed: Seed) {
  for side in Side.all {
    expect gather(seed, 0)[1].shoe_near(side, 0)?.x == -side.sign * 21 * pixel
  }
}

test "each step is listed from left to right, and is its own mirror image" (
  seed: Seed,
  number: u8,
) {
  for row in gather(seed, number) {
    expect row.things == row.things.sorted_by(thing => thing.x)
    expect row.things.reversed() == row.things.map(thing => thing.mirrored())
  }
}

import ../hands { both, neither, only, random_keys }
import ./coin { Coin }
import ./crowd { Gait, Seed }
import ./game { Fall, Game }
import ./row { places }
import ./side { Both }

// The first coin of crowd 12. There are 120 ticks to a second.
fn first_coin(gait: Gait = :walking) -> Fall { Game(12, gait).fall }

fn held(start: Fall, keys: Both<Bool>, ticks: Int) -> Fall {
  var fall = start
  for _ in 0..ticks { fall.tick(keys) }
  fall
}

// Holds a side's key for this long, and then waits for its stamp to end.
fn stepped(start: Fall, side: Side, ticks: Int = 84) -> Fall {
  held(held(start, only(side), ticks), neither, 42)
}

test "a lifted shoe swings until it's at a limit, and turns back 13 pixels from another" {
  for (ticks, inner, outer) in [
    (4, 2100, 12200), (32, 1400, 11500), (61, 2100, 10775), (76, 2100, 10400), (84, 2100, 10400),
  ] {
    fall = held(first_coin(), only(:left), ticks)
    expect places(fall.crowd[1], :shoe(:left)) == [-15800, -5700, inner, outer]
    for step in 1..=9 {
      expect places(fall.crowd[step], :shoe(:right))
        == places(first_coin().crowd[step], :shoe(:right))
    }
  }
}

test "a commuter who straddles the center line sets off toward the hat of whoever lifts first" {
  side = each(Side.left, Side.right)
  tied = held(held(first_coin(), both, 20), neither, 1)
  fall = stepped(each(first_coin(), tied), side, ticks: 24)
  expect places(fall.crowd[2], :shoe(side))[1] == side.sign * 2300
  expect places(stepped(fall, side.rival()).crowd[2], :shoe(side.rival()))[1] == -side.sign * 1300
}

test "walking takes both players" {
  (first, outer_shoes) =
    each((Side.left, [-15800, -10400, 10400, 14000]), (Side.right, [-14000, -10400, 10400, 15800]))

  things = stepped(stepped(first_coin(), first), first.rival()).crowd[1].things
  expect [0, 1, 6, 7].map(i => things[i].x) == outer_shoes
}

test "in a teeter, a shoe drops where it is and stays there" {
  fall = held(first_coin(), only(:left), each(150, 280))
  expect fall.feet.left.stance == :helpless and places(fall.crowd[1], :shoe(:left))[3] == 10400
}

test "the coin lands on a shoe that has walked into its path" {
  var fall = stepped(first_coin(), :left, ticks: 30), ticks = 72
  expect places(fall.crowd[1], :shoe(:left))[2] == 1450
  while fall.coin.speed == 0 and ticks < 1000 {
    fall.tick(neither)
    ticks += 1
  }

  expect 240 <= ticks <= 264
  expect fall.coin.hit is some(:thing(shoe)) and shoe.x == 1450
  expect (fall.coin.height, fall.coin.speed) == (1000, -42)
}

test "in a standing crowd, the same press leaves the coin's path clear" {
  fall = stepped(first_coin(gait: :standing), :left, ticks: 30)
  expect places(fall.crowd[1], :shoe(:left))[2] == 2100
  coin = held(fall, neither, 2000).coin
  expect coin.x == 0 and coin.outcome() is some(:drain)
}

test "a shoe on the center line aims and knocks a coin that's under it toward its own hat" {
  side = each(Side.left, Side.right)

  // This commuter has the step alone, so there's room for a full stride.
  var fall = first_coin()
  fall.crowd[2] = Row([Thing(:shoe(:right), 1800)])
  fall = held(stepped(fall, side.rival()), only(side), 84)
  expect places(fall.crowd[2], :shoe(side)) == [0]
  fall.coin = Coin { step: 2 }
  expect fall.aim(side) == side
  expect fall.after(neither).coin.speed == side.sign * 78
}

test "a stamp reaches from where the shoe lands" {
  // The shoe from 122 has swung to 104.
  var fall = held(first_coin(), only(:left), 84)
  for (x, speed) in [(7699, 0), (7700, -78), (11000, 78), (13100, 78), (13101, 0)] {
    fall.coin = Coin { step: 1, x }
    expect fall.after(neither).coin.speed == speed
    expect (fall.aim(:left)?.sign else 0) == speed / 78
  }
}

test "with nothing pressed, or in a tie, only the trolleys move and the coin drains on time" {
  keys = each(neither, both)
  var fall = first_coin(), standing = first_coin(gait: :standing), turns = List<(Int, Int)>()
  start = first_coin().crowd
  for tick in 1..=2000 {
    heading = fall.crowd[2].things[7].heading
    fall.tick(keys)
    standing.tick(keys)
    expect fall.coin == standing.coin
    trolley = fall.crowd[2].things[7]
    expect places(fall.crowd[2], :trolley) == [-trolley.x, trolley.x]
    if trolley.heading != heading { turns.push((tick, trolley.x)) }
    for step, row in fall.crowd {
      for i, thing in row.things {
        expect thing.kind == :trolley or thing == start[step].things[i]
      }
    }
  }

  expect turns[..2] == [(81, 16700), (308, 13310)]
  expect fall.coin.outcome() is some(:drain)
}

test "a trolley turns back when its edge is 7 pixels from the center line" {
  var row = Row([Thing(:trolley, 1530, heading: :left)])
  for x in [1515, 1500, 1500, 1515] {
    row = row.next(none)
    expect row.things.map(thing => thing.x) == [-x, x]
  }
}

test "a shoe has room that a trolley wants too, but never pushes one" {
  // A trolley at 11000 would be 13 pixels from the right shoe.
  (x, shoe, trolley) = each(
    (11040, (7825, Side.right), (11025, Side.left)),
    (11025, (7825, Side.right), (11025, Side.right)),
    (11024, (7800, Side.left), (11009, Side.left)),
    (11014, (7800, Side.left), (11014, Side.right)),
  )

  row = Row([
    Thing(:shoe(:left), 4200, heading: :right),
    Thing(:shoe(:right), 7800, heading: :right),
    Thing(:trolley, x, heading: :left),
  ]).next(Side.right)

  expect row.things[4].x == shoe.0 and row.things[4].heading == shoe.1
  expect row.things[5].x == trolley.0 and row.things[5].heading == trolley.1
}

test "however two people play, shoes on the ground stay put, and nothing crowds or crosses" (
  seed: Seed,
) {
  set_time_limit(120s)
  var fall = Game(seed, :walking).fall
  for keys in random_keys(seed, 1500) {
    before = copy fall.crowd
    fall.tick(keys)
    for step, row in fall.crowd {
      var edge = -18800
      for i, thing in row.things {
        expect thing.x - thing.kind.half_width() - edge >= 1300
        edge = thing.x + thing.kind.half_width()
        :shoe(side) = thing.kind else continue
        expect fall.feet.of(side).stance == :lifted or thing.x == before[step].things[i].x
        expect side == :left or 3600 <= thing.x - row.things[i - 1].x <= 5400
      }

      expect 18800 - edge >= 1300
    }
  }
}

// A plain model of the README's words. A walker is a whole commuter, with a left and a right place,
// or a suitcase, with one. It knows nothing of neighbors, and moves one walker at a time.
data Walker { places: List<Int>, half_width: Int, direction: Int }

fn walkers_at_start(row: Row) -> List<Walker> {
  row.things.filter_map(thing => match thing.kind {
    :shoe(:left) => some(Walker {
      places: [thing.x, thing.x + 3600],
      half_width: 1100,
      direction: -(thing.x + 1800).clamp(-1, 1),
    })
    :shoe(:right) => none
    :briefcase => some(Walker { places: [thing.x], half_width: 1000, direction: 0 })
    :trolley => some(Walker { places: [thing.x], half_width: 800, direction: thing.x.clamp(-1, 1) })
  })
}

fn has_room(walkers: [Walker], who: Int, x: Int) -> Bool {
  reach = walkers[who].half_width + 1300
  for i, other in walkers {
    if i != who and other.places.any(at => (at - x).abs() < reach + other.half_width) {
      return false
    }
  }

  x.abs() + reach <= 18800
}

fn tick_model(edit walkers: List<Walker>, lifted: Side?) {
  for i in 0..walkers.size {
    side = lifted else break
    if walkers[i].places.size == 1 { continue }
    if walkers[i].direction == 0 { walkers[i].direction = side.sign }
    var shoes = copy walkers[i].places
    shoes[Int(side)] += walkers[i].direction * 3000 / 120
    if not (3600 <= shoes[1] - shoes[0] <= 5400) { continue }
    if has_room(walkers, i, shoes[Int(side)]) {
      walkers[i].places = shoes
    } else {
      walkers[i].direction *= -1
    }
  }

  for i in 0..walkers.size {
    if walkers[i].places.size == 2 { continue }
    x = walkers[i].places[0] + walkers[i].direction * 1800 / 120
    if has_room(walkers, i, x) and x.abs() >= 1500 {
      walkers[i].places = [x]
    } else {
      walkers[i].direction *= -1
    }
  }
}

test "a crowd walks as the plain model does" (seed: Seed) {
  set_time_limit(120s)
  var fall = Game(seed, :walking).fall
  var model = fall.crowd.map(walkers_at_start)
  for keys in random_keys(seed, 1500) {
    fall.tick(keys)
    for step, row in fall.crowd {
      tick_model(edit model[step], Side.all.first_where(side => fall.feet.of(side).is_up()))
      expect row.things.map(thing => thing.x) == model[step].flat_map(walker => walker.places)
    }
  }
}

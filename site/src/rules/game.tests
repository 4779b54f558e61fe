import ../hands { both, neither, only, playing_alone }

test "an untouched coin goes down the drain, and the next has a new crowd and a lid" (seed: Seed) {
  gait = each(Gait.all)
  var game = Game(seed, gait)
  while game.outcomes.is_empty() { game.tick(neither) }
  expect game.outcomes == [:drain] and game.coin_number() == 1
  for _ in 0..rest_ticks { game.tick(neither) }
  expect game.fall
    == Fall { gait, crowd: crowd.gather(seed, 1, gait), coin: Coin { has_lid: true } }
  expect game.coin_number() == 2
  expect game.score(:left) == 0 and game.score(:right) == 0
}

test "slow motion covers the last three steps and the drop to the hats" {
  var game = Game(1, :standing), slow_steps = List<Int>()
  while game.outcomes.is_empty() {
    step = game.fall.coin.step
    if game.fall.is_slow() and not slow_steps.has(step) { slow_steps.push(step) }
    game.tick(neither)
  }

  expect slow_steps == [7, 8, 9, 10] and not game.fall.is_slow()
}

test "the arrow is right about a coin that's just passing under the middle of a shoe" {
  var fall = Fall { gait: :standing, crowd: crowd.gather(12, 0, :standing) }
  for _ in 0..60 { fall.tick(only(:left)) }

  // There's a left shoe at 2100.
  fall.coin = Coin { step: 1, x: 2080, speed: 42 }
  expect fall.after(neither).coin.speed == 78
  expect fall.aim(:left) == Side.right
}

test "three coins win, and then no more fall" {
  side = each(Side.left, Side.right)
  var game = Game(12, :standing)
  for _ in 0..20_000 { game.tick(playing_alone(game, side)) }
  expect game.outcomes == [:hat(side), :hat(side), :hat(side)]
  expect game.winner() == side and game.is_over()
}

test "a key that's still held when the next coin comes is a fresh press" {
  var game = Game(1, :standing)
  while game.outcomes.is_empty() { game.tick(neither) }
  game.tick(both)
  while game.coin_number() == 1 {
    expect game.fall.feet.left.stance == :jammed
    game.tick(only(:left))
  }

  for _ in 0..5 { game.tick(only(:left)) }
  expect game.fall.feet.left.is_up()
}

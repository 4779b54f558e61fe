import ./art/picture { screen_height }

const neither = Both { left: false, right: false }

fn two_people() -> Play { Play(1, Both { left: none, right: none }) }

test "a second is 120 ticks at any frame rate" {
  frames = each(10, 60, 144)
  var play = two_people(), controls = Controls()
  for _ in 0..frames { _ = play.advance(1001.0 / F64(frames), edit controls) }
  expect play.ticks == 120
}

test "a second is 48 ticks in slow motion" {
  var play = two_people(), controls = Controls()
  while not play.game.fall.is_slow() { play.tick(neither) }
  start = play.ticks
  for _ in 0..10 { _ = play.advance(100.0, edit controls) }
  _ = play.advance(1.0, edit controls)
  expect play.ticks - start == 48
}

test "a frame that stalls doesn't skip the action" {
  var play = two_people(), controls = Controls()
  _ = play.advance(60_000.0, edit controls)
  _ = play.advance(1.0, edit controls)
  expect play.ticks == 12
}

test "the camera keeps a falling coin in view" {
  var play = Play(each(1..=10), Both { left: :tap_dancer, right: :commuter })
  while not play.game.is_over() {
    play.tick(neither)
    coin = play.game.fall.coin
    if coin.step > 0 {
      expect 40 <= layout.coin_bottom(coin) - play.scroll() <= screen_height - 30
    }
  }
}

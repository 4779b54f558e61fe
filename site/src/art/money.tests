import ../hands { neither }

test "a coin sinks into the hat that it counts for, even from the brim" {
  side = each(Side.left, Side.right)
  var picture = Picture { scroll: layout.lowest_scroll }
  start = screen_x(side.sign * each(2400, 7600, 12800))
  draw_into_hat(edit picture, start, side, each(1..=3), 15)

  // A hat's opening is from 36 to 116 pixels from the middle.
  expect not picture.blocks.is_empty()
  expect picture.blocks.all(block => 36 < side.sign * (block.x - middle) < 116)
}

// A match that nobody touches, this many ticks after this many coins have landed.
fn untouched(coins: Int, ticks: Int) -> Game {
  var game = Game(12, :standing)
  while game.outcomes.size < coins or game.rested < ticks { game.tick(neither) }
  game
}

test "a coin sinks out of sight in the drain" {
  for (ticks, is_seen) in [(15, true), (30, false)] {
    var picture = Picture { scroll: layout.lowest_scroll }
    draw_landed(edit picture, untouched(1, ticks))
    expect picture.blocks.is_empty() != is_seen
  }
}

test "a coin that's stuck on the lid stays there, in full view" {
  var stuck = Picture { scroll: layout.lowest_scroll }, whole = Picture { scroll: stuck.scroll }
  draw_landed(edit stuck, untouched(2, each(0, 15, 239)))
  draw_coin(edit whole, Coin { step: 10, has_lid: true }, 0, 0)
  expect stuck == whole
}

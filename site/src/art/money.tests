test "a coin sinks into the hat that it counts for, even from the brim" {
  side = each(Side.left, Side.right)
  var picture = Picture { scroll: layout.lowest_scroll }
  coin = Coin { step: 10, x: side.sign * each(2400, 7600, 12800) }
  score = each(1..=3)
  draw_sinking(edit picture, coin, Both { left: score, right: score }, 15)

  // A hat's opening is from 36 to 116 pixels from the middle.
  expect not picture.blocks.is_empty()
  expect picture.blocks.all(block => 36 < side.sign * (block.x - middle) < 116)
}

test "a coin sinks out of sight in the drain" {
  for (ticks, is_seen) in [(15, true), (30, false)] {
    var picture = Picture { scroll: layout.lowest_scroll }
    draw_sinking(edit picture, Coin { step: 10 }, Both { left: 0, right: 0 }, ticks)
    expect picture.blocks.is_empty() != is_seen
  }
}

test "a coin that's stuck on the lid stays there, in full view" {
  var stuck = Picture { scroll: layout.lowest_scroll }, whole = Picture { scroll: stuck.scroll }
  coin = Coin { step: 10, has_lid: true }
  draw_sinking(edit stuck, coin, Both { left: 0, right: 0 }, each(0, 15, 239))
  draw_coin(edit whole, coin, 0, 0)
  expect stuck == whole
}

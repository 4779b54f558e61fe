test "a coin sinks into the hat that it counts for, even from the brim" {
  side = each(Side.left, Side.right)
  var picture = Picture { scroll: layout.lowest_scroll }
  draw_sinking(edit picture, Coin { step: 10, x: side.sign * each(2400, 7600, 12800) }, 15)

  // A hat's opening is from 36 to 116 pixels from the middle.
  expect not picture.blocks.is_empty()
  expect picture.blocks.all(block => 36 < side.sign * (block.x - middle) < 116)
}

import ./pixels { letters }

// The bottom 64 lines of the screen, where the hats' brims are on line 18.
fn floor(has_lid: Bool) -> List<Text> {
  var picture = Picture { scroll: layout.lowest_scroll }
  draw_concourse(edit picture, has_lid)
  letters(picture, 0, 200, screen_width, 64)
}

test "the lid is as wide as the drain, level with the brims, and leaves none of the grating" {
  (open, closed) = (floor(false), floor(true))
  for y, line in closed {
    expect line[..184] == open[y][..184] and line[232..] == open[y][232..]
  }

  // Its top runs from one brim to the other.
  expect closed[17][182..234] == "rkk" + "c".repeat(46) + "kkb"
  expect open[40][184..232].count("k") > 30
  expect closed[40][184..232] == "k" + "t".repeat(46) + "k"
}

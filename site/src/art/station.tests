import ./pixels { letters }

test "on every step, the walls end just where the coin would touch them" {
  var picture = Picture { scroll: ground(each(0..=concourse)) - 5 }
  draw_walls(edit picture)
  line = letters(picture, 0, 0, screen_width, 1)[0]
  expect line.find('.') == middle - wall / pixel
  expect line.find_last('.') == middle + wall / pixel - 1
}

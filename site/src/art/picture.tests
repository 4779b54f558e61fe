import ./pixels { letters }

test "a sprite stands on its point, and can be tinted and flipped" {
  boot = Sprite("kX..\nkXXc")
  var picture = Picture {}
  picture.stand(boot, 2, 2, tint: :red, is_flipped: true)
  picture.stand(boot, 7, 2, tint: :blue)
  expect letters(picture, 0, 0, 9, 3) == ["..rk.kb..", "crrk.kbbc", "........."]
}

test "scrolling moves things up, and leaves out what's off the screen" {
  var picture = Picture { scroll: 10 }
  picture.fill(0, 0, 4, 10, :tan)
  picture.fill(0, 10 + screen_height, 4, 10, :tan)
  expect picture.blocks.is_empty()
  picture.oval(2, 12, 2, 2, :gold)
  expect letters(picture, 0, 0, 4, 4) == [".gg.", "gggg", "gggg", ".gg."]
}

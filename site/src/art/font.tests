import ./pixels { letters }

expect glyphs.size == alphabet.size

test "text is centered, in capitals" {
  var picture = Picture {}
  write(edit picture, "Hi 7!", 9, 0, :gold)
  expect letters(picture, 0, 0, 18, 5) == [
    "g..g.ggg....gggg.g",
    "g..g..g........g.g",
    "gggg..g.......g..g",
    "g..g..g......g....",
    "g..g.ggg.....g...g",
  ]
}

test "a press between two ticks counts for one tick" {
  var controls = Controls()
  controls.press(:key("KeyL"), :right)
  controls.release(:key("KeyL"))
  expect controls.for_tick() == Both { left: false, right: true }
  expect controls.for_tick() == neither
}

test "a side is held until its last key or finger is let go" {
  var controls = Controls()
  controls.press(:key("KeyA"), :left)
  controls.press(:pointer(1), :left)
  expect controls.for_tick().left
  controls.release(:key("KeyA"))
  expect controls.for_tick().left
  controls.release(:pointer(1))
  expect not controls.for_tick().left
}

expect side_of_key("A", "KeyQ") == Side.left
expect side_of_key("д", "KeyL") == Side.right
expect side_of_key("s", "KeyS") is none

test "each side has its letter in either case, its letter's place and its arrow" {
  (side, letter, arrow) = each((Side.left, "A", "ArrowLeft"), (Side.right, "L", "ArrowRight"))
  expect side_of_key(letter, "KeyP") == side and side_of_key(letter.lower_ascii(), "KeyP") == side
  expect side_of_key("q", "Key{letter}") == side and side_of_key(arrow, arrow) == side
}

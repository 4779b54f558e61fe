test "a press between two ticks counts for one tick" {
  var controls = Controls()
  controls.press(:key("KeyL"), :right)
  controls.release(:key("KeyL"))
  expect controls.for_tick() == Both { left: false, right: true }
  expect controls.for_tick() == neither
}

test "a side is held until its last key or finger is let go" {
  var controls = Controls()
  controls.press(:key("KeyA"), :left)
  controls.press(:pointer(1), :left)
  expect controls.for_tick().left
  controls.release(:key("KeyA"))
  expect controls.for_tick().left
  controls.release(:pointer(1))
  expect not controls.for_tick().left
}

expect side_of_key("A", "KeyQ") == Side.left
expect side_of_key("д", "KeyL") == Side.right
expect side_of_key("s", "KeyS") is none

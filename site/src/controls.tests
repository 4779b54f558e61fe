import ./hands { neither, only }

test "a press between two ticks counts for one tick" {
  var controls = Controls()
  controls.press(:key("KeyL"), :right)
  controls.release(:key("KeyL"))
  expect controls.for_tick() == only(:right)
  expect controls.for_tick() == neither
}

test "a side is held until its last key or finger is let go" {
  var controls = Controls()
  controls.press(:key("KeyA"), :left)
  controls.press(:pointer(1), :left)
  expect controls.for_tick().left
  controls.release(:key("KeyA"))
  expect controls.for_tick().left
  controls.release(:pointer(1))
  expect not controls.for_tick().left
}

type Finger = Int where 0 <= it <= 1
type Move = down(Side, Finger) | up(Side, Finger) | tick

fn grip_of(side: Side, finger: Finger) -> Grip { :pointer(2 * finger + Int(side)) }

test "the rules hear each time that a side is taken hold of or let go, and nothing else" (
  moves: List<Move>,
  side: Side,
) {
  var controls = Controls(), done: List<Bool> = [false], heard: List<Bool> = [false]
  for move in moves + List.filled(moves.size, Move.tick) {
    match move {
      :down(whose, finger) => controls.press(grip_of(whose, finger), whose)
      :up(whose, finger) => controls.release(grip_of(whose, finger))
      :tick => {
        is_down = controls.for_tick().of(side)
        if heard.last() != is_down { heard.push(is_down) }
      }
    }

    is_held = controls.grips.values().has(side)
    if done.last() != is_held { done.push(is_held) }
  }

  expect heard == done
}

expect side_of_key("A", "KeyQ") == Side.left
expect side_of_key("д", "KeyL") == Side.right
expect side_of_key("s", "KeyS") is none

test "each side has its letter in either case, its letter's place and its arrow" {
  (side, letter, arrow) = each((Side.left, "A", "ArrowLeft"), (Side.right, "L", "ArrowRight"))
  expect side_of_key(letter, "KeyP") == side and side_of_key(letter.lower_ascii(), "KeyP") == side
  expect side_of_key("q", "Key{letter}") == side and side_of_key(arrow, arrow) == side
}
